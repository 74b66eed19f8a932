import test_tabs { css }
import server/scenarios { wait }
import ./helpers { Team }
import ./main { play }
import ./people { producer }
import ./samples { busy_week }

with scenarios

test "a card is safe only once its last interview is checked in a second place" {
  play(() => {
    team = Team()
    expect team.status() is :empty
    (_, baker) = (team.note_safely("Ferryman"), team.note("Baker"))
    team.copy_and_check(baker, team.red)
    team.copy_and_check(baker, team.green)
    team.copy_to(baker, team.blue)
    expect team.status() is :not_safe
    expect team.wipe() fails e
      and e.message == "Don't erase SD 1. There aren't checked copies in two places of “Baker”."

    team.listen(baker, team.blue)
    expect team.status() is :safe
    team.wipe()
    expect team.status() is :empty and team.interview(baker).wiped?.name == "Producer"
  })
}

// ## Through the page

test "the first screen says which cards are safe, and what the others lack" with test_tabs {
  play(() => {
    tab = busy_week().ann.open_tab("/")
    expect tab.is_visible("1 card is safe to wipe")
    expect tab.texts(css("main h2, main h3"))
      == ["Safe to wipe", "SD 2", "Don't wipe yet", "SD 3", "SD 4", "Empty", "SD 1", "Lost", "SD 5"]
    expect tab.texts(css(".summary")) == [
      "Studio · 2 interviews",
      "Home · 2 interviews",
      "Studio · 1 interview",
      "Studio",
      "Lost · 1 interview",
    ]
    expect tab.texts(css("#cards-not_safe .title a, #cards-not_safe .need")) == [
      "Lighthouse keeper",
      "Listen to the copy on Blue (Home).",
      "Lifeboat crew",
      "Copy it to a drive kept away from Studio, and listen.",
      "Chapel choir",
      "Copy it to two drives in different places, and listen.",
    ]
    expect tab.count(css("#cards-safe .lit")) == 4 and tab.count(css("#cards-not_safe .lit")) == 2
  })
}

test "an empty register says where to begin" with test_tabs {
  play(() => {
    expect producer().open_tab("/").is_visible("1. Places and drives")
  })
}

test "an empty card shows its latest wipe" with test_tabs {
  play(() => {
    team = Team()
    for title in ["Ferryman", "Baker"] {
      wait(24h)
      _ = team.note_safely(title)
      team.wipe()
    }

    expect team.ann.open_tab("/").is_visible("Wiped by Producer, Mar 3, 2027")
  })
}
