import test_tabs { css }
import server/scenarios { becomes_true }
import ./helpers { Team, details_of }
import ./interviews
import ./main { play }
import ./samples { busy_week }

with scenarios

test "the interviews at risk are counted, and listed with the most urgent first" with test_tabs {
  play(() => {
    tab = busy_week().ann.open_tab("/")
    expect tab.texts(css("#risk-count")) == ["5"]
    expect tab.is_visible("2 interviews are at risk, with no card to fall back on")
    tab.click("See which")
    expect tab.texts(css("main h2, main h3")) == [
      "No copy left", "Fish auction",
      "The card is gone, so do these first", "Harbour pilot",
      "Still on their cards", "Lighthouse keeper", "Lifeboat crew", "Chapel choir",
    ]
    expect tab.texts(css(".original"))[..3] == [
      "On SD 5, which is lost",
      "Wiped from SD 1 by Producer, Mar 1, 2027",
      "On SD 3, kept at Home",
    ]
  })
}

test "a move or a loss shows at once on another screen, even after the wipe" with test_tabs {
  play(() => {
    team = Team()
    _ = team.note_safely("Ferryman")
    team.wipe()
    tab = team.producer.open_tab("/at-risk")
    expect tab.is_visible("Nothing is at risk")

    if each(true, false) { team.lose(team.blue) } else { team.move(team.blue, team.studio) }
    expect becomes_true(2s, () => tab.texts(css("main h3")) == ["Ferryman"])
    team.move(team.blue, team.home)
    expect becomes_true(2s, () => tab.is_visible("Nothing is at risk"))
  })
}

test "a dialog says what a move or a loss would do, and changes nothing until it's saved"
    with test_tabs {
  play(() => {
    tab = busy_week().ann.open_tab("/drives")
    tab.click("Red")
    tab.click("Move")
    tab.type("Kept at", "Home")
    expect tab.texts(css("dialog li > *"))
      == ["Ferry skipper", "At risk", "Net mender", "At risk", "Lifeboat crew", "Safe"]
    tab.click("Cancel")
    tab.reload()
    expect tab.texts(css("#risk-count")) == ["5"]

    tab.click("Mark lost")
    expect tab.texts(css("dialog li > *"))
      == ["Harbour pilot", "No copy left", "Ferry skipper", "At risk", "Net mender", "At risk"]
    tab.click("Yes, it's lost")
    expect tab.texts(css("#risk-count")) == ["7"]
  })
}

test "each place shows its cards, and what a fire there would destroy" with test_tabs {
  play(() => {
    tab = busy_week().ann.open_tab("/drives")
    expect tab.texts(css(".place h2, .place .button, .fire")) == [
      "Home",
      "SD 3",
      "Nothing is kept only here.",
      "Studio",
      "SD 1",
      "SD 2",
      "SD 4",
      "A fire here would destroy all that you have of “Harbour pilot”, “Chapel choir”.",
      "Lost",
    ]
  })
}

test "a fire warning names three interviews, and counts the rest" with test_tabs {
  play(() => {
    team = Team()
    for title in ["Pilot", "Baker", "Choir", "Keeper", "Ferryman"] { _ = team.note(title) }
    expect team.producer.open_tab("/drives").texts(css(".place h2, .fire")) == [
      "Home",
      "Nothing is kept only here.",
      "Studio",
      "A fire here would destroy all that you have of “Pilot”, “Baker”, “Choir” and 2 more.",
    ]
  })
}

test "a long list says how many more are at risk" with test_tabs {
  play(() => {
    team = Team()
    for number in 1..=32 { _ = team.note("Take {number}") }
    tab = team.ann.open_tab("/at-risk")
    expect tab.count(css("main h3")) == 30
    tab.click("Show more (2 left)")
    expect tab.count(css("main h3")) == 32
  })
}

test "of those that are equally urgent, the oldest recording comes first" {
  play(() => {
    team = Team()
    recent = team.note("Ferryman")
    older = team.ann.send(Server.interviews.add(team.card, details_of("Baker", day: "2026-12-31")))
    expect team.ann.send(Server.risks.list()).map(it => it.id) == [older, recent]
  })
}

test "an unheard copy elsewhere might survive a fire, but it lights no lamp" with test_tabs {
  play(() => {
    team = Team()
    team.copy_to(team.note("Ferryman"), team.blue)
    tab = team.ann.open_tab("/at-risk")
    expect tab.count(css(".lamp")) == 2 and tab.count(css(".lit")) == 0
    expect tab.texts(css(".need")) == [
      "Listen to the copy on Blue (Home).",
      "Copy it to a drive kept away from Home, and listen.",
    ]
    expect team.ann.send(Server.risks.in_one_place()).is_empty()
  })
}
