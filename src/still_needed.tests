// A card that's marked wiped may not have been erased, and may then be an interview's best rescue.
import test_tabs { BrowserTab, css }
import server/scenarios { wait }
import ./helpers { Team, add_device }
import ./main { play }
import ./risks

with scenarios, test_tabs

// Returns the titles that a screen's warnings link to, once it has caught up.
fn warned_of(tab: BrowserTab) -> List<Text> {
  wait(5s)
  titles = tab.texts(css(".needed a"))
  expect tab.screen().contains("don't erase it or record on it") == not titles.is_empty()
  titles
}

test "an empty card warns of what it may still hold, and comes first, while that's at risk" {
  play(() => {
    unused = Team()
    team = Team { ..unused, card: add_device(unused.ann, :card, "SD 2", unused.studio) }
    (ferryman, baker) = (team.note_safely("Ferryman"), team.note_safely("Baker"))
    team.copy_and_check(baker, team.green)
    team.wipe()
    (first, own) = (team.ann.open_tab("/"), team.ann.open_tab("/cards/{team.card}"))
    expect first.texts(css("#cards-empty h3")) == ["SD 1", "SD 2"]
    expect warned_of(first).is_empty() and warned_of(own).is_empty()

    team.lose(team.red)
    expect warned_of(first) == ["Ferryman"] and warned_of(own) == ["Ferryman"]
    expect first.texts(css("#cards-empty h3")) == ["SD 2", "SD 1"]
    expect own.is_visible("If SD 2 hasn't been erased yet, don't erase it or record on it")
    for tab in [first, own] {
      expect tab.attribute(css(".needed a"), "href") == "/interviews/{ferryman}"
    }

    team.move(team.red, team.studio)
    expect warned_of(first).is_empty() and warned_of(own).is_empty()
    expect first.texts(css("#cards-empty h3")) == ["SD 1", "SD 2"]

    team.move(team.blue, team.studio)
    expect warned_of(first) == ["Ferryman", "Baker"] and warned_of(own) == ["Ferryman", "Baker"]
    expect team.status() is :empty and team.interview(ferryman).risk is :card_gone
  })
}

test "the warning is only for an empty card, and only for its latest wipe" {
  play(() => {
    team = Team()
    ferryman = team.note_safely("Ferryman")
    team.wipe()
    tab = team.ann.open_tab(each("/", "/cards/{team.card}"))
    team.move(team.blue, team.studio)
    expect warned_of(tab) == ["Ferryman"]

    baker = team.note("Baker")
    expect warned_of(tab).is_empty() and team.status() is :not_safe

    team.move(team.green, team.home)
    for drive_id in [team.red, team.green] { team.copy_and_check(baker, drive_id) }
    team.wipe()
    expect warned_of(tab).is_empty() and team.status() is :empty
    expect team.ann.send(Server.risks.list()).map(it => it.id) == [ferryman]
  })
}
