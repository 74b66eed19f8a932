import calls { Edit }
import test_tabs { css }
import server/scenarios
import ./account
import ./helpers { Team }
import ./main { play }

with scenarios

test "each thing's screen has its own history, and the whole outlives what's removed"
    with test_tabs {
  play(() => {
    team = Team()
    id = team.note_safely("Ferryman")
    team.wipe()
    team.move(team.blue, team.studio)
    team.lose(team.blue)
    team.lose(team.blue)
    team.move(team.blue, team.home)

    tab = team.ann.open_tab("/drives/{team.blue}")
    expect tab.texts(css(".event")) == [
      "Ann found Blue, which is now at Home",
      "Ann marked Blue lost. It was last at Studio",
      "Ann moved Blue from Home to Studio",
      "Ann listened to “Ferryman” on Blue, and found it good",
      "Ann copied “Ferryman” to Blue",
      "Ann listed the drive Blue, kept at Home",
    ]

    tab.visit("/interviews/{id}")
    expect tab.texts(css(".event"))[0] == "Producer marked SD 1 wiped"
    team.remove_interview(id)
    tab.visit("/history")
    expect tab.texts(css(".event"))[0] == "Producer removed “Ferryman” from the register"
    expect tab.count(css(".event")) == 16
  })
}

test "a long history comes a page at a time" with test_tabs {
  play(() => {
    team = Team()
    for number in 1..=9 { _ = team.note("Take {number}") }
    tab = team.ann.open_tab("/cards/{team.card}")
    expect tab.count(css(".event")) == 8
    tab.click("Older")
    expect tab.texts(css(".event"))
      == ["Ann noted “Take 1” on SD 1", "Ann listed the card SD 1, kept at Studio"]
  })
}

test "the whole history comes 50 entries at a time, and Newest goes back" with test_tabs {
  play(() => {
    team = Team()
    for number in 1..=45 { _ = team.note("Take {number}") }
    tab = team.producer.open_tab("/history")
    expect tab.count(css(".event")) == 50
    tab.click("Older")
    expect tab.texts(css(".event")) == ["Ann listed the place Studio"]
    expect not tab.is_visible("Older")
    tab.click("Newest")
    expect tab.texts(css(".event"))[0] == "Ann noted “Take 45” on SD 1"
  })
}

test "a rename is in the history, which explains the names on older entries" with test_tabs {
  play(() => {
    team = Team()
    _ = team.producer.send(Server.account.rename(Edit.of("Producer", "Maren")))
    _ = team.ann.send(Server.account.rename(Edit.of("Ann", "Producer")))
    _ = team.producer.send(Server.account.rename(Edit.of("Maren", "Maren")))
    expect team.ann.send(Server.account.rename(Edit.of("Producer", "maren"))) fails e
      and e.message == "Someone else on the team goes by that name."

    expect team.ann.open_tab("/history").texts(css(".event"))[..3] == [
      "Producer changed their name from Ann to Producer",
      "Maren changed their name from Producer to Maren",
      "Producer listed the drive Blue, kept at Home",
    ]
  })
}
