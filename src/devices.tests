import test_tabs { css }
import server/scenarios
import ./helpers { Team, add_device }
import ./main { play }

with scenarios

test "cards are listed apart from drives, with 2 before 10" {
  play(() => {
    team = Team()
    for label in ["SD 10", "SD 2"] { _ = add_device(team.ann, :card, label, team.home) }
    cards = team.producer.send(Server.devices.list(:card))
    expect cards.map(card => card.details.label) == ["SD 1", "SD 2", "SD 10"]
  })
}

fn edit_red(team: Team, label: Str, note: Str) {
  change = Edit.of(team.device(team.red).details, DeviceDetails { label, note })
  _ = team.ann.send(Server.devices.update(team.red, change))
}

test "an edit adds one entry to the history, or none if it changes nothing or is refused" {
  play(() => {
    team = Team()
    earlier = team.entries()
    edit_red(team, "Red", "2 TB")
    expect team.entries() == ["Ann changed the note on Red"] + earlier

    for _ in 0..2 { edit_red(team, "Crimson", "4 TB") }
    expect edit_red(team, "Blue", "8 TB") fails e and e.kind is :invalid
    expect team.device(team.red).details == DeviceDetails { label: "Crimson", note: "4 TB" }
    expect team.entries()
      == ["Ann relabeled Red as Crimson", "Ann changed the note on Red"] + earlier
  })
}

test "a move from a screen that's out of date doesn't bring back a lost drive" {
  play(() => {
    team = Team()
    seen = Seen.of(team.device(team.red))
    team.lose(team.red)
    expect team.ann.send(Server.devices.move(seen, team.home)) fails e
      and e.code == "changed_elsewhere"
    expect team.device(team.red).place is none
    team.move(team.red, team.home)
    expect team.device(team.red).place?.name == "Home"
  })
}

test "nothing is kept in a place that isn't listed" {
  play(() => {
    team = Team()
    expect add_device(team.ann, :drive, "Grey", "nowhere") fails e and e.kind is :not_found
    expect team.move(team.red, "nowhere") fails e and e.kind is :not_found
  })
}

test "an assistant lists a card and a drive, and each drive is under its place" with test_tabs {
  play(() => {
    team = Team()
    team.lose(team.green)
    tab = team.ann.open_tab("/")
    tab.click("Add a card")
    tab.type("Label", "SD 2")
    tab.type("Kept at", "Home")
    tab.click("Add card")
    expect tab.texts(css("h3")) == ["SD 1", "SD 2"]

    tab.click("Drives")
    tab.click("Add a drive")
    tab.type("Label", "Amber")
    tab.type("Kept at", "Studio")
    tab.click("Add drive")
    expect tab.texts(css(".place h2, .place li a"))
      == ["Home", "Blue", "Studio", "Amber", "Red", "Lost", "Green"]
  })
}

test "an assistant moves, loses, finds, relabels and removes a drive" with test_tabs {
  play(() => {
    tab = Team().ann.open_tab("/drives")
    tab.click("Red")
    tab.click("Move")
    tab.type("Kept at", "Home")
    tab.click("Save")
    expect tab.texts(css("#whereabouts")) == ["Kept at Home"]

    tab.click("Mark lost")
    tab.click("Yes, it's lost")
    expect tab.texts(css("#whereabouts")) == ["Lost"]
    tab.click("Mark found")
    tab.type("Kept at", "Studio")
    tab.click("Save")
    expect tab.texts(css("#whereabouts")) == ["Kept at Studio"]

    tab.click("More for this drive")
    tab.click("Edit label or note")
    tab.type("Label", "Crimson")
    tab.click("Save")
    expect tab.texts(css("h1")) == ["Crimson"]

    tab.click("More for this drive")
    tab.click("Remove")
    tab.click("Remove it")
    expect tab.texts(css(".place li a")) == ["Blue", "Green"]
  })
}
