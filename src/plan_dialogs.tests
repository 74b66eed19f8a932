// Recording the plan's jobs from its own screen.
import test_tabs { css }
import server/scenarios { wait }
import ./cards
import ./helpers { Team, add_device }
import ./main { play }
import ./places
import ./plan { after_a_loss, back_from_a_trip, three_cards }

with scenarios, test_tabs

test "the carry's button opens Move, filled in, and saving it makes the card safe" {
  play(() => {
    team = back_from_a_trip()
    tab = team.ann.open_tab("/plan")
    expect tab.texts(css("#plan-carries small")) == ["Saves 12 copies and 12 listens"]
    tab.click("Move Green to Home")
    expect tab.value("Kept at") == team.home
    expect tab.has_text(css("dialog"), "That changes 12 interviews to:")
    expect team.status() is :not_safe

    tab.click("Save")
    expect team.status() is :safe
    expect tab.is_visible("There's nothing to do") and tab.count(css("dialog")) == 0
    expect team.entries()[0] == "Ann moved Green from Studio to Home"
  })
}

test "only the first carry has a button" {
  play(() => {
    team = Team()
    amber = add_device(team.ann, :drive, "Amber", team.studio)
    _ = team.note_with("Ferryman", checked: [team.red, team.green])
    _ = team.note_with("Pilot", unheard: [team.red, amber])
    team.mark(team.red, :staying_put)
    tab = team.ann.open_tab("/plan")
    expect tab.texts(css("#plan-carries :is(.what, small, button)")) == [
      "Green from Studio to Home", "Saves 1 copy and 1 listen", "Move",
      "Amber from Studio to Home", "Saves 1 copy",
    ]

    tab.click("Move Green to Home")
    tab.click("Save")
    expect tab.texts(css("#plan-listens h3")) == ["Amber (Home)", "Red (Studio)"]
    expect tab.is_visible("Move Amber to Home")
  })
}

test "Move stays open, and still saves, when its carry leaves the plan" {
  play(() => {
    team = Team()
    _ = team.note_with("Ferryman", checked: [team.red, team.green])
    tab = team.ann.open_tab("/plan")
    tab.click("Move Green to Home")
    match each(0..3) {
      0 => team.mark(team.green, :staying_put)
      1 => team.mark(team.home, :temporary)
      else => team.move(team.red, team.home)
    }

    wait(each(0s, 5s))
    expect tab.has_text(css("dialog"), "Where is Green now?") and tab.value("Kept at") == team.home
    tab.click("Save")
    expect team.device(team.green).place?.name == "Home" and tab.count(css("dialog")) == 0
  })
}

test "if a colleague marks the drive lost meanwhile, Move only finds it at a second press" {
  play(() => {
    team = Team()
    _ = team.note_with("Ferryman", checked: [team.red, team.green])
    tab = team.ann.open_tab("/plan")
    tab.click("Move Green to Home")
    team.lose(team.green)
    wait(each(0s, 5s))
    tab.click("Save")
    expect team.device(team.green).place is none and tab.count(css("dialog")) == 1
    tab.click("Save")
    expect team.device(team.green).place?.name == "Home"
  })
}

test "Move saves the place that's chosen, and the next one is filled in afresh" {
  play(() => {
    team = Team()
    _ = team.note_with("Ferryman", checked: [team.red, team.green])
    van = team.ann.send(Server.places.add("Van"))
    tab = team.ann.open_tab("/plan")
    tab.click("Move Green to Home")
    tab.type("Kept at", "Van")
    tab.click("Cancel")
    tab.click("Move Green to Home")
    expect tab.value("Kept at") == team.home
    tab.type("Kept at", "Van")
    tab.click("Save")
    expect team.device(team.green).place?.id == van
  })
}

test "Record copying stays open when its job leaves the plan" {
  play(() => {
    (team, pilot) = after_a_loss()
    tab = team.ann.open_tab("/plan")
    tab.click("Record copying from Red to Teal")
    team.find_faulty(pilot, team.red, person: team.producer)
    wait(5s)
    expect tab.texts(css("#plan-unfixable :is(a, small)")) == ["Pilot", "No copy left"]
    expect tab.texts(css("#plan-copies li")) == ["Choir", "Choir"]
    expect tab.count(css("dialog")) == 1 and tab.is_checked(css("dialog input"))
    tab.click("Record")
    expect team.interview(pilot).copies.any(it => it.drive.details.label == "Teal")
  })
}

test "a job makes a faulty copy again, and its dialog says so" {
  play(() => {
    tab = after_a_loss().0.ann.open_tab("/plan")
    tab.click("Record copying from SD 2 to Green")
    expect not tab.has_text(css("dialog"), "faulty")
    tab.type("Copied to", "Red (Studio)")
    tab.click("Cancel")
    tab.click("Record copying from SD 2 to Teal")
    expect tab.is_visible("This replaces the faulty copy of Choir on that drive.")
    tab.click("Record")
    expect tab.is_visible("Sounds good: Choir on Teal")
  })
}

test "doing the whole plan from its screen makes every card safe" {
  play(() => {
    team = three_cards()
    tab = team.ann.open_tab("/plan")
    expect tab.texts(css("#plan-cards :is(a, small)"))
      == ["SD 2", "1 listen", "SD 3", "1 copy and 1 listen", "SD 1", "2 copies and 2 listens"]
    for job in ["SD 1 to Amber", "SD 1 to Green", "SD 3 to Green"] {
      tab.click("Record copying from {job}")
      tab.click("Record")
      wait(1s)
    }

    for name in ["Choir on Amber", "Baker on Blue", "Choir on Green", "Pilot on Green"] {
      tab.click("Sounds good: {name}")
      wait(1s)
    }

    expect tab.is_visible("There's nothing to do")
    expect team.producer.send(Server.cards.list()).map(it => it.status) == [:safe, :safe, :safe]
  })
}

test "a job that two people record from their plans is saved once" {
  play(() => {
    team = three_cards()
    tabs = [team.ann.open_tab("/plan"), team.producer.open_tab("/plan")]
    for tab in tabs { tab.click("Record copying from SD 3 to Green") }
    for tab in tabs { tab.click("Record") }
    expect tabs[1].has_text(
      css("dialog"),
      "A copy of “Pilot” has already been recorded on that drive.",
    )
    expect team.entries(team.green).filter(it => it.contains(" copied "))
      == ["Ann copied “Pilot” to Green"]
  })
}
