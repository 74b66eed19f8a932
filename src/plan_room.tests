// What the plan carries when few drives have room.
import test_tabs { css }
import server/scenarios { becomes_true }
import ./helpers { Team, add_device }
import ./main { play }
import ./places
import ./plan { planned }

with scenarios

// Red is full, and "Ferryman" is checked on Red and Green. This also gives Ferryman's id.
fn red_is_full() -> (Team, Text) {
  team = Team()
  ferryman = team.note_with("Ferryman", checked: [team.red, team.green])
  team.mark(team.red, :full)
  (team, ferryman)
}

test "the drive that has the room stays, and doing the plan frees the card" with test_tabs {
  play(() => {
    (team, _) = red_is_full()
    _ = team.note_with("Baker", checked: [team.blue])
    expect planned(team)
      == ["SD 1: 1+1", "carry Red to Home: 1+1", "copy SD 1 to Green: Baker", "hear Green: Baker"]

    tab = team.ann.open_tab("/plan")
    expect tab.texts(css("#plan-cards :is(a, small)")) == ["SD 1", "1 copy and 1 listen"]
    tab.click("Move Red to Home")
    tab.click("Save")
    tab.click("Record copying from SD 1 to Green")
    tab.click("Record")
    tab.click("Sounds good: Baker on Green")
    expect tab.is_visible("There's nothing to do") and team.status() is :safe
  })
}

test "the plan copies instead of taking the room, but refuses no move" with test_tabs {
  play(() => {
    (team, ferryman) = red_is_full()
    _ = team.note_with("Baker", checked: [team.blue])
    team.mark(team.red, :staying_put)
    expect planned(team) == [
      "SD 1: 2+2",
      "copy SD 1 to Blue: Ferryman",
      "copy SD 1 to Green: Baker",
      "hear Blue: Ferryman",
      "hear Green: Baker",
    ]

    tab = team.ann.open_tab("/interviews/{ferryman}")
    expect tab.count(css(".need")) == 1 and tab.count(css("main a[href='/plan']")) == 0

    team.move(team.green, team.home)
    tab.visit("/plan")
    expect tab.texts(css("#plan-unfixable :is(a, small)"))
      == ["Baker", "No drive with room in a second place"]
  })
}

test "of two carries that save the same, the full drive's is taken" {
  play(() => {
    (team, _) = red_is_full()
    expect planned(team) == ["SD 1: 0+0", "carry Red to Home: 1+1"]
    team.mark(team.red, :full, is_on: false)
    expect planned(team) == ["SD 1: 0+0", "carry Green to Home: 1+1"]
  })
}

test "an open plan drops a carry once an interview needs the room" with test_tabs {
  play(() => {
    (team, _) = red_is_full()
    team.mark(team.red, :staying_put)
    tab = team.producer.open_tab("/plan")
    expect tab.texts(css("#plan-carries :is(.what, small)"))
      == ["Green from Studio to Home", "Saves 1 copy and 1 listen"]

    _ = team.note("Choir")
    expect becomes_true(2s, () => tab.texts(css("main h2")) == ["Cards", "Copy", "Listen"])
    expect tab.texts(css("#plan-copies :is(h3, li)")) == [
      "SD 1 (Studio) to Blue (Home)", "Choir", "Ferryman",
      "SD 1 (Studio) to Green (Studio)", "Choir",
    ]
  })
}

test "the carry that would save most isn't offered if it takes the room" {
  play(() => {
    (team, _) = red_is_full()
    amber = add_device(team.ann, :drive, "Amber", team.studio)
    _ = team.note_with("Pilot", checked: [amber, team.green])
    _ = team.note_with("Baker", checked: [team.blue])
    team.mark(amber, :full)
    expect planned(team) == [
      "SD 1: 1+1",
      "carry Amber to Home: 1+1",
      "carry Red to Home: 1+1",
      "copy SD 1 to Green: Baker",
      "hear Green: Baker",
    ]
  })
}

test "the room is judged with the earlier carries done" {
  play(() => {
    (team, _) = red_is_full()
    amber = add_device(team.ann, :drive, "Amber", team.studio)
    _ = team.note_with("Pilot", checked: [amber, team.red])
    _ = team.note_with("Baker", checked: [team.blue])
    team.mark(team.red, :staying_put)
    expect planned(team) == [
      "SD 1: 2+2",
      "carry Amber to Home: 1+1",
      "copy SD 1 to Amber: Ferryman",
      "copy SD 1 to Green: Baker",
      "hear Amber: Ferryman",
      "hear Green: Baker",
    ]
  })
}

test "the room may go to a third place, and an interview with no copy left needs none" {
  play(() => {
    (team, _) = red_is_full()
    team.mark(team.red, :staying_put)
    bank = team.ann.send(Server.places.add("Bank"))
    second = add_device(team.ann, :card, "SD 2", team.studio)
    _ = team.note_with("Baker", card_id: second, checked: [team.blue])
    _ = team.note_with("Choir", card_id: second)
    team.lose(second)
    expect planned(team) == [
      "SD 1: 0+0",
      "carry Green to Bank: 1+1",
      "copy Blue to Green: Baker",
      "hear Green: Baker",
      "no_copy_left: Choir",
    ]

    team.mark(bank, :temporary)
    expect planned(team) == [
      "SD 1: 1+1",
      "copy Blue to Green: Baker",
      "copy SD 1 to Blue: Ferryman",
      "hear Green: Baker",
      "hear Blue: Ferryman",
      "no_copy_left: Choir",
    ]
  })
}
