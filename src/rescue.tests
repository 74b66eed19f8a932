// Recording a whole card's copies, when some of its interviews have nothing to be copied from.
import test_tabs { css }
import server/scenarios
import ./copies
import ./helpers { Team }
import ./main { play }

with scenarios, test_tabs

test "what has no copy left starts unticked, and can still be ticked" {
  play(() => {
    team = Team()
    (choir, fair) = (team.note("Choir"), team.note("Fair"))
    baker = team.note_with("Baker", checked: [team.red])
    team.lose(team.card)
    team.write_off(choir)
    tab = team.producer.open_tab("/cards/{team.card}")
    tab.click("Record copying them all")
    expect tab.texts(css("dialog label:has(input:checked)")) == ["Baker"]
    expect tab.texts(css("dialog label:has(input)"))
      == ["Choir Written off", "Fair No copy left", "Baker"]
    tab.type("Copied to", "Blue (Home)")
    tab.click("Record")
    expect [choir, fair, baker].map(id => team.interview(id).copies.size) == [0, 0, 2]
    expect team.interview(choir).risk is :written_off

    tab.click("Record copying them all")
    tab.type("Copied to", "Blue (Home)")
    tab.click(css("dialog label", showing: "Choir"))
    tab.click("Record")
    expect [choir, fair, baker].map(id => team.interview(id).copies.size) == [1, 0, 2]
    expect team.interview(choir).risk is :card_gone
  })
}

// What an interview has besides its card.
table Holding   | is_source: Bool {
  nothing       | false
  faulty_copy   | false
  on_lost_drive | false
  unheard_copy  | true
  checked_copy  | true
}

fn Holding.note(self, team: Team) -> Text {
  id = team.note(@name)
  match self {
    :nothing => {}
    :faulty_copy => {
      team.copy_to(id, team.red)
      team.ann.send(Server.copies.mark_faulty(id, team.red, ""))
    }
    :on_lost_drive => {
      team.copy_and_check(id, team.green)
      team.lose(team.green)
    }
    :unheard_copy => team.copy_to(id, team.red)
    :checked_copy => team.copy_and_check(id, team.red)
  }

  id
}

test "left as it opens, the dialog records just the copies that had something to be made from" {
  (is_card_lost, writes_off) = each((false, false), (true, false), (true, true))
  is_to_red = each(false, true)
  play(() => {
    team = Team()
    ids = Holding.all.map(it => it.note(team))
    if is_card_lost { team.lose(team.card) }
    for i, holding in Holding.all {
      if writes_off and not holding.is_source { team.write_off(ids[i]) }
    }

    tab = team.producer.open_tab("/cards/{team.card}")
    tab.click("Record copying them all")
    tab.type("Copied to", if is_to_red { "Red (Studio)" } else { "Blue (Home)" })
    tab.click("Record")
    for i, holding in Holding.all {
      now = team.interview(ids[i])
      could_be_made = not is_card_lost or holding.is_source
      is_needed = not (is_to_red and holding.is_source)
      expect now.copies.any(it => it.made.name == "Producer") == (could_be_made and is_needed)
      expect (now.risk is :written_off) == (writes_off and not could_be_made)
    }
  })
}

test "an interview that's picked by itself starts ticked, even if it's written off" {
  play(() => {
    team = Team()
    id = team.note("Choir")
    team.lose(team.card)
    if each(false, true) { team.write_off(id) }
    tab = team.ann.open_tab("/cards/{team.card}")
    tab.click("Record a copy of Choir")
    expect tab.is_checked("Choir")
    tab.type("Copied to", "Blue (Home)")
    tab.click("Record")
    expect team.interview(id).risk is :card_gone
  })
}
