// The Record copying dialog: which interviews it ticks, and which copies it then records.
import test_tabs { css }
import server/scenarios { wait }
import ./helpers { Team }
import ./main { play }
import ./shown { Sound }

with scenarios, test_tabs

test "a box that has been cleared stays clear when another drive is chosen" {
  play(() => {
    team = Team()
    ids = ["Ferryman", "Baker"].map(title => team.note(title))
    team.copy_to(ids[1], team.red)
    tab = team.producer.open_tab("/cards/{team.card}")
    tab.click("Record copying them all")
    tab.click("Baker")
    for drive in ["Red (Studio)", "Blue (Home)"] { tab.type("Copied to", drive) }
    tab.click("Record")
    expect ids.map(id => team.interview(id).copies.size) == [1, 1]
  })
}

// ## With nothing to copy from

test "what has no copy left starts unticked, and can still be ticked" {
  play(() => {
    team = Team()
    (choir, fair) = (team.note("Choir"), team.note("Fair"))
    baker = team.note_with("Baker", checked: [team.red])
    team.lose(team.card)
    team.write_off(choir)
    tab = team.producer.open_tab("/cards/{team.card}")
    tab.click("Record copying them all")
    expect tab.texts(css("dialog label:has(input:checked)")) == ["Baker"]
    expect tab.texts(css("dialog label:has(input)"))
      == ["Choir Written off", "Fair No copy left", "Baker"]
    tab.type("Copied to", "Blue (Home)")
    tab.click("Record")
    expect [choir, fair, baker].map(id => team.interview(id).copies.size) == [0, 0, 2]
    expect team.interview(choir).risk is :written_off

    tab.click("Record copying them all")
    tab.type("Copied to", "Blue (Home)")
    tab.click(css("dialog label", showing: "Choir"))
    tab.click("Record")
    expect [choir, fair, baker].map(id => team.interview(id).copies.size) == [1, 0, 2]
    expect team.interview(choir).risk is :card_gone
  })
}

// What an interview has besides its card.
table Holding   | is_source: Bool {
  nothing       | false
  faulty_copy   | false
  on_lost_drive | false
  unheard_copy  | true
  checked_copy  | true
}

fn Holding.note(self, team: Team) -> Text {
  id = team.note(@name)
  match self {
    :nothing => {}
    :faulty_copy => {
      team.copy_to(id, team.red)
      team.find_faulty(id, team.red)
    }
    :on_lost_drive => {
      team.copy_and_check(id, team.green)
      team.lose(team.green)
    }
    :unheard_copy => team.copy_to(id, team.red)
    :checked_copy => team.copy_and_check(id, team.red)
  }

  id
}

test "left as it opens, the dialog records just the copies that had something to be made from" {
  (is_card_lost, writes_off) = each((false, false), (true, false), (true, true))
  is_to_red = each(false, true)
  play(() => {
    team = Team()
    ids = Holding.all.map(it => it.note(team))
    if is_card_lost { team.lose(team.card) }
    for i, holding in Holding.all {
      if writes_off and not holding.is_source { team.write_off(ids[i]) }
    }

    tab = team.producer.open_tab("/cards/{team.card}")
    tab.click("Record copying them all")
    tab.type("Copied to", if is_to_red { "Red (Studio)" } else { "Blue (Home)" })
    tab.click("Record")
    for i, holding in Holding.all {
      now = team.interview(ids[i])
      could_be_made = not is_card_lost or holding.is_source
      is_needed = not (is_to_red and holding.is_source)
      expect now.copies.any(it => it.made.name == "Producer") == (could_be_made and is_needed)
      expect (now.risk is :written_off) == (writes_off and not could_be_made)
    }
  })
}

test "an interview that's picked by itself starts ticked, even if it's written off" {
  play(() => {
    team = Team()
    id = team.note("Choir")
    team.lose(team.card)
    if each(false, true) { team.write_off(id) }
    tab = team.ann.open_tab("/cards/{team.card}")
    tab.click("Record a copy of Choir")
    expect tab.is_checked("Choir")
    tab.type("Copied to", "Blue (Home)")
    tab.click("Record")
    expect team.interview(id).risk is :card_gone
  })
}

// ## While the register changes behind it

test "only the interviews that were shown and ticked are recorded as copied" {
  play(() => {
    team = Team()
    (ferryman, baker) = (team.note("Ferryman"), team.note("Baker"))
    tab = team.producer.open_tab("/cards/{team.card}")
    tab.click("Record copying them all")
    latecomer = team.note("Latecomer")
    wait(5s)
    tab.click("Baker")
    tab.type("Copied to", "Red (Studio)")
    tab.click("Record")
    expect [ferryman, baker, latecomer].map(id => team.interview(id).copies.size) == [1, 0, 0]
  })
}

test "a fault that's found while the dialog is open isn't recorded over" {
  play(() => {
    team = Team()
    ids = ["Ferryman", "Baker"].map(title => team.note(title))
    team.copy_to(ids[1], team.red)
    tab = team.producer.open_tab("/cards/{team.card}")
    tab.click("Record copying them all")
    tab.type("Copied to", "Red (Studio)")
    team.find_faulty(ids[1], team.red, "Cuts out")
    wait(5s)
    tab.click("Record")
    expect ids.map(id => team.copy_on(id, team.red).sound) == [:unheard, :faulty]
  })
}

// Has Ann leave the copy on Red like this, where none is no copy.
fn set_copy(team: Team, id: Str, sound: Sound?) {
  for held in team.interview(id).copies { team.remove_copy(id, held.drive.id) }
  if sound is not none { team.copy_to(id, team.red) }
  if sound == :good { team.listen(id, team.red) }
  if sound == :faulty { team.find_faulty(id, team.red) }
}

test "a dialog that's out of date adds only what it offered, and replaces nothing" {
  set_time_limit(5m)
  at_first = each(none, some(Sound.good), some(Sound.faulty))
  by_then = each(none, some(Sound.good), some(Sound.faulty))
  play(() => {
    team = Team()
    id = team.note("Ferryman")
    set_copy(team, id, at_first)
    tab = team.producer.open_tab("/interviews/{id}")
    tab.click("Record a copy of Ferryman")
    tab.type("Copied to", "Red (Studio)")
    set_copy(team, id, by_then)
    anns_work = team.interview(id).copies

    wait(5s)
    tab.click("Record")
    if at_first != :good and by_then is none {
      expect team.copy_on(id, team.red).made.name == "Producer"
    } else {
      expect team.interview(id).copies == anns_work and tab.is_visible("Record copying")
    }
  })
}
