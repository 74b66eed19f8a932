import test_tabs { css }
import server/scenarios { wait }
import ./changes { Change }
import ./devices
import ./helpers { CopyScreen, Team }
import ./main { play }

with scenarios

test "a copy begins unheard, and shows who made it and who listened" {
  play(() => {
    team = Team()
    id = team.note("Ferryman")
    team.copy_to(id, team.red)
    expect team.copy_on(id, team.red).sound is :unheard
    _ = team.producer.send(Server.copies.mark_good(Seen.of(team.copy_on(id, team.red))))
    checked = team.copy_on(id, team.red)
    expect checked.sound is :good
      and checked.made.name == "Ann"
      and checked.heard?.name == "Producer"
  })
}

test "if one of several copies is refused, none is recorded" {
  play(() => {
    team = Team()
    (ferryman, baker) = (team.note("Ferryman"), team.note("Baker"))
    team.copy_and_check(baker, team.red)
    expect team.ann.send(Server.copies.record(team.red, [ferryman, baker])) fails e
      and e.message == "A copy of “Baker” has already been recorded on that drive."
    expect team.interview(ferryman).copies.is_empty()
    expect team.copy_on(baker, team.red).sound is :good
  })
}

test "a check isn't taken for a copy that has been found faulty or made again since" {
  play(() => {
    team = Team()
    id = team.note("Ferryman")
    team.copy_to(id, team.red)
    late_check = Server.copies.mark_good(Seen.of(team.copy_on(id, team.red)))
    team.find_faulty(id, team.red, "Cuts out")
    expect team.producer.send(late_check) fails e and e.code == "changed_elsewhere"
    wait(1m)
    team.copy_to(id, team.red)
    expect team.producer.send(late_check) fails e and e.code == "changed_elsewhere"
    expect team.copy_on(id, team.red).sound is :unheard
  })
}

test "nothing is copied to a card or a lost drive, or checked on a lost drive" {
  play(() => {
    team = Team()
    (ferryman, baker) = (team.note("Ferryman"), team.note("Baker"))
    team.copy_to(ferryman, team.red)
    team.lose(team.red)
    expect team.copy_to(baker, team.card) fails e and e.kind is :not_found
    expect team.copy_to(baker, team.red) fails e and e.message.starts_with("Red is marked lost.")
    expect team.listen(ferryman, team.red) fails e and e.message.starts_with("Red is marked lost.")
  })
}

test "a drive can't be removed until its copies have gone, as they do with their interview" {
  play(() => {
    team = Team()
    id = team.note("Ferryman")
    team.copy_to(id, team.red)
    removing_drive = Server.devices.remove(Seen.of(team.device(team.red)))
    expect team.ann.send(removing_drive) fails e and e.kind is :invalid
    team.remove_interview(id)
    team.ann.send(removing_drive)
  })
}

// ## Through the page

test "an assistant copies a card to two places and listens, and only then is it safe"
    with test_tabs {
  play(() => {
    team = Team()
    for title in ["Ferryman", "Baker"] { _ = team.note(title) }
    tab = team.ann.open_tab("/cards/{team.card}")
    for drive in ["Red (Studio)", "Blue (Home)"] {
      tab.click("Record copying them all")
      tab.type("Copied to", drive)
      tab.click("Record")
    }

    for name in ["Ferryman on Red", "Ferryman on Blue", "Baker on Blue"] {
      tab.click("Sounds good: {name}")
    }

    expect tab.is_visible("At risk: 1 of 2 interviews.")
    expect tab.texts(css(".copy .status")) == ["Checked", "Checked", "Not heard yet", "Checked"]
    expect tab.texts(css(".need")) == ["Listen to the copy on Red (Studio)."]
    tab.click("Sounds good: Baker on Red")
    expect tab.is_visible("Safe to wipe")
  })
}

test "a copy that turns out faulty stops counting, and can be made again or removed"
    with test_tabs {
  play(() => {
    team = Team()
    tab = team.ann.open_tab("/interviews/{team.note_safely("Ferryman")}")
    tab.click("More for Ferryman on Blue")
    tab.click("Report a fault")
    tab.type("What's wrong with it", "Only one channel")
    tab.click("Mark faulty")
    expect tab.texts(css("main .badge, .copy .status")) == ["At risk", "Checked", "Faulty"]
    expect tab.is_visible("Only one channel")

    tab.click("Record a copy of Ferryman")
    tab.type("Copied to", "Blue (Home)")
    tab.click("Record")
    tab.click("More for Ferryman on Red")
    tab.click("Remove this copy")
    tab.click("Remove it")
    expect tab.texts(css(".copy .what, .copy .status")) == ["Blue (Home)", "Not heard yet"]
  })
}

test "a double click checks one copy and not the next, and the check can be taken back"
    with test_tabs {
  play(() => {
    team = Team()
    ids = ["Ferryman", "Baker"].map(title => team.note(title))
    _ = team.ann.send(Server.copies.record(team.red, ids))
    tab = team.producer.open_tab("/listening")
    tab.double_click("Sounds good: Ferryman on Red")
    expect ids.map(id => team.copy_on(id, team.red).sound) == [:good, :unheard]

    tab.visit("/cards/{team.card}")
    tab.click("More for Ferryman on Red")
    tab.click("Nobody has listened to it")
    expect tab.texts(css(".copy .status")) == ["Not heard yet", "Not heard yet"]
    expect team.copy_on(ids[0], team.red).made.name == "Ann"
  })
}

test "a fault can still be reported if someone else finds the copy good meanwhile" with test_tabs {
  play(() => {
    team = Team()
    id = team.note("Ferryman")
    team.copy_and_check(id, team.red)
    team.copy_to(id, team.blue)
    tab = team.producer.open_tab("/listening")
    tab.click("Sounds faulty: Ferryman on Blue")
    team.listen(id, team.blue)
    wait(5s)
    tab.click("Mark faulty")
    expect team.status() is :not_safe
  })
}

test "a report of a fault outlasts whatever happens to the screen behind it" with test_tabs {
  set_time_limit(5m)
  screen = CopyScreen.all[each(0..CopyScreen.all.size)]
  meanwhile =
    each<List<Change>>([:lost(:blue)], [:found_faulty(:blue)], [:found_good(:blue), :wiped])
  play(() => {
    team = Team()
    id = team.note("Ferryman")
    team.copy_and_check(id, team.red)
    team.copy_to(id, team.blue)
    tab = team.producer.open_tab(screen.address(team, id))
    tab.click("Sounds faulty: Ferryman on Blue")
    tab.type("What's wrong with it", "Cuts out")

    for change in meanwhile { change.happen(team, id) }
    wait(5s)
    tab.click("Mark faulty")
    expect team.copy_on(id, team.blue).problem == "Cuts out"
  })
}
