// What someone is entering has to outlast whatever a colleague does to the screen behind it.
import test_tabs { BrowserTab, css }
import server/scenarios { wait }
import ./changes { Change }
import ./drives
import ./helpers { Team, details_of }
import ./main { play }
import ./records { InterviewDetails }

with scenarios, test_tabs

test "a wipe leaves a colleague's dialogs open, and they still save" {
  play(() => {
    team = Team()
    id = team.note_safely("Ferryman")
    (copying, editing) =
      (team.ann.open_tab("/cards/{team.card}"), team.ann.open_tab("/cards/{team.card}"))
    copying.click("Record a copy of Ferryman")
    copying.type("Copied to", "Green (Studio)")
    editing.click("More for Ferryman")
    editing.click("Edit")
    editing.type("Note", "Wind on track 2")

    team.wipe()
    wait(5s)
    for tab in [copying, editing] {
      expect tab.count(css("article.interview")) == 0 and tab.count(css("dialog")) == 1
    }

    expect copying.value("Copied to") == team.green and editing.value("Note") == "Wind on track 2"
    copying.click("Record")
    editing.click("Save")
    for tab in [copying, editing] { expect tab.count(css("dialog")) == 0 }
    expect team.copy_on(id, team.green).sound is :unheard
    expect team.interview(id).details.note == "Wind on track 2"
    expect team.status() is :empty
  })
}

type Entry = correction | one_copy | all_copies

fn Entry.begin(self, tab: BrowserTab) {
  if self is :correction {
    tab.click("More for Ferryman")
    tab.click("Edit")
    tab.type("Note", "Wind")
  } else {
    tab.click(
      if self is :one_copy { "Record a copy of Ferryman" } else { "Record copying them all" }
    )
    tab.type("Copied to", "Green (Studio)")
    if self is :all_copies { tab.click("Baker") }
  }
}

fn Entry.save(self, tab: BrowserTab) {
  tab.click(if self is :correction { "Save" } else { "Record" })
}

test "each dialog on a card's screen saves what was entered, whatever has become of the card" {
  set_time_limit(5m)
  entry = Entry.all[each(0..Entry.all.size)]
  meanwhile = each<List<Change>>(
    [:wiped],
    [:wiped, :noted("Pilot"), :noted("Keeper")],
    [:lost(:card)],
    [:removed("Baker")],
  )
  play(() => {
    team = Team()
    (ferryman, _) = (team.note_safely("Ferryman"), team.note_safely("Baker"))
    tab = team.ann.open_tab("/cards/{team.card}")
    entry.begin(tab)
    for change in meanwhile { change.happen(team, ferryman) }
    wait(5s)
    entry.save(tab)
    expect tab.count(css("dialog")) == 0
    expect team.interview(ferryman).details.note == if entry is :correction { "Wind" } else { "" }
    expect team.ann.send(Server.drives.one(team.green)).copies.map(it => it.title).join(", ")
      == if entry is :correction { "" } else { "Ferryman" }
  })
}

test "after a wipe, an edit takes in a colleague's as it does on the interview's own screen" {
  play(() => {
    team = Team()
    id = team.note_safely("Ferryman")
    tab = team.ann.open_tab(each("/interviews/{id}", "/cards/{team.card}"))
    Entry.correction.begin(tab)
    team.wipe()
    team.correct(team.producer, id, details_of("Skipper"))
    wait(each(0s, 5s))
    tab.click("Save")
    expect tab.has_text(css("dialog"), "while you were editing.")
    tab.click("Save")
    expect team.interview(id).details == InterviewDetails { ..details_of("Skipper"), note: "Wind" }
  })
}

test "if its interview is removed, a dialog says so when it's saved" {
  entry = Entry.all[each(0..Entry.all.size)]
  play(() => {
    team = Team()
    (ferryman, _) = (team.note("Ferryman"), team.note("Baker"))
    tab = team.ann.open_tab("/cards/{team.card}")
    entry.begin(tab)
    team.remove_interview(ferryman)
    wait(5s)
    entry.save(tab)
    expect tab.has_text(css("dialog"), "That interview is no longer in the register.")
  })
}

test "a dialog doesn't follow someone to another screen" {
  entry = Entry.all[each(0..Entry.all.size)]
  play(() => {
    team = Team()
    for title in ["Ferryman", "Baker"] { _ = team.note(title) }
    tab = team.ann.open_tab("/")
    tab.click("SD 1")
    entry.begin(tab)
    tab.back()
    expect tab.address() == "/" and tab.count(css("dialog")) == 0
  })
}
