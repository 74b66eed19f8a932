// What someone is entering has to outlast whatever a colleague does to the screen behind it.
import test_tabs { css }
import server/scenarios { wait }
import ./helpers { Team }
import ./main { play }

with scenarios, test_tabs

test "a wipe leaves a colleague's dialogs open, and they still save" {
  play(() => {
    team = Team()
    id = team.note_safely("Ferryman")
    (copying, editing) =
      (team.ann.open_tab("/cards/{team.card}"), team.ann.open_tab("/cards/{team.card}"))
    copying.click("Record a copy of Ferryman")
    copying.type("Copied to", "Green (Studio)")
    editing.click("More for Ferryman")
    editing.click("Edit")
    editing.type("Note", "Wind on track 2")

    team.wipe()
    wait(5s)
    for tab in [copying, editing] {
      expect tab.count(css("article.interview")) == 0 and tab.count(css("dialog")) == 1
    }

    expect copying.value("Copied to") == team.green and editing.value("Note") == "Wind on track 2"
    copying.click("Record")
    editing.click("Save")
    for tab in [copying, editing] { expect tab.count(css("dialog")) == 0 }
    expect team.copy_on(id, team.green).sound is :unheard
    expect team.interview(id).details.note == "Wind on track 2"
    expect team.status() is :empty
  })
}
