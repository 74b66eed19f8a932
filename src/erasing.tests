// The producer erases the real card when the page tells her to, so that has to be right even if her
// question has been open for a long time.
import test_tabs { css }
import server/scenarios { wait }
import ./helpers { Team, add_device, details_of }
import ./interviews
import ./main { play }

with scenarios

const go_ahead = "SD 1 passed the test. You can erase it now."

test "she isn't told to erase SD 1 once that's the label of an uncopied card" with test_tabs {
  play(() => {
    team = Team()
    _ = team.note_safely("Ferryman")
    other = add_device(team.ann, :card, "SD 2", team.studio)
    _ = team.ann.send(Server.interviews.add(other, details_of("Baker")))
    tab = team.producer.open_tab("/")
    tab.click("Mark SD 1 wiped")

    team.relabel(team.card, "SD 7")
    team.relabel(other, "SD 1")
    wait(5s)
    tab.click("Test and mark wiped")
    expect not tab.is_visible(go_ahead)
    expect tab.has_text(css("dialog"), "look at it again before you erase it.")
  })
}
