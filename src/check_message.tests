// A colleague's check moves the rows, so a press may land on another copy than the one that was
// heard. The person has to be able to see that, and undo it.
import test_tabs { css }
import server/scenarios { wait }
import ./helpers { Team }
import ./history
import ./main { play }

with scenarios, test_tabs

const take_it_back = "Take it back"

test "case 4: a message names what I checked, and takes that check back" {
  play(() => {
    team = Team()
    ids = ["Choir", "Keeper", "Ferryman"].map(title => team.note_with(title, unheard: [team.blue]))
    tab = team.producer.open_tab("/listening")
    team.listen(ids[0], team.blue)
    wait(2s)
    tab.click("Sounds good: Ferryman on Blue")
    expect tab.is_visible("You found “Ferryman” good on Blue.")

    wait(1s)
    tab.click(take_it_back)
    expect ids.map(id => team.copy_on(id, team.blue).sound) == [:good, :unheard, :unheard]
    expect tab.texts(css(".copy .what a")) == ["Keeper", "Ferryman"]
    entries = team.ann.send(Server.history.page(ids[2], "")).entries
    expect entries[..2].map(it => "{it.signature.name} {it.text}") == [
      "Producer took back the check of “Ferryman” on Blue",
      "Producer listened to “Ferryman” on Blue, and found it good",
    ]
  })
}
