// That the words on a copy's row and in a heading say what they mean.
import test_tabs { css }
import server/scenarios
import ./helpers { Team }
import ./main { play }

with scenarios, test_tabs

test "case 8: an unheard copy offers two verdicts, and a faulty one's status is still Faulty" {
  play(() => {
    team = Team()
    tab = team.ann.open_tab("/interviews/{team.note_with("Ferryman", unheard: [team.red])}")
    expect tab.texts(css(".copy :is(.status, button:not(.icon))"))
      == ["Not heard yet", "Sounds good", "Sounds faulty"]
    tab.click("Sounds faulty: Ferryman on Red")
    tab.click("Mark faulty")
    expect tab.texts(css(".copy :is(.status, button:not(.icon))")) == ["Faulty"]
  })
}
