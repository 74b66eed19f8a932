// The buttons on a copy's row: what they and their dialogs say, and how they fit on a phone.
import test_tabs { css }
import server/scenarios { wait }
import ./helpers { CopyScreen, Team, details_of }
import ./main { play }

with scenarios, test_tabs

test "an unheard copy offers two verdicts, and a faulty one's status is still Faulty" {
  play(() => {
    team = Team()
    tab = team.ann.open_tab("/interviews/{team.note_with("Ferryman", unheard: [team.red])}")
    expect tab.texts(css(".copy :is(.status, button:not(.icon))"))
      == ["Not heard yet", "Sounds good", "Sounds faulty"]
    tab.click("Sounds faulty: Ferryman on Red")
    tab.click("Mark faulty")
    expect tab.texts(css(".copy :is(.status, button:not(.icon))")) == ["Faulty"]
  })
}

test "a copy's dialogs name it by the title and the label that it has now" {
  play(() => {
    team = Team()
    id = team.note_with("Pilot", unheard: [team.blue])
    tab = team.producer.open_tab("/listening")
    tab.click("More for Pilot on Blue")
    tab.click("Remove this copy")
    expect tab.is_visible("Remove the copy of Pilot on Blue?")
    tab.click("Cancel")
    tab.click("Sounds faulty: Pilot on Blue")
    expect tab.is_visible("A fault in Pilot on Blue")
    tab.click("Cancel")

    team.relabel(team.blue, "Navy")
    team.correct(team.ann, id, details_of("Skipper"))
    wait(3s)
    tab.click("Sounds faulty: Skipper on Navy")
    expect tab.is_visible("A fault in Skipper on Navy")
  })
}

// A ghost, link or plain button is just words, which read as part of the row.
test "wherever a copy is listed, its verdicts look like buttons, and fit on a phone" {
  set_time_limit(2m)
  play(() => {
    team = Team()
    id = team.note_with("Ferryman", checked: [team.red], unheard: [team.green, team.blue])
    team.find_faulty(id, team.green, "Hums")
    tab = team.ann.open_tab("/interviews/{id}")
    statuses = tab.texts(css(".copy .status"))
    tab.resize(320, 640)
    for screen in CopyScreen.all {
      tab.visit(screen.address(team, id))
      expect tab.texts(css("main button")).filter(words => statuses.has(words)) == []
      expect tab.count(css("main button:not(.icon):is(.ghost, .link, .plain)")) == 0

      [good, faulty] = tab.bounding_boxes(css(".copy button:not(.icon)")) else panic("two verdicts")
      expect good.y == faulty.y and not good.overlaps(faulty)
      expect not tab.overflows_horizontally(css("html, .copy, .copy .actions"))
    }
  })
}

test "on a phone, an unheard copy's menu stays beside its two verdicts" {
  set_time_limit(2m)
  play(() => {
    team = Team()
    id = team.note_with("Ferryman", unheard: [team.blue])
    tab = team.ann.open_tab("/")
    for width in [390, 320] {
      tab.resize(width, 800)
      for screen in CopyScreen.all {
        tab.visit(screen.address(team, id))
        [good, faulty, menu] = tab.bounding_boxes(css(".copy button")) else panic("three buttons")
        expect good.y == faulty.y and menu.y == good.y
        expect good.x + good.width <= faulty.x and faulty.x + faulty.width <= menu.x
        expect not tab.overflows_horizontally(css("html, .copy, .copy .actions, .copy button"))
      }
    }
  })
}
