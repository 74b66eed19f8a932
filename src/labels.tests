// That the words on a copy's row and in a heading say what they mean.
import calls { Edit, Seen }
import test_tabs { BrowserTab, css }
import server/scenarios { becomes_true }
import ./copies
import ./devices
import ./helpers { Team }
import ./main { play }
import ./records { DeviceDetails, Kind }

with scenarios, test_tabs

test "an unheard copy offers two verdicts, and a faulty one's status is still Faulty" {
  play(() => {
    team = Team()
    tab = team.ann.open_tab("/interviews/{team.note_with("Ferryman", unheard: [team.red])}")
    expect tab.texts(css(".copy :is(.status, button:not(.icon))"))
      == ["Not heard yet", "Sounds good", "Sounds faulty"]
    tab.click("Sounds faulty: Ferryman on Red")
    tab.click("Mark faulty")
    expect tab.texts(css(".copy :is(.status, button:not(.icon))")) == ["Faulty"]
  })
}

// A ghost, link or plain button is just words, which read as part of the row.
test "wherever a copy is listed, its verdicts look like buttons, and fit on a phone" {
  set_time_limit(2m)
  play(() => {
    team = Team()
    id = team.note_with("Ferryman", checked: [team.red], unheard: [team.green, team.blue])
    team.ann.send(Server.copies.mark_faulty(id, team.green, "Hums"))
    tab = team.ann.open_tab("/interviews/{id}")
    statuses = tab.texts(css(".copy .status"))
    tab.resize(320, 640)
    for address in [
      "/interviews/{id}",
      "/cards/{team.card}",
      "/drives/{team.blue}",
      "/listening",
      "/plan",
    ] {
      tab.visit(address)
      expect tab.texts(css("main button")).filter(words => statuses.has(words)) == []
      expect tab.count(css("main button:not(.icon):is(.ghost, .link, .plain)")) == 0

      [good, faulty] = tab.bounding_boxes(css(".copy button:not(.icon)")) else panic("two verdicts")
      expect good.y == faulty.y and not good.overlaps(faulty)
      expect not tab.overflows_horizontally(css("html, .copy, .copy .actions"))
    }
  })
}

test "on a phone, an unheard copy's menu stays beside its two verdicts" {
  set_time_limit(2m)
  play(() => {
    team = Team()
    id = team.note_with("Ferryman", unheard: [team.blue])
    tab = team.ann.open_tab("/")
    for width in [390, 320] {
      tab.resize(width, 800)
      for address in [
        "/listening",
        "/drives/{team.blue}",
        "/interviews/{id}",
        "/cards/{team.card}",
        "/plan",
      ] {
        tab.visit(address)
        [good, faulty, menu] = tab.bounding_boxes(css(".copy button")) else panic("three buttons")
        expect good.y == faulty.y and menu.y == good.y
        expect good.x + good.width <= faulty.x and faulty.x + faulty.width <= menu.x
        expect not tab.overflows_horizontally(css("html, .copy, .copy .actions, .copy button"))
      }
    }
  })
}

fn heading(tab: BrowserTab) -> Text { tab.texts(css("main hgroup p:has(#whereabouts)")).join("") }

test "a heading says who placed a drive, or who marked it lost" {
  play(() => {
    team = Team()
    tab = team.producer.open_tab("/drives/{team.blue}")
    tab.click("Move")
    tab.type("Kept at", "Studio")
    tab.click("Save")
    expect heading(tab) == "Kept at Studio · placed by Producer, Mar 1, 2027"
    team.lose(team.blue)
    expect becomes_true(2s, () => heading(tab) == "Lost · marked by Ann, Mar 1, 2027")
  })
}

type Deed = put_at_studio | put_at_home | lose | edit_note

// Each deed of Ann's is followed by each of the producer's.
test "a heading credits whoever last changed where it is, with what they did" {
  set_time_limit(5m)
  kind = each(Kind.card, Kind.drive)
  turns = Deed.all.flat_map(first => Deed.all.flat_map(second => [first, second]))
  play(() => {
    team = Team()
    id = if kind is :card { team.card } else { team.red }
    tab = team.ann.open_tab("/{kind.name}s/{id}")
    var told = "Kept at Studio · placed", credited = "Ann"
    for i, deed in turns {
      (person, name) = if i % 2 == 0 { (team.ann, "Ann") } else { (team.producer, "Producer") }
      (seen, before) = (team.device(id), copy told)
      match deed {
        :put_at_studio => {
          person.send(Server.devices.move(Seen.of(seen), team.studio))
          told = "Kept at Studio · placed"
        }
        :put_at_home => {
          person.send(Server.devices.move(Seen.of(seen), team.home))
          told = "Kept at Home · placed"
        }
        :lose => {
          person.send(Server.devices.mark_lost(id))
          told = "Lost · marked"
        }
        :edit_note => {
          edited = DeviceDetails { ..seen.details, note: "Note {i}" }
          _ = person.send(Server.devices.update(id, Edit.of(seen.details, edited)))
        }
      }

      if told != before { credited = name }
      tab.reload()
      expect heading(tab) == "{told} by {credited}, Mar 1, 2027"
    }
  })
}
