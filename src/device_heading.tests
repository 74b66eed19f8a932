// The line under a card's or a drive's label, which says where it is and who said so.
import calls { Edit, Seen }
import test_tabs { BrowserTab, css }
import server/scenarios { becomes_true }
import ./devices
import ./helpers { Team }
import ./main { play }
import ./records { DeviceDetails, Kind }

with scenarios, test_tabs

fn heading(tab: BrowserTab) -> Text { tab.texts(css("main hgroup p:has(#whereabouts)")).join("") }

test "a heading says who placed a drive, or who marked it lost" {
  play(() => {
    team = Team()
    tab = team.producer.open_tab("/drives/{team.blue}")
    tab.click("Move")
    tab.type("Kept at", "Studio")
    tab.click("Save")
    expect heading(tab) == "Kept at Studio · placed by Producer, Mar 1, 2027"
    team.lose(team.blue)
    expect becomes_true(2s, () => heading(tab) == "Lost · marked by Ann, Mar 1, 2027")
  })
}

type Deed = put_at_studio | put_at_home | lose | edit_note

// Each deed of Ann's is followed by each of the producer's.
test "a heading credits whoever last changed where it is, with what they did" {
  set_time_limit(5m)
  kind = each(Kind.card, Kind.drive)
  turns = Deed.all.flat_map(first => Deed.all.flat_map(second => [first, second]))
  play(() => {
    team = Team()
    id = if kind is :card { team.card } else { team.red }
    tab = team.ann.open_tab("/{kind.name}s/{id}")
    var told = "Kept at Studio · placed", credited = "Ann"
    for i, deed in turns {
      (person, name) = if i % 2 == 0 { (team.ann, "Ann") } else { (team.producer, "Producer") }
      (seen, before) = (team.device(id), copy told)
      match deed {
        :put_at_studio => {
          person.send(Server.devices.move(Seen.of(seen), team.studio))
          told = "Kept at Studio · placed"
        }
        :put_at_home => {
          person.send(Server.devices.move(Seen.of(seen), team.home))
          told = "Kept at Home · placed"
        }
        :lose => {
          person.send(Server.devices.mark_lost(id))
          told = "Lost · marked"
        }
        :edit_note => {
          edited = DeviceDetails { ..seen.details, note: "Note {i}" }
          _ = person.send(Server.devices.update(id, Edit.of(seen.details, edited)))
        }
      }

      if told != before { credited = name }
      tab.reload()
      expect heading(tab) == "{told} by {credited}, Mar 1, 2027"
    }
  })
}
