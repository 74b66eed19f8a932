// When the server accepts a write-off, what that changes, and what ends it.
import calls { Seen }
import server/scenarios { wait }
import ./cards
import ./drives
import ./helpers { Team, add_device, details_of, race, restart }
import ./interviews
import ./main { play }
import ./people { invited }
import ./plan { planned }
import ./risks
import ./copies
import ./devices

with scenarios

// SD 1 is lost, with Choir, which has no copy, and Baker, which is checked on Red. Ferryman is on
// SD 2, and has no copy.
pub data Loss { team: Team, choir: Text, baker: Text, ferryman: Text }

pub fn Loss.new() -> Loss {
  team = Team()
  (choir, baker) = (team.note("Choir"), team.note_with("Baker", checked: [team.red]))
  ferryman = team.note_with("Ferryman", card_id: add_device(team.ann, :card, "SD 2", team.studio))
  team.lose(team.card)
  Loss { team, choir, baker, ferryman }
}

// What the banner counts, and the number beside At risk.
pub fn counts(team: Team) -> (Int, Int) {
  tally = team.ann.send(Server.risks.tally())
  (tally.without_card, tally.at_risk)
}

fn listed(team: Team) -> List<Text> {
  team.ann.send(Server.risks.list()).map(it => "{it.details.title}: {it.risk.label}")
}

test "a write-off isn't counted, is listed last, and outlasts a restart" {
  play(() => {
    Loss { team, choir, .. } = Loss()
    earlier = team.entries()
    expect counts(team) == (2, 3)
    team.write_off(choir)
    if each(false, true) { restart() }

    expect counts(team) == (1, 2)
    expect listed(team) == ["Baker: At risk, card gone", "Ferryman: At risk", "Choir: Written off"]
    expect team.interview(choir).written_off?.name == "Producer"
    expect team.entries() == ["Producer wrote off “Choir”"] + earlier
    expect team.entries(choir)[0] == "Producer wrote off “Choir”"
  })
}

test "an assistant's write-off is refused, and so is one of what could still be saved" {
  play(() => {
    Loss { team, choir, baker, ferryman } = Loss()
    before = (listed(team), team.entries())
    expect team.ann.send(Server.write_offs.add(choir)) fails e and e.kind is :forbidden
    expect team.write_off(baker) fails e
      and e.message == "“Baker” can't be written off, since it has a copy now."
    expect team.write_off(ferryman) fails e
      and e.message == "“Ferryman” can't be written off, since it's on SD 2, which isn't lost."
    expect (listed(team), team.entries()) == before

    team.write_off(choir)
    after = (listed(team), team.entries())
    for call in [Server.write_offs.take_back(choir), Server.write_offs.add(choir)] {
      expect team.ann.send(call) fails e and e.kind is :forbidden
    }

    expect (listed(team), team.entries()) == after
  })
}

test "writing off or taking back a second time adds nothing" {
  play(() => {
    (Loss { team, choir, .. }, (bo, _)) = (Loss(), invited("Bo", :producer))
    (earlier, as_before) = (team.entries(), team.interview(choir))
    team.write_off(choir)
    first = team.interview(choir)
    wait(1h)
    for person in [team.producer, bo] { person.send(Server.write_offs.add(choir)) }
    expect team.interview(choir) == first

    for person in [bo, team.producer] { person.send(Server.write_offs.take_back(choir)) }
    expect team.interview(choir) == as_before and counts(team) == (2, 3)
    expect team.entries()
      == ["Bo took back the write-off of “Choir”", "Producer wrote off “Choir”"] + earlier
  })
}

// Pilot was checked on Green and Blue, and SD 3 was wiped. Then Green's copy was found faulty, and
// Blue was lost. This returns Pilot's id.
pub fn lose_pilot(team: Team) -> Text {
  card_id = add_device(team.ann, :card, "SD 3", team.studio)
  id = team.note_with("Pilot", card_id: card_id, checked: [team.green, team.blue])
  Team { ..team, card: card_id }.wipe()
  team.find_faulty(id, team.green, "Hums")
  team.lose(team.blue)
  id
}

test "a write-off keeps the copies, and the wiped card's warning" {
  play(() => {
    team = Loss().team
    id = lose_pilot(team)
    before = team.interview(id)
    expect counts(team) == (3, 4)
    team.write_off(id)
    expect counts(team) == (2, 3)
    expect team.interview(id).copies == before.copies and before.copies.size == 2
    expect team.ann.send(Server.cards.one(before.card.id)).still_needed.map(it => it.id) == [id]
  })
}

test "those that are written off are listed oldest recording first, and no drive asks for them" {
  play(() => {
    Loss { team, choir, .. } = Loss()
    older = team.ann.send(Server.interviews.add(team.card, details_of("Mayor", day: "2026-12-31")))
    for id in [choir, older] { team.write_off(id) }
    expect listed(team)[2..] == ["Mayor: Written off", "Choir: Written off"]
    wanted = team.ann.send(Server.drives.one(team.blue)).wanted
    expect wanted.map(it => Text(it.details.title)) == ["Baker", "Ferryman"]
  })
}

test "one that's written off can be edited, and removed" {
  play(() => {
    Loss { team, choir, .. } = Loss()
    team.write_off(choir)
    team.correct(team.ann, choir, details_of("Chapel choir"))
    expect listed(team)[2..] == ["Chapel choir: Written off"]
    team.remove_interview(choir)
    expect listed(team).size == 2 and counts(team) == (1, 2)
    for call in [Server.write_offs.add(choir), Server.write_offs.take_back(choir)] {
      expect team.producer.send(call) fails e and e.kind is :not_found
    }
  })
}

// ## When it turns up

type Find = drive_found | copy_recorded | heard_again | fault_taken_back

test "a usable copy ends a write-off, so a second loss raises the alarm again" {
  find = Find.all[each(0..Find.all.size)]
  play(() => {
    Loss { team, choir, .. } = Loss()
    id = lose_pilot(team)
    for gone in [id, choir] { team.write_off(gone) }
    match find {
      :drive_found => team.move(team.blue, team.home)
      :copy_recorded => team.copy_to(id, team.green)
      :heard_again => team.listen(id, team.green)
      :fault_taken_back => team.take_check_back(id, team.green)
    }

    expect team.interview(id).risk is :card_gone and team.interview(id).written_off is none
    expect counts(team) == (2, 3) and team.interview(choir).risk is :written_off
    expect team.entries(id)[0]
      == "Ann ended the write-off of “Pilot”, since it has a card or a copy again"

    team.lose(if find is :drive_found { team.blue } else { team.green })
    expect team.interview(id).risk is :no_copy_left and counts(team) == (2, 3)
  })
}

test "finding its card ends a write-off, and the card can't be wiped until it's copied" {
  play(() => {
    Loss { team, choir, baker, .. } = Loss()
    team.copy_and_check(baker, team.blue)
    team.write_off(choir)
    forecast = team.ann.send(Server.risks.forecast(team.card, :kept(team.studio)))
    expect forecast.map(it => "{it.title}: {it.risk.label}") == ["Choir: At risk"]
    team.move(team.card, team.studio)
    expect team.interview(choir).risk is :still_on_card and counts(team) == (0, 2)
    expect team.wipe() fails e and e.message.contains("“Choir”")
    expect planned(team).has("copy SD 1 to Blue: Choir")

    team.lose(team.card)
    expect team.interview(choir).risk is :no_copy_left and counts(team) == (1, 2)
  })
}

test "a write-off stands through a find that gives it nothing to copy from" {
  play(() => {
    team = Loss().team
    id = lose_pilot(team)
    team.write_off(id)
    before = team.entries(id)
    for device_id in [team.interview(id).card.id, team.green] {
      team.lose(device_id)
      team.move(device_id, team.home)
    }

    expect team.entries(id) == before
    team.take_check_back(id, team.blue)
    expect team.interview(id).risk is :written_off
  })
}

// ## At the same moment

test "a write-off that races a copy or a find never stands" {
  set_time_limit(5m)
  is_card_found = each(false, true)
  play(() => {
    Loss { team, choir, .. } = Loss()
    finding = if is_card_found {
      team.ann.new_call(Server.devices.move(Seen.of(team.device(team.card)), team.studio))
    } else {
      team.ann.new_call(Server.copies.record(team.blue, [choir]))
    }

    (writing_off, found) = race(team.producer.new_call(Server.write_offs.add(choir)), finding)
    expect found.status() == 200
    expect team.interview(choir).risk == if is_card_found { :still_on_card } else { :card_gone }
    logged = team.entries(choir)
    if writing_off.status() == 200 {
      expect logged[0].starts_with("Ann ended the write-off")
      expect logged.has("Producer wrote off “Choir”")
    } else {
      expect writing_off.text_at("message").starts_with("“Choir” can't be written off")
      expect not logged.any(it => it.contains("off"))
    }
  })
}

test "if two producers race to write it off, both are accepted, and one is named" {
  set_time_limit(5m)
  play(() => {
    (Loss { team, choir, .. }, (bo, _)) = (Loss(), invited("Bo", :producer))
    call = Server.write_offs.add(choir)
    (hers, bos) = race(team.producer.new_call(call), bo.new_call(call))
    expect hers.status() == 200 and bos.status() == 200
    name = team.interview(choir).written_off?.name else panic("not written off")
    expect team.entries(choir) == ["{name} wrote off “Choir”", "Ann noted “Choir” on SD 1"]
  })
}
