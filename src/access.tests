import calls { ExportCall, Seen }
import server/access_test { Customer }
import server/scenarios { anonymous }
import server/two_worlds
import ./copies
import ./devices
import ./helpers { Team, add_device, details_of, restart }
import ./history
import ./interviews
import ./main { play }
import ./marks
import ./people { assistant, invited, producer }
import ./places
import ./risks
import ./cards
import ./drives
import ./write_offs

// The whole team shares the register, so this is about everyone else. It finds each export by
// itself.
test "visitors and leavers are kept out, and only a producer manages the team" with scenarios {
  set_time_limit(5m)
  access_test.run(play, set_up_users, [:shared("/*")])
}

// This plays a scene twice, changing only a secret, and fails if any route then sends an outsider
// something different.
test "only a producer can tell what someone's email address is" with scenarios {
  set_time_limit(5m)
  two_worlds.run(play, worlds => {
    team = Team()
    _ = team.note_safely("Ferryman")
    lost_card = add_device(team.ann, :card, "SD 2", team.studio)
    choir = team.note_with("Choir", card_id: lost_card)
    team.lose(lost_card)
    (host, outsiders) = (team.producer, [assistant("Bo"), anonymous()])
    _ = worlds.secretly_either(
      owner: host,
      outsiders: outsiders,
      () => host.post_call(Server.people.invite("Cy", "cy@example.com", :assistant)),
      () => host.post_call(Server.people.invite("Cy", "si@example.com", :assistant)),
    )

    for call in [team.wiping(), Server.write_offs.add(choir)] {
      for outsider in outsiders { _ = outsider.post_call(call) }
    }
  })
}

test "a visitor, or someone who has left, can't tell who was interviewed" with scenarios {
  set_time_limit(5m)
  two_worlds.run(play, worlds => {
    (team, (leaver, leaver_id)) = (Team(), invited("Bo", :assistant))
    team.producer.send(Server.people.set_disabled(leaver_id, true))
    noted = worlds.secretly_either(
      owner: team.ann,
      outsiders: [leaver, anonymous()],
      () => team.ann.post_call(Server.interviews.add(team.card, details_of("The whistleblower"))),
      () => team.ann.post_call(Server.interviews.add(team.card, details_of("The minister"))),
    )

    id = noted.text_at("")
    team.copy_to(id, team.red)
    (checking, others) = (checking_on_red(team, id), decisions_about(team, id))
    for outsider in [leaver, anonymous()] {
      _ = outsider.post_call(checking)
      for call in others { _ = outsider.post_call(call) }
    }
  })
}

// two_worlds can't make these up, since each takes a whole row as a screen showed it.
fn decisions_about(team: Team, id: Str) -> List<ExportCall<()>> {
  held = Seen.of(team.copy_on(id, team.red))
  [
    team.wiping(),
    Server.copies.mark_unheard(held),
    Server.copies.remove(held),
    Server.devices.move(Seen.of(team.device(team.red)), team.home),
    Server.devices.remove(Seen.of(team.device(team.card))),
    Server.devices.remove(Seen.of(team.device(team.red))),
    Server.devices.remove(Seen.of(team.device(team.green))),
  ]
}

fn checking_on_red(team: Team, id: Str) -> ExportCall<Moment> {
  Server.copies.mark_good(Seen.of(team.copy_on(id, team.red)))
}

test "a producer who has left can't use the ids that she knew, or repeat an old call"
    with scenarios {
  play(() => {
    (team, (leaver, leaver_id)) = (Team(), invited("Bo", :producer))
    repeating = leaver.with_header("idempotency-key", "her-note")
    noting = Server.interviews.add(team.card, details_of("Ferryman"))
    id = repeating.send(noting)
    for drive_id in [team.red, team.blue] { team.copy_and_check(id, drive_id) }
    reads = [
      leaver.new_call(Server.cards.one(team.card)),
      leaver.new_call(
        Server.cards.warning_against_erasing(team.ann.send(Server.cards.one(team.card)).contents)
      ),
      leaver.new_call(Server.drives.one(team.red)),
      leaver.new_call(Server.interviews.one(id)),
      leaver.new_call(Server.history.page(id, "")),
      leaver.new_call(Server.risks.forecast(team.red, :lost)),
    ]
    for call in reads { expect call.send().contains("Ferryman") }

    team.producer.send(Server.people.set_disabled(leaver_id, true))
    if each(false, true) { restart() }

    history_before = team.history()
    for call in reads { expect call.send().status() == 401 }
    expect repeating.post_call(noting).status() == 401
    for call in [Server.copies.record(team.green, [id]), checking_on_red(team, id)] {
      expect leaver.post_call(call).status() == 401
    }

    others: List<ExportCall<()>> = [
      Server.copies.mark_faulty(id, team.red, ""),
      Server.devices.mark_lost(team.red),
      Server.interviews.remove(Seen.of(team.interview(id))),
      Server.write_offs.add(id),
      Server.write_offs.take_back(id),
      Server.people.set_disabled(leaver_id, false),
    ]
    for call in decisions_about(team, id) + others { expect leaver.post_call(call).status() == 401 }
    expect team.history() == history_before
  })
}

const only_for_the_team = "/_calls/* except /_calls/account/sign_in /_calls/account/has_producer /_calls/reset/* /_calls/sign_out"

// This is called for each of two users, on one server.
fn set_up_users(name: Str) -> Customer {
  (user, signed_out, host) = (assistant(name), assistant("old-{name}"), producer())
  expect signed_out.post("/_calls/sign_out", "").status() == 204
  place_id = user.send(Server.places.add(name))
  card_id = add_device(user, :card, name, place_id)
  drive_id = add_device(user, :drive, name, place_id)
  user.send(Server.marks.set(drive_id, :staying_put, true))
  user.send(Server.marks.set(place_id, :temporary, true))

  // She's listed as `refused`, since `leavers` may go on using whatever is shared.
  (leaver, leaver_id) = invited("left-{name}", :producer)
  _ = leaver.send(Server.interviews.add(card_id, details_of(name)))
  host.send(Server.people.set_disabled(leaver_id, true))

  // So that the test can remove their place.
  for id in [card_id, drive_id] { user.send(Server.devices.mark_lost(id)) }
  Customer {
    people: [user],
    staff: [host],
    staff_only: ["/_calls/people/*"],
    refused: [(signed_out, only_for_the_team), (leaver, only_for_the_team)],
  }
}
