import server/access_test { Customer }
import server/scenarios { anonymous }
import server/two_worlds
import ./helpers { Team, add_device, details_of }
import ./interviews
import ./main { play }
import ./people { assistant, invited, producer }
import ./places
import ./devices

// The whole team shares the register, so this is about everyone else. It finds each export by
// itself.
test "visitors and leavers are kept out, and only a producer manages the team" with scenarios {
  set_time_limit(5m)
  access_test.run(play, set_up_users, [:shared("/*")])
}

// This plays a scene twice, changing only a secret, and fails if any route then sends an outsider
// something different.
test "only a producer can tell what someone's email address is" with scenarios {
  set_time_limit(5m)
  two_worlds.run(play, worlds => {
    (host, bo) = (producer(), assistant("Bo"))
    _ = worlds.secretly_either(
      owner: host,
      outsiders: [bo, anonymous()],
      () => host.post_call(Server.people.invite("Ann", "ann@example.com", :assistant)),
      () => host.post_call(Server.people.invite("Ann", "amy@example.com", :assistant)),
    )
  })
}

test "a visitor, or someone who has left, can't tell who was interviewed" with scenarios {
  set_time_limit(5m)
  two_worlds.run(play, worlds => {
    (team, (leaver, leaver_id)) = (Team(), invited("Bo", :assistant))
    team.producer.send(Server.people.set_disabled(leaver_id, true))
    _ = worlds.secretly_either(
      owner: team.ann,
      outsiders: [leaver, anonymous()],
      () => team.ann.post_call(Server.interviews.add(team.card, details_of("The whistleblower"))),
      () => team.ann.post_call(Server.interviews.add(team.card, details_of("The minister"))),
    )
  })
}

const only_for_the_team = "/_calls/* except /_calls/account/sign_in /_calls/account/has_producer /_calls/reset/* /_calls/sign_out"

// This is called for each of two users, on one server.
fn set_up_users(name: Str) -> Customer {
  (user, signed_out, host) = (assistant(name), assistant("old-{name}"), producer())
  expect signed_out.post("/_calls/sign_out", "").status() == 204
  (leaver, leaver_id) = invited("left-{name}", :assistant)
  card_id = add_device(user, :card, name, user.send(Server.places.add(name)))
  _ = leaver.send(Server.interviews.add(card_id, details_of(name)))
  user.send(Server.devices.mark_lost(card_id))  // so that the test can remove its place
  Customer {
    people: [user],
    staff: [copy host],
    staff_only: ["/_calls/people/*"],
    refused: [(signed_out, only_for_the_team)],
    leavers: [(leaver, host.new_call(Server.people.set_disabled(leaver_id, true)))],
  }
}
