// People tell places, cards, drives and each other apart by name, so no two may look the same.
import calls { Edit }
import server/scenarios
import ./account
import ./helpers { Team }
import ./main { play }
import ./places

with scenarios

test "a pasted zero-width space doesn't make a second Studio, or a second Producer" {
  play(() => {
    ann = Team().ann
    expect ann.send(Server.places.add("Studio\u{200b}")) fails e
      and e.message == "Studio is already listed."
    expect ann.send(Server.account.rename(Edit.of("Ann", "Producer\u{200b}"))) fails e
      and e.message == "Someone else on the team goes by that name."
  })
}
