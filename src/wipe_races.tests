// The producer presses the button just as something else happens. Either may come first, but the
// replies, the register and the history all have to agree about which did.
import calls { Seen }
import tasks
import test_tabs { css }
import server/scenarios { Call, wait }
import ./changes { Change }
import ./helpers { Team, race }
import ./interviews
import ./main { play }
import ./people { invited }

with scenarios

test "a wipe that races a loss, a move or a fault is saved only if it came first" {
  set_time_limit(5m)
  news = each(Change.lost(:blue), :moved(:blue), :found_faulty(:red), :lost(:card))
  play(() => {
    team = Team()
    id = team.note_safely("Ferryman")
    (wipe, report) =
      race(team.producer.new_call(team.wiping()), team.ann.new_call(news.request(team, id)))

    (logged, ferryman) = (team.entries(), team.interview(id))
    expect report.status() == 200 and logged[0].starts_with("Ann ")
    if wipe.status() == 200 {
      expect logged[1] == "Producer marked SD 1 wiped" and ferryman.wiped is not none
      expect ferryman.risk == if news is :lost(:card) { :safe } else { :card_gone }
    } else {
      expect not logged.has("Producer marked SD 1 wiped") and ferryman.wiped is none
      expect ferryman.risk == if news is :lost(:card) { :safe } else { :still_on_card }
      reason = if news is :lost(:card) { "That card is marked lost." } else { "Don't erase SD 1." }
      expect wipe.text_at("message").starts_with(reason)
    }
  })
}

test "if two producers race to wipe a card, just one is told that she has" {
  play(() => {
    (team, (bo, _)) = (Team(), invited("Bo", :producer))
    id = team.note_safely("Ferryman")
    (hers, bos) = race(team.producer.new_call(team.wiping()), bo.new_call(team.wiping()))
    (winner, refusal) = if hers.status() == 200 { ("Producer", bos) } else { ("Bo", hers) }
    expect refusal.text_at("message").starts_with("Nothing is noted on that card.")
    expect team.interview(id).wiped?.name == winner
    expect team.entries().count(it => it.ends_with("wiped")) == 1
  })
}

// ## A producer who is demoted

test "once she's demoted, she can't wipe a card or remove an interview from an old screen" {
  play(() => {
    (team, (bo, bo_id)) = (Team(), invited("Bo", :producer))
    id = team.note_safely("Ferryman")
    press = each(team.wiping(), Server.interviews.remove(Seen.of(team.interview(id))))
    team.producer.send(Server.people.set_role(bo_id, :assistant))
    expect bo.send(press) fails e and e.kind is :forbidden
    expect team.status() is :safe

    team.producer.send(Server.people.set_role(bo_id, :producer))
    bo.send(press)
    expect team.status() is :empty
  })
}

test "a wipe that's still arriving when she's demoted or disabled is refused" {
  play(() => {
    (team, (bo, bo_id)) = (Team(), invited("Bo", :producer))
    _ = team.note_safely("Ferryman")
    slow_press = Call { ..bo.new_call(team.wiping()), send_duration: 2s }
    (dismissal, status) = each(
      (Server.people.set_role(bo_id, :assistant), 403),
      (Server.people.set_disabled(bo_id, true), 401),
    )
    dismissing = team.producer.new_call(dismissal)
    (wipe, dismissed) = tasks.all(
      () => slow_press.send(),
      () => {
        wait(1s)
        dismissing.send()
      },
    )
    expect dismissed.status() == 200
    expect wipe.status() == status
    expect team.status() is :safe
  })
}

test "if she's demoted while she's being asked, she isn't told to erase the card" with test_tabs {
  play(() => {
    (team, (bo, bo_id)) = (Team(), invited("Bo", :producer))
    _ = team.note_safely("Ferryman")
    tab = bo.open_tab("/")
    tab.click("Mark SD 1 wiped")
    team.producer.send(Server.people.set_role(bo_id, :assistant))
    wait(each(0s, 5s))
    tab.click("Test and mark wiped")
    expect tab.has_text(css("dialog"), "Only the producer can mark a card wiped.")
    expect not tab.screen().contains("You can erase it now")
    expect team.status() is :safe
  })
}
