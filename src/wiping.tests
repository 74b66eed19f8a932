// Who may mark a card wiped, and what a wipe covers. Most races are in wipe_races.tests.
import tasks
import test_tabs { css }
import server/scenarios { becomes_true, wait }
import ./changes { Change }
import ./helpers { Team, details_of, restart }
import ./interviews
import ./main { play }
import ./cards

with scenarios

test "an assistant can't mark even a safe card wiped" {
  play(() => {
    team = Team()
    _ = team.note_safely("Ferryman")
    expect team.ann.send(team.wiping()) fails e
      and e.message == "Only the producer can mark a card wiped."
    expect team.status() is :safe
  })
}

test "the test is repeated when the producer presses the button" {
  change = each(
    Change.lost(:blue),
    :moved(:blue),
    :found_faulty(:red),
    :copy_removed(:red),
    :noted("Baker"),
    :noted_safely("Baker"),
    :lost(:card),
  )
  play(() => {
    team = Team()
    id = team.note_safely("Ferryman")
    press = team.wiping()
    change.happen(team, id)
    expect team.producer.send(press) fails e and e.kind is :invalid
    expect team.interview(id).wiped is none
  })
}

test "a wipe doesn't cover what's recorded afterward, even if it's sent again" {
  play(() => {
    team = Team()
    _ = team.note_safely("Ferryman")
    press = team.wiping()
    team.producer.send(press)
    expect team.producer.send(press) fails e and e.message.starts_with("Nothing is noted")
    baker = team.note_safely("Baker")
    expect team.producer.send(press) fails e and e.code == "changed_elsewhere"

    restart()
    expect team.ann.send(Server.cards.one(team.card)).interviews.map(it => it.id) == [baker]
    expect team.interview(baker).wiped is none
  })
}

test "an interview that's noted just as the card is wiped stays on it" {
  play(() => {
    team = Team()
    _ = team.note_safely("Ferryman")
    noting = team.ann.new_call(Server.interviews.add(team.card, details_of("Baker")))
    both = [team.producer.new_call(team.wiping()), noting]
    simulate(only: [], () => {
      replies = tasks.map_index(both.size, i => both[i].send())
      left = team.ann.send(Server.cards.one(team.card)).interviews.map(it => it.details.title)
      expect left.join(", ") == if replies[0].status() == 200 { "Baker" } else { "Ferryman, Baker" }
      expect team.status() is :not_safe
    })
  })
}

test "a wipe is saved once, even if the server crashes or its disk fails" {
  play(() => {
    team = Team()
    _ = team.note_safely("Ferryman")
    (same_call, press) = (team.producer.with_header("idempotency-key", "wipe"), team.wiping())
    _ = simulate(() => same_call.post_call(press))
    same_call.send(press)
    expect team.status() is :empty
  })
}

// ## Through the page

test "the producer wipes a card, and her assistant, who has no button, sees it" with test_tabs {
  play(() => {
    team = Team()
    _ = team.note_safely("Ferryman")
    (hers, anns) = (team.producer.open_tab("/"), team.ann.open_tab("/"))
    expect not anns.is_visible("Mark SD 1 wiped")
    anns.click("SD 1")
    expect anns.is_visible("Safe to wipe") and not anns.is_visible("Mark SD 1 wiped")

    hers.click("Mark SD 1 wiped")
    hers.set_network(each(:ok, :lost_reply(1)))
    hers.click("Test and mark wiped")
    expect becomes_true(30s, () => hers.is_visible("SD 1 passed the test. You can erase it now."))
    expect becomes_true(5s, () => anns.is_visible("No interviews are noted on this card"))
  })
}

test "if a drive is lost while she's being asked, she's told not to erase the card" with test_tabs {
  play(() => {
    team = Team()
    _ = team.note_safely("Ferryman")
    tab = team.producer.open_tab("/cards/{team.card}")
    tab.click("Mark SD 1 wiped")
    team.lose(team.blue)
    wait(each(0s, 5s))
    tab.click("Test and mark wiped")
    expect tab.has_text(css("dialog"), "Don't erase SD 1.")
    tab.click("Cancel")
    expect becomes_true(5s, () => tab.is_visible("At risk: 1 of 1 interview."))
  })
}
