import tasks
import test_tabs { css }
import server/scenarios { becomes_true, wait }
import ./changes { Change }
import ./helpers { Team, details_of, restart }
import ./interviews
import ./main { play }
import ./people { producer }
import ./samples { busy_week }

with scenarios

test "a card is safe only once its last interview is checked in a second place" {
  play(() => {
    team = Team()
    expect team.status() is :empty
    (_, baker) = (team.note_safely("Ferryman"), team.note("Baker"))
    team.copy_and_check(baker, team.red)
    team.copy_and_check(baker, team.green)
    team.copy_to(baker, team.blue)
    expect team.status() is :not_safe
    expect team.wipe() fails e
      and e.message == "Don't erase SD 1. There aren't checked copies in two places of “Baker”."

    team.listen(baker, team.blue)
    expect team.status() is :safe
    team.wipe()
    expect team.status() is :empty and team.interview(baker).wiped?.name == "Producer"
  })
}

test "an assistant can't mark even a safe card wiped" {
  play(() => {
    team = Team()
    _ = team.note_safely("Ferryman")
    expect team.ann.send(team.wiping()) fails e
      and e.message == "Only the producer can mark a card wiped."
    expect team.status() is :safe
  })
}

test "the test is repeated when the producer presses the button" {
  change = each(
    Change.lost(:blue),
    :moved(:blue),
    :found_faulty(:red),
    :copy_removed(:red),
    :noted("Baker"),
    :noted_safely("Baker"),
    :lost(:card),
  )
  play(() => {
    team = Team()
    id = team.note_safely("Ferryman")
    press = team.wiping()
    change.happen(team, id)
    expect team.producer.send(press) fails e and e.kind is :invalid
    expect team.interview(id).wiped is none
  })
}

test "a wipe doesn't cover what's recorded afterward, even if it's sent again" {
  play(() => {
    team = Team()
    _ = team.note_safely("Ferryman")
    press = team.wiping()
    team.producer.send(press)
    expect team.producer.send(press) fails e and e.message.starts_with("Nothing is noted")
    baker = team.note_safely("Baker")
    expect team.producer.send(press) fails e and e.code == "changed_elsewhere"

    restart()
    expect team.ann.send(Server.cards.one(team.card)).interviews.map(it => it.id) == [baker]
    expect team.interview(baker).wiped is none
  })
}

test "an interview that's noted just as the card is wiped stays on it" {
  play(() => {
    team = Team()
    _ = team.note_safely("Ferryman")
    noting = team.ann.new_call(Server.interviews.add(team.card, details_of("Baker")))
    both = [team.producer.new_call(team.wiping()), noting]
    simulate(only: [], () => {
      replies = tasks.map_index(both.size, i => both[i].send())
      left = team.ann.send(Server.cards.one(team.card)).interviews.map(it => it.details.title)
      expect left.join(", ") == if replies[0].status() == 200 { "Baker" } else { "Ferryman, Baker" }
      expect team.status() is :not_safe
    })
  })
}

test "a wipe is saved once, even if the server crashes or its disk fails" {
  play(() => {
    team = Team()
    _ = team.note_safely("Ferryman")
    (same_call, press) = (team.producer.with_header("idempotency-key", "wipe"), team.wiping())
    _ = simulate(() => same_call.post_call(press))
    same_call.send(press)
    expect team.status() is :empty
  })
}

// ## Through the page

test "the first screen says which cards are safe, and what the others lack" with test_tabs {
  play(() => {
    tab = busy_week().ann.open_tab("/")
    expect tab.is_visible("1 card is safe to wipe")
    expect tab.texts(css("main h2, main h3"))
      == ["Safe to wipe", "SD 2", "Don't wipe yet", "SD 3", "SD 4", "Empty", "SD 1", "Lost", "SD 5"]
    expect tab.texts(css(".summary")) == [
      "Studio · 2 interviews",
      "Home · 2 interviews",
      "Studio · 1 interview",
      "Studio",
      "Lost · 1 interview",
    ]
    expect tab.texts(css("#cards-not_safe .title a, #cards-not_safe .need")) == [
      "Lighthouse keeper",
      "Listen to the copy on Blue (Home).",
      "Lifeboat crew",
      "Copy it to a drive kept away from Studio, and listen.",
      "Chapel choir",
      "Copy it to two drives in different places, and listen.",
    ]
    expect tab.count(css("#cards-safe .lit")) == 4 and tab.count(css("#cards-not_safe .lit")) == 2
  })
}

test "an empty register says where to begin" with test_tabs {
  play(() => {
    expect producer().open_tab("/").is_visible("1. Places and drives")
  })
}

test "the producer wipes a card, and her assistant, who has no button, sees it" with test_tabs {
  play(() => {
    team = Team()
    _ = team.note_safely("Ferryman")
    (hers, anns) = (team.producer.open_tab("/"), team.ann.open_tab("/"))
    expect not anns.is_visible("Mark SD 1 wiped")
    anns.click("SD 1")
    expect anns.is_visible("Safe to wipe") and not anns.is_visible("Mark SD 1 wiped")

    hers.click("Mark SD 1 wiped")
    hers.set_network(each(:ok, :lost_reply(1)))
    hers.click("Test and mark wiped")
    expect becomes_true(30s, () => hers.is_visible("SD 1 passed the test. You can erase it now."))
    expect becomes_true(5s, () => anns.is_visible("No interviews are noted on this card"))
  })
}

test "if a drive is lost while she's being asked, she's told not to erase the card" with test_tabs {
  play(() => {
    team = Team()
    _ = team.note_safely("Ferryman")
    tab = team.producer.open_tab("/cards/{team.card}")
    tab.click("Mark SD 1 wiped")
    team.lose(team.blue)
    wait(each(0s, 5s))
    tab.click("Test and mark wiped")
    expect tab.has_text(css("dialog"), "Don't erase SD 1.")
    tab.click("Cancel")
    expect becomes_true(5s, () => tab.is_visible("At risk: 1 of 1 interview."))
  })
}

test "an empty card shows its latest wipe" with test_tabs {
  play(() => {
    team = Team()
    for title in ["Ferryman", "Baker"] {
      wait(24h)
      _ = team.note_safely(title)
      team.wipe()
    }

    expect team.ann.open_tab("/").is_visible("Wiped by Producer, Mar 3, 2027")
  })
}
