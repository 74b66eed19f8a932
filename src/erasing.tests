// The producer erases the real card when the page tells her to, so that has to be right even if her
// question has been open for a long time.
import test_server
import test_tabs { BrowserTab, css }
import server/scenarios { becomes_true, wait }
import ./changes { Change }
import ./helpers { Team, add_device, details_of }
import ./interviews
import ./main { play }

with scenarios

const go_ahead = "SD 1 passed the test. You can erase it now."

test "she isn't told to erase SD 1 once that's the label of an uncopied card" with test_tabs {
  play(() => {
    team = Team()
    _ = team.note_safely("Ferryman")
    other = add_device(team.ann, :card, "SD 2", team.studio)
    _ = team.ann.send(Server.interviews.add(other, details_of("Baker")))
    tab = team.producer.open_tab("/")
    tab.click("Mark SD 1 wiped")

    team.relabel(team.card, "SD 7")
    team.relabel(other, "SD 1")
    wait(5s)
    tab.click("Test and mark wiped")
    expect not tab.is_visible(go_ahead)
    expect tab.has_text(css("dialog"), "look at it again before you erase it.")
  })
}

test "an old question is accepted just when a new one would read the same" with test_tabs {
  set_time_limit(5m)
  change = each(
    Change.relabeled(:card),
    :relabeled(:red),
    :moved(:card),
    :retitled("Skipper"),
    :redated,
    :copied_to(:green),
    :noted_safely("Pilot"),
    :removed("Baker"),
  )
  play(() => {
    team = Team()
    (id, _) = (team.note_safely("Ferryman"), team.note_safely("Baker"))
    tab = team.producer.open_tab("/")
    tab.click("Mark SD 1 wiped")
    question = tab.texts(css("dialog"))

    change.happen(team, id)
    fresh = team.producer.open_tab("/")
    fresh.click(css(".tile button"))
    is_same = fresh.texts(css("dialog")) == question
    tab.click("Test and mark wiped")
    expect tab.is_visible(go_ahead) == is_same
    expect (team.status() is :empty) == is_same
  })
}

// ## A wipe whose reply is lost

test "a second press doesn't tell her to erase a card that has been used since" with test_tabs {
  play(() => {
    team = Team()
    _ = team.note_safely("Ferryman")
    tab = team.producer.open_tab("/")
    tab.click("Mark SD 1 wiped")
    tab.set_network(:lost_reply(test_server.every_time))
    tab.click("Test and mark wiped")
    wait(1m)
    expect tab.has_text(css("dialog"), "This may or may not have been saved.")

    _ = team.note("Baker")
    tab.set_network(:ok)
    tab.click("Test and mark wiped")
    expect not tab.is_visible(go_ahead)
    expect tab.has_text(css("dialog"), "Don't erase SD 1.")
  })
}

// What may follow a wipe, and whether the card may still be erased after it.
const after_a_wipe: List<(Change, Bool)> = [
  (:nothing, true),
  (:lost(:green), true),
  (:moved(:card), true),
  (:noted("Baker"), false),
  (:next_wipe_put_at_risk, false),
  (:relabeled(:card), false),
  (:lost(:blue), false),
  (:moved(:blue), false),
  (:found_faulty(:red), false),
  (:check_taken_back(:red), false),
  (:copy_removed(:red), false),
]

test "however late a wipe's answer comes, she's told to erase just what's safe then"
    with test_tabs {
  set_time_limit(5m)
  (change, may_erase) = after_a_wipe[each(0..after_a_wipe.size)]
  is_outage = each(false, true)
  play(() => {
    team = Team()
    id = team.note_safely("Ferryman")
    tab = team.producer.open_tab("/")
    tab.click("Mark SD 1 wiped")

    // After an outage the page finds the answer by itself. Otherwise she presses again.
    lost_calls = if is_outage { "/_calls/" } else { "" }
    tab.set_network(:lost_reply(test_server.every_time), only: lost_calls)
    tab.click("Test and mark wiped")
    wait(1m)
    expect team.status() is :empty
    change.happen(team, id)
    tab.set_network(:ok)
    if not is_outage { tab.click("Test and mark wiped") }

    expect becomes_true(1m, () => {
      tab.is_visible(go_ahead) or tab.screen().contains("Don't erase SD 1.")
    })

    expect tab.is_visible(go_ahead) == may_erase
  })
}

test "if the last check gets no answer, she isn't told to erase it until one does" with test_tabs {
  play(() => {
    team = Team()
    _ = team.note_safely("Ferryman")
    tab = team.producer.open_tab("/")
    tab.click("Mark SD 1 wiped")
    tab.set_network(:lost_reply(test_server.every_time), only: "/_calls/cards/check_erasable")
    tab.click("Test and mark wiped")
    wait(1m)
    expect team.status() is :empty and tab.is_visible("Wipe SD 1?")

    tab.set_network(:ok)
    tab.click("Test and mark wiped")
    expect tab.is_visible(go_ahead)
  })
}

// ## While she's being told to erase it

fn wipe_on_screen(team: Team) -> BrowserTab {
  tab = team.producer.open_tab("/")
  tab.click("Mark SD 1 wiped")
  tab.click("Test and mark wiped")
  expect tab.is_visible(go_ahead)
  tab
}

fn messages(tab: BrowserTab) -> Text { tab.texts(css(".toast")).join(" ") }

test "a warning takes the place of the go-ahead, and stays until she dismisses it" with test_tabs {
  set_time_limit(5m)
  change = each(Change.lost(:blue), :moved(:blue), :found_faulty(:red), :noted("Baker"))
  play(() => {
    team = Team()
    id = team.note_safely("Pilot")
    tab = wipe_on_screen(team)
    wait(1s)
    change.happen(team, id)
    wait(3s)
    warning = if change is :noted(_) {
      "Don't erase SD 1. “Baker” has been noted on it since it was marked wiped."
    } else {
      "Don't erase SD 1. There aren't checked copies in two places of “Pilot”."
    }

    expect not tab.is_visible(go_ahead) and tab.is_visible(warning)
    tab.click(css("nav a[href='/plan']"))
    wait(1m)
    expect tab.is_visible(warning) and team.interview(id).wiped is not none
    tab.click("Dismiss")
    wait(1m)
    expect messages(tab) == ""
  })
}

test "a harmless loss leaves the go-ahead for its usual time" with test_tabs {
  play(() => {
    team = Team()
    _ = team.note_safely("Pilot")
    tab = wipe_on_screen(team)
    wait(1s)
    team.lose(team.green)
    wait(13s)
    expect tab.is_visible(go_ahead)
    wait(2s)
    expect messages(tab) == ""

    // Later news is left to the card's own warning.
    team.lose(team.blue)
    wait(1m)
    expect messages(tab) == ""
  })
}

test "removing an interview of that wipe takes the go-ahead down too" with test_tabs {
  play(() => {
    team = Team()
    id = team.note_safely("Pilot")
    tab = wipe_on_screen(team)
    wait(1s)
    team.remove_interview(id)
    wait(3s)
    expect tab.count(css(".toast")) == 1
    expect tab.is_visible(
      "Don't erase SD 1. It was marked wiped, but has been used or changed since."
    )
  })
}

test "once she has pressed OK, bad news is left to the card's own warning" with test_tabs {
  play(() => {
    team = Team()
    _ = team.note_safely("Pilot")
    tab = wipe_on_screen(team)
    tab.click("OK")
    wait(2s)
    team.lose(team.blue)
    wait(3s)
    expect messages(tab) == "" and tab.texts(css(".needed a")) == ["Pilot"]
  })
}

// How she spends the time before the change.
type Waiting = on_another_screen | pointing_at_it | tab_hidden | offline

test "whatever happens, and however she waits, she's told to erase just what's safe"
    with test_tabs {
  set_time_limit(5m)
  (change, may_erase) = after_a_wipe[each(0..after_a_wipe.size)]
  waiting = Waiting.all[each(0..Waiting.all.size)]
  play(() => {
    team = Team()
    id = team.note_safely("Pilot")
    tab = wipe_on_screen(team)
    match waiting {
      :on_another_screen => tab.click(css("nav a[href='/drives']"))
      :pointing_at_it => {
        tab.hover(css(".toast"))
        wait(20s)
      }
      :tab_hidden => tab.hide()
      :offline => tab.set_network(:offline)
    }

    change.happen(team, id)
    if waiting is :tab_hidden | :offline { wait(20s) }
    if waiting is :tab_hidden { tab.show() }
    if waiting is :offline { tab.set_network(:ok) }
    wait(3s)
    expect messages(tab).contains("Don't erase SD 1.") == not may_erase
    expect may_erase or not tab.is_visible(go_ahead)
  })
}

test "each of two cards has its own go-ahead, and a warning outlasts the danger" with test_tabs {
  play(() => {
    team = Team()
    _ = team.note_safely("Pilot")
    second = add_device(team.ann, :card, "SD 2", team.studio)
    _ = team.note_with("Baker", card_id: second, checked: [team.green, team.blue])
    tab = wipe_on_screen(team)
    wait(1s)
    tab.click("Mark SD 2 wiped")
    tab.click("Test and mark wiped")
    team.lose(team.red)
    wait(2s)
    expect not tab.is_visible(go_ahead) and not messages(tab).contains("Don't erase SD 2")
    expect tab.is_visible("SD 2 passed the test. You can erase it now.")

    team.move(team.red, team.studio)
    wait(1m)
    expect tab.texts(css(".toast")).size == 1 and messages(tab).contains("Don't erase SD 1.")
  })
}

test "a warning about a full card leaves most of a phone's screen free" with test_tabs {
  set_time_limit(2m)
  play(() => {
    team = Team()
    for number in 0..60 { _ = team.note_safely("Harbour passenger {number}") }
    tab = wipe_on_screen(team)
    tab.resize(390, 800)
    team.lose(team.blue)
    wait(3s)
    (warning, words) = (
      tab.bounding_box(css(".toast")),
      tab.bounding_box(css(".toast > *", showing: "Don't erase SD 1.")),
    )
    expect warning.height <= 200.0 and words.y >= warning.y
    expect not warning.overlaps(tab.bounding_box(css("nav")))
    tab.click("Dismiss")
    expect messages(tab) == ""
  })
}
