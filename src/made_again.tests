// A listen takes long enough for a colleague to replace the copy, and nobody has heard the new one.
import calls { Seen }
import test_tabs { BrowserTab, css }
import server/scenarios { wait }
import ./copies
import ./helpers { Team }
import ./history
import ./main { play }

with scenarios, test_tabs

const sounds_good = "Sounds good: Pilot on Blue"

fn Team.note_half_heard(self, title: Str) -> Text {
  @note_with(title, checked: [@red], unheard: [@blue])
}

type Ending = found_faulty | removed

// Ann ends the copy on Blue, and records a new one there.
fn Team.replace(self, id: Str, ending: Ending = :found_faulty) {
  match ending {
    :found_faulty => @ann.send(Server.copies.mark_faulty(id, @blue, ""))
    :removed => @ann.send(Server.copies.remove(Seen.of(@copy_on(id, @blue))))
  }

  wait(2s)
  @copy_to(id, @blue)
  wait(2s)
}

fn is_told_made_again(tab: BrowserTab, title: Str = "Pilot") -> Bool {
  tab.screen().contains("The copy of “{title}” on Blue was made again")
}

fn expect_only_second_press_checks(team: Team, tab: BrowserTab, id: Str) {
  history_before = team.ann.send(Server.history.page(none, ""))
  tab.click(sounds_good)
  expect team.copy_on(id, team.blue).sound is :unheard and team.status() is :not_safe
  expect team.ann.send(Server.history.page(none, "")) == history_before
  expect is_told_made_again(tab)

  wait(1s)
  tab.click(sounds_good)
  expect team.copy_on(id, team.blue).heard?.name == "Producer" and not is_told_made_again(tab)
}

test "case 1: on every screen, the first check of a copy that was made again is refused" {
  set_time_limit(5m)
  (screen, ending) = (each(0..5), each(Ending.found_faulty, Ending.removed))
  play(() => {
    team = Team()
    id = team.note_half_heard("Pilot")
    addresses = [
      "/listening",
      "/plan",
      "/cards/{team.card}",
      "/drives/{team.blue}",
      "/interviews/{id}",
    ]
    tab = team.producer.open_tab(addresses[screen])
    team.replace(id, ending)
    expect_only_second_press_checks(team, tab, id)
    expect team.status() is :safe
  })
}

test "case 2: it's refused after going to another screen and back" {
  play(() => {
    team = Team()
    id = team.note_half_heard("Pilot")
    tab = team.producer.open_tab("/cards/{team.card}")
    team.replace(id)
    tab.click(css("nav a[href='/at-risk']"))
    tab.back()
    wait(1s)
    expect_only_second_press_checks(team, tab, id)
  })
}

test "case 2: it's refused after eleven minutes and a check of another copy" {
  play(() => {
    team = Team()
    (id, baker) = (team.note_half_heard("Pilot"), team.note_half_heard("Baker"))
    tab = team.producer.open_tab("/cards/{team.card}")
    team.replace(id)
    wait(11m)
    tab.click("Sounds good: Baker on Blue")
    expect team.copy_on(baker, team.blue).sound is :good
    wait(1s)
    expect_only_second_press_checks(team, tab, id)
  })
}

test "case 2: it's refused after its row has been scrolled out of sight and back" {
  set_time_limit(5m)
  play(() => {
    team = Team()
    for number in 1..100 {
      _ = team.note_with("Passenger {number}", unheard: [team.blue])
    }

    id = team.note_half_heard("Pilot")
    tab = team.producer.open_tab("/drives/{team.blue}")
    team.replace(id)
    tab.scroll_by(css("h1"), 0.0, 10000.0)
    wait(1s)
    expect tab.count(css(".copy"), showing: "Pilot") == 0
    tab.scroll_by(css("h2", text: "History"), 0.0, -10000.0)
    wait(1s)
    expect_only_second_press_checks(team, tab, id)
  })
}

test "case 3: a copy that I make again in the same window is checked at once" {
  is_from_drive = each(false, true)
  play(() => {
    team = Team()
    id = team.note_half_heard("Pilot")
    tab = team.producer.open_tab("/listening")
    tab.click("More for Pilot on Blue")
    tab.click("Remove this copy")
    tab.click("Remove it")
    if is_from_drive {
      tab.click(css("nav a[href='/drives']"))
      tab.click(css("main a[href='/drives/{team.blue}']"))
      tab.click("I've copied Pilot here")
    } else {
      tab.click(css("nav a[href='/plan']"))
      tab.click(css("#plan-copies button"))
      tab.click("Record")
    }

    tab.click(css("nav a[href='/listening']"))
    tab.click(sounds_good)
    expect team.status() is :safe
  })
}

test "case 3: so is one that was replaced before the window opened, or if only another was" {
  play(() => {
    team = Team()
    (id, baker) = (team.note_half_heard("Pilot"), team.note_half_heard("Baker"))
    team.replace(id)
    tab = team.producer.open_tab("/listening")
    team.replace(baker)
    tab.click(sounds_good)
    expect team.copy_on(id, team.blue).sound is :good
  })
}
