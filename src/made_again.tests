// A listen takes long enough for a colleague to replace the copy, and nobody has heard the new one.
import random
import test_tabs { BrowserTab, css }
import server/scenarios { wait }
import ./helpers { CopyScreen, Team }
import ./main { play }

with scenarios, test_tabs

const sounds_good = "Sounds good: Pilot on Blue"

fn Team.note_half_heard(self, title: Str) -> Text {
  @note_with(title, checked: [@red], unheard: [@blue])
}

type Ending = found_faulty | removed

// Ann ends the copy on Blue, and records a new one there.
fn Team.replace(self, id: Str, ending: Ending = :found_faulty) {
  match ending {
    :found_faulty => @find_faulty(id, @blue)
    :removed => @remove_copy(id, @blue)
  }

  wait(2s)
  @copy_to(id, @blue)
  wait(2s)
}

fn is_told_made_again(tab: BrowserTab, title: Str = "Pilot") -> Bool {
  tab.screen().contains("The copy of “{title}” on Blue was made again")
}

fn expect_only_second_press_checks(team: Team, tab: BrowserTab, id: Str) {
  history_before = team.history()
  tab.click(sounds_good)
  expect team.copy_on(id, team.blue).sound is :unheard and team.status() is :not_safe
  expect team.history() == history_before
  expect is_told_made_again(tab)

  wait(1s)
  tab.click(sounds_good)
  expect team.copy_on(id, team.blue).heard?.name == "Producer" and not is_told_made_again(tab)
}

test "on every screen, the first check of a copy that was made again is refused" {
  set_time_limit(5m)
  (screen, ending) =
    (CopyScreen.all[each(0..CopyScreen.all.size)], each(Ending.found_faulty, Ending.removed))
  play(() => {
    team = Team()
    id = team.note_half_heard("Pilot")
    tab = team.producer.open_tab(screen.address(team, id))
    team.replace(id, ending)
    expect_only_second_press_checks(team, tab, id)
    expect team.status() is :safe
  })
}

test "the first check is still refused after going to another screen and back" {
  play(() => {
    team = Team()
    id = team.note_half_heard("Pilot")
    tab = team.producer.open_tab("/cards/{team.card}")
    team.replace(id)
    tab.click(css("nav a[href='/at-risk']"))
    tab.back()
    wait(1s)
    expect_only_second_press_checks(team, tab, id)
  })
}

test "the first check is still refused after eleven minutes and a check of another copy" {
  play(() => {
    team = Team()
    (id, baker) = (team.note_half_heard("Pilot"), team.note_half_heard("Baker"))
    tab = team.producer.open_tab("/cards/{team.card}")
    team.replace(id)
    wait(11m)
    tab.click("Sounds good: Baker on Blue")
    expect team.copy_on(baker, team.blue).sound is :good
    wait(1s)
    expect_only_second_press_checks(team, tab, id)
  })
}

test "the first check is still refused after its row has been scrolled out of sight and back" {
  set_time_limit(5m)
  play(() => {
    team = Team()
    for number in 1..100 {
      _ = team.note_with("Passenger {number}", unheard: [team.blue])
    }

    id = team.note_half_heard("Pilot")
    tab = team.producer.open_tab("/drives/{team.blue}")
    team.replace(id)
    tab.scroll_by(css("h1"), 0.0, 10000.0)
    wait(1s)
    expect tab.count(css(".copy"), showing: "Pilot") == 0
    tab.scroll_by(css("h2", text: "History"), 0.0, -10000.0)
    wait(1s)
    expect_only_second_press_checks(team, tab, id)
  })
}

test "a copy that I make again in the same window is checked at once" {
  is_from_drive = each(false, true)
  play(() => {
    team = Team()
    id = team.note_half_heard("Pilot")
    tab = team.producer.open_tab("/listening")
    tab.click("More for Pilot on Blue")
    tab.click("Remove this copy")
    tab.click("Remove it")
    if is_from_drive {
      tab.click(css("nav a[href='/drives']"))
      tab.click(css("main a[href='/drives/{team.blue}']"))
      tab.click("I've copied Pilot here")
    } else {
      tab.click(css("nav a[href='/plan']"))
      tab.click(css("#plan-copies button"))
      tab.click("Record")
    }

    tab.click(css("nav a[href='/listening']"))
    tab.click(sounds_good)
    expect team.status() is :safe
  })
}

test "a copy is checked at once if it was replaced before the window opened, or only another was" {
  play(() => {
    team = Team()
    (id, baker) = (team.note_half_heard("Pilot"), team.note_half_heard("Baker"))
    team.replace(id)
    tab = team.producer.open_tab("/listening")
    team.replace(baker)
    tab.click(sounds_good)
    expect team.copy_on(id, team.blue).sound is :good
  })
}

test "a press that Ann's new copy overtakes is refused in the same words, and only once" {
  screen = each("/listening", "/plan")
  play(() => {
    team = Team()
    id = team.note_half_heard("Pilot")
    tab = team.producer.open_tab(screen)
    tab.set_network(:late_request(1500ms))
    tab.click(sounds_good)
    team.find_faulty(id, team.blue)
    team.copy_to(id, team.blue)
    wait(5s)
    expect team.status() is :not_safe and is_told_made_again(tab)
    tab.click(sounds_good)
    expect team.status() is :safe
  })
}

test "a double click isn't a second press" {
  is_on_card = each(false, true)
  play(() => {
    team = Team()
    id = team.note_half_heard("Pilot")
    tab = team.producer.open_tab(if is_on_card { "/cards/{team.card}" } else { "/listening" })
    team.replace(id)
    tab.double_click(sounds_good)
    wait(1s)
    expect team.status() is :not_safe and is_told_made_again(tab)
  })
}

test "a good check from the menu is refused once too" {
  play(() => {
    team = Team()
    id = team.note_safely("Pilot")
    tab = team.producer.open_tab("/drives/{team.blue}")
    team.replace(id, :removed)
    team.find_faulty(id, team.blue, "Hums")
    for is_first in [true, false] {
      wait(2s)
      tab.click("More for Pilot on Blue")
      tab.click("I listened again, and it's good")
      expect is_told_made_again(tab) == is_first and (team.status() is :safe) == not is_first
    }
  })
}

test "another change still stops one press, and isn't called a new copy" {
  play(() => {
    team = Team()
    id = team.note_half_heard("Pilot")
    tab = team.producer.open_tab("/listening")
    team.move(team.blue, team.studio)
    wait(2s)
    tab.click(sounds_good)
    expect team.copy_on(id, team.blue).sound is :unheard and not is_told_made_again(tab)
    wait(1s)
    tab.click(sounds_good)
    expect team.copy_on(id, team.blue).sound is :good
  })
}

// ## Whatever happens in between

type Guest = pilot | baker

// Each is reached by links, and shows or names every copy that's unheard.
type Screen = cards | plan | risks | listening | card | drive

type Step =
  | go(Screen)
  | go_back
  | rest
  | ann_replaces(Guest, Ending, is_hidden: Bool)
  | i_replace(Guest)
  | press(Guest)

fn go(team: Team, tab: BrowserTab, screen: Screen) {
  addresses: List<Text> = match screen {
    :cards => ["/"]
    :plan => ["/plan"]
    :risks => ["/at-risk"]
    :listening => ["/listening"]
    :card => ["/", "/cards/{team.card}"]
    :drive => ["/drives", "/drives/{team.blue}"]
  }

  for i, address in addresses {
    tab.click(css("{if i == 0 { "nav" } else { "main" }} a[href='{address}']"))
  }
}

// A scene in a browser is too slow for hundreds of short runs, so these are a few long ones.
fn some_steps(seed: u64) -> List<Step> {
  var dice = random.new(seed), steps = List<Step>()
  for _ in 0..30 {
    guest = Guest.all[dice.below(2)]
    steps.push(match dice.below(15) {
      0..=3 => :go(Screen.all[dice.below(Screen.all.size)])
      4 | 5 => :go_back
      6 => :rest
      7..=9 => :ann_replaces(guest, Ending.all[dice.below(2)], is_hidden: dice.below(3) == 0)
      10 => :i_replace(guest)
      else => :press(guest)
    })
  }

  steps
}

// The window is owed a warning from when Ann replaces a copy, once it has shown any, until it gives
// that warning or makes the copy again itself.
test "a press checks a copy unless the window still has to say that it was made again" {
  set_time_limit(5m)
  steps = some_steps(seed: u64(each(1..=6)))
  play(() => {
    team = Team()
    ids = Guest.all.map(guest => team.note_half_heard(guest.name))
    tab = team.producer.open_tab("/drives")
    var has_shown = false, owed = Set<Guest>()
    last_presses = Guest.all.flat_map(it => [Step.press(it), Step.press(it)])
    for step in steps + [Step.go(:listening)] + last_presses {
      match step {
        :go(screen) => go(team, tab, screen)
        :go_back => if has_shown and tab.address() != "/drives" { tab.back() }
        :rest => wait(11m)
        :ann_replaces(guest, ending, is_hidden) => {
          if is_hidden { tab.hide() }
          team.replace(ids[Int(guest)], ending)
          if is_hidden { tab.show() }
          if has_shown { _ = owed.add(guest) }
        }
        :i_replace(guest) => {
          go(team, tab, :card)
          for target in ["More for {guest.name} on Blue", "Remove this copy", "Remove it"] {
            tab.click(target)
          }

          tab.click("Record a copy of {guest.name}")
          tab.type("Copied to", "Blue (Home)")
          tab.click("Record")
          _ = owed.swap_remove(guest)
        }
        :press(guest) => {
          button = "Sounds good: {guest.name} on Blue"
          if not tab.is_visible(button) { continue }
          tab.click(button)
          expect (team.copy_on(ids[Int(guest)], team.blue).sound is :good) == not owed.has(guest)
          if owed.has(guest) { expect is_told_made_again(tab, guest.name) }
          _ = owed.swap_remove(guest)
        }
      }

      has_shown = has_shown or tab.address() != "/drives"
      wait(1s)
    }

    expect team.status() is :safe
  })
}
