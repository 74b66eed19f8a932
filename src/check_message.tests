// A colleague's check moves the rows, so a press may land on another copy than the one that was
// heard. The person has to be able to see that, and undo it.
import test_tabs { css }
import server/scenarios { wait }
import ./changes { Change }
import ./helpers { CopyScreen, Team }
import ./main { play }

with scenarios, test_tabs

const take_it_back = "Take it back"

test "a message names what I checked, and takes that check back" {
  play(() => {
    team = Team()
    ids = ["Choir", "Keeper", "Ferryman"].map(title => team.note_with(title, unheard: [team.blue]))
    tab = team.producer.open_tab("/listening")
    team.listen(ids[0], team.blue)
    wait(2s)
    tab.click("Sounds good: Ferryman on Blue")
    expect tab.is_visible("You found “Ferryman” good on Blue.")

    wait(1s)
    tab.click(take_it_back)
    expect ids.map(id => team.copy_on(id, team.blue).sound) == [:good, :unheard, :unheard]
    expect tab.texts(css(".copy .what a")) == ["Keeper", "Ferryman"]
    expect team.entries(ids[2])[..2] == [
      "Producer took back the check of “Ferryman” on Blue",
      "Producer listened to “Ferryman” on Blue, and found it good",
    ]
  })
}

test "on every screen, the latest check is the one that's named and taken back" {
  set_time_limit(5m)
  screen = CopyScreen.all[each(0..CopyScreen.all.size)]
  play(() => {
    team = Team()
    id = team.note_with("Pilot", unheard: [team.red, team.blue])
    baker = team.note_with("Baker", unheard: [team.blue])
    tab = team.producer.open_tab(screen.address(team, id))
    (first_id, title, drive_id, label) = if screen is :interview {
      (id, "Pilot", team.red, "Red")
    } else {
      (baker, "Baker", team.blue, "Blue")
    }

    tab.click("Sounds good: {title} on {label}")
    expect tab.is_visible("You found “{title}” good on {label}.")
    wait(1s)
    tab.click("Sounds good: Pilot on Blue")
    tab.click(css("nav a[href='/at-risk']"))
    wait(1m)
    expect tab.is_visible("You found “Pilot” good on Blue.") and tab.count(take_it_back) == 1

    tab.click(take_it_back)
    expect team.copy_on(id, team.blue).sound is :unheard
    expect team.copy_on(first_id, drive_id).sound is :good
  })
}

test "on a phone, the message covers neither the links nor the last row's buttons" {
  set_time_limit(2m)
  play(() => {
    team = Team()
    for number in 1..=9 {
      _ = team.note_with("Passenger {number}", unheard: [team.blue])
    }

    tab = team.producer.open_tab("/listening")
    tab.resize(390, 800)
    tab.click("Sounds good: Passenger 1 on Blue")
    tab.scroll_by(css("h1"), 0.0, 5000.0)
    wait(1s)
    message = tab.bounding_box(css(".toast"))
    for target in [css("nav"), "Sounds good: Passenger 9 on Blue"] {
      expect not message.overlaps(tab.bounding_box(target))
    }
  })
}

test "the message takes back my check while it stands, and never what came after it" {
  set_time_limit(5m)
  (change, is_still_mine) = each<(Change, Bool)>(
    (:moved(:blue), true),
    (:relabeled(:blue), true),
    (:wiped, true),
    (:found_good(:blue), false),
    (:check_taken_back(:blue), false),
    (:found_faulty(:blue), false),
    (:copy_replaced_and_checked(:blue), false),
    (:copy_removed(:blue), false),
  )
  play(() => {
    team = Team()
    id = team.note_with("Pilot", checked: [team.red], unheard: [team.blue])
    tab = team.producer.open_tab("/listening")
    tab.click("Sounds good: Pilot on Blue")
    change.happen(team, id)
    before = team.history()
    wait(2s)
    tab.click(take_it_back)
    if is_still_mine {
      expect team.copy_on(id, team.blue).sound is :unheard
    } else {
      expect team.history() == before
      expect tab.screen().contains("has changed since your check")
    }
  })
}

test "a check that's taken back while its drive is lost is still unheard once that's found" {
  play(() => {
    team = Team()
    id = team.note_with("Pilot", checked: [team.red], unheard: [team.blue])
    tab = team.producer.open_tab("/listening")
    tab.click("Sounds good: Pilot on Blue")
    team.lose(team.blue)
    wait(2s)
    tab.click(take_it_back)
    expect team.copy_on(id, team.blue).sound is :unheard

    team.move(team.blue, team.home)
    wait(2s)
    expect tab.texts(css(".copy .what a")) == ["Pilot"] and team.status() is :not_safe
  })
}
