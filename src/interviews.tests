import test_tabs { css }
import server/scenarios { wait }
import ./helpers { Team, details_of, restart }
import ./main { play }
import ./copies
import ./devices
import ./shown { Sound }

with scenarios

test "an interview goes on a card, and not on a drive" {
  play(() => {
    team = Team()
    noted = team.interview(team.note("Ferryman"))
    expect noted.card.details.label == "SD 1" and noted.noted.name == "Ann"
    expect team.ann.send(Server.interviews.add(team.red, details_of("Baker"))) fails e
      and e.message == "That card is no longer listed."
  })
}

test "an interview can't be dated on a day that hasn't begun anywhere" {
  play(() => {
    team = Team()  // It's just after 09:00 UTC on March 1.
    tomorrow = details_of("Baker", day: "2027-03-02")
    id = team.note("Baker")
    expect team.ann.send(Server.interviews.add(team.card, tomorrow)) fails e
      and e.message == "That day hasn't come yet."
    expect team.ann.send(
      Server.interviews.update(id, Edit.of(details_of("Baker"), tomorrow))
    ) fails e and e.message == "That day hasn't come yet."
    scenarios.wait(1h)
    _ = team.ann.send(Server.interviews.add(team.card, tomorrow))
  })
}

const check_the_year = "That's before 1900. Check the year."

test "an interview can't be dated before 1900" with test_tabs {
  play(() => {
    team = Team()
    id = team.note("Baker")
    for day in ["0027-01-05", "1899-12-31"] {
      expect team.ann.send(Server.interviews.add(team.card, details_of("Pilot", day: day))) fails e
        and e.message == check_the_year
      expect team.correct(team.ann, id, details_of("Baker", day: day)) fails e
        and e.message == check_the_year
    }

    tab = team.ann.open_tab("/cards/{team.card}")
    tab.click("Note an interview")
    tab.type("Who was interviewed", "Pilot")
    tab.type("Recorded on", "0027-01-05")
    tab.click("Note it")
    expect tab.has_text(css("dialog"), check_the_year)
    tab.type("Recorded on", "1900-01-01")
    tab.click("Note it")
    expect tab.texts(css(".interview hgroup p"))
      == ["Recorded Feb 26, 2027", "Recorded Jan 1, 1900"]
  })
}

test "an interview that's dated before its card's last wipe is still on the card" {
  play(() => {
    team = Team()
    _ = team.note_safely("Ferryman")
    team.wipe()
    id = team.ann.send(Server.interviews.add(team.card, details_of("Baker", day: "2027-01-01")))
    expect team.interview(id).risk is :still_on_card and team.status() is :not_safe
  })
}

test "an interview is noted once, even if it's sent again after the server is killed" {
  play(() => {
    team = Team()
    same_call = team.ann.with_header("idempotency-key", "first")
    id = same_call.send(Server.interviews.add(team.card, details_of("Baker")))
    restart()
    expect same_call.send(Server.interviews.add(team.card, details_of("Baker"))) == id
  })
}

test "only the producer can remove an interview, and its card can't go before it" {
  play(() => {
    team = Team()
    removing = Server.interviews.remove(Seen.of(team.interview(team.note("Ferryman"))))
    removing_card = Server.devices.remove(Seen.of(team.device(team.card)))
    expect team.ann.send(removing) fails e
      and e.message == "Only the producer can remove an interview."
    expect team.producer.send(removing_card) fails e and e.kind is :invalid
    team.producer.send(removing)
    team.ann.send(removing_card)
  })
}

const ask_the_producer = "A copy of this interview has been marked good, so only the producer can change its title or date. Note a new recording as a new interview, or ask the producer for a correction."

test "once a copy is marked good, only the producer changes the title or the date" {
  play(() => {
    team = Team()
    id = team.note("Harbour master")
    team.copy_and_check(id, team.red)
    (saved, crew) = (details_of("Harbour master"), details_of("Lifeboat crew"))
    redated = details_of("Harbour master", day: "2027-02-27")
    for details in [crew, redated, InterviewDetails { ..crew, note: "Windy" }] {
      expect team.correct(team.ann, id, details) fails e and e.message == ask_the_producer
      expect team.interview(id).details == saved
    }

    team.correct(team.ann, id, InterviewDetails { ..saved, note: "Windy" })
    expect team.interview(id).details.note == "Windy"

    team.lose(team.red)
    expect team.correct(team.ann, id, crew) fails e and e.message == ask_the_producer
    team.correct(team.producer, id, details_of("Harbour mistress"))
    expect team.interview(id).details.title == "Harbour mistress"
    expect team.copy_on(id, team.red).sound is :good
  })
}

test "an assistant may correct everything else, whatever has become of the copy" {
  sound = each(none, some(Sound.unheard), some(Sound.good), some(Sound.faulty))
  play(() => {
    team = Team()
    id = team.note("Baker")
    _ = team.note_safely("Ferryman")
    if sound is not none { team.copy_and_check(id, team.red) }
    if sound == :faulty { team.find_faulty(id, team.red) }
    if sound == :unheard { team.take_check_back(id, team.red) }

    named = if sound == :good {
      details_of("Baker")
    } else {
      details_of("Bakers", day: "2027-01-01")
    }

    details = InterviewDetails { ..named, program: "Tides", note: "Windy" }
    team.correct(team.ann, id, details)
    expect team.interview(id).details == details
  })
}

// ## Through the page

test "an assistant's new title is judged when she saves it" with test_tabs {
  play(() => {
    team = Team()
    id = team.note("Baker")
    for drive_id in [team.red, team.blue] { team.copy_to(id, drive_id) }
    team.find_faulty(id, team.blue)
    tab = team.ann.open_tab("/cards/{team.card}")
    tab.click("More for Baker")
    tab.click("Edit")
    tab.type("Who was interviewed", "Bakers")
    tab.click("Save")

    tab.click("More for Bakers")
    tab.click("Edit")
    tab.type("Who was interviewed", "The bakers")
    _ = team.producer.send(Server.copies.mark_good(Seen.of(team.copy_on(id, team.red))))
    wait(each(0s, 5s))
    tab.click("Save")
    expect tab.has_text(css("dialog"), ask_the_producer)
    expect tab.value("Who was interviewed") == "The bakers"
    expect team.interview(id).details.title == "Bakers"
  })
}

test "an assistant notes an interview and corrects it, and the producer removes it" with test_tabs {
  play(() => {
    team = Team()
    tab = team.ann.open_tab("/cards/{team.card}")
    tab.click("Note an interview")
    expect tab.value("Recorded on") == "2027-03-01"
    tab.type("Who was interviewed", "Feryman")
    tab.type("Program", "Tides")
    tab.type("Recorded on", "2028-02-20")
    tab.click("Note it")
    expect tab.has_text(css("dialog"), "That day hasn't come yet.")
    tab.type("Recorded on", "2027-02-20")
    tab.click("Note it")
    expect tab.is_visible("Don't wipe this card yet")
      and tab.is_visible("Tides · Recorded Feb 20, 2027")

    tab.click("More for Feryman")
    expect tab.texts(css("[role=menuitem]")) == ["Edit"]
    tab.click("Edit")
    tab.type("Who was interviewed", "Ferryman")
    tab.click("Save")

    hers = team.producer.open_tab("/")
    hers.click("Ferryman")
    expect hers.texts(css(".original")) == ["On SD 1, kept at Studio"]
    hers.click("More for Ferryman")
    hers.click("Remove")
    hers.click("Remove it")
    expect hers.is_visible("No interviews are noted on this card")
  })
}
