// Writing off an interview from its menu, and how each screen then shows it.
import test_tabs { BrowserTab, css }
import server/scenarios { becomes_true, wait }
import ./helpers { restart }
import ./main { play }
import ./write_offs { Loss, lose_pilot }

with scenarios, test_tabs

// The red banner's words, and the number beside At risk.
fn alarms(tab: BrowserTab) -> List<Text> { tab.texts(css("#risk-count, .banner.is-lost strong")) }

const one_in_banner = "1 interview is at risk, with no card to fall back on"
const two_in_banner = "2 interviews are at risk, with no card to fall back on"

fn choose(tab: BrowserTab, title: Str, item: Str) {
  tab.click("More for {title}")
  tab.click(item)
}

fn menu_of(tab: BrowserTab, title: Str) -> List<Text> {
  tab.click("More for {title}")
  items = tab.texts(css("[role=menuitem]"))
  tab.press("escape")
  items
}

test "a write-off shows at once on a colleague's screen, with a name and a date" {
  play(() => {
    Loss { team, choir, .. } = Loss()
    wait(24h)
    (mine, anns) = (team.producer.open_tab("/cards/{team.card}"), team.ann.open_tab("/"))
    expect alarms(anns) == ["3", two_in_banner]
    choose(mine, "Choir", "Write off")
    mine.click("Cancel")
    expect team.interview(choir).risk is :no_copy_left

    choose(mine, "Choir", "Write off")
    mine.click("Write it off")
    expect becomes_true(2s, () => alarms(anns) == ["2", one_in_banner])
    if each(false, true) {
      restart()
      for tab in [mine, anns] { tab.reload() }
    }

    expect mine.is_visible("At risk: 1 of 2 interviews.") and mine.count(css("dialog")) == 0
    anns.visit("/at-risk")
    expect anns.texts(css("main h2, main h3")) == [
      "The card is gone, so do these first", "Baker",
      "Still on their cards", "Ferryman",
      "Written off", "Choir",
    ]
    for address in ["/", "/at-risk", "/cards/{team.card}", "/interviews/{choir}"] {
      anns.visit(address)
      expect anns.texts(css(".written-off")) == ["Written off by Producer, Mar 2, 2027."]
      expect not anns.screen().contains("No good copy is left")
    }

    expect anns.texts(css("main .badge:not(.danger)")) == ["Written off"]
    expect anns.texts(css(".event")) == ["Producer wrote off “Choir”", "Ann noted “Choir” on SD 1"]
  })
}

test "the banner and the number stop counting what's written off, and the catalog keeps it" {
  play(() => {
    Loss { team, choir, baker, ferryman } = Loss()
    team.write_off(choir)
    team.copy_and_check(baker, team.blue)
    tab = team.ann.open_tab("/")
    expect alarms(tab) == ["1"]
    for drive_id in [team.red, team.blue] { team.copy_and_check(ferryman, drive_id) }
    expect becomes_true(2s, () => alarms(tab).is_empty())
    tab.visit("/at-risk")
    expect tab.texts(css("main h2, main h3")) == ["Written off", "Choir"]

    tab.visit("/interviews")
    expect tab.texts(css("tbody .row-link")).sorted() == ["Baker", "Choir", "Ferryman"]
    tab.click("Filter by Status")
    tab.click(css("label", showing: "Written off"))
    tab.press("escape")
    expect tab.texts(css("tbody :is(.row-link, .badge)")) == ["Choir", "Written off"]
    tab.click("Download this list")
    expect tab.downloads()[0].text().lines()[1..] == ["Choir,,2027-02-26,SD 1 (lost),,Written off"]
  })
}

test "the plan keeps its jobs, and lists what's written off last, by title" {
  play(() => {
    Loss { team, choir, .. } = Loss()
    team.mark(team.blue, :full)
    tab = team.ann.open_tab("/plan")
    (rows, jobs) =
      (css("#plan-unfixable :is(a, .badge, small)"), css("section:not(#plan-unfixable)"))
    no_room = "No drive with room in a second place"
    expect tab.texts(css("#plan-unfixable a")) == ["Baker", "Choir", "Ferryman"]
    jobs_before = tab.texts(jobs)

    team.write_off(choir)
    wait(2s)
    expect tab.texts(rows)
      == ["Baker", "Card gone", no_room, "Ferryman", no_room, "Choir", "Written off"]
    expect tab.texts(jobs) == jobs_before and not jobs_before.is_empty()

    team.write_off(team.note("Auction"))
    wait(2s)
    expect tab.texts(css("#plan-unfixable a")) == ["Baker", "Ferryman", "Auction", "Choir"]
  })
}

test "only a producer is offered Write off, and only for what has no copy left" {
  play(() => {
    Loss { team, choir, ferryman, .. } = Loss()
    (mine, anns) =
      (team.producer.open_tab("/cards/{team.card}"), team.ann.open_tab("/cards/{team.card}"))
    expect menu_of(anns, "Choir") == ["Edit"]
    expect menu_of(mine, "Choir") == ["Edit", "Write off", "Remove"]
    expect menu_of(mine, "Baker") == ["Edit", "Remove"]

    team.write_off(choir)
    wait(2s)
    expect menu_of(anns, "Choir") == ["Edit"]
    expect menu_of(mine, "Choir") == ["Edit", "Take back the write-off", "Remove"]
    mine.visit("/interviews/{ferryman}")
    expect menu_of(mine, "Ferryman") == ["Edit", "Remove"]
  })
}

test "if a copy is recorded before she confirms a write-off, she's refused and told so" {
  play(() => {
    Loss { team, choir, .. } = Loss()
    tab = team.producer.open_tab(each("/cards/{team.card}", "/interviews/{choir}"))
    choose(tab, "Choir", "Write off")
    team.copy_to(choir, team.blue)
    wait(each(0s, 5s))
    tab.click("Write it off")
    expect tab.has_text(css("dialog"), "“Choir” can't be written off, since it has a copy now.")
    tab.visit("/interviews/{choir}")
    expect tab.texts(css("main .badge")) == ["At risk, card gone"]
    tab.visit("/")
    expect alarms(tab) == ["3", two_in_banner]
  })
}

test "an interview is written off from two screens, and then taken back" {
  play(() => {
    Loss { team, choir, .. } = Loss()
    (first, second) =
      (team.producer.open_tab("/cards/{team.card}"), team.producer.open_tab("/interviews/{choir}"))
    for tab in [first, second] { choose(tab, "Choir", "Write off") }
    for tab in [first, second] {
      tab.click("Write it off")
      expect tab.count(css("dialog")) == 0
      wait(2s)
    }

    choose(second, "Choir", "Take back the write-off")
    expect second.texts(css("main .badge.danger, .need"))
      == ["No copy left", "No good copy is left, unless a lost card or drive turns up."]
    expect team.entries(choir) == [
      "Producer took back the write-off of “Choir”",
      "Producer wrote off “Choir”",
      "Ann noted “Choir” on SD 1",
    ]
    first.visit("/")
    expect alarms(first) == ["3", two_in_banner]
  })
}

test "a written-off interview still lists its copies, and its wiped card's warning names it" {
  play(() => {
    team = Loss().team
    tab = team.producer.open_tab("/interviews/{lose_pilot(team)}")
    choose(tab, "Pilot", "Write off")
    tab.click("Write it off")
    expect tab.texts(css(".copy :is(.what, .status)"))
      == ["Green (Studio)", "Faulty", "Blue (Lost)", "Drive lost"]
    tab.click("SD 3")
    expect tab.texts(css(".needed li")) == ["Pilot"]
    tab.visit("/")
    expect alarms(tab) == ["3", two_in_banner] and tab.texts(css(".needed li")) == ["Pilot"]
  })
}
