// The plan as the page draws it.
import test_tabs { BrowserTab, css, open_tab }
import server/scenarios { becomes_true, wait }
import ./helpers { Team, add_device }
import ./main { play }
import ./places
import ./plan { after_a_loss, back_from_a_trip, three_cards }

with scenarios, test_tabs

fn section(tab: BrowserTab, name: Str) -> List<Text> {
  tab.texts(css("#plan-{name} :is(h3, .what, small, .status)"))
}

test "the plan is in the main menu, and says when there's nothing to do" {
  play(() => {
    team = Team()
    _ = team.note_safely("Ferryman")
    tab = each(team.ann, team.producer).open_tab("/")
    tab.click("Plan")
    expect tab.is_visible("There's nothing to do") and tab.count(css("main section")) == 0
  })
}

test "a visitor is asked to sign in, and isn't shown the plan" {
  play(() => {
    _ = three_cards()
    tab = open_tab("/plan")
    expect tab.is_visible("Sign in") and not tab.screen().contains("Choir")
  })
}

test "an open plan follows a colleague's change, and says what it supposes" {
  play(() => {
    team = Team()
    _ = team.note_with("Ferryman", checked: [team.red, team.green])
    _ = team.note_with("Baker", checked: [team.green, team.blue])
    _ = team.note_with("Pilot", checked: [team.red, team.blue])
    tab = team.producer.open_tab("/plan")
    expect tab.texts(css("main h2")) == ["Cards", "Copy", "Listen"]
    expect section(tab, "copies") == ["SD 1 (Studio) to Blue (Home)", "Ferryman"]
    expect section(tab, "listens") == ["Blue (Home)", "Ferryman", "Not copied yet"]
    expect not tab.screen().contains("suppos")

    _ = team.ann.send(Server.places.add("Bank"))
    expect becomes_true(2s, () => tab.texts(css("main h2")) == ["Cards", "Carry"])
    expect section(tab, "cards") == ["SD 1 (Studio)", "Nothing left after the carries"]
    expect section(tab, "carries") == ["Green from Studio to Bank", "Saves 1 copy and 1 listen"]
    expect tab.has_text(
      css("#plan-carries"),
      "The rest of the plan supposes that they're all done.",
    )
    expect not tab.is_visible("There's nothing to do")
  })
}

test "the cards that can't be freed come last, and each interview has its reason" {
  play(() => {
    team = Team()
    team.mark(team.blue, :full)
    second = add_device(team.ann, :card, "SD 2", team.studio)
    _ = team.note_with("Baker", checked: [team.red])
    _ = team.note_with("Choir", card_id: second, unheard: [team.red, team.blue])
    tab = team.ann.open_tab("/plan")
    expect section(tab, "cards")
      == ["SD 2 (Studio)", "2 listens", "SD 1 (Studio)", "The plan can't free it"]
    expect section(tab, "unfixable") == ["Baker", "No drive with room in a second place"]

    _ = team.note("Pilot")
    expect becomes_true(
      2s,
      () => section(tab, "cards")[3] == "1 copy and 1 listen, but the plan can't free it",
    )
  })
}

test "a plan that can fix nothing doesn't say that there's nothing to do" {
  play(() => {
    team = Team()
    _ = team.note("Ferryman")
    team.lose(team.card)
    tab = team.ann.open_tab("/plan")
    expect section(tab, "unfixable") == ["Ferryman Card gone", "No copy left"]
    expect not tab.is_visible("There's nothing to do")
  })
}

test "only a copy that's recorded has listening buttons" {
  play(() => {
    (team, pilot) = after_a_loss()
    tab = team.ann.open_tab("/plan")
    expect tab.count(css("#plan-listens button")) == 0
    team.copy_to(pilot, team.green)
    team.move(team.green, team.home)
    expect becomes_true(2s, () => tab.is_visible("Sounds faulty: Pilot on Green"))
    tab.click("Sounds good: Pilot on Green")
    expect team.interview(pilot).risk is :safe and not tab.has_text(css("main"), "Pilot")
  })
}

test "a long job is shown a part at a time" {
  play(() => {
    team = Team()
    team.mark(team.blue, :full)
    for number in 1..=23 { _ = team.note("Take {number}") }
    tab = team.ann.open_tab("/plan")
    expect tab.texts(css("#plan-copies hgroup p")) == ["23 copies"]
    expect tab.count(css("#plan-copies li")) == 20
    tab.click(css("#plan-copies button", text: "Show more (3 left)"))
    expect tab.texts(css("#plan-copies li"))[19..] == ["Take 20", "Take 21", "Take 22", "Take 23"]
  })
}

// How many rows are drawn under Cards, Copy, Listen and "What the plan can't fix".
fn row_counts(tab: BrowserTab) -> List<Int> {
  [
    tab.count(css("#plan-cards li")),
    tab.count(css("#plan-copies article")),
    tab.count(css("#plan-listens li")),
    tab.count(css("#plan-unfixable li")),
  ]
}

test "each of the plan's long lists is lengthened by itself, and stays so when the plan refreshes" {
  set_time_limit(2m)
  play(() => {
    team = Team()
    team.mark(team.blue, :full)
    for number in 1..=21 {
      card_id = add_device(team.ann, :card, "Card {number}", team.studio)
      _ = team.note_with("Take {number}", card_id: card_id)
    }

    tab = team.producer.open_tab("/plan")
    expect row_counts(tab) == [20, 20, 20, 20] and tab.count("Show more (1 left)") == 4
    tab.click(css("#plan-listens button", text: "Show more (1 left)"))
    expect row_counts(tab) == [20, 20, 21, 20]

    _ = team.ann.send(Server.places.add("Bank"))
    wait(3s)
    expect row_counts(tab) == [20, 20, 21, 20] and tab.count("Show more (1 left)") == 3
  })
}

test "each interview's advice says what the carry saves, and links to the plan" {
  play(() => {
    team = back_from_a_trip()
    tab = team.ann.open_tab(each("/", "/at-risk", "/cards/{team.card}", "/drives/{team.blue}"))
    expect tab.texts(css(".carry-hint"))
      == List.filled(12, "Carrying drives first would save it 1 copy and 1 listen. See the plan")
    expect tab.count(css(".carry-hint a[href='/plan']")) == 12

    team.mark(team.home, :temporary)
    expect becomes_true(2s, () => tab.count(css(".carry-hint")) == 0)
  })
}

test "only an interview that the carries help has their hint, with its own saving" {
  play(() => {
    team = Team()
    pilot = team.note_with("Pilot", unheard: [team.red, team.green])
    baker = team.note_with("Baker", checked: [team.green])
    tab = team.ann.open_tab("/interviews/{baker}")
    expect tab.count(css(".need")) == 1 and tab.count(css(".carry-hint")) == 0
    tab.visit("/interviews/{pilot}")
    expect tab.texts(css(".carry-hint"))
      == ["Carrying drives first would save it 1 copy. See the plan"]
    tab.click("See the plan")
    expect section(tab, "carries") == ["Green from Studio to Home", "Saves 1 copy"]
  })
}
