// Which carries, copies and listens the plan asks for, and in what order.
import server/scenarios { anonymous }

import ./helpers { Team, add_device, restart }
import ./main { play }
import ./marks
import ./places

with scenarios

// A line for each card, job and interview that can't be fixed, in the plan's order.
pub fn lines_of(plan: Plan) -> List<Text> {
  plan.cards.map(
    it => "{it.card.label}: {figures(it.work)}{if it.can_be_freed { "" } else { ", not freed" }}"
  )
    + plan.carries.map(it => "carry {it.drive.details.label} to {it.to.name}: {figures(it.saved)}")
    + plan.copies.map(it => "copy {it.source.label} to {it.drive.label}: {titles(it.interviews)}")
    + plan.listens.map(
      job => "hear {job.drive.label}: {titles(job.listens.map(it => it.interview))}"
    )
    + plan.unfixable.map(it => "{reason(it)}: {it.interview.title}")
}

fn reason(row: Unfixable) -> Text {
  if row.interview.is_written_off { "written_off" } else { row.obstacle.name }
}

fn figures(work: Work) -> Text { "{work.copies}+{work.listens}" }
fn titles(interviews: [Subject]) -> Text { interviews.map(it => it.title).join(", ") }

pub fn planned(team: Team) -> List<Text> { lines_of(team.ann.send(Server.plan.whole())) }

// Twelve interviews are checked on Red and Green.
pub fn back_from_a_trip() -> Team {
  team = Team()
  for number in 1..=12 {
    _ = team.note_with("Take {number}", checked: [team.red, team.green])
  }

  team
}

test "an empty register, or a safe one, has an empty plan" {
  play(() => {
    team = Team()
    expect planned(team).is_empty()
    _ = team.note_safely("Ferryman")
    expect planned(team).is_empty()
  })
}

test "one carry saves twelve copies, but doesn't count until it's recorded" {
  play(() => {
    team = back_from_a_trip()
    expect planned(team) == ["SD 1: 0+0", "carry Green to Home: 12+12"]
    expect team.status() is :not_safe
    expect team.wipe() fails e and e.message.starts_with("Don't erase SD 1.")
    team.move(team.green, team.home)
    expect team.status() is :safe and planned(team).is_empty()
  })
}

test "marks steer the plan, outlast a restart, and refuse no move" {
  play(() => {
    team = back_from_a_trip()
    team.mark(team.green, :staying_put)
    expect planned(team) == ["SD 1: 0+0", "carry Red to Home: 12+12"]
    team.mark(team.home, :temporary)
    if each(false, true) { restart() }

    twelve = List.filled_by(12, i => "Take {i + 1}").join(", ")
    expect planned(team) == ["SD 1: 12+12", "copy SD 1 to Blue: {twelve}", "hear Blue: {twelve}"]
    expect team.entries()[..2]
      == ["Ann marked the place Home as temporary", "Ann marked Green as staying put"]

    expect anonymous().post_call(Server.plan.whole()).status() == 401
    expect anonymous().post_call(Server.marks.set(team.red, :full, true)).status() == 401
    expect team.move(team.green, team.home) succeeds
  })
}

test "a carry that would harm another interview waits for a third place" {
  play(() => {
    team = Team()
    _ = team.note_with("Ferryman", checked: [team.red, team.green])
    _ = team.note_with("Baker", checked: [team.green, team.blue])
    _ = team.note_with("Pilot", checked: [team.red, team.blue])
    expect planned(team) == ["SD 1: 1+1", "copy SD 1 to Blue: Ferryman", "hear Blue: Ferryman"]
    _ = team.ann.send(Server.places.add("Bank"))
    expect planned(team) == ["SD 1: 0+0", "carry Green to Bank: 1+1"]
  })
}

test "no carry leaves all of an interview in one place" {
  play(() => {
    team = Team()
    team.mark(team.red, :staying_put)
    second = add_device(team.ann, :card, "SD 2", team.home)
    _ = team.note_with("Ferryman", checked: [team.red, team.green])
    _ = team.note_with("Baker", card_id: second, unheard: [team.green])
    expect planned(team) == [
      "SD 1: 1+1",
      "SD 2: 1+2",
      "copy SD 1 to Blue: Ferryman",
      "copy SD 2 to Blue: Baker",
      "hear Blue: Baker, Ferryman",
      "hear Green: Baker",
    ]

    team.move(second, team.studio)
    expect planned(team) == [
      "SD 1: 0+0",
      "SD 2: 1+2",
      "carry Green to Home: 1+1",
      "copy SD 2 to Red: Baker",
      "hear Green: Baker",
      "hear Red: Baker",
    ]
  })
}

test "the carry that saves most is taken first" {
  play(() => {
    team = Team()
    amber = add_device(team.ann, :drive, "Amber", team.studio)
    _ = team.note_with("Ferryman", checked: [team.red, team.green])
    _ = team.note_with("Pilot", unheard: [team.red, amber])
    expect planned(team)
      == ["SD 1: 0+2", "carry Red to Home: 2+1", "hear Amber: Pilot", "hear Red: Pilot"]

    team.mark(team.red, :staying_put)
    expect planned(team) == [
      "SD 1: 0+2",
      "carry Green to Home: 1+1",
      "carry Amber to Home: 1+0",
      "hear Amber: Pilot",
      "hear Red: Pilot",
    ]
  })
}

// "Pilot" is left on Red alone, and "Choir" has only a faulty copy. This also gives Pilot's id.
pub fn after_a_loss() -> (Team, Text) {
  team = Team()
  (teal, second) = (
    add_device(team.ann, :drive, "Teal", team.home),
    add_device(team.ann, :card, "SD 2", team.home),
  )
  pilot = team.note_safely("Pilot")
  team.wipe()
  team.lose(team.blue)
  choir = team.note_with("Choir", card_id: second, unheard: [teal])
  team.find_faulty(choir, teal, "Cuts out")
  (team, pilot)
}

test "an interview whose card is gone comes first, and a faulty copy is made again" {
  play(() => {
    (team, pilot) = after_a_loss()
    expect planned(team) == [
      "SD 2: 2+2",
      "copy Red to Teal: Pilot",
      "copy SD 2 to Green: Choir",
      "copy SD 2 to Teal: Choir",
      "hear Teal: Pilot, Choir",
      "hear Green: Choir",
    ]

    team.find_faulty(pilot, team.red, person: team.producer)
    expect planned(team) == [
      "SD 2: 2+2",
      "copy SD 2 to Green: Choir",
      "copy SD 2 to Teal: Choir",
      "hear Green: Choir",
      "hear Teal: Choir",
      "no_copy_left: Pilot",
    ]
  })
}

test "a full drive is given no copy, though one can still be recorded there" {
  play(() => {
    team = Team()
    team.mark(team.blue, :full)
    second = add_device(team.ann, :card, "SD 2", team.studio)
    baker = team.note_with("Baker", checked: [team.red])
    _ = team.note_with("Choir", card_id: second, unheard: [team.red, team.blue])
    expect planned(team) == [
      "SD 2: 0+2",
      "SD 1: 0+0, not freed",
      "hear Blue: Choir",
      "hear Red: Choir",
      "no_room: Baker",
    ]

    team.copy_to(baker, team.blue)
    expect planned(team) == ["SD 1: 0+1", "SD 2: 0+2", "hear Blue: Baker, Choir", "hear Red: Choir"]
  })
}

pub fn three_cards() -> Team {
  team = Team()
  _ = add_device(team.ann, :drive, "Amber", team.ann.send(Server.places.add("Bank")))
  second = add_device(team.ann, :card, "SD 2", team.studio)
  third = add_device(team.ann, :card, "SD 3", team.studio)
  _ = team.note("Choir")
  _ = team.note_with("Baker", card_id: second, checked: [team.red], unheard: [team.blue])
  _ = team.note_with("Pilot", card_id: third, checked: [team.blue])
  team
}

test "the card that's quickest to free comes first" {
  play(() => {
    expect planned(three_cards()) == [
      "SD 2: 0+1",
      "SD 3: 1+1",
      "SD 1: 2+2",
      "copy SD 1 to Amber: Choir",
      "copy SD 1 to Green: Choir",
      "copy SD 3 to Green: Pilot",
      "hear Amber: Choir",
      "hear Blue: Baker",
      "hear Green: Choir, Pilot",
    ]
  })
}
