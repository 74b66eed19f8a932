// A register in the middle of a production, with an interview in each state. It's for page tests
// that read back a whole screen, and for screenshots.
import ./helpers { Team, add_device, details_of }
import ./interviews
import ./records { InterviewDetails }

pub fn busy_week() -> Team {
  team = Team()

  // SD 1 was wiped, and then the drive with one of the two copies was lost.
  (pilot, travel) =
    (note(team, team.card, "Harbour pilot", 8), add_device(team.ann, :drive, "Travel", team.home))
  team.copy_and_check(pilot, team.red)
  team.copy_and_check(pilot, travel)
  team.wipe()
  team.lose(travel)

  // SD 2 is safe.
  second = add_device(team.ann, :card, "SD 2", team.studio)
  for title in ["Ferry skipper", "Net mender"] {
    id = note(team, second, title, 15)
    team.copy_and_check(id, team.red)
    team.copy_and_check(id, team.blue)
  }

  // SD 3 has one interview that's unheard at home, and one whose copies are both in the studio.
  third = add_device(team.ann, :card, "SD 3", team.home)
  (keeper, crew) =
    (note(team, third, "Lighthouse keeper", 22), note(team, third, "Lifeboat crew", 23))
  team.copy_and_check(keeper, team.red)
  team.copy_to(keeper, team.green)
  team.copy_to(keeper, team.blue)
  team.copy_and_check(crew, team.red)
  team.copy_and_check(crew, team.green)

  // SD 4's only copy is faulty.
  choir = note(team, add_device(team.ann, :card, "SD 4", team.studio), "Chapel choir", 26)
  team.copy_to(choir, team.blue)
  team.find_faulty(choir, team.blue, "Cuts out after 12 minutes")

  // SD 5 was lost before it was copied.
  fifth = add_device(team.ann, :card, "SD 5", team.home)
  _ = note(team, fifth, "Fish auction", 27)
  team.lose(fifth)
  team
}

fn note(team: Team, card_id: Str, title: Str, day: Int) -> Text {
  details = InterviewDetails {
    ..details_of(title, day: "2027-02-{day.zero_pad(2)}"),
    program: "The Last Ferry",
  }

  team.ann.send(Server.interviews.add(card_id, details))
}
