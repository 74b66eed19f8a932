// What a colleague may do while someone's screen is open, or their request is on its way. Each test
// lists the changes that it tries, with its own answer for each.
import calls { ExportCall, Seen }
import ./cards
import ./copies
import ./devices
import ./helpers { Team, details_of }

// The team's card and drives, with the label that each gets if it's relabeled.
pub table Thing | new_label: Str {
  card          | "SD 7"
  red           | "Crimson"
  green         | "Olive"
  blue          | "Navy"
}

fn Thing.id(self, team: Team) -> Text {
  match self {
    :card => team.card
    :red => team.red
    :green => team.green
    :blue => team.blue
  }
}

pub type Change =
  | nothing
  // To a card or a drive. A move is from Studio to Home, or for Blue, from Home to Studio.
  | lost(Thing)
  | moved(Thing)
  | relabeled(Thing)
  // To the interview's copy on a drive.
  | copied_to(Thing)
  | found_good(Thing)
  | found_faulty(Thing)
  | check_taken_back(Thing)
  | copy_removed(Thing)
  | copy_replaced_and_checked(Thing)
  // To the interview itself.
  | retitled(Text)
  | redated
  // To what else is on its card.
  | noted(Text)
  | noted_safely(Text)
  | removed(title: Text)
  | wiped
  | next_wipe_put_at_risk

// `id` is that of an interview on the team's card. Ann does all that an assistant may.
pub fn Change.happen(self, team: Team, id: Str) {
  match self {
    :nothing => {}
    :lost(_) | :moved(_) | :found_faulty(_) => team.ann.send(@request(team, id))
    :relabeled(thing) => team.relabel(thing.id(team), thing.new_label)
    :copied_to(drive) => team.copy_to(id, drive.id(team))
    :found_good(drive) => team.listen(id, drive.id(team))
    :check_taken_back(drive) => team.take_check_back(id, drive.id(team))
    :copy_removed(drive) => team.remove_copy(id, drive.id(team))
    :copy_replaced_and_checked(drive) => {
      team.remove_copy(id, drive.id(team))
      team.copy_and_check(id, drive.id(team))
    }
    :retitled(title) => team.correct(team.producer, id, details_of(title))
    :redated => {
      title = team.interview(id).details.title
      team.correct(team.producer, id, details_of(title, day: "2027-01-01"))
    }
    :noted(title) => _ = team.note(title)
    :noted_safely(title) => _ = team.note_safely(title)
    :removed(title) => {
      on_card = team.ann.send(Server.cards.one(team.card)).interviews
      other = on_card.first_where(it => it.details.title == title) else panic("not on the card")
      team.remove_interview(other.id)
    }
    :wiped => team.wipe()
    :next_wipe_put_at_risk => {
      // The card is used and wiped again, and what that wipe covered then loses a copy.
      baker = team.note_safely("Baker")
      team.wipe()
      team.find_faulty(baker, team.red)
    }
  }
}

// The one call that reports a loss, a move or a fault, for a test to race against another.
pub fn Change.request(self, team: Team, id: Str) -> ExportCall<()> {
  match self {
    :lost(thing) => Server.devices.mark_lost(thing.id(team))
    :moved(thing) => {
      place_id = if thing is :blue { team.studio } else { team.home }
      Server.devices.move(Seen.of(team.device(thing.id(team))), place_id)
    }
    :found_faulty(drive) => Server.copies.mark_faulty(id, drive.id(team), "Hums")
    else => panic("no test has raced that change")
  }
}
