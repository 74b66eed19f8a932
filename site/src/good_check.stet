// A good check on the page, in the order that it happens. The window remembers each copy that it
// shows, sends that with the check, and then offers to take the check back. The buttons are in
// copy_row.stet, and app.stet claims that none sends a check without naming a copy.
import calls { Seen }
import widgets/toasts
import ../../src/copies
import ../../src/interviews
import ../../src/shown { ShownCopy }

// ## Before the listen

// When the copy that this window knows of was made, by the interview's id and the drive's. A row
// can't keep that, since it's drawn afresh after a scroll, a link or a colleague's change, and a
// listen may outlast all three. An entry only changes once the person knows of the new copy, by
// making it here or by being told.
var known = Map<(Text, Text), Moment>()

// Whatever shows a copy, or asks for a listen to it, draws this. It has nothing to see.
pub view RememberCopy(held: ShownCopy) {
  task remember {
    restart on held

    _ = @known.get_or_insert((held.interview_id, held.drive.id), held.made.at)
  }
}

// Every button that records copies calls this, so that the window knows of those that it made.
pub fn record_copies(drive_id: Text, interview_ids: List<Text>, shown_copies: List<ShownCopy>) {
  made_at = await Server.copies.record(drive_id, interview_ids, shown_copies)
  for id in interview_ids { @known[(id, drive_id)] = made_at }
}

// ## The press

// Marks the copy good if it's the one that the window knows of, and returns the time of the check.
// If it has been made again, this fails with a message that says so, and the next press is taken.
pub fn check_known_copy(seen: Seen<ShownCopy>, title: Text) -> Moment {
  (id, drive_id) = (seen.value.interview_id, seen.value.drive.id)
  known_at = @known.get((id, drive_id)) else seen.value.made.at
  await Server.copies.mark_good(seen, known_at) catch refusal {
    // Either the server or the row's `deciding_on` may be the first to notice.
    if refusal.code != "changed_elsewhere" { fail refusal }
    latest = await latest_copy(id, drive_id) else fail refusal
    if latest.made.at == known_at { fail refusal }

    @known[(id, drive_id)] = latest.made.at
    fail calls.invalid(
      "The copy of “{title}” on {latest.drive.details.label} was made again by {latest.made.name}, so your check wasn't saved. Listen to the new copy, and then press again."
    )
  }
}

fn latest_copy(id: Text, drive_id: Text) -> ShownCopy? {
  interview = await Server.interviews.one(id)
  interview.copies.first_where(it => it.drive.id == drive_id)
}

// ## The message afterward

data Check { held: ShownCopy, title: Text, heard_at: Moment }

var announced: Check? = none

// A colleague's change can move the rows just before a press, so the message names the copy that
// was checked. It stays until it's dismissed or there's another check.
pub fn announce_check(held: ShownCopy, title: Str, heard_at: Moment) {
  @announced = Check { held, title, heard_at }
}

task offer_to_take_back {
  restart on @announced

  check = @announced else return
  text = "You found “{check.title}” good on {check.held.drive.details.label}."
  if await toasts.show_with_button(text, "Take it back", duration: 0s) { take_back(check) }
}

// The drive may have been moved or relabeled since, which doesn't make it another check.
action take_back(check: Check) {
  queue if running

  found = await latest_copy(check.held.interview_id, check.held.drive.id)
  if found is some(held) and held.sound is :good and held.heard?.at == check.heard_at {
    // allow(unchecked-edit): the time of the check has just been compared.
    await Server.copies.mark_unheard(Seen.of(held))
  } else {
    fail calls.invalid(
      "The copy of “{check.title}” has changed since your check, so nothing was taken back."
    )
  }
}
