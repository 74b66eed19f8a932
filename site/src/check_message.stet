// The message after "Sounds good". A colleague's change can move the rows just before a press, so
// it names the copy that was checked, and stays until it's dismissed or there's another check.
import calls { Seen }
import widgets/toasts
import ../../src/copies
import ../../src/shown { ShownCopy }
import ./known_copies { latest_copy }

data Check { held: ShownCopy, title: Text, heard_at: Moment }

var latest: Check? = none

pub fn announce_check(held: ShownCopy, title: Str, heard_at: Moment) {
  @latest = Check { held, title, heard_at }
}

task offer_to_take_back {
  restart on @latest

  check = @latest else return
  text = "You found “{check.title}” good on {check.held.drive.details.label}."
  if await toasts.show_with_button(text, "Take it back", duration: 0s) { take_back(check) }
}

// The drive may have been moved or relabeled since, which doesn't make it another check.
action take_back(check: Check) {
  queue if running

  found = await latest_copy(check.held.interview_id, check.held.drive.id)
  if found is some(held) and held.sound is :good and held.heard?.at == check.heard_at {
    // allow(unchecked-edit): the time of the check has just been compared.
    await Server.copies.mark_unheard(Seen.of(held))
  } else {
    fail calls.invalid(
      "The copy of “{check.title}” has changed since your check, so nothing was taken back."
    )
  }
}
