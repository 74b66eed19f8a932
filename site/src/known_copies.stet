// Which copy this window knows of, for each interview and drive. A row can't keep that, since it's
// drawn afresh after a scroll, a link or a colleague's change, and a listen may outlast all three.
import calls { Seen }
import ../../src/copies
import ../../src/interviews
import ../../src/shown { ShownCopy }

// When each was made, by the interview's id and the drive's. An entry only changes once the person
// knows of the new copy, by making it here or by being told.
var known = Map<(Text, Text), Moment>()

// Whatever shows a copy, or asks for a listen to it, draws this.
pub view RememberCopy(held: ShownCopy) {
  task remember {
    restart on held

    _ = @known.get_or_insert((held.interview_id, held.drive.id), held.made.at)
  }
}

pub fn record_copies(drive_id: Text, interview_ids: List<Text>, shown_copies: List<ShownCopy>) {
  made_at = await Server.copies.record(drive_id, interview_ids, shown_copies)
  for id in interview_ids { @known[(id, drive_id)] = made_at }
}

// If this isn't the copy that the window knows of, it's refused once. Returns the time of the
// check.
pub fn mark_good(seen: Seen<ShownCopy>, title: Text) -> Moment {
  (id, drive_id) = (seen.value.interview_id, seen.value.drive.id)
  known_at = @known.get((id, drive_id)) else seen.value.made.at
  await Server.copies.mark_good(seen, known_at) catch refusal {
    // Either the server or the row's `deciding_on` may be the first to notice.
    if refusal.code != "changed_elsewhere" { fail refusal }
    latest = await latest_copy(id, drive_id) else fail refusal
    if latest.made.at == known_at { fail refusal }

    @known[(id, drive_id)] = latest.made.at
    fail calls.invalid(
      "The copy of “{title}” on {latest.drive.details.label} was made again by {latest.made.name}, so your check wasn't saved. Listen to the new copy, and then press again."
    )
  }
}

pub fn latest_copy(id: Text, drive_id: Text) -> ShownCopy? {
  interview = await Server.interviews.one(id)
  interview.copies.first_where(it => it.drive.id == drive_id)
}
