// Recording that an interview was copied to a drive, and how the copy sounded.
import calls { Seen }
import server/backend { Tx, User }
import ./records { CopyKey, DriveCopy, Note, Stamp }
import ./shown { ShownCopy }
import ./state { State }

// This takes the interviews and not their card, so that one which is noted meanwhile isn't counted
// as copied. A new copy takes the place of a faulty one, if the person was shown that fault.
// Otherwise theirs may be the very copy that has just been found faulty. It returns the time that
// the new copies bear, which tells them from any that replace them.
export mutation record(
  user: User,
  edit db: State,
  edit tx: Tx,
  drive_id: Text,
  interview_ids: List<Text>,
  shown_copies: List<ShownCopy> = [],
) -> Moment {
  check_drive_is_in_use(db, user, drive_id)
  if interview_ids.is_empty() { fail calls.invalid("Tick the interviews that you copied.") }

  for done, id in interview_ids {
    invariant db.history_size() == (old db).history_size() + done

    title = db.title_of(user, id)
    if db.copies.has((id, drive_id)) {
      check_can_replace(shown.copy_of(db, user, id, drive_id), shown_copies, title)
    }

    db.copies.put((id, drive_id), DriveCopy { made: Stamp(tx) })
    db.log(edit tx, "copied “{title}” to {db.label_of(user, drive_id)}", [id, drive_id])
  }

  db.end_write_offs_of_found(edit tx)
  tx.now
}

// If the copy was made again or found faulty since the listener saw it, they have to look again.
// `seen` is only what their screen shows now, so `known_at` says when the copy that they knew of
// before was made. It returns the time that the check bears.
//
// `known_at` may be left out by a caller that knows of no copy but `seen`, such as a script, or a
// page from an earlier release that's still open. This release's page is proved always to give it.
export mutation mark_good(
  user: User,
  edit db: State,
  edit tx: Tx,
  seen: Seen<ShownCopy>,
  known_at: Moment? = none,
) -> Moment {
  claim if succeeds and known_at is not none {
    db.copies.row(row_named_by(seen))?.made.at == known_at
  }

  // Listening to one copy vouches for no other.
  claim db.copies.differs_only_at(old db.copies, row_named_by(seen))

  (id, drive_id) = ids_of(seen)
  saved = db.copy_of(user, id, drive_id)
  check_drive_is_in_use(db, user, drive_id)
  if known_at is some(at) {
    Seen.of(at).check_unchanged(saved.made.at, message: "That copy was made again.")
  }

  seen.check_unchanged(shown.copy_of(db, user, id, drive_id))
  db.copies.put((id, drive_id), DriveCopy { ..saved, verdict: :good(Stamp(tx)) })
  db.log(edit tx, "listened to {name_of(db, user, id, drive_id)}, and found it good", [
    id,
    drive_id,
  ])
  db.end_write_offs_of_found(edit tx)
  tx.now
}

// For a check that was recorded by mistake.
export mutation mark_unheard(user: User, edit db: State, edit tx: Tx, seen: Seen<ShownCopy>) {
  claim if succeeds { db.copies.row(row_named_by(seen))?.verdict == :unheard }

  claim db.copies.differs_only_at(old db.copies, row_named_by(seen))

  (id, drive_id) = ids_of(seen)
  saved = db.copy_of(user, id, drive_id)
  seen.check_unchanged(shown.copy_of(db, user, id, drive_id))
  db.copies.put((id, drive_id), DriveCopy { ..saved, verdict: :unheard })
  db.log(edit tx, "took back the check of {name_of(db, user, id, drive_id)}", [id, drive_id])
  db.end_write_offs_of_found(edit tx)
}

// As with a lost drive, this is taken even from a screen that's out of date.
export mutation mark_faulty(
  user: User,
  edit db: State,
  edit tx: Tx,
  id: Text,
  drive_id: Text,
  problem: Note,
) {
  claim if (old db).is_consistent() {
    succeeds == ((old db).copies.row((id, drive_id)) is not none)
  }

  claim if succeeds {
    db.copies.row((id, drive_id))?.verdict is some(:faulty(_, _))
  }

  claim db.copies.differs_only_at(old db.copies, (id, drive_id))

  saved = db.copy_of(user, id, drive_id)
  db.copies.put((id, drive_id), DriveCopy { ..saved, verdict: :faulty(Stamp(tx), problem) })
  detail = if problem.is_blank() { "" } else { ": {problem}" }
  db.log(edit tx, "found a fault in {name_of(db, user, id, drive_id)}{detail}", [id, drive_id])
}

// For a copy that has been deleted from its drive, or was recorded by mistake.
export mutation remove(user: User, edit db: State, edit tx: Tx, seen: Seen<ShownCopy>) {
  claim if succeeds { db.copies.row(row_named_by(seen)) is none }

  claim db.copies.differs_only_at(old db.copies, row_named_by(seen))

  (id, drive_id) = ids_of(seen)
  seen.check_unchanged(shown.copy_of(db, user, id, drive_id))
  db.copies.remove((id, drive_id))
  db.log(edit tx, "removed the copy of {name_of(db, user, id, drive_id)}", [id, drive_id])
}

fn ids_of(seen: Seen<ShownCopy>) -> CopyKey { (seen.value.interview_id, seen.value.drive.id) }

fn name_of(db: State, user: User, id: Str, drive_id: Str) -> Text {
  "“{db.title_of(user, id)}” on {db.label_of(user, drive_id)}"
}

fn check_can_replace(earlier: ShownCopy, shown_copies: [ShownCopy], title: Str) {
  if earlier.sound != :faulty {
    fail calls.invalid("A copy of “{title}” has already been recorded on that drive.")
  }

  if not shown_copies.has(earlier) {
    fail calls.invalid("The copy of “{title}” on that drive is faulty. Look at it again first.")
  }
}

fn check_drive_is_in_use(db: State, user: User, drive_id: Str) {
  drive = db.device_of_kind(user, drive_id, :drive)
  if drive.whereabouts is :lost {
    fail calls.invalid("{drive.details.label} is marked lost. If you have it, mark it found first.")
  }
}

// ## What the claims mean

// This doesn't call `ids_of`, so that the claims would notice a mistake there.
spec fn row_named_by(seen: Seen<ShownCopy>) -> CopyKey {
  (seen.value.interview_id, seen.value.drive.id)
}
