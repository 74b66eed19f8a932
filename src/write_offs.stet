// Writing off an interview that's gone for good, so that it stops raising the alarm. These take an
// id and not what was seen, since a second press from another screen has to be accepted.
import calls
import server/backend { Tx, User }
import ./records { Stamp }
import ./roles { Role }
import ./shown
import ./state { State }

// The test is made here, in the transaction that saves the write-off.
export mutation add(user: User, edit db: State, edit tx: Tx, id: Text) {
  claim if (old db).is_consistent() {
    succeeds == ((old tx).role >= Role.producer.rank() and (old db).has_no_copy_left(id))
  }

  claim if succeeds { db.is_written_off(id) }
  claim db.differs_only_in_write_off(old db, id)

  // Doing it again keeps the first name and date, and adds nothing to the history.
  claim if (old db).is_written_off(id) { identical(db, old db) }

  state.check_is_producer(tx, "write off an interview")
  interview = shown.interview(db, user, id)
  title = interview.details.title
  match interview.risk {
    :no_copy_left => {}
    :written_off => return
    :still_on_card => fail calls.invalid(
      "“{title}” can't be written off, since it's on {interview.card.details.label}, which isn't lost."
    )
    :card_gone | :safe =>
      fail calls.invalid("“{title}” can't be written off, since it has a copy now.")
  }

  db.write_offs.put(id, Stamp(tx))
  db.log(edit tx, "wrote off “{title}”", [id])
}

export mutation take_back(user: User, edit db: State, edit tx: Tx, id: Text) {
  claim succeeds == ((old tx).role >= Role.producer.rank() and (old db).is_noted(id))
  claim if succeeds { db.write_offs.row(id) is none }
  claim db.differs_only_in_write_off(old db, id)
  claim if (old db).write_offs.row(id) is none { identical(db, old db) }

  state.check_is_producer(tx, "take back a write-off")
  title = db.title_of(user, id)
  if not db.write_offs.has(id) { return }
  db.write_offs.remove(id)
  db.log(edit tx, "took back the write-off of “{title}”", [id])
}
