// Noting each interview on the card that it was recorded on.
import calls { Edit, Seen }
import time
import server/backend { Tx, User }
import ./records { Interview, InterviewDetails, Stamp }
import ./shown { ShownInterview }
import ./state { State }

export query one(user: User, db: State, id: Text) -> ShownInterview {
  claim if succeeds { result.id == id and result.is_true_to(db) }
  claim if db.is_consistent() { succeeds == db.is_noted(id) }

  shown.interview(db, user, id)
}

export query several(user: User, db: State, ids: List<Text>) -> List<ShownInterview> {
  ids.map(id => shown.interview(db, user, id))
}

// A lost card takes one too, so that the register can say what went missing with it.
export mutation add(
  user: User,
  edit db: State,
  edit tx: Tx,
  card_id: Text,
  details: InterviewDetails,
) -> Text {
  card = db.device_of_kind(user, card_id, :card)
  check_new_date(details.recorded_on, tx.now)
  id = tx.new_id()
  db.add_interview(id, Interview { round: db.current_round(card_id), details, noted: Stamp(tx) })
  db.log(edit tx, "noted “{details.title}” on {card.details.label}", [id, card_id])
  id
}

export mutation update(
  user: User,
  edit db: State,
  edit tx: Tx,
  id: Text,
  change: Edit<InterviewDetails>,
) -> InterviewDetails {
  // A correction keeps the checks.
  claim identical(db.copies, old db.copies)

  saved = db.interview(user, id)
  details = change.over(saved.details)
  if details.title != saved.details.title or details.recorded_on != saved.details.recorded_on {
    db.check_may_retitle_or_redate(tx, id)
  }

  if details.recorded_on != saved.details.recorded_on {
    check_new_date(details.recorded_on, tx.now)
  }

  db.put_interview(id, Interview { ..saved, details })
  if details.title != saved.details.title {
    db.log(edit tx, "renamed “{saved.details.title}” to “{details.title}”", [id])
  } else if details != saved.details {
    db.log(edit tx, "corrected the details of “{details.title}”", [id])
  }

  details
}

export mutation remove(user: User, edit db: State, edit tx: Tx, seen: Seen<ShownInterview>) {
  state.check_is_producer(tx, "remove an interview")
  id = seen.value.id
  seen.check_unchanged(shown.interview(db, user, id))
  saved = db.interview(user, id)
  db.remove_interview(id)
  db.log(edit tx, "removed “{saved.details.title}” from the register", [saved.card_id()])
}

fn check_new_date(day: time.Date, now: Moment) {
  if day.year < 1900 {
    fail calls.invalid("That's before 1900. Check the year.", field: "recorded_on")
  }

  // The team may be recording anywhere, and no clock is more than 14 hours ahead of UTC.
  if day > time.date(now + 14h) {
    fail calls.invalid("That day hasn't come yet.", field: "recorded_on")
  }
}
