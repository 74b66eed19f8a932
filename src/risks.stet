// Which interviews are at risk, and how a move or a loss would change that.
import server/backend { User }
import ./records { Device, Whereabouts }
import ./shown { Risk, ShownInterview }
import ./state { State }

// The most urgent come first, and then the oldest. Those that are written off come last.
export query list(user: User, db: State) -> List<ShownInterview> {
  claim if db.is_consistent() { succeeds }
  claim if succeeds { is_permutation(result.map(it => it.id), db.ids_at_risk()) }
  claim if succeeds {
    every row in result { row.is_true_to(db) }
  }

  claim if succeeds {
    every i in 1..result.size { may_come_before(result[i - 1], result[i]) }
  }

  // No interview is in danger without anyone being told.
  claim if succeeds {
    every id: Text {
      if db.is_noted(id) and not db.is_safely_copied(id) {
        any row in result { row.id == id }
      }
    }
  }

  listed = db.interviews_at_risk(user).map(id => shown.interview(db, user, id))
  listed.sorted_by(it => (-Int(it.risk), it.details.recorded_on))
}

spec fn may_come_before(first: ShownInterview, second: ShownInterview) -> Bool {
  if first.risk == second.risk {
    return first.details.recorded_on <= second.details.recorded_on
  }

  if first.risk is :written_off { return false }
  first.risk is :no_copy_left or second.risk is :still_on_card | :written_off
}

// `without_card` is how many of those at risk have no original to fall back on. Neither counts
// one that's written off.
pub data Tally { at_risk: Int, without_card: Int }

export query tally(user: User, db: State) -> Tally {
  claim if db.is_consistent() { succeeds }
  claim if succeeds {
    result.at_risk == db.ids_at_risk().count(id => not db.is_written_off(id))
  }

  claim if succeeds {
    result.without_card
      == db.ids_at_risk().count(id => not db.has_original(id) and not db.is_written_off(id))
  }

  // No write-off silences the alarm for an interview that could still be rescued.
  claim if succeeds {
    result.at_risk >= db.ids_at_risk().count(id => db.has_original(id) or db.has_usable_copy(id))
  }

  risks = db.interviews_at_risk(user).map(id => shown.interview(db, user, id).risk)
  Tally {
    at_risk: risks.count(risk => risk != :written_off),
    without_card: risks.count(risk => risk is :card_gone | :no_copy_left),
  }
}

// An interview that a fire in one place would destroy.
pub data Exposure { key interview_id: Text, title: Text, place_id: Text }

// Here the card counts, and so does a copy that hasn't been heard, since either could be a rescue.
export query in_one_place(user: User, db: State) -> List<Exposure> {
  db.interviews_at_risk(user).filter_map(id => {
    interview = shown.interview(db, user, id)
    Exposure {
      interview_id: id,
      title: interview.details.title,
      place_id: try only_place(interview),
    }
  })
}

fn only_place(interview: ShownInterview) -> Text? {
  var holders = interview.copies.filter(it => it.sound != :faulty).map(it => it.drive)
  if interview.wiped is none { holders.push(interview.card) }
  place_ids = holders.filter_map(device => device.place?.id)
  first = try place_ids.first()
  if place_ids.all(id => id == first) { first } else { none }
}

pub data Consequence { key interview_id: Text, title: Text, risk: Risk }

// Returns the interviews whose risk would change if a card or a drive were somewhere else. It tries
// that on a copy of the register, so the forecast comes from the same code as the real answer.
export query forecast(
  user: User,
  db: State,
  id: Text,
  whereabouts: Whereabouts,
) -> List<Consequence> {
  var imagined = copy db

  // allow(lost-edit): a forecast isn't meant to be saved.
  imagined.devices.put(id, Device { ..db.device(user, id), whereabouts })

  var consequences = List<Consequence>()
  for interview_id in db.interviews_on_card(user, id) + db.interviews_on_drive(user, id) {
    after = shown.interview(imagined, user, interview_id)
    if after.risk != shown.interview(db, user, interview_id).risk {
      consequences.push(Consequence { interview_id, title: after.details.title, risk: after.risk })
    }
  }

  consequences
}
