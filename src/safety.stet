// Works out what an interview still needs before it's safe. This knows nothing of the store.

// A copy that counts, or would once it's checked. It isn't faulty, and its drive isn't lost.
pub data UsableCopy { drive_id: Text, place_id: Text, is_checked: Bool }

// Any new copy has to be listened to as well.
pub type Need = listen(UsableCopy) | copy_away_from(place_id: Text) | two_copies

// Returns the least work that would make an interview safe, which is none if it's safe already.
pub fn needs(copies: [UsableCopy]) -> List<Need> {
  claim result.is_empty() == is_checked_in_two_places(copies)
  claim would_be_enough(copies, result)

  // Nobody is sent to do needless work.
  claim every need in result { is_worth_doing(copies, need) }
  claim if copies.any(it => it.is_checked) { result.size <= 1 }

  first = best(copies) else return [:two_copies]
  var work = List<Need>()
  if not first.is_checked { work.push(:listen(first)) }

  match best(copies.filter(it => it.place_id != first.place_id)) {
    some(second) => if not second.is_checked { work.push(:listen(second)) }
    none => work.push(:copy_away_from(first.place_id))
  }

  work
}

fn best(copies: [UsableCopy]) -> UsableCopy? {
  copies.first_where(it => it.is_checked) else try copies.first()
}

// ## What the claims mean

spec fn is_checked_in_two_places(copies: [UsableCopy]) -> Bool {
  any a in copies {
    any b in copies { a.is_checked and b.is_checked and a.place_id != b.place_id }
  }
}

// Doing the work would leave checked copies in two places.
spec fn would_be_enough(copies: [UsableCopy], work: [Need]) -> Bool {
  match work {
    [] => is_checked_in_two_places(copies)
    [:two_copies] => true
    [need] => any held in copies { held.is_checked and is_away_from(need, held.place_id) }
    [:listen(first), need] => is_away_from(need, first.place_id)
    else => false
  }
}

spec fn is_away_from(need: Need, place_id: Str) -> Bool {
  match need {
    :listen(unheard) => unheard.place_id != place_id
    :copy_away_from(avoided) => avoided == place_id
    :two_copies => true
  }
}

spec fn is_worth_doing(copies: [UsableCopy], need: Need) -> Bool {
  match need {
    :listen(unheard) => copies.has(unheard) and not unheard.is_checked
    :copy_away_from(place_id) => copies.all(it => it.place_id == place_id)
    :two_copies => copies.is_empty()
  }
}
