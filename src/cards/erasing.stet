// Whether the producer may erase a card that she has just marked wiped. Once the page has stopped
// telling her to, bad news is left to the card's `still_needed`, which everyone sees.
part of cards

// A wipe that's sent again is given its first answer, which may be hours old. So the page asks this
// too, before it tells her to erase the card.
export query check_erasable(user: User, db: State, wiped: Contents) {
  claim succeeds == wiped.may_be_erased(db, user)

  // Nothing that the real card may still hold is at risk.
  claim if succeeds {
    every id: Text {
      if db.is_on_card(id, wiped.card_id) or db.is_in_last_wipe(id, wiped.card_id) {
        db.is_safely_copied(id)
      }
    }
  }

  if db.interviews_on_card(user, wiped.card_id).first() is some(id) {
    fail calls.invalid(
      "Don't erase {wiped.label}. “{db.title_of(user, id)}” has been noted on it since it was marked wiped."
    )
  }

  ids = db.interviews_last_wiped(user, wiped.card_id)
  if db.devices.get(wiped.card_id)?.details.label != wiped.label
      or wiped.recordings.map(it => it.id) != ids {
    fail calls.invalid(
      "Don't erase {wiped.label}. It was marked wiped, but has been used or changed since."
    )
  }

  if not ids.all(id => db.is_safe(id)) {
    fail calls.invalid(why_not_safe(db, user, wiped.card_id, ids))
  }
}

// The page follows this for as long as it's telling her to erase the card. It's only sent a query's
// new results, and not its refusals, so this gives `check_erasable`'s refusal as a result.
export query warning_against_erasing(user: User, db: State, wiped: Contents) -> Text? {
  claim succeeds and (result is none) == wiped.may_be_erased(db, user)

  check_erasable(user, db, wiped) catch calls.CallError(refusal) { return refusal.message }
  none
}

// ## What the claims mean

spec fn Contents.may_be_erased(self, db: State, user: User) -> Bool {
  db.devices.row(@card_id) is some(card)
    and card.details.label == @label
    and (every id: Text { not db.is_on_card(id, @card_id) })
    and @recordings.map(it => it.id) == db.interviews_last_wiped(user, @card_id)
    and every it in @recordings { db.is_safely_copied(it.id) }
}
