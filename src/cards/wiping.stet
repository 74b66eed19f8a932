// Marking a card wiped.
part of cards

// What the producer means to erase when she marks a card wiped. She knows the real card by its
// label, and its recordings by their titles.
pub data Contents { card_id: Text, label: Text, recordings: List<Recording> }

// The test is repeated here, in the transaction that saves the wipe.
export mutation wipe(user: User, edit db: State, edit tx: Tx, seen: Seen<Contents>) {
  // It's accepted whenever it should be, and not just refused whenever it shouldn't.
  claim succeeds
    == ((old tx).role >= Role.producer.rank()
      and (old db).devices.row(seen.value.card_id)?.kind == :card
      and right_status(old db, seen.value.card_id) is :safe
      and seen.value.is_true_to(old db, user))

  // It covers the interviews that she was shown, and no others.
  claim if succeeds {
    every id: Text {
      db.is_wiped(id) == ((old db).is_wiped(id) or seen.value.recordings.map(it => it.id).has(id))
    }
  }

  state.check_is_producer(tx, "mark a card wiped")
  card_id = seen.value.card_id
  interview_ids = db.interviews_on_card(user, card_id)
  match status_of(db, user, card_id) {
    :safe => {}
    :not_safe => fail calls.invalid(why_not_safe(db, user, card_id, interview_ids))
    :empty =>
      fail calls.invalid("Nothing is noted on that card. It may have been marked wiped already.")
    :lost => fail calls.invalid("That card is marked lost. If you have it, mark it found first.")
  }

  seen.check_unchanged(
    contents_of(db, user, card_id),
    message: "What's on this card has changed. Cancel, and look at it again before you erase it.",
  )
  db.add_wipe(card_id, Stamp(tx))
  db.log(edit tx, "marked {db.label_of(user, card_id)} wiped", interview_ids + [card_id])
}

fn contents_of(db: State, user: User, card_id: Text) -> Contents {
  claim succeeds == (db.devices.row(card_id) is not none)
  claim if succeeds { result.card_id == card_id and result.is_true_to(db, user) }

  ids = db.interviews_on_card(user, card_id)
  Contents {
    card_id,
    label: db.label_of(user, card_id),
    recordings: ids.map(id => Recording { id, title: db.title_of(user, id) }),
  }
}

fn why_not_safe(db: State, user: User, card_id: Text, ids: [Text]) -> Text {
  label = db.label_of(user, card_id)
  at_risk = ids.filter(id => not db.is_safe(id))
  titles = at_risk.map(id => "“{db.title_of(user, id)}”").join(", ")
  "Don't erase {label}. There aren't checked copies in two places of {titles}."
}

// ## What the claims mean

spec fn Contents.is_true_to(self, db: State, user: User) -> Bool {
  db.devices.row(@card_id) is some(card)
    and card.details.label == @label
    and @recordings.map(it => it.id) == db.interviews_on_card(user, @card_id)
    and every it in @recordings { db.has_title(it.id, it.title) }
}
