// Which cards can be reused, and marking one wiped.
import calls { Seen }
import server/backend { Tx, User }
import ./records { Stamp }
import ./roles { Role }
import ./shown { ShownDevice, ShownInterview, Signature }
import ./state { State }

pub type CardStatus = safe | not_safe | empty | lost

// What the producer means to erase when she marks a card wiped. She knows the real card by its
// label, and its recordings by their titles.
pub data Contents { card_id: Text, label: Text, recordings: List<Recording> }
pub data Recording { key id: Text, title: Text }

// An empty card may not have been erased yet. `still_needed` is what it may then hold that's at
// risk.
pub data Card {
  device: ShownDevice,
  status: CardStatus,
  interviews: List<ShownInterview>,
  contents: Contents,
  last_wipe: Signature?,
  still_needed: List<Recording>,
}

export query list(user: User, db: State) -> List<Card> {
  claim if db.is_consistent() { succeeds }
  claim if succeeds { result.size == db.ids_of_kind(:card).size }
  claim if succeeds {
    every card in result { card.is_true_to(db, user) }
  }

  claim if succeeds {
    every id: Text {
      if db.devices.row(id)?.kind == :card {
        any card in result { card.device.id == id }
      }
    }
  }

  shown.devices(db, user, :card).map(card => describe(db, user, card.id))
}

export query one(user: User, db: State, id: Text) -> Card {
  claim if db.is_consistent() { succeeds == (db.devices.row(id)?.kind == :card) }
  claim if succeeds { result.device.id == id and result.is_true_to(db, user) }

  describe(db, user, id)
}

// The test is repeated here, in the transaction that saves the wipe.
export mutation wipe(user: User, edit db: State, edit tx: Tx, seen: Seen<Contents>) {
  // It's accepted whenever it should be, and not just refused whenever it shouldn't.
  claim succeeds
    == ((old tx).role >= Role.producer.rank()
      and (old db).devices.row(seen.value.card_id)?.kind == :card
      and right_status(old db, seen.value.card_id) is :safe
      and seen.value.is_true_to(old db, user))

  // It covers the interviews that she was shown, and no others.
  claim if succeeds {
    every id: Text {
      db.is_wiped(id) == ((old db).is_wiped(id) or seen.value.recordings.map(it => it.id).has(id))
    }
  }

  state.check_is_producer(tx, "mark a card wiped")
  card_id = seen.value.card_id
  interview_ids = db.interviews_on_card(user, card_id)
  match status_of(db, user, card_id) {
    :safe => {}
    :not_safe => fail calls.invalid(why_not_safe(db, user, card_id, interview_ids))
    :empty =>
      fail calls.invalid("Nothing is noted on that card. It may have been marked wiped already.")
    :lost => fail calls.invalid("That card is marked lost. If you have it, mark it found first.")
  }

  seen.check_unchanged(
    contents_of(db, user, card_id),
    message: "What's on this card has changed. Cancel, and look at it again before you erase it.",
  )
  db.add_wipe(card_id, Stamp(tx))
  db.log(edit tx, "marked {db.label_of(user, card_id)} wiped", interview_ids + [card_id])
}

// A wipe that's sent again is given its first answer, which may be hours old. So the page asks this
// too, before it tells her to erase the card.
export query check_erasable(user: User, db: State, wiped: Contents) {
  claim succeeds == wiped.may_be_erased(db, user)

  // Nothing that the real card may still hold is at risk.
  claim if succeeds {
    every id: Text {
      if db.is_on_card(id, wiped.card_id) or db.is_in_last_wipe(id, wiped.card_id) {
        db.is_safely_copied(id)
      }
    }
  }

  if db.interviews_on_card(user, wiped.card_id).first() is some(id) {
    fail calls.invalid(
      "Don't erase {wiped.label}. “{db.title_of(user, id)}” has been noted on it since it was marked wiped."
    )
  }

  ids = db.interviews_last_wiped(user, wiped.card_id)
  if db.devices.get(wiped.card_id)?.details.label != wiped.label
      or wiped.recordings.map(it => it.id) != ids {
    fail calls.invalid(
      "Don't erase {wiped.label}. It was marked wiped, but has been used or changed since."
    )
  }

  if not ids.all(id => db.is_safe(id)) {
    fail calls.invalid(why_not_safe(db, user, wiped.card_id, ids))
  }
}

// The page follows this for as long as it's telling her to erase the card. It's only sent a query's
// new results, and not its refusals.
export query warning_against_erasing(user: User, db: State, wiped: Contents) -> Text? {
  claim succeeds and (result is none) == wiped.may_be_erased(db, user)

  check_erasable(user, db, wiped) catch calls.CallError(refusal) { return refusal.message }
  none
}

fn describe(db: State, user: User, id: Text) -> Card {
  claim if db.is_consistent() { succeeds == (db.devices.row(id)?.kind == :card) }
  claim if succeeds { result.device.id == id and result.is_true_to(db, user) }

  status = status_of(db, user, id)
  Card {
    status,
    device: shown.device(db, user, id),
    interviews: interviews_on(db, user, id),
    contents: contents_of(db, user, id),
    last_wipe: db.last_wipe(user, id).map(stamp => shown.signature(db, stamp)),
    still_needed: if status is :empty { at_risk_from_last_wipe(db, user, id) } else { [] },
  }
}

fn interviews_on(db: State, user: User, card_id: Text) -> List<ShownInterview> {
  claim if db.is_consistent() { succeeds }

  db.interviews_on_card(user, card_id).map(id => shown.interview(db, user, id))
}

fn at_risk_from_last_wipe(db: State, user: User, card_id: Text) -> List<Recording> {
  claim succeeds

  ids = db.interviews_last_wiped(user, card_id).filter(id => not db.is_safe(id))
  ids.map(id => Recording { id, title: db.title_of(user, id) })
}

fn contents_of(db: State, user: User, card_id: Text) -> Contents {
  claim succeeds == (db.devices.row(card_id) is not none)
  claim if succeeds { result.card_id == card_id and result.is_true_to(db, user) }

  ids = db.interviews_on_card(user, card_id)
  Contents {
    card_id,
    label: db.label_of(user, card_id),
    recordings: ids.map(id => Recording { id, title: db.title_of(user, id) }),
  }
}

fn status_of(db: State, user: User, card_id: Text) -> CardStatus {
  claim succeeds == (db.devices.row(card_id)?.kind == :card)
  claim if succeeds { result == right_status(db, card_id) }
  claim if succeeds and result is :safe | :not_safe {
    (result is :safe) == every id: Text {
      if db.is_on_card(id, card_id) { db.is_safely_copied(id) }
    }
  }

  claim if succeeds and result is :empty {
    every id: Text { not db.is_on_card(id, card_id) }
  }

  if db.device_of_kind(user, card_id, :card).whereabouts is :lost { return :lost }
  ids = db.interviews_on_card(user, card_id)
  if ids.is_empty() { return :empty }
  if ids.all(id => db.is_safe(id)) { :safe } else { :not_safe }
}

fn why_not_safe(db: State, user: User, card_id: Text, ids: [Text]) -> Text {
  label = db.label_of(user, card_id)
  at_risk = ids.filter(id => not db.is_safe(id))
  titles = at_risk.map(id => "“{db.title_of(user, id)}”").join(", ")
  "Don't erase {label}. There aren't checked copies in two places of {titles}."
}

// ## What the claims mean

spec fn right_status(db: State, card_id: Text) -> CardStatus {
  if db.devices.row(card_id)?.whereabouts == :lost { return :lost }

  is_empty = every id: Text { not db.is_on_card(id, card_id) }
  is_safe = every id: Text {
    if db.is_on_card(id, card_id) { db.is_safely_copied(id) }
  }

  if is_empty { :empty } else if is_safe { :safe } else { :not_safe }
}

spec fn Contents.is_true_to(self, db: State, user: User) -> Bool {
  db.devices.row(@card_id) is some(card)
    and card.details.label == @label
    and @recordings.map(it => it.id) == db.interviews_on_card(user, @card_id)
    and every it in @recordings { db.has_title(it.id, it.title) }
}

spec fn Contents.may_be_erased(self, db: State, user: User) -> Bool {
  db.devices.row(@card_id) is some(card)
    and card.details.label == @label
    and (every id: Text { not db.is_on_card(id, @card_id) })
    and @recordings.map(it => it.id) == db.interviews_last_wiped(user, @card_id)
    and every it in @recordings { db.is_safely_copied(it.id) }
}

spec fn Card.is_true_to(self, db: State, user: User) -> Bool {
  shows_no_others = every row in @interviews {
    db.is_on_card(row.id, @device.id) and row.is_true_to(db)
  }

  shows_them_all = every id: Text {
    if db.is_on_card(id, @device.id) {
      any row in @interviews { row.id == id }
    }
  }

  is_what_a_wipe_expects = @contents.card_id == @device.id and @contents.is_true_to(db, user)

  @device.kind is :card
    and @device.is_true_to(db)
    and @status == right_status(db, @device.id)
    and shows_no_others
    and shows_them_all
    and is_what_a_wipe_expects
    and @warns_truly(db)
}

spec fn Card.warns_truly(self, db: State) -> Bool {
  warns_of_no_others = every row in @still_needed {
    @status is :empty
      and db.is_in_last_wipe(row.id, @device.id)
      and not db.is_safely_copied(row.id)
      and db.has_title(row.id, row.title)
  }

  warns_of_them_all = every id: Text {
    if @status is :empty and db.is_in_last_wipe(id, @device.id) and not db.is_safely_copied(id) {
      any row in @still_needed { row.id == id }
    }
  }

  warns_of_no_others and warns_of_them_all
}
