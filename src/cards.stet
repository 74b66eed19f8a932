// Which cards can be reused. The two parts mark one wiped, and say whether it may then be erased.
// The page calls their exports as `Server.cards` too.
part cards/erasing
part cards/wiping

import calls { Seen }
import server/backend { Tx, User }
import ./records { Stamp }
import ./roles { Role }
import ./shown { ShownDevice, ShownInterview, Signature }
import ./state { State }

pub type CardStatus = safe | not_safe | empty | lost

pub data Recording { key id: Text, title: Text }

// An empty card may not have been erased yet. `still_needed` is what it may then hold that's at
// risk.
pub data Card {
  device: ShownDevice,
  status: CardStatus,
  interviews: List<ShownInterview>,
  contents: Contents,
  last_wipe: Signature?,
  still_needed: List<Recording>,
}

export query list(user: User, db: State) -> List<Card> {
  claim if db.is_consistent() { succeeds }
  claim if succeeds { result.size == db.ids_of_kind(:card).size }
  claim if succeeds {
    every card in result { card.is_true_to(db, user) }
  }

  claim if succeeds {
    every id: Text {
      if db.devices.row(id)?.kind == :card {
        any card in result { card.device.id == id }
      }
    }
  }

  shown.devices(db, user, :card).map(card => describe(db, user, card.id))
}

export query one(user: User, db: State, id: Text) -> Card {
  claim if db.is_consistent() { succeeds == (db.devices.row(id)?.kind == :card) }
  claim if succeeds { result.device.id == id and result.is_true_to(db, user) }

  describe(db, user, id)
}

fn describe(db: State, user: User, id: Text) -> Card {
  claim if db.is_consistent() { succeeds == (db.devices.row(id)?.kind == :card) }
  claim if succeeds { result.device.id == id and result.is_true_to(db, user) }

  status = status_of(db, user, id)
  Card {
    status,
    device: shown.device(db, user, id),
    interviews: interviews_on(db, user, id),
    contents: contents_of(db, user, id),
    last_wipe: db.last_wipe(user, id).map(stamp => shown.signature(db, stamp)),
    still_needed: if status is :empty { at_risk_from_last_wipe(db, user, id) } else { [] },
  }
}

fn interviews_on(db: State, user: User, card_id: Text) -> List<ShownInterview> {
  claim if db.is_consistent() { succeeds }

  db.interviews_on_card(user, card_id).map(id => shown.interview(db, user, id))
}

fn at_risk_from_last_wipe(db: State, user: User, card_id: Text) -> List<Recording> {
  claim succeeds

  ids = db.interviews_last_wiped(user, card_id).filter(id => not db.is_safe(id))
  ids.map(id => Recording { id, title: db.title_of(user, id) })
}

fn status_of(db: State, user: User, card_id: Text) -> CardStatus {
  claim succeeds == (db.devices.row(card_id)?.kind == :card)
  claim if succeeds { result == right_status(db, card_id) }

  if db.device_of_kind(user, card_id, :card).whereabouts is :lost { return :lost }
  ids = db.interviews_on_card(user, card_id)
  if ids.is_empty() { return :empty }
  if ids.all(id => db.is_safe(id)) { :safe } else { :not_safe }
}

// ## What the claims mean

spec fn right_status(db: State, card_id: Text) -> CardStatus {
  if db.devices.row(card_id)?.whereabouts == :lost { return :lost }

  is_empty = every id: Text { not db.is_on_card(id, card_id) }
  is_safe = every id: Text {
    if db.is_on_card(id, card_id) { db.is_safely_copied(id) }
  }

  if is_empty { :empty } else if is_safe { :safe } else { :not_safe }
}

spec fn Card.is_true_to(self, db: State, user: User) -> Bool {
  shows_no_others = every row in @interviews {
    db.is_on_card(row.id, @device.id) and row.is_true_to(db)
  }

  shows_them_all = every id: Text {
    if db.is_on_card(id, @device.id) {
      any row in @interviews { row.id == id }
    }
  }

  is_what_a_wipe_expects = @contents.card_id == @device.id and @contents.is_true_to(db, user)

  @device.kind is :card
    and @device.is_true_to(db)
    and @status == right_status(db, @device.id)
    and shows_no_others
    and shows_them_all
    and is_what_a_wipe_expects
    and @warns_truly(db)
}

spec fn Card.warns_truly(self, db: State) -> Bool {
  warns_of_no_others = every row in @still_needed {
    @status is :empty
      and db.is_in_last_wipe(row.id, @device.id)
      and not db.is_safely_copied(row.id)
      and db.has_title(row.id, row.title)
  }

  warns_of_them_all = every id: Text {
    if @status is :empty and db.is_in_last_wipe(id, @device.id) and not db.is_safely_copied(id) {
      any row in @still_needed { row.id == id }
    }
  }

  warns_of_no_others and warns_of_them_all
}
