// The plan for the saved register, by id, and before its copies and listens are put into jobs.
import extra/text_order
import server/backend { User }
import ./carries { Chosen }
import ./records
import ./remedies { Remedy }
import ./shown
import ./state { State }
import ./stock { Card, Carry, Drive, Holding, Place, Stock, Work }

// An interview that's at risk now. `holding` is as the carries would leave it, and `saved` is the
// work that they'd save it.
pub data Case { holding: Holding, saved: Work, remedy: Remedy }

// `drives` are where the carries would leave them.
pub data Outline { carries: List<Chosen>, drives: List<Drive>, cases: List<Case> }

pub fn Outline.new(db: State, user: User) -> Outline {
  claim if db.is_consistent() { succeeds }

  // It uses nothing that's lost, wiped or faulty, and goes against no mark.
  claim if succeeds {
    every it in result.carries { may_carry(db, it.carry) }
  }

  claim if succeeds {
    every case in result.cases { case.uses_only_what_it_may(db) }
  }

  // No interview that's at risk is left out.
  claim if succeeds {
    every id: Text {
      if db.is_noted(id) and not db.is_safely_copied(id) {
        any case in result.cases { case.holding.interview_id == id }
      }
    }
  }

  // It gives up on no interview that could be made safe with the drives where they are now.
  claim if succeeds {
    every case in result.cases {
      if db.could_be_made_safe(case.holding.interview_id) { case.remedy.obstacle is none }
    }
  }

  // Nobody is given work on an interview that's written off.
  claim if succeeds {
    every case in result.cases {
      if db.is_written_off(case.holding.interview_id) {
        case.remedy.copies.is_empty() and case.remedy.listens.is_empty()
      }
    }
  }

  var stock = Stock {
    drives: drives_by_name(db, user),
    places: places_by_name(db, user),
    holdings: db.interview_ids(user).map(id => holding_of(db, user, id)),
  }

  work_now = stock.holdings.map(it => it.work())
  chosen = carries.choose(edit stock)
  prove every holding in stock.holdings { holds_only_usable(db, holding) }
  prove every drive in stock.drives { drive_in_use(db, drive.id)?.is_full == drive.is_full }

  var cases = List<Case>()
  for i, holding in stock.holdings {
    invariant every case in cases { case.uses_only_what_it_may(db) }
    invariant every j in 0..i {
      if work_now[j].total() != 0 {
        any case in cases { case.holding.interview_id == stock.holdings[j].interview_id }
      }
    }

    if work_now[i].total() == 0 { continue }
    saved = work_now[i].minus(holding.work())
    cases.push(Case { holding, saved, remedy: remedies.remedy(holding, stock.drives) })
  }

  Outline { carries: chosen, drives: stock.drives, cases }
}

fn drives_by_name(db: State, user: User) -> List<Drive> {
  claim if db.is_consistent() { succeeds }
  claim if succeeds {
    every drive in result {
      db.devices.row(drive.id) is some(saved)
        and saved.kind is :drive
        and saved.whereabouts == :kept(drive.place_id)
        and saved.is_full == drive.is_full
        and saved.is_staying_put == drive.is_staying_put
    }
  }

  claim if succeeds {
    every id: Text {
      if db.place_of_room(id) is some(place_id) {
        any drive in result { drive.place_id == place_id and not drive.is_full }
      }
    }
  }

  shown.devices(db, user, :drive).filter_map(drive => {
    saved = db.device(user, drive.id)
    Drive {
      id: drive.id,
      place_id: try drive.place?.id,
      is_full: saved.is_full,
      is_staying_put: saved.is_staying_put,
    }
  })
}

fn places_by_name(db: State, user: User) -> List<Place> {
  claim every place in result { db.places.row(place.id)?.is_temporary == place.is_temporary }

  listed = db.all_places(user).sorted_by(((_, place)) => text_order.sort_key(place.name))
  listed.map(((id, place)) => Place { id, is_temporary: place.is_temporary })
}

fn holding_of(db: State, user: User, id: Text) -> Holding {
  claim if db.is_consistent() and db.is_noted(id) { succeeds }
  claim if succeeds { result.interview_id == id and holds_only_usable(db, result) }
  claim if succeeds {
    (stock.work_left(result.copies) == 0) == db.is_safely_copied(id)
  }

  claim if succeeds {
    every drive_id: Text {
      if db.place_of_usable_copy(id, drive_id) is some(place_id) {
        any held in result.copies { held.place_id == place_id }
      }
    }
  }

  Holding { interview_id: id, card: card_holding(db, user, id), copies: db.usable_copies(id) }
}

fn card_holding(db: State, user: User, id: Text) -> Card? {
  noted = db.interview(user, id)
  if db.wipe_of(user, noted.round) is not none { return none }
  :kept(place_id) = db.device(user, noted.card_id()).whereabouts else return none
  Card { id: noted.card_id(), place_id }
}

// ## What the claims mean

spec fn drive_in_use(db: State, id: Text) -> records.Device? {
  saved = try db.devices.row(id)
  if saved.kind is :drive and saved.whereabouts != :lost { saved } else { none }
}

spec fn may_carry(db: State, carry: Carry) -> Bool {
  drive_in_use(db, carry.drive_id)?.is_staying_put == false
    and db.places.row(carry.place_id)?.is_temporary == false
}

// This says nothing of where the copies are, so a carry leaves it true.
spec fn holds_only_usable(db: State, holding: Holding) -> Bool {
  id = holding.interview_id
  (holding.card is not none) == db.has_original(id)
    and (if holding.card is some(card) { db.was_noted_on(id, card.id) })
    and every held in holding.copies {
      if held.is_checked {
        db.place_of_checked_copy(id, held.drive_id) is not none
      } else {
        db.place_of_unheard_copy(id, held.drive_id) is not none
      }
    }
}

spec fn Case.uses_only_what_it_may(self, db: State) -> Bool {
  id = @holding.interview_id
  copies_are_allowed = every new in @remedy.copies {
    drive_in_use(db, new.drive.id)?.is_full == false
      and if db.has_original(id) {
        db.was_noted_on(id, new.source_id)
      } else {
        db.place_of_usable_copy(id, new.source_id) is not none
      }
  }

  copies_are_allowed
    and every drive_id in @remedy.listens { db.place_of_unheard_copy(id, drive_id) is not none }
}
