// The plan for the saved register, by id, and before its copies and listens are put into jobs.
import extra/text_order
import server/backend { User }
import ./carries { Chosen }
import ./remedies { Remedy }
import ./shown
import ./state { State }
import ./stock { Card, Drive, Holding, Place, Stock, Work }

// An interview that's at risk now. `holding` is as the carries would leave it, and `saved` is the
// work that they'd save it.
pub data Case { holding: Holding, saved: Work, remedy: Remedy }

// `drives` are where the carries would leave them.
pub data Outline { carries: List<Chosen>, drives: List<Drive>, cases: List<Case> }

pub fn Outline.new(db: State, user: User) -> Outline {
  var stock = Stock {
    drives: drives_by_name(db, user),
    places: places_by_name(db, user),
    holdings: db.interview_ids(user).map(id => holding_of(db, user, id)),
  }

  work_now = stock.holdings.map(it => it.work())
  chosen = carries.choose(edit stock)
  var cases = List<Case>()
  for i, holding in stock.holdings {
    if work_now[i].total() == 0 { continue }
    saved = work_now[i].minus(holding.work())
    cases.push(Case { holding, saved, remedy: remedies.remedy(holding, stock.drives) })
  }

  Outline { carries: chosen, drives: stock.drives, cases }
}

fn drives_by_name(db: State, user: User) -> List<Drive> {
  shown.devices(db, user, :drive).filter_map(drive => {
    saved = db.device(user, drive.id)
    Drive {
      id: drive.id,
      place_id: try drive.place?.id,
      is_full: saved.is_full,
      is_staying_put: saved.is_staying_put,
    }
  })
}

fn places_by_name(db: State, user: User) -> List<Place> {
  listed = db.all_places(user).sorted_by(((_, place)) => text_order.sort_key(place.name))
  listed.map(((id, place)) => Place { id, is_temporary: place.is_temporary })
}

fn holding_of(db: State, user: User, id: Text) -> Holding {
  Holding { interview_id: id, card: card_holding(db, user, id), copies: db.usable_copies(id) }
}

fn card_holding(db: State, user: User, id: Text) -> Card? {
  noted = db.interview(user, id)
  if db.wipe_of(user, noted.round) is not none { return none }
  :kept(place_id) = db.device(user, noted.card_id()).whereabouts else return none
  Card { id: noted.card_id(), place_id }
}
