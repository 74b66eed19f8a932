// The marks on drives and places, which steer the plan. They aren't part of a ShownDevice or a
// ShownPlace, or a colleague's new mark would refuse a move or a check as being out of date.
import server/backend { Tx, User }
import ./records { Device, Place }
import ./state { State }

pub table Mark | words: Str {
  full         | "full"
  staying_put  | "staying put"
  temporary    | "temporary"
}

// `id` is that of a drive or a place.
pub data Marked { id: Text, mark: Mark }

export query list(user: User, db: State) -> List<Marked> {
  var marked = List<Marked>()
  for id in db.device_ids(user, :drive) {
    drive = db.device(user, id)
    if drive.is_full { marked.push(Marked { id, mark: :full }) }
    if drive.is_staying_put { marked.push(Marked { id, mark: :staying_put }) }
  }

  for (id, place) in db.all_places(user) {
    if place.is_temporary { marked.push(Marked { id, mark: :temporary }) }
  }

  marked
}

export mutation set(user: User, edit db: State, edit tx: Tx, id: Text, mark: Mark, is_on: Bool) {
  // A mark can't change what's safe.
  claim identical(db.copies, old db.copies)
  claim every other: Text {
    db.devices.row(other)?.whereabouts == (old db).devices.row(other)?.whereabouts
  }

  news = if is_on { "as {mark.words}" } else { "as no longer {mark.words}" }
  if mark is :temporary {
    place = db.place(user, id)
    if place.is_temporary == is_on { return }
    db.places.put(id, Place { ..place, is_temporary: is_on })
    db.log(edit tx, "marked the place {place.name} {news}")
  } else {
    saved = db.device_of_kind(user, id, :drive)
    drive = if mark is :full {
      Device { ..saved, is_full: is_on }
    } else {
      Device { ..saved, is_staying_put: is_on }
    }

    if drive == saved { return }
    db.devices.put(id, drive)
    db.log(edit tx, "marked {drive.details.label} {news}", [id])
  }
}
