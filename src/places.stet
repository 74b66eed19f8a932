// The places where cards and drives are kept. People choose from this list, and don't type a place
// each time, so that a second spelling can't make one place look like two.
import calls { Edit, Seen }
import server/backend { Tx, User }
import ./names
import ./records { Label, Place }
import ./shown { ShownPlace }
import ./spelling { name_key }
import ./state { State }

export query list(user: User, db: State) -> List<ShownPlace> {
  listed = db.all_places(user).map(((id, place)) => ShownPlace { id, name: place.name })
  listed.sorted_by(place => name_key(place.name))
}

export mutation add(_user: User, edit db: State, edit tx: Tx, name: Label) -> Text {
  id = tx.new_id()
  names.check_may_give(db, :place, id, name)
  db.places.insert(id, Place { name })
  db.log(edit tx, "listed the place {name}")
  id
}

export mutation rename(
  user: User,
  edit db: State,
  edit tx: Tx,
  id: Text,
  change: Edit<Label>,
) -> Label {
  saved = db.place(user, id)
  name = change.over(saved.name)
  names.check_may_give(db, :place, id, name)
  db.places.put(id, Place { ..saved, name })
  if name != saved.name { db.log(edit tx, "renamed the place {saved.name} to {name}") }
  name
}

export mutation remove(user: User, edit db: State, edit tx: Tx, seen: Seen<ShownPlace>) {
  id = seen.value.id
  name = db.place(user, id).name
  seen.check_unchanged(ShownPlace { id, name })
  if db.devices.count_by(it => it.place, id) > 0 {
    fail calls.invalid("A card or a drive is still kept at {name}. Move it first.")
  }

  db.places.remove(id)
  db.log(edit tx, "removed the place {name}")
}
