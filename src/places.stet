// The places where cards and drives are kept. People choose from this list, and don't type a place
// each time, so that a second spelling can't make one place look like two.
import calls { Edit, Seen }
import server/backend { Tx, User }
import ./records { Label, Place, label_key }
import ./shown { ShownPlace }
import ./state { State }

export query list(user: User, db: State) -> List<ShownPlace> {
  listed = db.all_places(user).map(((id, place)) => ShownPlace { id, name: place.name })
  listed.sorted_by(place => label_key(place.name))
}

export mutation add(_user: User, edit db: State, edit tx: Tx, name: Label) -> Text {
  id = tx.new_id()
  check_name_is_free(db, id, name)
  db.places.insert(id, Place { name })
  db.log(edit tx, "listed the place {name}")
  id
}

export mutation rename(
  user: User,
  edit db: State,
  edit tx: Tx,
  id: Text,
  change: Edit<Label>,
) -> Label {
  saved = db.place(user, id)
  name = change.over(saved.name)
  if name != saved.name { check_name_is_free(db, id, name) }
  db.places.put(id, Place { ..saved, name })
  if name != saved.name { db.log(edit tx, "renamed the place {saved.name} to {name}") }
  name
}

export mutation remove(user: User, edit db: State, edit tx: Tx, seen: Seen<ShownPlace>) {
  id = seen.value.id
  name = db.place(user, id).name
  seen.check_unchanged(ShownPlace { id, name })
  if db.devices.count_by(it => it.place, id) > 0 {
    fail calls.invalid("A card or a drive is still kept at {name}. Move it first.")
  }

  db.places.remove(id)
  db.log(edit tx, "removed the place {name}")
}

fn check_name_is_free(db: State, id: Str, name: Str) {
  records.check_is_readable(name)
  for (other_id, other) in db.places.all_with_key(it => it.name, label_key(name)).to_list() {
    if other_id != id {
      fail calls.invalid("{other.name} is already listed.", field: "name")
    }
  }
}
