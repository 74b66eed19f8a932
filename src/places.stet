// The places where cards and drives are kept. People choose from this list, and don't type a place
// each time, so that a second spelling can't make one place look like two.
import calls
import server/backend { Tx, User }
import ./records { Label, Place, label_key }
import ./shown { ShownPlace }
import ./state { State }

export query list(user: User, db: State) -> List<ShownPlace> {
  listed = db.all_places(user).map(((id, place)) => ShownPlace { id, name: place.name })
  listed.sorted_by(place => label_key(place.name))
}

export mutation add(_user: User, edit db: State, edit tx: Tx, name: Label) -> Text {
  id = tx.new_id()
  check_name_is_free(db, id, name)
  db.places.insert(id, Place { name })
  id
}

fn check_name_is_free(db: State, id: Str, name: Str) {
  if db.places.find(it => it.name, label_key(name)) is some((other_id, other)) and other_id != id {
    fail calls.invalid("{other.name} is already listed.", field: "name")
  }
}
