// Whether a person, a place, a card or a drive may be given a name.
import calls
import ./records { Kind }
import ./spelling { has_control_or_line_break, name_key }
import ./state { State }

// A name only has to differ from those of its own sort, so a card and a drive can share one.
pub type Sort = person | place | device(Kind)

// Call this before saving any name. `id` is whose it will be, and needn't be listed yet.
pub fn check_may_give(db: State, sort: Sort, id: Str, name: Str) {
  // An earlier release may have saved one that would now be refused, and that stays usable.
  if saved_name(db, sort, id) == name { return }

  if name_key(name).is_empty() { fail calls.invalid("Enter a name that can be seen.") }
  if has_control_or_line_break(name) {
    fail calls.invalid("That name has a line break or a hidden control character. Type it afresh.")
  }

  taken = clashing_name(db, sort, id, name) else return
  fail match sort {
    :person => calls.invalid("Someone else on the team goes by that name.")
    :place => calls.invalid("{taken} is already listed.", field: "name")
    :device(kind) => calls.invalid("There's already a {kind.name} called {taken}.", field: "label")
  }
}

fn saved_name(db: State, sort: Sort, id: Str) -> Text? {
  match sort {
    :person => db.names.get(id)
    :place => db.places.get(id)?.name
    :device(_) => db.devices.get(id)?.details.label
  }
}

// Returns the name, as it's spelled, of another of that sort that `name` would pass for.
pub fn clashing_name(db: State, sort: Sort, id: Str, name: Str) -> Text? {
  key = name_key(name)
  holder_ids = match sort {
    :person => db.names.all().to_list().filter(it => name_key(it.1) == key).map(it => it.0)
    :place => db.places.all_with_key(it => it.name, key).keys()
    :device(kind) => db.devices.all_with_key(it => it.label, (kind.name, key)).keys()
  }

  saved_name(db, sort, try holder_ids.first_where(holder_id => holder_id != id))
}
