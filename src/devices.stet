// Listing cards and drives, and saying where they are.
import calls { Edit, Seen }
import server/backend { Tx, User }
import ./names
import ./records { Device, DeviceDetails, Kind, Stamp, Whereabouts }
import ./shown { ShownDevice }
import ./state { State }

export query list(user: User, db: State, kind: Kind) -> List<ShownDevice> {
  shown.devices(db, user, kind)
}

export mutation add(
  user: User,
  edit db: State,
  edit tx: Tx,
  kind: Kind,
  details: DeviceDetails,
  place_id: Text,
) -> Text {
  id = tx.new_id()
  names.check_may_give(db, :device(kind), id, details.label)
  place = db.place(user, place_id)
  db.devices.insert(id, Device { kind, details, whereabouts: :kept(place_id), placed: Stamp(tx) })
  db.log(edit tx, "listed the {kind.name} {details.label}, kept at {place.name}", [id])
  id
}

export mutation update(
  user: User,
  edit db: State,
  edit tx: Tx,
  id: Text,
  change: Edit<DeviceDetails>,
) -> DeviceDetails {
  saved = db.device(user, id)
  details = change.over(saved.details)
  names.check_may_give(db, :device(saved.kind), id, details.label)
  db.devices.put(id, Device { ..saved, details })
  if details.label != saved.details.label {
    db.log(edit tx, "relabeled {saved.details.label} as {details.label}", [id])
  } else if details != saved.details {
    db.log(edit tx, "changed the note on {details.label}", [id])
  }

  details
}

// This is also how a lost one is marked found.
export mutation move(
  user: User,
  edit db: State,
  edit tx: Tx,
  seen: Seen<ShownDevice>,
  place_id: Text,
) {
  claim if succeeds {
    db.devices.row(seen.value.id)?.whereabouts == :kept(place_id)
  }

  claim db.devices.differs_only_at(old db.devices, seen.value.id)

  id = seen.value.id
  seen.check_unchanged(shown.device(db, user, id))
  set_whereabouts(edit db, edit tx, user, id, :kept(place_id))
  db.end_write_offs_of_found(edit tx)
}

// Bad news is taken even from a screen that's out of date, since it can't make anything look safe.
export mutation mark_lost(user: User, edit db: State, edit tx: Tx, id: Text) {
  claim if (old db).is_consistent() { succeeds == ((old db).devices.row(id) is not none) }
  claim if succeeds { db.devices.row(id)?.whereabouts == :lost }
  claim db.devices.differs_only_at(old db.devices, id)

  set_whereabouts(edit db, edit tx, user, id, :lost)
}

// For one that was listed by mistake.
export mutation remove(user: User, edit db: State, edit tx: Tx, seen: Seen<ShownDevice>) {
  id = seen.value.id
  seen.check_unchanged(shown.device(db, user, id))
  if db.has_held_interviews(user, id) {
    fail calls.invalid("Interviews have been noted on this card. If it's gone, mark it lost.")
  }

  if db.copies.count_by(it => it.drive, id) > 0 {
    fail calls.invalid("This drive has copies on it. If it's gone, mark it lost.")
  }

  db.log(edit tx, "removed {db.label_of(user, id)} from the register")
  db.devices.remove(id)
}

fn set_whereabouts(edit db: State, edit tx: Tx, user: User, id: Str, whereabouts: Whereabouts) {
  saved = db.device(user, id)
  if saved.whereabouts == whereabouts { return }

  label = saved.details.label
  news = match (saved.whereabouts, whereabouts) {
    (:kept(from), :kept(to)) =>
      "moved {label} from {db.place(user, from).name} to {db.place(user, to).name}"
    (:kept(from), :lost) => "marked {label} lost. It was last at {db.place(user, from).name}"
    (:lost, :kept(to)) => "found {label}, which is now at {db.place(user, to).name}"
    (:lost, :lost) => never
  }

  db.devices.put(id, Device { ..saved, whereabouts, placed: Stamp(tx) })
  db.log(edit tx, news, [id])
}
