// What's on the drives.
import server/backend { User }
import ./shown { ShownDevice }
import ./state { State }

pub data Drive { device: ShownDevice }

export query one(user: User, db: State, id: Text) -> Drive {
  _ = db.device_of_kind(user, id, :drive)
  Drive { device: shown.device(db, user, id) }
}
