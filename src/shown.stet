// The register's rows as the page is given them, with names in place of ids.
import server/backend { User }
import ./account
import ./records { Device, DeviceDetails, InterviewDetails, Kind, Label, Stamp }
import ./state { State }

pub data Signature { name: Text, at: Moment }

pub fn signature(db: State, stamp: Stamp) -> Signature {
  Signature { name: account.name_of(db, stamp.user_id), at: stamp.at }
}

pub data ShownPlace { key id: Text, name: Label }

// `place` is none if it's lost.
pub data ShownDevice {
  key id: Text,
  kind: Kind,
  details: DeviceDetails,
  place: ShownPlace?,
  placed: Signature,
}

pub fn device(db: State, user: User, id: Str) -> ShownDevice {
  Device { kind, details, whereabouts, placed } = db.device(user, id)
  place: ShownPlace? = match whereabouts {
    :kept(place_id) => ShownPlace { id: place_id, name: db.place(user, place_id).name }
    :lost => none
  }

  ShownDevice { id, kind, details, place, placed: signature(db, placed) }
}

pub data ShownInterview {
  key id: Text,
  details: InterviewDetails,
  noted: Signature,
  card: ShownDevice,
}

pub fn interview(db: State, user: User, id: Str) -> ShownInterview {
  saved = db.interview(user, id)
  ShownInterview {
    id,
    details: saved.details,
    noted: signature(db, saved.noted),
    card: device(db, user, saved.card_id),
  }
}
