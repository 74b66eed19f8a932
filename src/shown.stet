// The register's rows as the page is given them, with names in place of ids.
import server/backend { User }
import ./account
import ./records { Device, DeviceDetails, InterviewDetails, Kind, Label, Stamp }
import ./state { State }

pub data Signature { name: Text, at: Moment }

pub fn signature(db: State, stamp: Stamp) -> Signature {
  Signature { name: account.name_of(db, stamp.user_id), at: stamp.at }
}

pub data ShownPlace { key id: Text, name: Label }

// `place` is none if it's lost.
pub data ShownDevice {
  key id: Text,
  kind: Kind,
  details: DeviceDetails,
  place: ShownPlace?,
  placed: Signature,
}

pub fn device(db: State, user: User, id: Str) -> ShownDevice {
  Device { kind, details, whereabouts, placed } = db.device(user, id)
  place: ShownPlace? = match whereabouts {
    :kept(place_id) => ShownPlace { id: place_id, name: db.place(user, place_id).name }
    :lost => none
  }

  ShownDevice { id, kind, details, place, placed: signature(db, placed) }
}

pub type Sound = unheard | good | faulty

pub data ShownCopy {
  interview_id: Text,
  drive: ShownDevice,
  made: Signature,
  sound: Sound = :unheard,
  heard: Signature? = none,
  problem: Text = "",
}

pub fn copy_of(db: State, user: User, interview_id: Str, drive_id: Str) -> ShownCopy {
  saved = db.copy_of(user, interview_id, drive_id)
  unheard = ShownCopy {
    interview_id,
    drive: device(db, user, drive_id),
    made: signature(db, saved.made),
  }

  match saved.verdict {
    :unheard => unheard
    :good(heard) => ShownCopy { ..unheard, sound: :good, heard: signature(db, heard) }
    :faulty(heard, problem) => ShownCopy {
      ..unheard,
      sound: :faulty,
      heard: signature(db, heard),
      problem,
    }
  }
}

pub data ShownInterview {
  key id: Text,
  details: InterviewDetails,
  noted: Signature,
  card: ShownDevice,
  wiped: Signature?,
  copies: List<ShownCopy>,
}

pub fn interview(db: State, user: User, id: Str) -> ShownInterview {
  saved = db.interview(user, id)
  ShownInterview {
    id,
    details: saved.details,
    noted: signature(db, saved.noted),
    card: device(db, user, saved.card_id()),
    wiped: db.wipe_of(user, saved.round).map(stamp => signature(db, stamp)),
    copies: db.drives_holding(user, id).map(drive_id => copy_of(db, user, id, drive_id)),
  }
}
