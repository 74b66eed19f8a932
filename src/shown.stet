// The register's rows as the page is given them, with names in place of ids.
part truth

import extra/text_order
import server/backend { User }
import ./account
import ./records { Device, DeviceDetails, InterviewDetails, Kind, Label, Stamp }
import ./safety { Need }
import ./state { State }

pub data Signature { name: Text, at: Moment }

pub fn signature(db: State, stamp: Stamp) -> Signature {
  Signature { name: account.name_of(db, stamp.user_id), at: stamp.at }
}

pub data ShownPlace { key id: Text, name: Label }

// `place` is none if it's lost.
pub data ShownDevice {
  key id: Text,
  kind: Kind,
  details: DeviceDetails,
  place: ShownPlace?,
  placed: Signature,
}

pub fn device(db: State, user: User, id: Str) -> ShownDevice {
  claim if succeeds { result.id == id and result.is_true_to(db) }
  claim if db.is_consistent() and db.devices.row(id) is not none { succeeds }

  Device { kind, details, whereabouts, placed, is_full: _, is_staying_put: _ } = db.device(user, id)
  place: ShownPlace? = match whereabouts {
    :kept(place_id) => ShownPlace { id: place_id, name: db.place(user, place_id).name }
    :lost => none
  }

  ShownDevice { id, kind, details, place, placed: signature(db, placed) }
}

// They're in the order of their labels, with "SD 2" before "SD 10".
pub fn devices(db: State, user: User, kind: Kind) -> List<ShownDevice> {
  claim if db.is_consistent() { succeeds }
  claim if succeeds {
    every row in result { row.kind == kind and row.is_true_to(db) }
  }

  claim if succeeds {
    is_permutation(result.map(it => it.id), db.ids_of_kind(kind))
  }

  claim if succeeds {
    every id: Text {
      if db.devices.row(id)?.kind == kind {
        any row in result { row.id == id }
      }
    }
  }

  listed = db.device_ids(user, kind).map(id => device(db, user, id))
  listed.sorted_by(it => text_order.sort_key(it.details.label))
}

pub type Sound = unheard | good | faulty

pub data ShownCopy {
  interview_id: Text,
  drive: ShownDevice,
  made: Signature,
  sound: Sound = :unheard,
  heard: Signature? = none,
  problem: Text = "",
}

pub fn copy_of(db: State, user: User, interview_id: Str, drive_id: Str) -> ShownCopy {
  claim if succeeds {
    result.interview_id == interview_id and result.drive.id == drive_id and result.is_true_to(db)
  }

  claim if db.is_consistent() and db.copies.row((interview_id, drive_id)) is not none { succeeds }

  saved = db.copy_of(user, interview_id, drive_id)
  unheard = ShownCopy {
    interview_id,
    drive: device(db, user, drive_id),
    made: signature(db, saved.made),
  }

  match saved.verdict {
    :unheard => unheard
    :good(heard) => ShownCopy { ..unheard, sound: :good, heard: signature(db, heard) }
    :faulty(heard, problem) => ShownCopy {
      ..unheard,
      sound: :faulty,
      heard: signature(db, heard),
      problem,
    }
  }
}

// These go from the least urgent to the most.
pub table Risk  | label: Str {
  safe          | "Safe"
  written_off   | "Written off"
  still_on_card | "At risk"
  card_gone     | "At risk, card gone"
  no_copy_left  | "No copy left"
}

table risk_of(is_safe: Bool, has_card: Bool, has_copy: Bool, has_write_off: Bool) -> Risk {
  true  | _     | _     | _     => :safe
  false | true  | _     | _     => :still_on_card
  false | false | true  | _     => :card_gone
  false | false | false | false => :no_copy_left
  false | false | false | true  => :written_off
}

pub data ShownNeed { need: Need, text: Text }

// `checked_places` stops counting at 2.
pub data ShownInterview {
  key id: Text,
  details: InterviewDetails,
  noted: Signature,
  card: ShownDevice,
  wiped: Signature?,
  written_off: Signature?,
  copies: List<ShownCopy>,
  risk: Risk,
  checked_places: Int,
  needs: List<ShownNeed>,
}

pub fn interview(db: State, user: User, id: Text) -> ShownInterview {
  claim if succeeds { result.id == id and result.is_true_to(db) }
  claim if db.is_consistent() { succeeds == db.is_noted(id) }

  saved = db.interview(user, id)
  card = device(db, user, saved.card_id())
  wiped = db.wipe_of(user, saved.round).map(stamp => signature(db, stamp))
  write_off = db.write_off_of(user, id)
  needs = db.needs(id)
  has_copy = not needs.has(:two_copies)
  risk = risk_of(
    is_safe: needs.is_empty(),
    has_card: wiped is none and card.place is not none,
    has_copy: has_copy,
    has_write_off: write_off is not none,
  )

  ShownInterview {
    id,
    details: saved.details,
    noted: signature(db, saved.noted),
    card,
    wiped,
    written_off: if risk is :written_off { write_off.map(it => signature(db, it)) } else { none },
    copies: db.drives_holding(user, id).map(drive_id => copy_of(db, user, id, drive_id)),
    risk,
    checked_places: if has_copy { 2 - needs.size } else { 0 },
    needs: needs.map(need => ShownNeed { need, text: instruction(db, user, need, risk) }),
  }
}

fn instruction(db: State, user: User, need: Need, risk: Risk) -> Text {
  match need {
    :listen(unheard) => {
      (drive, place) = (db.device(user, unheard.drive_id), db.place(user, unheard.place_id))
      "Listen to the copy on {drive.details.label} ({place.name})."
    }
    :copy_away_from(id) =>
      "Copy it to a drive kept away from {db.place(user, id).name}, and listen."
    :two_copies if risk is :no_copy_left | :written_off =>
      "No good copy is left, unless a lost card or drive turns up."
    :two_copies => "Copy it to two drives in different places, and listen."
  }
}
