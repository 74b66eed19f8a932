// What it takes for a row that's shown to be true to the saved ones. The claims on the queries are
// made of these, which call none of the code that they judge.
part of shown

pub spec fn ShownDevice.is_true_to(self, db: State) -> Bool {
  db.devices.row(@id) is some(saved)
    and saved.kind == @kind
    and saved.details == @details
    and match saved.whereabouts {
      :kept(place_id) => @place is some(place)
        and place.id == place_id
        and db.places.row(place_id)?.name == place.name
      :lost => @place is none
    }
}

pub spec fn ShownCopy.is_true_to(self, db: State) -> Bool {
  @drive.is_true_to(db)
    and db.copies.row((@interview_id, @drive.id)) is some(saved)
    and match saved.verdict {
      :unheard => @sound is :unheard
      :good(_) => @sound is :good
      :faulty(_, _) => @sound is :faulty
    }
}

pub spec fn ShownInterview.is_true_to(self, db: State) -> Bool {
  db.has_details(@id, @details)
    and is_right_grade(db, @id, @risk)
    and @written_off?.at == (if db.is_written_off(@id) { db.write_offs.row(@id)?.at } else { none })
    and @checked_places == lamps_earned(db, @id)
    and db.lacks_exactly(@id, @needs.map(it => it.need))
    and @lists_its_copies(db)
}

spec fn ShownInterview.lists_its_copies(self, db: State) -> Bool {
  (every held in @copies { held.interview_id == @id and held.is_true_to(db) })
    and every drive_id: Text {
      if db.copies.row((@id, drive_id)) is not none {
        any held in @copies { held.drive.id == drive_id }
      }
    }
}

pub spec fn is_right_grade(db: State, id: Text, risk: Risk) -> Bool {
  if db.is_safely_copied(id) { return risk is :safe }
  if db.has_original(id) { return risk is :still_on_card }
  if db.has_usable_copy(id) { return risk is :card_gone }
  if db.write_offs.row(id) is none { risk is :no_copy_left } else { risk is :written_off }
}

// The harm that a slip in `is_right_grade` could do. Nobody is told to give up on an interview that
// could be rescued, or to rely on a wiped card.
pub proof fn a_right_grade_misleads_nobody(db: State, id: Text, risk: Risk) {
  claim if is_right_grade(db, id, risk) and risk is :no_copy_left | :written_off {
    not db.has_original(id) and not db.has_usable_copy(id)
  }

  claim if is_right_grade(db, id, risk) and db.is_wiped(id) { risk != :still_on_card }
}

spec fn lamps_earned(db: State, id: Text) -> Int {
  if db.is_safely_copied(id) { 2 } else if db.has_checked_copy(id) { 1 } else { 0 }
}
