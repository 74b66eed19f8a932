// How safe each saved interview is. That's never saved, but worked out from where the drives are
// now, so it can't go stale.
part of state

// The brief's rule, in terms of the saved rows.
pub spec fn State.is_safely_copied(self, id: Text) -> Bool {
  any first: Text {
    any second: Text {
      first != second
        and @place_of_checked_copy(id, first) is some(here)
        and @place_of_checked_copy(id, second) is some(there)
        and here != there
    }
  }
}

// Where the drive is kept, if it isn't lost and has a checked copy of the interview.
pub spec fn State.place_of_checked_copy(self, id: Text, drive_id: Text) -> Text? {
  if @copies.row((id, drive_id)) is some(held)
      and held.verdict is :good(_)
      and @devices.row(drive_id) is some(drive)
      and drive.whereabouts is :kept(place_id) {
    place_id
  } else {
    none
  }
}

// The same, for a copy that nobody has listened to. A faulty copy is neither.
pub spec fn State.place_of_unheard_copy(self, id: Text, drive_id: Text) -> Text? {
  if @copies.row((id, drive_id)) is some(held)
      and held.verdict is :unheard
      and @devices.row(drive_id) is some(drive)
      and drive.whereabouts is :kept(place_id) {
    place_id
  } else {
    none
  }
}

pub spec fn State.place_of_usable_copy(self, id: Text, drive_id: Text) -> Text? {
  if @place_of_checked_copy(id, drive_id) is some(place_id) { return place_id }
  @place_of_unheard_copy(id, drive_id)
}

pub spec fn State.has_checked_copy(self, id: Text) -> Bool {
  any drive_id: Text { @place_of_checked_copy(id, drive_id) is not none }
}

pub spec fn State.has_usable_copy(self, id: Text) -> Bool {
  any drive_id: Text { @place_of_usable_copy(id, drive_id) is not none }
}

// Unlike a checked copy, this one may be on a lost drive.
pub fn State.has_copy_marked_good(self, id: Text) -> Bool {
  claim result == any drive_id: Text { @copies.row((id, drive_id))?.verdict is some(:good(_)) }

  @copies.all().under(id).keys().any(key => @copies.get(key)?.verdict is some(:good(_)))
}

// ## What an interview lacks

// The work would leave checked copies in two places, and no less would. A new copy is only asked
// for if there's no unheard one that would do.
pub spec fn State.lacks_exactly(self, id: Text, work: [Need]) -> Bool {
  if @is_safely_copied(id) { return work.is_empty() }

  match work {
    [:two_copies] => not @has_usable_copy(id)
    [need] => any drive_id: Text {
      @place_of_checked_copy(id, drive_id) is some(place_id)
        and @gains_second_place(id, need, place_id)
    }
    [:listen(first), need] => not @has_checked_copy(id)
      and @place_of_unheard_copy(id, first.drive_id) == first.place_id
      and @gains_second_place(id, need, first.place_id)
    else => false
  }
}

spec fn State.gains_second_place(self, id: Text, need: Need, first_place: Text) -> Bool {
  match need {
    :listen(second) => second.place_id != first_place
      and @place_of_unheard_copy(id, second.drive_id) == second.place_id
    :copy_away_from(avoided) => avoided == first_place and every drive_id: Text {
      if @place_of_usable_copy(id, drive_id) is some(place_id) { place_id == first_place }
    }
    :two_copies => false
  }
}

// Copies and listens alone could make it safe, with the drives where they are now.
pub spec fn State.could_be_made_safe(self, id: Text) -> Bool {
  (@has_original(id) or @has_usable_copy(id)) and any first: Text {
    any second: Text {
      @place_that_could_hold(id, first) is some(here)
        and @place_that_could_hold(id, second) is some(there)
        and here != there
    }
  }
}

// Where the drive is kept, if it has a usable copy of the interview, or room for one.
pub spec fn State.place_that_could_hold(self, id: Text, drive_id: Text) -> Text? {
  if @place_of_usable_copy(id, drive_id) is some(place_id) { return place_id }
  @place_of_room(drive_id)
}

pub spec fn State.place_of_room(self, drive_id: Text) -> Text? {
  if @devices.row(drive_id) is some(drive)
      and drive.kind is :drive
      and not drive.is_full
      and drive.whereabouts is :kept(place_id) {
    place_id
  } else {
    none
  }
}

pub fn State.needs(self, id: Text) -> List<Need> {
  claim result.is_empty() == @is_safely_copied(id)
  claim @lacks_exactly(id, result)

  // Nobody is sent to listen to a copy that's faulty, or to look for a drive that's lost.
  claim every need in result {
    if need is :listen(held) {
      @copies.row((id, held.drive_id))?.verdict == :unheard
        and @devices.row(held.drive_id)?.whereabouts == :kept(held.place_id)
    }
  }

  safety.needs(@usable_copies(id))
}

pub spec fn State.ids_at_risk(self) -> [Text] {
  @interviews.all().keys().filter(id => not @is_safely_copied(id))
}

pub fn State.is_safe(self, id: Text) -> Bool { @needs(id).is_empty() }

pub fn State.usable_copies(self, id: Text) -> List<UsableCopy> {
  // The checked ones are exactly those that the rule counts.
  claim every held in result {
    if held.is_checked { @place_of_checked_copy(id, held.drive_id) == held.place_id }
  }

  claim every drive_id: Text {
    if @place_of_checked_copy(id, drive_id) is some(place_id) {
      result.has(UsableCopy { drive_id, place_id, is_checked: true })
    }
  }

  // The others are exactly those that could be listened to.
  claim every held in result {
    if not held.is_checked { @place_of_unheard_copy(id, held.drive_id) == held.place_id }
  }

  claim every drive_id: Text {
    if @place_of_unheard_copy(id, drive_id) is some(place_id) {
      result.has(UsableCopy { drive_id, place_id, is_checked: false })
    }
  }

  @copies.all().under(id).keys().filter_map(key => @usable_copy(key))
}

fn State.usable_copy(self, key: CopyKey) -> UsableCopy? {
  verdict = (try @copies.get(key)).verdict
  if verdict is :faulty(_, _) { return none }
  :kept(place_id) = (try @devices.get(key.1)).whereabouts else return none
  UsableCopy { drive_id: key.1, place_id, is_checked: verdict is :good(_) }
}

// ## What's gone for good

pub spec fn State.has_no_copy_left(self, id: Text) -> Bool {
  @is_noted(id) and not @has_original(id) and not @has_usable_copy(id)
}

fn State.is_gone(self, id: Text) -> Bool {
  claim result == @has_no_copy_left(id)

  noted = @interviews.get(id) else return false
  is_card_kept = @devices.get(noted.card_id())?.whereabouts is some(:kept(_))
  (@wipes.has(noted.round) or not is_card_kept) and @usable_copies(id).is_empty()
}

pub spec fn State.is_written_off(self, id: Text) -> Bool {
  @write_offs.row(id) is not none and @has_no_copy_left(id)
}

// Every other record is as it was, apart from the history, so no other interview's status differs.
pub spec fn State.differs_only_in_write_off(self, before: State, id: Text) -> Bool {
  @write_offs.differs_only_at(before.write_offs, id)
    and identical(self, State { ..before, write_offs: @write_offs, history: @history })
}

// ## What's on a card

pub fn State.current_round(self, card_id: Str) -> Round {
  round: Round = (card_id, @wipes.count_under(card_id))
  if @wipes.has(round) {
    panic("the rules number a card's wipes from 0, with no gaps")
  }

  round
}

pub spec fn State.is_on_card(self, id: Text, card_id: Text) -> Bool {
  // In a user's words, it was noted on that card and hasn't been wiped.
  claim if @is_consistent() {
    result
      == (@interviews.row(id) is some(noted) and noted.round.0 == card_id and not @is_wiped(id))
  }

  @interviews.row(id) is some(interview)
    and interview.round.0 == card_id
    and interview.round.1 == @wipes.count_in(:under(interview.round.0))
}

pub spec fn State.is_in_last_wipe(self, id: Text, card_id: Text) -> Bool {
  @interviews.row(id) is some(interview)
    and interview.round.0 == card_id
    and interview.round.1 + 1 == @wipes.count_in(:under(interview.round.0))
}

pub spec fn State.is_wiped(self, id: Text) -> Bool {
  @interviews.row(id) is some(interview) and @wipes.row(interview.round) is not none
}

// Its card hasn't been wiped since it was noted, and isn't lost.
pub spec fn State.has_original(self, id: Text) -> Bool {
  @interviews.row(id) is some(interview)
    and @wipes.row(interview.round) is none
    and @devices.row(interview.round.0)?.whereabouts is some(:kept(_))
}

pub spec fn State.is_noted(self, id: Text) -> Bool { @interviews.row(id) is not none }

pub spec fn State.was_noted_on(self, id: Text, card_id: Text) -> Bool {
  @interviews.row(id) is some(interview) and interview.round.0 == card_id
}

pub spec fn State.has_details(self, id: Text, details: records.InterviewDetails) -> Bool {
  @interviews.row(id)?.details == details
}

pub spec fn State.has_title(self, id: Text, title: Text) -> Bool {
  @interviews.row(id) is some(interview) and interview.details.title == title
}

fn State.recorded_in(self, round: Round) -> List<Text> {
  @interviews.all_with_key(it => it.round, round).keys()
}
