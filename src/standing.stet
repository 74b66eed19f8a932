// How safe each saved interview is. That's never saved, but worked out from where the drives are
// now, so it can't go stale.
part of state

// The brief's rule, in terms of the saved rows.
pub spec fn State.is_safely_copied(self, id: Text) -> Bool {
  any first: Text {
    any second: Text {
      first != second
        and @place_of_checked_copy(id, first) is some(here)
        and @place_of_checked_copy(id, second) is some(there)
        and here != there
    }
  }
}

// Where the drive is kept, if it isn't lost and has a checked copy of the interview.
pub spec fn State.place_of_checked_copy(self, id: Text, drive_id: Text) -> Text? {
  if @copies.row((id, drive_id)) is some(held)
      and held.verdict is :good(_)
      and @devices.row(drive_id) is some(drive)
      and drive.whereabouts is :kept(place_id) {
    place_id
  } else {
    none
  }
}

pub fn State.needs(self, id: Text) -> List<safety.Need> {
  claim result.is_empty() == @is_safely_copied(id)

  safety.needs(@usable_copies(id))
}

pub fn State.is_safe(self, id: Text) -> Bool { @needs(id).is_empty() }

fn State.usable_copies(self, id: Text) -> List<UsableCopy> {
  // The checked ones are exactly those that the rule counts.
  claim every held in result {
    if held.is_checked { @place_of_checked_copy(id, held.drive_id) == held.place_id }
  }

  claim every drive_id: Text {
    if @place_of_checked_copy(id, drive_id) is some(place_id) {
      result.has(UsableCopy { drive_id, place_id, is_checked: true })
    }
  }

  @copies.all().under(id).keys().filter_map(key => @usable_copy(key))
}

fn State.usable_copy(self, key: CopyKey) -> UsableCopy? {
  verdict = (try @copies.get(key)).verdict
  if verdict is :faulty(_, _) { return none }
  :kept(place_id) = (try @devices.get(key.1)).whereabouts else return none
  UsableCopy { drive_id: key.1, place_id, is_checked: verdict is :good(_) }
}

// ## What's on a card

pub fn State.current_round(self, card_id: Str) -> Round {
  round: Round = (card_id, @wipes.count_under(card_id))
  if @wipes.has(round) {
    panic("the rules number a card's wipes from 0, with no gaps")
  }

  round
}

pub spec fn State.is_on_card(self, id: Text, card_id: Text) -> Bool {
  @interviews.row(id) is some(interview) and interview.round == @current_round(card_id)
}

fn State.recorded_in(self, round: Round) -> List<Text> {
  @interviews.all_with_key(it => it.round, round).keys()
}
