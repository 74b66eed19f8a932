// What's true of every register that a server holds. A start tests it, and every change is proved
// to keep it, so the claims on queries and mutations may suppose it.
part of state

pub spec fn State.is_consistent(self) -> Bool { @references_hold() and @rounds_are_in_order() }

pub proof fn a_new_register_is_consistent() { claim State {}.is_consistent() }

spec fn State.references_hold(self) -> Bool {
  places_are_listed = every id: Text {
    if @devices.row(id) is some(device) and device.whereabouts is :kept(place_id) {
      @places.row(place_id) is not none
    }
  }

  cards_are_listed = every id: Text {
    if @interviews.row(id) is some(interview) { @devices.row(interview.round.0)?.kind == :card }
  }

  copies_have_both = every key: CopyKey {
    if @copies.row(key) is not none {
      @interviews.row(key.0) is not none and @devices.row(key.1)?.kind == :drive
    }
  }

  places_are_listed and cards_are_listed and copies_have_both
}

// So the interviews in a card's current round are exactly those that no wipe has covered.
spec fn State.rounds_are_in_order(self) -> Bool {
  wipes_are_past = every round: Round {
    if @wipes.row(round) is not none { round.1 < @wipes.count_in(:under(round.0)) }
  }

  wipes_are_past and every id: Text {
    if @interviews.row(id) is some(interview) and @wipes.row(interview.round) is none {
      interview.round.1 == @wipes.count_in(:under(interview.round.0))
    }
  }
}

fn State.all_rows_agree(self) -> Bool {
  claim result == @is_consistent()

  @devices.all().values().all(device => {
    if device.whereabouts is :kept(place_id) { @places.has(place_id) } else { true }
  })
    and @interviews.all().values().all(row => @devices.get(row.card_id())?.kind == :card)
    and @copies.all()
      .keys()
      .all(key => @interviews.has(key.0) and @devices.get(key.1)?.kind == :drive)
    and @wipes.all().keys().all(round => round.1 < @wipes.count_under(round.0))
    and @interviews.all()
      .values()
      .all(row => @wipes.has(row.round) or row.round.1 == @wipes.count_under(row.card_id()))
}
