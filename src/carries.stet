// Chooses the drives that are worth carrying to another place.
import ./safety { UsableCopy }
import ./stock {
  Card, Carry, Drive, Holding, Stock, Work, carried, could_all_burn, could_be_made_safe, is_safe,
  work_left,
}

pub data Chosen { carry: Carry, saved: Work }

// Returns the carries in the order that they're to be done, and leaves the stock as they would.
pub fn choose(edit stock: Stock) -> List<Chosen> {
  claim every it in result { is_allowed(old stock, it.carry) }

  // Each is harmless once those before it are done.
  claim every n, it in result {
    every holding in old stock.holdings {
      does_no_harm(holding.card, after_all(holding.copies, result[..n]), it.carry)
    }
  }

  // Nor does it take away room that an interview needs.
  claim every n in 0..result.size {
    every holding in old stock.holdings {
      if is_fixable_after(holding, old stock.drives, result[..n]) {
        is_fixable_after(holding, old stock.drives, result[..n + 1])
      }
    }
  }

  claim every i, holding in old stock.holdings {
    if could_be_made_safe(holding.card, holding.copies, old stock.drives) {
      could_be_made_safe(holding.card, stock.holdings[i].copies, stock.drives)
    }
  }

  claim is_left_by(stock, old stock, result)

  var chosen = List<Chosen>()
  while best(stock, chosen) is some(next) {
    stock.suppose(next.carry)
    chosen.push(next)
  }

  chosen
}

fn best(stock: Stock, earlier: [Chosen]) -> Chosen? {
  claim if result is some(it) {
    is_allowed(stock, it.carry)
      and (every holding in stock.holdings { does_no_harm(holding.card, holding.copies, it.carry) })
      and every holding in stock.holdings { stays_fixable(holding, stock.drives, it.carry) }
  }

  // A tie goes to the first that's tried. Carrying a full drive leaves the room where it is.
  var leader: Chosen? = none
  for drive in stock.drives.sorted_by(it => not it.is_full) {
    if drive.is_staying_put or earlier.any(it => it.carry.drive_id == drive.id) { continue }
    for place in stock.places {
      if place.is_temporary or place.id == drive.place_id { continue }
      carry = Carry { drive_id: drive.id, place_id: place.id }
      saved = saving(stock.holdings, carry) else continue
      if saved.total() > (leader?.saved.total() else 0) and leaves_room(stock, carry) {
        leader = Chosen { carry, saved }
      }
    }
  }

  leader
}

// Returns none if the carry would harm any interview.
fn saving(holdings: [Holding], carry: Carry) -> Work? {
  claim (result is not none) == every it in holdings { does_no_harm(it.card, it.copies, carry) }

  after: Carry? = carry
  var saved = Work {}
  for holding in holdings {
    if not holding.copies.any(it => it.drive_id == carry.drive_id) { continue }
    gain = holding.work().minus(holding.work(after: after))
    if gain.total() < 0 { return none }
    if holding.is_in_one_place(after: after) and not holding.is_in_one_place() { return none }
    saved = saved.plus(gain)
  }

  saved
}

// Work is counted as if there were always room. This looks at every interview, since the one that
// needs a drive's room may have no copy on it.
fn leaves_room(stock: Stock, carry: Carry) -> Bool {
  claim result == every it in stock.holdings { stays_fixable(it, stock.drives, carry) }

  after: Carry? = carry
  (room_before, room_after) = (stock.room(), stock.room(after: after))
  stock.holdings.all(
    it => it.is_fixable(room_after, after: after) or not it.is_fixable(room_before)
  )
}

// ## What the claims mean

spec fn is_allowed(stock: Stock, carry: Carry) -> Bool {
  (any drive in stock.drives { drive.id == carry.drive_id and not drive.is_staying_put })
    and any place in stock.places { place.id == carry.place_id and not place.is_temporary }
}

spec fn does_no_harm(card: Card?, copies: [UsableCopy], carry: Carry) -> Bool {
  after = carried(copies, carry)
  work_left(after) <= work_left(copies)
    and (if is_safe(copies) { is_safe(after) })
    and (if could_all_burn(card, after) { could_all_burn(card, copies) })
}

spec fn stays_fixable(holding: Holding, drives: [Drive], carry: Carry) -> Bool {
  if could_be_made_safe(holding.card, holding.copies, drives) {
    could_be_made_safe(
      holding.card,
      carried(holding.copies, carry),
      drives.map(it => it.after(carry)),
    )
  }
}

pub spec fn after_all(copies: [UsableCopy], done: [Chosen]) -> [UsableCopy] {
  claim result.size == copies.size and every i, it in copies {
    result[i].drive_id == it.drive_id and result[i].is_checked == it.is_checked
  }

  last = done.last() else return copies
  carried(after_all(copies, done[..done.size - 1]), last.carry)
}

spec fn drives_after_all(drives: [Drive], done: [Chosen]) -> [Drive] {
  last = done.last() else return drives
  drives_after_all(drives, done[..done.size - 1]).map(it => it.after(last.carry))
}

spec fn is_fixable_after(holding: Holding, drives: [Drive], done: [Chosen]) -> Bool {
  could_be_made_safe(holding.card, after_all(holding.copies, done), drives_after_all(drives, done))
}

spec fn is_left_by(now: Stock, start: Stock, done: [Chosen]) -> Bool {
  now.places == start.places
    and now.drives == drives_after_all(start.drives, done)
    and now.drives.size == start.drives.size
    and (every i, it in start.drives {
      now.drives[i] == Drive { ..it, place_id: now.drives[i].place_id }
    })
    and now.holdings.size == start.holdings.size
    and every i, it in start.holdings {
      now.holdings[i].interview_id == it.interview_id
        and now.holdings[i].card == it.card
        and now.holdings[i].copies == after_all(it.copies, done)
    }
}
