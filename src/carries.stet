// Chooses the drives that are worth carrying to another place.
import ./stock { Carry, Holding, Stock, Work }

pub data Chosen { carry: Carry, saved: Work }

// Returns the carries in the order that they're to be done, and leaves the stock as they would.
pub fn choose(edit stock: Stock) -> List<Chosen> {
  var chosen = List<Chosen>()
  while best(stock, chosen) is some(next) {
    stock.suppose(next.carry)
    chosen.push(next)
  }

  chosen
}

fn best(stock: Stock, earlier: [Chosen]) -> Chosen? {
  var leader: Chosen? = none
  for drive in stock.drives {
    if drive.is_staying_put or earlier.any(it => it.carry.drive_id == drive.id) { continue }
    for place in stock.places {
      if place.is_temporary or place.id == drive.place_id { continue }
      carry = Carry { drive_id: drive.id, place_id: place.id }
      saved = saving(stock.holdings, carry) else continue
      if saved.total() > (leader?.saved.total() else 0) { leader = Chosen { carry, saved } }
    }
  }

  leader
}

// Returns none if the carry would harm any interview.
fn saving(holdings: [Holding], carry: Carry) -> Work? {
  after: Carry? = carry
  var saved = Work {}
  for holding in holdings {
    if not holding.copies.any(it => it.drive_id == carry.drive_id) { continue }
    gain = holding.work().minus(holding.work(after: after))
    if gain.total() < 0 { return none }
    if holding.is_in_one_place(after: after) and not holding.is_in_one_place() { return none }
    saved = saved.plus(gain)
  }

  saved
}
