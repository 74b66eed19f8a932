// What the plan starts from, and how much work each interview has left. This knows nothing of the
// store. Nothing that's lost, wiped or faulty is in it.
import ./safety { UsableCopy }

// The drives and the places are in the order of their names, which is what settles a tie.
pub data Stock { drives: List<Drive>, places: List<Place>, holdings: List<Holding> }

pub data Drive { id: Text, place_id: Text, is_full: Bool = false, is_staying_put: Bool = false }
pub data Place { id: Text, is_temporary: Bool = false }
pub data Card { id: Text, place_id: Text }

// All that there is of one interview. `card` is none if that's wiped or lost.
pub data Holding { interview_id: Text, card: Card?, copies: List<UsableCopy> }

pub data Carry { drive_id: Text, place_id: Text }

// The listens include one for each new copy.
pub data Work { copies: Int = 0, listens: Int = 0 }

pub fn Work.total(self) -> Int { @copies + @listens }

pub fn Work.plus(self, other: Work) -> Work {
  Work { copies: @copies + other.copies, listens: @listens + other.listens }
}

pub fn Work.minus(self, other: Work) -> Work {
  Work { copies: @copies - other.copies, listens: @listens - other.listens }
}

// Each of two places needs a copy, and a listen to it. A plan tries a million carries, so this
// takes the one to suppose, and not a Holding that was built for it.
pub fn Holding.work(self, after: Carry? = none) -> Work {
  Work {
    copies: 2 - @count_places(after, only_checked: false),
    listens: 2 - @count_places(after, only_checked: true),
  }
}

// As in the fire warning, the card counts, and so does a copy that hasn't been heard.
pub fn Holding.is_in_one_place(self, after: Carry? = none) -> Bool {
  card = @card else return @count_places(after, only_checked: false) == 1
  @copies.all(held => place_of(held, after) == card.place_id)
}

// This stops counting at 2.
fn Holding.count_places(self, after: Carry?, only_checked: Bool) -> Int {
  first = @copies.first_where(it => it.is_checked or not only_checked) else return 0
  here = place_of(first, after)
  is_spread = @copies.any(it => (it.is_checked or not only_checked) and place_of(it, after) != here)
  if is_spread { 2 } else { 1 }
}

fn place_of(held: UsableCopy, after: Carry?) -> Str {
  if after is some(carry) and carry.drive_id == held.drive_id {
    carry.place_id
  } else {
    held.place_id
  }
}

pub fn Stock.suppose(edit self, carry: Carry) {
  for edit drive in @drives {
    if drive.id == carry.drive_id { drive.place_id = carry.place_id }
  }

  for edit holding in @holdings {
    for edit held in holding.copies {
      if held.drive_id == carry.drive_id { held.place_id = carry.place_id }
    }
  }
}
