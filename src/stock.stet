// What the plan starts from, and how much work each interview has left. This knows nothing of the
// store. Nothing that's lost, wiped or faulty is in it.
import ./safety { UsableCopy }

// The drives and the places are in the order of their names, which is what finally settles a tie.
pub data Stock { drives: List<Drive>, places: List<Place>, holdings: List<Holding> }

pub data Drive { id: Text, place_id: Text, is_full: Bool = false, is_staying_put: Bool = false }
pub data Place { id: Text, is_temporary: Bool = false }
pub data Card { id: Text, place_id: Text }

// All that there is of one interview. `card` is none if that's wiped or lost.
pub data Holding { interview_id: Text, card: Card?, copies: List<UsableCopy> }

pub data Carry { drive_id: Text, place_id: Text }

// The listens include one for each new copy.
pub data Work { copies: Int = 0, listens: Int = 0 }

pub fn Work.total(self) -> Int { @copies + @listens }

pub fn Work.plus(self, other: Work) -> Work {
  Work { copies: @copies + other.copies, listens: @listens + other.listens }
}

pub fn Work.minus(self, other: Work) -> Work {
  Work { copies: @copies - other.copies, listens: @listens - other.listens }
}

// Each of two places needs a copy, and a listen to it. A plan tries a million carries, so this
// takes the one to suppose, and not a Holding that was built for it.
pub fn Holding.work(self, after: Carry? = none) -> Work {
  claim result.copies + result.listens == work_left(carried(@copies, after))
  claim if after is none { result.copies == 2 - places_holding(@copies) }

  Work {
    copies: 2 - @count_places(after, only_checked: false),
    listens: 2 - @count_places(after, only_checked: true),
  }
}

// As in the fire warning, the card counts, and so does a copy that hasn't been heard.
pub fn Holding.is_in_one_place(self, after: Carry? = none) -> Bool {
  claim result == could_all_burn(@card, carried(@copies, after))

  card = @card else return @count_places(after, only_checked: false) == 1
  @copies.all(held => place_of(held, after) == card.place_id)
}

// Where the drives that aren't full are kept.
pub type Room = nowhere | only_at(place_id: Text) | in_several_places

pub fn Stock.room(self, after: Carry? = none) -> Room {
  first = @drives.first_where(it => not it.is_full) else return :nowhere
  here = first.place(after)
  is_spread = @drives.any(it => not it.is_full and it.place(after) != here)
  if is_spread { :in_several_places } else { :only_at(here) }
}

// Says whether copies and listens alone would do. `room` has to suppose the same carry.
pub fn Holding.is_fixable(self, room: Room, after: Carry? = none) -> Bool {
  match room {
    :nowhere => @count_places(after, only_checked: false) == 2
    :only_at(place_id) => @copies.any(held => place_of(held, after) != place_id)
    :in_several_places => @card is not none or not @copies.is_empty()
  }
}

// This stops counting at 2.
fn Holding.count_places(self, after: Carry?, only_checked: Bool) -> Int {
  first = @copies.first_where(it => it.is_checked or not only_checked) else return 0
  here = place_of(first, after)
  is_spread = @copies.any(it => (it.is_checked or not only_checked) and place_of(it, after) != here)
  if is_spread { 2 } else { 1 }
}

fn place_of(held: UsableCopy, after: Carry?) -> Str {
  if after is some(carry) and carry.drive_id == held.drive_id {
    carry.place_id
  } else {
    held.place_id
  }
}

fn Drive.place(self, after: Carry?) -> Str {
  if after is some(carry) and carry.drive_id == @id { carry.place_id } else { @place_id }
}

pub fn Stock.suppose(edit self, carry: Carry) {
  claim @places == old @places
  claim @drives == (old @drives).map(it => it.after(carry))
  claim @holdings.size == (old @holdings).size and every i, it in old @holdings {
    @holdings[i].interview_id == it.interview_id
      and @holdings[i].card == it.card
      and @holdings[i].copies == carried(it.copies, carry)
  }

  for edit drive in @drives {
    if drive.id == carry.drive_id { drive.place_id = carry.place_id }
  }

  for edit holding in @holdings { relocate(edit holding.copies, carry) }
}

fn relocate(edit copies: List<UsableCopy>, carry: Carry) {
  claim copies == carried(old copies, carry)

  for edit held in copies {
    if held.drive_id == carry.drive_id { held.place_id = carry.place_id }
  }
}

// ## What the claims mean

pub spec fn Drive.after(self, carry: Carry) -> Drive {
  if @id == carry.drive_id { Drive { ..self, place_id: carry.place_id } } else { self }
}

pub spec fn carried(copies: [UsableCopy], after: Carry?) -> [UsableCopy] {
  carry = after else return copies
  copies.map(it => if it.drive_id == carry.drive_id {
    UsableCopy { ..it, place_id: carry.place_id }
  } else {
    it
  })
}

// This is 0 just when the interview is safe.
pub spec fn work_left(copies: [UsableCopy]) -> Int {
  checked = if is_safe(copies) { 2 } else if copies.any(it => it.is_checked) { 1 } else { 0 }
  (2 - places_holding(copies)) + (2 - checked)
}

pub spec fn is_safe(copies: [UsableCopy]) -> Bool {
  any a in copies {
    any b in copies { a.is_checked and b.is_checked and a.place_id != b.place_id }
  }
}

// This stops counting at 2.
pub spec fn places_holding(copies: [UsableCopy]) -> Int {
  is_spread = any a in copies {
    any b in copies { a.place_id != b.place_id }
  }

  if is_spread { 2 } else if copies.is_empty() { 0 } else { 1 }
}

pub spec fn could_all_burn(card: Card?, copies: [UsableCopy]) -> Bool {
  if card is some(kept) {
    every it in copies { it.place_id == kept.place_id }
  } else {
    places_holding(copies) == 1
  }
}

// Copies and listens alone could make it safe.
pub spec fn could_be_made_safe(card: Card?, copies: [UsableCopy], drives: [Drive]) -> Bool {
  takes_no_copy = places_holding(copies) == 2
  takes_one_copy = any held in copies {
    any drive in drives { not drive.is_full and drive.place_id != held.place_id }
  }

  takes_two_copies = card is not none and any a in drives {
    any b in drives { not a.is_full and not b.is_full and a.place_id != b.place_id }
  }

  takes_no_copy or takes_one_copy or takes_two_copies
}

// The work is just what an interview's advice asks for, which is proved to be the least that would
// do.
pub proof fn work_is_what_is_advised(copies: [UsableCopy]) {
  claim work_left(copies) == safety.needs(copies).sum(need => match need {
    :listen(_) => 1
    :copy_away_from(_) => 2
    :two_copies => 4
  })
}
