// Takes generated steps in the register and in a plain model that's written from NOTES.md. This is
// for what no claim covers: that each valid request is accepted and does what was asked, and the
// forecast, the fire warning, the catalog, the drives' screens and each thing's history.
import calls { Seen }
import sim
import server/backend
import server/saved_state
import ./cards
import ./catalog
import ./copies
import ./devices
import ./drives
import ./helpers { details_of }
import ./history
import ./interviews
import ./places
import ./records { DeviceDetails, Kind, Whereabouts }
import ./risks
import ./roles { Role }
import ./shown { Risk, Sound }
import ./state { State }
import ./write_offs

type Spot = studio | home | van

table Thing | kind: Kind {
  sd1       | :card
  sd2       | :card
  red       | :drive
  green     | :drive
  blue      | :drive
}

type Guest = baker | ferryman | pilot

// A thing that's put nowhere is lost.
type Step =
  | note(Guest, Thing)
  | forget(Guest)
  | put(Thing, Spot?)
  | record(Guest, Thing)
  | hear(Guest, Thing, Sound)
  | erase(Guest, Thing)
  | wipe(Thing)
  | write_off(Guest)
  | take_back(Guest)

// ## The model

data Take {
  card: Thing,
  is_wiped: Bool = false,
  is_in_latest_wipe: Bool = false,
  is_written_off: Bool = false,
  copies: Map<Thing, Sound> = Map(),
}

data Model { kept: Map<Thing, Spot> = Map(), takes: Map<Guest, Take> = Map() }

// Returns false if the step should be refused.
fn Model.apply(edit self, step: Step) -> Bool {
  match step {
    :note(guest, card) => {
      if card.kind != :card { return false }
      @takes[guest] = Take { card }
    }
    :forget(guest) => return @takes.swap_remove(guest) is not none
    :put(thing, some(spot)) => @kept[thing] = spot
    :put(thing, none) => _ = @kept.swap_remove(thing)
    :record(guest, drive) => {
      edit noted = @takes.get(guest) else return false
      if drive.kind != :drive or not @kept.has(drive) { return false }
      if noted.copies.get(drive) is some(:good | :unheard) { return false }
      noted.copies[drive] = :unheard
    }
    :hear(guest, drive, sound) => {
      edit noted = @takes.get(guest) else return false
      if not noted.copies.has(drive) or (sound is :good and not @kept.has(drive)) { return false }
      noted.copies[drive] = sound
    }
    :erase(guest, drive) => {
      edit noted = @takes.get(guest) else return false
      return noted.copies.swap_remove(drive) is not none
    }
    :wipe(card) => {
      on_card = @takes.values().filter(it => it.card == card and not it.is_wiped)
      if on_card.is_empty() or not @kept.has(card) { return false }
      if on_card.any(it => @risk(it) != :safe) { return false }
      for _, edit noted in @takes {
        if noted.card != card { continue }
        noted.is_in_latest_wipe = not noted.is_wiped
        noted.is_wiped = true
      }
    }
    :write_off(guest) => {
      noted = @takes.get(guest) else return false
      if not @is_gone(noted) { return false }
      @takes[guest] = Take { ..noted, is_written_off: true }
    }
    :take_back(guest) => {
      edit noted = @takes.get(guest) else return false
      noted.is_written_off = false
    }
  }

  true
}

// Returns the titles of those that have turned up.
fn Model.end_write_offs(edit self) -> List<Text> {
  found = @titles_where(it => it.is_written_off and not @is_gone(it))
  for guest, edit noted in @takes {
    if found.has(guest.name) { noted.is_written_off = false }
  }

  found
}

fn Model.spots_with(self, noted: Take, sounds: [Sound]) -> Set<Spot> {
  var spots = Set<Spot>()
  for drive, sound in noted.copies {
    if sounds.has(sound) and @kept.get(drive) is some(spot) { _ = spots.add(spot) }
  }

  spots
}

fn Model.risk(self, noted: Take) -> Risk {
  if @spots_with(noted, [:good]).size >= 2 { return :safe }
  if not noted.is_wiped and @kept.has(noted.card) { return :still_on_card }
  if @spots_with(noted, [:good, :unheard]).size > 0 { return :card_gone }
  if noted.is_written_off { :written_off } else { :no_copy_left }
}

fn Model.is_gone(self, noted: Take) -> Bool { @risk(noted) is :no_copy_left | :written_off }

fn Model.after(self, steps: [Step]) -> Model {
  var imagined = copy self
  for step in steps { _ = imagined.apply(step) }
  imagined
}

fn Model.would_burn(self, noted: Take, spot: Spot) -> Bool {
  losses = Thing.all.filter(it => @kept.get(it) == spot).map(it => Step.put(it, none))
  not @is_gone(noted) and @after(losses).is_gone(noted)
}

// A copy there would add a place that's needed, and there's something to copy from.
fn Model.wants(self, noted: Take, drive: Thing) -> Bool {
  spot = @kept.get(drive) else return false
  covered = @spots_with(noted, [:good, :unheard])
  covered.size < 2 and not covered.has(spot) and not @is_gone(noted)
}

// ## The register

// `ids` has each spot, thing and guest, by name.
data Register { db: State, ids: Map<Text, Text> = Map() }

fn maren() -> backend.User { backend.fake_user("maren") }

fn Register.id(self, name: Str) -> Text { @ids.get(name) else "unlisted" }

fn Register.apply(edit self, edit tx: saved_state.Tx, step: Step) {
  user = maren()
  match step {
    :note(guest, card) => {
      id = interviews.add(user, edit @db, edit tx, @id(card.name), details_of(guest.name))
      @ids[guest.name] = id
    }
    :forget(guest) => {
      seen = Seen.of(interviews.one(user, @db, @id(guest.name)))
      interviews.remove(user, edit @db, edit tx, seen)
    }
    :put(thing, some(spot)) => {
      seen = Seen.of(shown.device(@db, user, @id(thing.name)))
      devices.move(user, edit @db, edit tx, seen, @id(spot.name))
    }
    :put(thing, none) => devices.mark_lost(user, edit @db, edit tx, @id(thing.name))
    :record(guest, drive) => {
      seen = interviews.one(user, @db, @id(guest.name))
      _ = copies.record(user, edit @db, edit tx, @id(drive.name), [seen.id], seen.copies)
    }
    :hear(guest, drive, :faulty) =>
      copies.mark_faulty(user, edit @db, edit tx, @id(guest.name), @id(drive.name), "")
    :hear(guest, drive, :good) => _ = copies.mark_good(user, edit @db, edit tx, @seen(guest, drive))
    :hear(guest, drive, :unheard) =>
      copies.mark_unheard(user, edit @db, edit tx, @seen(guest, drive))
    :erase(guest, drive) => copies.remove(user, edit @db, edit tx, @seen(guest, drive))
    :wipe(card) => {
      seen = Seen.of(cards.one(user, @db, @id(card.name)).contents)
      cards.wipe(user, edit @db, edit tx, seen)
    }
    :write_off(guest) => write_offs.add(user, edit @db, edit tx, @id(guest.name))
    :take_back(guest) => write_offs.take_back(user, edit @db, edit tx, @id(guest.name))
  }
}

fn Register.seen(self, guest: Guest, drive: Thing) -> Seen<shown.ShownCopy> {
  Seen.of(shown.copy_of(@db, maren(), @id(guest.name), @id(drive.name)))
}

fn Register.accepts(edit self, edit tx: saved_state.Tx, step: Step) -> Bool {
  @apply(edit tx, step) catch _ { return false }
  true
}

// The newest comes first.
fn Register.entry_ids(self, subject_id: Text?) -> List<Text> {
  history.page(maren(), @db, subject_id, "").entries.map(it => it.id)
}

// ## Comparing them

fn expect_same_catalog(register: Register, model: Model) {
  entries = catalog.list(maren(), register.db)
  expect entries.size == model.takes.size
  for guest, noted in model.takes {
    entry = entries.first_where(it => it.title == guest.name) else panic("not in the catalog")
    fate = if noted.is_wiped {
      " (wiped)"
    } else if model.kept.has(noted.card) {
      ""
    } else {
      " (lost)"
    }

    checked = Thing.all
      .filter(it => noted.copies.get(it) == :good)
      .filter_map(it => "{it.name} ({(try model.kept.get(it)).name})")
    expect entry.risk == model.risk(noted) and entry.card == "{noted.card.name}{fate}"
    expect entry.checked_copies == checked.join(", ")
  }
}

fn expect_same_alarms(register: Register, model: Model) {
  counted = model.takes.values().filter(it => model.risk(it) != :safe and not it.is_written_off)
  tally = risks.tally(maren(), register.db)
  expect tally.at_risk == counted.size
  expect tally.without_card == counted.count(it => it.is_wiped or not model.kept.has(it.card))
  expect risks.list(maren(), register.db)[counted.size..].map(it => Text(it.details.title)).sorted()
    == model.titles_where(it => it.is_written_off)
}

// The step's own entry is followed by one for each write-off that it ended.
fn expect_logged(register: Register, concerned: [Text], found: [Text]) {
  newest = register.entry_ids(none)
  for name in found {
    expect newest[..found.size].has(register.entry_ids(register.id(name))[0])
  }

  for name in concerned {
    own = register.entry_ids(register.id(name))[if found.has(name) { 1 } else { 0 }]
    expect own == newest[found.size]
  }
}

fn expect_same_warnings(register: Register, model: Model) {
  for card in Thing.all.filter(it => it.kind is :card) {
    is_empty = model.kept.has(card) and model.takes.all((_, it) => it.card != card or it.is_wiped)
    warned_of = cards.one(maren(), register.db, register.id(card.name)).still_needed
    expect warned_of.map(it => it.title).sorted() == model.titles_where(noted => {
      is_empty and noted.card == card and noted.is_in_latest_wipe and model.risk(noted) != :safe
    })
  }
}

fn expect_same_fires(register: Register, model: Model) {
  exposures = risks.in_one_place(maren(), register.db)
  for spot in Spot.all {
    warned_of = exposures.filter(it => it.place_id == register.id(spot.name)).map(it => it.title)
    expect warned_of.sorted() == model.titles_where(noted => model.would_burn(noted, spot))
  }
}

fn expect_same_drives(register: Register, model: Model) {
  summaries = drives.list(maren(), register.db)
  for drive in Thing.all.filter(it => it.kind is :drive) {
    screen = drives.one(maren(), register.db, register.id(drive.name))
    expect screen.copies.map(it => it.title).sorted()
      == model.titles_where(noted => noted.copies.has(drive))
    expect screen.wanted.map(it => Text(it.details.title)).sorted()
      == model.titles_where(noted => model.wants(noted, drive))

    summary = summaries.first_where(it => it.device == screen.device) else panic("not listed")
    for (sound, count) in [
      (Sound.good, summary.checked),
      (Sound.unheard, summary.unheard),
      (Sound.faulty, summary.faulty),
    ] {
      expect count == model.takes.count((_, noted) => noted.copies.get(drive) == sound)
    }
  }
}

fn expect_same_forecast(register: Register, model: Model, thing: Thing, spot: Spot?) {
  whereabouts: Whereabouts = if spot is some(there) {
    :kept(register.id(there.name))
  } else {
    :lost
  }

  forecast = risks.forecast(maren(), register.db, register.id(thing.name), whereabouts)
  moved = model.after([:put(thing, spot)])
  expect forecast.map(it => it.title).sorted()
    == model.titles_where(noted => moved.risk(noted) != model.risk(noted))
  for guest, noted in model.takes {
    expect forecast.all(it => it.title != guest.name or it.risk == moved.risk(noted))
  }
}

fn Model.titles_where(self, is_listed: fn(Take) -> Bool) -> List<Text> {
  Guest.all
    .filter(it => @takes.get(it) is some(noted) and is_listed(noted))
    .map(it => Text(it.name))
}

// The names of those whose screens should show this step in their history.
fn Model.concerned_by(self, step: Step) -> List<Text> {
  match step {
    :note(guest, thing) | :record(guest, thing) | :hear(guest, thing, _) | :erase(guest, thing) => [
      guest.name,
      thing.name,
    ]
    :forget(guest) => if @takes.get(guest) is some(noted) { [noted.card.name] } else { [] }
    :put(thing, spot) => if @kept.get(thing) == spot { [] } else { [thing.name] }
    :wipe(card) => @titles_where(it => it.card == card and not it.is_wiped) + [card.name]
    :write_off(guest) => if @takes.get(guest)?.is_written_off == false { [guest.name] } else { [] }
    :take_back(guest) => if @takes.get(guest)?.is_written_off == true { [guest.name] } else { [] }
  }
}

// Copies are made and found good more often than not, or few cards would ever be safe.
fn some_steps(model: Model) -> List<Step> {
  (guest, thing) = (sim.one_of(Guest.all), sim.one_of(Thing.all))
  match Sim.below(15) {
    0..=3 if not model.takes.has(guest) => [:note(guest, thing)]
    0..=3 => [:record(guest, thing), :hear(guest, thing, :good)]
    4 => [:record(guest, thing)]
    5 => [:hear(guest, thing, sim.one_of(Sound.all))]
    6 => [sim.one_of([Step.erase(guest, thing), Step.forget(guest)])]
    7 => [:put(thing, none)]
    8 | 9 => [:put(thing, sim.one_of(Spot.all))]
    10 | 11 => [:wipe(thing)]
    12 => [:write_off(guest)]
    13 if model.takes.get(guest) is some(noted) => [:put(noted.card, none), :write_off(guest)]
    else => [:take_back(guest)]
  }
}

test "the register agrees with a plain model after every step" (starts: [Spot; 5]) {
  set_time_limit(5m)
  var register = Register { db: state.empty_state() }, model = Model {}
  var tx = saved_state.fake_tx("maren", Clock.now(), Role.producer.rank())
  for spot in Spot.all {
    id = places.add(maren(), edit register.db, edit tx, spot.name)
    register.ids[spot.name] = id
  }

  for i, thing in Thing.all {
    (details, place_id) = (DeviceDetails { label: thing.name }, register.id(starts[i].name))
    id = devices.add(maren(), edit register.db, edit tx, thing.kind, details, place_id)
    register.ids[thing.name] = id
    model.kept[thing] = starts[i]
  }

  for _ in 0..100 {
    for step in some_steps(model) {
      if step is :put(thing, spot) { expect_same_forecast(register, model, thing, spot) }
      concerned = model.concerned_by(step)
      is_valid = model.apply(step)
      expect (step, register.accepts(edit tx, step)) == (step, is_valid)
      if not is_valid { continue }

      expect_logged(register, concerned, model.end_write_offs())
      expect_same_catalog(register, model)
      expect_same_alarms(register, model)
      expect_same_warnings(register, model)
      expect_same_fires(register, model)
      expect_same_drives(register, model)
    }
  }
}
