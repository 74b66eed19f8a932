// Generates registers, and checks each one's plan in three ways: against a slow model that's
// written from the rules' words, by following it with the real mutations, and by trying what it
// gives up on.
import calls { Seen }
import sim
import server/backend
import server/saved_state
import ./cards
import ./copies
import ./devices
import ./helpers { details_of }
import ./interviews
import ./marks
import ./places
import ./plan { lines_of }
import ./records { DeviceDetails, Stamp }
import ./risks
import ./roles { Role }
import ./shown { ShownCopy, Sound }
import ./state { State }
import ./write_offs

// They're listed in this order, which isn't that of their names. A card's name begins with "c".
const spot_names: List<Text> = ["studio", "van", "home"]
const drive_names: List<Text> = ["red", "green", "teal", "amber", "blue"]
const card_names: List<Text> = ["c2", "c3", "c1"]
const titles: List<Text> = ["pilot", "baker", "keeper", "ferryman", "mayor"]

data Take { title: Text, card: Text, is_wiped: Bool, copies: Map<Text, Sound> }

// A card or a drive that isn't in `kept` is lost.
data World {
  kept: Map<Text, Text> = Map(),
  marked: Set<(Text, marks.Mark)> = Set(),
  takes: List<Take> = [],

  // These titles are written off if they have no copy left.
  despaired_of: List<Text> = [],
}

// Most things are in the studio, or few carries would save anything.
fn some_world() -> World {
  var world = World {}
  for name in drive_names + card_names {
    if Sim.below(8) == 0 { continue }
    world.kept[name] = if Sim.below(2) == 0 { "studio" } else { sim.one_of(spot_names) }
  }

  for mark in marks.Mark.all {
    for name in if mark is :temporary { spot_names } else { drive_names } {
      if Sim.below(5) == 0 { _ = world.marked.add((name, mark)) }
    }
  }

  for i, title in titles[..Sim.below(titles.size) + 1] {
    var held = Map<Text, Sound>()
    for _ in 0..Sim.below(5) { held[sim.one_of(drive_names)] = sim.one_of(Sound.all) }
    world.takes.push(Take { title, card: sim.one_of(card_names), is_wiped: i == 1, copies: held })
    if Sim.below(2) == 0 { world.despaired_of.push(title) }
  }

  world
}

// Half of the drives are full, and a carry is tempting, since two at the studio share an interview.
fn crowded_world() -> World {
  var world = some_world()
  for name in drive_names {
    if Sim.below(2) == 0 { _ = world.marked.add((name, :full)) }
  }

  pair = [sim.one_of(drive_names), sim.one_of(drive_names)]
  for name in pair { world.kept[name] = "studio" }
  world.takes[0].copies = Map.of(pair, name => (name, Sound.good))
  world
}

// ## The model

fn World.has_card(self, noted: Take) -> Bool { not noted.is_wiped and @kept.has(noted.card) }

fn World.spots_with(self, noted: Take, sounds: [Sound]) -> List<Text> {
  noted.copies.keys()
    .filter(drive => sounds.any(sound => noted.copies.get(drive) == sound))
    .filter_map(drive => @kept.get(drive))
}

fn World.is_written_off(self, noted: Take) -> Bool {
  @despaired_of.has(noted.title)
    and not @has_card(noted)
    and @spots_with(noted, [:good, :unheard]).is_empty()
}

// The copies and the listens, for the cheapest of all the pairs of places.
fn World.work(self, noted: Take) -> (Int, Int) {
  costs = spot_names.map(spot => {
    if @spots_with(noted, [:good]).has(spot) { return (0, 0) }
    if @spots_with(noted, [:unheard]).has(spot) { (0, 1) } else { (1, 1) }
  })

  cheapest = costs.sorted_by(total)
  (cheapest[0].0 + cheapest[1].0, cheapest[0].1 + cheapest[1].1)
}

fn total(work: (Int, Int)) -> Int { work.0 + work.1 }

fn World.all_work(self) -> (Int, Int) {
  (@takes.sum(it => @work(it).0), @takes.sum(it => @work(it).1))
}

fn World.is_in_one_place(self, noted: Take) -> Bool {
  var spots = Set.of(@spots_with(noted, [:good, :unheard]))
  if not noted.is_wiped and @kept.get(noted.card) is some(spot) { _ = spots.add(spot) }
  spots.size == 1
}

fn World.is_fixable(self, noted: Take) -> Bool {
  with_copy = @spots_with(noted, [:good, :unheard])
  with_room = drive_names.filter(it => not @marked.has((it, :full))).filter_map(it => @kept.get(it))
  (@has_card(noted) or not with_copy.is_empty()) and Set.of(with_copy + with_room).size >= 2
}

fn World.moved(self, drive: Str, spot: Str) -> World {
  var world = copy self
  world.kept[drive] = spot
  world
}

fn World.next_carry(self, carried: [Text]) -> (Text, Text)? {
  allowed = drive_names
    .flat_map(drive => spot_names.map(spot => (drive, spot)))
    .filter(((drive, spot)) => not carried.has(drive) and @may_carry(drive, spot))
  try allowed.min_by(((drive, spot)) => {
    (total(@moved(drive, spot).all_work()), not @marked.has((drive, :full)), drive, spot)
  })
}

fn World.may_carry(self, drive: Str, spot: Str) -> Bool {
  after = @moved(drive, spot)
  @kept.has(drive)
    and not @marked.has((drive, :staying_put))
    and not @marked.has((spot, :temporary))
    and total(after.all_work()) < total(@all_work())
    and @takes.all(it => total(after.work(it)) <= total(@work(it)))
    and @takes.all(it => @is_in_one_place(it) or not after.is_in_one_place(it))
    and @takes.all(it => after.is_fixable(it) or not @is_fixable(it))
}

// `advised` has the drives that its advice says to listen to.
fn World.source(self, noted: Take, advised: [Text]) -> Text? {
  if @has_card(noted) { return noted.card }
  checked = drive_names.filter(it => @kept.has(it) and noted.copies.get(it) == :good)
  checked.min() else try advised.first()
}

fn World.targets(self, noted: Take) -> List<Text> {
  var covered = @spots_with(noted, [:good, :unheard]), chosen = List<Text>()
  by_preference = drive_names.sorted_by(drive => {
    (not (@has_card(noted) and @kept.get(drive) == @kept.get(noted.card)), drive)
  })

  for drive in by_preference {
    spot = @kept.get(drive) else continue
    if @marked.has((drive, :full)) or covered.has(spot) or Set.of(covered).size >= 2 { continue }
    covered.push(spot)
    chosen.push(drive)
  }

  chosen
}

// One copy or listen. A listen has no source.
data Chore { drive: Text, source: Text, noted: Take }

fn World.job_lines(self, chores: [Chore], name_of: fn(Chore) -> Text) -> List<Text> {
  in_order = chores.sorted_by(it => (@has_card(it.noted), it.noted.title))
  jobs = in_order.group_by(it => (it.drive, it.source)).values()
  jobs
    .sorted_by(job => (job.all(it => @has_card(it.noted)), job[0].drive, job[0].source))
    .map(job => "{name_of(job[0])}: {job.map(it => it.noted.title).join(", ")}")
}

// Gives the plan as `lines_of` does. The advice is read from a register with the carries done.
fn model_plan(start: World) -> List<Text> {
  var world = copy start, carried = List<Text>(), carry_lines = List<Text>()
  while world.next_carry(carried) is some((drive, spot)) {
    (before, after) = (world.all_work(), world.moved(drive, spot).all_work())
    carry_lines.push("carry {drive} to {spot}: {before.0 - after.0}+{before.1 - after.1}")
    carried.push(drive)
    world.kept[drive] = spot
  }

  register = Register(world)
  var copying = List<Chore>(), hearing = List<Chore>(), unfixable = List<(Text, Take)>()
  for noted in world.takes.sorted_by(it => (world.has_card(it), it.title)) {
    if world.is_written_off(noted) { continue }
    advised = register.advised_listens(noted.title)
    source = world.source(noted, advised) else {
      unfixable.push(("no_copy_left", noted))
      continue
    }

    targets = world.targets(noted)
    if targets.size < world.work(noted).0 { unfixable.push(("no_room", noted)) }
    copying.extend(targets.map(drive => Chore { drive, source, noted }))
    hearing.extend((advised + targets).map(drive => Chore { drive, source: "", noted }))
  }

  held_up = card_names.filter(card => {
    cards.one(maren(), Register(start).db, register.id(card)).status is :not_safe
  })

  card_rows = held_up.map(
    card => (
      unfixable.any(((_, it)) => it.card == card and not it.is_wiped),
      (copying + hearing).count(it => it.noted.card == card and not it.noted.is_wiped),
      card,
      copying.count(it => it.noted.card == card and not it.noted.is_wiped),
    )
  )

  card_rows.sorted().map(((is_stuck, in_all, card, to_copy)) => {
    "{card}: {to_copy}+{in_all - to_copy}{if is_stuck { ", not freed" } else { "" }}"
  })
    + carry_lines
    + world.job_lines(copying, it => "copy {it.source} to {it.drive}")
    + world.job_lines(hearing, it => "hear {it.drive}")
    + unfixable.map(((reason, noted)) => "{reason}: {noted.title}")
    + world.takes
      .filter(it => world.is_written_off(it))
      .map(it => "written_off: {it.title}")
      .sorted()
}

test "the plan is the one that a slow model makes" (_run: Int) {
  set_time_limit(5m)
  for _ in 0..10 {
    for world in [some_world(), crowded_world()] {
      expect lines_of(plan.whole(maren(), Register(world).db)) == model_plan(world)
    }
  }
}

// ## The register

// `ids` has each spot, card, drive and interview, by name.
data Register { db: State, tx: saved_state.Tx, ids: Map<Text, Text> = Map() }

fn maren() -> backend.User { backend.fake_user("maren") }

fn Register.id(self, name: Str) -> Text { @ids.get(name) else panic("not listed") }

fn Register.new(world: World) -> Register {
  tx = saved_state.fake_tx("maren", Clock.now(), Role.producer.rank())
  var register = Register { db: state.empty_state(), tx }
  register.fill(world)
  register
}

fn Register.fill(edit self, world: World) {
  for name in spot_names { @ids[name] = places.add(maren(), edit @db, edit @tx, name) }
  for label in drive_names + card_names {
    kind: records.Kind = if card_names.has(label) { :card } else { :drive }
    place_id = @id(world.kept.get(label) else "studio")
    @ids[label] = devices.add(maren(), edit @db, edit @tx, kind, DeviceDetails { label }, place_id)
  }

  for noted in world.takes.sorted_by(it => not it.is_wiped) { @note(noted) }
  for (name, mark) in world.marked {
    marks.set(maren(), edit @db, edit @tx, @id(name), mark, true)
  }

  for name in drive_names + card_names {
    if not world.kept.has(name) { devices.mark_lost(maren(), edit @db, edit @tx, @id(name)) }
  }

  for noted in world.takes.filter(it => world.is_written_off(it)) {
    write_offs.add(maren(), edit @db, edit @tx, @id(noted.title))
  }
}

fn Register.note(edit self, noted: Take) {
  id = interviews.add(maren(), edit @db, edit @tx, @id(noted.card), details_of(noted.title))
  @ids[noted.title] = id
  for drive, sound in noted.copies {
    _ = copies.record(maren(), edit @db, edit @tx, @id(drive), [id], [])
    if sound is :good { @hear(id, @id(drive)) }
    if sound is :faulty {
      copies.mark_faulty(maren(), edit @db, edit @tx, id, @id(drive), "")
    }
  }

  // This stands for a wipe from when the interview was still safe.
  if noted.is_wiped { @db.add_wipe(@id(noted.card), Stamp(@tx)) }
}

fn Register.hear(edit self, id: Str, drive_id: Str) {
  held = shown.copy_of(@db, maren(), id, drive_id)
  expect held.sound is :unheard
  _ = copies.mark_good(maren(), edit @db, edit @tx, Seen.of(held))
}

fn Register.advised_listens(self, title: Str) -> List<Text> {
  interviews.one(maren(), @db, @id(title)).needs.filter_map(step => {
    :listen(unheard) = step.need else return none
    Text(@db.label_of(maren(), unheard.drive_id))
  })
}

// ## Following the plan

// Each interview's work, counted from the advice on its own screen.
fn Register.advised_work(self) -> List<Int> {
  @db.interview_ids(maren()).map(id => {
    interviews.one(maren(), @db, id).needs.sum(step => match step.need {
      :listen(_) => 1
      :copy_away_from(_) => 2
      :two_copies => 4
    })
  })
}

// Returns the work that's been saved since `work` was counted, and brings that up to date.
fn Register.expect_no_more_work(self, edit work: List<Int>) -> Int {
  before = replace(edit work, @advised_work())
  for i, left in work { expect left <= before[i] }
  before.sum() - work.sum()
}

fn Register.in_one_place(self) -> List<Text> {
  risks.in_one_place(maren(), @db).map(it => it.interview_id)
}

fn Register.make_copy(edit self, id: Str, source_id: Str, drive_id: Str) {
  now = interviews.one(maren(), @db, id)
  expect if source_id == now.card.id {
    now.wiped is none and now.card.place is not none
  } else {
    now.copies.any(it => it.drive.id == source_id and is_usable(it))
  }

  _ = copies.record(maren(), edit @db, edit @tx, drive_id, [id], now.copies)
}

fn is_usable(held: ShownCopy) -> Bool { held.sound != :faulty and held.drive.place is not none }

test "following the plan harms nothing, and leaves at risk just what it can't fix" (_run: Int) {
  set_time_limit(5m)
  for _ in 0..10 {
    for world in [some_world(), crowded_world()] { follow_plan(world) }
  }
}

fn follow_plan(world: World) {
  var register = Register(world)
  var work = register.advised_work()
  (whole, savings) = (plan.whole(maren(), register.db), plan.savings(maren(), register.db))
  work_at_first = copy work
  for carry in whole.carries {
    expect carry.drive.place is not none
    expect not world.marked.has((carry.drive.details.label, :staying_put))
    expect not world.marked.has((carry.to.name, :temporary))
    exposed = register.in_one_place()
    devices.move(maren(), edit register.db, edit register.tx, Seen.of(carry.drive), carry.to.id)
    expect register.expect_no_more_work(edit work) == carry.saved.total()
    expect register.in_one_place().all(id => exposed.has(id))
  }

  for i, id in register.db.interview_ids(maren()) {
    saved = work_at_first[i] - work[i]
    expect savings.get(id)?.total() == if saved > 0 { some(saved) } else { none }
  }

  for job in whole.copies {
    expect not world.marked.has((job.drive.label, :full))
    for stop in [job.source, job.drive] {
      expect shown.device(register.db, maren(), stop.id).place?.name == stop.place
    }

    for it in job.interviews {
      register.make_copy(it.id, job.source.id, job.drive.id)
      expect register.expect_no_more_work(edit work) == 1
    }
  }

  for job in whole.listens {
    for listen in job.listens {
      register.hear(listen.interview.id, job.drive.id)
      expect register.expect_no_more_work(edit work) == 1
    }
  }

  expect risks.list(maren(), register.db).map(it => it.id).sorted()
    == whole.unfixable.map(it => it.interview.id).sorted()
}

// ## Trying everything

// Makes every copy that there's room for, and finds every unheard copy good. This knows no rule of
// the plan's, and returns the titles that are still at risk.
fn beyond_help(world: World) -> List<Text> {
  var register = Register(world)
  drives = drive_names.filter(it => world.kept.has(it))
  for noted in world.takes {
    held = drives.filter(it => noted.copies.get(it) is some(:good | :unheard))
    if held.is_empty() and not world.has_card(noted) { continue }
    for drive in drives {
      is_copied = not held.has(drive) and not world.marked.has((drive, :full))
      (id, drive_id) = (register.id(noted.title), register.id(drive))
      if is_copied {
        seen = interviews.one(maren(), register.db, id).copies
        _ = copies.record(maren(), edit register.db, edit register.tx, drive_id, [id], seen)
      }

      if is_copied or noted.copies.get(drive) == :unheard { register.hear(id, drive_id) }
    }
  }

  world.takes
    .map(it => it.title)
    .filter(title => not register.db.is_safe(register.id(title)))
    .sorted()
}

test "no carry puts an interview beyond help, and the plan gives up on no other" (_run: Int) {
  set_time_limit(5m)
  for _ in 0..10 {
    var world = crowded_world()
    whole = plan.whole(maren(), Register(world).db)
    var hopeless = beyond_help(world)
    for carry in whole.carries {
      world = world.moved(carry.drive.details.label, carry.to.name)
      before = replace(edit hopeless, beyond_help(world))
      expect hopeless.filter(title => not before.has(title)) == []
    }

    expect whole.unfixable.map(it => it.interview.title).sorted() == hopeless
  }
}
