// These tests break each rule on purpose. The mutations never do, so nothing else would notice if a
// rule were weakened or removed. Each names the rule, so that another can't stand in for it.
import ./helpers { details_of }
import ./records { DeviceDetails, Verdict, Whereabouts }

fn stamp(user_id: Str) -> Stamp { Stamp { user_id, at: Moment.epoch() } }

fn put_device(edit db: State, id: Str, kind: Kind, whereabouts: Whereabouts) {
  details = DeviceDetails { label: id }
  db.devices.put(id, Device { kind, details, whereabouts, placed: stamp("ann") })
}

fn note(edit db: State, id: Str, card_id: Str, earlier_wipes: Int = 0) {
  db.interviews.put(id, Interview {
    round: (card_id, earlier_wipes),
    details: details_of(id),
    noted: stamp("ann"),
  })
}

fn put_copy(edit db: State, id: Str, drive_id: Str, verdict: Verdict = :unheard) {
  db.copies.put((id, drive_id), DriveCopy { made: stamp("ann"), verdict })
}

pub fn empty_state() -> State { State {} }

// The card holds one interview, which has checked copies in two places.
fn sample_state() -> State {
  var db = State {}
  for id in ["studio", "home", "van"] { db.places.insert(id, Place { name: id }) }
  put_device(edit db, "card", :card, :kept("studio"))
  put_device(edit db, "red", :drive, :kept("studio"))
  put_device(edit db, "blue", :drive, :kept("home"))
  put_device(edit db, "spare", :card, :kept("studio"))
  note(edit db, "ferryman", "card")
  for drive_id in ["red", "blue"] { put_copy(edit db, "ferryman", drive_id, :good(stamp("ann"))) }
  db
}

// Returns the name of the rule that this edit breaks, if any. Maren is the producer.
fn broken_by(
  user_id: Str,
  make_edit: fn(edit State),
  before: State = sample_state(),
  adds_entry: Bool = true,
) -> Text? {
  role: Role = if user_id == "maren" { :producer } else { :assistant }
  var after = copy before, tx = saved_state.fake_tx(user_id, Moment.epoch(), role.rank())
  make_edit(edit after)
  if adds_entry { after.log(edit tx, "made a change") }
  saved_state.run_rules(before, after, edit tx)
  tx.broken_rule.map(broken => "{broken.text()}")
}

// ## Wipes

fn wipe(edit db: State, user_id: Str = "maren") { db.wipes.put(("card", 0), stamp(user_id)) }

test "only the producer wipes a card, and that's never undone" {
  rule = "only the producer wipes a card, and that's never undone"
  expect broken_by("maren", db => wipe(edit db)) is none
  expect broken_by(each("ann", "maren"), db => wipe(edit db, "ann")) == rule

  var wiped = sample_state()
  wipe(edit wiped)
  expect broken_by("maren", db => db.wipes.remove(("card", 0)), before: wiped) == rule
  later = Stamp { user_id: "maren", at: Moment.epoch() + 1h }
  expect broken_by("maren", db => db.wipes.put(("card", 0), later), before: wiped) == rule
}

test "a lost or empty card isn't wiped" {
  rule = "a lost or empty card isn't wiped"
  var mislaid = sample_state()
  put_device(edit mislaid, "card", :card, :lost)
  expect broken_by("maren", db => wipe(edit db), before: mislaid) == rule

  holds_nothing = each("spare", "red", "unlisted")
  expect broken_by("maren", db => db.wipes.put((holds_nothing, 0), stamp("maren"))) == rule

  var wiped = sample_state()
  wipe(edit wiped)
  expect broken_by("maren", db => db.wipes.put(("card", 1), stamp("maren")), before: wiped) == rule
}

test "a card is only wiped when every interview on it is safe" {
  var risky = sample_state()
  match each(0..6) {
    0 => put_device(edit risky, "blue", :drive, :lost)
    1 => put_device(edit risky, "blue", :drive, :kept("studio"))
    2 => put_copy(edit risky, "ferryman", "blue", :unheard)
    3 => put_copy(edit risky, "ferryman", "blue", :faulty(stamp("ann"), ""))
    4 => risky.copies.remove(("ferryman", "blue"))
    else => note(edit risky, "baker", "card")
  }

  expect broken_by("maren", db => wipe(edit db), before: risky)
    == "a card is only wiped when every interview on it is safe"
}

// ## Interviews

test "an interview stays on its card, unless the producer removes it" {
  rule = "an interview stays on its card, unless the producer removes it"
  expect broken_by("maren", db => db.remove_interview("ferryman")) is none
  expect broken_by("ann", db => db.remove_interview("ferryman")) == rule
  expect broken_by(each("ann", "maren"), db => note(edit db, "ferryman", "spare")) == rule
}

test "an interview can't be slipped in under an earlier wipe" {
  rule = "an interview stays on its card, unless the producer removes it"
  var wiped = sample_state()
  wipe(edit wiped)
  expect broken_by("ann", db => note(edit db, "baker", "card", 1), before: wiped) is none
  expect broken_by("ann", db => note(edit db, "baker", "card", each(0, 2)), before: wiped) == rule
}

test "only a producer changes the title or date of an interview that has a good copy" {
  rule = "only a producer changes the title or date of an interview that has a good copy"
  var before = sample_state()
  put_copy(edit before, "ferryman", "blue", :unheard)
  if each(false, true) { put_device(edit before, "red", :drive, :lost) }
  changed = each(details_of("skipper"), details_of("ferryman", day: "2027-01-01"))
  noted = records.InterviewDetails { ..details_of("ferryman"), program: "Tides", note: "Windy" }
  expect broken_by("ann", db => correct(edit db, changed), before: before) == rule
  expect broken_by("maren", db => correct(edit db, changed), before: before) is none
  expect broken_by("ann", db => correct(edit db, noted), before: before) is none

  put_copy(edit before, "ferryman", "red", :faulty(stamp("ann"), ""))
  expect broken_by("ann", db => correct(edit db, changed), before: before) is none
}

fn correct(edit db: State, details: records.InterviewDetails) {
  _ = db.interviews.update("ferryman", row => { row.details = details })
}

fn redate(edit db: State, day: Str) {
  _ = db.interviews.update("ferryman", row => { row.details = details_of("ferryman", day: day) })
}

test "no interview is given a date before 1900, though one that's saved can stay" {
  rule = "no interview is given a date before 1900"
  expect broken_by("maren", db => redate(edit db, "1900-01-01")) is none
  expect broken_by("maren", db => redate(edit db, "1899-12-31")) == rule

  var older = sample_state()
  redate(edit older, "0027-01-05")
  expect broken_by("maren", db => redate(edit db, "0027-01-06"), before: older) == rule
  expect broken_by("ann", db => {
    _ = db.interviews.update("ferryman", row => { row.details.note = "Windy" })
  }, before: older) is none
}

// ## Copies

test "no copy is recorded on a lost drive, or found good there" {
  rule = "no copy is recorded on a lost drive, or found good there"
  var lost = sample_state()
  note(edit lost, "baker", "card")
  put_device(edit lost, "red", :drive, :lost)
  (good, remade) = (Verdict.good(stamp("bo")), DriveCopy { made: stamp("bo") })
  expect broken_by("ann", db => put_copy(edit db, "baker", "red"), before: lost) == rule
  expect broken_by("bo", db => db.copies.put(("ferryman", "red"), remade), before: lost) == rule
  expect broken_by("bo", db => put_copy(edit db, "ferryman", "red", good), before: lost) == rule

  bad_news = each(Verdict.unheard, Verdict.faulty(stamp("bo"), ""))
  expect broken_by("bo", db => put_copy(edit db, "ferryman", "red", bad_news), before: lost) is none
  expect broken_by("bo", db => db.copies.remove(("ferryman", "red")), before: lost) is none
}

// ## Write-offs

// The card is lost, with Choir, which has no copy.
fn after_a_loss() -> State {
  var db = sample_state()
  note(edit db, "choir", "card")
  put_device(edit db, "card", :card, :lost)
  db
}

fn write_off(edit db: State, id: Str = "choir", user_id: Str = "maren") {
  db.write_offs.put(id, stamp(user_id))
}

test "only a producer writes off an interview, and only one that has no copy left" {
  rule = "only a producer writes off an interview, and only one that has no copy left"
  var db = after_a_loss()
  note(edit db, "baker", "spare")
  expect broken_by("maren", it => write_off(edit it), before: db) is none
  expect broken_by(each("ann", "maren"), it => write_off(edit it, user_id: "ann"), before: db)
    == rule
  for id in ["ferryman", "baker", "unlisted"] {
    expect broken_by("maren", it => write_off(edit it, id), before: db) == rule
  }

  write_off(edit db, user_id: "bo")
  expect broken_by("maren", it => write_off(edit it), before: db) == rule
  expect broken_by("maren", it => it.write_offs.remove("choir"), before: db) is none
  expect broken_by("ann", it => it.write_offs.remove("choir"), before: db) == rule
}

test "a write-off ends when its interview has a card or a copy again" {
  rule = "a write-off ends when its interview has a card or a copy again"
  var before = after_a_loss()
  write_off(edit before)
  is_card_found = each(true, false)
  expect broken_by("ann", db => find_choir(edit db, is_card_found), before: before) == rule
  expect broken_by("maren", db => db.interviews.remove("choir"), before: before) == rule
  expect broken_by("ann", before: before, db => {
    find_choir(edit db, is_card_found)
    db.write_offs.remove("choir")
  }) is none
}

fn find_choir(edit db: State, is_card_found: Bool) {
  if is_card_found {
    put_device(edit db, "card", :card, :kept("van"))
  } else {
    put_copy(edit db, "choir", "red")
  }
}

// ## Who did what

test "nobody records a copy or a check in someone else's name" {
  rule = "nobody records a copy or a check in someone else's name"
  var uncopied = sample_state()
  uncopied.copies.remove(("ferryman", "red"))
  expect broken_by("ann", db => put_copy(edit db, "ferryman", "red"), before: uncopied) is none
  expect broken_by("bo", db => put_copy(edit db, "ferryman", "red"), before: uncopied) == rule

  by_bo = each(Verdict.good(stamp("bo")), Verdict.faulty(stamp("bo"), ""))
  expect broken_by("bo", db => put_copy(edit db, "ferryman", "red", by_bo)) is none
  expect broken_by("maren", db => put_copy(edit db, "ferryman", "red", by_bo)) == rule
}

test "a copy that's made again doesn't keep its check" {
  rule = "nobody records a copy or a check in someone else's name"
  remade = DriveCopy { made: stamp("bo"), verdict: :good(stamp("bo")) }
  expect broken_by("bo", db => db.copies.put(("ferryman", "red"), remade)) == rule
}

test "nobody notes an interview, or moves a card or a drive, in someone else's name" {
  rule = "nobody notes an interview, or moves a card or a drive, in someone else's name"
  expect broken_by("bo", db => note(edit db, "baker", "card")) == rule
  expect broken_by("bo", db => put_device(edit db, each("red", "new"), :drive, :lost)) == rule
  expect broken_by("bo", db => {
    _ = db.interviews.update("ferryman", row => { row.noted = stamp("bo") })
  }) == rule

  expect broken_by("maren", db => {
    _ = db.interviews.update("ferryman", row => { row.details.title = "Skipper" })
    _ = db.devices.update("red", row => { row.details.label = "Crimson" })
  }) is none
}

test "the history is only added to" {
  rule = "the history is only added to"
  event = Event { stamp: stamp("ann"), text: "listed the place Van", subject_ids: [] }
  expect broken_by("ann", db => db.history.put("1", event)) is none

  var logged = sample_state()
  logged.history.put("1", event)
  expect broken_by("maren", db => db.history.remove("1"), before: logged) == rule
  expect broken_by("maren", db => db.history.put("1", Event { ..event, text: "" }), before: logged)
    == rule
}

test "every change to the register is in the history" {
  table_number = each(0..5)
  expect broken_by("maren", db => change_table(edit db, table_number)) is none
  expect broken_by("maren", db => change_table(edit db, table_number), adds_entry: false)
    == "every change to the register is in the history"
  expect broken_by("ann", db => db.names.put("ann", "Ann"), adds_entry: false) is none
}

fn change_table(edit db: State, table_number: Int) {
  match table_number {
    0 => db.places.remove("van")
    1 => db.devices.remove("spare")
    2 => _ = db.interviews.update("ferryman", row => { row.details.title = "Skipper" })
    3 => db.copies.remove(("ferryman", "red"))
    else => wipe(edit db)
  }
}

test "a write-off is in the history" {
  expect broken_by("maren", db => write_off(edit db), before: after_a_loss(), adds_entry: false)
    == "every change to the register is in the history"
}

test "a change of one's own name is in the history" {
  var named = sample_state()
  named.names.put("ann", "Ann")
  expect broken_by("ann", db => db.names.put("ann", "Anna"), before: named) is none
  expect broken_by("ann", db => db.names.put("ann", "Ann"), before: named, adds_entry: false)
    is none
  expect broken_by("ann", db => db.names.put("ann", "ANN"), before: named, adds_entry: false)
    == "a change of one's own name is in the history"
}

test "an entry in the history says truly who made it, and when" {
  rule = "an entry in the history says truly who made it, and when"
  event = Event { stamp: stamp("ann"), text: "listed the place Van", subject_ids: [] }
  expect broken_by(each("bo", "maren"), db => db.history.put("1", event)) == rule

  misdated = Event { ..event, stamp: Stamp { user_id: "ann", at: Moment.epoch() + 1h } }
  expect broken_by("ann", db => db.history.put("1", misdated)) == rule
}

// ## The team

test "a change that nobody signed in to make can't touch the register" {
  expect broken_by("", db => db.places.remove("van")) == "a visitor doesn't change the register"
}

test "an invitation ends when someone who sent it is disabled or demoted" {
  var db = sample_state(), tx = saved_state.fake_tx("maren", Moment.epoch(), Role.producer.rank())
  allowed = members.allowed_by_app()
  di = members.add_account(edit tx, "di@example.com", members.no_password(), database).id
  eve = members.add_account(edit tx, "eve@example.com", members.no_password(), database).id
  members.set_role(edit tx, di, Role.producer.rank(), allowed, database)
  db.inviters.insert(eve, [di])
  saved_state.run_rules(db, db, edit tx)
  expect tx.broken_rule is none

  if each(true, false) {
    members.disable(edit tx, di, allowed, database)
  } else {
    members.set_role(edit tx, di, Role.assistant.rank(), allowed, database)
  }

  saved_state.run_rules(db, db, edit tx)
  expect tx.broken_rule.map(broken => "{broken.text()}")
    == "an invitation ends when someone who sent it is disabled or demoted"
}

// ## Names

test "only a producer can set someone else's name" {
  rule = "only a producer can set someone else's name"
  expect broken_by(each("ann", "maren"), db => db.names.put("ann", "Ann")) is none
  expect broken_by("bo", db => db.names.put("ann", "Ann")) == rule
}

test "nothing is given a name that's in use, though twins that are saved can still be moved" {
  rule = "nothing is given a name that's in use"
  expect broken_by("ann", db => db.places.put(each("van", "new"), Place { name: "Home" })) == rule
  expect broken_by("ann", db => put_device(edit db, "RED", :drive, :lost)) == rule
  expect broken_by("ann", db => put_device(edit db, "RED", :card, :lost)) is none
  expect broken_by("maren", db => {
    for id in ["ann", "bo"] { db.names.put(id, "Ann") }
  }) == rule

  var twins = sample_state()
  put_device(edit twins, "RED", :drive, :kept("van"))
  expect broken_by("ann", db => put_device(edit db, "RED", :drive, :lost), before: twins) is none
}

test "no new name has a control character, though one that's saved can stay" {
  rule = "no new name has a control character, or one that sets its direction"
  name = each("Edit\nsuite", "\u{202e}nnA")
  expect broken_by("ann", db => db.names.put("ann", name)) == rule
  expect broken_by("ann", db => db.places.put(each("van", "new"), Place { name })) == rule
  expect broken_by("ann", db => put_device(edit db, name, :drive, :lost)) == rule

  var older = sample_state()
  put_device(edit older, name, :drive, :kept("van"))
  expect broken_by("ann", db => put_device(edit db, name, :drive, :lost), before: older) is none
}

// ## Saved rows

test "a card never becomes a drive" {
  rule = "a card stays a card, and a drive a drive"
  expect broken_by("ann", db => put_device(edit db, "card", :card, :lost)) is none
  expect broken_by("ann", db => put_device(edit db, "card", :drive, :lost)) == rule
}

test "things are only kept in places that are listed" {
  rule = "things are only kept in listed places"
  expect broken_by("ann", db => put_device(edit db, "red", :drive, :kept("van"))) is none
  expect broken_by("ann", db => put_device(edit db, "red", :drive, :kept("moon"))) == rule
  expect broken_by("ann", db => db.places.remove("van")) is none
  expect broken_by("ann", db => db.places.remove("home")) == rule
}

test "each interview's card is listed" {
  rule = "each interview's card is listed"
  expect broken_by("ann", db => note(edit db, "baker", "spare")) is none
  expect broken_by("ann", db => note(edit db, "baker", each("red", "unlisted"))) == rule
  expect broken_by("ann", db => db.devices.remove("spare")) is none
  expect broken_by("ann", db => db.devices.remove("card")) == rule
}

test "each copy's interview and drive are listed" {
  rule = "each copy's interview and drive are listed"
  expect broken_by("ann", db => put_copy(edit db, "unlisted", "red")) == rule
  expect broken_by("ann", db => put_copy(edit db, "ferryman", each("spare", "unlisted"))) == rule
  expect broken_by("maren", db => db.devices.remove("red")) == rule
  expect broken_by("maren", db => db.interviews.remove("ferryman")) == rule
}

test "rows are inconsistent if a wipe is missing, or an interview is in a round that hasn't begun" {
  var db = sample_state()
  wipe(edit db)
  note(edit db, "baker", "card", 1)
  expect db.all_rows_agree()
  if each(true, false) {
    db.wipes.put(("card", 2), stamp("maren"))
  } else {
    note(edit db, "baker", "card", 2)
  }

  expect not db.all_rows_agree()
}

test "with no cards listed before, as at a start, every row is tested" {
  var gapped = State {}
  gapped.wipes.put(("card", 1), stamp("maren"))
  expect broken_by("ann", _ => {}, before: gapped) == "the register is consistent"
}
