// An earlier release saved rows that would now be refused. These tests put such rows in the tables
// directly, and then call the mutations and the rules as the server would.
import calls { Edit, Seen }
import tasks
import server/backend
import server/saved_state
import ./account
import ./devices
import ./helpers { details_of }
import ./interviews
import ./places
import ./records { Device, DeviceDetails, Interview, InterviewDetails, Place, Stamp }
import ./roles { Role }
import ./shown
import ./state { State }

fn ann() -> backend.User { backend.fake_user("ann") }

// Fails if the mutation or a rule refuses the change.
fn save(edit db: State, change: fn(edit State, edit saved_state.Tx)) {
  _ = tasks.sleep(1s)  // so that this change makes other ids than the last
  before = copy db
  var tx = saved_state.fake_tx("ann", Clock.now(), Role.assistant.rank())
  change(edit db, edit tx)
  saved_state.run_rules(before, db, edit tx)
  expect tx.broken_rule is none
}

// A person, a place and a drive are called "Studio", and another of each has this name.
fn with_twins(name: Text) -> State {
  var db = state.empty_state()
  for (id, label) in [(Text("first"), Text("Studio")), (Text("ann"), name)] {
    placed = Stamp { user_id: id, at: Moment.epoch() }
    db.names.put(id, label)
    db.places.put(id, Place { name: label })
    db.devices.put(id, Device {
      kind: :drive,
      details: DeviceDetails { label },
      whereabouts: :kept(id),
      placed,
    })
  }

  db
}

test "a drive can be moved to either of two Studios, and either can be renamed" {
  var db = with_twins("Studio\u{2800}")
  listed = places.list(ann(), db)
  expect listed.map(it => Text(it.name)).sorted() == ["Studio", "Studio\u{2800}"]
  for place_id in ["ann", "first"] {
    seen = Seen.of(shown.device(db, ann(), "first"))
    save(edit db, (rows, tx) => devices.move(ann(), edit rows, edit tx, seen, place_id))
    expect shown.device(db, ann(), "first").place?.id == place_id
  }

  place = listed[each(0, 1)]
  save(edit db, (rows, tx) => {
    _ = places.rename(ann(), edit rows, edit tx, place.id, Edit.of(place.name, "Loft"))
  })

  expect db.places.get(place.id)?.name == "Loft"
}

test "a saved name that would now be refused can be kept when its form is saved" {
  name = each("Studio\u{2800}", "\u{2800}", "\u{202e}oidutS\u{202c}", "Edit\nsuite")
  var db = with_twins(name)
  noted = DeviceDetails { label: name, note: "Orange case" }
  save(edit db, (rows, tx) => {
    _ = account.rename(ann(), edit rows, edit tx, Edit.of(name, name))
    _ = places.rename(ann(), edit rows, edit tx, "ann", Edit.of(name, name))
    _ = devices.update(
      ann(),
      edit rows,
      edit tx,
      "ann",
      Edit.of(DeviceDetails { label: name }, noted),
    )
  })

  expect db.devices.get("ann")?.details == noted
}

// Its card and its interview have the id "old".
fn with_interview(details: InterviewDetails) -> State {
  var db = with_twins("Home")
  stamp = Stamp { user_id: "ann", at: Moment.epoch() }
  db.devices.put("old", Device {
    kind: :card,
    details: DeviceDetails { label: "SD 1" },
    whereabouts: :lost,
    placed: stamp,
  })

  db.add_interview("old", Interview { round: ("old", 0), details, noted: stamp })
  db
}

fn correct(edit db: State, details: InterviewDetails) {
  change = Edit.of(interviews.one(ann(), db, "old").details, details)
  save(edit db, (rows, tx) => {
    _ = interviews.update(ann(), edit rows, edit tx, "old", change)
  })

  expect interviews.one(ann(), db, "old").details == details
}

test "an interview from the year 0027 keeps its date until that's corrected" {
  saved = details_of("Pilot", day: "0027-01-05")
  var db = with_interview(saved)
  expect interviews.one(ann(), db, "old").details == saved
  correct(edit db, InterviewDetails { ..saved, note: "Windy" })
  correct(edit db, details_of("Pilot", day: "2027-01-05"))
}

type Year = Int where 1 <= it <= 2026

test "a date is accepted exactly when it's from 1900 on, or is left as it was" (
  was: Year,
  now: Year,
) {
  (saved, wanted) = (
    details_of("Pilot", day: "{was.zero_pad(4)}-12-31"),
    details_of("Pilots", day: "{now.zero_pad(4)}-12-31"),
  )
  var db = with_interview(saved)
  if now >= 1900 or now == was {
    correct(edit db, wanted)
  } else {
    var tx = saved_state.fake_tx("ann", Clock.now(), Role.assistant.rank())
    expect interviews.update(
      ann(),
      edit db,
      edit tx,
      "old",
      Edit.of(saved, wanted),
    ) fails calls.CallError(e) and e.field == "recorded_on"
  }
}
