// What to carry, copy and listen to. Like what's safe, this is worked out afresh and never saved.
import extra/text_order
import server/backend { User }
import ./outline { Case, Outline }
import ./records { Kind }
import ./remedies { Obstacle }
import ./shown { ShownCopy, ShownDevice, ShownPlace }
import ./state { State }
import ./stock { Work }

pub data Plan {
  cards: List<CardWork>,
  carries: List<PlannedCarry>,
  copies: List<CopyJob>,
  listens: List<ListenJob>,
  unfixable: List<Unfixable>,
}

// A card or a drive, with the name of the place where the carries would leave it.
pub data Station { id: Text, kind: Kind, label: Text, place: Text }

pub data Subject { id: Text, title: Text, is_card_gone: Bool, is_written_off: Bool }

pub data CardWork { card: Station, work: Work, can_be_freed: Bool }
pub data PlannedCarry { drive: ShownDevice, to: ShownPlace, saved: Work }
pub data CopyJob { source: Station, drive: Station, interviews: List<Subject> }
pub data ListenJob { drive: Station, listens: List<Listen> }

// `held` is none while the copy is only planned.
pub data Listen { interview: Subject, held: ShownCopy? }

pub data Unfixable { interview: Subject, obstacle: Obstacle }

export query whole(user: User, db: State) -> Plan {
  outline = Outline(db, user)
  stations = stations_after(db, user, outline)
  var cases = outline.cases.map(case => (subject_of(db, user, case), case))
  cases.sort_by(((subject, _)) => {
    (subject.is_written_off, not subject.is_card_gone, text_order.sort_key(subject.title))
  })

  Plan {
    cards: card_work(outline.cases, stations),
    carries: outline.carries.map(it => PlannedCarry {
      drive: shown.device(db, user, it.carry.drive_id),
      to: ShownPlace { id: it.carry.place_id, name: db.place(user, it.carry.place_id).name },
      saved: it.saved,
    }),
    copies: copy_jobs(cases, stations),
    listens: listen_jobs(db, user, cases, stations),
    unfixable: cases.filter_map(((interview, case)) => Unfixable {
      interview,
      obstacle: try case.remedy.obstacle,
    }),
  }
}

// The work that the carries would save each interview, by its id, for those that they help.
export query savings(user: User, db: State) -> Map<Text, Work> {
  helped = Outline(db, user).cases.filter(case => case.saved.total() > 0)
  Map.of(helped, case => (case.holding.interview_id, case.saved))
}

// These are by id.
type Stations = Map<Text, Station>

fn stations_after(db: State, user: User, outline: Outline) -> Stations {
  cards = outline.cases.filter_map(it => it.holding.card).map(it => (it.id, it.place_id))
  Map.of(cards + outline.drives.map(it => (it.id, it.place_id)), ((id, place_id)) => {
    device = db.device(user, id)
    place = db.place(user, place_id).name
    (id, Station { id, kind: device.kind, label: device.details.label, place })
  })
}

fn station(stations: Stations, id: Str) -> Station {
  stations.get(id) else panic("the plan uses nothing that's lost")
}

fn Station.sort_key(self) -> Text { text_order.sort_key(@label) }

fn subject_of(db: State, user: User, case: Case) -> Subject {
  id = case.holding.interview_id
  Subject {
    id,
    title: db.title_of(user, id),
    is_card_gone: case.holding.card is none,
    is_written_off: db.write_off_of(user, id) is not none,
  }
}

fn card_work(cases: [Case], stations: Stations) -> List<CardWork> {
  var by_card = Map<Text, CardWork>()
  for case in cases {
    card = case.holding.card else continue
    untouched = CardWork { card: station(stations, card.id), work: Work {}, can_be_freed: true }
    edit row = by_card.get_or_insert(card.id, untouched)
    row.work.copies += case.remedy.copies.size
    row.work.listens += case.remedy.copies.size + case.remedy.listens.size
    if case.remedy.obstacle is not none { row.can_be_freed = false }
  }

  by_card.values().sorted_by(it => (not it.can_be_freed, it.work.total(), it.card.sort_key()))
}

fn copy_jobs(cases: [(Subject, Case)], stations: Stations) -> List<CopyJob> {
  var by_route = Map<(Text, Text), List<Subject>>()
  for (subject, case) in cases {
    for new in case.remedy.copies {
      by_route.get_or_insert((new.source_id, new.drive.id), []).push(subject)
    }
  }

  jobs = by_route.map(((source_id, drive_id), interviews) => CopyJob {
    source: station(stations, source_id),
    drive: station(stations, drive_id),
    interviews,
  })

  jobs.sorted_by(job => {
    (not job.interviews.any(it => it.is_card_gone), job.drive.sort_key(), job.source.sort_key())
  })
}

fn listen_jobs(
  db: State,
  user: User,
  cases: [(Subject, Case)],
  stations: Stations,
) -> List<ListenJob> {
  var by_drive = Map<Text, List<Listen>>()
  for (interview, case) in cases {
    for drive_id in case.remedy.listens {
      held = shown.copy_of(db, user, interview.id, drive_id)
      by_drive.get_or_insert(drive_id, []).push(Listen { interview, held })
    }

    for new in case.remedy.copies {
      by_drive.get_or_insert(new.drive.id, []).push(Listen { interview, held: none })
    }
  }

  jobs = by_drive.map((id, listens) => ListenJob { drive: station(stations, id), listens })
  jobs.sorted_by(
    job => (not job.listens.any(it => it.interview.is_card_gone), job.drive.sort_key())
  )
}
