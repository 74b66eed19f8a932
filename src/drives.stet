// What's on the drives, and what each could usefully be given.
import server/backend { User }
import ./shown { Risk, ShownCopy, ShownDevice, ShownInterview }
import ./state { State }

pub data DriveSummary { device: ShownDevice, checked: Int, unheard: Int, faulty: Int }

export query list(user: User, db: State) -> List<DriveSummary> {
  shown.devices(db, user, :drive).map(device => {
    verdicts =
      db.interviews_on_drive(user, device.id).map(id => db.copy_of(user, id, device.id).verdict)
    DriveSummary {
      device,
      checked: verdicts.count(it => it is :good(_)),
      unheard: verdicts.count(it => it is :unheard),
      faulty: verdicts.count(it => it is :faulty(_, _)),
    }
  })
}

// `title` and `risk` are those of the copy's interview.
pub data ListedCopy { held: ShownCopy, title: Text, risk: Risk }

// `wanted` has the interviews that a copy on this drive would bring closer to being safe.
pub data Drive { device: ShownDevice, copies: List<ListedCopy>, wanted: List<ShownInterview> }

export query one(user: User, db: State, id: Text) -> Drive {
  _ = db.device_of_kind(user, id, :drive)
  device = shown.device(db, user, id)
  at_risk = db.interviews_at_risk(user).map(it => shown.interview(db, user, it))
  Drive {
    copies: db.interviews_on_drive(user, id).reversed().map(it => listed_copy(db, user, it, id)),
    wanted: at_risk.filter(interview => is_wanted_on(device, interview)),
    device,
  }
}

pub data ListeningList { drive: ShownDevice, copies: List<ListedCopy> }

// The copies that nobody has heard, by drive, since that's what a listener plugs in.
export query to_listen_to(user: User, db: State) -> List<ListeningList> {
  var lists = List<ListeningList>()
  for drive in shown.devices(db, user, :drive) {
    unheard = db.interviews_on_drive(user, drive.id)
      .filter(id => db.copy_of(user, id, drive.id).verdict is :unheard)
    if drive.place is none or unheard.is_empty() { continue }
    lists.push(ListeningList {
      drive,
      copies: unheard.map(id => listed_copy(db, user, id, drive.id)),
    })
  }

  lists
}

fn listed_copy(db: State, user: User, interview_id: Text, drive_id: Str) -> ListedCopy {
  interview = shown.interview(db, user, interview_id)
  held = shown.copy_of(db, user, interview_id, drive_id)
  ListedCopy { held, title: interview.details.title, risk: interview.risk }
}

fn is_wanted_on(drive: ShownDevice, interview: ShownInterview) -> Bool {
  place = drive.place else return false
  interview.needs.any(step => match step.need {
    :listen(_) => false
    :copy_away_from(place_id) => place_id != place.id
    :two_copies => interview.risk != :no_copy_left
  })
}
