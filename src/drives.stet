// What's on the drives, and what each could usefully be given.
import server/backend { User }
import ./shown { Risk, ShownCopy, ShownDevice, ShownInterview }
import ./state { State }

pub data DriveSummary { device: ShownDevice, checked: Int, unheard: Int, faulty: Int }

export query list(user: User, db: State) -> List<DriveSummary> {
  shown.devices(db, user, :drive).map(device => {
    verdicts =
      db.interviews_on_drive(user, device.id).map(id => db.copy_of(user, id, device.id).verdict)
    DriveSummary {
      device,
      checked: verdicts.count(it => it is :good(_)),
      unheard: verdicts.count(it => it is :unheard),
      faulty: verdicts.count(it => it is :faulty(_, _)),
    }
  })
}

// `title` and `risk` are those of the copy's interview.
pub data ListedCopy { held: ShownCopy, title: Text, risk: Risk }

// `wanted` has the interviews that a copy on this drive would bring closer to being safe.
pub data Drive { device: ShownDevice, copies: List<ListedCopy>, wanted: List<ShownInterview> }

export query one(user: User, db: State, id: Text) -> Drive {
  _ = db.device_of_kind(user, id, :drive)
  device = shown.device(db, user, id)
  at_risk = db.interviews_at_risk(user).map(it => shown.interview(db, user, it))
  Drive {
    copies: db.interviews_on_drive(user, id).reversed().map(it => listed_copy(db, user, it, id)),
    wanted: at_risk.filter(interview => is_wanted_on(device, interview)),
    device,
  }
}

pub data ListeningList { drive: ShownDevice, copies: List<ListedCopy> }

// The copies that nobody has heard, by drive, since that's what a listener plugs in.
export query to_listen_to(user: User, db: State) -> List<ListeningList> {
  claim if db.is_consistent() { succeeds }
  claim if succeeds {
    every group in result { group.is_true_to(db) }
  }

  claim if succeeds and db.is_consistent() {
    every id: Text {
      every drive_id: Text {
        if db.place_of_unheard_copy(id, drive_id) is not none {
          any group in result { group.drive.id == drive_id }
        }
      }
    }
  }

  in_use = shown.devices(db, user, :drive).filter(drive => drive.place is not none)
  groups = in_use.map(drive => waiting_on(db, user, drive))
  waiting = groups.filter(group => not group.copies.is_empty())

  // A drive with an unheard copy isn't filtered out.
  prove every group in groups {
    every id: Text {
      if db.place_of_unheard_copy(id, group.drive.id) is not none {
        any kept in waiting { kept.drive.id == group.drive.id }
      }
    }
  }

  waiting
}

fn waiting_on(db: State, user: User, drive: ShownDevice) -> ListeningList {
  claim if db.is_consistent() { succeeds }
  claim if succeeds { result.drive.id == drive.id }
  claim if succeeds and drive.is_true_to(db) and drive.place is not none { result.is_true_to(db) }

  unheard = db.interviews_on_drive(user, drive.id)
    .filter(id => db.copies.get((id, drive.id))?.verdict == :unheard)
  ListeningList { drive, copies: unheard.map(id => listed_copy(db, user, id, drive.id)) }
}

// It has every unheard copy on its drive, and nothing that's faulty, checked or lost.
spec fn ListeningList.is_true_to(self, db: State) -> Bool {
  shows_no_others = every row in @copies {
    row.held.drive.id == @drive.id
      and db.place_of_unheard_copy(row.held.interview_id, @drive.id) is not none
  }

  shows_them_all = every id: Text {
    if db.place_of_unheard_copy(id, @drive.id) is not none {
      any row in @copies { row.held.interview_id == id }
    }
  }

  @drive.is_true_to(db) and shows_no_others and shows_them_all
}

fn listed_copy(db: State, user: User, interview_id: Text, drive_id: Str) -> ListedCopy {
  claim if db.is_consistent() and db.copies.row((interview_id, drive_id)) is not none { succeeds }
  claim if succeeds {
    result.held.interview_id == interview_id and result.held.drive.id == drive_id
  }

  interview = shown.interview(db, user, interview_id)
  held = shown.copy_of(db, user, interview_id, drive_id)
  ListedCopy { held, title: interview.details.title, risk: interview.risk }
}

fn is_wanted_on(drive: ShownDevice, interview: ShownInterview) -> Bool {
  place = drive.place else return false
  interview.needs.any(step => match step.need {
    :listen(_) => false
    :copy_away_from(place_id) => place_id != place.id
    :two_copies => interview.risk is :still_on_card
  })
}
