// Turns one interview's advice into copies and listens on named drives.
import ./safety { UsableCopy }
import ./stock { Drive, Holding }

// The source is a card or a drive.
pub data NewCopy { source_id: Text, drive: Drive }

pub type Obstacle = no_copy_left | no_room

// `listens` has the drives whose recorded copies are to be heard. Each new copy is heard as well.
pub data Remedy { copies: List<NewCopy>, listens: List<Text>, obstacle: Obstacle? }

// The drives are in the order of their names.
pub fn remedy(holding: Holding, drives: [Drive]) -> Remedy {
  // Doing it makes the interview safe, unless it gives a reason, and then that reason is true.
  claim (result.obstacle is none) == stock.is_safe(once_done(holding, result))
  claim (result.obstacle == :no_copy_left) == (holding.card is none and holding.copies.is_empty())
  claim (result.obstacle is none) == stock.could_be_made_safe(holding.card, holding.copies, drives)
  claim if result.obstacle == :no_room {
    every drive in drives {
      drive.is_full or once_done(holding, result).any(it => it.place_id == drive.place_id)
    }
  }

  claim every it in result.copies {
    drives.has(it.drive) and not it.drive.is_full and is_source(holding, it.source_id)
  }

  claim every it in result.copies {
    every held in holding.copies { held.place_id != it.drive.place_id }
  }

  claim every id in result.listens {
    any held in holding.copies { held.drive_id == id and not held.is_checked }
  }

  listens = advised_listens(holding)
  source_id = source(holding, drives, listens)
    else return Remedy { copies: [], listens, obstacle: :no_copy_left }

  var copies = List<NewCopy>()
  for done in 0..holding.work().copies {
    invariant copies.size == done
    invariant every i in 1..copies.size { copies[i].drive.place_id != copies[0].drive.place_id }

    drive = target(holding, drives, copies)
      else return Remedy { copies, listens, obstacle: :no_room }
    copies.push(NewCopy { source_id, drive })
  }

  Remedy { copies, listens, obstacle: none }
}

fn advised_listens(holding: Holding) -> List<Text> {
  claim every id in result {
    any held in holding.copies { held.drive_id == id and not held.is_checked }
  }

  // They'd leave a checked copy in each place that has a copy, up to two.
  claim if not holding.copies.is_empty() {
    any held in holding.copies { held.is_checked or result.has(held.drive_id) }
  }

  claim if stock.places_holding(holding.copies) == 2 {
    any a in holding.copies {
      any b in holding.copies {
        a.place_id != b.place_id
          and (a.is_checked or result.has(a.drive_id))
          and (b.is_checked or result.has(b.drive_id))
      }
    }
  }

  safety.needs(holding.copies).filter_map(need => {
    if need is :listen(unheard) { unheard.drive_id } else { none }
  })
}

fn source(holding: Holding, drives: [Drive], listens: [Text]) -> Text? {
  if holding.card is some(card) { return card.id }
  checked = holding.copies.filter(it => it.is_checked)
  first_by_name = checked.min_by(held => {
    drives.find_where(it => it.id == held.drive_id) else panic("a usable copy's drive isn't lost")
  })

  first_by_name?.drive_id else try listens.first()
}

fn target(holding: Holding, drives: [Drive], planned: [NewCopy]) -> Drive? {
  with_card = drives.first_where(
    it => it.place_id == holding.card?.place_id and would_help(holding, planned, it)
  )
  with_card else try drives.first_where(it => would_help(holding, planned, it))
}

fn would_help(holding: Holding, planned: [NewCopy], drive: Drive) -> Bool {
  not drive.is_full
    and not holding.copies.any(it => it.place_id == drive.place_id)
    and not planned.any(it => it.drive.place_id == drive.place_id)
}

// ## What the claims mean

// The interview's copies after the remedy, if each is found good.
pub spec fn once_done(holding: Holding, remedy: Remedy) -> [UsableCopy] {
  holding.copies.map(it => UsableCopy {
    ..it,
    is_checked: it.is_checked or remedy.listens.has(it.drive_id),
  })
    + remedy.copies.map(it => UsableCopy {
      drive_id: it.drive.id,
      place_id: it.drive.place_id,
      is_checked: true,
    })
}

spec fn is_source(holding: Holding, id: Text) -> Bool {
  if holding.card is some(card) {
    id == card.id
  } else {
    holding.copies.any(it => it.drive_id == id)
  }
}
