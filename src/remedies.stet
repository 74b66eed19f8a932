// Turns one interview's advice into copies and listens on named drives.
import ./safety
import ./stock { Drive, Holding }

// The source is a card or a drive.
pub data NewCopy { source_id: Text, drive: Drive }

pub type Obstacle = no_copy_left | no_room

// `listens` has the drives whose recorded copies are to be heard. Each new copy is heard as well.
pub data Remedy { copies: List<NewCopy>, listens: List<Text>, obstacle: Obstacle? }

// The drives are in the order of their names.
pub fn remedy(holding: Holding, drives: [Drive]) -> Remedy {
  listens = advised_listens(holding)
  source_id = source(holding, drives, listens)
    else return Remedy { copies: [], listens, obstacle: :no_copy_left }

  var copies = List<NewCopy>()
  for _ in 0..holding.work().copies {
    drive = target(holding, drives, copies)
      else return Remedy { copies, listens, obstacle: :no_room }
    copies.push(NewCopy { source_id, drive })
  }

  Remedy { copies, listens, obstacle: none }
}

fn advised_listens(holding: Holding) -> List<Text> {
  safety.needs(holding.copies).filter_map(need => {
    if need is :listen(unheard) { unheard.drive_id } else { none }
  })
}

fn source(holding: Holding, drives: [Drive], listens: [Text]) -> Text? {
  if holding.card is some(card) { return card.id }
  checked = drives.first_where(drive => {
    holding.copies.any(it => it.is_checked and it.drive_id == drive.id)
  })

  checked?.id else try listens.first()
}

fn target(holding: Holding, drives: [Drive], planned: [NewCopy]) -> Drive? {
  with_card = drives.first_where(
    it => it.place_id == holding.card?.place_id and would_help(holding, planned, it)
  )
  with_card else try drives.first_where(it => would_help(holding, planned, it))
}

fn would_help(holding: Holding, planned: [NewCopy], drive: Drive) -> Bool {
  not drive.is_full
    and not holding.copies.any(it => it.place_id == drive.place_id)
    and not planned.any(it => it.drive.place_id == drive.place_id)
}
