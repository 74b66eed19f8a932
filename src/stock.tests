// Red, Green and Amber are at the studio, Blue is at home, and nothing is at the van.
pub fn sample_stock(take holdings: List<Holding>) -> Stock {
  Stock {
    drives: ["amber", "blue", "green", "red"].map(id => Drive { id, place_id: usual_place(id) }),
    places: ["home", "studio", "van"].map(id => Place { id }),
    holdings,
  }
}

fn usual_place(drive_id: Str) -> Text {
  if drive_id == "blue" { "home" } else { "studio" }
}

pub fn holding(checked: [Str] = [], unheard: [Str] = [], card_at: Text? = "studio") -> Holding {
  Holding {
    interview_id: "ferryman",
    card: card_at.map(place_id => Card { id: "card", place_id }),
    copies: checked.map(id => copy_on(id, true)) + unheard.map(id => copy_on(id, false)),
  }
}

fn copy_on(drive_id: Str, is_checked: Bool) -> UsableCopy {
  UsableCopy { drive_id, place_id: usual_place(drive_id), is_checked }
}

test "work is the fewest copies and listens that would make an interview safe" {
  expect holding().work() == Work { copies: 2, listens: 2 }
  expect holding(unheard: ["red", "green"]).work() == Work { copies: 1, listens: 2 }
  expect holding(checked: ["red", "green"], unheard: ["amber"]).work()
    == Work { copies: 1, listens: 1 }
  expect holding(unheard: ["red", "blue"]).work() == Work { listens: 2 }
  expect holding(checked: ["red"], unheard: ["blue"]).work() == Work { listens: 1 }
  expect holding(checked: ["red", "blue"], unheard: ["green"]).work() == Work {}
}

test "the card counts toward being in one place, unless it's gone" {
  expect holding().is_in_one_place() and holding(unheard: ["red"]).is_in_one_place()
  expect not holding(unheard: ["blue"]).is_in_one_place()
  expect holding(unheard: ["blue"], card_at: none).is_in_one_place()
  expect not holding(card_at: none).is_in_one_place()
}
