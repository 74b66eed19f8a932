import ./stock { holding, sample_stock }

fn chosen_for(take holdings: List<Holding>) -> List<Text> { described(sample_stock(holdings)) }

fn described(take stock: Stock) -> List<Text> {
  choose(edit stock).map(it => {
    "{it.carry.drive_id} to {it.carry.place_id} saves {it.saved.copies} and {it.saved.listens}"
  })
}

expect chosen_for([]).is_empty()

test "the carry that saves most comes first, and a tie goes by the drive and then the place" {
  pair = holding(checked: ["red", "green"])
  expect chosen_for([pair, pair]) == ["green to home saves 2 and 2"]
  expect chosen_for([pair, holding(unheard: ["red", "amber"])]) == ["red to home saves 2 and 1"]
}

test "a full drive comes first only among carries that save the same" {
  pair = holding(checked: ["red", "green"])
  var stock = sample_stock([pair])
  stock.drives[3].is_full = true
  expect described(stock) == ["red to home saves 1 and 1"]
  stock.holdings.push(holding(unheard: ["green", "amber"]))
  expect described(stock) == ["green to home saves 2 and 1"]
}

test "a carry goes against no mark" {
  var stock = sample_stock([holding(checked: ["red", "green"])])
  stock.drives[2].is_staying_put = true
  stock.drives[3].is_full = true
  stock.places[0].is_temporary = true
  expect described(stock) == ["red to van saves 1 and 1"]
}

test "no saving makes up for adding to one interview's work" {
  pair = holding(checked: ["red", "green"])
  harmed = each(holding(checked: ["green", "blue"]), holding(unheard: ["green", "blue"]))
  expect chosen_for([pair, pair, pair, harmed]) == ["green to van saves 3 and 3"]
}

test "a carry doesn't leave an interview newly all in one place, though one may stay so" {
  pair = holding(checked: ["red", "green"])
  expect chosen_for([pair, holding(unheard: ["green"], card_at: "home")])
    == ["green to van saves 1 and 1"]
  expect chosen_for([pair, holding(unheard: ["green"], card_at: none)])
    == ["green to home saves 1 and 1"]
}

test "each carry is judged as if the earlier ones were done" {
  pairs = [["amber", "green"], ["amber", "red"], ["green", "red"]]
  expect chosen_for(pairs.map(it => holding(checked: it)))
    == ["amber to home saves 2 and 2", "green to van saves 1 and 1"]
}

test "a full drive isn't carried to the only place with room, if a copy on it needs that room" {
  var stock = sample_stock([holding(checked: ["red", "green"]), holding(checked: ["red"])])
  for edit drive in stock.drives { drive.is_full = drive.id != "blue" }
  stock.drives[2].is_staying_put = true
  expect described(stock) == ["red to van saves 1 and 1"]
}

test "an interview that an earlier carry made fixable stays so" {
  var stock = sample_stock([
    holding(checked: ["amber", "red"]),
    holding(checked: ["green", "red"]),
    holding(),
  ])

  stock.drives[1].is_full = true
  stock.drives[3] = Drive { ..stock.drives[3], is_full: true, is_staying_put: true }
  expect described(stock) == ["amber to home saves 1 and 1", "green to van saves 1 and 1"]
}
