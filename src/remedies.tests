import ./stock { holding, sample_stock }

fn steps_for(given: Holding, full: [Str] = []) -> List<Text> {
  drives = sample_stock([]).drives.map(it => Drive { ..it, is_full: full.has(it.id) })
  Remedy { copies, listens, obstacle } = remedy(given, drives)
  var steps: List<Text> = copies.map(it => "{it.source_id} to {it.drive.id}")
  steps.extend(listens.map(id => "hear {id}"))
  if obstacle is some(reason) { steps.push(reason.name) }
  steps
}

expect steps_for(holding(checked: ["red", "blue"], unheard: ["green"])).is_empty()

test "new copies go to different places, and a drive that's kept with the card is preferred" {
  expect steps_for(holding()) == ["card to amber", "card to blue"]
  expect steps_for(holding(card_at: "home")) == ["card to blue", "card to amber"]
  expect steps_for(holding(card_at: "van"), full: ["amber"]) == ["card to blue", "card to green"]
}

test "no copy is made where listening would do" {
  expect steps_for(holding(checked: ["red"], unheard: ["green", "blue"])) == ["hear blue"]
  expect steps_for(holding(unheard: ["red", "blue"])) == ["hear red", "hear blue"]
}

test "with no card, the source is the first checked copy by name, or else the one to be heard" {
  expect steps_for(holding(checked: ["red", "green"], unheard: ["amber"], card_at: none))
    == ["green to blue"]
  expect steps_for(holding(unheard: ["red", "green"], card_at: none)) == ["red to blue", "hear red"]
}

test "what can't be fixed still gets any copy or listen that's possible" {
  expect steps_for(holding(card_at: none)) == ["no_copy_left"]
  expect steps_for(holding(), full: ["blue"]) == ["card to amber", "no_room"]
  expect steps_for(holding(unheard: ["red"]), full: ["blue"]) == ["hear red", "no_room"]
  expect steps_for(holding(), full: ["amber", "blue", "green", "red"]) == ["no_room"]
}
