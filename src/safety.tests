fn checked(drive_id: Str, place_id: Str) -> UsableCopy {
  UsableCopy { drive_id, place_id, is_checked: true }
}

fn unheard(drive_id: Str, place_id: Str) -> UsableCopy {
  UsableCopy { drive_id, place_id, is_checked: false }
}

expect needs([]) == [:two_copies]
expect needs([checked("red", "studio"), checked("blue", "home")]).is_empty()

test "two checked copies in one place aren't enough" {
  expect needs([checked("red", "studio"), checked("green", "studio")])
    == [:copy_away_from("studio")]
}

test "one unheard copy needs listening to, and another copy elsewhere" {
  red = unheard("red", "studio")
  expect needs([red]) == [:listen(red), :copy_away_from("studio")]
}

test "the copy to listen to is the one that's in another place" {
  blue = unheard("blue", "home")
  expect needs([unheard("green", "studio"), blue, checked("red", "studio")]) == [:listen(blue)]
}
