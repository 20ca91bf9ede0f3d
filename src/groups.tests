import ./helpers { analyze }

// Returns the groups at the end of a log, as in "a b, c".
fn piles(lines: Str) -> Text {
  scene = analyze(lines).scene
  names = scene.groups.members.map((_, ids) => ids.map(id => scene.objects.at(id).name).sorted())
  names.map(pile => pile.join(" ")).sorted().join(", ")
}

const row = "0 begin a b; 0 begin b c; 0 begin c d"

test "groups merge as objects touch, and split as they part" {
  expect piles("0 moving a; 0 moving b") == "a, b"
  expect piles("0 begin a b; 0 begin c d; 1 begin b c") == "a b c d"
  expect piles("{row}; 1 end b c") == "a b, c d"
  expect piles("{row}; 1 end a b; 1 end c d") == "a, b c, d"
}

test "a group stays whole while any path is left" {
  expect piles("{row}; 0 begin d a; 1 end b c") == "a b c d"
  expect analyze("{row}; 1 end a b; 1 begin a d").scene.history.all(change => change.frame == 0)
}

test "scenery neither joins two piles nor holds one together" {
  on_floor = "0 fixed floor; 0 begin a floor; 0 begin floor d"
  expect piles(on_floor) == "a, d"
  expect piles("{on_floor}; {row}; 1 end b c") == "a b, c d"
  expect piles("{on_floor}; {row}; 1 remove floor") == "a b c d"
}

test "a removal can leave several groups, or none" {
  expect piles("{row}; 0 begin b e; 0 begin b f; 0 begin e f; 1 remove b") == "a, c d, e f"
  expect piles("0 begin a b; 1 remove a; 1 remove b") == ""
}
