import server/scenarios
import ./helpers { analyze }
import ./main { report_of }

// Returns the groups at the end of a log, as in "a b, c".
fn piles(lines: Str) -> Text {
  scene = analyze(lines).scene
  names = scene.groups.members.map((_, ids) => ids.map(id => scene.objects.at(id).name).sorted())
  names.map(pile => pile.join(" ")).sorted().join(", ")
}

const row = "0 begin a b; 0 begin b c; 0 begin c d"

test "groups merge as objects touch, and split as they part" {
  expect piles("0 moving a; 0 moving b") == "a, b"
  expect piles("0 begin a b; 0 begin c d; 1 begin b c") == "a b c d"
  expect piles("{row}; 1 end b c") == "a b, c d"
  expect piles("{row}; 1 end a b; 1 end c d") == "a, b c, d"
}

test "a group stays whole while any path is left" {
  expect piles("{row}; 0 begin d a; 1 end b c") == "a b c d"
  expect analyze("{row}; 1 end a b; 1 begin a d").scene.history.all(change => change.frame == 0)
}

test "scenery neither joins two piles nor holds one together" {
  on_floor = "0 fixed floor; 0 begin a floor; 0 begin floor d"
  expect piles(on_floor) == "a, d"
  expect piles("{on_floor}; {row}; 1 end b c") == "a b, c d"
  expect piles("{on_floor}; {row}; 1 remove floor") == "a b c d"
}

test "a removal can leave several groups, or none" {
  expect piles("{row}; 0 begin b e; 0 begin b f; 0 begin e f; 1 remove b") == "a, c d, e f"
  expect piles("0 begin a b; 1 remove a; 1 remove b") == ""
}

test "a ring that opens stays one group, and a removal numbers its pieces" with scenarios {
  lines = "0 begin hub a; 0 begin a b; 0 begin b c; 0 begin c a; 0 begin hub d; 0 begin hub e; "
    + "5 end a b; 9 end hub a; 9 end hub d; 9 end hub e; 9 remove hub"
  expect report_of(lines, exit_code: 0, options: "--groups") == """
    11 events in frames 0-9, with 6 moving objects and 0 fixed.
    No jitter, flicker or stale contacts.

    Merges and splits:
      frame 0: group 2 (1 object) joined group 1 (1 object) when hub and a touched
      frame 0: group 3 (1 object) joined group 1 (2 objects) when a and b touched
      frame 0: group 4 (1 object) joined group 1 (3 objects) when b and c touched
      frame 0: group 5 (1 object) joined group 1 (4 objects) when hub and d touched
      frame 0: group 6 (1 object) joined group 1 (5 objects) when hub and e touched
      frame 9: group 7 (1 object) left group 1 (4 objects) when hub was removed
      frame 9: group 8 (1 object) left group 1 (3 objects) when hub was removed

    Groups at the end of frame 9:
      group 1: a, b, c
      group 7: d
      group 8: e

    """
}
