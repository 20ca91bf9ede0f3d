import ./analysis { Thresholds, defaults }
import ./helpers { analyze }

const small = Thresholds { ..defaults, settle_frames: 2, awake_frames: 10 }

// Returns each listed spell's object and frames, with a + if it's still going, as in "a 0-20+".
fn spells(lines: Str, thresholds: Thresholds = small) -> Text {
  analysis = analyze("0 fixed floor; {lines}", thresholds)
  found = analysis.listed_spells().map(spell => {
    name = analysis.scene.objects.at(spell.object).name
    "{name} {spell.first_frame}-{spell.last_frame}{if spell.is_going { "+" } else { "" }}"
  })

  found.sorted().join(", ")
}

test "a spell is long if it's more than both thresholds" {
  thresholds = each(small, Thresholds { ..defaults, settle_frames: 10, awake_frames: 0 })
  expect spells("0 begin a floor; 10 {each("tick", "sleep a", "push a")}", thresholds) == ""
  expect spells("0 begin a floor; 11 {each("sleep a", "push a")}", thresholds) == "a 0-11"
  expect spells("0 begin a floor; 11 tick", thresholds) == "a 0-11+"
}

test "a spell may last to the largest frame" {
  last = Int.max_value()
  lines = "0 begin a floor; {last} push a"
  expect spells(lines) == "a 0-{last}"
  expect spells(lines, Thresholds { ..small, awake_frames: last }) == ""
}

test "a spell is listed if the object touched something in any of its frames" {
  expect spells("0 moving a; 20 tick") == ""
  expect spells("0 begin a floor; 4 end a floor; 5 push a; 20 tick") == ""
  expect spells("0 begin a floor; 5 end a floor; 5 push a; 20 tick") == "a 5-20+"
  expect spells("0 begin a floor; 5 remove floor; 20 tick") == "a 5-20+"
  expect spells("0 moving a; 20 sleep a; 20 begin a floor") == "a 0-20"
  expect spells("0 moving a; 20 sleep a; 21 begin a floor") == ""
}

test "a sleep, or a wake that is jitter, stops only the object's own spell" {
  expect spells("0 begin a b; 20 sleep a; 40 tick") == "a 0-20, b 0-40+"
  expect spells("0 begin a b; 20 wake a; 20 sleep a; 40 tick") == "a 0-20, b 0-40+"
  expect spells("0 begin a b; {each("", "20 sleep a")}; 20 wake a; 40 tick")
    == "a 0-20, a 20-40+, b 0-40+"
}

test "each kind of disturbance reaches the whole group, even through a sleeper" {
  disturbance = each(
    "20 push c",
    "19 wake c; 20 push lift; 20 sleep c",
    "20 moving d; 20 begin c d; 20 sleep d",
    "20 remove c",
    "20 remove lift",
    "20 end c lift; 20 remove lift",
    "19 push lift; 20 wake c; 21 sleep c",
    "19 push lift; 20 end c lift",
    "20 end b c; 20 push c",
  )
  pile = "0 fixed lift; 0 begin a b; 0 begin b c; 0 begin c lift; 0 sleep b; 0 sleep c"
  expect spells("{pile}; {disturbance}; 40 tick") == "a 0-20, a 20-40+"
}

test "a disturbance doesn't cross the floor" {
  disturbance =
    each("5 push b", "5 remove b", "5 push b; 6 end b floor", "5 moving c; 5 begin c floor")
  piles = "0 begin a floor; 0 begin b floor"
  expect spells("{piles}; {disturbance}; 9 sleep b; 9 sleep c; 40 tick") == "a 0-40+"
}

test "pushed scenery doesn't disturb a pile that only touches it with a sleeper" {
  expect spells("0 begin a b; 0 begin b floor; 0 sleep b; 20 push floor; 40 tick") == "a 0-40+"
}

test "ignored lines and stale contacts count for nothing" {
  line = each("moving a", "wake a", "begin a floor", "end a b", "begin a gone", "remove gone")
  start = "0 remove gone; 0 wake a; 0 begin a floor; 19 moving b"
  expect spells("{start}; 20 {line}; 40 tick") == "a 0-40+"
  expect spells("0 remove gone; 1 begin a gone; 40 tick") == ""
  expect spells("0 begin a gone; 1 remove gone; 2 push a; 9 end a gone; 40 tick") == ""
}

test "merges and splits stop no spell, and pass on no earlier or later disturbance" {
  expect spells("0 begin a floor; 0 begin b c; 5 push b; 9 begin a b; 40 tick")
    == "a 0-40+, b 5-40+, c 5-40+"
  expect spells("0 begin a b; 0 begin b c; 1 push b; 5 end a b; 9 push b; 40 tick")
    == "a 1-40+, b 9-40+, c 9-40+"
}
