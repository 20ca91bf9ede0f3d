import server/scenarios
import ./analysis { Thresholds, defaults }
import ./helpers { analyze }
import ./main { report_of }

const small = Thresholds { ..defaults, settle_frames: 2, awake_frames: 10 }

// Returns each listed spell's object and frames, with a + if it's still going, as in "a 0-20+".
fn spells(lines: Str, thresholds: Thresholds = small) -> Text {
  analysis = analyze("0 fixed floor; {lines}", thresholds)
  found = analysis.listed_spells().map(spell => {
    name = analysis.scene.objects.at(spell.object).name
    "{name} {spell.first_frame}-{spell.last_frame}{if spell.is_going { "+" } else { "" }}"
  })

  found.sorted().join(", ")
}

test "a spell is long if it's more than both thresholds" {
  thresholds = each(small, Thresholds { ..defaults, settle_frames: 10, awake_frames: 0 })
  expect spells("0 begin a floor; 10 {each("tick", "sleep a", "push a")}", thresholds) == ""
  expect spells("0 begin a floor; 11 {each("sleep a", "push a")}", thresholds) == "a 0-11"
  expect spells("0 begin a floor; 11 tick", thresholds) == "a 0-11+"
}

test "a spell may last to the largest frame" {
  last = Int.max_value()
  lines = "0 begin a floor; {last} push a"
  expect spells(lines) == "a 0-{last}"
  expect spells(lines, Thresholds { ..small, awake_frames: last }) == ""
}

test "a spell is listed if the object touched something in any of its frames" {
  expect spells("0 moving a; 20 tick") == ""
  expect spells("0 begin a floor; 4 end a floor; 5 push a; 20 tick") == ""
  expect spells("0 begin a floor; 5 end a floor; 5 push a; 20 tick") == "a 5-20+"
  expect spells("0 begin a floor; 5 remove floor; 20 tick") == "a 5-20+"
  expect spells("0 moving a; 20 sleep a; 20 begin a floor") == "a 0-20"
  expect spells("0 moving a; 20 sleep a; 21 begin a floor") == ""
}

test "a sleep, or a wake that is jitter, stops only the object's own spell" {
  expect spells("0 begin a b; 20 sleep a; 40 tick") == "a 0-20, b 0-40+"
  expect spells("0 begin a b; 20 wake a; 20 sleep a; 40 tick") == "a 0-20, b 0-40+"
  expect spells("0 begin a b; {each("", "20 sleep a")}; 20 wake a; 40 tick")
    == "a 0-20, a 20-40+, b 0-40+"
}

test "each kind of disturbance reaches the whole group, even through a sleeper" {
  disturbance = each(
    "20 push c",
    "19 wake c; 20 push lift; 20 sleep c",
    "20 moving d; 20 begin c d; 20 sleep d",
    "20 remove c",
    "20 remove lift",
    "20 end c lift; 20 remove lift",
    "19 push lift; 20 wake c; 21 sleep c",
    "19 push lift; 20 end c lift",
    "20 end b c; 20 push c",
  )
  pile = "0 fixed lift; 0 begin a b; 0 begin b c; 0 begin c lift; 0 sleep b; 0 sleep c"
  expect spells("{pile}; {disturbance}; 40 tick") == "a 0-20, a 20-40+"
}

test "a disturbance doesn't cross the floor" {
  disturbance =
    each("5 push b", "5 remove b", "5 push b; 6 end b floor", "5 moving c; 5 begin c floor")
  piles = "0 begin a floor; 0 begin b floor"
  expect spells("{piles}; {disturbance}; 9 sleep b; 9 sleep c; 40 tick") == "a 0-40+"
}

test "pushed scenery doesn't disturb a pile that only touches it with a sleeper" {
  expect spells("0 begin a b; 0 begin b floor; 0 sleep b; 20 push floor; 40 tick") == "a 0-40+"
}

test "ignored lines and stale contacts count for nothing" {
  line = each("moving a", "wake a", "begin a floor", "end a b", "begin a gone", "remove gone")
  start = "0 remove gone; 0 wake a; 0 begin a floor; 19 moving b"
  expect spells("{start}; 20 {line}; 40 tick") == "a 0-40+"
  expect spells("0 remove gone; 1 begin a gone; 40 tick") == ""
  expect spells("0 begin a gone; 1 remove gone; 2 push a; 9 end a gone; 40 tick") == ""
}

test "merges and splits stop no spell, and pass on no earlier or later disturbance" {
  expect spells("0 begin a floor; 0 begin b c; 5 push b; 9 begin a b; 40 tick")
    == "a 0-40+, b 5-40+, c 5-40+"
  expect spells("0 begin a b; 0 begin b c; 1 push b; 5 end a b; 9 push b; 40 tick")
    == "a 1-40+, b 9-40+, c 9-40+"
}

test "a quiet pile that never sleeps is listed, and a bird isn't" with scenarios {
  lines = "0 fixed floor; 0 begin crate1 floor; 0 begin crate1 crate2; 0 begin keg floor; "
    + "0 moving bird; 40 sleep keg; 3600 tick"
  expect report_of(lines, exit_code: 1) == """
    7 events in frames 0-3600, with 4 moving objects and 1 fixed.

    Piles that stayed awake:
      frames 0-3600, group 1, still going: crate1, crate2

    """
}

test "a push excuses its own pile, and no other on the floor" with scenarios {
  lines = "0 fixed floor; 0 fixed lift; 0 begin cart floor; 0 begin cart keg; "
    + "0 begin barrel floor; 0 begin jar lift; 500 push cart; 500 push lift; 1000 push lift; "
    + "1200 push keg; 1500 tick"
  expect report_of(lines, exit_code: 1) == """
    11 events in frames 0-1500, with 4 moving objects and 2 fixed.

    Piles that stayed awake:
      frames 0-1500, group 3, still going: barrel
      frames 500-1200, group 1, stopped: cart, keg

    """
}

test "a bin that keeps being disturbed isn't listed" with scenarios {
  lines = "0 fixed floor; 0 fixed prop; 0 begin bin floor; 0 begin bin lid; 0 begin lid prop; "
    + "470 moving ball1; 500 begin bin ball1; 970 moving ball2; 1000 begin ball1 ball2; "
    + "1500 end ball1 ball2; 1500 remove ball2; 2000 remove prop; 2000 end lid prop; "
    + "2600 tick"
  expect report_of(lines, exit_code: 0) == """
    14 events in frames 0-2600, with 4 moving objects and 2 fixed.
    No jitter, flicker or stale contacts.

    """
}

test "spells go on through merges and splits, as far as --until" with scenarios {
  lines = "0 begin a b; 0 begin b c; 0 begin d e; 300 begin c d; 400 end d e; 800 sleep a"
  expect report_of(lines, exit_code: 1, options: "--groups --until 700") == """
    5 events in frames 0-700, with 5 moving objects and 0 fixed.

    Piles that stayed awake:
      frames 0-700, group 1, still going: a, b, c, d
      frames 0-700, group 6, still going: e

    Merges and splits:
      frame 0: group 2 (1 object) joined group 1 (1 object) when a and b touched
      frame 0: group 3 (1 object) joined group 1 (2 objects) when b and c touched
      frame 0: group 5 (1 object) joined group 4 (1 object) when d and e touched
      frame 300: group 4 (2 objects) joined group 1 (3 objects) when c and d touched
      frame 400: group 6 (1 object) left group 1 (4 objects) when d and e parted

    Groups at the end of frame 700:
      group 1: a, b, c, d
      group 6: e

    """
}

test "a spell has to outlast the settling time too, and a wake starts another" with scenarios {
  lines = "0 fixed floor; 0 begin keg floor; 0 begin jar floor; 20 sleep jar; 21 sleep keg; "
    + "21 wake keg; 42 tick"
  expect report_of(lines, exit_code: 1, options: "--awake-frames 5 --settle-frames 20") == """
    7 events in frames 0-42, with 2 moving objects and 1 fixed.

    Jitter:
      keg woke by itself  1 wake in 1 chain  frame 21

    Piles that stayed awake:
      frames 0-21, group 1, stopped: keg
      frames 21-42, group 1, still going: keg

    Chains of waking:
      frame 21: keg woke by itself
        frame 21, group 1: keg woke

    """
}

test "a spell starts when the bouncing ends, and stops at a removal" with scenarios {
  lines = "0 fixed floor; 0 begin crate floor; 0 begin crate barrel; 0 begin barrel floor; "
    + "30 sleep crate; 30 sleep barrel; 100 push crate; 100 wake crate; 102 wake barrel; "
    + "110 end barrel floor; 115 begin barrel floor; 400 end barrel floor; "
    + "401 begin barrel floor; 600 end crate floor; 601 begin crate floor; "
    + "900 end barrel floor; 900 end crate barrel; 900 remove barrel; 940 sleep crate"
  expect report_of(lines, exit_code: 1) == """
    19 events in frames 0-940, with 2 moving objects and 1 fixed.

    Piles that stayed awake:
      frames 115-900, group 1, stopped: crate, barrel
        busiest contact: floor and barrel, 3 changes

    Other wakes:
      crate was pushed  2 wakes in 1 chain  frame 100

    Chains of waking:
      frame 100: crate was pushed
        frame 100, group 1: crate woke
        frame 102, group 1: crate woke barrel

    """
}
