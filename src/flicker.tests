import server/scenarios
import ./analysis { Thresholds, defaults }
import ./helpers { analyze }
import ./main { report_of }

const small = Thresholds { ..defaults, settle_frames: 2, flicker_changes: 4, flicker_gap: 5 }

// Returns each run's changes and frames, with a + if it's still going, as in "4 in 1-9+".
fn flickers(lines: Str) -> List<Text> {
  analysis = analyze(lines, small)
  analysis.flicker.runs().map(run => {
    mark = if analysis.flicker.is_going(run, analysis.scene) { "+" } else { "" }
    "{run.changes} in {run.first_frame}-{run.last_frame}{mark}"
  })
}

// Begins and ends one contact in turn, in these frames.
fn blinks(frames: [Int]) -> Text {
  List
    .filled_by(frames.size, i => "{frames[i]} {if i % 2 == 0 { "begin a b" } else { "end b a" }}")
    .join(";")
}

test "flicker takes enough changes, close enough together" {
  expect flickers(blinks([1, 2, 3])) == []
  expect flickers(blinks([1, 2, 3, 8])) == ["4 in 1-8+"]
  expect flickers(blinks([1, 2, 3, 9])) == []
  expect flickers(blinks([1, 1, 1, 1])) == ["4 in 1-1+"]
  expect flickers("0 fixed b; {blinks([1, 2, 3, 4])}") == ["4 in 1-4+"]
}

test "a run stops at a long gap, and the longest comes first" {
  expect flickers("{blinks([1, 2, 3, 4])}; 9 wake z") == ["4 in 1-4+"]
  expect flickers("{blinks([1, 2, 3, 4])}; 10 wake z") == ["4 in 1-4"]
  expect flickers(blinks([1, 2, 3, 4, 20, 21, 22, 23, 24])) == ["5 in 20-24+", "4 in 1-4"]
}

test "what a push shakes isn't flicker, until it has had time to settle" {
  expect flickers("{blinks([1, 2, 3, 4])}; 4 push {each("a", "b")}") == []
  expect flickers("0 begin cart a; 1 push cart; {blinks([1, 2, 3, 4, 5, 6])}") == []
  expect flickers("1 push a; {blinks([1, 2, 3, 4, 5, 6, 7])}") == ["4 in 4-7+"]
  expect flickers("{blinks([1, 2, 3, 4, 5])}; 5 push a") == ["4 in 1-4"]
}

test "the contacts of pushed scenery gain no flicker, until it has had time to settle" {
  start = "0 fixed a; 0 {each("fixed", "sleep", "wake")} b; 1 push a"
  expect flickers("{start}; {blinks([1, 2, 3, 4, 5, 6, 7])}") == ["4 in 4-7+"]
}

test "an added object's bounces aren't flicker, until it has had time to settle" {
  shaken = blinks([1, 2, 3, 4, 5, 6, 7])
  expect flickers("1 moving {each("a", "b")}; {shaken}") == ["4 in 4-7+"]
  expect flickers("1 moving a; 1 sleep a; {shaken}") == ["4 in 4-7+"]
  expect flickers("{blinks([1, 1, 1, 1])}; 1 moving a") == []
}

test "an ignored declaration, scenery and an undeclared name excuse nothing" {
  shaken = blinks([4, 5, 6, 7])
  expect flickers("0 {each("moving", "sleep")} a; 4 moving a; {shaken}") == ["4 in 4-7+"]
  expect flickers("4 fixed a; {shaken}") == ["4 in 4-7+"]
  expect flickers("4 moving z; {shaken}") == ["4 in 4-7+"]
}

// Wakes an object, in frame 4, by removing its shelf.
fn dropped(name: Str) -> Text {
  "4 begin shelf {name}; 4 end shelf {name}; 4 remove shelf; 4 wake {name}"
}

test "a wake that isn't jitter stops a run, and gives time to settle even through a sleep" {
  drop = dropped(each("a", "b"))
  expect flickers("{drop}; {blinks([4, 5, 6, 7, 8, 9, 10])}") == ["4 in 7-10+"]
  expect flickers("{drop}; 5 sleep a; 5 sleep b; {blinks([6, 7, 8, 9, 10])}") == ["4 in 7-10+"]
  expect flickers("{blinks([0, 1, 2, 3, 4])}; {drop}") == ["4 in 0-3"]
}

test "a wake that is jitter excuses nothing, and ends an earlier wake's time but not an arrival's" {
  (again, shaken) = ("4 sleep a; 5 wake a", blinks([6, 7, 8, 9]))
  expect flickers("{again}; {shaken}") == ["4 in 6-9+"]
  expect flickers("{dropped("a")}; {again}; {shaken}") == ["4 in 6-9+"]
  expect flickers("4 moving a; 4 wake a; {again}; {shaken}") == []
}

test "a dropped ball's bounces aren't flicker" with scenarios {
  lines = "0 fixed floor; 600 moving ball; 630 begin ball floor; 631 end ball floor; "
    + "660 begin ball floor; 661 end ball floor; 681 begin ball floor; 682 end ball floor; "
    + "695 begin ball floor; 696 end ball floor; 704 begin ball floor; 705 end ball floor; "
    + "710 begin ball floor; 740 sleep ball"
  expect report_of(lines, exit_code: 0) == """
    14 events in frames 0-740, with 1 moving object and 1 fixed.
    No jitter, flicker or stale contacts.

    """
}

test "a keg that a push reaches late has its own time to bounce" with scenarios {
  lines = "0 fixed floor; 0 begin cart floor; 0 begin keg floor; 30 sleep cart; 30 sleep keg; "
    + "100 push cart; 100 wake cart; 215 begin cart keg; 215 wake keg; 222 end keg floor; "
    + "224 begin keg floor; 226 end keg floor; 228 begin keg floor; 230 end keg floor; "
    + "232 begin keg floor; 234 end keg floor; 236 begin keg floor; 238 end keg floor; "
    + "240 begin keg floor; 270 sleep cart; 270 sleep keg"
  expect report_of(lines, exit_code: 0) == """
    21 events in frames 0-270, with 2 moving objects and 1 fixed.
    No jitter, flicker or stale contacts.

    Other wakes:
      cart was pushed  2 wakes in 1 chain  frame 100

    Chains of waking:
      frame 100: cart was pushed
        frame 100, group 1: cart woke
        frame 215, group 1: cart woke keg

    """
}

test "flicker counts once an added object has had time to settle, and after jitter" with scenarios {
  lines = "0 fixed floor; 0 moving barrel; 0 begin barrel floor; 1 sleep keg; 5 end barrel floor; "
    + "10 begin barrel floor; 11 end barrel floor; 15 begin barrel floor; 20 end barrel floor; "
    + "25 begin barrel floor; 30 wake keg; 31 begin keg floor; 32 end keg floor; "
    + "33 begin keg floor; 34 end keg floor; 35 begin keg floor"
  expect report_of(lines, exit_code: 1, options: "--settle-frames 10 --flicker-changes 4") == """
    16 events in frames 0-35, with 2 moving objects and 1 fixed.

    Jitter:
      keg woke by itself  1 wake in 1 chain  frame 30

    Flickering contacts:
      floor and keg     5 changes  frames 31-35  still going
      floor and barrel  4 changes  frames 11-25  still going

    Chains of waking:
      frame 30: keg woke by itself
        frame 30, group 2: keg woke

    """
}

test "each run of a contact is listed, and ignored lines are no part of one" with scenarios {
  lines = "0 fixed floor; 1 begin keg floor; 2 end keg floor; 7 begin keg floor; 13 end keg floor; "
    + "14 begin keg floor; 15 end keg floor; 16 begin keg floor; 16 begin floor keg; "
    + "16 end keg jar; 17 fixed floor; 17 begin keg floor"
  expect report_of(lines, exit_code: 1, options: "--flicker-changes 3 --flicker-gap 5") == """
    12 events in frames 0-17, with 2 moving objects and 1 fixed.

    Flickering contacts:
      floor and keg  4 changes  frames 13-16  still going
      floor and keg  3 changes  frames 1-7    stopped

    Ignored lines:
      begin of a contact that had already begun       2 times  first on line 9
      end of a contact that hadn't begun              1 time   first on line 10
      declaration of an object that is already there  1 time   first on line 11

    """
}
