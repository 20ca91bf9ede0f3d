import server/scenarios
import ./helpers { analyze }
import ./main { report_of }
import ./report
import ./report_model { section }

const three_taps = "0 fixed floor; 0 begin barrel floor; 0 begin crate floor; 30 sleep crate; "
  + "200 begin barrel crate; 200 wake crate; 205 end barrel crate; 240 sleep crate; "
  + "400 begin barrel crate; 400 wake crate; 405 end barrel crate; 440 sleep crate; "
  + "600 begin barrel crate; 600 wake crate; 605 end barrel crate; 640 sleep crate"

test "an object that keeps hitting a sleeper is jitter with --repeat-chains" with scenarios {
  expect report_of(three_taps, exit_code: 1, options: "--repeat-chains 3") == """
    16 events in frames 0-640, with 2 moving objects and 1 fixed.

    Jitter:
      barrel hit something  3 wakes in 3 chains  frames 200-600

    Chains of waking:
      frame 200: barrel hit something
        frame 200, group 1: barrel woke crate
      frame 400: barrel hit something
        frame 400, group 1: barrel woke crate
      frame 600: barrel hit something
        frame 600, group 1: barrel woke crate

    """
}

test "too few chains, or no --repeat-chains, leave the taps under Other wakes" with scenarios {
  plain = report_of(three_taps, exit_code: 0)
  expect section(plain, "Other wakes")
    == ["barrel hit something 3 wakes in 3 chains frames 200-600"]
  options = "--repeat-chains {each(4, Int.max_value())}"
  expect report_of(three_taps, exit_code: 0, options: options) == plain
}

test "only the chains up to --until count as repeats" with scenarios {
  expect report_of(three_taps, exit_code: 0, options: "--repeat-chains 3 --until 599") == """
    12 events in frames 0-599, with 2 moving objects and 1 fixed.
    No jitter, flicker or stale contacts.

    Other wakes:
      barrel hit something  2 wakes in 2 chains  frames 200-400

    Chains of waking:
      frame 200: barrel hit something
        frame 200, group 1: barrel woke crate
      frame 400: barrel hit something
        frame 400, group 1: barrel woke crate

    """
}

test "a push is never jitter, however often it's repeated" with scenarios {
  pushes = List.filled_by(3, i => "{i}00 push cart; {i}00 wake crate; {i}40 sleep crate")
  lines = "0 {each("moving", "sleep", "fixed")} cart; 0 begin cart crate; {pushes.join(";")}"
  text = report_of(lines, exit_code: 0, options: "--repeat-chains 2")
  expect text == report_of(lines, exit_code: 0)
  expect section(text, "Other wakes") == ["cart was pushed 3 wakes in 3 chains frames 0-200"]
}

test "many wakes in one chain aren't repeats" with scenarios {
  lines = "0 begin a b; 0 begin b c; 10 sleep a; 10 sleep b; 10 sleep c; 200 begin a ball; "
    + "200 wake a; 200 wake b; 200 wake c"
  expect report_of(lines, exit_code: 0, options: "--repeat-chains 2") == """
    9 events in frames 0-200, with 4 moving objects and 0 fixed.
    No jitter, flicker or stale contacts.

    Other wakes:
      ball hit something  3 wakes in 1 chain  frame 200

    Chains of waking:
      frame 200: ball hit something
        frame 200, group 1: ball woke a
        frame 200, group 1: a woke b
        frame 200, group 1: b woke c

    """
}

test "one throw through three pins isn't a repeat" with scenarios {
  lines = "0 moving ball; 0 sleep p1; 0 sleep p2; 0 sleep p3; 30 begin ball p1; 30 wake p1; "
    + "33 begin ball p2; 33 wake p2; 36 begin ball p3; 36 wake p3"
  expect report_of(lines, exit_code: 0, options: "--repeat-chains 3") == """
    10 events in frames 0-36, with 4 moving objects and 0 fixed.
    No jitter, flicker or stale contacts.

    Other wakes:
      ball hit something  3 wakes in 3 chains  frames 30-36

    Chains of waking:
      frame 30: ball hit something
        frame 30, group 1: ball woke p1
      frame 33: ball hit something
        frame 33, group 1: ball woke p2
      frame 36: ball hit something
        frame 36, group 1: ball woke p3

    """
}

test "repeats are spaced from the last chain that counted, and a push's never move" with scenarios {
  lines = "0 moving ball; 0 moving keg; 0 sleep cart; 0 sleep p1; 0 sleep p2; 0 sleep q1; "
    + "0 sleep q2; 0 sleep q3; 10 push cart; 10 wake cart; 20 sleep cart; 30 begin ball p1; "
    + "30 wake p1; 40 begin keg q1; 40 wake q1; 100 begin keg q2; 100 wake q2; 150 begin ball p2; "
    + "150 wake p2; 161 begin keg q3; 161 wake q3; 400 push cart; 400 wake cart"
  expect report_of(lines, exit_code: 1, options: "--repeat-chains 2") == """
    23 events in frames 0-400, with 8 moving objects and 0 fixed.

    Jitter:
      keg hit something  3 wakes in 3 chains  frames 40-161

    Other wakes:
      cart was pushed     2 wakes in 2 chains  frames 10-400
      ball hit something  2 wakes in 2 chains  frames 30-150

    Chains of waking:
      frame 10: cart was pushed
        frame 10, group 3: cart woke
      frame 30: ball hit something
        frame 30, group 1: ball woke p1
      frame 40: keg hit something
        frame 40, group 2: keg woke q1
      frame 100: keg hit something
        frame 100, group 2: keg woke q2
      frame 150: ball hit something
        frame 150, group 1: ball woke p2
      frame 161: keg hit something
        frame 161, group 2: keg woke q3
      frame 400: cart was pushed
        frame 400, group 3: cart woke

    """
}

test "an object's rows for different causes aren't added up" with scenarios {
  lines = "0 fixed floor; 0 begin barrel floor; 0 begin crate floor; 30 sleep crate; "
    + "200 begin barrel crate; 200 wake crate; 240 sleep crate; 400 wake crate; "
    + "440 sleep crate"
  expect report_of(lines, exit_code: 1, options: "--repeat-chains 2") == """
    9 events in frames 0-440, with 2 moving objects and 1 fixed.

    Jitter:
      barrel stayed awake  1 wake in 1 chain  frame 400

    Other wakes:
      barrel hit something  1 wake in 1 chain  frame 200

    Chains of waking:
      frame 200: barrel hit something
        frame 200, group 1: barrel woke crate
      frame 400: barrel stayed awake
        frame 400, group 1: barrel woke crate

    """
}

test "the rows of a reused name aren't added up" with scenarios {
  lines = "0 sleep crate; 190 moving ball; 200 begin ball crate; 200 wake crate; "
    + "205 end ball crate; 240 sleep crate; 250 remove ball; 390 moving ball; "
    + "400 begin ball crate; 400 wake crate; 405 end ball crate; 440 sleep crate"
  expect report_of(lines, exit_code: 0, options: "--repeat-chains 2") == """
    12 events in frames 0-440, with 3 moving objects and 0 fixed.
    No jitter, flicker or stale contacts.

    Other wakes:
      ball hit something  1 wake in 1 chain  frame 200
      ball hit something  1 wake in 1 chain  frame 400

    Chains of waking:
      frame 200: ball hit something
        frame 200, group 1: ball woke crate
      frame 400: ball hit something
        frame 400, group 3: ball woke crate

    """
}

test "a moved row takes its place in Jitter, and each section lines up its own" with scenarios {
  lines = "0 fixed floor; 0 begin barrel floor; 0 begin crate floor; 30 sleep crate; "
    + "30 sleep jar; 30 sleep lamp; 30 sleep cart; 50 wake lamp; 60 sleep lamp; 70 wake jar; "
    + "80 sleep jar; 90 wake jar; 100 sleep jar; 110 wake jar; 120 sleep jar; "
    + "200 begin barrel crate; 200 wake crate; 205 end barrel crate; 240 sleep crate; "
    + "300 push cart; 300 wake cart; 340 sleep cart; 400 begin barrel crate; 400 wake crate; "
    + "405 end barrel crate; 440 sleep crate"
  expect report_of(lines, exit_code: 1, options: "--repeat-chains 2") == """
    26 events in frames 0-440, with 5 moving objects and 1 fixed.

    Jitter:
      jar woke by itself    3 wakes in 3 chains  frames 70-110
      barrel hit something  2 wakes in 2 chains  frames 200-400
      lamp woke by itself   1 wake in 1 chain    frame 50

    Other wakes:
      cart was pushed  1 wake in 1 chain  frame 300

    Chains of waking:
      frame 50: lamp woke by itself
        frame 50, group 4: lamp woke
      frame 70: jar woke by itself
        frame 70, group 3: jar woke
      frame 90: jar woke by itself
        frame 90, group 3: jar woke
      frame 110: jar woke by itself
        frame 110, group 3: jar woke
      frame 200: barrel hit something
        frame 200, group 1: barrel woke crate
      frame 300: cart was pushed
        frame 300, group 5: cart woke
      frame 400: barrel hit something
        frame 400, group 1: barrel woke crate

    """
}

test "rows with as many wakes go by their first chains, moved or not" with scenarios {
  lines = "0 wake keg; 5 sleep keg; 10 wake keg; 15 sleep keg; 20 sleep crate; "
    + "200 begin barrel crate; 200 wake crate; 205 end barrel crate; 240 sleep crate; "
    + "300 wake jar; 305 sleep jar; 310 wake jar; 400 begin barrel crate; 400 wake crate"
  expect section(report_of(lines, exit_code: 1, options: "--repeat-chains 2"), "Jitter") == [
    "keg woke by itself 2 wakes in 2 chains frames 0-10",
    "barrel hit something 2 wakes in 2 chains frames 200-400",
    "jar woke by itself 2 wakes in 2 chains frames 300-310",
  ]
}

test "a moved row's wakes still excuse bounces and disturb their pile" with scenarios {
  lines = "0 fixed floor; 0 begin barrel floor; 0 begin crate floor; 30 sleep crate; "
    + "200 begin barrel crate; 200 wake crate; 205 end barrel crate; 240 sleep crate; "
    + "400 begin barrel crate; 400 wake crate; 402 end crate floor; 404 begin crate floor; "
    + "406 end crate floor; 408 begin crate floor; 440 sleep crate; 600 tick"
  options = "--repeat-chains 2 --flicker-changes 3 --awake-frames 300"
  expect report_of(lines, exit_code: 1, options: options) == """
    16 events in frames 0-600, with 2 moving objects and 1 fixed.

    Jitter:
      barrel hit something  2 wakes in 2 chains  frames 200-400

    Chains of waking:
      frame 200: barrel hit something
        frame 200, group 1: barrel woke crate
      frame 400: barrel hit something
        frame 400, group 1: barrel woke crate

    """
}

// A throw wakes its first pin, and then others at these times after it.
type Throw = List<Delay>
type Delay = Int where 0 <= it <= 120

test "a throw counts once toward --repeat-chains, however many pins it hits" (throws: List<Throw>) {
  var lines = "0 moving ball"
  for at, delays in throws {
    for pin, delay in [0] + delays.sorted() {
      (frame, name) = (at * 121 + delay, "pin{at}_{pin}")
      lines += "; {frame} begin ball {name}; {frame} wake {name}; {frame} end ball {name}"
      lines += "; {frame} sleep {name}"
    }
  }

  analysis = analyze(lines)
  for least in 2..=throws.size + 2 {
    expect report.render(analysis, repeat_chains: least).has_problems == (throws.size >= least)
  }
}
