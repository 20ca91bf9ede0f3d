import server/scenarios
import ./helpers { analyze }
import ./main { report_of }

test "a ball that lands twice hits twice" with scenarios {
  lines = "0 sleep crate; 0 moving ball; 30 begin ball crate; 30 wake crate; 31 end ball crate; "
    + "70 sleep crate; 110 begin ball crate; 110 wake crate"
  expect report_of(lines, exit_code: 0) == """
    8 events in frames 0-110, with 2 moving objects and 0 fixed.
    No jitter, flicker or stale contacts.

    Other wakes:
      ball hit something  2 wakes in 2 chains  frames 30-110

    Chains of waking:
      frame 30: ball hit something
        frame 30, group 1: ball woke crate
      frame 110: ball hit something
        frame 110, group 1: ball woke crate

    """
}

test "a landing is a hit through the settling time from the meeting, and no later" with scenarios {
  lines = "0 sleep crate; 0 sleep jar; 30 begin ball crate; 30 wake crate; 30 begin keg jar; "
    + "30 wake jar; 31 end ball crate; 31 end keg jar; 70 sleep crate; 70 sleep jar; "
    + "140 begin ball crate; 150 wake crate; 151 begin keg jar; 151 wake jar"
  expect report_of(lines, exit_code: 1) == """
    14 events in frames 0-151, with 4 moving objects and 0 fixed.

    Jitter:
      keg stayed awake  1 wake in 1 chain  frame 151

    Other wakes:
      ball hit something  2 wakes in 2 chains  frames 30-150
      keg hit something   1 wake in 1 chain    frame 30

    Chains of waking:
      frame 30: ball hit something
        frame 30, group 1: ball woke crate
      frame 30: keg hit something
        frame 30, group 2: keg woke jar
      frame 150: ball hit something
        frame 150, group 1: ball woke crate
      frame 151: keg stayed awake
        frame 151, group 2: keg woke jar

    """
}

// No stay and no flight is longer than the settling time, so the two only ever meet once.
type Span = Int where 1 <= it <= 120
data Landing { stay: Span, flight: Span, wakes_late: Bool }

test "each landing is a hit for the settling time, and trembling beyond it never is" (
  landings: List<Landing>,
) {
  met_in = 30
  var lines = "0 sleep crate", frame = met_in, expected = List<Text>()
  for landing in landings {
    left_in = frame + landing.stay
    woke_in = if landing.wakes_late { left_in - 1 } else { frame }
    lines += "; {frame} begin ball crate; {woke_in} wake crate"
    lines += "; {left_in} end ball crate; {left_in} sleep crate"
    expected.push(if woke_in <= met_in + 120 { "impact" } else { "restless" })
    frame = left_in + landing.flight
  }

  expect analyze(lines).tracer.wakes.map(wake => "{wake.trace.origin.cause.name}") == expected
}
