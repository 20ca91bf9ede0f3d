import ./helpers { analyze }

// No stay and no flight is longer than the settling time, so the two only ever meet once.
type Span = Int where 1 <= it <= 120
data Landing { stay: Span, flight: Span, wakes_late: Bool }

test "each landing is a hit for the settling time, and trembling beyond it never is" (
  landings: List<Landing>,
) {
  met_in = 30
  var lines = "0 sleep crate", frame = met_in, expected = List<Text>()
  for landing in landings {
    left_in = frame + landing.stay
    woke_in = if landing.wakes_late { left_in - 1 } else { frame }
    lines += "; {frame} begin ball crate; {woke_in} wake crate"
    lines += "; {left_in} end ball crate; {left_in} sleep crate"
    expected.push(if woke_in <= met_in + 120 { "impact" } else { "restless" })
    frame = left_in + landing.flight
  }

  expect analyze(lines).tracer.wakes.map(wake => "{wake.trace.origin.cause.name}") == expected
}
