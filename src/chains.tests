import ./helpers { analyze }

// A throw wakes its first pin, and then others at these times after it.
type Throw = List<Delay>
type Delay = Int where 0 <= it <= 120

test "a throw counts once toward --repeat-chains, however many pins it hits" (throws: List<Throw>) {
  var lines = "0 moving ball"
  for at, delays in throws {
    for pin, delay in [0] + delays.sorted() {
      (frame, name) = (at * 121 + delay, "pin{at}_{pin}")
      lines += "; {frame} begin ball {name}; {frame} wake {name}; {frame} end ball {name}"
      lines += "; {frame} sleep {name}"
    }
  }

  analysis = analyze(lines)
  for least in 2..=throws.size + 2 {
    expect analysis.has_problems(least) == (throws.size >= least)
  }
}
