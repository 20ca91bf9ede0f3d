import random
import server/scenarios
import ./helpers { analyze }
import ./main { report_of }
import ./report_model { section }

// Returns each object that a push is acting on at the end of a log, with the one that was pushed.
fn moved(lines: Str) -> Text {
  analysis = analyze(lines)
  objects = analysis.scene.objects
  var found = List<Text>()
  for id: Id, object in objects.all {
    push = analysis.pushes.acting_on(id, analysis.scene.frame) else continue
    found.push("{object.name}<{objects.at(push.target).name}")
  }

  found.join(" ")
}

const row = "0 begin a b; 0 begin b c; 0 begin c d"

test "a push spreads through awake objects, but not sleepers or scenery" {
  expect moved("{row}; 5 push a") == "a<a b<a c<a d<a"
  expect moved("{row}; 1 sleep c; 5 push a") == "a<a b<a"
  expect moved("0 fixed c; {row}; 5 push a") == "a<a b<a"
  expect moved("{row}; 4 end a b; 5 push a") == "a<a"
}

test "a push goes on through later contacts and wakes" {
  expect moved("{row}; 5 push ball; 9 begin ball a") == "a<ball b<ball c<ball d<ball ball<ball"
  expect moved("{row}; 1 sleep c; 5 push a; 9 wake c") == "a<a b<a c<a d<a"
}

test "a pushed sleeper passes its push on, whether or not it wakes" {
  expect moved("{row}; 1 sleep a; 5 push a") == "a<a b<a c<a d<a"
  asleep = "{row}; 1 sleep a; 1 sleep b; 5 push a; 100 wake b"
  expect moved(asleep) == "a<a b<a c<a d<a"
  expect moved("{asleep}; 101 wake a") == "a<a b<a c<a d<a"
  expect moved("1 sleep a; 5 push a; 9 begin ball a") == "a<a ball<a"
}

test "pushed scenery passes on its own push, and never takes another" {
  expect moved("0 fixed b; {row}; 5 push b") == "b<b a<b c<b d<b"
  expect moved("0 fixed b; {row}; 5 push b; 6 push a") == "b<b a<a c<b d<b"
  expect moved("0 fixed b; 0 fixed c; {row}; 5 push b") == "b<b a<b"
  expect moved("0 fixed door; 5 push door; 125 begin a door") == "door<door a<door"
  expect moved("0 fixed door; 5 push door; 126 begin a door") == ""
}

test "a push wears off with time or sleep" {
  expect moved("5 push a; 125 moving z") == "a<a"
  expect moved("5 push a; 126 moving z") == ""
  expect moved("5 push a; 6 sleep a") == ""
  expect moved("5 sleep a; 5 push a") == "a<a"
}

test "of two pushes, the later one counts, and then the nearer" {
  expect moved("{row}; 5 push a; 6 push d") == "a<d b<d c<d d<d"
  expect moved("{row}; 5 push a; 5 push d") == "a<a b<a c<d d<d"
}

test "a nearer push takes over once a sleeper in its way wakes" {
  pushes = "{row}; 0 begin d e; 0 begin e f; 1 sleep e; 5 push a; 5 push f"
  expect moved(pushes) == "a<a b<a c<a d<a f<f"
  expect moved("{pushes}; 6 wake e") == "a<a b<a c<a d<f e<f f<f"
}

test "a push is as near as the way that it came, though contacts have changed since" {
  pushes = "{row}; 5 push a; 5 push e"
  expect moved("{pushes}; 6 begin e d") == "a<a b<a c<a d<a e<e"
  expect moved("{pushes}; 6 begin e f; 6 begin f d") == "a<a b<a c<a d<e e<e f<e"
  expect moved("{pushes}; 6 end a b; 7 begin f c; 7 begin f e") == "a<a b<a c<a d<a e<e f<e"
}

test "the same wakes exit with 1 as jitter, and with 0 after a push" with scenarios {
  wakes = "0 begin a b; 1 sleep a; 1 sleep b; 5 wake a; 5 wake b"
  expect section(report_of(wakes, exit_code: 1), "Jitter")
    == ["a woke by itself 2 wakes in 1 chain frame 5"]
  expect not report_of("{wakes}; 5 push b", exit_code: 0).contains("Jitter")
}

test "a pushed sleeper is blamed, though its neighbor wakes first" with scenarios {
  lines = "0 begin cart crate; 1 sleep cart; 1 sleep crate; 5 push cart; 6 wake crate; 7 wake cart"
  expect report_of(lines, exit_code: 0) == """
    6 events in frames 0-7, with 2 moving objects and 0 fixed.
    No jitter, flicker or stale contacts.

    Other wakes:
      cart was pushed  2 wakes in 1 chain  frame 5

    Chains of waking:
      frame 5: cart was pushed
        frame 6, group 1: cart woke crate
        frame 7, group 1: cart woke

    """
}

test "a sleeper's push stops at other sleepers, and when its time is up" with scenarios {
  lines = "0 begin cart crate; 0 begin cart keg; 0 begin crate jar; 1 sleep cart; 1 sleep crate; "
    + "1 sleep keg; 1 sleep jar; 5 push cart; 8 wake jar; 15 wake crate; 16 wake keg"
  expect report_of(lines, exit_code: 1, options: "--settle-frames 10") == """
    11 events in frames 0-16, with 4 moving objects and 0 fixed.

    Jitter:
      jar woke by itself  1 wake in 1 chain  frame 8
      keg woke by itself  1 wake in 1 chain  frame 16

    Other wakes:
      cart was pushed  1 wake in 1 chain  frame 5

    Chains of waking:
      frame 5: cart was pushed
        frame 15, group 1: cart woke crate
      frame 8: jar woke by itself
        frame 8, group 1: jar woke
      frame 16: keg woke by itself
        frame 16, group 1: keg woke

    """
}

test "a pushed lift is blamed for what it carries, and joins no groups" with scenarios {
  lines = "0 fixed lift; 0 begin crate lift; 0 begin keg lift; 1 sleep crate; 1 sleep keg; "
    + "1 sleep lift; 5 push lift; 5 wake crate; 6 wake keg"
  expect report_of(lines, exit_code: 0, options: "--groups") == """
    9 events in frames 0-6, with 2 moving objects and 1 fixed.
    No jitter, flicker or stale contacts.

    Other wakes:
      lift was pushed  2 wakes in 1 chain  frame 5

    Chains of waking:
      frame 5: lift was pushed
        frame 5, group 1: lift woke crate
        frame 6, group 2: lift woke keg

    Groups at the end of frame 6:
      group 1: crate
      group 2: keg

    Ignored lines:
      sleep or wake of fixed scenery  1 time  first on line 6

    """
}

test "a pushed door wakes what it meets, and the floor doesn't carry its push" with scenarios {
  lines = "0 fixed floor; 0 fixed door; 0 begin door floor; 0 begin cart floor; 0 begin jar floor; "
    + "1 sleep cart; 1 sleep jar; 5 push door; 8 begin door cart; 8 wake cart; 9 wake jar"
  expect report_of(lines, exit_code: 1) == """
    11 events in frames 0-9, with 2 moving objects and 2 fixed.

    Jitter:
      jar woke by itself  1 wake in 1 chain  frame 9

    Other wakes:
      door was pushed  1 wake in 1 chain  frame 5

    Chains of waking:
      frame 5: door was pushed
        frame 8, group 1: door woke cart
      frame 9: jar woke by itself
        frame 9, group 2: jar woke

    """
}

test "the nearer of two pushes is blamed for a later wake" with scenarios {
  lines = "0 begin cart a; 0 begin a b; 0 begin b jar; 0 begin keg c; 0 begin c jar; 1 sleep jar; "
    + "5 push cart; 5 push keg; 60 wake jar"
  expect report_of(lines, exit_code: 0) == """
    9 events in frames 0-60, with 6 moving objects and 0 fixed.
    No jitter, flicker or stale contacts.

    Other wakes:
      keg was pushed  1 wake in 1 chain  frame 5

    Chains of waking:
      frame 5: keg was pushed
        frame 60, group 1: c woke jar

    """
}

test "a nearer push takes over through an object that wakes, for later wakes too" with scenarios {
  lines = "0 begin cart a; 0 begin a b; 0 begin b c; 0 begin c box; 0 begin box keg; "
    + "0 begin c jar; 1 sleep box; 1 sleep jar; 5 push cart; 5 push keg; 6 wake box; 7 wake jar"
  expect report_of(lines, exit_code: 0) == """
    12 events in frames 0-7, with 7 moving objects and 0 fixed.
    No jitter, flicker or stale contacts.

    Other wakes:
      keg was pushed  2 wakes in 1 chain  frame 5

    Chains of waking:
      frame 5: keg was pushed
        frame 6, group 1: keg woke box
        frame 7, group 1: c woke jar

    """
}

test "one frame's pushes are listed in log order, each from cause to effect" with scenarios {
  lines = "0 begin cart a; 0 begin a jar; 0 begin jar cup; 0 begin keg pot; 0 begin pot lid; "
    + "1 sleep jar; 1 sleep cup; 1 sleep pot; 1 sleep lid; 5 push cart; 5 push keg; 6 wake cup; "
    + "6 wake jar; 6 wake lid; 6 wake pot"
  expect report_of(lines, exit_code: 0) == """
    15 events in frames 0-6, with 7 moving objects and 0 fixed.
    No jitter, flicker or stale contacts.

    Other wakes:
      cart was pushed  2 wakes in 1 chain  frame 5
      keg was pushed   2 wakes in 1 chain  frame 5

    Chains of waking:
      frame 5: cart was pushed
        frame 6, group 1: a woke jar
        frame 6, group 1: jar woke cup
      frame 5: keg was pushed
        frame 6, group 5: keg woke pot
        frame 6, group 5: pot woke lid

    """
}

test "while contacts stay as they are, each wake is put down to a nearest push" (seed: u32) {
  var rng = random.new(seed), links = List<(Int, Int)>()
  count = 6 + rng.below(15)
  for at in 1..count {
    links.push((at, max(at - 1 - rng.below(2), 0)))
    if rng.below(4) == 0 { links.push_unique((at, rng.below(at))) }
  }

  // Objects are named by their numbers. The first few of `ids` are pushed, and the last few sleep.
  var ids = List.filled_by(count, i => i)
  rng.shuffle(edit links)
  rng.shuffle(edit ids)
  pushed = ids.first_items(2 + rng.below(2))
  sleepers = ids.last_items(1 + rng.below(count))
  wakes = sleepers.map(id => (5 + rng.below(6), id)).sorted_by(wake => wake.0)
  lines = List.filled_by(count, id => "0 moving {id}")
    + links.map(((a, b)) => "0 begin {a} {b}")
    + sleepers.map(id => "1 sleep {id}")
    + pushed.map(id => "5 push {id}")
    + wakes.map(((frame, id)) => "{frame} wake {id}")

  for wake in analyze(lines.join(";")).tracer.wakes {
    asleep = wakes.filter(other => other.0 > wake.frame).map(other => other.1)
    object = Int(wake.object)
    fewest = pushed.filter_map(id => distance(links, asleep, id, object)).min() else continue
    source = Int(wake.trace.origin.source)
    expect wake.trace.origin.cause is :push and distance(links, asleep, source, object) == fewest
    if wake.trace.by is some(by) {
      expect distance(links, asleep, source, Int(by)) == fewest - 1
    }
  }
}

// Returns the fewest contacts that lead from one object to another, and onto no sleeper.
fn distance(links: [(Int, Int)], asleep: [Int], from: Int, to: Int) -> Int? {
  var near = Set.of([from])
  for steps in 0..=links.size {
    if near.has(to) { return steps }
    crossed = links.filter(((a, b)) => near.has(a) or near.has(b))
    near.extend(crossed.flat_map(((a, b)) => [a, b]).filter(id => not asleep.has(id)))
  }

  none
}
