import random
import ./helpers { analyze }

// Returns each object that a push is moving at the end of a log, with the one that was pushed.
fn moved(lines: Str) -> Text {
  analysis = analyze(lines)
  objects = analysis.scene.objects
  var found = List<Text>()
  for id: Id, object in objects.all {
    push = analysis.pushes.moving(id, analysis.scene.frame) else continue
    found.push("{object.name}<{objects.at(push.target).name}")
  }

  found.join(" ")
}

const row = "0 begin a b; 0 begin b c; 0 begin c d"

test "a push spreads through awake objects, but not sleepers or scenery" {
  expect moved("{row}; 5 push a") == "a<a b<a c<a d<a"
  expect moved("{row}; 1 sleep c; 5 push a") == "a<a b<a"
  expect moved("0 fixed c; {row}; 5 push a") == "a<a b<a"
  expect moved("{row}; 4 end a b; 5 push a") == "a<a"
}

test "a push goes on through later contacts and wakes" {
  expect moved("{row}; 5 push ball; 9 begin ball a") == "a<ball b<ball c<ball d<ball ball<ball"
  expect moved("{row}; 1 sleep c; 5 push a; 9 wake c") == "a<a b<a c<a d<a"
}

test "a pushed sleeper passes its push on, whether or not it wakes" {
  expect moved("{row}; 1 sleep a; 5 push a") == "a<a b<a c<a d<a"
  asleep = "{row}; 1 sleep a; 1 sleep b; 5 push a; 100 wake b"
  expect moved(asleep) == "a<a b<a c<a d<a"
  expect moved("{asleep}; 101 wake a") == "a<a b<a c<a d<a"
  expect moved("1 sleep a; 5 push a; 9 begin ball a") == "a<a ball<a"
}

test "pushed scenery passes on its own push, and never takes another" {
  expect moved("0 fixed b; {row}; 5 push b") == "b<b a<b c<b d<b"
  expect moved("0 fixed b; {row}; 5 push b; 6 push a") == "b<b a<a c<b d<b"
  expect moved("0 fixed b; 0 fixed c; {row}; 5 push b") == "b<b a<b"
  expect moved("0 fixed door; 5 push door; 125 begin a door") == "door<door a<door"
  expect moved("0 fixed door; 5 push door; 126 begin a door") == ""
}

test "a push wears off with time or sleep" {
  expect moved("5 push a; 125 moving z") == "a<a"
  expect moved("5 push a; 126 moving z") == ""
  expect moved("5 push a; 6 sleep a") == ""
  expect moved("5 sleep a; 5 push a") == "a<a"
}

test "of two pushes, the later one counts, and then the nearer" {
  expect moved("{row}; 5 push a; 6 push d") == "a<d b<d c<d d<d"
  expect moved("{row}; 5 push a; 5 push d") == "a<a b<a c<d d<d"
}

test "a nearer push takes over once a sleeper in its way wakes" {
  pushes = "{row}; 0 begin d e; 0 begin e f; 1 sleep e; 5 push a; 5 push f"
  expect moved(pushes) == "a<a b<a c<a d<a f<f"
  expect moved("{pushes}; 6 wake e") == "a<a b<a c<a d<f e<f f<f"
}

test "a push is as near as the way that it came, though contacts have changed since" {
  pushes = "{row}; 5 push a; 5 push e"
  expect moved("{pushes}; 6 begin e d") == "a<a b<a c<a d<a e<e"
  expect moved("{pushes}; 6 begin e f; 6 begin f d") == "a<a b<a c<a d<e e<e f<e"
  expect moved("{pushes}; 6 end a b; 7 begin f c; 7 begin f e") == "a<a b<a c<a d<a e<e f<e"
}

test "while contacts stay as they are, each wake is put down to a nearest push" (seed: u32) {
  var rng = random.new(seed), links = List<(Int, Int)>()
  count = 6 + rng.below(15)
  for at in 1..count {
    links.push((at, max(at - 1 - rng.below(2), 0)))
    if rng.below(4) == 0 { links.push_unique((at, rng.below(at))) }
  }

  // Objects are named by their numbers. The first few of `ids` are pushed, and the last few sleep.
  var ids = List.filled_by(count, i => i)
  rng.shuffle(edit links)
  rng.shuffle(edit ids)
  pushed = ids.first_items(2 + rng.below(2))
  sleepers = ids.last_items(1 + rng.below(count))
  wakes = sleepers.map(id => (5 + rng.below(6), id)).sorted_by(wake => wake.0)
  lines = List.filled_by(count, id => "0 moving {id}")
    + links.map(((a, b)) => "0 begin {a} {b}")
    + sleepers.map(id => "1 sleep {id}")
    + pushed.map(id => "5 push {id}")
    + wakes.map(((frame, id)) => "{frame} wake {id}")

  for wake in analyze(lines.join(";")).tracer.wakes {
    asleep = wakes.filter(other => other.0 > wake.frame).map(other => other.1)
    object = Int(wake.object)
    fewest = pushed.filter_map(id => distance(links, asleep, id, object)).min() else continue
    source = Int(wake.trace.origin.source)
    expect wake.trace.origin.cause is :push and distance(links, asleep, source, object) == fewest
    if wake.trace.by is some(by) {
      expect distance(links, asleep, source, Int(by)) == fewest - 1
    }
  }
}

// Returns the fewest contacts that lead from one object to another, and onto no sleeper.
fn distance(links: [(Int, Int)], asleep: [Int], from: Int, to: Int) -> Int? {
  var near = Set.of([from])
  for steps in 0..=links.size {
    if near.has(to) { return steps }
    crossed = links.filter(((a, b)) => near.has(a) or near.has(b))
    near.extend(crossed.flat_map(((a, b)) => [a, b]).filter(id => not asleep.has(id)))
  }

  none
}
