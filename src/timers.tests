import ./objects { Objects }

// Returns three objects. The first two have timers in group 1, and the third in group 2.
fn sample() -> (Timers, Id, Id, Id) {
  var objects = Objects(), timers = Timers()
  a = objects.add("a", :moving, 0)
  b = objects.add("b", :moving, 0)
  c = objects.add("c", :moving, 0)
  timers.start(a, 1, 10)
  timers.start(b, 1, 20)
  timers.start(c, 2, 30)
  (timers, a, b, c)
}

test "a restart reaches every running timer of one group" {
  (start, a, b, c) = sample()
  var timers = start
  timers.restart(1, 40)
  expect timers.stop(a) == 40 and timers.stop(a) is none
  timers.restart(1, 50)
  expect [a, b, c].map(id => timers.since(id)) == [none, 50, 30]
}

test "a timer keeps its start when it moves, whatever its new group has been through" {
  (start, a, b, c) = sample()
  var timers = start
  timers.restart(1, 40)
  timers.merge(2, 1)
  timers.move(a, 3)
  expect [a, b, c].map(id => timers.since(id)) == [40, 40, 30]
  expect [a, b, c].map(id => timers.group_of[id]) == [3, 1, 1]
  expect timers.older_than(1, 30).is_empty()
  expect timers.older_than(1, 40) == Set.of([c])
  expect timers.older_than(1, 41) == Set.of([b, c])
}
