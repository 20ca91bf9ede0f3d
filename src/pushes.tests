import ./helpers { analyze }

// Returns each object that a push is moving at the end of a log, with the one that was pushed.
fn moved(lines: Str) -> Text {
  analysis = analyze(lines)
  objects = analysis.scene.objects
  var found = List<Text>()
  for id: Id, object in objects.all {
    push = analysis.pushes.moving(id, analysis.scene.frame) else continue
    found.push("{object.name}<{objects.at(push.target).name}")
  }

  found.join(" ")
}

const row = "0 begin a b; 0 begin b c; 0 begin c d"

test "a push spreads through awake objects, but not sleepers or scenery" {
  expect moved("{row}; 5 push a") == "a<a b<a c<a d<a"
  expect moved("{row}; 1 sleep c; 5 push a") == "a<a b<a"
  expect moved("0 fixed c; {row}; 5 push a") == "a<a b<a"
  expect moved("{row}; 4 end a b; 5 push a") == "a<a"
}

test "a push goes on through later contacts and wakes" {
  expect moved("{row}; 5 push ball; 9 begin ball a") == "a<ball b<ball c<ball d<ball ball<ball"
  expect moved("{row}; 1 sleep c; 5 push a; 9 wake c") == "a<a b<a c<a d<a"
}

test "a pushed sleeper passes its push on, whether or not it wakes" {
  expect moved("{row}; 1 sleep a; 5 push a") == "a<a b<a c<a d<a"
  asleep = "{row}; 1 sleep a; 1 sleep b; 5 push a; 100 wake b"
  expect moved(asleep) == "a<a b<a c<a d<a"
  expect moved("{asleep}; 101 wake a") == "a<a b<a c<a d<a"
  expect moved("1 sleep a; 5 push a; 9 begin ball a") == "a<a ball<a"
}

test "pushed scenery passes on its own push, and never takes another" {
  expect moved("0 fixed b; {row}; 5 push b") == "b<b a<b c<b d<b"
  expect moved("0 fixed b; {row}; 5 push b; 6 push a") == "b<b a<a c<b d<b"
  expect moved("0 fixed b; 0 fixed c; {row}; 5 push b") == "b<b a<b"
  expect moved("0 fixed door; 5 push door; 125 begin a door") == "door<door a<door"
  expect moved("0 fixed door; 5 push door; 126 begin a door") == ""
}

test "a push wears off with time or sleep" {
  expect moved("5 push a; 125 moving z") == "a<a"
  expect moved("5 push a; 126 moving z") == ""
  expect moved("5 push a; 6 sleep a") == ""
  expect moved("5 sleep a; 5 push a") == "a<a"
}

test "of two pushes, the later one counts, and then the nearer" {
  expect moved("{row}; 5 push a; 6 push d") == "a<d b<d c<d d<d"
  expect moved("{row}; 5 push a; 5 push d") == "a<a b<a c<d d<d"
}
