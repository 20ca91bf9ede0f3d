import server/scenarios
import ./helpers { analyze }
import ./main { report_of }

// Returns each chain's cause and source, and then who woke whom, as in "push a: >a a>b".
fn traced(lines: Str) -> List<Text> {
  analysis = analyze(lines)
  objects = analysis.scene.objects
  analysis.tracer.wakes.group_by(wake => wake.trace.origin).map((origin, wakes) => {
    links = wakes.map(wake => {
      "{wake.trace.by.map(by => objects.at(by).name) else ""}>{objects.at(wake.object).name}"
    })

    "{origin.cause.name} {objects.at(origin.source).name}: {links.join(" ")}"
  })
}

const pile = "0 begin a b; 0 begin b c; 1 sleep a; 1 sleep b; 1 sleep c"

test "a wake spreads along contacts from a neighbor that stayed awake" {
  expect traced("0 begin barrel a; {pile}; 5 wake c; 5 wake b; 5 wake a")
    == ["restless barrel: barrel>a a>b b>c"]
}

test "in a ring, a wake takes the shorter way round" {
  ring = "0 begin c d; 0 begin d e; 0 begin e a; {pile}; 1 sleep d; 1 sleep e"
  expect traced("{ring}; 5 wake a; 5 wake b; 5 wake c; 5 wake d; 5 wake e")
    == ["spontaneous a: >a a>e a>b e>d b>c"]
}

test "of two awake neighbors, the one that has been awake longer is blamed" {
  expect traced("0 moving keg; 0 sleep a; 1 begin jar a; 1 begin keg a; 500 wake a")
    == ["restless keg: keg>a"]
  expect traced("0 begin keg a; {pile}; 1 begin a c; 5 wake a; 6 wake b; 7 wake c")
    == ["restless keg: keg>a a>b a>c"]
}

test "a neighbor that stayed awake comes before one that woke by itself" {
  expect traced("0 begin keg b; {pile}; 5 wake a; 6 wake b")
    == ["spontaneous a: >a", "restless keg: keg>b"]
}

test "with no other cause, the object whose contact changed woke by itself, or else the first" {
  expect traced("{pile}; 5 wake b; 5 wake a; 5 wake c") == ["spontaneous b: >b b>a b>c"]
  expect traced("0 fixed f; {pile}; 5 wake a; 5 wake b; 5 wake c; 5 begin c f")
    == ["spontaneous c: >c c>b b>a"]
}

test "an object that wakes as it's added isn't jitter" {
  expect traced("{pile}; 5 wake a; 5 moving ball; 5 wake ball; 5 begin ball a")
    == ["arrival ball: >ball ball>a"]
}

test "an added object's wake may be logged before its declaration" {
  expect traced("5 wake ball; 5 moving ball") == ["arrival ball: >ball"]
  expect traced("5 begin ball a; 5 sleep a; 5 moving ball; 5 wake ball; 5 wake a")
    == ["arrival ball: >ball ball>a"]
  expect traced("4 sleep ball; 5 wake ball; 5 moving ball") == ["spontaneous ball: >ball"]
}

test "what an added object wakes isn't jitter, though the pile has an awake neighbor" {
  dropped = "500 moving ball; 500 begin ball a; 500 wake ball; 500 wake a; 500 wake b"
  expect traced("0 begin keg {each("a", "b")}; {pile}; {dropped}")
    == ["arrival ball: >ball ball>a a>b"]
}

test "a wake doesn't cross scenery, or an object that stays asleep" {
  apart: List<Text> = ["spontaneous a: >a", "spontaneous c: >c"]
  expect traced("{pile}; 5 wake a; 5 wake c") == apart
  expect traced("0 fixed b; {pile}; 5 wake a; 5 wake b; 5 wake c") == apart
}

test "a wake crosses only the contacts of its own frame" {
  expect traced("0 begin keg a; 1 sleep a; 4 end keg a; 5 wake a") == ["spontaneous a: >a"]
  expect traced("0 moving keg; 1 sleep a; 5 wake a; 6 begin keg a") == ["spontaneous a: >a"]
  expect traced("0 begin keg a; 1 sleep a; 5 end keg a; 5 wake a") == ["restless keg: keg>a"]
}

test "a push comes before jitter, wherever it is in the frame" {
  expect traced("0 begin barrel c; {pile}; 5 wake a; 5 wake b; 5 wake c; 5 push a")
    == ["push a: >a a>b b>c"]
}

test "a push takes effect in later frames, and through objects that were awake" {
  expect traced("{pile}; 5 push a; 6 wake a; 9 wake b") == ["push a: >a a>b"]
  expect traced("0 begin cart keg; 0 begin keg a; {pile}; 5 push cart; 5 wake a")
    == ["push cart: keg>a"]
}

test "the nearer of two pushes is blamed, whichever frame the wake comes in" {
  pushes = "0 begin cart a; 0 begin a jar; 0 begin keg jar; 1 sleep jar; 5 push cart; 5 push keg"
  expect traced("{pushes}; {each(5, 6, 125)} wake jar") == ["push keg: keg>jar"]
}

test "wakes aren't listed by how far they are from their pushes" {
  pushes = "0 begin cart a; 0 begin a jar; 0 begin keg pot; 1 sleep jar; 1 sleep pot; 5 push cart"
  expect traced("{pushes}; 5 push keg; 6 wake jar; 6 wake pot")
    == ["push cart: a>jar", "push keg: keg>pot"]
}

test "a push doesn't excuse jitter in another pile, or after its own has settled" {
  expect traced("{pile}; 5 push z; 5 wake a") == ["spontaneous a: >a"]
  expect traced("{pile}; 5 push a; 5 wake a; 9 sleep a; 12 wake a")
    == ["push a: >a", "spontaneous a: >a"]
}

test "a push that left its object asleep excuses a neighbor's wake, until its time is up" {
  expect traced("{pile}; 5 push a; {each(5, 6, 100, 125)} wake b") == ["push a: a>b"]
  expect traced("{pile}; 5 push a; 126 wake b") == ["spontaneous b: >b"]
}

test "a pushed object that falls asleep in a later frame has nothing to pass on" {
  expect traced("0 begin a b; 1 sleep b; 5 push a; 5 sleep a; 9 wake b") == ["push a: a>b"]
  expect traced("0 begin a b; 1 sleep b; 5 push a; 6 sleep a; 9 wake b") == ["spontaneous b: >b"]
}

test "a pushed sleeper doesn't carry another object's push" {
  expect traced("{pile}; 5 push b; 6 push a; 7 wake c") == ["push b: b>c"]
}

test "losing a support isn't jitter" {
  expect traced(
    "0 {each("fixed", "moving")} shelf; 0 begin shelf a; {pile}; "
      + "5 end shelf a; 5 remove shelf; 5 wake a; 5 wake b"
  ) == ["removal shelf: shelf>a a>b"]
}

test "losing a support isn't jitter, even if the support woke as it was removed" {
  expect traced("{pile}; 5 wake c; 5 wake b; 5 wake a; 5 remove a") == ["removal a: >a a>b b>c"]
}

test "an object's own removal comes after a push, and before any later cause" {
  gone = "5 wake a; 5 remove a"
  expect traced("1 sleep a; 5 push a; {gone}") == ["push a: >a"]
  expect traced("0 begin cart a; 1 sleep a; 5 push cart; {gone}") == ["push cart: cart>a"]
  expect traced("5 moving a; {gone}") == ["removal a: >a"]
  expect traced("1 sleep a; {each(1, 5)} begin keg a; {gone}") == ["removal a: >a"]
}

test "an object's own removal gives way to another, of that frame or still settling" {
  expect traced("{pile}; 5 wake a; 5 remove a; 5 remove b") == ["removal b: b>a"]
  start = "{pile}; 5 remove a; 5 wake b"
  expect traced("{start}; 125 wake c; 125 remove c") == ["removal a: a>b b>c"]
  expect traced("{start}; 126 wake c; 126 remove c") == ["removal a: a>b", "removal c: >c"]
}

test "an object that wakes as it's removed is put down to its removal" with scenarios {
  lines = "0 begin barrel jar; 1 sleep jar; 1 sleep vase; 5 wake jar; 5 end barrel jar; "
    + "5 remove jar; 9 wake vase; 9 remove vase"
  expect report_of(lines, exit_code: 0) == """
    8 events in frames 0-9, with 3 moving objects and 0 fixed.
    No jitter, flicker or stale contacts.

    Other wakes:
      jar was removed   1 wake in 1 chain  frame 5
      vase was removed  1 wake in 1 chain  frame 9

    Chains of waking:
      frame 5: jar was removed
        frame 5, group 1: jar woke
      frame 9: vase was removed
        frame 9, group 3: vase woke

    """
}

test "an object that wakes as it's removed gives way to its support, though its load wakes too"
    with scenarios {
  lines = "0 fixed shelf; 0 begin shelf box; 0 begin box jar; 1 sleep box; 1 sleep jar; "
    + "50 wake box; 50 wake jar; 50 end shelf box; 50 end box jar; 50 remove box; 50 remove shelf"
  expect report_of(lines, exit_code: 0) == """
    11 events in frames 0-50, with 2 moving objects and 1 fixed.
    No jitter, flicker or stale contacts.

    Other wakes:
      shelf was removed  2 wakes in 1 chain  frame 50

    Chains of waking:
      frame 50: shelf was removed
        frame 50, group 1: shelf woke box
        frame 50, group 1: box woke jar

    """
}

test "a removal's chain takes in another removal only while it's settling" with scenarios {
  lines = "0 begin prop box; 0 begin box jar; 0 begin box cup; 1 sleep prop; 1 sleep box; "
    + "1 sleep jar; 1 sleep cup; 5 end prop box; 5 remove prop; 5 wake box; 125 wake jar; "
    + "125 end box jar; 125 remove jar; 126 wake cup; 126 end box cup; 126 remove cup"
  expect report_of(lines, exit_code: 0) == """
    16 events in frames 0-126, with 4 moving objects and 0 fixed.
    No jitter, flicker or stale contacts.

    Other wakes:
      prop was removed  2 wakes in 1 chain  frame 5
      cup was removed   1 wake in 1 chain   frame 126

    Chains of waking:
      frame 5: prop was removed
        frame 5, group 1: prop woke box
        frame 125, group 1: box woke jar
      frame 126: cup was removed
        frame 126, group 1: cup woke

    """
}

test "a removal explains no wake of an earlier frame, and one logged after it is ignored" {
  expect traced("1 sleep a; 4 wake a; 5 remove a") == ["spontaneous a: >a"]
  expect traced("1 sleep a; 5 remove a; 5 wake a") == []
}

test "a chain goes on over several frames, until its objects have had time to settle" {
  start = "0 begin keg a; {pile}; 5 wake a; 6 wake b"
  expect traced("{start}; 126 wake c") == ["restless keg: keg>a a>b b>c"]
  expect traced("{start}; 127 wake c") == ["restless keg: keg>a a>b", "restless b: b>c"]
}

test "slow dominoes all fall to the one push" {
  expect traced("{pile}; 5 push a; 5 wake a; 105 wake b; 205 wake c") == ["push a: >a a>b b>c"]
}

test "two objects that keep waking each other become jitter, though a push began it" {
  expect traced(
    "{pile}; 5 push a; 5 wake a; 5 wake b; 50 sleep a; 100 wake a; 150 sleep b; 200 wake b"
  ) == ["push a: >a a>b b>a", "restless a: a>b"]
}

test "a new contact is an impact, even if the wake is logged a little later" {
  expect traced("{pile}; 5 begin ball a; {each(5, 6, 125)} wake a") == ["impact ball: ball>a"]
  expect traced("{pile}; 5 begin ball a; 126 wake a") == ["restless ball: ball>a"]
  expect traced("{pile}; 5 push ball; 900 begin ball a; 900 wake a") == ["impact ball: ball>a"]
}

test "a contact that blinks is no impact" {
  parted = "0 begin keg a; {pile}; 5 end keg a"
  expect traced("{parted}; 125 begin keg a; 125 wake a") == ["restless keg: keg>a"]
  expect traced("{parted}; 126 begin keg a; 126 wake a") == ["impact keg: keg>a"]
}

test "a push's chain reads from cause to effect, whatever order the engine logs it in" {
  expect traced("{pile}; 5 wake c; 5 wake b; 5 wake a; 5 push a") == ["push a: >a a>b b>c"]
}
