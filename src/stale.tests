import server/scenarios
import ./helpers { analyze }
import ./main { report_of }

fn stale(lines: Str) -> List<StaleContact> { analyze(lines).scene.stale.list() }

const leak = StaleContact { removed: "a", other: "b", began_in: 1, removed_in: 5 }

test "a contact that ends by the frame of the removal isn't stale" {
  expect stale("1 begin a b; {each(4, 5)} end a b; 5 remove a") == []
  expect stale("1 begin a b; 5 remove a; 5 end b a") == []
  expect stale("1 begin a b; 5 remove a; 5 moving a; 5 end a b") == []
}

test "a contact that ends late, or never, is stale" {
  expect stale("1 begin a b; 5 remove a") == [leak]
  expect stale("0 fixed a; 1 begin a b; 5 remove a") == [leak]
  expect stale("1 begin a b; 5 remove a; 6 end b a") == [StaleContact { ..leak, ended_in: 6 }]
}

test "a contact that loses both objects is reported once, for the first" {
  expect stale("1 begin a b; 5 remove a; 7 remove b") == [leak]
}

test "a contact can begin on an object that's gone" {
  late = StaleContact { ..leak, began_in: 8 }
  expect stale("5 remove a; 8 begin b a") == [late]
  expect stale("5 remove a; 7 remove b; 8 begin {each("a b", "b a")}") == [late]
}

test "a new object doesn't inherit the contacts of its name" {
  reused = "1 begin a b; 5 remove a; 6 moving a"
  expect stale("{reused}; 7 begin a b; 8 end a b") == [leak]
  expect stale("{reused}; 8 end a b") == [StaleContact { ..leak, ended_in: 8 }]
  expect stale("{reused}; 7 begin a b; 9 remove a")
    == [leak, StaleContact { ..leak, began_in: 7, removed_in: 9 }]
}

test "a repeated begin isn't a second stale contact" {
  expect stale("1 begin a b; 5 remove a; 6 begin a b") == [leak]
  expect stale("1 begin a b; 5 remove a; 5 begin a b; 5 end a b") == []
}

test "each of a reused name's stale contacts can still end" {
  twice = "1 begin a b; 5 remove a; 6 moving a; 7 begin a b; 9 remove a"
  expect stale("{twice}; 10 end a b; 11 end a b").map(contact => contact.ended_in) == [11, 10]
}

test "a contact that outlives its object is a problem" with scenarios {
  expect report_of("1 begin a b; 5 remove b", exit_code: 1) == """
    2 events in frames 1-5, with 2 moving objects and 0 fixed.

    Contacts that outlived their objects:
      b and a  began in frame 1  b removed in frame 5  never ended

    """
}

test "stale contacts are listed by their removals, and say whether they ended" with scenarios {
  lines = "0 fixed shelf; 0 begin shelf jar; 0 begin jar lid; 0 sleep jar; 0 sleep lid; "
    + "10 remove shelf; 12 end jar shelf; 20 remove lid; 25 begin lid vase; 30 moving lid"
  expect report_of(lines, exit_code: 1) == """
    10 events in frames 0-30, with 4 moving objects and 1 fixed.

    Contacts that outlived their objects:
      shelf and jar  began in frame 0   shelf removed in frame 10  ended in frame 12
      lid and jar    began in frame 0   lid removed in frame 20    never ended
      lid and vase   began in frame 25  lid removed in frame 20    never ended

    """
}
