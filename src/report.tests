import ./helpers { analyze }

expect render(analyze("# nothing")) == "There are no events.\n"

test "the summary, and the lines that were ignored" {
  expect render(analyze("3 fixed f; 4 end a f; 5 wake f; 9 end a f")) == """
    4 events in frames 3-9, with 1 moving object and 1 fixed.

    Ignored lines:
      end of a contact that hadn't begun    2 times  first on line 2
      push, sleep or wake of fixed scenery  1 time   first on line 3

    """
}
