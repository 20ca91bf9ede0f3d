test "each event is read" {
  expect parse_line("0 fixed floor") == Entry { frame: 0, event: :declare("floor", :fixed) }
  expect parse_line("1 moving a") == Entry { frame: 1, event: :declare("a", :moving) }
  expect parse_line("2 begin a b") == Entry { frame: 2, event: :begin("a", "b") }
  expect parse_line("3 end b a") == Entry { frame: 3, event: :end("b", "a") }
  expect parse_line("4 push #12") == Entry { frame: 4, event: :push("#12") }
  expect parse_line("5 sleep 0x7f") == Entry { frame: 5, event: :sleep("0x7f") }
  expect parse_line(" 006\twake  fût ") == Entry { frame: 6, event: :wake("fût") }
  expect parse_line("7 remove a") == Entry { frame: 7, event: :remove("a") }
  expect parse_line("8 tick") == Entry { frame: 8, event: :tick }
}

test "blank lines and comments hold no event" {
  expect parse_line(each("", " \t", "# 1 wake a", "  #")) is none
}

test "a frame is a whole number that fits" {
  expect parse_line("9223372036854775807 wake a")?.frame == Int.max_value()
  frame = each("-1", "+1", "1.5", "x", "9223372036854775808", "99999999999999999999")
  expect parse_line("{frame} wake a") fails :bad_frame
}

test "a malformed line is refused, with the reason" {
  expect parse_line([0xff]) fails :not_utf8
  expect parse_line(each("1", "1 jump a")) fails :unknown_event
  expect parse_line(each("1 tick a", "1 tick a b")) fails :needs_no_name
  expect parse_line(each("1 wake", "1 wake a b")) fails :needs_one_name
  expect parse_line(each("1 begin a", "1 end a b c")) fails :needs_two_names
  expect parse_line("1 begin a a") fails :touches_itself
  expect parse_line("1 wake a\u{1b}[2J") fails :unprintable_name
}
