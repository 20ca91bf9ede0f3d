// The log's format: each line has a frame number, an event, and any objects that it's about.

pub type Frame = Int where it >= 0
pub type FrameCount = Int where it >= 0

// Scenery is fixed, and everything else is moving, even while it sleeps.
pub type Kind = moving | fixed

pub type Event =
  | declare(Str, Kind)
  | begin(Str, Str)
  | end(Str, Str)
  | push(Str)
  | sleep(Str)
  | wake(Str)
  | remove(Str)
  | tick

pub data Entry { frame: Frame, event: Event }

// A mistake that makes the whole log unusable.
pub table Mistake  | message: Str {
  not_utf8         | "the line isn't UTF-8"
  bad_frame        | "expected a frame number, from 0 to 2^63 - 1"
  unknown_event    | "expected fixed, moving, begin, end, push, sleep, wake, remove or tick"
  needs_no_name    | "this event takes no name"
  needs_one_name   | "this event takes one name"
  needs_two_names  | "this event takes two names"
  unprintable_name | "a name can't have a control character"
  touches_itself   | "an object can't touch itself"
  frame_goes_back  | "the frame number is lower than the one before it"
  kind_changes     | "this name is in use for another kind of object (declare scenery before using it)"
}

// Returns none for a blank line or a comment.
pub fn parse_line(line: [u8]) -> Entry? {
  if line.trim_start().starts_with("#") { return none }
  text = line.utf8() else fail Mistake.not_utf8
  words = text.words().list()
  number = (try words.first()).parse_digits(10) else fail Mistake.bad_frame
  frame = Frame.of(number) else fail Mistake.bad_frame
  verb = words.get(1) else fail Mistake.unknown_event
  Entry { frame, event: parse_event(verb, words[2..]) }
}

fn parse_event(verb: Str, names: [Str]) -> Event {
  if names.any(name => name.chars.any(c => c.is_unsafe_to_print())) {
    fail Mistake.unprintable_name
  }

  match verb {
    "fixed" => :declare(one_name(names), :fixed)
    "moving" => :declare(one_name(names), :moving)
    "begin" | "end" => {
      [a, b] = names else fail Mistake.needs_two_names
      if a == b { fail Mistake.touches_itself }
      if verb == "begin" { :begin(a, b) } else { :end(a, b) }
    }
    "push" => :push(one_name(names))
    "sleep" => :sleep(one_name(names))
    "wake" => :wake(one_name(names))
    "remove" => :remove(one_name(names))
    "tick" => if names.is_empty() { :tick } else { fail Mistake.needs_no_name }
    else => fail Mistake.unknown_event
  }
}

fn one_name(names: [Str]) -> Str {
  [name] = names else fail Mistake.needs_one_name
  name
}
