import random

test "once spare contacts are dropped, each that's left splits a group, just as it would have" (
  seed: u32,
) {
  var rng = random.new(seed), plain = Scene()
  names = List.filled_by(3 + rng.below(10), i => "o{i}")
  plain.apply(:declare("o0", :fixed))
  for frame in 0..2 {
    plain.end_frame()
    plain.start_frame(frame)
    for _ in 0..rng.below(names.size * names.size) {
      first = rng.below(names.size)
      (a, b) = (names[first], names[(first + 1 + rng.below(names.size - 1)) % names.size])
      event: Event = match if frame == 0 { 0 } else { rng.below(30) } {
        0..=2 => :begin(a, b)
        3 => :remove(a)
        else => :end(a, b)
      }

      plain.apply(event) catch Oddity(_) {}
    }
  }

  var thinned = copy plain
  drop_spares(thinned.groups, edit thinned.contacts, thinned.closed_contacts())

  // No contact that's left has a way round it when its turn comes.
  var left = copy thinned.contacts
  for (a, b) in thinned.closed_contacts() {
    left.remove(a, b)
    var groups = copy thinned.groups
    expect groups.separate(left, a, b) is not none
  }

  plain.end_frame()
  thinned.end_frame()
  expect thinned.piles() == plain.piles()
  expect thinned.history.map(change => change.trigger)
    == plain.history.map(change => change.trigger)
}

fn Scene.piles(self) -> List<List<Id>> {
  @groups.members.map((_, ids) => ids.keys().sorted()).sorted()
}
