// The groups of touching objects, kept up to date as contacts come and go. Only moving objects are
// added here. Anything else has no group, so nothing is ever joined through it.
import ./contacts { Contacts }
import ./objects { Id }

// Groups are numbered from 1, and a number is never used again.
pub type Group = Int

// The sizes are those of the two groups while they're apart: before a merge, or after a split.
pub data Parts { kept: Group, kept_size: Size, other: Group, other_size: Size }

pub type Groups {
  pub readonly group_of: Map<Id, Group> = Map(),
  pub readonly members: Map<Group, Set<Id>> = Map(),
  latest: Group = 0,
}

pub fn Groups.new() -> Groups { Groups {} }

// Puts a new object in a group of its own.
pub fn Groups.add(edit self, id: Id) {
  @latest += 1
  @move(id, @latest)
}

// This may leave its group in pieces, so `separate` the objects that it touched afterward.
pub fn Groups.remove(edit self, id: Id) {
  group = @group_of.swap_remove(id) else return
  @members[group].swap_remove(id)
  if @members[group].is_empty() { @members.swap_remove(group) }
}

// Merges the groups of two objects that now touch, if they have different ones. The larger group
// keeps its number, or the older of two that are the same size.
pub fn Groups.join(edit self, a: Id, b: Id) -> Parts? {
  var kept = try @group_of.get(a), other = try @group_of.get(b)
  if kept == other { return none }
  if (@members[kept].size, other) < (@members[other].size, kept) { swap(edit kept, edit other) }
  parts = @parts(kept, other)
  @move_all(@members[other], kept)
  parts
}

// Splits the group of two objects, if no path of contacts leads from one to the other any more.
pub fn Groups.separate(edit self, contacts: Contacts, a: Id, b: Id) -> Parts? {
  group = try @group_of.get(a)
  if @group_of.get(b) != group { return none }
  piece = try @loose_piece(contacts, a, b)
  @latest += 1
  @move_all(piece, @latest)
  @parts(group, @latest)
}

fn Groups.parts(self, kept: Group, other: Group) -> Parts {
  Parts { kept, kept_size: @members[kept].size, other, other_size: @members[other].size }
}

fn Groups.move(edit self, id: Id, group: Group) {
  @remove(id)
  @group_of[id] = group
  @members.get_or_insert(group, Set()).add(id)
}

fn Groups.move_all(edit self, ids: Set<Id>, group: Group) {
  for id in ids { @move(id, group) }
}

// A breadth-first search. The first `visited` of the objects found have had their contacts
// followed, which came to `work` contacts.
type Search { found: Set<Id>, visited: Size = 0, work: Int = 0 }

// Returns all that's still connected to one of a and b, or none if they're connected to each other.
// The two searches take turns, so a barrel that leaves a huge pile doesn't cost a walk of the pile.
fn Groups.loose_piece(self, contacts: Contacts, a: Id, b: Id) -> Set<Id>? {
  var near = Search { found: Set.of([a]) }, far = Search { found: Set.of([b]) }
  loop {
    if far.work_after_next(contacts) < near.work_after_next(contacts) { swap(edit near, edit far) }
    near.work = near.work_after_next(contacts)
    id = near.found.key_at(near.visited)
    for other in contacts.around(id) {
      if far.found.has(other) { return none }
      if @group_of.has(other) { near.found.add(other) }
    }

    near.visited += 1
    if near.visited == near.found.size { return near.found }
  }
}

fn Search.work_after_next(self, contacts: Contacts) -> Int {
  @work + contacts.around(@found.key_at(@visited)).size
}
