// The groups of touching objects, kept up to date as contacts come and go. Only moving objects are
// added here. Anything else has no group, so nothing is ever joined through it.
part proofs/groups

import ./contacts { Contacts }
import ./objects { Id }

// Groups are numbered from 1, and a number is never used again.
pub type Group = Int

// The sizes are those of the two groups while they're apart: before a merge, or after a split.
pub data Parts { kept: Group, kept_size: Size, other: Group, other_size: Size }

pub type Groups {
  pub readonly group_of: Map<Id, Group> = Map(),
  pub readonly members: Map<Group, Set<Id>> = Map(),
  latest: Group = 0,

  // How many contacts the searches for splits have followed, in all.
  pub readonly search_cost: Int = 0,
}
  // Each object is a member of its own group, and of no other.
  claim every id, group in @group_of { @members.get(group) is some(ids) and ids.has(id) }
  claim every group, ids in @members {
    every id in ids { @group_of.get(id) == group }
  }
  claim every _, group in @group_of { group <= @latest }

pub spec fn Groups.are_together(self, a: Id, b: Id) -> Bool {
  @group_of.has(a) and @group_of.get(a) == @group_of.get(b)
}

// No contact runs between two different groups.
pub spec fn Groups.follow(self, contacts: Contacts) -> Bool {
  every a: Id, b: Id {
    if contacts.has(a, b) and @group_of.has(a) and @group_of.has(b) { @are_together(a, b) }
  }
}

// Contacts between grouped objects lead from x to y, so there's no way to divide those objects
// between two sides, with x and y apart, that doesn't cut one. Scenery's contacts don't count.
pub spec fn Groups.are_linked(self, contacts: Contacts, x: Id, y: Id) -> Bool {
  opaque
  every side: SpecSet<Id> {
    if @cuts_no_contact(contacts, side) { side.has(x) == side.has(y) }
  }
}

pub spec fn Groups.cuts_no_contact(self, contacts: Contacts, side: SpecSet<Id>) -> Bool {
  every a: Id, b: Id {
    if contacts.has(a, b) and @group_of.has(a) and @group_of.has(b) { side.has(a) == side.has(b) }
  }
}

// No group is in two pieces.
pub spec fn Groups.are_whole(self, contacts: Contacts) -> Bool {
  every x: Id, y: Id {
    if @are_together(x, y) { @are_linked(contacts, x, y) }
  }
}

pub fn Groups.new() -> Groups { Groups {} }

// Puts a new object in a group of its own.
pub fn Groups.add(edit self, id: Id) {
  claim @group_of.has(id)
  claim every other: Id {
    other == id or @group_of.get(other) == (old @group_of).get(other)
  }

  claim every other: Id { other == id or not @are_together(id, other) }

  @latest += 1
  @move(id, @latest)
}

// This may leave its group in pieces, so call `separate_all` afterward.
pub fn Groups.remove(edit self, id: Id) {
  claim not @group_of.has(id) and @latest == old @latest
  claim every other: Id {
    other == id or @group_of.get(other) == (old @group_of).get(other)
  }

  group = @group_of.swap_remove(id) else return
  @members[group].swap_remove(id)
  if @members[group].is_empty() { @members.swap_remove(group) }
}

// Merges the groups of two objects that now touch, if they have different ones. The larger group
// keeps its number, or the older of two that are the same size.
pub fn Groups.join(edit self, a: Id, b: Id) -> Parts? {
  claim every id: Id { @group_of.has(id) == (old @group_of).has(id) }

  // The groups of a and b become one, and no others. If either has none, nothing is joined.
  claim every x: Id, y: Id {
    @are_together(x, y)
      == ((old self).are_together(x, y)
        or ((old self).are_together(x, a) and (old self).are_together(y, b))
        or ((old self).are_together(x, b) and (old self).are_together(y, a)))
  }

  var kept = try @group_of.get(a), other = try @group_of.get(b)
  if kept == other { return none }
  if (@members[kept].size, other) < (@members[other].size, kept) { swap(edit kept, edit other) }
  parts = @parts(kept, other)
  @move_all(@members[other], kept)
  parts
}

// Splits the group of two objects, if no path of contacts leads from one to the other any more.
pub fn Groups.separate(edit self, contacts: Contacts, a: Id, b: Id) -> Parts? {
  proved require @follow(contacts)

  :split(parts) = @split_if_apart(contacts, a, b, linked: Set()) else return none
  parts
}

// If there's no split, this has the objects that were found to be linked to b.
type Outcome = split(Parts) | no_split(Set<Id>)

// `linked` holds objects that are already known to be linked to b, which can cut the search short.
fn Groups.split_if_apart(edit self, contacts: Contacts, a: Id, b: Id, linked: Set<Id>) -> Outcome {
  proved require @follow(contacts)
  proved require every id in linked { @are_linked(contacts, id, b) }
  claim if result is :no_split(found) {
    every id in found { @are_linked(contacts, id, b) }
  }

  claim @follow(contacts)
  claim every id: Id { @group_of.has(id) == (old @group_of).has(id) }
  claim every x: Id, y: Id {
    if @are_together(x, y) { (old self).are_together(x, y) }
  }

  // Objects that are linked stay linked, and together.
  claim every x: Id, y: Id {
    @are_linked(contacts, x, y) == (old self).are_linked(contacts, x, y)
  }

  claim every x: Id, y: Id {
    if @group_of.has(x) and @are_linked(contacts, x, y) { @are_together(x, y) }
  } by {
    linked_are_together(self, contacts, x, y)
  }

  // A piece that splits off gets a new number.
  claim every x: Id, y: Id {
    @group_of.get(x) == (old @group_of).get(x) or @group_of.get(x) != (old @group_of).get(y)
  }

  // The two stay together only if they're linked, and a piece that splits off is whole.
  claim if @are_together(a, b) { @are_linked(contacts, a, b) }
  claim every x: Id, y: Id {
    if @are_together(x, y) and @group_of.get(x) != (old @group_of).get(x) {
      @are_linked(contacts, x, y)
    }
  }

  group = @group_of.get(a) else return :no_split(Set())
  if @group_of.get(b) != group { return :no_split(Set()) }
  Finding { are_apart, ids, cost } = take @search(contacts, a, b, linked)
  @search_cost += cost
  if not are_apart { return :no_split(ids) }
  @latest += 1
  @move_all(ids, @latest)
  :split(@parts(group, @latest))
}

// Splits a group that has lost an object. Every piece that's left holds one of its neighbors.
pub fn Groups.separate_all(
  edit self,
  contacts: Contacts,
  group: Group,
  neighbors: [Id],
) -> List<Parts> {
  proved require @follow(contacts)
  proved require every id in neighbors {
    if @group_of.has(id) { @group_of.get(id) == group }
  }

  claim @follow(contacts)
  claim every id: Id { @group_of.has(id) == (old @group_of).has(id) }
  claim every x: Id, y: Id {
    if @are_together(x, y) { (old self).are_together(x, y) }
  }

  claim every x in neighbors {
    every y in neighbors {
      if @are_together(x, y) { @are_linked(contacts, x, y) }
    }
  }

  // The searches share what they find, or each neighbor could cost a walk of the whole group.
  var splits = List<Parts>(), anchor: Id? = none, linked = Set<Id>()
  for at, other in neighbors {
    invariant @follow(contacts)
    invariant every id in linked {
      anchor is some(known) and @group_of.get(known) == group and @are_linked(contacts, id, known)
    }

    invariant every x: Id, y: Id {
      @are_linked(contacts, x, y) == (old self).are_linked(contacts, x, y)
    }

    invariant every id: Id { @group_of.has(id) == (old @group_of).has(id) }
    invariant every x: Id, y: Id {
      if @are_together(x, y) { (old self).are_together(x, y) }
    }

    // Those that have been tried, and are still in the group, are all linked to the anchor.
    invariant every id in neighbors[..at] {
      if @group_of.get(id) == group {
        anchor is some(known)
          and @are_together(id, known)
          and (old self).are_linked(contacts, id, known)
      }
    }

    invariant every x in neighbors {
      every y in neighbors {
        if @are_together(x, y) and @group_of.get(x) != group {
          (old self).are_linked(contacts, x, y)
        }
      }
    }

    if anchor is some(known) {
      match @split_if_apart(contacts, other, known, linked) {
        :split(parts) => splits.push(parts)
        :no_split(found) => linked.add_all(found)
      }

      if @group_of.get(known) != group { linked = Set() }
    }

    if @group_of.get(other) == group { anchor = other }
  }

  splits
}

// Groups the same objects afresh.
pub fn Groups.pieces(self, contacts: Contacts) -> Groups {
  claim every id: Id { result.group_of.has(id) == @group_of.has(id) }
  claim result.follow(contacts) and result.are_whole(contacts)

  var pieces = Groups()
  for id, _ in @group_of { pieces.add_touching(contacts, id) }

  pieces
}

fn Groups.add_touching(edit self, contacts: Contacts, id: Id) {
  proved require not @group_of.has(id) and @follow(contacts) and @are_whole(contacts)
  claim every x: Id { @group_of.has(x) == (x == id or (old @group_of).has(x)) }
  claim @follow(contacts) and @are_whole(contacts)

  @add(id)
  others = contacts.around(id)
  for other in others {
    invariant every x: Id { @group_of.has(x) == (x == id or (old @group_of).has(x)) }
    invariant @are_whole(contacts)
    invariant every x: Id, y: Id {
      if (old self).are_together(x, y) { @are_together(x, y) }
    }

    invariant every done: Id {
      if contacts.has(id, done) and not _rest.has(done) and @group_of.has(done) {
        @are_together(id, done)
      }
    }

    spec before = self
    _ = @join(id, other)
    proof whole_after_join(before, contacts, self, contacts, id, other)
  }
}

fn Groups.parts(self, kept: Group, other: Group) -> Parts {
  Parts { kept, kept_size: @members[kept].size, other, other_size: @members[other].size }
}

fn Groups.move(edit self, id: Id, group: Group) {
  proved require group <= @latest
  claim @latest == old @latest
  claim every other: Id {
    @group_of.get(other) == if other == id { some(group) } else { (old @group_of).get(other) }
  }

  @remove(id)
  @group_of[id] = group
  @members.get_or_insert(group, Set()).add(id)
}

fn Groups.move_all(edit self, ids: Set<Id>, group: Group) {
  proved require group <= @latest
  claim @latest == old @latest
  claim every id: Id {
    @group_of.get(id) == if ids.has(id) { some(group) } else { (old @group_of).get(id) }
  }

  for id in ids { @move(id, group) }
}

// A breadth-first search. The first `visited` of the objects found have had their contacts
// followed, which came to `cost` contacts.
type Search { found: Set<Id>, visited: Size = 0, cost: Int = 0 }

// If a and b are apart, `ids` is all that's still linked to one of them. If they aren't, it's some
// of what's linked to both.
type Finding { are_apart: Bool, ids: Set<Id>, cost: Int }

// Searches from both a and b, until the two meet or one has found all that it can. They take turns,
// so a barrel that leaves a huge pile doesn't cost a walk of the pile.
fn Groups.search(self, contacts: Contacts, a: Id, b: Id, linked: Set<Id>) -> Finding {
  proved require @follow(contacts) and @are_together(a, b)
  proved require every id in linked { @are_linked(contacts, id, b) }
  claim if result.are_apart {
    every id in result.ids {
      @are_together(id, a) and @has_neighbors_in(contacts, id, result.ids)
    }
  }

  claim if result.are_apart {
    (result.ids.has(a) or result.ids.has(b)) and every x in result.ids {
      every y in result.ids { @are_linked(contacts, x, y) }
    }
  } else {
    @are_linked(contacts, a, b) and every id in result.ids { @are_linked(contacts, id, b) }
  }

  var near = Search { found: Set.of([a]) }, far = Search { found: Set.of([b]) }
  loop {
    invariant (@is_sound(contacts, a, near) and @is_sound(contacts, b, far))
      or (@is_sound(contacts, b, near) and @is_sound(contacts, a, far))

    if linked.has(near.next()) and near.found.has(a) { break }
    if far.cost_after_next(contacts) < near.cost_after_next(contacts) { swap(edit near, edit far) }
    near.cost = near.cost_after_next(contacts)
    if contacts.around(near.next()).any(id => far.found.has(id)) { break }
    @visit_next(contacts, edit near)
    if near.visited == near.found.size {
      return Finding { are_apart: true, cost: near.cost + far.cost, ids: near.found }
    }
  }

  cost = near.cost + far.cost
  Finding { are_apart: false, cost, ids: if near.found.has(a) { near.found } else { far.found } }
}

fn Groups.visit_next(self, contacts: Contacts, edit search: Search) {
  claim search.visited == old search.visited + 1 and search.found.size >= old search.found.size
  claim every at in 0..old search.found.size {
    search.found.key_at(at) == (old search.found).key_at(at)
  }

  claim every id: Id {
    search.found.has(id)
      == ((old search.found).has(id)
        or (contacts.has((old search).next(), id) and @group_of.has(id)))
  }

  for other in contacts.around(search.next()) {
    if @group_of.has(other) { search.found.add(other) }
  }

  search.visited += 1
}

fn Search.next(self) -> Id { @found.key_at(@visited) }

fn Search.cost_after_next(self, contacts: Contacts) -> Int { @cost + contacts.around(@next()).size }

spec fn Groups.has_neighbors_in(self, contacts: Contacts, id: Id, ids: Set<Id>) -> Bool {
  every other: Id {
    if contacts.has(id, other) and @group_of.has(other) { ids.has(other) }
  }
}

spec fn Groups.is_sound(self, contacts: Contacts, start: Id, search: Search) -> Bool {
  search.visited < search.found.size
    and search.found.has(start)
    and (every id in search.found {
      @are_together(id, start) and @are_linked(contacts, id, start)
    })
    and every at in 0..search.visited {
      @has_neighbors_in(contacts, search.found.key_at(at), search.found)
    }
}
