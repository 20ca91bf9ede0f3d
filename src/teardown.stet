// Ends a frame, by dropping the objects and contacts that didn't last it, and splitting their
// groups.
//
// Each drop searches for a way round what was lost. If there's none, the group splits, and the
// search has only walked the smaller part. But one that finds a way round may walk the whole group,
// and a big pile that comes apart could need thousands of those.
//
// So a frame's searches have a budget. Once they're over it, one walk of the scene finds all of the
// closed contacts that are spare, which means that dropping them in their turn would split no
// group. Those go at once, with no search, and only the contacts that do split one are left.
part of scene

// Finding the spare contacts costs about as much as following this many contacts for each object or
// contact in the scene. A frame whose searches follow no more than `free_cost` is quick anyway.
const cost_per_item = 8
const free_cost = 10_000

// Covers the searches since `Groups.search_cost` had this value.
type Budget { cost_at_start: Int }

// Groups split only here, so an object that slides from one neighbor to the next never leaves its
// group.
pub fn Scene.end_frame(edit self) {
  // The next frame starts with just the contacts that are still open.
  claim @changes.are_empty()
  claim every a: Id, b: Id { @contacts.has(a, b) == (old self).is_open(a, b) }

  var budget = @new_budget()
  for at, id in copy @changes.removed {
    invariant every done in @changes.removed[..at] { @is_dropped(done) }

    @drop_object(id)
    @drop_spares_if_over(edit budget)
  }

  for at, change in copy @changes.contacts {
    invariant every id in @changes.removed { @is_dropped(id) }
    invariant every done in @changes.contacts[..at] {
      @open.has(done.pair) or not @contacts.has(done.pair.0, done.pair.1)
    }

    if not @open.has(change.pair) { @drop_contact(change.pair) }
    @drop_spares_if_over(edit budget)
  }

  @changes = Changes {}
}

fn Scene.drop_object(edit self, id: Id) {
  proved require @objects.has(id) and @is_removed(id)
  claim @is_dropped(id)
  claim every other: Id {
    if (old self).is_dropped(other) { @is_dropped(other) }
  }

  neighbors = @contacts.around(id).keys()
  @contacts.remove_all(id)
  group = @groups.group_of.get(id) else return
  @groups.remove(id)
  splits = @groups.separate_all(@contacts, group, neighbors)
  proof whole_if_ends_are_linked(old @groups, old @contacts, @groups, @contacts, neighbors)
  for parts in splits { @record(:removal(id), parts) }
}

fn Scene.drop_contact(edit self, pair: Pair) {
  proved require not @is_open(pair.0, pair.1)
  claim every x: Id, y: Id {
    @contacts.has(x, y) == ((old @contacts).has(x, y) and pair_of(x, y) != pair_of(pair.0, pair.1))
  }

  claim every id: Id { @groups.group_of.has(id) == (old @groups).group_of.has(id) }

  (a, b) = pair
  if not @contacts.has(a, b) { return }
  @contacts.remove(a, b)
  split = @groups.separate(@contacts, a, b)
  proof whole_if_ends_are_linked(old @groups, old @contacts, @groups, @contacts, [a, b])
  @record(:end(pair), split)
}

fn Scene.new_budget(self) -> Budget { Budget { cost_at_start: @groups.search_cost } }

fn Scene.is_over(self, budget: Budget) -> Bool {
  size = @groups.group_of.size + @open.size + @changes.contacts.size
  @groups.search_cost - budget.cost_at_start > free_cost + cost_per_item * size
}

fn Scene.drop_spares_if_over(edit self, edit budget: Budget) {
  claim identical(self, Scene { ..old self, contacts: @contacts })
  claim every a: Id, b: Id {
    if @contacts.has(a, b) { (old @contacts).has(a, b) }
  }

  if not @is_over(budget) { return }
  drop_spares(@groups, edit @contacts, @closed_contacts())
  budget = @new_budget()
}

// Returns the contacts that `end_frame` has yet to drop, in its order.
fn Scene.closed_contacts(self) -> List<Pair> {
  claim every pair in result { @is_closed(pair) }

  var closed = Set<Pair>()
  for id in @changes.removed {
    invariant every pair in closed { @is_closed(pair) }

    for other in @contacts.around(id) {
      invariant every pair in closed { @is_closed(pair) }

      closed.add(pair_of(id, other))
    }
  }

  for change in @changes.contacts {
    invariant every pair in closed { @is_closed(pair) }

    (a, b) = change.pair
    if @contacts.has(a, b) and not @open.has(change.pair) { closed.add(change.pair) }
  }

  closed.keys()
}

// Takes contacts that are about to be dropped in this order, and drops those that are spare.
fn drop_spares(groups: Groups, edit contacts: Contacts, closed: [Pair]) {
  proved require groups.are_whole(contacts)
    and every pair in closed { contacts.has(pair.0, pair.1) }
  claim groups.are_whole(contacts) and is_thinned(old contacts, contacts, closed)

  for (a, b) in closed { contacts.remove(a, b) }

  // Played backward, a split is a merge, which takes no search.
  var pieces = groups.pieces(contacts)
  for at, (a, b) in reverse closed {
    invariant is_thinned(old contacts, contacts, closed)
    invariant every id: Id { pieces.group_of.has(id) == groups.group_of.has(id) }
    invariant pieces.are_whole(contacts)
    invariant every x: Id, y: Id {
      is_played =
        (old contacts).has(x, y) and not closed[..at].has((x, y)) and not closed[..at].has((y, x))
      if is_played and groups.group_of.has(x) and groups.group_of.has(y) {
        pieces.are_together(x, y)
      }
    }

    spec before = pieces
    spec had = contacts
    if pieces.join(a, b) is none { continue }
    contacts.add(a, b)
    proof whole_after_join(before, had, pieces, contacts, a, b)
  }

  proof whole_if_pieces_are(groups, old contacts, pieces, contacts)
}

// Nothing has been added, and nothing has been taken away but some of `closed`.
spec fn is_thinned(had: Contacts, contacts: Contacts, closed: [Pair]) -> Bool {
  every a: Id, b: Id {
    contacts.has(a, b) == had.has(a, b)
      or (had.has(a, b) and (closed.has((a, b)) or closed.has((b, a))))
  }
}

spec fn Scene.is_closed(self, pair: Pair) -> Bool {
  @contacts.has(pair.0, pair.1) and not @is_open(pair.0, pair.1)
}

spec fn Scene.is_dropped(self, id: Id) -> Bool {
  not @groups.group_of.has(id) and every other: Id { not @contacts.has(id, other) }
}
