// Which objects touch which: an undirected graph that changes a contact at a time.
import ./objects { Id, pair_of }

pub type Contacts { neighbors: Map<Id, Set<Id>> }
  claim every a: Id, b: Id { @has(a, b) == @has(b, a) }

const nobody: Set<Id> = Set()

pub fn Contacts.new() -> Contacts { Contacts { neighbors: Map() } }

pub fn Contacts.around(self, id: Id) -> read Set<Id> {
  claim every other: Id { result.has(other) == @has(id, other) }

  @neighbors.get(id) else nobody
}

pub fn Contacts.has(self, a: Id, b: Id) -> Bool {
  @neighbors.get(a) is some(others) and others.has(b)
}

pub fn Contacts.add(edit self, a: Id, b: Id) {
  claim every x: Id, y: Id {
    @has(x, y) == ((old self).has(x, y) or pair_of(x, y) == pair_of(a, b))
  }

  @neighbors.get_or_insert(a, Set()).add(b)
  @neighbors.get_or_insert(b, Set()).add(a)
}

pub fn Contacts.remove(edit self, a: Id, b: Id) {
  claim every x: Id, y: Id {
    @has(x, y) == ((old self).has(x, y) and pair_of(x, y) != pair_of(a, b))
  }

  if edit @neighbors.get(a) is some(others) { others.swap_remove(b) }
  if edit @neighbors.get(b) is some(others) { others.swap_remove(a) }
}

pub fn Contacts.remove_all(edit self, id: Id) {
  claim every x: Id, y: Id { @has(x, y) == ((old self).has(x, y) and x != id and y != id) }

  others = @around(id).keys()
  for at, other in others {
    invariant every x: Id, y: Id {
      is_done = (x == id and others[..at].has(y)) or (y == id and others[..at].has(x))
      @has(x, y) == ((old self).has(x, y) and not is_done)
    }

    @remove(id, other)
  }
}
