// Which objects touch which: an undirected graph that changes a contact at a time.
import ./objects { Id }

pub type Contacts { neighbors: Map<Id, Set<Id>> }

const nobody: Set<Id> = Set()

pub fn Contacts.new() -> Contacts { Contacts { neighbors: Map() } }

pub fn Contacts.around(self, id: Id) -> read Set<Id> { @neighbors.get(id) else nobody }

pub fn Contacts.has(self, a: Id, b: Id) -> Bool { @around(a).has(b) }

pub fn Contacts.add(edit self, a: Id, b: Id) {
  @neighbors.get_or_insert(a, Set()).add(b)
  @neighbors.get_or_insert(b, Set()).add(a)
}

pub fn Contacts.remove(edit self, a: Id, b: Id) {
  if edit @neighbors.get(a) is some(others) { others.swap_remove(b) }
  if edit @neighbors.get(b) is some(others) { others.swap_remove(a) }
}
