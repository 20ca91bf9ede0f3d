// Contacts that outlive their objects.
import ./log { Frame }
import ./objects { Pair }

pub data StaleContact {
  removed: Text,
  other: Text,
  began_in: Frame,
  removed_in: Frame,
  ended_in: Frame? = none,
}

// A stale contact is found by its names, since either may belong to a new object when it ends.
type Names = (Text, Text)

fn names_of(a: Str, b: Str) -> Names {
  if a < b { (a, b) } else { (b, a) }
}

type Open { pair: Pair, contact: StaleContact }

pub type StaleContacts { open: Map<Names, Open> = Map(), past: List<StaleContact> = [] }

pub fn StaleContacts.new() -> StaleContacts { StaleContacts {} }

// Returns the objects of the stale contact between these names, if it hasn't ended.
pub fn StaleContacts.open_pair(self, a: Str, b: Str) -> Pair? { @open.get(names_of(a, b))?.pair }

// An older contact between the same names stays in the report, as one that never ended.
pub fn StaleContacts.add(edit self, pair: Pair, take contact: StaleContact) {
  names = names_of(contact.removed, contact.other)
  if @open.put(names, Open { pair, contact }) is some(older) { @past.push(older.contact) }
}

// Returns false if there's no such contact. Engines log a removal and the ends of its contacts in
// either order, so one that ends in the frame of the removal is forgotten.
pub fn StaleContacts.end(edit self, a: Str, b: Str, frame: Frame) -> Bool {
  contact = @open.swap_remove(names_of(a, b))?.contact else return false
  if frame > contact.removed_in { @past.push(StaleContact { ..contact, ended_in: frame }) }
  true
}

pub fn StaleContacts.list(self) -> List<StaleContact> {
  (@past + @open.map((_, open) => open.contact)).sorted_by(contact => {
    (contact.removed_in, contact.removed[..], contact.other[..], contact.began_in)
  })
}
