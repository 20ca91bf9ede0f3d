// Contacts that outlive their objects.
import ./log { Frame }
import ./objects { Pair }

pub data StaleContact {
  removed: Text,
  other: Text,
  began_in: Frame,
  removed_in: Frame,
  ended_in: Frame? = none,
}

// A stale contact is found by its names, since either may belong to a new object when it ends.
type Names = (Text, Text)

fn names_of(a: Str, b: Str) -> Names {
  if a < b { (a, b) } else { (b, a) }
}

type Open { pair: Pair, contact: StaleContact }

// Names that are reused can leave several contacts open. The latest is last, and is ended first.
pub type StaleContacts { open: Map<Names, List<Open>> = Map(), past: List<StaleContact> = [] }
  claim every contact in @past { has_outlived(contact) }
  claim every _, same_names in @open {
    every open in same_names { open.contact.ended_in is none }
  }

spec fn has_outlived(contact: StaleContact) -> Bool {
  if contact.ended_in is some(frame) { frame > contact.removed_in }
}

pub fn StaleContacts.new() -> StaleContacts { StaleContacts {} }

// Returns the objects of the latest stale contact between these names that hasn't ended.
pub fn StaleContacts.open_pair(self, a: Str, b: Str) -> Pair? {
  (try @open.get(names_of(a, b))).last()?.pair
}

pub fn StaleContacts.add(edit self, pair: Pair, take contact: StaleContact) {
  proved require contact.ended_in is none

  names = names_of(contact.removed, contact.other)
  @open.get_or_insert(names, []).push(Open { pair, contact })
}

// Returns false if there's no such contact. Engines log a removal and the ends of its contacts in
// either order, so one that ends in the frame of the removal is forgotten.
pub fn StaleContacts.end(edit self, a: Str, b: Str, frame: Frame) -> Bool {
  edit open = @open.get(names_of(a, b)) else return false
  contact = open.pop()?.contact else return false
  if frame > contact.removed_in { @past.push(StaleContact { ..contact, ended_in: frame }) }
  true
}

pub fn StaleContacts.list(self) -> List<StaleContact> {
  claim every contact in result { has_outlived(contact) }

  unended = @open.values().flat_map(same_names => same_names.map(open => open.contact))
  (@past + unended).sorted_by(contact => {
    (contact.removed_in, contact.removed[..], contact.other[..], contact.began_in)
  })
}
