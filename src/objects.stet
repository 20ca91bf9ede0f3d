// Every object that the log has named, including those that have been removed.
import ./log { Frame, Kind }

pub type Id = index of Objects.all

// An object that has neither slept nor woken is taken to be awake. But a log can start in the
// middle of a game, so its first wake is believed too.
pub type State = unknown | awake | asleep

pub data Object {
  name: Text,
  kind: Kind,
  named_in: Frame,
  awake_since: Frame,
  state: State = :unknown,
  last_slept: Frame? = none,
  removed_in: Frame? = none,
}

// Two objects, in the same order however the log wrote them.
pub type Pair = (Id, Id)

pub fn pair_of(a: Id, b: Id) -> Pair {
  if a < b { (a, b) } else { (b, a) }
}

pub type Objects { pub all: List<Object>, latest: Map<Text, Id> }

pub fn Objects.new() -> Objects { Objects { all: [], latest: Map() } }

// Engines reuse names, so this finds the latest object to have had one.
pub fn Objects.find(self, name: Str) -> Id? { @latest.get(name) }

pub fn Objects.add(edit self, name: Str, kind: Kind, frame: Frame) -> Id {
  @all.push(Object { name, kind, named_in: frame, awake_since: frame })
  id = Id.at(@all, @all.size - 1)
  @latest[name] = id
  id
}

pub fn Objects.has(self, id: Id) -> Bool { Int(id) < @all.size }

pub fn Objects.at(self, id: Id) -> edit Object { @all[id] }
