// The world as the log describes it, one frame at a time. This file plays a frame's events, and
// teardown.stet ends the frame.
part teardown

import ./contacts { Contacts }
import ./groups { Groups, Parts, whole_after_join, whole_if_ends_are_linked, whole_if_pieces_are }
import ./log { Event, Frame, Kind, Mistake }
import ./objects { Id, Objects, Pair, pair_of }
import ./stale { StaleContact, StaleContacts }

// An event that contradicts the ones before it. Engines do log these, so they're only counted.
pub table Oddity   | description: Str {
  already_declared | "declaration of an object that is already there"
  already_touching | "begin of a contact that had already begun"
  not_touching     | "end of a contact that hadn't begun"
  already_awake    | "wake of an object that was awake"
  already_asleep   | "sleep of an object that was asleep"
  is_scenery       | "sleep or wake of fixed scenery"
  is_removed       | "push, sleep, wake or removal of a removed object"
}

pub data ContactChange { pair: Pair, is_begin: Bool }

// What happened in one frame, in the log's order.
pub data Changes {
  contacts: List<ContactChange> = [],
  declared: Set<Id> = Set(),
  pushed: Set<Id> = Set(),
  slept: Set<Id> = Set(),
  woken: Set<Id> = Set(),
  removed: List<Id> = [],
}

// Returns the objects whose contacts began or ended.
pub fn Changes.jostled(self) -> Set<Id> {
  var ids = Set<Id>()
  for change in @contacts { ids.extend([change.pair.0, change.pair.1]) }
  ids
}

// A begin merges two groups, and an end or a removal splits one.
pub type Trigger = begin(Pair) | end(Pair) | removal(Id)
pub data Regrouping { frame: Frame, trigger: Trigger, parts: Parts }

pub type Scene {
  pub readonly frame: Frame = 0,
  pub readonly objects: Objects = Objects(),
  pub readonly groups: Groups = Groups(),
  pub readonly history: List<Regrouping> = [],
  pub readonly stale: StaleContacts = StaleContacts(),
  pub readonly changes: Changes = Changes {},

  // Every contact that has existed at any time in this frame, even if it has ended since.
  pub readonly contacts: Contacts = Contacts(),

  // Those of them that haven't ended, and whose objects are both still there, with when each began.
  open: Map<Pair, Frame> = Map(),
}
  // Scenery is in no group, and each moving object is in one, with the moving objects it touches.
  claim every id, _ in @groups.group_of { @objects.has(id) and @objects.at(id).kind is :moving }
  claim every id: Id {
    if @objects.has(id) and @objects.at(id).kind is :moving and @objects.at(id).removed_in is none {
      @groups.group_of.has(id)
    }
  }
  claim @groups.follow(@contacts)
  // Two objects share a group only while contacts between moving objects link them.
  claim @groups.are_whole(@contacts)
  claim every a: Id, b: Id {
    if @contacts.has(a, b) { @objects.has(a) }
  }
  claim every id in @changes.removed { @objects.has(id) and @objects.at(id).removed_in == @frame }
  // The scene holds every open contact. Any other that it holds was closed in this very frame.
  claim every a: Id, b: Id {
    if @is_open(a, b) { @contacts.has(a, b) and @is_there(a) }
  }
  claim every a: Id, b: Id {
    if @contacts.has(a, b) { @is_open(a, b) or @changes.have_closed(a, b) }
  }
  claim every change in @changes.contacts { change.pair == pair_of(change.pair.0, change.pair.1) }
  // By the next frame, a removed object has no contacts and no group.
  claim every a: Id, b: Id {
    if @contacts.has(a, b) { @is_there(a) or @changes.removed.has(a) }
  }
  claim every id, _ in @groups.group_of { @is_there(id) or @changes.removed.has(id) }
  claim every id in @changes.pushed { @objects.has(id) }
  // Scenery is never woken.
  claim every id in @changes.woken { @is_moving(id) and not @slept_all_frame(id) }
  claim every id in @changes.slept { @objects.has(id) and @objects.at(id).last_slept == @frame }

// The contact has begun, and hasn't ended or lost an object. `apply` claims just that.
pub spec fn Scene.is_open(self, a: Id, b: Id) -> Bool { @open.has(pair_of(a, b)) }

pub spec fn Scene.is_there(self, id: Id) -> Bool {
  @objects.has(id) and @objects.at(id).removed_in is none
}

pub spec fn Scene.is_moving(self, id: Id) -> Bool {
  @objects.has(id) and @objects.at(id).kind is :moving
}

pub spec fn Scene.slept_all_frame(self, id: Id) -> Bool {
  @objects.has(id) and @objects.at(id).state is :asleep and not @changes.slept.has(id)
}

pub spec fn Scene.is_named(self, id: Id, name: Str) -> Bool { @objects.find(name) == id }

pub spec fn Scene.are_named(self, x: Id, y: Id, a: Str, b: Str) -> Bool {
  (@is_named(x, a) and @is_named(y, b)) or (@is_named(x, b) and @is_named(y, a))
}

pub spec fn Changes.have_closed(self, a: Id, b: Id) -> Bool {
  @removed.has(a)
    or @removed.has(b)
    or any change in @contacts { change.pair == pair_of(a, b) and not change.is_begin }
}

pub spec fn Changes.are_empty(self) -> Bool {
  @contacts.is_empty()
    and @declared.is_empty()
    and @pushed.is_empty()
    and @slept.is_empty()
    and @woken.is_empty()
    and @removed.is_empty()
}

pub fn Scene.new() -> Scene { Scene {} }

// Fails with an Oddity if the event has to be ignored, and with a Mistake if the log is unusable.
pub fn Scene.apply(edit self, event: Event) {
  // Only its begin opens a contact, and only its end or the removal of an object closes it.
  claim every x: Id, y: Id {
    was_open = (old self).is_open(x, y)
    @is_open(x, y) == match event {
      :begin(a, b) => was_open or (@are_named(x, y, a, b) and @is_there(x) and @is_there(y))
      :end(a, b) => was_open and not @are_named(x, y, a, b)
      :remove(name) => was_open and not @is_named(x, name) and not @is_named(y, name)
      else => was_open
    }
  }

  claim every x: Id, y: Id {
    @contacts.has(x, y) == ((old @contacts).has(x, y) or @is_open(x, y))
  }

  // Every push of an object that's there counts, and so does every wake that isn't ignored.
  claim every id: Id {
    is_pushed = event is :push(name) and @is_named(id, name) and @is_there(id)
    @changes.pushed.has(id) == ((old @changes).pushed.has(id) or is_pushed)
  }

  claim every id: Id {
    is_woken = event is :wake(name) and @is_named(id, name) and succeeds
    @changes.woken.has(id) == ((old @changes).woken.has(id) or is_woken)
  }

  claim every id: Id {
    is_sleeper = (old self).is_moving(id) and (old self).is_there(id) and (old self).is_asleep(id)
    if is_sleeper and event is :wake(name) and (old self).is_named(id, name) {
      @changes.woken.has(id)
    }
  }

  match event {
    :declare(name, kind) => @declare(name, kind)
    :begin(a, b) => @begin_contact(@mention(a), @mention(b))
    :end(a, b) => @end_contact(@mention(a), @mention(b))
    :push(name) => @push(@mention(name))
    :sleep(name) => @sleep(@mention(name))
    :wake(name) => @wake(@mention(name))
    :remove(name) => @remove(@mention(name))
    :tick => {}
  }
}

pub fn Scene.start_frame(edit self, frame: Frame) {
  require frame >= @frame
  proved require @changes.are_empty()

  @frame = frame
}

pub fn Scene.is_removed(self, id: Id) -> Bool { @objects.at(id).removed_in is not none }

pub fn Scene.is_asleep(self, id: Id) -> Bool { @objects.at(id).state is :asleep }

// Returns whether this is a moving object that was awake for any part of this frame.
pub fn Scene.was_awake(self, id: Id) -> Bool {
  @objects.at(id).kind is :moving and (not @is_asleep(id) or @changes.slept.has(id))
}

// A name that was never declared is a moving object.
fn Scene.mention(edit self, name: Str) -> Id { @objects.find(name) else @add(name, :moving) }

fn Scene.add(edit self, name: Str, kind: Kind) -> Id {
  id = @objects.add(name, kind, @frame)
  if kind is :moving { @groups.add(id) }
  id
}

fn Scene.declare(edit self, name: Str, kind: Kind) {
  if @objects.find(name) is some(id) and not @is_removed(id) {
    if @objects.at(id).kind != kind { fail Mistake.kind_changes }

    // An engine may log a new object's wake or contacts first, and declare it later in the frame.
    if @objects.at(id).named_in < @frame or @changes.declared.has(id) {
      fail Oddity.already_declared
    }

    @changes.declared.add(id)
    return
  }

  id = @add(name, kind)
  @changes.declared.add(id)
}

fn Scene.begin_contact(edit self, a: Id, b: Id) {
  require @objects.has(a), @objects.has(b)

  // Touching scenery joins nothing.
  claim if (old @objects).at(a).kind is :fixed or (old @objects).at(b).kind is :fixed {
    every x: Id, y: Id {
      @groups.are_together(x, y) == (old @groups).are_together(x, y)
    }
  }

  pair = pair_of(a, b)
  if @is_removed(a) or @is_removed(b) {
    if @stale.open_pair(@objects.at(a).name, @objects.at(b).name) == pair {
      fail Oddity.already_touching
    }

    return @add_stale(a, b, @frame)
  }

  if @open.has(pair) { fail Oddity.already_touching }
  @open[pair] = @frame
  @changes.contacts.push(ContactChange { pair, is_begin: true })
  @contacts.add(a, b)
  merge = @groups.join(a, b)
  proof whole_after_join(old @groups, old @contacts, @groups, @contacts, a, b)
  @record(:begin(pair), merge)
}

fn Scene.end_contact(edit self, a: Id, b: Id) {
  pair = pair_of(a, b)
  if @open.swap_remove(pair) is not none {
    @changes.contacts.push(ContactChange { pair, is_begin: false })
  } else if not @stale.end(@objects.at(a).name, @objects.at(b).name, @frame) {
    fail Oddity.not_touching
  }
}

fn Scene.push(edit self, id: Id) {
  if @is_removed(id) { fail Oddity.is_removed }
  @changes.pushed.add(id)
}

fn Scene.sleep(edit self, id: Id) {
  @check_can_sleep(id)
  edit object = @objects.at(id)
  if object.state is :asleep { fail Oddity.already_asleep }
  object.state = :asleep
  object.last_slept = @frame
  @changes.slept.add(id)
}

fn Scene.wake(edit self, id: Id) {
  @check_can_sleep(id)
  edit object = @objects.at(id)
  if object.state is :awake { fail Oddity.already_awake }
  object.state = :awake
  object.awake_since = @frame
  @changes.woken.add(id)
}

fn Scene.remove(edit self, id: Id) {
  if @is_removed(id) { fail Oddity.is_removed }
  @objects.at(id).removed_in = @frame
  @changes.removed.push(id)
  others = @contacts.around(id).keys()
  var unended = List<(Id, Frame)>()
  for at, other in others {
    invariant every x: Id, y: Id {
      is_done = (x == id and others[..at].has(y)) or (y == id and others[..at].has(x))
      @open.has(pair_of(x, y)) == ((old self).is_open(x, y) and not is_done)
    }

    if @open.swap_remove(pair_of(id, other)) is some(began_in) { unended.push((other, began_in)) }
  }

  for (other, began_in) in unended { @add_stale(id, other, began_in) }
}

// If both objects are gone, the contact is listed under the one that went first.
fn Scene.add_stale(edit self, a: Id, b: Id, began_in: Frame) {
  is_b_first =
    @objects.at(b).removed_in is some(frame) and frame <= (@objects.at(a).removed_in else frame)
  (removed, other) = if is_b_first { (b, a) } else { (a, b) }
  @stale.add(pair_of(a, b), StaleContact {
    removed: @objects.at(removed).name,
    other: @objects.at(other).name,
    began_in,
    removed_in: @objects.at(removed).removed_in else panic("a stale contact has a removed object"),
  })
}

fn Scene.record(edit self, trigger: Trigger, change: Parts?) {
  if change is some(parts) { @history.push(Regrouping { frame: @frame, trigger, parts }) }
}

fn Scene.check_can_sleep(self, id: Id) {
  if @is_removed(id) { fail Oddity.is_removed }
  if @objects.at(id).kind is :fixed { fail Oddity.is_scenery }
}
