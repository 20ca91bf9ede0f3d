// A slow, plain account of a log, for analysis.tests to compare with. It keeps every contact's
// whole life in a list, works each frame out from scratch, and shares no logic with the program.
import ./blame_model { Accepted }

pub type Verb = fixed | moving | begin | end | push | sleep | wake | remove | tick

// Only a begin or an end uses `second`, and a tick uses neither name.
pub data Line { verb: Verb, first: Text, second: Text }

// A push that is moving a body. If several are equally recent and near, any of them may be blamed.
pub data Shove { frame: Int, distance: Int, targets: List<Int> }

pub data Body {
  name: Text,
  is_fixed: Bool,
  named_in: Int,
  awake_since: Int,
  declared_in: Int? = none,
  is_asleep: Bool? = none,
  removed_in: Int? = none,
  slept_in: Int? = none,
  pushed_in: Int? = none,
  shove: Shove? = none,
}

// A ghost began when one of its bodies was already gone.
pub data Touch { a: Int, b: Int, began_in: Int, is_ghost: Bool, ended_in: Int? = none }

pub data Blink { a: Int, b: Int, frame: Int, is_pushed: Bool = false }

// A body is known by its position in `bodies`.
pub data Model {
  settle_frames: Int,
  frame: Int = 0,
  bodies: List<Body> = [],
  touches: List<Touch> = [],
  blinks: List<Blink> = [],
  woken: Set<Int> = Set(),

  // The bodies that a push spread to in this frame, with the neighbors that it could have come
  // from.
  shoved_by: Map<Int, List<Int>> = Map(),
}

pub fn Model.play_frame(edit self, frame: Int, lines: [Line]) {
  for edit body in @bodies {
    has_settled = body.is_asleep == true and body.slept_in == @frame and body.pushed_in != @frame
    if has_settled { body.shove = none }
  }

  @frame = frame
  @woken.clear()
  @shoved_by.clear()
  for line in lines { @play(line) }
  @spread_pushes()
  for index, blink in copy @blinks {
    if blink.frame == frame {
      @blinks[index].is_pushed = @shove(blink.a) is not none or @shove(blink.b) is not none
    }
  }
}

fn Model.play(edit self, line: Line) {
  if line.verb is :tick { return }
  if line.verb is :fixed | :moving {
    if not @bodies.any(body => body.name == line.first and body.removed_in is none) {
      @bodies.push(Body {
        name: line.first,
        is_fixed: line.verb is :fixed,
        named_in: @frame,
        awake_since: @frame,
      })
    }

    edit declared = @bodies[@named(line.first)]
    if declared.named_in == @frame { declared.declared_in = @frame }
    return
  }

  a = @named(line.first)
  if line.verb is :begin | :end {
    return @change_touch(a, @named(line.second), line.verb is :begin)
  }

  edit body = @bodies[a]
  if body.removed_in is not none { return }
  if line.verb is :remove { body.removed_in = @frame }
  if line.verb is :push {
    (body.pushed_in, body.shove) = (@frame, Shove { frame: @frame, distance: 0, targets: [a] })
  }

  if body.is_fixed { return }
  if line.verb is :sleep and body.is_asleep != true {
    (body.is_asleep, body.slept_in) = (true, @frame)
  }

  if line.verb is :wake and body.is_asleep != false {
    (body.is_asleep, body.awake_since) = (false, @frame)
    @woken.add(a)
  }
}

fn Model.named(edit self, name: Str) -> Int {
  if @bodies.find_last_where(body => body.name == name) is some(index) { return index }
  @bodies.push(Body { name, is_fixed: false, named_in: @frame, awake_since: @frame })
  @bodies.size - 1
}

fn Model.names(self, a: Int, b: Int) -> List<Text> { [@bodies[a].name, @bodies[b].name].sorted() }

pub fn Model.are_there(self, a: Int, b: Int) -> Bool {
  [a, b].all(i => @bodies[i].removed_in is none)
}

fn Model.change_touch(edit self, first: Int, second: Int, is_begin: Bool) {
  (a, b) = (min(first, second), max(first, second))
  latest = @touches.find_last_where(
    touch => touch.ended_in is none and @names(touch.a, touch.b) == @names(a, b)
  )
  var is_open = false
  if latest is some(index) {
    is_open = (@touches[index].a, @touches[index].b) == (a, b)
    if not is_begin { @touches[index].ended_in = @frame }
  }

  if is_begin == is_open { return }
  if is_begin {
    @touches.push(Touch { a, b, began_in: @frame, is_ghost: not @are_there(a, b) })
  }

  if @are_there(a, b) { @blinks.push(Blink { a, b, frame: @frame }) }
}

// Returns each contact that existed at any time in this frame, both ways round.
pub fn Model.contacts(self) -> List<(Int, Int)> {
  existing = @touches.filter(touch => {
    ends = [touch.ended_in, @bodies[touch.a].removed_in, @bodies[touch.b].removed_in]
    not touch.is_ghost and ends.all(end => end is none or end == @frame)
  })

  existing.map(touch => (touch.a, touch.b)) + existing.map(touch => (touch.b, touch.a))
}

pub fn Model.neighbors(self, index: Int) -> List<Int> {
  @contacts().filter(contact => contact.0 == index).map(contact => contact.1)
}

// Returns whether this is a moving body that was awake for any part of this frame.
pub fn Model.was_awake(self, index: Int) -> Bool {
  body = @bodies[index]
  not body.is_fixed and (body.is_asleep != true or body.slept_in == @frame)
}

pub fn Model.can_pass_push(self, index: Int) -> Bool { @was_awake(index) or @has_own_push(index) }

// The body was pushed lately, and hasn't fallen asleep in a later frame.
pub fn Model.has_own_push(self, index: Int) -> Bool {
  body = @bodies[index]
  body.pushed_in is some(frame) and @is_recent(frame) and (body.slept_in else 0) <= frame
}

// In each round, the latest and nearest of the pushes that can get one contact further do so.
fn Model.spread_pushes(edit self) {
  contacts = @contacts()
  loop {
    offers = contacts.filter_map(((from, to)) => @offer(from, to).map(shove => (from, to, shove)))
    best = offers.map(offer => offer.2.place()).min() else return
    for to, own in offers.filter(offer => offer.2.place() == best).group_by(offer => offer.1) {
      @bodies[to].shove = Shove { ..own[0].2, targets: own.flat_map(offer => offer.2.targets) }
      @shoved_by[to] = own.map(offer => offer.0)
    }
  }
}

fn Shove.place(self) -> (Int, Int) { (-@frame, @distance) }

// Returns the push that one body can pass to another, if the other would take it.
fn Model.offer(self, from: Int, to: Int) -> Shove? {
  passed = try @shove(from)
  if not @can_pass_push(from) or not @was_awake(to) { return none }
  offer = Shove { ..passed, distance: passed.distance + 1 }
  had = @shove(to) else return offer
  is_nearer = offer.frame == had.frame and offer.distance < had.distance
  if offer.frame > had.frame or (is_nearer and @shoved_by.has(from)) { offer } else { none }
}

pub fn Model.shove(self, index: Int) -> Shove? {
  shove = try @bodies[index].shove
  if @is_recent(shove.frame) { shove } else { none }
}

pub fn Model.is_recent(self, frame: Int) -> Bool { @frame <= frame + @settle_frames }

// Returns the moving bodies that this frame's contacts link to one, before the frame's splits.
pub fn Model.pile_around(self, index: Int) -> Set<Int> {
  links = @contacts().filter(contact => not @bodies[contact.1].is_fixed)
  var pile = Set.of([index])
  for _ in 0..@bodies.size {
    for (from, to) in links {
      if pile.has(from) { pile.add(to) }
    }
  }

  pile
}

// Returns the groups at the end of this frame, in order.
pub fn Model.groups(self) -> List<List<Int>> {
  members =
    List.filled_by(@bodies.size, i => i).filter(i => not @bodies[i].is_fixed and @are_there(i, i))
  var labels = List.filled_by(@bodies.size, i => i)
  for touch in @touches {
    if touch.ended_in is none and members.has(touch.a) and members.has(touch.b) {
      labels = labels.map(label => if label == labels[touch.a] { labels[touch.b] } else { label })
    }
  }

  members.group_by(i => labels[i]).values().sorted()
}

// Returns the names of each stale contact, and the frames of its begin, removal and end (or -1).
pub fn Model.stale(self) -> List<(List<Text>, Int, Int, Int)> {
  @touches
    .filter_map(touch => {
      removed_in = try [touch.a, touch.b].filter_map(i => @bodies[i].removed_in).min()
      if touch.ended_in is some(frame) and frame <= removed_in { return none }
      (@names(touch.a, touch.b), touch.began_in, removed_in, touch.ended_in else -1)
    })
    .sorted()
}

// Returns the bodies of each run of flicker, its first and last frames, and its number of changes.
pub fn Model.flicker(
  self,
  wakes: [Accepted],
  min_changes: Int,
  max_gap: Int,
) -> List<(Int, Int, Int, Int, Int)> {
  var runs = List<List<Blink>>()
  for _, blinks in @blinks.group_by(blink => (blink.a, blink.b)) {
    for counted in blinks.split_where(blink => blink.is_pushed or @is_bounce(blink, wakes)) {
      for index, blink in counted {
        if index == 0 or blink.frame > counted[index - 1].frame + max_gap { runs.push([]) }
        runs[runs.size - 1].push(blink)
      }
    }
  }

  runs
    .filter(run => run.size >= min_changes)
    .map(run => (run[0].a, run[0].b, run[0].frame, run[run.size - 1].frame, run.size))
    .sorted()
}

// Either body was lately declared as moving, or its latest wake was recent and wasn't jitter.
pub fn Model.is_bounce(self, blink: Blink, wakes: [Accepted]) -> Bool {
  [blink.a, blink.b].any(index => {
    body = @bodies[index]
    added_in = if body.is_fixed { none } else { body.declared_in }
    latest = wakes.last_where(wake => wake.answer.body == index and wake.frame <= blink.frame)
    woke_in = if latest is some(wake) and not wake.answer.blame.why.is_jitter {
      some(wake.frame)
    } else {
      none
    }

    [added_in, woke_in].any(
      start => start is some(frame) and frame <= blink.frame <= frame + @settle_frames
    )
  })
}
