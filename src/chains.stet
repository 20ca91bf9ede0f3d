// Gathers wakes into chains, and adds up the chains that each object began.
import ./log { Frame, FrameCount }
import ./objects { Id }
import ./wakes { Cause, Origin, Tracer, Wake }

pub data Chain { origin: Origin, wakes: List<Wake> }

// A line of "Jitter" or "Other wakes", which adds up the chains that one object began with one
// cause.
pub data Row {
  source: Id,
  cause: Cause,
  first_frame: Frame,
  last_frame: Frame,
  chain_count: Int = 0,
  wake_count: Int = 0,

  // The first frames of those of its chains that count toward --repeat-chains.
  occasions: List<Frame> = [],
}

// Once is an accident.
pub type MinChains = Int where it >= 2

// Says whether the row goes under Jitter. A push is deliberate, however often it's repeated.
pub fn Row.goes_under_jitter(self, repeat_chains: MinChains?) -> Bool {
  is_repeated = repeat_chains is some(least) and @occasions.size >= least
  @cause.is_jitter or (is_repeated and @cause != :push)
}

pub spec fn Row.began(self, origin: Origin) -> Bool {
  @source == origin.source and @cause == origin.cause
}

// Of the chains that the object began with this cause, the first counts, and then each that starts
// more than the settling time after the last one that counted.
spec fn counted(chains: [Chain], source: Id, cause: Cause, settle_frames: FrameCount) -> [Frame] {
  // One throw is never a repeat, since no two that count start within the settling time.
  claim every at, frame in result {
    every earlier in result[..at] { frame > earlier + settle_frames }
  }

  claim every frame in result {
    any chain in chains { chain.origin == Origin { frame, cause, source } }
  }

  origin = chains.last()?.origin else return []
  earlier = counted(chains[..chains.size - 1], source, cause, settle_frames)
  is_too_soon = earlier.last() is some(frame) and origin.frame <= frame + settle_frames
  is_own = origin.source == source and origin.cause == cause
  if is_own and not is_too_soon { earlier + [origin.frame] } else { earlier }
}

pub spec fn times_counted(
  wakes: [Wake],
  source: Id,
  cause: Cause,
  settle_frames: FrameCount,
) -> Int {
  opaque
  counted(of(wakes), source, cause, settle_frames).size
}

// Says whether the report should list the object's wakes of this cause under Jitter.
pub spec fn counts_as_jitter(
  tracer: Tracer,
  source: Id,
  cause: Cause,
  repeat_chains: Int?,
) -> Bool {
  match cause {
    :push => false
    :removal | :arrival | :impact => repeat_chains is some(least)
      and times_counted(tracer.wakes, source, cause, tracer.settle_frames) >= least
    :restless | :spontaneous => true
  }
}

// Each wake has its row, and each row has a wake and an occasion for each chain that
// counts.
pub spec fn are_rows_of(tracer: Tracer, found: [Row]) -> Bool {
  (every wake in tracer.wakes {
    any row in found { row.began(wake.trace.origin) }
  })
    and every row in found {
      times = times_counted(tracer.wakes, row.source, row.cause, tracer.settle_frames)
      row.occasions.size == times and any wake in tracer.wakes { row.began(wake.trace.origin) }
    }
}

// Returns the chains in the order in which they began.
pub fn of(wakes: [Wake]) -> List<Chain> {
  // Every wake is in exactly one chain, which has just the wakes of its origin, in their order.
  claim every wake in wakes { result.count(chain => chain.wakes.has(wake)) == 1 }
  claim every chain in result {
    not chain.wakes.is_empty()
      and chain.wakes == wakes.filter(wake => wake.trace.origin == chain.origin)
  }

  by_origin = wakes.group_by(wake => wake.trace.origin)
  chains = by_origin.map((origin, members) => Chain { origin, wakes: members })
  prove every wake in wakes { chains.count(chain => chain.wakes.has(wake)) == 1 } by {
    place = by_origin.position(wake.trace.origin) else 0
    prove chains[place].wakes.has(wake)
  }

  chains.sorted_by(chain => chain.origin.frame)
}

// Takes chains in the order in which they began, and puts whatever woke the most objects first.
pub fn rows(chains: [Chain], settle_frames: FrameCount) -> List<Row> {
  // Each chain has one row, each row began a chain, and the counts lose nothing.
  claim every chain in chains { result.count(row => row.began(chain.origin)) == 1 }
  claim every row in result {
    any chain in chains { row.began(chain.origin) }
  }

  claim every row in result {
    row.chain_count == chains.count(chain => row.began(chain.origin))
  }

  claim every row in result {
    row.occasions == counted(chains, row.source, row.cause, settle_frames)
  }

  claim result.sum(row => row.chain_count) == chains.size
  claim result.sum(row => row.wake_count) == chains.sum(chain => chain.wakes.size)

  var found = Map<(Id, Cause), Row>()
  for at, chain in chains {
    invariant every done in chains[..at] { found.has((done.origin.source, done.origin.cause)) }
    invariant every key, known in found {
      key == (known.source, known.cause) and any done in chains { known.began(done.origin) }
    }

    invariant every _, known in found {
      known.chain_count == chains[..at].count(done => known.began(done.origin))
    }

    invariant every source: Id, cause: Cause {
      counted(chains[..at], source, cause, settle_frames)
        == if found.get((source, cause)) is some(known) { known.occasions } else { [] }
    }

    invariant found.values().sum(known => known.chain_count) == at
    invariant found.values().sum(known => known.wake_count)
      == chains[..at].sum(done => done.wakes.size)

    Origin { frame, cause, source } = chain.origin
    edit row = found.get_or_insert((source, cause), Row {
      source,
      cause,
      first_frame: frame,
      last_frame: frame,
    })

    row.last_frame = frame
    row.chain_count += 1
    row.wake_count += chain.wakes.size
    is_same_occasion = row.occasions.last() is some(latest) and frame - latest <= settle_frames
    if not is_same_occasion { row.occasions.push(frame) }
  }

  prove every chain in chains {
    found.values().count(known => known.began(chain.origin)) == 1
  } by {
    place = found.position((chain.origin.source, chain.origin.cause)) else 0
    prove found.values()[place].began(chain.origin)
    prove every at, known in found.values() { known.began(chain.origin) == (at == place) }
  }

  found.values().sorted_by(row => -row.wake_count)
}
