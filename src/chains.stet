// Gathers wakes into chains, and adds up the chains that each object began.
import ./log { Frame }
import ./objects { Id }
import ./wakes { Cause, Origin, Wake }

pub data Chain { origin: Origin, wakes: List<Wake> }

pub data Culprit {
  source: Id,
  cause: Cause,
  first_frame: Frame,
  last_frame: Frame,
  chain_count: Int = 0,
  wake_count: Int = 0,
}

// Once is an accident.
pub type MinChains = Int where it >= 2

// Says whether the row goes under Jitter. A push is deliberate, however often it's repeated.
pub fn Culprit.is_jitter(self, repeat_chains: MinChains?) -> Bool {
  @cause.is_jitter or (repeat_chains is some(least) and @chain_count >= least and @cause != :push)
}

pub spec fn Culprit.began(self, origin: Origin) -> Bool {
  @source == origin.source and @cause == origin.cause
}

// How many chains the object began with this cause.
pub spec fn times_began(wakes: [Wake], source: Id, cause: Cause) -> Int {
  opaque
  of(wakes).count(chain => chain.origin.source == source and chain.origin.cause == cause)
}

// Says whether the report should list the object's wakes of this cause under Jitter.
pub spec fn counts_as_jitter(wakes: [Wake], source: Id, cause: Cause, repeat_chains: Int?) -> Bool {
  match cause {
    :push => false
    :removal | :arrival | :impact =>
      repeat_chains is some(least) and times_began(wakes, source, cause) >= least
    :restless | :spontaneous => true
  }
}

// Each wake has its culprit, and each culprit has a wake and the count of its own chains.
pub spec fn are_culprits_of(wakes: [Wake], found: [Culprit]) -> Bool {
  (every wake in wakes {
    any culprit in found { culprit.began(wake.trace.origin) }
  })
    and every culprit in found {
      culprit.chain_count == times_began(wakes, culprit.source, culprit.cause)
        and any wake in wakes { culprit.began(wake.trace.origin) }
    }
}

// Returns the chains in the order in which they began.
pub fn of(wakes: [Wake]) -> List<Chain> {
  // Every wake is in exactly one chain, which has just the wakes of its origin, in their order.
  claim every wake in wakes { result.count(chain => chain.wakes.has(wake)) == 1 }
  claim every chain in result {
    not chain.wakes.is_empty()
      and chain.wakes == wakes.filter(wake => wake.trace.origin == chain.origin)
  }

  by_origin = wakes.group_by(wake => wake.trace.origin)
  chains = by_origin.map((origin, members) => Chain { origin, wakes: members })
  prove every wake in wakes { chains.count(chain => chain.wakes.has(wake)) == 1 } by {
    place = by_origin.position(wake.trace.origin) else 0
    prove chains[place].wakes.has(wake)
  }

  chains.sorted_by(chain => chain.origin.frame)
}

// Takes chains in the order in which they began, and puts whatever woke the most objects first.
pub fn culprits(chains: [Chain]) -> List<Culprit> {
  // Each chain has one culprit, each culprit began a chain, and the counts lose nothing.
  claim every chain in chains { result.count(culprit => culprit.began(chain.origin)) == 1 }
  claim every culprit in result {
    any chain in chains { culprit.began(chain.origin) }
  }

  claim every culprit in result {
    culprit.chain_count == chains.count(chain => culprit.began(chain.origin))
  }

  claim result.sum(culprit => culprit.chain_count) == chains.size
  claim result.sum(culprit => culprit.wake_count) == chains.sum(chain => chain.wakes.size)

  var found = Map<(Id, Cause), Culprit>()
  for at, chain in chains {
    invariant every done in chains[..at] { found.has((done.origin.source, done.origin.cause)) }
    invariant every key, known in found {
      key == (known.source, known.cause) and any done in chains { known.began(done.origin) }
    }

    invariant every _, known in found {
      known.chain_count == chains[..at].count(done => known.began(done.origin))
    }

    invariant found.values().sum(known => known.chain_count) == at
    invariant found.values().sum(known => known.wake_count)
      == chains[..at].sum(done => done.wakes.size)

    Origin { frame, cause, source } = chain.origin
    edit culprit = found.get_or_insert((source, cause), Culprit {
      source,
      cause,
      first_frame: frame,
      last_frame: frame,
    })

    culprit.last_frame = frame
    culprit.chain_count += 1
    culprit.wake_count += chain.wakes.size
  }

  prove every chain in chains {
    found.values().count(known => known.began(chain.origin)) == 1
  } by {
    place = found.position((chain.origin.source, chain.origin.cause)) else 0
    prove found.values()[place].began(chain.origin)
    prove every at, known in found.values() { known.began(chain.origin) == (at == place) }
  }

  found.values().sorted_by(culprit => -culprit.wake_count)
}
