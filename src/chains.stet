// Gathers wakes into chains, and adds up the chains that each object began.
import ./log { Frame }
import ./objects { Id }
import ./wakes { Cause, Origin, Wake }

pub data Chain { origin: Origin, wakes: List<Wake> }

pub data Culprit {
  source: Id,
  cause: Cause,
  first_frame: Frame,
  last_frame: Frame,
  chain_count: Int = 0,
  wake_count: Int = 0,
}

// Returns the chains in the order in which they began.
pub fn of(wakes: [Wake]) -> List<Chain> {
  by_origin = wakes.group_by(wake => wake.trace.origin)
  by_origin
    .map((origin, members) => Chain { origin, wakes: members })
    .sorted_by(chain => chain.origin.frame)
}

// Takes chains in the order in which they began, and puts whatever woke the most objects first.
pub fn culprits(chains: [Chain]) -> List<Culprit> {
  var found = Map<(Id, Cause), Culprit>()
  for chain in chains {
    Origin { frame, cause, source } = chain.origin
    edit culprit = found.get_or_insert((source, cause), Culprit {
      source,
      cause,
      first_frame: frame,
      last_frame: frame,
    })

    culprit.last_frame = frame
    culprit.chain_count += 1
    culprit.wake_count += chain.wakes.size
  }

  found.values().sorted_by(culprit => -culprit.wake_count)
}
