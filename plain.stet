// One counter as it would be if no device ever left: every replica keeps its own tally for good,
// and nothing is moved or dropped. Only the proofs use it, to say what a counter's value has to be.

import ./ids { ReplicaId }
import ./tallies { Tallies }

pub data Plain { counted: Tallies = Tallies.new(), cleared: Tallies = Tallies.new() }

pub spec fn Plain.net(self) -> Int { @counted.net() - @cleared.net() }

// Whether each replica's changes have all been cleared.
pub spec fn Plain.is_wholly_cleared(self) -> Bool {
  every replica: ReplicaId { @cleared.of(replica) == @counted.of(replica) }
}
