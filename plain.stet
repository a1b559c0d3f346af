// One counter as it would be if no device ever left: every replica keeps its own tally for good,
// and nothing is moved or dropped. Only the proofs use it, to say what a counter's value has to be.

import ./ids { ReplicaId }
import ./tallies { Tallies }

pub data Plain { counted: Tallies = Tallies.new(), cleared: Tallies = Tallies.new() }

pub fn Plain.add(edit self, author: ReplicaId, amount: Int) {
  claim @is_after_add(old self, author, amount)

  @counted.add(author, amount)
}

pub fn Plain.reset(edit self) {
  claim @is_after_reset(old self)

  @cleared = @counted
}

pub fn Plain.merge(edit self, other: Plain) {
  claim @is_merge_of(old self, other)

  @counted.merge(other.counted)
  @cleared.merge(other.cleared)
}

pub spec fn Plain.is_blank(self) -> Bool {
  every replica: ReplicaId { not @counted.lists(replica) and not @cleared.lists(replica) }
}

pub spec fn Plain.is_after_add(self, before: Plain, author: ReplicaId, amount: Int) -> Bool {
  identical(@cleared, before.cleared) and @counted.is_after_add(before.counted, author, amount)
}

pub spec fn Plain.is_after_reset(self, before: Plain) -> Bool {
  identical(self, Plain { counted: before.counted, cleared: before.counted })
}

pub spec fn Plain.is_merge_of(self, a: Plain, b: Plain) -> Bool {
  @counted.is_merge_of(a.counted, b.counted) and @cleared.is_merge_of(a.cleared, b.cleared)
}

pub spec fn Plain.net(self) -> Int { @counted.net() - @cleared.net() }

// Whether each replica's changes have all been cleared.
pub spec fn Plain.is_wholly_cleared(self) -> Bool {
  every replica: ReplicaId { @cleared.of(replica) == @counted.of(replica) }
}
