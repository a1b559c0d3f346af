// What each replica has added to one counter.

import big { Integer, Nat }
import bytes { Bytes }
import ./ids { ReplicaId }
import ./roster { Roster }

// Both totals only grow, and only one replica changes them, so the larger is always the newer.
data Tally { raised: Nat = Nat.zero(), lowered: Nat = Nat.zero() }

pub type Tallies { by_replica: Map<ReplicaId, Tally> = Map() }

pub Tallies is Bytes

pub fn Tallies.new() -> Tallies { Tallies {} }

pub fn Tallies.add(edit self, author: ReplicaId, amount: Int) {
  size = Integer.from_int(amount).magnitude
  edit tally = @by_replica.get_or_insert(author, Tally {})
  if amount < 0 {
    tally.lowered = tally.lowered.add(size)
  } else {
    tally.raised = tally.raised.add(size)
  }
}

// Keeps the newer of each replica's two tallies.
pub fn Tallies.merge(edit self, other: Tallies) {
  for replica, theirs in other.by_replica {
    edit ours = @by_replica.get_or_insert(replica, Tally {})
    if theirs.raised.compare(ours.raised) > 0 { ours.raised = theirs.raised }
    if theirs.lowered.compare(ours.lowered) > 0 { ours.lowered = theirs.lowered }
  }
}

// Adds one replica's tally to another's, and drops its entry.
pub fn Tallies.transfer(edit self, giver: ReplicaId, heir: ReplicaId) {
  given = @by_replica.swap_remove(giver) else return
  edit tally = @by_replica.get_or_insert(heir, Tally {})
  tally.raised = tally.raised.add(given.raised)
  tally.lowered = tally.lowered.add(given.lowered)
}

pub fn Tallies.drop_departed(edit self, departed: Roster) {
  @by_replica.retain((replica, _) => not departed.has(replica))
}

pub fn Tallies.total(self) -> Integer {
  var raised = Nat.zero(), lowered = Nat.zero()
  for _, tally in @by_replica {
    raised = raised.add(tally.raised)
    lowered = lowered.add(tally.lowered)
  }

  raised.to_integer().sub(lowered.to_integer())
}
