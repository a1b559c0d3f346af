// Any rosters, each kept whole and known by an id.
//
// Each key may have its own, so a merge mustn't look into those of the keys that the message
// doesn't have.

import ./chain { Chain }
import ./differences { Difference, differences_of, gives, refer_back, rosters_from }
import ./ids { ReplicaId }
import ./roster { Roster }
import ./rosters { Pair, RosterId, nobody }
import ./sketch { Sketch }

data Kept { roster: Roster, sketch: Sketch }

// An id is the roster's hash, or the next number that was free. But a roster that came from a chain
// keeps its level as its id, which `moved` finds by its hash.
pub type WholeRosters { by_id: Map<RosterId, Kept>, moved: Map<u64, RosterId> = Map() }
  claim @has(nobody) and every replica: ReplicaId { not @contains(nobody, replica) }

pub fn WholeRosters.new() -> WholeRosters {
  kept = Kept { roster: Roster.new(), sketch: Sketch.new() }
  WholeRosters { by_id: Map.of_pairs([(nobody, kept)]) }
}

pub fn WholeRosters.of(chain: Chain) -> WholeRosters {
  claim every level in chain.levels {
    result.has(level) and every replica: ReplicaId {
      result.contains(level, replica) == chain.contains(level, replica)
    }
  }

  var by_id = Map<RosterId, Kept>(), moved = Map<u64, RosterId>()
  listed = rosters_from(chain.differences(chain.levels))

  for at, roster in listed {
    invariant every level in chain.levels[..at] {
      by_id.get(level) is some(kept) and every replica: ReplicaId {
        kept.roster.contains(replica) == chain.contains(level, replica)
      }
    }

    sketch = roster.sketch()
    by_id[chain.levels[at]] = Kept { roster, sketch }
    moved[sketch.hash] = chain.levels[at]
  }

  WholeRosters { by_id, moved }
}

pub fn WholeRosters.at(self, id: RosterId) -> read Roster { @by_id[id].roster }

// Returns a roster's id, and adds it if it's new.
pub fn WholeRosters.add(edit self, roster: Roster) -> RosterId {
  claim @has_at(result, roster) and @extends(old self)

  summary = roster.sketch()
  var id = @moved.get(summary.hash) else summary.hash
  while @by_id.get(id) is some(kept) {
    if kept.roster.has_all(roster) and roster.has_all(kept.roster) { return id }
    id = id +% 1
  }

  @by_id[id] = Kept { roster, sketch: summary }
  id
}

// Returns each one's id.
pub fn WholeRosters.add_all(edit self, rosters: [Roster]) -> List<RosterId> {
  claim result.size == rosters.size
    and every at in 0..rosters.size { @has_at(result[at], rosters[at]) }

  var added = List<RosterId>()
  for roster in rosters { added.push(@add(roster)) }
  added
}

pub fn WholeRosters.keep_only(edit self, used: Set<RosterId>) {
  claim every id in used { @agrees_at(id, old self) }

  @by_id.retain((id, _) => id == nobody or used.has(id))
  @moved.retain((_, id) => used.has(id))
}

// Adds the union of one of these rosters and another, and returns its id.
pub fn WholeRosters.add_union(edit self, ours: RosterId, theirs: Roster) -> RosterId {
  claim @extends(old self) and @has(result) and every replica: ReplicaId {
    @contains(result, replica) == ((old self).contains(ours, replica) or theirs.contains(replica))
  }

  var union = copy @at(ours)
  if union.merge(theirs) { @add(union) } else { ours }
}

// Puts the rosters with the fewest devices first, so that their differences are small.
pub fn WholeRosters.written(self, used: Set<RosterId>) -> (List<RosterId>, List<Difference>) {
  claim every id: RosterId { result.0.has(id) == used.has(id) }
  claim result.0.size == result.1.size and refer_back(result.1) and every at in 0..result.0.size {
    every replica: ReplicaId {
      @contains(result.0[at], replica) == gives(result.1, at, replica)
    }
  }

  counts = used.keys().map(id => (id, @by_id[id].sketch.devices))
  order = counts.sorted_by(((_, devices)) => devices).map(((id, _)) => id)
  listed = order.map(id => copy @at(id))
  sketches = order.map(id => @by_id[id].sketch)
  (order, differences_of(listed, sketches))
}

pub spec fn WholeRosters.has(self, id: RosterId) -> Bool { @by_id.has(id) }

pub spec fn WholeRosters.contains(self, id: RosterId, replica: ReplicaId) -> Bool {
  @by_id.get(id) is some(kept) and kept.roster.contains(replica)
}

// Whether the roster with an id has just the same devices as this one.
pub spec fn WholeRosters.has_at(self, id: RosterId, roster: Roster) -> Bool {
  @has(id) and every replica: ReplicaId { @contains(id, replica) == roster.contains(replica) }
}

// Whether every earlier id still means what it did.
pub spec fn WholeRosters.extends(self, earlier: WholeRosters) -> Bool {
  every id: RosterId { not earlier.has(id) or @agrees_at(id, earlier) }
}

pub spec fn WholeRosters.agrees_at(self, id: RosterId, other: WholeRosters) -> Bool {
  @has(id) == other.has(id) and if @has(id) { identical(@by_id[id], other.by_id[id]) }
}
