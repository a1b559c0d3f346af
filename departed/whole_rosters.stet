// Any rosters, each kept whole and known by an id.
//
// Each key may have its own, so a merge mustn't look into those of the keys that the message
// doesn't have.

import ./chain { Chain }
import ./differences { Difference, differences_of, gives, refer_back, rosters_from }
import ../ids { ReplicaId }
import ./roster { Pair, Roster, RosterId, nobody }
import ./sketch { Sketch }

data Kept { roster: Roster, sketch: Sketch }

// An id is the roster's hash, or the next number that was free. But a roster that came from a chain
// keeps its level as its id, which `moved` finds by its hash.
pub type WholeRosters { by_id: Map<RosterId, Kept>, moved: Map<u64, RosterId> = Map() }
  claim @has(nobody) and every replica: ReplicaId { not @contains(nobody, replica) }

pub fn WholeRosters.new() -> WholeRosters {
  kept = Kept { roster: Roster.new(), sketch: Sketch.new() }
  WholeRosters { by_id: Map.of_pairs([(nobody, kept)]) }
}

pub fn WholeRosters.of(chain: Chain) -> WholeRosters {
  claim every level in chain.levels {
    result.has(level) and every replica: ReplicaId {
      result.contains(level, replica) == chain.contains(level, replica)
    }
  }

  var by_id = Map<RosterId, Kept>(), moved = Map<u64, RosterId>()
  listed = rosters_from(chain.differences(chain.levels))

  for at, roster in listed {
    invariant every level in chain.levels[..at] {
      by_id.get(level) is some(kept) and every replica: ReplicaId {
        kept.roster.contains(replica) == chain.contains(level, replica)
      }
    }

    sketch = roster.sketch()
    by_id[chain.levels[at]] = Kept { roster, sketch }
    moved[sketch.hash] = chain.levels[at]
  }

  WholeRosters { by_id, moved }
}

pub fn WholeRosters.at(self, id: RosterId) -> read Roster { @by_id[id].roster }

// Returns a roster's id, and adds it if it's new.
pub fn WholeRosters.add(edit self, roster: Roster) -> RosterId {
  claim @has_at(result, roster) and @extends(old self)

  summary = roster.sketch()
  var id = @moved.get(summary.hash) else summary.hash
  while @by_id.get(id) is some(kept) {
    if kept.roster.has_all(roster) and roster.has_all(kept.roster) { return id }
    id = id +% 1
  }

  @by_id[id] = Kept { roster, sketch: summary }
  id
}

// Returns each one's id.
pub fn WholeRosters.add_all(edit self, rosters: [Roster]) -> List<RosterId> {
  claim result.size == rosters.size
    and every at in 0..rosters.size { @has_at(result[at], rosters[at]) }

  var added = List<RosterId>()
  for roster in rosters { added.push(@add(roster)) }
  added
}

pub fn WholeRosters.keep_only(edit self, used: Set<RosterId>) {
  claim every id in used { @agrees_at(id, old self) }

  @by_id.retain((id, _) => id == nobody or used.has(id))
  @moved.retain((_, id) => used.has(id))
}

// Adds the union of each pair, and returns their ids.
pub fn WholeRosters.merge(
  edit self,
  theirs: WholeRosters,
  pairs: Set<Pair>,
) -> Map<Pair, RosterId> {
  proved require every pair in pairs { @has(pair.0) and theirs.has(pair.1) }
  claim @extends(old self)
  claim every pair in pairs { @has_union(result, pair, theirs) }

  var unions = Map<Pair, RosterId>()
  for pair in pairs {
    invariant @extends(old self)
      and every done in pairs { _rest.has(done) or @has_union(unions, done, theirs) }

    unions[pair] = @add_union(pair.0, theirs.at(pair.1))
  }

  unions
}

// The same for a chain. It grows one roster through the levels, since making each afresh would take
// several times as long as comparing it with ours, which mostly has it already.
pub fn WholeRosters.merge_chain(edit self, chain: Chain, pairs: Set<Pair>) -> Map<Pair, RosterId> {
  proved require every pair in pairs { @has(pair.0) }
  claim @extends(old self)
  claim every pair in pairs { @has_union_with_level(result, pair, chain) }

  by_level = by_their_id(pairs)
  levels = by_level.keys().sorted()
  prove every pair in pairs { levels.has(pair.1) }
  var unions = Map<Pair, RosterId>(), theirs = Roster.new()
  for at, step in chain.steps(levels) {
    invariant @extends(old self) and every replica: ReplicaId {
      theirs.contains(replica) == (at > 0 and chain.contains(levels[at - 1], replica))
    }

    invariant every pair in pairs {
      if at > 0 and pair.1 <= levels[at - 1] { @has_union_with_level(unions, pair, chain) }
    }

    theirs.add_all(step)
    prove every replica: ReplicaId {
      theirs.contains(replica) == chain.contains(levels[at], replica)
    }

    prove every pair in pairs {
      pair.1 >= levels[at] or (at > 0 and pair.1 <= levels[at - 1])
    }

    @add_unions(edit unions, by_level[levels[at]], theirs)
  }

  unions
}

fn by_their_id(pairs: Set<Pair>) -> Map<RosterId, List<Pair>> {
  claim every pair in pairs { result.has(pair.1) }
  claim every id, group in result {
    every pair: Pair { group.has(pair) == (pairs.has(pair) and pair.1 == id) }
  }

  pairs.keys().group_by(pair => pair.1)
}

fn WholeRosters.add_unions(
  edit self,
  edit unions: Map<Pair, RosterId>,
  pairs: [Pair],
  theirs: Roster,
) {
  proved require every pair in pairs { @has(pair.0) }
  claim @extends(old self) and every pair: Pair {
    if pairs.has(pair) {
      unions.get(pair) is some(id) and @has(id) and every replica: ReplicaId {
        @contains(id, replica) == (@contains(pair.0, replica) or theirs.contains(replica))
      }
    } else {
      unions.get(pair) == (old unions).get(pair)
    }
  }

  for pair in pairs { unions[pair] = @add_union(pair.0, theirs) }
}

// Adds the union of one of these rosters and another, and returns its id.
fn WholeRosters.add_union(edit self, ours: RosterId, theirs: Roster) -> RosterId {
  claim @extends(old self) and @has(result) and every replica: ReplicaId {
    @contains(result, replica) == ((old self).contains(ours, replica) or theirs.contains(replica))
  }

  var union = copy @at(ours)
  if union.merge(theirs) { @add(union) } else { ours }
}

// Puts the rosters with the fewest devices first, so that their differences are small.
pub fn WholeRosters.written(self, used: Set<RosterId>) -> (List<RosterId>, List<Difference>) {
  claim every id: RosterId { result.0.has(id) == used.has(id) }
  claim result.0.size == result.1.size and refer_back(result.1) and every at in 0..result.0.size {
    every replica: ReplicaId {
      @contains(result.0[at], replica) == gives(result.1, at, replica)
    }
  }

  counts = used.keys().map(id => (id, @by_id[id].sketch.devices))
  order = counts.sorted_by(((_, devices)) => devices).map(((id, _)) => id)
  listed = order.map(id => copy @at(id))
  sketches = order.map(id => @by_id[id].sketch)
  (order, differences_of(listed, sketches))
}

pub spec fn WholeRosters.has(self, id: RosterId) -> Bool { @by_id.has(id) }

pub spec fn WholeRosters.contains(self, id: RosterId, replica: ReplicaId) -> Bool {
  @by_id.get(id) is some(kept) and kept.roster.contains(replica)
}

// Whether the roster with an id has just the same devices as this one.
pub spec fn WholeRosters.has_at(self, id: RosterId, roster: Roster) -> Bool {
  @has(id) and every replica: ReplicaId { @contains(id, replica) == roster.contains(replica) }
}

// Whether `unions` gives a pair the id of a roster with just the devices of both.
pub spec fn WholeRosters.has_union(
  self,
  unions: Map<Pair, RosterId>,
  pair: Pair,
  theirs: WholeRosters,
) -> Bool {
  unions.get(pair) is some(id) and @has(id) and every replica: ReplicaId {
    @contains(id, replica) == (@contains(pair.0, replica) or theirs.contains(pair.1, replica))
  }
}

pub spec fn WholeRosters.has_union_with_level(
  self,
  unions: Map<Pair, RosterId>,
  pair: Pair,
  chain: Chain,
) -> Bool {
  unions.get(pair) is some(id) and @has(id) and every replica: ReplicaId {
    @contains(id, replica) == (@contains(pair.0, replica) or chain.contains(pair.1, replica))
  }
}

// Whether every earlier id still means what it did.
pub spec fn WholeRosters.extends(self, earlier: WholeRosters) -> Bool {
  every id: RosterId { not earlier.has(id) or @agrees_at(id, earlier) }
}

pub spec fn WholeRosters.agrees_at(self, id: RosterId, other: WholeRosters) -> Bool {
  @has(id) == other.has(id) and if @has(id) { identical(@by_id[id], other.by_id[id]) }
}
