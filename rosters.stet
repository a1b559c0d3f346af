// The rosters that a state's keys have, each kept once and known by an id.
//
// A roster may be far larger than a key's tallies, and any number of keys may have the same one. So
// it mustn't be copied, compared or even counted once for each key. And each key may have its own,
// so a merge mustn't look into those of the keys that the message doesn't have.

import ./ids { ReplicaId }
import ./roster { Roster }
import ./sketch { Sketch }

// It's the roster's hash, or the next number that was free. It only has a meaning in one state.
pub type RosterId = u64

// The id of the roster that has nobody.
pub const nobody: RosterId = 0

data Kept { roster: Roster, sketch: Sketch }

pub type Rosters { by_id: Map<RosterId, Kept> }
  claim @has(nobody) and every replica: ReplicaId { not @contains(nobody, replica) }

pub fn Rosters.new() -> Rosters {
  Rosters { by_id: Map.of_pairs([(nobody, Kept { roster: Roster.new(), sketch: Sketch.new() })]) }
}

pub fn Rosters.at(self, id: RosterId) -> read Roster { @by_id[id].roster }

pub fn Rosters.sketch_at(self, id: RosterId) -> Sketch { @by_id[id].sketch }

// Returns a roster's id, and adds it if it's new.
pub fn Rosters.add(edit self, roster: Roster) -> RosterId {
  claim @has_at(result, roster) and @extends(old self)

  summary = roster.sketch()
  var id = summary.hash
  while @by_id.get(id) is some(kept) {
    if kept.roster.has_all(roster) and roster.has_all(kept.roster) { return id }
    id = id +% 1
  }

  @by_id[id] = Kept { roster, sketch: summary }
  id
}

// Returns each one's id.
pub fn Rosters.add_all(edit self, rosters: [Roster]) -> List<RosterId> {
  claim result.size == rosters.size
    and every at in 0..rosters.size { @has_at(result[at], rosters[at]) }

  var added = List<RosterId>()
  for roster in rosters { added.push(@add(roster)) }
  added
}

pub fn Rosters.keep_only(edit self, used: Set<RosterId>) {
  claim every id in used { @agrees_at(id, old self) }

  @by_id.retain((id, _) => id == nobody or used.has(id))
}

// A state's rosters, while it merges another state's.
pub type Unions {
  pub readonly ours: Rosters,
  pub readonly theirs: Rosters,
  known: Map<(RosterId, RosterId), RosterId>,
}
  claim every pair, id in @known { @is_union(id, pair.0, pair.1) }

pub fn Unions.new(take ours: Rosters, take theirs: Rosters) -> Unions {
  claim identical(result.ours, old ours) and identical(result.theirs, old theirs)

  Unions { ours, theirs, known: Map() }
}

// Takes an id in `ours` and one in `theirs`, adds their union to `ours`, and returns its id.
pub fn Unions.of(edit self, ours: RosterId, theirs: RosterId) -> RosterId {
  claim @is_union(result, ours, theirs) and @ours.extends(old @ours)
  claim identical(@theirs, old @theirs)

  if @known.get((ours, theirs)) is some(id) { return id }
  var union = copy @ours.at(ours)
  has_grown = union.merge(@theirs.at(theirs))
  id = if has_grown { @ours.add(union) } else { ours }
  @known[(ours, theirs)] = id
  id
}

pub spec fn Unions.is_union(self, id: RosterId, ours: RosterId, theirs: RosterId) -> Bool {
  @ours.has(id) and @ours.has(ours) and every replica: ReplicaId {
    @ours.contains(id, replica)
      == (@ours.contains(ours, replica) or @theirs.contains(theirs, replica))
  }
}

pub spec fn Rosters.has(self, id: RosterId) -> Bool { @by_id.has(id) }

pub spec fn Rosters.contains(self, id: RosterId, replica: ReplicaId) -> Bool {
  @by_id.get(id) is some(kept) and kept.roster.contains(replica)
}

// Whether the roster with an id has just the same devices as this one.
pub spec fn Rosters.has_at(self, id: RosterId, roster: Roster) -> Bool {
  @has(id) and every replica: ReplicaId { @contains(id, replica) == roster.contains(replica) }
}

// Whether every earlier id still means what it did.
pub spec fn Rosters.extends(self, earlier: Rosters) -> Bool {
  every id: RosterId { not earlier.has(id) or @agrees_at(id, earlier) }
}

pub spec fn Rosters.agrees_at(self, id: RosterId, other: Rosters) -> Bool {
  @has(id) == other.has(id) and if @has(id) { identical(@by_id[id], other.by_id[id]) }
}
