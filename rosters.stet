// The rosters that a state's keys have, each kept once and known by its position.
//
// A roster may be far larger than a key's tallies, and any number of keys may have the same one. So
// it mustn't be copied, compared or even counted once for each key.

import ./ids { ReplicaId }
import ./roster { Roster }

// The position of the roster that has nobody.
pub const nobody = 0

// `by_hash` has the positions in `list`, and only saves searching all of it.
pub type Rosters { list: List<Roster>, by_hash: Map<u64, List<Size>> }
  claim @list.size > nobody and every replica: ReplicaId { not @list[nobody].contains(replica) }

pub fn Rosters.new() -> Rosters {
  Rosters { list: [Roster.new()], by_hash: Map.of_pairs([(Roster.new().hash(), [nobody])]) }
}

pub fn Rosters.at(self, position: Size) -> read Roster { @list[position] }

// Returns a roster's position, and adds it if it's new.
pub fn Rosters.add(edit self, roster: Roster) -> Size {
  claim @has_at(result, roster) and @extends(old self)

  edit candidates = @by_hash.get_or_insert(roster.hash(), [])
  for position in candidates {
    if @list[position].has_all(roster) and roster.has_all(@list[position]) { return position }
  }

  candidates.push(@list.size)
  @list.push(roster)
  @list.size - 1
}

// Returns each one's position.
pub fn Rosters.add_all(edit self, rosters: [Roster]) -> List<Size> {
  claim result.size == rosters.size
    and every at in 0..rosters.size { @has_at(result[at], rosters[at]) }

  var positions = List<Size>()
  for roster in rosters { positions.push(@add(roster)) }
  positions
}

// The rosters of a state that's being merged from two others.
pub type Unions {
  pub readonly ours: Rosters,
  pub readonly theirs: Rosters,
  pub readonly merged: Rosters,
  known: Map<(Size, Size), Size>,
}
  claim every pair, position in @known { @is_union(position, pair.0, pair.1) }

pub fn Unions.new(take ours: Rosters, take theirs: Rosters) -> Unions {
  claim identical(result.ours, old ours) and identical(result.theirs, old theirs)

  Unions { ours, theirs, merged: Rosters.new(), known: Map() }
}

// Takes a position in `ours` and one in `theirs`, and returns that of their union in `merged`.
pub fn Unions.of(edit self, ours: Size, theirs: Size) -> Size {
  claim @is_union(result, ours, theirs) and @merged.extends(old @merged)
  claim identical(@ours, old @ours) and identical(@theirs, old @theirs)

  if @known.get((ours, theirs)) is some(position) { return position }
  var union = copy @ours.at(ours)
  union.merge(@theirs.at(theirs))
  position = @merged.add(union)
  @known[(ours, theirs)] = position
  position
}

pub spec fn Unions.is_union(self, position: Int, ours: Int, theirs: Int) -> Bool {
  @merged.has(position) and every replica: ReplicaId {
    @merged.contains(position, replica)
      == (@ours.contains(ours, replica) or @theirs.contains(theirs, replica))
  }
}

pub spec fn Rosters.has(self, position: Int) -> Bool { 0 <= position < @list.size }

pub spec fn Rosters.contains(self, position: Int, replica: ReplicaId) -> Bool {
  @list.get(position) is some(roster) and roster.contains(replica)
}

// Whether the roster at a position has just the same devices as this one.
pub spec fn Rosters.has_at(self, position: Int, roster: Roster) -> Bool {
  @has(position)
    and every replica: ReplicaId { @contains(position, replica) == roster.contains(replica) }
}

// Whether every earlier position still means what it did.
pub spec fn Rosters.extends(self, earlier: Rosters) -> Bool {
  @list.size >= earlier.list.size and every position in 0..earlier.list.size {
    identical(@list[position], earlier.list[position])
  }
}
