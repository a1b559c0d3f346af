// Rosters that each have all of the one before, kept in about the room of the largest.
//
// One hub takes its handoffs one at a time, so any rosters that come from it make a chain,
// whichever replicas have them. A roster's *level* is how many devices it has, and a device's rank
// is the lowest level that had it. A level then means the same roster in any two of that hub's
// chains. That only lets them merge: no value depends on it.

part chain_format

import ../ids { DeviceId, ReplicaId }
import ../maps { position_of }
import ./ranks { Level, Rank, Ranks, Span, are_rising, place_among }

// Most handoffs drop a level, and rounding every rank each time would be most of their work.
const max_dropped = 16

pub type Chain {
  pub readonly levels: List<Level>,
  // It's frozen because each update and new device has a copy, and those should share their memory.
  by_issuer: Frozen<Map<Text, Ranks>>,
  // How many dropped levels may still be ranks, including any that came with another chain.
  dropped: Int = 0,
}
  claim @levels.has(0) and are_rising(@levels)
  claim is_within(@by_issuer.value, @levels[@levels.size - 1])

pub fn Chain.new() -> Chain {
  claim result.levels == [0]

  Chain { levels: [0], by_issuer: Frozen.of(Map<Text, Ranks>()) }
}

pub fn Chain.top(self) -> Level { @levels[@levels.size - 1] }

pub fn Chain.has(self, level: Level, replica: ReplicaId) -> Bool {
  claim result == @contains(level, replica)

  replica is :device(id)
    and @by_issuer.get(id.issuer) is some(ranks)
    and ranks.has(level, id.number)
}

// Adds a level that has one more device than the top, unless that has it already.
pub fn Chain.push(edit self, device: DeviceId) {
  claim @extends(old self)
  claim every replica: ReplicaId {
    @contains(@top(), replica)
      == (replica == :device(device) or (old self).contains((old self).top(), replica))
  }

  if @has(@top(), :device(device)) { return }
  level = @top() + 1
  @by_issuer.edit_value(by_issuer => {
    by_issuer.get_or_insert(device.issuer, Ranks.new()).insert(device.number, rank: level)
  })

  @levels.push(level)
}

// Adds the other's levels. Returns false, and changes nothing, unless they all make one chain.
pub fn Chain.merge(edit self, other: Chain) -> Bool {
  claim if result { @extends(old self) and @extends(other) } else { identical(self, old self) }

  if other.top() == 0 { return true }
  is_same = @by_issuer == other.by_issuer
  if not is_same and not (@admits(other) and other.admits(self)) { return false }

  if other.levels.all(level => @levels.get(place_among(@levels, level)) == level) { return true }
  if not is_same {
    @by_issuer.edit_value(by_issuer => lower_each(edit by_issuer, other.by_issuer.value))
    @dropped += other.dropped
  }

  @levels = all_levels(@levels, other.levels)
  true
}

fn all_levels(ours: [Level], theirs: [Level]) -> List<Level> {
  claim are_rising(result)
  claim every level: Level { result.has(level) == (ours.has(level) or theirs.has(level)) }

  var levels = ours + theirs
  levels.sort()
  levels.dedup()
  levels
}

// Whether each of these levels already has all of the devices that the other ranks no higher.
fn Chain.admits(self, other: Chain) -> Bool {
  claim if result {
    every level in @levels {
      every replica: ReplicaId {
        if other.contains(level, replica) { @contains(level, replica) }
      }
    }
  }

  ours = @by_issuer.value
  theirs = other.by_issuer.value
  unranked = Ranks.new()
  for at in 0..theirs.size {
    ranks = if position_of(theirs.key_at(at), ours, at) is some(place) {
      ours.value_at(place)
    } else {
      unranked
    }

    if not ranks.admits(theirs.value_at(at), @levels) { return false }
  }

  true
}

fn lower_each(edit ours: Map<Text, Ranks>, theirs: Map<Text, Ranks>) {
  claim every level: Level {
    every replica: ReplicaId {
      lists(ours, level, replica)
        == (lists(old ours, level, replica) or lists(theirs, level, replica))
    }
  }

  for issuer, ranks in theirs {
    invariant every level: Level {
      every replica: ReplicaId {
        spec is_done = replica is :device(id) and not _rest.has(id.issuer)
        lists(ours, level, replica)
          == (lists(old ours, level, replica) or (is_done and lists(theirs, level, replica)))
      }
    }

    edit kept = ours.get_or_insert(issuer, Ranks.new())
    if kept != ranks { kept = kept.lowest(ranks) }
  }
}

// Drops the other levels, apart from the top. Once there are enough of those, it also forgets the
// order in which their devices left.
pub fn Chain.keep_only(edit self, used: Set<Level>) {
  claim every level in old @levels { not used.has(level) or @agrees_at(level, old self) }

  levels = @levels.filter(level => level == 0 or level == @top() or used.has(level))
  @dropped += @levels.size - levels.size
  if @dropped > max_dropped {
    @by_issuer.edit_value(by_issuer => round_each(edit by_issuer, levels))
    @dropped = 0
  }

  @levels = levels
}

fn round_each(edit by_issuer: Map<Text, Ranks>, levels: [Level]) {
  proved require are_rising(levels) and levels.size > 0
  claim is_within(by_issuer, levels[levels.size - 1])
  claim every level in levels {
    every replica: ReplicaId {
      lists(by_issuer, level, replica) == lists(old by_issuer, level, replica)
    }
  }

  for _, edit ranks in by_issuer { ranks = ranks.rounded(levels) }
}

pub spec fn Chain.contains(self, level: Level, replica: ReplicaId) -> Bool {
  lists(@by_issuer.value, level, replica)
}

spec fn lists(by_issuer: Map<Text, Ranks>, level: Level, replica: ReplicaId) -> Bool {
  replica is :device(id)
    and by_issuer.get(id.issuer) is some(ranks)
    and ranks.contains(level, id.number)
}

// Whether no device is ranked above a level.
spec fn is_within(by_issuer: Map<Text, Ranks>, top: Level) -> Bool {
  every level: Level {
    every replica: ReplicaId {
      if lists(by_issuer, level, replica) { lists(by_issuer, top, replica) }
    }
  }
}

// Whether this has each of the other's levels, with the same devices.
pub spec fn Chain.extends(self, other: Chain) -> Bool {
  every level in other.levels { @agrees_at(level, other) }
}

pub spec fn Chain.agrees_at(self, level: Level, other: Chain) -> Bool {
  @levels.has(level)
    and every replica: ReplicaId { @contains(level, replica) == other.contains(level, replica) }
}
