// Rosters that each have all of the one before, kept in about the room of the largest.
//
// One hub takes its handoffs one at a time, so any rosters that come from it make a chain,
// whichever replicas have them. A roster's *level* is how many devices it has, and a device's rank
// is the lowest level that has it. A level then means the same roster in any two of that hub's
// chains. That only lets them merge: no value depends on it.

part chain_format

import ./ids { DeviceId, ReplicaId }
import ./ranks { Rank, Ranks, Span, are_rising }

// It's frozen because each update and new device has a copy, and those should share their memory.
pub type Chain { pub readonly levels: List<Rank>, by_issuer: Frozen<Map<Text, Ranks>> }
  claim @levels.has(0) and are_rising(@levels)
  claim is_within(@by_issuer.value, @levels[@levels.size - 1])

pub fn Chain.new() -> Chain {
  claim result.levels == [0]

  Chain { levels: [0], by_issuer: Frozen.of(Map<Text, Ranks>()) }
}

pub fn Chain.top(self) -> Rank { @levels[@levels.size - 1] }

pub fn Chain.has(self, level: Rank, replica: ReplicaId) -> Bool {
  claim result == @contains(level, replica)

  replica is :device(id)
    and @by_issuer.get(id.issuer) is some(ranks)
    and ranks.has(level, id.number)
}

// Adds a level that has one more device than the top, unless that has it already.
pub fn Chain.push(edit self, device: DeviceId) {
  claim @extends(old self)
  claim every replica: ReplicaId {
    @contains(@top(), replica)
      == (replica == :device(device) or (old self).contains((old self).top(), replica))
  }

  if @has(@top(), :device(device)) { return }
  rank = @top() + 1
  added = Ranks.only(Span { first: device.number, last: device.number, rank })
  @by_issuer.edit_value(by_issuer => lower(edit by_issuer, device.issuer, added))
  @levels.push(rank)
}

fn lower(edit by_issuer: Map<Text, Ranks>, issuer: Str, other: Ranks) {
  claim every level: Rank {
    every replica: ReplicaId {
      spec is_added =
        replica is :device(id) and id.issuer == issuer and other.contains(level, id.number)
      lists(by_issuer, level, replica) == (lists(old by_issuer, level, replica) or is_added)
    }
  }

  edit ranks = by_issuer.get_or_insert(issuer, Ranks.new())
  if ranks != other { ranks = ranks.lowest(other) }
}

// Adds the other's levels. Returns false, and changes nothing, unless they all make one chain.
pub fn Chain.merge(edit self, other: Chain) -> Bool {
  claim if result { @extends(old self) and @extends(other) } else { identical(self, old self) }

  if other.top() == 0 { return true }
  if @by_issuer.value != other.by_issuer.value {
    if not @admits(other) or not other.admits(self) { return false }
    @by_issuer.edit_value(by_issuer => lower_each(edit by_issuer, other.by_issuer.value))
  }

  @levels.extend(other.levels)
  @levels.sort()
  @levels.dedup()
  true
}

// Whether each of these levels already has all of the devices that the other ranks no higher.
fn Chain.admits(self, other: Chain) -> Bool {
  claim if result {
    every level in @levels {
      every replica: ReplicaId {
        if other.contains(level, replica) { @contains(level, replica) }
      }
    }
  }

  unranked = Ranks.new()
  other.by_issuer.all((issuer, theirs) => {
    ours = @by_issuer.get(issuer) else unranked
    ours == theirs or ours.lowest(theirs).rounded(@levels) == ours
  })
}

fn lower_each(edit ours: Map<Text, Ranks>, theirs: Map<Text, Ranks>) {
  claim every level: Rank {
    every replica: ReplicaId {
      lists(ours, level, replica)
        == (lists(old ours, level, replica) or lists(theirs, level, replica))
    }
  }

  for issuer, ranks in theirs {
    invariant every level: Rank {
      every replica: ReplicaId {
        spec is_done = replica is :device(id) and not _rest.has(id.issuer)
        lists(ours, level, replica)
          == (lists(old ours, level, replica) or (is_done and lists(theirs, level, replica)))
      }
    }

    lower(edit ours, issuer, ranks)
  }
}

// Drops the other levels, and with them the order in which their devices left.
pub fn Chain.keep_only(edit self, used: Set<Rank>) {
  claim every level in old @levels { not used.has(level) or @agrees_at(level, old self) }

  levels = @levels.filter(level => level == 0 or used.has(level))
  if levels.size == @levels.size { return }
  @by_issuer.edit_value(by_issuer => round_each(edit by_issuer, levels))
  @levels = levels
}

fn round_each(edit by_issuer: Map<Text, Ranks>, levels: [Rank]) {
  proved require are_rising(levels) and levels.size > 0
  claim is_within(by_issuer, levels[levels.size - 1])
  claim every level in levels {
    every replica: ReplicaId {
      lists(by_issuer, level, replica) == lists(old by_issuer, level, replica)
    }
  }

  for _, edit ranks in by_issuer { ranks = ranks.rounded(levels) }
}

pub spec fn Chain.contains(self, level: Rank, replica: ReplicaId) -> Bool {
  lists(@by_issuer.value, level, replica)
}

spec fn lists(by_issuer: Map<Text, Ranks>, level: Rank, replica: ReplicaId) -> Bool {
  replica is :device(id)
    and by_issuer.get(id.issuer) is some(ranks)
    and ranks.contains(level, id.number)
}

// Whether no device is ranked above a level.
spec fn is_within(by_issuer: Map<Text, Ranks>, top: Rank) -> Bool {
  every level: Rank {
    every replica: ReplicaId {
      if lists(by_issuer, level, replica) { lists(by_issuer, top, replica) }
    }
  }
}

// Whether this has each of the other's levels, with the same devices.
pub spec fn Chain.extends(self, other: Chain) -> Bool {
  every level in other.levels { @agrees_at(level, other) }
}

pub spec fn Chain.agrees_at(self, level: Rank, other: Chain) -> Bool {
  @levels.has(level)
    and every replica: ReplicaId { @contains(level, replica) == other.contains(level, replica) }
}
