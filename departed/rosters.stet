// The rosters that a state's keys have, each kept once and known by an id.
//
// A roster may be far larger than a key's tallies, and any number of keys may have the same one. So
// it mustn't be copied, compared or even counted once for each key.
//
// The files in this folder fit together like this.
// - A *roster* is one set of departed devices (roster.stet). It has each issuer's numbers as runs
//   (number_set.stet). A state has one for all who have left, and each key has the one from when it
//   was last reset.
// - This file keeps the keys' rosters in either of two ways, and only chooses between them.
// - While each has all of the one before, they're a *chain* (chain.stet). That keeps each device
//   once, with the first roster that had it (ranks.stet).
// - Otherwise each is kept whole (whole_rosters.stet), and is found by its summary (sketch.stet).
// - Either way, each is written as its *difference* from an earlier one (differences.stet). A chain
//   goes to and from those without making its rosters whole (chain_format.stet).

import ./chain { Chain }
import ./differences { Difference, gives, refer_back }
import ../ids { DeviceId, ReplicaId }
import ./roster { Pair, Roster, RosterId, nobody }
import ./whole_rosters { WholeRosters }

// One hub's rosters always make a chain, where an id is a level. Those of several hubs are kept
// whole from the first merge in which they don't, until they're next read from bytes.
pub type Rosters = chain(Chain) | whole(WholeRosters)

pub fn Rosters.new() -> Rosters { :chain(Chain.new()) }

// A key that a state doesn't have has that roster too.
pub proof fn has_nobody(rosters: Rosters) {
  claim rosters.has(nobody) and every replica: ReplicaId { not rosters.contains(nobody, replica) }
}

pub fn Rosters.has_in(self, id: RosterId, replica: ReplicaId) -> Bool {
  claim result == @contains(id, replica)

  match self {
    :chain(chain) => chain.has(id, replica)
    :whole(whole) => replica is :device(_) and whole.at(id).has(replica)
  }
}

// Takes the id of the roster that has every departed device, and returns that of one with another.
pub fn Rosters.add_departure(edit self, latest: RosterId, device: DeviceId) -> RosterId {
  require if self is :chain(chain) { latest == chain.top() }
  claim @extends(old self) and @has(result) and every replica: ReplicaId {
    @contains(result, replica)
      == (replica == :device(device) or (old self).contains(latest, replica))
  }

  match edit self {
    :chain(chain) => {
      chain.push(device)
      chain.top()
    }
    :whole(whole) => {
      var departed = copy whole.at(latest)
      departed.add(device)
      whole.add(departed)
    }
  }
}

pub fn Rosters.keep_only(edit self, used: Set<RosterId>) {
  claim every id in used { not (old self).has(id) or @agrees_at(id, old self) }

  match edit self {
    :chain(chain) => chain.keep_only(used)
    :whole(whole) => whole.keep_only(used)
  }
}

// Adds the union of each pair, and returns their ids.
pub fn Rosters.merge(edit self, other: Rosters, pairs: Set<Pair>) -> Map<Pair, RosterId> {
  proved require every pair in pairs { @has(pair.0) and other.has(pair.1) }
  claim @extends(old self)
  claim every pair in pairs { has_union(result, pair, self, other) }

  if edit self is :chain(ours) {
    if other is :chain(theirs) and ours.merge(theirs) {
      prove every pair in pairs {
        ours.levels.has(pair.0) and ours.agrees_at(pair.1, theirs) and every replica: ReplicaId {
          ours.contains(max(pair.0, pair.1), replica)
            == (ours.contains(pair.0, replica) or ours.contains(pair.1, replica))
        }
      }

      return unions_within(pairs)
    }

    self = :whole(WholeRosters.of(ours))
  }

  :whole(whole) = edit self else panic("it was just made whole")
  match other {
    :chain(theirs) => whole.merge_chain(theirs, pairs)
    :whole(theirs) => whole.merge(theirs, pairs)
  }
}

// Of two rosters in one chain, the higher has all of the lower.
fn unions_within(pairs: Set<Pair>) -> Map<Pair, RosterId> {
  claim every pair in pairs { result.get(pair) == max(pair.0, pair.1) }

  Map.of(pairs.keys(), pair => (pair, max(pair.0, pair.1)))
}

// Returns these ids in the order that they're written, and their rosters as differences.
pub fn Rosters.written(self, used: Set<RosterId>) -> (List<RosterId>, List<Difference>) {
  claim every id: RosterId { result.0.has(id) == used.has(id) }
  claim @is_written_as(result.0, result.1) and refer_back(result.1)

  match self {
    :chain(chain) => {
      levels = used.keys().sorted()
      (levels, chain.differences(levels))
    }
    :whole(whole) => whole.written(used)
  }
}

pub spec fn Rosters.has(self, id: RosterId) -> Bool {
  opaque
  match self {
    :chain(chain) => chain.levels.has(id)
    :whole(whole) => whole.has(id)
  }
}

pub spec fn Rosters.contains(self, id: RosterId, replica: ReplicaId) -> Bool {
  opaque
  match self {
    :chain(chain) => chain.contains(id, replica)
    :whole(whole) => whole.contains(id, replica)
  }
}

// Whether the roster with an id has just the same devices as this one.
pub spec fn Rosters.has_at(self, id: RosterId, roster: Roster) -> Bool {
  @has(id) and every replica: ReplicaId { @contains(id, replica) == roster.contains(replica) }
}

spec fn has_union(unions: Map<Pair, RosterId>, pair: Pair, ours: Rosters, theirs: Rosters) -> Bool {
  unions.get(pair) is some(id) and ours.has(id) and every replica: ReplicaId {
    ours.contains(id, replica)
      == (ours.contains(pair.0, replica) or theirs.contains(pair.1, replica))
  }
}

pub spec fn Rosters.is_written_as(self, ids: [RosterId], differences: [Difference]) -> Bool {
  ids.size == differences.size and every at in 0..ids.size {
    every replica: ReplicaId {
      @contains(ids[at], replica) == gives(differences, at, replica)
    }
  }
}

// Whether every earlier id still means what it did.
pub spec fn Rosters.extends(self, earlier: Rosters) -> Bool {
  every id: RosterId { not earlier.has(id) or @agrees_at(id, earlier) }
}

pub spec fn Rosters.agrees_at(self, id: RosterId, other: Rosters) -> Bool {
  @has(id) and every replica: ReplicaId { @contains(id, replica) == other.contains(id, replica) }
}
