// All that one replica has heard, about every key. This file has the counting, and each part has
// one other job.

part state_counter, state_merge, state_handoff, state_forgetting
part state_news, state_format, state_specs

import big { Integer }
import ./departed/roster { Pair, Roster, RosterId, nobody }
import ./departed/rosters { Rosters }
import ./ids { DeviceId, ReplicaId }
import ./maps { position_of }
import ./stamps { PeerNumber, Stamp, Version, Wanted, no_peer }
import ./tallies { Tallies, Totals, totals_of }

// A device joins `departed` in the same step as its tallies move to a permanent replica. A state
// travels whole, or as news that's only taken by a replica that has all that it leaves out. So
// whoever drops a device's entries also has the tallies that replace them.
pub type State {
  counters: Map<Text, Counter> = Map(),
  departed: Roster = Roster.new(),
  // A roster that no key has any more stays until the next merge.
  rosters: Rosters = Rosters.new(),
  // The id of `departed` in `rosters`, which a reset gives to its key.
  latest: RosterId = nobody,
  // When `departed` last grew.
  pub readonly departed_stamp: Stamp = Stamp {},
  pub readonly next_version: Version = 1,
}
  claim @rosters.has_at(@latest, @departed)
  // A state that's read from bytes is refused unless this holds.
  claim every _, counter in @counters {
    @rosters.has(counter.roster) and counter.is_consistent(@rosters, @departed)
  }

pub fn State.new() -> State {
  claim every key: Text { result.net(key) == 0 }
  claim every other: State { other.has_heard(result) }
  claim result.is_blank() and result.next_version == 1 and result.departed_stamp == Stamp {}

  State {}
}

pub fn State.value(self, key: Str) -> Integer {
  claim result.value() == @net(key)

  counter = @counters.get(key) else return Integer.from_int(0)
  counter.counted.total().sub(counter.cleared.total())
}

// The keys are sorted, since replicas hear of them in different orders.
pub fn State.nonzero_keys(self) -> List<Text> {
  claim @has_nonzero_keys(result)

  var keys = List<Text>()
  for key, _ in @counters {
    invariant every each: Text { keys.has(each) == (@net(each) != 0 and not _rest.has(each)) }
    invariant keys.all_distinct(each => each)

    if not @value(key).is_zero() { keys.push(key) }
  }

  spec found = keys
  keys.sort()
  proof permutation_distinct(keys, found, each => each)
  keys
}

pub fn State.has_departed(self, replica: ReplicaId) -> Bool { @departed.has(replica) }

pub fn State.is_empty(self) -> Bool {
  claim result == @is_blank()

  @counters.is_empty() and @departed.is_empty()
}

fn State.new_stamp(edit self, source: PeerNumber = no_peer) -> Stamp {
  @next_version += 1
  Stamp { version: @next_version - 1, source }
}

pub fn State.add(edit self, author: ReplicaId, key: Str, amount: Int) {
  proved require not @has_left(author)
  claim @is_after_add(old self, author, key, amount)
  claim @is_after_change(old self)

  if amount == 0 { return }
  stamp = @new_stamp()
  @counters.get_or_insert(key, Counter {}).counted.add(author, amount, stamp)
}

pub fn State.reset(edit self, key: Str) {
  claim @is_after_reset(old self, key)
  claim @is_after_change(old self)

  stamp = @new_stamp()
  if edit @counters.get(key) is some(counter) { counter.reset(@latest, stamp) }
}

// The claims are written in terms of these definitions, which are never compiled.

pub spec fn State.is_after_add(
  self,
  before: State,
  author: ReplicaId,
  key: Str,
  amount: Int,
) -> Bool {
  every each: Text {
    added = if each == key { amount } else { 0 }
    @net(each) == before.net(each) + added and every replica: ReplicaId {
      was = before.counted(each, replica)
      totals = was.totals.plus(totals_of(if replica == author { added } else { 0 }))
      @counted(each, replica) == Entry { ..was, totals }
        and @cleared(each, replica) == before.cleared(each, replica)
    }
  }
}

pub spec fn State.is_after_reset(self, before: State, key: Str) -> Bool {
  every each: Text {
    @net(each) == (if each == key { 0 } else { before.net(each) }) and every replica: ReplicaId {
      seen = before.counted(each, replica)
      is_cleared = each == key and before.counters.has(key)
      @counted(each, replica) == seen
        and @cleared(each, replica) == if is_cleared { seen } else { before.cleared(each, replica) }
    }
  }
}

// Whether these are just the keys whose values aren't 0, in order and once each.
pub spec fn State.has_nonzero_keys(self, keys: [Text]) -> Bool {
  (every key: Text { keys.has(key) == (@net(key) != 0) })
    and every at in 1..keys.size { keys[at - 1] < keys[at] }
}
