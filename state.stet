// All that one replica has heard, about every key.

part state_format, state_news

import big { Integer }
import ./ids { DeviceId, ReplicaId }
import ./roster { Roster, position_of }
import ./rosters { Pair, RosterId, Rosters, nobody }
import ./stamps { PeerNumber, Stamp, Version, Wanted, no_peer }
import ./tallies { Tallies, Totals, totals_of }

// A reset subtracts nothing. It copies `counted` to `cleared`, and the value is their difference.
// So two resets that saw the same change clear it once, and a change that neither saw survives.
data Counter {
  counted: Tallies = Tallies.new(),
  cleared: Tallies = Tallies.new(),
  // The id in the state's `rosters` of the devices whose tallies `cleared` has under a permanent
  // replica's name. Any other device's entry has to stay in `cleared` even after it leaves, or
  // what was cleared would come back. Only another reset can drop it.
  roster: RosterId = nobody,
}

// A device joins `departed` in the same step as its tallies move to a permanent replica, and states
// only travel whole. So whoever drops a device's entries also has the tallies that replace them.
pub type State {
  counters: Map<Text, Counter> = Map(),
  departed: Roster = Roster.new(),
  // A roster that no key has any more stays until the next merge.
  rosters: Rosters = Rosters.new(),
  // The id of `departed` in `rosters`, which a reset gives to its key.
  latest: RosterId = nobody,
  // When `departed` last grew.
  pub readonly departed_stamp: Stamp = Stamp {},
  pub readonly next_version: Version = 1,
}
  claim @rosters.has_at(@latest, @departed)
  // A state that's read from bytes is refused unless this holds.
  claim every _, counter in @counters {
    @rosters.has(counter.roster) and counter.is_consistent(@rosters, @departed)
  }

pub fn State.new() -> State {
  claim every key: Text { result.net(key) == 0 }
  claim every other: State { other.has_heard(result) }
  claim result.is_blank() and result.next_version == 1 and result.departed_stamp == Stamp {}

  State {}
}

pub fn State.value(self, key: Str) -> Integer {
  claim result.value() == @net(key)

  counter = @counters.get(key) else return Integer.from_int(0)
  counter.counted.total().sub(counter.cleared.total())
}

// The keys are sorted, since replicas hear of them in different orders.
pub fn State.nonzero_keys(self) -> List<Text> {
  claim @has_nonzero_keys(result)

  var keys = List<Text>()
  for key, _ in @counters {
    invariant every each: Text { keys.has(each) == (@net(each) != 0 and not _rest.has(each)) }
    invariant keys.all_distinct(each => each)

    if not @value(key).is_zero() { keys.push(key) }
  }

  spec found = keys
  keys.sort()
  proof permutation_distinct(keys, found, each => each)
  keys
}

pub fn State.has_departed(self, replica: ReplicaId) -> Bool { @departed.has(replica) }

pub fn State.is_empty(self) -> Bool {
  claim result == @is_blank()

  @counters.is_empty() and @departed.is_empty()
}

fn State.new_stamp(edit self, source: PeerNumber = no_peer) -> Stamp {
  @next_version += 1
  Stamp { version: @next_version - 1, source }
}

pub fn State.add(edit self, author: ReplicaId, key: Str, amount: Int) {
  proved require not @has_left(author)
  claim @is_after_add(old self, author, key, amount)
  claim @is_after_change(old self)

  if amount == 0 { return }
  stamp = @new_stamp()
  @counters.get_or_insert(key, Counter {}).counted.add(author, amount, stamp)
}

pub fn State.reset(edit self, key: Str) {
  claim @is_after_reset(old self, key)
  claim @is_after_change(old self)

  stamp = @new_stamp()
  if edit @counters.get(key) is some(counter) { counter.reset(@latest, stamp) }
}

fn Counter.reset(edit self, latest: RosterId, stamp: Stamp) {
  claim @is_reset_of(old self, latest) and @follows(old self, stamp, self)

  @cleared.set_to(@counted, stamp)
  @roster = latest
}

// `source` is the peer that has saved all of the other state, if that's known. Returns whether the
// other knew of any departure that this one didn't.
pub fn State.merge(edit self, other: State, source: PeerNumber = no_peer) -> ignorable Bool {
  claim @is_merge_of(old self, other)
  claim @follows(old self, source, other) and @next_version > old @next_version
  claim result or every replica: ReplicaId { @has_left(replica) == (old self).has_left(replica) }

  stamp = @new_stamp(source)
  has_departures = @departed.merge(other.departed)
  proof rosters.has_nobody(@rosters)
  proof rosters.has_nobody(other.rosters)
  var pairs = pairs_of(@counters, other.counters)
  if has_departures { pairs.add((@latest, other.latest)) }
  unions = @rosters.merge(other.rosters, pairs)
  if has_departures {
    @latest = unions[(@latest, other.latest)]
    @departed_stamp = if other.departed.has_all(@departed) { stamp } else { stamp.without_source() }
  }

  merge_each(edit @counters, other.counters, unions, @rosters, stamp)
  drop_departed(edit @counters, @departed)
  prove every key: Text {
    if @counters.get(key) is some(counter) {
      spec (ours, theirs) = pair_at(key, old @counters, other.counters)
      @rosters.has(counter.roster) and every replica: ReplicaId {
        @rosters.contains(counter.roster, replica)
          == ((old @rosters).contains(ours, replica) or other.rosters.contains(theirs, replica))
      }
    }
  } by {
    prove (old @rosters).has(pair_at(key, old @counters, other.counters).0)
    cases other.counters.has(key)
  }

  // The keys that weren't visited are still consistent too.
  prove every key: Text {
    if @counters.get(key) is some(counter) { counter.is_consistent(@rosters, @departed) }
  } by {
    cases other.counters.has(key)
  }

  prove @is_merge_of(old self, other)
  @drop_unused_rosters()
  has_departures
}

fn State.drop_unused_rosters(edit self) {
  claim identical(@counters, old @counters) and identical(@departed, old @departed)
  claim @departed_stamp == old @departed_stamp and @next_version == old @next_version
  claim every key: Text {
    every replica: ReplicaId { @cleared(key, replica) == (old self).cleared(key, replica) }
  }

  var used = rosters_of(@counters)
  used.add(@latest)
  @rosters.keep_only(used)
  prove every _, counter in @counters {
    used.has(counter.roster) and @rosters.agrees_at(counter.roster, old @rosters)
  }
}

// Returns our roster and theirs for each of their keys.
fn pairs_of(ours: Map<Text, Counter>, theirs: Map<Text, Counter>) -> Set<Pair> {
  claim every key, _ in theirs { result.has(pair_at(key, ours, theirs)) }
  claim every pair in result {
    any key, _ in theirs { pair == pair_at(key, ours, theirs) }
  }

  var pairs = Set<Pair>()
  for at in 0..theirs.size {
    invariant every done in 0..at { pairs.has(pair_at(theirs.key_at(done), ours, theirs)) }

    place = position_of(theirs.key_at(at), ours, guess: at)
    roster = if place is some(found) { ours.value_at(found).roster } else { nobody }
    pairs.add((roster, theirs.value_at(at).roster))
  }

  pairs
}

// This only visits the keys that `theirs` has, which may be far fewer than ours.
fn merge_each(
  edit ours: Map<Text, Counter>,
  theirs: Map<Text, Counter>,
  unions: Map<Pair, RosterId>,
  rosters: Rosters,
  stamp: Stamp,
) {
  claim every key: Text {
    if theirs.get(key) is some(news) {
      ours.get(key) is some(now)
        and now.is_merge_of((old ours).get(key) else Counter {}, news, unions, rosters)
        and now.follows((old ours).get(key) else Counter {}, stamp, news)
    } else {
      identical(ours.get(key), (old ours).get(key))
    }
  }

  for key, counter in theirs {
    invariant every each: Text {
      if theirs.get(each) is some(news) and not _rest.has(each) {
        ours.get(each) is some(now)
          and now.is_merge_of((old ours).get(each) else Counter {}, news, unions, rosters)
          and now.follows((old ours).get(each) else Counter {}, stamp, news)
      } else {
        identical(ours.get(each), (old ours).get(each))
      }
    }

    ours.get_or_insert(key, Counter {}).merge(counter, unions, rosters, stamp)
  }
}

fn Counter.merge(
  edit self,
  other: Counter,
  unions: Map<Pair, RosterId>,
  rosters: Rosters,
  stamp: Stamp,
) {
  claim @is_merge_of(old self, other, unions, rosters) and @follows(old self, stamp, other)

  @counted.merge(other.counted, stamp)
  @roster = unions[(@roster, other.roster)]
  @cleared.merge(other.cleared, stamp)
  @cleared.drop_roster(rosters, @roster)
}

fn drop_departed(edit counters: Map<Text, Counter>, departed: Roster) {
  claim every key: Text {
    counters.has(key) == (old counters).has(key)
      and if counters.get(key) is some(now) and (old counters).get(key) is some(was) {
        identical(now.cleared, was.cleared)
          and now.roster == was.roster
          and every replica: ReplicaId {
            if departed.contains(replica) {
              not now.counted.lists(replica)
            } else {
              now.counted.of(replica) == was.counted.of(replica)
                and now.counted.stamp_of(replica) == was.counted.stamp_of(replica)
            }
          }
      }
  }

  for _, edit counter in counters { counter.counted.drop_departed(departed) }
}

fn rosters_of(counters: Map<Text, Counter>) -> Set<RosterId> {
  claim every id: RosterId {
    result.has(id) == any key: Text { counters.get(key) is some(counter) and counter.roster == id }
  }

  var used = Set<RosterId>()
  for _, counter in counters { used.add(counter.roster) }
  used
}

// Moves a device's final tallies to a permanent replica. Only that replica may do this, and no
// other may do it for the same device. Doing it again changes nothing.
pub fn State.retire(edit self, device: DeviceId, heir: Str) {
  claim @is_after_handoff(old self, device, heir)
  claim @is_after_change(old self)
  claim every key: Text {
    @all_counted(key).gross() == (old self).all_counted(key).gross()
  }

  stamp = @new_stamp()
  for _, edit counter in @counters {
    counter.counted.transfer(:device(device), :permanent(heir), stamp)
  }

  if not @departed.has(:device(device)) { @departed_stamp = stamp }
  @departed.add(device)
  @latest = @rosters.add_departure(@latest, device)
}

// Drops departed devices' entries from the keys that are wholly cleared, by resetting those again.
// Such a reset has seen no change that an earlier one hadn't, so it clears nothing more anywhere.
pub fn State.forget_cleared(edit self) {
  claim @is_after_forgetting(old self)
  claim @is_after_change(old self)
  claim @keeps_no_spare_roster()
  claim every key: Text {
    every replica: ReplicaId {
      if @is_wholly_cleared(key) and @has_left(replica) { not @has_entry(key, replica) }
    }
  }

  stamp = @new_stamp()
  drop_cleared(edit @counters, @departed, @latest, stamp)
  @share_latest_roster()
}

// A catch-up leaves out the keys to which a handoff only gave the latest roster, so its taker does
// the same for itself. That changes no entry.
pub fn State.share_latest_roster(edit self) {
  claim @is_after_sharing(old self) and @is_after_change(old self)
  claim if every _, counter in old @counters {
    counter.has_nothing_left(@departed) or counter.counted.gross() != counter.cleared.gross()
  } {
    @keeps_no_spare_roster()
  }

  share_roster(edit @counters, @departed, @latest)
  prove every _, counter in old @counters {
    if counter.has_nothing_left(@departed) {
      every replica: ReplicaId { counter.cleared.of(replica) == counter.counted.of(replica) }
    }
  } by {
    tallies.gross_grows(counter.counted, counter.cleared)
  }
}

fn drop_cleared(
  edit counters: Map<Text, Counter>,
  departed: Roster,
  latest: RosterId,
  stamp: Stamp,
) {
  claim every key: Text {
    counters.has(key) == (old counters).has(key)
      and if (old counters).get(key) is some(was) and counters.get(key) is some(now) {
        if was.counted.gross() == was.cleared.gross() and was.cleared.lists_any(departed) {
          now.is_reset_of(was, latest) and now.follows(was, stamp, now)
        } else {
          identical(now, was)
        }
      }
  }

  for _, edit counter in counters {
    invariant every key: Text {
      if counters.get(key) is some(now) and (old counters).get(key) is some(was) {
        if not _rest.has(key)
            and was.counted.gross() == was.cleared.gross()
            and was.cleared.lists_any(departed) {
          now.is_reset_of(was, latest) and now.follows(was, stamp, now)
        } else {
          identical(now, was)
        }
      }
    }

    if counter.cleared.lists_any(departed) and counter.is_wholly_cleared() {
      counter.reset(latest, stamp)
    }
  }
}

// Resets the other wholly cleared keys too, or each would be left with a roster of its own, from
// when it was last reset. But a key gains nothing by leaving a roster that one in use still has.
fn share_roster(edit counters: Map<Text, Counter>, departed: Roster, latest: RosterId) {
  claim every key: Text {
    counters.has(key) == (old counters).has(key)
      and if counters.get(key) is some(now) and (old counters).get(key) is some(was) {
        if is_held(was.roster, old counters, departed) {
          identical(now, was)
        } else {
          identical(now, Counter { ..was, roster: latest })
        }
      }
  }

  kept = rosters_to_keep(counters, departed, latest)
  for _, edit counter in counters {
    invariant every key: Text {
      if counters.get(key) is some(now) and (old counters).get(key) is some(was) {
        if _rest.has(key) or kept.has(was.roster) {
          identical(now, was)
        } else {
          identical(now, Counter { ..was, roster: latest })
        }
      }
    }

    // What's cleared is already what's counted.
    if not kept.has(counter.roster) { counter.roster = latest }
  }
}

// Returns the latest roster, and those of the keys that a reset would change any entry of.
fn rosters_to_keep(
  counters: Map<Text, Counter>,
  departed: Roster,
  latest: RosterId,
) -> Set<RosterId> {
  claim every roster: RosterId {
    result.has(roster) == (roster == latest or is_held(roster, counters, departed))
  }

  var kept: Set<RosterId> = Set.of([latest])
  for _, counter in counters {
    invariant kept.has(latest)
      and every roster in kept { roster == latest or is_held(roster, counters, departed) }
    invariant every key: Text {
      if counters.get(key) is some(seen) and not _rest.has(key) {
        kept.has(seen.roster) or seen.has_nothing_left(departed)
      }
    }

    if not kept.has(counter.roster) and not counter.is_settled(departed) {
      kept.add(counter.roster)
    }
  }

  kept
}

// Whether there's nothing left to clear, and nothing to drop.
fn Counter.is_settled(self, departed: Roster) -> Bool {
  claim result == @has_nothing_left(departed)

  @is_wholly_cleared() and not @cleared.lists_any(departed)
}

// A handoff moves a tally to another name in `counted` alone, so the two can't be compared entry by
// entry. But only what's counted is ever cleared, so equal sums leave no room for another change.
fn Counter.is_wholly_cleared(self) -> Bool { @counted.has_same_gross(@cleared) }

pub spec fn State.has_left(self, replica: ReplicaId) -> Bool { @departed.contains(replica) }

// No departed device has an entry that it needn't have, and nothing is cleared that isn't counted.
spec fn Counter.is_consistent(self, rosters: Rosters, departed: Roster) -> Bool {
  every replica: ReplicaId {
    (if rosters.contains(@roster, replica) {
      departed.contains(replica) and not @cleared.lists(replica)
    })
      and if departed.contains(replica) {
        not @counted.lists(replica)
      } else {
        @counted.of(replica).covers(@cleared.of(replica))
      }
  }
}

spec fn Counter.is_merge_of(
  self,
  a: Counter,
  b: Counter,
  unions: Map<Pair, RosterId>,
  rosters: Rosters,
) -> Bool {
  unions.get((a.roster, b.roster)) == @roster and every replica: ReplicaId {
    @counted.of(replica) == a.counted.of(replica).newer(b.counted.of(replica))
      and if rosters.contains(@roster, replica) {
        not @cleared.lists(replica)
      } else {
        @cleared.of(replica) == a.cleared.of(replica).newer(b.cleared.of(replica))
      }
  }
}

spec fn pair_at(key: Str, ours: Map<Text, Counter>, theirs: Map<Text, Counter>) -> Pair {
  ((ours.get(key) else Counter {}).roster, (theirs.get(key) else Counter {}).roster)
}

spec fn Counter.is_reset_of(self, was: Counter, latest: RosterId) -> Bool {
  identical(@counted, was.counted) and @cleared.is_copy_of(was.counted) and @roster == latest
}

spec fn Counter.has_nothing_left(self, departed: Roster) -> Bool {
  @counted.gross() == @cleared.gross()
    and every replica: ReplicaId { not (@cleared.lists(replica) and departed.contains(replica)) }
}

spec fn is_held(roster: RosterId, counters: Map<Text, Counter>, departed: Roster) -> Bool {
  any key: Text {
    counters.get(key) is some(counter)
      and counter.roster == roster
      and not counter.has_nothing_left(departed)
  }
}

// What a state knows of one replica's part in one counter. Once a device has left, there's nothing
// more to know of it.
pub spec data Entry { has_left: Bool, totals: Totals }

pub spec fn Entry.covers(self, other: Entry) -> Bool {
  @has_left or (not other.has_left and @totals.covers(other.totals))
}

pub spec fn Entry.newer(self, other: Entry) -> Entry {
  has_left = @has_left or other.has_left
  Entry { has_left, totals: if has_left { totals_of(0) } else { @totals.newer(other.totals) } }
}

pub spec fn State.counted(self, key: Str, replica: ReplicaId) -> Entry {
  totals = if @counters.get(key) is some(counter) {
    counter.counted.of(replica)
  } else {
    totals_of(0)
  }

  Entry { has_left: @has_left(replica), totals }
}

pub spec fn State.cleared(self, key: Str, replica: ReplicaId) -> Entry {
  counter = @counters.get(key) else return Entry { has_left: false, totals: totals_of(0) }
  Entry {
    has_left: @rosters.contains(counter.roster, replica),
    totals: counter.cleared.of(replica),
  }
}

pub spec fn State.has_key(self, key: Str) -> Bool { @counters.has(key) }

pub spec fn State.all_counted(self, key: Str) -> Tallies {
  (@counters.get(key) else Counter {}).counted
}

pub spec fn State.all_cleared(self, key: Str) -> Tallies {
  (@counters.get(key) else Counter {}).cleared
}

// A counter's value.
pub spec fn State.net(self, key: Str) -> Int {
  if @counters.get(key) is some(counter) {
    counter.counted.net() - counter.cleared.net()
  } else {
    0
  }
}

// Whether these are just the keys whose values aren't 0, in order and once each.
pub spec fn State.has_nonzero_keys(self, keys: [Text]) -> Bool {
  (every key: Text { keys.has(key) == (@net(key) != 0) })
    and every at in 1..keys.size { keys[at - 1] < keys[at] }
}

// Whether every change to a key that this state has heard of has been cleared.
pub spec fn State.is_wholly_cleared(self, key: Str) -> Bool {
  @all_counted(key).gross() == @all_cleared(key).gross()
}

// Whether the wholly cleared keys keep no roster but the latest, and those of keys that are in use.
pub spec fn State.keeps_no_spare_roster(self) -> Bool {
  every _, counter in @counters {
    counter.roster == @latest or is_needed(counter.roster, @counters)
  }
}

// Whether the wholly cleared keys have no entry for a device either.
pub spec fn State.keeps_nothing_spare(self, device: DeviceId) -> Bool {
  @keeps_no_spare_roster() and every key: Text {
    not (@is_wholly_cleared(key) and @has_entry(key, :device(device)))
  }
}

spec fn is_needed(roster: RosterId, counters: Map<Text, Counter>) -> Bool {
  any key: Text {
    counters.get(key) is some(counter)
      and counter.roster == roster
      and counter.counted.gross() != counter.cleared.gross()
  }
}

// Whether a replica takes any room under a key.
pub spec fn State.has_entry(self, key: Str, replica: ReplicaId) -> Bool {
  @counters.get(key) is some(counter)
    and (counter.counted.lists(replica) or counter.cleared.lists(replica))
}

// Whether this state knows of no change, reset or handoff.
pub spec fn State.is_blank(self) -> Bool {
  @counters.is_empty() and every replica: ReplicaId { not @has_left(replica) }
}

// Whether this state knows of every change, reset and handoff that the other does.
pub spec fn State.has_heard(self, other: State) -> Bool {
  every key: Text {
    every replica: ReplicaId {
      @counted(key, replica).covers(other.counted(key, replica))
        and @cleared(key, replica).covers(other.cleared(key, replica))
    }
  }
}

pub spec fn State.is_after_add(
  self,
  before: State,
  author: ReplicaId,
  key: Str,
  amount: Int,
) -> Bool {
  every each: Text {
    added = if each == key { amount } else { 0 }
    @net(each) == before.net(each) + added and every replica: ReplicaId {
      was = before.counted(each, replica)
      totals = was.totals.plus(totals_of(if replica == author { added } else { 0 }))
      @counted(each, replica) == Entry { ..was, totals }
        and @cleared(each, replica) == before.cleared(each, replica)
    }
  }
}

pub spec fn State.is_after_reset(self, before: State, key: Str) -> Bool {
  every each: Text {
    @net(each) == (if each == key { 0 } else { before.net(each) }) and every replica: ReplicaId {
      seen = before.counted(each, replica)
      is_cleared = each == key and before.counters.has(key)
      @counted(each, replica) == seen
        and @cleared(each, replica) == if is_cleared { seen } else { before.cleared(each, replica) }
    }
  }
}

pub spec fn State.is_merge_of(self, a: State, b: State) -> Bool {
  every key: Text {
    every replica: ReplicaId {
      @counted(key, replica) == a.counted(key, replica).newer(b.counted(key, replica))
        and @cleared(key, replica) == a.cleared(key, replica).newer(b.cleared(key, replica))
    }
  }
}

pub spec fn State.is_after_handoff(self, before: State, device: DeviceId, heir: Str) -> Bool {
  every key: Text {
    given = before.counted(key, :device(device)).totals
    @net(key) == before.net(key) and every replica: ReplicaId {
      was = before.counted(key, replica)
      expected = if replica == :device(device) {
        Entry { has_left: true, totals: totals_of(0) }
      } else if replica == :permanent(heir) {
        Entry { ..was, totals: was.totals.plus(given) }
      } else {
        was
      }

      @counted(key, replica) == expected and @cleared(key, replica) == before.cleared(key, replica)
    }
  }
}

// A key that's wholly cleared may have been reset again, and nothing else has changed.
pub spec fn State.is_after_tidying(self, before: State) -> Bool {
  every key: Text {
    is_kept = every replica: ReplicaId { @cleared(key, replica) == before.cleared(key, replica) }
    @net(key) == before.net(key)
      and (is_kept or (@is_reset_at(key, before) and before.is_wholly_cleared(key)))
      and every replica: ReplicaId { @counted(key, replica) == before.counted(key, replica) }
  }
}

spec fn State.is_reset_at(self, key: Str, before: State) -> Bool {
  every replica: ReplicaId { @cleared(key, replica) == before.counted(key, replica) }
}

// Each such key has been reset, if it had an entry to drop.
pub spec fn State.is_after_forgetting(self, before: State) -> Bool {
  @is_after_tidying(before) and every key: Text {
    every replica: ReplicaId {
      if before.is_wholly_cleared(key)
          and before.has_left(replica)
          and before.has_entry(key, replica) {
        @is_reset_at(key, before)
      }
    }
  }
}

// No key has been reset that had an entry to drop.
pub spec fn State.is_after_sharing(self, before: State) -> Bool {
  @is_after_tidying(before) and every key: Text {
    identical(@all_counted(key), before.all_counted(key))
      and identical(@all_cleared(key), before.all_cleared(key))
  }
}

// Whether both have the same keys, entries and departed ids, whatever their stamps.
pub spec fn State.is_copy_of(self, other: State) -> Bool {
  identical(@departed, other.departed)
    and identical(@rosters, other.rosters)
    and @latest == other.latest
    and are_copies(@counters, other.counters)
}

spec fn are_copies(ours: Map<Text, Counter>, theirs: Map<Text, Counter>) -> Bool {
  every key: Text {
    ours.has(key) == theirs.has(key)
      and if ours.get(key) is some(a) and theirs.get(key) is some(b) {
        a.counted.is_copy_of(b.counted) and a.cleared.is_copy_of(b.cleared) and a.roster == b.roster
      }
  }
}

// The device has left, and every value is as it would be if its offer were only an update.
pub spec fn State.is_after_accepting(
  self,
  before: State,
  offer: State,
  device: DeviceId,
  heir: Str,
) -> Bool {
  any heard: State {
    any retired: State {
      heard.is_merge_of(before, offer)
        and retired.is_after_handoff(heard, device, heir)
        and @is_after_forgetting(retired)
    }
  }
}

// If two states have cleared the same, and only two replicas' tallies differ, then a counter's
// values differ by as much as those do.
pub proof fn values_differ_at(a: State, b: State, key: Text, one: ReplicaId, two: ReplicaId) {
  require every replica: ReplicaId {
    a.cleared(key, replica) == b.cleared(key, replica)
      and (replica == one or replica == two or a.counted(key, replica) == b.counted(key, replica))
  }

  claim a.net(key) - b.net(key)
    == a.counted(key, one).totals.net()
      - b.counted(key, one).totals.net()
      + if one == two {
        0
      } else {
        a.counted(key, two).totals.net() - b.counted(key, two).totals.net()
      }

  ours = a.counters.get(key) else Counter {}
  theirs = b.counters.get(key) else Counter {}
  tallies.same_nets(ours.cleared, theirs.cleared)
  tallies.nets_differ_at(ours.counted, theirs.counted, one, two)
}

pub proof fn same_knowledge_same_values(a: State, b: State, key: Text) {
  require a.has_heard(b) and b.has_heard(a)
  claim a.net(key) == b.net(key)

  values_differ_at(a, b, key, :permanent(""), :permanent(""))
}
