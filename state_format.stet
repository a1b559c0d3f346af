// How a State is written. A key's roster may be far larger than its tallies, so each roster is
// written once, and as its difference from another.

part of state

import bytes { Bytes }
import ./departed/chain { Chain }
import ./departed/differences { Difference, are_valid, are_within, gives, refer_back, rosters_from }
import ./departed/whole_rosters { WholeRosters }

// `roster` is a position in the state's `rosters`, followed by its `differences`.
data WrittenCounter { counted: Tallies, cleared: Tallies, roster: Size }

// Earlier builds wrote each roster whole, in `rosters`. This one leaves that empty, and they
// refuse a record with a field that they don't know. So none takes a difference for a whole roster.
data WrittenState {
  counters: Map<Text, WrittenCounter>,
  departed: Roster,
  rosters: List<Roster>,
  differences: List<Difference> = [],
}

spec fn WrittenState.listed(self) -> [Difference] {
  @rosters.map(roster => Difference.whole(roster)) + @differences
}

spec fn WrittenState.is_copy_of(self, state: State) -> Bool {
  identical(@departed, state.departed) and every key: Text {
    @counters.has(key) == state.counters.has(key)
      and if @counters.get(key) is some(entry) {
        entry.is_copy_of(@listed(), state.counters[key], state.rosters)
      }
  }
}

spec fn WrittenCounter.is_copy_of(
  self,
  written: [Difference],
  counter: Counter,
  kept: Rosters,
) -> Bool {
  identical(@counted, counter.counted)
    and identical(@cleared, counter.cleared)
    and @roster < written.size
    and every replica: ReplicaId {
      kept.contains(counter.roster, replica) == gives(written, @roster, replica)
    }
}

spec fn WrittenState.is_consistent(self) -> Bool {
  refer_back(@listed()) and are_within(@listed(), @departed) and every _, entry in @counters {
    entry.roster < @listed().size and every replica: ReplicaId {
      is_in_roster = gives(@listed(), entry.roster, replica)
      not (is_in_roster and entry.cleared.lists(replica))
        and if @departed.contains(replica) {
          not entry.counted.lists(replica)
        } else {
          entry.counted.of(replica).covers(entry.cleared.of(replica))
        }
    }
  }
}

fn WrittenCounter.fits(self, roster_count: Size, departed: Roster) -> Bool {
  @roster < roster_count
    and not @counted.lists_any(departed)
    and @counted.covers(@cleared, departed)
}

pub State is StandIn {
  fn stand_in(self) -> WrittenState {
    claim result.is_copy_of(self)
    claim result.is_consistent()

    // A roster that no key has is left out.
    (order, changes) = @rosters.written(rosters_of(@counters))
    var positions = Map<RosterId, Size>()
    for at, id in order {
      invariant every kept, position in positions { position < at and order[position] == kept }
      invariant every earlier in order[..at] { positions.has(earlier) }

      positions[id] = at
    }

    var written = WrittenState {
      counters: Map(),
      departed: @departed,
      rosters: [],
      differences: changes,
    }

    prove identical(written.listed(), written.differences)
    proof differences.within_alike(written.differences, @departed)
    prove are_within(written.differences, @departed)
    for key, counter in @counters {
      invariant every each: Text {
        written.counters.has(each) == (@counters.has(each) and not _rest.has(each))
          and if written.counters.get(each) is some(entry) {
            entry.is_copy_of(written.differences, @counters[each], @rosters)
          }
      }

      written.counters[key] = WrittenCounter {
        counted: counter.counted,
        cleared: counter.cleared,
        roster: positions[counter.roster],
      }
    }

    written
  }

  rejection = "must not contradict itself"

  fn from_stand_in(take written: WrittenState) -> State? {
    claim if result is some(state) { (old written).is_copy_of(state) }
    claim (result is not none) == (old written).is_consistent()

    WrittenState { counters: entries, departed, rosters: whole, differences: others } = take written
    changes = whole.map(roster => Difference.whole(roster)) + others

    // The rosters may take far more room than their bytes did, so all that can be checked without
    // them is checked first.
    if not are_valid(changes, departed) { return none }
    if not entries.all((_, entry) => entry.fits(changes.size, departed)) { return none }

    proof differences.within_alike(changes, departed)
    (rosters, roster_ids) = try read_rosters(changes + [Difference.whole(departed)], entries)
    latest = roster_ids[changes.size]
    counters = counters_from(entries, roster_ids)
    State { counters, departed, rosters, latest }
  }
}

pub State is Bytes

// Returns the rosters and each one's id, or none if a key has a cleared entry for a device that's
// in its roster.
fn read_rosters(
  changes: [Difference],
  entries: Map<Text, WrittenCounter>,
) -> (Rosters, List<RosterId>)? {
  proved require refer_back(changes) and every _, entry in entries { entry.roster < changes.size }
  claim if result is some((rosters, roster_ids)) {
    rosters.is_written_as(roster_ids, changes) and every id in roster_ids { rosters.has(id) }
  }

  claim (result is none) == any _, entry in entries {
    any replica: ReplicaId {
      entry.cleared.lists(replica) and gives(changes, entry.roster, replica)
    }
  }

  if Chain.from_differences(changes) is some((chain, levels)) {
    rosters = Rosters.chain(chain)
    if entries.any((_, entry) => entry.cleared.lists_any_of_roster(rosters, levels[entry.roster])) {
      return none
    }

    return (rosters, levels)
  }

  listed = rosters_from(changes)
  if entries.any((_, entry) => entry.cleared.lists_any(listed[entry.roster])) { return none }

  var whole = WholeRosters.new()
  roster_ids = whole.add_all(listed)
  (:whole(whole), roster_ids)
}

fn counters_from(
  take entries: Map<Text, WrittenCounter>,
  roster_ids: [RosterId],
) -> Map<Text, Counter> {
  claim every key: Text {
    result.has(key) == (old entries).has(key)
      and if result.get(key) is some(counter) and (old entries).get(key) is some(entry) {
        identical(counter.counted, entry.counted)
          and identical(counter.cleared, entry.cleared)
          and roster_ids.get(entry.roster) == counter.roster
      }
  }

  var counters = Map<Text, Counter>()
  for (key, entry) in take entries.into_list() {
    WrittenCounter { counted, cleared, roster } = take entry
    counters[key] = Counter { counted, cleared, roster: roster_ids[roster] }
  }

  counters
}

// A replica saves its stamps beside its state, so that messages have none. `entries` is in the
// order of the keys, with each one's counted entries before its cleared ones.
pub data Stamps { next_version: Version, departed: Stamp, entries: List<Stamp> }

pub fn State.stamps(self) -> Stamps {
  claim @takes(result)

  var entries = List<Stamp>()
  for at in 0..@counters.size {
    invariant entries.size == entries_in(@counters.entry_list()[..at])

    counter = @counters.value_at(at)
    entries.append(counter.counted.stamps())
    entries.append(counter.cleared.stamps())
  }

  Stamps { next_version: @next_version, departed: @departed_stamp, entries }
}

// Returns none unless there's a stamp for each entry. A replica that an earlier build saved has
// none at all.
pub fn State.with_saved_stamps(take self, saved: Stamps?) -> State? {
  claim (result is not none) == (old self).takes(saved)
  claim if result is some(restored) { restored.is_copy_of(old self) }

  if saved is some(stamps) {
    if stamps.entries.size != @entry_count() { return none }
    @restamp(stamps)
  }

  self
}

fn State.restamp(edit self, stamps: Stamps) {
  claim @is_copy_of(old self)

  var rest = stamps.entries[..]
  for _, edit counter in @counters {
    invariant are_copies(@counters, old @counters)

    rest = counter.counted.restamp(rest)
    rest = counter.cleared.restamp(rest)
  }

  @departed_stamp = stamps.departed
  @next_version = stamps.next_version
}

fn State.entry_count(self) -> Int {
  claim result == entries_in(@counters.entry_list())

  @counters.map((_, counter) => counter.counted.size() + counter.cleared.size()).sum()
}

pub spec fn State.takes(self, saved: Stamps?) -> Bool {
  if saved is some(stamps) { stamps.entries.size == entries_in(@counters.entry_list()) }
}

spec fn entries_in(counters: [MapEntry<Text, Counter>]) -> Int {
  counters.sum(entry => entry.value.counted.size() + entry.value.cleared.size())
}
