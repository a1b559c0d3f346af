// How a State is written. Keys that were reset together have the same roster, which may be far
// larger than their tallies, so each roster is written once.

part of state

import bytes { Bytes }

// `roster` is a position in the state's `rosters`.
data WrittenCounter { counted: Tallies, cleared: Tallies, roster: Size }
data WrittenState { counters: Map<Text, WrittenCounter>, departed: Roster, rosters: List<Roster> }

spec fn WrittenState.is_copy_of(self, state: State) -> Bool {
  identical(@departed, state.departed) and every key: Text {
    @counters.has(key) == state.counters.has(key)
      and if @counters.get(key) is some(entry) {
        entry.is_copy_of(@rosters, state.counters[key], state.rosters)
      }
  }
}

spec fn WrittenCounter.is_copy_of(
  self,
  written: [Roster],
  counter: Counter,
  kept: Rosters,
) -> Bool {
  identical(@counted, counter.counted)
    and identical(@cleared, counter.cleared)
    and @roster < written.size
    and kept.has_at(counter.roster, written[@roster])
}

spec fn WrittenState.is_consistent(self) -> Bool {
  (every roster in @rosters { @departed.has_all(roster) }) and every _, entry in @counters {
    @rosters.get(entry.roster) is some(roster)
      and Counter { counted: entry.counted, cleared: entry.cleared }.is_consistent(
        roster, @departed,
      )
  }
}

pub State is StandIn {
  fn stand_in(self) -> WrittenState {
    claim result.is_copy_of(self)

    var written = WrittenState { counters: Map(), departed: @departed, rosters: [] }

    // A roster that no key has is left out, so the others' positions change.
    var positions = Map<RosterId, Size>()
    for key, counter in @counters {
      invariant every kept, at in positions {
        at < written.rosters.size and @rosters.has_at(kept, written.rosters[at])
      }

      invariant every each: Text {
        written.counters.has(each) == (@counters.has(each) and not _rest.has(each))
          and if written.counters.get(each) is some(entry) {
            entry.is_copy_of(written.rosters, @counters[each], @rosters)
          }
      }

      roster = copy positions.get_or_insert(counter.roster, written.rosters.size)
      if roster == written.rosters.size { written.rosters.push(@rosters.at(counter.roster)) }
      written.counters[key] = WrittenCounter {
        counted: counter.counted,
        cleared: counter.cleared,
        roster,
      }
    }

    written
  }

  rejection = "must not contradict itself"

  fn from_stand_in(take written: WrittenState) -> State? {
    claim if result is some(state) { (old written).is_copy_of(state) }
    claim (result is not none) == (old written).is_consistent()

    WrittenState { counters: entries, departed, rosters: listed } = take written
    if not listed.all(roster => departed.has_all(roster)) { return none }

    var rosters = Rosters.new()
    roster_ids = rosters.add_all(listed)
    latest = rosters.add(departed)

    var counters = Map<Text, Counter>()
    for (key, entry) in take entries.into_list() {
      WrittenCounter { counted, cleared, roster } = take entry
      if counted.lists_any(departed)
          or cleared.lists_any(try listed.get(roster))
          or not counted.covers(cleared, departed) {
        return none
      }

      counters[key] = Counter { counted, cleared, roster: roster_ids[roster] }
    }

    State { counters, departed, rosters, latest }
  }
}

pub State is Bytes
