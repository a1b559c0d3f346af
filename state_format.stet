// How a State is written. Keys that were reset together have the same roster, which may be far
// larger than their tallies, so each roster is written once.

part of state

import bytes { Bytes }

// `roster` is a position in the state's `rosters`.
data WrittenCounter { counted: Tallies, cleared: Tallies, roster: Size }
data WrittenState { counters: Map<Text, WrittenCounter>, departed: Roster, rosters: List<Roster> }

spec fn WrittenState.is_copy_of(self, state: State) -> Bool {
  identical(@departed, state.departed) and every key: Text {
    @counters.has(key) == state.counters.has(key)
      and if @counters.get(key) is some(entry) { entry.is_copy_of(state.counters[key], @rosters) }
  }
}

spec fn WrittenCounter.is_copy_of(self, counter: Counter, rosters: [Roster]) -> Bool {
  identical(@counted, counter.counted)
    and identical(@cleared, counter.cleared)
    and @roster < rosters.size
    and are_written_alike(rosters[@roster], counter.departed_at_reset)
}

spec fn are_written_alike(a: Roster, b: Roster) -> Bool {
  identical(a, b) or any encoded: List<u8> { bytes.spells(encoded, a) and bytes.spells(encoded, b) }
}

spec fn WrittenState.is_consistent(self) -> Bool {
  every _, entry in @counters {
    @rosters.get(entry.roster) is some(roster)
      and Counter {
        counted: entry.counted,
        cleared: entry.cleared,
        departed_at_reset: roster,
      }.is_consistent(@departed)
  }
}

pub State is StandIn {
  fn stand_in(self) -> WrittenState {
    claim result.is_copy_of(self)

    var written = WrittenState { counters: Map(), departed: @departed, rosters: [] }

    // A Roster can't be a key, but its bytes can.
    var positions = Map<List<u8>, Size>()
    for key, counter in @counters {
      invariant every known, at in positions {
        at < written.rosters.size and bytes.spells(known, written.rosters[at])
      }

      invariant every each: Text {
        written.counters.has(each) == (@counters.has(each) and not _rest.has(each))
          and if written.counters.get(each) is some(entry) {
            entry.is_copy_of(@counters[each], written.rosters)
          }
      }

      roster =
        copy positions.get_or_insert(bytes.encode(counter.departed_at_reset), written.rosters.size)
      if roster == written.rosters.size { written.rosters.push(counter.departed_at_reset) }
      written.counters[key] = WrittenCounter {
        counted: counter.counted,
        cleared: counter.cleared,
        roster,
      }
    }

    written
  }

  rejection = "must not contradict itself"

  fn from_stand_in(take written: WrittenState) -> State? {
    claim if result is some(state) { (old written).is_copy_of(state) }
    claim (result is not none) == (old written).is_consistent()

    WrittenState { counters: entries, departed, rosters } = take written
    var counters = Map<Text, Counter>()
    for (key, entry) in take entries.into_list() {
      WrittenCounter { counted, cleared, roster } = take entry
      counter = Counter { counted, cleared, departed_at_reset: try rosters.get(roster) }
      if not counter.is_consistent(departed) { return none }
      counters[key] = counter
    }

    State { counters, departed }
  }
}

pub State is Bytes
