// How a State is written. Keys that were reset together have the same roster, which may be far
// larger than their tallies, so each roster is written once.

part of state

import bytes { Bytes }

// `roster` is a position in the state's `rosters`.
data WrittenCounter { counted: Tallies, cleared: Tallies, roster: Size }
data WrittenState { counters: Map<Text, WrittenCounter>, departed: Roster, rosters: List<Roster> }

pub State is StandIn {
  fn stand_in(self) -> WrittenState {
    var written = WrittenState { counters: Map(), departed: @departed, rosters: [] }

    // A Roster can't be a key, but its bytes can.
    var positions = Map<List<u8>, Size>()
    for key, counter in @counters {
      roster =
        copy positions.get_or_insert(bytes.encode(counter.departed_at_reset), written.rosters.size)
      if roster == written.rosters.size { written.rosters.push(counter.departed_at_reset) }
      written.counters[key] = WrittenCounter {
        counted: counter.counted,
        cleared: counter.cleared,
        roster,
      }
    }

    written
  }

  rejection = "must not contradict itself"

  fn from_stand_in(take written: WrittenState) -> State? {
    WrittenState { counters: entries, departed, rosters } = take written
    var counters = Map<Text, Counter>()
    for (key, entry) in take entries.into_list() {
      WrittenCounter { counted, cleared, roster } = take entry
      counter = Counter { counted, cleared, departed_at_reset: try rosters.get(roster) }
      if not counter.is_consistent(departed) { return none }
      counters[key] = counter
    }

    State { counters, departed }
  }
}

pub State is Bytes
