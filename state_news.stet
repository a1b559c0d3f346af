// The part of a state that another replica lacks, which is found by its stamps.

part of state

// What changed at a replica from the version `since`, up to but not including `until`. It's only
// safe to merge at a replica that has all that was left out.
pub type News {
  pub readonly since: Version,
  pub readonly until: Version,
  pub readonly state: State,
}

// A key's roster goes just with its cleared entries. A roster that gains a device which changed
// that key also moves the device's tally to a permanent replica's cleared entry, which is then
// news. Any other device makes no difference to the key.
pub fn State.news(self, wanted: Wanted) -> News {
  var counters = Map<Text, Counter>()
  for key, counter in @counters {
    if counter.news(wanted, @departed) is some(changes) { counters[key] = changes }
  }

  has_resets = counters.any((_, counter) => not counter.cleared.is_empty())
  state = if has_resets or wanted.has(@departed_stamp) {
    State { counters, departed: @departed, rosters: @rosters, latest: @latest }
  } else {
    State { counters }
  }

  News { since: wanted.since, until: @next_version, state }
}

fn Counter.news(self, wanted: Wanted, departed: Roster) -> Counter? {
  var counted = @counted.only(wanted)
  cleared = @cleared.only(wanted)
  if cleared.is_empty() {
    return if counted.is_empty() { none } else { Counter { counted } }
  }

  counted.cover(cleared, departed)
  Counter { counted, cleared, roster: @roster }
}

// Returns this state as it would be if all of it had come in one change.
pub fn State.stamped_all(take self, stamp: Stamp) -> State {
  for _, edit counter in @counters {
    counter.counted.stamp_all(stamp)
    counter.cleared.stamp_all(stamp)
  }

  @departed_stamp = stamp
  @next_version = stamp.version + 1
  self
}

// What's cleared was also counted, so a counted entry that says no more than that is left out.
data WrittenNews { since: Version, until: Version, state: WrittenState }

pub News is StandIn {
  fn stand_in(self) -> WrittenNews {
    var state = @state.stand_in()
    for _, edit entry in state.counters { entry.counted.drop_same(entry.cleared) }
    WrittenNews { since: @since, until: @until, state }
  }

  rejection = "must not contradict itself"

  fn from_stand_in(take written: WrittenNews) -> News? {
    WrittenNews { since, until, state: shortened } = take written
    var state = shortened
    for _, edit entry in state.counters { entry.counted.cover(entry.cleared, state.departed) }
    News { since, until, state: try State.from_stand_in(state) }
  }
}

pub News is Bytes
