// The part of a state that another replica lacks, which is found by its stamps.

part of state

// What changed at a replica from the version `since`, up to but not including `until`. It's only
// safe to merge at a replica that has all that was left out.
pub type News {
  pub readonly since: Version,
  pub readonly until: Version,
  pub readonly state: State,
}

// Whether it has any entry or departed id. Only then does its sender save, or its taker need to.
pub fn News.has_something_to_tell(self) -> Bool { not @state.is_empty() }

// A key's roster goes just with its cleared entries. A roster that gains a device which changed
// that key also moves the device's tally to a permanent replica's cleared entry, which is then
// news. Any other device makes no difference to the key.
pub fn State.news(self, wanted: Wanted) -> News {
  claim result.is_from(self, wanted)
  claim result.state.is_blank() != @has_news(wanted)

  var counters = Map<Text, Counter>()
  for key, counter in @counters {
    invariant every each: Text {
      if @counters.get(each) is some(whole) and not _rest.has(each) {
        (counters.get(each) else Counter {}).is_news_of(whole, wanted, @departed)
          and counters.has(each) == whole.has_news(wanted)
      } else {
        not counters.has(each)
      }
    }

    if counter.news(wanted, @departed) is some(changes) { counters[key] = changes }
  }

  prove if counters.size > 0 { counters.has(counters.key_at(0)) }
  prove counters.is_empty() != any _, counter in @counters { counter.has_news(wanted) }
  has_resets = counters.any((_, counter) => not counter.cleared.is_empty())
  state = if has_resets or wanted.has(@departed_stamp) {
    State { counters, departed: @departed, rosters: @rosters, latest: @latest }
  } else {
    State { counters }
  }

  // The news invents nothing, since a key that's sent with no reset has nobody in its roster.
  proof rosters.has_nobody(state.rosters)
  prove @has_heard(state)

  // Empty news is sent without a save, so it mustn't move its taker on. After a crash, the versions
  // that weren't saved go to other changes, which the taker would then never ask for.
  until = if state.is_empty() { wanted.since } else { @next_version }
  News { since: wanted.since, until, state }
}

// Returns this state as it would be if all of it had come in one change.
pub fn State.stamped_all(take self, stamp: Stamp) -> State {
  claim result.is_copy_of(old self) and result.next_version == stamp.version + 1
  claim result.departed_stamp == stamp and every key: Text { result.has_only_stamp(key, stamp) }

  for _, edit counter in @counters {
    invariant are_copies(@counters, old @counters)

    counter.counted.stamp_all(stamp)
    counter.cleared.stamp_all(stamp)
  }

  @departed_stamp = stamp
  @next_version = stamp.version + 1
  self
}

// What's cleared was also counted, so a counted entry that says no more than that is left out.
data WrittenNews { since: Version, until: Version, state: WrittenState }

pub News is StandIn {
  fn stand_in(self) -> WrittenNews {
    var state = @state.stand_in()
    for _, edit entry in state.counters { entry.counted.drop_same(entry.cleared) }
    WrittenNews { since: @since, until: @until, state }
  }

  rejection = "must not contradict itself"

  fn from_stand_in(take written: WrittenNews) -> News? {
    WrittenNews { since, until, state: shortened } = take written
    var state = shortened
    for _, edit entry in state.counters { entry.counted.cover(entry.cleared, state.departed) }
    News { since, until, state: try State.from_stand_in(state) }
  }
}

pub News is Bytes

// The claims are written in terms of these definitions, which are never compiled.

// Whether any entry or departed id is wanted.
pub spec fn State.has_news(self, wanted: Wanted) -> Bool {
  (wanted.has(@departed_stamp) and any replica: ReplicaId { @has_left(replica) })
    or any _, counter in @counters { counter.has_news(wanted) }
}

// Whether this is a part of a state, with all of it that's wanted.
pub spec fn News.is_from(self, whole: State, wanted: Wanted) -> Bool {
  @since == wanted.since
    and @until == (if @state.is_blank() { @since } else { whole.next_version })
    and whole.has_heard(@state)
    and every key: Text {
      has_roster = every replica: ReplicaId {
        @state.cleared(key, replica).has_left == whole.cleared(key, replica).has_left
      }

      has_no_reset = every replica: ReplicaId {
        @state.cleared(key, replica) == Entry { has_left: false, totals: totals_of(0) }
      }

      (has_roster or has_no_reset) and every replica: ReplicaId {
        (not wanted.has(whole.departed_stamp)
            or @state.has_left(replica) == whole.has_left(replica))
          and (not wanted.has(whole.all_counted(key).stamp_of(replica))
            or @state.counted(key, replica).has(whole.counted(key, replica).totals))
          and (not wanted.has(whole.all_cleared(key).stamp_of(replica))
            or @state.cleared(key, replica).has(whole.cleared(key, replica).totals))
      }
    }
}

// Whether this has no change, and claims no version that its taker hadn't already heard of.
pub spec fn News.tells_nothing(self) -> Bool { @state.is_blank() and @until == @since }

// Whether this state is the merge of an earlier one and some news, but for its closed keys'
// rosters.
pub spec fn State.has_taken(self, before: State, news: News) -> Bool {
  any heard: State {
    heard.is_merge_of(before, news.state) and @is_after_changing_only_rosters(heard)
  }
}

pub spec fn Entry.has(self, totals: Totals) -> Bool { @has_left or @totals.covers(totals) }

// Whether this state has all that the other's news leaves out, of one key and of the departed ids.
pub spec fn State.has_all_but(self, other: State, wanted: Wanted, key: Str) -> Bool {
  every replica: ReplicaId {
    (wanted.has(other.departed_stamp) or not other.has_left(replica) or @has_left(replica))
      and (wanted.has(other.all_counted(key).stamp_of(replica))
        or @counted(key, replica).has(other.counted(key, replica).totals))
      and (wanted.has(other.all_cleared(key).stamp_of(replica))
        or @cleared(key, replica).has(other.cleared(key, replica).totals))
  }
}

// Whether this state has the other's departed ids and its entries for a key, though perhaps not all
// of that key's roster.
pub spec fn State.has_entries_of(self, other: State, key: Str) -> Bool {
  every replica: ReplicaId {
    @counted(key, replica).covers(other.counted(key, replica))
      and @cleared(key, replica).has(other.cleared(key, replica).totals)
  }
}

// Whether both have the same tallies under a key, and so have dropped the same.
pub spec fn State.has_same_totals(self, other: State, key: Str) -> Bool {
  every replica: ReplicaId {
    @counted(key, replica) == other.counted(key, replica)
      and @cleared(key, replica).totals == other.cleared(key, replica).totals
  }
}

// Whether all that has changed since an earlier state has a later stamp. It only has a source if
// that's the given one, and `told` has all of the entry.
pub spec fn State.follows(self, before: State, source: PeerNumber, told: State) -> Bool {
  change = Stamp { version: before.next_version, source }
  is_same = @departed_stamp == before.departed_stamp
    and every replica: ReplicaId { @has_left(replica) == before.has_left(replica) }
  is_told = every replica: ReplicaId { not @has_left(replica) or told.has_left(replica) }
  @next_version >= before.next_version
    and (is_same or @departed_stamp.is_from(change, is_told))
    and every key: Text {
      @all_counted(key).follows(before.all_counted(key), change, told.all_counted(key))
        and @all_cleared(key).follows(before.all_cleared(key), change, told.all_cleared(key))
    }
}

// Whether nothing has been forgotten, and each change has a later stamp with no source.
pub spec fn State.is_after_change(self, before: State) -> Bool {
  @has_heard(before) and @follows(before, no_peer, before)
}

pub spec fn State.has_only_stamp(self, key: Str, stamp: Stamp) -> Bool {
  every replica: ReplicaId {
    (not @all_counted(key).lists(replica) or @all_counted(key).stamp_of(replica) == stamp)
      and (not @all_cleared(key).lists(replica) or @all_cleared(key).stamp_of(replica) == stamp)
  }
}
