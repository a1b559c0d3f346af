// Merging another state, or a part of one, into this one.

part of state

// `source` is the peer that has saved all of the other state, if that's known. Returns whether the
// other knew of any departure that this one didn't.
pub fn State.merge(edit self, other: State, source: PeerNumber = no_peer) -> ignorable Bool {
  claim @is_merge_of(old self, other)
  claim @follows(old self, source, other) and @next_version > old @next_version
  claim result or every replica: ReplicaId { @has_left(replica) == (old self).has_left(replica) }

  stamp = @new_stamp(source)
  has_departures = @departed.merge(other.departed)
  proof rosters.has_nobody(@rosters)
  proof rosters.has_nobody(other.rosters)
  var pairs = pairs_of(@counters, other.counters)
  if has_departures { pairs.add((@latest, other.latest)) }
  unions = @rosters.merge(other.rosters, pairs)
  if has_departures {
    @latest = unions[(@latest, other.latest)]
    @departed_stamp = if other.departed.has_all(@departed) { stamp } else { stamp.without_source() }
  }

  merge_each(edit @counters, other.counters, unions, @rosters, stamp)
  drop_departed(edit @counters, @departed)
  prove every key: Text {
    if @counters.get(key) is some(counter) {
      spec (ours, theirs) = pair_at(key, old @counters, other.counters)
      @rosters.has(counter.roster) and every replica: ReplicaId {
        @rosters.contains(counter.roster, replica)
          == ((old @rosters).contains(ours, replica) or other.rosters.contains(theirs, replica))
      }
    }
  } by {
    prove (old @rosters).has(pair_at(key, old @counters, other.counters).0)
    cases other.counters.has(key)
  }

  // The keys that weren't visited are still consistent too.
  prove every key: Text {
    if @counters.get(key) is some(counter) { counter.is_consistent(@rosters, @departed) }
  } by {
    cases other.counters.has(key)
  }

  prove @is_merge_of(old self, other)
  @drop_unused_rosters()
  has_departures
}

// Returns our roster and theirs for each of their keys.
fn pairs_of(ours: Map<Text, Counter>, theirs: Map<Text, Counter>) -> Set<Pair> {
  claim every key, _ in theirs { result.has(pair_at(key, ours, theirs)) }
  claim every pair in result {
    any key, _ in theirs { pair == pair_at(key, ours, theirs) }
  }

  var pairs = Set<Pair>()
  for at in 0..theirs.size {
    invariant every done in 0..at { pairs.has(pair_at(theirs.key_at(done), ours, theirs)) }

    place = position_of(theirs.key_at(at), ours, guess: at)
    roster = if place is some(found) { ours.value_at(found).roster } else { nobody }
    pairs.add((roster, theirs.value_at(at).roster))
  }

  pairs
}

// This only visits the keys that `theirs` has, which may be far fewer than ours.
fn merge_each(
  edit ours: Map<Text, Counter>,
  theirs: Map<Text, Counter>,
  unions: Map<Pair, RosterId>,
  rosters: Rosters,
  stamp: Stamp,
) {
  claim every key: Text {
    if theirs.get(key) is some(news) {
      ours.get(key) is some(now)
        and now.is_merge_of((old ours).get(key) else Counter {}, news, unions, rosters)
        and now.follows((old ours).get(key) else Counter {}, stamp, news)
    } else {
      identical(ours.get(key), (old ours).get(key))
    }
  }

  for key, counter in theirs {
    invariant every each: Text {
      if theirs.get(each) is some(news) and not _rest.has(each) {
        ours.get(each) is some(now)
          and now.is_merge_of((old ours).get(each) else Counter {}, news, unions, rosters)
          and now.follows((old ours).get(each) else Counter {}, stamp, news)
      } else {
        identical(ours.get(each), (old ours).get(each))
      }
    }

    ours.get_or_insert(key, Counter {}).merge(counter, unions, rosters, stamp)
  }
}

fn drop_departed(edit counters: Map<Text, Counter>, departed: Roster) {
  claim every key: Text {
    counters.has(key) == (old counters).has(key)
      and if counters.get(key) is some(now) and (old counters).get(key) is some(was) {
        identical(now.cleared, was.cleared)
          and now.roster == was.roster
          and every replica: ReplicaId {
            if departed.contains(replica) {
              not now.counted.lists(replica)
            } else {
              now.counted.of(replica) == was.counted.of(replica)
                and now.counted.stamp_of(replica) == was.counted.stamp_of(replica)
            }
          }
      }
  }

  for _, edit counter in counters { counter.counted.drop_departed(departed) }
}

fn State.drop_unused_rosters(edit self) {
  claim identical(@counters, old @counters) and identical(@departed, old @departed)
  claim @departed_stamp == old @departed_stamp and @next_version == old @next_version
  claim every key: Text {
    every replica: ReplicaId { @cleared(key, replica) == (old self).cleared(key, replica) }
  }

  var used = rosters_of(@counters)
  used.add(@latest)
  @rosters.keep_only(used)
  prove every _, counter in @counters {
    used.has(counter.roster) and @rosters.agrees_at(counter.roster, old @rosters)
  }
}

fn rosters_of(counters: Map<Text, Counter>) -> Set<RosterId> {
  claim every id: RosterId {
    result.has(id) == any key: Text { counters.get(key) is some(counter) and counter.roster == id }
  }

  var used = Set<RosterId>()
  for _, counter in counters { used.add(counter.roster) }
  used
}

// The claims are written in terms of these definitions, which are never compiled.

pub spec fn State.is_merge_of(self, a: State, b: State) -> Bool {
  every key: Text {
    every replica: ReplicaId {
      @counted(key, replica) == a.counted(key, replica).newer(b.counted(key, replica))
        and @cleared(key, replica) == a.cleared(key, replica).newer(b.cleared(key, replica))
    }
  }
}

spec fn pair_at(key: Str, ours: Map<Text, Counter>, theirs: Map<Text, Counter>) -> Pair {
  ((ours.get(key) else Counter {}).roster, (theirs.get(key) else Counter {}).roster)
}
