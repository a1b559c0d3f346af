// What a state has under one key.

part of state

// A reset subtracts nothing. It copies `counted` to `cleared`, and the value is their difference.
// So two resets that saw the same change clear it once, and a change that neither saw survives.
data Counter {
  counted: Tallies = Tallies.new(),
  cleared: Tallies = Tallies.new(),
  // The id in the state's `rosters` of the devices whose tallies `cleared` has under a permanent
  // replica's name. Any other device's entry has to stay in `cleared` even after it leaves, or
  // what was cleared would come back. Only another reset can drop it.
  roster: RosterId = nobody,
}

fn Counter.reset(edit self, latest: RosterId, stamp: Stamp) {
  claim @is_reset_of(old self, latest) and @follows(old self, stamp, self)

  @cleared.set_to(@counted, stamp)
  @roster = latest
}

fn Counter.merge(
  edit self,
  other: Counter,
  unions: Map<Pair, RosterId>,
  rosters: Rosters,
  stamp: Stamp,
) {
  claim @is_merge_of(old self, other, unions, rosters) and @follows(old self, stamp, other)

  @counted.merge(other.counted, stamp)
  @roster = unions[(@roster, other.roster)]
  @cleared.merge(other.cleared, stamp)
  @cleared.drop_roster(rosters, @roster)
}

// A handoff moves a tally to another name in `counted` alone, so the two can't be compared entry by
// entry. But only what's counted is ever cleared, so equal sums leave no room for another change.
fn Counter.is_wholly_cleared(self) -> Bool { @counted.has_same_gross(@cleared) }

// Whether there's nothing left to clear, and nothing to drop.
fn Counter.is_settled(self, departed: Roster) -> Bool {
  claim result == @has_nothing_left(departed)

  @is_wholly_cleared() and not @cleared.lists_any(departed)
}

fn Counter.news(self, wanted: Wanted, departed: Roster) -> Counter? {
  claim (result else Counter {}).is_news_of(self, wanted, departed)
  claim (result is not none) == @has_news(wanted)

  var counted = @counted.only(wanted)
  cleared = @cleared.only(wanted)
  if cleared.is_empty() {
    return if counted.is_empty() { none } else { Counter { counted } }
  }

  counted.cover(cleared, departed)
  Counter { counted, cleared, roster: @roster }
}

// The claims are written in terms of these definitions, which are never compiled.

// No departed device has an entry that it needn't have, and nothing is cleared that isn't counted.
spec fn Counter.is_consistent(self, rosters: Rosters, departed: Roster) -> Bool {
  every replica: ReplicaId {
    (if rosters.contains(@roster, replica) {
      departed.contains(replica) and not @cleared.lists(replica)
    })
      and if departed.contains(replica) {
        not @counted.lists(replica)
      } else {
        @counted.of(replica).covers(@cleared.of(replica))
      }
  }
}

spec fn Counter.is_reset_of(self, was: Counter, latest: RosterId) -> Bool {
  identical(@counted, was.counted) and @cleared.is_copy_of(was.counted) and @roster == latest
}

spec fn Counter.is_merge_of(
  self,
  a: Counter,
  b: Counter,
  unions: Map<Pair, RosterId>,
  rosters: Rosters,
) -> Bool {
  unions.get((a.roster, b.roster)) == @roster and every replica: ReplicaId {
    @counted.of(replica) == a.counted.of(replica).newer(b.counted.of(replica))
      and if rosters.contains(@roster, replica) {
        not @cleared.lists(replica)
      } else {
        @cleared.of(replica) == a.cleared.of(replica).newer(b.cleared.of(replica))
      }
  }
}

// What it means to be settled.
spec fn Counter.has_nothing_left(self, departed: Roster) -> Bool {
  @counted.gross() == @cleared.gross()
    and every replica: ReplicaId { not (@cleared.lists(replica) and departed.contains(replica)) }
}

spec fn Counter.is_news_of(self, whole: Counter, wanted: Wanted, departed: Roster) -> Bool {
  has_reset = any replica: ReplicaId { @cleared.lists(replica) }
  @roster == (if has_reset { whole.roster } else { nobody }) and every replica: ReplicaId {
    (counted, cleared) = (whole.counted.of(replica), whole.cleared.of(replica))
    @cleared.of(replica)
        == (if wanted.has(whole.cleared.stamp_of(replica)) { cleared } else { totals_of(0) })
      and (not @cleared.lists(replica) or whole.cleared.lists(replica))
      and @counted.of(replica)
        == (if wanted.has(whole.counted.stamp_of(replica)) { counted } else { totals_of(0) }).newer(
          if departed.contains(replica) { totals_of(0) } else { @cleared.of(replica) }
        )
      and (not departed.contains(replica)
        or not @counted.lists(replica)
        or whole.counted.lists(replica))
  }
}

spec fn Counter.has_news(self, wanted: Wanted) -> Bool {
  any replica: ReplicaId {
    (@counted.lists(replica) and wanted.has(@counted.stamp_of(replica)))
      or (@cleared.lists(replica) and wanted.has(@cleared.stamp_of(replica)))
  }
}

spec fn Counter.follows(self, before: Counter, change: Stamp, told: Counter) -> Bool {
  @counted.follows(before.counted, change, told.counted)
    and @cleared.follows(before.cleared, change, told.cleared)
}
