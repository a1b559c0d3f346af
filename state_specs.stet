// The terms in which claims speak of a state, and two lemmas about them. None of this is compiled.

part of state

// What a state knows of one replica's part in one counter. Once a device has left, there's nothing
// more to know of it.
pub spec data Entry { has_left: Bool, totals: Totals }

pub spec fn Entry.covers(self, other: Entry) -> Bool {
  @has_left or (not other.has_left and @totals.covers(other.totals))
}

pub spec fn Entry.newer(self, other: Entry) -> Entry {
  has_left = @has_left or other.has_left
  Entry { has_left, totals: if has_left { totals_of(0) } else { @totals.newer(other.totals) } }
}

pub spec fn State.has_left(self, replica: ReplicaId) -> Bool { @departed.contains(replica) }

pub spec fn State.counted(self, key: Str, replica: ReplicaId) -> Entry {
  totals = if @counters.get(key) is some(counter) {
    counter.counted.of(replica)
  } else {
    totals_of(0)
  }

  Entry { has_left: @has_left(replica), totals }
}

pub spec fn State.cleared(self, key: Str, replica: ReplicaId) -> Entry {
  counter = @counters.get(key) else return Entry { has_left: false, totals: totals_of(0) }
  Entry {
    has_left: @rosters.contains(counter.roster, replica),
    totals: counter.cleared.of(replica),
  }
}

pub spec fn State.has_key(self, key: Str) -> Bool { @counters.has(key) }

pub spec fn State.all_counted(self, key: Str) -> Tallies {
  (@counters.get(key) else Counter {}).counted
}

pub spec fn State.all_cleared(self, key: Str) -> Tallies {
  (@counters.get(key) else Counter {}).cleared
}

// A counter's value.
pub spec fn State.net(self, key: Str) -> Int {
  if @counters.get(key) is some(counter) {
    counter.counted.net() - counter.cleared.net()
  } else {
    0
  }
}

// Whether every change to a key that this state has heard of has been cleared.
pub spec fn State.is_wholly_cleared(self, key: Str) -> Bool {
  @all_counted(key).gross() == @all_cleared(key).gross()
}

// Whether a replica takes any room under a key.
pub spec fn State.has_entry(self, key: Str, replica: ReplicaId) -> Bool {
  @counters.get(key) is some(counter)
    and (counter.counted.lists(replica) or counter.cleared.lists(replica))
}

// Whether this state knows of no change, reset or handoff.
pub spec fn State.is_blank(self) -> Bool {
  @counters.is_empty() and every replica: ReplicaId { not @has_left(replica) }
}

// Whether this state knows of every change, reset and handoff that the other does.
pub spec fn State.has_heard(self, other: State) -> Bool {
  every key: Text {
    every replica: ReplicaId {
      @counted(key, replica).covers(other.counted(key, replica))
        and @cleared(key, replica).covers(other.cleared(key, replica))
    }
  }
}

// Whether both have the same keys, entries and departed ids, whatever their stamps.
pub spec fn State.is_copy_of(self, other: State) -> Bool {
  identical(@departed, other.departed)
    and identical(@rosters, other.rosters)
    and @latest == other.latest
    and are_copies(@counters, other.counters)
}

spec fn are_copies(ours: Map<Text, Counter>, theirs: Map<Text, Counter>) -> Bool {
  every key: Text {
    ours.has(key) == theirs.has(key)
      and if ours.get(key) is some(a) and theirs.get(key) is some(b) {
        a.counted.is_copy_of(b.counted) and a.cleared.is_copy_of(b.cleared) and a.roster == b.roster
      }
  }
}

// If two states have cleared the same, and only two replicas' tallies differ, then a counter's
// values differ by as much as those do.
pub proof fn values_differ_at(a: State, b: State, key: Text, one: ReplicaId, two: ReplicaId) {
  require every replica: ReplicaId {
    a.cleared(key, replica) == b.cleared(key, replica)
      and (replica == one or replica == two or a.counted(key, replica) == b.counted(key, replica))
  }

  claim a.net(key) - b.net(key)
    == a.counted(key, one).totals.net()
      - b.counted(key, one).totals.net()
      + if one == two {
        0
      } else {
        a.counted(key, two).totals.net() - b.counted(key, two).totals.net()
      }

  ours = a.counters.get(key) else Counter {}
  theirs = b.counters.get(key) else Counter {}
  tallies.same_nets(ours.cleared, theirs.cleared)
  tallies.nets_differ_at(ours.counted, theirs.counted, one, two)
}

pub proof fn same_knowledge_same_values(a: State, b: State, key: Text) {
  require a.has_heard(b) and b.has_heard(a)
  claim a.net(key) == b.net(key)

  values_differ_at(a, b, key, :permanent(""), :permanent(""))
}
