// What each replica has added to one counter.

import big { Integer, Nat }
import bytes { Bytes }
import ./departed/roster { Roster, RosterId }
import ./departed/rosters { Rosters }
import ./ids { ReplicaId }
import ./maps { position_of }
import ./stamps { Stamp, Wanted }

// Both totals only grow, and only one replica changes them, so the larger is always the newer.
data Tally { raised: Nat = Nat.zero(), lowered: Nat = Nat.zero(), stamp: Stamp = Stamp {} }

Tally is Bytes { skip stamp }

pub type Tallies { by_replica: Map<ReplicaId, Tally> = Map() }

pub Tallies is Bytes

pub fn Tallies.new() -> Tallies {
  claim result.net() == 0
  claim every replica: ReplicaId { not result.lists(replica) }

  Tallies {}
}

pub fn Tallies.add(edit self, author: ReplicaId, amount: Int, stamp: Stamp = Stamp {}) {
  claim @net() == (old self).net() + amount
  claim @of(author) == (old self).of(author).plus(totals_of(amount))
  claim every other: ReplicaId {
    other == author
      or (@of(other) == (old self).of(other) and @lists(other) == (old self).lists(other))
  }

  claim @follows(old self, stamp, self)

  size = Integer.from_int(amount).magnitude
  edit tally = @by_replica.get_or_insert(author, Tally {})
  tally.stamp = stamp
  if amount < 0 {
    tally.lowered = tally.lowered.add(size)
  } else {
    tally.raised = tally.raised.add(size)
  }
}

// Keeps the newer of each replica's two tallies, and stamps those that change.
pub fn Tallies.merge(edit self, other: Tallies, stamp: Stamp = Stamp {}) {
  claim @is_merge_of(old self, other) and @follows(old self, stamp, other)
  claim every replica: ReplicaId {
    @lists(replica) == ((old self).lists(replica) or other.lists(replica))
  }

  for replica, theirs in other.by_replica {
    invariant every each: ReplicaId {
      spec before = (old self).of(each)
      @of(each) == if _rest.has(each) { before } else { before.newer(other.of(each)) }
    }

    invariant @follows(old self, stamp, other)

    @by_replica.get_or_insert(replica, Tally {}).merge(theirs, stamp)
  }
}

fn Tally.merge(edit self, other: Tally, stamp: Stamp) {
  (raised, lowered) = (other.raised.compare(@raised), other.lowered.compare(@lowered))
  if raised <= 0 and lowered <= 0 { return }
  if raised > 0 { @raised = other.raised }
  if lowered > 0 { @lowered = other.lowered }
  @stamp = if raised >= 0 and lowered >= 0 { stamp } else { stamp.without_source() }
}

// Replaces these tallies with the other's, and stamps those that change.
pub fn Tallies.set_to(edit self, other: Tallies, stamp: Stamp) {
  claim @is_copy_of(other) and @follows(old self, stamp, self)

  var by_replica = copy other.by_replica
  for at in 0..by_replica.size {
    invariant by_replica.size == other.by_replica.size and every place in 0..by_replica.size {
      spec (replica, now) = (other.by_replica.key_at(place), by_replica.value_at(place))
      by_replica.key_at(place) == replica
        and now.totals() == other.of(replica)
        and (place >= at
          or now.stamp == stamp
          or (now.stamp == @stamp_of(replica) and now.totals() == @of(replica)))
    }

    edit tally = by_replica.value_at(at)
    was = @find(other.by_replica.key_at(at), guess: at)
    tally.stamp = if was is some(earlier) and earlier.is_same_as(tally) {
      earlier.stamp
    } else {
      stamp
    }
  }

  @by_replica = by_replica
  proof same_gross(self, other)
}

// What's cleared is mostly in the same order as what's counted.
fn Tallies.find(self, replica: ReplicaId, guess: Size) -> read Tally? {
  claim identical(result, @by_replica.get(replica))

  @by_replica.value_at(try position_of(replica, @by_replica, guess))
}

pub fn Tallies.size(self) -> Size { @by_replica.size }

pub fn Tallies.is_empty(self) -> Bool {
  claim result == every replica: ReplicaId { not @lists(replica) }

  prove if @size() > 0 { @lists(@by_replica.key_at(0)) }
  @by_replica.is_empty()
}

pub fn Tallies.only(self, wanted: Wanted) -> Tallies {
  claim every replica: ReplicaId {
    result.lists(replica) == (@lists(replica) and wanted.has(@stamp_of(replica)))
      and if result.lists(replica) { result.of(replica) == @of(replica) }
  }

  Tallies { by_replica: @by_replica.filter((_, tally) => wanted.has(tally.stamp)) }
}

// Raises these tallies to the other's, except for those of departed devices.
pub fn Tallies.cover(edit self, other: Tallies, departed: Roster) {
  claim every replica: ReplicaId {
    spec was = (old self).of(replica)
    if departed.contains(replica) {
      @of(replica) == was and @lists(replica) == (old self).lists(replica)
    } else {
      @of(replica) == was.newer(other.of(replica))
    }
  }

  var present = copy other
  present.drop_departed(departed)
  @merge(present)
}

// Drops each entry that the other has too, with the same totals.
pub fn Tallies.drop_same(edit self, other: Tallies) {
  claim every replica: ReplicaId {
    if @lists(replica) {
      (old self).lists(replica) and @of(replica) == (old self).of(replica)
    } else {
      not (old self).lists(replica) or (old self).of(replica) == other.of(replica)
    }
  }

  @by_replica.retain(
    (replica, ours) => not (other.by_replica.get(replica) is some(theirs)
      and ours.is_same_as(theirs))
  )
}

pub fn Tallies.stamps(self) -> List<Stamp> { @by_replica.map((_, tally) => tally.stamp) }

pub fn Tallies.stamp_all(edit self, stamp: Stamp) {
  claim @is_copy_of(old self)
  claim every replica: ReplicaId { not @lists(replica) or @stamp_of(replica) == stamp }

  for _, edit tally in @by_replica { tally.stamp = stamp }
  proof same_gross(self, old self)
}

// Gives each entry the next of these stamps, and returns the others.
pub fn Tallies.restamp(edit self, stamps: [Stamp]) -> [Stamp] {
  require stamps.size >= @size()
  claim @is_copy_of(old self)

  for at in 0..@size() {
    invariant every replica: ReplicaId {
      @of(replica) == (old self).of(replica) and @lists(replica) == (old self).lists(replica)
    }

    @by_replica.value_at(at).stamp = stamps[at]
  }

  proof same_gross(self, old self)
  stamps[@size()..]
}

// Adds one replica's tally to another's, and drops its entry.
pub fn Tallies.transfer(edit self, giver: ReplicaId, heir: ReplicaId, stamp: Stamp) {
  proved require giver != heir
  claim @gross() == (old self).gross() and not @lists(giver)
  claim @of(heir) == (old self).of(heir).plus((old self).of(giver))
  claim every other: ReplicaId {
    other == giver
      or other == heir
      or (@of(other) == (old self).of(other) and @lists(other) == (old self).lists(other))
  }

  claim @follows(old self, stamp, self)

  given = @by_replica.swap_remove(giver) else return
  edit tally = @by_replica.get_or_insert(heir, Tally {})
  tally.raised = tally.raised.add(given.raised)
  tally.lowered = tally.lowered.add(given.lowered)
  tally.stamp = stamp
}

pub fn Tallies.drop_departed(edit self, departed: Roster) {
  claim every replica: ReplicaId {
    if departed.contains(replica) {
      not @lists(replica)
    } else {
      @of(replica) == (old self).of(replica) and @stamp_of(replica) == (old self).stamp_of(replica)
    }
  }

  @by_replica.retain((replica, _) => not departed.has(replica))
}

pub fn Tallies.lists_any(self, departed: Roster) -> Bool {
  claim result == any replica: ReplicaId { @lists(replica) and departed.contains(replica) }

  @by_replica.any((replica, _) => departed.has(replica))
}

// These two do the same for one of a state's rosters.

pub fn Tallies.drop_roster(edit self, rosters: Rosters, id: RosterId) {
  claim every replica: ReplicaId {
    if rosters.contains(id, replica) {
      not @lists(replica)
    } else {
      @of(replica) == (old self).of(replica) and @stamp_of(replica) == (old self).stamp_of(replica)
    }
  }

  @by_replica.retain((replica, _) => not rosters.has_in(id, replica))
}

pub fn Tallies.lists_any_of_roster(self, rosters: Rosters, id: RosterId) -> Bool {
  claim result == any replica: ReplicaId { @lists(replica) and rosters.contains(id, replica) }

  @by_replica.any((replica, _) => rosters.has_in(id, replica))
}

// Whether each of the other's tallies is no newer than the one here, or is of a departed device.
pub fn Tallies.covers(self, other: Tallies, departed: Roster) -> Bool {
  claim result == every replica: ReplicaId {
    departed.contains(replica) or @of(replica).covers(other.of(replica))
  }

  nothing_added = Tally {}
  other.by_replica.all((replica, theirs) => {
    ours = @by_replica.get(replica) else nothing_added
    departed.has(replica)
      or (ours.raised.compare(theirs.raised) >= 0 and ours.lowered.compare(theirs.lowered) >= 0)
  })
}

pub fn Tallies.total(self) -> Integer {
  claim result.value() == @net()

  sum = @sum()
  sum.raised.to_integer().sub(sum.lowered.to_integer())
}

// Whether both have as much raised, and as much lowered, under whichever replicas' names.
pub fn Tallies.has_same_gross(self, other: Tallies) -> Bool {
  claim result == (@gross() == other.gross())

  // A handoff may ask this of every key. Many have just a hub's tally, and a sum would allocate.
  if @by_replica.size == 1 and other.by_replica.size == 1 {
    return @by_replica.value_at(0).is_same_as(other.by_replica.value_at(0))
  }

  @sum().is_same_as(other.sum())
}

fn Tally.is_same_as(self, other: Tally) -> Bool {
  @raised.compare(other.raised) == 0 and @lowered.compare(other.lowered) == 0
}

fn Tallies.sum(self) -> Tally {
  claim result.totals() == @gross()

  var raised = Nat.zero(), lowered = Nat.zero()
  for at in 0..@by_replica.size {
    invariant Tally { raised, lowered }.totals() == sum_of(@by_replica.entry_list()[..at])

    tally = @by_replica.value_at(at)
    raised = raised.add(tally.raised)
    lowered = lowered.add(tally.lowered)
  }

  Tally { raised, lowered }
}

// The claims are written in terms of these definitions, which are never compiled.

// A tally, as plain numbers.
pub spec data Totals { raised: Int, lowered: Int }

pub spec fn totals_of(amount: Int) -> Totals {
  Totals { raised: max(amount, 0), lowered: max(-amount, 0) }
}

pub spec fn Totals.net(self) -> Int { @raised - @lowered }

pub spec fn Totals.plus(self, other: Totals) -> Totals {
  Totals { raised: @raised + other.raised, lowered: @lowered + other.lowered }
}

pub spec fn Totals.minus(self, other: Totals) -> Totals {
  Totals { raised: @raised - other.raised, lowered: @lowered - other.lowered }
}

pub spec fn Totals.newer(self, other: Totals) -> Totals {
  Totals { raised: max(@raised, other.raised), lowered: max(@lowered, other.lowered) }
}

pub spec fn Totals.covers(self, other: Totals) -> Bool {
  @raised >= other.raised and @lowered >= other.lowered
}

spec fn Tally.totals(self) -> Totals {
  Totals { raised: @raised.value(), lowered: @lowered.value() }
}

// Whether a replica has an entry, even one of 0.
pub spec fn Tallies.lists(self, replica: ReplicaId) -> Bool { @by_replica.has(replica) }

pub spec fn Tallies.of(self, replica: ReplicaId) -> Totals {
  if @by_replica.get(replica) is some(tally) { tally.totals() } else { totals_of(0) }
}

pub spec fn Tallies.stamp_of(self, replica: ReplicaId) -> Stamp {
  if @by_replica.get(replica) is some(tally) { tally.stamp } else { Stamp {} }
}

// Whether both have the same entries, whatever their stamps.
pub spec fn Tallies.is_copy_of(self, other: Tallies) -> Bool {
  @gross() == other.gross() and every replica: ReplicaId {
    @of(replica) == other.of(replica) and @lists(replica) == other.lists(replica)
  }
}

// Whether each entry is as it was, or has this change's stamp. `told` is what its source had.
pub spec fn Tallies.follows(self, before: Tallies, change: Stamp, told: Tallies) -> Bool {
  every replica: ReplicaId {
    @of(replica) == totals_of(0)
      or (@of(replica) == before.of(replica) and @stamp_of(replica) == before.stamp_of(replica))
      or @stamp_of(replica).is_from(change, told.of(replica).covers(@of(replica)))
  }
}

pub spec fn Tallies.is_after_add(self, before: Tallies, author: ReplicaId, amount: Int) -> Bool {
  every replica: ReplicaId {
    @of(replica) == before.of(replica).plus(totals_of(if replica == author { amount } else { 0 }))
  }
}

pub spec fn Tallies.is_merge_of(self, a: Tallies, b: Tallies) -> Bool {
  every replica: ReplicaId { @of(replica) == a.of(replica).newer(b.of(replica)) }
}

pub spec fn Tallies.net(self) -> Int { @gross().net() }

// All that was added and all that was taken away, which don't cancel out as they do in `net`.
pub spec fn Tallies.gross(self) -> Totals { gross_of(SpecMap.of(@by_replica)) }

pub spec fn Tallies.replicas(self) -> [ReplicaId] {
  claim every replica: ReplicaId { result.has(replica) == @lists(replica) }

  SpecMap.of(@by_replica).keys()
}

pub spec fn Tallies.gross_among(self, replicas: [ReplicaId]) -> Totals {
  last = replicas.last() else return totals_of(0)
  @gross_among(replicas[..replicas.size - 1]).plus(@of(last))
}

spec fn gross_of(tallies: SpecMap<ReplicaId, Tally>) -> Totals { sum_of(tallies.entry_list()) }

spec fn sum_of(entries: [MapEntry<ReplicaId, Tally>]) -> Totals {
  Totals {
    raised: entries.sum(entry => entry.value.raised.value()),
    lowered: entries.sum(entry => entry.value.lowered.value()),
  }
}

spec fn totals_in(tallies: SpecMap<ReplicaId, Tally>, replica: ReplicaId) -> Totals {
  if tallies.get(replica) is some(tally) { tally.totals() } else { totals_of(0) }
}

// A sum doesn't depend on the order of the entries, or on those that are 0.
pub proof fn same_nets(a: Tallies, b: Tallies) {
  require every replica: ReplicaId { a.of(replica).net() == b.of(replica).net() }
  claim a.net() == b.net()

  same_sums(SpecMap.of(a.by_replica), SpecMap.of(b.by_replica))
}

proof fn same_gross(a: Tallies, b: Tallies) {
  require every replica: ReplicaId { a.of(replica) == b.of(replica) }
  claim a.gross() == b.gross()

  gross_grows(a, b)
  gross_grows(b, a)
}

// If only two replicas' tallies differ, the sums differ by as much as they do.
pub proof fn nets_differ_at(a: Tallies, b: Tallies, one: ReplicaId, two: ReplicaId) {
  require every replica: ReplicaId {
    replica == one or replica == two or a.of(replica).net() == b.of(replica).net()
  }

  claim a.net() - b.net()
    == a.of(one).net()
      - b.of(one).net()
      + if one == two { 0 } else { a.of(two).net() - b.of(two).net() }

  (ours, theirs) = (SpecMap.of(a.by_replica), SpecMap.of(b.by_replica))
  sum_without_one(ours, one)
  sum_without_one(theirs, one)
  sum_without_one(ours.without(one), two)
  sum_without_one(theirs.without(one), two)
  same_sums(ours.without(one).without(two), theirs.without(one).without(two))
}

// If every tally has grown or stayed, so have the sums, and they only stay if each tally does.
pub proof fn gross_grows(after: Tallies, before: Tallies) {
  require every replica: ReplicaId { after.of(replica).covers(before.of(replica)) }
  claim after.gross().covers(before.gross())
  claim if after.gross() == before.gross() {
    every replica: ReplicaId { after.of(replica) == before.of(replica) }
  }

  sums_grow(SpecMap.of(after.by_replica), SpecMap.of(before.by_replica))
}

// A sum can be taken over any list that has each replica once.
pub proof fn gross_is_among(tallies: Tallies, replicas: [ReplicaId]) {
  require replicas.all_distinct(replica => replica)
  require every replica: ReplicaId { replicas.has(replica) or not tallies.lists(replica) }
  claim tallies.gross() == tallies.gross_among(replicas)

  sum_is_among(SpecMap.of(tallies.by_replica), tallies, replicas)
}

proof fn sum_is_among(rest: SpecMap<ReplicaId, Tally>, tallies: Tallies, replicas: [ReplicaId]) {
  require replicas.all_distinct(replica => replica)
  require every replica: ReplicaId { replicas.has(replica) or not rest.has(replica) }
  require every replica in replicas { totals_in(rest, replica) == tallies.of(replica) }
  claim gross_of(rest) == tallies.gross_among(replicas)
  decreases replicas.size

  if replicas.last() is some(last) {
    sum_without_one(rest, last)
    sum_is_among(rest.without(last), tallies, replicas[..replicas.size - 1])
  }
}

proof fn sums_grow(a: SpecMap<ReplicaId, Tally>, b: SpecMap<ReplicaId, Tally>) {
  require every replica: ReplicaId { totals_in(a, replica).covers(totals_in(b, replica)) }
  claim gross_of(a).covers(gross_of(b))
  claim if gross_of(a) == gross_of(b) {
    every replica: ReplicaId { totals_in(a, replica) == totals_in(b, replica) }
  }

  decreases a.size() + b.size()

  if a.size() + b.size() > 0 {
    replica = if a.size() > 0 { a.entry_list()[0].key } else { b.entry_list()[0].key }
    sum_without_one(a, replica)
    sum_without_one(b, replica)
    sums_grow(a.without(replica), b.without(replica))
  }
}

proof fn same_sums(a: SpecMap<ReplicaId, Tally>, b: SpecMap<ReplicaId, Tally>) {
  require every replica: ReplicaId { totals_in(a, replica).net() == totals_in(b, replica).net() }
  claim gross_of(a).net() == gross_of(b).net()
  decreases a.size() + b.size()

  if a.size() + b.size() > 0 {
    replica = if a.size() > 0 { a.entry_list()[0].key } else { b.entry_list()[0].key }
    same_sums(a.without(replica), b.without(replica))
  }
}

proof fn sum_without_one(tallies: SpecMap<ReplicaId, Tally>, replica: ReplicaId) {
  claim gross_of(tallies) == gross_of(tallies.without(replica)).plus(totals_in(tallies, replica))
}
