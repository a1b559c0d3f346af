// The devices that have handed off their tallies.
//
// It's all that is left of them, and it stops an old update from bringing their tallies back. An
// issuer's numbers are consecutive, so its size depends on how many haven't left, and not on how
// many have.

import bytes { Bytes }
import fnv
import ../ids { DeviceId, ReplicaId }
import ../maps { position_of }
import ./number_set { Number, NumberSet }
import ./sketch { Sketch }

// It's frozen because each update and new device has a copy, and those should share their memory.
pub type Roster { pub readonly by_issuer: Frozen<Map<Text, NumberSet>> }

pub Roster is Bytes

// How a key names its roster. It only has a meaning in one state.
pub type RosterId = u64

// The id of the roster that has nobody.
pub const nobody: RosterId = 0

// The id of one of our rosters, and of one of another state's.
pub type Pair = (RosterId, RosterId)

pub fn Roster.new() -> Roster {
  claim every replica: ReplicaId { not result.contains(replica) }

  Roster { by_issuer: Frozen.of(Map<Text, NumberSet>()) }
}

pub fn Roster.of(take by_issuer: Map<Text, NumberSet>) -> Roster {
  claim every replica: ReplicaId { result.contains(replica) == lists(old by_issuer, replica) }

  Roster { by_issuer: Frozen.of(by_issuer) }
}

pub fn Roster.has(self, replica: ReplicaId) -> Bool {
  claim result == @contains(replica)

  replica is :device(id) and @by_issuer.get(id.issuer) is some(numbers) and numbers.has(id.number)
}

pub fn Roster.is_empty(self) -> Bool {
  claim result == every replica: ReplicaId { not @contains(replica) }

  Roster.new().has_all(self)
}

pub fn Roster.has_all(self, other: Roster) -> Bool {
  claim result == every replica: ReplicaId {
    if other.contains(replica) { @contains(replica) }
  }

  no_numbers = NumberSet.new()
  for issuer, theirs in other.by_issuer.value {
    ours = @by_issuer.get(issuer) else no_numbers
    prove every number: Number {
      spec replica = ReplicaId.device(DeviceId { issuer, number })
      @contains(replica) == ours.contains(number)
        and other.contains(replica) == theirs.contains(number)
    }

    if not ours.has_all(theirs) { return false }
  }

  true
}

pub fn Roster.device_count(self) -> i128 {
  claim result > 0 or (result == 0 and every replica: ReplicaId { not @contains(replica) })

  var count: i128 = 0
  for _, numbers in @by_issuer.value {
    invariant count > 0
      or (count == 0 and every replica: ReplicaId {
        not (@contains(replica) and replica is :device(id) and not _rest.has(id.issuer))
      })

    count += numbers.count()
  }

  count
}

pub fn Roster.run_count(self) -> Int {
  var count = 0
  for _, numbers in @by_issuer.value { count += numbers.runs.size }
  count
}

pub fn Roster.sketch(self) -> Sketch {
  var summary = Sketch.new()
  for issuer, numbers in @by_issuer.value { numbers.add_to(edit summary, fnv.hash_64(issuer)) }
  summary
}

pub fn Roster.add(edit self, device: DeviceId) {
  claim every replica: ReplicaId {
    @contains(replica) == (replica == :device(device) or (old self).contains(replica))
  }

  @by_issuer.edit_value(by_issuer => {
    by_issuer.get_or_insert(device.issuer, NumberSet.new()).add(device.number)
  })
}

// Returns whether the other had any device that this one lacked.
pub fn Roster.merge(edit self, other: Roster) -> ignorable Bool {
  claim result or identical(self, old self)
  claim every replica: ReplicaId {
    @contains(replica) == ((old self).contains(replica) or other.contains(replica))
  }

  if @has_all(other) { return false }
  if other.has_all(self) {
    self = other
    return true
  }

  @add_all(other)
  true
}

// This only visits the other's issuers, unless the frozen map has to be copied first.
pub fn Roster.add_all(edit self, other: Roster) {
  claim every replica: ReplicaId {
    @contains(replica) == ((old self).contains(replica) or other.contains(replica))
  }

  @by_issuer.edit_value(by_issuer => add_each(edit by_issuer, other))
}

fn add_each(edit by_issuer: Map<Text, NumberSet>, other: Roster) {
  claim every replica: ReplicaId {
    lists(by_issuer, replica) == (lists(old by_issuer, replica) or other.contains(replica))
  }

  for issuer, numbers in other.by_issuer.value {
    invariant every replica: ReplicaId {
      spec is_done = replica is :device(id) and not _rest.has(id.issuer)
      lists(by_issuer, replica)
        == (lists(old by_issuer, replica) or (is_done and other.contains(replica)))
    }

    by_issuer.get_or_insert(issuer, NumberSet.new()).merge(numbers)
  }
}

pub fn Roster.either_but_not_both(self, other: Roster) -> Roster {
  claim every replica: ReplicaId {
    result.contains(replica) == (@contains(replica) != other.contains(replica))
  }

  others = other.by_issuer.value
  var by_issuer = Map<Text, NumberSet>(), is_shared = List.filled(others.size, false)
  var next: Size = 0
  for issuer, ours in @by_issuer.value {
    invariant is_shared.size == others.size and every at in 0..others.size {
      is_shared[at] == (@by_issuer.has(others.key_at(at)) and not _rest.has(others.key_at(at)))
    }

    invariant every replica: ReplicaId {
      spec is_done =
        replica is :device(id) and @by_issuer.has(id.issuer) and not _rest.has(id.issuer)
      lists(by_issuer, replica) == (is_done and @contains(replica) != other.contains(replica))
    }

    if position_of(issuer, others, next) is some(at) {
      is_shared[at] = true
      next = at + 1
      theirs = others.value_at(at)
      if ours != theirs { by_issuer[issuer] = ours.either_but_not_both(theirs) }
    } else {
      by_issuer[issuer] = ours
    }
  }

  for at in 0..others.size {
    invariant every replica: ReplicaId {
      spec is_done = replica is :device(id)
        and (@by_issuer.has(id.issuer)
          or (others.position(id.issuer) is some(place) and place < at))
      lists(by_issuer, replica) == (is_done and @contains(replica) != other.contains(replica))
    }

    if not is_shared[at] { by_issuer[others.key_at(at)] = others.value_at(at) }
  }

  Roster.of(by_issuer)
}

pub spec fn Roster.contains(self, replica: ReplicaId) -> Bool { lists(@by_issuer.value, replica) }

pub spec fn lists(by_issuer: Map<Text, NumberSet>, replica: ReplicaId) -> Bool {
  replica is :device(id)
    and by_issuer.get(id.issuer) is some(numbers)
    and numbers.contains(id.number)
}
