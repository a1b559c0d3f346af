// All that one replica has heard, about every key.

import big { Integer }
import bytes { Bytes }
import ./ids { DeviceId, ReplicaId }
import ./roster { Roster }
import ./tallies { Tallies }

// A reset subtracts nothing. It copies `counted` to `cleared`, and the value is their difference.
// So two resets that saw the same change clear it once, and a change that neither saw survives.
data Counter {
  counted: Tallies = Tallies.new(),
  cleared: Tallies = Tallies.new(),
  // The devices whose tallies `cleared` has under a permanent replica's name. Any other device's
  // entry has to stay in `cleared` even after it leaves, or what was cleared would come back.
  departed_at_reset: Roster = Roster.new(),
}

// A device joins `departed` in the same step as its tallies move to a permanent replica, and states
// only travel whole. So whoever drops a device's entries also has the tallies that replace them.
pub type State { counters: Map<Text, Counter> = Map(), departed: Roster = Roster.new() }
  // A state that's read from bytes is refused unless this holds.
  claim every _, counter in @counters { counter.is_consistent(@departed) }

pub State is Bytes

// No departed device has an entry that it needn't have, and nothing is cleared that isn't counted.
fn Counter.is_consistent(self, departed: Roster) -> Bool {
  claim result
    == (@clears_only_counted(departed) and every replica: ReplicaId {
      if departed.contains(replica) { not @counted.lists(replica) }
    })

  not @counted.lists_any(departed)
    and not @cleared.lists_any(@departed_at_reset)
    and departed.has_all(@departed_at_reset)
    and @counted.covers(@cleared, departed)
}

pub fn State.new() -> State { State {} }

pub fn State.value(self, key: Str) -> Integer {
  counter = @counters.get(key) else return Integer.from_int(0)
  counter.counted.total().sub(counter.cleared.total())
}

// The keys are sorted, since replicas hear of them in different orders.
pub fn State.nonzero_keys(self) -> List<Text> {
  @counters.keys().filter(key => not @value(key).is_zero()).sorted()
}

pub fn State.has_departed(self, device: DeviceId) -> Bool { @departed.has(:device(device)) }

pub fn State.add(edit self, author: ReplicaId, key: Str, amount: Int) {
  proved require not @has_left(author)

  if amount == 0 { return }
  @counters.get_or_insert(key, Counter {}).counted.add(author, amount)
}

pub fn State.reset(edit self, key: Str) {
  edit counter = @counters.get(key) else return
  counter.cleared = counter.counted
  counter.departed_at_reset = @departed
}

pub fn State.merge(edit self, other: State) {
  @departed.merge(other.departed)
  for key, theirs in other.counters {
    invariant every _, counter in @counters { counter.clears_only_counted(@departed) }

    @counters.get_or_insert(key, Counter {}).merge(theirs)
  }

  for _, edit counter in @counters { counter.counted.drop_departed(@departed) }
}

fn Counter.merge(edit self, other: Counter) {
  @counted.merge(other.counted)
  @cleared.merge(other.cleared)
  @departed_at_reset.merge(other.departed_at_reset)
  @cleared.drop_departed(@departed_at_reset)
}

// Moves a device's final tallies to a permanent replica. Only that replica may do this, and no
// other may do it for the same device. Doing it again changes nothing.
pub fn State.retire(edit self, device: DeviceId, heir: Str) {
  for _, edit counter in @counters { counter.counted.transfer(:device(device), :permanent(heir)) }
  @departed.add(device)
}

pub spec fn State.has_left(self, replica: ReplicaId) -> Bool { @departed.contains(replica) }

spec fn Counter.clears_only_counted(self, departed: Roster) -> Bool {
  every replica: ReplicaId {
    (if @departed_at_reset.contains(replica) {
      departed.contains(replica) and not @cleared.lists(replica)
    }) and (departed.contains(replica) or @counted.of(replica).covers(@cleared.of(replica)))
  }
}
