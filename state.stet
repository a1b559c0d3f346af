// All that one replica has heard, about every key.

import big { Integer }
import ./ids { ReplicaId }
import ./tallies { Tallies }

// A reset subtracts nothing. It copies `counted` to `cleared`, and the value is their difference.
// So two resets that saw the same change clear it once, and a change that neither saw survives.
type Counter { counted: Tallies = Tallies.new(), cleared: Tallies = Tallies.new() }

pub type State { counters: Map<Text, Counter> = Map() }

pub fn State.new() -> State { State {} }

pub fn State.value(self, key: Str) -> Integer {
  counter = @counters.get(key) else return Integer.from_int(0)
  counter.counted.total().sub(counter.cleared.total())
}

// The keys are sorted, since replicas hear of them in different orders.
pub fn State.nonzero_keys(self) -> List<Text> {
  @counters.keys().filter(key => not @value(key).is_zero()).sorted()
}

pub fn State.add(edit self, author: ReplicaId, key: Str, amount: Int) {
  if amount == 0 { return }
  @counters.get_or_insert(key, Counter {}).counted.add(author, amount)
}

pub fn State.reset(edit self, key: Str) {
  edit counter = @counters.get(key) else return
  counter.cleared = counter.counted
}

pub fn State.merge(edit self, other: State) {
  for key, theirs in other.counters {
    edit ours = @counters.get_or_insert(key, Counter {})
    ours.counted.merge(theirs.counted)
    ours.cleared.merge(theirs.cleared)
  }
}
