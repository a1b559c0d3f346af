// All that one replica has heard, about every key.

import big { Integer }
import ./tallies { ReplicaId, Tallies }

pub type State { counters: Map<Text, Tallies> = Map() }

pub fn State.new() -> State { State {} }

pub fn State.value(self, key: Str) -> Integer {
  counter = @counters.get(key) else return Integer.from_int(0)
  counter.total()
}

// The keys are sorted, since replicas hear of them in different orders.
pub fn State.nonzero_keys(self) -> List<Text> {
  @counters.keys().filter(key => not @value(key).is_zero()).sorted()
}

pub fn State.add(edit self, author: ReplicaId, key: Str, amount: Int) {
  if amount == 0 { return }
  @counters.get_or_insert(key, Tallies.new()).add(author, amount)
}

pub fn State.merge(edit self, other: State) {
  for key, theirs in other.counters { @counters.get_or_insert(key, Tallies.new()).merge(theirs) }
}
