// The laws that span several calls. This file is only here for its proofs, and users can't import
// it. The claims in counters.stet tie each public call to the State method that's used here.

import ./ids { DeviceId, ReplicaId }
import ./state { State }

fn merged(a: State, b: State) -> State {
  claim result.is_merge_of(a, b)

  var both = copy a
  both.merge(b)
  both
}

// Merging loses nothing and invents nothing.
fn merged_all(updates: [State]) -> State {
  claim every update in updates { result.has_heard(update) }
  claim every other: State {
    if every update in updates { other.has_heard(update) } { other.has_heard(result) }
  }

  var heard = State.new()
  for at, update in updates {
    invariant every earlier in updates[..at] { heard.has_heard(earlier) }
    invariant every other: State {
      if every earlier in updates[..at] { other.has_heard(earlier) } { other.has_heard(heard) }
    }

    heard.merge(update)
  }

  heard
}

// Two replicas that merge the same updates agree, whatever the order and however many repeats.
pub fn replicas_converge(ours: [State], theirs: [State], key: Text) -> (State, State) {
  proved require every update in ours {
    any same in theirs { identical(same, update) }
  }

  proved require every update in theirs {
    any same in ours { identical(same, update) }
  }

  claim result.0.net(key) == result.1.net(key)

  (a, b) = (merged_all(ours), merged_all(theirs))
  proof state.same_knowledge_same_values(a, b, key)
  (a, b)
}

// What a reset has seen stays cleared, when a message from before it turns up late.
pub fn reset_stays(edit replica: State, late: State, key: Text) {
  proved require replica.has_heard(late)
  claim replica.net(key) == 0

  replica.reset(key)
  spec after_reset = replica
  replica.merge(late)
  proof state.same_knowledge_same_values(replica, after_reset, key)
}

// A change counts in full at a replica that hadn't seen it, whatever that replica has reset. The
// result is that replica after it hears from the author, without the change and with it.
pub fn unseen_change_survives(
  take ours: State,
  theirs: State,
  author: ReplicaId,
  key: Text,
  amount: Int,
) -> (State, State) {
  proved require not ours.has_left(author)

  // Nobody knows more of a replica's tally than it does.
  proved require ours.counted(key, author).covers(theirs.counted(key, author))
  claim result.1.net(key) == result.0.net(key) + amount

  without = merged(theirs, ours)
  ours.add(author, key, amount)
  with_change = merged(theirs, ours)
  proof state.values_differ_at(with_change, without, key, author, author)
  (without, with_change)
}

// A handoff makes no difference to any value, at a replica that missed it and may have reset the
// counter meanwhile. The result is that replica after it hears from the hub, without the handoff
// and with it.
pub fn handoff_changes_no_value(
  take hub: State,
  theirs: State,
  device: DeviceId,
  name: Text,
  key: Text,
) -> (State, State) {
  // The hub has the device's final tally, which no other hub has taken, and knows its own.
  proved require hub.counted(key, :device(device)).covers(theirs.counted(key, :device(device)))
  proved require hub.counted(key, :permanent(name)).covers(theirs.counted(key, :permanent(name)))
  claim result.1.net(key) == result.0.net(key)

  without = merged(theirs, hub)
  hub.retire(device, name)
  with_handoff = merged(theirs, hub)
  proof state.values_differ_at(with_handoff, without, key, :device(device), :permanent(name))
  (without, with_handoff)
}
