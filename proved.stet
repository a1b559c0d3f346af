// The laws that span several calls. This file is only here for its proofs, and users can't import
// it. The claims in counters.stet tie each public call to the State method that's used here.

import ./ids { DeviceId, ReplicaId }
import ./runs
import ./state { State }
import ./tallies

fn merged(a: State, b: State) -> State {
  claim result.is_merge_of(a, b)

  var both = copy a
  both.merge(b)
  both
}

// Merging loses nothing and invents nothing.
fn merged_all(updates: [State]) -> State {
  claim every update in updates { result.has_heard(update) }
  claim every other: State {
    if every update in updates { other.has_heard(update) } { other.has_heard(result) }
  }

  var heard = State.new()
  for at, update in updates {
    invariant every earlier in updates[..at] { heard.has_heard(earlier) }
    invariant every other: State {
      if every earlier in updates[..at] { other.has_heard(earlier) } { other.has_heard(heard) }
    }

    heard.merge(update)
  }

  heard
}

// Two replicas that merge the same updates agree, whatever the order and however many repeats.
pub fn replicas_converge(ours: [State], theirs: [State], key: Text) -> (State, State) {
  proved require every update in ours {
    any same in theirs { identical(same, update) }
  }

  proved require every update in theirs {
    any same in ours { identical(same, update) }
  }

  claim result.0.net(key) == result.1.net(key)

  (a, b) = (merged_all(ours), merged_all(theirs))
  proof state.same_knowledge_same_values(a, b, key)
  (a, b)
}

// What a reset has seen stays cleared, when a message from before it turns up late.
pub fn reset_stays(edit replica: State, late: State, key: Text) {
  proved require replica.has_heard(late)
  claim replica.net(key) == 0

  replica.reset(key)
  spec after_reset = replica
  replica.merge(late)
  proof state.same_knowledge_same_values(replica, after_reset, key)
}

// A change counts in full at a replica that hadn't seen it, whatever that replica has reset. The
// result is that replica after it hears from the author, without the change and with it.
pub fn unseen_change_survives(
  take ours: State,
  theirs: State,
  author: ReplicaId,
  key: Text,
  amount: Int,
) -> (State, State) {
  proved require not ours.has_left(author)

  // Nobody knows more of a replica's tally than it does.
  proved require ours.counted(key, author).covers(theirs.counted(key, author))
  claim result.1.net(key) == result.0.net(key) + amount

  without = merged(theirs, ours)
  ours.add(author, key, amount)
  with_change = merged(theirs, ours)
  proof state.values_differ_at(with_change, without, key, author, author)
  (without, with_change)
}

// A handoff makes no difference to any value, at a replica that missed it and may have reset the
// counter meanwhile. The result is that replica after it hears from the hub, without the handoff
// and with it.
pub fn handoff_changes_no_value(
  take hub: State,
  theirs: State,
  device: DeviceId,
  name: Text,
  key: Text,
) -> (State, State) {
  // The hub has the device's final tally, which no other hub has taken, and knows its own.
  proved require hub.counted(key, :device(device)).covers(theirs.counted(key, :device(device)))
  proved require hub.counted(key, :permanent(name)).covers(theirs.counted(key, :permanent(name)))
  claim result.1.net(key) == result.0.net(key)

  without = merged(theirs, hub)
  hub.retire(device, name)
  with_handoff = merged(theirs, hub)
  proof state.values_differ_at(with_handoff, without, key, :device(device), :permanent(name))
  (without, with_handoff)
}

// Nor does the rest of `accept`, which drops cleared entries, whatever reset is still on its way.
// The result is a replica that has such a reset, after it hears from the hub, without the drop and
// with it.
pub fn forgetting_changes_no_value(
  take hub: State,
  theirs: State,
  past: [State],
  key: Text,
) -> (State, State) {
  // What the hub has cleared was once counted, and `past` leads from that to what it counts now.
  proved require is_run(past, theirs, key) and every replica: ReplicaId {
    past[0].counted(key, replica) == hub.cleared(key, replica)
      and past[past.size - 1].counted(key, replica) == hub.counted(key, replica)
  }

  claim result.1.net(key) == result.0.net(key)

  spec before = hub
  without = merged(theirs, hub)
  hub.forget_cleared()
  with_drop = merged(theirs, hub)
  (first, last) = resets_at_both_ends(past, theirs, key)
  proof tallies.same_nets(with_drop.all_counted(key), without.all_counted(key))
  proof tallies.same_nets(first.all_cleared(key), without.all_cleared(key))
  proof same_gross(past[0].all_counted(key), before.all_cleared(key))
  proof same_gross(past[past.size - 1].all_counted(key), before.all_counted(key))
  proof {
    if every replica: ReplicaId { hub.cleared(key, replica) == before.cleared(key, replica) } {
      tallies.same_nets(with_drop.all_cleared(key), without.all_cleared(key))
    } else {
      tallies.same_nets(with_drop.all_cleared(key), last.all_cleared(key))
    }
  }

  (without, with_drop)
}

proof fn same_gross(a: tallies.Tallies, b: tallies.Tallies) {
  require every replica: ReplicaId { a.of(replica) == b.of(replica) }
  claim a.gross() == b.gross()

  tallies.gross_grows(a, b)
  tallies.gross_grows(b, a)
}

// Each of these states comes from the one before by new changes to the key, or by one handoff.
spec fn is_run(past: [State], theirs: State, key: Text) -> Bool {
  past.size > 0
    and (every state in past { state.has_key(key) })
    and every at in 1..past.size { is_step(past[at], past[at - 1], theirs, key) }
}

spec fn is_step(after: State, before: State, theirs: State, key: Text) -> Bool {
  has_grown(after, before, key) or any device: DeviceId {
    any heir: Text { is_handoff(after, before, theirs, key, device, heir) }
  }
}

spec fn has_grown(after: State, before: State, key: Text) -> Bool {
  every replica: ReplicaId {
    after.has_left(replica) == before.has_left(replica)
      and after.counted(key, replica).totals.covers(before.counted(key, replica).totals)
  }
}

// A handoff that their resets either came before, or saw the whole of.
spec fn is_handoff(
  after: State,
  before: State,
  theirs: State,
  key: Text,
  device: DeviceId,
  heir: Text,
) -> Bool {
  (giver, taker) = (ReplicaId.device(device), ReplicaId.permanent(heir))
  after.is_after_handoff(before, device, heir)
    and after.all_counted(key).gross() == before.all_counted(key).gross()
    and if theirs.cleared(key, giver).has_left {
      theirs.cleared(key, taker).covers(after.counted(key, taker))
    } else {
      before.counted(key, giver).covers(theirs.cleared(key, giver))
        and before.counted(key, taker).covers(theirs.cleared(key, taker))
    }
}

spec fn has_reset(heard: State, theirs: State, seen: State, key: Text) -> Bool {
  every replica: ReplicaId {
    heard.cleared(key, replica) == theirs.cleared(key, replica).newer(seen.counted(key, replica))
  }
}

fn hear_reset(theirs: State, take seen: State, key: Text) -> State {
  proved require seen.has_key(key)
  claim has_reset(result, theirs, old seen, key)

  seen.reset(key)
  merged(theirs, seen)
}

// If nothing was added during a run, a reset at its end clears as much as one at its start.
fn resets_at_both_ends(past: [State], theirs: State, key: Text) -> (State, State) {
  proved require is_run(past, theirs, key)
  claim has_reset(result.0, theirs, past[0], key)
  claim has_reset(result.1, theirs, past[past.size - 1], key)
  claim if past[past.size - 1].all_counted(key).gross() == past[0].all_counted(key).gross() {
    result.1.all_cleared(key).net() == result.0.all_cleared(key).net()
  }

  first = hear_reset(theirs, past[0], key)
  var last = copy first
  for at in 1..past.size {
    invariant has_reset(last, theirs, past[at - 1], key)
    invariant past[at - 1].all_counted(key).gross().covers(past[0].all_counted(key).gross())
    invariant if past[at - 1].all_counted(key).gross() == past[0].all_counted(key).gross() {
      last.all_cleared(key).net() == first.all_cleared(key).net()
    }

    next = hear_reset(theirs, past[at], key)
    proof step_clears_no_more(past[at], past[at - 1], next, last, theirs, key)
    last = next
  }

  (first, last)
}

proof fn step_clears_no_more(
  after: State,
  before: State,
  next: State,
  last: State,
  theirs: State,
  key: Text,
) {
  require is_step(after, before, theirs, key)
  require has_reset(next, theirs, after, key) and has_reset(last, theirs, before, key)
  claim after.all_counted(key).gross().covers(before.all_counted(key).gross())
  claim if after.all_counted(key).gross() == before.all_counted(key).gross() {
    next.all_cleared(key).net() == last.all_cleared(key).net()
  }

  if has_grown(after, before, key) {
    tallies.gross_grows(after.all_counted(key), before.all_counted(key))
    if after.all_counted(key).gross() == before.all_counted(key).gross() {
      tallies.same_nets(next.all_cleared(key), last.all_cleared(key))
    }
  } else {
    prove every device: DeviceId {
      every heir: Text {
        if is_handoff(after, before, theirs, key, device, heir) {
          next.all_cleared(key).net() == last.all_cleared(key).net()
        }
      }
    } by {
      if is_handoff(after, before, theirs, key, device, heir) {
        tallies.nets_differ_at(
          next.all_cleared(key),
          last.all_cleared(key),
          :device(device),
          :permanent(heir),
        )
      }
    }
  }
}

// Once a handoff has found a key wholly cleared, the device's entry is gone from the hub, and from
// any replica that hears from it. The result is that replica.
pub fn entry_stays_dropped(edit hub: State, theirs: State, device: DeviceId, key: Text) -> State {
  proved require hub.has_left(:device(device)) and hub.is_wholly_cleared(key)

  // The device changed this key, so the hub has its entry or has already dropped it.
  proved require hub.has_entry(key, :device(device)) or hub.cleared(key, :device(device)).has_left
  claim not result.has_entry(key, :device(device))

  hub.forget_cleared()
  merged(theirs, hub)
}
