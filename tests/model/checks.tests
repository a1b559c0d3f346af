// What must be true of the replicas after each step, and of each answer that they make or take.

import counters { CatchUp, DeviceId, Request, TooLarge }
import ../wire { Author, Half, Totals }
import ./model { Handoff, Model, Snapshot, keys }
import ./network { World }
import ./node { DiskFailed, Node, Packet }

pub fn check_world(world: World) {
  states = world.nodes.map(node => node.counters())
  check_suppositions(world, states)
  for at, node in world.nodes {
    check_values(node, node.model)
    expect not wire.entries_in(states[at]).has_any(node.model.dropped)

    // All that a departed device did is on some hub's disk.
    if node.has_left() {
      final = node.final else panic("it made an offer")
      expect world.nodes[..world.scale.hubs].any(
        hub => hub.disk.model.heard.has_all(final.heard)
          and hub.disk.model.cleared.has_all(final.cleared)
      )
    }
  }
}

pub fn check_values(node: Node, model: Model) {
  var nonzero = List<Text>()
  for key in keys.sorted() {
    exact = model.value(key)
    expect node.exact_value(key).to_i128() == exact
    if Int.of(exact) is some(value) {
      expect node.value(key) == value
    } else {
      expect node.value(key) fails TooLarge { key }
    }

    if exact != 0 { nonzero.push(key) }
  }

  expect node.keys() == nonzero
}

// The laws in proved.stet suppose these. They're proved for runs without crashes or failed saves.
fn check_suppositions(world: World, states: [Map<Text, wire.Counter>]) {
  var handoffs = Map<DeviceId, Frozen<Handoff>>(), owners = Map<Author, Size>()
  for at, node in world.nodes {
    owners[node.author()] = at
    for device, handoff in node.model.departed {
      // No two hubs take the same device's tally.
      expect handoffs.get_or_insert(device, handoff).heir == handoff.heir
    }
  }

  for at, node in world.nodes {
    for key, counter in states[at] {
      expect counter.counted.tallies
        == node.model.tallies(key, node.model.heard, counter.counted.departed)
      expect counter.cleared.tallies
        == node.model.tallies(key, node.model.cleared, counter.cleared.departed)
      check_handoffs(counter.counted, key, handoffs)
      check_handoffs(counter.cleared, key, handoffs)

      // Nobody knows more of a replica's tally than it does, until it has left.
      for author, totals in counter.counted.tallies {
        if author is :device(device) and handoffs.has(device) { continue }
        expect counted(states[owners[author]], key, author).covers(totals)
      }
    }
  }
}

// What's counted has seen each handoff whole or not at all. So has what's cleared, even if it was
// merged from the resets of several replicas.
fn check_handoffs(half: Half, key: Str, handoffs: Map<DeviceId, Frozen<Handoff>>) {
  for device, handoff in handoffs {
    (giver, heir) = (Author.device(device), Author.permanent(handoff.heir))
    (given, kept) = (counted(handoff.offered, key, giver), counted(handoff.kept, key, heir))
    if half.departed.has(device) {
      expect half.of(heir).covers(kept.plus(given))
    } else {
      expect given.covers(half.of(giver)) and kept.covers(half.of(heir))
    }
  }
}

fn counted(state: Map<Text, wire.Counter>, key: Str, author: Author) -> Totals {
  if state.get(key) is some(counter) { counter.counted.of(author) } else { Totals {} }
}

// After a handoff, a wholly cleared key has the latest departed ids, or those of a key in use.
pub fn check_closed_keys(model: Model, state: Map<Text, wire.Counter>) {
  in_use = state.filter_map((key, counter) => {
    if model.is_wholly_cleared(key) { none } else { counter.cleared.departed }
  })

  for _, counter in state {
    expect counter.cleared.departed == counter.counted.departed
      or in_use.has(counter.cleared.departed)
  }
}

// Whether this replica has only heard from the asker since that last caught up from here, or since
// one enrolled the other.
pub fn has_nothing_to_tell(node: Node, request: Request, asker: Model) -> Bool {
  if asker.knows_has_left(node.author()) or node.model.knows_has_left(request.asker) {
    return false
  }

  is_from_hub = node.author() is :device(id) and request.asker == :permanent(id.issuer)
  enrolled = if is_from_hub { node.first?.serial } else { none }
  since = asker.caught_up.get(node.author())?.serial else enrolled else return false
  node.events.all(event => event.serial <= since or event.source == request.asker)
}

// An answer has no entry that's as it was when the asker last caught up from here, or when one
// enrolled the other.
pub fn check_is_short(node: Node, answer: CatchUp, asker: Model) {
  var known = List<Snapshot>()
  has_left = asker.knows_has_left(answer.sender)
  if not has_left and asker.caught_up_saved.get(answer.sender) is some(latest) {
    known.push(latest)
  }

  // An answer without a save left out the asker's own news. A crash may have lost that since, and
  // nothing says whose it was once the asker has left.
  if not has_left
      and asker.caught_up.get(answer.sender) is some(latest)
      and node.model.answered.has(latest.serial)
      and not node.model.knows_has_left(answer.asker) {
    known.push(latest)
  }

  if answer.sender is :device(id)
      and answer.asker == :permanent(id.issuer)
      and node.first is some(first) {
    known.push(first)
  }

  for key, sent in wire.counters_in_catch_up(answer) {
    for snapshot in known {
      was = snapshot.counters.get(key) else continue
      expect sent.counted.tallies.all((author, totals) => was.counted.of(author) != totals)
      expect sent.cleared.tallies.all((author, totals) => was.cleared.of(author) != totals)
    }
  }
}

// Only a restart from before the request, or the sender's departure, is a reason to refuse.
pub fn may_refuse(node: Node, sender: Author, packet: Packet) -> Bool {
  not node.model.asked.has(packet.request) or node.model.knows_has_left(sender)
}

// The twin is the node as it was. Given the whole message, it ends up with the same entries.
pub fn check_full_effect(edit node: Node, take twin: Node, packet: Packet) {
  whole = packet.whole else panic("an answer has one")
  _ = twin.receive(Packet { message: whole, model: packet.model }, :saved) catch DiskFailed(_) {
    panic("it saves")
  }

  (ours, theirs) = (node.counters(), twin.counters())
  expect ours.size == theirs.size
  for key, counter in theirs {
    expect ours[key].counted == counter.counted
      and ours[key].cleared.tallies == counter.cleared.tallies
  }

  node.model = twin.model
}
