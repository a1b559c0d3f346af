// Each call leaves a twin explained, if its plain counter gets the same call. A change or a handoff
// also goes into the history, which then still explains every other twin.

part of history

pub proof fn explains_blank(history: History, twin: Twin) {
  require twin.state.is_blank() and twin.plain.is_blank()
  claim history.explains(twin)
}

pub proof fn explains_merge(history: History, merged: Twin, a: Twin, b: Twin) {
  require history.explains(a) and history.explains(b)
  require merged.state.is_merge_of(a.state, b.state) and merged.plain.is_merge_of(a.plain, b.plain)
  claim history.explains(merged)
  claim every replica: ReplicaId {
    if history.is_current(a, replica) or history.is_current(b, replica) {
      history.is_current(merged, replica)
    }
  }

  prove every replica: ReplicaId {
    history.explains_entry(history.counted(a), replica)
      and history.explains_entry(history.counted(b), replica)
  }

  halves_merge(history, history.counted(merged), history.counted(a), history.counted(b))
  halves_merge(history, history.cleared(merged), history.cleared(a), history.cleared(b))
}

proof fn halves_merge(history: History, merged: Half, a: Half, b: Half) {
  require history.explains_half(a) and history.explains_half(b)
  require every replica: ReplicaId { merged.of(replica) == a.of(replica).newer(b.of(replica)) }
  require merged.plain.is_merge_of(a.plain, b.plain)
  claim history.explains_half(merged)

  handoffs = history.handoffs
  prove every replica: ReplicaId { history.explains_entry(merged, replica) } by {
    prove history.explains_entry(a, replica) and history.explains_entry(b, replica)

    // One half has seen each handoff to this replica that the other has.
    prove a.has_seen_all(b, handoffs, replica) or b.has_seen_all(a, handoffs, replica)

    // If it has seen more, it has no less of the replica's own changes. So the larger tally is the
    // larger in both of its parts.
    prove a.has_seen_all(b, handoffs, replica) or b.plain.of(replica).covers(a.plain.of(replica))
    prove b.has_seen_all(a, handoffs, replica) or a.plain.of(replica).covers(b.plain.of(replica))
    compare_inherited(a, b, handoffs, replica)
    compare_inherited(merged, a, handoffs, replica)
    compare_inherited(merged, b, handoffs, replica)
  }
}

spec fn Half.has_seen_all(self, other: Half, handoffs: [Handoff], heir: ReplicaId) -> Bool {
  every handoff in handoffs {
    if handoff.heir == heir and other.has_seen(handoff) { @has_seen(handoff) }
  }
}

proof fn compare_inherited(a: Half, b: Half, handoffs: [Handoff], heir: ReplicaId) {
  claim if a.has_seen_all(b, handoffs, heir) {
    a.inherited(handoffs, heir).covers(b.inherited(handoffs, heir))
  }

  claim if b.has_seen_all(a, handoffs, heir) {
    b.inherited(handoffs, heir).covers(a.inherited(handoffs, heir))
  }

  if handoffs.size > 0 { compare_inherited(a, b, handoffs[..handoffs.size - 1], heir) }
}

proof fn same_halves(history: History, now: Half, was: Half) {
  require history.explains_half(was)
  require every replica: ReplicaId {
    now.of(replica) == was.of(replica) and now.plain.of(replica) == was.plain.of(replica)
  }

  claim history.explains_half(now)

  prove every replica: ReplicaId { history.explains_entry(now, replica) }
}

// A call on another key changes nothing here, and nor does a repeated handoff.
pub proof fn explains_same(history: History, after: Twin, before: Twin) {
  require history.explains(before) and identical(after.plain, before.plain)
  require every replica: ReplicaId {
    after.state.counted(history.key, replica) == before.state.counted(history.key, replica)
      and after.state.cleared(history.key, replica) == before.state.cleared(history.key, replica)
  }

  claim history.explains(after)

  same_halves(history, history.counted(after), history.counted(before))
  same_halves(history, history.cleared(after), history.cleared(before))
}

pub proof fn explains_reset(history: History, after: Twin, before: Twin) {
  require history.is_sound() and history.explains(before)
  require after.state.is_after_reset(before.state, history.key)
  require after.plain.is_after_reset(before.plain)
  claim history.explains(after)

  same_halves(history, history.counted(after), history.counted(before))
  if before.state.has_key(history.key) {
    // What's cleared is now what was counted.
    same_halves(history, history.cleared(after), history.counted(before))
  } else {
    // The reset did nothing, and the plain counter had nothing to clear either.
    has_plain_value(history, before)
    same_halves(history, history.cleared(after), history.cleared(before))
  }
}

// The plain counter needn't be reset again, since that would leave it as it is.
pub proof fn explains_forgetting(history: History, after: Twin, before: Twin) {
  require history.is_sound() and history.explains(before)
  require after.state.is_after_redundant_resets(before.state)
    and identical(after.plain, before.plain)
  claim history.explains(after)

  (now, was) = (history.cleared(after), history.cleared(before))
  if every replica: ReplicaId { now.of(replica) == was.of(replica) } {
    explains_same(history, after, before)
  } else {
    has_plain_value(history, before)
    same_halves(history, history.counted(after), history.counted(before))
    same_halves(history, now, history.counted(before))
  }
}

pub proof fn explains_add(
  later: History,
  after: Twin,
  history: History,
  before: Twin,
  author: ReplicaId,
  amount: Int,
) {
  require history.explains(before) and history.is_current(before, author)
  require not history.has_given(author)
  require identical(later, History { ..history, changes: later.changes })
  require later.changes.is_after_add(history.changes, author, amount)
  require after.state.is_after_add(before.state, author, history.key, amount)
  require after.plain.is_after_add(before.plain, author, amount)
  claim later.explains(after) and later.extends(history)

  prove every half: Half { not history.explains_half(half) or later.explains_half(half) }

  (now, was) = (history.counted(after), history.counted(before))
  prove later.explains_half(was)
  prove every replica: ReplicaId { later.explains_entry(now, replica) } by {
    prove later.explains_entry(was, replica)
    compare_inherited(now, was, history.handoffs, replica)
  }

  prove later.explains_half(now)
  same_halves(later, history.cleared(after), history.cleared(before))
}

pub spec fn History.has_noted(self, before: History, device: DeviceId, heir: Text) -> Bool {
  if before.has_given(:device(device)) {
    identical(self, before)
  } else {
    @is_after_handoff(before, device, heir)
  }
}

// A hub accepts an offer with a device's final tally, which no other hub has taken.
pub proof fn explains_accept(
  later: History,
  after: Twin,
  history: History,
  before: Twin,
  offer: Twin,
  device: DeviceId,
  heir: Text,
) {
  require history.is_sound() and history.explains(before) and history.explains(offer)
  require history.is_current(before, :permanent(heir))
    and history.is_current(offer, :device(device))
  require if history.has_given(:device(device)) { before.state.has_left(:device(device)) }
  require later.has_noted(history, device, heir)
  require after.state.is_after_accepting(before.state, offer.state, device, heir)
  require after.plain.is_merge_of(before.plain, offer.plain)
  claim later.is_sound() and later.explains(after) and later.extends(history)
  claim later.is_current(after, :permanent(heir))

  prove every heard: State {
    every retired: State {
      if heard.is_merge_of(before.state, offer.state)
          and retired.is_after_handoff(heard, device, heir)
          and after.state.is_after_dropping_entries(retired) {
        later.is_sound()
          and later.explains(after)
          and later.extends(history)
          and later.is_current(after, :permanent(heir))
      }
    }
  } by {
    (first, second) = (Twin { ..after, state: heard }, Twin { ..after, state: retired })
    explains_merge(history, first, before, offer)
    if history.has_given(:device(device)) {
      explains_same(history, second, first)
    } else {
      explains_handoff(later, second, history, first, device, heir)
    }

    explains_forgetting(later, after, second)
    prove every replica: ReplicaId {
      after.state.counted(history.key, replica).has_left
        == (replica == :device(device) or heard.counted(history.key, replica).has_left)
    }
  }
}

spec fn History.is_after_handoff(self, before: History, device: DeviceId, heir: Text) -> Bool {
  handoff = Handoff { giver: :device(device), heir: :permanent(heir), changes: before.changes }
  identical(self, History { ..before, handoffs: @handoffs })
    and identical(@handoffs, before.handoffs + [handoff])
}

// A device's first handoff, at a hub that has its final tally.
proof fn explains_handoff(
  later: History,
  after: Twin,
  history: History,
  before: Twin,
  device: DeviceId,
  heir: Text,
) {
  require history.is_sound() and history.explains(before)
  require history.is_current(before, :permanent(heir))
    and history.is_current(before, :device(device))
  require not history.has_given(:device(device)) and later.is_after_handoff(history, device, heir)
  require after.state.is_after_handoff(before.state, device, heir)
  require identical(after.plain, before.plain)
  claim later.is_sound() and later.explains(after) and later.extends(history)

  prove every half: Half {
    if history.explains_half(half) { later.explains_half(half) }
  } by {
    unseen_handoff(later, history, half, device, heir)
  }

  seen_handoff(later, history.counted(after), history, history.counted(before), device, heir)
  same_halves(later, history.cleared(after), history.cleared(before))
}

proof fn unseen_handoff(
  later: History,
  history: History,
  half: Half,
  device: DeviceId,
  heir: Text,
) {
  require history.explains_half(half)
  require not history.has_given(:device(device)) and later.is_after_handoff(history, device, heir)
  claim later.explains_half(half)

  prove every replica: ReplicaId { later.explains_entry(half, replica) }
}

proof fn seen_handoff(
  later: History,
  now: Half,
  history: History,
  was: Half,
  device: DeviceId,
  heir: Text,
) {
  require history.is_sound() and history.explains_half(was) and identical(now.plain, was.plain)
  require not history.has_given(:device(device)) and later.is_after_handoff(history, device, heir)
  require was.plain.of(:device(device)) == history.changes.of(:device(device))
  require was.plain.of(:permanent(heir)) == history.changes.of(:permanent(heir))
  require every handoff in history.handoffs {
    handoff.heir != :permanent(heir) or was.has_seen(handoff)
  }

  require not now.is_cleared and not was.is_cleared and now.key == was.key
  require now.state.is_after_handoff(was.state, device, heir)
  claim later.explains_half(now)

  prove identical(later.handoffs[..later.handoffs.size - 1], history.handoffs)
  prove history.explains_entry(was, :device(device))
  prove every handoff in history.handoffs { now.has_seen(handoff) == was.has_seen(handoff) }
  prove every replica: ReplicaId { later.explains_entry(now, replica) } by {
    prove history.explains_entry(was, replica)
    compare_inherited(now, was, history.handoffs, replica)
  }

  prove every handoff in later.handoffs { now.sees_all_or_none(handoff) }
}

// Nobody knows more of a replica's tally than a twin that's current for it, unless the replica has
// left and that twin hasn't heard.
pub proof fn knows_most(history: History, ours: Twin, theirs: Twin, replica: ReplicaId) {
  require history.explains(ours) and history.explains(theirs) and history.is_current(ours, replica)
  require ours.state.has_left(replica) or not history.has_given(replica)
  claim ours.state.counted(history.key, replica).covers(theirs.state.counted(history.key, replica))

  (a, b) = (history.counted(ours), history.counted(theirs))
  prove history.explains_entry(a, replica) and history.explains_entry(b, replica)
  compare_inherited(a, b, history.handoffs, replica)
}
