// The laws that span several calls. This file is only here for its proofs, and users can't import
// it. The claims in counters.stet tie each public call to the State method that's used here, and
// runs.stet has the laws about whole runs.

import ./counters { CatchUp, Device, Offer, Permanent, Receipt, Request, ShortOffer, Update }
import ./history { History, Twin }
import ./ids { DeviceId, ReplicaId }
import ./plain { Plain }
import ./runs { World, merged }
import ./stamps { Wanted }
import ./state { News, State }

// Merging loses nothing and invents nothing.
fn merged_all(updates: [State]) -> State {
  claim every update in updates { result.has_heard(update) }
  claim every other: State {
    if every update in updates { other.has_heard(update) } { other.has_heard(result) }
  }

  var heard = State.new()
  for at, update in updates {
    invariant every earlier in updates[..at] { heard.has_heard(earlier) }
    invariant every other: State {
      if every earlier in updates[..at] { other.has_heard(earlier) } { other.has_heard(heard) }
    }

    heard.merge(update)
  }

  heard
}

// Two replicas that merge the same updates agree, whatever the order and however many repeats.
pub fn replicas_converge(ours: [State], theirs: [State], key: Text) -> (State, State) {
  proved require every update in ours {
    any same in theirs { identical(same, update) }
  }

  proved require every update in theirs {
    any same in ours { identical(same, update) }
  }

  claim result.0.net(key) == result.1.net(key)

  (a, b) = (merged_all(ours), merged_all(theirs))
  proof state.same_knowledge_same_values(a, b, key)
  (a, b)
}

// A state that's written can be read, and has the same values, at once and after any later update.
// The result is the state after that update, without the trip and with it.
pub fn writing_changes_no_value(replica: State, late: State, key: Text) -> (State, State)? {
  claim result is some((without, with_trip)) and with_trip.net(key) == without.net(key)

  restored = try read_back(replica, key)
  (without, with_trip) = (merged(replica, late), merged(restored, late))
  proof state.same_knowledge_same_values(without, with_trip, key)
  (without, with_trip)
}

pub fn read_back(replica: State, key: Text) -> State? {
  claim result is some(restored)
    and restored.has_heard(replica)
    and replica.has_heard(restored)
    and restored.net(key) == replica.net(key)

  restored = try State.from_stand_in(replica.stand_in())
  proof state.same_knowledge_same_values(restored, replica, key)
  restored
}

// News that's written can be read, and has lost nothing, though counted entries were left out.
pub fn news_reads_back(news: News) -> News? {
  claim result is some(restored)
    and restored.since == news.since
    and restored.until == news.until
    and restored.state.has_heard(news.state)
    and news.state.has_heard(restored.state)

  News.from_stand_in(news.stand_in())
}

// What a reset has seen stays cleared, when a message from before it turns up late.
pub fn reset_stays(edit replica: State, late: State, key: Text) {
  proved require replica.has_heard(late)
  claim replica.net(key) == 0

  replica.reset(key)
  spec after_reset = replica
  replica.merge(late)
  proof state.same_knowledge_same_values(replica, after_reset, key)
}

// A change counts in full at a replica that hadn't seen it, whatever that replica has reset. The
// result is that replica after it hears from the author, without the change and with it.
pub fn unseen_change_survives(
  take ours: State,
  theirs: State,
  author: ReplicaId,
  key: Text,
  amount: Int,
) -> (State, State) {
  proved require not ours.has_left(author)

  // Nobody knows more of a replica's tally than it does.
  proved require ours.counted(key, author).covers(theirs.counted(key, author))
  claim result.1.net(key) == result.0.net(key) + amount

  without = merged(theirs, ours)
  ours.add(author, key, amount)
  with_change = merged(theirs, ours)
  proof state.values_differ_at(with_change, without, key, author, author)
  (without, with_change)
}

// A handoff makes no difference to any value, at a replica that missed it and may have reset the
// counter meanwhile. The result is that replica after it hears from the hub, without the handoff
// and with it.
pub fn handoff_changes_no_value(
  take hub: State,
  theirs: State,
  device: DeviceId,
  name: Text,
  key: Text,
) -> (State, State) {
  // The hub has the device's final tally, which no other hub has taken, and knows its own.
  proved require hub.counted(key, :device(device)).covers(theirs.counted(key, :device(device)))
  proved require hub.counted(key, :permanent(name)).covers(theirs.counted(key, :permanent(name)))
  claim result.1.net(key) == result.0.net(key)

  without = merged(theirs, hub)
  spec (given, kept) = (hub.counted(key, :device(device)), hub.counted(key, :permanent(name)))
  hub.retire(device, name)
  with_handoff = merged(theirs, hub)

  // The device's tally has only moved to the hub's name.
  prove without.counted(key, :device(device)).totals == given.totals
  prove without.counted(key, :permanent(name)).totals == kept.totals
  prove with_handoff.counted(key, :device(device)).totals.net() == 0
  prove with_handoff.counted(key, :permanent(name)).totals == kept.totals.plus(given.totals)
  proof state.values_differ_at(with_handoff, without, key, :device(device), :permanent(name))
  (without, with_handoff)
}

// Nor does the rest of `accept`, which drops cleared entries, whatever reset is still on its way.
// The result is a replica that has such a reset, after it hears from the hub, without the drop and
// with it.
pub fn forgetting_changes_no_value(
  take hub: State,
  hub_plain: Plain,
  theirs: State,
  their_plain: Plain,
  past: History,
) -> (State, State) {
  // Both states come from the same run.
  proved require past.is_sound()
    and past.explains(Twin { state: hub, plain: hub_plain })
    and past.explains(Twin { state: theirs, plain: their_plain })

  claim result.1.net(past.key) == result.0.net(past.key)

  spec before = Twin { state: hub, plain: hub_plain }
  without = merged(theirs, hub)
  hub.forget_cleared()
  with_drop = merged(theirs, hub)

  // Both results have the value of this one plain counter.
  var plain = copy their_plain
  plain.merge(hub_plain)
  proof {
    (after, other) = (Twin { ..before, state: hub }, Twin { state: theirs, plain: their_plain })
    history.explains_forgetting(past, after, before)
    history.explains_merge(past, Twin { state: without, plain }, other, before)
    history.explains_merge(past, Twin { state: with_drop, plain }, other, after)
    history.has_plain_value(past, Twin { state: without, plain })
    history.has_plain_value(past, Twin { state: with_drop, plain })
  }

  (without, with_drop)
}

// Once a handoff has found a key wholly cleared, the device's entry is gone from the hub, and from
// any replica that hears from it. The result is that replica.
pub fn entry_stays_dropped(edit hub: State, theirs: State, device: DeviceId, key: Text) -> State {
  proved require hub.has_left(:device(device)) and hub.is_wholly_cleared(key)

  // The device changed this key, so the hub has its entry or has already dropped it.
  proved require hub.has_entry(key, :device(device)) or hub.cleared(key, :device(device)).has_left
  claim not result.has_entry(key, :device(device))

  hub.forget_cleared()
  merged(theirs, hub)
}

// The laws above, for any two replicas at any point of a run. These suppose nothing about the two
// states, so their proofs show that the calls keep each law's suppositions true.

pub fn change_survives_in_a_run(
  world: World,
  author: ReplicaId,
  other: ReplicaId,
  amount: Int,
) -> (State, State) {
  proved require world.nodes.has(author) and world.nodes.has(other)
  proved require world.nodes[author].is_counting()
  claim result.1.net(world.history.key) == result.0.net(world.history.key) + amount

  (ours, theirs) = (world.nodes[author], world.nodes[other])
  proof history.invents_nothing(world.history, ours.twin(), author)
  proof history.knows_most(world.history, ours.twin(), theirs.twin(), author)
  unseen_change_survives(ours.state(), theirs.state(), author, world.history.key, amount)
}

pub fn handoff_is_harmless_in_a_run(world: World, at: Size, other: ReplicaId) -> (State, State) {
  proved require at < world.offers.size and world.nodes.has(other)
  proved require world.nodes.has(:permanent(world.offers[at].offer.recipient))
  claim result.1.net(world.history.key) == result.0.net(world.history.key)

  (sent, theirs) = (world.offers[at], world.nodes[other])
  (device, name) = (sent.offer.device, sent.offer.recipient)
  ours = world.nodes[:permanent(name)]
  hub = merged(ours.state(), sent.offer.state)
  var plain = copy ours.plain
  plain.merge(sent.plain)
  proof {
    heard = Twin { state: hub, plain }
    history.explains_merge(world.history, heard, ours.twin(), sent.twin())
    history.knows_most(world.history, heard, theirs.twin(), :device(device))
    history.knows_most(world.history, heard, theirs.twin(), :permanent(name))
  }

  handoff_changes_no_value(hub, theirs.state(), device, name, world.history.key)
}

// The hub may have merged any resets, by any number of replicas.
pub fn forgetting_is_harmless_in_a_run(
  world: World,
  hub: ReplicaId,
  other: ReplicaId,
) -> (State, State) {
  proved require world.nodes.has(hub) and world.nodes.has(other)
  claim result.1.net(world.history.key) == result.0.net(world.history.key)

  (ours, theirs) = (world.nodes[hub], world.nodes[other])
  forgetting_changes_no_value(ours.state(), ours.plain, theirs.state(), theirs.plain, world.history)
}

// link.stet ends with this, for an answer that's overtaken by a newer one: the taker has all of the
// older one's entries, so it has whatever that leaves out. If the answer wasn't saved, the older
// one is the saved answer that its request followed.
pub fn overtaken_answer_leaves_out_nothing(
  world: World,
  taker: ReplicaId,
  newer: Size,
  older: Size,
  wanted: Wanted,
) {
  proved require world.nodes.has(taker)
    and newer < world.updates.size
    and older < world.updates.size

  spec key = world.history.key
  spec ours = world.nodes[taker].twin()
  spec later = world.updates[newer].twin()
  spec earlier = world.updates[older].twin()
  claim if ours.state.has_entries_of(later.state, key) and later.state.has_heard(earlier.state) {
    ours.state.has_entries_of(earlier.state, key)
      and ours.state.has_all_but(earlier.state, wanted, key)
  }

  whole = merged(world.nodes[taker].state(), world.updates[newer].update.state)
  var plain = copy world.nodes[taker].plain
  plain.merge(world.updates[newer].plain)
  proof {
    if ours.state.has_entries_of(later.state, key) and later.state.has_heard(earlier.state) {
      history.has_earlier_entries(world.history, ours, later, earlier, Twin { state: whole, plain })
    }
  }
}

// The calls' own claims only follow a helper that calls `save`. These pass a `save` that may fail,
// and show that there's a message just if that one ran and worked, or an answer had nothing to
// tell.

pub data Store { is_full: Bool, saved: State? }
pub data StoreFull {}

fn Store.save(edit self, state: State) fails StoreFull {
  if @is_full { fail StoreFull {} }
  @saved = state
}

spec fn Store.holds(self, state: State) -> Bool {
  @saved is some(saved) and identical(saved, state)
}

pub fn receipt_needs_a_save(edit hub: Permanent, offer: Offer, edit store: Store) -> Receipt {
  claim succeeds == (offer.recipient == hub.name and not store.is_full)
  claim if succeeds { store.holds(hub.state) }

  hub.accept(offer, replica => store.save(replica.state))
}

pub fn offer_needs_a_save(edit device: Device, recipient: Text, edit store: Store) -> Offer {
  claim succeeds == (device.recipient() == recipient and not store.is_full)
  claim if succeeds { store.holds(result.state) }

  device.hand_off(recipient, replica => store.save(replica.state))
}

pub fn new_device_needs_a_save(edit hub: Permanent, edit store: Store) -> Device {
  claim succeeds == not store.is_full
  claim if succeeds {
    store.holds(hub.state) and result.state.is_copy_of(hub.state)
  }

  hub.enroll(replica => store.save(replica.state))
}

pub fn hubs_update_needs_a_save(hub: Permanent, edit store: Store) -> Update {
  claim succeeds == not store.is_full
  claim if succeeds { store.holds(result.state) }

  hub.share(replica => store.save(replica.state))
}

pub fn devices_update_needs_a_save(device: Device, edit store: Store) -> Update {
  claim succeeds == not store.is_full
  claim if succeeds { store.holds(result.state) }

  device.share(replica => store.save(replica.state))
}

pub fn hubs_answer_needs_a_save(hub: Permanent, request: Request, edit store: Store) -> CatchUp {
  spec has_news = hub.state.has_news(request.wanted(hub.peers))
  claim succeeds == (request.sender == :permanent(hub.name) and not (has_news and store.is_full))
  claim has_news or identical(store, old store)
  claim if succeeds {
    if has_news { store.holds(hub.state) } else { result.news.tells_nothing() }
  }

  hub.answer(request, replica => store.save(replica.state))
}

pub fn devices_answer_needs_a_save(device: Device, request: Request, edit store: Store) -> CatchUp {
  spec has_news = device.state.has_news(request.wanted(device.peers))
  claim succeeds == (request.sender == :device(device.id) and not (has_news and store.is_full))
  claim has_news or identical(store, old store)
  claim if succeeds {
    if has_news { store.holds(device.state) } else { result.news.tells_nothing() }
  }

  device.answer(request, replica => store.save(replica.state))
}

pub fn short_offer_needs_a_save(
  edit device: Device,
  request: Request,
  edit store: Store,
) -> ShortOffer {
  claim succeeds
    == (request.sender == :device(device.id)
      and request.asker is :permanent(name)
      and device.recipient() == name
      and not store.is_full)
  claim if succeeds { store.holds(device.state) }

  device.hand_off_short(request, replica => store.save(replica.state))
}

pub fn short_offers_receipt_needs_a_save(
  edit hub: Permanent,
  offer: ShortOffer,
  edit store: Store,
) -> Receipt {
  claim succeeds
    == (offer.recipient == hub.name
      and hub.state.has_left(:device(offer.device))
      and not store.is_full)
  claim if succeeds { store.holds(hub.state) }

  hub.accept_short(offer, replica => store.save(replica.state))
}
