// Keyed counters that replicas raise, lower and reset independently, and that converge. A device
// that leaves hands its tally to a permanent replica, so that the state stays small.
//
// Each call that makes a message takes a `save` function, and calls it first. A replica that forgot
// in a crash what it had already told others would go on to contradict itself. So an answer that
// tells nothing needs no save.

pub module

part catching_up

import big { Integer }
import bytes { Bytes }
import ./ids
import ./peers { Peers, Side, enrolled_by, hear_news, hear_state }
import ./stamps { Version, Wanted }
import ./state { News, Stamps, State }

pub type DeviceId = ids.DeviceId

// `:permanent(name)` or `:device(id)`.
pub type ReplicaId = ids.ReplicaId

// All that a replica has heard. Any replica can merge it, late, out of order or more than once.
pub type Update { internal readonly state: State }

// A device's request that one permanent replica take over its tally. Any replica may carry it.
pub type Offer {
  pub readonly device: DeviceId,
  pub readonly recipient: Text,
  internal readonly state: State,
}

// A permanent replica's word that it has saved a device's tally as its own.
pub type Receipt { pub readonly device: DeviceId, pub readonly keeper: Text }

pub Update is Bytes
pub Offer is Bytes
pub Receipt is Bytes

// The device has begun its handoff, so its tally is final.
pub data Leaving {}

Leaving is Shown {
  fn text(self) -> Text { "the device is leaving, and can't make any more changes" }
}

pub type HandoffError = already_offered_to(Text) | offer_is_for(Text) | wrong_receipt

HandoffError is Shown {
  fn text(self) -> Text {
    match self {
      :already_offered_to(name) => "the device has already offered its tally to {name}"
      :offer_is_for(name) => "the offer is for another replica, {name}"
      :wrong_receipt => "the receipt doesn't answer this device's offer"
    }
  }
}

// A counter's value doesn't fit in an Int. `exact_value` still returns it.
pub data TooLarge { key: Text }

TooLarge is Shown {
  fn text(self) -> Text { "the counter {@key} doesn't fit in 64 bits" }
}

spec fn fits_in_int(value: Int) -> Bool { Int.min_value() <= value <= Int.max_value() }

fn value_as_int(state: State, key: Str) -> Int fails TooLarge {
  claim if fits_in_int(state.net(key)) { succeeds and result == state.net(key) } else { fails }

  state.value(key).to_int() else fail TooLarge { key }
}

// A claim can't name a callback's calls, so it names this function's.
fn call_save<Replica: Any, E>(replica: Replica, save: fn(Replica) fails E) fails E { save(replica) }

// A replica that stays for good, such as a server. It can't be copied, since two replicas with one
// name would overwrite each other's counts.
pub unique type Permanent {
  pub readonly name: Text,
  internal readonly enrolled: Size,
  internal readonly state: State,
  internal readonly peers: Peers = Peers.new(),
}
  // Only `enroll` changes the count of devices, and it raises it. So no id is given out twice.
  claim every method { @name == old @name }
  claim every method except [enroll] { @enrolled == old @enrolled }
  // Every change is stamped, so that a catch-up can't miss it.
  claim every method except [catch_up] { @side().is_after_change((old self).side()) }

spec fn Permanent.side(self) -> Side { Side { state: @state, peers: @peers } }

data SavedPermanent {
  name: Text,
  enrolled: Size,
  state: State,
  stamps: Stamps?,
  peers: Peers = Peers.new(),
}

spec fn SavedPermanent.is_copy_of(self, replica: Permanent) -> Bool {
  replica.name == @name
    and replica.enrolled == @enrolled
    and replica.state.is_copy_of(@state)
    and identical(replica.peers, @peers)
}

pub Permanent is StandIn {
  fn stand_in(self) -> SavedPermanent {
    claim result.is_copy_of(self) and result.state.takes(result.stamps)

    SavedPermanent {
      name: @name,
      enrolled: @enrolled,
      state: @state,
      stamps: @state.stamps(),
      peers: @peers,
    }
  }

  fn from_stand_in(take saved: SavedPermanent) -> Permanent? {
    claim (result is not none) == (old saved).state.takes((old saved).stamps)
    claim if result is some(restored) { (old saved).is_copy_of(restored) }

    state = try (take saved.state).with_saved_stamps(saved.stamps)
    Permanent { name: saved.name, enrolled: saved.enrolled, state, peers: saved.peers }
  }
}

pub Permanent is Bytes

// Starts a replica. No other permanent replica may ever have had this name.
pub fn Permanent.new(name: Str) -> Permanent {
  claim result.name == name and result.enrolled == 0 and result.state.is_blank()
  claim result.side().is_new()

  Permanent { name, enrolled: 0, state: State.new() }
}

// Returns a counter's value, which is 0 for a key that was never used.
pub fn Permanent.value(self, key: Str) -> Int fails TooLarge {
  claim if fits_in_int(@state.net(key)) { succeeds and result == @state.net(key) } else { fails }

  value_as_int(@state, key)
}

pub fn Permanent.exact_value(self, key: Str) -> Integer {
  claim result.value() == @state.net(key)

  @state.value(key)
}

// Returns the keys whose values aren't 0, sorted.
pub fn Permanent.keys(self) -> List<Text> {
  claim @state.has_nonzero_keys(result)

  @state.nonzero_keys()
}

// Raises a counter, or lowers it if the amount is negative.
pub fn Permanent.add(edit self, key: Str, amount: Int) {
  claim @state.is_after_add(old @state, :permanent(@name), key, amount)

  @state.add(:permanent(@name), key, amount)
}

// Clears the changes to a counter that this replica has heard of. Any others still count.
pub fn Permanent.reset(edit self, key: Str) {
  claim @state.is_after_reset(old @state, key)

  @state.reset(key)
}

// Saves this replica, and returns an update for any other.
pub fn Permanent.share<E>(self, save: fn(Permanent) fails E) -> Update fails E {
  claim before call_save<Permanent>(saved, _) { identical(saved, self) }
  claim succeeds == (call_save returned _)
  claim if succeeds { identical(result.state, @state) }

  call_save(self, save)
  Update { state: @state }
}

pub fn Permanent.merge(edit self, update: Update) {
  claim @state.is_merge_of(old @state, update.state)

  hear_state(edit @state, edit @peers, update.state)
}

// Saves this replica, and returns a new device that has heard all that it has. Send that to just
// one place. If it's lost on the way, enroll another.
pub fn Permanent.enroll<E>(edit self, save: fn(Permanent) fails E) -> Device fails E {
  claim before call_save<Permanent>(saved, _) {
    identical(saved, Permanent { ..old self, enrolled: old @enrolled + 1 })
  }

  claim succeeds == (call_save returned _)
  claim @enrolled == old @enrolled + 1 and identical(@state, old @state)
  claim if succeeds {
    result.id == DeviceId { issuer: @name, number: @enrolled }
      and result.stage is :counting
      and result.side().is_enrolled_by(:permanent(@name), @state)
  }

  @enrolled += 1
  call_save(self, save)
  (state, peers) = enrolled_by(@name, @state)
  Device { id: DeviceId { issuer: @name, number: @enrolled }, stage: :counting, state, peers }
}

// Takes over a device's tally, saves this replica, and returns the receipt for the device. An offer
// that's repeated gets another receipt, and isn't counted again. A key whose changes have all been
// cleared keeps no entry for the device.
pub fn Permanent.accept<E>(edit self, offer: Offer, save: fn(Permanent) fails E) -> Receipt
    fails HandoffError | E {
  // There's no receipt until a replica that has taken the tally has been saved.
  claim before call_save<Permanent>(saved, _) { has_accepted(saved.state, old @state, offer) }
  claim succeeds == (call_save returned _)
  claim if succeeds {
    (last call_save<Permanent>(saved, _) returned _ and identical(saved, self))
      and result.device == offer.device
      and result.keeper == @name
  }

  claim if offer.recipient == @name {
    call_save called and has_accepted(@state, old @state, offer)
  } else {
    fails and identical(self, old self)
  }

  // The device takes no room under a key that has nothing left to clear.
  claim every key: Text {
    if offer.recipient == @name and @state.is_wholly_cleared(key) {
      not @state.has_entry(key, :device(offer.device))
    }
  }

  // Nor do such keys each keep the ids of the devices that had left when they were reset.
  claim if offer.recipient == @name { @state.keeps_no_spare_roster() }

  if offer.recipient != @name { fail HandoffError.offer_is_for(offer.recipient) }
  @take_over(offer.device, offer.state)

  // A repeat is saved too, since the first save may have failed.
  call_save(self, save)
  Receipt { device: offer.device, keeper: @name }
}

fn Permanent.take_over(edit self, device: DeviceId, offered: State) {
  claim @state.is_after_accepting(old @state, offered, device, @name)
  claim @state.keeps_nothing_spare(device)

  hear_state(edit @state, edit @peers, offered)
  prove @side().is_after_change((old self).side())
  @state.retire(device, @name)
  @peers.drop(:device(device))
  prove @side().is_after_change((old self).side())
  @state.forget_cleared()
}

spec fn has_accepted(after: State, before: State, offer: Offer) -> Bool {
  after.is_after_accepting(before, offer.state, offer.device, offer.recipient)
}

// The Text is the name of the permanent replica that the device chose.
type Stage = counting | offered(Text) | released(Text)

fn Stage.choose(edit self, recipient: Str) fails HandoffError {
  match self {
    :counting => self = :offered(recipient)
    // The first may have taken the tally already, and a second would count it again.
    :offered(chosen) | :released(chosen) => if chosen != recipient {
      fail HandoffError.already_offered_to(chosen)
    }
  }
}

// A short-lived replica, such as a phone or a session. Like a Permanent, it can't be copied.
pub unique type Device {
  pub readonly id: DeviceId,
  stage: Stage,
  internal readonly state: State,
  internal readonly peers: Peers = Peers.new(),
}
  // A device never offers its tally to two replicas, and only a receipt lets it leave.
  claim every method {
    if (old self).recipient() is some(name) { @recipient() == name }
  }
  claim every method except [hand_off, hand_off_short] { @recipient() == (old self).recipient() }
  claim every method except [confirm] { @may_leave() == (old self).may_leave() }
  claim every method { @id == old @id }
  claim every method except [catch_up] { @side().is_after_change((old self).side()) }

spec fn Device.side(self) -> Side { Side { state: @state, peers: @peers } }

data SavedDevice {
  id: DeviceId,
  stage: Stage,
  state: State,
  stamps: Stamps?,
  peers: Peers = Peers.new(),
}

spec fn SavedDevice.is_copy_of(self, device: Device) -> Bool {
  device.id == @id
    and device.stage == @stage
    and device.state.is_copy_of(@state)
    and identical(device.peers, @peers)
}

pub Device is StandIn {
  fn stand_in(self) -> SavedDevice {
    claim result.is_copy_of(self) and result.state.takes(result.stamps)

    SavedDevice { id: @id, stage: @stage, state: @state, stamps: @state.stamps(), peers: @peers }
  }

  fn from_stand_in(take saved: SavedDevice) -> Device? {
    claim (result is not none) == (old saved).state.takes((old saved).stamps)
    claim if result is some(restored) { (old saved).is_copy_of(restored) }

    state = try (take saved.state).with_saved_stamps(saved.stamps)
    Device { id: saved.id, stage: saved.stage, state, peers: saved.peers }
  }
}

pub Device is Bytes

// Starts a device that can't reach a permanent replica to enroll. No other such device may ever
// have had this name. Every replica remembers the name for good, so enroll devices where you can.
pub fn Device.unenrolled(name: Str) -> Device {
  // No enrolled device has the number 0.
  claim result.id == DeviceId { issuer: name, number: 0 }
  claim result.stage is :counting and result.state.is_blank() and result.side().is_new()

  Device { id: DeviceId { issuer: name, number: 0 }, stage: :counting, state: State.new() }
}

// Returns a counter's value, which is 0 for a key that was never used.
pub fn Device.value(self, key: Str) -> Int fails TooLarge {
  claim if fits_in_int(@state.net(key)) { succeeds and result == @state.net(key) } else { fails }

  value_as_int(@state, key)
}

pub fn Device.exact_value(self, key: Str) -> Integer {
  claim result.value() == @state.net(key)

  @state.value(key)
}

// Returns the keys whose values aren't 0, sorted.
pub fn Device.keys(self) -> List<Text> {
  claim @state.has_nonzero_keys(result)

  @state.nonzero_keys()
}

// Raises a counter, or lowers it if the amount is negative.
pub fn Device.add(edit self, key: Str, amount: Int) fails Leaving {
  claim fails == ((old self).recipient() is not none or (old @state).has_left(:device(@id)))
  claim if succeeds {
    @state.is_after_add(old @state, :device(@id), key, amount)
  } else {
    identical(self, old self)
  }

  if @is_leaving() { fail Leaving {} }
  @state.add(:device(@id), key, amount)
}

// Clears the changes to a counter that this device has heard of. Any others still count.
pub fn Device.reset(edit self, key: Str) fails Leaving {
  claim fails == ((old self).recipient() is not none or (old @state).has_left(:device(@id)))
  claim if succeeds { @state.is_after_reset(old @state, key) } else { identical(self, old self) }

  if @is_leaving() { fail Leaving {} }
  @state.reset(key)
}

// Saves this device, and returns an update for any other replica.
pub fn Device.share<E>(self, save: fn(Device) fails E) -> Update fails E {
  claim before call_save<Device>(saved, _) { identical(saved, self) }
  claim succeeds == (call_save returned _)
  claim if succeeds { identical(result.state, @state) }

  call_save(self, save)
  Update { state: @state }
}

pub fn Device.merge(edit self, update: Update) {
  claim @state.is_merge_of(old @state, update.state)

  hear_state(edit @state, edit @peers, update.state)
}

// Makes this device's tally final, saves the device, and returns an offer for the permanent replica
// of that name. Send it, or call this again for another, until a receipt comes back.
pub fn Device.hand_off<E>(edit self, recipient: Str, save: fn(Device) fails E) -> Offer
    fails HandoffError | E {
  // There's no offer until a device whose tally is final has been saved.
  claim before call_save<Device>(saved, _) {
    saved.recipient() == recipient
      and saved.id == old @id
      and saved.may_leave() == (old self).may_leave()
      and identical(saved.state, old @state)
  }

  // The device is bound to its recipient even if the save fails, since it may have reached the
  // disk.
  claim if ((old self).recipient() else recipient) == recipient {
    call_save called and @recipient() == recipient
  } else {
    fails and identical(self, old self)
  }

  claim identical(@state, old @state)
  claim succeeds == (call_save returned _)
  claim if succeeds {
    result.device == @id and result.recipient == recipient and identical(result.state, @state)
  }

  @stage.choose(recipient)
  call_save(self, save)
  Offer { device: @id, recipient, state: @state }
}

// Returns the name of the permanent replica that this device has offered its tally to, if any.
pub fn Device.recipient(self) -> Text? {
  match @stage {
    :counting => none
    :offered(name) | :released(name) => name
  }
}

// Takes the answer to this device's offer, after which it may leave. A repeat does no harm.
pub fn Device.confirm(edit self, receipt: Receipt) fails HandoffError {
  claim succeeds == (receipt.device == @id and (old self).recipient() == receipt.keeper)
  claim @may_leave() == (succeeds or (old self).may_leave())
  claim identical(@state, old @state)

  if receipt.device != @id or @recipient() != receipt.keeper { fail HandoffError.wrong_receipt }
  @stage = :released(receipt.keeper)
}

// Whether this device's changes are saved at a permanent replica, so that it can be thrown away.
pub fn Device.may_leave(self) -> Bool { @stage is :released(_) }

// A device that was restored from an old backup may only learn from others that it has left.
fn Device.is_leaving(self) -> Bool { @stage is not :counting or @state.has_departed(:device(@id)) }
