// Keyed counters that replicas raise, lower and reset independently, and that converge.
//
// Each call that makes a message takes a `save` function, and calls it first. A replica that forgot
// in a crash what it had already told others would go on to contradict itself.

pub module

import big { Integer }
import ./ids
import ./state { State }

pub type DeviceId = ids.DeviceId

// All that a replica has heard. Any replica can merge it, late, out of order or more than once.
pub type Update { state: State }

// A counter's value doesn't fit in an Int. `exact_value` still returns it.
pub data TooLarge { key: Text }

TooLarge is Shown {
  fn text(self) -> Text { "the counter {@key} doesn't fit in 64 bits" }
}

fn value_as_int(state: State, key: Str) -> Int fails TooLarge {
  state.value(key).to_int() else fail TooLarge { key }
}

// A replica that stays for good, such as a server. It can't be copied, since two replicas with one
// name would overwrite each other's counts.
pub unique type Permanent { pub readonly name: Text, enrolled: Size, state: State }

// Starts a replica. No other permanent replica may ever have had this name.
pub fn Permanent.new(name: Str) -> Permanent { Permanent { name, enrolled: 0, state: State.new() } }

// Returns a counter's value, which is 0 for a key that was never used.
pub fn Permanent.value(self, key: Str) -> Int fails TooLarge { value_as_int(@state, key) }

pub fn Permanent.exact_value(self, key: Str) -> Integer { @state.value(key) }

// Returns the keys whose values aren't 0, sorted.
pub fn Permanent.keys(self) -> List<Text> { @state.nonzero_keys() }

// Raises a counter, or lowers it if the amount is negative.
pub fn Permanent.add(edit self, key: Str, amount: Int) {
  @state.add(:permanent(@name), key, amount)
}

// Clears the changes to a counter that this replica has heard of. Any others still count.
pub fn Permanent.reset(edit self, key: Str) { @state.reset(key) }

// Saves this replica, and returns an update for any other.
pub fn Permanent.share<E>(self, save: fn(Permanent) fails E) -> Update fails E {
  save(self)
  Update { state: @state }
}

pub fn Permanent.merge(edit self, update: Update) { @state.merge(update.state) }

// Saves this replica, and returns a new device that has heard all that it has. Send that to just
// one place. If it's lost on the way, enroll another.
pub fn Permanent.enroll<E>(edit self, save: fn(Permanent) fails E) -> Device fails E {
  @enrolled += 1
  save(self)
  Device { id: DeviceId { issuer: @name, number: @enrolled }, state: @state }
}

// A short-lived replica, such as a phone or a session. Like a Permanent, it can't be copied.
pub unique type Device { pub readonly id: DeviceId, state: State }

// Starts a device that can't reach a permanent replica to enroll. No other such device may ever
// have had this name.
pub fn Device.unenrolled(name: Str) -> Device {
  Device { id: DeviceId { issuer: name, number: 0 }, state: State.new() }
}

// Returns a counter's value, which is 0 for a key that was never used.
pub fn Device.value(self, key: Str) -> Int fails TooLarge { value_as_int(@state, key) }

pub fn Device.exact_value(self, key: Str) -> Integer { @state.value(key) }

// Returns the keys whose values aren't 0, sorted.
pub fn Device.keys(self) -> List<Text> { @state.nonzero_keys() }

// Raises a counter, or lowers it if the amount is negative.
pub fn Device.add(edit self, key: Str, amount: Int) { @state.add(:device(@id), key, amount) }

// Clears the changes to a counter that this device has heard of. Any others still count.
pub fn Device.reset(edit self, key: Str) { @state.reset(key) }

// Saves this device, and returns an update for any other replica.
pub fn Device.share<E>(self, save: fn(Device) fails E) -> Update fails E {
  save(self)
  Update { state: @state }
}

pub fn Device.merge(edit self, update: Update) { @state.merge(update.state) }
