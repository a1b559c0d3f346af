// What many tests do to a replica, with saves that do nothing. This isn't a .tests file, since
// full_size/main.stet uses it too.

import bytes { Anywhere, Bytes }
import counters { Device, Permanent }

// The failure of a save.
pub data DiskFull {}

// It takes a List since a thorough run damages a slice, and would report this panic. formats.tests
// has the tests of damaged bytes.
pub fn decoded<T: Bytes<Anywhere> + Owned>(written: List<u8>) -> T {
  bytes.try_decode<T>(written) else panic("what was written can be read")
}

pub fn read_back<T: Bytes<Anywhere> + Owned>(value: T) -> T { decoded<T>(bytes.encode(value)) }

// The size of a message, or of a replica's save.
pub fn size_of<T: Bytes<Anywhere>>(value: T) -> Int { bytes.encode(value).size }

pub fn size_of_update(hub: Permanent) -> Int {
  size_of(hub.share(_ => {}))
}

pub fn enroll(edit hub: Permanent, count: Size) -> List<Device> {
  var phones = List<Device>()
  for _ in 0..count {
    phones.push(read_back(hub.enroll(_ => {})))
  }

  phones
}

pub fn tell(teller: Permanent, edit hearer: Permanent) {
  hearer.merge(teller.share(_ => {}))
}

pub fn add_and_tell(edit phone: Device, key: Str, amount: Int, edit hub: Permanent) {
  phone.add(key, amount)
  hub.merge(phone.share(_ => {}))
}

pub fn hand_off(edit device: Device, edit hub: Permanent) {
  device.confirm(hub.accept(device.hand_off(hub.name, _ => {}), _ => {}))
}

// Resets a key and uses it again, as when a day's bill gets a late correction.
pub fn bill(edit hub: Permanent, key: Str) {
  hub.reset(key)
  hub.add(key, 1)
}

// Whether a hub has this many keys, and each has this value.
pub fn reads(hub: Permanent, keys: Int, value: Int) -> Bool {
  hub.keys().size == keys and hub.keys().all(key => hub.value(key) == value)
}

// The two ways that the departed ids get long: each device has a name of its own, or a device is
// lost between any two that leave.
pub type Departures = unenrolled | with_gaps

// Only an unenrolled device gets the name.
pub fn new_device(edit hub: Permanent, name: Str, kind: Departures) -> Device {
  if kind is :unenrolled { return Device.unenrolled(name) }
  _ = hub.enroll(_ => {})
  hub.enroll(_ => {})
}
