// Replicas and messages as bytes, used as another package would use them.

import bytes
import counters { Device, Leaving, Offer, Permanent, Receipt, Update }

fn read_back<T: bytes.Bytes<bytes.Anywhere> + Owned>(value: T) -> T {
  bytes.try_decode<T>(bytes.encode(value)) else panic("what was written can be read")
}

test "a handoff goes on across restarts of both sides" {
  var hub = Permanent("hub")
  var phone = read_back(hub.enroll(_ => {}))
  phone.add("votes", 5)
  offer = read_back(phone.hand_off("hub", _ => {}))
  phone = read_back(phone)
  expect phone.add("votes", 1) fails Leaving {}

  _ = hub.accept(offer, _ => {})
  hub = read_back(hub)
  phone.confirm(read_back(hub.accept(offer, _ => {})))
  expect read_back(phone).may_leave() and hub.value("votes") == 5
  expect hub.enroll(_ => {}).id.number == 2
}

test "a device from an old backup stops counting once it hears that it has left" {
  var hub = Permanent("hub"), phone = hub.enroll(_ => {}), restored = read_back(phone)
  _ = hub.accept(phone.hand_off("hub", _ => {}), _ => {})
  restored.merge(read_back(hub.share(_ => {})))
  expect restored.add("votes", 1) fails Leaving {}
  expect not restored.may_leave()
}

// Returns a hub whose state has every part of the format.
fn busy_hub() -> Permanent {
  var hub = Permanent("hub")
  for number in 1..=3 {
    var phone = hub.enroll(_ => {})
    phone.add("votes", Int.max_value())
    phone.reset("votes")
    phone.add("votes", -number)
    hub.merge(phone.share(_ => {}))
    if number != 2 {
      _ = hub.accept(phone.hand_off("hub", _ => {}), _ => {})
    }
  }

  hub
}

test "an update that's cut short is refused" {
  whole = bytes.encode(busy_hub().share(_ => {}))
  for size in 0..whole.size { expect bytes.try_decode<Update>(whole[..size]) is none }
}

test "one kind of message isn't read as another" {
  var phone = Device.unenrolled("phone")
  offer = phone.hand_off("hub", _ => {})
  expect bytes.try_decode<Receipt>(bytes.encode(offer)) is none
  expect bytes.try_decode<Offer>(bytes.encode(phone.share(_ => {}))) is none
  expect bytes.try_decode<Permanent>(bytes.encode(phone)) is none
}

test "a damaged update that can still be read doesn't crash the replica that merges it" {
  whole = bytes.encode(busy_hub().share(_ => {}))
  var merged = 0
  for at in 0..whole.size {
    for bit in 0..8 {
      var damaged = copy whole
      damaged[at] ^= u8(1 << bit)
      update = bytes.try_decode<Update>(damaged) else continue
      var hub = busy_hub()
      hub.merge(update)
      for key in hub.keys() { hub.reset(key) }
      expect hub.keys().is_empty()
      merged += 1
    }
  }

  expect merged > 0
}
