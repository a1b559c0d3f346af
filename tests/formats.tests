// Replicas and messages as bytes, used as another package would use them.

import bytes
import codec
import counters { Device, DeviceId, Leaving, Offer, Permanent, Receipt, Update }
import ./wire

fn read_back<T: bytes.Bytes<bytes.Anywhere> + Owned>(value: T) -> T {
  bytes.try_decode<T>(bytes.encode(value)) else panic("what was written can be read")
}

test "a handoff goes on across restarts of both sides" {
  var hub = Permanent("hub")
  var phone = read_back(hub.enroll(_ => {}))
  phone.add("votes", 5)
  offer = read_back(phone.hand_off("hub", _ => {}))
  phone = read_back(phone)
  expect phone.add("votes", 1) fails Leaving {}

  _ = hub.accept(offer, _ => {})
  hub = read_back(hub)
  phone.confirm(read_back(hub.accept(offer, _ => {})))
  expect read_back(phone).may_leave() and hub.value("votes") == 5
  expect hub.enroll(_ => {}).id.number == 2
}

test "a device from an old backup stops counting once it hears that it has left" {
  var hub = Permanent("hub"), phone = hub.enroll(_ => {}), restored = read_back(phone)
  _ = hub.accept(phone.hand_off("hub", _ => {}), _ => {})
  restored.merge(read_back(hub.share(_ => {})))
  expect restored.add("votes", 1) fails Leaving {}
  expect not restored.may_leave()
}

// Returns a hub whose state has every part of the format.
fn busy_hub() -> Permanent {
  var hub = Permanent("hub")
  for number in 1..=3 {
    var phone = hub.enroll(_ => {})
    phone.add("votes", Int.max_value())
    phone.reset("votes")
    phone.add("votes", -number)
    hub.merge(phone.share(_ => {}))
    if number != 2 {
      _ = hub.accept(phone.hand_off("hub", _ => {}), _ => {})
    }
  }

  hub
}

test "an update that's cut short is refused" {
  whole = bytes.encode(busy_hub().share(_ => {}))
  for size in 0..whole.size { expect bytes.try_decode<Update>(whole[..size]) is none }
}

test "one kind of message isn't read as another" {
  var phone = Device.unenrolled("phone")
  offer = phone.hand_off("hub", _ => {})
  expect bytes.try_decode<Receipt>(bytes.encode(offer)) is none
  expect bytes.try_decode<Offer>(bytes.encode(phone.share(_ => {}))) is none
  expect bytes.try_decode<Permanent>(bytes.encode(phone)) is none
}

test "a damaged update that can still be read doesn't crash the replica that merges it" {
  whole = bytes.encode(busy_hub().share(_ => {}))
  var merged = 0
  for at in 0..whole.size {
    for bit in 0..8 {
      var damaged = copy whole
      damaged[at] ^= u8(1 << bit)
      update = bytes.try_decode<Update>(damaged) else continue
      var hub = busy_hub()
      hub.merge(update)
      for key in hub.keys() { hub.reset(key) }
      expect hub.keys().is_empty()
      merged += 1
    }
  }

  expect merged > 0
}

// These were written before handoffs dropped cleared entries. Ann added 5 votes, and Bo 2 votes and
// 7 views. The hub H heard of those and reset "votes", and then Ann left. The offer is Bo's.
const old_hub: List<Text> = [
  "83df30c74a8fdd414883d1035a883dd36445766f74657383c95c26a51af481fb5064c183a682766bd9830241",
  "4882bc4ab54c41304132c1cf5b414882bc4ab54c413041350081fb5064c183a682766bd98301414882bc4ab5",
  "4c41304135c183a682766bd98302414882bc4ab54c4130413245766965777383c95c26a51af481fb5062c183",
  "a682766bd98302414882bc4ab54c413041370081fb5060a1012142608121426241488109f7a102c090f8bb01",
  "0102",
]

const old_update: List<Text> = [
  "81c74a83d1035a883dd36445766f74657383c95c26a51af481fb5064c183a682766bd98302414882bc4ab54c",
  "41304132c1cf5b414882bc4ab54c413041350081fb5064c183a682766bd98301414882bc4ab54c41304135c1",
  "83a682766bd98302414882bc4ab54c4130413245766965777383c95c26a51af481fb5062c183a682766bd983",
  "02414882bc4ab54c413041370081fb5060a1012142608121426241488109f7a102c090f8bb0101",
]

const old_offer: List<Text> = [
  "83b805c74a83a6414883d1035a883dd36445766f74657383c95c26a51af481fb5062c183a682766bd9830241",
  "4882bc4ab54c413041320081fb506045766965777383c95c26a51af481fb5062c183a682766bd98302414882",
  "bc4ab54c413041370081fb5060a1012142608121426082766bd983024148",
]

fn from_hex<T: bytes.Bytes<bytes.Anywhere> + Owned>(lines: [Text]) -> T {
  written = codec.from_hex(lines.join("")) else panic("it's hex")
  bytes.try_decode<T>(written) else panic("what was saved still opens")
}

test "a hub that was saved with a departed device's entry drops it at its next handoff" {
  var hub = from_hex<Permanent>(old_hub)
  expect wire.device_entries(hub.share(_ => {})).has(("votes", DeviceId { issuer: "H", number: 1 }))

  _ = hub.accept(from_hex<Offer>(old_offer), _ => {})
  hub.merge(from_hex<Update>(old_update))
  expect hub.value("votes") == 0 and hub.value("views") == 7
  expect wire.device_entries(hub.share(_ => {})).is_empty()
}
