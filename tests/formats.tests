// Replicas and messages as bytes, used as another package would use them.

import bytes
import codec
import counters {
  CatchUp, CatchUpError, Device, DeviceId, Offer, Permanent, Receipt, Request, ShortOffer, Update,
}
import ./exchange { catch_up }
import ./helpers { decoded, read_back }
import ./wire

// Returns a hub whose state has every part of the format.
fn busy_hub() -> Permanent {
  var hub = Permanent("hub")
  for number in 1..=3 {
    var phone = hub.enroll(_ => {})
    phone.add("votes", Int.max_value())
    phone.reset("votes")
    phone.add("votes", -number)
    hub.merge(phone.share(_ => {}))
    if number != 2 {
      _ = hub.accept(phone.hand_off("hub", _ => {}), _ => {})
    }
  }

  // These keys' departed ids are written as differences.
  for key in ["a", "b", "c"] {
    var kiosk = Device.unenrolled(key)
    kiosk.add(key, 1)
    _ = hub.accept(kiosk.hand_off("hub", _ => {}), _ => {})
    hub.reset(key)
    hub.add(key, 1)
  }

  hub
}

test "an update that's cut short is refused" {
  whole = bytes.encode(busy_hub().share(_ => {}))
  for size in 0..whole.size { expect bytes.try_decode<Update>(whole[..size]) is none }
}

test "one kind of message isn't read as another" {
  var phone = Device.unenrolled("phone")
  offer = phone.hand_off("hub", _ => {})
  expect bytes.try_decode<Receipt>(bytes.encode(offer)) is none
  expect bytes.try_decode<Offer>(bytes.encode(phone.share(_ => {}))) is none
  expect bytes.try_decode<Permanent>(bytes.encode(phone)) is none
}

test "a damaged update that can still be read doesn't crash the replica that merges it" {
  whole = bytes.encode(busy_hub().share(_ => {}))
  var merged = 0
  for at in 0..whole.size {
    for bit in 0..8 {
      var damaged = copy whole
      damaged[at] ^= u8(1 << bit)
      update = bytes.try_decode<Update>(damaged) else continue
      var hub = busy_hub()
      hub.merge(update)
      for key in hub.keys() { hub.reset(key) }
      expect hub.keys().is_empty()
      merged += 1
    }
  }

  expect merged > 0
}

test "nor is a catch-up or a short offer read as a whole message" {
  var phone = Device.unenrolled("phone")
  request = Permanent("hub").request(:device(phone.id))
  answer = bytes.encode(phone.answer(request, _ => {}))
  offer = bytes.encode(phone.hand_off_short(request, _ => {}))
  expect bytes.try_decode<Update>(answer) is none and bytes.try_decode<Offer>(offer) is none
  expect bytes.try_decode<Request>(answer) is none and bytes.try_decode<ShortOffer>(answer) is none
  expect bytes.try_decode<CatchUp>(offer) is none
  expect bytes.try_decode<CatchUp>(bytes.encode(request)) is none
}

test "a catch-up that's cut short is refused, and a damaged one doesn't crash its taker" {
  whole = bytes.encode(busy_hub().answer(Permanent("G").request(:permanent("hub")), _ => {}))
  var taken = 0
  for at in 0..whole.size {
    expect bytes.try_decode<CatchUp>(whole[..at]) is none
    for bit in 0..8 {
      var damaged = copy whole
      damaged[at] ^= u8(1 << bit)
      answer = bytes.try_decode<CatchUp>(damaged) else continue
      var hub = Permanent("G")
      hub.merge(busy_hub().share(_ => {}))
      hub.catch_up(answer) catch CatchUpError(_) { continue }
      for key in hub.keys() { hub.reset(key) }
      expect read_back(hub).keys().is_empty()
      taken += 1
    }
  }

  expect taken > 0
}

// These were written before handoffs dropped cleared entries. Ann added 5 votes, and Bo 2 votes and
// 7 views. The hub H heard of those and reset "votes", and then Ann left. The offer is Bo's.
const old_hub: List<Text> = [
  "83df30c74a8fdd414883d1035a883dd36445766f74657383c95c26a51af481fb5064c183a682766bd9830241",
  "4882bc4ab54c41304132c1cf5b414882bc4ab54c413041350081fb5064c183a682766bd98301414882bc4ab5",
  "4c41304135c183a682766bd98302414882bc4ab54c4130413245766965777383c95c26a51af481fb5062c183",
  "a682766bd98302414882bc4ab54c413041370081fb5060a1012142608121426241488109f7a102c090f8bb01",
  "0102",
]

const old_update: List<Text> = [
  "81c74a83d1035a883dd36445766f74657383c95c26a51af481fb5064c183a682766bd98302414882bc4ab54c",
  "41304132c1cf5b414882bc4ab54c413041350081fb5064c183a682766bd98301414882bc4ab54c41304135c1",
  "83a682766bd98302414882bc4ab54c4130413245766965777383c95c26a51af481fb5062c183a682766bd983",
  "02414882bc4ab54c413041370081fb5060a1012142608121426241488109f7a102c090f8bb0101",
]

const old_offer: List<Text> = [
  "83b805c74a83a6414883d1035a883dd36445766f74657383c95c26a51af481fb5062c183a682766bd9830241",
  "4882bc4ab54c413041320081fb506045766965777383c95c26a51af481fb5062c183a682766bd98302414882",
  "bc4ab54c413041370081fb5060a1012142608121426082766bd983024148",
]

fn from_hex<T: bytes.Bytes<bytes.Anywhere> + Owned>(lines: [Text]) -> T {
  written = codec.from_hex(lines.join("")) else panic("it's hex")
  decoded<T>(written)
}

test "a hub that was saved with a departed device's entry drops it at its next handoff" {
  var hub = from_hex<Permanent>(old_hub)
  expect wire.device_entries(hub.share(_ => {})).has(("votes", DeviceId { issuer: "H", number: 1 }))

  _ = hub.accept(from_hex<Offer>(old_offer), _ => {})
  hub.merge(from_hex<Update>(old_update))
  expect hub.value("votes") == 0 and hub.value("views") == 7
  expect wire.device_entries(hub.share(_ => {})).is_empty()
}

// The rest were written when each roster was written whole. A, B and C added 1, 10 and 100 to each
// of three keys. H reset one key after each of their handoffs, and added 1 to it. G reset all
// three, having heard just B's update.
const billed_hub: List<Text> = [
  "83df30c74a8fdd414883d1035a883dd366417883c95c26a51af481fb5062c1cf5b414882bc4ab54c41304331",
  "31320081fb5062c1cf5b414882bc4ab54c41304131417983c95c26a51af481fb5062c1cf5b414882bc4ab54c",
  "4130433131320181fb5062c1cf5b414882bc4ab54c4130423131417a83c95c26a51af481fb5062c1cf5b4148",
  "82bc4ab54c4130433131320281fb5062c1cf5b414882bc4ab54c413043313131a30121426241488109f7a102",
  "c090f8bb01016241488109f7a102c090f8bb01026241488109f7a102c090f8bb01038121426241488109f7a1",
  "02c090f8bb010303",
]

// The same hub, had it added 1,000 after each reset.
const hub_billed_1000: List<Text> = [
  "83df30c74a8fdd414883d1035a883dd366417883c95c26a51af481fb5062c1cf5b414882bc4ab54c41304431",
  "3131310081fb5062c1cf5b414882bc4ab54c41304131417983c95c26a51af481fb5062c1cf5b414882bc4ab5",
  "4c413044313131310181fb5062c1cf5b414882bc4ab54c4130423131417a83c95c26a51af481fb5062c1cf5b",
  "414882bc4ab54c413044313131310281fb5062c1cf5b414882bc4ab54c413043313131a30121426241488109",
  "f7a102c090f8bb01016241488109f7a102c090f8bb01026241488109f7a102c090f8bb010381214262414881",
  "09f7a102c090f8bb010303",
]

const late_resets: List<Text> = [
  "81c74a83d1035a883dd366417883c95c26a51af481fb5062c183a682766bd98302414882bc4ab54c41304231",
  "300081fb5062c183a682766bd98302414882bc4ab54c4130423130417983c95c26a51af481fb5062c183a682",
  "766bd98302414882bc4ab54c41304231300081fb5062c183a682766bd98302414882bc4ab54c413042313041",
  "7a83c95c26a51af481fb5062c183a682766bd98302414882bc4ab54c41304231300081fb5062c183a682766b",
  "d98302414882bc4ab54c4130423130a10121426081214260",
]

const stale_update: List<Text> = [
  "81c74a83d1035a883dd366417883c95c26a51af481fb5062c183a682766bd98302414882bc4ab54c41304231",
  "300081fb5060417983c95c26a51af481fb5062c183a682766bd98302414882bc4ab54c41304231300081fb50",
  "60417a83c95c26a51af481fb5062c183a682766bd98302414882bc4ab54c41304231300081fb5060a1012142",
  "6081214260",
]

test "each key's departed ids mean what they did when they were written whole" {
  keys: List<Text> = ["x", "y", "z"]
  (saved, bill) = each((billed_hub, 1), (hub_billed_1000, 1000))
  var hub = from_hex<Permanent>(saved), other = Permanent("G")
  if each(false, true) { hub = read_back(hub) }
  expect keys.map(key => hub.value(key) - bill) == [110, 100, 0]
  for late in [late_resets, stale_update] {
    hub.merge(from_hex<Update>(late))
    other.merge(from_hex<Update>(late))
    expect keys.map(key => hub.value(key) - bill) == [100, 100, 0]
  }

  other.merge(read_back(hub.share(_ => {})))
  expect keys.map(key => other.value(key) - bill) == [100, 100, 0]
}

// A added 5, which H heard of and reset. Then A added 2, and made its offer.
const waiting_hub: List<Text> = [
  "83df30c74a8fdd414883d1035a883dd362417883c95c26a51af481fb5062c183a682766bd98301414882bc4a",
  "b54c413041350081fb5062c183a682766bd98301414882bc4ab54c41304135a1012142608121426001",
]

const leaving_device: List<Text> = [
  "837712c74ad85dc1c1f6414883d1035a883dd362417883c95c26a51af481fb5062c183a682766bd983014148",
  "82bc4ab54c413041370081fb5060a1012142608121426082766bd983014148",
]

const pending_offer: List<Text> = [
  "83b805c74a83a6414883d1035a883dd362417883c95c26a51af481fb5062c183a682766bd98301414882bc4a",
  "b54c413041370081fb5060a1012142608121426082766bd983014148",
]

test "a handoff goes on across an upgrade of both sides" {
  var hub = from_hex<Permanent>(waiting_hub), phone = from_hex<Device>(leaving_device)
  offer = from_hex<Offer>(pending_offer)
  _ = hub.accept(offer, _ => {})
  receipt = hub.accept(offer, _ => {})
  expect hub.value("x") == 2 and not phone.may_leave()
  phone.confirm(receipt)
  expect phone.may_leave()
}

test "an earlier build refuses what this one writes, so it can't misread a difference" {
  var hub = busy_hub(), phone = hub.enroll(_ => {})
  offer = phone.hand_off("hub", _ => {})
  update = hub.share(_ => {})
  for written in [
    bytes.encode(hub),
    bytes.encode(phone),
    bytes.encode(offer),
    bytes.encode(update),
  ] {
    expect not wire.fits_earlier_records(written)
    expect wire.fits_earlier_records(wire.in_earlier_format(written))
  }
}

// These were written by the last build that had no catch-ups. H enrolled A, which added 5 to "x",
// and H added 1. Both were saved. Then H heard from A and shared, and A handed off.
const unstamped_hub: List<Text> = [
  "83df30c74a8fdd414884d103e9075a883dd362417883c95c26a51af481fb5062c1cf5b414882bc4ab54c4130",
  "41310081fb5060a10204a9b2aee081214260608121426001",
]

const unstamped_device: List<Text> = [
  "837712c74ad85dc0167384d103e9075a883dd362417883c95c26a51af481fb5062c183a682766bd983014148",
  "82bc4ab54c413041350081fb5060a10204a9b2aee081214260608121426082766bd983014148",
]

const whole_update: List<Text> = [
  "81c74a84d103e9075a883dd362417883c95c26a51af481fb5064c1cf5b414882bc4ab54c41304131c183a682",
  "766bd98301414882bc4ab54c413041350081fb5060a10204a9b2aee0812142606081214260",
]

const whole_offer: List<Text> = [
  "83b805c74a83a6414884d103e9075a883dd362417883c95c26a51af481fb5062c183a682766bd98301414882",
  "bc4ab54c413041350081fb5060a10204a9b2aee081214260608121426082766bd983014148",
]

const plain_receipt: List<Text> = ["8283a619b082766bd9830141484148"]

fn is_written_as<T: bytes.Bytes<bytes.Anywhere>>(message: T, lines: [Text]) -> Bool {
  codec.hex(bytes.encode(message)) == lines.join("")
}

test "updates, whole offers and receipts are written as they were before catch-ups" {
  var hub = from_hex<Permanent>(unstamped_hub), phone = from_hex<Device>(unstamped_device)
  hub.merge(phone.share(_ => {}))
  expect is_written_as(hub.share(_ => {}), whole_update)

  offer = phone.hand_off("H", _ => {})
  expect is_written_as(offer, whole_offer)
  expect is_written_as(hub.accept(offer, _ => {}), plain_receipt)
}

test "replicas that were saved before catch-ups can catch up from each other" {
  var hub = from_hex<Permanent>(unstamped_hub), phone = from_hex<Device>(unstamped_device)
  catch_up(edit hub, phone)
  catch_up(edit phone, hub)
  expect hub.value("x") == 6 and phone.value("x") == 6
  expect is_written_as(hub.share(_ => {}), whole_update)
}

test "the last build refuses a save that has stamps, so it can't carry on without them" {
  hub = from_hex<Permanent>(unstamped_hub)
  expect wire.is_unstamped_hub(codec.from_hex(unstamped_hub.join("")) else panic("it's hex"))
  expect not wire.is_unstamped_hub(bytes.encode(hub))
}

// These were written by the build in which every answer saved. H enrolled A, and added 5 to "x".
// A caught up from H. Then H reset "y", and answered another request.
const first_request: List<Text> = ["83ab1c3a741ae601c1cf5b4148c183a682766bd983014148"]

const first_answer: List<Text> = [
  "833a741ae681f7c1cf5b4148c183a682766bd98301414883ab1cc74afa9b0184d103e9075a883dd362417883",
  "c95c26a51af481fb5062c1cf5b414882bc4ab54c413041350081fb5060a10204a9b2aee08121426060812142",
  "6002",
]

const saved_empty_answer: List<Text> = [
  "833a741ae681f7c1cf5b4148c183a682766bd98301414883ab1cc74afa9b0284d103e9075a883dd360606081",
  "21426003",
]

test "requests and catch-ups go to and from the build in which every answer saved" {
  var hub = Permanent("H"), phone = hub.enroll(_ => {})
  hub.add("x", 5)
  expect is_written_as(phone.request(:permanent("H")), first_request)
  expect is_written_as(hub.answer(from_hex<Request>(first_request), _ => {}), first_answer)

  hub.reset("y")
  for answer in [first_answer, saved_empty_answer] { phone.catch_up(from_hex<CatchUp>(answer)) }
  expect phone.value("x") == 5
  hub.add("x", 1)
  catch_up(edit phone, hub)
  expect phone.value("x") == 6
}

// These were written by the last build that kept every key's departed ids whole, in the test below.
const listener_of_two_hubs: List<Text> = [
  "8577127226c74ad85d68fbc016738315943dd3abed03821732e6e80002a6021732e6e8010100020101000201",
  "01000284d103e9075a883dd364417883c95c26a51af481fb5064c1cf5b414882bc4ab54c41304431303031c1",
  "cf5b414782bc4ab54c4130433130300181fb5064c1cf5b414882bc4ab54c41304131c1cf5b414782bc4ab54c",
  "413043313030417983c95c26a51af481fb5064c1cf5b414882bc4ab54c41304131c1cf5b414782bc4ab54c41",
  "30433130300081fb5060a20204a9b2aee081214260e08121426441488109f7a102c090f8bb010141478109f7",
  "a102c090f8bb0101608121426441488109f7a102c090f8bb010141478109f7a102c090f8bb010182766bd983",
  "0341488183ff62c1cf5b414882766b51fd0106",
]

const first_hubs_update: List<Text> = [
  "81c74a84d103e9075a883dd364417883c95c26a51af481fb5062c1cf5b414882bc4ab54c4130443130313100",
  "81fb5062c1cf5b414882bc4ab54c41304131417983c95c26a51af481fb5062c1cf5b414882bc4ab54c413044",
  "313031310181fb5062c1cf5b414882bc4ab54c4130423131a20204a9b2aee08121426241488109f7a102c090",
  "f8bb0101e08121426241488109f7a102c090f8bb0102608121426241488109f7a102c090f8bb0102",
]

const listeners_answer: List<Text> = [
  "833a741ae681f7c183a682766bd983034148c1cf5b414783ab1cc74afa9b0084d103e9075a883dd364417883",
  "c95c26a51af481fb5062c1cf5b414882bc4ab54c413044313031310081fb5064c1cf5b414882bc4ab54c4130",
  "4131c1cf5b414782bc4ab54c413043313030417983c95c26a51af481fb5064c1cf5b414882bc4ab54c413044",
  "31303131c1cf5b414782bc4ab54c4130433130300181fb5062c1cf5b414882bc4ab54c4130423131a20204a9",
  "b2aee08121426441488109f7a102c090f8bb010141478109f7a102c090f8bb0101e08121426241488109f7a1",
  "02c090f8bb0102608121426441488109f7a102c090f8bb010241478109f7a102c090f8bb010104",
]

const listeners_offer: List<Text> = [
  "83b805c74a83a6414884d103e9075a883dd364417883c95c26a51af481fb5064c1cf5b414882bc4ab54c4130",
  "4431303131c1cf5b414782bc4ab54c4130433130300081fb5064c1cf5b414882bc4ab54c41304131c1cf5b41",
  "4782bc4ab54c413043313030417983c95c26a51af481fb5064c1cf5b414882bc4ab54c41304431303131c1cf",
  "5b414782bc4ab54c4130433130300181fb5062c1cf5b414882bc4ab54c4130423131a20204a9b2aee0812142",
  "6441488109f7a102c090f8bb010141478109f7a102c090f8bb0101e08121426241488109f7a102c090f8bb01",
  "02608121426441488109f7a102c090f8bb010241478109f7a102c090f8bb010182766bd983034148",
]

test "resets from two hubs stay exact across a restart, and are written as they were" {
  var hub = Permanent("H"), other = Permanent("G"), held_back = List<Update>()
  var phones: List<Device> = [hub.enroll(_ => {}), hub.enroll(_ => {}), other.enroll(_ => {})]
  for at, amount in [1, 10, 100] {
    for key in ["x", "y"] { phones[at].add(key, amount) }
    held_back.push(phones[at].share(_ => {}))
  }

  _ = hub.accept(phones[0].hand_off("H", _ => {}), _ => {})
  hub.reset("x")
  hub.add("x", 1000)
  var listener = hub.enroll(_ => {})
  _ = hub.accept(phones[1].hand_off("H", _ => {}), _ => {})
  hub.reset("y")
  hub.add("y", 1000)
  _ = other.accept(phones[2].hand_off("G", _ => {}), _ => {})
  other.reset("x")
  listener.merge(other.share(_ => {}))
  expect listener.value("x") == 1000 and listener.value("y") == 101
  expect is_written_as(listener, listener_of_two_hubs)
  expect is_written_as(hub.share(_ => {}), first_hubs_update)

  listener = from_hex<Device>(listener_of_two_hubs)
  listener.merge(from_hex<Update>(first_hubs_update))
  expect listener.value("x") == 1010 and listener.value("y") == 1100
  expect is_written_as(
    listener.answer(other.request(:device(listener.id)), _ => {}),
    listeners_answer,
  )
  expect is_written_as(listener.hand_off("H", _ => {}), listeners_offer)
  for update in held_back {
    listener.merge(update)
    expect listener.value("x") == 1010 and listener.value("y") == 1100
  }

  other.catch_up(from_hex<CatchUp>(listeners_answer))
  _ = hub.accept(from_hex<Offer>(listeners_offer), _ => {})
  for key, value in Map.of_pairs([("x", 1010), ("y", 1100)]) {
    expect hub.value(key) == value and other.value(key) == value
  }
}
