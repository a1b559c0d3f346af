// What earlier builds wrote still opens, and this build writes what they can read. Each file in
// samples/ has one build's bytes. From the oldest, those are before_dropping, before_differences,
// before_catch_ups, before_unsaved_answers and before_chains.

import bytes
import codec
import counters { CatchUp, Device, DeviceId, Offer, Permanent, Request, Update }
import ./exchange { catch_up }
import ./helpers { decoded, read_back }
import ./samples/before_catch_ups
import ./samples/before_chains
import ./samples/before_differences
import ./samples/before_dropping
import ./samples/before_unsaved_answers
import ./wire

fn bytes_of(lines: [Text]) -> List<u8> { codec.from_hex(lines.join("")) else panic("it's hex") }

fn from_hex<T: bytes.Bytes<bytes.Anywhere> + Owned>(lines: [Text]) -> T {
  decoded<T>(bytes_of(lines))
}

fn is_written_as<T: bytes.Bytes<bytes.Anywhere>>(message: T, lines: [Text]) -> Bool {
  codec.hex(bytes.encode(message)) == lines.join("")
}

test "a hub that was saved with a departed device's entry drops it at its next handoff" {
  var hub = from_hex<Permanent>(before_dropping.hub)
  expect wire.device_entries(hub.share(_ => {})).has(("votes", DeviceId { issuer: "H", number: 1 }))

  _ = hub.accept(from_hex<Offer>(before_dropping.offer), _ => {})
  hub.merge(from_hex<Update>(before_dropping.update))
  expect hub.value("votes") == 0 and hub.value("views") == 7
  expect wire.device_entries(hub.share(_ => {})).is_empty()
}

test "each key's departed ids mean what they did when they were written whole" {
  keys: List<Text> = ["x", "y", "z"]
  (saved, bill) =
    each((before_differences.billed_hub, 1), (before_differences.hub_billed_1000, 1000))
  var hub = from_hex<Permanent>(saved), other = Permanent("G")
  if each(false, true) { hub = read_back(hub) }
  expect keys.map(key => hub.value(key) - bill) == [110, 100, 0]
  for late in [before_differences.late_resets, before_differences.stale_update] {
    hub.merge(from_hex<Update>(late))
    other.merge(from_hex<Update>(late))
    expect keys.map(key => hub.value(key) - bill) == [100, 100, 0]
  }

  other.merge(read_back(hub.share(_ => {})))
  expect keys.map(key => other.value(key) - bill) == [100, 100, 0]
}

test "a handoff goes on across an upgrade of both sides" {
  var hub = from_hex<Permanent>(before_differences.waiting_hub)
  var phone = from_hex<Device>(before_differences.leaving_device)
  offer = from_hex<Offer>(before_differences.pending_offer)
  _ = hub.accept(offer, _ => {})
  receipt = hub.accept(offer, _ => {})
  expect hub.value("x") == 2 and not phone.may_leave()
  phone.confirm(receipt)
  expect phone.may_leave()
}

test "updates, whole offers and receipts are written as they were before catch-ups" {
  var hub = from_hex<Permanent>(before_catch_ups.hub)
  var phone = from_hex<Device>(before_catch_ups.device)
  hub.merge(phone.share(_ => {}))
  expect is_written_as(hub.share(_ => {}), before_catch_ups.update)

  offer = phone.hand_off("H", _ => {})
  expect is_written_as(offer, before_catch_ups.offer)
  expect is_written_as(hub.accept(offer, _ => {}), before_catch_ups.receipt)
}

test "replicas that were saved before catch-ups can catch up from each other" {
  var hub = from_hex<Permanent>(before_catch_ups.hub)
  var phone = from_hex<Device>(before_catch_ups.device)
  catch_up(edit hub, phone)
  catch_up(edit phone, hub)
  expect hub.value("x") == 6 and phone.value("x") == 6
  expect is_written_as(hub.share(_ => {}), before_catch_ups.update)
}

test "the build before catch-ups refuses a save that has stamps, so it can't go on without them" {
  hub = from_hex<Permanent>(before_catch_ups.hub)
  expect wire.is_unstamped_hub(bytes_of(before_catch_ups.hub))
  expect not wire.is_unstamped_hub(bytes.encode(hub))
}

test "requests and catch-ups go to and from the build in which every answer saved" {
  var hub = Permanent("H"), phone = hub.enroll(_ => {})
  hub.add("x", 5)
  expect is_written_as(phone.request(:permanent("H")), before_unsaved_answers.request)
  expect is_written_as(
    hub.answer(from_hex<Request>(before_unsaved_answers.request), _ => {}),
    before_unsaved_answers.answer,
  )

  hub.reset("y")
  for answer in [before_unsaved_answers.answer, before_unsaved_answers.empty_answer] {
    phone.catch_up(from_hex<CatchUp>(answer))
  }

  expect phone.value("x") == 5
  hub.add("x", 1)
  catch_up(edit phone, hub)
  expect phone.value("x") == 6
}

test "resets from two hubs stay exact across a restart, and are written as they were" {
  var hub = Permanent("H"), other = Permanent("G"), held_back = List<Update>()
  var phones: List<Device> = [hub.enroll(_ => {}), hub.enroll(_ => {}), other.enroll(_ => {})]
  for at, amount in [1, 10, 100] {
    for key in ["x", "y"] { phones[at].add(key, amount) }
    held_back.push(phones[at].share(_ => {}))
  }

  _ = hub.accept(phones[0].hand_off("H", _ => {}), _ => {})
  hub.reset("x")
  hub.add("x", 1000)
  var listener = hub.enroll(_ => {})
  _ = hub.accept(phones[1].hand_off("H", _ => {}), _ => {})
  hub.reset("y")
  hub.add("y", 1000)
  _ = other.accept(phones[2].hand_off("G", _ => {}), _ => {})
  other.reset("x")
  listener.merge(other.share(_ => {}))
  expect listener.value("x") == 1000 and listener.value("y") == 101
  expect is_written_as(listener, before_chains.listener_of_two_hubs)
  expect is_written_as(hub.share(_ => {}), before_chains.first_hubs_update)

  listener = from_hex<Device>(before_chains.listener_of_two_hubs)
  listener.merge(from_hex<Update>(before_chains.first_hubs_update))
  expect listener.value("x") == 1010 and listener.value("y") == 1100
  expect is_written_as(
    listener.answer(other.request(:device(listener.id)), _ => {}),
    before_chains.listeners_answer,
  )
  expect is_written_as(listener.hand_off("H", _ => {}), before_chains.listeners_offer)
  for update in held_back {
    listener.merge(update)
    expect listener.value("x") == 1010 and listener.value("y") == 1100
  }

  other.catch_up(from_hex<CatchUp>(before_chains.listeners_answer))
  _ = hub.accept(from_hex<Offer>(before_chains.listeners_offer), _ => {})
  for key, value in Map.of_pairs([("x", 1010), ("y", 1100)]) {
    expect hub.value(key) == value and other.value(key) == value
  }
}
