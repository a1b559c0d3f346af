// Replicas and messages as bytes, used as another package would use them.

import bytes
import counters {
  CatchUp, CatchUpError, Device, Offer, Permanent, Receipt, Request, ShortOffer, Update,
}
import ./helpers { read_back }
import ./wire

// Returns a hub whose state has every part of the format.
fn busy_hub() -> Permanent {
  var hub = Permanent("hub")
  for number in 1..=3 {
    var phone = hub.enroll(_ => {})
    phone.add("votes", Int.max_value())
    phone.reset("votes")
    phone.add("votes", -number)
    hub.merge(phone.share(_ => {}))
    if number != 2 {
      _ = hub.accept(phone.hand_off("hub", _ => {}), _ => {})
    }
  }

  // These keys' departed ids are written as differences.
  for key in ["a", "b", "c"] {
    var kiosk = Device.unenrolled(key)
    kiosk.add(key, 1)
    _ = hub.accept(kiosk.hand_off("hub", _ => {}), _ => {})
    hub.reset(key)
    hub.add(key, 1)
  }

  hub
}

test "an update that's cut short is refused" {
  whole = bytes.encode(busy_hub().share(_ => {}))
  for size in 0..whole.size { expect bytes.try_decode<Update>(whole[..size]) is none }
}

test "one kind of message isn't read as another" {
  var phone = Device.unenrolled("phone")
  offer = phone.hand_off("hub", _ => {})
  expect bytes.try_decode<Receipt>(bytes.encode(offer)) is none
  expect bytes.try_decode<Offer>(bytes.encode(phone.share(_ => {}))) is none
  expect bytes.try_decode<Permanent>(bytes.encode(phone)) is none
}

test "a damaged update that can still be read doesn't crash the replica that merges it" {
  whole = bytes.encode(busy_hub().share(_ => {}))
  var merged = 0
  for at in 0..whole.size {
    for bit in 0..8 {
      var damaged = copy whole
      damaged[at] ^= u8(1 << bit)
      update = bytes.try_decode<Update>(damaged) else continue
      var hub = busy_hub()
      hub.merge(update)
      for key in hub.keys() { hub.reset(key) }
      expect hub.keys().is_empty()
      merged += 1
    }
  }

  expect merged > 0
}

test "nor is a catch-up or a short offer read as a whole message" {
  var phone = Device.unenrolled("phone")
  request = Permanent("hub").request(:device(phone.id))
  answer = bytes.encode(phone.answer(request, _ => {}))
  offer = bytes.encode(phone.hand_off_short(request, _ => {}))
  expect bytes.try_decode<Update>(answer) is none and bytes.try_decode<Offer>(offer) is none
  expect bytes.try_decode<Request>(answer) is none and bytes.try_decode<ShortOffer>(answer) is none
  expect bytes.try_decode<CatchUp>(offer) is none
  expect bytes.try_decode<CatchUp>(bytes.encode(request)) is none
}

test "a catch-up that's cut short is refused, and a damaged one doesn't crash its taker" {
  whole = bytes.encode(busy_hub().answer(Permanent("G").request(:permanent("hub")), _ => {}))
  var taken = 0
  for at in 0..whole.size {
    expect bytes.try_decode<CatchUp>(whole[..at]) is none
    for bit in 0..8 {
      var damaged = copy whole
      damaged[at] ^= u8(1 << bit)
      answer = bytes.try_decode<CatchUp>(damaged) else continue
      var hub = Permanent("G")
      hub.merge(busy_hub().share(_ => {}))
      hub.catch_up(answer) catch CatchUpError(_) { continue }
      for key in hub.keys() { hub.reset(key) }
      expect read_back(hub).keys().is_empty()
      taken += 1
    }
  }

  expect taken > 0
}

test "a build that wrote each roster whole refuses these bytes, so it can't misread a difference" {
  var hub = busy_hub(), phone = hub.enroll(_ => {})
  offer = phone.hand_off("hub", _ => {})
  update = hub.share(_ => {})
  for written in [
    bytes.encode(hub),
    bytes.encode(phone),
    bytes.encode(offer),
    bytes.encode(update),
  ] {
    expect not wire.fits_earlier_records(written)
    expect wire.fits_earlier_records(wire.in_earlier_format(written))
  }
}
