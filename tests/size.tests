// The state doesn't grow with the number of devices that have come and gone.

import bytes
import counters { Device, Permanent }

// Returns the size of an update after this many devices have left. Ten are present at a time, they
// leave out of order, and for either hub. Some of them reset the counter.
fn size_after(departures: Int, resets: Bool) -> Int {
  var hubs: List<Permanent> = [Permanent("east"), Permanent("west")], present = List<Device>()
  for turn in 0..departures + 10 {
    var phone = hubs[turn % 2].enroll(_ => {})
    phone.add("votes", 2)
    if resets and turn % 3 == 0 { phone.reset("votes") }
    phone.add("votes", 1)
    hubs[0].merge(phone.share(_ => {}))
    present.push(phone)

    if present.size > 10 {
      var leaver = present.remove(turn * 7 % present.size)
      edit hub = hubs[turn / 2 % 2]
      leaver.confirm(hub.accept(leaver.hand_off(hub.name, _ => {}), _ => {}))
    }

    update = hubs[turn % 2].share(_ => {})
    hubs[1 - turn % 2].merge(update)
  }

  hubs[0].merge(hubs[1].share(_ => {}))
  if not resets { expect hubs[0].value("votes") == 3 * (departures + 10) }
  bytes.encode(hubs[0].share(_ => {})).size
}

test "an update is about as small after 2,000 departures as after 100" {
  resets = each(false, true)

  // Larger numbers take a few more bytes. One more byte for each device would be 1,900.
  expect size_after(2000, resets) < size_after(100, resets) + 200
}

test "once every device has left, only the hub's tally and one run of ids remain" {
  var hub = Permanent("hub"), phones = List<Device>()
  for _ in 0..200 {
    phones.push(hub.enroll(_ => {}))
  }

  for edit phone in phones {
    phone.add("votes", 1)
    hub.merge(phone.share(_ => {}))
  }

  for at in 0..200 {
    _ = hub.accept(phones[at * 77 % 200].hand_off("hub", _ => {}), _ => {})
  }

  expect hub.value("votes") == 200 and bytes.encode(hub.share(_ => {})).size < 100
}

test "resetting every key doesn't multiply the state by the devices that are present" {
  var hub = Permanent("hub")
  for turn in 0..400 {
    var phone = hub.enroll(_ => {})
    phone.add("key {turn % 100}", 1)
    if turn % 2 == 0 {
      hub.merge(phone.share(_ => {}))
    } else {
      _ = hub.accept(phone.hand_off("hub", _ => {}), _ => {})
    }
  }

  before = bytes.encode(hub).size
  for key in hub.keys() { hub.reset(key) }
  expect bytes.encode(hub).size < 2 * before
}

// Returns the size of a hub that bills each day's key once that day's devices have gone. One of
// them is unenrolled, and one is lost and never hands off.
fn size_after_billing(days: Int) -> Int {
  var hub = Permanent("hub")
  for day in 1..=days {
    var lost = hub.enroll(_ => {}), phone = hub.enroll(_ => {})
    var kiosk = Device.unenrolled("kiosk {day}")
    lost.add("usage {day}", 1)
    phone.add("usage {day}", 1)
    kiosk.add("usage {day}", 1)
    _ = hub.accept(phone.hand_off("hub", _ => {}), _ => {})
    _ = hub.accept(kiosk.hand_off("hub", _ => {}), _ => {})
    hub.reset("usage {day}")
  }

  expect hub.keys().is_empty()
  bytes.encode(hub).size
}

test "keys that are closed after their devices have left take as much room each, however many" {
  // Larger numbers take a few more bytes.
  expect size_after_billing(200) < 2 * size_after_billing(100) + 1000
}
