// The state doesn't grow with the number of devices that have come and gone.

import counters { Device, Permanent }
import ./helpers { hand_off, size_of, size_of_update }

// Returns the size of an update after this many devices have left. Ten are present at a time, they
// leave out of order, and for either hub. Some of them reset the counter.
fn size_after(departures: Int, resets: Bool) -> Int {
  var hubs: List<Permanent> = [Permanent("east"), Permanent("west")], present = List<Device>()
  for turn in 0..departures + 10 {
    var phone = hubs[turn % 2].enroll(_ => {})
    phone.add("votes", 2)
    if resets and turn % 3 == 0 { phone.reset("votes") }
    phone.add("votes", 1)
    hubs[0].merge(phone.share(_ => {}))
    present.push(phone)

    if present.size > 10 {
      var leaver = present.remove(turn * 7 % present.size)
      hand_off(edit leaver, edit hubs[turn / 2 % 2])
    }

    update = hubs[turn % 2].share(_ => {})
    hubs[1 - turn % 2].merge(update)
  }

  hubs[0].merge(hubs[1].share(_ => {}))
  if not resets { expect hubs[0].value("votes") == 3 * (departures + 10) }
  size_of_update(hubs[0])
}

test "an update is about as small after 2,000 departures as after 100" {
  resets = each(false, true)

  // Larger numbers take a few more bytes. One more byte for each device would be 1,900.
  expect size_after(2000, resets) < size_after(100, resets) + 200
}

test "once every device has left, only the hub's tally and one run of ids remain" {
  var hub = Permanent("hub"), phones = List<Device>()
  for _ in 0..200 {
    phones.push(hub.enroll(_ => {}))
  }

  for edit phone in phones {
    phone.add("votes", 1)
    hub.merge(phone.share(_ => {}))
  }

  for at in 0..200 { hand_off(edit phones[at * 77 % 200], edit hub) }

  expect hub.value("votes") == 200 and size_of_update(hub) < 100
}

test "resetting every key doesn't multiply the state by the devices that are present" {
  var hub = Permanent("hub")
  for turn in 0..400 {
    var phone = hub.enroll(_ => {})
    phone.add("key {turn % 100}", 1)
    if turn % 2 == 0 {
      hub.merge(phone.share(_ => {}))
    } else {
      hand_off(edit phone, edit hub)
    }
  }

  before = size_of(hub)
  for key in hub.keys() { hub.reset(key) }
  expect size_of(hub) < 2 * before
}

// Returns the size of a hub that bills each day's key once that day's devices have gone. One of
// them is unenrolled, and one is lost and never hands off.
fn size_after_billing(days: Int) -> Int {
  var hub = Permanent("hub")
  for day in 1..=days {
    var lost = hub.enroll(_ => {}), phone = hub.enroll(_ => {})
    var kiosk = Device.unenrolled("kiosk {day}")
    lost.add("usage {day}", 1)
    phone.add("usage {day}", 1)
    kiosk.add("usage {day}", 1)
    hand_off(edit phone, edit hub)
    hand_off(edit kiosk, edit hub)
    hub.reset("usage {day}")
  }

  expect hub.keys().is_empty()
  size_of(hub)
}

test "keys that are closed after their devices have left take as much room each, however many" {
  // Larger numbers take a few more bytes.
  expect size_after_billing(200) < 2 * size_after_billing(100) + 1000
}
