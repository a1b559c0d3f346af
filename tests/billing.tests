// Keys that are used again after their reset, as when a day's bill gets a late correction.

import bytes
import counters { Device, Permanent }
import fnv
import tasks
import ./helpers { bill, decoded, hand_off, read_back, size_of, size_of_update, tell }
import ./wire

const days = 730

// Whether a hub has this many keys, and each has this value.
fn reads(hub: Permanent, keys: Int, value: Int) -> Bool {
  hub.keys().size == keys and hub.keys().all(key => hub.value(key) == value)
}

fn hub_that_billed_kiosks() -> Permanent {
  var hub = Permanent("H")
  for day in 1..=days {
    var kiosk = Device.unenrolled("kiosk-{day}")
    kiosk.add("usage-{day}", 3)
    offer = read_back(kiosk.hand_off("H", _ => {}))
    kiosk.confirm(read_back(hub.accept(offer, _ => {})))
    bill(edit hub, "usage-{day}")
  }

  hub
}

test "two years of offers with one key each are accepted quickly" {
  limits = tasks.Limits { cpu: :total(200ms) }
  expect tasks.isolated(limits, () => reads(hub_that_billed_kiosks(), days, 1))
}

// Two devices each add 3 and hand off, and two are lost.
fn use_for_a_day(edit hub: Permanent, key: Str) {
  for _ in 0..2 {
    _ = hub.enroll(_ => {})
    var phone = hub.enroll(_ => {})
    phone.add(key, 3)
    hand_off(edit phone, edit hub)
  }
}

fn hub_that_billed_phones() -> Permanent {
  var hub = Permanent("H")
  for day in 1..=days {
    use_for_a_day(edit hub, "usage-{day}")
    bill(edit hub, "usage-{day}")
  }

  hub
}

test "a hub that bills each day's key stays small, though devices are lost" {
  set_time_limit(120s)
  hub = hub_that_billed_phones()
  expect reads(hub, days, 1)
  expect size_of_update(hub) < 150_000
}

test "so does one that an earlier build had let grow, once it's saved again" {
  set_time_limit(120s)
  grown = wire.in_earlier_format(bytes.encode(hub_that_billed_phones()))

  // This is the hash of the 3 MB that such a build really saved.
  expect fnv.hash_64(grown) == 17_968_167_970_348_724_696
  hub = decoded<Permanent>(grown)
  expect reads(hub, days, 1)
  expect size_of(hub) < 150_000
}

test "so does one whose devices are unenrolled" {
  hub = hub_that_billed_kiosks()
  expect reads(hub, days, 1)
  expect size_of_update(hub) < 150_000
}

test "so does a replica that resets the keys, and only ever listens" {
  set_time_limit(120s)
  var hub = Permanent("H"), listener = Permanent("G")
  for day in 1..=days {
    use_for_a_day(edit hub, "usage-{day}")
    tell(hub, edit listener)
    listener.reset("usage-{day}")
  }

  expect reads(hub, days, 6) and listener.keys().is_empty()
  expect size_of_update(listener) < 150_000
}

test "keys don't each pay for the devices that were lost before any of them" {
  set_time_limit(120s)
  var hub = Permanent("H")
  for _ in 0..2000 {
    _ = hub.enroll(_ => {})
    var phone = hub.enroll(_ => {})
    hand_off(edit phone, edit hub)
  }

  for at in 1..=1000 {
    var phone = hub.enroll(_ => {})
    phone.add("key-{at}", 3)
    hand_off(edit phone, edit hub)
    bill(edit hub, "key-{at}")
  }

  expect reads(hub, 1000, 1)
  expect size_of_update(hub) < 200_000
}

test "two hubs that bill their own keys, and hear from each other every fifth day, stay small" {
  set_time_limit(120s)
  var east = Permanent("H"), west = Permanent("G")
  for day in 1..=days {
    use_for_a_day(edit east, "east-{day}")
    bill(edit east, "east-{day}")
    use_for_a_day(edit west, "west-{day}")
    bill(edit west, "west-{day}")
    if day % 5 == 0 {
      tell(east, edit west)
      tell(west, edit east)
    }
  }

  expect reads(east, 2 * days, 1) and reads(west, 2 * days, 1)
  expect size_of_update(east) < 500_000 and size_of_update(west) < 500_000
}
