// Keys that are used again after their reset, as when a day's bill gets a late correction.

import bytes
import counters { Device, Permanent }
import tasks

const days = 730

fn read_back<T: bytes.Bytes<bytes.Anywhere> + Owned>(value: T) -> T {
  bytes.try_decode<T>(bytes.encode(value)) else panic("what was written can be read")
}

fn bill(edit hub: Permanent, key: Str) {
  hub.reset(key)
  hub.add(key, 1)
}

// Whether a hub has this many keys, and each has this value.
fn reads(hub: Permanent, keys: Int, value: Int) -> Bool {
  hub.keys().size == keys and hub.keys().all(key => hub.value(key) == value)
}

fn hub_that_billed_kiosks() -> Permanent {
  var hub = Permanent("H")
  for day in 1..=days {
    var kiosk = Device.unenrolled("kiosk-{day}")
    kiosk.add("usage-{day}", 3)
    offer = read_back(kiosk.hand_off("H", _ => {}))
    kiosk.confirm(read_back(hub.accept(offer, _ => {})))
    bill(edit hub, "usage-{day}")
  }

  hub
}

test "two years of offers with one key each are accepted quickly" {
  limits = tasks.Limits { cpu: :total(200ms) }
  expect tasks.isolated(limits, () => reads(hub_that_billed_kiosks(), days, 1))
}
