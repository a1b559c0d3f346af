// Long histories of one hub, H, which the tests of size and cost share with full_size/main.stet.

import bytes
import counters { Device, Permanent }
import ./helpers { Departures, bill, hand_off, new_device, read_back }

// Returns the devices in the order that they came.
fn new_devices(edit hub: Permanent, count: Size, kind: Departures) -> Deque<Device> {
  var devices = Deque<Device>()
  for serial in 1..=count {
    devices.push_back(new_device(edit hub, "kiosk-{serial}", kind))
  }

  devices
}

fn hand_off_next(edit devices: Deque<Device>, edit hub: Permanent) {
  var device = devices.pop_front() else panic("enough were made")
  hand_off(edit device, edit hub)
}

// After many departures, the hub bills every key twice, and one more device leaves each day. The
// second time, it goes through the keys by `stride`. Returns the hub, and the save of a phone that
// it enrolled between the two. Every key ends at 1.
pub fn bill_in_two_orders(
  departures: Size,
  kind: Departures,
  days: Size,
  keys: Size,
  stride: Size,
) -> (Permanent, List<u8>) {
  var hub = Permanent("H"), saved_phone = List<u8>()
  var devices = new_devices(edit hub, departures + 2 * days, kind)
  for _ in 0..departures { hand_off_next(edit devices, edit hub) }
  for number in 0..keys { hub.add("key-{number}", 1) }
  for step in [1, stride] {
    saved_phone = bytes.encode(hub.enroll(_ => {}))
    for place in 0..keys {
      if place % (keys / days) == 0 { hand_off_next(edit devices, edit hub) }
      bill(edit hub, "key-{place * step % keys}")
    }
  }

  (hub, saved_phone)
}

// Each device adds to its own key and hands off, and the hub bills that key. Returns the save of a
// phone that the hub then enrolls. Every key ends at 1.
pub fn bill_after_each_departure(departures: Size, kind: Departures) -> List<u8> {
  var hub = Permanent("H"), devices = new_devices(edit hub, departures, kind)
  for at in 0..departures {
    devices[at].add("usage-{at + 1}", 3)
    hand_off(edit devices[at], edit hub)
    bill(edit hub, "usage-{at + 1}")
  }

  bytes.encode(hub.enroll(_ => {}))
}

// Each day, an unenrolled device adds to that day's key and hands off, and the hub bills the key.
pub fn hub_that_billed_kiosks(days: Size) -> Permanent {
  var hub = Permanent("H")
  for day in 1..=days {
    var kiosk = Device.unenrolled("kiosk-{day}")
    kiosk.add("usage-{day}", 3)
    offer = read_back(kiosk.hand_off("H", _ => {}))
    kiosk.confirm(read_back(hub.accept(offer, _ => {})))
    bill(edit hub, "usage-{day}")
  }

  hub
}

// The ways that a phone that was away can meet its hub again.
pub type Reunion = merge | catch_up | accept

pub fn reunite(reunion: Reunion, edit hub: Permanent, edit phone: Device) {
  match reunion {
    :merge => phone.merge(read_back(hub.share(_ => {})))
    :catch_up => phone.catch_up(read_back(hub.answer(phone.request(:permanent("H")), _ => {})))
    :accept => _ = hub.accept(read_back(phone.hand_off("H", _ => {})), _ => {})
  }
}
