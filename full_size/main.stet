// The histories of tests/one_hub.tests at full size, with limits in real time and memory.

import bytes
import counters { Device, Permanent }
import error
import fnv
import tasks
import ../tests/helpers { Departures, bill, decoded, hand_off, new_device, read_back }

// Returns the devices with the first to leave last.
fn new_devices(edit hub: Permanent, count: Size, kind: Departures) -> List<Device> {
  var devices = List<Device>()
  for serial in 1..=count { devices.push(new_device(edit hub, "kiosk-{serial}", kind)) }
  devices.reverse()
  devices
}

fn next_of(edit devices: List<Device>) -> Device { devices.pop() else panic("enough were made") }

fn check_all_are_one(values: [Int], keys: Size) {
  if values != List.filled(keys, 1) { fail error.other("not every key reads 1") }
}

// The hashes are of what the last build that kept every key's departed ids whole wrote.
fn check_hash(written: [u8], hash: u64) {
  if fnv.hash_64(written) != hash { fail error.other("the bytes aren't as they were") }
}

type Reunion = merge | catch_up | accept

fn reunite(reunion: Reunion, edit hub: Permanent, edit phone: Device) {
  match reunion {
    :merge => phone.merge(read_back(hub.share(_ => {})))
    :catch_up => phone.catch_up(read_back(hub.answer(phone.request(:permanent("H")), _ => {})))
    :accept => _ = hub.accept(read_back(phone.hand_off("H", _ => {})), _ => {})
  }
}

fn check_billing_in_another_order(departures: Size, kind: Departures, update_hash: u64) {
  (keys, days) = (20_000, 200)
  var hub = Permanent("H"), saved_phone = List<u8>()
  var devices = new_devices(edit hub, departures + 2 * days, kind)
  for _ in 0..departures {
    var leaver = next_of(edit devices)
    hand_off(edit leaver, edit hub)
  }

  for number in 0..keys { hub.add("key-{number}", 1) }
  for stride in [1, 7919] {
    saved_phone = bytes.encode(hub.enroll(_ => {}))
    for place in 0..keys {
      if place % (keys / days) == 0 {
        var leaver = next_of(edit devices)
        hand_off(edit leaver, edit hub)
      }

      bill(edit hub, "key-{place * stride % keys}")
    }
  }

  check_hash(bytes.encode(hub.share(_ => {})), update_hash)
  for reunion in Reunion.all {
    var phone = decoded<Device>(saved_phone)
    start = Clock.monotonic()
    reunite(reunion, edit hub, edit phone)
    time = Clock.monotonic() - start
    Console.print("{departures} {kind.name}: {reunion.name} took {time}")
    if time >= 1s { fail error.other("it should take under a second") }
    check_all_are_one(phone.keys().map(key => phone.value(key)), keys)
    check_all_are_one(hub.keys().map(key => hub.value(key)), keys)
  }
}

fn check_billing_after_each_departure(count: Size, kind: Departures, saved_hash: u64) {
  memory = 100_000_000
  saved = tasks.isolated(limits: tasks.Limits { memory }, () => {
    var hub = Permanent("H"), devices = new_devices(edit hub, count, kind)
    for serial in 1..=count {
      var device = next_of(edit devices)
      device.add("usage-{serial}", 3)
      hand_off(edit device, edit hub)
      bill(edit hub, "usage-{serial}")
    }

    bytes.encode(hub.enroll(_ => {}))
  })

  check_hash(saved, saved_hash)
  values = tasks.isolated(limits: tasks.Limits { memory }, () => {
    phone = read_back(decoded<Device>(saved))
    phone.keys().map(key => phone.value(key))
  })

  check_all_are_one(values, count)
}

fn main() {
  check_billing_in_another_order(5000, :unenrolled, update_hash: 13_349_018_885_558_627_570)
  check_billing_in_another_order(20_000, :with_gaps, update_hash: 15_546_717_390_140_577_228)
  check_billing_after_each_departure(5000, :unenrolled, saved_hash: 12_159_333_292_327_545_773)
  check_billing_after_each_departure(10_000, :unenrolled, saved_hash: 3_673_984_429_995_548_265)
  check_billing_after_each_departure(10_000, :with_gaps, saved_hash: 8_278_267_768_475_416_305)
}
