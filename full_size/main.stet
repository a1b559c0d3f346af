// Runs tests/histories.stet at full size, with limits in real time and memory.

import bytes
import counters { Device }
import error
import fnv
import tasks
import ../tests/helpers { Departures, decoded, read_back }
import ../tests/histories { Reunion, bill_after_each_departure, bill_in_two_orders, reunite }

fn check_all_are_one(values: [Int], keys: Size) {
  if values != List.filled(keys, 1) { fail error.other("not every key reads 1") }
}

// The hashes are of bytes from the same build as tests/samples/before_chains.tests.
fn check_hash(written: [u8], hash: u64) {
  if fnv.hash_64(written) != hash { fail error.other("the bytes aren't as they were") }
}

fn check_billing_in_another_order(departures: Size, kind: Departures, update_hash: u64) {
  keys = 20_000
  var (hub, saved_phone) = bill_in_two_orders(departures, kind, days: 200, keys: keys, stride: 7919)
  check_hash(bytes.encode(hub.share(_ => {})), update_hash)
  for reunion in Reunion.all {
    var phone = decoded<Device>(saved_phone)
    start = Clock.monotonic()
    reunite(reunion, edit hub, edit phone)
    time = Clock.monotonic() - start
    Console.print("{departures} {kind.name}: {reunion.name} took {time}")
    if time >= 1s { fail error.other("it should take under a second") }
    check_all_are_one(phone.keys().map(key => phone.value(key)), keys)
    check_all_are_one(hub.keys().map(key => hub.value(key)), keys)
  }
}

fn check_billing_after_each_departure(count: Size, kind: Departures, saved_hash: u64) {
  memory = 100_000_000
  saved = tasks.isolated(limits: tasks.Limits { memory }, () => {
    bill_after_each_departure(count, kind)
  })

  check_hash(saved, saved_hash)
  values = tasks.isolated(limits: tasks.Limits { memory }, () => {
    phone = read_back(decoded<Device>(saved))
    phone.keys().map(key => phone.value(key))
  })

  check_all_are_one(values, count)
}

fn main() {
  check_billing_in_another_order(5000, :unenrolled, update_hash: 13_349_018_885_558_627_570)
  check_billing_in_another_order(20_000, :with_gaps, update_hash: 15_546_717_390_140_577_228)
  check_billing_after_each_departure(5000, :unenrolled, saved_hash: 12_159_333_292_327_545_773)
  check_billing_after_each_departure(10_000, :unenrolled, saved_hash: 3_673_984_429_995_548_265)
  check_billing_after_each_departure(10_000, :with_gaps, saved_hash: 8_278_267_768_475_416_305)
}
