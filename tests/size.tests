// How large a state gets, as devices come and go and keys are reset. catch_up.tests has the sizes
// of catch-ups.

import bytes
import counters { Device, Permanent }
import fnv
import random
import ./helpers {
  add_and_tell, bill, decoded, enroll, hand_off, read_back, reads, size_of, size_of_update, tell,
}
import ./histories { hub_that_billed_kiosks }
import ./wire

// The state doesn't grow with the number of devices that have come and gone.

// Returns the size of an update after this many devices have left. Ten are present at a time, they
// leave out of order, and for either hub. Some of them reset the counter.
fn size_after(departures: Int, resets: Bool) -> Int {
  var hubs: List<Permanent> = [Permanent("east"), Permanent("west")], present = List<Device>()
  for turn in 0..departures + 10 {
    var phone = hubs[turn % 2].enroll(_ => {})
    phone.add("votes", 2)
    if resets and turn % 3 == 0 { phone.reset("votes") }
    phone.add("votes", 1)
    hubs[0].merge(phone.share(_ => {}))
    present.push(phone)

    if present.size > 10 {
      var leaver = present.remove(turn * 7 % present.size)
      hand_off(edit leaver, edit hubs[turn / 2 % 2])
    }

    update = hubs[turn % 2].share(_ => {})
    hubs[1 - turn % 2].merge(update)
  }

  hubs[0].merge(hubs[1].share(_ => {}))
  if not resets { expect hubs[0].value("votes") == 3 * (departures + 10) }
  size_of_update(hubs[0])
}

test "an update is about as small after 2,000 departures as after 100" {
  resets = each(false, true)

  // Larger numbers take a few more bytes. One more byte for each device would be 1,900.
  expect size_after(2000, resets) < size_after(100, resets) + 200
}

test "once every device has left, only the hub's tally and one run of ids remain" {
  var hub = Permanent("hub"), phones = List<Device>()
  for _ in 0..200 {
    phones.push(hub.enroll(_ => {}))
  }

  for edit phone in phones {
    phone.add("votes", 1)
    hub.merge(phone.share(_ => {}))
  }

  for at in 0..200 { hand_off(edit phones[at * 77 % 200], edit hub) }

  expect hub.value("votes") == 200 and size_of_update(hub) < 100
}

test "resetting every key doesn't multiply the state by the devices that are present" {
  var hub = Permanent("hub")
  for turn in 0..400 {
    var phone = hub.enroll(_ => {})
    phone.add("key {turn % 100}", 1)
    if turn % 2 == 0 {
      hub.merge(phone.share(_ => {}))
    } else {
      hand_off(edit phone, edit hub)
    }
  }

  before = size_of(hub)
  for key in hub.keys() { hub.reset(key) }
  expect size_of(hub) < 2 * before
}

// Returns the size of a hub that bills each day's key once that day's devices have gone. One of
// them is unenrolled, and one is lost and never hands off.
fn size_after_billing(day_count: Int) -> Int {
  var hub = Permanent("hub")
  for day in 1..=day_count {
    var lost = hub.enroll(_ => {}), phone = hub.enroll(_ => {})
    var kiosk = Device.unenrolled("kiosk {day}")
    lost.add("usage {day}", 1)
    phone.add("usage {day}", 1)
    kiosk.add("usage {day}", 1)
    hand_off(edit phone, edit hub)
    hand_off(edit kiosk, edit hub)
    hub.reset("usage {day}")
  }

  expect hub.keys().is_empty()
  size_of(hub)
}

test "keys that are closed after their devices have left take as much room each, however many" {
  // Larger numbers take a few more bytes.
  expect size_after_billing(200) < 2 * size_after_billing(100) + 1000
}

// A handoff that finds a key wholly cleared leaves no entry under it.

test "a poll that was closed keeps nothing of the devices that then leave" {
  var hub = Permanent("H"), phones = enroll(edit hub, 2000)
  for edit phone in phones { add_and_tell(edit phone, "votes", 1, edit hub) }
  hub.reset("votes")
  for edit phone in phones { hand_off(edit phone, edit hub) }
  expect hub.value("votes") == 0
  expect size_of_update(hub) < 300
}

test "nor does each day's key, once it's billed" {
  var hub = Permanent("H")
  for day in 1..=100 {
    var phones = enroll(edit hub, 20)
    for edit phone in phones { add_and_tell(edit phone, "usage-{day}", 3, edit hub) }
    hub.reset("usage-{day}")
    for edit phone in phones { hand_off(edit phone, edit hub) }
  }

  expect hub.keys().is_empty()
  expect size_of_update(hub) < 10_000
}

test "the reset may be the device's own, and arrive with its offer" {
  var hub = Permanent("H"), phones = enroll(edit hub, 500)
  for edit phone in phones {
    phone.add("votes", 1)
    phone.reset("votes")
    hand_off(edit phone, edit hub)
  }

  expect hub.value("votes") == 0
  expect size_of_update(hub) < 300
}

test "two hubs that share the handoffs each drop the other's entries too" {
  var hub = Permanent("H"), other = Permanent("G"), phones = enroll(edit hub, 500)
  for edit phone in phones { add_and_tell(edit phone, "votes", 1, edit hub) }
  hub.reset("votes")
  tell(hub, edit other)
  for turn, edit phone in phones {
    if turn % 2 == 0 { hand_off(edit phone, edit hub) } else { hand_off(edit phone, edit other) }
  }

  tell(hub, edit other)
  tell(other, edit hub)
  expect hub.value("votes") == 0 and other.value("votes") == 0
  expect size_of_update(hub) < 300 and size_of_update(other) < 300
}

// Returns a hub with 100 keys that were reset together, and the 300 devices that are still present.
// As many have left between them, so the runs of ids are far larger than a key's tallies. Each of
// the first 100 had changed the key that `key_of` gives it.
fn hub_with_gaps(key_of: fn(Int) -> Text) -> (Permanent, List<Device>) {
  var hub = Permanent("H"), present = List<Device>(), phones = enroll(edit hub, 600)
  for at, phone in take phones {
    var device = phone
    if at % 2 == 0 { present.push(device) } else { hand_off(edit device, edit hub) }
  }

  for at in 0..100 {
    hub.add("key {at}", 1)
    add_and_tell(edit present[at], key_of(at), 1, edit hub)
  }

  for key in hub.keys() { hub.reset(key) }
  (hub, present)
}

test "keys that were closed together don't each keep the ids from when their last device left" {
  var (hub, present) = hub_with_gaps(at => "key {at}")
  before = size_of_update(hub)
  for at in 0..100 { hand_off(edit present[at], edit hub) }
  expect size_of_update(hub) < before
}

test "nor do keys that are used again one by one, while a closed poll's devices leave" {
  var (hub, present) = hub_with_gaps(_ => "poll")
  before = size_of_update(hub)
  for at in 0..100 {
    hand_off(edit present[at], edit hub)
    hub.add("key {at}", 1)
  }

  expect size_of_update(hub) < before
}

// Keys that are used again after their reset don't each pay for all of the departed ids.

const days = 730

// Two devices each add 3 and hand off, and two are lost.
fn use_for_a_day(edit hub: Permanent, key: Str) {
  for _ in 0..2 {
    _ = hub.enroll(_ => {})
    var phone = hub.enroll(_ => {})
    phone.add(key, 3)
    hand_off(edit phone, edit hub)
  }
}

fn hub_that_billed_phones() -> Permanent {
  var hub = Permanent("H")
  for day in 1..=days {
    use_for_a_day(edit hub, "usage-{day}")
    bill(edit hub, "usage-{day}")
  }

  hub
}

test "a hub that bills each day's key stays small, though devices are lost" {
  set_time_limit(120s)
  hub = hub_that_billed_phones()
  expect reads(hub, days, 1)
  expect size_of_update(hub) < 150_000
}

test "so does one that grew under the build before differences, once it's saved again" {
  set_time_limit(120s)
  grown = wire.in_earlier_format(bytes.encode(hub_that_billed_phones()))

  // This is the hash of the 3 MB that such a build really saved.
  expect fnv.hash_64(grown) == 17_968_167_970_348_724_696
  hub = decoded<Permanent>(grown)
  expect reads(hub, days, 1)
  expect size_of(hub) < 150_000
}

test "so does one whose devices are unenrolled" {
  hub = hub_that_billed_kiosks(days)
  expect reads(hub, days, 1)
  expect size_of_update(hub) < 150_000
}

test "so does a replica that resets the keys, and only ever listens" {
  set_time_limit(120s)
  var hub = Permanent("H"), listener = Permanent("G")
  for day in 1..=days {
    use_for_a_day(edit hub, "usage-{day}")
    tell(hub, edit listener)
    listener.reset("usage-{day}")
  }

  expect reads(hub, days, 6) and listener.keys().is_empty()
  expect size_of_update(listener) < 150_000
}

test "keys don't each pay for the devices that were lost before any of them" {
  set_time_limit(120s)
  var hub = Permanent("H")
  for _ in 0..2000 {
    _ = hub.enroll(_ => {})
    var phone = hub.enroll(_ => {})
    hand_off(edit phone, edit hub)
  }

  for at in 1..=1000 {
    var phone = hub.enroll(_ => {})
    phone.add("key-{at}", 3)
    hand_off(edit phone, edit hub)
    bill(edit hub, "key-{at}")
  }

  expect reads(hub, 1000, 1)
  expect size_of_update(hub) < 200_000
}

test "two hubs that bill their own keys, and hear from each other every fifth day, stay small" {
  set_time_limit(120s)
  var east = Permanent("H"), west = Permanent("G")
  for day in 1..=days {
    use_for_a_day(edit east, "east-{day}")
    bill(edit east, "east-{day}")
    use_for_a_day(edit west, "west-{day}")
    bill(edit west, "west-{day}")
    if day % 5 == 0 {
      tell(east, edit west)
      tell(west, edit east)
    }
  }

  expect reads(east, 2 * days, 1) and reads(west, 2 * days, 1)
  expect size_of_update(east) < 500_000 and size_of_update(west) < 500_000
}

// Whoever resets the keys, and whenever they're used again, a state grows no faster than its
// entries plus its departures. These draw long histories, since the model's are too short to grow.

const fleet_keys = 120

// The last of `hubs` hears from the others and resets keys, but has no devices and tells nobody.
type Fleet {
  hubs: List<Permanent>,
  present: List<List<Device>>,
  arrivals: Int = 0,
  departures: Int = 0,
  rng: random.Rng,
}

fn Fleet.new(hubs: Size, seed: Int) -> Fleet {
  Fleet {
    hubs: List.filled_by(hubs + 1, at => Permanent("hub {at}")),
    present: List.filled_by(hubs, _ => List<Device>()),
    rng: random.new(seed),
  }
}

fn Fleet.pick_hub(edit self) -> Int { @rng.below(@hubs.size - 1) }

// A device comes and changes a key, and one that's with this hub may leave, in no particular order.
fn Fleet.turn_over(edit self, at: Int, key: Str) {
  @arrivals += 1
  edit hub = @hubs[at]
  edit present = @present[at]
  if @rng.below(2) == 0 {
    _ = hub.enroll(_ => {})
  }

  var device = if @rng.below(3) == 0 {
    Device.unenrolled("kiosk {@arrivals}")
  } else {
    hub.enroll(_ => {})
  }

  if @rng.below(10) == 0 { device.reset(key) }
  device.add(key, 3)
  present.push(device)
  if present.size <= 5 { return }

  var leaver = present.swap_remove(@rng.below(present.size))
  hand_off(edit leaver, edit hub)
  @departures += 1
}

fn Fleet.bill(edit self, at: Int, key: Str) {
  @hubs[at].add(key, 1)
  bill(edit @hubs[at], key)
}

fn Fleet.tell(edit self, teller: Int, hearer: Int) {
  update = @hubs[teller].share(_ => {})
  @hubs[hearer].merge(update)
}

fn Fleet.roam(edit self, from: Int, to: Int) {
  if @present[from].pop() is some(device) { @present[to].push(device) }
}

fn Fleet.step(edit self) {
  (hub, anyone, key) = (@pick_hub(), @rng.below(@hubs.size), "key {@rng.below(fleet_keys)}")
  match @rng.below(100) {
    0..=49 => @turn_over(hub, key)
    50..=84 => @bill(anyone, key)
    85..=89 => @hubs[anyone].reset(key)
    90..=95 => @tell(hub, anyone)
    96..=98 => @roam(hub, @pick_hub())
    else => @hubs[anyone] = read_back(@hubs[anyone])
  }
}

// A departure is paid for once among all the departed, and once for each hub that resets keys.
fn Fleet.check_sizes(edit self) {
  departures = @departures * (@hubs.size + 1)
  for edit hub in @hubs {
    update = hub.share(_ => {})
    entries = wire.counters_in(update).values().sum(counter => {
      1 + counter.counted.tallies.size + counter.cleared.tallies.size
    })

    limit = 30 * entries + 20 * departures
    var phone = hub.enroll(_ => {})
    expect size_of(update) < limit and size_of(hub) < limit
    expect size_of(phone.hand_off(hub.name, _ => {})) < limit
    expect size_of(phone) < limit
  }
}

test "replicas and messages grow with their entries plus their departures" {
  set_time_limit(120s)
  var fleet = Fleet(each(1, 2, 4), each(0..4))
  for _ in 0..each(300, 1200) { fleet.step() }
  fleet.check_sizes()
}

test "and so they do if no key's departed ids are all among another's" {
  var fleet = Fleet(2, each(0..3))
  for _ in 0..400 { fleet.turn_over(0, "key 0") }
  fleet.tell(0, 1)
  for at in 0..fleet_keys {
    for hub, key in ["key {at}", "key {fleet_keys - 1 - at}"] {
      fleet.turn_over(hub, key)
      fleet.bill(hub, key)
    }
  }

  fleet.tell(1, 0)
  fleet.check_sizes()
}

test "or if one replica hears from many hubs that never hear from each other" {
  var fleet = Fleet(6, each(0..3))
  for at in 0..900 {
    // Some hubs are far busier than others.
    hub = min(fleet.pick_hub(), fleet.pick_hub())
    fleet.turn_over(hub, "key {at}")
    fleet.bill(hub, "key {at}")
  }

  for hub in 0..6 { fleet.tell(hub, 6) }
  fleet.check_sizes()
}
