// Whoever resets the keys, and whenever they're used again, a state grows no faster than its
// entries plus its departures. These draw long histories, since the model's are too short to grow.

import counters { Device, Permanent }
import random
import ./helpers { bill, hand_off, read_back, size_of }
import ./wire

const keys = 120

// The last of `hubs` hears from the others and resets keys, but has no devices and tells nobody.
type Fleet {
  hubs: List<Permanent>,
  present: List<List<Device>>,
  arrivals: Int = 0,
  departures: Int = 0,
  rng: random.Rng,
}

fn Fleet.new(hubs: Size, seed: Int) -> Fleet {
  Fleet {
    hubs: List.filled_by(hubs + 1, at => Permanent("hub {at}")),
    present: List.filled_by(hubs, _ => List<Device>()),
    rng: random.new(seed),
  }
}

fn Fleet.pick_hub(edit self) -> Int { @rng.below(@hubs.size - 1) }

// A device comes and changes a key, and one that's with this hub may leave, in no particular order.
fn Fleet.turn_over(edit self, at: Int, key: Str) {
  @arrivals += 1
  edit hub = @hubs[at]
  edit present = @present[at]
  if @rng.below(2) == 0 {
    _ = hub.enroll(_ => {})
  }

  var device = if @rng.below(3) == 0 {
    Device.unenrolled("kiosk {@arrivals}")
  } else {
    hub.enroll(_ => {})
  }

  if @rng.below(10) == 0 { device.reset(key) }
  device.add(key, 3)
  present.push(device)
  if present.size <= 5 { return }

  var leaver = present.swap_remove(@rng.below(present.size))
  hand_off(edit leaver, edit hub)
  @departures += 1
}

fn Fleet.bill(edit self, at: Int, key: Str) {
  @hubs[at].add(key, 1)
  bill(edit @hubs[at], key)
}

fn Fleet.tell(edit self, teller: Int, hearer: Int) {
  update = @hubs[teller].share(_ => {})
  @hubs[hearer].merge(update)
}

fn Fleet.roam(edit self, from: Int, to: Int) {
  if @present[from].pop() is some(device) { @present[to].push(device) }
}

fn Fleet.step(edit self) {
  (hub, anyone, key) = (@pick_hub(), @rng.below(@hubs.size), "key {@rng.below(keys)}")
  match @rng.below(100) {
    0..=49 => @turn_over(hub, key)
    50..=84 => @bill(anyone, key)
    85..=89 => @hubs[anyone].reset(key)
    90..=95 => @tell(hub, anyone)
    96..=98 => @roam(hub, @pick_hub())
    else => @hubs[anyone] = read_back(@hubs[anyone])
  }
}

// A departure is paid for once among all the departed, and once for each hub that resets keys.
fn Fleet.check_sizes(edit self) {
  departures = @departures * (@hubs.size + 1)
  for edit hub in @hubs {
    update = hub.share(_ => {})
    entries = wire.counters_in(update).values().sum(counter => {
      1 + counter.counted.tallies.size + counter.cleared.tallies.size
    })

    limit = 30 * entries + 20 * departures
    var phone = hub.enroll(_ => {})
    expect size_of(update) < limit and size_of(hub) < limit
    expect size_of(phone.hand_off(hub.name, _ => {})) < limit
    expect size_of(phone) < limit
  }
}

test "replicas and messages grow with their entries plus their departures" {
  set_time_limit(120s)
  var fleet = Fleet(each(1, 2, 4), each(0..4))
  for _ in 0..each(300, 1200) { fleet.step() }
  fleet.check_sizes()
}

test "and so they do if no key's departed ids are all among another's" {
  var fleet = Fleet(2, each(0..3))
  for _ in 0..400 { fleet.turn_over(0, "key 0") }
  fleet.tell(0, 1)
  for at in 0..keys {
    for hub, key in ["key {at}", "key {keys - 1 - at}"] {
      fleet.turn_over(hub, key)
      fleet.bill(hub, key)
    }
  }

  fleet.tell(1, 0)
  fleet.check_sizes()
}

test "or if one replica hears from many hubs that never hear from each other" {
  var fleet = Fleet(6, each(0..3))
  for at in 0..900 {
    // Some hubs are far busier than others.
    hub = min(fleet.pick_hub(), fleet.pick_hub())
    fleet.turn_over(hub, "key {at}")
    fleet.bill(hub, "key {at}")
  }

  for hub in 0..6 { fleet.tell(hub, 6) }
  fleet.check_sizes()
}
