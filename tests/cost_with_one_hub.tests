// With one hub, time and memory grow with the entries plus the departures, whichever keys are reset
// and in whatever order. In a test, a limit on CPU time counts calls and loop passes, so these
// don't depend on the machine.

import bytes
import counters { Device, Permanent }
import random
import tasks
import ./helpers { Departures, bill, decoded, hand_off, new_device, read_back }
import ./histories { Reunion, bill_after_each_departure, bill_in_two_orders, reunite }

// Brings a saved hub and phone together, and returns the values at the one that hears.
fn values_after(reunion: Reunion, saved_hub: List<u8>, saved_phone: List<u8>) -> List<Int> {
  var hub = decoded<Permanent>(saved_hub)
  var phone = decoded<Device>(saved_phone)
  reunite(reunion, edit hub, edit phone)
  if reunion is :accept { return hub.keys().map(key => hub.value(key)) }
  phone.keys().map(key => phone.value(key))
}

test "a phone that was away while the keys were billed in another order merges quickly" {
  set_time_limit(120s)
  (kind, stride) = (each(Departures.all), each(1, 7919))
  keys = 1600
  (hub, saved_phone) = bill_in_two_orders(500, kind, days: 40, keys: keys, stride: stride)
  saved_hub = bytes.encode(hub)
  for reunion in Reunion.all {
    limits = tasks.Limits { cpu: :total(50ms) }
    values = tasks.isolated(limits, () => values_after(reunion, saved_hub, saved_phone))
    expect values == List.filled(keys, 1)
  }
}

test "a hub that bills a key after each departure stays small in memory, and so does its phone" {
  set_time_limit(120s)
  kind = each(Departures.all)
  saved = tasks.isolated(limits: tasks.Limits { memory: 5_000_000 }, () => {
    bill_after_each_departure(1000, kind)
  })

  values = tasks.isolated(limits: tasks.Limits { memory: 4_000_000 }, () => {
    phone = read_back(decoded<Device>(saved))
    phone.keys().map(key => phone.value(key))
  })

  expect values == List.filled(1000, 1)
}

// One hub, the phones that stay with it, and the visitors that haven't yet left.
type Fleet { hub: Permanent, phones: List<Device>, visitors: List<Device> = [], rng: random.Rng }

const fleet_keys = 600

fn Fleet.new(seed: Int) -> Fleet {
  var hub = Permanent("H"), phones = List<Device>()
  for number in 0..fleet_keys { hub.add("key-{number}", 1) }
  for _ in 0..3 {
    phones.push(hub.enroll(_ => {}))
  }

  Fleet { hub, phones, rng: random.new(seed) }
}

// A visitor comes, and once there are more than `crowd`, any one of them leaves.
fn Fleet.turn_over(edit self, serial: Int, kind: Departures, crowd: Size) {
  var visitor = new_device(edit @hub, "kiosk-{serial}", kind)
  visitor.add("key-{@rng.below(fleet_keys)}", 3)
  @visitors.push(visitor)
  if @visitors.size > crowd {
    var leaver = @visitors.swap_remove(@rng.below(@visitors.size))
    hand_off(edit leaver, edit @hub)
  }
}

// The last phone is away throughout, and the others each hear of departures at their own times.
fn Fleet.step(edit self) {
  key = "key-{@rng.below(fleet_keys)}"
  edit phone = @phones[@rng.below(@phones.size - 1)]
  match @rng.below(100) {
    0..=49 => bill(edit @hub, key)
    50..=84 => {
      phone.reset(key)
      phone.add(key, 1)
    }
    85..=94 => phone.catch_up(@hub.answer(phone.request(:permanent("H")), _ => {}))
    95..=96 => phone.merge(@hub.share(_ => {}))
    97..=98 => @hub.catch_up(phone.answer(@hub.request(:device(phone.id)), _ => {}))
    else => phone = read_back(phone)
  }
}

test "whoever resets the keys, and whenever, a reunion's time and memory follow the saved bytes" {
  set_time_limit(120s)
  var fleet = Fleet(each(0..2))
  (kind, crowd) = (each(Departures.all), each(0, 40))
  for serial in 0..700 {
    fleet.turn_over(serial, kind, crowd)
    for _ in 0..3 { fleet.step() }
    if serial == 400 {
      fleet.phones[2] = fleet.hub.enroll(_ => {})
    }
  }

  saved_hub = bytes.encode(fleet.hub)
  for phone in fleet.phones {
    saved_phone = bytes.encode(phone)
    size = saved_hub.size + saved_phone.size
    limits = tasks.Limits { cpu: :total(1us * size / 4), memory: 50 * size }
    found = Reunion.all.map(reunion => {
      tasks.isolated(limits, () => values_after(reunion, saved_hub, saved_phone))
    })

    expect found.all(values => values == found[0])
  }
}
