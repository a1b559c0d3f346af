// A handoff that finds a key wholly cleared leaves no entry under it, and changes no value.

import counters { Device, Permanent }
import ./helpers { enroll, hand_off, size_of_update, tell }
import ./wire

fn add_and_tell(edit phone: Device, key: Str, amount: Int, edit hub: Permanent) {
  phone.add(key, amount)
  hub.merge(phone.share(_ => {}))
}

test "a poll that was closed keeps nothing of the devices that then leave" {
  var hub = Permanent("H"), phones = enroll(edit hub, 2000)
  for edit phone in phones { add_and_tell(edit phone, "votes", 1, edit hub) }
  hub.reset("votes")
  for edit phone in phones { hand_off(edit phone, edit hub) }
  expect hub.value("votes") == 0
  expect size_of_update(hub) < 300
}

test "nor does each day's key, once it's billed" {
  var hub = Permanent("H")
  for day in 1..=100 {
    var phones = enroll(edit hub, 20)
    for edit phone in phones { add_and_tell(edit phone, "usage-{day}", 3, edit hub) }
    hub.reset("usage-{day}")
    for edit phone in phones { hand_off(edit phone, edit hub) }
  }

  expect hub.keys().is_empty()
  expect size_of_update(hub) < 10_000
}

test "the reset may be the device's own, and arrive with its offer" {
  var hub = Permanent("H"), phones = enroll(edit hub, 500)
  for edit phone in phones {
    phone.add("votes", 1)
    phone.reset("votes")
    hand_off(edit phone, edit hub)
  }

  expect hub.value("votes") == 0
  expect size_of_update(hub) < 300
}

test "two hubs that share the handoffs each drop the other's entries too" {
  var hub = Permanent("H"), other = Permanent("G"), phones = enroll(edit hub, 500)
  for edit phone in phones { add_and_tell(edit phone, "votes", 1, edit hub) }
  hub.reset("votes")
  tell(hub, edit other)
  for turn, edit phone in phones {
    if turn % 2 == 0 { hand_off(edit phone, edit hub) } else { hand_off(edit phone, edit other) }
  }

  tell(hub, edit other)
  tell(other, edit hub)
  expect hub.value("votes") == 0 and other.value("votes") == 0
  expect size_of_update(hub) < 300 and size_of_update(other) < 300
}

test "an old update and a second reset of a dropped entry change nothing" {
  var hub = Permanent("H"), other = Permanent("G")
  var ann = hub.enroll(_ => {}), bo = hub.enroll(_ => {})
  ann.add("votes", 5)
  stale = ann.share(_ => {})
  hub.merge(stale)
  other.merge(stale)
  hub.reset("votes")
  other.reset("votes")
  bo.add("votes", 4)
  hand_off(edit ann, edit hub)
  hub.merge(stale)
  expect hub.value("votes") == 0
  tell(other, edit hub)
  expect hub.value("votes") == 0
  hand_off(edit bo, edit hub)
  expect hub.value("votes") == 4
  tell(hub, edit other)
  expect other.value("votes") == 4
}

test "changes that merely add up to 0 haven't been cleared" {
  var hub = Permanent("H"), other = Permanent("G")
  var ann = hub.enroll(_ => {}), bo = hub.enroll(_ => {})
  add_and_tell(edit ann, "votes", 5, edit other)
  other.reset("votes")
  bo.add("votes", -5)
  hand_off(edit ann, edit hub)
  hand_off(edit bo, edit hub)
  expect hub.value("votes") == 0
  tell(other, edit hub)
  expect hub.value("votes") == -5
  tell(hub, edit other)
  expect other.value("votes") == -5
}

test "a late reset stays exact on a key that was partly cleared" {
  var hub = Permanent("H"), other = Permanent("G"), ann = hub.enroll(_ => {})
  add_and_tell(edit ann, "votes", 5, edit hub)
  hub.reset("votes")
  add_and_tell(edit ann, "votes", 2, edit other)
  other.reset("votes")
  ann.add("votes", 1)
  hand_off(edit ann, edit hub)
  expect hub.value("votes") == 3
  tell(other, edit hub)
  expect hub.value("votes") == 1
}

test "a reset that arrives late leaves its entry only until a handoff finds the key cleared" {
  var hub = Permanent("H"), other = Permanent("G")
  var ann = hub.enroll(_ => {}), bo = hub.enroll(_ => {})
  add_and_tell(edit ann, "votes", 5, edit other)
  other.reset("votes")
  hand_off(edit ann, edit hub)
  tell(other, edit hub)

  // What was cleared is under Ann's name, and what's counted is under the hub's.
  bo.add("votes", -2)
  bo.reset("votes")
  hand_off(edit bo, edit hub)
  tell(hub, edit other)
  expect hub.value("votes") == 0 and other.value("votes") == 0
  expect wire.device_entries(other.share(_ => {})).is_empty()
}

// Returns a hub with 100 keys that were reset together, and the 300 devices that are still present.
// As many have left between them, so the runs of ids are far larger than a key's tallies. Each of
// the first 100 had changed the key that `key_of` gives it.
fn hub_with_gaps(key_of: fn(Int) -> Text) -> (Permanent, List<Device>) {
  var hub = Permanent("H"), present = List<Device>(), phones = enroll(edit hub, 600)
  for at, phone in take phones {
    var device = phone
    if at % 2 == 0 { present.push(device) } else { hand_off(edit device, edit hub) }
  }

  for at in 0..100 {
    hub.add("key {at}", 1)
    add_and_tell(edit present[at], key_of(at), 1, edit hub)
  }

  for key in hub.keys() { hub.reset(key) }
  (hub, present)
}

test "keys that were closed together don't each keep the ids from when their last device left" {
  var (hub, present) = hub_with_gaps(at => "key {at}")
  before = size_of_update(hub)
  for at in 0..100 { hand_off(edit present[at], edit hub) }
  expect size_of_update(hub) < before
}

test "nor do keys that are used again one by one, while a closed poll's devices leave" {
  var (hub, present) = hub_with_gaps(_ => "poll")
  before = size_of_update(hub)
  for at in 0..100 {
    hand_off(edit present[at], edit hub)
    hub.add("key {at}", 1)
  }

  expect size_of_update(hub) < before
}
