// A handoff that finds a key wholly cleared leaves no entry under it, and changes no value.

import counters { Device, Permanent }
import ./helpers { add_and_tell, enroll, hand_off, size_of_update, tell }

test "a poll that was closed keeps nothing of the devices that then leave" {
  var hub = Permanent("H"), phones = enroll(edit hub, 2000)
  for edit phone in phones { add_and_tell(edit phone, "votes", 1, edit hub) }
  hub.reset("votes")
  for edit phone in phones { hand_off(edit phone, edit hub) }
  expect hub.value("votes") == 0
  expect size_of_update(hub) < 300
}

test "nor does each day's key, once it's billed" {
  var hub = Permanent("H")
  for day in 1..=100 {
    var phones = enroll(edit hub, 20)
    for edit phone in phones { add_and_tell(edit phone, "usage-{day}", 3, edit hub) }
    hub.reset("usage-{day}")
    for edit phone in phones { hand_off(edit phone, edit hub) }
  }

  expect hub.keys().is_empty()
  expect size_of_update(hub) < 10_000
}

test "the reset may be the device's own, and arrive with its offer" {
  var hub = Permanent("H"), phones = enroll(edit hub, 500)
  for edit phone in phones {
    phone.add("votes", 1)
    phone.reset("votes")
    hand_off(edit phone, edit hub)
  }

  expect hub.value("votes") == 0
  expect size_of_update(hub) < 300
}

test "two hubs that share the handoffs each drop the other's entries too" {
  var hub = Permanent("H"), other = Permanent("G"), phones = enroll(edit hub, 500)
  for edit phone in phones { add_and_tell(edit phone, "votes", 1, edit hub) }
  hub.reset("votes")
  tell(hub, edit other)
  for turn, edit phone in phones {
    if turn % 2 == 0 { hand_off(edit phone, edit hub) } else { hand_off(edit phone, edit other) }
  }

  tell(hub, edit other)
  tell(other, edit hub)
  expect hub.value("votes") == 0 and other.value("votes") == 0
  expect size_of_update(hub) < 300 and size_of_update(other) < 300
}

// Returns a hub with 100 keys that were reset together, and the 300 devices that are still present.
// As many have left between them, so the runs of ids are far larger than a key's tallies. Each of
// the first 100 had changed the key that `key_of` gives it.
fn hub_with_gaps(key_of: fn(Int) -> Text) -> (Permanent, List<Device>) {
  var hub = Permanent("H"), present = List<Device>(), phones = enroll(edit hub, 600)
  for at, phone in take phones {
    var device = phone
    if at % 2 == 0 { present.push(device) } else { hand_off(edit device, edit hub) }
  }

  for at in 0..100 {
    hub.add("key {at}", 1)
    add_and_tell(edit present[at], key_of(at), 1, edit hub)
  }

  for key in hub.keys() { hub.reset(key) }
  (hub, present)
}

test "keys that were closed together don't each keep the ids from when their last device left" {
  var (hub, present) = hub_with_gaps(at => "key {at}")
  before = size_of_update(hub)
  for at in 0..100 { hand_off(edit present[at], edit hub) }
  expect size_of_update(hub) < before
}

test "nor do keys that are used again one by one, while a closed poll's devices leave" {
  var (hub, present) = hub_with_gaps(_ => "poll")
  before = size_of_update(hub)
  for at in 0..100 {
    hand_off(edit present[at], edit hub)
    hub.add("key {at}", 1)
  }

  expect size_of_update(hub) < before
}
