// A reset clears just what its author had seen, whichever handoffs happen before it arrives.

import counters { Device, Permanent }
import ./exchange { catch_up, leave }
import ./helpers { add_and_tell, hand_off, read_back, tell }
import ./wire

test "an old update and a second reset of a dropped entry change nothing" {
  var hub = Permanent("H"), other = Permanent("G")
  var ann = hub.enroll(_ => {}), bo = hub.enroll(_ => {})
  ann.add("votes", 5)
  stale = ann.share(_ => {})
  hub.merge(stale)
  other.merge(stale)
  hub.reset("votes")
  other.reset("votes")
  bo.add("votes", 4)
  hand_off(edit ann, edit hub)
  hub.merge(stale)
  expect hub.value("votes") == 0
  tell(other, edit hub)
  expect hub.value("votes") == 0
  hand_off(edit bo, edit hub)
  expect hub.value("votes") == 4
  tell(hub, edit other)
  expect other.value("votes") == 4
}

test "changes that merely add up to 0 haven't been cleared" {
  var hub = Permanent("H"), other = Permanent("G")
  var ann = hub.enroll(_ => {}), bo = hub.enroll(_ => {})
  add_and_tell(edit ann, "votes", 5, edit other)
  other.reset("votes")
  bo.add("votes", -5)
  hand_off(edit ann, edit hub)
  hand_off(edit bo, edit hub)
  expect hub.value("votes") == 0
  tell(other, edit hub)
  expect hub.value("votes") == -5
  tell(hub, edit other)
  expect other.value("votes") == -5
}

test "a late reset stays exact on a key that was partly cleared" {
  var hub = Permanent("H"), other = Permanent("G"), ann = hub.enroll(_ => {})
  add_and_tell(edit ann, "votes", 5, edit hub)
  hub.reset("votes")
  add_and_tell(edit ann, "votes", 2, edit other)
  other.reset("votes")
  ann.add("votes", 1)
  hand_off(edit ann, edit hub)
  expect hub.value("votes") == 3
  tell(other, edit hub)
  expect hub.value("votes") == 1
}

test "a reset that arrives late leaves its entry only until a handoff finds the key cleared" {
  var hub = Permanent("H"), other = Permanent("G")
  var ann = hub.enroll(_ => {}), bo = hub.enroll(_ => {})
  add_and_tell(edit ann, "votes", 5, edit other)
  other.reset("votes")
  hand_off(edit ann, edit hub)
  tell(other, edit hub)

  // What was cleared is under Ann's name, and what's counted is under the hub's.
  bo.add("votes", -2)
  bo.reset("votes")
  hand_off(edit bo, edit hub)
  tell(hub, edit other)
  expect hub.value("votes") == 0 and other.value("votes") == 0
  expect wire.device_entries(other.share(_ => {})).is_empty()
}

test "a late reset stays exact, whoever passes on the handoff" {
  var hub = Permanent("H"), other = Permanent("G")
  var phone = hub.enroll(_ => {}), listener = hub.enroll(_ => {})
  phone.add("x", 5)
  catch_up(edit other, phone)
  other.reset("x")
  phone.add("x", 2)
  catch_up(edit listener, phone)
  expect listener.value("x") == 7

  leave(edit phone, edit hub)
  catch_up(edit listener, hub)
  expect hub.value("x") == 7 and listener.value("x") == 7

  catch_up(edit hub, other)
  catch_up(edit listener, hub)
  catch_up(edit other, listener)
  expect hub.value("x") == 2 and listener.value("x") == 2 and other.value("x") == 2
}

test "late resets stay exact after a restart, on keys that were billed at different times" {
  correction = each(1, 1000)
  keys: List<Text> = ["x", "y", "z"]
  var hub = Permanent("H"), other = Permanent("G"), phones = List<Device>()
  for amount in [1, 10, 100] {
    var phone = hub.enroll(_ => {})
    for key in keys { phone.add(key, amount) }
    phones.push(phone)
  }

  stale = phones[1].share(_ => {})
  other.merge(stale)
  for at, key in keys {
    other.reset(key)
    hand_off(edit phones[at], edit hub)
    hub.reset(key)
    hub.add(key, correction)
  }

  hub = read_back(hub)
  expect keys.map(key => hub.value(key) - correction) == [110, 100, 0]
  tell(other, edit hub)
  expect keys.map(key => hub.value(key) - correction) == [100, 100, 0]
  hub.merge(stale)
  expect keys.map(key => hub.value(key) - correction) == [100, 100, 0]
  tell(hub, edit other)
  expect keys.map(key => other.value(key) - correction) == [100, 100, 0]
}

test "old updates change nothing after two hubs' resets and a restart" {
  var hub = Permanent("H"), other = Permanent("G")
  var ann = read_back(hub.enroll(_ => {})), bo = read_back(other.enroll(_ => {}))
  ann.add("x", 5)
  bo.add("y", 7)
  held_back = [read_back(ann.share(_ => {})), read_back(bo.share(_ => {}))]
  _ = hub.accept(read_back(ann.hand_off("H", _ => {})), _ => {})
  hub.reset("x")
  hub.add("x", 1)
  _ = other.accept(read_back(bo.hand_off("G", _ => {})), _ => {})
  other.reset("y")
  other.add("y", 2)
  hub.merge(read_back(other.share(_ => {})))
  expect hub.value("x") == 1 and hub.value("y") == 2

  for key in ["x", "y"] { hub.reset(key) }
  hub.add("x", 10)
  hub = read_back(hub)
  for update in held_back { hub.merge(update) }
  expect hub.keys() == ["x"] and hub.value("x") == 10

  other.add("y", 4)
  catch_up(edit other, hub)
  expect other.value("x") == 10 and other.value("y") == 4
}
