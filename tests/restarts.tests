// Replicas that restart, from their latest save as they should, or else from an old backup or with
// a name that was used before.

import bytes
import counters { Device, Leaving, Permanent, TooLarge }
import ./exchange { catch_up, leave, outcome_of_catch_up, short_offer }
import ./helpers { decoded, read_back }

test "a handoff goes on across restarts of both sides" {
  var hub = Permanent("hub")
  var phone = read_back(hub.enroll(_ => {}))
  phone.add("votes", 5)
  offer = read_back(phone.hand_off("hub", _ => {}))
  phone = read_back(phone)
  expect phone.add("votes", 1) fails Leaving {}

  _ = hub.accept(offer, _ => {})
  hub = read_back(hub)
  phone.confirm(read_back(hub.accept(offer, _ => {})))
  expect read_back(phone).may_leave() and hub.value("votes") == 5
  expect hub.enroll(_ => {}).id.number == 2
}

test "a sum beyond 64 bits is still exact after a restart" {
  var hub = Permanent("H")
  var ann = read_back(hub.enroll(_ => {}))
  var bo = read_back(hub.enroll(_ => {}))
  ann.add("x", Int.max_value())
  bo.add("x", Int.max_value())
  catch_up(edit hub, ann)
  var saved = List<u8>()
  _ = hub.accept_short(short_offer(edit bo, hub), replica => { saved = bytes.encode(replica) })

  hub = decoded<Permanent>(saved)
  expect hub.keys() == ["x"] and "{hub.exact_value("x")}" == "18446744073709551614"
  expect hub.value("x") fails TooLarge { key: "x" }
  hub.add("x", -Int.max_value())
  expect hub.value("x") == Int.max_value()
}

test "a device from an old backup stops counting once it hears that it has left" {
  var hub = Permanent("hub"), phone = hub.enroll(_ => {}), restored = read_back(phone)
  _ = hub.accept(phone.hand_off("hub", _ => {}), _ => {})
  restored.merge(read_back(hub.share(_ => {})))
  expect restored.add("votes", 1) fails Leaving {}
  expect not restored.may_leave()
}

test "one that hears so from a catch-up has no recipient, and can still get its receipt" {
  var hub = Permanent("H"), phone = read_back(hub.enroll(_ => {}))
  phone.add("x", 5)
  var restored = read_back(phone)
  phone.confirm(read_back(hub.accept(read_back(phone.hand_off("H", _ => {})), _ => {})))

  expect outcome_of_catch_up(edit restored, hub).is_told
  expect restored.add("x", 1) fails Leaving {}
  expect restored.reset("x") fails Leaving {}
  expect restored.recipient() is none and not restored.may_leave()

  leave(edit restored, edit hub)
  expect hub.value("x") == 5 and restored.value("x") == 5
}

test "a name that's used twice loses the second device's counts, and still gets a receipt" {
  var hub = Permanent("H")
  for amount in [5, 3] {
    var kiosk = Device.unenrolled("k")
    kiosk.add("x", amount)
    kiosk.confirm(read_back(hub.accept(read_back(kiosk.hand_off("H", _ => {})), _ => {})))
    expect kiosk.may_leave() and hub.value("x") == 5
  }
}
