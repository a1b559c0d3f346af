// Leaving by a short offer. Every message goes through bytes.

import bytes
import counters { CatchUpError, HandoffError, Leaving, Permanent }
import ./exchange { Replica, catch_up, leave, short_offer }
import ./helpers { DiskFull, decoded, enroll, read_back, size_of }

test "where one key has 2,000 devices, a catch-up and a short offer take under 500 bytes" {
  set_time_limit(120s)
  var hub = Permanent("H"), phones = enroll(edit hub, 2000)
  for edit phone in phones {
    phone.add("votes", 1)
    catch_up(edit hub, phone)
  }

  var latest = hub.enroll(_ => {})
  phones[0].add("votes", 1)
  catch_up(edit hub, phones[0])
  expect catch_up(edit latest, hub) < 500 and latest.value("votes") == 2001

  latest.add("votes", 1)
  offer = short_offer(edit latest, hub)
  expect size_of(offer) < 500
  _ = hub.accept_short(offer, _ => {})
  latest.confirm(read_back(hub.accept_short(offer, _ => {})))
  expect hub.value("votes") == 2002 and latest.may_leave()

  for edit phone in phones { leave(edit phone, edit hub) }
  expect hub.value("votes") == 2002 and size_of(hub) < 500
}

test "a handoff doesn't make news of the closed keys that it drops nothing from" {
  set_time_limit(120s)
  var hub = Permanent("H"), other = Permanent("G")
  for day in 1..=730 {
    var phone = hub.enroll(_ => {})
    phone.add("usage-{day}", 3)
    leave(edit phone, edit hub)
    hub.reset("usage-{day}")
  }

  var listener = hub.enroll(_ => {}), phone = hub.enroll(_ => {}), remote = other.enroll(_ => {})
  catch_up(edit other, hub)
  catch_up(edit remote, other)
  phone.add("today", 3)
  leave(edit phone, edit hub)
  expect catch_up(edit listener, hub) < 1000
  expect listener.keys() == ["today"] and listener.value("today") == 3

  // Nor does an update that brings their new departed ids.
  other.merge(hub.share(_ => {}))
  expect catch_up(edit remote, other) < 1000 and remote.keys() == ["today"]
}

test "a hub that has forgotten what it had refuses a short offer, which still binds the device" {
  var hub = Permanent("H"), saved = List<u8>()
  var phone = hub.enroll(replica => { saved = bytes.encode(replica) })
  phone.add("x", 5)
  catch_up(edit hub, phone)
  request = read_back(hub.request(phone.address()))
  hub = decoded<Permanent>(saved)
  phone.add("y", 2)
  expect hub.catch_up(read_back(phone.answer(request, _ => {}))) fails CatchUpError.ask_again
  offer = read_back(phone.hand_off_short(request, _ => {}))
  expect hub.accept_short(offer, _ => fail DiskFull {}) fails CatchUpError.ask_again
  expect hub.keys().is_empty() and bytes.encode(hub) == saved
  expect phone.recipient() == "H" and not phone.may_leave()
  expect phone.add("x", 1) fails Leaving {}

  if each(true, false) {
    leave(edit phone, edit hub)
  } else {
    phone.confirm(hub.accept(phone.hand_off("H", _ => {}), _ => {}))
  }

  _ = hub.accept_short(offer, _ => {})
  expect hub.value("x") == 5 and hub.value("y") == 2 and phone.may_leave()
}

test "a catch-up drops the entries that the handoffs dropped" {
  var hub = Permanent("H"), listener = hub.enroll(_ => {}), phones = enroll(edit hub, 500)
  for edit phone in phones {
    phone.add("votes", 1)
    catch_up(edit hub, phone)
  }

  catch_up(edit listener, hub)
  expect listener.value("votes") == 500
  hub.reset("votes")
  if each(false, true) { catch_up(edit listener, hub) }
  for edit phone in phones { leave(edit phone, edit hub) }
  catch_up(edit listener, hub)
  expect listener.value("votes") == 0
  expect size_of(listener.share(_ => {})) < 300 and size_of(listener) < 500
}

test "a request that can't be answered with an offer doesn't bind the device" {
  var hub = Permanent("H"), ann = hub.enroll(_ => {}), bo = hub.enroll(_ => {})
  expect ann.hand_off_short(bo.request(ann.address()), _ => {}) fails CatchUpError.asker_is_a_device
  expect ann.hand_off_short(hub.request(bo.address()), _ => {}) fails CatchUpError.meant_for(
    bo.address()
  )
  ann.add("x", 1)
  expect ann.recipient() is none
}

test "a short offer is for one hub, and needs both saves" {
  var hub = Permanent("H"), other = Permanent("G"), phone = hub.enroll(_ => {})
  phone.add("x", 5)
  expect phone.hand_off_short(hub.request(phone.address()), _ => fail DiskFull {}) fails DiskFull {}
  expect short_offer(edit phone, other) fails HandoffError.already_offered_to("H")
  expect phone.hand_off("G", _ => {}) fails HandoffError.already_offered_to("H")

  offer = short_offer(edit phone, hub)
  expect other.accept_short(offer, _ => {}) fails HandoffError.offer_is_for("H")
  for _ in 0..2 {
    expect hub.accept_short(offer, _ => fail DiskFull {}) fails DiskFull {}
  }

  expect hub.value("x") == 5 and other.keys().is_empty()
}

test "a further short offer just gets another receipt" {
  var hub = Permanent("H"), other = Permanent("G"), phone = hub.enroll(_ => {})
  _ = hub.accept(phone.hand_off("H", _ => {}), _ => {})
  other.add("x", 1)
  catch_up(edit phone, other)
  before = bytes.encode(hub)
  leave(edit phone, edit hub)
  expect bytes.encode(hub) == before
}

test "what the device has heard since then only comes with a whole offer" {
  var hub = Permanent("H")
  var ann = read_back(hub.enroll(_ => {}))
  var bo = read_back(hub.enroll(_ => {}))
  ann.add("x", 5)
  leave(edit ann, edit hub)
  bo.add("x", 3)
  ann.merge(read_back(bo.share(_ => {})))
  leave(edit ann, edit hub)
  expect hub.value("x") == 5

  for offer in [ann.hand_off("H", _ => {}), bo.hand_off("H", _ => {})] {
    _ = hub.accept(read_back(offer), _ => {})
    expect hub.value("x") == 8
  }
}
