// Catching up, used as another package would use it. Every message goes through bytes.

import bytes
import counters { CatchUpError, Device, Permanent, ReplicaId }
import ./exchange { Replica, catch_up }
import ./helpers { DiskFull, decoded, enroll, read_back, size_of, size_of_update }
import ./wire

test "answers are taken in any order, and only by their asker" {
  var hub = Permanent("H"), ann = hub.enroll(_ => {}), bo = hub.enroll(_ => {})
  request = read_back(ann.request(:permanent("H")))
  hub.add("x", 5)
  first = read_back(hub.answer(request, _ => {}))
  hub.reset("x")
  hub.add("x", 1)
  second = read_back(hub.answer(request, _ => {}))
  for answer in [second, first, second] {
    ann.catch_up(answer)
    expect ann.value("x") == 1
    expect bo.catch_up(answer) fails CatchUpError.meant_for(:device(ann.id))
  }

  expect bo.keys().is_empty()
  expect Permanent("G").answer(request, _ => {}) fails CatchUpError.meant_for(:permanent("H"))
  expect bo.answer(request, _ => {}) fails CatchUpError.meant_for(:permanent("H"))
}

test "there's no answer with anything to tell without a save" {
  var hub = Permanent("H"), kiosk = Device.unenrolled("K")
  hub.add("x", 1)
  kiosk.add("x", 1)
  expect hub.answer(kiosk.request(:permanent("H")), _ => fail DiskFull {}) fails DiskFull {}
  expect kiosk.answer(hub.request(:device(kiosk.id)), _ => fail DiskFull {}) fails DiskFull {}
}

test "an asker that has forgotten what it had asks again" {
  var hub = Permanent("H"), phone = hub.enroll(_ => {})
  saved = bytes.encode(hub)
  phone.add("x", 5)
  catch_up(edit hub, phone)
  request = hub.request(:device(phone.id))
  hub = decoded<Permanent>(saved)
  phone.add("y", 2)
  late = read_back(phone.answer(request, _ => {}))
  expect hub.catch_up(late) fails CatchUpError.ask_again
  expect bytes.encode(hub) == saved

  catch_up(edit hub, phone)
  hub.catch_up(late)
  expect hub.value("x") == 5 and hub.value("y") == 2
}

test "a sender that loses its latest changes in a crash still sends those that follow" {
  var east = Permanent("east"), west = Permanent("west")
  east.add("x", 1)
  catch_up(edit west, east)
  var restarted = read_back(east)
  east.add("lost", 1)
  restarted.add("y", 1)
  catch_up(edit west, restarted)
  expect west.keys() == ["x", "y"]
}

test "neither of two replicas sends back what the other sent, even after restarts" {
  var east = Permanent("east"), west = Permanent("west")
  for at in 0..100 {
    east.add("east {at}", 1)
    west.add("west {at}", 1)
  }

  // The requests cross.
  (to_west, to_east) = (east.request(west.address()), west.request(east.address()))
  east.catch_up(west.answer(to_west, _ => {}))
  east = read_back(east)
  answer = east.answer(to_east, _ => {})
  expect size_of(answer) < size_of_update(east) / 2 + 100
  west.catch_up(answer)
  west = read_back(west)
  expect catch_up(edit east, west) < 100 and catch_up(edit west, east) < 100
  expect east.keys().size == 200 and west.keys() == east.keys()
}

test "with 1,000 phones on 200 keys, one vote takes under 500 bytes each way" {
  set_time_limit(120s)
  var hub = Permanent("H"), phones = enroll(edit hub, 1000)
  for at, edit phone in phones {
    for key in at + 1..=at + 20 { phone.add("k{key % 200}", 1) }
    expect catch_up(edit hub, phone) < 2000
  }

  expect hub.keys().size == 200 and hub.keys().all(key => hub.value(key) == 100)
  for edit phone in phones[..2] { catch_up(edit phone, hub) }
  var first = read_back(phones[0]), second = read_back(phones[1])
  hub = read_back(hub)
  first.add("k0", 1)
  expect catch_up(edit hub, first) < 500 and catch_up(edit second, hub) < 500
  expect hub.value("k0") == 101 and second.value("k0") == 101

  // A save has a few bytes for each entry, and a small record for each peer.
  update_size = size_of_update(hub)
  expect size_of(hub) < update_size + 6 * 20_000 + 30 * 1000
  expect size_of(first) < update_size + 3 * 20_000
}

test "a new device and its hub have nothing to tell each other, but it passes all on to others" {
  var hub = Permanent("H"), other = Permanent("G")
  for at in 0..100 {
    var kiosk = Device.unenrolled("kiosk {at}")
    kiosk.add("key {at}", 1)
    _ = hub.accept(kiosk.hand_off("H", _ => {}), _ => {})
    if at % 2 == 0 { hub.reset("key {at}") }
  }

  var phone = read_back(hub.enroll(_ => {}))
  expect catch_up(edit hub, phone) < 100 and catch_up(edit phone, hub) < 100
  catch_up(edit other, phone)
  expect other.keys() == hub.keys() and size_of_update(other) == size_of_update(hub)
}

test "a reset is sent without the changes that it clears, and doesn't come back" {
  var hub = Permanent("H"), phones = enroll(edit hub, 200)
  for edit phone in phones {
    phone.add("votes", 1)
    catch_up(edit hub, phone)
  }

  var clerk = hub.enroll(_ => {})
  clerk.reset("votes")
  expect catch_up(edit hub, clerk) < size_of(clerk.share(_ => {})) / 2 + 100
  expect hub.value("votes") == 0 and catch_up(edit clerk, hub) < 100

  // Only one entry is cleared the second time.
  clerk.add("votes", 1)
  clerk.reset("votes")
  expect catch_up(edit hub, clerk) < 200
}

test "nothing is kept for a device that has left, however a replica hears of that" {
  var hub = Permanent("H"), other = Permanent("G"), phones = enroll(edit hub, 100)
  for edit phone in phones {
    phone.add("votes", 1)
    catch_up(edit hub, phone)
    catch_up(edit other, phone)
    _ = hub.accept(phone.hand_off("H", _ => {}), _ => {})
  }

  if each(false, true) {
    other.merge(hub.share(_ => {}))
  } else {
    catch_up(edit other, hub)
  }

  expect size_of(hub) < 200 and size_of(other) < 200

  // It can still ask and answer.
  for edit phone in phones {
    catch_up(edit other, phone)
    catch_up(edit phone, other)
    expect phone.value("votes") == 100
  }

  expect size_of(other) < 200 and other.value("votes") == 100
}

test "keys that are closed share their departed ids at a replica that only ever catches up" {
  var hub = Permanent("H"), listener = hub.enroll(_ => {}), twin = hub.enroll(_ => {})
  for day in 1..=200 {
    _ = hub.enroll(_ => {})
    var phone = hub.enroll(_ => {})
    phone.add("usage-{day}", 3)
    _ = hub.accept(phone.hand_off("H", _ => {}), _ => {})
    hub.reset("usage-{day}")

    // That's one key, and the departed ids twice.
    expect catch_up(edit listener, hub) < 200 + 12 * day
  }

  twin.merge(hub.share(_ => {}))
  expect bytes.encode(listener.share(_ => {})) == bytes.encode(twin.share(_ => {}))
}

test "but it drops no entry that an update would have left" {
  var hub = Permanent("H"), other = Permanent("G"), phone = hub.enroll(_ => {})
  phone.add("votes", 1)
  catch_up(edit other, phone)
  other.reset("votes")
  _ = hub.accept(phone.hand_off("H", _ => {}), _ => {})
  catch_up(edit other, hub)
  expect other.value("votes") == 0
  expect wire.device_entries(other.share(_ => {})).keys() == [("votes", phone.id)]
}

test "failures say what went wrong" {
  kiosk = ReplicaId.device(Device.unenrolled("K").id)
  expect "{CatchUpError.meant_for(:permanent("H"))}".ends_with("another replica, H")
  expect "{CatchUpError.meant_for(kiosk)}".ends_with("another replica, device 0 of K")
  expect "{CatchUpError.ask_again}".ends_with("make a fresh request")
  expect "{CatchUpError.asker_is_a_device}".contains("only a permanent replica")
}
