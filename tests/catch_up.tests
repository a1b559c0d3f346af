// Catching up, used as another package would use it. Every message goes through bytes.

import bytes
import counters { CatchUpError, Device, Permanent, ReplicaId }
import ./exchange { Replica, catch_up, read_back, size_of }

data DiskFull {}

test "answers are taken in any order, and only by their asker" {
  var hub = Permanent("H"), ann = hub.enroll(_ => {}), bo = hub.enroll(_ => {})
  request = read_back(ann.request(:permanent("H")))
  hub.add("x", 5)
  first = read_back(hub.answer(request, _ => {}))
  hub.reset("x")
  hub.add("x", 1)
  second = read_back(hub.answer(request, _ => {}))
  for answer in [second, first, second] {
    ann.catch_up(answer)
    expect ann.value("x") == 1
    expect bo.catch_up(answer) fails CatchUpError.meant_for(:device(ann.id))
  }

  expect bo.keys().is_empty()
  expect Permanent("G").answer(request, _ => {}) fails CatchUpError.meant_for(:permanent("H"))
  expect bo.answer(request, _ => {}) fails CatchUpError.meant_for(:permanent("H"))
}

test "there's no answer without a save" {
  hub = Permanent("H")
  kiosk = Device.unenrolled("K")
  expect hub.answer(kiosk.request(:permanent("H")), _ => fail DiskFull {}) fails DiskFull {}
  expect kiosk.answer(hub.request(:device(kiosk.id)), _ => fail DiskFull {}) fails DiskFull {}
}

test "an asker that has forgotten what it had asks again" {
  var hub = Permanent("H"), phone = hub.enroll(_ => {})
  saved = bytes.encode(hub)
  phone.add("x", 5)
  catch_up(edit hub, phone)
  request = hub.request(:device(phone.id))
  hub = bytes.try_decode<Permanent>(saved) else panic("it was just written")
  phone.add("y", 2)
  late = read_back(phone.answer(request, _ => {}))
  expect hub.catch_up(late) fails CatchUpError.ask_again
  expect bytes.encode(hub) == saved

  catch_up(edit hub, phone)
  hub.catch_up(late)
  expect hub.value("x") == 5 and hub.value("y") == 2
}

test "a sender that loses its latest changes in a crash still sends those that follow" {
  var east = Permanent("east"), west = Permanent("west")
  east.add("x", 1)
  catch_up(edit west, east)
  var restarted = read_back(east)
  east.add("lost", 1)
  restarted.add("y", 1)
  catch_up(edit west, restarted)
  expect west.keys() == ["x", "y"]
}

test "neither of two replicas sends back what the other sent, even after restarts" {
  var east = Permanent("east"), west = Permanent("west")
  for at in 0..100 {
    east.add("east {at}", 1)
    west.add("west {at}", 1)
  }

  // The requests cross.
  (to_west, to_east) = (east.request(west.address()), west.request(east.address()))
  east.catch_up(west.answer(to_west, _ => {}))
  east = read_back(east)
  answer = east.answer(to_east, _ => {})
  expect size_of(answer) < size_of(east.share(_ => {})) / 2 + 100
  west.catch_up(answer)
  west = read_back(west)
  expect catch_up(edit east, west) < 100 and catch_up(edit west, east) < 100
  expect east.keys().size == 200 and west.keys() == east.keys()
}

test "nothing is kept for a device that has left, however a replica hears of that" {
  var hub = Permanent("H"), other = Permanent("G"), phones = List<Device>()
  for _ in 0..100 {
    phones.push(hub.enroll(_ => {}))
  }

  for edit phone in phones {
    phone.add("votes", 1)
    catch_up(edit hub, phone)
    catch_up(edit other, phone)
    _ = hub.accept(phone.hand_off("H", _ => {}), _ => {})
  }

  if each(false, true) {
    other.merge(hub.share(_ => {}))
  } else {
    catch_up(edit other, hub)
  }

  expect size_of(hub) < 200 and size_of(other) < 200

  // It can still ask and answer.
  for edit phone in phones {
    catch_up(edit other, phone)
    catch_up(edit phone, other)
    expect phone.value("votes") == 100
  }

  expect size_of(other) < 200 and other.value("votes") == 100
}

test "failures say what went wrong" {
  kiosk = ReplicaId.device(Device.unenrolled("K").id)
  expect "{CatchUpError.meant_for(:permanent("H"))}".ends_with("another replica, H")
  expect "{CatchUpError.meant_for(kiosk)}".ends_with("another replica, device 0 of K")
  expect "{CatchUpError.ask_again}".ends_with("make a fresh request")
}
