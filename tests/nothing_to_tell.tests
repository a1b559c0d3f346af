// An answer only saves if it has something to tell. Every message goes through bytes.

import counters { CatchUpError, Permanent }
import ./exchange { Replica, catch_up, outcome_of_catch_up }
import ./helpers { DiskFull, enroll, read_back }

test "none of 2,000 answers saves once 1,000 phones have heard each other's votes" {
  set_time_limit(120s)
  var hub = Permanent("H"), phones = enroll(edit hub, 1000)
  for edit phone in phones {
    phone.add("votes", 1)
    catch_up(edit hub, phone)
  }

  for edit phone in phones {
    catch_up(edit phone, hub)
    expect phone.value("votes") == 1000
  }

  for edit phone in phones {
    for outcome in [outcome_of_catch_up(edit phone, hub), outcome_of_catch_up(edit hub, phone)] {
      expect outcome.saves == 0 and outcome.size < 100
    }
  }

  expect hub.value("votes") == 1000 and phones.all(phone => phone.value("votes") == 1000)
}

test "either kind of replica saves once for a change of its own, and not for the asker's" {
  var hub = Permanent("H"), ann = read_back(hub.enroll(_ => {}))
  expect outcome_of_catch_up(edit hub, ann).saves == 0
  ann.add("x", 5)
  expect outcome_of_catch_up(edit hub, ann).saves == 1 and hub.value("x") == 5
  expect outcome_of_catch_up(edit ann, hub).saves == 0
  hub.add("x", 1)
  expect outcome_of_catch_up(edit ann, hub).saves == 1 and ann.value("x") == 6
}

test "a hub whose saves fail still answers until it has something to tell" {
  var hub = Permanent("H")
  hub.add("x", 5)
  var ann = read_back(hub.enroll(_ => {}))
  ann.catch_up(read_back(hub.answer(read_back(ann.request(hub.address())), _ => fail DiskFull {})))
  expect ann.value("x") == 5

  hub.add("x", 1)
  expect hub.answer(read_back(ann.request(hub.address())), _ => fail DiskFull {}) fails DiskFull {}
  catch_up(edit ann, hub)
  expect ann.value("x") == 6
}

test "calls that change no entry leave nothing to tell, but changes that cancel out don't" {
  var hub = Permanent("H")
  hub.add("x", 5)
  var ann = read_back(hub.enroll(_ => {}))
  hub.add("x", 0)
  hub.reset("y")
  hub.merge(read_back(ann.share(_ => {})))
  _ = hub.enroll(_ => {})
  expect outcome_of_catch_up(edit ann, hub).saves == 0

  hub.add("x", 3)
  hub.add("x", -3)
  expect outcome_of_catch_up(edit ann, hub).saves == 1 and ann.value("x") == 5
}

test "a reset is something to tell, and so is a departure that changes no counter" {
  var hub = Permanent("H")
  hub.add("x", 5)
  var ann = read_back(hub.enroll(_ => {})), bo = read_back(hub.enroll(_ => {}))
  hub.reset("x")
  expect outcome_of_catch_up(edit ann, hub).saves == 1 and ann.value("x") == 0

  bo.confirm(read_back(hub.accept(read_back(bo.hand_off("H", _ => {})), _ => {})))
  expect outcome_of_catch_up(edit ann, hub).saves == 1
  expect outcome_of_catch_up(edit ann, hub).saves == 0
}

test "what one device told the hub is something to tell another" {
  var hub = Permanent("H")
  var ann = read_back(hub.enroll(_ => {})), bo = read_back(hub.enroll(_ => {}))
  ann.add("x", 5)
  catch_up(edit hub, ann)
  expect outcome_of_catch_up(edit ann, hub).saves == 0
  expect outcome_of_catch_up(edit bo, hub).saves == 1 and bo.value("x") == 5
}

test "with nothing to tell, a stray request is still refused, and the other messages still save" {
  var hub = Permanent("H"), ann = read_back(hub.enroll(_ => {})), saves = 0
  stray = read_back(ann.request(hub.address()))
  expect Permanent("G").answer(stray, _ => fail DiskFull {}) fails CatchUpError.meant_for(
    hub.address()
  )

  _ = read_back(hub.share(_ => { saves += 1 }))
  expect saves == 1
  offer = read_back(ann.hand_off_short(read_back(hub.request(ann.address())), _ => { saves += 1 }))
  expect saves == 2
  for expected in [3, 4] {
    ann.confirm(read_back(hub.accept_short(offer, _ => { saves += 1 })))
    expect saves == expected
  }
}

test "a hub that crashes after an answer without a save still sends the changes that follow" {
  var hub = Permanent("H"), ann = read_back(hub.enroll(_ => {})), restarted = read_back(hub)
  ann.add("x", 5)
  catch_up(edit hub, ann)
  hub.reset("y")
  unsaved = read_back(hub.answer(ann.request(hub.address()), _ => fail DiskFull {}))
  is_late = each(false, true)
  if not is_late { ann.catch_up(unsaved) }

  // These take the versions that were lost.
  for added in 1..=2 {
    restarted.add("y", 1)
    catch_up(edit ann, restarted)
    expect ann.value("y") == added
    if is_late { ann.catch_up(unsaved) }
  }

  catch_up(edit restarted, ann)
  expect restarted.value("x") == 5
}

test "and so does a device" {
  var hub = Permanent("H"), ann = read_back(hub.enroll(_ => {})), restarted = read_back(ann)
  hub.add("x", 5)
  catch_up(edit ann, hub)
  hub.catch_up(read_back(ann.answer(hub.request(ann.address()), _ => fail DiskFull {})))
  restarted.add("x", 1)
  restarted.confirm(
    hub.accept_short(restarted.hand_off_short(hub.request(ann.address()), _ => {}), _ => {})
  )

  expect hub.value("x") == 6
}

test "an answer with nothing to tell is refused by an asker that has forgotten what it had" {
  var hub = Permanent("H"), ann = read_back(hub.enroll(_ => {})), restarted = read_back(ann)
  hub.add("x", 5)
  catch_up(edit ann, hub)
  unsaved = read_back(hub.answer(ann.request(hub.address()), _ => fail DiskFull {}))
  expect restarted.catch_up(unsaved) fails CatchUpError.ask_again
  expect outcome_of_catch_up(edit restarted, hub).saves == 1 and restarted.value("x") == 5
}

test "the asker's own news is sent back once if a crash lost whose it was" {
  var hub = Permanent("H"), ann = read_back(hub.enroll(_ => {})), restarted = read_back(hub)
  ann.add("x", 5)
  catch_up(edit hub, ann)
  expect outcome_of_catch_up(edit ann, hub).saves == 0
  restarted.merge(read_back(ann.share(_ => {})))
  expect outcome_of_catch_up(edit ann, restarted).saves == 1 and ann.value("x") == 5
  expect outcome_of_catch_up(edit ann, restarted).saves == 0
}
