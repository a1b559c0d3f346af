fn Permanent.update(self) -> Update {
  @share(_ => {})
}

fn Device.update(self) -> Update {
  @share(_ => {})
}

fn Permanent.new_device(edit self) -> Device {
  @enroll(_ => {})
}

data DiskFull {}

test "a counter starts at 0, and can be raised and lowered past it" {
  var hub = Permanent("hub")
  expect hub.value("votes") == 0
  hub.add("votes", 3)
  hub.add("votes", -5)
  expect hub.value("votes") == -2 and hub.value("views") == 0
}

test "late and repeated updates count each change once" {
  var east = Permanent("east"), west = Permanent("west")
  east.add("votes", 5)
  early = east.update()
  east.add("votes", -2)
  west.add("votes", 10)
  for update in [east.update(), early, east.update(), west.update()] { west.merge(update) }
  east.merge(west.update())
  expect east.value("votes") == 13 and west.value("votes") == 13
}

test "the keys that aren't 0 are listed in order" {
  var hub = Permanent("hub")
  for (key, amount) in [("b", 1), ("c", 2), ("", -1), ("a", 1), ("c", -2), ("d", 0)] {
    hub.add(key, amount)
  }

  expect hub.keys() == ["", "a", "b"]
}

test "a counter stays exact beyond 64 bits" {
  var east = Permanent("east"), west = Permanent("west")
  for _ in 0..3 { east.add("bytes", Int.max_value()) }
  expect east.value("bytes") fails TooLarge { key: "bytes" }
  expect "{east.exact_value("bytes")}" == "27670116110564327421"
  for _ in 0..3 { west.add("bytes", Int.min_value()) }
  east.merge(west.update())
  expect east.value("bytes") == -3
}

test "nothing is shared unless it was saved" {
  expect Permanent("hub").share(_ => fail DiskFull {}) fails DiskFull {}
  expect Device.unenrolled("kiosk").share(_ => fail DiskFull {}) fails DiskFull {}
}

test "a reset clears one key, which can then be used again" {
  var hub = Permanent("hub")
  hub.add("votes", 3)
  hub.add("views", 4)
  hub.reset("votes")
  hub.reset("never used")
  expect hub.keys() == ["views"]
  hub.add("votes", 1)
  expect hub.value("votes") == 1 and hub.value("views") == 4
}

test "a change that a reset hadn't seen survives it" {
  amount = each(2, -2)
  var east = Permanent("east"), west = Permanent("west")
  east.add("votes", 5)
  west.merge(east.update())
  west.reset("votes")
  east.add("votes", amount)
  east.merge(west.update())
  west.merge(east.update())
  expect east.value("votes") == amount and west.value("votes") == amount
}

test "two resets that saw the same change clear it once" {
  var east = Permanent("east"), west = Permanent("west")
  east.add("votes", 5)
  west.merge(east.update())
  west.add("votes", 1)
  east.reset("votes")
  west.reset("votes")
  east.merge(west.update())
  expect east.value("votes") == 0
}

test "an enrolled device starts with the hub's counts, and an id of its own" {
  var hub = Permanent("hub")
  hub.add("votes", 5)
  phone = hub.new_device()
  expect phone.value("votes") == 5 and phone.keys() == ["votes"]
  expect [phone.id, hub.new_device().id, Device.unenrolled("hub").id].map(id => id.number)
    == [1, 2, 0]
}

test "an id is only given out once the hub has saved that it's taken" {
  var hub = Permanent("hub"), saved = 0
  expect hub.enroll(_ => fail DiskFull {}) fails DiskFull {}
  phone = hub.enroll(replica => { saved = replica.enrolled })
  expect phone.id.number == saved
}

test "devices pass changes on to each other, with no hub in reach" {
  var hub = Permanent("hub")
  var phone = hub.new_device(), tablet = hub.new_device(), kiosk = Device.unenrolled("kiosk")
  phone.add("votes", 1)
  tablet.merge(phone.update())
  tablet.reset("votes")
  tablet.add("votes", 10)
  phone.add("votes", 100)
  kiosk.merge(tablet.update())
  kiosk.merge(phone.update())
  expect kiosk.value("votes") == 110 and kiosk.exact_value("votes").to_int() == 110
}
