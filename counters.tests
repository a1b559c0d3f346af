import ./tests/helpers { DiskFull, read_back }

fn Permanent.update(self) -> Update {
  @share(_ => {})
}

fn Device.update(self) -> Update {
  @share(_ => {})
}

fn Permanent.new_device(edit self) -> Device {
  @enroll(_ => {})
}

fn Device.offer_to(edit self, recipient: Str) -> Offer {
  @hand_off(recipient, _ => {})
}

fn Permanent.receipt_for(edit self, offer: Offer) -> Receipt {
  @accept(offer, _ => {})
}

test "a counter starts at 0, and can be raised and lowered past it" {
  var hub = Permanent("hub")
  expect hub.value("votes") == 0
  hub.add("votes", 3)
  hub.add("votes", -5)
  expect hub.value("votes") == -2 and hub.value("views") == 0
}

test "late and repeated updates count each change once" {
  var east = Permanent("east"), west = Permanent("west")
  east.add("votes", 5)
  early = east.update()
  east.add("votes", -2)
  west.add("votes", 10)
  for update in [east.update(), early, east.update(), west.update()] { west.merge(update) }
  east.merge(west.update())
  expect east.value("votes") == 13 and west.value("votes") == 13
}

test "the keys that aren't 0 are listed in order" {
  var hub = Permanent("hub")
  for (key, amount) in [("b", 1), ("c", 2), ("", -1), ("a", 1), ("c", -2), ("d", 0)] {
    hub.add(key, amount)
  }

  expect hub.keys() == ["", "a", "b"]
}

test "a counter stays exact beyond 64 bits" {
  var east = Permanent("east"), west = Permanent("west")
  for _ in 0..3 { east.add("bytes", Int.max_value()) }
  expect east.value("bytes") fails TooLarge { key: "bytes" }
  expect "{east.exact_value("bytes")}" == "27670116110564327421"
  for _ in 0..3 { west.add("bytes", Int.min_value()) }
  east.merge(west.update())
  expect east.value("bytes") == -3
}

test "a counter beyond 64 bits is listed, at either kind of replica" {
  amount = each(Int.max_value(), Int.min_value())
  var hub = Permanent("hub")
  for _ in 0..2 { hub.add("bytes", amount) }
  expect hub.keys() == ["bytes"] and hub.new_device().keys() == ["bytes"]
}

test "nothing is shared unless it was saved" {
  expect Permanent("hub").share(_ => fail DiskFull {}) fails DiskFull {}
  expect Device.unenrolled("kiosk").share(_ => fail DiskFull {}) fails DiskFull {}
}

test "a reset clears one key, which can then be used again" {
  var hub = Permanent("hub")
  hub.add("votes", 3)
  hub.add("views", 4)
  hub.reset("votes")
  hub.reset("never used")
  expect hub.keys() == ["views"]
  hub.add("votes", 1)
  expect hub.value("votes") == 1 and hub.value("views") == 4
}

test "a change that a reset hadn't seen survives it" {
  amount = each(2, -2)
  var east = Permanent("east"), west = Permanent("west")
  east.add("votes", 5)
  west.merge(east.update())
  west.reset("votes")
  east.add("votes", amount)
  east.merge(west.update())
  west.merge(east.update())
  expect east.value("votes") == amount and west.value("votes") == amount
}

test "two resets that saw the same change clear it once" {
  var east = Permanent("east"), west = Permanent("west")
  east.add("votes", 5)
  west.merge(east.update())
  west.add("votes", 1)
  east.reset("votes")
  west.reset("votes")
  east.merge(west.update())
  expect east.value("votes") == 0
}

test "an enrolled device starts with the hub's counts, and an id of its own" {
  var hub = Permanent("hub")
  hub.add("votes", 5)
  phone = hub.new_device()
  expect phone.value("votes") == 5 and phone.keys() == ["votes"]
  expect [phone.id, hub.new_device().id, Device.unenrolled("hub").id].map(id => id.number)
    == [1, 2, 0]
}

test "an id is only given out once the hub has saved that it's taken" {
  var hub = Permanent("hub"), saved = 0
  expect hub.enroll(_ => fail DiskFull {}) fails DiskFull {}
  phone = hub.enroll(replica => { saved = replica.enrolled })
  expect phone.id.number == saved
}

test "no id is given out twice, whichever devices have left and after a restart" {
  var hub = Permanent("hub"), ids = Set<DeviceId>()
  for turn in 1..=200 {
    var phone = hub.new_device(), kiosk = Device.unenrolled("kiosk {turn}")
    ids.add(phone.id)
    if turn % 2 == 0 { phone.confirm(hub.receipt_for(phone.offer_to("hub"))) }
    if turn % 3 == 0 { kiosk.confirm(hub.receipt_for(kiosk.offer_to("hub"))) }
    if turn % 7 == 0 { hub = read_back(hub) }
  }

  expect ids.size == 200 and ids.all(id => id.issuer == "hub")
}

test "devices pass changes on to each other, with no hub in reach" {
  var hub = Permanent("hub")
  var phone = hub.new_device(), tablet = hub.new_device(), kiosk = Device.unenrolled("kiosk")
  phone.add("votes", 1)
  tablet.merge(phone.update())
  tablet.reset("votes")
  tablet.add("votes", 10)
  phone.add("votes", 100)
  kiosk.merge(tablet.update())
  kiosk.merge(phone.update())
  expect kiosk.value("votes") == 110 and kiosk.exact_value("votes").to_int() == 110
}

test "a handoff counts once, though its messages are lost and repeated" {
  var hub = Permanent("hub"), phone = hub.new_device()
  phone.add("votes", 5)
  stale = phone.update()
  phone.add("votes", 3)
  _ = phone.offer_to("hub")
  offer = phone.offer_to("hub")
  _ = hub.receipt_for(offer)
  expect not phone.may_leave()

  hub.merge(stale)
  receipt = hub.receipt_for(offer)
  for _ in 0..2 { phone.confirm(receipt) }
  _ = hub.receipt_for(phone.offer_to("hub"))
  phone.merge(hub.update())
  expect phone.may_leave() and hub.value("votes") == 8 and phone.value("votes") == 8
}

test "a device's resets are handed off too, to any permanent replica" {
  var east = Permanent("east"), west = Permanent("west")
  east.add("votes", 5)
  var phone = east.new_device()
  phone.reset("votes")
  phone.add("votes", 1)
  phone.confirm(west.receipt_for(phone.offer_to("west")))
  east.merge(west.update())
  expect east.value("votes") == 1
}

test "a device that has made an offer makes no more changes, and no offer to another" {
  var phone = Device.unenrolled("phone")
  phone.add("votes", 1)
  _ = phone.offer_to("east")
  expect phone.add("votes", 1) fails Leaving {}
  expect phone.reset("votes") fails Leaving {}
  expect phone.offer_to("west") fails :already_offered_to("east")
  expect phone.value("votes") == 1 and phone.recipient() == "east"
}

test "a message that reaches the wrong replica is refused" {
  var east = Permanent("east"), west = Permanent("west")
  var phone = east.new_device(), tablet = east.new_device()
  phone.add("votes", 1)
  offer = phone.offer_to("east")
  expect west.receipt_for(offer) fails :offer_is_for("east")
  expect west.value("votes") == 0

  _ = tablet.offer_to("east")
  expect tablet.confirm(east.receipt_for(offer)) fails :wrong_receipt
  expect tablet.confirm(Receipt { device: tablet.id, keeper: "west" }) fails :wrong_receipt
  expect not tablet.may_leave()
}

test "there's no offer or receipt without a save, even for a repeat" {
  var hub = Permanent("hub"), phone = hub.new_device(), saved = 0
  phone.add("votes", 5)
  for _ in 0..2 {
    expect phone.hand_off("hub", _ => fail DiskFull {}) fails DiskFull {}
  }

  offer = phone.offer_to("hub")
  for _ in 0..2 {
    expect hub.accept(offer, _ => fail DiskFull {}) fails DiskFull {}
  }

  _ = hub.accept(offer, replica => { saved = replica.value("votes") })
  expect saved == 5
}

test "a failed save may have reached the disk, so nothing is taken back" {
  var hub = Permanent("hub")
  expect hub.enroll(_ => fail DiskFull {}) fails DiskFull {}
  var phone = hub.new_device()
  expect phone.id.number == 2

  phone.add("votes", 5)
  expect phone.hand_off("hub", _ => fail DiskFull {}) fails DiskFull {}
  expect phone.add("votes", 1) fails Leaving {}
  expect phone.offer_to("west") fails :already_offered_to("hub")

  expect hub.accept(phone.offer_to("hub"), _ => fail DiskFull {}) fails DiskFull {}
  expect hub.value("votes") == 5 and not phone.may_leave()
}

test "failures say what went wrong" {
  expect "{Leaving {}}".contains("is leaving")
  expect "{TooLarge { key: "votes" }}".contains("votes doesn't fit")
  expect "{HandoffError.already_offered_to("east")}".ends_with("offered its tally to east")
  expect "{HandoffError.offer_is_for("east")}".ends_with("another replica, east")
}

test "a replica's stamps are saved with it" {
  var hub = Permanent("hub"), phone = hub.new_device(), tablet = hub.new_device()
  for key in ["votes", "views"] {
    hub.add(key, 1)
    phone.add(key, 2)
    hub.merge(phone.update())
    hub.reset(key)
  }

  _ = hub.receipt_for(tablet.offer_to("hub"))
  phone.merge(hub.update())
  expect hub.state.stamps().entries.map(stamp => stamp.version) == [1, 2, 3, 3, 4, 5, 6, 6]
  expect read_back(hub).state.stamps() == hub.state.stamps()
  expect read_back(phone).state.stamps() == phone.state.stamps()
}

test "a save with too few stamps or too many is refused" {
  var hub = Permanent("hub")
  hub.add("votes", 1)
  var saved = hub.stand_in()
  if edit saved.stamps is some(stamps) { stamps.entries = List.filled(each(0, 2), stamps.departed) }
  expect Permanent.from_stand_in(saved) is none
}
