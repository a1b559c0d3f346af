// A world whose calls did nothing would keep its claims too, so this follows one through each call.

fn World.has_votes(self, id: ReplicaId, votes: Int) -> Bool {
  node = @nodes[id]
  value = match node.replica {
    :hub(hub) => hub.value("votes")
    :device(device) => device.value("votes")
  }

  value == votes and node.plain.counted.total().sub(node.plain.cleared.total()).to_int() == votes
}

test "each call of a world reaches both its replica and the plain counter" {
  (east, west) = (ReplicaId.permanent("east"), ReplicaId.permanent("west"))
  (phone, kiosk) = (DeviceId { issuer: "east", number: 1 }, DeviceId { issuer: "kiosk", number: 0 })
  var world = World("votes")
  for name in ["east", "west"] { world.start_hub(name) }
  world.start_unenrolled("kiosk")
  world.add(east, "votes", 100)
  world.enroll("east")
  world.add(:device(phone), "votes", 5)
  world.add(:device(phone), "views", 7)
  world.share(:device(phone))
  world.merge(:device(kiosk), 0)
  expect world.has_votes(:device(kiosk), 105)

  world.reset(:device(kiosk), "votes")
  world.add(:device(phone), "votes", -3)
  world.hand_off(phone, "west")
  for _ in 0..2 { world.accept("west", 0) }
  world.confirm(phone, 1)
  expect world.has_votes(west, 102) and world.history.handoffs.size == 1
  expect world.nodes[:device(phone)].replica is :device(device) and device.may_leave()

  world.hand_off(kiosk, "east")
  world.accept("east", 1)
  world.share(east)
  world.merge(west, 1)
  expect world.has_votes(east, 0) and world.has_votes(west, -3)
}

fn World.hub(self, name: Str) -> read Permanent {
  :hub(hub) = @nodes[:permanent(name)].replica else panic("it's a hub")
  hub
}

test "and so do a catch-up and a short offer" {
  (east, west) = (ReplicaId.permanent("east"), ReplicaId.permanent("west"))
  phone = DeviceId { issuer: "east", number: 1 }
  var world = World("votes")
  for name in ["east", "west"] { world.start_hub(name) }
  world.add(east, "votes", 100)
  world.enroll("east")
  world.share(east)
  answer = world.hub("east").answer(world.hub("west").request(east), _ => {})
  world.catch_up(west, 0, answer, Wanted { since: 0 })
  expect world.has_votes(west, 100)

  world.add(:device(phone), "votes", 5)
  world.hand_off(phone, "east")
  request = world.hub("east").request(:device(phone))
  :device(device) = edit world.nodes[:device(phone)].replica else panic("it's a device")
  offer = device.hand_off_short(request, _ => {})
  for _ in 0..2 {
    world.accept_short("east", 0, offer, Wanted { since: 0, asker: 1 })
  }

  expect world.has_votes(east, 105) and world.history.handoffs.size == 1
}
