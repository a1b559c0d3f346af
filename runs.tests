// A world whose calls did nothing would keep its claims too, so this follows one through each call.

fn World.has_votes(self, id: ReplicaId, votes: Int) -> Bool {
  node = @nodes[id]
  value = match node.replica {
    :hub(hub) => hub.value("votes")
    :device(device) => device.value("votes")
  }

  value == votes and node.plain.counted.total().sub(node.plain.cleared.total()).to_int() == votes
}

test "each call of a world reaches both its replica and the plain counter" {
  (east, west) = (ReplicaId.permanent("east"), ReplicaId.permanent("west"))
  (phone, kiosk) = (DeviceId { issuer: "east", number: 1 }, DeviceId { issuer: "kiosk", number: 0 })
  var world = World("votes")
  for name in ["east", "west"] { world.start_hub(name) }
  world.start_unenrolled("kiosk")
  world.add(east, "votes", 100)
  world.enroll("east")
  world.add(:device(phone), "votes", 5)
  world.add(:device(phone), "views", 7)
  world.share(:device(phone))
  world.merge(:device(kiosk), 0)
  expect world.has_votes(:device(kiosk), 105)

  world.reset(:device(kiosk), "votes")
  world.add(:device(phone), "votes", -3)
  world.hand_off(phone, "west")
  for _ in 0..2 { world.accept("west", 0) }
  world.confirm(phone, 1)
  expect world.has_votes(west, 102) and world.history.handoffs.size == 1
  expect world.nodes[:device(phone)].replica is :device(device) and device.may_leave()

  world.hand_off(kiosk, "east")
  world.accept("east", 1)
  world.share(east)
  world.merge(west, 1)
  expect world.has_votes(east, 0) and world.has_votes(west, -3)
}
