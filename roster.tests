test "each issuer's devices are kept apart" {
  var ours = Roster.new(), theirs = Roster.new()
  ours.add(DeviceId { issuer: "east", number: 1 })
  theirs.add(DeviceId { issuer: "west", number: 2 })
  ours.merge(theirs)

  (issuer, number) = (each("east", "west"), each(1, 2))
  expect ours.has(:device(DeviceId { issuer, number })) == ((issuer == "east") == (number == 1))
  expect not ours.has(:permanent(issuer))
}
