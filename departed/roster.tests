// The tests of several modules use these. With few devices, generated rosters often overlap.
pub type Issuer = east | west
pub type Small = Int where 0 <= it < 12

pub fn roster_of<Name: Shown>(devices: [(Name, Small)]) -> Roster {
  var roster = Roster.new()
  for (issuer, number) in devices { roster.add(DeviceId { issuer: "{issuer}", number }) }
  roster
}

test "each issuer's devices are kept apart" {
  var ours = Roster.new(), theirs = Roster.new()
  ours.add(DeviceId { issuer: "east", number: 1 })
  theirs.add(DeviceId { issuer: "west", number: 2 })
  ours.merge(theirs)

  (issuer, number) = (each("east", "west"), each(1, 2))
  expect ours.has(:device(DeviceId { issuer, number })) == ((issuer == "east") == (number == 1))
  expect not ours.has(:permanent(issuer))
}

type Hub = Int where 0 <= it < 6

test "a device is in either but not both" (ours: List<(Hub, Small)>, theirs: List<(Hub, Small)>) {
  // An issuer with no such device takes no room.
  expected = (ours + theirs).filter(device => ours.has(device) != theirs.has(device))
  expect roster_of(ours).either_but_not_both(roster_of(theirs)) == roster_of(expected)
}

test "a sketch never rules out that a roster has all of one that it has" (
  devices: List<(Hub, Small)>,
) {
  whole = roster_of(devices).sketch()
  expect whole.devices == Set.of(devices).size
  expect whole.distance(roster_of(devices.reversed()).sketch()) == 0
  for size in 0..=devices.size {
    expect whole.may_have_all(roster_of(devices[..size]).sketch())
  }
}

test "adding to a roster leaves its copies as they were" (
  ours: List<(Hub, Small)>,
  theirs: List<(Hub, Small)>,
) {
  var roster = roster_of(ours)
  earlier = copy roster
  roster.add_all(roster_of(theirs))
  expect roster == roster_of(ours + theirs) and earlier == roster_of(ours)
}
