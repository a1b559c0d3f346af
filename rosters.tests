import ./ids { DeviceId }

type Small = Int where 0 <= it < 3
type Issuer = east | west

fn roster_of(devices: [(Issuer, Small)]) -> Roster {
  var roster = Roster.new()
  for (issuer, number) in devices { roster.add(DeviceId { issuer: issuer.name, number }) }
  roster
}

test "rosters share a position just if they're equal" (lists: List<List<(Issuer, Small)>>) {
  var rosters = Rosters.new()
  added = lists.map(devices => roster_of(devices)) + [Roster.new()]
  positions = rosters.add_all(added)
  for one, roster in added {
    expect rosters.at(positions[one]) == roster
    for other in 0..one {
      expect (positions[other] == positions[one]) == (added[other] == roster)
    }
  }

  expect positions.last() == nobody
}
