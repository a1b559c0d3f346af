import ./ids { DeviceId }

type Small = Int where 0 <= it < 3
type Issuer = east | west

fn roster_of(devices: [(Issuer, Small)]) -> Roster {
  var roster = Roster.new()
  for (issuer, number) in devices { roster.add(DeviceId { issuer: issuer.name, number }) }
  roster
}

test "rosters share an id just if they're equal" (lists: List<List<(Issuer, Small)>>) {
  var rosters = WholeRosters.new()
  added = lists.map(devices => roster_of(devices)) + [Roster.new()]
  given = rosters.add_all(added)
  for one, roster in added {
    expect rosters.at(given[one]) == roster
    for other in 0..one {
      expect (given[other] == given[one]) == (added[other] == roster)
    }
  }

  expect given.last() == nobody
}
