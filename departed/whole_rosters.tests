import ./roster { Issuer, Small, roster_of }

// Any more, and two rosters would seldom be equal.
type Tiny = Int where 0 <= it < 3

test "rosters share an id just if they're equal" (lists: List<List<(Issuer, Tiny)>>) {
  var rosters = WholeRosters.new()
  widened = lists.map(devices => devices.map(((issuer, number)) => (issuer, Small(number))))
  added = widened.map(devices => roster_of(devices)) + [Roster.new()]
  given = rosters.add_all(added)
  for one, roster in added {
    expect rosters.at(given[one]) == roster
    for other in 0..one {
      expect (given[other] == given[one]) == (added[other] == roster)
    }
  }

  expect given.last() == nobody
}
