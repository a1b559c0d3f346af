import tasks
import ../ids { DeviceId }
import ./roster { Issuer, Small, roster_of }

fn written(rosters: [Roster]) -> List<Difference> {
  differences_of(rosters, rosters.map(roster => roster.sketch()))
}

test "any rosters read back, and none is written with more runs than it has" (
  lists: List<List<(Issuer, Small)>>,
) {
  rosters = lists.map(devices => roster_of(devices))
  differences = written(rosters)
  expect rosters_from(differences) == rosters
  for at, roster in rosters {
    expect differences[at].changed.sketch().runs <= roster.sketch().runs
  }
}

test "longer rosters that add to the one before take a run at most for each new departure" (
  groups: List<List<(Issuer, Small)>>,
) {
  var departed = Roster.new(), rosters = List<Roster>()
  for group in groups {
    if departed.merge(roster_of(group)) { rosters.push(departed) }
  }

  for at, difference in written(rosters) {
    departures = rosters[at].sketch().devices
      - if at > 0 { rosters[at - 1].sketch().devices } else { 0 }
    expect difference.changed.sketch().runs <= departures or rosters[at].sketch().runs <= 3
  }
}

test "many short rosters of one size aren't all compared with each other" {
  var east: List<Roster> = [Roster.new()], west = copy east
  for number in 1..=5000 {
    east.push(east[number - 1])
    east[number].add(DeviceId { issuer: "east", number })
    west.push(west[number - 1])
    west[number].add(DeviceId { issuer: "west", number })
  }

  for at, edit roster in east {
    roster.merge(west[5000 - at])
    for name in ["a", "b"] { roster.add(DeviceId { issuer: name, number: 0 }) }
  }

  limits = tasks.Limits { cpu: :total(10us * east.size) }
  expect tasks.isolated(limits, () => written(east).size) == east.size
}
