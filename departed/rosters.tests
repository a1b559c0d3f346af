import ./roster { Issuer }

type Small = Int where 0 <= it < 6
type Log = List<(Issuer, Small)>

// Returns the rosters of a replica that saw these devices leave, and the id of each in turn.
fn rosters_of(log: Log, is_whole: Bool) -> (Rosters, List<RosterId>) {
  var rosters = if is_whole { Rosters.whole(WholeRosters.new()) } else { Rosters.new() }
  var ids: List<RosterId> = [nobody]
  for at, (issuer, number) in log {
    ids.push(rosters.add_departure(ids[at], DeviceId { issuer: issuer.name, number }))
  }

  (rosters, ids)
}

fn Rosters.devices(self, id: RosterId) -> Set<(Issuer, Small)> {
  var devices = Set<(Issuer, Small)>()
  for issuer in Issuer.all {
    for number in 0..6 {
      if @has_in(id, :device(DeviceId { issuer: issuer.name, number })) {
        devices.add((issuer, number))
      }
    }
  }

  devices
}

test "each pair has its union, and equal rosters share an id, however each side keeps them" (
  both: Log,
  east: Log,
  west: Log,
  are_whole: (Bool, Bool),
) {
  (our_log, their_log) =
    (both.first_items(4) + east.first_items(4), both.first_items(4) + west.first_items(4))
  (before, our_ids) = rosters_of(our_log, are_whole.0)
  (theirs, their_ids) = rosters_of(their_log, are_whole.1)
  pairs = Set.of(our_ids.flat_map(ours => their_ids.map(id => (ours, id))))
  var ours = copy before
  unions = ours.merge(theirs, pairs)
  for our_at, our_id in our_ids {
    expect ours.devices(our_id) == Set.of(our_log[..our_at])
    for their_at, their_id in their_ids {
      expect ours.devices(unions[(our_id, their_id)])
        == Set.of(our_log[..our_at] + their_log[..their_at])
    }
  }

  found = Set.of(unions.values()).keys().map(id => ours.devices(id))
  expect found.all(devices => found.count(other => other == devices) == 1)
}
