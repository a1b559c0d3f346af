type Small = Int where 0 <= it < 8
type Issuer = east | west

// The devices in the order they left, and whether to keep the level that each one makes.
type Log = List<(Issuer, Small, Bool)>

fn chain_of(log: [(Issuer, Small, Bool)]) -> Chain {
  var chain = Chain.new(), used = Set<Rank>()
  for (issuer, number, is_kept) in log {
    chain.push(DeviceId { issuer: issuer.name, number })
    if is_kept { used.add(chain.top()) }
    chain.keep_only(used.union(Set.of([chain.top()])))
  }

  chain
}

fn Chain.devices(self, level: Rank) -> Set<(Issuer, Int)> {
  var devices = Set<(Issuer, Int)>()
  for issuer in Issuer.all {
    for number in 0..8 {
      if @has(level, :device(DeviceId { issuer: issuer.name, number })) {
        devices.add((issuer, number))
      }
    }
  }

  devices
}

test "each level has as many of the first devices to leave" (log: Log) {
  chain = chain_of(log)
  order = Set.of(log.map(((issuer, number, _)) => (issuer, Int(number)))).keys()
  expect Int(chain.top()) == order.size
  for level in chain.levels { expect chain.devices(level) == Set.of(order[..Int(level)]) }
}

test "devices that left between the same two levels take no room but for their runs" {
  var log: Log = []
  for number in [3, 0, 6, 1, 7, 4, 2, 5] { log.push((:east, number, false)) }
  expect chain_of(log).by_issuer["east"].spans == [Span { first: 0, last: 7, rank: 8 }]
}

fn check_merge(ours: Chain, theirs: Chain) -> Bool {
  var merged = copy ours
  is_merged = merged.merge(theirs)
  if not is_merged { expect merged == ours }
  for chain in [ours, theirs] {
    if is_merged {
      expect chain.levels.all(level => merged.devices(level) == chain.devices(level))
    }
  }

  is_merged
}

test "chains from one hub always merge, whichever levels each has kept" (
  log: Log,
  kept: Set<Small>,
  heard: u8,
) {
  var other = copy log[..Int(heard) % (log.size + 1)]
  for edit entry in other { entry.2 = kept.has(entry.1) }
  expect check_merge(chain_of(log), chain_of(other)) and check_merge(chain_of(other), chain_of(log))
}

test "any two merge just if of any two rosters, one has all of the other" (east: Log, west: Log) {
  (ours, theirs) = (chain_of(east), chain_of(west))
  are_nested = ours.levels.all(one => theirs.levels.all(two => {
    (a, b) = (ours.devices(one), theirs.devices(two))
    a.has_all(b) or b.has_all(a)
  }))

  expect check_merge(ours, theirs) == are_nested
}
