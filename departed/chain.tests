import random
import tasks
import ./differences { differences_of, rosters_from }
import ./roster { Issuer }

type Small = Int where 0 <= it < 8

// The devices in the order they left, and whether to keep the level that each one makes.
type Log = List<(Issuer, Small, Bool)>

fn chain_of(log: [(Issuer, Small, Bool)]) -> Chain {
  var chain = Chain.new(), used = Set<Level>()
  for (issuer, number, is_kept) in log {
    chain.push(DeviceId { issuer: issuer.name, number })
    if is_kept { used.add(chain.top()) }
    chain.keep_only(used.union(Set.of([chain.top()])))
  }

  chain
}

fn Chain.devices(self, level: Level) -> Set<(Issuer, Int)> {
  var devices = Set<(Issuer, Int)>()
  for issuer in Issuer.all {
    for number in 0..8 {
      if @has(level, :device(DeviceId { issuer: issuer.name, number })) {
        devices.add((issuer, number))
      }
    }
  }

  devices
}

test "each level has as many of the first devices to leave" (log: Log) {
  chain = chain_of(log)
  order = Set.of(log.map(((issuer, number, _)) => (issuer, Int(number)))).keys()
  expect Int(chain.top()) == order.size
  for level in chain.levels { expect chain.devices(level) == Set.of(order[..Int(level)]) }
}

test "chains that keep hearing from each other still forget the order of old departures" {
  var hub = Chain.new(), phone = Chain.new()
  interval = each(1, 3, 20)
  for number in 0..1000 {
    hub.push(DeviceId { issuer: "hub", number })
    expect hub.merge(phone)
    hub.keep_only(Set())
    if number % interval == 0 { expect phone.merge(hub) }
    phone.keep_only(Set())
    for chain in [hub, phone] { expect chain.by_issuer["hub"].spans.size <= max_dropped + 1 }
  }
}

fn check_merge(ours: Chain, theirs: Chain) -> Bool {
  var merged = copy ours
  is_merged = merged.merge(theirs)
  if not is_merged { expect merged == ours }
  for chain in [ours, theirs] {
    if is_merged {
      expect chain.levels.all(level => merged.devices(level) == chain.devices(level))
    }
  }

  is_merged
}

test "chains from one hub always merge, whichever levels each has kept" (
  log: Log,
  kept: Set<Small>,
  heard: u8,
) {
  var other = copy log[..Int(heard) % (log.size + 1)]
  for edit entry in other { entry.2 = kept.has(entry.1) }
  expect check_merge(chain_of(log), chain_of(other)) and check_merge(chain_of(other), chain_of(log))
}

fn Chain.rounded(self) -> Chain {
  var by_issuer = copy @by_issuer.value
  round_each(edit by_issuer, @levels)
  Chain { levels: @levels, by_issuer: Frozen.of(by_issuer) }
}

test "any two merge just if of any two rosters, one has all of the other" (east: Log, west: Log) {
  // Until they're rounded, two hubs' chains may also disagree on a level that was dropped.
  _ = check_merge(chain_of(east), chain_of(west))
  (ours, theirs) = (chain_of(east).rounded(), chain_of(west).rounded())
  are_nested = ours.levels.all(one => theirs.levels.all(two => {
    (a, b) = (ours.devices(one), theirs.devices(two))
    a.has_all(b) or b.has_all(a)
  }))

  expect check_merge(ours, theirs) == are_nested
}

fn Chain.roster(self, level: Level) -> Roster {
  var roster = Roster.new()
  for (issuer, number) in @devices(level) { roster.add(DeviceId { issuer: issuer.name, number }) }
  roster
}

test "a level is written as a step or whole, whichever is shorter" (log: Log, kept: Set<Small>) {
  chain = chain_of(log)
  levels = chain.levels.filter(level => kept.has(Int(level) % 8))
  rosters = levels.map(level => chain.roster(level))
  written = chain.differences(levels)
  expect rosters_from(written) == rosters
  for at in 1..rosters.size {
    (whole, step) = (rosters[at], rosters[at].either_but_not_both(rosters[at - 1]))
    is_whole = whole.run_count() <= max(step.run_count(), 3)
    expect written[at].changed == if is_whole { whole } else { step }
  }
}

fn Chain.is_same_as(self, other: Chain) -> Bool {
  @levels == other.levels and @steps(@levels) == other.steps(@levels)
}

// The ways that builds have written a chain.
type Format = steps | from_most_alike | whole_in_any_order

fn Format.write(self, chain: Chain, rosters: [Roster]) -> List<Difference> {
  match self {
    :steps => chain.differences(chain.levels)
    :from_most_alike => differences_of(rosters, rosters.map(roster => roster.sketch()))
    :whole_in_any_order => (rosters.reversed() + rosters).map(roster => Difference.whole(roster))
  }
}

test "a chain reads back as one, whichever build wrote it" (log: Log, format: Format) {
  chain = chain_of(log)
  written = format.write(chain, chain.levels.map(level => chain.roster(level)))
  (restored, levels) = Chain.from_differences(written) else panic("it's a chain")
  expect restored.is_same_as(chain)
    and levels.map(level => chain.roster(level)) == rosters_from(written)
}

test "and so does a long one, however its devices overlap" (seed: Int) {
  var rng = random.new(seed), chain = Chain.new(), departed = Roster.new()
  var present = List<Int>(), used = Set<Level>(), rosters: List<Roster> = [Roster.new()]
  (crowd, lost_in_ten, between_resets) =
    (rng.below(4).pow(3), rng.below(3), rng.below(4).pow(2) + 1)
  for number in 1..=400 {
    if rng.below(10) >= lost_in_ten { present.push(number) }
    if present.size <= crowd { continue }
    device = DeviceId { issuer: "hub", number: present.swap_remove(rng.below(present.size)) }
    chain.push(device)
    departed.add(device)
    if rng.below(between_resets) == 0 {
      used.add(chain.top())
      rosters.push(departed)
    }
  }

  rosters.push(departed)
  chain.keep_only(used)
  for format in Format.all {
    expect Chain.from_differences(format.write(chain, rosters)) is some((restored, _))
      and restored.is_same_as(chain)
  }
}

test "any other differences are read right, or not as a chain" (changes: List<(u8, Log)>) {
  var written = List<Difference>()
  for at, (pick, log) in changes {
    chain = chain_of(log.first_items(Int(pick) % 3))
    written.push(Difference {
      base: Size.of(at - 1 - Int(pick) / 3 % 3),
      changed: chain.roster(chain.top()),
    })
  }

  (chain, levels) = Chain.from_differences(written) else return
  expect levels.map(level => chain.roster(level)) == rosters_from(written)
}

fn run_of(issuer: Str, first: Int, last: Int) -> Roster {
  var numbers = NumberSet.new()
  numbers.add_run(Run { first, last })
  Roster.of(Map.of_pairs([("{issuer}", numbers)]))
}

test "differences that are far from their neighbors don't take the square of the time" {
  // Each has one run, and they make a chain of two long branches.
  written = List.filled_by(4000, at => {
    Difference { base: Size.of(at - 2), changed: run_of("hub", max(at - 1, 0), at) }
  })

  limits = tasks.Limits { cpu: :total(10us * written.size) }
  expect tasks.isolated(limits, () => Chain.from_differences(written) is none)
}

test "more devices than a level can count aren't read as a chain" {
  expect Chain.from_differences([Difference.whole(run_of("hub", 0, Int.max_value()))]) is none
}
