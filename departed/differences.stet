// A list of rosters, each written as its difference from an earlier one.
//
// Keys that were reset around the same time have nearly the same departed ids. None can be given
// another's, since a late reset would then clear too much or too little.

import ../ids { ReplicaId }
import ./roster { Roster }
import ./sketch { Sketch }

// A roster with no more runs than this is written whole. Its difference would save a few bytes, and
// take about as long to find as its key does to write.
pub const few_runs = 3

// A roster has the devices that are in `changed` or in its base, but not in both. `base` is an
// earlier position in the same list, or none for the roster that has nobody.
pub data Difference { base: Size?, changed: Roster }

pub fn Difference.whole(roster: Roster) -> Difference { Difference { base: none, changed: roster } }

// This is for whole rosters, since a chain has `Chain.differences`. Any order reads back the same,
// but the differences are only small if the rosters are in order of how many devices they have.
pub fn differences_of(rosters: [Roster], sketches: [Sketch]) -> List<Difference> {
  claim stand_for(result, rosters) and refer_back(result)

  var differences = List<Difference>()
  for at in 0..rosters.size { differences.push(smallest_difference(rosters, sketches, at)) }

  differences
}

fn smallest_difference(rosters: [Roster], sketches: [Sketch], at: Size) -> Difference {
  claim result.gives(rosters, at)

  var smallest = Difference.whole(rosters[at]), fewest_runs = sketches[at].runs
  for base in likely_bases(sketches, at) {
    changed = rosters[at].either_but_not_both(rosters[base])
    runs = changed.sketch().runs
    if runs < fewest_runs {
      (smallest, fewest_runs) = (Difference { base, changed }, runs)
    }
  }

  smallest
}

// These rosters come from several hubs, so the closest may be some way back. The one just before is
// tried too if this may only add to it, since the estimates could miss that.
fn likely_bases(sketches: [Sketch], at: Size) -> List<Size> {
  claim every base in result { base < at }

  if at == 0 or sketches[at].runs <= few_runs { return [] }
  var bases: List<Size> = [most_alike(sketches, at)]
  if sketches[at].may_have_all(sketches[at - 1]) { bases.push_unique(at - 1) }
  bases
}

// Returns the earlier roster that seems closest to this one. It only looks back as many places as
// this one has runs, so that searching costs no more than writing it whole would.
fn most_alike(sketches: [Sketch], at: Size) -> Size {
  proved require at > 0
  claim result < at

  var closest = at - 1, least = sketches[at].distance(sketches[at - 1])
  for earlier in reverse max(at - sketches[at].runs, 0)..at - 1 {
    // Those from here back differ by at least so many devices.
    if sketches[at].devices - sketches[earlier].devices >= least { break }
    distance = sketches[at].distance(sketches[earlier])
    if distance < least { (closest, least) = (earlier, distance) }
  }

  closest
}

// Whether each has an earlier base or none, and names only devices that have left.
pub fn are_valid(differences: [Difference], departed: Roster) -> Bool {
  claim result == (refer_back(differences) and are_within(differences, departed))

  for at, difference in differences {
    if difference.base is some(base) and base >= at { return false }
    if not departed.has_all(difference.changed) { return false }
  }

  true
}

pub fn rosters_from(differences: [Difference]) -> List<Roster> {
  proved require refer_back(differences)
  claim stand_for(differences, result)

  var rosters = List<Roster>()
  for at, difference in differences {
    invariant stand_for(differences[..at], rosters)

    rosters.push(match difference.base {
      some(base) => rosters[base].either_but_not_both(difference.changed)
      none => difference.changed
    })
  }

  rosters
}

// Returns the changes that lead from one position's roster to another's, through their bases. As
// for a base, none stands for the roster that has nobody.
pub fn path_between(differences: [Difference], from: Size?, to: Size?) -> List<Roster> {
  proved require refer_back(differences)
  proved require is_before(from, differences.size) and is_before(to, differences.size)
  claim every replica: ReplicaId {
    toggles(result, replica)
      == (base_gives(differences, from, replica) != base_gives(differences, to, replica))
  }

  var path = List<Roster>()
  var (earlier, later) = in_order(from, to)
  while later is some(at) and earlier != later {
    invariant is_before(later, differences.size)
      and (earlier == later or later is some(last) and is_before(earlier, last))
    invariant every replica: ReplicaId {
      spec remains =
        base_gives(differences, earlier, replica) != base_gives(differences, later, replica)
      (toggles(path, replica) != remains)
        == (base_gives(differences, from, replica) != base_gives(differences, to, replica))
    }

    path.push(differences[at].changed)
    (earlier, later) = in_order(earlier, differences[at].base)
  }

  path
}

// None comes before any position.
fn in_order(a: Size?, b: Size?) -> (Size?, Size?) {
  if a is some(first) and (b is none or b is some(second) and second < first) {
    (b, a)
  } else {
    (a, b)
  }
}

// Returns the devices that are in an odd number of these. It works by halves, since adding each to
// a growing roster would take the square of the time.
pub fn net_change(path: [Roster]) -> Roster {
  claim every replica: ReplicaId { result.contains(replica) == toggles(path, replica) }
  decreases path.size

  if path.size <= 1 { return path.first() else Roster.new() }
  half = path.size / 2
  net_change(path[half..]).either_but_not_both(net_change(path[..half]))
}

pub spec fn toggles(path: [Roster], replica: ReplicaId) -> Bool {
  path.count(changed => changed.contains(replica)) % 2 == 1
}

// Whether a replica is in the roster that a position stands for.
pub spec fn gives(differences: [Difference], at: Int, replica: ReplicaId) -> Bool {
  0 <= at < differences.size and last_contains(differences[..at + 1], replica)
}

// The same for a base, which has nobody if it's none.
pub spec fn base_gives(differences: [Difference], base: Size?, replica: ReplicaId) -> Bool {
  base is some(at) and gives(differences, at, replica)
}

pub spec fn is_before(base: Size?, end: Int) -> Bool {
  if base is some(at) { at < end }
}

pub spec fn refer_back(differences: [Difference]) -> Bool {
  every at in 0..differences.size {
    if differences[at].base is some(base) { base < at }
  }
}

pub spec fn are_within(differences: [Difference], departed: Roster) -> Bool {
  every difference in differences {
    every replica: ReplicaId {
      if difference.changed.contains(replica) { departed.contains(replica) }
    }
  }
}

// Whether a replica is in the roster that the last of these stands for.
pub spec fn last_contains(differences: [Difference], replica: ReplicaId) -> Bool {
  last = differences.last() else return false
  is_in_base = last.base is some(base)
    and base < differences.size - 1
    and last_contains(differences[..base + 1], replica)
  is_in_base != last.changed.contains(replica)
}

pub spec fn stand_for(differences: [Difference], rosters: [Roster]) -> Bool {
  differences.size == rosters.size and every at in 0..rosters.size {
    every replica: ReplicaId {
      rosters[at].contains(replica) == last_contains(differences[..at + 1], replica)
    }
  }
}

spec fn Difference.gives(self, rosters: [Roster], at: Int) -> Bool {
  0 <= at < rosters.size and (if @base is some(base) { base < at }) and every replica: ReplicaId {
    is_in_base = @base is some(base) and rosters[base].contains(replica)
    rosters[at].contains(replica) == (is_in_base != @changed.contains(replica))
  }
}

// Rosters have only departed devices just if their differences do.
pub proof fn within_alike(differences: [Difference], departed: Roster) {
  require refer_back(differences)
  claim are_within(differences, departed) == every at in 0..differences.size {
    every replica: ReplicaId {
      if gives(differences, at, replica) { departed.contains(replica) }
    }
  }

  if differences.size > 0 {
    last = differences.size - 1
    within_alike(differences[..last], departed)
    with_one_more(differences[..last], differences[last])
  }
}

proof fn with_one_more(differences: [Difference], next: Difference) {
  require refer_back(differences + [next])
  claim every replica: ReplicaId {
    gives(differences + [next], differences.size, replica)
        == (base_gives(differences, next.base, replica) != next.changed.contains(replica))
      and every at in 0..differences.size {
        gives(differences + [next], at, replica) == gives(differences, at, replica)
      }
  }
}
