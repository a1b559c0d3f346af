// A set of numbers that's kept as runs, so a million in a row take no more room than one.

import bytes { Bytes }
import splitmix
import ./sketch { Sketch }

pub type Number = Int where it >= 0

data Run { first: Number, last: Number } where first <= last

pub type NumberSet { runs: List<Run> = [] }
  // The runs are in order and never touch, so none could be joined.
  claim are_apart(@runs)

pub NumberSet is Bytes

pub fn NumberSet.new() -> NumberSet {
  claim every number: Number { not result.contains(number) }

  NumberSet {}
}

pub fn NumberSet.has(self, number: Number) -> Bool {
  claim result == @contains(number)

  at = @runs.partition_point(run => run.last < number)
  @runs.get(at) is some(run) and run.first <= number
}

pub fn NumberSet.has_all(self, other: NumberSet) -> Bool {
  claim result == every number: Number {
    if other.contains(number) { @contains(number) }
  }

  if @runs == other.runs { return true }
  for run in other.runs {
    if @first_missing(run) is not none { return false }
  }

  true
}

// Returns the first number of a run that isn't in this set.
fn NumberSet.first_missing(self, wanted: Run) -> Number? {
  claim if result is some(number) {
    wanted.first <= number <= wanted.last and not @contains(number)
  } else {
    every number in wanted.first..=wanted.last { @contains(number) }
  }

  at = @runs.partition_point(run => run.last < wanted.first)
  run = @runs.get(at) else return wanted.first
  if run.first > wanted.first {
    wanted.first
  } else if run.last < wanted.last {
    run.last + 1
  } else {
    none
  }
}

// Equal sets have the same runs, and so add the same for a seed. Each run is mixed by itself, which
// is several times as fast as a chain.
pub fn NumberSet.add_to(self, edit sketch: Sketch, seed: u64) {
  for run in @runs {
    hash = splitmix.mix(seed +% u64(run.first) *% splitmix.increment +% u64(run.last))
    sketch.add_run(hash, i128(run.last - run.first) + 1)
  }
}

pub fn NumberSet.add(edit self, number: Number) {
  claim every other: Number {
    @contains(other) == (other == number or (old self).contains(other))
  }

  @merge(NumberSet { runs: [Run { first: number, last: number }] })
}

pub fn NumberSet.merge(edit self, other: NumberSet) {
  claim every number: Number {
    @contains(number) == ((old self).contains(number) or other.contains(number))
  }

  var runs = @runs + other.runs
  runs.sort_by_int(run => run.first)
  @runs = joined(runs)
}

// Joins the runs that overlap or touch.
fn joined(runs: [Run]) -> List<Run> {
  proved require every j in 0..runs.size {
    every i in 0..j { runs[i].first <= runs[j].first }
  }

  claim are_apart(result)
  claim every number: Number { covers(result, number) == covers(runs, number) }

  var apart = List<Run>()
  for run in runs {
    if apart.last() is some(latest) and run.first - 1 <= latest.last {
      apart[apart.size - 1] = Run { first: latest.first, last: max(latest.last, run.last) }
    } else {
      apart.push(run)
    }
  }

  apart
}

pub fn NumberSet.either_but_not_both(self, other: NumberSet) -> NumberSet {
  claim every number: Number {
    result.contains(number) == (@contains(number) != other.contains(number))
  }

  // The numbers up to `done` are settled, and so are the runs before these two positions.
  var runs = List<Run>(), done = -1, our_at = 0, their_at = 0
  while our_at < @runs.size and their_at < other.runs.size {
    invariant is_next(@runs, our_at, done) and is_next(other.runs, their_at, done)
    invariant every number: Number {
      covers(runs, number) == (number <= done and @contains(number) != other.contains(number))
    }

    (ours, theirs) = (@runs[our_at].after(done), other.runs[their_at].after(done))
    done = min(ours.last, theirs.last)
    if ours.first != theirs.first {
      last = min(max(ours.first, theirs.first) - 1, done)
      append(edit runs, Run { first: min(ours.first, theirs.first), last })
    }

    if ours.last == done { our_at += 1 }
    if theirs.last == done { their_at += 1 }
  }

  rest = if our_at < @runs.size { @runs[our_at..] } else { other.runs[their_at..] }
  if rest.first() is some(next) {
    runs.reserve(rest.size)
    append(edit runs, next.after(done))
    runs.extend(rest[1..])
  }

  NumberSet { runs }
}

fn Run.after(self, number: Int) -> Run { Run { first: max(@first, number + 1), last: @last } }

// Adds a run that comes after all the others, and joins it to the last if they touch.
fn append(edit runs: List<Run>, run: Run) {
  proved require are_apart(runs) and is_next(runs, runs.size, run.first - 1)
  claim are_apart(runs) and is_next(runs, runs.size, run.last)
  claim every number: Number {
    covers(runs, number) == (covers(old runs, number) or run.first <= number <= run.last)
  }

  if runs.last() is some(latest) and latest.last == run.first - 1 {
    runs[runs.size - 1] = Run { first: latest.first, last: run.last }
  } else {
    runs.push(run)
  }
}

// Whether this is the position of the first run that goes beyond a number.
spec fn is_next(runs: [Run], at: Int, number: Int) -> Bool {
  0 <= at <= runs.size and every i in 0..runs.size { (runs[i].last <= number) == (i < at) }
}

pub spec fn NumberSet.contains(self, number: Int) -> Bool { covers(@runs, number) }

spec fn covers(runs: [Run], number: Int) -> Bool {
  any run in runs { run.first <= number <= run.last }
}

spec fn are_apart(runs: [Run]) -> Bool {
  every i in 1..runs.size { runs[i - 1].last < runs[i].first - 1 }
}
