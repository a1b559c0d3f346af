// A set of numbers that's kept as runs, so a million in a row take no more room than one.

import bytes { Bytes }
import splitmix
import ./sketch { Sketch }

pub type Number = Int where it >= 0

pub data Run { first: Number, last: Number } where first <= last

pub type NumberSet { pub readonly runs: List<Run> = [] }
  // The runs are in order and never touch, so none could be joined.
  claim are_apart(@runs)

pub NumberSet is Bytes

pub fn NumberSet.new() -> NumberSet {
  claim every number: Number { not result.contains(number) }

  NumberSet {}
}

pub fn NumberSet.has(self, number: Number) -> Bool {
  claim result == @contains(number)

  at = @runs.partition_point(run => run.last < number)
  @runs.get(at) is some(run) and run.first <= number
}

pub fn NumberSet.has_all(self, other: NumberSet) -> Bool {
  claim result == every number: Number {
    if other.contains(number) { @contains(number) }
  }

  if @runs == other.runs { return true }
  for run in other.runs {
    if @first_missing(run) is not none { return false }
  }

  true
}

// Returns the first number of a run that isn't in this set.
fn NumberSet.first_missing(self, wanted: Run) -> Number? {
  claim if result is some(number) {
    wanted.first <= number <= wanted.last and not @contains(number)
  } else {
    every number in wanted.first..=wanted.last { @contains(number) }
  }

  at = @runs.partition_point(run => run.last < wanted.first)
  run = @runs.get(at) else return wanted.first
  if run.first > wanted.first {
    wanted.first
  } else if run.last < wanted.last {
    run.last + 1
  } else {
    none
  }
}

pub fn NumberSet.count(self) -> i128 {
  claim result > 0 or (result == 0 and @runs.is_empty())

  var count: i128 = 0
  for run in @runs { count += i128(run.last - run.first) + 1 }
  count
}

// Equal sets have the same runs, and so add the same for a seed. Each run is mixed by itself, which
// is several times as fast as a chain.
pub fn NumberSet.add_to(self, edit sketch: Sketch, seed: u64) {
  for run in @runs {
    hash = splitmix.mix(seed +% u64(run.first) *% splitmix.increment +% u64(run.last))
    sketch.add_run(hash, i128(run.last - run.first) + 1)
  }
}

pub fn NumberSet.add(edit self, number: Number) {
  claim every other: Number {
    @contains(other) == (other == number or (old self).contains(other))
  }

  @merge(NumberSet { runs: [Run { first: number, last: number }] })
}

// Runs that are added in order take no time for those before them.
pub fn NumberSet.add_run(edit self, run: Run) {
  claim every number: Number {
    @contains(number) == (run.first <= number <= run.last or (old self).contains(number))
  }

  if @runs.last() is some(latest) and run.first < latest.first {
    @merge(NumberSet { runs: [run] })
  } else {
    join(edit @runs, run)
  }
}

pub fn NumberSet.merge(edit self, other: NumberSet) {
  claim every number: Number {
    @contains(number) == ((old self).contains(number) or other.contains(number))
  }

  // Our runs are copied in bulk, so adding a few to many takes about as long as comparing them.
  var runs = List<Run>(), at = 0
  runs.reserve(@runs.size + other.runs.size)
  for their_at, run in other.runs {
    invariant 0 <= at <= @runs.size and are_apart(runs)
    invariant if runs.last() is some(latest) {
      (at == @runs.size or latest.last < @runs[at].first - 1)
        and their_at > 0
        and latest.first <= other.runs[their_at - 1].first
    }

    invariant every number: Number {
      covers(runs, number)
        == (covers(@runs[..at], number) or covers(other.runs[..their_at], number))
    }

    rest = @runs[at..]
    before = rest.partition_point(ours => ours.last < run.first - 1)
    through = rest.partition_point(ours => ours.first - 1 <= run.last)
    runs.extend(rest[..before])
    join(edit runs, run.with_all(rest[before..through]))
    at += through
  }

  runs.extend(@runs[at..])
  @runs = runs
}

// Returns the run that this one makes with those that it overlaps or touches.
fn Run.with_all(self, others: [Run]) -> Run {
  proved require are_apart(others)
  proved require every other in others { other.last >= @first - 1 and other.first - 1 <= @last }
  claim every number: Number {
    (result.first <= number <= result.last) == (@first <= number <= @last or covers(others, number))
  }

  if others.is_empty() { return self }
  Run { first: min(@first, others[0].first), last: max(@last, others[others.size - 1].last) }
}

// Adds a run that starts no earlier than the last, and joins the two if they overlap or touch.
fn join(edit runs: List<Run>, run: Run) {
  proved require are_apart(runs) and if runs.last() is some(latest) { latest.first <= run.first }
  claim are_apart(runs)
  claim every number: Number {
    covers(runs, number) == (covers(old runs, number) or run.first <= number <= run.last)
  }

  if runs.last() is some(latest) and run.first - 1 <= latest.last {
    runs[runs.size - 1] = Run { first: latest.first, last: max(latest.last, run.last) }
  } else {
    runs.push(run)
  }
}

pub fn NumberSet.either_but_not_both(self, other: NumberSet) -> NumberSet {
  claim every number: Number {
    result.contains(number) == (@contains(number) != other.contains(number))
  }

  // The numbers up to `done` are settled, and so are the runs before these two positions.
  var runs = List<Run>(), done = -1, our_at = 0, their_at = 0
  while our_at < @runs.size and their_at < other.runs.size {
    invariant is_next(@runs, our_at, done) and is_next(other.runs, their_at, done)
    invariant every number: Number {
      covers(runs, number) == (number <= done and @contains(number) != other.contains(number))
    }

    (ours, theirs) = (@runs[our_at].after(done), other.runs[their_at].after(done))
    done = min(ours.last, theirs.last)
    if ours.first != theirs.first {
      last = min(max(ours.first, theirs.first) - 1, done)
      append(edit runs, Run { first: min(ours.first, theirs.first), last })
    }

    if ours.last == done { our_at += 1 }
    if theirs.last == done { their_at += 1 }
  }

  rest = if our_at < @runs.size { @runs[our_at..] } else { other.runs[their_at..] }
  if rest.first() is some(next) {
    runs.reserve(rest.size)
    append(edit runs, next.after(done))
    runs.extend(rest[1..])
  }

  NumberSet { runs }
}

fn Run.after(self, number: Int) -> Run { Run { first: max(@first, number + 1), last: @last } }

// Adds a run that comes after all the others, and joins it to the last if they touch.
fn append(edit runs: List<Run>, run: Run) {
  proved require are_apart(runs) and is_next(runs, runs.size, run.first - 1)
  claim are_apart(runs) and is_next(runs, runs.size, run.last)
  claim every number: Number {
    covers(runs, number) == (covers(old runs, number) or run.first <= number <= run.last)
  }

  if runs.last() is some(latest) and latest.last == run.first - 1 {
    runs[runs.size - 1] = Run { first: latest.first, last: run.last }
  } else {
    runs.push(run)
  }
}

// Whether this is the position of the first run that goes beyond a number.
spec fn is_next(runs: [Run], at: Int, number: Int) -> Bool {
  0 <= at <= runs.size and every i in 0..runs.size { (runs[i].last <= number) == (i < at) }
}

pub spec fn NumberSet.contains(self, number: Int) -> Bool { covers(@runs, number) }

spec fn covers(runs: [Run], number: Int) -> Bool {
  any run in runs { run.first <= number <= run.last }
}

spec fn are_apart(runs: [Run]) -> Bool {
  every i in 1..runs.size { runs[i - 1].last < runs[i].first - 1 }
}
