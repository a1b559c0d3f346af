// Some of one issuer's device numbers, each with a rank. It stands for many sets at once: the set
// at a *level* has the numbers whose ranks are no higher.

import ./number_set { Number }

// Names one of the sets. A higher level has all that a lower one does.
pub type Level = u64

// Belongs to a number, and is the lowest level that has it.
pub type Rank = Level

pub data Span { first: Number, last: Number, rank: Rank } where first <= last and rank > 0

pub type Ranks { pub readonly spans: List<Span> = [] }
  claim are_in_order(@spans)

pub fn Ranks.new() -> Ranks {
  claim result.spans.is_empty()

  Ranks {}
}

// Returns none if any two overlap.
pub fn Ranks.of(take spans: List<Span>) -> Ranks? {
  claim if result is some(ranks) { is_permutation(ranks.spans, old spans) }

  spans.sort_by_int(span => span.first)
  for at in 1..spans.size {
    if spans[at - 1].last >= spans[at].first { return none }
  }

  Ranks { spans }
}

pub fn Ranks.has(self, level: Level, number: Number) -> Bool {
  claim result == @contains(level, number)

  at = @spans.partition_point(span => span.last < number)
  @spans.get(at) is some(span) and span.first <= number and span.rank <= level
}

pub fn Ranks.insert(edit self, number: Number, rank: Rank) {
  proved require rank > 0 and every level: Level { not @contains(level, number) }
  claim every level: Level {
    every each: Number {
      @contains(level, each)
        == ((old self).contains(level, each) or (each == number and rank <= level))
    }
  }

  at = @spans.partition_point(span => span.last < number)
  prove if @spans.get(at) is some(next) { not next.has(next.rank, number) }
  @spans.insert(at, Span { first: number, last: number, rank })
}

// Whether each of these levels already has all of the numbers that the other ranks no higher.
pub fn Ranks.admits(self, other: Ranks, levels: [Level]) -> Bool {
  proved require are_rising(levels)
  claim if result {
    every level in levels {
      every number: Number {
        if other.contains(level, number) { @contains(level, number) }
      }
    }
  }

  var at = 0
  for their_at, span in other.spans {
    invariant every each in levels {
      every number: Number {
        if covers(other.spans[..their_at], each, number) { @contains(each, number) }
      }
    }

    level = levels.get(place_among(levels, span.rank)) else continue
    var done = span.first - 1
    while done < span.last {
      invariant every number: Number {
        if span.first <= number <= done { @contains(level, number) }
      }

      ours = @spans.get(at) else return false
      if ours.last > done {
        if ours.first - 1 > done or ours.rank > level { return false }
        done = ours.last
      } else {
        at += 1
      }
    }
  }

  true
}

// Gives each number the lower of its two ranks.
pub fn Ranks.lowest(self, other: Ranks) -> Ranks {
  claim every level: Level {
    every number: Number {
      result.contains(level, number) == (@contains(level, number) or other.contains(level, number))
    }
  }

  // The numbers up to `done` are settled, and so are the spans before these two positions.
  var spans = List<Span>(), done = -1, our_at = 0, their_at = 0
  while our_at < @spans.size or their_at < other.spans.size {
    invariant is_next(@spans, our_at, done) and is_next(other.spans, their_at, done)

    // What's been made so far ends at `done`, so the next span can go after it.
    invariant are_in_order(spans) and is_next(spans, spans.size, done) and done >= -1
    invariant every level: Level {
      every number: Number {
        covers(spans, level, number)
          == (number <= done and (@contains(level, number) or other.contains(level, number)))
      }
    }

    next = if their_at == other.spans.size {
      @spans[our_at].after(done)
    } else if our_at == @spans.size {
      other.spans[their_at].after(done)
    } else {
      first_of(@spans[our_at].after(done), other.spans[their_at].after(done))
    }

    append(edit spans, next)
    done = next.last
    if @spans.get(our_at)?.last == done { our_at += 1 }
    if other.spans.get(their_at)?.last == done { their_at += 1 }
  }

  Ranks { spans }
}

fn Span.after(self, number: Int) -> Span { Span { ..self, first: max(@first, number + 1) } }

// Returns the numbers up to where either of two spans next starts or stops.
fn first_of(a: Span, b: Span) -> Span {
  if a.first < b.first {
    Span { ..a, last: min(a.last, b.first - 1) }
  } else if b.first < a.first {
    Span { ..b, last: min(b.last, a.first - 1) }
  } else {
    Span { first: a.first, last: min(a.last, b.last), rank: min(a.rank, b.rank) }
  }
}

// Raises each rank to the next of these levels, and drops the numbers that are above them all. So
// it takes no more room than those levels' sets need.
pub fn Ranks.rounded(self, levels: [Level]) -> Ranks {
  proved require are_rising(levels)
  claim every level in levels {
    every number: Number { result.contains(level, number) == @contains(level, number) }
  }

  claim every span in result.spans { levels.has(span.rank) }

  var spans = List<Span>()
  for at, span in @spans {
    invariant are_in_order(spans) and every made in spans {
      levels.has(made.rank) and at > 0 and made.last <= @spans[at - 1].last
    }

    invariant every level in levels {
      every number: Number {
        covers(spans, level, number) == covers(@spans[..at], level, number)
      }
    }

    if levels.get(place_among(levels, span.rank)) is some(rank) {
      append(edit spans, Span { ..span, rank })
    }
  }

  Ranks { spans }
}

// Returns the position of the first level that's no lower than a rank, or else how many there are.
pub fn place_among(levels: [Level], rank: Rank) -> Size {
  proved require are_rising(levels)
  claim result <= levels.size
    and every at in 0..levels.size { (rank <= levels[at]) == (result <= at) }

  levels.partition_point(level => level < rank)
}

// Adds a span that comes after all the others. It's joined to the last if it can be.
fn append(edit spans: List<Span>, span: Span) {
  proved require are_in_order(spans) and is_next(spans, spans.size, span.first - 1)
  claim are_in_order(spans) and is_next(spans, spans.size, span.last)
  claim every now in spans {
    now.rank == span.rank or any was in old spans { was.rank == now.rank }
  }

  claim every level: Level {
    every number: Number {
      covers(spans, level, number) == (covers(old spans, level, number) or span.has(level, number))
    }
  }

  if spans.last() is some(latest) and latest.last == span.first - 1 and latest.rank == span.rank {
    spans[spans.size - 1] = Span { ..span, first: latest.first }
  } else {
    spans.push(span)
  }
}

pub spec fn Ranks.contains(self, level: Level, number: Int) -> Bool {
  covers(@spans, level, number)
}

pub spec fn covers(spans: [Span], level: Level, number: Int) -> Bool {
  any span in spans { span.has(level, number) }
}

pub spec fn Span.has(self, level: Level, number: Int) -> Bool {
  @first <= number <= @last and @rank <= level
}

pub spec fn are_rising(levels: [Level]) -> Bool {
  every at in 1..levels.size { levels[at - 1] < levels[at] }
}

spec fn are_in_order(spans: [Span]) -> Bool {
  every at in 1..spans.size { spans[at - 1].last < spans[at].first }
}

// Whether this is the position of the first span that goes beyond a number.
spec fn is_next(spans: [Span], at: Int, number: Int) -> Bool {
  0 <= at <= spans.size and every i in 0..spans.size { (spans[i].last <= number) == (i < at) }
}
