type Small = u64 where it <= 4

// Takes the rank of each number from 0, or 0 for one that has none.
fn ranks_of(plain: [Small]) -> Ranks {
  var spans = List<Span>(), first = 0
  for stretch in plain.chunks_by(rank => rank) {
    if stretch[0] > 0 {
      spans.push(Span { first, last: first + stretch.size - 1, rank: stretch[0] })
    }

    first += stretch.size
  }

  Ranks.of(spans.reversed()) else panic("they don't overlap")
}

test "a level has the numbers that are ranked no higher" (plain: List<Small>, level: Small) {
  for number, rank in plain + [0] {
    expect ranks_of(plain).has(level, number) == (0 < rank <= level)
  }
}

test "spans that overlap are refused" {
  spans: List<Span> = [Span { first: 3, last: 5, rank: 1 }, Span { first: 0, last: 3, rank: 2 }]
  expect Ranks.of(spans) is none
}

test "each number gets the lower rank, in as few spans as can be" (pairs: List<(Small, Small)>) {
  expected: List<Small> =
    pairs.map(((a, b)) => if a == 0 or b == 0 { max(a, b) } else { min(a, b) })
  (ours, theirs) = (ranks_of(pairs.map(pair => pair.0)), ranks_of(pairs.map(pair => pair.1)))
  expect ours.lowest(theirs) == ranks_of(expected)
}

test "even the largest" {
  everything = Ranks { spans: [Span { first: 0, last: Int.max_value(), rank: 2 }] }
  end = Span { first: Int.max_value(), last: Int.max_value(), rank: 1 }
  expect everything.lowest(Ranks { spans: [end] }).spans
    == [Span { first: 0, last: Int.max_value() - 1, rank: 2 }, end]
}

test "rounding joins the spans that no level tells apart" (plain: List<Small>, kept: Set<Small>) {
  levels = kept.keys().sorted()
  expected: List<Small> =
    plain.map(rank => if rank == 0 { 0 } else { levels.first_where(l => l >= rank) else 0 })
  expect ranks_of(plain).rounded(levels.map(level => u64(level))) == ranks_of(expected)
}

test "a number that's inserted gets its rank" (plain: List<Small>, number: Small) {
  var ranks = ranks_of(plain)
  if ranks.has(4, Int(number)) { return }
  ranks.insert(Int(number), 5)
  for other in 0..plain.size + 5 {
    expect ranks.has(4, other) == ranks_of(plain).has(4, other)
    expect ranks.has(5, other) == (other == Int(number) or ranks.has(4, other))
  }
}

test "levels admit just the ranks that would add nothing to them" (
  pairs: List<(Small, Small)>,
  kept: Set<Small>,
) {
  levels = kept.keys().sorted().map(level => u64(level))
  (ours, theirs) = (ranks_of(pairs.map(pair => pair.0)), ranks_of(pairs.map(pair => pair.1)))
  expect ours.admits(theirs, levels)
    == levels.all(level => pairs.all(((a, b)) => 0 < a <= level or not 0 < b <= level))
}
