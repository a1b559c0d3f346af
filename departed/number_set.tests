type Small = Int where 0 <= it < 16

fn set_of(numbers: [Small]) -> NumberSet {
  var set = NumberSet.new()
  for number in numbers { set.add(number) }
  set
}

test "a merged set has the numbers of both" (ours: List<Small>, theirs: List<Small>) {
  var set = set_of(ours)
  set.merge(set_of(theirs))
  for number in 0..=16 {
    expect set.has(number) == (ours + theirs).any(added => added == number)
  }
}

test "filling a gap joins two runs" {
  expect set_of([3, 1]).runs.size == 2
  expect set_of([3, 1, 2]).runs == [Run { first: 1, last: 3 }]
}

test "the largest number doesn't overflow" {
  var set = NumberSet.new()
  for number in [Int.max_value(), 0, Int.max_value() - 1, Int.max_value()] { set.add(number) }
  expect set.runs.size == 2 and set.has(Int.max_value()) and not set.has(1)
}

fn NumberSet.hash(self) -> u64 {
  var summary = Sketch.new()
  @add_to(edit summary, 1)
  summary.hash
}

test "small sets have the same hash just if they're equal" (
  ours: List<Small>,
  theirs: List<Small>,
) {
  expect (set_of(ours).hash() == set_of(theirs).hash()) == (Set.of(ours) == Set.of(theirs))
  expect set_of(ours).hash() == set_of(ours.reversed()).hash()
}

test "has_all compares two sets" (ours: List<Small>, theirs: List<Small>) {
  expect set_of(ours).has_all(set_of(theirs)) == theirs.all(number => ours.has(number))
  expect set_of(ours + theirs).has_all(set_of(theirs))
}

test "a number is in either but not both" (ours: List<Small>, theirs: List<Small>) {
  expected = (ours + theirs).filter(number => ours.has(number) != theirs.has(number))
  expect set_of(ours).either_but_not_both(set_of(theirs)) == set_of(expected)
}

test "even the largest" {
  everything = NumberSet { runs: [Run { first: 0, last: Int.max_value() }] }
  var ends = set_of([0])
  ends.add(Int.max_value())
  middle = everything.either_but_not_both(ends)
  expect middle.runs == [Run { first: 1, last: Int.max_value() - 1 }]
  expect middle.either_but_not_both(ends) == everything
}
