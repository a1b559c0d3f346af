type Small = Int where 0 <= it < 16

fn set_of(numbers: [Small]) -> NumberSet {
  var set = NumberSet.new()
  for number in numbers { set.add(number) }
  set
}

test "a merged set has the numbers of both" (ours: List<Small>, theirs: List<Small>) {
  var set = set_of(ours)
  set.merge(set_of(theirs))
  for number in 0..=16 {
    expect set.has(number) == (ours + theirs).any(added => added == number)
  }
}

test "filling a gap joins two runs" {
  expect set_of([3, 1]).runs.size == 2
  expect set_of([3, 1, 2]).runs == [Run { first: 1, last: 3 }]
}

test "the largest number doesn't overflow" {
  var set = NumberSet.new()
  for number in [Int.max_value(), 0, Int.max_value() - 1, Int.max_value()] { set.add(number) }
  expect set.runs.size == 2 and set.has(Int.max_value()) and not set.has(1)
}

test "small sets have the same hash just if they're equal" (
  ours: List<Small>,
  theirs: List<Small>,
) {
  expect (set_of(ours).hash(1) == set_of(theirs).hash(1)) == (Set.of(ours) == Set.of(theirs))
  expect set_of(ours).hash(1) == set_of(ours.reversed()).hash(1)
}

test "has_all compares two sets" (ours: List<Small>, theirs: List<Small>) {
  expect set_of(ours).has_all(set_of(theirs)) == theirs.all(number => ours.has(number))
  expect set_of(ours + theirs).has_all(set_of(theirs))
}
