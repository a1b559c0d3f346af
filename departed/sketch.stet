// A roster's summary, which tells roughly how far it is from another in a time that doesn't grow
// with either. It only guides searches, so no value depends on it.

const buckets = 16

pub type Sketch {
  // It's a sum, since replicas hear of issuers in different orders.
  pub readonly hash: u64 = 0,
  pub readonly devices: i128 = 0,
  pub readonly runs: Size = 0,
  // A count sketch: each run's hash picks a bucket, and whether to add 1 to it or take 1 away.
  sums: [Int; buckets] = [0; buckets],
}

pub fn Sketch.new() -> Sketch { Sketch {} }

pub fn Sketch.add_run(edit self, hash: u64, devices: i128) {
  @hash = @hash +% hash
  @devices += devices
  @runs += 1
  @sums[Int(hash % buckets)] += Int(hash >> 63) * 2 - 1
}

// Estimates how many runs are in just one of two rosters. Those that they share cancel out exactly,
// however many there are.
pub fn Sketch.distance(self, other: Sketch) -> Int {
  var distance = 0
  for at in 0..buckets {
    gap = @sums[at] - other.sums[at]
    distance += gap * gap
  }

  distance
}

// This is true whenever a roster has all of the other's devices. A device that's added changes
// three runs at most, when it joins two into one.
pub fn Sketch.may_have_all(self, other: Sketch) -> Bool {
  @distance(other).isqrt() <= 3 * (@devices - other.devices)
}
