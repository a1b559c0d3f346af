import bytes

const phone_id = DeviceId { issuer: "hub", number: 1 }

fn state_with_votes(amount: Int) -> State {
  var state = State.new()
  state.add(:device(phone_id), "votes", amount)
  state
}

fn State.votes(self) -> Int? { @value("votes").to_int() }

test "a retired device's tally is kept once, under the hub's name" {
  var hub = state_with_votes(5)
  hub.retire(phone_id, "hub")
  hub.merge(state_with_votes(5))
  hub.retire(phone_id, "hub")

  var expected = Tallies.new()
  expected.add(:permanent("hub"), 5)
  expect hub.votes() == 5 and hub.counters["votes"].counted == expected
}

test "resets that arrive after a handoff clear just what they saw" {
  var hub = state_with_votes(8), saw_five = state_with_votes(5), saw_seven = state_with_votes(7)
  hub.retire(phone_id, "hub")
  saw_five.reset("votes")
  saw_seven.reset("votes")
  hub.merge(saw_five)
  expect hub.votes() == 3
  hub.merge(saw_seven)
  expect hub.votes() == 1
}

test "a reset that saw the handoff drops the device's last entry, for good" {
  var hub = state_with_votes(8), late = state_with_votes(5)
  late.reset("votes")
  hub.retire(phone_id, "hub")
  hub.merge(late)
  hub.reset("votes")
  hub.merge(late)
  expect hub.votes() == 0 and hub.counters["votes"].cleared == hub.counters["votes"].counted
}

// This is written as a State is, but needn't make sense.
data Forged { counters: Map<Text, Counter>, departed: Roster }
Forged is Bytes

fn is_readable(take counter: Counter, take departed: Roster) -> Bool {
  forged = Forged { counters: Map.of_pairs([("votes", counter)]), departed }
  bytes.try_decode<State>(bytes.encode(forged)) is not none
}

test "a state that contradicts itself can't be read" {
  var five = Tallies.new(), gone = Roster.new()
  five.add(:device(phone_id), 5)
  gone.add(phone_id)
  expect is_readable(Counter { counted: five, cleared: five }, Roster.new())
  expect is_readable(Counter { cleared: five }, gone)
  expect not is_readable(Counter { cleared: five }, Roster.new())
  expect not is_readable(Counter { counted: five }, gone)
  expect not is_readable(Counter { departed_at_reset: gone }, Roster.new())
  expect not is_readable(Counter { cleared: five, departed_at_reset: gone }, gone)
}
