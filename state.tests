import bytes
import sim
import tasks
import ./tests/helpers { read_back }

const phone_id = DeviceId { issuer: "hub", number: 1 }

fn state_with_votes(amount: Int) -> State {
  var state = State.new()
  state.add(:device(phone_id), "votes", amount)
  state
}

fn State.votes(self) -> Int? { @value("votes").to_int() }

// Whether two have the same entries. Their stamps aren't written.
fn is_same(a: Tallies, b: Tallies) -> Bool { bytes.encode(a) == bytes.encode(b) }

test "a retired device's tally is kept once, under the hub's name" {
  var hub = state_with_votes(5)
  hub.retire(phone_id, "hub")
  hub.merge(state_with_votes(5))
  hub.retire(phone_id, "hub")

  var expected = Tallies.new()
  expected.add(:permanent("hub"), 5)
  expect hub.votes() == 5 and is_same(hub.counters["votes"].counted, expected)
}

test "resets that arrive after a handoff clear just what they saw" {
  var hub = state_with_votes(8), saw_five = state_with_votes(5), saw_seven = state_with_votes(7)
  hub.retire(phone_id, "hub")
  saw_five.reset("votes")
  saw_seven.reset("votes")
  hub.merge(saw_five)
  expect hub.votes() == 3
  hub.merge(saw_seven)
  expect hub.votes() == 1
}

test "a reset that saw the handoff drops the device's last entry, for good" {
  var hub = state_with_votes(8), late = state_with_votes(5)
  late.reset("votes")
  hub.retire(phone_id, "hub")
  hub.merge(late)
  hub.reset("votes")
  hub.merge(late)
  expect hub.votes() == 0 and is_same(hub.counters["votes"].cleared, hub.counters["votes"].counted)
}

fn state_from(take counter: WrittenCounter, take departed: Roster, take roster: Roster) -> State? {
  counters: Map<Text, WrittenCounter> = Map.of_pairs([("votes", counter)])
  State.from_stand_in(WrittenState { counters, departed, rosters: [roster] })
}

fn is_readable(counter: Counter, roster: Roster, departed: Roster) -> Bool {
  written = WrittenCounter { counted: counter.counted, cleared: counter.cleared, roster: 0 }
  state_from(written, departed, roster) is not none
}

test "a state that contradicts itself can't be read" {
  var five = Tallies.new(), gone = Roster.new()
  five.add(:device(phone_id), 5)
  gone.add(phone_id)
  empty = Roster.new()
  expect is_readable(Counter { counted: five, cleared: five }, empty, empty)
  expect is_readable(Counter { cleared: five }, empty, gone)
  expect not is_readable(Counter { cleared: five }, empty, empty)
  expect not is_readable(Counter { counted: five }, empty, gone)
  expect not is_readable(Counter {}, gone, empty)
  expect not is_readable(Counter { cleared: five }, gone, gone)
}

test "nor can one that names a roster that it doesn't have" {
  written = WrittenCounter { counted: Tallies.new(), cleared: Tallies.new(), roster: 1 }
  expect state_from(written, Roster.new(), Roster.new()) is none
}

// Returns a state whose rosters each add a kiosk to the one before. Its key has the last of them.
fn chain_of(length: Size) -> WrittenState {
  var written = WrittenState { counters: Map(), departed: Roster.new(), rosters: [] }
  for at in 0..length {
    var changed = Roster.new()
    changed.add(kiosk_id(at))
    written.departed.add(kiosk_id(at))
    written.differences.push(Difference { base: Size.of(at - 1), changed })
  }

  written.counters["votes"] = WrittenCounter {
    counted: Tallies.new(),
    cleared: Tallies.new(),
    roster: length - 1,
  }

  written
}

fn kiosk_id(at: Int) -> DeviceId { DeviceId { issuer: "kiosk {at}", number: 0 } }

test "nor one that has an entry for a device that's in the base of its key's roster" {
  var written = chain_of(3)
  written.counters["votes"].cleared.add(:device(kiosk_id(0)), 5)
  expect State.from_stand_in(written) is none

  // A second mention takes the device out again.
  written.differences[2].changed.add(kiosk_id(0))
  expect State.from_stand_in(written) is not none
}

// One more roster, with a device that the others lack, makes them all have to be read whole.
fn broken_chain_of(length: Size) -> WrittenState {
  var written = chain_of(length), stranger = Roster.new()
  stranger.add(kiosk_id(length))
  written.departed.add(kiosk_id(length))
  written.differences.push(Difference.whole(stranger))
  written
}

// If this fails, the test below may no longer show when the checks are made.
test "rosters that don't make a chain take over 40 MB to work out" {
  written = broken_chain_of(1000)
  sim.allow_panics(1)
  limits = tasks.Limits { memory: 40_000_000 }
  expect tasks.isolated(limits, () => State.from_stand_in(written) is none) fails tasks.StopReport {
    reason: :memory,
    ..,
  }
}

type Damage = own_base | circle | missing_base | not_departed | missing_roster | counted | uncounted

test "other contradictions are refused before the differences are worked out" {
  var written = broken_chain_of(1000)
  match each(Damage.all) {
    :own_base => written.differences[999].base = 999
    :circle => written.differences[998].base = 999
    :missing_base => written.differences[999].base = 1001
    :not_departed => written.differences[999].changed.add(phone_id)
    :missing_roster => written.counters["votes"].roster = 1001
    :counted => written.counters["votes"].counted.add(:device(kiosk_id(0)), 5)
    :uncounted => written.counters["votes"].cleared.add(:device(phone_id), 5)
  }

  limits = tasks.Limits { memory: 2_000_000 }
  expect tasks.isolated(limits, () => State.from_stand_in(written) is none)
}

test "a state reads back with each key's own roster" {
  var state = State.new()
  for number, key in ["a", "b", "c", "a"] {
    id = DeviceId { issuer: "hub", number }
    state.add(:device(id), key, 1)
    if number % 2 == 1 { state.retire(id, "hub") }
    state.reset(key)
  }

  expect state.stand_in().differences.size == 2
  restored = read_back(state)
  expect restored.departed == state.departed and restored.counters.keys() == state.counters.keys()
  for key, counter in state.counters {
    same = restored.counters[key]
    expect is_same(same.counted, counter.counted) and is_same(same.cleared, counter.cleared)
    for number in 0..4 {
      device = ReplicaId.device(DeviceId { issuer: "hub", number })
      expect restored.rosters.has_in(same.roster, device)
        == state.rosters.has_in(counter.roster, device)
    }
  }
}

// Returns the versions of what's counted under "votes", and of what's cleared.
fn State.versions(self) -> (List<Version>, List<Version>) {
  Counter { counted, cleared, .. } = @counters["votes"]
  (counted.stamps().map(stamp => stamp.version), cleared.stamps().map(stamp => stamp.version))
}

test "each call stamps just the entries that it changes" {
  var hub = state_with_votes(5)
  hub.add(:permanent("hub"), "votes", 1)
  hub.reset("votes")
  expect hub.versions() == ([1, 2], [3, 3])

  hub.merge(state_with_votes(7))
  hub.merge(state_with_votes(each(5, 7)))
  hub.reset("votes")
  expect hub.versions() == ([4, 2], [6, 3])

  for _ in 0..2 {
    hub.retire(phone_id, "hub")
    hub.forget_cleared()
    expect hub.versions() == ([7], [8]) and hub.departed_stamp.version == 7
  }
}

test "an entry's source is a peer that has all of it" {
  var hub = state_with_votes(5)
  hub.merge(state_with_votes(7), source: 9)
  expect hub.counters["votes"].counted.stamps() == [Stamp { version: 2, source: 9 }]

  hub.merge(state_with_votes(-1), source: 9)
  expect hub.counters["votes"].counted.stamps() == [Stamp { version: 3 }]
}

test "and so is that of the departed ids" {
  var hub = State.new(), other = State.new()
  other.retire(phone_id, "other")
  hub.merge(other, source: 9)
  expect hub.departed_stamp == Stamp { version: 1, source: 9 }

  hub.retire(kiosk_id(1), "hub")
  other.retire(kiosk_id(2), "other")
  hub.merge(other, source: 9)
  expect hub.departed_stamp == Stamp { version: 3 }
}

fn State.sent_news(self, wanted: Wanted) -> State {
  news = read_back(@news(wanted))
  expect news.since == wanted.since and news.until == @next_version
  news.state
}

test "news has just the entries that changed, and that didn't come from the asker" {
  var hub = state_with_votes(5)
  hub.add(:permanent("hub"), "views", 1)
  hub.add(:permanent("hub"), "votes", 20)
  hub.merge(state_with_votes(7), source: 9)
  expect hub.sent_news(Wanted { since: 0 }).nonzero_keys() == ["views", "votes"]
  expect hub.sent_news(Wanted { since: 3 }).counters.keys() == ["votes"]
  expect hub.sent_news(Wanted { since: 3, asker: 8 }).votes() == 27
  expect hub.sent_news(Wanted { since: 3, asker: 9 }).votes() == 20
  expect hub.sent_news(Wanted { since: 4 }).votes() == 7
  expect hub.sent_news(Wanted { since: 5 }).counters.is_empty()
}

test "it has the departed ids only after a departure or a reset" {
  var hub = state_with_votes(5)
  hub.retire(phone_id, "hub")
  hub.add(:permanent("hub"), "votes", 1)
  expect hub.sent_news(Wanted { since: 2 }).has_departed(:device(phone_id))
  expect not hub.sent_news(Wanted { since: 3 }).has_departed(:device(phone_id))

  hub.reset("votes")
  news = hub.sent_news(Wanted { since: 4 })
  expect news.rosters.has_in(news.counters["votes"].roster, :device(phone_id))
}

test "an entry that was cleared is written once, unless more was counted" {
  var hub = state_with_votes(5)
  hub.reset("votes")
  written = hub.news(Wanted { since: each(0, 2) }).stand_in()
  expect written.state.counters["votes"].counted.is_empty()
  expect hub.sent_news(Wanted { since: 2 }).votes() == 0

  hub.add(:device(phone_id), "votes", 2)
  expect hub.sent_news(Wanted { since: 2 }).votes() == 2
}
