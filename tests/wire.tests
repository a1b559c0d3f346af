// Reads an update's bytes, to see which entries a replica that downloads it is sent.

import big { Nat }
import bytes { Bytes, Unknown }
import counters { CatchUp, DeviceId, Offer, Permanent, ReplicaId, Update }

data SentMessage { state: SentState, rest: Unknown }

data SentState {
  counters: Map<Text, SentCounter>,
  departed: SentRoster,
  rosters: List<SentRoster>,
  differences: List<SentDifference>,
}

data SentDifference { base: Size?, changed: SentRoster }
data SentCounter { counted: SentTallies, cleared: SentTallies, roster: Size }
data SentTallies { by_replica: Map<Author, SentTally> = Map() }
data SentTally { raised: Nat = Nat.zero(), lowered: Nat = Nat.zero() }
data SentRoster { by_issuer: Map<Text, SentNumbers> }
data SentNumbers { runs: List<SentRun> = [] }
data SentRun { first: Int, last: Int }
pub type Author = ReplicaId

// Earlier builds saved no stamps or peers.
SentMessage is Bytes { removed = ["stamps", "peers"] }

pub data Totals { raised: i128 = 0, lowered: i128 = 0 }

pub fn Totals.plus(self, other: Totals) -> Totals {
  Totals { raised: @raised + other.raised, lowered: @lowered + other.lowered }
}

pub fn Totals.covers(self, other: Totals) -> Bool {
  @raised >= other.raised and @lowered >= other.lowered
}

// What's counted under a key, or what's cleared, and the devices that this knows have left.
pub data Half { tallies: Map<Author, Totals>, departed: Set<DeviceId> }

pub fn Half.of(self, author: Author) -> Totals { @tallies.get(author) else Totals {} }

pub data Counter { counted: Half, cleared: Half }

fn SentTallies.half(self, roster: SentRoster) -> Half {
  var half = Half { tallies: Map(), departed: Set() }
  for author, tally in @by_replica {
    half.tallies[author] = Totals { raised: as_i128(tally.raised), lowered: as_i128(tally.lowered) }
  }

  for issuer, numbers in roster.by_issuer {
    for run in numbers.runs {
      for number in run.first..=run.last { half.departed.add(DeviceId { issuer, number }) }
    }
  }

  half
}

fn as_i128(number: Nat) -> i128 {
  number.to_integer().to_i128() else panic("no test adds so much")
}

pub fn counters_in(update: Update) -> Map<Text, Counter> { read_counters(bytes.encode(update)) }
pub fn counters_in_offer(offer: Offer) -> Map<Text, Counter> { read_counters(bytes.encode(offer)) }

fn read_counters(message: List<u8>) -> Map<Text, Counter> {
  sent = bytes.try_decode<SentMessage>(message) else panic("it has these fields")
  sent.state.read_counters()
}

data SentCatchUp is Bytes { news: SentMessage, rest: Unknown }

fn news_in(answer: CatchUp) -> SentState {
  sent = bytes.try_decode<SentCatchUp>(bytes.encode(answer)) else panic("it has these fields")
  sent.news.state
}

pub fn counters_in_catch_up(answer: CatchUp) -> Map<Text, Counter> {
  news_in(answer).read_counters()
}

// Whether a catch-up has any entry or departed id.
pub fn tells_anything(answer: CatchUp) -> Bool {
  sent = news_in(answer)
  not sent.departed.by_issuer.is_empty()
    or sent.counters.any(
      (_, counter) => counter.counted.by_replica.size + counter.cleared.by_replica.size > 0
    )
}

fn SentState.read_counters(self) -> Map<Text, Counter> {
  rosters = @whole_rosters()
  var found = Map<Text, Counter>()
  for key, counter in @counters {
    found[key] = Counter {
      counted: counter.counted.half(@departed),
      cleared: counter.cleared.half(rosters[counter.roster]),
    }
  }

  found
}

fn SentState.whole_rosters(self) -> List<SentRoster> {
  var rosters = copy @rosters
  for difference in @differences {
    var roster = if difference.base is some(base) {
      copy rosters[base]
    } else {
      SentRoster { by_issuer: Map() }
    }

    for issuer, changed in difference.changed.by_issuer {
      roster.by_issuer.get_or_insert(issuer, SentNumbers {}).toggle(changed)
    }

    roster.by_issuer.retain((_, numbers) => not numbers.runs.is_empty())
    rosters.push(roster)
  }

  rosters
}

// This goes by where the runs start and stop, which isn't how the package does it.
fn SentNumbers.toggle(edit self, changed: SentNumbers) {
  var edges = List<Int>()
  for run in @runs { edges.extend([run.first, run.last + 1]) }
  for run in changed.runs {
    for edge in [run.first, run.last + 1] {
      at = edges.partition_point(other => other < edge)
      if edges.get(at) == edge { _ = edges.remove(at) } else { edges.insert(at, edge) }
    }
  }

  @runs = edges.chunks(2).map(pair => SentRun { first: pair[0], last: pair[1] - 1 })
}

// The records of the builds that wrote each roster whole.
data EarlierMessage { state: EarlierState, rest: Unknown }

data EarlierState {
  counters: Map<Text, SentCounter>,
  departed: SentRoster,
  rosters: List<SentRoster>,
}

EarlierMessage is Bytes

// Rewrites a replica or a message as those builds wrote it, which can be too large to keep here.
pub fn in_earlier_format(message: [u8]) -> List<u8> {
  sent = bytes.try_decode<SentMessage>(message) else panic("it has these fields")
  rosters = sent.state.whole_rosters()
  state = EarlierState { counters: sent.state.counters, departed: sent.state.departed, rosters }
  bytes.encode(EarlierMessage { state, rest: sent.rest })
}

pub fn fits_earlier_records(message: [u8]) -> Bool {
  bytes.try_decode<EarlierMessage>(message) is not none
}

// The record of the last build that had no catch-ups.
data UnstampedHub is Bytes { name: Text, enrolled: Size, state: SentState }

pub fn is_unstamped_hub(saved: [u8]) -> Bool { bytes.try_decode<UnstampedHub>(saved) is not none }

// Returns each key and device for which the update has an entry, counted or cleared.
pub fn device_entries(update: Update) -> Set<(Text, DeviceId)> { entries_in(counters_in(update)) }

pub fn entries_in(state: Map<Text, Counter>) -> Set<(Text, DeviceId)> {
  var entries = Set<(Text, DeviceId)>()
  for key, counter in state {
    for replica in counter.counted.tallies.keys() + counter.cleared.tallies.keys() {
      if replica is :device(id) { entries.add((key, id)) }
    }
  }

  entries
}

test "a device's entry is found, whether it's counted or cleared" {
  var hub = Permanent("hub"), phone = hub.enroll(_ => {})
  phone.add("votes", 1)
  expect device_entries(phone.share(_ => {})).keys() == [("votes", phone.id)]

  phone.reset("votes")
  phone.add("votes", 1)
  _ = hub.accept(phone.hand_off("hub", _ => {}), _ => {})
  expect device_entries(hub.share(_ => {})).keys() == [("votes", phone.id)]
}
