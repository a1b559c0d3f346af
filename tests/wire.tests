// Reads an update's bytes, to see which entries a replica that downloads it is sent.

import big { Nat }
import bytes { Bytes, Unknown }
import counters { DeviceId, Offer, Permanent, Update }

data SentMessage { state: SentState, rest: Unknown }
data SentState { counters: Map<Text, SentCounter>, departed: SentRoster, rosters: List<SentRoster> }
data SentCounter { counted: SentTallies, cleared: SentTallies, roster: Size }
data SentTallies { by_replica: Map<Author, SentTally> = Map() }
data SentTally { raised: Nat = Nat.zero(), lowered: Nat = Nat.zero() }
data SentRoster { by_issuer: Map<Text, SentNumbers> }
data SentNumbers { runs: List<SentRun> = [] }
data SentRun { first: Int, last: Int }
pub type Author = permanent(Text) | device(DeviceId)

SentMessage is Bytes

pub data Totals { raised: i128 = 0, lowered: i128 = 0 }

pub fn Totals.plus(self, other: Totals) -> Totals {
  Totals { raised: @raised + other.raised, lowered: @lowered + other.lowered }
}

pub fn Totals.covers(self, other: Totals) -> Bool {
  @raised >= other.raised and @lowered >= other.lowered
}

// What's counted under a key, or what's cleared, and the devices that this knows have left.
pub data Half { tallies: Map<Author, Totals>, departed: Set<DeviceId> }

pub fn Half.of(self, author: Author) -> Totals { @tallies.get(author) else Totals {} }

pub data Counter { counted: Half, cleared: Half }

fn SentTallies.half(self, roster: SentRoster) -> Half {
  var half = Half { tallies: Map(), departed: Set() }
  for author, tally in @by_replica {
    half.tallies[author] = Totals { raised: as_i128(tally.raised), lowered: as_i128(tally.lowered) }
  }

  for issuer, numbers in roster.by_issuer {
    for run in numbers.runs {
      for number in run.first..=run.last { half.departed.add(DeviceId { issuer, number }) }
    }
  }

  half
}

fn as_i128(number: Nat) -> i128 {
  number.to_integer().to_i128() else panic("no test adds so much")
}

pub fn counters_in(update: Update) -> Map<Text, Counter> { read_counters(bytes.encode(update)) }
pub fn counters_in_offer(offer: Offer) -> Map<Text, Counter> { read_counters(bytes.encode(offer)) }

fn read_counters(message: List<u8>) -> Map<Text, Counter> {
  sent = bytes.try_decode<SentMessage>(message) else panic("it has these fields")
  var found = Map<Text, Counter>()
  for key, counter in sent.state.counters {
    found[key] = Counter {
      counted: counter.counted.half(sent.state.departed),
      cleared: counter.cleared.half(sent.state.rosters[counter.roster]),
    }
  }

  found
}

// Returns each key and device for which the update has an entry, counted or cleared.
pub fn device_entries(update: Update) -> Set<(Text, DeviceId)> { entries_in(counters_in(update)) }

pub fn entries_in(state: Map<Text, Counter>) -> Set<(Text, DeviceId)> {
  var entries = Set<(Text, DeviceId)>()
  for key, counter in state {
    for replica in counter.counted.tallies.keys() + counter.cleared.tallies.keys() {
      if replica is :device(id) { entries.add((key, id)) }
    }
  }

  entries
}

test "a device's entry is found, whether it's counted or cleared" {
  var hub = Permanent("hub"), phone = hub.enroll(_ => {})
  phone.add("votes", 1)
  expect device_entries(phone.share(_ => {})).keys() == [("votes", phone.id)]

  phone.reset("votes")
  phone.add("votes", 1)
  _ = hub.accept(phone.hand_off("hub", _ => {}), _ => {})
  expect device_entries(hub.share(_ => {})).keys() == [("votes", phone.id)]
}
