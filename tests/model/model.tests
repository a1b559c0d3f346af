// A plain model of a replica, which remembers every change.

import counters { DeviceId }
import ../wire { Author, Totals }

pub const keys: List<Text> = ["votes", "views", "", "Vötes"]

// The model remembers every change for ever, so to its values a handoff is just another message.
pub data Change { serial: Int, author: Author, key: Text, amount: Int }

// A device's first handoff, with the real tallies that it offered and that the hub had just before.
pub data Handoff { heir: Text, offered: Map<Text, wire.Counter>, kept: Map<Text, wire.Counter> }

pub data Model {
  heard: Set<Change> = Set(),
  cleared: Set<Change> = Set(),
  departed: Map<DeviceId, Frozen<Handoff>> = Map(),
  // Each key and device for which the real state mustn't have an entry.
  dropped: Set<(Text, DeviceId)> = Set(),
  // The serials of this replica's requests and answers. Nobody else hears of these, or of the rest.
  asked: Set<Int> = Set(),
  answered: Set<Int> = Set(),
  // The latest answer that it took from each sender, and the latest for which that sender saved.
  caught_up: Map<Author, Snapshot> = Map(),
  caught_up_saved: Map<Author, Snapshot> = Map(),
}

// A replica's real tallies, and when it had them.
pub data Snapshot { serial: Int, counters: Frozen<Map<Text, wire.Counter>> }

pub fn Model.value(self, key: Str) -> i128 {
  var total: i128 = 0
  for change in @heard {
    if change.key == key and not @cleared.has(change) { total += change.amount }
  }

  total
}

pub fn Model.reset(edit self, key: Str) {
  for change in @heard {
    if change.key == key { @cleared.add(change) }
  }

  for device, _ in @departed { @dropped.add((key, device)) }
}

pub fn Model.accept(edit self, device: DeviceId, offer: Model, take handoff: Handoff) {
  @hear(offer)
  if not @departed.has(device) { @departed[device] = Frozen.of(handoff) }
  for key in keys {
    if @is_wholly_cleared(key) { @dropped.add((key, device)) }
  }
}

// An amount of 0 changes nothing, so there's nothing to clear.
pub fn Model.is_wholly_cleared(self, key: Str) -> Bool {
  @heard.all(change => change.key != key or change.amount == 0 or @cleared.has(change))
}

pub fn Model.knows_has_left(self, replica: Author) -> Bool {
  replica is :device(id) and @departed.has(id)
}

pub fn Model.hear(edit self, other: Model) {
  @heard.add_all(other.heard)
  @cleared.add_all(other.cleared)
  @dropped.add_all(other.dropped)
  for device, handoff in other.departed { @departed[device] = handoff }
}

// Adds up changes by their authors, but with those of the departed under their heirs' names.
pub fn Model.tallies(
  self,
  key: Str,
  changes: Set<Change>,
  departed: Set<DeviceId>,
) -> Map<Author, Totals> {
  var tallies = Map<Author, Totals>()
  for change in changes {
    if change.key != key or change.amount == 0 { continue }
    owner = if change.author is :device(device) and departed.has(device) {
      Author.permanent(@departed[device].heir)
    } else {
      change.author
    }

    edit totals = tallies.get_or_insert(owner, Totals {})
    if change.amount > 0 { totals.raised += change.amount } else { totals.lowered -= change.amount }
  }

  tallies
}
