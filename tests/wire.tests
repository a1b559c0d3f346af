// Reads an update's bytes, to see which entries a replica that downloads it is sent.

import bytes { Bytes, Unknown }
import counters { DeviceId, Permanent, Update }

data SentUpdate { state: SentState }
data SentState { counters: Map<Text, SentCounter>, rest: Unknown }
data SentCounter { counted: SentTallies, cleared: SentTallies, rest: Unknown }
data SentTallies { by_replica: Map<SentId, SentTally> = Map() }
data SentTally { rest: Unknown }
type SentId = permanent(Text) | device(DeviceId)

SentUpdate is Bytes

// Returns each key and device for which the update has an entry, counted or cleared.
pub fn device_entries(update: Update) -> Set<(Text, DeviceId)> {
  sent = bytes.try_decode<SentUpdate>(bytes.encode(update)) else panic("it has these fields")
  var entries = Set<(Text, DeviceId)>()
  for key, counter in sent.state.counters {
    for replica in counter.counted.by_replica.keys() + counter.cleared.by_replica.keys() {
      if replica is :device(id) { entries.add((key, id)) }
    }
  }

  entries
}

test "a device's entry is found, whether it's counted or cleared" {
  var hub = Permanent("hub"), phone = hub.enroll(_ => {})
  phone.add("votes", 1)
  expect device_entries(phone.share(_ => {})).keys() == [("votes", phone.id)]

  phone.reset("votes")
  phone.add("votes", 1)
  _ = hub.accept(phone.hand_off("hub", _ => {}), _ => {})
  expect device_entries(hub.share(_ => {})).keys() == [("votes", phone.id)]
}
