// The work that a call does grows with the size of the state, and no faster. In a test, a limit on
// CPU time counts calls and loop passes, so these don't depend on the machine.

import bytes
import counters { Device, Permanent }
import tasks

// What makes the list of departed devices long.
type Departures = unenrolled | with_gaps

// Returns a hub that has reset each of its keys, since it saw those devices leave.
fn hub_with(name: Str, keys: Size, departures: Size, kind: Departures) -> Permanent {
  var hub = Permanent(name)
  for at in 0..departures {
    var device = match kind {
      :unenrolled => Device.unenrolled("{name} kiosk {at}")
      :with_gaps => {
        _ = hub.enroll(_ => {})
        hub.enroll(_ => {})
      }
    }

    _ = hub.accept(device.hand_off(name, _ => {}), _ => {})
  }

  for at in 0..keys {
    hub.add("key {at}", 1)
    hub.reset("key {at}")
  }

  hub
}

test "two hubs that have reset the same keys can merge" {
  east = hub_with("east", 1000, 500, :unenrolled).share(_ => {})
  west = hub_with("west", 1000, 500, :unenrolled).share(_ => {})

  // Each update is under 100 kB.
  open_keys = tasks.isolated(limits: tasks.Limits { memory: 10_000_000 }, () => {
    var hub = Permanent("north")
    hub.merge(east)
    hub.merge(west)
    hub.keys()
  })

  expect open_keys.is_empty()
}
