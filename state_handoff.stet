// Taking over a device's tally. A hub merges the offer, retires the device, and then forgets what
// it can of the cleared entries.

part of state

// Moves a device's final tallies to a permanent replica. Only that replica may do this, and no
// other may do it for the same device. Doing it again changes nothing.
pub fn State.retire(edit self, device: DeviceId, heir: Str) {
  claim @is_after_handoff(old self, device, heir)
  claim @is_after_change(old self)
  claim every key: Text {
    @all_counted(key).gross() == (old self).all_counted(key).gross()
  }

  stamp = @new_stamp()
  for _, edit counter in @counters {
    counter.counted.transfer(:device(device), :permanent(heir), stamp)
  }

  if not @departed.has(:device(device)) { @departed_stamp = stamp }
  @departed.add(device)
  @latest = @rosters.add_departure(@latest, device)
}

// The claims are written in terms of these definitions, which are never compiled.

pub spec fn State.is_after_handoff(self, before: State, device: DeviceId, heir: Str) -> Bool {
  every key: Text {
    given = before.counted(key, :device(device)).totals
    @net(key) == before.net(key) and every replica: ReplicaId {
      was = before.counted(key, replica)
      expected = if replica == :device(device) {
        Entry { has_left: true, totals: totals_of(0) }
      } else if replica == :permanent(heir) {
        Entry { ..was, totals: was.totals.plus(given) }
      } else {
        was
      }

      @counted(key, replica) == expected and @cleared(key, replica) == before.cleared(key, replica)
    }
  }
}

// The device has left, and every value is as it would be if its offer were only an update.
pub spec fn State.is_after_accepting(
  self,
  before: State,
  offer: State,
  device: DeviceId,
  heir: Str,
) -> Bool {
  any heard: State {
    any retired: State {
      heard.is_merge_of(before, offer)
        and retired.is_after_handoff(heard, device, heir)
        and @is_after_dropping_entries(retired)
    }
  }
}
