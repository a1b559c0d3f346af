// Forgetting what a wholly cleared key no longer needs: its entries for departed devices, and a
// roster of its own.

part of state

// Drops departed devices' entries from the keys that are wholly cleared, by resetting those again.
// Such a reset has seen no change that an earlier one hadn't, so it clears nothing more anywhere.
pub fn State.forget_cleared(edit self) {
  claim @is_after_dropping_entries(old self)
  claim @is_after_change(old self)
  claim @keeps_no_spare_roster()
  claim every key: Text {
    every replica: ReplicaId {
      if @is_wholly_cleared(key) and @has_left(replica) { not @has_entry(key, replica) }
    }
  }

  stamp = @new_stamp()
  drop_cleared(edit @counters, @departed, @latest, stamp)
  @share_latest_roster()
}

// A catch-up leaves out the keys to which a handoff only gave the latest roster, so its taker does
// the same for itself. That changes no entry.
pub fn State.share_latest_roster(edit self) {
  claim @is_after_changing_only_rosters(old self) and @is_after_change(old self)
  claim if every _, counter in old @counters {
    counter.has_nothing_left(@departed) or counter.counted.gross() != counter.cleared.gross()
  } {
    @keeps_no_spare_roster()
  }

  share_roster(edit @counters, @departed, @latest)
  prove every _, counter in old @counters {
    if counter.has_nothing_left(@departed) {
      every replica: ReplicaId { counter.cleared.of(replica) == counter.counted.of(replica) }
    }
  } by {
    tallies.gross_grows(counter.counted, counter.cleared)
  }
}

fn drop_cleared(
  edit counters: Map<Text, Counter>,
  departed: Roster,
  latest: RosterId,
  stamp: Stamp,
) {
  claim every key: Text {
    counters.has(key) == (old counters).has(key)
      and if (old counters).get(key) is some(was) and counters.get(key) is some(now) {
        if was.counted.gross() == was.cleared.gross() and was.cleared.lists_any(departed) {
          now.is_reset_of(was, latest) and now.follows(was, stamp, now)
        } else {
          identical(now, was)
        }
      }
  }

  for _, edit counter in counters {
    invariant every key: Text {
      if counters.get(key) is some(now) and (old counters).get(key) is some(was) {
        if not _rest.has(key)
            and was.counted.gross() == was.cleared.gross()
            and was.cleared.lists_any(departed) {
          now.is_reset_of(was, latest) and now.follows(was, stamp, now)
        } else {
          identical(now, was)
        }
      }
    }

    if counter.cleared.lists_any(departed) and counter.is_wholly_cleared() {
      counter.reset(latest, stamp)
    }
  }
}

// Resets the other wholly cleared keys too, or each would be left with a roster of its own, from
// when it was last reset. But a key gains nothing by leaving a roster that one in use still has.
fn share_roster(edit counters: Map<Text, Counter>, departed: Roster, latest: RosterId) {
  claim every key: Text {
    counters.has(key) == (old counters).has(key)
      and if counters.get(key) is some(now) and (old counters).get(key) is some(was) {
        if is_roster_of_unsettled_key(was.roster, old counters, departed) {
          identical(now, was)
        } else {
          identical(now, Counter { ..was, roster: latest })
        }
      }
  }

  kept = rosters_to_keep(counters, departed, latest)
  for _, edit counter in counters {
    invariant every key: Text {
      if counters.get(key) is some(now) and (old counters).get(key) is some(was) {
        if _rest.has(key) or kept.has(was.roster) {
          identical(now, was)
        } else {
          identical(now, Counter { ..was, roster: latest })
        }
      }
    }

    // What's cleared is already what's counted.
    if not kept.has(counter.roster) { counter.roster = latest }
  }
}

// Returns the latest roster, and those of the keys that a reset would change any entry of.
fn rosters_to_keep(
  counters: Map<Text, Counter>,
  departed: Roster,
  latest: RosterId,
) -> Set<RosterId> {
  claim every roster: RosterId {
    result.has(roster)
      == (roster == latest or is_roster_of_unsettled_key(roster, counters, departed))
  }

  var kept: Set<RosterId> = Set.of([latest])
  for _, counter in counters {
    invariant kept.has(latest) and every roster in kept {
      roster == latest or is_roster_of_unsettled_key(roster, counters, departed)
    }

    invariant every key: Text {
      if counters.get(key) is some(seen) and not _rest.has(key) {
        kept.has(seen.roster) or seen.has_nothing_left(departed)
      }
    }

    if not kept.has(counter.roster) and not counter.is_settled(departed) {
      kept.add(counter.roster)
    }
  }

  kept
}

// The claims are written in terms of these definitions, which are never compiled.

// A key that's wholly cleared may have been reset again, and nothing else has changed. The next two
// say more about which keys were.
pub spec fn State.is_after_redundant_resets(self, before: State) -> Bool {
  every key: Text {
    is_kept = every replica: ReplicaId { @cleared(key, replica) == before.cleared(key, replica) }
    @net(key) == before.net(key)
      and (is_kept or (@is_reset_at(key, before) and before.is_wholly_cleared(key)))
      and every replica: ReplicaId { @counted(key, replica) == before.counted(key, replica) }
  }
}

// What `forget_cleared` does: every such key that had an entry to drop has been reset.
pub spec fn State.is_after_dropping_entries(self, before: State) -> Bool {
  @is_after_redundant_resets(before) and every key: Text {
    every replica: ReplicaId {
      if before.is_wholly_cleared(key)
          and before.has_left(replica)
          and before.has_entry(key, replica) {
        @is_reset_at(key, before)
      }
    }
  }
}

// What `share_latest_roster` does: no key that had an entry to drop has been reset.
pub spec fn State.is_after_changing_only_rosters(self, before: State) -> Bool {
  @is_after_redundant_resets(before) and every key: Text {
    identical(@all_counted(key), before.all_counted(key))
      and identical(@all_cleared(key), before.all_cleared(key))
  }
}

spec fn State.is_reset_at(self, key: Str, before: State) -> Bool {
  every replica: ReplicaId { @cleared(key, replica) == before.counted(key, replica) }
}

// Whether the wholly cleared keys keep no roster but the latest, and those of keys that are in use.
pub spec fn State.keeps_no_spare_roster(self) -> Bool {
  every _, counter in @counters {
    counter.roster == @latest or is_roster_of_uncleared_key(counter.roster, @counters)
  }
}

// Whether the wholly cleared keys have no entry for a device either.
pub spec fn State.keeps_nothing_spare(self, device: DeviceId) -> Bool {
  @keeps_no_spare_roster() and every key: Text {
    not (@is_wholly_cleared(key) and @has_entry(key, :device(device)))
  }
}

// Whether a key with this roster has a change that hasn't been cleared.
spec fn is_roster_of_uncleared_key(roster: RosterId, counters: Map<Text, Counter>) -> Bool {
  any key: Text {
    counters.get(key) is some(counter)
      and counter.roster == roster
      and counter.counted.gross() != counter.cleared.gross()
  }
}

// Whether a key with this roster has such a change, or else a departed device's entry to drop.
spec fn is_roster_of_unsettled_key(
  roster: RosterId,
  counters: Map<Text, Counter>,
  departed: Roster,
) -> Bool {
  any key: Text {
    counters.get(key) is some(counter)
      and counter.roster == roster
      and not counter.has_nothing_left(departed)
  }
}
