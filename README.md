# counters
Keyed counters that replicas raise, lower and reset independently, and that converge. A reset clears
only what its author had seen. A short-lived *device* hands its tally to a *permanent* replica when
it leaves, so the state stays small. The package does no input or output: you carry its messages
and store its replicas.

Add it to a program with `stet add PATH/TO/THIS/FOLDER local/counters`. This one saves two files, so
its package.stet also needs `may edit hub.saved, phone.saved` in its limits.

```stet
import bytes
import error
import io
import local/counters { Device, Permanent }

fn save_hub(hub: Permanent) { io.save("hub.saved", bytes.encode(hub)) }
fn save_phone(phone: Device) { io.save("phone.saved", bytes.encode(phone)) }

fn load_hub() -> Permanent {
  saved = io.read("hub.saved") catch io.Error { reason: :missing, .. } { return Permanent("hub") }
  bytes.try_decode<Permanent>(saved) else fail error.other("hub.saved is damaged")
}

fn main() {
  var hub = load_hub()
  var phone = hub.enroll(save_hub)

  phone.add("votes", 5)
  hub.merge(phone.share(save_phone))
  hub.reset("votes")
  phone.add("votes", 3)  // The reset didn't see these.

  while not phone.may_leave() {
    offer = phone.hand_off("hub", save_phone)
    phone.confirm(hub.accept(offer, save_hub))
  }

  Console.print("{hub.value("votes")}")  // 3
}
```

demo/main.stet is a longer example, with a restart, a lost receipt and a late reset.

## The calls
| On either kind of replica | |
|-|-|
| `add(key, amount)` | Raises a counter, or lowers it if the amount is negative. |
| `reset(key)` | Clears the changes to that key that this replica has heard of. |
| `value(key)` | Returns an Int, which is 0 for an unused key. It fails with `TooLarge` beyond 64 bits, where `exact_value(key)` still gives a `big.Integer`. |
| `keys()` | Lists the keys whose values aren't 0, sorted. |
| `share(save)` | Returns an `Update` with all that this replica has heard. |
| `merge(update)` | Takes in any replica's update, in any order and any number of times. |

| Coming and going | |
|-|-|
| `Permanent(name)` | Starts a permanent replica. |
| `permanent.enroll(save)` | Returns a new `Device`, which starts with the current counts. |
| `Device.unenrolled(name)` | Starts a device with no permanent replica in reach. Its name is remembered for good. |
| `device.hand_off(name, save)` | Returns an `Offer` for any one permanent replica. Repeat it until a receipt comes. From the first call on, `add` and `reset` fail with `Leaving`, and `recipient()` can't change. |
| `permanent.accept(offer, save)` | Takes over the tally, drops the device's entries (within the limit below) and returns a `Receipt`. |
| `device.confirm(receipt)` | Takes the receipt, after which `may_leave()` is true. |

A message that reaches the wrong replica fails with a `HandoffError`, and changes nothing. Write
replicas and messages with `bytes.encode`, and read them with `bytes.try_decode`.

## What it needs from you
- **`save` has to store the replica durably, or fail.** Each call that makes a message calls it
  first. If it fails there's no message, and you can repeat the call. Changes since the last save
  are lost in a crash, so call your `save` yourself as often as you like. A replica that will never
  be restarted can pass `_ => {}`.
- **One replica for each name, restarted from its latest save.** A second copy, or an old backup,
  can lose or double counts without notice. A device that's restored from an old backup can be told
  that it may leave while its new counts are lost. If the latest save is lost, start afresh under a
  new name. A new `Device` isn't a message that can be repeated: if it arrives twice, use it once.
- **Check the name that you give `hand_off`.** If no replica answers to it, the device stays bound
  to it, and is never told that it may leave. Its counts can still be shared.
- **Replicas trust each other.** Messages have no signature or checksum, so carry them over a
  channel that has both.
- **Saved replicas need a checksum too.** They have none of their own, and a damaged one can open
  with other values.

## Upgrading a fleet
This build opens all that earlier builds saved or sent, with the same values, and a replica that had
grown is small once it's saved again. Builds that wrote each key's departed ids whole refuse its
updates, offers and saved replicas, including a newly enrolled device: `bytes.try_decode` returns
none. Receipts haven't changed.

So upgrade the permanent replicas first, close together, and then the devices. An old device can
still count, share with a new hub, hand off to it and leave. But it can't hear from a new replica,
or be enrolled by one, until it's upgraded. A new device can't hand off to an old hub, and has to
repeat its offer once that's upgraded. A replica that this build has saved can't go back to an old
one, and restoring its earlier save is restoring an old backup.

## How large the state gets
Each key has a tally for each permanent replica, and each device still present, that has changed it.
Devices that have left are only runs of id numbers: after a million came and went, a hub with ten
keys was under 500 bytes. Updates and offers carry the whole state, which was 4 MB for 100,000 keys.

A reset keeps an entry for each device whose changes it cleared. When a permanent replica accepts a
handoff, and every change to a key that it has then heard of, the offer included, has been cleared,
that key is *wholly cleared* and keeps no entry for the device. It doesn't matter who made the
reset, and the same goes for a replica that then hears from that one. A key whose changes merely add
up to 0 hasn't been cleared. A poll that was closed before its 10,000 voters left took 117 bytes.

These stay:
- Every key that was ever changed, even if it's 0.
- The tallies of a device that never hands off, and the name of every unenrolled device.
- Where a key still has changes that weren't cleared, or its reset only arrives after the handoff,
  the device's entry may stay until that key's next reset. That keeps a late reset exact. The next
  reset has to come from a replica that has heard of the handoff, or it's a late one too.
- The ids that have left. They take about 6 bytes for each gap that a present or lost device leaves
  in their runs, and each unenrolled device's name.
- For each key that was reset, how the ids that had left by then differ from those of a key that was
  reset around the same time. Keys that were reset between the same two departures share one copy.
  Each handoff also has the wholly cleared keys share, so that together they add one copy at most.
  A handoff that drops an entry counts as a reset of that key, and any handoff may count as one of a
  wholly cleared key.

So with one hub, the bytes grow no faster than the entries plus the departures. Two years of daily
keys, each changed once after its reset, with two devices lost a day, took 70 kB, against 56 kB if
they stay closed. With several hubs, each one's keys may pay once for every departure. Two such hubs
that heard from each other every fifth day took 152 kB.

**It grows faster if hubs that are apart reset the same keys in unrelated orders.** No two of those
keys' ids need then be close, so at worst each pays for all who left while the hubs were apart. Two
such hubs that reset the same daily keys took 290 kB after two years apart, and 3.1 MB after eight.

## What a call costs
Only the bytes have differences. In memory, each distinct set of departed ids is whole. So a
replica's memory, and the time to write it, read it or merge all of its keys, grow with its entries
plus **the number of those sets times the gaps and unenrolled names in each**. That's in proportion
to the bytes where keys stay closed, or are reset together. It can be as much as their square where
keys are reset at different times and used again, so a small message may take a lot to open. With a
new key and an unenrolled device each day, two years took 77 kB, and opened in 20 ms and 33 MB. Ten
years took 400 kB, and opened in 0.5 s and 900 MB.

Apart from your `save`, `merge` and `accept` take time for the entries plus the departures, and for
the ids of just the keys that the message has.

## What's proved
The proofs take the claims of Stet's own libraries as given, and are about calls that return.

**Of each call, in every state:**
- Merging the same updates gives the same values, in any order and with any repeats.
- `add` changes one counter by exactly its amount, and `reset` brings one to 0. An older update
  doesn't undo a reset.
- `value` is exact, and fails just when that's beyond 64 bits. `keys()` lists just the keys that
  aren't 0, however large, sorted and once each.
- `enroll` gives the device the hub's state and its next number, names the hub as the issuer, and
  leaves the hub's state alone. No other call changes that number, and none changes a name or an id.
- Accepting an offer, even a repeated one, leaves every value as merging the device's state would.
- No state has a counted entry for a device that it knows has left.
- After a handoff, a wholly cleared key has no entry for the device. If the hub had an entry for it
  there, or had already dropped one, nor has any replica that then hears from that hub.
- After a handoff, each of the hub's wholly cleared keys has the latest departed ids, or those that
  a key in use has too.
- An update, a new device, an offer or a receipt is returned only after `save` succeeded on the
  whole replica, which for a receipt had taken the tally. If the save succeeds, so does the call.
  That's proved for the `save` functions that this package passes, which include one that may fail.
- A device only offers to one replica, makes no changes after that, and may leave only on that one's
  receipt. `hand_off` and `confirm` leave its state alone.
- The records that a replica is written as, and restored from, keep its name or id, its count of
  devices, its stage, every tally and each key's departed ids. A state that's written is never
  refused, and has the same values, at once and after merging any other. This stops short of the
  bytes themselves.

**Of whole runs** (runs.stet), in which any number of hubs and devices make the public calls in any
order, and messages are lost, repeated, late or delivered to the wrong replica:
- Every value, at every replica, is what it would be if offers were only updates and no device ever
  left (plain.stet). So no handoff loses or doubles a count, or changes what a reset clears.
- A key is found wholly cleared just when every replica's changes to it have been cleared.
- No id is given out twice.
- A device that may leave has left its whole tally with the replica that it chose.
- A change counts in full at a replica that hadn't seen it, whatever that replica has reset.
- Neither a handoff nor the entries that it drops make a difference to the values of a replica that
  hears of it later, whatever resets either of them has made or merged.

The last two are laws about two replicas (proved.stet). They suppose that nobody knows more of a
replica's tally than it does, that no other hub has taken the device's, and that one history of
handoffs explains both states (history.stet). The calls are proved to keep all three true.

These runs stop short of crashes and failed saves. They also use each name once, and have no forged
or damaged messages, as "What it needs from you" requires.

## What's only tested
- Runs with crashes and failed saves. They're compared with a model that remembers every change,
  with up to four hubs and four keys, and sums beyond 64 bits. After each step, it checks every
  replica's values and `keys()`, and the three suppositions on its real tallies.
- That through a whole run, every replica lacks the entries that it should. The model works out from
  its own changes which must be gone.
- That every device can leave once the faults stop.
- That by then its resets are on a hub's disk, as well as its tally.
- That the state doesn't grow as enrolled devices come and go, and that keys with the same departed
  ids share one copy.
- That the bytes grow with the entries plus the departures, where keys are reset and used again.
- What a call costs in time and memory.
- That replicas and messages read back from bytes, including those of an older build, and that an
  older build's records refuse the new bytes.

## What's checked at run time
A state that contradicts itself, as by clearing more of a present replica's tally than it counts, is
refused when it's read. It's proved that no call makes one. What's cleared of a departed device's
tally isn't checked, and damaged bytes can pass for a state with other values.

The checks come before each key's departed ids are worked out, except for one: that a key has no
cleared entry for a device that's among its ids. So bytes with only that fault take as long to
refuse, and as much memory, as they would to open without it.
