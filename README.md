# counters
Keyed counters that replicas raise, lower and reset independently, and that converge. A reset clears
only what its author had seen. A short-lived *device* hands its tally to a *permanent* replica when
it leaves, so the state stays small. The package does no input or output: you carry its messages
and store its replicas.

Add it to a program with `stet add PATH/TO/THIS/FOLDER local/counters`. This one saves two files, so
its package.stet also needs `may edit hub.saved, phone.saved` in its limits.

```stet
import bytes
import error
import io
import local/counters { Device, Permanent }

fn save_hub(hub: Permanent) { io.save("hub.saved", bytes.encode(hub)) }
fn save_phone(phone: Device) { io.save("phone.saved", bytes.encode(phone)) }

fn load_hub() -> Permanent {
  saved = io.read("hub.saved") catch io.Error { reason: :missing, .. } { return Permanent("hub") }
  bytes.try_decode<Permanent>(saved) else fail error.other("hub.saved is damaged")
}

fn main() {
  var hub = load_hub()
  var phone = hub.enroll(save_hub)

  phone.add("votes", 5)
  hub.merge(phone.share(save_phone))
  hub.reset("votes")
  phone.add("votes", 3)  // The reset didn't see these.

  while not phone.may_leave() {
    offer = phone.hand_off("hub", save_phone)
    phone.confirm(hub.accept(offer, save_hub))
  }

  Console.print("{hub.value("votes")}")  // 3
}
```

demo/main.stet is a longer example, with a restart, a lost receipt and a late reset.

## Sending only what the other lacks
An update or an offer carries the whole state. A *catch-up* or a *short offer* answers a request,
and carries only what the asker lacks. The two kinds mix freely. With 1,000 phones on 200 keys, one
vote takes a request of 24 bytes and an answer of about 100, where an update takes 438,781.

```stet
import local/counters { CatchUpError, Device, Permanent }

fn sync(edit hub: Permanent, edit phone: Device) {
  to_hub = phone.answer(hub.request(:device(phone.id)), save_phone)
  if hub.catch_up(to_hub) { save_hub(hub) }

  to_phone = hub.answer(phone.request(:permanent(hub.name)), save_hub)
  if phone.catch_up(to_phone) { save_phone(phone) }
}

fn leave(edit hub: Permanent, edit phone: Device) {
  while not phone.may_leave() {
    offer = phone.hand_off_short(hub.request(:device(phone.id)), save_phone)
    receipt = hub.accept_short(offer, save_hub) catch CatchUpError.ask_again { continue }
    phone.confirm(receipt)
  }
}
```

Requests and answers can be lost, repeated or late, and answers can be taken in any order. One may
fail with `ask_again` if its asker has since restarted from a save older than the request, or has
heard that the sender has left. The answer to a fresh request is then taken.

## When an answer saves
`answer` saves first if the catch-up has any entry or departed id. Otherwise its sender has *nothing
to tell*, and doesn't call `save`, so the answer comes even if a save would have failed. It's taken
as any other is. A sender has nothing to tell if, since the asker last caught up from it or one
enrolled the other, it has only:
- heard what it already knew, or changes to counters from the asker's own catch-ups;
- added 0, or reset a key that it has never heard of;
- enrolled other devices, or answered other requests.

The first answer between two other replicas, the first after an upgrade from a build that had no
catch-ups, and any answer to or from a device that has left may still save. Updates, enrollments,
offers of either kind and receipts always save.

So a replica that has answered may not have saved what the asker told it, and `catch_up` saves
nothing. It returns true just when the catch-up has any entry or departed id, even if it's a repeat.
**Save the taker then,** as `sync` does. If that save fails, try it again, since the next catch-up
may return false. A taker that crashes first is sent the same again, unless the sender is lost.

## The calls
| On either kind of replica | |
|-|-|
| `add(key, amount)` | Raises a counter, or lowers it if the amount is negative. |
| `reset(key)` | Clears the changes to that key that this replica has heard of. |
| `value(key)` | Returns an Int, which is 0 for an unused key. It fails with `TooLarge` beyond 64 bits, where `exact_value(key)` still gives a `big.Integer`. |
| `keys()` | Lists the keys whose values aren't 0, sorted. |
| `share(save)` | Returns an `Update` with all that this replica has heard. |
| `merge(update)` | Takes in any replica's update, in any order and any number of times. |
| `request(sender)` | Returns a `Request` for `:permanent(name)` or `:device(id)`. It saves and changes nothing. |
| `answer(request, save)` | Returns a `CatchUp` for the asker, and keeps no record of it. It saves unless it has nothing to tell. A leaving device can still ask and answer. |
| `catch_up(answer)` | Has the effect of merging the update that the sender would have shared, or fails and changes nothing. It doesn't save, and returns whether the answer had anything to tell. |

| Coming and going | |
|-|-|
| `Permanent(name)` | Starts a permanent replica. |
| `permanent.enroll(save)` | Returns a new `Device`, which starts with the current counts. |
| `Device.unenrolled(name)` | Starts a device with no permanent replica in reach. Its name is remembered for good. |
| `device.hand_off(name, save)` | Returns an `Offer` for any one permanent replica. Repeat it until a receipt comes. From the first call on, `add` and `reset` fail with `Leaving`, and `recipient()` can't change. |
| `permanent.accept(offer, save)` | Takes over the tally, drops the device's entries (within the limit below) and returns a `Receipt`. |
| `device.hand_off_short(request, save)` | Like `hand_off`, but answers a permanent replica's request with a `ShortOffer`. A device's request fails with `asker_is_a_device`. |
| `permanent.accept_short(offer, save)` | Like `accept`, but may fail with `ask_again`. The device stays bound, and answers a fresh request or uses `hand_off`. Once the tally is taken, a further short offer only gets another receipt. |
| `device.confirm(receipt)` | Takes the receipt, after which `may_leave()` is true. |

A message that reaches the wrong replica changes nothing. An offer of either kind, or a receipt,
fails with a `HandoffError`, and a request or a catch-up with `CatchUpError.meant_for`. Write
replicas and messages with `bytes.encode`, and read them with `bytes.try_decode`.

## What it needs from you
- **`save` has to store the replica durably, or fail.** Each call that makes a message, other than
  a request or an answer with nothing to tell, calls it first. If it fails there's no message, and
  you can repeat the call. Changes since the last save are lost in a crash, so call your `save`
  yourself as often as you like. A replica that will never be restarted can pass `_ => {}`.
- **One replica for each name, restarted from its latest save.** A second copy, or an old backup,
  can lose or double counts without notice, and catch-ups to or from it can miss changes. A device
  that's restored from an old backup can be told that it may leave while its new counts are lost. If
  the latest save is lost, start afresh under a new name. A new `Device` isn't a message that can be
  repeated: if it arrives twice, use it once.
- **Check the name that you give `hand_off`.** If no replica answers to it, the device stays bound
  to it, and is never told that it may leave. Its counts can still be shared.
- **Replicas trust each other.** Messages have no signature or checksum, so carry them over a
  channel that has both.
- **Saved replicas need a checksum too.** They have none of their own, and a damaged one can open
  with other values.

## Upgrading a fleet
This build opens all that earlier builds saved or sent, with the same values. It has the same
formats as every build that has catch-ups, so those mix freely.

Its updates, whole offers and receipts have the format of the last build that had no catch-ups, so
the two can share and hand off in both directions, and be upgraded in any order. But:
- That build can't use requests, catch-ups or short offers. Use the whole messages with a replica
  that hasn't been upgraded.
- It refuses this one's saved replicas: `bytes.try_decode` returns none. That includes a newly
  enrolled device, so a device has to be upgraded before an upgraded hub can enroll it.
- A replica that this build has saved can't go back to it, and restoring its earlier save is
  restoring an old backup.
- After an upgrade, the first catch-up from each sender may be about as large as an update.

Builds that are older still, and wrote each key's departed ids whole, also refuse this one's updates
and offers. With those, upgrade the permanent replicas first, close together, and then the devices.
Such a device can still count, share with a new hub, hand off to it and leave, but it can't hear
from a new replica. A new device can't hand off to such a hub, and has to repeat its offer once
that's upgraded. A replica that had grown under such a build is small once it's saved again.

## How large a catch-up is
A request has two ids and a number. A catch-up or a short offer has the entries that changed at the
sender since the asker last caught up from it, or since one enrolled the other. That holds across
restarts, but what the asker hadn't saved is sent again, and what the sender lost and hears again
counts as changed. The first between two other replicas may be about as large as an update.
- It leaves out what the sender learned from the asker's own catch-ups, unless the sender knows that
  the asker has left. What it learned from the asker's updates is sent back once.
- It leaves out closed keys that a handoff had nothing to drop from.
- If a device left or a key was reset meanwhile, it may also have all of the departed ids, and those
  of each key that was reset, written as in an update.

## How large the state gets
Each key has a tally for each permanent replica, and each device still present, that has changed it.
Devices that have left are only runs of id numbers: after a million came and went, a hub with ten
keys was under 500 bytes. Updates and offers carry the whole state, which was 4 MB for 100,000 keys.

A saved replica is larger than its update by 2 to 8 bytes for each entry, and about 25 for each
replica that it has caught up from, until it hears that that one has left. The hub of those 1,000
phones saved 569 kB, and a phone 479 kB. The other sizes here are those of updates.

A reset keeps an entry for each device whose changes it cleared. When a permanent replica accepts a
handoff, and every change to a key that it has then heard of, the offer included, has been cleared,
that key is *wholly cleared* and keeps no entry for the device. It doesn't matter who made the
reset, and the same goes for a replica that then hears from that one. A key whose changes merely add
up to 0 hasn't been cleared. A poll that was closed before its 10,000 voters left took 117 bytes.

These stay:
- Every key that was ever changed, even if it's 0.
- The tallies of a device that never hands off, and its record wherever it was caught up from.
- The name of every unenrolled device.
- Where a key still has changes that weren't cleared, or its reset only arrives after the handoff,
  the device's entry may stay until that key's next reset. That keeps a late reset exact. The next
  reset has to come from a replica that has heard of the handoff, or it's a late one too.
- The ids that have left. They take about 6 bytes for each gap that a present or lost device leaves
  in their runs, and each unenrolled device's name.
- For each key that was reset, how the ids that had left by then differ from those of a key that was
  reset around the same time. Keys that were reset between the same two departures share one copy.
  Each handoff also has the wholly cleared keys share, so that together they add one copy at most.
  A handoff that drops an entry counts as a reset of that key, and any handoff may count as one of a
  wholly cleared key. A catch-up that tells of a departure has the taker's closed keys share too.
  But a key that's closed at the sender and in use at the taker keeps the ids that it had there.

So with one hub, the bytes grow no faster than the entries plus the departures. Two years of daily
keys, each changed once after its reset, with two devices lost a day, took 70 kB, against 56 kB if
they stay closed. With several hubs, each one's keys may pay once for every departure. Two such hubs
that heard from each other every fifth day took 152 kB.

**It grows faster if hubs that are apart reset the same keys in unrelated orders.** No two of those
keys' ids need then be close, so at worst each pays for all who left while the hubs were apart. Two
such hubs that reset the same daily keys took 290 kB after two years apart, and 3.1 MB after eight.

## What a call costs
**With one hub,** a replica's memory, and the time to write it, read it or merge all of its keys,
grow about as its entries plus its departures do. It doesn't matter which keys were reset, in what
order or by which replica. A phone of 566 kB, whose hub billed a key after each of 5,000 kiosks
left, opened and saved again in 10 MB. A phone that was away for a year, while 100,000 keys were
reset in a new order after 10,000 departures, took 0.2 s to read and merge its hub's update. A *hub*
here is a permanent replica that accepts handoffs.

**With several hubs,** that only lasts while, of any two keys' departed ids, one has all of the
other's. The first merge that breaks this makes each distinct set of ids whole in memory, even if
its message is small, and so does reading bytes that break it. Memory and time then grow with the
entries plus **the number of those sets times the gaps and unenrolled names in each**.
- That's in proportion to the bytes where keys stay closed, or are reset together. It can be as much
  as their square where keys are reset at different times and used again, so a small message may
  take a lot to open. Two hubs that each billed 1,000 kiosks, and heard from each other after every
  tenth, saved 243 kB, and that took 263 MB to open.
- A merge takes that time for each distinct *pair* of sets that a key has on the two sides. So it
  can take minutes if many keys were reset in another order since the two last met.
- Replicas in one process each make their own whole sets.

Apart from that and your `save`, `merge` and `accept` take time for the entries plus the departures,
and for the ids of just the keys that the message has. So do `catch_up` and `accept_short`. A small
message saves bytes, but your `save` still writes the whole replica. A message that tells of another
hub's handoff also takes time for the replicas that its taker has caught up from.

## Limits
- **A further short offer delivers nothing that the device has since heard from others.** Once the
  hub has the device's tally, it only sends another receipt. If those others are lost, so are their
  counts. A whole offer does deliver them.
- **A reset may make a catch-up carry all of the departed ids.** After 10,000 unenrolled devices had
  left, an add took 94 bytes and a reset 438 kB.
- **A name that's used twice loses counts, and still gets a receipt.** If an unenrolled "k" adds 5
  and leaves, and another "k" adds 3 and leaves, the hub reads 5.
- **After an old backup, catch-ups may stay wrong with no refusal.** The restored replica and those
  that it exchanges with can each go on lacking the other's changes.
- **Hubs that were apart may grow when they meet.** Two that reset the same 2,920 keys in unrelated
  orders went from 237 kB for one to 1.3 MB.
- **An answer or a handoff visits every entry.** An idle answer took 41 ms with a million keys. So
  the time for a whole fleet to call in can grow as the square of its size.

## What's proved
The proofs stop short of the bytes themselves, and don't rule out a panic or running out of memory.
They take the claims of Stet's own libraries as given.

An *entry* is one replica's tally under one key, or how much of that tally a reset has cleared.

**Of each call:**
- Merging the same updates gives the same values, in any order and with any repeats.
- `add` changes one counter by exactly its amount, and `reset` brings one to 0. An older update
  doesn't undo a reset.
- `value` is exact, and fails just when that's beyond 64 bits. `keys()` lists just the keys that
  aren't 0, however large, sorted and once each.
- A new device starts with its hub's counts, and the hub's next device number. Only `enroll` changes
  that number, and it changes no count. No call changes a name or an id.
- Accepting a whole offer, even a repeated one, leaves every value as merging the device's update
  would.
- Once a replica knows that a device has left, it keeps no tally for it, and no record of having
  caught up from it. It may still keep how much of that tally was cleared.
- After a handoff, a wholly cleared key has no entry for the device at the hub. If the hub had one
  there, or had already dropped one, it's also gone from any replica that then merges its update.
- After a handoff, the hub's wholly cleared keys add at most one copy of the departed ids.
- An update, a new device, an offer of either kind or a receipt is returned just when `save`
  succeeds. What's saved has all that the message tells, and for a receipt, the device's tally.
  That's proved for sample `save` functions, including one that may fail.
- The same goes for a catch-up with any entry or departed id. Any other is returned without a save.
- `catch_up` returns true just for a catch-up with any entry or departed id.
- A device only offers to one replica, makes no changes after that, and may leave only on that one's
  receipt. Offering and taking the receipt change none of its counts.
- A catch-up or a short offer is refused just when it's for another replica, or carries on from a
  point that its taker hasn't reached. A refusal changes nothing. But once a hub has a device's
  tally, it refuses no further short offer from it, and is left unchanged by one.
- What a replica saves has its name or id, its count of devices, how far its handoff has got, every
  entry and each key's departed ids. It's never refused as contradicting itself, and once restored
  has the same values, then and after any later update. Writing a catch-up loses none of its news.

**Of whole runs without crashes or failed saves** (runs.stet, proved.stet). Any number of hubs and
devices add, reset, enroll, share updates and hand off by whole offers, in any order. Messages can
be lost, repeated, late or delivered to the wrong replica. Each name is used once and no message is
forged or damaged, as "What it needs from you" requires.
- No handoff loses or doubles a count, or changes what a reset clears. Every value, at every
  replica, is what it would be if offers were only updates and no device ever left (plain.stet).
- A key is found wholly cleared just when every change to it that the replica has heard of has been
  cleared.
- No id is given out twice.
- A device that may leave has left its whole tally with the replica that it chose.
- A change counts in full at a replica that hadn't seen it, whatever that replica has reset.
- Neither a handoff nor the entries that it drops change the values of a replica that hears of it
  later, whatever was reset meanwhile.

**Of catching up.** A catch-up or a short offer that's taken should have the effect of the whole
message. That's proved in two halves, but no proof joins them, so the rule as a whole is only
tested.
- If its taker already has all that it leaves out, it gives the same values as the whole message,
  then and later, and a catch-up leaves the same entries. The rules of whole runs then still hold.
  This half is for runs without crashes.
- Its taker does have all that it leaves out, whichever answers are lost, repeated or late
  (link.stet). This half holds even if either replica restarts from its latest save, and for answers
  that didn't save. But for an answer that's taken after a newer one, it's only proved without
  crashes.

The second half relies on the *stamps*, which say when each entry changed. It's only tested that a
restart brings them back, and that an earlier build's save opens with blank ones.

## What's only tested
- Runs with crashes and failed saves. They're compared with a model that remembers every change,
  with up to four hubs and four keys, and sums beyond 64 bits. After each step, it checks every
  replica's values, `keys()` and entries. Each catch-up or short offer that's taken is compared with
  the whole message, entry by entry.
- That an answer is only refused after a restart or a departure, and never for a fresh request.
- That the calls listed under "When an answer saves" leave a sender with nothing to tell.
- That a catch-up for which `catch_up` returns false changes nothing, and that after the `sync`
  above, each side's save has all that both knew.
- How large requests, catch-ups, short offers and saves are, and which failure each refusal has.
- That through a whole run, every replica lacks the entries that it should. The model works out from
  its own changes which must be gone.
- That every device can leave once the faults stop.
- That by then its resets are on a hub's disk, as well as its tally.
- That the state doesn't grow as enrolled devices come and go, and that keys with the same departed
  ids share one copy.
- That the bytes grow with the entries plus the departures, where keys are reset and used again.
- What a call costs in time and memory, and that one hub's departed ids are never made whole for
  each key. The values are proved the same whether they are or not.
- That replicas and messages read back from bytes, including those of an older build, and that an
  older build's records refuse what they can't read. That the bytes of sample saves and messages
  haven't changed. Others may, since a key's departed ids can be written in more than one way.

## What's checked at run time
A state that contradicts itself, as by clearing more of a present replica's tally than it counts, is
refused when it's read. It's proved that no call makes one. What's cleared of a departed device's
tally isn't checked, and damaged bytes can pass for a state with other values.

The checks come before each key's departed ids are worked out, except for one: that a key has no
cleared entry for a device that's among its ids. So bytes with only that fault take as long to
refuse, and as much memory, as they would to open without it. Bytes that no build wrote can cost as
much as those of several hubs.
