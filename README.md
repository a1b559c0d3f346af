# counters
This Stet package keeps counts, such as votes or usage, on many devices that connect only now and
then. Each device changes its own copy, even while it's offline, and exchanges messages with any
other when it can. Copies that have heard the same changes show the same numbers, even if messages
were lost, repeated or late. A device that's done hands its counts to a server and leaves, so the
data stays small as devices come and go.

The package does no input or output. Your app carries the messages and stores the copies.

## The words that it uses
- A **counter** is a whole number under a text **key**. You can add to it, subtract from it or reset
  it. A **reset** clears only the changes that its author had seen, so any others survive.
- A **replica** is one copy of all the counters. A **permanent** replica stays for good, as a server
  does. A **device** is a short-lived one, such as a phone.
- A permanent replica **enrolls** a device, which gives it a numbered id. An **unenrolled** device
  starts by itself, under a name that you choose.
- A replica's **tally** is what it has added to a counter and taken from it.
- In a **handoff**, a device offers its tallies to one permanent replica, and may leave once it has
  that one's receipt. A permanent replica that accepts handoffs is called a **hub**.

## Count on a phone, and hand off to a hub
Make a program, and add this package to it.

```sh
stet new votes tool empty
cd votes
stet add PATH/TO/THIS/FOLDER local/counters
```

Put this in src/main.stet.

```stet
import bytes
import error
import io
import local/counters { Device, Permanent }

fn save_hub(hub: Permanent) { io.save("hub.saved", bytes.encode(hub)) }
fn save_phone(phone: Device) { io.save("phone.saved", bytes.encode(phone)) }

fn load_hub() -> Permanent {
  saved = io.read("hub.saved") catch io.Error { reason: :missing, .. } { return Permanent("hub") }
  bytes.try_decode<Permanent>(saved) else fail error.other("hub.saved is damaged")
}

fn main() {
  var hub = load_hub()
  var phone = hub.enroll(save_hub)

  phone.add("votes", 5)
  hub.merge(phone.share(save_phone))
  hub.reset("votes")
  phone.add("votes", 3)  // The reset didn't see these.

  while not phone.may_leave() {
    offer = phone.hand_off("hub", save_phone)
    phone.confirm(hub.accept(offer, save_hub))
  }

  Console.print("The hub has {hub.value("votes")} votes")
}
```

Then let the program write its two files, and run it.

```sh
stet needs --fix
stet run
```

It prints `The hub has 3 votes`. The reset cleared the first 5, and the other 3 came with the
handoff. Everything runs in one process here. In an app, you send each message as
`bytes.encode(message)`, and read it with `bytes.try_decode`. demo/main.stet is a longer example,
with a restart, a lost receipt and a late reset.

## Send only what the other lacks
Above, `share` made an **update** and `hand_off` made an **offer**, and each of those carries all
that its sender knows. A replica can instead send a **request**, whose answer carries only what it
lacks. That answer is a **catch-up**, or a **short offer** from a device that's leaving. The two
kinds of message mix freely. With 1,000 phones on 200 keys, one vote takes a request of 24 bytes and
an answer of about 100, where an update takes 438,781.

Put this in the same src/main.stet, and run it in the same way.

```stet
import bytes
import error
import io
import local/counters { CatchUpError, Device, Permanent }

fn save_hub(hub: Permanent) { io.save("hub.saved", bytes.encode(hub)) }
fn save_phone(phone: Device) { io.save("phone.saved", bytes.encode(phone)) }

fn load_hub() -> Permanent {
  saved = io.read("hub.saved") catch io.Error { reason: :missing, .. } { return Permanent("hub") }
  bytes.try_decode<Permanent>(saved) else fail error.other("hub.saved is damaged")
}

// Each side asks the other, and is saved if it was told anything.
fn sync(edit hub: Permanent, edit phone: Device) {
  to_hub = phone.answer(hub.request(:device(phone.id)), save_phone)
  if hub.catch_up(to_hub) { save_hub(hub) }

  to_phone = hub.answer(phone.request(:permanent(hub.name)), save_hub)
  if phone.catch_up(to_phone) { save_phone(phone) }
}

fn leave(edit hub: Permanent, edit phone: Device) {
  while not phone.may_leave() {
    offer = phone.hand_off_short(hub.request(:device(phone.id)), save_phone)
    receipt = hub.accept_short(offer, save_hub) catch CatchUpError.ask_again { continue }
    phone.confirm(receipt)
  }
}

fn main() {
  var hub = load_hub()
  var phone = hub.enroll(save_hub)

  hub.reset("views")
  hub.add("views", 10)
  phone.add("views", 2)
  sync(edit hub, edit phone)
  Console.print("The hub has {hub.value("views")} views, and the phone {phone.value("views")}")

  leave(edit hub, edit phone)
}
```

It prints `The hub has 12 views, and the phone 12`.

## What's proved, and what's only tested
The compiler proves these for every input, unless the program panics or runs out of memory. The
proofs take the claims of Stet's own libraries as given, and stop short of the bytes themselves.

**Of each call, it's proved that:**
- Replicas that merge the same updates have the same values, in any order and with any repeats.
- `add` changes one counter by exactly its amount, and `reset` brings one to 0. An older update
  doesn't undo a reset.
- `value` is exact, and fails just when the value is beyond 64 bits. `keys` lists just the keys that
  aren't 0, sorted and once each.
- A new device starts with its hub's counts and next device number. Only `enroll` changes that
  number, and no call changes a name or an id.
- A device offers to just one replica, makes no changes after that, and may leave only on that one's
  receipt. Accepting a whole offer, even a repeat, gives the values that the device's update would.
- A replica that knows that a device has left keeps no tally for it, and no record of catching up
  from it, though it may keep how much of the tally was cleared. After a handoff, the hub doesn't
  even keep that under a key whose changes have all been cleared.
- An update, a new device, an offer, a receipt or a catch-up that tells anything is returned just
  when your `save` runs and succeeds. The save has all that the message tells, and for a receipt,
  the device's tally. That's proved for sample `save` functions, one of which may fail.
- A catch-up that tells nothing comes without a save, and `catch_up` returns false just for those.
- A catch-up or a short offer is refused just when it's for another replica, or carries on from a
  point that its taker hasn't reached, and a refusal changes nothing. But a hub that already has a
  device's tally refuses no further short offer to it, and is left unchanged by one.
- The record that a replica saves is never refused as contradicting itself. Once restored, it has
  the same id, the same place in its handoff, and the same values, then and after any later update.
  The record of a catch-up loses none of its news.

**Of whole runs without crashes or failed saves, it's proved that:**
- No handoff loses or doubles a count, or changes what a reset clears. Every value is what it would
  be if offers were only updates and no device ever left.
- A change counts in full at a replica that hadn't seen it, whatever that replica has reset.
- A device that may leave has left its whole tally with the replica that it chose.
- No id is given out twice.

Those runs have any number of replicas, which use updates and whole offers in any order. Messages
can be lost, repeated, late or misdelivered, but no message is forged or damaged, and no name is
used twice.

**These are only tested:**
- Runs with crashes and failed saves. After each step, every replica is compared with a model that
  remembers every change. Once the faults stop, every device can leave, with its resets on a hub's
  disk as well as its tally.
- That a catch-up or a short offer has the effect of the whole message. It's proved that it does if
  its taker has all that it leaves out, in runs without crashes. It's also proved that the taker has
  that, even across restarts, except for an answer that's taken after a newer one, where it's only
  proved without crashes. But no proof joins the two, and it's only tested that a restart brings
  back the record of when each thing changed.
- That an answer is only refused after a restart or a departure, and never for a fresh request, and
  which failure each refusal has.
- Which calls leave a sender with nothing to tell, that such a catch-up changes nothing, and that
  after `sync` each side's save has all that both knew.
- That through a whole run, every replica has dropped all that it should of the devices that left.
- How sizes, time and memory grow. The figures on this page are measurements, and not promises.
- That replicas and messages read back from bytes, including those of earlier builds, that those
  builds refuse what they can't read, and that the bytes of some samples haven't changed.

That's all that you need to try the package. The rest of this page is for building an app on it.

## What an app must do
- **Make `save` store the replica durably, or fail.** If it fails there's no message, and you can
  repeat the call. Changes since the last save are lost in a crash, so call your `save` yourself as
  often as you like. A replica that will never be restarted can pass `_ => {}`.
- **Save a replica when `catch_up` returns true.** If that save fails, try it again, since the next
  catch-up may return false. A replica that crashes first is sent the same again, unless the sender
  is lost.
- **Use each name once.** A second replica with a name can lose or double counts without notice. If
  an unenrolled "k" adds 5 and leaves, and another "k" adds 3 and leaves, both get receipts and the
  hub reads 5. Likewise, if a new `Device` arrives twice, use it only once.
- **Restart a replica from its latest save.** If that's lost, start afresh under a new name. An old
  backup can lose or double counts without notice, and a device can be told that it may leave while
  its new counts are lost. Catch-ups to and from the restored replica may then go on missing
  changes, with no refusal.
- **Check the name that you give `hand_off`.** If no replica answers to it, the device stays bound
  to it, and is never told that it may leave. Its counts can still be shared.
- **Protect the bytes.** Replicas trust each other, so carry messages over a channel that has a
  signature and a checksum. Give saves a checksum too, since a damaged one can open with other
  values.

## The calls
| On either kind of replica | |
|-|-|
| `add(key, amount)` | Raises a counter, or lowers it if the amount is negative. |
| `reset(key)` | Clears the changes to that key that this replica has heard of. |
| `value(key)` | Returns an Int, which is 0 for an unused key. It fails with `TooLarge` beyond 64 bits, where `exact_value(key)` still gives a `big.Integer`. |
| `keys()` | Lists the keys whose values aren't 0, sorted. |
| `share(save)` | Returns an `Update` with all that this replica has heard. |
| `merge(update)` | Takes in any replica's update, in any order and any number of times. |
| `request(sender)` | Returns a `Request` for `:permanent(name)` or `:device(id)`. It saves and changes nothing. |
| `answer(request, save)` | Returns a `CatchUp` for the asker, and keeps no record of it. A leaving device can still ask and answer. |
| `catch_up(answer)` | Has the effect of merging the update that the sender would have shared, or fails and changes nothing. It doesn't save, and returns whether the answer had something to tell, even as a repeat. |

| Coming and going | |
|-|-|
| `Permanent(name)` | Starts a permanent replica. |
| `permanent.enroll(save)` | Returns a new `Device`, which starts with the current counts. |
| `Device.unenrolled(name)` | Starts a device with no permanent replica in reach. |
| `device.hand_off(name, save)` | Returns an `Offer` for any one permanent replica. Repeat it until a receipt comes. From the first call on, `add` and `reset` fail with `Leaving`, and `recipient()` can't change. |
| `permanent.accept(offer, save)` | Takes over the device's tallies, and returns a `Receipt`. |
| `device.hand_off_short(request, save)` | Works like `hand_off`, but answers a permanent replica's request with a `ShortOffer`. A device's request fails with `asker_is_a_device`. |
| `permanent.accept_short(offer, save)` | Works like `accept`, but may fail with `ask_again`. The device stays bound, and answers a fresh request or uses `hand_off`. |
| `device.confirm(receipt)` | Takes the receipt, after which `may_leave()` is true. |

A message that reaches the wrong replica changes nothing. An offer of either kind, or a receipt,
fails with a `HandoffError`, and a request or a catch-up with `CatchUpError.meant_for`.

Answers can be taken in any order. One may fail with `ask_again` if its asker has since restarted
from a save older than the request, or has heard that the sender has left. The answer to a fresh
request is then taken.

## What a replica keeps
The sections below need three more words.
- An **entry** is one replica's tally under one key, or how much of that tally a reset has cleared.
- The **departed ids** are those of the devices that have handed off. A replica keeps them so that
  an old update can't bring those devices' tallies back. Each key that was reset also keeps the ids
  that had departed by then, so that a late reset stays exact.
- A key is **wholly cleared**, or **closed**, if every change to it that the replica has heard of
  has been cleared, by anyone's reset. Changes that merely add up to 0 haven't been cleared.

## When a call saves
Each call that takes `save` calls it before it returns a message, with one exception. A catch-up has
**something to tell** if it has any entry or departed id. Otherwise `answer` doesn't call `save`, so
the answer comes even if a save would have failed. A sender has nothing to tell if, since the asker
last caught up from it or one enrolled the other, it has only:
- heard what it already knew, or changes to counters from the asker's own catch-ups;
- added 0, or reset a key that it has never heard of;
- enrolled other devices, or answered other requests.

The first answer between two other replicas, the first after an upgrade from a build that had no
catch-ups, and any answer to or from a device that has left may still save.

## Upgrading a fleet
This build opens all that earlier builds saved or sent, with the same values. The order to upgrade
in depends on the build that you have.

**Builds that have catch-ups** have the same formats as this one, so they mix freely.

**The last build without catch-ups** can share and hand off with this one in both directions, so
you can upgrade in any order. But:
- It can't use requests, catch-ups or short offers, so send it only the whole messages.
- It refuses this build's saved replicas, for which `bytes.try_decode` returns none. That includes a
  newly enrolled device, so a device has to be upgraded before an upgraded hub can enroll it.
- A replica that this build has saved can't go back to it, since its earlier save is an old backup.
- After the upgrade, the first catch-up from each sender may be about as large as an update.

**Older builds,** which wrote each key's departed ids whole, also refuse this one's updates and
offers. Upgrade the permanent replicas first, close together, and then the devices. An old device
can still count, share with a new hub, hand off to it and leave, but it can't hear from a new
replica. A new device can't hand off to an old hub, and has to repeat its offer once that's
upgraded. A replica that had grown under such a build is small once it's saved again.

## Limits
### What a message delivers
- **A further short offer only gets another receipt,** once the hub has the device's tally. It
  delivers nothing that the device has since heard from others, and if those others are lost, so are
  their counts. A whole offer does deliver them.
- **Damaged bytes aren't always noticed.** A state that contradicts itself, as by clearing more of a
  present replica's tally than it counts, is refused when it's read. What's cleared of a departed
  device's tally isn't checked.

### The size of a catch-up
A request has two ids and a number. A catch-up or a short offer has the entries that changed at the
sender since the asker last caught up from it, or since one enrolled the other. The first between
two other replicas may be about as large as an update.
- After a restart, what the asker hadn't saved is sent again, and what the sender lost and hears
  again counts as changed.
- It leaves out what the sender learned from the asker's own catch-ups, unless the sender knows that
  the asker has left. What it learned from the asker's updates is sent back once.
- It leaves out closed keys that a handoff had nothing to drop from.
- **If a device left or a key was reset meanwhile, it may carry all of the departed ids,** and those
  of each key that was reset. After 10,000 unenrolled devices had left, an add took 94 bytes and a
  reset 438 kB.

### The size of a replica
Each key has a tally for each permanent replica, and each device still present, that has changed it.
An update took 4 MB for 100,000 keys. A save is larger than an update by 2 to 8 bytes for each
entry, and about 25 for each replica that it has caught up from and that isn't known to have left.

Enrolled devices that have left are only runs of id numbers. After a million came and went, a hub
with ten keys was under 500 bytes. A key that's wholly cleared when a hub accepts a handoff, the
offer included, keeps no entry for that device, there or at a replica that then hears from the hub.

These stay:
- Every key that was ever changed stays, even if it's 0.
- A device that never hands off keeps its tallies, and its record wherever it was caught up from.
- The departed ids keep the name of every unenrolled device, and take about 6 bytes for each gap
  that a present or lost device leaves in their runs.
- A reset keeps an entry for each device whose changes it cleared. If the key still has uncleared
  changes at the handoff, or the reset only arrives after it, that entry may stay until the key's
  next reset by a replica that has heard of the handoff.
- Each key that was reset keeps how its departed ids differ from those of a key that was reset
  around the same time. Keys that were reset between the same two departures share one copy.
- A handoff may count as a reset of any closed key, so that the hub's closed keys together add one
  copy at most, which is proved. A catch-up that tells of a departure has its taker's closed keys
  share too. But a key that's closed at the sender and in use at the taker keeps the ids that it had
  there.

So **with one hub,** the bytes grow no faster than the entries plus the departures. Two years of
daily keys, each changed once after its reset, with two devices lost a day, took 70 kB.

**With several hubs,** each one's keys may pay once for every departure. Two such hubs that heard
from each other every fifth day took 152 kB. It grows faster if hubs that are apart reset the same
keys in unrelated orders, since once they meet, each key may pay for all who left in between. Two
such hubs with 2,920 keys went from 237 kB for one to 1.3 MB.

### Time and memory
- **An answer or a handoff visits every entry.** An idle answer took 41 ms with a million keys. So
  the time for a whole fleet to call in can grow as the square of its size.
- Taking any message takes time for the entries plus the departures, and for the departed ids of
  just the keys that it has. One that tells of another hub's handoff also takes time for the
  replicas that its taker has caught up from.
- Your `save` writes the whole replica, however small the message is. Writing one with 10,000
  unenrolled names and a reset took about 1.4 ms.

**With one hub,** a replica's memory, and the time to write it, read it or merge all of its keys,
grow about as its entries plus its departures do, whoever reset the keys and in whatever order. A
phone of 566 kB opened and saved again in 10 MB. One that was away for a year, while 100,000 keys
were reset in a new order, took 0.2 s to read and merge its hub's update.

**With several hubs,** that only lasts while, of any two keys' departed ids, one has all of the
other's. The first merge that breaks this makes each distinct set of ids whole in memory, even if
its message is small, and so does reading bytes that break it. Memory and time then grow with the
entries plus the number of those sets times the gaps and unenrolled names in each.
- That's in proportion to the bytes where keys stay closed, or are reset together. It can be their
  square where keys are reset at different times and used again. Two hubs that each did that for
  1,000 unenrolled devices saved 243 kB, which took 263 MB to open.
- A merge takes that time for each distinct pair of sets that a key has on the two sides. So it can
  take minutes if many keys were reset in another order since the two last met.
- Replicas in one process don't share their whole sets, so each takes its own memory, and a merge
  between them is slower to repeat. One such repeat took 5.6 ms, with 2,000 gaps.

Bytes that contradict themselves are refused before any sets are worked out, unless their only fault
is that a key has a cleared entry for a device that's among its departed ids. Those cost as much to
refuse as to open. Bytes that no build wrote can cost as much as those of several hubs.

## The files
| The package | |
|-|-|
| counters.stet, catching_up.stet | These have every public call. Start here. |
| state.stet, state_*.stet | These have all that one replica has heard, with a file for each job. |
| tallies.stet | This has the entries of one counter. |
| stamps.stet, peers.stet | These record when each entry changed, and how far a replica has caught up from each other one. |
| departed/ | This has the departed ids. The top of its rosters.stet says how its files fit. |
| ids.stet, maps.stet | These have the replicas' ids, and a quick way to look in a map. |

| Only for proofs | |
|-|-|
| proved.stet, runs.stet | These state the laws of several calls, and of whole runs. |
| plain.stet, history*.stet | These have a counter whose devices never leave, and show that the real one has its value. |
| link.stet | This shows that a catch-up leaves out nothing that its taker lacks. |
| state_specs.stet | This has the terms that claims use of a state. |
| proofs/ | Stet keeps the proofs that took a long search here. |

| Tests and the rest | |
|-|-|
| *.tests | Each tests the module of the same name. |
| tests/ | These use the package as an app would, with a file for each subject. tests/model/ has the model, and tests/samples/ has earlier builds' bytes. |
| test/, full_size/ | These scripts run this page's examples, and the largest histories. |
| saved/ | Stet records the saved types here, so that old bytes still open. |
| SPEC.md, NOTES.md | These have the owner's brief, and the rules that must always hold. |

To check a change, run `stet prove --thorough`, and then `stet test --thorough --scripts`.
