# Reviews

## 2027-01-07, of 69b3641
**One bug, of speed.** No value was wrong. This review looked where the one below didn't.

### Bug: a merge takes over a minute if the keys were reset in another order since the last one
**Input.** There's one hub, H, and saves do nothing. To "bill" a key, H resets it and adds 1.
1. 10,000 unenrolled devices hand off to H, and H adds 1 to each of 100,000 keys.
2. On each of 365 days, one more such device hands off, and H bills the next 365th of the keys.
3. H enrolls A, which stays offline and changes nothing.
4. Step 2 is repeated, with the keys in the same order, or else shuffled.
5. A merges H's update, or catches up from H, or hands off to H by a whole offer.

**Right answer.** Under a second, in either order. README.md says that the time to "merge all of its
keys" grows with a replica's entries plus the number of its distinct sets of departed ids times the
gaps and names in each. Those are the same in both orders: each side has about 365 sets, and the
update is 6,485,845 bytes. README.md's warning about unrelated orders is of size, for several hubs.

**What it did,** in an optimized build:

| | Same order | Shuffled |
|-|-|-|
| Reading the update | 0.3 s | 0.5 s |
| `A.merge` | 0.3 s | **72 s** |
| `A.catch_up` | 0.4 s | **74 s** |
| `H.accept`, during which H can serve nobody | 0.3 s | **24 s** |

- Enrolled devices do it too. With one lost for each that hands off, and 20,000 of each in step 1,
  those three calls took 75 s, 83 s and 41 s, against about half a second or less.
- It needs no shuffle, nor a year offline. For 540 days, 30 unenrolled devices left each day, and
  each of 50,000 keys had a 1 in 90 chance of being billed. A phone's 4 MB save opened in 0.3 s, but
  `catch_up` took 1.6 s after a week away, 9 s after 30 days and 28 s after 180.
- A quicker case has 5,000 devices, 20,000 keys and 180 days. `merge` took 5.5 s against 0.06 s.

### What else I tried
- 1,840 long random runs beside a model of my own, with up to 5 hubs and about 100 replicas each
  (550 in the longest), so that the departed ids had many gaps. They had crashes, lost, repeated and
  late messages, and failed saves that did or didn't reach the disk. Messages went as values, as
  bytes or both ways. Every value was right and every device could leave. Once all had caught up,
  no answer between replicas that weren't leaving saved.
- In 300 of those, that a replica that's written and read back answers with the same entries.
- Six of those runs built as JavaScript, where they passed too.
- README.md's exchange and short handoff with `io.save`, on a simulated disk with crashes, errors
  and a power cut, and `accept` in a canceled task. No device was let go before its tally was saved.

### For the owner to decide
README.md or NOTES.md allows both of these, but they could hurt a user.
1. **A device can leave with another's counts undelivered.** A adds 5, and H takes its short offer,
   but the receipt is lost. A hears that B added 3, makes another short offer, and may leave. H reads
   5, where a whole offer gives 8. If B is lost, so are the 3. This is the exception in rule 11.
2. **One reset can make a catch-up as large as an update.** After 10,000 unenrolled devices have left
   a hub with one key, an add reaches a phone in 94 bytes. Each reset takes 437,878, though nobody
   has left since the phone last caught up.

## 2027-01-07, of 205be4a
**No bug found.**

### What I tried
- About 19,000 random runs beside a model of my own, with up to 3 hubs and 12 replicas, and every
  replica and message passed through bytes. They had crashes, lost, repeated and late messages,
  requests to oneself, empty and odd names, and sums beyond 64 bits. Over half mixed this build with
  the six earlier ones, and upgraded replicas on the way. Every value was right, every device could
  leave, and hubs that were up to date answered each other without saving.
- Each kind of message or save read as each other kind, and a save and a catch-up cut at every byte.
  All were refused. With each of their bits flipped in turn, nothing panicked.
- README.md's two examples, in a new program that added the package.
- A million keys (no call took 3 s), a key of 1 MB, and 20,000 voters on one key.

### For the owner to decide
README.md or NOTES.md allows each of these, but they could hurt a user. The worst is first.
1. **A hub may never save what a phone told it.** H enrolls A. 100 times, A adds 1 to "x", H catches
   up from A, and A from H. H restarts, and reads 0, where the last build read 100. If A is lost
   before they next meet, so are its counts. An app that relied on answers to save now needs its own
   save, though the ticket says that apps needn't change their calls.
2. **A small save can take gigabytes to open, on a phone too.** Each of 5,000 unenrolled devices
   adds to its own key and hands off, and H resets that key and adds 1. A device that H then enrolls
   is 531 kB, and opening it and saving it again took 1.6 GB. With 10,000 enrolled devices that
   leave and as many that are lost, it's 858 kB and 1.2 GB.
3. **An id that's used twice loses counts, and the device still gets its receipt.** An unenrolled
   "k" adds 5 and leaves, and a second "k" adds 3 and leaves. H reads 5. The same happens if a new
   `Device` is delivered twice, or restored from an old backup (that one is already settled).
4. **After an old backup, catch-ups stay wrong without a refusal.** H is backed up, adds 1 to "x"
   three times, and A catches up. H is restored, and adds 7 to "y". Ten exchanges later, with other
   changes getting through, A still lacks "y" and H lacks "x". H could have noticed, since A's first
   request was for a version that it hadn't reached.
5. **Hubs that were apart grow when they meet.** Two that reset the same 2,920 keys in unrelated
   orders went from 237 kB for one to 1.3 MB.
6. **Each call visits every entry, so a whole fleet's calls take the square.** 20,000 voters took
   39 s to leave a closed poll, with saves that did nothing. With a million keys of one entry each,
   an idle answer took 49 ms, where README.md gives 8 ms for a million entries.

These two are already settled, and are as README.md says. A misspelled recipient binds a device for
good. And 114 of the 3,984 single flipped bits in a hub's save opened with other values.
