# Reviews

## 2027-01-07, of 205be4a
**No bug found.**

### What I tried
- About 19,000 random runs beside a model of my own, with up to 3 hubs and 12 replicas, and every
  replica and message passed through bytes. They had crashes, lost, repeated and late messages,
  requests to oneself, empty and odd names, and sums beyond 64 bits. Over half mixed this build with
  the six earlier ones, and upgraded replicas on the way. Every value was right, every device could
  leave, and hubs that were up to date answered each other without saving.
- Each kind of message or save read as each other kind, and a save and a catch-up cut at every byte.
  All were refused. With each of their bits flipped in turn, nothing panicked.
- README.md's two examples, in a new program that added the package.
- A million keys (no call took 3 s), a key of 1 MB, and 20,000 voters on one key.

### For the owner to decide
README.md or NOTES.md allows each of these, but they could hurt a user. The worst is first.
1. **A hub may never save what a phone told it.** H enrolls A. 100 times, A adds 1 to "x", H catches
   up from A, and A from H. H restarts, and reads 0, where the last build read 100. If A is lost
   before they next meet, so are its counts. An app that relied on answers to save now needs its own
   save, though the ticket says that apps needn't change their calls.
2. **A small save can take gigabytes to open, on a phone too.** Each of 5,000 unenrolled devices
   adds to its own key and hands off, and H resets that key and adds 1. A device that H then enrolls
   is 531 kB, and opening it and saving it again took 1.6 GB. With 10,000 enrolled devices that
   leave and as many that are lost, it's 858 kB and 1.2 GB.
3. **An id that's used twice loses counts, and the device still gets its receipt.** An unenrolled
   "k" adds 5 and leaves, and a second "k" adds 3 and leaves. H reads 5. The same happens if a new
   `Device` is delivered twice, or restored from an old backup (that one is already settled).
4. **After an old backup, catch-ups stay wrong without a refusal.** H is backed up, adds 1 to "x"
   three times, and A catches up. H is restored, and adds 7 to "y". Ten exchanges later, with other
   changes getting through, A still lacks "y" and H lacks "x". H could have noticed, since A's first
   request was for a version that it hadn't reached.
5. **Hubs that were apart grow when they meet.** Two that reset the same 2,920 keys in unrelated
   orders went from 237 kB for one to 1.3 MB.
6. **Each call visits every entry, so a whole fleet's calls take the square.** 20,000 voters took
   39 s to leave a closed poll, with saves that did nothing. With a million keys of one entry each,
   an idle answer took 49 ms, where README.md gives 8 ms for a million entries.

These two are already settled, and are as README.md says. A misspelled recipient binds a device for
good. And 114 of the 3,984 single flipped bits in a hub's save opened with other values.
