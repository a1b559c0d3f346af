# Notes

## Open questions
- **May the format change, so that older builds can't read new messages?** It hasn't been changed.
  So a reset records all the departed ids, as does a key that drops an entry, and keys that then go
  back into use at different times each keep their own. The state then grows as those keys times the
  gaps in the ids, with no limit: 1,000 keys and 2,000 gaps took 9 MB, against 91 kB with the
  entries left in. Two years of daily keys, each changed once after its reset, with two devices lost
  a day, took 3.2 MB, against 61 kB if they stay closed. A replica that resets such keys but only
  ever listens took 3.1 MB. Writing each set of ids as its difference from another should mend
  these, but needs a new format.
- **Should a hub refuse an offer from an old backup of a device?** Callers must never restore one,
  and the hub can't tell. If one counts on and hands off after the original has, it's told that it
  may leave, and its new counts are lost. If it picks another hub, its old counts are doubled.
  Noticing the first would take a record of each departed device, against rule 6.
- **What should a device do if its recipient is gone for good, or misspelled?** It stays leaving for
  ever, though it can still share its counts. Letting it choose again could double them, unless the
  hubs first agreed that the recipient hadn't taken them.
- **Should messages and saves carry a checksum?** That's left to the caller. In one small update, 27
  of the 872 one-bit errors were read and gave wrong values. A checksum needs a new format.

## Rules that must always hold
1. Replicas that have heard the same changes report the same numbers, whatever order they heard
   them in, and however often.
2. A counter is the exact sum of the changes that were heard and not cleared. It never wraps.
3. A reset clears what its author had seen of that key, and nothing else, however late it arrives.
   A change that it hadn't seen survives.
4. A handoff never loses or doubles a count, whichever messages are lost, repeated or late.
5. A device is told that it may leave only once a permanent replica has saved its tally.
6. The state doesn't grow with the number of enrolled devices that have come and gone, within this
   limit. When a permanent replica accepts a handoff, and every change to a key that it has then
   heard of, the offer included, has been cleared, that key keeps no entry for the device, there or
   at a replica that then hears from that one. Where a key still has changes that weren't cleared,
   or its reset only arrives after the handoff, the entry may stay until that key's next reset.
7. No two devices have the same id, even after their hub restarts.

## Other rules
- A device that learns from an update that it has already left refuses changes with `Leaving`, but
  still needs a receipt before it may leave.
- If the save in `hand_off` fails, the device stays leaving, and bound to that recipient. If the one
  in `accept` fails, the tally stays taken. Either save may have reached the disk.
- If the save in `enroll` fails, that device number is skipped.
- Keys and names are any text, even empty, and are compared byte for byte.
