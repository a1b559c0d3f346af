# Notes

## Open questions
- **May the format change, so that older builds can't read new messages?** It hasn't been changed.
  So a key that drops an entry records all the runs of departed ids afresh, as a reset does, and
  keys that then go back into use at different times each keep their own. At worst, 1,000 such keys
  with 2,000 gaps in the ids took 8.9 MB, against 91 kB with the entries left in. Writing each set
  of runs as its difference from another should mend that, but needs a new format.

## Rules that must always hold
1. Replicas that have heard the same changes report the same numbers, whatever order they heard
   them in, and however often.
2. A counter is the exact sum of the changes that were heard and not cleared. It never wraps.
3. A reset clears what its author had seen of that key, and nothing else, however late it arrives.
   A change that it hadn't seen survives.
4. A handoff never loses or doubles a count, whichever messages are lost, repeated or late.
5. A device is told that it may leave only once a permanent replica has saved its tally.
6. The state doesn't grow with the number of enrolled devices that have come and gone, within this
   limit. When a permanent replica accepts a handoff, and every change to a key that it has then
   heard of, the offer included, has been cleared, that key keeps no entry for the device, there or
   at a replica that then hears from that one. Where a key still has changes that weren't cleared,
   or its reset only arrives after the handoff, the entry may stay until that key's next reset.
7. No two devices have the same id, even after their hub restarts.

## Other rules
- A device that learns from an update that it has already left refuses changes with `Leaving`, but
  still needs a receipt before it may leave.
- If the save in `hand_off` fails, the device stays leaving, and bound to that recipient. If the one
  in `accept` fails, the tally stays taken. Either save may have reached the disk.
- If the save in `enroll` fails, that device number is skipped.
- Keys and names are any text, even empty, and are compared byte for byte.
