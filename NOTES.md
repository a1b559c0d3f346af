# Notes

## Open questions
- **Which figures did the ticket mean in cases 6 and 7?** It gives 1110, 1100 and 1000, which need a
  bill that adds 1,000. But it says that a bill adds 1, which gives 111, 101 and 1, and after G's
  reset 101, 101 and 1. Rule 2 allows nothing else, so case 6 is tested with both amounts.

## Rules that must always hold
1. Replicas that have heard the same changes report the same numbers, whatever order they heard
   them in, and however often.
2. A counter is the exact sum of the changes that were heard and not cleared. It never wraps.
3. A reset clears what its author had seen of that key, and nothing else, however late it arrives.
   A change that it hadn't seen survives.
4. A handoff never loses or doubles a count, whichever messages are lost, repeated or late.
5. A device is told that it may leave only once a permanent replica has saved its tally.
6. The state doesn't grow with the number of enrolled devices that have come and gone, within this
   limit. When a permanent replica accepts a handoff, and every change to a key that it has then
   heard of, the offer included, has been cleared, that key keeps no entry for the device, there or
   at a replica that then hears from that one. Where a key still has changes that weren't cleared,
   or its reset only arrives after the handoff, the entry may stay until that key's next reset.
7. No two devices have the same id, even after their hub restarts.
8. With one hub, the written state grows no faster than its entries plus its departures, whenever
   its keys are reset and used again.
9. Being written and read back changes none of a replica's values, then or after any later message,
   however late a reset it brings.
10. What an earlier build saved or sent still opens, and means the same. An earlier build never
    reads a later one's bytes as other values.

## Other rules
- A device that learns from an update that it has already left refuses changes with `Leaving`, but
  still needs a receipt before it may leave.
- If the save in `hand_off` fails, the device stays leaving, and bound to that recipient. If the one
  in `accept` fails, the tally stays taken. Either save may have reached the disk.
- If the save in `enroll` fails, that device number is skipped.
- Keys and names are any text, even empty, and are compared byte for byte.
