# Notes

## Open questions
- **May a device count before it has ever reached a permanent replica?** SPEC.md doesn't say.
  It may, under a name of its own, but that name is then remembered for good. Only the numbered ids
  that permanent replicas give out can be forgotten without a late message bringing a tally back.
- **May a device switch to another permanent replica in the middle of a handoff?** It may not. The
  first may have taken the tally and lost the receipt, and the second would then count it again.
- **What if a reset arrives after the tally that it cleared was handed off?** It still clears
  exactly what its author saw. To allow that, a reset keeps its record of each device until that
  key is reset again by a replica that knows the device has left.

## Rules that must always hold
1. Replicas that have heard the same changes report the same numbers, whatever order they heard
   them in, and however often.
2. A counter is the exact sum of the changes that were heard and not cleared. It never wraps.
3. A reset clears what its author had seen of that key, and nothing else. A change that it hadn't
   seen survives.
4. A handoff never loses or doubles a count, whichever messages are lost, repeated or late.
5. A device is told that it may leave only once a permanent replica has saved its tally.
6. The state doesn't grow with the number of enrolled devices that have come and gone.

## Other rules
- A device that learns from an update that it has already left refuses changes with `Leaving`, but
  still needs a receipt before it may leave.
- If the save in `hand_off` fails, the device stays leaving, and bound to that recipient. If the one
  in `accept` fails, the tally stays taken. Either save may have reached the disk.
- If the save in `enroll` fails, that device number is skipped.
- Keys and names are any text, even empty, and are compared byte for byte.
