# Notes
README.md explains the words that are used here.

## Open questions
None.

## Rules that must always hold
1. **Agreement.** Replicas that have heard the same changes report the same numbers, whatever order
   they heard them in, and however often. Being written and read back changes none of a replica's
   values, then or after any later message, however late a reset it brings.
2. **Sums.** A counter is the exact sum of the changes that were heard and not cleared. It never
   wraps.
3. **Resets.** A reset clears what its author had seen of that key, and nothing else, however late
   it arrives. A change that it hadn't seen survives.
4. **Handoffs.** A handoff never loses or doubles a count, whichever messages are lost, repeated or
   late. A device is told that it may leave only once a permanent replica has saved its tally.
5. **Ids.** No two devices have the same id, even after their hub restarts.
6. **Catching up.** A catch-up or a short offer has the full effect of the whole message, or is
   refused and changes nothing, whatever was lost, repeated, misdelivered or restarted. That's the
   same values, then and after any later message, and the same entries dropped.
   - The one exception is a short offer from a device whose tally the hub already has, which just
     gets another receipt, after a save.
   - The asker takes every answer, in any order, unless it has restarted from a save older than its
     request, or heard that the sender has left. The answer to a fresh request is always taken.
   - A restart is from the latest save. After an old backup, catch-ups can miss changes unrefused.
7. **Saving.** No message carries a change that its sender hasn't saved, and a taker that's saved on
   each yes from `catch_up` loses nothing that a catch-up told it.
   - Updates, enrollments, offers of either kind and receipts always save first.
   - A catch-up has something to tell if it has any entry or departed id. Its sender then saves
     first. Otherwise it never saves, and the answer comes even if a save would have failed.
     README.md lists the calls that must leave a sender with nothing to tell.
   - Taking a catch-up saves nothing, and says yes just when it has something to tell, even if it's
     a repeat.
8. **The size of the state.** It doesn't grow with the number of enrolled devices that have come and
   gone, whether replicas merge or catch up. With one hub, the written state grows no faster than
   its entries plus its departures, whenever its keys are reset and used again.
   - When a hub accepts a handoff, a key that's then wholly cleared keeps no entry for the device,
     there or at a replica that then hears from that one. Where a key still has changes that weren't
     cleared, or its reset only arrives after the handoff, the entry may stay until its next reset.
   - Catching up keeps nothing more for a replica that has left. That outranks rule 9: a device that
     asks after its tally was taken may be sent its own news, and each answer from a device that's
     known to have left is as large as a first one.
9. **The size of a catch-up.** A request doesn't grow with the keys or devices. A catch-up grows
   only with the entries that changed since the asker last caught up from that sender, or since one
   enrolled the other, and with the departed ids if a device left or a key was reset meanwhile. It
   leaves out what the sender learned from the asker's catch-ups, and closed keys that a handoff
   dropped nothing from.
10. **Time and memory.** With one hub, a replica's memory, and the time to read it, write it or
    merge it, grow about as its entries plus its departures do, whichever keys were reset, in
    whatever order and by whom. With several hubs, and for bytes that are refused, a replica doesn't
    take noticeably more time or memory than it would with each distinct set of departed ids kept
    whole. But with several hubs, replicas in one process needn't share those whole sets, and may
    repeat a merge more slowly.
11. **Other builds.** What an earlier build saved or sent still opens, and means the same. An
    earlier build never reads a later one's bytes as other values. Updates, whole offers and
    receipts go both ways with the last build that had no catch-ups, and every message goes both
    ways with the builds that have them.

## Other rules
- A device that learns from another replica that it has already left refuses changes with `Leaving`,
  but still needs a receipt before it may leave.
- If the save in `hand_off` fails, the device stays leaving, and bound to that recipient. If the one
  in `accept` fails, the tally stays taken. Either save may have reached the disk.
- If the save in `enroll` fails, that device number is skipped.
- Keys and names are any text, even empty, and are compared byte for byte.
- A short offer binds the device as `hand_off` does, even if its save fails. A request that the
  device refuses to answer with one doesn't bind it.
