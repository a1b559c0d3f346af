# Notes

## Open questions
None.

## Rules that must always hold
1. Replicas that have heard the same changes report the same numbers, whatever order they heard
   them in, and however often.
2. A counter is the exact sum of the changes that were heard and not cleared. It never wraps.
3. A reset clears what its author had seen of that key, and nothing else, however late it arrives.
   A change that it hadn't seen survives.
4. A handoff never loses or doubles a count, whichever messages are lost, repeated or late.
5. A device is told that it may leave only once a permanent replica has saved its tally.
6. The state doesn't grow with the number of enrolled devices that have come and gone, within this
   limit. When a permanent replica accepts a handoff, and every change to a key that it has then
   heard of, the offer included, has been cleared, that key keeps no entry for the device, there or
   at a replica that then hears from that one. Where a key still has changes that weren't cleared,
   or its reset only arrives after the handoff, the entry may stay until that key's next reset.
7. No two devices have the same id, even after their hub restarts.
8. With one hub, the written state grows no faster than its entries plus its departures, whenever
   its keys are reset and used again.
9. Being written and read back changes none of a replica's values, then or after any later message,
   however late a reset it brings.
10. What an earlier build saved or sent still opens, and means the same. An earlier build never
    reads a later one's bytes as other values.
11. A catch-up or a short offer has the full effect of the whole message, or is refused and changes
    nothing, whatever was lost, repeated, misdelivered or restarted. That's the same values, then
    and after any later message, and the same entries dropped. The one exception is a short offer
    from a device whose tally the hub already has, which just gets another receipt, after a save.
    A restart is from the latest save. After an old backup, catch-ups can miss changes unrefused.
12. Catching up never makes the state grow with the devices that have come and gone. Nothing more is
    kept for a replica that has left. That outranks rule 14: a device that asks after its tally was
    taken may be sent its own news, and each answer from a device that's known to have left is as
    large as a first one.
13. The asker takes every answer, in any order, unless it has restarted from a save older than its
    request, or heard that the sender has left. The answer to a fresh request is always taken.
14. A request doesn't grow with the keys or devices. A catch-up grows only with the entries that
    changed since the asker last caught up from that sender, or since one enrolled the other, and
    with the departed ids if a device left or a key was reset meanwhile. It leaves out what the
    sender learned from the asker's catch-ups, and closed keys that a handoff dropped nothing from.
15. Updates, whole offers and receipts have the format that they had before there were catch-ups.
16. No message carries a change that its sender hasn't saved. Updates, enrollments, offers of either
    kind and receipts always save first, and so does a catch-up that has something to tell.
17. An answer with nothing to tell, which is one with no entries and no departed ids, never saves,
    and comes even if a save would have failed. A sender has nothing to tell if, since the asker
    last caught up from it or one enrolled the other, it has only heard what it already knew or
    changes to counters from the asker's own catch-ups, added 0, reset a key that it has never heard
    of, enrolled other devices or answered other requests. The first answer between two other
    replicas, the first after an upgrade, and any to or from a device that has left may still save.
18. Requests and catch-ups work in both directions with the build in which every answer saved.
19. Taking a catch-up saves nothing, and says yes just when it has any entry or departed id, even if
    it's a repeat. So a taker that's saved on each yes loses nothing that a catch-up told it.
20. With one hub, a replica's memory, and the time to read it, write it or merge it, grow about as
    its entries plus its departures do, whichever keys were reset, in whatever order and by whom.
    With several hubs, and for bytes that are refused, a replica doesn't take noticeably more
    time or memory than it would with each distinct set of departed ids kept whole.

## Other rules
- A device that learns from an update that it has already left refuses changes with `Leaving`, but
  still needs a receipt before it may leave.
- If the save in `hand_off` fails, the device stays leaving, and bound to that recipient. If the one
  in `accept` fails, the tally stays taken. Either save may have reached the disk.
- If the save in `enroll` fails, that device number is skipped.
- Keys and names are any text, even empty, and are compared byte for byte.
- A short offer binds the device as `hand_off` does, even if its save fails or the hub refuses it.
  A request that the device refuses to answer with one doesn't bind it.
