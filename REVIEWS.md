# Reviews

## 2027-01-08, after "Watch one fault"
One small bug, in the memory that `save` needs from C. No wrong count, time, eviction or watch was found.

### What was tried
All of this used the freestanding C library, apart from the last line.
- 17 million calls, 300,000 restarts and 94,000 power cuts, against a new model written from README.md and NOTES.md, with its own reader and writer of saves. They had keys that all collide, tied and extreme times, saturated counts, save numbers that wrap, and watches and floods before and after a restore. Every answer agreed.
- A power cut at every byte of an erase, and with each byte of a write left half written. A restart always gave that save or the one before.
- Every flipped bit of two tallies, 30,000 tallies with random damage, and as many altered saves with a right CRC. Nothing crashed or hung.
- README.md's examples in Stet, from a new project, and the demo, the timings and the stack sizes.

### Bugs
1. **From C, `save` needs about 530 bytes more stack than README.md says.**
   - Input: restore from blank areas, save to A, and record one fault. Then call a function like `save` in hosts/c/firmware.c, which keeps the result of `faulttally_Tally_save` in a local and copies its bytes to the area. Run that on a small stack above a guard page (x86-64, gcc 12, `-O2`).
   - Right answer: it fits in about 1,000 bytes. "Further memory" gives "about 470 of stack, and 528 for its result" as what the call needs, and firmware will size its stack by that.
   - What happened: it crashed with 1,024, 1,100, 1,400 and 1,500 bytes, and ran with 1,600. With a full table, a painted stack showed about 1,530 bytes used at `-O2` and `-Os`, and 1,580 at `-O0`. That's more than README.md's largest figure, 1,400 for `restore`, which was right.

### For the owner to decide
None of these breaks a stated rule, but each can cost a technician something. The first isn't in README.md.
1. **An area that's misread at the restore loses its history for good, even if it reads well afterward.** A holds an older save, and B the newest, with a critical fault counted 3 times. One bit of B is misread during `restore`, which reports B spoiled and uses A. B then reads well, but the next `save` names A and outranks B, though nothing new was recorded. The one after that writes over B, and the critical fault is in neither area. If both are misread as blank, an empty save takes over. Should `save` refuse when it sees a newer good save than the one that was restored, or should README.md tell firmware to read a spoiled area again?
2. **Damage that `check` can't see is saved as good.** Of the 4,096 flipped bits of a full tally, 768 were noticed, 360 were harmless, and 2,968 changed an entry, a total or the watch, and came back after a restart. One lost the critical entry, and 16 changed or dropped the watch.
3. **One broken link stops all saving.** With a critical fault recorded since the last save, one flipped bit in a link made `save` fail, though every entry could still be read. After a restart, that fault was gone. Another critical fault, recorded after the damage, reached only its total, and was gone too. No call carries what `each_entry` reads out into a new tally with its counts.
4. **A watched fault gets no entry if every entry is more serious.** With 32 serious entries, a watched minor fault occurred 500 times, and showed only in its total. This is the open question in NOTES.md.
5. **A saved watch doesn't protect start-up occurrences.** The watched minor fault is saved with count 1. At the next start it occurs 5 times, and then 32 other minor faults do, before the restore. Its entry ends up at 1, with the 5 in its total.
6. **After the clock wraps, new minor faults evict each other.** With 32 minor entries from just before the wrap, two new faults took turns 50 times each. One ended with count 1 and the other with no entry, while 31 stale entries stayed.

An area copied from another machine hid this one's history, and the next save wrote over it, as README.md warns. The owner has already settled that.
