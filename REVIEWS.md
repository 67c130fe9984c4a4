# Reviews

## 2027-01-08, after "Watch one fault"
One small bug, in the memory that `save` needs from C. No wrong count, time, eviction or watch was found.

### What was tried
All of this used the freestanding C library, apart from the last line.
- 17 million calls, 300,000 restarts and 94,000 power cuts, against a new model written from README.md and NOTES.md, with its own reader and writer of saves. They had keys that all collide, tied and extreme times, saturated counts, save numbers that wrap, and watches and floods before and after a restore. Every answer agreed.
- A power cut at every byte of an erase, and with each byte of a write left half written. A restart always gave that save or the one before.
- Every flipped bit of two tallies, 30,000 tallies with random damage, and as many altered saves with a right CRC. Nothing crashed or hung.
- README.md's examples in Stet, from a new project, and the demo, the timings and the stack sizes.

### Bugs
1. **From C, `save` needs about 530 bytes more stack than README.md says.**
   - Input: restore from blank areas, save to A, and record one fault. Then call a function like `save` in hosts/c/firmware.c, which keeps the result of `faulttally_Tally_save` in a local and copies its bytes to the area. Run that on a small stack above a guard page (x86-64, gcc 12, `-O2`).
   - Right answer: it fits in about 1,000 bytes. "Further memory" gives "about 470 of stack, and 528 for its result" as what the call needs, and firmware will size its stack by that.
   - What happened: it crashed with 1,024, 1,100, 1,400 and 1,500 bytes, and ran with 1,600. With a full table, a painted stack showed about 1,530 bytes used at `-O2` and `-Os`, and 1,580 at `-O0`. That's more than README.md's largest figure, 1,400 for `restore`, which was right.

### For the owner to decide
None of these breaks a stated rule, but each can cost a technician something. The first isn't in README.md.
1. **An area that's misread at the restore loses its history for good, even if it reads well afterward.** A holds an older save, and B the newest, with a critical fault counted 3 times. One bit of B is misread during `restore`, which reports B spoiled and uses A. B then reads well, but the next `save` names A and outranks B, though nothing new was recorded. The one after that writes over B, and the critical fault is in neither area. If both are misread as blank, an empty save takes over. Should `save` refuse when it sees a newer good save than the one that was restored, or should README.md tell firmware to read a spoiled area again?
2. **Damage that `check` can't see is saved as good.** Of the 4,096 flipped bits of a full tally, 768 were noticed, 360 were harmless, and 2,968 changed an entry, a total or the watch, and came back after a restart. One lost the critical entry, and 16 changed or dropped the watch.
3. **One broken link stops all saving.** With a critical fault recorded since the last save, one flipped bit in a link made `save` fail, though every entry could still be read. After a restart, that fault was gone. Another critical fault, recorded after the damage, reached only its total, and was gone too. No call carries what `each_entry` reads out into a new tally with its counts.
4. **A watched fault gets no entry if every entry is more serious.** With 32 serious entries, a watched minor fault occurred 500 times, and showed only in its total. This is the open question in NOTES.md.
5. **A saved watch doesn't protect start-up occurrences.** The watched minor fault is saved with count 1. At the next start it occurs 5 times, and then 32 other minor faults do, before the restore. Its entry ends up at 1, with the 5 in its total.
6. **After the clock wraps, new minor faults evict each other.** With 32 minor entries from just before the wrap, two new faults took turns 50 times each. One ended with count 1 and the other with no entry, while 31 stale entries stayed.

An area copied from another machine hid this one's history, and the next save wrote over it, as README.md warns. The owner has already settled that.

## 2027-01-08, a second look
No new bug. The bug above is still open.

### What was tried
The review above tried the rules from C. This one tried the other callers, the version before the watch, and storage that misbehaves.
- 450,000 random calls, with colliding keys, extreme times, watches, restarts and power cuts. The Python, Go and JavaScript builds gave the same answers and saves as C. So did C before its start-up code has run, when it uses the code for the oldest processors. Valgrind found nothing.
- 4.5 million calls against the version before "Watch one fault", with nothing watched. Outcomes and saves were identical, and recording was no slower. That version also restores a save that has a watch.
- From a new Stet project: copying a tally, both refusals, listing tied entries across a restart, and removing every entry. From Python: a short area, times out of range, and a `visit` that raises or changes the tally.
- From C: areas at odd addresses, one area passed as both, the header as C++, and the stack of `restore`, `record`, `remove`, `get`, `watch`, `check` and `each_entry`.

**For whoever mends "Further memory":** linked as in test/hosts.sh, a first `restore` used about 4,000 bytes of stack, and crashed with 3,072 (x86-64, gcc 12, `-O2`). With `-z now` or `-static` it ran in README.md's 1,400, so the rest is the dynamic loader's. The generated header asks for `-z now`, but README.md and the script don't.

### For the owner to decide
Each of these needs bad storage or a slip by the firmware, so I don't count it as a bug. But each can lose or falsify history, and README.md warns of none.
1. **If an area is read in place, one misread bit can get past the CRC.** README.md offers reading in place, to save 1,024 bytes, and `restore` then reads the same byte several times. A held a critical fault with count 3, and B was blank. I made just one of those reads wrong. The generated header forbids memory that changes during a call, but should README.md say to copy storage that can misread? Depending on the read and the bit, `restore` did one of these, or else gave the right tally:
   - It reported A good, and gave count 1 or 32,771, or turned the fault into a minor one. `check` passed, and the next save kept the wrong entry.
   - It reported A good but used neither area. The next save was empty, and took over.
   - With two bits wrong, it succeeded and left a tally that failed `check`.
2. **One worn area stops all saving.** A has a good save, and B no longer takes writes. A critical fault was recorded and saved 100 times, and every save named B. A restart reported both areas good, and had no such fault. With one stuck bit in B, the same was lost, and B was reported spoiled. Calling `save` again after a write would show this, since there'd still be something to write. Should README.md tell firmware to do that?
3. **A misread during `save` sends it over the newest save.** B is the newest, with a critical fault counted 3 times, and A is older. With one bit of B misread, `save` named B. After a power cut at byte 100, a restart gave A, from two saves back, without the fault.
4. **A second tally buries the first one's save.** Two tallies, such as a bootloader's and the application's, are restored from the same areas. One records a critical fault and saves. The other, which has recorded nothing, then has something to write, and a restart has no such fault. Both calls were given what the areas held.
5. **A history that stops changing may have just one copy.** After the first save, 100 restarts had nothing to write, so B stayed blank. One flipped bit in A then lost everything. That's the price of sparing the storage.
6. **One bad time is there for good.** A fault was recorded at 4,294,967,295, as from a clock that returns -1, and then removed. Its total keeps that time through a restart, so `latest_time` does too. README.md's `switched_on + 1200` then panics with an overflow, and only dropping the whole history clears it.
