# Reviews

## 2027-01-08, at 049e04e

**No bug was found.**

### What was tried
- 2.9 million random calls through a built caller, beside a separate model of the rules in NOTES.md.
  After each call it compared the answer or fault, the map, every physical byte, the traffic, the
  gaps, the working set and the last decision. All agreed. Memories started at 0 to 300 bytes, with
  changes of size and window, up to eight locks, empty segments, many equal lengths, deleted numbers,
  and the least and greatest Int as offsets and lengths.
- Up to 400,000 segments: compacting among locks, refusals, forced swaps, and cutting nearly all of
  them off and reading them back. A segment of over 4 GiB kept the bytes written at its two ends
  through a swap out and back, in a memory that was grown from 10 bytes.
- Forging, copying or reusing a transfer, and editing the core, the map or the traffic from outside.
  None of those compiles.
- README.md's example, in a new project by `stet add`, and the demo. Both print what it shows.

### For the owner to decide
Each of these was seen, and could hurt a user. README.md or NOTES.md names all but 3 and 6.

1. **Another memory's transfer releases my lock.** In a memory of 8, touch a 4 and b 4, and copy the
   memory. Lock b in both, and give the copy's transfer to the first one's `unlock`. It's accepted,
   and `set_size(4)` then swaps b out while its own transfer is open. Should that be refused?
2. **Another memory's number opens my segment.** Two new memories both give out 0.0 first. A write to
   one by the other's number overwrote its segment, with no fault. A lesson that compares two
   memories side by side could do that by a slip. Should it fault?
3. **A snapshot that's taken during a transfer keeps the lock.** Lock a, copy the memory, unlock a,
   and go back to the copy. There a is still locked, and no transfer is left to end that.
4. **A dropped transfer locks its segment for good, and now holds the size up too.** In a memory of 8,
   touch a 2, lock b 2, and let a bad offset's fault pass up before `unlock`. From then on `delete(b)`
   and `set_size(3)` fault with `locked`. Should the compiler refuse code that can drop one?
5. **A size that the host can't supply ends the lesson.** `set_size(1 << 50)` stops the program with
   "ran out of memory", which isn't a `Fault`. Should there be a largest size?
6. **Changes of size that cross a power of two are slow in a large memory.** Taking 1 KiB away and
   giving it back, 1,000 times with no segment cut off, took 19 s in a memory of 64 MiB. It took under
   1 ms in one of 63 or 65 MiB. At 1 MiB it took 67 ms, and at 16 KiB 1 ms, so a lesson of ordinary
   size won't notice, and it isn't counted as a bug.
7. **Work on every segment of a very large memory takes quadratic time.** Deleting 400,000 present
   segments took 115 s oldest first, and 0.07 s newest first. 100,000 took 5 s, oldest first. After a
   full memory of 100,000 was halved, touching each once under window 1,000 took 26 s. README.md gives
   the cost of each such call, so this isn't counted as a bug. Do lessons get that large?

NOTES.md's open question stands. One locked byte at address 8 of 10 makes `set_size(5)` fault with
`locked`, though the rest of the memory is free.

## 2027-01-08, a second review, at 227c2e2

**No bug was found.** This review looked where the one above didn't.

### What was tried
- One slot taken through all its generations, by 2^32 real creations and deletions. It was retired,
  and neither its first number nor its last ones opened a successor. After 2^32 uses, the working set
  was still in order, and a forced swap went by the right window.
- Sixteen tasks sharing one memory as devices, each filling its `buffer` a byte at a time, with
  changes of size and window and compactions between the bytes. In 28,000 transfers, no locked segment
  moved and no wrong byte was read back.
- Writing a memory's own `core` or `buffer` back into it, and one buffer into another. The compiler
  asks for a copy, and the bytes are then right. Writing through `buffer` changes no snapshot.
- A million segments through a memory of 64 bytes, a size raised to 16 MiB and lowered again a byte at
  a time, and up to eight segments grown in turn by a byte until they filled the memory. Each took 2 s
  or less, and the segments kept their bytes.
- 4,000 lessons that take memory away and give it back, to see whether the thrashing ends. See case 8.
- `stet release`, and the tests as JavaScript and as Wasm, which all pass. The benchmark is near
  README.md's figures.

### For the owner to decide
Each of these was seen. They're numbered on from the cases above.

8. **Giving the memory back needn't end the thrashing, under a window of 0.** In a memory of 10, touch
   a 3, b 3, c 2 and d 2, which all fit. Set the size to 6, touch them in turn, and set it back to 10.
   In every round of touches from then on, c and d swap each other out of `dd.bbbaaa.`,
   since that costs 2 and the slide that would end it costs 6. That's the rule of fewest bytes, so it
   isn't counted as a bug, but it spoils the ticket's lesson. Of 500 random workloads of eight
   segments, 333 still thrashed after 1,000 rounds in a memory that just held them, 22 with 5% to
   spare, and none with 25% or under window 100. In the small case, one `compact()` or a window of 10
   ends it. Should README.md tell an instructor so?
9. **Going back to a snapshot gives a deleted number out again.** Copy a new memory, create a and
   delete it, go back to the copy, and create b. Both are 0.0, and a's number reads b's bytes. It's
   case 2 as a lesson with an undo would meet it. Is such a number one from another memory?
10. **A segment's number can be made up.** After a is deleted and b created, a caller's
    `Segment { ..a, generation: a.generation + 1 }` compiles, and reads b. `core` shows every present
    byte anyway, including a deleted segment's. Will any lesson treat a number as protection?
11. **The backing store has no limit, and keeps segments that were never written.** Loading one byte
    from each of 2,000 new segments of 1 MiB, in a memory of 1 MiB, took 2 GiB of the host's memory.
    NOTES.md names this. Should there be a limit, with a fault?

For a maintainer: `stet test --coverage` fails at layout.tests:40, a test that breaks a
`proved require` on purpose. The gate doesn't use that flag, and a user can't make that call.
