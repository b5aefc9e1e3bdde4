# Segments Without Pages

This package lets an instructor show students how virtual memory worked without pages. It simulates a
memory of variable-size segments, which can grow, slide together or be swapped out whole behind their
users' backs. It reports the bytes that it moves, and the memory that's stranded in gaps. You can run
its demo, or import it into a Stet program to write a lesson of your own.

An address is a segment's number and an offset. It's checked against the segment's *descriptor*, which
holds the segment's base and length. A segment is *present* while it lies in the memory. It's *absent*
until it's first touched, and while it's swapped out to the *backing store*.

Touching an absent segment brings it in, and that's called an *arrival*. If no gap fits the segment,
the memory weighs sliding a group of neighbors together against swapping a group out, and does
whichever moves fewer bytes.

## The demo

Run this in the package's folder:

    stet run demo/main.stet

It first draws a small memory after each step. A letter is a byte of that segment, a capital means that
the segment is locked, and a dot is a free byte. It begins like this:

    memory                            moved  stranded
    aaaaaaabbbbcccddddeeeeeffffff...      0      0     six segments are touched
    aaaaaaa....ccc....eeeeeffffff...      0      7     b and d are deleted
    aaaaaaacccggggggg.eeeeeffffff...      3      1     g needs 7: slide (slide 3, swap 3)
    aaaaaaaCCCggggggg.eeeeeffffff...      3      1     c is locked for a transfer
    aaaaaaaCCCggggggghhhh..ffffff...      8      2     h needs 4: swap_out (slide 11, swap 5)

It then runs one workload in memories of five sizes. It ends with 20,000 touches on 46 segments in
48 KiB, 90% of them on six small, busy ones. Each row has a different *window*, which tells the memory
to keep the segments that had that many of the latest uses:

            window      arrivals  of busy ones  forced swaps   bytes moved
                 0        11,588        10,597             0    11,696,378
                 5         1,299           188             0     3,745,998
                20         1,061            10             0     3,504,638
                50         1,032             6             0     3,629,781
               200           900             6            43     4,292,637
             1,000           837             6           620     6,628,668

## Writing a lesson

If this package's folder is called segments, run these beside it to make a project that uses it:

    stet new lesson tool empty
    cd lesson
    stet add ../segments school/segments
    echo '  may use Random.bytes' >>package.stet

The last command puts a grant below the package's line in package.stet. It's needed because each new
memory draws a random id, to tell its numbers from another's. The package reaches no file or network,
and its answers and printed numbers are the same in every run.

Put this in src/main.stet:

    import school/segments { Memory }

    fn main() {
      var memory = Memory.new(100)
      notes = memory.create(40)
      memory.write(notes, 0, "hello")

      // These don't both fit, so touching the second swaps the first out.
      picture = memory.create(80)
      memory.store(picture, 79, 1)

      Console.print(memory.read(notes, 0, 5).utf8_lossy())
      Console.print("{memory.traffic.bytes_moved()} moved")
      _ = memory.load(notes, 40) catch fault {
        Console.print("{fault}")
      }
    }

Then `stet run` prints:

    hello
    160 moved
    the offset is outside the segment

## The calls

| Call | What it does |
|-|-|
| `Memory.new(capacity)` | Makes an empty memory whose size is that many bytes |
| `create(length)`, `delete(segment)` | Makes a segment of zeros, which is absent until it's touched, or ends one |
| `load`, `store`, `load_word`, `store_word`, `read`, `write` | Accesses a byte, eight bytes or a range, at a segment and an offset |
| `resize(segment, length)` | Shrinks or grows a segment. To grow, it pushes its neighbors away or moves itself |
| `lock(segment)`, `buffer(transfer)`, `unlock(transfer)` | Holds a segment still while a device uses its physical bytes |
| `swap_out(segment)`, `compact()` | Moves things by hand |
| `set_size(size)`, `core.size` | Adds memory or takes it away at the top, and gives its size now |
| `set_window(window)`, `window` | How many of the latest uses make up the working set. It starts at 0 |
| `clock()`, `descriptor(segment)?.last_use` | The number of uses so far, and what it was at a segment's last use |
| `working_set()` | Its `members`, most recently used first, and `bytes`, the total of their lengths |
| `traffic` | The bytes slid, swapped out and swapped in so far, `bytes_moved()`, their sum, and the counts of `arrivals` and `forced_swaps` |
| `gaps()` | The gaps' count, total and largest, and `stranded()`, the free bytes outside the largest |
| `last_decision` | How room was last found, the cost of the best slide and the best swap that were weighed, the `window` that it went by, and the other segments that it `displaced` |
| `descriptor(segment)`, `blocks()`, `core` | Looks at a descriptor, the memory's map or its bytes, without touching anything |

A call that can't be done fails with a `Fault`, and changes nothing. NOTES.md has the finer rules.

### Numbers

A segment's number can be copied, compared with `==`, printed and used as a key, and its `slot` and
`generation` can be read. A program that makes one up, or alters one, doesn't build. Numbers don't
keep bytes secret, though. `core` shows all of the memory, including what a deleted segment has left.

### Transfers

`lock` brings a segment in and returns a *transfer*, which holds the segment still, as a device needs
while it reads or writes the physical bytes in `buffer`.

Each transfer has to be passed to `unlock`. A program that could lose one, on any path that returns
or faults, doesn't build. So if a call in between can fault, end the transfer before passing that up:

    fn fill_with_byte(edit memory: Memory, target: Segment, source: Segment, offset: Int) {
      transfer = memory.lock(target)
      byte = memory.load(source, offset) catch fault {
        memory.unlock(transfer)
        fail fault
      }

      memory.buffer(transfer).fill(byte)
      memory.unlock(transfer)
    }

Several can be kept in a `List<Transfer>`, and ended in any order. `memory.unlock(transfers.remove(at))`
ends one, and `for transfer in take transfers { memory.unlock(transfer) }` ends the rest. A list
that's already empty is ended by `transfers.drop_empty()`. A panic ends no transfer.

### The working set

Small, busy segments are the cheapest to swap out, so they thrash: they go out and come back over and
over. After `memory.set_window(20)`, making room spares each segment that had one of the last 20 uses.
Those segments are the members of the *working set*, whether they're present or absent, until they're
deleted. A *use* is a successful access of at least one byte, lock of a segment that isn't empty, or
growth of a present one.

The window can be set at any time. That moves nothing, and uses from before then count. A negative
window faults with `bad_window`.

A plan is a candidate if it swaps out none of those members, though it may slide them, and the
cheapest candidate is used. If there's none, that call alone goes by the largest smaller window that
leaves one. That's a forced swap.

A plan is a gap, one slide of neighbors or one swap of neighbors, and never a mix of them. So a swap
can be forced even though the members and the newcomer would all fit, and in a small memory most
forced swaps may be of that kind. If b and d are the members in a full `aabbccdd`, a newcomer of 4
bytes forces one of them out, though swapping out a and c and sliding b would have spared both.

### Changing the memory's size

`memory.set_size(size)` takes memory away from a running workload, or gives it back. Added bytes are
free, and hold zeros. A segment that would reach past the new end is swapped out whole, even if it's
in the working set, and comes back when it's next touched. Nothing slides.

A size that's negative, or less than any undeleted segment's length, faults with `bad_size`. One that
would cut off a locked segment faults with `locked`, so end that transfer first. A size that's both
faults with `bad_size`. As with `Memory.new`, a size that the host can't supply stops the program.

**Giving memory back needn't end the thrashing.** Under a window of 0, two small segments can swap
each other out for ever in a memory that would hold everything. In a memory of 10, touch a, b, c and
d in turn, whose lengths are 3, 3, 2 and 2. Set the size to 6 for one such round, and then back to 10.
The memory settles at `dd.bbbaaa.`, and c and d swap each other out in every round, because that
moves 2 bytes and the slide that would end it moves 6. From there, two things end it:

- Call `compact()` once.
- Set a window that keeps all four in the working set, such as `set_window(10)`.

Either way 6 bytes slide, c comes in, and nothing moves after that.

### Several memories, and copies

A number or a transfer works only with the memory that gave it out, and that memory's copies. To a
memory that was made separately, the number is like a deleted one: it has no descriptor, and faults
with `no_such_segment`. The two memories' numbers are unequal, even if they print alike. Given the
other's transfer, `buffer` and `unlock` panic. All this rests on the memories' random ids, so a test
that makes each under its own fake `Random` has to give those different seeds.

A copy counts as the same memory as its original, so a snapshot takes the same numbers. That has
three limits:

- A copy's transfer can release the original's lock, and the other way round, if the segment is locked
  at the same base and length in both.
- A copy that's taken during a transfer keeps the lock. There's only one transfer to end, so the
  segment stays locked in whichever of the two doesn't get it.
- Going back to a copy can give a number out again. One that was given out after the copy was taken,
  even if it has been deleted since, may then open a new segment.

## Speed and space

The command `stet build bench/main.stet -o tmp/bench && tmp/bench` times the calls on your machine.

An ordinary load takes 4 to 8 ns, with the addresses in the cache, of which recording the use is
1 to 2 ns. Making room in a full memory sweeps the segments that are present, which takes about 9 µs
for 900 of them and 1.3 ms for 118,000. A window adds a look at each one's descriptor, and a forced
swap adds two sweeps, however large the window. Among 100,000 that comes to 3 to 8 ms, or up to 15 if
most of them have to move. `working_set()` looks at every descriptor, and takes about 4 ms for 100,000
members.

Even if no bytes move, a segment that arrives, leaves or grows shifts the entries above it in the map,
which takes 15 to 30 µs among 100,000. So work on every segment of a very large memory can take
quadratic time. Deleting 100,000 present segments, lowest first, takes about 5 s. Touching each of them
once under a window, after their full memory has been halved, takes about 26 s.

`set_size` looks at every descriptor, which takes under 1 ms among 100,000. Halving a full memory of
100 MiB takes about 100 ms, and doubling it again about 6. Taking 1 KiB from a memory with few
segments and giving it back takes under 1 µs at any size.

A memory gives its spare space back to the host once it's down to half of the largest that it has been
since it last did so. The backing store has no limit, and keeps all of each segment that's swapped out,
even one that was never written. So touching 2,000 segments of 1 MiB takes 2 GiB of the host's memory.

## What's proved

These hold for every memory, and for every call that returns or faults. `stet prove --thorough` proves
them.

- **Bounds.** An access that reaches outside its segment faults. A segment's length changes only
  when it's resized.
- **Deleted numbers.** Once a segment is deleted, every access by its number faults, for good, unless
  the program goes back to an earlier copy.
- **Other memories' numbers.** A memory's id never changes, and each number that it gives out carries
  it. A number with any other id has no descriptor, and every call that's given one faults.
- **The map.** `blocks()` and the descriptors agree on which segments are present, and on their
  bases, lengths and locks. No two segments overlap, and none runs past the end of memory. None,
  present or absent, is longer than the memory.
- **Locks.** A locked segment stays where it is, at the same length, until it has been unlocked as
  often as it was locked. Its physical bytes change only when someone writes to it. Only `lock` adds
  a lock, and only to the segment that it's given. A copy's transfer can release a lock too, as
  "Several memories, and copies" says.
- **Transfers.** The transfer for a segment that isn't empty has that segment's base and length. A
  buffer holds exactly the bytes of its transfer's segment, which is locked.
- **Contents.** A segment starts as zeros, and a read gives what an access last wrote, however the
  segment has slid or been swapped since. A write changes no other byte of any segment. A resize
  keeps the bytes that are still inside, and adds zeros. So no access reads another segment's
  leftovers.
- **The clock.** Each use adds 1 to the clock, and the new value is its segment's last use. Nothing
  else changes the clock or a last use, and a new segment has no last use.
- **The window.** Only `set_window` changes the window. It changes nothing else, and faults exactly
  when the window is negative.
- **The working set.** `working_set()` lists exactly the members, once each and most recent first,
  with the total of their lengths.
- **The size.** Only `set_size` changes the memory's size, and then to exactly what was asked for.
  Each segment that lies wholly below the new end stays where it was, the other present ones go out,
  and none comes in. `traffic` counts their bytes as swapped out, and nothing else, and the last
  decision stays. The physical bytes that remain are as they were, and added ones are zeros. Setting
  the same size changes nothing. The call faults exactly when the size is negative, is less than a
  segment's length, or would cut off a locked segment.
- **Members are spared.** When a call brings a segment in or grows a present one, it swaps out no
  member of the working set if a gap, one slide or one swap could have spared them all. Otherwise it
  goes by the largest smaller window whose members can be spared, spares those, and counts one forced
  swap. `last_decision.window` is the window that it went by.
- **Fewest bytes.** No candidate under that window would have moved fewer bytes. With a window of 0,
  nor would any other way of making the room that leaves locked segments alone. Only the segments in
  the way are moved to make room, though a slide under a window above 0 may move others too.
- **No needless refusal.** Whatever the window, an access inside a segment, a lock, and a resize of
  an unlocked segment to a valid length all succeed. The one exception is when the call needs room,
  and every stretch that's long enough has a locked byte. It then faults with `no_room`.
- **New memories and segments.** A new memory has the size that was asked for, and no segments.
  `create` accepts any valid length until the segment numbers are used up.
- **Faults.** A call that faults changes nothing that a caller can see, whatever the fault.
- **One lookup.** A `load`, `store`, `load_word`, `store_word`, `read` or `write` inside a present
  segment moves nothing, and looks its descriptor up once.
- **Reports.** `gaps()` has the right total and largest gap. When room is made, `last_decision.cost`
  is the total length of the segments that slid or went out, and `traffic`'s bytes slid and swapped
  out together rise by that much. An arrival adds 1 to `arrivals`, and adds the bytes that the segment
  had in the backing store to `swapped_in`. `swap_out` moves no segment but its own, and adds its
  length to the bytes slid and swapped out if it was present.

## What's checked

When a program is built, the types rule out making up or altering a number, and making up, copying or
losing a transfer.

When it runs, `unlock` and `buffer` panic, before they change anything, unless the transfer matches a
locked segment's number, base and length. Another memory's transfer never does, but a copy's may.

## What's only tested

`stet test --thorough --scripts` runs the tests. Besides examples, they compare the package with a plain
model on random runs, and on every resize in every memory of seven bytes. In every memory of six bytes,
the model also checks each change of size up to seven, and every arrival and growth under four windows
above 0, each with a random order of use.

These answers are only tested:

- No call panics, except as above, or runs forever.
- What a device writes through `buffer` is read back.
- `last_decision` has the right method, `slide_cost`, `swap_cost` and `displaced`, and the right plan
  or gap wins a tie.
- `traffic` splits the bytes rightly between slid and swapped out, which is proved only of `set_size`.
- Nothing changes `traffic` but the calls that the proved rules name, and `compact`. In particular,
  only an arrival changes `arrivals` and `swapped_in`.
- A call that needs no room leaves `last_decision` alone. Unless it's `swap_out`, `compact` or
  `set_size`, it moves nothing.
- `compact` closes the gaps, and reports what it moved.
- The count of gaps, `bytes_moved()` and `stranded()` are right.
- A bad number, a bad offset, a bad resize and a locked segment each get the right fault, and each
  fault has the right words.
- Two new memories draw different ids, and so refuse each other's numbers and transfers. The chance
  that they draw the same one is 1 in 2^64.

So are these costs to the host, by tests/host.tests and test/access_work.sh:

- An ordinary access does exactly the same work with one segment as with 500 longer ones, with or
  without a window.
- A forced swap among 100,000 segments is quick. So are small changes of size back and forth, and
  small cuts to a segment that's swapped out.
- A deleted or shortened segment gives its space in the backing store back to the host, and a memory
  that's made much smaller gives its own back.

test/callers.sh runs the lesson above, and checks that programs which alter a number or lose a transfer
are refused.

## Where things are

| File | What it has |
|-|-|
| segments.stet | The memory, the claims on all of its calls, and the calls that set it up, move segments by hand and report |
| memory/ | A file each for accesses, transfers, resizing, moving segments, and giving space back to the host |
| descriptors.stet, layout.stet | The descriptor table, and the map of physical memory |
| planner.stet | The choice of how to make room |
| memory/terms.stet, planner/terms.stet | The words that the claims are written in |
| memory/theorems.stet, proofs/ | The theorems for callers, and the lemmas that only proofs need |
| tests/ | Tests that use the package as a caller does, with the model in tests/model/ |
| test/ | Tests that are scripts |
