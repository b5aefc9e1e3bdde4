# Segments Without Pages

A simulated segmented memory, as a package for Stet programs. It shows how virtual memory worked
without pages.

An address is a segment number and an offset, which is checked against the segment's descriptor.
When an absent segment is touched and no gap fits it, the memory weighs sliding a group of neighbors
together against swapping a group out, and does whichever moves fewer bytes.

## Using it

Add this folder to your project with `stet add DIR school/segments`.

    import school/segments { Memory }

    fn main() {
      var memory = Memory.new(100)
      notes = memory.create(40)
      memory.write(notes, 0, "hello")

      // These don't both fit, so touching the second swaps the first out.
      picture = memory.create(80)
      memory.store(picture, 79, 1)

      Console.print(memory.read(notes, 0, 5).utf8_lossy())  // hello
      Console.print("{memory.traffic.bytes_moved()} moved")  // 160 moved
      _ = memory.load(notes, 40) catch fault {
        Console.print("{fault}")  // the offset is outside the segment
      }
    }

| Call | What it does |
|-|-|
| `create(length)`, `delete(segment)` | Makes a segment of zeros, which is absent until it's touched, or ends one |
| `load`, `store`, `load_word`, `store_word`, `read`, `write` | Accesses a byte, eight bytes or a range, at a segment and an offset |
| `resize(segment, length)` | Shrinks or grows a segment. To grow, it pushes its neighbors away or moves itself |
| `lock(segment)`, `buffer(transfer)`, `unlock(transfer)` | Holds a segment still while a device uses its physical bytes |
| `swap_out(segment)`, `compact()` | Moves things by hand |
| `traffic` | The bytes slid, swapped out and swapped in so far, and `bytes_moved()`, their sum |
| `gaps()` | The gaps' count, total and largest, and `stranded()`, the free bytes outside the largest |
| `last_decision` | How room was last found, and what the best slide and the best swap would cost |
| `descriptor(segment)`, `blocks()`, `core` | Looks at a descriptor, the memory's map or its bytes, without touching anything |

A call that can't be done fails with a `Fault`, and changes nothing. Use a segment number or a
transfer only with the memory that it came from. NOTES.md has the finer rules.

## The demo

`stet build demo/main.stet -o tmp/demo && tmp/demo` draws a small memory after each step, and then
runs one workload in memories of five sizes. It begins:

    memory                            moved  stranded
    aaaaaaabbbbcccddddeeeeeffffff...      0      0     six segments are touched
    aaaaaaa....ccc....eeeeeffffff...      0      7     b and d are deleted
    aaaaaaacccggggggg.eeeeeffffff...      3      1     g needs 7: slide (slide 3, swap 3)
    aaaaaaaCCCggggggg.eeeeeffffff...      3      1     c is locked for a transfer
    aaaaaaaCCCggggggghhhh..ffffff...      8      2     h needs 4: swap_out (slide 11, swap 5)

## Speed

bench/main.stet is built in the same way. An ordinary load takes 1 to 2 ns, with the addresses in
the cache. Making room in a full memory sweeps the segments that are present, which takes about 3 µs
for 900 of them and 0.7 ms for 118,000.

## What's proved

These are about calls that return. That no call panics is only tested.

- An access that reaches outside its segment faults, and changes nothing. A segment's length changes
  only when it's resized.
- Once a segment is deleted, its number never finds a descriptor again, so every access by it faults.
- An access inside a present segment succeeds, reads or writes just the bytes at its base plus the
  offset, and moves nothing. Finding that address takes one lookup in the descriptor table.
- A locked segment's descriptor keeps its base and length, and stays present, until it's unlocked.
  This rests on a check that's made each time a descriptor changes, which would panic.
- For an absent segment, no unlocked group that would make enough room, by sliding or by swapping,
  has fewer bytes than the chosen plan's group. That group has no locked segment, and does make
  enough room. This supposes that the map's segments don't overlap, which is checked at each change.

## What's only tested

A plain model, which tries a segment at every address, checks these on random runs and on every
growth in every memory of seven bytes:

- Plans are carried out as they were made, so each segment keeps its bytes, a locked segment's bytes
  stay where they are, and nobody sees another segment's leftovers.
- A gap that fits is found, and the plan for a growing segment moves the fewest bytes.
- The bytes moved and the gaps are reported correctly.
