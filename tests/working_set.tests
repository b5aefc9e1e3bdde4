// The clock, the window and the working set, as a caller sees them.

import segments { Memory, Segment }

fn last_use(memory: Memory, segment: Segment) -> Int? { memory.descriptor(segment)?.last_use }

test "each kind of access, and a lock, is one use, whether the segment is present or absent" {
  var memory = Memory.new(8)
  a = memory.create(8)
  expect memory.clock() == 0 and last_use(memory, a) is none
  memory.store(a, 0, 1)
  if each(true, false) { memory.swap_out(a) }

  match each(0..7) {
    0 => _ = memory.load(a, 0)
    1 => memory.store(a, 0, 1)
    2 => _ = memory.load_word(a, 0)
    3 => memory.store_word(a, 0, 1)
    4 => _ = memory.read(a, 0, 3)
    5 => memory.write(a, 0, "abc")
    else => {
      transfer = memory.lock(a)
      memory.buffer(transfer).fill(1)
      memory.unlock(transfer)
    }
  }

  expect memory.clock() == 2 and last_use(memory, a) == 2
}
