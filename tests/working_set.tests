// The clock, the window and the working set, as a caller sees them.

import segments { Memory, Segment, WorkingSet }

fn memory_with(capacity: Size, window: Int) -> Memory {
  var memory = Memory.new(capacity)
  memory.set_window(window)
  memory
}

fn touch(edit memory: Memory, touched: [Segment]) {
  for segment in touched { _ = memory.load(segment, 0) }
}

fn last_use(memory: Memory, segment: Segment) -> Int? { memory.descriptor(segment)?.last_use }

test "each kind of access, and a lock, is one use, whether the segment is present or absent" {
  var memory = Memory.new(8)
  a = memory.create(8)
  expect memory.clock() == 0 and last_use(memory, a) is none
  memory.store(a, 0, 1)
  if each(true, false) { memory.swap_out(a) }

  match each(0..7) {
    0 => _ = memory.load(a, 0)
    1 => memory.store(a, 0, 1)
    2 => _ = memory.load_word(a, 0)
    3 => memory.store_word(a, 0, 1)
    4 => _ = memory.read(a, 0, 3)
    5 => memory.write(a, 0, "abc")
    else => {
      transfer = memory.lock(a)
      memory.buffer(transfer).fill(1)
      memory.unlock(transfer)
    }
  }

  expect memory.clock() == 2 and last_use(memory, a) == 2
}

test "what isn't a use" {
  var memory = Memory.new(10)
  (a, b) = (memory.create(4), memory.create(3))
  touch(edit memory, [a, b])
  expect memory.load(a, 4) fails :out_of_bounds
  _ = memory.read(a, 0, 0)
  memory.resize(a, 2)
  memory.swap_out(b)
  memory.resize(b, 5)
  memory.compact()
  expect memory.clock() == 2 and memory.window == 0

  memory.set_window(2)
  expect memory.working_set() == WorkingSet { members: [b, a], bytes: 7 }
  expect memory.set_window(-1) fails :bad_window
  expect memory.window == 2

  memory.delete(b)
  c = memory.create(3)
  expect last_use(memory, c) is none
  expect memory.working_set() == WorkingSet { members: [a], bytes: 2 }
}

test "the largest window holds every segment that has been used, and no other" {
  var memory = memory_with(10, Int.max_value())
  (emptied, empty, _) = (memory.create(4), memory.create(0), memory.create(3))
  touch(edit memory, [emptied])
  memory.resize(emptied, 4)
  memory.resize(emptied, 0)
  memory.unlock(memory.lock(empty))
  expect memory.clock() == 1
  expect memory.working_set() == WorkingSet { members: [emptied], bytes: 0 }
}
