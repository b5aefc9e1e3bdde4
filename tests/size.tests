// Changing the memory's size, as a caller sees it.

import segments { Gaps, Memory, Traffic, WorkingSet }
import ./helpers { base_of, expect_unchanged, memory_with, touch }

fn one_gap(length: Int) -> Gaps { Gaps { count: 1, total: length, largest: length } }

test "more memory" {
  var memory = Memory.new(10)
  (a, b, c) = (memory.create(4), memory.create(4), memory.create(6))
  touch(edit memory, [a, b])
  memory.set_size(14)
  expect memory.core.size == 14 and memory.gaps() == one_gap(6)

  touch(edit memory, [c])
  expect base_of(memory, c) == 8 and memory.traffic.bytes_moved() == 0
  expect memory.create(14) succeeds
  expect memory.create(15) fails :bad_length
}

test "less memory" {
  var memory = Memory.new(12)
  (a, b, c, d) = (memory.create(3), memory.create(4), memory.create(3), memory.create(2))
  touch(edit memory, [a, b, c, d])
  memory.write(c, 0, [7, 8, 9])
  memory.delete(a)
  memory.set_size(9)

  expect base_of(memory, b) == 3 and base_of(memory, c) is none and base_of(memory, d) is none
  expect memory.traffic == Traffic { arrivals: 4, swapped_out: 5 }
  expect memory.gaps() == Gaps { count: 2, total: 5, largest: 3 } and memory.gaps().stranded() == 2
  expect memory.last_decision?.segment == d and memory.clock() == 5
  expect memory.read(c, 0, 3) == [7, 8, 9]
  expect base_of(memory, c) == 0
}

test "a segment at the very end stays until it would lose a byte" {
  var memory = Memory.new(10)
  (a, b) = (memory.create(4), memory.create(3))
  touch(edit memory, [a, b])
  before = copy memory
  memory.set_size(10)
  expect_unchanged(memory, before)

  memory.set_size(7)
  expect base_of(memory, b) == 4 and memory.gaps().count == 0 and memory.traffic.bytes_moved() == 0

  memory.set_size(6)
  expect base_of(memory, b) is none and memory.gaps() == one_gap(2)
  expect memory.traffic.swapped_out == 3

  memory.set_size(10)
  expect base_of(memory, b) is none and memory.gaps() == one_gap(6)
}

test "thrashing, and its end" {
  var memory = memory_with(8, 10)
  (a, b) = (memory.create(4), memory.create(4))
  touch(edit memory, [a, b])
  memory.set_size(6)
  expect base_of(memory, b) is none and memory.traffic.forced_swaps == 0
  expect memory.working_set() == WorkingSet { members: [b, a], bytes: 8 }

  touch(edit memory, [b, a])
  expect memory.traffic.forced_swaps == 2 and memory.traffic.bytes_moved() == 20

  memory.set_size(8)
  touch(edit memory, [b, a])
  expect base_of(memory, a) == 0 and base_of(memory, b) == 4
  expect memory.traffic.forced_swaps == 2 and memory.traffic.bytes_moved() == 24
}

// This follows from the rule of fewest bytes, and README.md warns of it.
test "thrashing that giving the memory back doesn't end, and the two ways to end it" {
  var memory = Memory.new(10)
  (a, b, c, d) = (memory.create(3), memory.create(3), memory.create(2), memory.create(2))
  round = [a, b, c, d]
  for size in [10, 6, 10, 10] {
    memory.set_size(size)
    touch(edit memory, round)
  }

  expect round.map(segment => base_of(memory, segment)) == [6, 3, none, 0]
  expect memory.traffic.arrivals == 11

  remedy = each("none", "compact", "window")
  if remedy == "compact" { memory.compact() }
  if remedy == "window" { memory.set_window(10) }
  for rounds in 1..=20 {
    touch(edit memory, round)
    expect (memory.traffic.arrivals, memory.traffic.slid)
      == if remedy == "none" { (11 + 2 * rounds, 0) } else { (12, 6) }
  }
}

test "a size can't be negative, or less than an undeleted segment's length" {
  var memory = Memory.new(10)
  (a, b) = (memory.create(2), memory.create(6))
  touch(edit memory, [a])
  before = copy memory
  expect memory.set_size(each(5, -1, Int.min_value())) fails :bad_size
  expect_unchanged(memory, before)

  memory.set_size(6)
  expect memory.resize(a, 7) fails :bad_length
  memory.delete(b)
  memory.set_size(5)
  memory.delete(a)
  memory.set_size(0)
  expect memory.core.size == 0 and memory.gaps().count == 0
  expect memory.set_size(-1) fails :bad_size
}

test "added bytes are zeros" {
  var memory = Memory.new(8)
  (a, b) = (memory.create(2), memory.create(4))
  memory.write(a, 0, [1, 2])
  memory.write(b, 0, [9, 9, 9, 9])
  memory.set_size(4)
  memory.set_size(8)
  expect memory.core[4..] == [0, 0, 0, 0]

  memory.resize(a, 8)
  expect base_of(memory, a) == 0
  expect memory.read(a, 0, 8) == [1, 2, 0, 0, 0, 0, 0, 0]
  expect memory.read(b, 0, 4) == [9, 9, 9, 9]
}

test "a locked segment holds the end of memory above it until it's unlocked" {
  var memory = Memory.new(10)
  (a, b, c, d) = (memory.create(2), memory.create(2), memory.create(3), memory.create(2))
  touch(edit memory, [a, b, c, d])
  transfer = memory.lock(c)
  (before, size) = (copy memory, each(3..7))
  expect memory.set_size(size) fails :locked
  expect memory.set_size(2) fails :bad_size
  expect_unchanged(memory, before)

  memory.unlock(transfer)
  memory.set_size(size)
  expect memory.core.size == size and base_of(memory, c) is none
}

test "a transfer below the new end carries on" {
  var memory = Memory.new(10)
  (a, b, c) = (memory.create(4), memory.create(3), memory.create(2))
  touch(edit memory, [a, b, c])
  transfer = memory.lock(b)
  memory.buffer(transfer)[0] = 1
  expect memory.set_size(each(7, 1000)) succeeds
  memory.buffer(transfer)[2] = 3
  memory.unlock(transfer)
  expect base_of(memory, b) == 4
  expect memory.read(b, 0, 3) == [1, 0, 3]
}

test "an empty segment's lock is in no size's way, wherever the segment once lay" {
  var memory = Memory.new(8)
  (a, b) = (memory.create(4), memory.create(4))
  touch(edit memory, [a, b])
  memory.delete(a)
  memory.resize(b, 0)
  transfer = memory.lock(b)
  expect memory.set_size(0) succeeds
  expect memory.buffer(transfer).is_empty()
  memory.unlock(transfer)
}
