// Several memories, and copies of one, as a caller sees them.

import segments { Memory, Traffic }
import ./helpers {
  base_of, expect_number_refused, expect_transfer_refused, memory_with, must_lock, touch,
}

test "another memory's number faults as a deleted one does" {
  var first = Memory.new(16), second = Memory.new(16)
  (a, x) = (first.create(8), second.create(8))
  first.store(a, 0, 1)
  second.store(x, 0, 2)
  expect "{a} {x}" == "0.0 0.0"

  expect_number_refused(edit first, x)
  expect first.clock() == 1 and first.traffic.bytes_moved() == 0
  expect first.load(a, 0) == 1 and second.load(x, 0) == 2
  expect a != x and Set.of([a, x]).size == 2
}

test "another memory's transfer is refused, even if it has the same base and length" {
  var first = Memory.new(8), second = Memory.new(8)
  (a, b, x, y) = (first.create(4), first.create(4), second.create(4), second.create(4))
  touch(edit first, [a, b])
  touch(edit second, [x, y])
  mine = first.lock(b)
  theirs = must_lock(edit second, y)
  expect (mine.base, mine.length, theirs.base, theirs.length) == (4, 4, 4, 4)
  expect_transfer_refused(first, second, y)

  first.unlock(mine)
  second.unlock(theirs)
  first.set_size(4)
  expect first.traffic.swapped_out == 4
}

test "a snapshot takes its original's numbers, and has its own bytes" {
  var memory = Memory.new(8)
  a = memory.create(4)
  memory.store(a, 0, 7)
  var snapshot = copy memory
  memory.store(a, 0, 8)
  expect snapshot.load(a, 0) == 7 and memory.load(a, 0) == 8

  memory.delete(a)
  expect snapshot.load(a, 0) == 7
}

test "a copy goes its own way" {
  var memory = memory_with(8, 5)
  (a, b) = (memory.create(4), memory.create(4))
  touch(edit memory, [a, b])
  var smaller = copy memory
  smaller.set_size(4)
  touch(edit smaller, [b])

  expect smaller.window == 5 and smaller.clock() == 3 and base_of(smaller, b) == 0
  expect smaller.traffic == Traffic { arrivals: 3, swapped_out: 8, swapped_in: 4, forced_swaps: 1 }
  expect smaller.last_decision?.window == 1

  expect memory.core.size == 8 and memory.clock() == 2
  expect base_of(memory, a) == 0 and base_of(memory, b) == 4 and memory.traffic.bytes_moved() == 0
}

type Difference = unlocked | deleted | shorter | lower

test "a copy's transfer is refused if its segment differs there" {
  var home = Memory.new(4)
  (below, a) = (home.create(1), home.create(2))
  touch(edit home, [below, a])
  home.delete(below)

  var other = copy home
  difference = each(Difference.all)
  match difference {
    :unlocked => {}
    :deleted => other.delete(a)
    :shorter => other.resize(a, 1)
    :lower => other.compact()
  }

  held = if difference is :shorter | :lower { other.lock(a) } else { none }
  expect_transfer_refused(other, home, a)
  if take held is some(transfer) { other.unlock(transfer) }
}

// The rest are the limits of copies that README.md gives.

test "a copy's transfer can release the original's lock" {
  var memory = Memory.new(8)
  a = memory.create(4)
  var snapshot = copy memory
  mine = memory.lock(a)
  theirs = must_lock(edit snapshot, a)
  memory.unlock(theirs)
  expect memory.delete(a) succeeds
  snapshot.unlock(mine)
}

test "a copy that's taken during a transfer keeps the lock" {
  var memory = Memory.new(8)
  a = memory.create(4)
  transfer = memory.lock(a)
  var snapshot = copy memory
  memory.unlock(transfer)
  expect snapshot.delete(a) fails :locked
}

test "going back to a copy can give a number out again" {
  var memory = Memory.new(8)
  snapshot = copy memory
  a = memory.create(4)
  memory.delete(a)

  memory = snapshot
  b = memory.create(4)
  memory.store(b, 0, 7)
  expect a == b and memory.load(a, 0) == 7
}
