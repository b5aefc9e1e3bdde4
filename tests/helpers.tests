// Shorthands for the tests that use the package as a caller does.

import segments { Block, Memory, Segment, Transfer }
import sim
import tasks

pub fn memory_with(size: Size, window: Int) -> Memory {
  var memory = Memory.new(size)
  memory.set_window(window)
  memory
}

pub fn touch(edit memory: Memory, touched: [Segment]) {
  for segment in touched { _ = memory.load(segment, 0) }
}

// For when a fault can't pass up, because another transfer is open.
pub fn must_lock(edit memory: Memory, segment: Segment) -> Transfer {
  memory.lock(segment) catch fault { panic("{fault}") }
}

pub fn lock_briefly(edit memory: Memory, segment: Segment) { memory.unlock(memory.lock(segment)) }

pub fn block_of(memory: Memory, segment: Segment) -> Block? {
  memory.blocks().first_where(block => block.segment == segment)
}

pub fn base_of(memory: Memory, segment: Segment) -> Int? { block_of(memory, segment)?.base }

pub fn expect_unchanged(memory: Memory, before: Memory) {
  expect memory.core == before.core and memory.blocks() == before.blocks()
  expect memory.gaps() == before.gaps() and memory.traffic == before.traffic
  expect memory.clock() == before.clock() and memory.last_decision == before.last_decision
}

// Gives a number to every call that takes one.
pub fn expect_number_refused(edit memory: Memory, segment: Segment) {
  before = copy memory
  expect memory.load(segment, 0) fails :no_such_segment
  expect memory.store(segment, 0, 9) fails :no_such_segment
  expect memory.load_word(segment, 0) fails :no_such_segment
  expect memory.store_word(segment, 0, 9) fails :no_such_segment
  expect memory.read(segment, 0, 1) fails :no_such_segment
  expect memory.write(segment, 0, [9]) fails :no_such_segment
  expect memory.read(segment, 0, 0) fails :no_such_segment
  expect memory.write(segment, 0, []) fails :no_such_segment
  expect memory.resize(segment, 1) fails :no_such_segment
  expect lock_briefly(edit memory, segment) fails :no_such_segment
  expect memory.swap_out(segment) fails :no_such_segment
  expect memory.delete(segment) fails :no_such_segment
  expect memory.descriptor(segment) is none
  expect_unchanged(memory, before)
}

// Locks a segment in a copy of `home`, and gives that transfer to both calls of `memory` that take
// one.
pub fn expect_transfer_refused(memory: Memory, home: Memory, segment: Segment) {
  for is_unlocking in [true, false] {
    sim.allow_panics(1)
    expect tasks.isolated(() => {
      var giver = copy home, taker = copy memory
      transfer = giver.lock(segment)
      if is_unlocking {
        taker.unlock(transfer)
      } else {
        _ = taker.buffer(transfer)
        giver.unlock(transfer)
      }
    }) fails tasks.StopReport { reason: :panic, .. }
  }
}
