// Which fault a call gets, and what it says, as a caller sees them.

import segments { Fault, Memory }
import ./helpers { base_of, lock_briefly }

test "a deleted number comes before a bad length or offset, and a bad length before a lock" {
  var memory = Memory.new(8)
  a = memory.create(4)
  transfer = memory.lock(a)
  expect memory.resize(a, 9) fails :bad_length
  expect memory.resize(a, 4) fails :locked
  expect memory.swap_out(a) fails :locked

  memory.unlock(transfer)
  memory.delete(a)
  expect memory.resize(a, 9) fails :no_such_segment
  expect memory.load(a, -1) fails :no_such_segment
}

test "a segment that's shut out faults with no_room only in a call that needs room" {
  var memory = Memory.new(8)
  (a, b) = (memory.create(5), memory.create(4))
  transfer = memory.lock(a)
  expect lock_briefly(edit memory, b) fails :no_room
  expect memory.load(b, 4) fails :out_of_bounds
  expect memory.read(b, 4, 0) succeeds
  expect memory.write(b, 4, []) succeeds
  expect memory.read(b, 5, 0) fails :out_of_bounds
  expect memory.write(b, 5, []) fails :out_of_bounds

  expect memory.clock() == 1 and base_of(memory, b) is none
  expect memory.delete(b) succeeds
  memory.unlock(transfer)
}

fn message(fault: Fault) -> Text { "{fault}" }

test message {
  :no_such_segment => "the segment has been deleted, or never existed"
  :out_of_bounds   => "the offset is outside the segment"
  :bad_length      => "a segment's length has to be between 0 and the size of the memory"
  :locked          => "the segment is locked for a transfer"
  :no_room         => "locked segments leave no stretch of memory that's long enough"
  :out_of_numbers  => "the segment numbers are used up"
  :bad_window      => "the window can't be negative"
  :bad_size        => "the memory's size can't be negative, or less than a segment's length"
}
