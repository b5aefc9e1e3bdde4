// Ending transfers, as a caller does. test/callers.sh has the programs that would lose one.

import segments { Memory, Segment, Transfer }

// This is README.md's example.
fn fill_with_byte(edit memory: Memory, target: Segment, source: Segment, offset: Int) {
  transfer = memory.lock(target)
  byte = memory.load(source, offset) catch fault {
    memory.unlock(transfer)
    fail fault
  }

  memory.buffer(transfer).fill(byte)
  memory.unlock(transfer)
}

test "a transfer that's ended before a fault passes up leaves no lock" {
  var memory = Memory.new(8)
  (a, b) = (memory.create(2), memory.create(2))
  memory.store(a, 1, 7)
  fill_with_byte(edit memory, b, a, 1)
  expect memory.read(b, 0, 2) == [7, 7]

  expect fill_with_byte(edit memory, b, a, 2) fails :out_of_bounds
  memory.set_size(3)
  expect memory.traffic.swapped_out == 2
  memory.delete(b)
}

// Locks all of these segments, or none of them.
fn lock_all(edit memory: Memory, wanted: [Segment]) -> List<Transfer> {
  var transfers = List<Transfer>()
  for segment in wanted {
    transfer = memory.lock(segment) catch fault {
      for open in take transfers { memory.unlock(open) }
      fail fault
    }

    transfers.push(transfer)
  }

  transfers
}

test "several transfers can be kept in a list, and ended in any order" {
  var memory = Memory.new(8)
  (a, b) = (memory.create(4), memory.create(4))
  var transfers = lock_all(edit memory, [a, b, a])
  memory.unlock(transfers.remove(1))
  memory.unlock(transfers.remove(0))
  expect memory.delete(b) succeeds
  expect memory.delete(a) fails :locked

  memory.unlock(transfers.remove(0))
  transfers.drop_empty()
  memory.delete(a)
}
