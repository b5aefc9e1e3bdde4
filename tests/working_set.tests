// The clock, the window and the working set, as a caller sees them.

import segments { Decision, Memory, Segment, Traffic, WorkingSet }
import ./helpers { base_of, lock_briefly, memory_with, touch }

fn last_use(memory: Memory, segment: Segment) -> Int? { memory.descriptor(segment)?.last_use }

test "each kind of access, and a lock, is one use, whether the segment is present or absent" {
  var memory = Memory.new(8)
  a = memory.create(8)
  expect memory.clock() == 0 and last_use(memory, a) is none
  memory.store(a, 0, 1)
  if each(true, false) { memory.swap_out(a) }

  match each(0..7) {
    0 => _ = memory.load(a, 0)
    1 => memory.store(a, 0, 1)
    2 => _ = memory.load_word(a, 0)
    3 => memory.store_word(a, 0, 1)
    4 => _ = memory.read(a, 0, 3)
    5 => memory.write(a, 0, "abc")
    else => {
      transfer = memory.lock(a)
      memory.buffer(transfer).fill(1)
      memory.unlock(transfer)
    }
  }

  expect memory.clock() == 2 and last_use(memory, a) == 2
}

test "what isn't a use" {
  var memory = Memory.new(10)
  (a, b) = (memory.create(4), memory.create(3))
  touch(edit memory, [a, b])
  expect memory.load(a, 4) fails :out_of_bounds
  _ = memory.read(a, 0, 0)
  memory.resize(a, 2)
  memory.swap_out(b)
  memory.resize(b, 5)
  memory.compact()
  expect memory.clock() == 2 and memory.window == 0

  memory.set_window(2)
  expect memory.working_set() == WorkingSet { members: [b, a], bytes: 7 }
  expect memory.set_window(-1) fails :bad_window
  expect memory.window == 2

  memory.delete(b)
  c = memory.create(3)
  expect last_use(memory, c) is none
  expect memory.working_set() == WorkingSet { members: [a], bytes: 2 }
}

test "the largest window holds every segment that has been used, and no other" {
  var memory = memory_with(10, Int.max_value())
  (emptied, empty, _) = (memory.create(4), memory.create(0), memory.create(3))
  touch(edit memory, [emptied])
  memory.resize(emptied, 4)
  memory.resize(emptied, 0)
  lock_briefly(edit memory, empty)
  expect memory.clock() == 1
  expect memory.working_set() == WorkingSet { members: [emptied], bytes: 0 }
}

test "a busy segment is spared" {
  window = each(2, 0)
  var memory = memory_with(10, window)
  (a, b, c, d) = (memory.create(2), memory.create(4), memory.create(4), memory.create(2))
  touch(edit memory, [a, b, c, a, d])

  (victim, cost, base) = if window == 2 { (b, 4, 2) } else { (a, 2, 0) }
  expect memory.last_decision == Decision {
    segment: d,
    method: :swap_out,
    cost,
    window,
    slide_cost: none,
    swap_cost: cost,
    displaced: [victim],
  }

  expect base_of(memory, d) == base and base_of(memory, victim) is none
  expect memory.clock() == 5 and memory.traffic.forced_swaps == 0
  if window == 2 {
    expect memory.working_set() == WorkingSet { members: [d, a], bytes: 4 }
  } else {
    expect memory.working_set() == WorkingSet { members: [], bytes: 0 }
  }
}

test "a slide wins outright" {
  var memory = memory_with(12, 2)
  (x, a, b) = (memory.create(1), memory.create(2), memory.create(2))
  (y, c, d) = (memory.create(1), memory.create(6), memory.create(2))
  touch(edit memory, [x, a, b, y, c])
  memory.delete(x)
  memory.delete(y)
  touch(edit memory, [a, b, d])

  expect memory.last_decision == Decision {
    segment: d,
    method: :slide,
    cost: 4,
    window: 2,
    slide_cost: 4,
    swap_cost: 6,
    displaced: [a, b],
  }

  expect [a, b, d, c].map(segment => base_of(memory, segment)) == [0, 2, 4, 6]
}

test "a forced swap" {
  var memory = memory_with(10, 100)
  (a, b, c, d) = (memory.create(5), memory.create(2), memory.create(3), memory.create(2))
  touch(edit memory, [a, b, c, d])

  expect memory.last_decision == Decision {
    segment: d,
    method: :swap_out,
    cost: 5,
    window: 2,
    slide_cost: none,
    swap_cost: 5,
    displaced: [a],
  }

  expect base_of(memory, d) == 0 and memory.traffic.forced_swaps == 1 and memory.window == 100
  expect memory.working_set() == WorkingSet { members: [d, c, b, a], bytes: 12 }
}

test "a forced swap of a group" {
  var memory = memory_with(8, 100)
  (a, b, c) = (memory.create(2), memory.create(2), memory.create(2))
  (d, e) = (memory.create(2), memory.create(4))
  touch(edit memory, [a, b, c, d, b, d, e])

  expect memory.last_decision == Decision {
    segment: e,
    method: :swap_out,
    cost: 4,
    window: 1,
    slide_cost: none,
    swap_cost: 4,
    displaced: [a, b],
  }

  expect base_of(memory, e) == 0 and memory.traffic.forced_swaps == 1
}

test "a swap can be forced even though the members and the newcomer would all fit" {
  var memory = memory_with(8, 2)
  (a, b, c) = (memory.create(2), memory.create(2), memory.create(2))
  (d, e) = (memory.create(2), memory.create(4))
  touch(edit memory, [a, b, c, d, b, d])
  expect memory.working_set() == WorkingSet { members: [d, b], bytes: 4 }

  touch(edit memory, [e])
  expect base_of(memory, b) is none and memory.traffic.forced_swaps == 1
}

test "locks come first" {
  var memory = memory_with(10, 100)
  (a, b, c) = (memory.create(5), memory.create(2), memory.create(3))
  (d, e) = (memory.create(2), memory.create(6))
  transfer = memory.lock(a)
  expect touch(edit memory, [b, c, d]) succeeds

  expect memory.last_decision == Decision {
    segment: d,
    method: :swap_out,
    cost: 2,
    window: 1,
    slide_cost: none,
    swap_cost: 2,
    displaced: [b],
  }

  expect base_of(memory, d) == 5
  expect memory.load(e, 0) fails :no_room
  expect memory.clock() == 4 and memory.traffic.forced_swaps == 1 and last_use(memory, e) is none
  memory.unlock(transfer)
}

test "a growth moves away from a busy neighbor" {
  var memory = memory_with(12, 2)
  (a, b, c, d) = (memory.create(2), memory.create(1), memory.create(4), memory.create(5))
  touch(edit memory, [a, b, c, d, b])
  memory.resize(a, 3)

  expect memory.last_decision == Decision {
    segment: a,
    method: :swap_out,
    cost: 6,
    window: 2,
    slide_cost: none,
    swap_cost: 6,
    displaced: [c],
  }

  expect memory.traffic.slid == 2 and memory.traffic.swapped_out == 4
  expect base_of(memory, a) == 3 and base_of(memory, b) == 2 and memory.clock() == 6
  expect memory.working_set() == WorkingSet { members: [a, b], bytes: 4 }
}

test "a growth slides members away on both sides" {
  var memory = memory_with(6, 3)
  (x, a, g) = (memory.create(1), memory.create(1), memory.create(2))
  (b, y) = (memory.create(1), memory.create(1))
  touch(edit memory, [x, a, g, b, y])
  memory.delete(x)
  memory.delete(y)
  memory.store(a, 0, 5)
  memory.write(g, 0, [6, 7])
  memory.store(b, 0, 8)
  memory.resize(g, 4)

  expect memory.last_decision == Decision {
    segment: g,
    method: :slide,
    cost: 4,
    window: 3,
    slide_cost: 4,
    swap_cost: none,
    displaced: [a, b],
  }

  expect memory.core == [5, 6, 7, 0, 0, 8] and memory.traffic.forced_swaps == 0
}

test "a growth forces a swap" {
  var memory = memory_with(8, 100)
  (a, b, c) = (memory.create(2), memory.create(3), memory.create(3))
  touch(edit memory, [a, b, c, b])
  memory.resize(a, 3)

  expect memory.last_decision == Decision {
    segment: a,
    method: :swap_out,
    cost: 5,
    window: 1,
    slide_cost: none,
    swap_cost: 5,
    displaced: [c],
  }

  expect base_of(memory, b) == 2 and base_of(memory, a) == 5
  expect memory.traffic == Traffic { arrivals: 3, slid: 2, swapped_out: 3, forced_swaps: 1 }
  expect memory.working_set() == WorkingSet { members: [a, b, c], bytes: 9 }
}

test "moving members by hand isn't a forced swap, a use or a decision" {
  var memory = memory_with(8, 10)
  (a, b, c) = (memory.create(2), memory.create(3), memory.create(1))
  touch(edit memory, [a, b, c])
  memory.swap_out(a)
  memory.compact()
  memory.compact()

  expect base_of(memory, b) == 0 and base_of(memory, c) == 3
  expect memory.traffic == Traffic { arrivals: 3, slid: 4, swapped_out: 2 }
  expect memory.clock() == 3
  expect memory.working_set() == WorkingSet { members: [c, b, a], bytes: 6 }
  expect memory.last_decision is some(made) and made.segment == c and made.method is :fit
}
