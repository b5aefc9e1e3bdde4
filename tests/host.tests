// How much of the host's space and time a simulation takes. No claim covers that, so most of these
// run under a limit on one or the other.

import segments { Memory, Segment, image_count }
import tasks
import ./helpers { base_of, memory_with, touch }

// Space. What a simulation takes has to follow the lengths and the size that it has now, and not
// those that it once had.

const full_size = 128 << 10

// Together these segments would take 64 times the memory's size, if they kept their first length.
const segment_count = 64
const host_limit = 16 * full_size

type Length = Int where 1 <= it <= full_size
type Step = touch | swap_out | get_pushed_out | resize(Length)
type Steps = List<Step> where it.size <= 6
type Ending = delete | empty | cut_at_once | cut_gradually

fn perform(edit memory: Memory, segment: Segment, step: Step) {
  match step {
    :touch => memory.store(segment, 0, 1)
    :swap_out => memory.swap_out(segment)
    :get_pushed_out => {
      rival = memory.create(full_size)
      memory.store(rival, 0, 1)
      memory.delete(rival)
    }
    :resize(length) => memory.resize(segment, length)
  }
}

// Leaves at most one byte of a segment.
fn finish(edit memory: Memory, segment: Segment, ending: Ending) {
  match ending {
    :delete => memory.delete(segment)
    :empty => memory.resize(segment, 0)
    :cut_at_once => memory.resize(segment, 1)
    :cut_gradually => while memory.descriptor(segment) is some(now) and now.length > 1 {
      memory.resize(segment, now.length * 3 / 4)
    }
  }
}

test "a segment that's now short or gone takes little of the host's memory" (
  steps: Steps,
  ending: Ending,
) {
  expect tasks.isolated(limits: tasks.Limits { memory: host_limit }, () => {
    var memory = Memory.new(full_size)
    for _ in 0..segment_count {
      segment = memory.create(full_size)
      memory.store(segment, 0, 1)
      for step in steps { perform(edit memory, segment, step) }
      finish(edit memory, segment, ending)
    }
  }) succeeds
}

test "deleting a segment that's swapped out frees its image" {
  var memory = Memory.new(2)
  (a, b) = (memory.create(2), memory.create(2))
  touch(edit memory, [a, b])
  expect image_count(memory) == 1
  memory.delete(a)
  expect image_count(memory) == 0
}

test "shrinking a segment that's swapped out frees the rest of its image" {
  expect tasks.isolated(limits: tasks.Limits { memory: 16 << 20 }, () => {
    var memory = Memory.new(1 << 20)
    for _ in 0..100 {
      segment = memory.create(1 << 20)
      memory.store(segment, 0, 1)
      memory.swap_out(segment)
      memory.resize(segment, 1)
    }
  }) succeeds
}

test "a memory that's now small takes little of the host's memory" {
  (first_size, cut) = (each(full_size, 0), each(full_size, 1024))
  expect tasks.isolated(limits: tasks.Limits { memory: host_limit }, () => {
    var memories = List<Memory>()
    for at in 0..64 {
      memories.push(Memory.new(first_size))
      edit memory = memories[at]
      memory.set_size(full_size)
      while memory.core.size > 1 { memory.set_size(max(memory.core.size - cut, 1)) }
    }
  }) succeeds
}

// Time.

// If each of these cuts copied what's left of the image, they'd copy 2 TB.
test "a segment that's swapped out can be cut a byte at a time" {
  expect tasks.isolated(limits: tasks.Limits { cpu: :total(10s) }, () => {
    var memory = Memory.new(16 << 20)
    segment = memory.create(16 << 20)
    memory.store(segment, 0, 1)
    memory.swap_out(segment)
    for cut in 1..=128 << 10 { memory.resize(segment, (16 << 20) - cut) }
  }) succeeds
}

// If each of these changes copied the memory, they'd copy up to 320 GB.
test "small changes back and forth are quick at any size, whatever size the memory had first" {
  size = each(1..=16) << 20
  first_size = each(0, size, 2 * size, 3 * size)
  expect tasks.isolated(limits: tasks.Limits { cpu: :total(2s) }, () => {
    var memory = Memory.new(first_size)
    for _ in 0..10_000 {
      memory.set_size(size + 1024)
      memory.set_size(size - 1024)
    }
  }) succeeds
}

test "taking 1 KiB away and giving it back, 1,000 times, is quick" {
  size = each(16, 63, 64, 65) << 20
  expect tasks.isolated(limits: tasks.Limits { cpu: :total(1s) }, () => {
    var memory = Memory.new(size)
    (a, b) = (memory.create(4), memory.create(size - 4))
    touch(edit memory, [a])
    memory.store(b, size - 5, 9)
    memory.delete(b)
    for _ in 0..1_000 {
      memory.set_size(size - 1024)
      memory.set_size(size)
    }

    expect base_of(memory, a) == 0 and memory.traffic.bytes_moved() == 0
    expect memory.core[size - 1] == 0
  }) succeeds
}

// A search that tried each window in turn, or looked through each group afresh, would take billions
// of steps in one of these orders of use.
test "a forced swap among 100,000 segments is quick, however large the window" {
  (count, need, is_rising) = (100_000, 50_000, each(true, false))
  expect tasks.isolated(limits: tasks.Limits { cpu: :total(5s) }, () => {
    var memory = memory_with(count, Int.max_value())
    made = List.filled_by(count, _ => memory.create(1))
    touch(edit memory, made)
    if not is_rising { touch(edit memory, made.reversed()) }

    large = memory.create(need)
    touch(edit memory, [large])
    expect memory.last_decision?.window == count - need
    expect base_of(memory, large) == if is_rising { 0 } else { count - need }
  }) succeeds
}

// test/access_work.sh measures this. It makes each kind of access to the middle one of some present
// segments, which have gaps between them.
fn access_among(count: Size, length: Size, window: Int, rounds: Size) -> Int {
  var memory = Memory.new(2 * count * length), sum = 0
  memory.set_window(window)
  made = List.filled_by(2 * count, _ => memory.create(length))
  touch(edit memory, made)
  for at in 1..made.size by 2 { memory.delete(made[at]) }

  segment = made[count / 2 * 2]
  for _ in 0..rounds {
    memory.store(segment, 0, 1)
    memory.store_word(segment, 1, 2)
    memory.write(segment, 9, [3])
    sum += memory.load(segment, 0)
    sum += Int(memory.load_word(segment, 1))
    sum += memory.read(segment, 9, 1)[0]
  }

  sum
}

expect access_among(3, 16, 0, 2) == 12
