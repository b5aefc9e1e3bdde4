// The host's memory that a simulation takes has to follow the lengths that its segments have now,
// and not those that they once had. No claim can say that, so this runs under a limit on memory.

import segments { Memory, Segment }
import tasks

const full_size = 128 << 10

// Together these segments would take 64 times the memory's size, if they kept their first length.
const segment_count = 64
const host_limit = 16 * full_size

type Length = Int where 1 <= it <= full_size
type Step = touch | swap_out | get_pushed_out | resize(Length)
type Steps = List<Step> where it.size <= 6
type Ending = delete | empty | cut_at_once | cut_gradually

fn perform(edit memory: Memory, segment: Segment, step: Step) {
  match step {
    :touch => memory.store(segment, 0, 1)
    :swap_out => memory.swap_out(segment)
    :get_pushed_out => {
      rival = memory.create(full_size)
      memory.store(rival, 0, 1)
      memory.delete(rival)
    }
    :resize(length) => memory.resize(segment, length)
  }
}

// Leaves at most one byte of a segment.
fn finish(edit memory: Memory, segment: Segment, ending: Ending) {
  match ending {
    :delete => memory.delete(segment)
    :empty => memory.resize(segment, 0)
    :cut_at_once => memory.resize(segment, 1)
    :cut_gradually => while memory.descriptor(segment) is some(now) and now.length > 1 {
      memory.resize(segment, now.length * 3 / 4)
    }
  }
}

test "a segment that's now short or gone takes little of the host's memory" (
  steps: Steps,
  ending: Ending,
) {
  expect tasks.isolated(limits: tasks.Limits { memory: host_limit }, () => {
    var memory = Memory.new(full_size)
    for _ in 0..segment_count {
      segment = memory.create(full_size)
      memory.store(segment, 0, 1)
      for step in steps { perform(edit memory, segment, step) }
      finish(edit memory, segment, ending)
    }
  }) succeeds
}

// If each of these cuts copied what's left of the image, they'd copy 2 TB.
test "a segment that's swapped out can be cut a byte at a time" {
  expect tasks.isolated(limits: tasks.Limits { cpu: :total(10s) }, () => {
    var memory = Memory.new(16 << 20)
    segment = memory.create(16 << 20)
    memory.store(segment, 0, 1)
    memory.swap_out(segment)
    for cut in 1..=128 << 10 { memory.resize(segment, (16 << 20) - cut) }
  }) succeeds
}

test "a memory that's now small takes little of the host's memory" {
  (first_size, cut) = (each(full_size, 0), each(full_size, 1024))
  expect tasks.isolated(limits: tasks.Limits { memory: host_limit }, () => {
    var memories = List<Memory>()
    for at in 0..64 {
      memories.push(Memory.new(first_size))
      edit memory = memories[at]
      memory.set_size(full_size)
      while memory.core.size > 1 { memory.set_size(max(memory.core.size - cut, 1)) }
    }
  }) succeeds
}

// If each of these changes copied the memory, they'd copy up to 320 GB.
test "small changes back and forth are quick at any size, whatever size the memory had first" {
  size = each(1..=16) << 20
  first_size = each(0, size, 2 * size, 3 * size)
  expect tasks.isolated(limits: tasks.Limits { cpu: :total(2s) }, () => {
    var memory = Memory.new(first_size)
    for _ in 0..10_000 {
      memory.set_size(size + 1024)
      memory.set_size(size - 1024)
    }
  }) succeeds
}
