// Times ordinary accesses, and accesses that have to make room, in small and large memories. It
// also times changes of size.

import random
import segments { Memory, Segment }

const mean_length = 1024
const accesses = 50_000_000
const arrivals = 5_000

// Creates and touches segments whose lengths add up to about `total`.
fn populate(edit memory: Memory, edit rng: random.Rng, total: Int) -> List<Segment> {
  var made = List<Segment>()
  for _ in 0..total / mean_length {
    segment = memory.create(mean_length / 2 + rng.below(mean_length))
    memory.store(segment, 0, 1)
    made.push(segment)
  }

  made
}

fn time_each(count: Int, start: MonotonicTime) -> Text {
  "{(1e9 * (Clock.monotonic() - start).float_seconds() / F64(count)).to_fixed(1)} ns"
}

fn measure(size: Size) {
  var memory = Memory.new(size), rng = random.new(1), start = Clock.monotonic()
  var made = populate(edit memory, edit rng, size * 9 / 10)
  Console.print("{size >> 20} MiB, with {made.size} segments present")
  Console.print("  creating and fitting one: {time_each(made.size, start)}")

  addresses = List.filled_by(1000, _ => (made[rng.below(made.size)], rng.below(mean_length / 2)))
  var sum = 0
  start = Clock.monotonic()
  for _ in 0..accesses / addresses.size {
    for (segment, offset) in addresses { sum += memory.load(segment, offset) }
  }

  Console.print("  an ordinary load: {time_each(accesses, start)} (sum {sum})")

  // Once the memory is full, each new segment needs a plan.
  while memory.traffic.swapped_out == 0 { _ = populate(edit memory, edit rng, mean_length) }
  start = Clock.monotonic()
  _ = populate(edit memory, edit rng, arrivals * mean_length)
  Console.print("  bringing one into a full memory: {time_each(arrivals, start)}")
}

// Times the worst cases for a window. The memory is full of small segments that were used in a
// random order, so the largest window forces a swap.
fn measure_window(window: Int, length: Size) {
  (count, rounds) = (100_000, 20)
  var full = Memory.new(count * 16), rng = random.new(1)
  var made = List.filled_by(count, _ => full.create(16))
  for _ in 0..2 {
    rng.shuffle(edit made)
    for segment in made { full.store(segment, 0, 1) }
  }

  full.set_window(window)
  var spent = 0s
  for _ in 0..rounds {
    var memory = copy full
    segment = memory.create(length)
    start = Clock.monotonic()
    memory.store(segment, 0, 1)
    spent += Clock.monotonic() - start
  }

  Console.print("  room for {length} bytes under window {window}: {(spent / rounds).micros()} µs")
}

// Takes a full memory through these sizes in turn.
fn measure_sizes(first_size: Size, sizes: [Int]) {
  var memory = Memory.new(first_size), rng = random.new(1)
  _ = populate(edit memory, edit rng, first_size)
  Console.print("{first_size >> 20} MiB, full, with {memory.blocks().size} segments present")
  for size in sizes {
    start = Clock.monotonic()
    memory.set_size(size)
    Console.print("  setting the size to {size}: {(Clock.monotonic() - start).micros()} µs")
  }
}

// Takes 1 KiB away from an empty memory, and gives it back.
fn measure_back_and_forth(size: Size) {
  var memory = Memory.new(size)
  (rounds, start) = (1_000, Clock.monotonic())
  for _ in 0..rounds {
    memory.set_size(size - 1024)
    memory.set_size(size)
  }

  Console.print("{size >> 20} MiB, 1 KiB less and back: {time_each(rounds, start)}")
}

fn main() {
  for size in [1 << 20, 16 << 20, 128 << 20] { measure(size) }

  Console.print("100,000 segments of 16 bytes")
  for window in [0, 1000, Int.max_value()] {
    for length in [16, 1600, 800_000] { measure_window(window, length) }
  }

  measure_sizes(100 << 20, [(100 << 20) - 1, 50 << 20, 100 << 20])
  for mebibytes in [16, 63, 64, 65] { measure_back_and_forth(mebibytes << 20) }
}
