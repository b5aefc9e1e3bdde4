// A short lesson. It draws a small memory after each step, runs one workload in memories of several
// sizes, and then runs another under several windows.

import random
import segments { Fault, Memory, Segment }

type Lesson { memory: Memory, letters: Map<Segment, u8> = Map() }

// Creates a segment, and touches it by filling it with its letter.
fn Lesson.add(edit self, letter: u8, length: Size) -> Segment {
  segment = @memory.create(length)
  @letters[segment] = letter
  @memory.write(segment, 0, List.filled(length, letter))
  segment
}

// A dot is a free byte, and a capital letter is a locked segment.
fn Lesson.show(self, caption: Str) {
  var picture = List.filled(@memory.core.size, u8('.'))
  for block in @memory.blocks() {
    letter = @letters[block.segment]
    picture[block.base..block.end()].fill(
      if block.is_locked { letter.upper_ascii() } else { letter }
    )
  }

  counts = [@memory.traffic.bytes_moved(), @memory.gaps().stranded()].map(n => column(n, 5))
  Console.print("{picture.utf8_lossy()}  {counts.join("  ")}     {caption}")
}

fn Lesson.show_decision(self, caption: Str) {
  decision = @memory.last_decision else panic("room was just made")
  @show(
    "{caption}: {decision.method} (slide {cost(decision.slide_cost)}, swap {cost(decision.swap_cost)})"
  )
}

fn cost(bytes: Int?) -> Text {
  if bytes is some(n) { "{n}" } else { "impossible" }
}

fn column(n: Int, width: Size) -> Text { n.with_commas().pad_start(width) }

fn show_headings(headings: [Str]) {
  Console.print(headings.map(heading => heading.pad_start(14)).join(""))
}

fn show_row(row: [Int]) { Console.print(row.map(n => column(n, 14)).join("")) }

fn show_fault(caption: Str, access: fn() -> u8 fails Fault) {
  _ = access() catch fault {
    Console.print("{caption}: {fault}")
    return
  }

  panic("the access should have faulted")
}

fn tour() {
  var lesson = Lesson { memory: Memory.new(32) }
  Console.print("{"memory".pad_end(32)}  moved  stranded")
  a = lesson.add('a', 7)
  b = lesson.add('b', 4)
  c = lesson.add('c', 3)
  d = lesson.add('d', 4)
  e = lesson.add('e', 5)
  _ = lesson.add('f', 6)
  lesson.show("six segments are touched")

  lesson.memory.delete(b)
  lesson.memory.delete(d)
  lesson.show("b and d are deleted")

  g = lesson.add('g', 7)
  lesson.show_decision("g needs 7")

  transfer = lesson.memory.lock(c)
  lesson.show("c is locked for a transfer")

  _ = lesson.add('h', 4) catch fault {
    lesson.memory.unlock(transfer)
    fail fault
  }

  lesson.show_decision("h needs 4")

  lesson.memory.unlock(transfer)
  lesson.memory.resize(a, 9)
  lesson.show_decision("c is unlocked, and a grows to 9")

  letter = lesson.memory.load(e, 0)
  lesson.show_decision("e still holds '{Char(letter)}'")

  lesson.memory.compact()
  lesson.show("the memory is compacted")

  Console.print("")
  show_fault("Offset 7 of g", () => lesson.memory.load(g, 7))
  show_fault("d was segment {d}, and g is {g}. Offset 0 of d", () => lesson.memory.load(d, 0))
}

// Touches, resizes and replaces 64 segments at random. Together they're about 64 KiB long.
fn workload(size: Size) {
  steps = 20_000
  var memory = Memory.new(size), rng = random.new(1), stranded = 0
  var live = List.filled_by(64, _ => memory.create(1 + rng.below(2048)))
  for _ in 0..steps {
    at = rng.below(live.size)
    match rng.below(10) {
      0 => memory.resize(live[at], 1 + rng.below(2048))
      1 => {
        memory.delete(live[at])
        live[at] = memory.create(1 + rng.below(2048))
      }
      else => memory.store(live[at], 0, 1)
    }

    stranded += memory.gaps().stranded()
  }

  traffic = memory.traffic
  show_row([size, traffic.slid, traffic.swapped_out, traffic.swapped_in, stranded / steps])
}

// Nine touches in ten go to six small segments, which are also the cheapest to swap out.
fn busy_workload(window: Int) {
  var memory = Memory.new(48 * 1024), rng = random.new(1), busy_arrivals = 0
  memory.set_window(window)
  busy = List.filled_by(6, _ => memory.create(256 + rng.below(256)))
  quiet = List.filled_by(40, _ => memory.create(1024 + rng.below(2048)))
  for _ in 0..20_000 {
    is_busy = rng.below(10) < 9
    segment = if is_busy { busy[rng.below(busy.size)] } else { quiet[rng.below(quiet.size)] }
    arrivals = memory.traffic.arrivals
    _ = memory.load(segment, 0)
    if is_busy { busy_arrivals += memory.traffic.arrivals - arrivals }
  }

  traffic = memory.traffic
  show_row([window, traffic.arrivals, busy_arrivals, traffic.forced_swaps, traffic.bytes_moved()])
}

fn main() {
  tour()

  Console.print("\nThe same 20,000 steps on about 64 KiB of segments, in bytes:")
  show_headings(["memory", "slid", "swapped out", "swapped in", "mean stranded"])
  for kibibytes in [32, 48, 64, 80, 96] { workload(kibibytes * 1024) }

  Console.print(
    "\nThe same 20,000 touches on 46 segments in 48 KiB, 90% of them on six small, busy ones:"
  )
  show_headings(["window", "arrivals", "of busy ones", "forced swaps", "bytes moved"])
  for window in [0, 5, 20, 50, 200, 1000] { busy_workload(window) }
}
