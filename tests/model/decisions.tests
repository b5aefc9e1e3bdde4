// A plain version of the planner, for the model. It lists every way to make room, and picks one by
// the rules in NOTES.md.

import segments { Block, Decision, Memory, Method, Segment }
import ../helpers { block_of }

data Way { method: Method, base: Int, cost: Int, displaced: List<Segment> = [] }

// Returns what a memory should decide when a segment needs `length` bytes, and the segment's base.
pub fn expected_decision(memory: Memory, segment: Segment, length: Int) -> (Decision, Int) {
  own = block_of(memory, segment)
  others = memory.blocks().filter(block => block.segment != segment)
  ceilings = others.map(block => Int(block.base)) + [memory.core.size]

  // The ways are listed in the order that wins a tie.
  var ways = List<Way>()
  if own is some(block) {
    for to in ceilings {
      ways += ways_within(others, block.base, to, length, block.base)
    }
  }

  if ways.any(is_fit) {
    ways.retain(is_fit)
  } else {
    var moves = List<Way>(), fits = List<(Int, Way)>()
    for from in [0] + others.map(block => block.base + block.length) {
      for to in ceilings {
        for way in ways_within(others, from, to, length, own?.base else to) {
          move = Way { ..way, cost: way.cost + (own?.length else 0) }
          if is_fit(way) { fits.push((to - from, move)) } else { moves.push(move) }
        }
      }
    }

    if fits.min_by(fit => fit.0) is some((_, tightest)) {
      ways.push(tightest)
    } else {
      ways += moves
    }
  }

  // Every window above the clock has the same members, so those needn't be tried one by one.
  var window = memory.window
  while window > 0 and not ways.any(way => is_candidate(memory, window, way)) {
    window = min(window - 1, memory.clock())
  }

  ways.retain(way => is_candidate(memory, window, way))
  chosen = ways.min_by(way => (way.cost, rank(way.method))) else panic("there's no room")
  decision = Decision {
    segment,
    method: chosen.method,
    cost: chosen.cost,
    window,
    slide_cost: least_cost(ways, :slide),
    swap_cost: least_cost(ways, :swap_out),
    displaced: chosen.displaced,
  }

  (decision, chosen.base)
}

// The ways to make room between two addresses. In a slide, the blocks below `pivot` go down.
fn ways_within(blocks: [Block], from: Int, to: Int, length: Int, pivot: Int) -> List<Way> {
  if to - from < length { return [] }
  group = blocks.filter(block => from <= block.base < to)
  if group.is_empty() { return [Way { method: :fit, base: from, cost: 0 }] }
  if group.any(block => block.is_locked) { return [] }

  cost = group.sum(block => Int(block.length))
  displaced = group.map(block => block.segment)
  var ways: List<Way> = [Way { method: :swap_out, base: from, cost, displaced }]
  if to - from - cost >= length {
    going_down = group.filter(block => block.base < pivot).sum(block => Int(block.length))
    ways.push(Way { method: :slide, base: from + going_down, cost, displaced })
  }

  ways
}

fn is_candidate(memory: Memory, window: Int, way: Way) -> Bool {
  way.method is not :swap_out or not way.displaced.any(segment => {
    memory.descriptor(segment)?.last_use is some(last_use) and last_use > memory.clock() - window
  })
}

fn is_fit(way: Way) -> Bool { way.method is :fit }

table rank(method: Method) -> Int {
  :fit      => 0
  :slide    => 1
  :swap_out => 2
}

fn least_cost(ways: [Way], method: Method) -> Int? {
  ways.filter(way => way.method == method).map(way => way.cost).min()
}
