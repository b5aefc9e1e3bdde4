// Decides how to make room for a segment. It only reads the layout, and moves nothing itself.

import ./layout { Layout }

// A plan uses a gap as it is, slides a group of neighbors together, or swaps such a group out.
pub type Method = fit | slide | swap_out

// The group is the blocks in first..end, which for a fit is empty. The segment ends up at `base`.
// The cost is the number of bytes that the plan moves.
pub data Plan { method: Method, first: Size, end: Size, base: Int, cost: Int }

// The cheapest plan of each method. Where a gap fits, no group is looked for.
pub data Candidates { fit: Plan? = none, slide: Plan? = none, swap_out: Plan? = none }

// A tie goes to the plan that disturbs the least, so nothing is swapped out if a slide is as cheap.
pub fn Candidates.cheapest(self) -> Plan? { cheaper(cheaper(@fit, @slide), @swap_out) }

// Returns the plan that costs less, or `preferred` in a tie.
fn cheaper(preferred: Plan?, other: Plan?) -> Plan? {
  kept = preferred else return other
  if other is some(rival) and rival.cost < kept.cost { rival } else { kept }
}

// Finds the ways to make room for an absent segment of `need` bytes.
pub fn weigh(layout: Layout, need: Size) -> Candidates {
  if layout.best_fit(need) is some(gap) {
    base = layout.gap_start(gap)
    return Candidates { fit: Plan { method: :fit, first: gap, end: gap, base, cost: 0 } }
  }

  Candidates {
    slide: if layout.free >= need { cheapest_group(layout, :slide, need) } else { none },
    swap_out: cheapest_group(layout, :swap_out, need),
  }
}

// Returns the group with the fewest bytes that leaves `need` bytes free, and the lowest if several
// tie. Adding a block to a group never leaves less room, so one sweep is enough. The group grows at
// the top, and then sheds blocks from the bottom for as long as it's large enough. It starts
// afresh above each locked block.
inline fn cheapest_group(layout: Layout, method: Method, need: Size) -> Plan? {
  var best: Plan? = none, first = 0, floor = 0, cost = 0
  for last, block in layout.blocks {
    if block.is_locked {
      (first, floor, cost) = (last + 1, block.end(), 0)
      continue
    }

    cost += block.length
    ceiling = layout.gap_end(last + 1)
    while first <= last {
      base = floor + bytes_that_stay(method, cost)
      if ceiling - base < need { break }
      best = cheaper(best, Plan { method, first, end: last + 1, base, cost })

      shed = layout.blocks[first]
      cost -= shed.length
      floor = shed.end()
      first += 1
    }
  }

  best
}

// How much memory a group still takes up once the plan has been carried out.
fn bytes_that_stay(method: Method, group_length: Int) -> Int {
  if method is :swap_out { 0 } else { group_length }
}
