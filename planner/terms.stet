// The planner's claims are written in terms of these definitions, which are never compiled.

part of planner

// The total length of the first `end` blocks.
spec fn bytes_below(layout: Layout, end: Int) -> Int {
  if end <= 0 or end > layout.blocks.size {
    0
  } else {
    bytes_below(layout, end - 1) + layout.blocks[end - 1].length
  }
}

pub spec fn bytes_in(layout: Layout, first: Int, end: Int) -> Int {
  bytes_below(layout, end) - bytes_below(layout, first)
}

// The claims' own `Layout.gap_start`: the end of the block below a gap. It's written apart from the
// code, so that one slip can't change both, and `floor_and_ceiling_bound_a_gap` shows they agree.
pub spec fn floor_of(layout: Layout, gap: Int) -> Int {
  if layout.blocks.get(gap - 1) is some(below) { below.base + below.length } else { 0 }
}

// The claims' own `Layout.gap_end`: the base of the block above a gap. So the group first..end lies
// between the floor of gap `first` and the ceiling of gap `end`.
pub spec fn ceiling_of(layout: Layout, gap: Int) -> Int {
  if layout.blocks.get(gap) is some(above) { above.base } else { layout.size }
}

// The gap with this number isn't empty.
pub spec fn has_gap(layout: Layout, gap: Int) -> Bool {
  floor_of(layout, gap) < ceiling_of(layout, gap)
}

pub spec fn has_no_lock(layout: Layout, first: Int, end: Int) -> Bool {
  every i in 0..layout.blocks.size {
    if first <= i < end { not layout.blocks[i].is_locked }
  }
}

// The lowest address that's free once a group has been slid down or swapped out.
spec fn room_start(layout: Layout, method: Method, first: Int, end: Int) -> Int {
  floor_of(layout, first) + if method is :swap_out { 0 } else { bytes_in(layout, first, end) }
}

spec fn makes_room(layout: Layout, method: Method, first: Int, end: Int, need: Int) -> Bool {
  has_no_lock(layout, first, end)
    and room_start(layout, method, first, end) + need <= ceiling_of(layout, end)
}

// The end of what's free once a group has been slid up or swapped out.
spec fn room_end(layout: Layout, method: Method, first: Int, end: Int) -> Int {
  ceiling_of(layout, end) - if method is :swap_out { 0 } else { bytes_in(layout, first, end) }
}

// Moving this group swaps out no member of the working set.
pub spec fn spares(
  layout: Layout,
  table: Table,
  window: Int,
  method: Method,
  first: Int,
  end: Int,
) -> Bool {
  method is not :swap_out or every i in 0..layout.blocks.size {
    if first <= i < end {
      not table.is_in_working_set(layout.blocks[i].segment, window)
    }
  }
}

spec fn is_candidate(
  layout: Layout,
  table: Table,
  window: Int,
  method: Method,
  first: Int,
  end: Int,
  need: Int,
) -> Bool {
  makes_room(layout, method, first, end, need) and spares(layout, table, window, method, first, end)
}

// Some group that ends at or before `limit` could be swapped out under this window.
spec fn has_swap_below(layout: Layout, table: Table, window: Int, need: Int, limit: Int) -> Bool {
  any end in 1..=limit {
    any first in 0..end {
      is_candidate(layout, table, window, :swap_out, first, end, need)
    }
  }
}

// The `span` bytes at `base` have no lock, and would have `need` bytes free if the blocks there
// slid together, or if they were swapped out and none is a member of the working set.
// `Memory.could_make_room` says the same of a map that may still have the segment's own block.
pub spec fn could_make_room(
  layout: Layout,
  table: Table,
  window: Int,
  base: Int,
  span: Int,
  need: Int,
) -> Bool {
  need <= span
    and 0 <= base <= layout.size - span
    and not layout.has_lock_in(base, span)
    and (span - layout.bytes_in_the_way(base, span) >= need or every block in layout.blocks {
      not (block.overlaps(base, span) and table.is_in_working_set(block.segment, window))
    })
}

// Any stretch where room could be made has at least as many bytes in it as the cheapest plan moves.
spec fn beats_every_stretch(
  layout: Layout,
  table: Table,
  candidates: Candidates,
  need: Int,
) -> Bool {
  every base: Size {
    every span: Size {
      if could_make_room(layout, table, candidates.window, base, span, need) {
        candidates.cheapest() is some(plan) and plan.cost <= layout.bytes_in_the_way(base, span)
      }
    }
  }
}

// There's a plan unless locks rule them all out, and no larger window up to `window` leaves one.
pub spec fn goes_by_widest_window(
  layout: Layout,
  table: Table,
  window: Int,
  candidates: Candidates,
  need: Int,
) -> Bool {
  0 <= candidates.window <= window
    and (if candidates.cheapest() is none {
      every base in 0..=layout.size - need { layout.has_lock_in(base, need) }
    })
    and if candidates.window < window {
      every base: Size {
        every span: Size {
          not could_make_room(layout, table, candidates.window + 1, base, span, need)
        }
      }
    }
}

// A plan spares the working set. Only a slide under a window moves blocks that aren't in the way.
pub spec fn disturbs_no_more_than_it_may(
  layout: Layout,
  table: Table,
  window: Int,
  plan: Plan,
  need: Int,
) -> Bool {
  spares(layout, table, window, plan.method, plan.first, plan.end)
    and moves_whole_group(layout, plan)
    and if plan.method is not :slide or window == 0 {
      moves_only_what_is_in_the_way(layout, plan, need)
    }
}

// The outermost blocks of a slide aren't packed already, so all of them will move.
pub spec fn moves_whole_group(layout: Layout, plan: Plan) -> Bool {
  if plan.method is :slide {
    (plan.first == plan.split or has_gap(layout, plan.first))
      and (plan.split == plan.end or has_gap(layout, plan.end))
  }
}

// The plan's group has no lock, and once it has moved, `need` bytes are free at the plan's base.
// For a fit, they're free already.
pub spec fn clears_room(layout: Layout, plan: Plan, need: Int) -> Bool {
  below = if plan.method is :slide { bytes_in(layout, plan.first, plan.split) } else { 0 }
  above = if plan.method is :slide { bytes_in(layout, plan.split, plan.end) } else { 0 }
  plan.first <= plan.split <= plan.end <= layout.blocks.size
    and (plan.method is :fit) == (plan.first == plan.end)
    and has_no_lock(layout, plan.first, plan.end)
    and floor_of(layout, plan.first) + below <= plan.base
    and plan.base + need + above <= ceiling_of(layout, plan.end)
}

// The same for a growing segment, whose neighbors have to slide away from it.
pub spec fn clears_room_around(layout: Layout, plan: Plan, grower: Block, need: Int) -> Bool {
  clears_room(layout, plan, need) and parts_at(layout, plan, grower)
}

spec fn parts_at(layout: Layout, plan: Plan, grower: Block) -> Bool {
  plan.split == max(plan.first, min(layout.position_of(grower.base), plan.end))
}

pub spec fn cost_to_grow(layout: Layout, grower: Block, base: Int, need: Int) -> Int {
  layout.bytes_in_the_way(base, need) + cost_to_move(grower, base)
}

pub spec fn cost_to_move(block: Block, base: Int) -> Int {
  if base == block.base { 0 } else { block.length }
}

// Each block in the group has a byte where the segment will go, and no other block does.
pub spec fn moves_only_what_is_in_the_way(layout: Layout, plan: Plan, need: Int) -> Bool {
  bytes_in(layout, plan.first, plan.end) == layout.bytes_in_the_way(plan.base, need)
    and is_in_the_way(layout, plan.first, plan.end, plan.base, need)
}

spec fn is_in_the_way(layout: Layout, first: Int, end: Int, base: Int, need: Int) -> Bool {
  every i, block in layout.blocks { block.overlaps(base, need) == (first <= i < end) }
}

// A plan for an absent segment makes its room, sends no block up, and costs its group's bytes.
spec fn is_sound(layout: Layout, plan: Plan, need: Int) -> Bool {
  clears_room(layout, plan, need)
    and plan.split == plan.end
    and plan.base == room_start(layout, plan.method, plan.first, plan.end)
    and plan.cost == bytes_in(layout, plan.first, plan.end)
}

spec fn lies_between_gaps(layout: Layout, plan: Plan) -> Bool {
  has_gap(layout, plan.first) and has_gap(layout, plan.end)
}

spec fn are_sound(layout: Layout, candidates: Candidates, need: Int) -> Bool {
  (if candidates.fit is some(plan) { plan.method is :fit and is_sound(layout, plan, need) })
    and (if candidates.slide is some(plan) {
      plan.method is :slide and is_sound(layout, plan, need)
    })
    and (if candidates.swap_out is some(plan) {
      plan.method is :swap_out and is_sound(layout, plan, need)
    })
}

// No group that's a candidate, and ends at or before `limit`, is cheaper than `best`.
spec fn beats_groups_below(
  best: Plan?,
  layout: Layout,
  table: Table,
  window: Int,
  method: Method,
  need: Int,
  limit: Int,
) -> Bool {
  every end in 1..=limit {
    every first in 0..end {
      if is_candidate(layout, table, window, method, first, end, need) {
        best is some(plan) and plan.cost <= bytes_in(layout, first, end)
      }
    }
  }
}

// No group that starts before `first`, and ends at `end`, is cheaper than `best`.
spec fn beats_groups_across(
  best: Plan?,
  layout: Layout,
  table: Table,
  window: Int,
  method: Method,
  first: Int,
  end: Int,
) -> Bool {
  every earlier in 0..first {
    if has_no_lock(layout, earlier, end) and spares(layout, table, window, method, earlier, end) {
      best is some(plan) and plan.cost <= bytes_in(layout, earlier, end)
    }
  }
}

// No group just above a segment, that would let it grow where it is, is cheaper than `best`.
spec fn beats_groups_above(
  best: Plan?,
  layout: Layout,
  table: Table,
  window: Int,
  method: Method,
  need: Int,
  grower: Block,
) -> Bool {
  gap = layout.position_of(grower.base)
  every end in gap + 1..=layout.blocks.size {
    if has_no_lock(layout, gap, end)
        and spares(layout, table, window, method, gap, end)
        and grower.base + need <= room_end(layout, method, gap, end) {
      best is some(plan) and plan.cost <= bytes_in(layout, gap, end)
    }
  }
}
