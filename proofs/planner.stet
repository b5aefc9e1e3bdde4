// Lemmas for the planner's proofs.

part of planner

// The claims and the code mean the same by a gap's two ends.
pub proof fn floor_and_ceiling_bound_a_gap(layout: Layout, gap: Size) {
  require gap <= layout.blocks.size
  claim floor_of(layout, gap) == layout.gap_start(gap)
  claim ceiling_of(layout, gap) == layout.gap_end(gap)
}

// A block takes up no more bytes than the addresses that the group gives up along with it.
proof fn shedding_leaves_less_room(layout: Layout, first: Int) {
  claim if first >= 0 {
    every later in first..=layout.blocks.size {
      0 <= bytes_in(layout, first, later) <= floor_of(layout, later) - floor_of(layout, first)
    }
  }
}

// The number of the first block that ends above this address.
spec fn first_above(layout: Layout, address: Int) -> Int {
  claim 0 <= result <= layout.blocks.size
  claim every i, block in layout.blocks { (i >= result) == (block.end() > address) }

  layout.blocks.find_where(block => block.base + block.length > address) else layout.blocks.size
}

// Whatever is in the way at an address is a group of neighbors, and swapping it out makes the room.
proof fn a_group_is_in_the_way(layout: Layout, base: Size, need: Size) {
  require need > 0, base + need <= layout.size

  spec first = first_above(layout, base)
  spec end = layout.position_of(base + need)
  claim first <= end and is_in_the_way(layout, first, end, base, need)
  claim bytes_in(layout, first, end) == layout.bytes_in_the_way(base, need)
  claim if not layout.has_lock_in(base, need) { makes_room(layout, :swap_out, first, end, need) }

  add_up_what_is_in_the_way(layout, first, end, base, need, layout.blocks.size)
}

// So a group that has no more bytes than are in the way has nothing else.
proof fn group_has_all_in_the_way(layout: Layout, plan: Plan, need: Size) {
  require need > 0, clears_room(layout, plan, need)

  spec bytes = bytes_in(layout, plan.first, plan.end)
  claim 0 <= plan.base <= layout.size - need and not layout.has_lock_in(plan.base, need)
  claim layout.bytes_in_the_way(plan.base, need) <= bytes
  claim if layout.bytes_in_the_way(plan.base, need) == bytes {
    moves_only_what_is_in_the_way(layout, plan, need)
  }

  add_up_what_is_in_the_way(layout, plan.first, plan.end, plan.base, need, layout.blocks.size)
}

// Compares the bytes in the way with a group's, among the first `count` blocks.
proof fn add_up_what_is_in_the_way(
  layout: Layout,
  first: Int,
  end: Int,
  base: Int,
  need: Int,
  count: Int,
) {
  require 0 <= first <= end <= layout.blocks.size, 0 <= count <= layout.blocks.size
  require every i, block in layout.blocks {
    if block.overlaps(base, need) { first <= i < end }
  }

  decreases count

  spec in_the_way = layout.blocks[..count].sum(block => block.bytes_in_the_way(base, need))
  spec in_group = bytes_in(layout, min(first, count), min(end, count))
  claim in_the_way <= in_group
  claim (in_the_way == in_group)
    == every i in first..min(end, count) { layout.blocks[i].overlaps(base, need) }

  if count > 0 {
    add_up_what_is_in_the_way(layout, first, end, base, need, count - 1)
  }
}

pub proof fn bytes_in_is_a_sum(layout: Layout, first: Int, end: Int) {
  require 0 <= first <= end <= layout.blocks.size
  decreases end
  claim bytes_in(layout, first, end) == layout.blocks[first..end].sum(block => Int(block.length))

  if first < end { bytes_in_is_a_sum(layout, first, end - 1) }
}

// The blocks in a stretch where room could be made are a group that could slide or be swapped out.
proof fn a_group_could_make_room(
  layout: Layout,
  table: Table,
  window: Int,
  base: Size,
  span: Size,
  need: Size,
) {
  require need > 0, could_make_room(layout, table, window, base, span, need)

  spec first = first_above(layout, base)
  spec end = layout.position_of(base + span)
  claim first <= end and bytes_in(layout, first, end) == layout.bytes_in_the_way(base, span)
  claim floor_of(layout, first) <= base and has_no_lock(layout, first, end)
  claim base + need <= room_end(layout, :slide, first, end)
    or (base + need <= room_end(layout, :swap_out, first, end)
      and spares(layout, table, window, :swap_out, first, end))

  a_group_is_in_the_way(layout, base, span)
}

proof fn a_slide_needs_free_bytes(layout: Layout, need: Size) {
  require layout.free() < need
  claim every end in 1..=layout.blocks.size {
    every first in 0..end { not makes_room(layout, :slide, first, end, need) }
  } by {
    shedding_leaves_less_room(layout, 0)
    blocks_above_fit(layout, end)
  }
}

proof fn blocks_above_fit(layout: Layout, end: Int) {
  require 0 <= end <= layout.blocks.size
  decreases layout.blocks.size - end
  claim ceiling_of(layout, end) + bytes_in(layout, end, layout.blocks.size) <= layout.size

  if end < layout.blocks.size { blocks_above_fit(layout, end + 1) }
}

spec fn has_no_fit(layout: Layout, need: Int) -> Bool {
  every gap in 0..=layout.blocks.size { ceiling_of(layout, gap) - floor_of(layout, gap) < need }
}

// No gap fits, and no group beats the candidate of its own method.
spec fn are_best_groups(layout: Layout, table: Table, candidates: Candidates, need: Int) -> Bool {
  has_no_fit(layout, need)
    and beats_groups_below(
      candidates.slide, layout, table, candidates.window, :slide, need, layout.blocks.size,
    )
    and beats_groups_below(
      candidates.swap_out, layout, table, candidates.window, :swap_out, need, layout.blocks.size,
    )
}

proof fn best_groups_beat_every_stretch(
  layout: Layout,
  table: Table,
  candidates: Candidates,
  need: Size,
) {
  require need > 0, are_best_groups(layout, table, candidates, need)
  claim every base: Size {
    every span: Size {
      if could_make_room(layout, table, candidates.window, base, span, need) {
        candidates.cheapest() is some(plan) and plan.cost <= layout.bytes_in_the_way(base, span)
      }
    }
  } by {
    a_group_could_make_room(layout, table, candidates.window, base, span, need)
  }
}

// A block at either end of a slide that had no gap beyond it could be left out.
proof fn best_slide_lies_between_gaps(
  layout: Layout,
  table: Table,
  window: Int,
  plan: Plan,
  need: Size,
) {
  require plan.method is :slide, is_sound(layout, plan, need), has_no_fit(layout, need)
  require beats_groups_below(plan, layout, table, window, :slide, need, layout.blocks.size)
  claim lies_between_gaps(layout, plan)

  // The group would be cheaper without its first block, so it can't make the room that way.
  prove not is_candidate(layout, table, window, :slide, plan.first + 1, plan.end, need)

  // The same goes for its last.
  prove not is_candidate(layout, table, window, :slide, plan.first, plan.end - 1, need)
}

// Turns what `weigh`'s sweeps claim of groups into what it claims of every stretch of memory.
proof fn best_groups_give_the_best_plan(
  layout: Layout,
  table: Table,
  window: Int,
  candidates: Candidates,
  need: Size,
) {
  spec count = layout.blocks.size

  require need > 0, 0 <= candidates.window <= window, are_sound(layout, candidates, need)
  require has_no_fit(layout, need), candidates.fit is none
  require if layout.free() < need {
    candidates.slide is none
  } else {
    beats_groups_below(candidates.slide, layout, table, window, :slide, need, count)
  }

  require beats_groups_below(
    candidates.swap_out, layout, table, candidates.window, :swap_out, need, count,
  )
  require if candidates.swap_out is some(plan) {
    spares(layout, table, candidates.window, :swap_out, plan.first, plan.end)
  }

  require if candidates.window < window {
    candidates.slide is none
      and not has_swap_below(layout, table, candidates.window + 1, need, count)
  }

  require if candidates.cheapest() is none { not has_swap_below(layout, table, 0, need, count) }

  claim beats_every_stretch(layout, table, candidates, need)
  claim goes_by_widest_window(layout, table, window, candidates, need)
  claim if candidates.slide is some(plan) { lies_between_gaps(layout, plan) }
  claim if candidates.cheapest() is some(plan) {
    disturbs_no_more_than_it_may(layout, table, candidates.window, plan, need)
  }

  if layout.free() < need { a_slide_needs_free_bytes(layout, need) }
  best_groups_beat_every_stretch(layout, table, candidates, need)

  // A window that has no candidate has no stretch where room could be made.
  if candidates.window < window {
    best_groups_beat_every_stretch(
      layout,
      table,
      Candidates { window: candidates.window + 1 },
      need,
    )
  }

  if candidates.cheapest() is none {
    best_groups_beat_every_stretch(layout, table, Candidates { window: 0 }, need)

    // A window of 0 spares nothing, so only a lock can have ruled a stretch out.
    prove every base in 0..=layout.size - need { layout.has_lock_in(base, need) } by {
      prove not could_make_room(layout, table, 0, base, need, need)
    }
  }

  if candidates.slide is some(plan) {
    best_slide_lies_between_gaps(layout, table, window, plan, need)
  }

  if candidates.cheapest() is some(plan) and (plan.method is :swap_out or candidates.window == 0) {
    group_has_all_in_the_way(layout, plan, need)
    prove could_make_room(layout, table, candidates.window, plan.base, need, need)
  }
}

// A plan to move that ends up where it started is also a plan to stay, which costs less.
proof fn staying_put_moves_the_group_above(layout: Layout, plan: Plan, grower: Block, need: Size) {
  require grower.length > 0, layout.is_free(grower.base, grower.length)
  require clears_room_around(layout, plan, grower, need), moves_whole_group(layout, plan)
  claim if grower.base == room_start(layout, plan.method, plan.first, plan.split) {
    plan.first == layout.position_of(grower.base)
  }

  shedding_leaves_less_room(layout, plan.first + 1)
}

// What's in the way of a segment that grows where it is, is a group just above it.
proof fn best_group_above_beats_every_stretch(
  layout: Layout,
  table: Table,
  window: Int,
  plan: Plan,
  grower: Block,
  need: Size,
) {
  require 0 < grower.length < need, layout.is_free(grower.base, grower.length)
  require grower.base + need > ceiling_of(layout, layout.position_of(grower.base))
  require beats_groups_above(plan, layout, table, window, :slide, need, grower)
  require beats_groups_above(plan, layout, table, window, :swap_out, need, grower)
  claim every span: Size {
    if could_make_room(layout, table, window, grower.base, span, need) {
      plan.cost <= layout.bytes_in_the_way(grower.base, span)
    }
  } by {
    a_group_could_make_room(layout, table, window, grower.base, span, need)
  }
}

// The stretch where a growing segment ends up is one of those that its plan is weighed against.
proof fn a_growth_clears_a_stretch(
  layout: Layout,
  table: Table,
  window: Int,
  plan: Plan,
  grower: Block,
  need: Size,
) {
  require 0 < grower.length < need, layout.is_free(grower.base, grower.length)
  require clears_room_around(layout, plan, grower, need), moves_whole_group(layout, plan)
  require spares(layout, table, window, plan.method, plan.first, plan.end)

  spec bytes = bytes_in(layout, plan.first, plan.end)
  claim if grower.base == room_start(layout, plan.method, plan.first, plan.split) {
    plan.first == layout.position_of(grower.base)
  }

  claim layout.bytes_in_the_way(plan.base, need) < bytes
    or moves_only_what_is_in_the_way(layout, plan, need)
  claim if plan.method is not :slide or window == 0 {
    could_make_room(layout, table, window, plan.base, need, need)
  }

  staying_put_moves_the_group_above(layout, plan, grower, need)
  group_has_all_in_the_way(layout, plan, need)
}

// The rest describe the sweep in `widest_window`.

// The first of the blocks that entry number `k` is the youngest of.
spec fn start_of(youngest: Deque<Size>, first: Int, k: Int) -> Int {
  if youngest.get(k - 1) is some(previous) { previous + 1 } else { first }
}

spec fn lists_youngest(youngest: Deque<Size>, ages: [Int], first: Int, end: Int) -> Bool {
  every k in 0..youngest.size {
    0 <= start_of(youngest, first, k) <= youngest[k] < end <= ages.size
      and (every later in k + 1..youngest.size { youngest[k] < youngest[later] })
      and every i in start_of(youngest, first, k)..end { ages[youngest[k]] <= ages[i] }
  }
}

proof fn pushing_lists_youngest(
  kept: Deque<Size>,
  youngest: Deque<Size>,
  ages: [Int],
  first: Size,
  last: Size,
) {
  require first <= last < ages.size, lists_youngest(kept, ages, first, last)
  require every i in start_of(kept, first, kept.size)..last { ages[i] >= ages[last] }
  require kept.size == 0 or ages[kept[kept.size - 1]] < ages[last]
  require youngest.size == kept.size + 1, youngest[kept.size] == last
  require every k in 0..kept.size { youngest[k] == kept[k] }
  claim lists_youngest(youngest, ages, first, last + 1)
}

proof fn popping_lists_youngest(
  listed: Deque<Size>,
  youngest: Deque<Size>,
  ages: [Int],
  first: Int,
  end: Int,
) {
  require listed.size == youngest.size + 1, lists_youngest(listed, ages, first, end)
  require every k in 0..youngest.size { youngest[k] == listed[k + 1] }
  claim lists_youngest(youngest, ages, listed[0] + 1, end)
}

// The group spans `need` bytes, and none of its blocks is younger than `age`.
spec fn is_as_old_as(
  layout: Layout,
  ages: [Int],
  first: Int,
  end: Int,
  need: Int,
  age: Int,
) -> Bool {
  0 <= first < end <= ages.size
    and floor_of(layout, first) + need <= ceiling_of(layout, end)
    and every i in first..end { ages[i] >= age }
}

spec fn has_no_older_group(layout: Layout, ages: [Int], limit: Int, need: Int, age: Int) -> Bool {
  every end in 1..=limit {
    every first in 0..end { not is_as_old_as(layout, ages, first, end, need, age + 1) }
  }
}
