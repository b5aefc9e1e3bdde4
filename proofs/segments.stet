// Lemmas for the memory's proofs.

part of segments

// No two blocks have the same segment, so taking one out leaves the others as they're described.
proof fn removal_keeps_agreement(table: Table, earlier: Memory, at: Size) {
  require at < earlier.layout.blocks.size
  require every segment: Segment {
    block_of(table, segment)
      == if segment == earlier.layout.blocks[at].segment {
        none
      } else {
        block_of(earlier.table, segment)
      }
  }

  claim agree(table, earlier.layout.blocks.without(at))
}

spec fn Memory.own_cost(self, segment: Segment, base: Int) -> Int {
  if block_of(@table, segment) is some(own) { planner.cost_to_move(own, base) } else { 0 }
}

// `others` is the map without the segment, so the planner's prices and candidates there are the
// ones that the memory's claims use.
spec fn Memory.is_planned_on(self, others: Layout, segment: Segment) -> Bool {
  opaque

  (every block in @layout.blocks { block.segment == segment or others.blocks.has(block) })
    and every base: Int {
      every span: Int {
        @cost_at(segment, base, span)
            == others.bytes_in_the_way(base, span) + @own_cost(segment, base)
          and @others_bytes_in(segment, base, span) == others.bytes_in_the_way(base, span)
      }
    }
    and others.size == @layout.size
    and every block in others.blocks { block.segment != segment and @layout.blocks.has(block) }
}

proof fn cost_of_arriving(memory: Memory, segment: Segment) {
  require not memory.has_present(segment)
  claim memory.is_planned_on(memory.layout, segment)
}

proof fn cost_of_growing(memory: Memory, others: Layout, at: Size) {
  require at < memory.layout.blocks.size, others.blocks == memory.layout.blocks.without(at)
  require others.size == memory.layout.size, not memory.layout.blocks[at].is_locked

  spec grower = memory.layout.blocks[at]
  claim others.is_free(grower.base, grower.length)
  claim every base: Int {
    every length: Int {
      others.has_lock_in(base, length) == memory.layout.has_lock_in(base, length)
    }
  }

  claim memory.is_planned_on(others, grower.segment)

  cost_among_others(others, grower.segment)
}

proof fn cost_among_others(others: Layout, segment: Segment) {
  require every block in others.blocks { block.segment != segment }
  claim every base: Int {
    every span: Int {
      others.blocks.sum(block => cost_of(block, segment, base, span))
          == others.bytes_in_the_way(base, span)
        and others.blocks.sum(block => bytes_unless_own(block, segment, base, span))
          == others.bytes_in_the_way(base, span)
    }
  }
}

proof fn displaced_by_growing(table: Table, earlier: Memory, others: Layout, at: Size) {
  require at < earlier.layout.blocks.size, others.blocks == earlier.layout.blocks.without(at)
  claim bytes_displaced(table, earlier.layout)
    == bytes_displaced(table, others) + bytes_if_displaced(table, earlier.layout.blocks[at])
}

// Among the first `count` blocks, what has been displaced is the plan's group.
proof fn add_up_what_was_displaced(table: Table, earlier: Layout, plan: Plan, count: Int) {
  require has_carried_out(table, earlier, plan),
    plan.first <= plan.end,
    0 <= count <= earlier.blocks.size
  decreases count
  claim earlier.blocks[..count].sum(block => bytes_if_displaced(table, block))
    == planner.bytes_in(earlier, min(plan.first, count), min(plan.end, count))

  if count > 0 { add_up_what_was_displaced(table, earlier, plan, count - 1) }
}

// Turns the planner's claims, and those of the code that carried its plan out, into the memory's.
proof fn the_plan_made_room(
  now: Memory,
  earlier: Memory,
  others: Layout,
  candidates: Candidates,
  plan: Plan,
  segment: Segment,
  length: Size,
) {
  require earlier.is_planned_on(others, segment)
  require candidates.cheapest() == plan

  spec window = candidates.window

  require planner.goes_by_widest_window(others, earlier.table, earlier.window, candidates, length)
  require planner.disturbs_no_more_than_it_may(others, earlier.table, window, plan, length)
  require plan.first <= plan.end <= others.blocks.size
  require plan.cost
    == planner.bytes_in(others, plan.first, plan.end) + earlier.own_cost(segment, plan.base)
  require every base: Size {
    every span: Size {
      if planner.could_make_room(others, earlier.table, window, base, span, length) {
        plan.cost <= others.bytes_in_the_way(base, span) + earlier.own_cost(segment, base)
      }
    }
  }

  require has_carried_out(now.table, others, plan)
  require block_of(now.table, segment) is some(block)
    and block.base == plan.base
    and block.length == length
  require bytes_displaced(now.table, earlier.layout)
    == bytes_displaced(now.table, others) + earlier.own_cost(segment, plan.base)
  require now.last_decision is some(made)
    and made.segment == segment
    and made.method == plan.method
    and made.cost == plan.cost
    and made.window == window
  require now.traffic.displaced_since(earlier.traffic) == plan.cost
  require now.traffic.forced_swaps == earlier.traffic.forced_swaps + Int(window < earlier.window)

  claim now.has_made_room(earlier, segment)

  unfold earlier.is_planned_on(others, segment)
  add_up_what_was_displaced(now.table, others, plan, others.blocks.size)
  prove every tried: Int {
    every base: Size {
      every span: Size {
        if earlier.could_make_room(segment, tried, base, span, length) {
          planner.could_make_room(others, earlier.table, tried, base, span, length)
        }
      }
    }
  }

  prove earlier.is_best_choice(segment, length, window, plan.cost)
  prove now.keeps_working_set(earlier, window)
}

// Recording a use or a lock moves nothing, so whatever room was made still has been.
proof fn a_use_or_a_lock_moves_nothing(
  now: Memory,
  between: Memory,
  earlier: Memory,
  segment: Segment,
) {
  require now.traffic == between.traffic, identical(now.last_decision, between.last_decision)
  require now.core == between.core, identical(now.images, between.images)
  require now.table.keeps_others(between.table, segment)
  require now.descriptor(segment) is some(found)
    and between.descriptor(segment) is some(was)
    and found.is_in_place_of(was)
  claim if between.has_made_room(earlier, segment) { now.has_made_room(earlier, segment) }
  claim if between.has_no_arrival_but(earlier, segment)
      and between.has_made_room_for_arrivals(earlier) {
    now.has_no_arrival_but(earlier, segment) and now.has_made_room_for_arrivals(earlier)
  }

  claim if between.keeps_bytes(earlier) { now.keeps_bytes(earlier) }

  sum_same(
    earlier.layout.blocks,
    block => bytes_if_displaced(now.table, block),
    block => bytes_if_displaced(between.table, block),
  )
  unfold between.has_made_room(earlier, segment)
  unfold now.has_made_room(earlier, segment)
}
