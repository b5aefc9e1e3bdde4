// Lemmas for the planner's proofs.

part of planner

// A block takes up no more bytes than the addresses that the group gives up along with it.
proof fn shedding_leaves_less_room(layout: Layout, first: Int) {
  claim if first >= 0 {
    every later in first..=layout.blocks.size {
      0 <= bytes_in(layout, first, later) <= floor_of(layout, later) - floor_of(layout, first)
    }
  }
}

// The number of the first block that ends above this address.
spec fn first_above(layout: Layout, address: Int) -> Int {
  claim 0 <= result <= layout.blocks.size
  claim every i, block in layout.blocks { (i >= result) == (block.end() > address) }

  layout.blocks.find_where(block => block.base + block.length > address) else layout.blocks.size
}

// Whatever is in the way at an address is a group of neighbors, and swapping it out makes the room.
proof fn a_group_is_in_the_way(layout: Layout, base: Size, need: Size) {
  require need > 0, base + need <= layout.capacity

  spec first = first_above(layout, base)
  spec end = layout.position_of(base + need)
  claim first <= end and is_in_the_way(layout, first, end, base, need)
  claim bytes_in(layout, first, end) == layout.bytes_in_the_way(base, need)
  claim if not layout.has_lock_in(base, need) { makes_room(layout, :swap_out, first, end, need) }

  add_up_what_is_in_the_way(layout, first, end, base, need, layout.blocks.size)
}

// So a group that has no more bytes than are in the way has nothing else.
proof fn group_has_all_in_the_way(layout: Layout, plan: Plan, need: Size) {
  require need > 0, clears_room(layout, plan, need)

  spec bytes = bytes_in(layout, plan.first, plan.end)
  claim 0 <= plan.base <= layout.capacity - need and not layout.has_lock_in(plan.base, need)
  claim layout.bytes_in_the_way(plan.base, need) <= bytes
  claim if layout.bytes_in_the_way(plan.base, need) == bytes {
    moves_only_what_is_in_the_way(layout, plan, need)
  }

  add_up_what_is_in_the_way(layout, plan.first, plan.end, plan.base, need, layout.blocks.size)
}

// Compares the bytes in the way with a group's, among the first `count` blocks.
proof fn add_up_what_is_in_the_way(
  layout: Layout,
  first: Int,
  end: Int,
  base: Int,
  need: Int,
  count: Int,
) {
  require 0 <= first <= end <= layout.blocks.size, 0 <= count <= layout.blocks.size
  require every i, block in layout.blocks {
    if block.overlaps(base, need) { first <= i < end }
  }

  decreases count

  spec in_the_way = layout.blocks[..count].sum(block => block.bytes_in_the_way(base, need))
  spec in_group = bytes_in(layout, min(first, count), min(end, count))
  claim in_the_way <= in_group
  claim (in_the_way == in_group)
    == every i in first..min(end, count) { layout.blocks[i].overlaps(base, need) }

  if count > 0 {
    add_up_what_is_in_the_way(layout, first, end, base, need, count - 1)
  }
}

pub proof fn bytes_in_is_a_sum(layout: Layout, first: Int, end: Int) {
  require 0 <= first <= end <= layout.blocks.size
  decreases end
  claim bytes_in(layout, first, end) == layout.blocks[first..end].sum(block => Int(block.length))

  if first < end { bytes_in_is_a_sum(layout, first, end - 1) }
}

// The outermost blocks of a slide are in the way, so they aren't packed already, and all will move.
pub proof fn group_has_to_slide(layout: Layout, plan: Plan, need: Size) {
  require plan.method is :slide, clears_room(layout, plan, need)
  require moves_only_what_is_in_the_way(layout, plan, need)
  claim plan.first == plan.split or floor_of(layout, plan.first) < ceiling_of(layout, plan.first)
  claim plan.split == plan.end or floor_of(layout, plan.end) < ceiling_of(layout, plan.end)

  shedding_leaves_less_room(layout, plan.first + 1)
}
