// What a caller can conclude from the memory's claims. None of this is compiled.

part of segments

// A function that lends a place can't have claims, so `buffer`'s are here.
pub proof fn buffer_is_the_locked_segment(memory: Memory, transfer: Transfer) {
  require memory.is_held_for(transfer)
  claim memory.table.owns(transfer.segment)
  claim memory.descriptor(transfer.segment) is some(held)
    and held.is_locked()
    and memory.buffer(transfer).size == held.length
  claim memory.holds(transfer.segment, 0, memory.buffer(transfer))
}

// The rest spell out what `has_made_room` means for a caller. It's claimed of each arrival, and of
// each growth of a present segment.

pub proof fn working_set_is_spared_if_it_can_be(
  now: Memory,
  earlier: Memory,
  segment: Segment,
  base: Size,
  span: Size,
) {
  require now.has_made_room(earlier, segment)
  require now.descriptor(segment) is some(found)
    and earlier.could_make_room(segment, earlier.window, base, span, found.length)
  claim now.keeps_working_set(earlier, earlier.window)
  claim now.traffic.forced_swaps == earlier.traffic.forced_swaps
  claim now.traffic.displaced_since(earlier.traffic) <= earlier.cost_at(segment, base, span)
}

pub proof fn window_of_0_moves_the_least_possible(now: Memory, earlier: Memory, block: Block) {
  require earlier.window == 0, now.has_made_room(earlier, block.segment)
  require block_of(now.table, block.segment) == block

  spec moved = earlier.cost_at(block.segment, block.base, block.length)
  claim now.keeps_blocks_outside(earlier.layout, block.segment, block.base, block.length)
  claim now.traffic.displaced_since(earlier.traffic) == moved and now.last_decision?.cost == moved
  claim every base in 0..=earlier.core.size - block.length {
    earlier.layout.has_lock_in(base, block.length)
      or moved <= earlier.cost_at(block.segment, base, block.length)
  } by {
    prove earlier.layout.has_lock_in(base, block.length)
      or earlier.could_make_room(block.segment, 0, base, block.length, block.length)
  }
}
