// Lemmas for the memory's proofs.

part of segments

// No two blocks have the same segment, so taking one out leaves the others as they're described.
proof fn removal_keeps_agreement(table: Table, earlier: Memory, at: Size) {
  require at < earlier.layout.blocks.size
  require every segment: Segment {
    block_of(table, segment)
      == if segment == earlier.layout.blocks[at].segment {
        none
      } else {
        block_of(earlier.table, segment)
      }
  }

  claim agree(table, earlier.layout.blocks.without(at))
}

// These two say that the planner's prices are the ones that the memory's claims use.

proof fn cost_of_arriving(memory: Memory, segment: Segment, length: Size) {
  require not memory.has_present(segment)
  claim every base: Int {
    memory.cost_at(segment, base, length) == memory.layout.bytes_in_the_way(base, length)
  }
}

proof fn cost_of_growing(memory: Memory, others: Layout, at: Size, length: Size) {
  require at < memory.layout.blocks.size, others.blocks == memory.layout.blocks.without(at)
  require others.capacity == memory.layout.capacity, not memory.layout.blocks[at].is_locked

  spec grower = memory.layout.blocks[at]
  claim others.is_free(grower.base, grower.length)
  claim every base: Int {
    others.has_lock_in(base, length) == memory.layout.has_lock_in(base, length)
  }

  claim every base: Int {
    memory.cost_at(grower.segment, base, length)
      == planner.cost_to_grow(others, grower, base, length)
  } by {
    sum_same(
      others.blocks,
      block => cost_of(block, grower.segment, base, length),
      block => block.bytes_in_the_way(base, length),
    )
  }
}
