// Lemmas for the memory's proofs.

part of segments

// No two blocks have the same segment, so taking one out leaves the others as they're described.
proof fn removal_keeps_agreement(table: Table, earlier: Memory, at: Size) {
  require at < earlier.layout.blocks.size
  require every segment: Segment {
    block_of(table, segment)
      == if segment == earlier.layout.blocks[at].segment {
        none
      } else {
        block_of(earlier.table, segment)
      }
  }

  claim agree(table, earlier.layout.blocks.without(at))

  blocks = earlier.layout.blocks
  prove every i, block in blocks {
    i == at or (block.segment != blocks[at].segment and blocks.without(at).has(block))
  }
}
