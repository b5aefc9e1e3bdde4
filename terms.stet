// The claims in segments.stet are written in terms of these definitions, which are never compiled.

part of segments

// Whether the segment exists, and has all of the `count` bytes at `offset`.
spec fn Memory.is_inside(self, segment: Segment, offset: Int, count: Int) -> Bool {
  @descriptor(segment) is some(found) and 0 <= offset <= offset + count <= found.length
}

// Where those bytes are in the core, if they're inside a segment that's present.
spec fn Memory.present_address(self, segment: Segment, offset: Int, count: Int) -> Int? {
  found = try @descriptor(segment)
  if found.is_present() and @is_inside(segment, offset, count) { found.base + offset } else { none }
}

spec fn Memory.has_only_written(self, earlier: Memory, at: Int, bytes: [u8]) -> Bool {
  identical(self, Memory { ..earlier, core: @core })
    and 0 <= at <= earlier.core.size - bytes.size
    and @core == earlier.core[..at] + bytes + earlier.core[at + bytes.size..]
}

// A growth takes its block out of the map to plan, and puts it back if there's no room. The map's
// private index then has the same gaps as before, but may store them differently.
spec fn Memory.has_only_reindexed(self, earlier: Memory) -> Bool {
  @layout.blocks == earlier.layout.blocks
    and @layout.capacity == earlier.layout.capacity
    and identical(self, Memory { ..earlier, layout: @layout })
}

spec fn Memory.keeps_other_lengths(self, earlier: Memory, changed: Segment) -> Bool {
  every other: Segment {
    if other != changed and earlier.descriptor(other) is some(was) {
      @descriptor(other) is some(now) and now.length == was.length
    }
  }
}

spec fn Memory.has_present(self, segment: Segment) -> Bool {
  @descriptor(segment) is some(found) and found.is_present()
}

// An access claims this beside a limit on its steps, which rules out a search or a sweep. A step is
// one pass of a loop, or 16 bytes that are copied.
spec fn made_one_lookup() -> Bool { Table.find.calls.size == 1 }

// The block that a segment's descriptor says it has, if it's present.
spec fn block_of(table: Table, segment: Segment) -> Block? {
  found = try table.find(segment)
  if not found.is_present() { return none }
  Block { segment, base: found.base, length: found.length, is_locked: found.is_locked() }
}

spec fn agree(table: Table, blocks: [Block]) -> Bool {
  (every block in blocks { block_of(table, block.segment) == block }) and every segment: Segment {
    if block_of(table, segment) is some(block) { blocks.has(block) }
  }
}

spec fn keeps_locked_segments_in(table: Table) -> Bool {
  every segment: Segment {
    if table.find(segment) is some(found) and found.is_locked() {
      found.is_present() or found.length == 0
    }
  }
}

// Whether a segment is absent, and needs `length` bytes.
spec fn Memory.is_waiting(self, segment: Segment, length: Int) -> Bool {
  @descriptor(segment) is some(found)
    and not found.is_present()
    and found.length == length
    and length > 0
}

// No descriptor has changed, except that an unlocked segment may have slid or gone out.
spec fn has_only_moved_unlocked(table: Table, earlier: Table) -> Bool {
  table.keeps_deleted(earlier) and every segment: Segment {
    if earlier.find(segment) is some(was) and was.is_present() and not was.is_locked() {
      table.find(segment) is some(now) and now.length == was.length and not now.is_locked()
    } else {
      table.find(segment) == earlier.find(segment)
    }
  }
}

spec fn Memory.can_move(self, first: Size, end: Size) -> Bool {
  first <= end <= @layout.blocks.size and has_no_lock(@layout, first, end)
}

spec fn Memory.has_only_slid(self, earlier: Memory, first: Size, end: Size) -> Bool {
  has_only_moved_unlocked(@table, earlier.table)
    and @layout.blocks.size == earlier.layout.blocks.size
    and every i, block in @layout.blocks { first <= i < end or block == earlier.layout.blocks[i] }
}
