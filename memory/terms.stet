// The memory's claims are written in terms of these definitions, which are never compiled.

part of segments

// Whether the segment exists, and has all of the `count` bytes at `offset`.
spec fn Memory.is_inside(self, segment: Segment, offset: Int, count: Int) -> Bool {
  @descriptor(segment) is some(found) and 0 <= offset <= offset + count <= found.length
}

// Where those bytes are in the core, if they're inside a segment that's present.
spec fn Memory.present_address(self, segment: Segment, offset: Int, count: Int) -> Int? {
  found = try @descriptor(segment)
  if found.is_present() and @is_inside(segment, offset, count) { found.base + offset } else { none }
}

// Outside the core, all that has changed is that an access of `count` bytes has been recorded.
spec fn Memory.has_only_accessed(self, earlier: Memory, segment: Segment, count: Int) -> Bool {
  identical(self, Memory { ..earlier, core: @core, table: @table })
    and if count > 0 {
      @table.has_only_used(earlier.table, segment)
    } else {
      identical(@table, earlier.table)
    }
}

spec fn Memory.has_used_if(self, earlier: Memory, segment: Segment, is_use: Bool) -> Bool {
  if is_use { @has_used(earlier, segment) } else { @table.keeps_uses(earlier.table) }
}

// The clock has gone up by 1, and that's the segment's last use. The others have kept theirs.
spec fn Memory.has_used(self, earlier: Memory, segment: Segment) -> Bool {
  @clock() == earlier.clock() + 1 and every other: Segment {
    @descriptor(other)?.last_use
      == if other == segment { @clock() } else { earlier.descriptor(other)?.last_use }
  }
}

spec fn Memory.has_only_read(self, earlier: Memory, segment: Segment, count: Int) -> Bool {
  @has_only_accessed(earlier, segment, count) and @core == earlier.core
}

spec fn Memory.has_only_written(
  self,
  earlier: Memory,
  segment: Segment,
  at: Int,
  bytes: [u8],
) -> Bool {
  @has_only_accessed(earlier, segment, bytes.size)
    and 0 <= at <= earlier.core.size - bytes.size
    and @core == earlier.core[..at] + bytes + earlier.core[at + bytes.size..]
}

// A growth takes its block out of the map to plan, and puts it back if there's no room. The map's
// private index then has the same gaps as before, but may store them differently.
spec fn Memory.has_only_reindexed(self, earlier: Memory) -> Bool {
  @layout.blocks == earlier.layout.blocks
    and @layout.size == earlier.layout.size
    and identical(self, Memory { ..earlier, layout: @layout })
}

spec fn Memory.keeps_other_lengths(self, earlier: Memory, changed: Segment) -> Bool {
  every other: Segment {
    if other != changed and earlier.descriptor(other) is some(was) {
      @descriptor(other) is some(now) and now.length == was.length
    }
  }
}

// No segment but `locked` has more locks than it had, and a new one has none.
spec fn Memory.adds_no_lock(self, earlier: Memory, locked: Segment?) -> Bool {
  every segment: Segment {
    if locked != segment and @descriptor(segment) is some(now) {
      now.locks <= (earlier.descriptor(segment)?.locks else 0)
    }
  }
}

spec fn Memory.has_present(self, segment: Segment) -> Bool {
  @descriptor(segment) is some(found) and found.is_present()
}

// A claim can count calls, but not the passes of a loop, so test/access_work.sh looks for a sweep.
spec fn made_one_lookup() -> Bool {
  Table.find.calls.size == 1 and Layout.position_of never called and Memory.bring_in never called
}

// The block that a segment's descriptor says it has, if it's present.
spec fn block_of(table: Table, segment: Segment) -> Block? {
  found = try table.find(segment)
  if not found.is_present() { return none }
  Block { segment, base: found.base, length: found.length, is_locked: found.is_locked() }
}

// The blocks are exactly those that the descriptors describe.
spec fn agree(table: Table, blocks: [Block]) -> Bool {
  (every block in blocks { block_of(table, block.segment) == block }) and every segment: Segment {
    if block_of(table, segment) is some(block) { blocks.has(block) }
  }
}

// An empty segment may be locked too, though it's never present.
spec fn are_locked_segments_present(table: Table) -> Bool {
  every segment: Segment {
    if table.find(segment) is some(found) and found.is_locked() {
      found.is_present() or found.length == 0
    }
  }
}

// Whether a segment is absent, and needs `length` bytes.
spec fn Memory.is_waiting(self, segment: Segment, length: Int) -> Bool {
  @descriptor(segment) is some(found)
    and not found.is_present()
    and found.length == length
    and length > 0
}

// No descriptor has changed, except that an unlocked segment may have slid or gone out.
spec fn has_only_moved_unlocked(table: Table, earlier: Table) -> Bool {
  table.keeps_deleted(earlier) and table.keeps_uses(earlier) and every segment: Segment {
    if earlier.find(segment) is some(was) and was.is_present() and not was.is_locked() {
      table.find(segment) is some(now) and now.length == was.length and not now.is_locked()
    } else {
      table.find(segment) == earlier.find(segment)
    }
  }
}

spec fn Memory.can_move(self, first: Size, end: Size) -> Bool {
  first <= end <= @layout.blocks.size and has_no_lock(@layout, first, end)
}

spec fn Memory.has_only_slid(self, earlier: Memory, first: Size, end: Size) -> Bool {
  has_only_moved_unlocked(@table, earlier.table)
    and @layout.blocks.size == earlier.layout.blocks.size
    and every i, block in @layout.blocks {
      was = earlier.layout.blocks[i]
      if first <= i < end { block.segment == was.segment } else { block == was }
    }
}

spec fn are_images_of_absent_segments(table: Table, images: Map<Segment, List<u8>>) -> Bool {
  every segment: Segment {
    if images.get(segment) is some(image) {
      table.find(segment) is some(found) and not found.is_present() and image.size <= found.length
    }
  }
}

// Only a segment that was present can have a new image.
spec fn Memory.keeps_images(self, earlier: Memory) -> Bool {
  every segment: Segment {
    earlier.has_present(segment) or @images.get(segment) == earlier.images.get(segment)
  }
}

// What a segment holds at an offset, wherever it is. An absent one has zeros past its image's end.
spec fn byte_in(
  table: Table,
  core: [u8],
  images: Map<Segment, List<u8>>,
  segment: Segment,
  offset: Int,
) -> u8? {
  found = try table.find(segment)
  if not 0 <= offset < found.length { return none }
  if found.is_present() { return core.get(found.base + offset) }
  if images.get(segment) is some(image) and offset < image.size { image[offset] } else { 0 }
}

spec fn Memory.byte_at(self, segment: Segment, offset: Int) -> u8? {
  byte_in(@table, @core, @images, segment, offset)
}

spec fn has_bytes_of(
  table: Table,
  core: [u8],
  images: Map<Segment, List<u8>>,
  earlier: Memory,
) -> Bool {
  every segment: Segment {
    every offset: Int {
      byte_in(table, core, images, segment, offset) == earlier.byte_at(segment, offset)
    }
  }
}

spec fn Memory.keeps_bytes(self, earlier: Memory) -> Bool {
  has_bytes_of(@table, @core, @images, earlier)
}

spec fn Memory.keeps_other_bytes(self, earlier: Memory, changed: Segment) -> Bool {
  every other: Segment {
    every offset: Int {
      other == changed or @byte_at(other, offset) == earlier.byte_at(other, offset)
    }
  }
}

// What a device sees: the physical bytes under each lock are as they were.
spec fn Memory.keeps_locked_bytes(self, earlier: Memory) -> Bool {
  every segment: Segment {
    if earlier.descriptor(segment) is some(was) and was.is_locked() {
      every offset in 0..was.length {
        @core.get(was.base + offset) == earlier.byte_at(segment, offset)
      }
    }
  }
}

spec fn Memory.holds(self, segment: Segment, offset: Int, bytes: [u8]) -> Bool {
  every at in offset..offset + bytes.size { @byte_at(segment, at) == bytes[at - offset] }
}

// The segment holds these bytes, and no other byte of any segment has changed.
spec fn Memory.has_stored(
  self,
  earlier: Memory,
  segment: Segment,
  offset: Int,
  bytes: [u8],
) -> Bool {
  @holds(segment, offset, bytes) and @keeps_other_bytes(earlier, segment) and every at: Int {
    offset <= at < offset + bytes.size or @byte_at(segment, at) == earlier.byte_at(segment, at)
  }
}

// The segment has its old bytes and then zeros. The others have all their bytes.
spec fn Memory.has_resized(self, earlier: Memory, segment: Segment, length: Int) -> Bool {
  @keeps_other_bytes(earlier, segment) and every offset in 0..length {
    @byte_at(segment, offset) == (earlier.byte_at(segment, offset) else 0)
  }
}

// The segment has the `count` bytes that lay at `from`, and then zeros.
spec fn Memory.has_settled(
  self,
  earlier: Memory,
  segment: Segment,
  length: Int,
  from: Int,
  count: Int,
) -> Bool {
  @keeps_other_bytes(earlier, segment) and every offset in 0..length {
    @byte_at(segment, offset) == if offset < count { earlier.core.get(from + offset) } else { 0 }
  }
}

spec fn differs_only_in(core: [u8], earlier: [u8], from: Int, to: Int) -> Bool {
  core.size == earlier.size
    and every at in 0..core.size { from <= at < to or core[at] == earlier[at] }
}

// The bytes that were slid or swapped out. Swapping in costs the same under every plan.
spec fn Traffic.displaced_since(self, earlier: Traffic) -> Int {
  @slid - earlier.slid + @swapped_out - earlier.swapped_out
}

// The bytes that any plan at all has to move, to have a segment at `base`: each other segment
// that's in its way, and the segment itself if it's present somewhere else.
spec fn Memory.cost_at(self, segment: Segment, base: Int, length: Int) -> Int {
  @layout.blocks.sum(block => cost_of(block, segment, base, length))
}

spec fn cost_of(block: Block, segment: Segment, base: Int, length: Int) -> Int {
  has_to_move = if block.segment == segment {
    block.base != base
  } else {
    block.overlaps(base, length)
  }

  if has_to_move { block.length } else { 0 }
}

// The `span` bytes at `base` have no lock. They'd have room for the segment if the others there
// slid together, or if those were swapped out and none is in the working set under `window`.
// `planner.could_make_room` says the same of a map without the segment's own block, and
// `the_plan_made_room` shows that this one implies that one.
spec fn Memory.could_make_room(
  self,
  segment: Segment,
  window: Int,
  base: Int,
  span: Int,
  length: Int,
) -> Bool {
  length <= span
    and 0 <= base <= @core.size - span
    and not @layout.has_lock_in(base, span)
    and (span - @others_bytes_in(segment, base, span) >= length or every block in @layout.blocks {
      if block.segment != segment and block.overlaps(base, span) {
        not @table.is_in_working_set(block.segment, window)
      }
    })
}

spec fn Memory.others_bytes_in(self, segment: Segment, base: Int, span: Int) -> Int {
  @layout.blocks.sum(block => bytes_unless_own(block, segment, base, span))
}

spec fn bytes_unless_own(block: Block, segment: Segment, base: Int, span: Int) -> Int {
  if block.segment == segment { 0 } else { block.bytes_in_the_way(base, span) }
}

// A decision goes by the largest window, up to the memory's, that leaves a candidate, and no
// candidate under that window costs less.
spec fn Memory.is_best_choice(self, segment: Segment, length: Int, window: Int, cost: Int) -> Bool {
  opaque

  0 <= window <= @window and every base: Size {
    every span: Size {
      (if @could_make_room(segment, window, base, span, length) {
        cost <= @cost_at(segment, base, span)
      }) and (window == @window or not @could_make_room(segment, window + 1, base, span, length))
    }
  }
}

// The total length of the blocks that are no longer at their bases.
spec fn bytes_displaced(table: Table, earlier: Layout) -> Int {
  earlier.blocks.sum(block => bytes_if_displaced(table, block))
}

spec fn bytes_if_displaced(table: Table, block: Block) -> Int {
  if block_of(table, block.segment)?.base == block.base { 0 } else { block.length }
}

// The segment is present, by the best choice. No member of the working set under that choice's
// window has been swapped out, and the reports say what happened. Only what was in the segment's
// way has moved, except in a slide under a window above 0.
spec fn Memory.has_made_room(self, earlier: Memory, segment: Segment) -> Bool {
  opaque

  now = block_of(@table, segment) else return false
  made = @last_decision else return false
  made.segment == segment
    and earlier.is_best_choice(segment, now.length, made.window, made.cost)
    and @keeps_working_set(earlier, made.window)
    and made.cost == bytes_displaced(@table, earlier.layout)
    and @traffic.displaced_since(earlier.traffic) == made.cost
    and @traffic.forced_swaps == earlier.traffic.forced_swaps + Int(made.window < earlier.window)
    and if made.method is not :slide or made.window == 0 {
      @keeps_blocks_outside(earlier.layout, segment, now.base, now.length)
        and made.cost == earlier.cost_at(segment, now.base, now.length)
    }
}

// `has_made_room` holds for each segment that has come in, and the traffic counts its arrival and
// its image's bytes.
spec fn Memory.has_made_room_for_arrivals(self, earlier: Memory) -> Bool {
  every segment: Segment {
    if @has_present(segment) and not earlier.has_present(segment) {
      @has_made_room(earlier, segment)
        and @traffic.arrivals == earlier.traffic.arrivals + 1
        and @traffic.swapped_in
          == earlier.traffic.swapped_in + (earlier.images.get(segment)?.size else 0)
    }
  }
}

spec fn Memory.has_no_arrival_but(self, earlier: Memory, segment: Segment) -> Bool {
  every other: Segment {
    if other != segment and @has_present(other) { earlier.has_present(other) }
  }
}

// Each member of the earlier working set under `window` that was present still is.
spec fn Memory.keeps_working_set(self, earlier: Memory, window: Int) -> Bool {
  every block in earlier.layout.blocks {
    if earlier.table.is_in_working_set(block.segment, window) { @has_present(block.segment) }
  }
}

// The plan's group has left its bases, and is still present unless it was to be swapped out. The
// other blocks are as they were.
spec fn has_carried_out(table: Table, earlier: Layout, plan: Plan) -> Bool {
  every i, block in earlier.blocks {
    now = block_of(table, block.segment)
    if plan.first <= i < plan.end {
      now?.base != block.base and (now is none) == (plan.method is :swap_out)
    } else {
      now == block
    }
  }
}

// Each other segment that had no byte in this stretch is where it was.
spec fn Memory.keeps_blocks_outside(
  self,
  earlier: Layout,
  segment: Segment,
  base: Int,
  length: Int,
) -> Bool {
  every block in earlier.blocks {
    block.segment == segment
      or block.overlaps(base, length)
      or block_of(@table, block.segment) == block
  }
}

// Every stretch of this length has a locked byte.
spec fn Memory.has_no_room(self, length: Int) -> Bool {
  every base in 0..=@core.size - length { @layout.has_lock_in(base, length) }
}

spec fn Memory.is_shut_out(self, segment: Segment) -> Bool {
  @descriptor(segment) is some(found) and not found.is_present() and @has_no_room(found.length)
}

spec fn Memory.has_lock_past(self, end: Int) -> Bool {
  any block in @layout.blocks { block.is_locked and block.base + block.length > end }
}

// The segments that reached past `end` have gone out, the others are where they were, and none has
// come in. The traffic counts those bytes as swapped out, and nothing else.
spec fn Memory.has_cut_off(self, earlier: Memory, end: Int) -> Bool {
  (every segment: Segment {
    block_of(@table, segment)
      == if block_of(earlier.table, segment) is some(was) and was.base + was.length <= end {
        was
      } else {
        none
      }
  })
    and @traffic == Traffic { ..earlier.traffic, swapped_out: @traffic.swapped_out }
    and @traffic.swapped_out - earlier.traffic.swapped_out
      == bytes_of(earlier.layout.blocks) - bytes_of(@layout.blocks)
}
