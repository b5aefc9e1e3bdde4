// The six accesses, how each finds its physical address, and how an absent segment arrives.

part of segments

const word_size = 8

// Each access below claims the same things. Inside its segment it faults only if locks shut the
// segment out, and otherwise reads or writes the segment's bytes. Outside, it always faults. If the
// segment is present, it moves nothing, and takes one lookup and no search of the map.

pub inline fn Memory.load(edit self, segment: Segment, offset: Int) -> u8 fails Fault {
  claim if fails and @is_inside(segment, offset, 1) { fails :no_room and @is_shut_out(segment) }
  claim if succeeds { @holds(segment, offset, [result]) }
  claim if succeeds { @has_used(old self, segment) }
  claim if not (old self).is_inside(segment, offset, 1) { fails and identical(self, old self) }
  claim if (old self).present_address(segment, offset, 1) is some(at) {
    succeeds and result == @core[at] and @has_only_read(old self, segment, 1)
  }

  claim if (old self).has_present(segment) { made_one_lookup() }

  address = @translate(segment, offset, 1)
  @core[address]
}

pub inline fn Memory.store(edit self, segment: Segment, offset: Int, byte: u8) fails Fault {
  claim if fails and @is_inside(segment, offset, 1) { fails :no_room and @is_shut_out(segment) }
  claim if succeeds { @has_stored(old self, segment, offset, [byte]) }
  claim if succeeds { @has_used(old self, segment) }
  claim if not (old self).is_inside(segment, offset, 1) { fails and identical(self, old self) }
  claim if (old self).present_address(segment, offset, 1) is some(at) {
    succeeds and @has_only_written(old self, segment, at, [byte])
  }

  claim if (old self).has_present(segment) { made_one_lookup() }

  address = @translate(segment, offset, 1)
  @core[address] = byte
}

// A word is eight bytes in little-endian order, and needn't be aligned.
pub inline fn Memory.load_word(edit self, segment: Segment, offset: Int) -> u64 fails Fault {
  claim if fails and @is_inside(segment, offset, 8) { fails :no_room and @is_shut_out(segment) }
  claim if succeeds { @holds(segment, offset, result.le_bytes()) }
  claim if succeeds { @has_used(old self, segment) }
  claim if not (old self).is_inside(segment, offset, 8) { fails and identical(self, old self) }
  claim if (old self).present_address(segment, offset, 8) is some(at) {
    succeeds and result == @core.load_le64(at) and @has_only_read(old self, segment, 8)
  }

  claim if (old self).has_present(segment) { made_one_lookup() }

  address = @translate(segment, offset, word_size)
  @core.load_le64(address)
}

pub inline fn Memory.store_word(edit self, segment: Segment, offset: Int, word: u64) fails Fault {
  claim if fails and @is_inside(segment, offset, 8) { fails :no_room and @is_shut_out(segment) }
  claim if succeeds { @has_stored(old self, segment, offset, word.le_bytes()) }
  claim if succeeds { @has_used(old self, segment) }
  claim if not (old self).is_inside(segment, offset, 8) { fails and identical(self, old self) }
  claim if (old self).present_address(segment, offset, 8) is some(at) {
    succeeds and @has_only_written(old self, segment, at, word.le_bytes())
  }

  claim if (old self).has_present(segment) { made_one_lookup() }

  address = @translate(segment, offset, word_size)
  @core.store_le64(address, word)
}

pub fn Memory.read(edit self, segment: Segment, offset: Int, count: Int) -> List<u8> fails Fault {
  claim if fails and @is_inside(segment, offset, count) {
    fails :no_room and count > 0 and @is_shut_out(segment)
  }

  claim if succeeds { result.size == count and @holds(segment, offset, result) }
  claim if succeeds { @has_used_if(old self, segment, count > 0) }
  claim if not (old self).is_inside(segment, offset, count) { fails and identical(self, old self) }
  claim if (old self).present_address(segment, offset, count) is some(at) {
    succeeds and result == @core[at..at + count] and @has_only_read(old self, segment, count)
  }

  claim if (old self).has_present(segment) { made_one_lookup() }

  address = @translate(segment, offset, count)
  copy @core[address..address + count]
}

pub fn Memory.write(edit self, segment: Segment, offset: Int, bytes: [u8]) fails Fault {
  claim if fails and @is_inside(segment, offset, bytes.size) {
    fails :no_room and bytes.size > 0 and @is_shut_out(segment)
  }

  claim if succeeds { @has_stored(old self, segment, offset, bytes) }
  claim if succeeds { @has_used_if(old self, segment, bytes.size > 0) }
  claim if not (old self).is_inside(segment, offset, bytes.size) {
    fails and identical(self, old self)
  }

  claim if (old self).present_address(segment, offset, bytes.size) is some(at) {
    succeeds and @has_only_written(old self, segment, at, bytes)
  }

  claim if (old self).has_present(segment) { made_one_lookup() }

  address = @translate(segment, offset, bytes.size)
  @core[address..address + bytes.size].copy_from(bytes)
}

// Checks that the `count` bytes at `offset` are all inside the segment, brings it in if it's
// absent, records the use, and returns their physical address.
inline fn Memory.translate(edit self, segment: Segment, offset: Int, count: Int) -> Int
    fails Fault {
  claim @has_no_arrival_but(old self, segment)
  claim @has_made_room_for_arrivals(old self)
  claim if fails and @is_inside(segment, offset, count) {
    fails :no_room and count > 0 and @is_shut_out(segment)
  }

  claim if (old self).has_present(segment) { made_one_lookup() }
  claim if succeeds { @has_used_if(old self, segment, count > 0) }
  claim if succeeds and count > 0 { @present_address(segment, offset, count) == result }

  descriptor = @descriptor(segment) else fail :no_such_segment
  if offset < 0 or count < 0 or offset > descriptor.length - count { fail :out_of_bounds }
  if descriptor.is_present() {
    if count > 0 { @table.record_use(segment) }
    prove every other: Segment { block_of(@table, other) == block_of(old @table, other) }
    return descriptor.base + offset
  }

  // An access of no bytes touches nothing. So an empty segment is never brought in.
  if count == 0 { return 0 }
  base = @bring_in(segment, descriptor.length)
  spec arrived = self
  @table.record_use(segment)
  proof a_use_or_a_lock_moves_nothing(self, arrived, old self, segment)
  prove every other: Segment { block_of(@table, other) == block_of(arrived.table, other) }
  base + offset
}

// Makes an absent segment present, and returns its base.
fn Memory.bring_in(edit self, segment: Segment, length: Size) -> Size fails Fault {
  proved require @is_waiting(segment, length)
  claim if fails { fails :no_room and @is_shut_out(segment) }
  claim @has_no_arrival_but(old self, segment)
  claim @has_made_room_for_arrivals(old self)
  claim if succeeds {
    block_of(@table, segment) == Block { segment, base: result, length }
  }

  proof cost_of_arriving(self, segment)
  candidates = planner.weigh(@layout, @table, @window, length)
  plan = candidates.cheapest() else fail :no_room
  made = decision(@layout, segment, plan, candidates)
  @make_room(plan, length)

  image = @images.swap_remove(segment) else []
  block = Block { segment, base: plan.base, length }
  @core[block.base..block.base + image.size].copy_from(image)
  @settle(block, image.size)

  @traffic.arrivals += 1
  @traffic.swapped_in += image.size
  @report(made)
  proof the_plan_made_room(self, old self, old @layout, candidates, plan, segment, length)
  block.base
}
