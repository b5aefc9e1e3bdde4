// Growing and shrinking a segment.

part of segments

// Changes a segment's length, and keeps the bytes that are still inside it. New bytes are zeros. A
// present segment gets its room at once, and an absent one when it's next touched.
pub fn Memory.resize(edit self, segment: Segment, length: Int) fails Fault {
  claim if (old self).descriptor(segment) is some(was)
      and not was.is_locked()
      and 0 <= length <= @core.size {
    if was.is_present() and length > was.length {
      if succeeds {
        @has_made_room(old self, segment) and @has_used(old self, segment)
      } else {
        fails :no_room and @has_no_room(length)
      }
    } else {
      succeeds and @traffic == old @traffic and @table.keeps_uses(old @table)
    }
  } else {
    fails
  }

  claim if succeeds { @has_resized(old self, segment, length) }
  claim if succeeds { @descriptor(segment) is some(now) and now.length == length }
  claim if fails :no_room {
    @has_only_reindexed(old self)
  } else if fails {
    identical(self, old self)
  }

  claim @keeps_other_lengths(old self, segment)

  descriptor = @descriptor(segment) else fail :no_such_segment
  if not 0 <= length <= @core.size { fail :bad_length }
  if descriptor.is_locked() { fail :locked }

  if not descriptor.is_present() {
    if edit @images.get(segment) is some(image) { cut_image(edit image, length) }
    @table.set_length(segment, length)
  } else if length > descriptor.length {
    @grow(@layout.position_of(descriptor.base), length)
    spec grown = self
    @table.record_use(segment)
    proof a_use_or_a_lock_moves_nothing(self, grown, old self, segment)
  } else {
    @shrink(@layout.position_of(descriptor.base), length)
  }
}

fn Memory.grow(edit self, at: Size, length: Size) fails Fault {
  proved require at < @layout.blocks.size and not @layout.blocks[at].is_locked
  spec segment = (old @layout).blocks[at].segment
  claim if succeeds { @has_made_room(old self, segment) } else { @has_no_room(length) }
  claim @has_no_arrival_but(old self, segment)
  claim if succeeds { @has_resized(old self, segment, length) }
  claim if succeeds { @descriptor(segment) is some(now) and now.length == length }
  claim if fails { fails :no_room and @has_only_reindexed(old self) }
  claim @keeps_other_lengths(old self, segment)

  block = @layout.blocks[at]
  @layout.remove(at)
  proof cost_of_growing(old self, @layout, at)
  spec others = @layout
  candidates = planner.weigh_growth(@layout, @table, @window, block, length)
  plan = candidates.cheapest() else {
    @layout.replace(at, at, [block])
    fail :no_room
  }

  // It's out of the map until it's settled again, though its bytes are still in the core.
  @table.mark_absent(block.segment)
  @table.set_length(block.segment, length)
  proof removal_keeps_agreement(@table, old self, at)
  prove @keeps_other_bytes(old self, segment)
  made = decision(@layout, block.segment, plan, candidates)
  @resettle(block, length, plan)
  @report(made)
  proof {
    displaced_by_growing(@table, old self, others, at)
    the_plan_made_room(self, old self, others, candidates, plan, segment, length)
  }
}

// Carries out the plan for a growing segment, whose bytes are still in the block that it had.
fn Memory.resettle(edit self, block: Block, length: Size, plan: Plan) {
  proved require @is_waiting(block.segment, length) and not @images.has(block.segment)
  proved require @layout.is_free(block.base, block.length) and not block.is_locked
  proved require 0 < block.length < length
  proved require planner.clears_room_around(@layout, plan, block, length)
  proved require planner.moves_whole_group(@layout, plan)
  claim @traffic.displaced_since(old @traffic)
    == planner.bytes_in(old @layout, plan.first, plan.end) + planner.cost_to_move(block, plan.base)
  claim has_carried_out(@table, old @layout, plan)
  claim @has_no_arrival_but(old self, block.segment)
  claim block_of(@table, block.segment) is some(now) and now.base == plan.base
  claim @has_settled(old self, block.segment, length, block.base, block.length)

  @make_room(plan, length)
  moved = move_bytes(edit @core, edit @traffic, block, plan.base)
  prove @keeps_bytes(old self)
  @settle(Block { ..moved, length }, block.length)
}

fn Memory.shrink(edit self, at: Size, length: Size) {
  proved require at < @layout.blocks.size and not @layout.blocks[at].is_locked
  proved require length <= @layout.blocks[at].length
  spec segment = (old @layout).blocks[at].segment
  claim @has_no_arrival_but(old self, segment)
  claim @has_resized(old self, segment, length)
  claim @descriptor(segment) is some(now) and now.length == length
  claim @keeps_other_lengths(old self, segment)

  block = @layout.blocks[at]
  prove every i, other in @layout.blocks { i == at or other.segment != segment }
  @table.set_length(block.segment, length)
  if length > 0 {
    @layout.replace(at, at + 1, [Block { ..block, length }])
    prove @layout.blocks == (old @layout).blocks.with_item_at(at, Block { ..block, length })
  } else {
    @layout.remove(at)
    @table.mark_absent(block.segment)
    proof removal_keeps_agreement(@table, old self, at)
  }
}
