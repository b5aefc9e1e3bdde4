// The machinery that moves segments: it carries a plan out, settles a segment in the room that was
// made, and reports the decision. planner.stet chooses the plan.

part of segments

// Moves the plan's group away. Only the claims use `_need`, the length that the plan was made for.
fn Memory.make_room(edit self, plan: Plan, _need: Size) {
  proved require planner.clears_room(@layout, plan, _need)
  proved require planner.moves_whole_group(@layout, plan)
  claim @traffic.displaced_since(old @traffic)
    == planner.bytes_in(old @layout, plan.first, plan.end)
  claim has_carried_out(@table, old @layout, plan)
  claim @keeps_images(old self)

  // A growing segment's bytes are safe meanwhile, since they lie in neither of these stretches.
  claim every at in 0..@core.size {
    floor_of(old @layout, plan.first) <= at < floor_of(old @layout, plan.split)
      or ceiling_of(old @layout, plan.split) <= at < ceiling_of(old @layout, plan.end)
      or @core[at] == (old @core)[at]
  }

  claim @layout.is_free(plan.base, _need)
  claim has_only_moved_unlocked(@table, old @table)

  match plan.method {
    :fit => {}
    :slide => {
      proof planner.bytes_in_is_a_sum(@layout, plan.first, plan.split)
      proof planner.bytes_in_is_a_sum(@layout, plan.split, plan.end)
      @slide_down(plan.first, plan.split)
      @slide_up(plan.split, plan.end)
    }
    :swap_out => @swap_out_group(plan.first, plan.end)
  }
}

// Packs the blocks in first..end against whatever is below them.
fn Memory.slide_down(edit self, first: Size, end: Size) {
  proved require @can_move(first, end)
  claim if first == end or has_gap(old @layout, first) {
    @traffic.displaced_since(old @traffic) == bytes_of((old @layout).blocks[first..end])
      and every i in first..end { @layout.blocks[i].base < (old @layout).blocks[i].base }
  }

  claim differs_only_in(@core, old @core, floor_of(old @layout, first), floor_of(old @layout, end))
  claim @has_only_slid(old self, first, end)
  claim floor_of(@layout, end)
    == floor_of(old @layout, first) + bytes_of((old @layout).blocks[first..end])

  var group = copy @layout.blocks[first..end], floor = @layout.gap_start(first)
  for i, edit block in group {
    spec blocks = @layout.blocks[..first] + group + @layout.blocks[end..]

    invariant group.size == end - first and group[i..] == @layout.blocks[first + i..end]
    invariant floor == floor_of(@layout, first) + bytes_of(@layout.blocks[first..first + i])
    invariant if has_gap(@layout, first) {
      floor < ceiling_of(@layout, first + i)
        and @traffic.displaced_since(old @traffic) == floor - floor_of(@layout, first)
        and every done in 0..i { group[done].base < @layout.blocks[first + done].base }
    }

    invariant floor <= floor_of(@layout, first + i)
    invariant floor == if i == 0 { floor_of(@layout, first) } else { group[i - 1].end() }
    invariant are_in_order(blocks, 0, @core.size)
    invariant agree(@table, blocks)
    invariant has_only_moved_unlocked(@table, old @table)
    invariant has_bytes_of(@table, @core, @images, old self)

    block = move_bytes(edit @core, edit @traffic, block, floor)
    @table.place(block.segment, block.base)
    floor = block.end()
  }

  @layout.replace(first, end, group)
}

// Packs the blocks in first..end against whatever is above them.
fn Memory.slide_up(edit self, first: Size, end: Size) {
  proved require @can_move(first, end)
  claim if first == end or has_gap(old @layout, end) {
    @traffic.displaced_since(old @traffic) == bytes_of((old @layout).blocks[first..end])
      and every i in first..end { @layout.blocks[i].base > (old @layout).blocks[i].base }
  }

  claim differs_only_in(
    @core,
    old @core,
    ceiling_of(old @layout, first),
    ceiling_of(old @layout, end),
  )
  claim @has_only_slid(old self, first, end)
  claim ceiling_of(@layout, first)
    == ceiling_of(old @layout, end) - bytes_of((old @layout).blocks[first..end])

  var group = copy @layout.blocks[first..end], ceiling = @layout.gap_end(end)
  for i, edit block in reverse group {
    spec blocks = @layout.blocks[..first] + group + @layout.blocks[end..]

    invariant group.size == end - first and group[..i] == @layout.blocks[first..first + i]
    invariant ceiling == ceiling_of(@layout, end) - bytes_of(@layout.blocks[first + i..end])
    invariant if has_gap(@layout, end) {
      ceiling > floor_of(@layout, first + i)
        and @traffic.displaced_since(old @traffic) == ceiling_of(@layout, end) - ceiling
        and every done in i..group.size { group[done].base > @layout.blocks[first + done].base }
    }

    invariant ceiling >= ceiling_of(@layout, first + i)
    invariant ceiling == if i == group.size { ceiling_of(@layout, end) } else { group[i].base }
    invariant are_in_order(blocks, 0, @core.size)
    invariant agree(@table, blocks)
    invariant has_only_moved_unlocked(@table, old @table)
    invariant has_bytes_of(@table, @core, @images, old self)

    block = move_bytes(edit @core, edit @traffic, block, ceiling - block.length)
    @table.place(block.segment, block.base)
    ceiling = block.base
  }

  @layout.replace(first, end, group)
}

// Copies a block's bytes to a new base. The caller mends its descriptor and the layout.
fn move_bytes(edit core: [u8], edit traffic: Traffic, block: Block, base: Size) -> Block {
  claim traffic.displaced_since(old traffic) == if base == block.base { 0 } else { block.length }
  claim result == Block { ..block, base }
  claim differs_only_in(core, old core, base, base + block.length)
  claim every at in base..base + block.length {
    core.get(at) == (old core).get(at - base + block.base)
  }

  if base == block.base { return block }
  core.copy_items(block.base, base, block.length)
  traffic.slid += block.length
  Block { ..block, base }
}

fn Memory.swap_out_group(edit self, first: Size, end: Size) {
  proved require @can_move(first, end)
  claim @traffic.displaced_since(old @traffic) == bytes_of((old @layout).blocks[first..end])
  claim @keeps_images(old self)
  claim @layout.blocks == (old @layout).blocks[..first] + (old @layout).blocks[end..]
  claim has_only_moved_unlocked(@table, old @table)

  for at in first..end {
    invariant agree(@table, @layout.blocks[..first] + @layout.blocks[at..])
    invariant has_only_moved_unlocked(@table, old @table)
    invariant every segment: Segment {
      (old self).has_present(segment) or @images.get(segment) == (old @images).get(segment)
    }

    invariant @traffic.displaced_since(old @traffic) == bytes_of(@layout.blocks[first..at])
    invariant are_images_of_absent_segments(@table, @images)
    invariant has_bytes_of(@table, @core, @images, old self)

    block = @layout.blocks[at]
    @table.mark_absent(block.segment)
    @images[block.segment] = copy @core[block.base..block.end()]
    @traffic.swapped_out += block.length
  }

  @layout.replace(first, end, [])
}

// Gives a block to its segment. Only the first `filled` bytes are the segment's own so far, and the
// rest are cleared of whatever the last owner left.
fn Memory.settle(edit self, block: Block, filled: Size) {
  proved require @is_waiting(block.segment, block.length) and not block.is_locked
  proved require @layout.is_free(block.base, block.length)
  proved require not @images.has(block.segment)
  claim @table.keeps_others(old @table, block.segment)
  claim @has_settled(old self, block.segment, block.length, block.base, filled)
  claim block_of(@table, block.segment) == block

  @core[block.base + filled..block.end()].fill(0)
  @layout.insert(block)
  @table.place(block.segment, block.base)
}

// Describes a plan, given the layout from before it's carried out.
fn decision(map: Layout, segment: Segment, plan: Plan, candidates: Candidates) -> Decision {
  claim result.segment == segment and result.window == candidates.window
  claim result.method == plan.method and result.cost == plan.cost

  Decision {
    segment,
    method: plan.method,
    cost: plan.cost,
    window: candidates.window,
    slide_cost: candidates.slide?.cost,
    swap_cost: candidates.swap_out?.cost,
    displaced: map.blocks[plan.first..plan.end].map(block => block.segment),
  }
}

fn Memory.report(edit self, take made: Decision) {
  claim identical(@last_decision, some(old made))
  claim @traffic.forced_swaps == old @traffic.forced_swaps + Int((old made).window < @window)

  if made.window < @window { @traffic.forced_swaps += 1 }
  @last_decision = made
}
