// A simulated segmented memory, without pages.
//
// An address is a segment number and an offset, which is checked against the segment's descriptor.
// Since nothing else knows where a segment is, it can be moved or swapped out between any two
// accesses. A call that faults changes nothing.
//
// This file has the memory and its claims, and the calls that set it up, move segments by hand and
// report on it. Each other job has a part of its own.

pub module

part memory/access, memory/transfers, memory/resizing, memory/moving, memory/host_space

// Only claims and proofs use these.
part memory/terms, memory/theorems, proofs/segments

import ./descriptors { Table }
import ./layout { Layout, are_in_order, bytes_of }
import ./planner { Candidates, Plan, ceiling_of, floor_of, has_gap, has_no_lock }

pub type Segment = descriptors.Segment
pub type Descriptor = descriptors.Descriptor
pub type WorkingSet = descriptors.WorkingSet
pub type Block = layout.Block
pub type Method = planner.Method

pub type Fault =
  | no_such_segment
  | out_of_bounds
  | bad_length
  | locked
  | no_room
  | out_of_numbers
  | bad_window
  | bad_size

pub Fault is Shown {
  fn text(self) -> Text {
    match self {
      :no_such_segment => "the segment has been deleted, or never existed"
      :out_of_bounds => "the offset is outside the segment"
      :bad_length => "a segment's length has to be between 0 and the size of the memory"
      :locked => "the segment is locked for a transfer"
      :no_room => "locked segments leave no stretch of memory that's long enough"
      :out_of_numbers => "the segment numbers are used up"
      :bad_window => "the window can't be negative"
      :bad_size => "the memory's size can't be negative, or less than a segment's length"
    }
  }
}

// How room was found for a segment that arrived or grew. A cost is a number of bytes to slide or
// swap out. It includes a growing segment's own bytes if it would move, so even a fit may have a
// cost.
pub data Decision {
  segment: Segment,
  method: Method,
  cost: Int,

  // A plan was a candidate if it swapped out no member of the working set under this window. It's
  // the memory's window, unless that left no candidate and a swap was forced.
  window: Int,

  // The cheapest candidate of each kind that was weighed, if any. None are weighed if the room is
  // there for nothing: a gap for an absent segment, or free bytes just above a growing one. If a
  // growing segment could move to a gap, only those that leave it where it is are weighed against
  // that, since no other could be cheaper. Otherwise every candidate is.
  slide_cost: Int?,
  swap_cost: Int?,

  // The other segments that were slid or swapped out, in order of their former addresses.
  displaced: List<Segment>,
}

// The work that a memory has done since it was made.
pub data Traffic {
  // The number of times that an absent segment was brought in.
  arrivals: Int = 0,

  // Bytes copied from one place in memory to another.
  slid: Int = 0,

  swapped_out: Int = 0,
  swapped_in: Int = 0,

  // The number of calls that could only make room by swapping out some of the working set.
  forced_swaps: Int = 0,
}

pub fn Traffic.bytes_moved(self) -> Int { @slid + @swapped_out + @swapped_in }

// The free memory as it is now.
pub data Gaps { count: Int, total: Int, largest: Int }

// The free bytes outside the largest gap. A large segment can't use them until something moves.
pub fn Gaps.stranded(self) -> Int { @total - @largest }

pub type Memory {
  // The physical memory. Gaps still hold whatever was last there.
  pub readonly core: List<u8>,

  // The working set is the segments that had any of this many latest uses.
  pub readonly window: Int = 0,

  pub readonly traffic: Traffic = Traffic {},
  pub readonly last_decision: Decision? = none,
  table: Table,
  layout: Layout,

  // The largest that the core has been since it last gave its spare space back to the host.
  peak_size: Size,

  // The backing store. It has the bytes of each absent segment that has ever been touched.
  images: Map<Segment, List<u8>> = Map(),
}
  claim @core.size == @layout.size
  claim @window >= 0
  // Any segment would fit if it had the memory to itself, so only a lock can shut one out.
  claim @table.has_lengths_within(@core.size)
  // The map and the descriptors agree on which segments are present, and on their bases, lengths
  // and locks.
  claim agree(@table, @layout.blocks)
  claim are_locked_segments_present(@table)
  claim are_images_of_absent_segments(@table, @images)
  // These cover each method that's added later too. `buffer` only lends a part of the core.
  claim every method except [buffer] { @table.id == old @table.id }
  claim every method except [buffer] { @table.keeps_deleted(old @table) }
  claim every method except [buffer, delete, resize, grow, shrink] {
    @table.keeps_lengths(old @table)
  }
  claim every method except [buffer, unlock] { @table.keeps_locked(old @table) }
  claim every pub method except [buffer, lock] { @adds_no_lock(old self, none) }
  // However a segment moves, it keeps its bytes. Each exception says which bytes it changes.
  claim every method except [
    buffer,
    create,
    delete,
    resize,
    grow,
    shrink,
    settle,
    resettle,
    store,
    store_word,
    write,
  ] { @keeps_bytes(old self) }
  claim every pub method except [buffer, store, store_word, write] { @keeps_locked_bytes(old self) }
  // Only these calls can be a use, and each says when it is.
  claim every method except [
    buffer,
    resize,
    translate,
    load,
    store,
    load_word,
    store_word,
    read,
    write,
    lock,
  ] { @table.keeps_uses(old @table) }
  claim every method except [buffer, set_window] { @window == old @window }
  claim every method except [buffer, set_size] { @core.size == old @core.size }
  // Whichever call brings a segment in, it uses the cheapest candidate plan.
  claim every pub method except [buffer] { @has_made_room_for_arrivals(old self) }
  // A call that faults changes nothing. A growth has a claim of its own for that.
  claim every method except [buffer, resize, grow] {
    if fails { identical(self, old self) }
  }

// Makes an empty memory of this size. It draws a random id, by which it and its copies tell their
// numbers from any other memory's. The size is called `capacity` only here, since callers may use
// that as a label.
pub fn Memory.new(capacity: Size) -> Memory uses Random.bytes {
  claim result.core.size == capacity and result.traffic == Traffic {}
  claim result.clock() == 0 and result.window == 0
  claim every segment: Segment { result.descriptor(segment) is none }

  Memory {
    core: List.filled(capacity, u8(0)),
    table: Table.new(),
    layout: Layout.new(capacity),
    peak_size: capacity,
  }
}

// Makes a segment of zeros. It takes up no memory until it's first touched.
pub fn Memory.create(edit self, length: Int) -> Segment fails Fault {
  claim if succeeds { @keeps_other_bytes(old self, result) }
  claim if succeeds {
    every offset in 0..length { @byte_at(result, offset) == 0 }
  }

  claim (fails :bad_length) == (length < 0 or length > @core.size)
  claim if fails and 0 <= length <= @core.size { fails :out_of_numbers and @table.is_used_up() }
  claim if succeeds { @descriptor(result) is some(new) and new.length == length }
  claim if succeeds { @table.owns(result) }
  claim if succeeds {
    (old self).descriptor(result) is none and not (old @table).is_deleted(result)
  }

  if not 0 <= length <= @core.size { fail :bad_length }
  @table.add(length) else fail :out_of_numbers
}

pub fn Memory.delete(edit self, segment: Segment) fails Fault {
  claim @keeps_other_bytes(old self, segment)
  claim succeeds == ((old self).descriptor(segment) is some(found) and not found.is_locked())
  claim if succeeds { @table.is_deleted(segment) }
  claim @keeps_other_lengths(old self, segment)

  descriptor = @descriptor(segment) else fail :no_such_segment
  if descriptor.is_locked() { fail :locked }
  if descriptor.is_present() { @layout.remove(@layout.position_of(descriptor.base)) }
  _ = @images.swap_remove(segment)
  @table.remove(segment)
}

// Changes the window, and moves nothing. Uses from before it was set count too.
pub fn Memory.set_window(edit self, window: Int) fails Fault {
  claim if window < 0 {
    fails :bad_window
  } else {
    succeeds and identical(self, Memory { ..old self, window })
  }

  if window < 0 { fail :bad_window }
  @window = window
}

// Adds free bytes of zeros at the top of the memory, or takes bytes away there. A segment that
// would reach past the new end is swapped out, and if one of those is locked, the call faults
// instead.
pub fn Memory.set_size(edit self, size: Int) fails Fault {
  claim if size < 0 or not (old @table).has_lengths_within(size) {
    fails :bad_size
  } else if (old self).has_lock_past(size) {
    fails :locked
  } else {
    succeeds
  }

  claim if succeeds {
    @core.size == size and every block in @blocks() { block.end() <= size }
  }

  claim if succeeds { @has_cut_off(old self, size) }
  claim every at, byte in @core { byte == ((old @core).get(at) else 0) }
  claim identical(@last_decision, old @last_decision)
  claim if size == old @core.size { succeeds and identical(self, old self) }

  if size == @core.size { return }
  if size < 0 or @table.has_longer_than(size) { fail :bad_size }

  first = @layout.blocks.partition_point(block => block.end() <= size)
  if @layout.blocks[first..].any(block => block.is_locked) { fail :locked }

  @swap_out_group(first, @layout.blocks.size)
  set_core_size(edit @core, edit @peak_size, size)
  @layout.set_size(size)
}

// Sends a segment to the backing store now, if it's present. It comes back when it's next touched.
pub fn Memory.swap_out(edit self, segment: Segment) fails Fault {
  claim succeeds == ((old self).descriptor(segment) is some(found) and not found.is_locked())
  claim if succeeds { not @has_present(segment) }
  claim every block in (old @layout).blocks {
    block.segment == segment or block_of(@table, block.segment) == block
  }

  claim if succeeds {
    @traffic.displaced_since(old @traffic) == (block_of(old @table, segment)?.length else 0)
  }

  descriptor = @descriptor(segment) else fail :no_such_segment
  if descriptor.is_locked() { fail :locked }
  if descriptor.is_present() {
    at = @layout.position_of(descriptor.base)
    @swap_out_group(at, at + 1)
  }
}

// Slides each segment that isn't locked as far down as it will go. No access needs this, but it
// shows what it costs to close every gap.
pub fn Memory.compact(edit self) {
  var first = 0
  for at in 0..=@layout.blocks.size {
    invariant @layout.blocks.size == old @layout.blocks.size
    invariant 0 <= first <= at and has_no_lock(@layout, first, at)
    invariant has_only_moved_unlocked(@table, old @table)

    if at == @layout.blocks.size or @layout.blocks[at].is_locked {
      @slide_down(first, at)
      first = at + 1
    }
  }
}

// Returns a copy of a segment's descriptor, without touching the segment.
pub inline fn Memory.descriptor(self, segment: Segment) -> Descriptor? {
  claim if @table.is_deleted(segment) or not @table.owns(segment) { result is none }

  @table.find(segment)
}

// Returns the number of uses so far. A use is a successful access of at least one byte, lock of a
// segment that isn't empty, or growth of a present segment. A descriptor has its segment's last.
pub fn Memory.clock(self) -> Int { @table.clock }

// Lists the working set. This looks at every descriptor, so that an access has no list to keep up.
pub fn Memory.working_set(self) -> WorkingSet {
  claim every segment: Segment {
    result.members.has(segment)
      == (@descriptor(segment)?.last_use is some(time) and time > @clock() - @window)
  }

  claim result.bytes == result.members.sum(member => @descriptor(member)?.length else 0)
  claim @table.has_latest_first(result.members)

  @table.working_set(@window)
}

// Returns the segments that are present, in order of address.
pub fn Memory.blocks(self) -> [Block] { @layout.blocks }

pub fn Memory.gaps(self) -> Gaps {
  claim result.total == @core.size - bytes_of(@blocks())
  claim any gap in 0..=@blocks().size { @layout.is_free(floor_of(@layout, gap), result.largest) }
  claim every base: Size { not @layout.is_free(base, result.largest + 1) }

  prove every base: Size { not @layout.is_free(base, @layout.largest_gap() + 1) } by {
    gap = @layout.position_of(base)
    prove @layout.gap_end(gap) - @layout.gap_start(gap) <= @layout.largest_gap()
  }

  Gaps { count: @layout.gap_count(), total: @layout.free(), largest: @layout.largest_gap() }
}
