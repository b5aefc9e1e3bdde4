// A simulated segmented memory, without pages.
//
// An address is a segment number and an offset, which is checked against the segment's descriptor.
// Since nothing else knows where a segment is, it can be moved or swapped out between any two
// accesses. A call that faults changes nothing.

pub module

import hint
import ./descriptors { Table }
import ./layout { Layout }

pub type Segment = descriptors.Segment
pub type Descriptor = descriptors.Descriptor
pub type Block = layout.Block

const word_size = 8

pub type Fault = no_such_segment | out_of_bounds | bad_length | no_room | out_of_numbers

pub Fault is Shown {
  fn text(self) -> Text {
    match self {
      :no_such_segment => "the segment has been deleted, or never existed"
      :out_of_bounds => "the offset is outside the segment"
      :bad_length => "a segment's length has to be between 0 and the size of the memory"
      :no_room => "no gap is large enough"
      :out_of_numbers => "the segment numbers are used up"
    }
  }
}

pub type Memory {
  // The physical memory. Gaps still hold whatever was last there.
  pub readonly core: List<u8>,

  table: Table = Table.new(),
  layout: Layout,
}

pub fn Memory.new(capacity: Size) -> Memory {
  Memory { core: List.filled(capacity, u8(0)), layout: Layout.new(capacity) }
}

// Makes a segment of zeros. It takes up no memory until it's first touched.
pub fn Memory.create(edit self, length: Int) -> Segment fails Fault {
  if not 0 <= length <= @core.size { fail :bad_length }
  @table.add(length) else fail :out_of_numbers
}

pub fn Memory.delete(edit self, segment: Segment) fails Fault {
  descriptor = @descriptor(segment) else fail :no_such_segment
  if descriptor.is_present() { @layout.remove(@layout.position_of(descriptor.base)) }
  @table.remove(segment)
}

// Returns a copy of a segment's descriptor, without touching the segment.
pub inline fn Memory.descriptor(self, segment: Segment) -> Descriptor? { @table.find(segment) }

// Returns the segments that are present, in order of address.
pub fn Memory.blocks(self) -> [Block] { @layout.blocks }

pub inline fn Memory.load(edit self, segment: Segment, offset: Int) -> u8 fails Fault {
  address = @translate(segment, offset, 1)
  @core[address]
}

pub inline fn Memory.store(edit self, segment: Segment, offset: Int, byte: u8) fails Fault {
  address = @translate(segment, offset, 1)
  @core[address] = byte
}

// A word is eight bytes in little-endian order, and needn't be aligned.
pub inline fn Memory.load_word(edit self, segment: Segment, offset: Int) -> u64 fails Fault {
  address = @translate(segment, offset, word_size)
  @core.load_le64(address)
}

pub inline fn Memory.store_word(edit self, segment: Segment, offset: Int, word: u64) fails Fault {
  address = @translate(segment, offset, word_size)
  @core.store_le64(address, word)
}

pub fn Memory.read(edit self, segment: Segment, offset: Int, count: Int) -> List<u8> fails Fault {
  address = @translate(segment, offset, count)
  copy @core[address..address + count]
}

pub fn Memory.write(edit self, segment: Segment, offset: Int, bytes: [u8]) fails Fault {
  address = @translate(segment, offset, bytes.size)
  @core[address..address + bytes.size].copy_from(bytes)
}

// Checks that the `count` bytes at `offset` are all inside the segment, brings it in if it's
// absent, and returns their physical address.
inline fn Memory.translate(edit self, segment: Segment, offset: Int, count: Int) -> Int
    fails Fault {
  descriptor = @descriptor(segment) else fail :no_such_segment
  if offset < 0 or count < 0 or offset > descriptor.length - count { fail :out_of_bounds }
  if descriptor.is_present() { return descriptor.base + offset }

  // An access of no bytes touches nothing. So an empty segment is never brought in.
  if count == 0 { return 0 }
  @bring_in(segment, descriptor.length) + offset
}

// Makes an absent segment present, and returns its base.
fn Memory.bring_in(edit self, segment: Segment, length: Size) -> Size fails Fault {
  hint.no_inline()
  gap = @layout.best_fit(length) else fail :no_room
  base = @layout.gap_start(gap)
  @core[base..base + length].fill(0)
  @layout.insert(Block { segment, base, length })
  @table.place(segment, base)
  base
}
