// The map of physical memory: which segment lies where, and the gaps between them. An ordinary
// access never looks at it.

import sorted { SortedMap }
import ./descriptors { Segment }

// The stretch of memory that a present segment takes up.
pub data Block { segment: Segment, base: Size, length: Size, is_locked: Bool = false }

pub fn Block.end(self) -> Int { @base + @length }

// The blocks are in order of address, in one list that a planner can sweep. Gap number i lies just
// below block i, and the last gap lies above the last block. A gap may be empty.
pub type Layout { pub readonly size: Size, pub readonly blocks: List<Block> = [], gaps: GapIndex }
  claim are_in_order(@blocks, 0, @size)
  claim @gaps.is_index_of(@blocks, @size)

// Has the (length, base) of each gap that isn't empty, so that a fit is found without a sweep.
type GapIndex { by_length: SortedMap<(Int, Int), ()> = SortedMap.new(), total: Size = 0 }
  claim @by_length.is_valid()

pub fn Layout.new(size: Size) -> Layout {
  claim result.size == size and result.blocks.is_empty()

  var gaps = GapIndex {}
  gaps.add([], size, 0, 1)
  Layout { size, gaps }
}

fn start_of_gap(blocks: [Block], gap: Size) -> Int {
  require gap <= blocks.size

  if gap == 0 { 0 } else { blocks[gap - 1].end() }
}

fn end_of_gap(blocks: [Block], size: Size, gap: Size) -> Int {
  require gap <= blocks.size

  if gap == blocks.size { size } else { blocks[gap].base }
}

// The claims of the planner and the memory have their own `floor_of` and `ceiling_of` for these
// two.
pub fn Layout.gap_start(self, gap: Size) -> Int {
  require gap <= @blocks.size

  start_of_gap(@blocks, gap)
}

pub fn Layout.gap_end(self, gap: Size) -> Int {
  require gap <= @blocks.size

  end_of_gap(@blocks, @size, gap)
}

pub fn Layout.free(self) -> Size {
  claim result == @size - bytes_of(@blocks)

  @gaps.total
}

pub fn Layout.gap_count(self) -> Size { @gaps.by_length.size }

pub fn Layout.largest_gap(self) -> Int {
  claim every gap in 0..=@blocks.size { @gap_end(gap) - @gap_start(gap) <= result }
  claim any gap in 0..=@blocks.size { @gap_end(gap) - @gap_start(gap) == result }

  proof every_gap_is_indexed(self)
  if @gaps.by_length.last() is some(entry) { entry.key.0 } else { 0 }
}

// Returns the number of the block that starts at this address, or of the gap that holds it.
pub fn Layout.position_of(self, base: Int) -> Size {
  claim result <= @blocks.size
  claim every i in 0..@blocks.size { (i < result) == (@blocks[i].base < base) }

  @blocks.partition_point(block => block.base < base)
}

// Returns the number of the smallest gap that holds `need` bytes, and the lowest if several tie.
pub fn Layout.best_fit(self, need: Size) -> Size? {
  claim if result is some(gap) {
    gap <= @blocks.size and @gap_end(gap) - @gap_start(gap) >= need
  }

  claim if result is none and need > 0 {
    every gap in 0..=@blocks.size { @gap_end(gap) - @gap_start(gap) < need }
  }

  proof unfold @gaps.is_index_of(@blocks, @size)
  proof every_gap_is_indexed(self)
  var large_enough = @gaps.by_length.iter().at_least((need, 0))
  entry = try large_enough.next()
  @position_of(entry.key.1)
}

pub fn Layout.insert(edit self, block: Block) {
  proved require block.length > 0 and @is_free(block.base, block.length)
  spec at = (old self).position_of(block.base)
  claim @blocks == (old @blocks)[..at] + [block] + (old @blocks)[at..]
  claim @blocks.has(block) and every other in old @blocks { @blocks.has(other) }

  gap = @position_of(block.base)
  @replace(gap, gap, [block])
}

pub fn Layout.remove(edit self, at: Size) {
  proved require at < @blocks.size
  claim @blocks == (old @blocks).without(at)
  claim every i, block in old @blocks { i == at or @blocks.has(block) }

  @replace(at, at + 1, [])
}

pub fn Layout.set_locked(edit self, at: Size, is_locked: Bool) { @blocks[at].is_locked = is_locked }

// Puts new blocks in place of those in first..end. Every change of address comes through here.
pub fn Layout.replace(edit self, first: Size, end: Size, take blocks: List<Block>) {
  proved require first <= end <= @blocks.size
  proved require are_in_order(blocks, @gap_start(first), @gap_end(end))
  claim @blocks == (old @blocks)[..first] + blocks + (old @blocks)[end..]
  claim every block in blocks { @blocks.has(block) }
  claim every i, block in old @blocks { first <= i < end or @blocks.has(block) }

  proof unfold @gaps.is_index_of(@blocks, @size)
  new_end = first + blocks.size
  @gaps.remove(@blocks, @size, first, end + 1)
  @blocks.replace_range(first, end, blocks)
  @gaps.add(@blocks, @size, first, new_end + 1)
  prove are_in_order(@blocks, 0, @size)
  prove every key: (Int, Int) {
    @gaps.by_length.has(key) == is_gap_among(@blocks, @size, 0, @blocks.size + 1, key)
  }
}

// Moves the end of memory, which changes only the last gap.
pub fn Layout.set_size(edit self, size: Size) {
  proved require every block in @blocks { block.end() <= size }
  claim @size == size and @blocks == old @blocks

  last = @blocks.size
  @gaps.remove(@blocks, @size, last, last + 1)
  @size = size
  @gaps.add(@blocks, @size, last, last + 1)
}

// Adds the gaps whose numbers are in first..end.
fn GapIndex.add(edit self, blocks: [Block], size: Size, first: Size, end: Size) {
  proved require first < end <= blocks.size + 1
  claim @total == old @total + free_among(blocks, size, first, end)
  claim every key: (Int, Int) {
    @by_length.has(key)
      == ((old @by_length).has(key) or is_gap_among(blocks, size, first, end, key))
  }

  for gap in first..end {
    // The total has gained the bytes of the gaps so far.
    invariant @total == old @total + free_among(blocks, size, first, gap)

    // Those gaps have joined the index, and no others have.
    invariant every key: (Int, Int) {
      @by_length.has(key)
        == ((old @by_length).has(key) or is_gap_among(blocks, size, first, gap, key))
    }

    (length, base) = key_of(blocks, size, gap)
    if length < 0 {
      panic("two segments overlap, or one runs past the end of memory")
    }

    if length > 0 { _ = @by_length.put((length, base), ()) }
    @total += length
  }
}

fn GapIndex.remove(edit self, blocks: [Block], size: Size, first: Size, end: Size) {
  proved require first < end <= blocks.size + 1
  claim @total == old @total - free_among(blocks, size, first, end)
  claim every key: (Int, Int) {
    @by_length.has(key)
      == ((old @by_length).has(key) and not is_gap_among(blocks, size, first, end, key))
  }

  for gap in first..end {
    // The total has lost the bytes of the gaps so far.
    invariant @total == old @total - free_among(blocks, size, first, gap)

    // Those gaps have left the index, and no others have.
    invariant every key: (Int, Int) {
      @by_length.has(key)
        == ((old @by_length).has(key) and not is_gap_among(blocks, size, first, gap, key))
    }

    (length, base) = key_of(blocks, size, gap)
    if length > 0 { _ = @by_length.remove((length, base)) }
    @total -= length
  }
}

fn key_of(blocks: [Block], size: Size, gap: Size) -> (Int, Int) {
  require gap <= blocks.size

  base = start_of_gap(blocks, gap)
  (end_of_gap(blocks, size, gap) - base, base)
}

// The claims above are written in terms of these definitions, which are never compiled.

// No block is empty, each lies wholly below the next, and all are between the two addresses.
pub spec fn are_in_order(blocks: [Block], floor: Int, ceiling: Int) -> Bool {
  (every block in blocks {
    block.length > 0 and floor <= block.base and block.end() <= ceiling
  })
    and every j in 0..blocks.size {
      every i in 0..j { blocks[i].end() <= blocks[j].base }
    }
}

pub spec fn bytes_of(blocks: [Block]) -> Int { blocks.sum(block => block.length) }

pub spec fn Block.overlaps(self, base: Int, length: Int) -> Bool {
  @base < base + length and base < @base + @length
}

// A segment moves whole, so all of it is in the way if any of it is.
pub spec fn Block.bytes_in_the_way(self, base: Int, length: Int) -> Int {
  if @overlaps(base, length) { @length } else { 0 }
}

pub spec fn Layout.bytes_in_the_way(self, base: Int, length: Int) -> Int {
  claim result >= 0

  @blocks.sum(block => block.bytes_in_the_way(base, length))
}

pub spec fn Layout.is_free(self, base: Int, length: Int) -> Bool {
  0 <= base <= @size - length and every block in @blocks { not block.overlaps(base, length) }
}

pub spec fn Layout.has_lock_in(self, base: Int, length: Int) -> Bool {
  any block in @blocks { block.is_locked and block.overlaps(base, length) }
}

// The index has each gap that isn't empty, and nothing else, and its total is the free memory.
spec fn GapIndex.is_index_of(self, blocks: [Block], size: Size) -> Bool {
  opaque

  @total == size - bytes_of(blocks) and every key: (Int, Int) {
    @by_length.has(key) == is_gap_among(blocks, size, 0, blocks.size + 1, key)
  }
}

spec fn is_gap_among(blocks: [Block], size: Size, first: Size, end: Int, key: (Int, Int)) -> Bool {
  require end <= blocks.size + 1

  key.0 > 0 and any gap in first..end { key_of(blocks, size, gap) == key }
}

// The total length of the gaps in first..end.
spec fn free_among(blocks: [Block], size: Size, first: Size, end: Int) -> Int {
  require end <= blocks.size + 1

  if end <= first { return 0 }
  end_of_gap(blocks, size, end - 1) - start_of_gap(blocks, first) - bytes_of(blocks[first..end - 1])
}

proof fn every_gap_is_indexed(layout: Layout) {
  claim every gap in 0..=layout.blocks.size {
    key = key_of(layout.blocks, layout.size, gap)
    key.0 == 0 or layout.gaps.by_length.has(key)
  }
}
