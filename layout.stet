// The map of physical memory: which segment lies where, and the gaps between them. An ordinary
// access never looks at it.

import sorted { SortedSet }
import ./descriptors { Segment }

// The stretch of memory that a present segment takes up.
pub data Block { segment: Segment, base: Size, length: Size, is_locked: Bool = false }

pub fn Block.end(self) -> Int { @base + @length }

// The blocks are in order of address, in one list that a planner can sweep. Gap number i lies just
// below block i, and the last gap lies above the last block. A gap may be empty.
pub type Layout {
  pub readonly capacity: Size,
  pub readonly blocks: List<Block> = [],
  pub readonly free: Size = 0,

  // Has the (length, base) of each gap that isn't empty, so that a fit is found without a sweep.
  gaps: SortedSet<(Int, Int)> = SortedSet.new(),
}

pub fn Layout.new(capacity: Size) -> Layout {
  var layout = Layout { capacity }
  layout.index_gap(0)
  layout
}

pub fn Layout.gap_start(self, gap: Size) -> Int {
  if gap == 0 { 0 } else { @blocks[gap - 1].end() }
}

pub fn Layout.gap_end(self, gap: Size) -> Int {
  if gap == @blocks.size { @capacity } else { @blocks[gap].base }
}

pub fn Layout.gap_length(self, gap: Size) -> Int { @gap_end(gap) - @gap_start(gap) }

pub fn Layout.gap_count(self) -> Size { @gaps.size() }

pub fn Layout.largest_gap(self) -> Int {
  if @gaps.last() is some((length, _)) { length } else { 0 }
}

// Returns the number of the block that starts at this address, or of the gap that holds it.
pub fn Layout.position_of(self, base: Int) -> Size {
  @blocks.partition_point(block => block.base < base)
}

// Returns the number of the smallest gap that holds `need` bytes, and the lowest if several tie.
pub fn Layout.best_fit(self, need: Size) -> Size? {
  var large_enough = @gaps.iter().at_least((need, 0))
  (_, base) = try large_enough.next()
  @position_of(base)
}

pub fn Layout.insert(edit self, block: Block) {
  at = @position_of(block.base)
  @replace(at, at, [block])
}

pub fn Layout.remove(edit self, at: Size) { @replace(at, at + 1, []) }

pub fn Layout.set_locked(edit self, at: Size, is_locked: Bool) { @blocks[at].is_locked = is_locked }

// Puts new blocks in place of those in first..end. Every change of address comes through here, and
// panics if it would make two blocks overlap.
pub fn Layout.replace(edit self, first: Size, end: Size, take blocks: List<Block>) {
  new_end = first + blocks.size
  for gap in first..=end { @unindex_gap(gap) }
  @blocks.replace_range(first, end, blocks)
  for gap in first..=new_end { @index_gap(gap) }
}

fn Layout.index_gap(edit self, gap: Size) {
  length = @gap_length(gap)
  if length < 0 {
    panic("two segments overlap, or one runs past the end of memory")
  }

  if length > 0 { _ = @gaps.add((length, @gap_start(gap))) }
  @free += length
}

fn Layout.unindex_gap(edit self, gap: Size) {
  length = @gap_length(gap)
  if length > 0 { _ = @gaps.remove((length, @gap_start(gap))) }
  @free -= length
}

// No two blocks overlap, and all are inside the memory. `replace` tests this for the gaps it makes.
pub spec fn Layout.is_in_order(self) -> Bool {
  (every i in 1..@blocks.size {
    @blocks[i - 1].base + @blocks[i - 1].length <= @blocks[i].base
  }) and every block in @blocks { block.base + block.length <= @capacity }
}
