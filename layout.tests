import sim
import tasks
import ./descriptors { made_up }
import ./drawings { layout_of }

test "the best fit is the smallest gap that's large enough, and then the lowest" {
  layout = layout_of("....aa..b...cd...")
  expect layout.best_fit(1) == 1 and layout.best_fit(2) == 1
  expect layout.best_fit(3) == 2
  expect layout.best_fit(4) == 0
  expect layout.best_fit(5) is none
}

test "removing a block joins the gaps on both sides of it" {
  var layout = layout_of("..aaa.bb.")
  expect (layout.free(), layout.gap_count(), layout.largest_gap()) == (4, 3, 2)
  layout.remove(0)
  expect (layout.free(), layout.gap_count(), layout.largest_gap()) == (7, 2, 6)
  layout.remove(0)
  expect (layout.free(), layout.gap_count(), layout.largest_gap()) == (9, 1, 9)
}

test "moving the end of memory stretches, closes or opens the last gap" {
  var layout = layout_of("..aaa.")
  layout.set_size(9)
  expect (layout.free(), layout.gap_count(), layout.largest_gap()) == (6, 2, 4)
  expect layout.best_fit(3) == 1
  layout.set_size(5)
  expect (layout.free(), layout.gap_count(), layout.largest_gap()) == (2, 1, 2)
  expect layout.best_fit(3) is none
  layout.set_size(6)
  expect (layout.free(), layout.gap_count(), layout.largest_gap()) == (3, 2, 2)
}

test "a memory that's full, or has no bytes, has no gaps" {
  layout = layout_of(each("aab", ""))
  expect (layout.free(), layout.gap_count(), layout.largest_gap()) == (0, 0, 0)
  expect layout.best_fit(1) is none
}

test "a lock marks only its own block" {
  var layout = layout_of("aB.c")
  layout.set_locked(0, true)
  layout.set_locked(1, false)
  expect layout.blocks.map(block => block.is_locked) == [true, false, false]
}

// Indexes the gaps of "..aaa.." with one more block. `insert` can't be given a misplaced one, since
// its callers have to prove that the bytes are free. But every change of address ends in this call,
// which checks them again as the program runs.
fn index_with(base: Size, length: Size) -> GapIndex {
  layout = layout_of("..aaa..")
  var blocks = copy layout.blocks, gaps = GapIndex {}
  blocks.insert(layout.position_of(base), Block { segment: made_up(0), base, length })
  gaps.add(blocks, layout.size, 0, blocks.size + 1)
  gaps
}

test "a block can touch another, and either end" { expect index_with(each(0, 5), 2).total == 2 }

test "a block can't be put on top of another, or past the end" {
  sim.allow_panics(1)
  base = each(0, 2, 4, 5)
  expect tasks.isolated(() => index_with(base, 3).total) fails tasks.StopReport {
    reason: :panic,
    ..,
  }
}
