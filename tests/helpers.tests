// Shorthands for the tests that use the package as a caller does.

import segments { Memory, Segment }

pub fn memory_with(capacity: Size, window: Int) -> Memory {
  var memory = Memory.new(capacity)
  memory.set_window(window)
  memory
}

pub fn touch(edit memory: Memory, touched: [Segment]) {
  for segment in touched { _ = memory.load(segment, 0) }
}

pub fn base_of(memory: Memory, segment: Segment) -> Int? {
  memory.blocks().first_where(block => block.segment == segment)?.base
}
