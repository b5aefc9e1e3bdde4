// Builds layouts from drawings, for the tests of other modules.

import ./descriptors { Segment }
import ./layout { Block, Layout }

// A drawing has a character for each byte. A dot is free, and a run of one letter is a segment.
// A capital letter is locked.
pub fn layout_of(drawing: Str) -> Layout {
  var layout = Layout.new(drawing.size), base = 0
  for run in drawing.bytes.chunks_by(letter => letter) {
    if run[0] != '.' {
      segment = Segment { slot: run[0], generation: 0 }
      layout.insert(Block { segment, base, length: run.size, is_locked: run[0] is 'A'..='Z' })
    }

    base += run.size
  }

  layout
}
