// Builds layouts from drawings, for the tests of other modules.

import ./descriptors { made_up }
import ./layout { Block, Layout }

// A drawing has a character for each byte. A dot is free, and a run of one letter is a segment.
// A capital letter is locked.
pub fn layout_of(drawing: Str) -> Layout {
  var layout = Layout.new(drawing.size), base = 0
  for run in drawing.bytes.chunks_by(letter => letter) {
    if run[0] != '.' {
      segment = made_up(run[0])
      layout.insert(Block { segment, base, length: run.size, is_locked: run[0] is 'A'..='Z' })
    }

    base += run.size
  }

  layout
}

// Draws every memory of this many bytes. Each byte is free, starts a segment that may be locked,
// or continues one.
pub fn all_drawings(size: Size) -> List<Text> {
  var drawings: List<Text> = [""]
  for at in 0..size {
    drawings = drawings.flat_map(start => {
      var longer: List<Text> = [
        "{start}.",
        "{start}{Char(u8('a' + at))}",
        "{start}{Char(u8('A' + at))}",
      ]
      if at > 0 and start[at - 1] != '.' { longer.push("{start}{start[at - 1..]}") }
      longer
    })
  }

  drawings
}
