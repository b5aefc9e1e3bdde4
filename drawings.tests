// Drawings of memories, for the tests of other modules. A drawing has a character for each byte. A
// dot is free, and a run of one letter is a segment, which is locked if the letter is a capital.

import ./descriptors { made_up }
import ./layout { Block, Layout }

// A segment or a gap in a drawing.
pub data Stretch { letter: u8, base: Size, length: Size }

pub fn Stretch.is_free(self) -> Bool { @letter == '.' }

pub fn Stretch.is_locked(self) -> Bool { @letter is 'A'..='Z' }

pub fn stretches_of(drawing: Str) -> List<Stretch> {
  var stretches = List<Stretch>(), base = 0
  for letters in drawing.bytes.chunks_by(letter => letter) {
    stretches.push(Stretch { letter: letters[0], base, length: letters.size })
    base += letters.size
  }

  stretches
}

// Each segment's slot is its letter.
pub fn layout_of(drawing: Str) -> Layout {
  var layout = Layout.new(drawing.size)
  for stretch in stretches_of(drawing) {
    if stretch.is_free() { continue }
    Stretch { letter, base, length } = stretch
    layout.insert(Block { segment: made_up(letter), base, length, is_locked: stretch.is_locked() })
  }

  layout
}

// Draws every memory of this many bytes. Each byte is free, starts a segment that may be locked,
// or continues one.
pub fn all_drawings(size: Size) -> List<Text> {
  var drawings: List<Text> = [""]
  for at in 0..size {
    drawings = drawings.flat_map(start => {
      var longer: List<Text> = [
        "{start}.",
        "{start}{Char(u8('a' + at))}",
        "{start}{Char(u8('A' + at))}",
      ]
      if at > 0 and start[at - 1] != '.' { longer.push("{start}{start[at - 1..]}") }
      longer
    })
  }

  drawings
}
