import ./drawings { all_drawings, layout_of }

// Describes the chosen plan as its method, the letters of its group, its base and its cost.
fn chosen(drawing: Str, need: Size) -> Text {
  layout = layout_of(drawing)
  plan = weigh(layout, Table.new(), 0, need).cheapest() else return "no room"
  group = layout.blocks[plan.first..plan.end].map(block => u8(block.segment.slot))
  "{plan.method} [{group.utf8_lossy()}] at {plan.base} for {plan.cost}"
}

test chosen {
  "...a..bbb", 2       => "fit [] at 4 for 0"

  // A slide and a swap of the same group tie.
  "aaa..b..ccc", 4     => "slide [b] at 4 for 1"

  // Sliding would free only four bytes.
  "aaa..b..ccc", 5     => "swap_out [b] at 3 for 1"

  // Sliding a and b would work too, but moves more.
  "..a..bb..", 5       => "swap_out [a] at 0 for 1"

  // A slide wins a tie with a swap that's lower in memory.
  "aa..bbbbb..cc..", 4 => "slide [c] at 11 for 2"

  // Several small segments are cheaper than one large one.
  "aaaaab.c.d", 5      => "swap_out [bcd] at 5 for 3"

  "aabbcc", 2          => "swap_out [a] at 0 for 2"
  "aabbcc", 6          => "swap_out [abc] at 0 for 6"
  "aabbcc", 7          => "no room"

  // A locked segment is passed over, however cheap, and no group reaches across it.
  "..A..bbb", 4        => "swap_out [b] at 3 for 3"
  "a.B.c", 3           => "no room"
}

// Whatever a plan does, it has to move all of each segment that has a byte where the room is made.
// So no plan of any kind can beat this.
fn least_possible_cost(drawing: Str, need: Size) -> Int? {
  var costs = List<Int>()
  for base in 0..=drawing.size - need {
    room = drawing[base..base + need]
    if has_lock(room) { continue }
    costs.push(drawing.bytes.count(letter => letter != '.' and room.has(letter)))
  }

  costs.min()
}

// Tries each stretch that holds only whole segments, and has enough free bytes.
fn least_slide_cost(drawing: Str, need: Size) -> Int? {
  var costs = List<Int>()
  for from in 0..drawing.size {
    for to in from..=drawing.size {
      if has_lock(drawing[from..to]) { continue }
      free = drawing[from..to].count(".")
      if free >= need and not splits_segment(drawing, from) and not splits_segment(drawing, to) {
        costs.push(to - from - free)
      }
    }
  }

  costs.min()
}

fn has_lock(drawing: Str) -> Bool { drawing.bytes.any(letter => letter is 'A'..='Z') }

fn splits_segment(drawing: Str, at: Int) -> Bool {
  0 < at < drawing.size and drawing[at] != '.' and drawing[at] == drawing[at - 1]
}

test "in every memory of eight bytes, no way of making room moves less than the chosen plan" {
  for drawing in all_drawings(8) {
    layout = layout_of(drawing)
    for need in 1..=8 {
      candidates = weigh(layout, Table.new(), 0, need)
      least = least_possible_cost(drawing, need)
      expect candidates.cheapest()?.cost == least
      if least != 0 {
        slide_cost = least_slide_cost(drawing, need)
        expect candidates.slide?.cost == slide_cost
        expect (candidates.cheapest()?.method == :slide)
          == (least is not none and slide_cost == least)
      }
    }
  }
}
