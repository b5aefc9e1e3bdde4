import ./drawings { stretches_of }
import ./tests/helpers { must_lock }

test "a segment starts as zeros, and takes up no memory until it's touched" {
  var memory = Memory.new(16)
  segment = memory.create(4)
  expect memory.read(segment, 4, 0) == [] and memory.blocks().is_empty()
  expect memory.read(segment, 0, 4) == [0, 0, 0, 0]
  expect memory.blocks() == [Block { segment, base: 0, length: 4 }]
}

test "bytes, words and ranges are views of the same segment" {
  var memory = Memory.new(32)
  neighbor = memory.create(3)
  memory.write(neighbor, 0, "abc")
  segment = memory.create(10)
  memory.store_word(segment, 2, 0x0807_0605_0403_0201)
  memory.store(segment, 0, 9)
  memory.write(segment, 8, [0xee, 0xff])
  expect memory.read(segment, 0, 10) == [9, 0, 1, 2, 3, 4, 5, 6, 0xee, 0xff]
  expect memory.load(segment, 9) == 0xff
  expect memory.load_word(segment, 2) == 0xffee_0605_0403_0201
  expect memory.read(neighbor, 0, 3) == "abc".bytes
}

test "an offset outside the segment faults, whether it's present or absent" {
  var memory = Memory.new(32)
  segment = memory.create(10)
  if each(true, false) { memory.store(segment, 0, 1) }
  before = copy memory

  offset = each(-1, 10, 11, 32, Int.max_value(), Int.min_value())
  expect memory.load(segment, offset) fails :out_of_bounds
  expect memory.store(segment, offset, 7) fails :out_of_bounds
  expect memory.load_word(segment, offset) fails :out_of_bounds
  expect memory.store_word(segment, offset, 7) fails :out_of_bounds
  expect memory.read(segment, offset, 1) fails :out_of_bounds
  expect memory.write(segment, offset, "x") fails :out_of_bounds
  expect memory.core == before.core and memory.blocks() == before.blocks()
}

test "an access that starts inside the segment and ends outside it writes nothing" {
  var memory = Memory.new(32)
  segment = memory.create(10)
  expect memory.store_word(segment, 3, 7) fails :out_of_bounds
  expect memory.write(segment, 8, "abc") fails :out_of_bounds
  expect memory.read(
    segment,
    1,
    each(10, -1, Int.max_value(), Int.min_value()),
  ) fails :out_of_bounds
  expect memory.read(segment, 0, 10).all(byte => byte == 0)
}

test "a deleted segment's successor gets its slot and its memory, but not its number or its bytes" {
  var memory = Memory.new(6)
  secret = memory.create(6)
  memory.write(secret, 0, "secret")
  memory.delete(secret)

  successor = memory.create(6)
  expect successor.slot == secret.slot
  expect memory.read(successor, 0, 6) == [0, 0, 0, 0, 0, 0]
  expect memory.load(secret, 0) fails :no_such_segment
  expect memory.delete(secret) fails :no_such_segment
}

test "a segment can be empty, or as long as the memory, but no longer" {
  var memory = Memory.new(8)
  expect memory.create(each(-1, 9)) fails :bad_length
  expect memory.load(memory.create(0), 0) fails :out_of_bounds
  expect memory.load(memory.create(8), 7) == 0
}

// Makes a present segment that holds these bytes.
fn Memory.holding(edit self, bytes: [u8]) -> Segment {
  segment = @create(bytes.size)
  @write(segment, 0, bytes)
  segment
}

// Makes the memory in a drawing. Each segment holds its letters, and a locked one stays locked.
fn memory_of(drawing: Str) -> Memory {
  var memory = Memory.new(drawing.size), fillers = List<Segment>()
  for stretch in stretches_of(drawing) {
    segment = memory.holding(List.filled(stretch.length, stretch.letter))
    if stretch.is_free() { fillers.push(segment) }
    if stretch.is_locked() { memory.lock_for_good(segment) }
  }

  for filler in fillers { memory.delete(filler) }
  memory
}

// A transfer has to be ended, so this ends it in a copy, which leaves the lock here.
fn Memory.lock_for_good(edit self, segment: Segment) {
  transfer = @lock(segment)
  var spare = copy self
  spare.unlock(transfer)
}

// Shows the bytes of the segments that are present, with a 0 for a zero and a dot for a free byte.
fn Memory.drawing(self) -> Text {
  var picture = List.filled(@core.size, u8('.'))
  for block in @blocks() {
    for at in block.base..block.end() {
      picture[at] = if @core[at] == 0 { '0' } else { @core[at] }
    }
  }

  picture.utf8_lossy()
}

fn Memory.named(self, letter: u8) -> Segment {
  block = @blocks().first_where(each => @core[each.base] == letter) else panic("it isn't present")
  block.segment
}

test "neighbors slide together when a swap would be no cheaper" {
  var memory = memory_of("aaaa..b.c..dddd")
  expect memory.gaps() == Gaps { count: 3, total: 5, largest: 2 } and memory.gaps().stranded() == 3

  segment = memory.holding("xxx")
  expect memory.drawing() == "aaaabxxxc..dddd"
  expect memory.last_decision == Decision {
    segment,
    method: :slide,
    cost: 1,
    window: 0,
    slide_cost: 1,
    swap_cost: 1,
    displaced: [memory.named('b')],
  }

  expect memory.traffic.slid == 1 and memory.traffic.bytes_moved() == 1
  expect memory.gaps().stranded() == 0
}

test "a group is swapped out when that moves less, and comes back as it was" {
  var memory = memory_of("..aaaaa.b.cc.ddddd.")
  (b, c) = (memory.named('b'), memory.named('c'))
  segment = memory.holding("xxxxxx")
  expect memory.drawing() == "..aaaaaxxxxxxddddd."
  expect memory.last_decision == Decision {
    segment,
    method: :swap_out,
    cost: 3,
    window: 0,
    slide_cost: 13,
    swap_cost: 3,
    displaced: [b, c],
  }

  expect memory.read(c, 0, 2) == "cc".bytes and memory.load(b, 0) == 'b'
  expect memory.drawing() == "ccaaaaaxxxxxxdddddb"
  expect (memory.traffic.swapped_out, memory.traffic.swapped_in, memory.traffic.slid) == (3, 3, 0)
}

test "a transfer's buffer stays put while the segments around it come and go" {
  var memory = memory_of("..a..bbb")
  a = memory.named('a')
  transfer = memory.lock(a)
  expect memory.holding("xxxx") succeeds
  expect memory.drawing() == "..axxxx."

  memory.buffer(transfer).copy_from("z")
  memory.unlock(transfer)
  expect memory.load(a, 0) == 'z'
}

test "a segment stays locked until its last transfer ends" {
  var memory = memory_of(".aa.")
  a = memory.named('a')
  waiting = memory.create(2)
  (first, second) = (must_lock(edit memory, a), must_lock(edit memory, a))

  memory.unlock(first)
  expect memory.load(waiting, 0) fails :no_room
  expect memory.delete(a) fails :locked
  expect memory.drawing() == ".aa."

  memory.unlock(second)
  expect memory.load(waiting, 0) == 0
  expect memory.drawing() == "aa00"
}

test "an empty segment can be locked, even in a memory with no room" {
  var memory = Memory.new(0)
  empty = memory.create(0)
  transfer = memory.lock(empty)
  expect memory.buffer(transfer).is_empty()
  expect memory.delete(empty) fails :locked
  memory.unlock(transfer)
  memory.delete(empty)
}

// Resizes segment g, and describes the memory afterward and the bytes that were moved.
fn resized(drawing: Str, length: Int) -> Text {
  var memory = memory_of(drawing)
  memory.resize(memory.named('g'), length)
  "{memory.drawing()} {memory.traffic.bytes_moved()}"
}

test resized {
  "ggga", 1        => "g..a 0"
  "ggga", 0        => "...a 0"
  ".gg..a", 4      => ".gg00a 0"

  // It pushes a smaller neighbor up, or out.
  "ggga..", 4      => "ggg0.a 1"
  "gggab", 4       => "ggg0b 1"

  // It moves itself if its neighbor is larger.
  "gaaa..", 2      => ".aaag0 1"
  ".ggaaa", 3      => "gg0aaa 2"

  // It moves, and its neighbor slides away from it and not over it.
  "...ga..bbbb", 6 => "g00000abbbb 2"
  "..ag...bbbb", 6 => "ag00000bbbb 2"
}

// Grows segment g, and describes the decision.
fn weighed(drawing: Str, length: Int) -> Text {
  var memory = memory_of(drawing)
  memory.resize(memory.named('g'), length)
  made = memory.last_decision else panic("it has just grown")
  costs = [made.slide_cost, made.swap_cost].map(bytes => bytes.map(n => "{n}") else "none")
  "{made.method} for {made.cost} (slide {costs[0]}, swap {costs[1]})"
}

test weighed {
  "gg.a...", 3 => "fit for 0 (slide none, swap none)"

  // Moving to the gap would cost 2, so it's weighed against pushing b away.
  "ggbC...", 3 => "swap_out for 1 (slide none, swap 1)"
  "ggb...", 3  => "slide for 1 (slide 1, swap 1)"

  // With a gap to move to, moving and swapping c out as well, for 2, isn't weighed.
  "gbbbc..", 2 => "fit for 1 (slide 4, swap 3)"

  // With no gap it is, and each figure includes g's own byte.
  "gbbb.c.", 2 => "slide for 2 (slide 2, swap 2)"

  // A gap may include the bytes that g leaves.
  ".gbbb", 2   => "fit for 1 (slide none, swap 3)"
}

test "a growth that locks leave no room for changes nothing" {
  var memory = memory_of(".gga..")
  g = memory.named('g')
  transfer = memory.lock(memory.named('a'))
  expect memory.resize(g, 4) fails :no_room
  expect memory.resize(transfer.segment, 2) fails :locked
  expect memory.drawing() == ".gga.." and memory.descriptor(g)?.length == 2
  memory.unlock(transfer)
}

test "bytes that were cut off don't come back when a segment grows again" {
  var memory = memory_of("gggg")
  g = memory.named('g')
  if each(true, false) { _ = memory.holding("xxxx") }
  memory.resize(g, 1)
  expect memory.load(g, 1) fails :out_of_bounds
  memory.resize(g, 3)
  expect memory.read(g, 0, 3) == ['g', 0, 0]
}

test "compacting closes every gap but those below a locked segment" {
  var memory = memory_of("aa.b..c.dd.e.")
  transfer = memory.lock(memory.named('c'))
  memory.compact()
  expect memory.drawing() == "aab...cdde..." and memory.traffic.slid == 4
  expect memory.gaps().stranded() == 3

  memory.unlock(transfer)
  memory.compact()
  expect memory.drawing() == "aabcdde......" and memory.gaps().stranded() == 0
}

test "a segment that's swapped out by hand comes back when it's touched" {
  var memory = memory_of("..aab")
  a = memory.named('a')
  memory.swap_out(a)
  memory.swap_out(a)
  expect memory.drawing() == "....b" and memory.traffic.swapped_out == 2
  expect memory.load(a, 1) == 'a' and memory.drawing() == "aa..b"
}

test "only the bytes that were stored count as swapped in" {
  var memory = Memory.new(8)
  a = memory.create(4)
  memory.write(a, 0, [1, 2, 3, 4])
  memory.swap_out(a)
  memory.resize(a, 6)
  expect memory.read(a, 0, 6) == [1, 2, 3, 4, 0, 0]
  expect memory.traffic == Traffic { arrivals: 2, swapped_out: 4, swapped_in: 4 }

  memory.swap_out(a)
  memory.resize(a, 1)
  memory.resize(a, 5)
  expect memory.read(a, 0, 5) == [1, 0, 0, 0, 0]
  expect memory.traffic == Traffic { arrivals: 3, swapped_out: 10, swapped_in: 5 }
}

// For tests/host.tests, which can't see the backing store.
pub fn image_count(memory: Memory) -> Size { memory.images.size }
