test "a segment starts as zeros, and takes up no memory until it's touched" {
  var memory = Memory.new(16)
  segment = memory.create(4)
  expect memory.read(segment, 4, 0) == [] and memory.blocks().is_empty()
  expect memory.read(segment, 0, 4) == [0, 0, 0, 0]
  expect memory.blocks() == [Block { segment, base: 0, length: 4 }]
}

test "bytes, words and ranges are views of the same segment" {
  var memory = Memory.new(32)
  neighbor = memory.create(3)
  memory.write(neighbor, 0, "abc")
  segment = memory.create(10)
  memory.store_word(segment, 2, 0x0807_0605_0403_0201)
  memory.store(segment, 0, 9)
  memory.write(segment, 8, [0xee, 0xff])
  expect memory.read(segment, 0, 10) == [9, 0, 1, 2, 3, 4, 5, 6, 0xee, 0xff]
  expect memory.load(segment, 9) == 0xff
  expect memory.load_word(segment, 2) == 0xffee_0605_0403_0201
  expect memory.read(neighbor, 0, 3) == "abc".bytes
}

test "an offset outside the segment faults, whether it's present or absent" {
  var memory = Memory.new(32)
  segment = memory.create(10)
  if each(true, false) { memory.store(segment, 0, 1) }
  before = copy memory

  offset = each(-1, 10, 11, 32, Int.max_value(), Int.min_value())
  expect memory.load(segment, offset) fails :out_of_bounds
  expect memory.store(segment, offset, 7) fails :out_of_bounds
  expect memory.load_word(segment, offset) fails :out_of_bounds
  expect memory.store_word(segment, offset, 7) fails :out_of_bounds
  expect memory.read(segment, offset, 1) fails :out_of_bounds
  expect memory.write(segment, offset, "x") fails :out_of_bounds
  expect memory.core == before.core and memory.blocks() == before.blocks()
}

test "an access that starts inside the segment and ends outside it writes nothing" {
  var memory = Memory.new(32)
  segment = memory.create(10)
  expect memory.store_word(segment, 3, 7) fails :out_of_bounds
  expect memory.write(segment, 8, "abc") fails :out_of_bounds
  expect memory.read(
    segment,
    1,
    each(10, -1, Int.max_value(), Int.min_value()),
  ) fails :out_of_bounds
  expect memory.read(segment, 0, 10).all(byte => byte == 0)
}

test "a deleted segment's successor gets its slot and its memory, but not its number or its bytes" {
  var memory = Memory.new(6)
  secret = memory.create(6)
  memory.write(secret, 0, "secret")
  memory.delete(secret)

  successor = memory.create(6)
  expect successor.slot == secret.slot
  expect memory.read(successor, 0, 6) == [0, 0, 0, 0, 0, 0]
  expect memory.load(secret, 0) fails :no_such_segment
  expect memory.delete(secret) fails :no_such_segment
}

test "a segment can be empty, or as long as the memory, but no longer" {
  var memory = Memory.new(8)
  expect memory.create(each(-1, 9)) fails :bad_length
  expect memory.load(memory.create(0), 0) fails :out_of_bounds
  expect memory.load(memory.create(8), 7) == 0
}
