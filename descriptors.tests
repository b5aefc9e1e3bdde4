// For the tests of other modules, which can't build a number.
pub fn made_up(slot: u32) -> Segment { Segment { slot, generation: 0, table_id: 0 } }

fn Table.must_add(edit self, length: Size) -> Segment { @add(length) else panic("there are slots") }

test "a segment starts absent, and is present once it's placed" {
  var descriptors = Table.new()
  segment = descriptors.must_add(10)
  expect descriptors.find(segment) is some(new) and new.length == 10 and not new.is_present()
  descriptors.place(segment, 32)
  expect descriptors.find(segment) is some(placed) and placed.base == 32 and placed.is_present()
}

test "a removed segment's number doesn't find the one that takes its slot" {
  var descriptors = Table.new()
  first = descriptors.must_add(10)
  descriptors.remove(first)
  second = descriptors.must_add(20)
  expect "{first} {second}" == "0.0 0.1"
  expect descriptors.find(first) is none and descriptors.find(second)?.length == 20
}

test "a number that hasn't been given out finds nothing" {
  var descriptors = Table.new()
  first = descriptors.must_add(10)
  descriptors.remove(first)
  expect descriptors.find(Segment { ..first, generation: 1 }) is none
  expect descriptors.find(Segment { ..first, slot: 1 }) is none
}

// No generated test would get this far, so it starts just short of the limit.
test "a slot is retired before its generation can wrap around" {
  var descriptors = Table {
    id: 0,
    entries: [Descriptor { generation: last_generation - 1 }],
    vacant_slots: [0],
  }

  descriptors.remove(descriptors.must_add(1))
  expect descriptors.must_add(1).slot == 1
}
