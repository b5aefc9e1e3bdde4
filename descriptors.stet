// The descriptor table, which turns a segment number into a base and a length.

// A slot that reaches this generation is never used again, since starting over at 0 would revive
// its old numbers.
const last_generation: u32 = 0xffff_ffff

// A segment's number. The slot says which descriptor to look at, and the generation counts the
// segments that had that slot before. It prints as "slot.generation". Only this module can make or
// change one, so a caller has no number that it wasn't given.
pub type Segment {
  pub readonly slot: u32,
  pub readonly generation: u32,

  // The id of the table that gave it out. That differs from run to run, so it's never shown.
  table_id: u64,
}

Segment is Equal

pub Segment is Shown {
  fn text(self) -> Text { "{@slot}.{@generation}" }
}

type State = vacant | absent | present

// Where a segment is, how long it is, and what the clock read at its last use. The base means
// something only while the segment is present.
pub type Descriptor {
  pub readonly base: Size = 0,
  pub readonly length: Size = 0,
  pub readonly locks: Size = 0,
  pub readonly last_use: Int? = none,
  generation: u32 = 0,
  state: State = :vacant,
}

pub fn Descriptor.is_present(self) -> Bool { @state is :present }

pub fn Descriptor.is_locked(self) -> Bool { @locks > 0 }

// The segments whose last use is within a window, present or absent, with the most recently used
// first. `bytes` is the total of their current lengths.
pub data WorkingSet { members: List<Segment>, bytes: Int }

// Whoever calls a method that could take a segment's bytes from under a transfer has to prove that
// it isn't locked.
pub type Table {
  // The number of uses of all segments so far.
  pub readonly clock: Int = 0,

  // Drawn at random, so that a table shares it only with its copies.
  pub readonly id: u64,

  entries: List<Descriptor> = [],
  vacant_slots: List<u32> = [],
}
  claim @entries.size <= 1 << 32
  claim every slot in @vacant_slots { slot < @entries.size and @entries[slot].state is :vacant }
  claim every entry in @entries {
    entry.state is not :vacant or (entry.locks == 0 and entry.last_use is none)
  }
  claim every slot, entry in @entries {
    if entry.state is :vacant and entry.generation < last_generation {
      any listed in @vacant_slots { listed == slot }
    }
  }
  claim every j in 0..@vacant_slots.size {
    every i in 0..j { @vacant_slots[i] != @vacant_slots[j] }
  }
  claim @clock >= 0 and every entry in @entries {
    if entry.last_use is some(time) { 0 < time <= @clock }
  }
  claim every method { @id == old @id and @keeps_deleted(old self) }
  claim every method except [remove, set_length] { @keeps_lengths(old self) }
  claim every method except [remove_lock] { @keeps_locked(old self) }
  claim every method except [record_use] { @keeps_uses(old self) }

pub fn Table.new() -> Table { Table { id: Random.bytes(8).load_le64(0) } }

// This is the one lookup that an access makes. It's safe to call with any number.
pub inline fn Table.find(self, segment: Segment) -> Descriptor? {
  claim if result is some(found) {
    found == @entries[segment.slot] and found.generation == segment.generation
  }

  if segment.table_id != @id { return none }
  entry = try @entries.get(segment.slot)
  if entry.generation == segment.generation and entry.state is not :vacant { entry } else { none }
}

pub spec fn Table.is_unlocked(self, segment: Segment) -> Bool { @find(segment)?.locks == 0 }

// Returns the number of uses since a segment's last, which is the largest window that leaves it out
// of the working set. Every window leaves out one that's deleted, or has never been used.
pub fn Table.age(self, segment: Segment) -> Int {
  claim result >= 0
    and every window: Int { @is_in_working_set(segment, window) == (result < window) }

  last_use = @find(segment)?.last_use else return Int.max_value()
  @clock - last_use
}

// A window of 0 has no members, so it needs no lookup.
pub fn Table.is_member(self, segment: Segment, window: Int) -> Bool {
  claim result == @is_in_working_set(segment, window)

  window > 0 and @age(segment) < window
}

pub fn Table.working_set(self, window: Int) -> WorkingSet {
  claim every segment: Segment {
    result.members.has(segment) == @is_in_working_set(segment, window)
  }

  claim @has_latest_first(result.members)
  claim result.bytes == result.members.sum(member => @find(member)?.length else 0)

  var members = List<Segment>(), bytes = 0
  for slot, entry in @entries {
    invariant every seen: Segment {
      members.has(seen) == (seen.slot < slot and @is_in_working_set(seen, window))
    }

    invariant every j in 0..members.size {
      every i in 0..j { members[i] != members[j] }
    }

    invariant bytes == members.sum(member => @find(member)?.length else 0)

    segment = Segment { slot: u32(slot), generation: entry.generation, table_id: @id }
    if @is_member(segment, window) {
      members.push(segment)
      bytes += entry.length
    }
  }

  members.sort_by_int(segment => @age(segment))
  WorkingSet { members, bytes }
}

// This looks at every descriptor, so that no other call has a longest length to keep up.
pub fn Table.has_longer_than(self, size: Int) -> Bool {
  claim result != @has_lengths_within(size)

  prove every slot, entry in @entries {
    entry.state is :vacant
      or @find(Segment { slot: u32(slot), generation: entry.generation, table_id: @id }) == entry
  }

  @entries.any(entry => entry.state is not :vacant and entry.length > size)
}

// Adds an absent segment. Returns none if all 2^32 slots are used up.
pub fn Table.add(edit self, length: Size) -> Segment? {
  claim if result is none { @is_used_up() }

  slot = @vacant_slots.pop() else { try add_slot(edit @entries) }
  edit entry = @entries[slot]
  entry.length = length
  entry.state = :absent
  Segment { slot, generation: entry.generation, table_id: @id }
}

fn add_slot(edit entries: List<Descriptor>) -> u32? {
  slot = try u32.of(entries.size)
  entries.push(Descriptor {})
  slot
}

pub fn Table.remove(edit self, segment: Segment) {
  proved require @is_unlocked(segment)

  generation = segment.generation + 1
  @entries[segment.slot] = Descriptor { generation }
  if generation < last_generation { @vacant_slots.push(segment.slot) }
}

// Records that a segment has been brought in or moved.
pub fn Table.place(edit self, segment: Segment, base: Size) {
  proved require @is_unlocked(segment)
  claim (old self).find(segment) is some(was)
    and @find(segment) == Descriptor { ..was, base, state: :present }
  claim @keeps_others(old self, segment)

  edit entry = @entries[segment.slot]
  entry.base = base
  entry.state = :present
}

pub fn Table.mark_absent(edit self, segment: Segment) {
  proved require @is_unlocked(segment)
  claim (old self).find(segment) is some(was)
    and @find(segment) == Descriptor { ..was, state: :absent }
  claim @keeps_others(old self, segment)

  @entries[segment.slot].state = :absent
}

pub fn Table.set_length(edit self, segment: Segment, length: Size) {
  proved require @is_unlocked(segment)
  claim (old self).find(segment) is some(was) and @find(segment) == Descriptor { ..was, length }
  claim @keeps_others(old self, segment)

  @entries[segment.slot].length = length
}

// Advances the clock, and stamps the descriptor that the caller has just found.
pub inline fn Table.record_use(edit self, segment: Segment) {
  proved require @find(segment) is not none
  claim @has_only_used(old self, segment)
  claim (old self).find(segment) is some(was)
    and @find(segment) == Descriptor { ..was, last_use: @clock }
  claim @keeps_others(old self, segment)

  @clock += 1
  @entries[segment.slot].last_use = @clock
}

pub fn Table.add_lock(edit self, segment: Segment) {
  require @find(segment) is not none
  claim (old self).find(segment) is some(was)
    and @find(segment) == Descriptor { ..was, locks: was.locks + 1 }
  claim @keeps_others(old self, segment)

  @entries[segment.slot].locks += 1
}

pub fn Table.remove_lock(edit self, segment: Segment) {
  require @find(segment) is some(found) and found.is_locked()

  @entries[segment.slot].locks -= 1
}

// Each of the 2^32 slots has a segment, or has been through all of its generations.
pub spec fn Table.is_used_up(self) -> Bool {
  @entries.size >= 1 << 32 and every entry in @entries {
    entry.state is not :vacant or entry.generation >= last_generation
  }
}

// Whether a number came from this table, or from one that it shares its id with.
pub spec fn Table.owns(self, segment: Segment) -> Bool { segment.table_id == @id }

// Whether a number's slot has moved on to a later generation.
pub spec fn Table.is_deleted(self, segment: Segment) -> Bool {
  segment.slot < @entries.size and segment.generation < @entries[segment.slot].generation
}

pub spec fn Table.keeps_deleted(self, earlier: Table) -> Bool {
  every segment: Segment {
    if earlier.is_deleted(segment) { @is_deleted(segment) }
  }
}

pub spec fn Table.keeps_others(self, earlier: Table, changed: Segment) -> Bool {
  every other: Segment { other == changed or @find(other) == earlier.find(other) }
}

pub spec fn Table.is_in_working_set(self, segment: Segment, window: Int) -> Bool {
  @find(segment)?.last_use is some(time) and time > @clock - window
}

// No segment is listed twice, or after one that was used less recently.
pub spec fn Table.has_latest_first(self, segments: [Segment]) -> Bool {
  every j in 0..segments.size {
    every i in 0..j {
      segments[i] != segments[j] and @age(segments[i]) <= @age(segments[j])
    }
  }
}

// The clock and each last use are as they were, and a new segment has no last use.
pub spec fn Table.keeps_uses(self, earlier: Table) -> Bool {
  @clock == earlier.clock and every segment: Segment {
    if @find(segment) is some(now) { now.last_use == earlier.find(segment)?.last_use }
  }
}

// The clock has gone up by 1, that's the segment's last use, and nothing else has changed.
pub spec fn Table.has_only_used(self, earlier: Table, segment: Segment) -> Bool {
  was = earlier.find(segment) else return false
  @id == earlier.id
    and @clock == earlier.clock + 1
    and @entries
      == earlier.entries.with_item_at(segment.slot, Descriptor { ..was, last_use: @clock })
    and @vacant_slots == earlier.vacant_slots
}

pub spec fn Table.has_lengths_within(self, size: Int) -> Bool {
  every segment: Segment {
    if @find(segment) is some(found) { found.length <= size }
  }
}

// Each segment that existed still does, and is as long as it was.
pub spec fn Table.keeps_lengths(self, earlier: Table) -> Bool {
  every segment: Segment {
    if earlier.find(segment) is some(was) {
      @find(segment) is some(now) and now.length == was.length
    }
  }
}

// Each segment that was locked is where it was and as long as it was, and has lost no lock.
pub spec fn Table.keeps_locked(self, earlier: Table) -> Bool {
  every segment: Segment {
    if earlier.find(segment) is some(was) and was.is_locked() {
      @find(segment) is some(now) and now.is_in_place_of(was) and now.locks >= was.locks
    }
  }
}

pub spec fn Descriptor.is_in_place_of(self, other: Descriptor) -> Bool {
  @base == other.base and @length == other.length and @is_present() == other.is_present()
}
