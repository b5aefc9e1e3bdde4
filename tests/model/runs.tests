// Runs the package beside a plain model, in which each segment is just a list of bytes. The model
// doesn't decide where segments go. It watches where they went, and works out from that what was
// moved, and whether any other way would have moved less.

import segments { Fault, Memory, Segment, Traffic, Transfer }
import ../helpers { block_of }
import ./checks { check_step }

pub const first_size = 24

// Each range goes a little past what's valid in a new memory.
pub type NewSize = Int where -1 <= it <= first_size + 8
pub type Length = Int where -1 <= it <= first_size + 1
pub type Offset = Int where -1 <= it <= 9

// A u8 chooses a segment, as `Run.pick` says, or for `unlock` a transfer.
pub type Step =
  | create(Length)
  | delete(u8)
  | read(u8, Offset, Offset)
  | write(u8, Offset, Offset)
  | resize(u8, Length)
  | swap_out(u8)
  | compact
  | lock(u8)
  | unlock(u8)
  | set_window(Int)
  | set_size(NewSize)

pub type Run {
  pub memory: Memory,
  pub readonly contents: Map<Segment, List<u8>> = Map(),
  pub readonly deleted: List<Segment> = [],
  pub readonly transfers: List<Transfer> = [],
  last_byte: u8 = 0,
  pub readonly window: Int = 0,
  pub readonly traffic: Traffic = Traffic {},

  // For each segment that has been swapped out, how many of its bytes are in the backing store.
  stored: Map<Segment, Int> = Map(),

  // The segment of each use so far, in order.
  pub readonly history: List<Segment> = [],
}

pub fn Run.new(size: Size) -> Run { Run { memory: Memory.new(size) } }

// One choice in eight is among the deleted segments, and the rest are among those that exist. If
// there's none of that kind, it picks another memory's number, which faults as a deleted one does.
pub fn Run.pick(self, choice: u8) -> Segment {
  pool = if choice % 8 == 7 { copy @deleted } else { @contents.keys() }
  if pool.is_empty() { foreign_number() } else { pool[Int(choice) % pool.size] }
}

fn foreign_number() -> Segment {
  var other = Memory.new(0)
  other.create(0) catch fault { panic("{fault}") }
}

// The choice that picks this segment now.
pub fn Run.choice_of(self, segment: Segment) -> u8 {
  at = @contents.keys().find(segment) else panic("the segment doesn't exist")
  if at >= 7 {
    panic("a segment's position is its choice only among the first seven")
  }

  u8(at)
}

// Takes a step in the memory and in the model, and then checks that they agree.
pub fn Run.perform(edit self, step: Step) {
  (before, clock, members) = (copy @memory, @history.size, @members())
  match step {
    :create(length) => @create(length)
    :delete(choice) => @delete(@pick(choice))
    :read(choice, offset, count) => @read(@pick(choice), offset, count)
    :write(choice, offset, count) => @write(@pick(choice), offset, max(count, 0))
    :resize(choice, length) => @resize(@pick(choice), length)
    :swap_out(choice) => @swap_out(@pick(choice))
    :compact => @compact()
    :lock(choice) => @lock(@pick(choice))
    :unlock(choice) => @unlock(choice)
    :set_window(window) => @set_window(window)
    :set_size(size) => @set_size(size)
  }

  // A step uses one segment at most. Only that one can have needed room, and so forced a swap.
  used = @history.get(clock)
  @count_moves(before, to_spare: if used is none { [] } else { members })
  check_step(self, before, step, used)
}

pub fn Run.finish(take self) {
  Run { memory, transfers, .. } = take self
  var unlocked = take memory
  for transfer in take transfers { unlocked.unlock(transfer) }
  expect not unlocked.blocks().any(block => block.is_locked)
}

// Each step below works out which fault its call should get, if any, and makes the call. If there's
// none, it then does the same to the model.

fn Run.create(edit self, length: Int) {
  fault: Fault? = if @is_bad_length(length) { :bad_length } else { none }
  var made: Segment? = none
  expect fault_of(() => { made = @memory.create(length) }) == fault
  segment = made else return

  expect not @contents.has(segment) and not @deleted.has(segment)
  @contents[segment] = List.filled(length, u8(0))
}

fn Run.delete(edit self, segment: Segment) {
  fault = @removal_fault(segment)
  expect fault_of(() => @memory.delete(segment)) == fault
  if fault is not none { return }

  _ = @contents.swap_remove(segment)
  _ = @stored.swap_remove(segment)
  @deleted.push(segment)
}

fn Run.read(edit self, segment: Segment, offset: Int, count: Int) {
  fault = @access_fault(segment, offset, count)
  var bytes = List<u8>()
  expect fault_of(() => { bytes = @memory.read(segment, offset, count) }) == fault
  if fault is not none { return }

  expect bytes == @contents[segment][offset..offset + count]
  if count > 0 { @history.push(segment) }
}

fn Run.write(edit self, segment: Segment, offset: Int, count: Int) {
  var bytes = List<u8>()
  for _ in 0..count {
    @last_byte = @last_byte % 255 + 1
    bytes.push(@last_byte)
  }

  fault = @access_fault(segment, offset, count)
  expect fault_of(() => @memory.write(segment, offset, bytes)) == fault
  if fault is not none { return }

  for i, byte in bytes { @contents[segment][offset + i] = byte }
  if count > 0 { @history.push(segment) }
}

fn Run.resize(edit self, segment: Segment, length: Int) {
  is_present = block_of(@memory, segment) is not none
  fault: Fault? = if not @contents.has(segment) {
    :no_such_segment
  } else if @is_bad_length(length) {
    :bad_length
  } else if @is_locked(segment) {
    :locked
  } else if is_present and @least_cost(@memory, segment, length) is none {
    :no_room
  } else {
    none
  }

  expect fault_of(() => @memory.resize(segment, length)) == fault
  if fault is not none { return }

  if is_present and length > @contents[segment].size { @history.push(segment) }
  @contents[segment].truncate(length)
  @contents[segment].grow_to(length, 0)
  if edit @stored.get(segment) is some(stored) { stored = min(stored, length) }
}

fn Run.swap_out(edit self, segment: Segment) {
  others = @memory.blocks().filter(block => block.segment != segment)
  fault = @removal_fault(segment)
  expect fault_of(() => @memory.swap_out(segment)) == fault
  if fault is not none { return }

  expect @memory.blocks() == others
}

fn Run.compact(edit self) {
  order = @memory.blocks().map(block => block.segment)
  @memory.compact()
  expect @memory.blocks().map(block => block.segment) == order

  var floor = 0
  for block in @memory.blocks() {
    expect block.base == floor or @is_locked(block.segment)
    floor = block.base + block.length
  }
}

fn Run.lock(edit self, segment: Segment) {
  length = @contents.get(segment)?.size else 0
  fault = @access_fault(segment, 0, length)
  expect fault_of(() => @transfers.push(@memory.lock(segment))) == fault
  if fault is not none { return }

  if length > 0 { @history.push(segment) }
}

// The device fills its buffer just before the transfer ends.
fn Run.unlock(edit self, choice: u8) {
  if @transfers.is_empty() { return }
  transfer = @transfers.remove(Int(choice) % @transfers.size)
  @memory.buffer(transfer).fill(choice)
  @contents[transfer.segment].fill(choice)
  @memory.unlock(transfer)
}

fn Run.set_window(edit self, window: Int) {
  fault: Fault? = if window < 0 { :bad_window } else { none }
  expect fault_of(() => @memory.set_window(window)) == fault
  if fault is not none { return }

  @window = window
}

fn Run.set_size(edit self, size: Int) {
  var core = copy @memory.core, blocks = copy @memory.blocks()
  fault = @size_fault(size)
  expect fault_of(() => @memory.set_size(size)) == fault
  if fault is none {
    core = List.filled_by(size, at => core.get(at) else 0)
    blocks.retain(block => block.base + block.length <= size)
  }

  expect @memory.core == core and @memory.blocks() == blocks
}

fn Run.access_fault(self, segment: Segment, offset: Int, count: Int) -> Fault? {
  bytes = @contents.get(segment) else return :no_such_segment
  if offset < 0 or count < 0 or offset + count > bytes.size { return :out_of_bounds }
  if count > 0 and @least_cost(@memory, segment, bytes.size) is none { return :no_room }
  none
}

// The fault for deleting a segment, or for swapping it out by hand.
fn Run.removal_fault(self, segment: Segment) -> Fault? {
  if not @contents.has(segment) { return :no_such_segment }
  if @is_locked(segment) { return :locked }
  none
}

fn Run.size_fault(self, size: Int) -> Fault? {
  if size < 0 or @contents.any((_, bytes) => bytes.size > size) { return :bad_size }
  if @transfers.any(transfer => transfer.base + transfer.length > size) { return :locked }
  none
}

fn Run.is_bad_length(self, length: Int) -> Bool { length < 0 or length > @memory.core.size }

pub fn Run.is_locked(self, segment: Segment) -> Bool {
  @transfers.any(transfer => transfer.segment == segment)
}

fn fault_of(call: fn() fails Fault) -> Fault? {
  call() catch fault { return fault }
  none
}

// Tries the segment at every address. Whatever is in the way there has to be moved, and so do the
// segment's own bytes, if it's present somewhere else.
pub fn Run.least_cost(self, before: Memory, segment: Segment, length: Int) -> Int? {
  own = block_of(before, segment)
  var costs = List<Int>()
  for base in 0..=before.core.size - length {
    in_the_way = before.blocks().filter(block => {
      block.segment != segment and block.base < base + length and base < block.base + block.length
    })

    if in_the_way.any(block => @is_locked(block.segment)) { continue }
    own_cost = if own is some(block) and block.base != base { block.length } else { 0 }
    costs.push(own_cost + in_the_way.sum(block => Int(block.length)))
  }

  costs.min()
}

// Works out the last step's traffic from where the segments were before it, and where they are now.
fn Run.count_moves(edit self, before: Memory, to_spare: [Segment]) {
  var is_forced = false
  for block in before.blocks() {
    if block_of(@memory, block.segment) is some(now) {
      if now.base != block.base { @traffic.slid += block.length }
    } else if @contents.get(block.segment) is some(bytes) and not bytes.is_empty() {
      @traffic.swapped_out += block.length
      @stored[block.segment] = block.length
      if to_spare.has(block.segment) { is_forced = true }
    }
  }

  if is_forced { @traffic.forced_swaps += 1 }
  for block in @memory.blocks() {
    if block_of(before, block.segment) is none {
      @traffic.arrivals += 1
      @traffic.swapped_in += (@stored.swap_remove(block.segment) else 0)
    }
  }
}

pub fn Run.last_use(self, segment: Segment) -> Int? {
  @history.find_last_where(used => used == segment).map(at => at + 1)
}

// The undeleted segments among the latest uses, with the most recent first.
pub fn Run.members(self) -> List<Segment> {
  var found = List<Segment>()
  for segment in reverse @history.last_items(min(@window, @history.size)) {
    if @contents.has(segment) { found.push_unique(segment) }
  }

  found
}
