// Runs the package beside a plain model, in which each segment is just a list of bytes. The model
// doesn't decide where segments go. It watches where they went, and works out from that what was
// moved, and whether any other way would have moved less.

import random
import segments { Block, Fault, Gaps, Memory, Segment, Traffic, Transfer, WorkingSet }
import ../drawings { all_drawings, stretches_of }
import ./decisions { expected_decision }
import ./helpers { block_of, expect_number_refused, expect_transfer_refused }

const first_size = 24

// Each range goes a little past what's valid in a new memory.
type NewSize = Int where -1 <= it <= first_size + 8
type Length = Int where -1 <= it <= first_size + 1
type Offset = Int where -1 <= it <= 9

// A u8 chooses a segment, as `Run.pick` says, or for `unlock` a transfer.
type Step =
  | create(Length)
  | delete(u8)
  | read(u8, Offset, Offset)
  | write(u8, Offset, Offset)
  | resize(u8, Length)
  | swap_out(u8)
  | compact
  | lock(u8)
  | unlock(u8)
  | set_window(Int)
  | set_size(NewSize)

type Run {
  memory: Memory,
  contents: Map<Segment, List<u8>> = Map(),
  deleted: List<Segment> = [],
  transfers: List<Transfer> = [],
  last_byte: u8 = 0,
  window: Int = 0,
  traffic: Traffic = Traffic {},

  // For each segment that has been swapped out, how many of its bytes are in the backing store.
  stored: Map<Segment, Int> = Map(),

  // The segment of each use so far, in order.
  history: List<Segment> = [],
}

fn Run.new(size: Size) -> Run { Run { memory: Memory.new(size) } }

// One choice in eight is among the deleted segments, and the rest are among those that exist. If
// there's none of that kind, it picks another memory's number, which faults as a deleted one does.
fn Run.pick(self, choice: u8) -> Segment {
  pool = if choice % 8 == 7 { copy @deleted } else { @contents.keys() }
  if pool.is_empty() { foreign_number() } else { pool[Int(choice) % pool.size] }
}

fn foreign_number() -> Segment {
  var other = Memory.new(0)
  other.create(0) catch fault { panic("{fault}") }
}

// The choice that picks this segment now.
fn Run.choice_of(self, segment: Segment) -> u8 {
  at = @contents.keys().find(segment) else panic("the segment doesn't exist")
  if at >= 7 {
    panic("a segment's position is its choice only among the first seven")
  }

  u8(at)
}

// Takes a step in the memory and in the model, and then checks that they agree.
fn Run.perform(edit self, step: Step) {
  (before, clock, members) = (copy @memory, @history.size, @members())
  match step {
    :create(length) => @create(length)
    :delete(choice) => @delete(@pick(choice))
    :read(choice, offset, count) => @read(@pick(choice), offset, count)
    :write(choice, offset, count) => @write(@pick(choice), offset, max(count, 0))
    :resize(choice, length) => @resize(@pick(choice), length)
    :swap_out(choice) => @swap_out(@pick(choice))
    :compact => @compact()
    :lock(choice) => @lock(@pick(choice))
    :unlock(choice) => @unlock(choice)
    :set_window(window) => @set_window(window)
    :set_size(size) => @set_size(size)
  }

  // A step uses one segment at most. Only that one can have needed room, and so forced a swap.
  used = @history.get(clock)
  @count_moves(before, to_spare: if used is none { [] } else { members })
  check_step(self, before, step, used)
}

fn Run.finish(take self) {
  Run { memory, transfers, .. } = take self
  var unlocked = take memory
  for transfer in take transfers { unlocked.unlock(transfer) }
  expect not unlocked.blocks().any(block => block.is_locked)
}

// Each step below works out which fault its call should get, if any, and makes the call. If there's
// none, it then does the same to the model.

fn Run.create(edit self, length: Int) {
  fault: Fault? = if @is_bad_length(length) { :bad_length } else { none }
  var made: Segment? = none
  expect fault_of(() => { made = @memory.create(length) }) == fault
  segment = made else return

  expect not @contents.has(segment) and not @deleted.has(segment)
  @contents[segment] = List.filled(length, u8(0))
}

fn Run.delete(edit self, segment: Segment) {
  fault = @removal_fault(segment)
  expect fault_of(() => @memory.delete(segment)) == fault
  if fault is not none { return }

  _ = @contents.swap_remove(segment)
  _ = @stored.swap_remove(segment)
  @deleted.push(segment)
}

fn Run.read(edit self, segment: Segment, offset: Int, count: Int) {
  fault = @access_fault(segment, offset, count)
  var bytes = List<u8>()
  expect fault_of(() => { bytes = @memory.read(segment, offset, count) }) == fault
  if fault is not none { return }

  expect bytes == @contents[segment][offset..offset + count]
  if count > 0 { @history.push(segment) }
}

fn Run.write(edit self, segment: Segment, offset: Int, count: Int) {
  var bytes = List<u8>()
  for _ in 0..count {
    @last_byte = @last_byte % 255 + 1
    bytes.push(@last_byte)
  }

  fault = @access_fault(segment, offset, count)
  expect fault_of(() => @memory.write(segment, offset, bytes)) == fault
  if fault is not none { return }

  for i, byte in bytes { @contents[segment][offset + i] = byte }
  if count > 0 { @history.push(segment) }
}

fn Run.resize(edit self, segment: Segment, length: Int) {
  is_present = block_of(@memory, segment) is not none
  fault: Fault? = if not @contents.has(segment) {
    :no_such_segment
  } else if @is_bad_length(length) {
    :bad_length
  } else if @is_locked(segment) {
    :locked
  } else if is_present and @least_cost(@memory, segment, length) is none {
    :no_room
  } else {
    none
  }

  expect fault_of(() => @memory.resize(segment, length)) == fault
  if fault is not none { return }

  if is_present and length > @contents[segment].size { @history.push(segment) }
  @contents[segment].truncate(length)
  @contents[segment].grow_to(length, 0)
  if edit @stored.get(segment) is some(stored) { stored = min(stored, length) }
}

fn Run.swap_out(edit self, segment: Segment) {
  others = @memory.blocks().filter(block => block.segment != segment)
  fault = @removal_fault(segment)
  expect fault_of(() => @memory.swap_out(segment)) == fault
  if fault is not none { return }

  expect @memory.blocks() == others
}

fn Run.compact(edit self) {
  order = @memory.blocks().map(block => block.segment)
  @memory.compact()
  expect @memory.blocks().map(block => block.segment) == order

  var floor = 0
  for block in @memory.blocks() {
    expect block.base == floor or @is_locked(block.segment)
    floor = block.base + block.length
  }
}

fn Run.lock(edit self, segment: Segment) {
  length = @contents.get(segment)?.size else 0
  fault = @access_fault(segment, 0, length)
  expect fault_of(() => @transfers.push(@memory.lock(segment))) == fault
  if fault is not none { return }

  if length > 0 { @history.push(segment) }
}

// The device fills its buffer just before the transfer ends.
fn Run.unlock(edit self, choice: u8) {
  if @transfers.is_empty() { return }
  transfer = @transfers.remove(Int(choice) % @transfers.size)
  @memory.buffer(transfer).fill(choice)
  @contents[transfer.segment].fill(choice)
  @memory.unlock(transfer)
}

fn Run.set_window(edit self, window: Int) {
  fault: Fault? = if window < 0 { :bad_window } else { none }
  expect fault_of(() => @memory.set_window(window)) == fault
  if fault is not none { return }

  @window = window
}

fn Run.set_size(edit self, size: Int) {
  var core = copy @memory.core, blocks = copy @memory.blocks()
  fault = @size_fault(size)
  expect fault_of(() => @memory.set_size(size)) == fault
  if fault is none {
    core = List.filled_by(size, at => core.get(at) else 0)
    blocks.retain(block => block.base + block.length <= size)
  }

  expect @memory.core == core and @memory.blocks() == blocks
}

fn Run.access_fault(self, segment: Segment, offset: Int, count: Int) -> Fault? {
  bytes = @contents.get(segment) else return :no_such_segment
  if offset < 0 or count < 0 or offset + count > bytes.size { return :out_of_bounds }
  if count > 0 and @least_cost(@memory, segment, bytes.size) is none { return :no_room }
  none
}

// The fault for deleting a segment, or for swapping it out by hand.
fn Run.removal_fault(self, segment: Segment) -> Fault? {
  if not @contents.has(segment) { return :no_such_segment }
  if @is_locked(segment) { return :locked }
  none
}

fn Run.size_fault(self, size: Int) -> Fault? {
  if size < 0 or @contents.any((_, bytes) => bytes.size > size) { return :bad_size }
  if @transfers.any(transfer => transfer.base + transfer.length > size) { return :locked }
  none
}

fn Run.is_bad_length(self, length: Int) -> Bool { length < 0 or length > @memory.core.size }

fn Run.is_locked(self, segment: Segment) -> Bool {
  @transfers.any(transfer => transfer.segment == segment)
}

fn fault_of(call: fn() fails Fault) -> Fault? {
  call() catch fault { return fault }
  none
}

// Tries the segment at every address. Whatever is in the way there has to be moved, and so do the
// segment's own bytes, if it's present somewhere else.
fn Run.least_cost(self, before: Memory, segment: Segment, length: Int) -> Int? {
  own = block_of(before, segment)
  var costs = List<Int>()
  for base in 0..=before.core.size - length {
    in_the_way = before.blocks().filter(block => {
      block.segment != segment and block.base < base + length and base < block.base + block.length
    })

    if in_the_way.any(block => @is_locked(block.segment)) { continue }
    own_cost = if own is some(block) and block.base != base { block.length } else { 0 }
    costs.push(own_cost + in_the_way.sum(block => Int(block.length)))
  }

  costs.min()
}

// Works out the last step's traffic from where the segments were before it, and where they are now.
fn Run.count_moves(edit self, before: Memory, to_spare: [Segment]) {
  var is_forced = false
  for block in before.blocks() {
    if block_of(@memory, block.segment) is some(now) {
      if now.base != block.base { @traffic.slid += block.length }
    } else if @contents.get(block.segment) is some(bytes) and not bytes.is_empty() {
      @traffic.swapped_out += block.length
      @stored[block.segment] = block.length
      if to_spare.has(block.segment) { is_forced = true }
    }
  }

  if is_forced { @traffic.forced_swaps += 1 }
  for block in @memory.blocks() {
    if block_of(before, block.segment) is none {
      @traffic.arrivals += 1
      @traffic.swapped_in += (@stored.swap_remove(block.segment) else 0)
    }
  }
}

// `before` is the memory before the step, and `used` is the segment that the step used, if any.
fn check_step(run: Run, before: Memory, step: Step, used: Segment?) {
  run.check_traffic(before, step, used)
  run.check_decision(before, used)
  run.check_uses()
  run.check_segments()
  run.check_transfers()
  run.check_gaps()
}

fn Run.check_traffic(self, before: Memory, step: Step, used: Segment?) {
  expect @memory.traffic == @traffic

  moved = @traffic.slid + @traffic.swapped_out - before.traffic.slid - before.traffic.swapped_out
  if used is some(segment) {
    // Sparing the working set may cost more than this, and `check_decision` says just how much.
    least = @least_cost(before, segment, @contents[segment].size) else panic("it found room")
    if @window == 0 { expect moved == least } else { expect moved >= least }
    if moved > 0 { expect @memory.last_decision?.cost == moved }
  } else if step is not :swap_out(_) | :compact | :set_size(_) {
    expect moved == 0
  }
}

// Only an arrival or a present segment's growth makes a decision.
fn Run.check_decision(self, before: Memory, used: Segment?) {
  if used is some(segment)
      and @contents[segment].size > (block_of(before, segment)?.length else 0) {
    (decision, base) = expected_decision(before, segment, @contents[segment].size)
    expect @memory.last_decision == decision
    expect block_of(@memory, segment) is some(block) and block.base == base

    displaced =
      before.blocks().filter(was => was.segment != segment and not @memory.blocks().has(was))
    expect decision.displaced == displaced.map(was => was.segment)
  } else {
    expect @memory.last_decision == before.last_decision
  }
}

fn Run.last_use(self, segment: Segment) -> Int? {
  @history.find_last_where(used => used == segment).map(at => at + 1)
}

// The undeleted segments among the latest uses, with the most recent first.
fn Run.members(self) -> List<Segment> {
  var found = List<Segment>()
  for segment in reverse @history.last_items(min(@window, @history.size)) {
    if @contents.has(segment) { found.push_unique(segment) }
  }

  found
}

fn Run.check_uses(self) {
  members = @members()
  expect @memory.working_set()
    == WorkingSet { members, bytes: members.sum(member => @contents[member].size) }
  expect @memory.clock() == @history.size and @memory.window == @window
  for segment, _ in @contents {
    expect @memory.descriptor(segment)?.last_use == @last_use(segment)
  }
}

fn Run.check_segments(self) {
  expect @deleted.all(segment => @memory.descriptor(segment) is none)
  expect @memory.blocks().all(block => @contents.has(block.segment))
  for segment, bytes in @contents {
    descriptor = @memory.descriptor(segment) else panic("a segment has been lost")
    expect descriptor.length == bytes.size
    if descriptor.is_present() {
      base = descriptor.base
      is_locked = @is_locked(segment)
      expect block_of(@memory, segment) == Block { segment, base, length: bytes.size, is_locked }
      expect @memory.core[base..base + bytes.size] == bytes
    } else {
      expect block_of(@memory, segment) is none
    }
  }
}

fn Run.check_transfers(self) {
  for transfer in @transfers {
    expect @memory.buffer(transfer) == @contents[transfer.segment]
    expect transfer.length == 0 or block_of(@memory, transfer.segment)?.base == transfer.base
  }
}

fn Run.check_gaps(self) {
  var gaps = Gaps { count: 0, total: 0, largest: 0 }, free_run = 0
  for at in 0..@memory.core.size {
    owners = @memory.blocks().count(block => block.base <= at < block.base + block.length)
    expect owners <= 1
    free_run = if owners == 0 { free_run + 1 } else { 0 }
    if free_run == 1 { gaps.count += 1 }
    if free_run > 0 { gaps.total += 1 }
    gaps.largest = max(gaps.largest, free_run)
  }

  expect @memory.gaps() == gaps
}

test "the memory agrees with the model" (steps: List<Step>) {
  var run = Run.new(first_size)
  for step in steps { run.perform(step) }
  run.finish()
}

// Generated steps seldom fill the memory and then break it up, so these keep about eight segments
// competing for it.
fn crowded_step(edit rng: random.Rng, run: Run) -> Step {
  choice = u8(rng.below(256))
  match rng.below(14) {
    0..=2 => if run.contents.size < 8 { :create(rng.below(9)) } else { :delete(choice) }
    3..=5 => :read(choice, rng.below(3), rng.below(4))
    6 => if rng.below(4) > run.transfers.size { :lock(choice) } else { :unlock(choice) }
    7..=8 => :resize(choice, rng.below(11))
    9 => if rng.below(4) == 0 { :compact } else { :swap_out(choice) }
    else => :write(choice, rng.below(5), rng.below(4))
  }
}

test "a crowded memory agrees with the model" {
  var run = Run.new(first_size), rng = random.new(each(1..=8))
  for _ in 0..2_000 { run.perform(crowded_step(edit rng, run)) }
  expect run.memory.traffic.slid > 0 and run.memory.traffic.swapped_in > 0
  run.finish()
}

test "a crowded memory agrees with the model as its window changes" {
  var run = Run.new(first_size), rng = random.new(each(1..=8))
  for window in [3, 1, 8, 0, 2, Int.max_value(), 5, 20] {
    run.perform(:set_window(window))
    for _ in 0..250 { run.perform(crowded_step(edit rng, run)) }
  }

  expect run.memory.traffic.slid > 0 and run.memory.traffic.forced_swaps > 0
  run.finish()
}

test "a crowded memory agrees with the model as its size changes" {
  var run = Run.new(first_size), rng = random.new(each(1..=4))
  run.perform(:set_window(each(0, 5)))
  for _ in 0..200 {
    run.perform(:set_size(rng.below(first_size + 8)))
    for _ in 0..8 { run.perform(crowded_step(edit rng, run)) }
  }

  expect run.memory.traffic.slid > 0 and run.memory.traffic.swapped_in > 0
  run.finish()
}

// Twins are the hardest memories to tell apart, since their numbers, bases and locks all match.
test "a memory refuses all of its twin's numbers and transfers" {
  var run = Run.new(first_size)
  var twin = Run.new(first_size)
  var rng = random.new(each(1..=4))
  var refused_transfers = 0
  for _ in 0..200 {
    step = crowded_step(edit rng, run)
    run.perform(step)
    twin.perform(step)
    for segment in twin.contents.keys() + twin.deleted {
      expect_number_refused(edit run.memory, segment)
    }

    for transfer in twin.transfers {
      expect_transfer_refused(run.memory, twin.memory, transfer.segment)
      refused_transfers += 1
    }
  }

  expect refused_transfers > 0
  run.finish()
  twin.finish()
}

// Sets up the memory in a drawing, with different bytes in each segment.
fn run_from(drawing: Str) -> Run {
  var run = Run.new(drawing.size), fillers = List<Segment>()
  for stretch in stretches_of(drawing) {
    segment = add_segment(edit run, stretch.length)
    run.perform(:write(run.choice_of(segment), 0, stretch.length))
    if stretch.is_free() { fillers.push(segment) }
    if stretch.is_locked() { run.perform(:lock(run.choice_of(segment))) }
  }

  for filler in fillers { run.perform(:delete(run.choice_of(filler))) }
  run
}

fn add_segment(edit run: Run, length: Length) -> Segment {
  run.perform(:create(length))
  run.contents.keys().last() else panic("one was just made")
}

// Some plans are rare in a random run, such as one that slides neighbors away on both sides.
test "every resize in every memory of seven bytes agrees with the model" {
  length = each(0..=7)
  for drawing in all_drawings(7) {
    for at in 0..stretches_of(drawing).count(stretch => not stretch.is_free()) {
      var run = run_from(drawing)
      run.perform(:resize(run.choice_of(run.memory.blocks()[at].segment), length))
      run.finish()
    }
  }
}

test "every size up to seven for every memory of six bytes agrees with the model" {
  size = each(-1..=7)
  for drawing in all_drawings(6) {
    var run = run_from(drawing)
    run.perform(:set_size(size))
    for choice, bytes in run.contents.values() { run.perform(:read(u8(choice), 0, bytes.size)) }
    run.finish()
  }
}

// Sets up a drawing, and then uses each of its segments once, in a random order.
fn used_run_from(drawing: Str, window: Int, edit rng: random.Rng) -> Run {
  var run = run_from(drawing), order = run.contents.keys()
  rng.shuffle(edit order)
  for segment in order { run.perform(:read(run.choice_of(segment), 0, 1)) }
  run.perform(:set_window(window))
  run
}

test "every arrival and growth in every memory of six bytes agrees with the model under a window" {
  (window, length) = (each(1, 2, 3, 100), each(1..=6))
  var rng = random.new(window)
  for drawing in all_drawings(6) {
    var arrival = used_run_from(drawing, window, edit rng)
    count = arrival.contents.size
    newcomer = add_segment(edit arrival, length)
    arrival.perform(:read(arrival.choice_of(newcomer), 0, 1))

    for choice in 0..count {
      grower = arrival.pick(u8(choice))
      if arrival.is_locked(grower) or arrival.contents[grower].size >= length { continue }
      var growth = used_run_from(drawing, window, edit rng)
      growth.perform(:resize(u8(choice), length))
      growth.finish()
    }

    arrival.finish()
  }
}
