// What has to agree between the memory and the model after each step.

import segments { Block, Gaps, Memory, Segment, WorkingSet }
import ../helpers { block_of }
import ./decisions { expected_decision }
import ./runs { Run, Step }

// `before` is the memory before the step, and `used` is the segment that the step used, if any.
pub fn check_step(run: Run, before: Memory, step: Step, used: Segment?) {
  check_traffic(run, before, step, used)
  check_decision(run, before, used)
  check_uses(run)
  check_segments(run)
  check_transfers(run)
  check_gaps(run)
}

fn check_traffic(run: Run, before: Memory, step: Step, used: Segment?) {
  expect run.memory.traffic == run.traffic

  moved =
    run.traffic.slid + run.traffic.swapped_out - before.traffic.slid - before.traffic.swapped_out
  if used is some(segment) {
    // Sparing the working set may cost more than this, and `check_decision` says just how much.
    least = run.least_cost(before, segment, run.contents[segment].size) else panic("it found room")
    if run.window == 0 { expect moved == least } else { expect moved >= least }
    if moved > 0 { expect run.memory.last_decision?.cost == moved }
  } else if step is not :swap_out(_) | :compact | :set_size(_) {
    expect moved == 0
  }
}

// Only an arrival or a present segment's growth makes a decision.
fn check_decision(run: Run, before: Memory, used: Segment?) {
  if used is some(segment)
      and run.contents[segment].size > (block_of(before, segment)?.length else 0) {
    (decision, base) = expected_decision(before, segment, run.contents[segment].size)
    expect run.memory.last_decision == decision
    expect block_of(run.memory, segment) is some(block) and block.base == base

    displaced =
      before.blocks().filter(was => was.segment != segment and not run.memory.blocks().has(was))
    expect decision.displaced == displaced.map(was => was.segment)
  } else {
    expect run.memory.last_decision == before.last_decision
  }
}

fn check_uses(run: Run) {
  members = run.members()
  expect run.memory.working_set()
    == WorkingSet { members, bytes: members.sum(member => run.contents[member].size) }
  expect run.memory.clock() == run.history.size and run.memory.window == run.window
  for segment, _ in run.contents {
    expect run.memory.descriptor(segment)?.last_use == run.last_use(segment)
  }
}

fn check_segments(run: Run) {
  expect run.deleted.all(segment => run.memory.descriptor(segment) is none)
  expect run.memory.blocks().all(block => run.contents.has(block.segment))
  for segment, bytes in run.contents {
    descriptor = run.memory.descriptor(segment) else panic("a segment has been lost")
    expect descriptor.length == bytes.size
    if descriptor.is_present() {
      base = descriptor.base
      is_locked = run.is_locked(segment)
      expect block_of(run.memory, segment) == Block { segment, base, length: bytes.size, is_locked }
      expect run.memory.core[base..base + bytes.size] == bytes
    } else {
      expect block_of(run.memory, segment) is none
    }
  }
}

fn check_transfers(run: Run) {
  for transfer in run.transfers {
    expect run.memory.buffer(transfer) == run.contents[transfer.segment]
    expect transfer.length == 0 or block_of(run.memory, transfer.segment)?.base == transfer.base
  }
}

fn check_gaps(run: Run) {
  var gaps = Gaps { count: 0, total: 0, largest: 0 }, free_run = 0
  for at in 0..run.memory.core.size {
    owners = run.memory.blocks().count(block => block.base <= at < block.base + block.length)
    expect owners <= 1
    free_run = if owners == 0 { free_run + 1 } else { 0 }
    if free_run == 1 { gaps.count += 1 }
    if free_run > 0 { gaps.total += 1 }
    gaps.largest = max(gaps.largest, free_run)
  }

  expect run.memory.gaps() == gaps
}
