// Compares the package with the plain model in model/, on random runs and on every small memory.

import random
import ../drawings { all_drawings, stretches_of }
import ./helpers { expect_number_refused, expect_transfer_refused }
import ./model/makers { add_segment, crowded_step, run_from, used_run_from }
import ./model/runs { Run, Step, first_size }

test "the memory agrees with the model" (steps: List<Step>) {
  var run = Run.new(first_size)
  for step in steps { run.perform(step) }
  run.finish()
}

test "a crowded memory agrees with the model" {
  var run = Run.new(first_size), rng = random.new(each(1..=8))
  for _ in 0..2_000 { run.perform(crowded_step(edit rng, run)) }
  expect run.memory.traffic.slid > 0 and run.memory.traffic.swapped_in > 0
  run.finish()
}

test "a crowded memory agrees with the model as its window changes" {
  var run = Run.new(first_size), rng = random.new(each(1..=8))
  for window in [3, 1, 8, 0, 2, Int.max_value(), 5, 20] {
    run.perform(:set_window(window))
    for _ in 0..250 { run.perform(crowded_step(edit rng, run)) }
  }

  expect run.memory.traffic.slid > 0 and run.memory.traffic.forced_swaps > 0
  run.finish()
}

test "a crowded memory agrees with the model as its size changes" {
  var run = Run.new(first_size), rng = random.new(each(1..=4))
  run.perform(:set_window(each(0, 5)))
  for _ in 0..200 {
    run.perform(:set_size(rng.below(first_size + 8)))
    for _ in 0..8 { run.perform(crowded_step(edit rng, run)) }
  }

  expect run.memory.traffic.slid > 0 and run.memory.traffic.swapped_in > 0
  run.finish()
}

// Twins are the hardest memories to tell apart, since their numbers, bases and locks all match.
test "a memory refuses all of its twin's numbers and transfers" {
  var run = Run.new(first_size)
  var twin = Run.new(first_size)
  var rng = random.new(each(1..=4))
  var refused_transfers = 0
  for _ in 0..200 {
    step = crowded_step(edit rng, run)
    run.perform(step)
    twin.perform(step)
    for segment in twin.contents.keys() + twin.deleted {
      expect_number_refused(edit run.memory, segment)
    }

    for transfer in twin.transfers {
      expect_transfer_refused(run.memory, twin.memory, transfer.segment)
      refused_transfers += 1
    }
  }

  expect refused_transfers > 0
  run.finish()
  twin.finish()
}

// Some plans are rare in a random run, such as one that slides neighbors away on both sides.
test "every resize in every memory of seven bytes agrees with the model" {
  length = each(0..=7)
  for drawing in all_drawings(7) {
    for at in 0..stretches_of(drawing).count(stretch => not stretch.is_free()) {
      var run = run_from(drawing)
      run.perform(:resize(run.choice_of(run.memory.blocks()[at].segment), length))
      run.finish()
    }
  }
}

test "every size up to seven for every memory of six bytes agrees with the model" {
  size = each(-1..=7)
  for drawing in all_drawings(6) {
    var run = run_from(drawing)
    run.perform(:set_size(size))
    for choice, bytes in run.contents.values() { run.perform(:read(u8(choice), 0, bytes.size)) }
    run.finish()
  }
}

test "every arrival and growth in every memory of six bytes agrees with the model under a window" {
  (window, length) = (each(1, 2, 3, 100), each(1..=6))
  var rng = random.new(window)
  for drawing in all_drawings(6) {
    var arrival = used_run_from(drawing, window, edit rng)
    count = arrival.contents.size
    newcomer = add_segment(edit arrival, length)
    arrival.perform(:read(arrival.choice_of(newcomer), 0, 1))

    for choice in 0..count {
      grower = arrival.pick(u8(choice))
      if arrival.is_locked(grower) or arrival.contents[grower].size >= length { continue }
      var growth = used_run_from(drawing, window, edit rng)
      growth.perform(:resize(u8(choice), length))
      growth.finish()
    }

    arrival.finish()
  }
}
