// Makes random steps for a run, and runs that start from a drawing.

import random
import segments { Segment }
import ../../drawings { stretches_of }
import ./runs { Length, Run, Step }

// Generated steps seldom fill the memory and then break it up, so these keep about eight segments
// competing for it.
pub fn crowded_step(edit rng: random.Rng, run: Run) -> Step {
  choice = u8(rng.below(256))
  match rng.below(14) {
    0..=2 => if run.contents.size < 8 { :create(rng.below(9)) } else { :delete(choice) }
    3..=5 => :read(choice, rng.below(3), rng.below(4))
    6 => if rng.below(4) > run.transfers.size { :lock(choice) } else { :unlock(choice) }
    7..=8 => :resize(choice, rng.below(11))
    9 => if rng.below(4) == 0 { :compact } else { :swap_out(choice) }
    else => :write(choice, rng.below(5), rng.below(4))
  }
}

// Sets up the memory in a drawing, with different bytes in each segment.
pub fn run_from(drawing: Str) -> Run {
  var run = Run.new(drawing.size), fillers = List<Segment>()
  for stretch in stretches_of(drawing) {
    segment = add_segment(edit run, stretch.length)
    run.perform(:write(run.choice_of(segment), 0, stretch.length))
    if stretch.is_free() { fillers.push(segment) }
    if stretch.is_locked() { run.perform(:lock(run.choice_of(segment))) }
  }

  for filler in fillers { run.perform(:delete(run.choice_of(filler))) }
  run
}

// Sets up a drawing, and then uses each of its segments once, in a random order.
pub fn used_run_from(drawing: Str, window: Int, edit rng: random.Rng) -> Run {
  var run = run_from(drawing), order = run.contents.keys()
  rng.shuffle(edit order)
  for segment in order { run.perform(:read(run.choice_of(segment), 0, 1)) }
  run.perform(:set_window(window))
  run
}

pub fn add_segment(edit run: Run, length: Length) -> Segment {
  run.perform(:create(length))
  run.contents.keys().last() else panic("one was just made")
}
