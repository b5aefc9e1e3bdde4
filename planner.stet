// Decides how to make room for a segment. It only reads the layout and the descriptors, and moves
// nothing itself.

// Only claims and proofs use these.
part planner/terms, proofs/planner

import ./descriptors { Table }
import ./layout { Block, Layout }

// A plan uses a gap as it is, slides a group of neighbors together, or swaps such a group out.
pub type Method = fit | slide | swap_out

// The group is the blocks in first..end, which for a fit is empty. In a slide, those before `split`
// go down and the rest go up. The segment ends up at `base`, and the plan moves `cost` bytes.
pub data Plan { method: Method, first: Size, split: Size, end: Size, base: Int, cost: Int }

// The cheapest plan of each method that swaps out no member of the working set under `window`.
// No group is looked for if the room is there for nothing. A growing segment pays to move to a gap,
// so that fit is weighed against the groups that let it stay where it is.
pub data Candidates { window: Int, fit: Plan? = none, slide: Plan? = none, swap_out: Plan? = none }

// A tie goes to the plan that disturbs the least, so nothing is swapped out if a slide is as cheap.
pub fn Candidates.cheapest(self) -> Plan? { cheaper(cheaper(@fit, @slide), @swap_out) }

// Returns the plan that costs less, or `preferred` in a tie.
fn cheaper(preferred: Plan?, other: Plan?) -> Plan? {
  kept = preferred else return other
  if other is some(rival) and rival.cost < kept.cost { rival } else { kept }
}

// Finds the ways to make room for an absent segment of `need` bytes. If `window` leaves none, it
// goes by the largest window that does.
pub fn weigh(layout: Layout, table: Table, window: Int, need: Size) -> Candidates {
  require need > 0, window >= 0
  claim are_sound(layout, result, need)
  claim if result.slide is some(plan) { lies_between_gaps(layout, plan) }
  claim if result.swap_out is some(plan) {
    spares(layout, table, result.window, :swap_out, plan.first, plan.end)
  }

  claim goes_by_widest_window(layout, table, window, result, need)
  claim if result.cheapest() is some(plan) { is_sound(layout, plan, need) }
  claim if result.cheapest() is some(plan) {
    disturbs_no_more_than_it_may(layout, table, result.window, plan, need)
  }

  claim beats_every_stretch(layout, table, result, need)

  if layout.best_fit(need) is some(gap) {
    plan = fit_in(gap, layout.gap_start(gap))
    proof group_has_all_in_the_way(layout, plan, need)
    return Candidates { window, fit: plan }
  }

  var candidates = Candidates {
    window,
    slide: if layout.free() >= need {
      cheapest_group(layout, table, window, :slide, need)
    } else {
      none
    },
    swap_out: cheapest_group(layout, table, window, :swap_out, need),
  }

  if candidates.cheapest() is none and widest_window(layout, table, need) is some(narrower) {
    candidates.window = narrower
    candidates.swap_out = cheapest_group(layout, table, narrower, :swap_out, need)
  }

  proof best_groups_give_the_best_plan(layout, table, window, candidates, need)
  candidates
}

// Finds the ways to give a present segment `need` bytes, in a layout that its block has been taken
// out of. It can stay where it is and push away the neighbors above it, or move as well.
pub fn weigh_growth(
  layout: Layout,
  table: Table,
  window: Int,
  grower: Block,
  need: Size,
) -> Candidates {
  require 0 < grower.length < need, window >= 0
  spec has_left = layout.is_free(grower.base, grower.length)
  claim goes_by_widest_window(layout, table, window, result, need)
  claim if has_left and result.cheapest() is some(plan) {
    clears_room_around(layout, plan, grower, need)
      and disturbs_no_more_than_it_may(layout, table, result.window, plan, need)
      and plan.cost == bytes_in(layout, plan.first, plan.end) + cost_to_move(grower, plan.base)
  }

  claim if has_left {
    every base: Size {
      every span: Size {
        if could_make_room(layout, table, result.window, base, span, need) {
          result.cheapest() is some(plan) and plan.cost <= cost_to_grow(layout, grower, base, span)
        }
      }
    }
  }

  gap = layout.position_of(grower.base)
  if layout.gap_end(gap) - grower.base >= need {
    plan = fit_in(gap, grower.base)
    return Candidates { window, fit: plan }
  }

  // Room that's made in place would do for an absent segment too, so both go by the same window.
  elsewhere = weigh(layout, table, window, need)
  candidates = Candidates {
    window: elsewhere.window,
    fit: with_move(layout, grower, elsewhere.fit),
    slide: cheaper(
      group_above(layout, table, elsewhere.window, grower, :slide, need),
      with_move(layout, grower, elsewhere.slide),
    ),
    swap_out: cheaper(
      group_above(layout, table, elsewhere.window, grower, :swap_out, need),
      with_move(layout, grower, elsewhere.swap_out),
    ),
  }

  proof if has_left and candidates.cheapest() is some(plan) {
    best_group_above_beats_every_stretch(layout, table, candidates.window, plan, grower, need)
    a_growth_clears_a_stretch(layout, table, candidates.window, plan, grower, need)
  }

  candidates
}

fn fit_in(gap: Size, base: Int) -> Plan {
  Plan { method: :fit, first: gap, split: gap, end: gap, base, cost: 0 }
}

// Adapts a plan to a segment that's already present. Its bytes have to be copied too, and until
// they are, its neighbors must slide away from them and not over them.
fn with_move(layout: Layout, grower: Block, candidate: Plan?) -> Plan? {
  proved require if candidate is some(plan) { plan.first <= plan.end <= layout.blocks.size }
  claim (result is none) == (candidate is none)
  claim if candidate is some(plan) and result is some(adapted) {
    going_up = if plan.method is :swap_out { 0 } else { bytes_in(layout, adapted.split, plan.end) }
    (adapted.method, adapted.first, adapted.end) == (plan.method, plan.first, plan.end)
      and parts_at(layout, adapted, grower)
      and adapted.base == plan.base - going_up
      and adapted.cost == plan.cost + grower.length
  }

  plan = try candidate
  split = layout.position_of(grower.base).clamp(plan.first, plan.end)
  going_up = layout.blocks[split..plan.end].sum(block => Int(block.length))
  base = plan.base - bytes_that_stay(plan.method, going_up)
  Plan { ..plan, split, base, cost: plan.cost + grower.length }
}

// Returns the smallest group just above a segment that lets it grow without moving.
fn group_above(
  layout: Layout,
  table: Table,
  window: Int,
  grower: Block,
  method: Method,
  need: Size,
) -> Plan? {
  proved require method is not :fit
  spec gap = layout.position_of(grower.base)
  proved require grower.base + need > ceiling_of(layout, gap)
  claim if layout.is_free(grower.base, grower.length)
      and grower.length > 0
      and result is some(plan) {
    clears_room_around(layout, plan, grower, need)
      and plan.method == method
      and spares(layout, table, window, method, plan.first, plan.end)
      and moves_whole_group(layout, plan)
      and plan.base == grower.base
      and plan.cost == bytes_in(layout, plan.first, plan.end)
  }

  claim beats_groups_above(result, layout, table, window, method, need, grower)

  first = layout.position_of(grower.base)
  var cost = 0
  for last in first..layout.blocks.size {
    invariant cost == bytes_in(layout, first, last) and has_no_lock(layout, first, last)
    invariant spares(layout, table, window, method, first, last)
    invariant every end in first..=last {
      grower.base + need > room_end(layout, method, first, end)
    }

    block = layout.blocks[last]
    if not may_move(table, window, method, block) { break }
    cost += block.length
    if layout.gap_end(last + 1) - bytes_that_stay(method, cost) - grower.base >= need {
      return Plan { method, first, split: first, end: last + 1, base: grower.base, cost }
    }
  }

  none
}

// Returns the group with the fewest bytes that leaves `need` bytes free, and the lowest if several
// tie. Adding a block to a group never leaves less room, so one sweep is enough. The group grows at
// the top, and then sheds blocks from the bottom for as long as it's large enough. It starts
// afresh above each block that it may not move.
inline fn cheapest_group(
  layout: Layout,
  table: Table,
  window: Int,
  method: Method,
  need: Size,
) -> Plan? {
  proved require method is not :fit
  claim if result is some(plan) { plan.method == method and is_sound(layout, plan, need) }
  claim if result is some(plan) { spares(layout, table, window, method, plan.first, plan.end) }
  claim beats_groups_below(result, layout, table, window, method, need, layout.blocks.size)

  var best: Plan? = none, first = 0, floor = 0, cost = 0
  for last, block in layout.blocks {
    invariant 0 <= first <= last
      and floor == floor_of(layout, first)
      and cost == bytes_in(layout, first, last)
    invariant beats_groups_across(best, layout, table, window, method, first, last)

    if not may_move(table, window, method, block) {
      (first, floor, cost) = (last + 1, block.end(), 0)
      continue
    }

    cost += block.length
    ceiling = layout.gap_end(last + 1)
    while first <= last {
      invariant 0 <= first <= last + 1
        and floor == floor_of(layout, first)
        and cost == bytes_in(layout, first, last + 1)
      invariant has_no_lock(layout, first, last + 1)
      invariant if best is some(plan) { plan.method == method and is_sound(layout, plan, need) }
      invariant spares(layout, table, window, method, first, last + 1)
      invariant if best is some(plan) {
        spares(layout, table, window, method, plan.first, plan.end)
      }

      invariant beats_groups_below(best, layout, table, window, method, need, last)

      base = floor + bytes_that_stay(method, cost)
      if ceiling - base < need { break }
      best = cheaper(best, Plan { method, first, split: last + 1, end: last + 1, base, cost })

      shed = layout.blocks[first]
      cost -= shed.length
      floor = shed.end()
      first += 1
    }

    // A group that's too small stays too small if it sheds more, so the sweep has missed none.
    prove every later in first..=last { not makes_room(layout, method, later, last + 1, need) } by {
      shedding_leaves_less_room(layout, first)
    }
  }

  best
}

// A locked segment never moves. A member of the working set may slide, but isn't swapped out.
fn may_move(table: Table, window: Int, method: Method, block: Block) -> Bool {
  not block.is_locked and not (method is :swap_out and table.is_member(block.segment, window))
}

// Less than every window. It's the age of a locked block, which no window lets go, and it's the
// widest window until one is found. One value does for both, since a group with a lock has that
// block as its youngest, and so can never do better than "none found".
const no_window = -1

// Returns the largest window under which some group can be swapped out to leave `need` bytes free.
// A group can go under any window up to the age of its youngest block. This sweeps once, as
// `cheapest_group` does, so its time doesn't depend on the window or the clock.
fn widest_window(layout: Layout, table: Table, need: Size) -> Int? {
  claim if result is some(window) {
    window >= 0 and has_swap_below(layout, table, window, need, layout.blocks.size)
  }

  claim every window: Int {
    if window > (result else -1) {
      not has_swap_below(layout, table, window, need, layout.blocks.size)
    }
  }

  ages = layout.blocks.map(block => age_of(table, block))

  // `youngest` has the position of the group's youngest block, then of the youngest above that one,
  // and so on.
  var widest = no_window, first = 0, youngest = Deque<Size>()
  spec var found = (0, 0)
  for last, age in ages {
    invariant 0 <= first <= last
      and (first == 0 or ages[first - 1] <= widest)
      and widest >= no_window
    invariant lists_youngest(youngest, ages, first, last)
      and start_of(youngest, first, youngest.size) == last
    invariant widest == no_window or is_as_old_as(layout, ages, found.0, found.1, need, widest)
    invariant has_no_older_group(layout, ages, last, need, widest)

    while youngest.last() is some(at) and ages[at] >= age {
      invariant lists_youngest(youngest, ages, first, last)
      invariant every i in start_of(youngest, first, youngest.size)..last { ages[i] >= age }

      youngest.pop_back()
    }

    spec kept = youngest
    youngest.push_back(last)
    proof pushing_lists_youngest(kept, youngest, ages, first, last)

    // Only a group without its youngest block could do better, so it sheds all up to that one.
    ceiling = layout.gap_end(last + 1)
    while youngest.first() is some(at) and ceiling - layout.gap_start(first) >= need {
      invariant 0 <= first <= last + 1
        and (first == 0 or ages[first - 1] <= widest)
        and widest >= no_window
      invariant lists_youngest(youngest, ages, first, last + 1)
        and start_of(youngest, first, youngest.size) == last + 1
      invariant widest == no_window or is_as_old_as(layout, ages, found.0, found.1, need, widest)
      invariant has_no_older_group(layout, ages, last, need, widest)

      spec found = if ages[at] > widest { (first, last + 1) } else { found }
      widest = max(widest, ages[at])
      spec listed = youngest
      spec group_start = first
      first = at + 1
      youngest.pop_front()
      proof popping_lists_youngest(listed, youngest, ages, group_start, last + 1)
    }
  }

  prove widest == no_window
    or is_candidate(layout, table, widest, :swap_out, found.0, found.1, need)
  if widest > no_window { widest } else { none }
}

// A locked block counts as too young for any window.
fn age_of(table: Table, block: Block) -> Int {
  if block.is_locked { no_window } else { table.age(block.segment) }
}

// How much memory a group still takes up once the plan has been carried out.
fn bytes_that_stay(method: Method, group_length: Int) -> Int {
  if method is :swap_out { 0 } else { group_length }
}
