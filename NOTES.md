# Notes

## Open questions about the spec
- **Should a swap be charged for the trip back?** Here a plan costs the bytes that it copies now, and
  a byte swapped out counts the same as a byte slid. Any group that could slide could also be swapped
  out for the same price, so a slide is never strictly cheaper. It wins every tie, which is whenever
  the cheapest group has enough free space around it. Charging a swap twice would make slides more
  common, but the plan would no longer be the one that moves the fewest bytes. On the
  demo's workload it would change the total moved by between 1% more and 8% less.
- **Which memory is "stranded in gaps"?** Here it's the free memory outside the largest gap, which is
  what no single segment can use until something moves. The report gives the free total as well.
- **Must a memory refuse another memory's transfer?** Here it accepts one that matches a locked
  segment, as happens when two memories run the same steps. `small.unlock(large_transfer)` then frees
  the segment to move during `small`'s own transfer. Two memories with the same history can only be
  told apart by a name from the caller, or by random numbers, and the package would then no longer
  just compute.
- **May a transfer be dropped?** Here it may, so a fault that passes up between `lock` and `unlock`
  leaves the segment locked for good. Declaring `Transfer` as `must finish` would make that a compile
  error, but each call that can fault during a transfer would then need a `catch`.
- **Should a growth be refused just because its segment is present?** Here, if locks leave no room,
  growing a present segment faults, though the same call succeeds once it has been swapped out. The
  alternative is to swap it out and succeed, so that the fault comes at its next access.

## Rules that must always hold
1. An offset outside my segment always faults, and touches nothing.
2. Once I delete a segment, its number never opens anything again.
3. A segment that I've locked for a transfer stays where it is until I unlock it.
4. Of the plans for making room, the one that moves the fewest bytes is used.
5. I read back what I wrote, however my segment has moved, and never see another segment's bytes.
6. An ordinary access costs one table lookup, and moves nothing.
7. The report's bytes moved and bytes stranded are what really happened.
8. A call that faults changes nothing.

## Other rules
- A segment goes in the smallest gap that fits it, and the lowest of those.
- Among plans that cost the same, a gap comes before a slide, and a slide before a swap. Within one
  kind, a growing segment would rather stay where it is, and after that the lowest group wins.
- For a growth, `last_decision`'s costs include the segment's own bytes in any plan that moves it.
  `slide_cost` and `swap_cost` are none if it just grows into free bytes. If it could move to a gap,
  which may include the bytes that it leaves, they cover only the plans that keep it where it is.
- The choice ignores how recently a segment was used, so a small, busy one may be swapped out often.
- A segment is always swapped out whole, even if it hasn't been written since it came in.
- Filling with zeros isn't counted as moving bytes. A growing segment that moves counts as slid.
- A present segment that grows gets its room at once. An absent one gets it when it's next touched.
- A segment's length is from 0 to the size of the memory. An empty segment is never present.
- An access of no bytes doesn't bring a segment in. It's allowed at the segment's end, but not past it.
- A locked segment can't be deleted, resized or swapped out by hand. It can have several locks, and
  one whose `Transfer` is dropped without `unlock` stays for good.
- If locked segments leave no stretch that's long enough, the call faults with `no_room`, and doesn't
  wait.
- The backing store has no limit.
