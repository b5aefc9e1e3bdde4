# Notes

## Open questions about the spec
None.

## Rules that must always hold
1. An offset outside my segment always faults, and touches nothing.
2. A number opens only the segment that it was given out for, and nothing once I delete that. A
   program that builds can't make one up or alter one. A number or a transfer works only with the
   memory that gave it out, and that memory's copies, whose limits are in README.md.
3. A segment that I've locked for a transfer stays where it is until I unlock it. So a size that would
   cut it off faults with `locked`, unless it's a bad size, which comes first.
4. Of the candidate plans for making room, the one that moves the fewest bytes is used.
5. I read back what I wrote, however my segment has moved, and never see another segment's bytes.
6. An ordinary access costs one table lookup, and moves nothing.
7. The report's bytes moved and bytes stranded are what really happened.
8. A call that faults changes nothing.
9. Making room never swaps out a segment in my working set if any plan could have spared them all.
10. Whatever the window, I'm refused room only when locks leave no stretch that's long enough.
11. Once the size has been changed, the memory has exactly the size that I asked for. No segment runs
    past its end, and each that lay wholly below the new end is where it was.
12. A program that builds can't lose a transfer, on any path that returns or faults.

## Other rules

### Segments
- A segment's length is from 0 to the size that the memory has now. An empty segment is never present.
- An access of no bytes doesn't bring a segment in. It's allowed at the segment's end, but not past it.
- A present segment that grows gets its room at once. An absent one gets it when it's next touched.
- A locked segment can't be deleted, resized or swapped out by hand.
- No call waits for a lock to end.
- If several faults apply, `no_such_segment` comes first, then `out_of_bounds` or `bad_length`, then
  `locked`, and then `no_room`.

### Plans
- A plan never lifts one neighbor over another, even to spare the working set.
- A plan costs the bytes that it copies now. A swap isn't charged for the trip back.
- Making room goes by the working set as it was before the call.
- An unlocked member of the working set can be swapped out by hand, and that isn't a forced swap.
- A segment goes in the smallest gap that fits it, and the lowest of those.
- Among plans that cost the same, a gap comes before a slide, and a slide before a swap. Within one
  kind, a growing segment would rather stay where it is, and after that the lowest group wins.

### Reports
- A decision's slide and swap costs cover only the candidates under the window that it went by. It
  lists the segments that it displaced in order of their former addresses.
- For a growth, `last_decision`'s costs include the segment's own bytes in any plan that moves it.
  `slide_cost` and `swap_cost` are none if it just grows into free bytes. If it could move to a gap,
  which may include the bytes that it leaves, they cover only the plans that keep it where it is.
- A segment is always swapped out whole, even if it hasn't been written since it came in.
- Filling with zeros isn't counted as moving bytes. A growing segment that moves counts as slid.
