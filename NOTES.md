# Notes

## Open questions about the spec
None.

## Rules that must always hold
1. An offset outside my segment always faults, and touches nothing.
2. A number opens only the segment that it was given out for, and nothing once I delete that. A
   program that builds can't make one up or alter one. A number or a transfer works only with the
   memory that gave it out, and that memory's copies, whose limits are in README.md.
3. A segment that I've locked for a transfer stays where it is until I unlock it. So a size that would
   cut it off faults with `locked`, unless it's a bad size, which comes first.
4. Of the candidate plans for making room, the one that moves the fewest bytes is used.
5. I read back what I wrote, however my segment has moved, and never see another segment's bytes.
6. An ordinary access costs one table lookup, and moves nothing.
7. The report's bytes moved and bytes stranded are what really happened.
8. A call that faults changes nothing.
9. Making room never swaps out a segment in my working set if any plan could have spared them all.
10. Whatever the window, I'm refused room only when locks leave no stretch that's long enough.
11. Once the size has been changed, the memory has exactly the size that I asked for. No segment runs
    past its end, and each that lay wholly below the new end is where it was.
12. A program that builds can't lose a transfer, on any path that returns or faults.

## Other rules
- A plan uses a gap, slides one group of neighbors together, or swaps one such group out. It never
  slides some neighbors and swaps others, or lifts one over another, even to spare the working set.
- A plan costs the bytes that it copies now. A swap isn't charged for the trip back.
- Stranded memory is the free bytes outside the largest gap.
- The clock starts at 0. Each use adds 1, and the new value is that segment's last use. A use is a
  successful access of at least one byte, lock of a segment that isn't empty, or growth of a present
  segment. Nothing else is, and a new segment has no last use.
- The window starts at 0, and can be set to any whole number from 0 up, at any time. That moves
  nothing. A negative one faults with `bad_window`.
- The working set is the undeleted segments, present or absent, whose last use is greater than the
  clock minus the window. Uses from before the window was set count.
- Making room goes by the working set as it was before the call. A plan that swaps out a member isn't
  a candidate. Unlocked members may still slide, and may be swapped out by hand.
- If there's no candidate, that call alone goes by the largest smaller window that leaves one, down
  to 0. It counts as one forced swap.
- A decision's slide and swap costs cover only the candidates under the window that it went by. It
  lists the other segments that it slid or swapped out, in order of their former addresses.
- A segment goes in the smallest gap that fits it, and the lowest of those.
- Among plans that cost the same, a gap comes before a slide, and a slide before a swap. Within one
  kind, a growing segment would rather stay where it is, and after that the lowest group wins.
- For a growth, `last_decision`'s costs include the segment's own bytes in any plan that moves it.
  `slide_cost` and `swap_cost` are none if it just grows into free bytes. If it could move to a gap,
  which may include the bytes that it leaves, they cover only the plans that keep it where it is.
- A segment is always swapped out whole, even if it hasn't been written since it came in.
- Filling with zeros isn't counted as moving bytes. A growing segment that moves counts as slid.
- A present segment that grows gets its room at once, or faults at once if locks leave none. An absent
  one gets it when it's next touched.
- A segment's length is from 0 to the size of the memory. An empty segment is never present.
- An access of no bytes doesn't bring a segment in. It's allowed at the segment's end, but not past it.
- A locked segment can't be deleted, resized or swapped out by hand. It can have several locks.
- If locked segments leave no stretch that's long enough, the call faults with `no_room`, and doesn't
  wait.
- The backing store has no limit.
- Setting the memory's size adds bytes or takes them away at the top. Added bytes are free, and hold
  zeros. The gaps, the plans and the limit on a segment's length go by the size that it has now.
  Setting the size that it already has changes nothing.
- An unlocked, present segment that would reach past the new end is swapped out whole, even if it's in
  the working set or would fit in a lower gap. Nothing slides, and nothing comes back until it's touched.
- Those bytes count as swapped out. Setting the size isn't making room, a forced swap or a use, so the
  last decision, the clock, the window and the working set stay as they were.
- A size that's negative, or less than the length of any undeleted segment, present or absent, faults
  with `bad_size`, even if a lock is in the way too.
