# Notes

## Open questions about the spec
- **Should a swap be charged for the trip back?** Here a plan costs the bytes that it copies now, and
  a byte swapped out counts the same as a byte slid. Any group that could slide could also be swapped
  out for the same price, so a slide is never strictly cheaper. It wins every tie, which is whenever
  the cheapest group has enough free space around it. Charging a swap twice would make slides more
  common, but the plan would no longer be the one that moves the fewest bytes.
- **Which memory is "stranded in gaps"?** Here it's the free memory outside the largest gap, which is
  what no single segment can use until something moves. The report gives the free total as well.

## Rules that must always hold
1. An offset outside my segment always faults, and touches nothing.
2. Once I delete a segment, its number never opens anything again.
3. A segment that I've locked for a transfer stays where it is until I unlock it.
4. Of the plans for making room, the one that moves the fewest bytes is used.
5. I read back what I wrote, however my segment has moved, and never see another segment's bytes.
6. An ordinary access costs one table lookup, and moves nothing.
7. The report's bytes moved and bytes stranded are what really happened.
