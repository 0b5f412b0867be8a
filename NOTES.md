# Notes

## Open questions about the spec
- Should the test for being walled in allow for rounding? It compares the center's query with the mount's
  length, as asked. But a rounded direction can be 2 parts in 65,536 too long, so a wall in that last part
  of the mount can read one more than the mount, which breaks rule 12. Take 10,300 by 1,300 cells of 1 unit,
  with a wall wherever x + y is 11,511, and 360 headings. The query from (52, 15, 7) reads 10,270, and a
  mount of 10,269 puts the laser just across the wall, where some beams see. No shorter mount was found to
  cross a wall. Allowing for it would also wall in a few robots that are clear, so for now it isn't done.
- Does rule 13 have to hold without AVX-512? A cloud's lookups cost eight times as much there, and the package
  can't ask which processor it has. Estimates that suit those processors would slow some clouds on the
  others, so for now they suit AVX-512, and a few loads take up to about four times as long without it.
- Rules 11 and 13 pull apart for a batch near the size where sorting starts to pay, since the estimates can't
  tell what's in the cache. Rule 13 wins, so a few hundred poses all over a large building can take about a
  third longer than sorting them would. Is that the right way round?

## Rules that must always hold
1. Every distance is the one that I'd get by walking along the same lane, one unit at a time.
2. If I'm inside a wall, the distance is zero on every heading.
3. If there's no wall ahead, I'm told so, and never given a made-up distance.
4. Pruning redundant crossings never changes an answer.
5. A ray never passes through a wall, however thin or slanted the wall is.
6. A pose's score in a batch is what single queries would give it, whatever else is in the batch.
7. Under any cost model, a pose's score is exactly the sum of the model's costs for its single
   queries, however large, and whatever else is in the batch.
8. However large the scores, weights are finite, never negative, and add up to 1 within a billionth.
   A lower score never weighs less.
9. Cost models and weights take nothing from the other calls, which keep their answers and their speed.
10. With a mount, a pose's score is exactly what its single queries with that mount would give, whatever
    else is in the batch.
11. A mount of 0 gives the same answers as no mount, and calls without one keep their speed.
12. With any mount, a robot whose center is in a wall, or whose laser is beyond one, reads zero on every
    beam, unless it's refused as off the map.
13. On one core, neither kind of score takes more than twice as long as adding up its single queries, plus
    0.05 ms, for any batch, with or without a mount.

## Other rules
- Walls that touch only at their corners still block a ray that passes between them.
- In a drawing, a line that's shorter than the longest is free beyond its end.
- An empty scan gives every pose on the map a score of 0, and a beam that's repeated counts each time.
- A table is a snapshot. To change the map, build another.
- Nothing lies outside the map, so a ray that leaves it hits nothing.
- A cost model's maximum range and step have no upper limit, apart from its 4,096 bins. A maximum
  beyond the longest range that a beam can hold still keeps that range apart from "nothing".
- No range is negative, so asking a model the cost of a negative one is a caller's bug, and panics.
- If a model has several faults, its error names the first of: the maximum, the step, the number of
  bins, the spread, and the hit, short, miss and stray shares.
- A softness under 1 is refused even if no pose has a score. Negative scores are weighed like any other.
- A heading in the second half of a turn has its opposite's rounded sine and cosine, negated. So turning
  around puts the laser exactly where negating the mount would.
- With 181 beams, scoring with a model is at least five times as fast on one core as adding up single
  queries' costs, both for 100,000 poses all over a large building and for a cloud of 4,000 within
  half a meter and 10 degrees. That holds with a mount too.
