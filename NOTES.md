# Notes

## Rules that must always hold
1. Every distance is the one that I'd get by walking along the same lane, one unit at a time.
2. If I'm inside a wall, the distance is zero on every heading. With any mount, a robot whose center is in
   a wall, or whose laser is beyond one, reads zero on every beam, unless it's refused as off the map. The
   one exception is a wall that's only in the last 2 parts in 65,536 of the mount's length.
3. If there's no wall ahead, I'm told so, and never given a made-up distance.
4. Pruning redundant crossings never changes an answer.
5. A ray never passes through a wall, however thin or slanted the wall is. That includes walls that touch
   only at their corners.
6. With a sensor or any cost model, and with any mount or none, a pose's score is exactly what its single
   queries add up to, however large that is, and whatever else is in the batch.
7. A mount of 0 gives the same answers as no mount.
8. However large the scores, weights are finite, never negative, and add up to 1 within a billionth.
   A lower score never weighs less.
9. On one core with AVX-512, neither kind of score takes more than twice as long as adding up its single
   queries, plus 0.05 ms, for any batch, with or without a mount. This outranks the speed of mid-sized
   batches.

## Other rules
- In a drawing, a line that's shorter than the longest is free beyond its end.
- An empty scan gives every pose on the map a score of 0, and a beam that's repeated counts each time.
- A table is a snapshot. To change the map, build another.
- Nothing lies outside the map, so a ray that leaves it hits nothing.
- A cost model's maximum range and step have no upper limit, apart from its 4,096 bins. A maximum
  beyond the longest range that a beam can hold still keeps that range apart from "nothing".
- No range is negative, so asking a model the cost of a negative one is a caller's bug, and panics.
- If a table has several faults, its error names the first of: the cell size, the lane width, the number
  of headings, and the size of the map.
- If a model has several faults, its error names the first of: the maximum, the step, the number of
  bins, the spread, and the hit, short, miss and stray shares.
- A softness under 1 is refused even if no pose has a score. Negative scores are weighed like any other.
- A heading in the second half of a turn has its opposite's rounded sine and cosine, negated. So turning
  around puts the laser exactly where negating the mount would.
- With 181 beams, scoring with a model is at least five times as fast on one core as adding up single
  queries' costs, both for 100,000 poses all over a large building and for a cloud of 4,000 within
  half a meter and 10 degrees. That holds with a mount too.
