# Notes

## Open questions about the spec
- **Does a wall that covers only part of a lane's width block it?** We say yes, so that a ray never
  slips through a thin wall. The price is that a ray that grazes a wall stops early, and a point
  within a lane's width of a wall may read zero. Narrower lanes shrink both effects. In the demo's
  apartment, with the default lane of one cell, 26% of queries from free space stop more than a cell
  short of the true ray, and 10% read zero where it runs for over a cell. With lanes a fifth as wide,
  that's 5% and 2%, for five times the memory. Should the default be narrower?
- **How is a pose scored?** The spec names no sensor model. We add up each beam's squared error,
  with a cap on the error, so lower is better.
- **What lies outside the map?** Nothing: a ray that leaves the map hits nothing. A query that starts
  outside it is refused, and a pose there gets no score.
- **Should there be a limit on `heading_count`?** There's none, so a count in the billions runs out of
  memory and stops the program. Beyond about 400,000, headings are closer together than their rounding,
  so `Table.new` could refuse more than that.

## Rules that must always hold
1. Every distance is the one that I'd get by walking along the same lane, one unit at a time.
2. If I'm inside a wall, the distance is zero on every heading.
3. If there's no wall ahead, I'm told so, and never given a made-up distance.
4. Pruning redundant crossings never changes an answer.
5. A ray never passes through a wall, however thin or slanted the wall is.
6. A pose's score in a batch is what single queries would give it, whatever else is in the batch.

## Other rules
- Walls that touch only at their corners still block a ray that passes between them.
- In a drawing, a line that's shorter than the longest is free beyond its end.
- An empty scan gives every pose on the map a score of 0, and a beam that's repeated counts each time.
- A table is a snapshot. To change the map, build another.
