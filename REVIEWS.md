# Reviews

## 2027-01-09, at 08e1fa7
**No bug found.** I tried all of this from a separate program that imports the package.
- 21,000 generated maps, in plain, `--no-avx512` and `--dev` builds. They ran from empty to solid, with
  stripes and checkerboards, up to the longest diagonal, and with lanes from 1 to 65,500 units wide.
  4.7 million distances matched a separate exact model, which clips each wall cell to the lane.
- Both scores for 65 million poses on those maps matched single queries, with no panic. That took in clouds
  at each size limit, strays, batches over 131,072, repeated beams, empty scans, and the least and
  greatest whole numbers as headings, offsets and mounts.
- The ticket's readings and scores, README's weights, and five beam models, cost by cost, against README's formulas.
- Tied and extreme scores for `weights`, odd angles for `nearest_heading`, and drawings that are empty or
  have CR LF, a byte order mark, tabs or accents.
- Speed on one core. With a mount, `score_with` was 13 to 36 times as fast as single queries, and 10 or more
  without AVX-512. Calls with no mount have the checksums that they had before mounts, and their times
  are within this machine's noise, which is large.

### For the owner to decide
These follow the spec or the notes, but could hurt a user.
1. **A free pose beside a wall can read 0 while it faces away from the wall.** Take an empty room of 100 by
   100 cells whose outer cells are wall, with `cell_size: 10` and the default lanes. From (14, 500, 45), the
   true ray runs for about 690 units, and `distance` gives 0, since the lane's side touches the wall behind.
   So do 60 of the 179 headings that point away from that wall. From (10, 500), 167 do, and still 94 with a
   `lane_width` of 1. A filter would score a correct pose badly if its laser is within a lane's width of a wall.
   README's "Halve `lane_width` to halve that error" is loose here: it makes such readings rarer, but
   each is still short by the whole range. Is that acceptable?
2. **A robot whose center is in a wall can get a perfect score,** as NOTES.md's open question says. In README's
   room, (5, 23, 0) is in the left wall. With a mount of 14 and the scan (0, 11), (90, 7), it scores 0. A laser can
   also be on the far side of a wall: (24, 23, 0) with a mount of 20 reads 6, from beyond the pillar. A
   filter will keep such guesses unless it checks the centers itself. Should they be ruled out?
3. **A table that's too large for memory stops the program,** as README says, and nothing tells its size in
   advance. A `heading_count` of 9,223,372,036,854,775,806 ends with "ran out of memory", and not a
   `BuildError`. A map of 4,000 by 4,000 cells that's 30% random walls, with 360 headings, takes 3.4 GB, and 75 s
   on one core. Should there be a limit?
4. **Small batches can be slower than README's "several times".** On its building, `score_with` took about 20
   times as long as single queries for one pose (0.16 ms). In its room, with 36,000 headings and 1,081 beams,
   ten poses took 29 ms against 0.5 ms, and a thousand 71 ms against 27 ms. Does that use matter?

## 2027-01-09, second review, at a876bb2
**No bug found.** I looked where the review above didn't, again from a separate importing program.
- Very fine headings: 1,200 maps with up to 1,000,000 headings, some with no rows or no columns. 180,000 mounted
  queries, on and just beside the axes and diagonals, matched an exact model in fractions, and both scores
  matched single queries.
- Other builds. A release of the importing program gave the same distances, scores and weights, bit for bit. So
  did Wasm (on 400 of those maps), and JavaScript, one core and three cores (on 80). **ARM wasn't tried,** since
  this machine's toolchain can't build for it.
- The most cells: 46,315 by 46,315 at one unit each, and strips 65,499 long with a wall in every other cell.
  Distances along the axes matched a walk on the grid, and `score_with` matched single queries. No table took over 2.1 s.
- 96 callers sharing a table and a model, as tasks and on all cores, and tables built at the same time. 34 tasks
  were stopped partway by a processor limit, and later calls were right. 200,000 filter updates peaked at the
  same 13 MB as 1,000.
- 1,500 beam models with numbers up to the greatest whole number. All 78,919 costs matched 60-digit arithmetic.
  Among 30 million neighboring scores, down to where weights underflow, a lower one never weighed less.
- README's three programs, the demo, and the memory that narrower lanes take on README's building.
- Times on one core, with 360 to 7,200 headings, clouds of several sizes, and lanes up to 18 cells wide.

### For the owner to decide
The four points above still stand, and there's one more. It affects only speed, and the scores were right.
1. **A cloud that faces every way gains less than NOTES.md's "at least five times".** That's a robot that knows
   roughly where it is, but not its heading. In bench/robot.stet's `cloud_around`, change the headings' ±20 to ±360,
   and use the model with a maximum of 3,000 and a step of 5. On one core, `score_with` was then 3.5 to 3.6 times
   as fast as single queries (5 to 7 ms a scan), and 4.6 to 5.5 with a mount of 25. Without AVX-512, those were 2.4
   and 2.2. README's own cloud, within 10 degrees, gained 12 to 23 times. The ticket asks only for README's
   loads, so I don't count this as a bug, but NOTES.md says just "a cloud of 4,000". Should the rule cover
   any headings, or say "within 10 degrees"?
