# walls
Tells a robot how far the nearest wall is along any of its headings, with one short binary search and
no ray marching. It's a compressed directional distance table (CDDT), the kind that a particle filter
uses to compare a laser scan with millions of imagined ones.

Add the package with `stet add PATH/TO/THIS/FOLDER robots/walls`, and then:

```stet
import robots/walls { Beam, Grid, Options, Pose, Sensor, Table }

const room = """
  ######
  #.....
  #..#.#
  ######
  """

fn main() {
  // A cell is 10 units wide, and a heading is a degree.
  table = Table.new(Grid.from_drawing(room), Options { cell_size: 10, heading_count: 360 })

  for y in [23, 15, 5] {
    match table.distance(Pose { x: 14, y, heading: 0 }) {
      some(distance) => Console.print("a wall at {distance}")
      none => Console.print("nothing")
    }
  }

  scan = [Beam { offset: 0, range: 16 }, Beam { offset: 90, range: 7 }]
  guesses = [Pose { x: 14, y: 23, heading: 0 }, Pose { x: 17, y: 23, heading: 0 }]
  for score in table.score(guesses, scan, Sensor { max_range: 100, max_error: 20 }) {
    if score is some(error) { Console.print("score {error}") }
  }
}
```

That prints `a wall at 16`, `nothing`, `a wall at 0`, `score 0` and `score 9`. In demo/main.stet, a
lost robot finds itself in an apartment: build it with `stet build demo/main.stet -o tmp/demo`, and
run `tmp/demo`.

| Call | What it does |
|-|-|
| `Grid.filled_by(width, height, is_wall)` | Makes a map from an image or any other source, by asking about each column and row. |
| `Grid.from_drawing(text)` | Makes a map in which `#` is a wall. |
| `Table.new(grid, options)` | Builds the table. It fails with a `BuildError` for a bad option or too large a map. |
| `table.distance(pose)` | Returns the distance to the next wall, 0 from inside one, or none if there's none. It fails with `OffMap` outside the map. |
| `table.beam_distance(pose, offset, mount)` | Does the same for one beam of a laser that's `mount` units ahead of the pose. |
| `table.score(poses, scan, sensor, mount = 0)` | Returns each pose's sum of squared errors, so lower is better. A pose gets none if it or its laser is outside the map. |
| `table.score_with(poses, scan, model, mount = 0)` | Does the same with the sum of a model's costs. |
| `CostModel.new(max_range, step, cost_of)` | Makes a model from your own function. It fails with a `ModelError` that says which number is bad. |
| `CostModel.beam(max_range, step, spread, shares)` | Makes the usual beam model, and fails in the same way. |
| `model.cost(measured, expected)` | Returns what one beam costs. Either range may be none, for nothing. |
| `weights(scores, softness)` | Returns weights that add up to 1, or none if no pose has a score. It fails with `BadSoftness` if the softness is under 1. |
| `table.nearest_heading(radians)` | Rounds an angle to a heading. |
| `table.is_on_map(pose)`, `heading_count()`, `size_in_bytes()` | Describe the table. |

## A laser that isn't at the center
If your poses are of the robot's center, give each call a *mount*: how many units the laser is ahead of
the center, along the robot's heading. A negative one is behind. With the table above:

```stet
// The laser is 5 units ahead, at (19, 23).
robot = Pose { x: 14, y: 23, heading: 0 }
if table.beam_distance(robot, offset: 0, mount: 5) is some(distance) {
  Console.print("a wall at {distance}")
}

scan = [Beam { offset: 0, range: 11 }, Beam { offset: 90, range: 7 }]
guesses = [robot, Pose { ..robot, x: 17 }]
for score in table.score(guesses, scan, Sensor { max_range: 100, max_error: 20 }, mount: 5) {
  if score is some(error) { Console.print("score {error}") }
}
```

That prints `a wall at 11`, `score 0` and `score 9`. `score_with` takes a mount in the same way.
- The laser is at x + mount × cosine, y + mount × sine, with the lanes' rounded sine and cosine. Each
  product is rounded to the nearest unit, and halves go away from zero.
- It faces the way that the robot does, and ranges are measured from it. So a beam reads 0 if the laser
  is in a wall.
- A robot is *walled in* if its mount isn't 0, and the query from its center reads no more than the mount's
  length. That query looks along its heading, or the opposite way for a negative mount, and "nothing"
  doesn't count. Every beam then reads 0, and both kinds of score count each beam as expecting 0. So a
  robot can't see out of a wall, or through one.
- There's one exception. A rounded direction can be 2 parts in 65,536 too long, so a wall in that last part
  of the mount can read one unit more than the mount, and the laser then sees from its far side. The shortest
  mount that was found to cross a wall in this way is 10,269 units.
- A wall that only grazes the center's lane counts too. (14, 15, 45) is free, but its query reads 0, so
  any mount but 0 walls it in.
- If the center or the laser is off the map, `beam_distance` fails with an `OffMap` that names the pose
  you gave, and the pose gets no score, even if it's walled in. Any whole number is accepted as a mount.

## A filter update
`score` treats a reading that's cut short by a person like one that went through a wall. A cost model
can tell them apart. This goes from a scan to weights, in the same room:

```stet
import robots/walls { Beam, CostModel, Grid, Options, Pose, Shares, Table, weights }

fn main() {
  // These two are built once.
  table = Table.new(Grid.from_drawing(room), Options { cell_size: 10, heading_count: 360 })
  model = CostModel.beam(100, 1, 2, Shares { hit: 70, short: 20, miss: 5, stray: 5 })

  // The rest is done for each scan.
  scan = [Beam { offset: 0, range: 16 }, Beam { offset: 90, range: 7 }]
  guesses = [14, 17, 60].map(x => Pose { x, y: 23, heading: 0 })
  scores = table.score_with(guesses, scan, model)
  match weights(scores, 100) {
    some(found) => for weight in found { Console.print(weight.to_fixed(2)) }
    none => Console.print("every guess is off the map")
  }
}
```

That prints `0.75`, `0.25` and `0.00`, since the last guess is off the map. Your filter then draws its
next guesses in proportion to the weights.

**Choosing the softness.** Weights are in proportion to exp(-score / softness), so a pose that scores
one softness more than another weighs 37% as much.
- With the beam model, 100 makes a weight proportional to the chance of the whole scan, if the beams are
  independent. With `score`, twice the square of the sensor's standard deviation does much the same.
- Real beams aren't independent, since neighbors see the same person or the same flaw in the map. With
  many beams, those values give nearly all the weight to one pose. So multiply by the number of beams
  that tell you the same thing. If 181 beams are worth about 18, start with 1,000.
- Then watch 1 / (the sum of the squared weights), which is about how many guesses survive. Raise the
  softness if that falls to a handful, and lower it if the guesses never gather.

**Bins.** A range under `max_range` is rounded down to a multiple of `step`. Any other, and nothing,
goes in a last bin that stands for `max_range`. There may be 4,096 bins, counting the last. A model takes
2 bytes for each pair of bins, so 34 MB at most, and the largest beam model takes 0.6 s to build.

**Your own model** takes a function of a measured bin's range and an expected bin's, which returns a
`u16`. It's called once for each pair, and only while the model is built:

```stet
model = CostModel.new(18, 5, (m, e) => u16(if m < e { e - m } else { 10 * (m - e) }))
```

**The beam model** divides each of four shares among the measured bins m, for each expected bin e. A
bin's chance is what it received over the total given out, and its cost is -100 × ln(chance), rounded.
`spread` and `stray` have to be at least 1, and no share can be negative.

| Share | Stands for | Is divided |
|-|-|-|
| `hit` | The wall, with noise | In proportion to exp(-(m - e)² / (2 × spread²)) |
| `short` | Something in the way | Among the bins below e, in proportion to e - m. It's left out when e is 0 |
| `miss` | No echo | All to the last bin |
| `stray` | Anything else | Evenly |

## Units and lanes
- **Lengths** are whole units, and `cell_size` of them make a cell. With 5 cm cells, a `cell_size` of 5
  gives centimeters. Crossings are stored in 16 bits, so the map's diagonal can be up to 65,500 units.
- **Headings** divide a turn evenly, from +x (columns) toward +y (rows), and wrap around. There has to
  be an even number of them, since a heading and its opposite share their lanes, and at most 1,000,000.
- **A table's size** is in proportion to its number of headings. To estimate it first, build the map with
  36 headings and your own lane width, and multiply `size_in_bytes()` by your count over 36. Then add about
  200 bytes a heading, which that leaves out. The building below takes 5.4 MB with 36 headings, and twenty
  times that with 720. With 1,000,000 it would take 150 GB, so the limit doesn't mean that a table fits.
- **Lanes** run along the heading, are `lane_width` units wide (a cell, by default), and are cut into
  positions one unit long. Both are counted from the map's origin, with the sine and cosine rounded to
  65,536ths. A position is blocked if any of its area is wall.
- **A distance** counts the positions from the one that holds the middle of the pose's unit square to
  the first blocked one. So a lane acts as a beam of that width: it doesn't slip through a thin wall,
  but it stops early at a wall that it grazes.
- **Narrower lanes make those errors rarer, but no smaller,** and half the width takes twice the memory.
  Take 100 by 100 cells of 10 units, with only the outer ones wall, and 360 headings. From (11, 500), 128 of
  the 179 headings that face away from the near wall read 0. At half the width 95 still do, and each is short
  by its whole range.
- **Choose `lane_width`** to be at least a unit less than the nearest that your laser comes to a wall. Then
  no beam reads 0 from grazing one. If the laser stays 20 units from the walls, use 19 or less. With a
  mount, go by the nearer of the laser and the center, since a graze at the center walls the robot in. A beam
  can still stop early further on, where it passes within a lane's width of a wall.
- **`score`** treats a range beyond `max_range`, or a beam that hits nothing, as `max_range`, on both
  sides of the comparison. Each beam's error is capped at `max_error` before it's squared.

## Speed
bench/robot.stet times a robot's run through a building of 2,000 by 2,000 cells, with 720 headings and
scans of 181 beams. Its table takes 108 MB. These times are from a shared AMD EPYC server with AVX-512,
and were about a third shorter when it was quiet.

| Work | One core | Four cores |
|-|-:|-:|
| Building the table | 0.35 s | 0.10 s |
| Scoring 100,000 poses all over the map | 35 ms | 11 ms |
| Scoring 4,000 poses within half a meter and 10 degrees | 0.14 ms | 0.08 ms |
| A single query anywhere on the map, which mostly waits for memory | 85 ns | |
| A single query in a sweep from one place | 24 ns | |

These are for a beam model with a maximum of 3,000 and a step of 5. A step of 1 adds about a tenth.

| Work, on one core | `score_with` | Adding up single queries' costs | Gain |
|-|-:|-:|-:|
| 100,000 poses all over the map | 52 ms | 1,400 ms | 27 times |
| 4,000 poses within half a meter and 10 degrees | 0.9 ms | 14 ms | 15 times |

A cloud of 4,000 within half a meter that faces every way gains less: about three times.

On an Intel Xeon with a mount of 25, both loads in the table gained over 20 times on adding up
`beam_distance`'s costs. A mount costs one more query for each pose, to see if it's walled in. It's the
lasers that have to be close together to make a cloud, so a long mount can spread one out.

With only AVX2, `score` takes up to three times as long, and `score_with` a third longer. bench/main.stet
times other sizes of batch.

- **Use a score for a batch of any size.** It estimates which method is quickest, and makes single queries
  itself if the batch is too small to repay sorting. On one core, neither kind of score takes more than
  twice as long as adding up its single queries, plus 0.05 ms, with or without a mount. The estimates were
  measured with AVX-512. Without it, a few loads take up to about four times as long as single queries,
  mostly clouds whose lanes cross many walls.
- **Poses that are close together are ten times as quick to score.** Such a cloud can be about 60 lanes
  across, and up to 1,024 cells. A few strays or other clouds in the batch are split off, if the scan has
  8 beams or more. A cloud needs each beam's range plus `max_error`, or else `max_range`, to be under
  about 32,000 units, and no possible score to pass 32 bits. With a model they're about twice as quick,
  which needs its `max_range` to be under that limit. With a maximum of 100,000, the cloud above takes 2
  ms.
- **Neighboring lanes are padded to one length,** so that a query waits for memory only once. That adds
  about an eighth to a building's table, and a third or more to a small map's. It costs the most, up to
  16 times for one heading, if a few lanes cross far more walls than those beside them. The
  directory that says where a search begins has at most about one entry for each gap between walls.

## What's proved
These hold for every map, option, pose, scan, sensor, model and mount, within the limits that the next
section gives. proved.stet states the main ones about the real calls, and the lemmas behind them are in
core/proofs/.

**A distance** (`Table.distance`)
- It never panics, and it always ends. It's refused if the pose is off the map, and only then.
- It's what a walk along the pose's lane finds, starting from the middle of the pose's unit square.
- The lane has a wall exactly that many positions ahead, and none nearer. The answer is "nothing" only if
  the lane has no wall ahead.
- From inside a wall, it's zero on every heading.
- A ray never passes through a wall. If it enters one, there's an answer, which is at most about a unit
  too long (under one unit, plus 2 parts in 65,536).

Nothing limits how much *shorter* than the true ray an answer can be, since a wall anywhere across the
lane's width counts. Within a lane's width of a wall, a free pose can read zero even when it faces away.

**A score** (`Table.score` and `Table.score_with`)
- Each pose gets exactly what its single queries add up to, however large that is, and whatever else is in
  the batch. `score` adds each beam's capped, squared error, and `score_with` adds its `model.cost`.
- A pose gets no score if it or its laser is off the map, and only then.
- The scores are in the order of the poses.

**A mount** (`Table.beam_distance`, and both kinds of score)
- `beam_distance` never panics, and it always ends. It's refused if the center or the laser is off the
  map, and only then, and the refusal has the x and y that you gave.
- Otherwise it's 0 if the robot is walled in, and if not, it's the distance from the laser, along the
  pose's heading plus the offset.
- Every beam reads 0 if the center is in a wall, or if the robot's own ray enters one on the way to the
  laser. That leaves out the last 2 parts in 65,536 of the mount's length, as described above.
- The laser is `mount` units along the robot's heading, with x and y rounded as described above.
- With a mount, the single queries that a score adds up are `beam_distance`'s.
- A mount of 0 gives the same distances and scores as no mount.

**A model** (`CostModel.new` and `CostModel.beam`)
- It's refused for a bad number or too many bins, and for nothing else.
- For a model from `CostModel.new`, `model.cost` gives what your function returned for the two ranges'
  bins, as long as your function's answer depends only on its arguments.

**Weights** (`weights`)
- They're refused if the softness is under 1, and only then. If no pose has a score there are none,
  and otherwise there's one for each pose. Their values are only tested.

**A table** (`Table.new`)
- It's refused for a bad option, such as over 1,000,000 headings, or too large a map, and for nothing else.
- A position is blocked if any of its area is wall, and otherwise it's free.
- Pruning redundant crossings never changes an answer.

## Where the proofs stop
**Only tested:**
- **That building a map, a table or a model, scoring and weighing finish without a panic.** Their proofs say
  what's true when they return. Tests run them on odd inputs, and on the largest map in an optimized build.
  Running out of memory stops the program, and isn't a `BuildError`.
- **That a heading points the right way.** The proofs take each heading's rounded sine and cosine as
  given, for lanes, rays and mounts alike. Working those out is only tested, and so is `nearest_heading`.
- **That the grid is the map that you gave.** The proofs start from the `Grid`. `Grid.filled_by` is proved to
  keep its cells when `from_drawing` calls it, but not with your own function. Reading a drawing is only tested.
- **The beam model's costs,** which are compared with a plain version.
- **The values of weights:** that they're in the right proportions, are finite and never negative, add up
  to 1, never favor a higher score, and are 0 for a pose with no score. Tests try the whole range of
  scores, and 12 million at once.
- **Which error** a table or a model gets when it's refused.
- **How much memory a table takes,** and `size_in_bytes`.

Tests also compare whole queries with a plain scan that looks only at the grid, on random maps, on every
map of 3 by 3 cells and at the longest diagonal. Others follow true rays, and look for a wall at the end
of each.

**Checked on every call,** so that a slip would be a panic and not a wrong answer:
- When a table is built: that each sine and cosine make a direction of length 1, that every wall in a lane has
  a start and an end, that those were sorted, and that the table's indexes fit in 32 bits.
- When poses are scored: that each one lies in the part of the table that's searched for it, and has a
  place for its total.

Speed isn't proved. bench/ measures it, and test/speed.sh races scores against single queries on over a
thousand loads. Which method scores a batch never changes a score.
