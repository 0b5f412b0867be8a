# walls
This package helps a robot work out where it is on a map. The robot guesses at many places where it might
be, and the package says how well each guess explains what its laser sees. That's the costly step of a
particle filter. It's quick because the package first builds a table of the map, which gives the distance to
the nearest wall in any direction with one short binary search, and no walk along the ray. Such a table is
known as a compressed directional distance table, or CDDT.

## The words that this page uses
- A **map** is a grid of square cells, each of which is wall or free. Lengths are whole **units**, and you
  choose how many make a cell. With 5 cm cells, a `cell_size` of 5 makes the unit a centimeter.
- A **heading** is a direction, given as a whole number. You choose how many headings make a turn, and with
  360 each is a degree. Heading 0 points along +x, toward later columns, and a quarter of a turn later it
  points along +y, toward later rows. Headings wrap around, so -1 is the last one.
- A **pose** is a place and a heading: an x and a y in units, and the way that the robot faces.
- A **scan** is a list of the laser's **beams**. A beam has an offset, in headings from the way that the
  robot faces, and the range that it measured, which is none if it hit nothing.
- A **lane** is a narrow strip of the map that runs along a heading. For each heading, the table cuts the
  map into lanes and stores where each one meets a wall. A **query** asks how far it is from a pose to the
  next wall in its lane.
- A **score** says how badly a pose explains a scan, so lower is better. A **weight** is that pose's share
  of your belief, and all the weights add up to 1. The poses that one call scores are a **batch**.

## From a map and a scan to weights
Make a project, and add this package to it:

```sh
stet new my_robot tool empty
cd my_robot
stet add PATH/TO/THIS/FOLDER robots/walls
```

Put this program in src/main.stet, and run it with `stet run src/main.stet`.

```stet
import robots/walls { Beam, CostModel, Grid, Options, Pose, Shares, Table, weights }

// Each # is a wall. The room has a pillar, and a door on the right.
const room = """
  ######
  #.....
  #..#.#
  ######
  """

fn main() {
  // The table is built once. A cell is 10 units wide, and a heading is a degree.
  table = Table.new(Grid.from_drawing(room), Options { cell_size: 10, heading_count: 360 })

  // So is the model of the laser, which reaches 100 units and is off by about 2.
  shares = Shares { hit: 70, short: 20, miss: 5, stray: 5 }
  model = CostModel.beam(max_range: 100, step: 1, spread: 2, shares)

  // The rest is done for each scan. This one sees a wall 16 units ahead, and one 7 to the side.
  scan = [Beam { offset: 0, range: 16 }, Beam { offset: 90, range: 7 }]
  guesses = [14, 17, 60].map(x => Pose { x, y: 23, heading: 0 })
  scores = table.score_with(guesses, scan, model)
  match weights(scores, softness: 100) {
    some(found) => for weight in found { Console.print(weight.to_fixed(2)) }
    none => Console.print("every guess is off the map")
  }
}
```

It prints a weight for each guess:

```text
0.75
0.25
0.00
```

The first guess fits the scan exactly, the second is 3 units out, and the last is off the map. Your filter
then draws its next guesses in proportion to the weights. `stet run` doesn't optimize, so use `stet build`
for real work.

It's proved that a distance is to the nearest wall in the pose's lane, and that a score is exactly what its
single queries add up to. The beam model's costs, the values of the weights and the speed are only tested.
[What's proved](#whats-proved) has the full list.

For a larger example, see demo/main.stet, where a lost robot finds itself in an apartment. In this folder,
build it with `stet build demo/main.stet -o tmp/demo`, and run `tmp/demo`.

### Choosing the softness
The softness says how much a worse score counts against a pose. Weights are in proportion to
exp(-score / softness), so a pose that scores one softness more than another weighs 37% as much.
- With the beam model, 100 makes a weight proportional to the chance of the whole scan, if the beams are
  independent. With `score`, twice the square of the sensor's standard deviation does much the same.
- Real beams aren't independent, since neighbors see the same person or the same flaw in the map. With
  many beams, those values give nearly all the weight to one pose. So multiply by the number of beams
  that tell you the same thing. If 181 beams are worth about 18, start with 1,000.
- Then watch 1 / (the sum of the squared weights), which is about how many guesses survive. Raise the
  softness if that falls to a handful, and lower it if the guesses never gather.

## The calls
| Call | What it does |
|-|-|
| `Grid.filled_by(width, height, is_wall)` | Makes a map from an image or any other source, by asking about each column and row. |
| `Grid.from_drawing(text)` | Makes a map in which `#` is a wall. |
| `Table.new(grid, options)` | Builds the table. It fails with a `BuildError` for a bad option or too large a map. |
| `table.distance(pose)` | Returns the distance to the next wall, 0 from inside one, or none if there's none. It fails with `OffMap` outside the map. |
| `table.beam_distance(pose, offset, mount)` | Does the same for one beam of a laser that's `mount` units ahead of the pose. |
| `table.score(poses, scan, sensor, mount = 0)` | Returns each pose's sum of squared errors, so lower is better. A pose gets none if it or its laser is outside the map. |
| `table.score_with(poses, scan, model, mount = 0)` | Does the same with the sum of a model's costs. |
| `CostModel.new(max_range, step, cost_of)` | Makes a model from your own function. It fails with a `ModelError` that says which number is bad. |
| `CostModel.beam(max_range, step, spread, shares)` | Makes the usual beam model, and fails in the same way. |
| `model.cost(measured, expected)` | Returns what one beam costs. Either range may be none, for nothing. |
| `weights(scores, softness)` | Returns weights that add up to 1, or none if no pose has a score. It fails with `BadSoftness` if the softness is under 1. |
| `table.nearest_heading(radians)` | Rounds an angle to a heading. |
| `table.is_on_map(pose)`, `heading_count()`, `size_in_bytes()` | Describe the table. |

This program asks for single distances, and then scores two guesses without a model. Its last part is for a
laser that's 5 units ahead of the robot's center, which the next section explains.

```stet
import robots/walls { Beam, Grid, Options, Pose, Sensor, Table }

const room = """
  ######
  #.....
  #..#.#
  ######
  """

fn show(label: Str, answer: Int?) {
  match answer {
    some(number) => Console.print("{label}: {number}")
    none => Console.print("{label}: nothing")
  }
}

fn main() {
  table = Table.new(Grid.from_drawing(room), Options { cell_size: 10, heading_count: 360 })
  robot = Pose { x: 14, y: 23, heading: 0 }
  show("facing the pillar", table.distance(robot))
  show("facing the door", table.distance(Pose { ..robot, y: 15 }))
  show("inside a wall", table.distance(Pose { ..robot, y: 5 }))

  sensor = Sensor { max_range: 100, max_error: 20 }
  guesses = [robot, Pose { ..robot, x: 17 }]
  scan = [Beam { offset: 0, range: 16 }, Beam { offset: 90, range: 7 }]
  for score in table.score(guesses, scan, sensor) { show("score", score) }

  // This laser is at (19, 23).
  show("from the mount", table.beam_distance(robot, offset: 0, mount: 5))
  nearer = [Beam { offset: 0, range: 11 }, Beam { offset: 90, range: 7 }]
  for score in table.score(guesses, nearer, sensor, mount: 5) { show("mounted score", score) }
}
```

```text
facing the pillar: 16
facing the door: nothing
inside a wall: 0
score: 0
score: 9
from the mount: 11
mounted score: 0
mounted score: 9
```

A beam's *error* is the difference between its range and the table's distance. `score` caps each error at the
sensor's `max_error`, squares it, and adds them up. A range or a distance that's beyond `max_range` counts as
`max_range`, and so does hitting nothing.

## A laser that isn't at the center
If your poses are of the robot's center, give `beam_distance`, `score` or `score_with` a *mount*: how many
units the laser is ahead of the center, along the robot's heading. A negative one is behind.
- The laser is at x + mount × cosine, y + mount × sine, with the lanes' rounded sine and cosine. Each
  product is rounded to the nearest unit, and halves go away from zero.
- It faces the way that the robot does, and ranges are measured from it. So a beam reads 0 if the laser
  is in a wall.
- A robot is *walled in* if its mount isn't 0, and the query from its center reads no more than the mount's
  length. That query looks along its heading, or the opposite way for a negative mount, and "nothing"
  doesn't count. Every beam then reads 0, and both kinds of score count each beam as expecting 0. So a
  robot can't see out of a wall, or through one.
- A wall that only grazes the center's lane counts too. In the room, (14, 15) is free, but its query on
  heading 45 reads 0, so any mount but 0 walls that pose in.
- There's one exception to not seeing through a wall. A rounded direction can be 2 parts in 65,536 too long.
  So a wall in that last part of the mount can read one unit more than the mount, and the laser then sees from
  its far side. The shortest mount that was found to cross a wall in this way is 10,269 units.
- If the center or the laser is off the map, `beam_distance` fails with an `OffMap` that names the pose
  you gave, and the pose gets no score, even if it's walled in. Any whole number is accepted as a mount.

## Cost models
`score` treats a reading that's cut short by a person like one that went through a wall. A cost model can
tell them apart. It gives a cost for each pair of a range that was measured and one that the map expects, and
`score_with` adds up the beams' costs.

**A model sorts ranges into bins.** A range under `max_range` is rounded down to a multiple of `step`. Any
other, and nothing, goes in a last bin that stands for `max_range`. There may be 4,096 bins, counting the last.
A model takes 2 bytes for each pair of bins, so 34 MB at most.

**Your own model** takes a function of a measured bin's range and an expected bin's, which returns a
`u16`. It's called once for each pair, and only while the model is built. This line could replace the
model in the first program:

```stet
model = CostModel.new(18, 5, (m, e) => u16(if m < e { e - m } else { 10 * (m - e) }))
```

**The beam model** divides each of four shares among the measured bins m, for each expected bin e. A
bin's chance is what it received over the total given out, and its cost is -100 × ln(chance), rounded.
`spread` is the standard deviation of the laser's noise. It and `stray` have to be at least 1, and no share
can be negative.

| Share | Stands for | Is divided |
|-|-|-|
| `hit` | The wall, with noise | In proportion to exp(-(m - e)² / (2 × spread²)) |
| `short` | Something in the way | Among the bins below e, in proportion to e - m. It's left out when e is 0 |
| `miss` | No echo | All to the last bin |
| `stray` | Anything else | Evenly |

## Choosing a table's options
- **`cell_size`** limits the size of the map. The table stores lengths in 16 bits, so the map's diagonal can be up to
  65,500 units.
- **`heading_count`** has to be even, since a heading and its opposite share their lanes, and at most
  1,000,000. The headings divide a turn evenly.
- **A table's size** is in proportion to its number of headings. To estimate it first, build the map with
  36 headings and your own lane width, and multiply `size_in_bytes()` by your count over 36. Then add about
  200 bytes a heading, which that leaves out. The building under [Speed](#speed) takes 5.4 MB with 36 headings,
  and twenty times that with 720. With 1,000,000 it would take 150 GB, so the limit doesn't mean that a table
  fits.
- **`lane_width`** is in units, and is one cell unless you set it. A lane acts as a beam of that width: it
  doesn't slip through a thin wall, but it stops early at a wall that it grazes.
- **Narrower lanes make those errors rarer, but no smaller,** and half the width takes twice the memory.
  Take 100 by 100 cells of 10 units, with only the outer ones wall, and 360 headings. From (11, 500), 128 of
  the 179 headings that face away from the near wall read 0. At half the width 95 still do, and each is short
  by its whole range.
- **Choose `lane_width`** to be at least a unit less than the nearest that your laser comes to a wall. Then
  no beam reads 0 from grazing one. If the laser stays 20 units from the walls, use 19 or less. With a
  mount, go by the nearer of the laser and the center, since a graze at the center walls the robot in. A beam
  can still stop early further on, where it passes within a lane's width of a wall.

## Speed
Score all your poses in one call, however many or few they are. The call estimates which method is quickest,
and makes single queries itself if the batch is too small to repay sorting. On one core with AVX-512, neither
kind of score takes more than twice as long as adding up its single queries, plus 0.05 ms, with or without a
mount. That isn't promised on other processors. There, a few loads take up to about four times as long as
single queries, mostly close poses whose lanes cross many walls.

bench/robot.stet times a robot's run through a building of 2,000 by 2,000 cells, with 720 headings and scans
of 181 beams. Its table takes 108 MB. These times are from a shared AMD EPYC server with AVX-512, and were
about a third shorter when it was quiet. The scores are from `score`.

| Work | One core | Four cores |
|-|-:|-:|
| Building the table | 0.35 s | 0.10 s |
| Scoring 100,000 poses all over the map | 35 ms | 11 ms |
| Scoring 4,000 poses within half a meter and 10 degrees | 0.14 ms | 0.08 ms |
| A single query anywhere on the map, which mostly waits for memory | 85 ns | |
| A single query in a sweep from one place | 24 ns | |

All the other times on this page are from one core of a shared Intel Xeon with AVX-512. These are for
a beam model with a maximum of 3,000 and a step of 5. A step of 1 adds up to a tenth.

| Work | `score_with` | Adding up single queries' costs | Gain |
|-|-:|-:|-:|
| 100,000 poses all over the map | 90 ms | 2,400 ms | 27 times |
| 4,000 poses within half a meter and 10 degrees | 1.2 ms | 20 ms | 17 times |

- 4,000 poses within half a meter that face every way gain less: about three times.
- With a mount of 25, the two loads gained 24 and 18 times on adding up `beam_distance`'s costs. A mount costs
  one more query for each pose, to see if it's walled in.
- Built for AVX2 alone, `score` takes up to three times as long, and `score_with` a third longer.
- The largest beam model takes 0.75 s to build.

bench/main.stet times other sizes of batch.

## What's proved
These hold for every map, option, pose, scan, sensor, model and mount, within the limits that the next
section gives. proved.stet states the main ones about the real calls, and the lemmas behind them are in
core/proofs/. A lane is cut into *positions* one unit long, as [The fine print](#the-fine-print) describes.

**A distance** (`Table.distance`)
- It never panics, and it always ends. It's refused if the pose is off the map, and only then.
- It's what a walk along the pose's lane finds, starting from the middle of the pose's unit square.
- The lane has a wall exactly that many positions ahead, and none nearer. The answer is "nothing" only if
  the lane has no wall ahead.
- From inside a wall, it's zero on every heading.
- A ray never passes through a wall. If it enters one, there's an answer, which is at most about a unit
  too long (under one unit, plus 2 parts in 65,536).

Nothing limits how much *shorter* than the true ray an answer can be, since a wall anywhere across the
lane's width counts. Within a lane's width of a wall, a free pose can read zero even when it faces away.

**A score** (`Table.score` and `Table.score_with`)
- Each pose gets exactly what its single queries add up to, however large that is, and whatever else is in
  the batch. `score` adds each beam's capped, squared error, and `score_with` adds its `model.cost`.
- A pose gets no score if it or its laser is off the map, and only then.
- The scores are in the order of the poses.

**A mount** (`Table.beam_distance`, and both kinds of score)
- `beam_distance` never panics, and it always ends. It's refused if the center or the laser is off the
  map, and only then, and the refusal has the x and y that you gave.
- Otherwise it's 0 if the robot is walled in, and if not, it's the distance from the laser, along the
  pose's heading plus the offset.
- Every beam reads 0 if the center is in a wall, or if the robot's own ray enters one on the way to the
  laser. That leaves out the last 2 parts in 65,536 of the mount's length, which is the exception
  described above.
- The laser is `mount` units along the robot's heading, with x and y rounded to the nearest unit.
- With a mount, the single queries that a score adds up are `beam_distance`'s.
- A mount of 0 gives the same distances and scores as no mount.

**A model** (`CostModel.new` and `CostModel.beam`)
- It's refused for a bad number or too many bins, and for nothing else.
- For a model from `CostModel.new`, `model.cost` gives what your function returned for the two ranges'
  bins, as long as your function's answer depends only on its arguments.

**Weights** (`weights`)
- They're refused if the softness is under 1, and only then. If no pose has a score there are none,
  and otherwise there's one for each pose. Their values are only tested.

**A table** (`Table.new`)
- It's refused for a bad option, such as over 1,000,000 headings, or too large a map, and for nothing else.
- A position is blocked if any of its area is wall, and otherwise it's free.
- Pruning redundant crossings never changes an answer.

## Where the proofs stop
These things are **only tested:**
- **That building a map, a table or a model, scoring and weighing finish without a panic.** Their proofs say
  what's true when they return. Tests run them on odd inputs, and on the largest map in an optimized build.
  Running out of memory stops the program, and isn't a `BuildError`.
- **That a heading points the right way.** The proofs take each heading's rounded sine and cosine as
  given, for lanes, rays and mounts alike. Working those out is only tested, and so is `nearest_heading`.
- **That the grid is the map that you gave.** The proofs start from the `Grid`. `Grid.filled_by` is proved to
  keep its cells when `from_drawing` calls it, but not with your own function. Reading a drawing is only tested.
- **The beam model's costs,** which are compared with a plain version.
- **The values of weights:** that they're in the right proportions, are finite and never negative, add up
  to 1, never favor a higher score, and are 0 for a pose with no score. Tests try the whole range of
  scores, and 12 million at once.
- **Which error** a table or a model gets when it's refused.
- **How much memory a table takes,** and `size_in_bytes`.

Tests also compare whole queries with a plain scan that looks only at the grid, on random maps, on every
map of 3 by 3 cells and at the longest diagonal. Others follow true rays, and look for a wall at the end
of each.

These are **checked on every call,** so that a slip would be a panic and not a wrong answer:
- When a table is built: that each sine and cosine make a direction of length 1, that every wall in a lane has
  a start and an end, that those were sorted, and that the table's indexes fit in 32 bits.
- When poses are scored: that each one lies in the part of the table that's searched for it, and has a
  place for its total.

Speed isn't proved. bench/ measures it, and test/speed.sh races scores against single queries on over a
thousand loads. Which method scores a batch never changes a score.

## The fine print
**How a distance is counted.** Lanes are cut into positions one unit long. Both are counted from the map's
origin, with the heading's sine and cosine rounded to 65,536ths. A position is blocked if any of its area is
wall. A distance counts the positions from the one that holds the middle of the pose's unit square to the
first blocked one.

**Poses that are close together are ten times as quick to score.** Such a group is called a *cloud*.
- A cloud can be about 60 lanes across, and up to 1,024 cells. It's the lasers that have to be close together,
  so a long mount can spread a cloud out.
- A few strays or other clouds in the batch are split off, if the scan has 8 beams or more.
- A cloud needs each beam's range plus `max_error`, or else `max_range`, to be under about 32,000 units, and no
  possible score to pass 32 bits.
- With a model, a cloud is only two or three times as quick, and the model's `max_range` has to be under that
  limit. With a maximum of 100,000, the 4,000 close poses under [Speed](#speed) take 3.5 ms on the Xeon.

**Neighboring lanes are padded to one length,** so that a query waits for memory only once. That adds about an
eighth to a building's table, and a third or more to a small map's. It costs the most, up to 16 times for one
heading, if a few lanes cross far more walls than those beside them. The directory that says where a search
begins has at most about one entry for each gap between walls.
