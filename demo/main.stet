// A lost robot takes one laser scan, and works out where in an apartment it is.

import math { tau }
import random
import walls { Beam, Grid, Options, Pose, Sensor, Table }

const apartment = """
  ################################################
  #              #                  #            #
  #  ####        #                  #      ###   #
  #  ####                                  ###   #
  #                      ##                      #
  #              #       ##         #            #
  #              #                  #######   ####
  ######   #######                               #
  #                                   #          #
  #                                    #         #
  #    #                                #        #
  #    #          ######                 #       #
  #    #          #    #                         #
  ##########################    ##################
  """

// A cell is 20 cm wide, so distances are in centimeters, and a heading is a degree.
const cell_size = 20

// The laser reaches 6 m. A reading that's off by more than 40 cm is probably a passer-by.
const sensor = Sensor { max_range: 600, max_error: 40 }

// Stands in for a real laser, which sweeps 270 degrees and is off by a few centimeters.
fn take_scan(table: Table, robot: Pose) -> List<Beam> {
  var rng = random.new(7), scan = List<Beam>()
  for offset in -135..=135 by 5 {
    distance = table.distance(Pose { ..robot, heading: robot.heading + offset })
    scan.push(Beam {
      offset,
      range: distance.map(exact => u32((exact + rng.between(-3, 3)).abs())),
    })
  }

  scan
}

// Returns a guess every 10 cm and every 2 degrees.
fn all_guesses(grid: Grid) -> List<Pose> {
  var guesses = List<Pose>()
  for y in 0..grid.height * cell_size by 10 {
    for x in 0..grid.width * cell_size by 10 {
      for heading in 0..360 by 2 { guesses.push(Pose { x, y, heading }) }
    }
  }

  guesses
}

// Draws the map, with R for the pose and * where its beams would end.
fn draw(grid: Grid, pose: Pose, scan: [Beam]) {
  var marks = Map<(Int, Int), Char>()
  for beam in scan {
    range = beam.range else continue
    angle = tau * F64(pose.heading + beam.offset) / 360.0
    x = (F64(pose.x) + F64(range + 5) * angle.cos()).to_int() else continue
    y = (F64(pose.y) + F64(range + 5) * angle.sin()).to_int() else continue
    marks[(x / cell_size, y / cell_size)] = '*'
  }

  marks[(pose.x / cell_size, pose.y / cell_size)] = 'R'
  for row in 0..grid.height {
    var line = ""
    for column in 0..grid.width {
      line.push_char(
        marks.get((column, row)) else if grid.is_wall(column, row) { '#' } else { ' ' }
      )
    }

    Console.print(line)
  }
}

fn describe(pose: Pose) -> Text { "({pose.x}, {pose.y}) cm, facing {pose.heading} degrees" }

fn main() {
  grid = Grid.from_drawing(apartment)
  table = Table.new(grid, Options { cell_size, heading_count: 360, lane_width: 4 })

  robot = Pose { x: 562, y: 171, heading: 200 }
  scan = take_scan(table, robot)

  guesses = all_guesses(grid)
  scores = table.score(guesses, scan, sensor)
  best = scores.find_min_by(score => score else Int.max_value()) else panic("there are guesses")

  draw(grid, guesses[best], scan)
  Console.print("Scored {guesses.size.with_commas()} guesses against {scan.size} beams.")
  Console.print("The best guess is {describe(guesses[best])}.")
  Console.print("The robot is at   {describe(robot)}.")
}
