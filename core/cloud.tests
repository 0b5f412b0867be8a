import random

import ./axis { Axis, Bearing, Extent }
import ./batch { Area }
import ./pose { Pose }
import ./scan { Beam, Sensor }

fn fan_of(scan: [Beam], max_range: u32, max_error: u16) -> Fan {
  Fan.of(scan, :squared(Sensor { max_range, max_error }), 8)
}

test "a cloud may be 63 lanes across, unless its numbers wouldn't fit" {
  nothing_hit = [Beam { offset: 0, range: none }]
  expect longest_diagonal(fan_of(nothing_hit, 3000, 50), 5) == 314
  expect longest_diagonal(fan_of(nothing_hit, 3000, 50), 30_000) == 2764
  expect longest_diagonal(fan_of(nothing_hit, 32_760, 50), 5) == 10
  expect longest_diagonal(fan_of(nothing_hit, 32_768, 50), 5) is none
  expect longest_diagonal(fan_of(nothing_hit.repeat(5), 30_000, 30_000), 5) is none
}

// The largest map, so that every sum is as large as it gets.
const side = 46_315

test "a row of poses is located as each would be alone, even in the largest cloud" (seed: u32) {
  var rng = random.new(seed)
  lane_width = Length(1 + rng.below(rng.choice([8, 600, 32_000]) else 1))
  diagonal =
    longest_diagonal(fan_of([], 0, 0), lane_width) else panic("the lanes are narrow enough")
  width = rng.below(diagonal)
  height = ((diagonal - 1).pow(2) - width * width).isqrt()
  (left, top) = (rng.below(side - width), rng.below(side - height))
  poses = List.filled_by(row_size, k => {
    x = if k < 4 { k % 2 * width } else { rng.between(0, width) }
    y = if k < 4 { k / 2 * height } else { rng.between(0, height) }
    Pose { x: left + x, y: top + y, heading: 0 }
  })

  batch = Batch.of(poses, Extent { width: side, height: side }, fan_of([], 0, 0))
    else panic("they're on the map")
  expect batch.bounds == Area { left, top, right: left + width, bottom: top + height }

  // Multiples of 30 degrees have steps that are exactly half a unit.
  for heading in 0..60 {
    axis = Axis.new(Bearing.of(heading, 120), Extent { width: side, height: side }, lane_width)
    frame = axis.frame(batch.bounds)
    expect frame.high.lane - frame.low.lane < wide_patch

    var row = Row.of(batch, 0)
    row.project_wholes(frame)
    (lanes, positions) = row.locate(frame)
    for k, pose in poses {
      place = axis.locate(u64(pose.x), u64(pose.y))
      expect frame.low.lane <= place.lane <= frame.high.lane
      expect frame.low.position <= place.position <= frame.high.position
      expect lanes[k] == place.lane - frame.low.lane
      expect positions[k]
        == place.position + middle - (frame.low.position + frame.high.position) / 2
    }
  }
}
