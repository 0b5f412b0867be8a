// Sorted crossing positions for a set of parallel lanes, and the search through them. There's no
// geometry here: a lane is just a row of positions, each of which is blocked or free.

pub type Position = u16 where it < 0xffff

// The positions in start..end are blocked.
pub data Span { start: Position, end: Position }

// Turns spans that are sorted by their starts into crossings, which alternately enter and leave a
// wall. Where spans touch or overlap, the crossings between them are redundant, and are dropped.
pub fn prune(spans: [Span]) -> List<Position> {
  var crossings = List<Position>()
  for span in spans {
    if span.start >= span.end { continue }
    if crossings.last() is some(end) and span.start <= end {
      crossings[crossings.size - 1] = max(end, span.end)
    } else {
      crossings.extend([span.start, span.end])
    }
  }

  crossings
}

// Lane i's crossings are crossings[starts[i]..starts[i + 1]].
pub type Lanes { starts: List<u32>, crossings: List<Position> }

// How many positions away the nearest blocked one is, in each direction along a lane.
pub data Sight { ahead: u16?, behind: u16? }

// Prunes each lane's spans, and packs what's left.
pub fn Lanes.of(lanes: [List<Span>]) -> Lanes {
  var starts: List<u32> = [0], crossings = List<Position>()
  for spans in lanes {
    crossings.extend(prune(spans))
    starts.push(u32(crossings.size))
  }

  Lanes { starts, crossings }
}

pub fn Lanes.size_in_bytes(self) -> Int { 4 * @starts.size + 2 * @crossings.size }

pub fn Lanes.look(self, lane: Size, position: Position) -> Sight {
  crossings = @crossings[@starts[lane]..@starts[lane + 1]]
  passed = crossings.partition_point(crossing => crossing <= position)
  if passed % 2 == 1 { return Sight { ahead: 0, behind: 0 } }

  // A crossing that leaves a wall is one past the wall's last position.
  Sight {
    ahead: crossings.get(passed).map(crossing => crossing - position),
    behind: crossings.get(passed - 1).map(crossing => position - crossing + 1),
  }
}
