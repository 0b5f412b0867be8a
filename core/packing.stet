// Prunes a set of lanes' spans, and packs what's left.

part of lanes

// Turns spans that are sorted by their starts into the gaps between them, and returns how many
// there are. It drops the redundant crossings, which are where spans touch or overlap.
pub fn prune(spans: [Span], edit gaps: [Gap]) -> Size {
  require gaps.size > spans.size
  require every i in 1..spans.size { spans[i - 1].start <= spans[i].start }
  claim result <= gaps.size and is_lane(gaps[..result])

  // Exactly the same positions are blocked.
  claim has_same_walls(gaps[..result], spans)

  // Every gap is written, but it's only kept if it has room in it or is the first.
  var count = 0, reached = open_start
  for at, span in spans {
    invariant every k in 0..count {
      stop_of(gaps[k]) < reached and (at == spans.size or stop_of(gaps[k]) <= spans[at].start)
    }

    invariant every position in 0..open_stop {
      (position >= reached or is_free(gaps[..count], position)) != is_covered(spans[..at], position)
    }

    if span.start >= span.end { continue }
    gaps[count] = gap_between(reached, span.start)
    count += Int((span.start > reached) | (reached == open_start))
    reached = max(reached, span.end)
  }

  gaps[count] = gap_between(reached, open_stop)
  count + 1
}

// Every lane's gaps, before they're padded. Lane i's are gaps[bounds[i]..bounds[i + 1]].
type Pruned { gaps: List<Gap>, bounds: List<Size> }
  claim @bounds.size > 0 and every lane in 0..@bounds.size - 1 {
    @bounds[lane] <= @bounds[lane + 1] <= @gaps.size
      and is_lane(@gaps[@bounds[lane]..@bounds[lane + 1]])
  }

fn Pruned.lane(self, lane: Int) -> [Gap] { @gaps[@bounds[lane]..@bounds[lane + 1]] }

fn Pruned.of(spans: Spans) -> Pruned {
  claim result.bounds.size == spans.bounds.size
  claim every lane in 0..spans.lane_count() { has_same_walls(result.lane(lane), spans.lane(lane)) }

  // A lane has at most one more gap than it has spans.
  var gaps = List<Gap>.filled(spans.items.size + spans.lane_count(), 0)
  var bounds = List<Size>.filled(spans.bounds.size, 0)
  for lane in 0..spans.lane_count() {
    invariant every done in 0..lane {
      bounds[done] <= bounds[done + 1] <= bounds[lane] <= gaps.size
    }

    invariant every done in 0..lane { is_lane(gaps[bounds[done]..bounds[done + 1]]) }
    invariant every done in 0..lane {
      has_same_walls(gaps[bounds[done]..bounds[done + 1]], spans.lane(done))
    }

    bounds[lane + 1] = bounds[lane] + prune(spans.lane(lane), edit gaps[bounds[lane]..])
  }

  Pruned { gaps, bounds }
}

// Each lane's spans have to be sorted. Only positions below position_count can be looked from.
pub simd fn Lanes.of(spans: Spans, position_count: u16) -> Lanes {
  claim result.lane_count == spans.lane_count() and result.position_count == position_count
  claim every lane in 0..spans.lane_count() { has_same_walls(result.lane(lane), spans.lane(lane)) }

  pruned = Pruned.of(spans)
  sizes = List.filled_by(spans.lane_count(), lane => pruned.lane(lane).size)
  block_shift = block_shift_for(sizes, position_count)
  record_size = 1 + max(Int(position_count).ceil_div(1 << block_shift), 1)

  var gaps = List<Gap>(), directory = List<u32>()
  gaps.reserve_exact(
    sizes.chunks(bundle_size).map(it => it.size * (it.max() else 0)).sum() + window
  )
  directory.reserve_exact(sizes.size.ceil_div(bundle_size) * record_size)
  gaps.grow_by(window, padding)

  var lanes = Lanes { gaps, directory, record_size, block_shift, lane_count: 0, position_count }
  while lanes.lane_count < sizes.size {
    invariant lanes.lane_count <= sizes.size and lanes.position_count == position_count
    invariant lanes.lane_count == sizes.size or lanes.lane_count % bundle_size == 0
    invariant every lane in 0..lanes.lane_count { is_padded(lanes.lane(lane), pruned.lane(lane)) }

    lanes.add_bundle(pruned, min(sizes.size - lanes.lane_count, bundle_size))
  }

  prove every lane in 0..sizes.size { has_same_walls(lanes.lane(lane), spans.lane(lane)) } by {
    padding_is_harmless(lanes.lane(lane), pruned.lane(lane))
  }

  lanes
}

// Packs the next `count` lanes.
inline fn Lanes.add_bundle(edit self, pruned: Pruned, count: Size) {
  require @lane_count % bundle_size == 0,
    1 <= count <= bundle_size,
    @lane_count + count < pruned.bounds.size
  claim @lane_count == old @lane_count + count and @position_count == old @position_count
  claim every lane in 0..old @lane_count { @lane(lane) == (old self).lane(lane) }
  claim every lane in old @lane_count..@lane_count { is_padded(@lane(lane), pruned.lane(lane)) }

  spec before = self
  first = @gaps.size - window
  @gaps.truncate(first)
  length = add_padded(edit @gaps, pruned, @lane_count, count)
  add_record(edit @directory, @gaps, first, length, count, @record_size - 1, @block_shift)
  spec filled = @gaps
  @gaps.grow_by(window, padding)
  @lane_count += count
  if max(@gaps.size, @directory.size) > u32.max_value() { panic("a view's indexes fit in 32 bits") }

  prove every lane in 0..before.lane_count {
    @has_packed(lane) and @lane(lane) == before.lane(lane)
  }

  prove every lane in before.lane_count..@lane_count {
    @has_packed(lane) and is_padded(@lane(lane), pruned.lane(lane))
  } by {
    member_may_use(
      filled,
      first,
      length,
      count,
      lane - before.lane_count,
      @directory[before.directory.size..],
      @block_shift,
    )
  }
}

// Adds some lanes, each padded to the length of the longest, and returns that length.
inline fn add_padded(edit gaps: List<Gap>, pruned: Pruned, first_lane: Size, count: Size) -> Size {
  require count > 0, first_lane + count < pruned.bounds.size
  claim result > 0
    and gaps.size == old gaps.size + count * result
    and gaps[..old gaps.size] == old gaps
  claim every member in 0..count {
    is_padded(member_of(gaps, old gaps.size, result, member), pruned.lane(first_lane + member))
  }

  var length = 0
  for member in 0..count {
    invariant every done in 0..member { pruned.lane(first_lane + done).size <= length }

    length = max(length, pruned.lane(first_lane + member).size)
  }

  for member in 0..count {
    invariant gaps.size == old gaps.size + member * length and gaps[..old gaps.size] == old gaps
    invariant every done in 0..member {
      is_padded(member_of(gaps, old gaps.size, length, done), pruned.lane(first_lane + done))
    }

    lane = pruned.lane(first_lane + member)
    gaps.extend(lane)
    gaps.grow_by(length - lane.size, padding)
  }

  length
}

inline fn member_of(gaps: [Gap], first: Int, length: Int, member: Int) -> [Gap] {
  gaps[first + member * length..first + member * length + length]
}

// A search can skip as many gaps as every lane of the bundle has before the block.
inline fn add_record(
  edit directory: List<u32>,
  gaps: [Gap],
  first: Size,
  length: Size,
  count: Size,
  block_count: Size,
  block_shift: Shift,
) {
  require length > 0, block_count > 0, first + count * length <= gaps.size
  claim directory.size == old directory.size + 1 + block_count
    and directory[..old directory.size] == old directory
  claim directory[old directory.size] == length and directory[old directory.size + 1] == first
  claim all_may_use(gaps, first, length, count, directory[old directory.size..], block_shift)

  var greatest = List<Gap>.filled(length, 0)
  for member in 0..count {
    invariant every done in 0..member {
      every at in 0..length { member_of(gaps, first, length, done)[at] <= greatest[at] }
    }

    raise_to(edit greatest, member_of(gaps, first, length, member))
  }

  directory.push(u32(length))
  var skip = 0
  for block in 0..block_count {
    invariant block == 0 or directory[old directory.size + 1] == first
    invariant skip == 0 or stop_of(greatest[skip - 1]) <= block << block_shift

    while stop_of(greatest[skip]) < block << block_shift { skip += 1 }
    directory.push(u32(first + skip))
  }
}

inline fn raise_to(edit greatest: [Gap], gaps: [Gap]) {
  require gaps.size == greatest.size
  claim every at, gap in gaps { greatest[at] == max((old greatest)[at], gap) }

  for at, gap in gaps { greatest[at] = max(greatest[at], gap) }
}

// Makes the blocks short enough that a typical one fills under half a window. Few searches then
// need more than one.
fn block_shift_for(sizes: [Int], position_count: u16) -> Shift {
  // Long lanes are searched more often than short ones, so they count for more. But every bundle
  // has an entry for each block, so a few long lanes mustn't make the directory outgrow the gaps.
  gap_count = max(sizes.sum(), 1)
  average_bundle = bundle_size * gap_count / max(sizes.size, 1)
  typical = max(min(sizes.sum(size => size * size) / gap_count, average_bundle), 1)
  Shift(min((Int(position_count) * (window / 2) / typical / 2).bit_width(), 16))
}

spec fn is_padded(padded: [Gap], gaps: [Gap]) -> Bool {
  gaps.size <= padded.size and every at, gap in padded {
    gap == if at < gaps.size { gaps[at] } else { padding }
  }
}

proof fn padding_is_harmless(padded: [Gap], gaps: [Gap]) {
  require is_padded(padded, gaps), is_lane(gaps)
  claim is_lane(padded)
  claim every position in 0..open_stop { is_free(padded, position) == is_free(gaps, position) }
}

spec fn all_may_use(
  gaps: [Gap],
  first: Int,
  length: Int,
  count: Int,
  record: [u32],
  shift: Shift,
) -> Bool {
  every member in 0..count {
    may_use(member_of(gaps, first, length, member), record, shift)
  }
}

proof fn member_may_use(
  gaps: [Gap],
  first: Size,
  length: Size,
  count: Size,
  member: Int,
  record: [u32],
  shift: Shift,
) {
  require 0 <= member < count,
    gaps.size <= Size.max_items(),
    first + count * length <= gaps.size,
    all_may_use(gaps, first, length, count, record, shift)
  claim may_use(member_of(gaps, first, length, member), record, shift)
}
