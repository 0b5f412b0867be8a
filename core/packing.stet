// Prunes a set of lanes' spans, and packs what's left.

part of lanes

// Turns spans that are sorted by their starts into the gaps between them, and returns how many
// there are. Where spans touch or overlap, the crossings between them are redundant, and are
// dropped.
pub fn prune(spans: [Span], edit gaps: [Gap]) -> Size {
  require gaps.size > spans.size
  require every i in 1..spans.size { spans[i - 1].start <= spans[i].start }
  claim result <= gaps.size and is_lane(gaps[..result])

  // Exactly the same positions are blocked.
  claim every position in 0..open_stop { is_free(gaps[..result], position) != is_covered(spans, position) }

  // Every gap is written, but it's only kept if it has room in it or is the first.
  var count = 0, reached = open_start
  for at, span in spans {
    invariant count <= at and (count == 0) == (reached == open_start)
    invariant every k in 0..count { stop_of(gaps[k]) < reached and (at == spans.size or stop_of(gaps[k]) <= spans[at].start) }
    invariant count == 0 or every position in stop_of(gaps[count - 1])..reached { is_covered(spans[..at], position) }
    invariant every position in 0..open_stop { (position >= reached or is_free(gaps[..count], position)) != is_covered(spans[..at], position) }

    if span.start >= span.end { continue }
    gaps[count] = gap_between(reached, span.start)
    count += Int((span.start > reached) | (reached == open_start))
    reached = max(reached, span.end)
  }

  gaps[count] = gap_between(reached, open_stop)
  count + 1
}

// Each lane's spans have to be sorted. Only positions below position_count can be looked from.
pub simd fn Lanes.of(spans: Spans, position_count: u16) -> Lanes {
  tested claim every lane in 0..spans.lane_count() {
    has_same_walls(result.lane(lane), spans.lane(lane))
  }

  // Each lane has room here for one more gap than it has spans.
  lane_count = spans.lane_count()
  var pruned = List<Gap>.filled(spans.items.size + lane_count, 0)
  sizes = List.filled_by(lane_count, lane => {
    prune(spans.lane(lane), edit pruned[spans.bounds[lane] + lane..])
  })

  lengths = sizes.chunks(bundle_size).map(bundle => bundle.max() else 0)
  block_shift = block_shift_for(sizes, position_count)
  block_count = max(Int(position_count).ceil_div(1 << block_shift), 1)
  var gaps = List<Gap>(), directory = List<u32>(), greatest = List<Gap>()
  gaps.reserve_exact(bundle_size * lengths.sum() + window)
  directory.reserve_exact(lengths.size * (1 + block_count))

  for bundle, length in lengths {
    first = gaps.size
    for lane in bundle * bundle_size..min((bundle + 1) * bundle_size, lane_count) {
      gaps.extend(pruned[spans.bounds[lane] + lane..][..sizes[lane]])
      gaps.grow_by(length - sizes[lane], padding)
    }

    greatest.clear()
    greatest.grow_by(length, 0)
    for lane in gaps[first..].chunks(length) { raise_to(edit greatest, lane) }

    // A search can skip as many gaps as every lane of the bundle has before the block.
    directory.push(u32(length))
    var skip = 0
    for block in 0..block_count {
      while stop_of(greatest[skip]) < block << block_shift { skip += 1 }
      directory.push(u32(first + skip))
    }
  }

  gaps.grow_by(window, padding)
  Lanes { gaps, directory, record_size: 1 + block_count, block_shift, lane_count, position_count }
}

inline fn raise_to(edit greatest: [Gap], gaps: [Gap]) {
  require gaps.size == greatest.size

  for at, gap in gaps { greatest[at] = max(greatest[at], gap) }
}

// Makes the blocks short enough that a typical one fills under half a window. Few searches then
// need more than one.
fn block_shift_for(sizes: [Size], position_count: u16) -> Shift {
  // Long lanes are searched more often than short ones, so they count for more.
  typical = max(sizes.sum(size => size * size) / max(sizes.sum(), 1), 1)
  Shift(min((Int(position_count) * (window / 2) / typical / 2).bit_width(), 16))
}
