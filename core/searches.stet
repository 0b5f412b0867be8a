// Many searches of one set of lanes. Each step is taken by all of them before the next begins, so
// that the arithmetic is done in vectors and the reads from memory overlap.

part of lanes

// How many searches a vector holds.
pub const vector_size = 16

// How many positions away the nearest blocked one is, in each direction along a lane. These aren't
// optional, so that they fit in vectors.
pub data Sight { ahead: u32, behind: u32 }

// The distance when no position is blocked. No sensor's range is longer.
pub const nothing = u32.max_value()

// Each list has an item for each search, and goes on for at least a vector past `size`.
pub type Searches {
  pub readonly size: Size = 0,
  // Where the search's bundle and block are in the directory, and which lane it's in.
  records: List<u32> = [],
  entries: List<u32> = [],
  lane_numbers: List<u32> = [],
  keys: List<u32> = [],
  found: List<Gap> = [],
  // How many gaps of the next set of lanes have been fetched into the cache.
  fetched: Size = 0,
}

pub fn Searches.new() -> Searches { Searches {} }

pub fn Searches.clear(edit self) { @size = 0 }

// Call this on moving to another set of lanes.
pub fn Searches.start_over(edit self) { (@size, @fetched) = (0, 0) }

// Adds `count` searches. It asks for whole vectors of places, and drops those past the count.
pub inline fn Searches.add(edit self, lanes: Lanes, count: Size, place_at: fn(Int) -> Place) {
  size = count.round_up(vector_size)
  if @keys.size < @size + size + vector_size { @grow_to(@size + size + vector_size) }

  edit records = @records[@size..][..size]
  edit entries = @entries[@size..][..size]
  edit lane_numbers = @lane_numbers[@size..][..size]
  edit keys = @keys[@size..][..size]
  (record_size, shift) = (u32(lanes.record_size), lanes.block_shift)
  (lane_count, position_count) = (u32(lanes.lane_count), u32(lanes.position_count))
  var is_outside = [u32(0); vector_size]
  for vector in 0..size / vector_size {
    for item in 0..vector_size {
      k = vector * vector_size + item
      place = place_at(k)
      (lane, position) = (u32(place.lane), u32(place.position))
      is_outside[item] |= u32(lane >= lane_count) | u32(position >= position_count)

      // There are a few thousand records at most, of a few thousand entries, so nothing wraps.
      records[k] = lane / bundle_size *% record_size
      entries[k] = records[k] +% 1 +% (position >> shift)
      lane_numbers[k] = lane
      keys[k] = key_of(position)
    }
  }

  if is_outside != [0; vector_size] { panic("every place is in the lanes") }
  @size += count
}

fn Searches.grow_to(edit self, size: Size) {
  @records.grow_to(size, 0)
  @entries.grow_to(size, 0)
  @lane_numbers.grow_to(size, 0)
  @keys.grow_to(size, 0)
  @found.grow_to(size, 0)
}

// Makes the searches. Meanwhile it fetches a little of the lanes that will be searched next, since
// reading those in order is much quicker than waiting for each when it's needed.
pub simd fn Searches.run(edit self, lanes: Lanes, next: Lanes) {
  simd512.enable()
  (records, entries, lane_numbers) = (@records[..@size], @entries[..@size], @lane_numbers[..@size])
  (keys, gaps, directory) = (@keys[..@size], lanes.gaps[..], lanes.directory[..])
  edit found = @found[..@size]

  // For now, `found` holds where each window starts. That's an index of a gap, so it doesn't wrap.
  for k in 0..found.size {
    at = directory[entries[k]] +% (lane_numbers[k] % bundle_size) *% directory[records[k]]
    gaps.prefetch(at)
    gaps.prefetch(Int(at) + window - 1)
    found[k] = at
  }

  upcoming = next.gaps[min(@fetched, next.gaps.size)..]
  pace = if upcoming.is_empty() { 0 } else { 3 }
  for k in 0..found.size {
    upcoming.prefetch(k * pace)
    (near, key) = (gaps[found[k]..][..window], keys[k])
    stop_later = masks.bitmask_x16(j => near[j] > key)
    found[k] = near[masks.first_set_bit(stop_later | (1 << (window - 1)))]
  }

  @fetched += found.size * pace
  @search_further(lanes)
}

// A window that stops short of its position gives its last gap, so that the loop above needn't
// branch. This finds those, a vector at a time, and makes a full search for each.
inline fn Searches.search_further(edit self, lanes: Lanes) {
  for first in 0..@size by vector_size {
    (found, keys) = (@found[first..][..vector_size], @keys[first..][..vector_size])
    var short = u64(masks.bitmask_x16(item => found[item] <= keys[item]))
    short &= (u64(1) << min(@size - first, vector_size)) - 1
    while short != 0 {
      k = first + masks.first_set_bit(short)
      @found[k] = lanes.gaps[lanes.search(@place_of(k))]
      short = masks.clear_first_set_bit(short)
    }
  }
}

inline fn Searches.place_of(self, k: Int) -> Place {
  Place { lane: @lane_numbers[k], position: @keys[k] >> 16 }
}

// Visits the results of `count` searches, numbered from `first`. The count has to be whole vectors,
// and the sights past those that were added mean nothing.
pub inline fn Searches.each_sight(self, first: Size, count: Size, visit: fn(Int, Sight)) {
  (found, keys) = (@found[first..][..count], @keys[first..][..count])
  for vector in 0..count / vector_size {
    for item in 0..vector_size {
      k = vector * vector_size + item
      (start, stop, position) = (found[k] & 0xffff, found[k] >> 16, keys[k] >> 16)
      ahead = if stop == open_stop { nothing } else { stop -% position }
      behind = if start == open_start { nothing } else { position -% start +% 1 }
      is_free = start <= position
      visit(k, Sight {
        ahead: if is_free { ahead } else { 0 },
        behind: if is_free { behind } else { 0 },
      })
    }
  }
}
