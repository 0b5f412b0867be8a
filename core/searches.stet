// Many searches of one set of lanes. Each step is taken by all of them before the next begins, so
// that the arithmetic is done in vectors and the reads from memory overlap.

part of lanes

// How many searches a vector holds.
pub const vector_size = 16

pub type Vector = [u32; vector_size]

// How many positions away the nearest blocked one is, in each direction along a lane. These aren't
// optional, so that they fit in vectors.
pub data Sight { ahead: u32, behind: u32 }

// The distance when no position is blocked. No sensor's range is longer.
pub const nothing = u32.max_value()

// Each list has an item for each search, and goes on for at least a vector past `size`.
pub type Searches {
  pub readonly size: Size = 0,
  // Where the search's bundle and block are in the directory, and which lane it's in.
  records: List<u32> = [],
  entries: List<u32> = [],
  lane_numbers: List<u32> = [],
  keys: List<u32> = [],
  found: List<Gap> = [],
  // How many gaps of the next set of lanes have been fetched into the cache.
  fetched: Size = 0,
}
  claim @size <= @keys.size
  claim @records.size == @keys.size and @entries.size == @keys.size
  claim @lane_numbers.size == @keys.size and @found.size == @keys.size

pub fn Searches.new() -> Searches { Searches {} }

pub fn Searches.clear(edit self) { @size = 0 }

// Call this on moving to another set of lanes.
pub fn Searches.start_over(edit self) { (@size, @fetched) = (0, 0) }

// Adds `count` searches. It asks for whole vectors of places, and drops those past the count.
internal inline fn Searches.add(edit self, lanes: Lanes, count: Size, place_at: fn(Int) -> Place) {
  proved require @are_for(lanes)
  claim @are_for(lanes) and @size == old @size + count
  claim every k in 0..old @size { @place_of(k) == (old self).place_of(k) }
  claim every k in 0..count { @place_of(old @size + k) == place_at(k) }

  size = count.round_up(vector_size)
  if @keys.size < @size + size + vector_size { @grow_to(@size + size + vector_size) }

  edit records = @records[@size..][..size]
  edit entries = @entries[@size..][..size]
  edit lane_numbers = @lane_numbers[@size..][..size]
  edit keys = @keys[@size..][..size]
  (record_size, shift) = (u32(lanes.record_size), lanes.block_shift)
  (lane_count, position_count) = (u32(lanes.lane_count), u32(lanes.position_count))
  var is_outside = [u32(0); vector_size]
  for vector in 0..size / vector_size {
    for item in 0..vector_size {
      invariant if is_outside == [0; vector_size] {
        every k in 0..vector * vector_size + item {
          lanes.is_request(place_at(k), records[k], entries[k], lane_numbers[k], keys[k])
        }
      }

      k = vector * vector_size + item
      place = place_at(k)
      (lane, position) = (u32(place.lane), u32(place.position))
      is_outside[item] |= u32(lane >= lane_count) | u32(position >= position_count)

      // This is the first half of `Lanes.window_start`, in 32 bits so that it fits vectors. `run`
      // does the rest.
      records[k] = lane / bundle_size *% record_size
      entries[k] = records[k] +% 1 +% (position >> shift)
      lane_numbers[k] = lane
      keys[k] = key_of(position)
    }
  }

  if is_outside != [0; vector_size] { panic("every place is in the lanes") }
  @size += count
}

fn Searches.grow_to(edit self, size: Size) {
  claim @size == old @size and @keys.size >= size
  claim every k in 0..@size {
    @records[k] == (old @records)[k]
      and @entries[k] == (old @entries)[k]
      and @lane_numbers[k] == (old @lane_numbers)[k]
      and @keys[k] == (old @keys)[k]
  }

  @records.grow_to(size, 0)
  @entries.grow_to(size, 0)
  @lane_numbers.grow_to(size, 0)
  @keys.grow_to(size, 0)
  @found.grow_to(size, 0)
}

// Makes the searches. Meanwhile it fetches a little of the lanes that will be searched next, since
// reading those in order is much quicker than waiting for each when it's needed.
internal simd fn Searches.run(edit self, lanes: Lanes, next: Lanes) {
  proved require @are_for(lanes)
  claim @size == old @size

  // Each search sees what a plain scan from its place would, in both directions.
  claim every k in 0..@size { @sight(k) == lanes.sight((old self).place_of(k)) }

  simd512.enable()
  (records, entries, lane_numbers) = (@records[..@size], @entries[..@size], @lane_numbers[..@size])
  (keys, gaps, directory) = (@keys[..@size], lanes.gaps[..], lanes.directory[..])
  edit found = @found[..@size]

  // For now, `found` holds where each window starts.
  for k in 0..found.size {
    invariant every done in 0..k { found[done] == lanes.window_of((old self).place_of(done)) }

    proof window_is_safe(lanes, (old self).place_of(k))
    at = directory[entries[k]] +% (lane_numbers[k] % bundle_size) *% directory[records[k]]
    gaps.prefetch(at)
    gaps.prefetch(Int(at) + window - 1)
    found[k] = at
  }

  upcoming = next.gaps[min(@fetched, next.gaps.size)..]
  pace = if upcoming.is_empty() { 0 } else { 3 }
  for k in 0..found.size {
    invariant every later in k..found.size {
      found[later] == lanes.window_of((old self).place_of(later))
    }

    // A search either has its gap, or has one that shows that its window stopped short.
    invariant every done in 0..k {
      found[done] <= keys[done] or lanes.is_gap_for((old self).place_of(done), found[done])
    }

    upcoming.prefetch(k * pace)
    spec at = Int(found[k])
    pick = pick_in_window(gaps[found[k]..][..window], keys[k])
    found[k] = gaps[found[k]..][..window][pick]
    proof if found[k] > keys[k] {
      window_is_safe(lanes, (old self).place_of(k))
      found_gap_gives_sight(lanes, (old self).place_of(k), at + pick)
    }
  }

  @fetched += found.size * pace
  @search_further(lanes)
}

// Returns the index of the first gap that's past the key, or else of the last one.
inline fn pick_in_window(near: [Gap], key: u32) -> Int {
  require near.size == window
  claim 0 <= result < window and (result == 0 or near[result - 1] <= key)

  masks.first_set_bit(masks.bitmask_x16(j => near[j] > key) | (1 << (window - 1)))
}

// A window that stops short of its position gives its last gap, so that the loop above needn't
// branch. This finds those, a vector at a time, and makes a full search for each.
inline fn Searches.search_further(edit self, lanes: Lanes) {
  proved require @are_for(lanes)
  proved require every k in 0..@size {
    @found[k] <= @keys[k] or lanes.is_gap_for(@place_of(k), @found[k])
  }

  claim @size == old @size and @keys == old @keys
  claim every k in 0..@size { lanes.is_gap_for((old self).place_of(k), @found[k]) }

  for first in 0..@size by vector_size {
    invariant every k in 0..@size {
      (k >= first and @found[k] <= @keys[k]) or lanes.is_gap_for((old self).place_of(k), @found[k])
    }

    (found, keys) = (@found[first..][..vector_size], @keys[first..][..vector_size])
    var short = u64(masks.bitmask_x16(item => found[item] <= keys[item]))
    short &= (u64(1) << min(@size - first, vector_size)) - 1
    while short != 0 {
      invariant every k in 0..@size {
        (k >= first + vector_size and @found[k] <= @keys[k])
          or (first <= k < first + vector_size and has_bit(short, k - first))
          or lanes.is_gap_for((old self).place_of(k), @found[k])
      }

      k = first + masks.first_set_bit(short)
      at = lanes.search(@place_of(k))
      proof found_gap_gives_sight(lanes, @place_of(k), at)
      @found[k] = lanes.gaps[at]
      short = masks.clear_first_set_bit(short)
    }
  }
}

pub inline fn Searches.place_of(self, k: Int) -> Place {
  require 0 <= k < @keys.size
  claim never panics

  Place { lane: @lane_numbers[k], position: @keys[k] >> 16 }
}

// Combines each total with a search's sight, from search `first` on. The totals have to be whole
// vectors, and the sights past those that were added mean nothing.
internal inline fn Searches.add_sights<Total: Plain>(
  self,
  first: Size,
  edit totals: [Total],
  add: pure fn(Total, Sight) -> Total,
) {
  proved require totals.size % vector_size == 0
  claim first + totals.size <= @found.size
  claim every k, total in totals { identical(total, add((old totals)[k], @sight(first + k))) }

  (found, keys) = (@found[first..][..totals.size], @keys[first..][..totals.size])
  for vector in 0..totals.size / vector_size {
    invariant every k, total in totals {
      identical(
        total,
        if k < vector * vector_size {
          add((old totals)[k], @sight(first + k))
        } else {
          (old totals)[k]
        },
      )
    }

    for item in 0..vector_size {
      k = vector * vector_size + item
      totals[k] = add(totals[k], sight_of(found[k], keys[k]))
    }
  }
}

// Returns the distances ahead and behind for a vector of searches, from search `first` on.
internal inline fn Searches.sights(self, first: Size) -> (Vector, Vector) {
  claim every k in 0..vector_size {
    Sight { ahead: result.0[k], behind: result.1[k] } == @sight(first + k)
  }

  (found, keys) = (@found[first..][..vector_size], @keys[first..][..vector_size])
  var ahead = [u32(0); vector_size], behind = [u32(0); vector_size]
  for k in 0..vector_size {
    sight = sight_of(found[k], keys[k])
    (ahead[k], behind[k]) = (sight.ahead, sight.behind)
  }

  (ahead, behind)
}

// Makes one search, and looks both ways without a branch.
internal inline fn Lanes.sight_at(self, place: Place) -> Sight {
  require place.lane < @lane_count, place.position < @position_count
  claim result == @sight(place)

  at = @find(place)
  proof found_gap_gives_sight(self, place, at)
  sight_of(@gaps[at], key_of(u32(place.position)))
}

inline fn sight_of(gap: Gap, key: u32) -> Sight {
  (start, stop, position) = (gap & 0xffff, gap >> 16, key >> 16)
  ahead = if stop == open_stop { nothing } else { stop -% position }
  behind = if start == open_start { nothing } else { position -% start +% 1 }
  is_free = start <= position
  Sight { ahead: if is_free { ahead } else { 0 }, behind: if is_free { behind } else { 0 } }
}

// What a plain scan sees from a place.
pub spec fn Lanes.sight(self, place: Place) -> Sight {
  Sight {
    ahead: u32(@scan(place, false) else nothing),
    behind: u32(@scan(place, true) else nothing),
  }
}

// What `add_sights` reads for a search.
pub spec fn Searches.sight(self, k: Int) -> Sight {
  if 0 <= k < @found.size { sight_of(@found[k], @keys[k]) } else { Sight { ahead: 0, behind: 0 } }
}

// Whether the searches so far were all added for these lanes.
pub spec fn Searches.are_for(self, lanes: Lanes) -> Bool {
  every k in 0..@size {
    lanes.is_request(@place_of(k), @records[k], @entries[k], @lane_numbers[k], @keys[k])
  }
}

// This arithmetic is exact, where the code's wraps.
spec fn Lanes.is_request(self, place: Place, record: u32, entry: u32, lane: u32, key: u32) -> Bool {
  @has(place)
    and record == place.lane / bundle_size * @record_size
    and entry == record + 1 + (place.position >> @block_shift)
    and lane == place.lane
    and key == place.position * 0x1_0000 + 0xffff
}

spec fn Lanes.is_gap_for(self, place: Place, gap: Gap) -> Bool {
  sight_of(gap, u32(place.position * 0x1_0000 + 0xffff)) == @sight(place)
}

proof fn found_gap_gives_sight(lanes: Lanes, place: Place, at: Int) {
  require lanes.is_found(place, at)
  claim lanes.is_gap_for(place, lanes.gaps[at])

  found_gap_gives_scan(lanes, place, at)
}
