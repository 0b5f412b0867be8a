// Sorted crossing positions for a set of parallel lanes, and the search through them. There's no
// geometry here: a lane is just a row of positions, each of which is blocked or free.

part packing, patch, searches, proofs/lanes, proofs/patch

import masks
import cpu/simd512

import ./spans { Span, Spans, are_forward, depth_of }

// The crossings on both sides of a free stretch of a lane. The low half is where a wall ends, and
// the high half is where the next starts, so gaps compare by where they stop.
pub type Gap = u32

// A lane's first gap starts here and its last one stops here, which no wall can do.
const open_start: u16 = 0
const open_stop: u16 = 0xffff

// An empty gap that sorts after every other.
const padding: Gap = 0xffff_ffff

inline fn gap_between(start: u16, stop: u16) -> Gap { (u32(stop) << 16) | start }
pub inline fn start_of(gap: Gap) -> u16 { u16.wrap(gap) }
pub inline fn stop_of(gap: Gap) -> u16 { u16(gap >> 16) }

// A search compares this many gaps at once.
const window = 16

// This many neighboring lanes make a bundle.
const bundle_size = 16

// Neighboring lanes cross much the same walls. So a bundle's lanes are padded to one length, and
// share their part of the directory, which keeps that small enough to stay in the cache. A query
// then waits for memory once, and not twice.
pub type Lanes {
  // Each lane's gaps in order, and then enough padding that a window can start at any of them.
  gaps: List<Gap>,
  // Lanes are cut into blocks of 1 << block_shift positions. A bundle's record here has the length
  // of its lanes, and then for each block, where in `gaps` a search in its first lane can begin.
  directory: List<u32>,
  record_size: Count,
  block_shift: Shift,
  pub readonly lane_count: Count,
  pub readonly position_count: Count,
}
  claim @is_packed()

// These are Ints because the processor can use those straight from memory.
pub type Count = Int where 0 <= it < 1 << 32
type Shift = Int where 0 <= it <= 16

pub data Place { lane: Count, position: Int where 0 <= it <= 0xffff }

pub fn Lanes.size_in_bytes(self) -> Int { 4 * (@gaps.size + @directory.size) }

// Returns how many positions away the nearest blocked one is, looking ahead or behind.
//
// On a large map this mostly waits for memory. The fewer instructions it has, the more of a
// caller's queries can wait together, so it's inlined and doesn't branch on the direction.
pub inline fn Lanes.distance(self, place: Place, is_reversed: Bool) -> Int? {
  require place.lane < @lane_count, place.position < @position_count
  claim never panics
  claim terminates
  claim is_plain_scan(@lane(place.lane), place.position, is_reversed, result)
  claim result == @scan(place, is_reversed)

  at = @find(place)
  gap = @gaps[at]
  proof found_gap_gives_scan(self, place, at)
  (start, stop) = (Int(start_of(gap)), Int(stop_of(gap)))
  behind = place.position + 1 - start
  is_open = (if is_reversed { start ^ open_start } else { stop ^ open_stop }) == 0
  if is_open and behind > 0 { return none }

  distance = if is_reversed { behind } else { stop - place.position }
  if behind > 0 { distance } else { 0 }
}

// Starts to fetch the gaps that a search from a place will read.
pub inline fn Lanes.prefetch(self, place: Place) {
  at = @window_start(place)
  @gaps.prefetch(at)
  @gaps.prefetch(at + window - 1)
}

// Returns the most gaps that any lane has between two corners.
pub fn Lanes.most_gaps_between(self, low: Place, high: Place) -> Int {
  var most = 0
  for lane in low.lane..=high.lane {
    most = max(most, @find(Place { ..high, lane }) + 1 - @find(Place { ..low, lane }))
  }

  most
}

// Returns the index of the lane's first gap that stops past the position. The position is either in
// that gap or in the wall before it.
inline fn Lanes.find(self, place: Place) -> Int {
  require place.lane < @lane_count, place.position < @position_count
  claim never panics
  claim @is_found(place, result)

  proof window_is_safe(self, place)
  at = @window_start(place)
  index_in_window(@gaps, at, key_of(u32(place.position))) else @search(place)
}

// Looks up where in `gaps` a search from a place can begin. Searches and Patch have their own
// forms of this, for speed.
inline fn Lanes.window_start(self, place: Place) -> Int {
  (record, member) = @bundle_of(place.lane)
  @directory[record + 1 + (place.position >> @block_shift)] + member * @directory[record]
}

// Returns where a lane's bundle has its record in the directory, and which of its lanes this is.
inline fn Lanes.bundle_of(self, lane: Count) -> (Int, Int) {
  (lane / bundle_size * @record_size, lane % bundle_size)
}

// A gap is greater than a position's key if it stops past the position.
inline fn key_of(position: u32) -> u32 {
  claim if position <= 0xffff { result == position * 0x1_0000 + 0xffff }

  (position <<% 16) | 0xffff
}

inline fn index_in_window(gaps: [Gap], at: Int, key: u32) -> Int? {
  claim if result is some(found) {
    at <= found < at + window and gaps[found] > key and (found == at or gaps[found - 1] <= key)
  }

  near = gaps[at..at + window]
  stop_later = masks.bitmask_x16(k => near[k] > key)
  if stop_later == 0 { return none }

  at + masks.first_set_bit(stop_later)
}

// The binary search, for a block that has more gaps than a window holds.
fn Lanes.search(self, place: Place) -> Int {
  require place.lane < @lane_count, place.position < @position_count
  claim never panics
  claim @is_found(place, result)

  proof window_is_safe(self, place)
  (record, member) = @bundle_of(place.lane)
  key = key_of(u32(place.position))
  length = Int(@directory[record])
  first = @directory[record + 1] + member * length
  first + @gaps[first..][..length].partition_point(gap => gap <= key)
}

// The claims above are written in terms of these definitions, which are never compiled.

pub spec fn is_covered(spans: [Span], position: Int) -> Bool {
  any span in spans { span.start <= position < span.end }
}

pub spec fn Lanes.has(self, place: Place) -> Bool {
  place.lane < @lane_count and place.position < @position_count
}

// The plain scan that every kind of search has to agree with.
pub spec fn Lanes.scan(self, place: Place, is_reversed: Bool) -> Int? {
  opaque

  claim if result is some(distance) { 0 <= distance < open_stop }

  if place.lane >= @lane_count { return none }
  walk(@lane(place.lane), place.position, is_reversed)
}

pub spec fn Lanes.is_blocked(self, lane: Int, position: Int) -> Bool {
  0 <= lane < @lane_count and 0 <= position < open_stop and not is_free(@lane(lane), position)
}

// Steps along a lane until it's at a blocked position, or has left the lane.
spec fn walk(gaps: [Gap], position: Int, is_reversed: Bool) -> Int? {
  decreases if is_reversed { position + 1 } else { open_stop - position }
  claim if result is some(distance) {
    0 <= distance < if is_reversed { position + 1 } else { open_stop - position }
  }

  if position < 0 or position >= open_stop { return none }
  if not is_free(gaps, position) { return 0 }
  1 + try walk(gaps, if is_reversed { position - 1 } else { position + 1 }, is_reversed)
}

// What's seen from a position, given the first gap that stops past it.
spec fn seen_from(gap: Gap, position: Int, is_reversed: Bool) -> Int? {
  if position < start_of(gap) { return 0 }
  if is_reversed {
    if start_of(gap) == open_start { none } else { position + 1 - start_of(gap) }
  } else {
    if stop_of(gap) == open_stop { none } else { stop_of(gap) - position }
  }
}

// A lane's gaps, with their padding.
pub spec fn Lanes.lane(self, lane: Int) -> [Gap] {
  require 0 <= lane < @lane_count

  @gaps[@first_of(lane)..@first_of(lane) + @directory[lane / bundle_size * @record_size]]
}

spec fn Lanes.record_of(self, lane: Int) -> [u32] {
  @directory[lane / bundle_size * @record_size..][..@record_size]
}

spec fn Lanes.first_of(self, lane: Int) -> Int {
  record = lane / bundle_size * @record_size
  @directory[record + 1] + lane % bundle_size * @directory[record]
}

// Whether gaps[at] is the first gap of the place's lane that stops past the place.
spec fn Lanes.is_found(self, place: Place, at: Int) -> Bool {
  @has(place)
    and 0 <= at < @gaps.size
    and is_first_past(@lane(place.lane), at - @first_of(place.lane), place.position)
}

// Where the directory says that a search can begin.
spec fn Lanes.window_of(self, place: Place) -> Int {
  require @has(place)

  record = place.lane / bundle_size * @record_size
  @directory[record + 1 + (place.position >> @block_shift)]
    + place.lane % bundle_size * @directory[record]
}

spec fn is_first_past(gaps: [Gap], at: Int, position: Int) -> Bool {
  may_skip(gaps, at, position) and position < stop_of(gaps[at])
}

// Every lane is in order, and no search in it begins past the gap that it's looking for.
spec fn Lanes.is_packed(self) -> Bool {
  window <= @gaps.size <= u32.max_value()
    and @directory.size <= u32.max_value()
    and @position_count <= open_stop
    and @record_size > max(@position_count.ceil_div(1 << @block_shift), 1)
    and @directory.size == @lane_count.ceil_div(bundle_size) * @record_size
    and every lane in 0..@lane_count { @has_packed(lane) }
}

spec fn Lanes.has_packed(self, lane: Int) -> Bool {
  record = @record_of(lane)
  (length, first) = (Int(record[0]), Int(record[1]))
  first + (lane % bundle_size + 1) * length + window <= @gaps.size
    and is_lane(@lane(lane))
    and may_use(@lane(lane), record, @block_shift)
}

spec fn may_use(gaps: [Gap], record: [u32], block_shift: Shift) -> Bool {
  every block in 0..record.size - 1 {
    may_skip(gaps, record[1 + block] - record[1], block << block_shift)
  }
}

spec fn may_skip(gaps: [Gap], skip: Int, position: Int) -> Bool {
  0 <= skip < gaps.size and (skip == 0 or stop_of(gaps[skip - 1]) <= position)
}

// The gaps have walls between them and open ends, and then may come padding.
spec fn is_lane(gaps: [Gap]) -> Bool {
  gaps.size > 0
    and start_of(gaps[0]) == open_start
    and stop_of(gaps[gaps.size - 1]) == open_stop
    and every at in 1..gaps.size {
      if stop_of(gaps[at - 1]) == open_stop {
        gaps[at] == padding
      } else {
        stop_of(gaps[at - 1]) < start_of(gaps[at]) < stop_of(gaps[at])
      }
    }
}

spec fn is_free(gaps: [Gap], position: Int) -> Bool {
  any gap in gaps { start_of(gap) <= position < stop_of(gap) }
}

spec fn has_same_walls(gaps: [Gap], spans: [Span]) -> Bool {
  every position in 0..open_stop { is_free(gaps, position) != is_covered(spans, position) }
}

// The way is free up to the distance and blocked there, or it's free to the end of the lane.
spec fn is_plain_scan(gaps: [Gap], position: Int, is_reversed: Bool, answer: Int?) -> Bool {
  step = if is_reversed { -1 } else { 1 }
  to_the_end = if is_reversed { position + 1 } else { open_stop - position }
  distance = answer else to_the_end
  last = position + step * (distance - 1)
  (answer is none or (0 <= distance < to_the_end and not is_free(gaps, last + step)))
    and (distance == 0 or any gap in gaps {
      start_of(gap) <= min(position, last) and max(position, last) < stop_of(gap)
    })
}
