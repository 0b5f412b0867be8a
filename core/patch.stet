// A small part of a view, laid out so that a vector of poses can look up its gaps without a search.

part of lanes

// The gaps of up to n neighboring lanes, over a short range of positions. Layer 0 has each lane's
// first gap that reaches into the range, layer 1 its second, and so on. A lane that has run out
// repeats its last. In the open there's just one layer.
pub type Patch<n> {
  layers: List<Layer<n>>,
  // Where each lane's search begins, in the patch that will be cut next.
  windows: [u32; n],
}

// The blocked positions before and after each lane's gap. They're moved so that the middle of the
// range is at `middle`. An open end is at 0 or 0xffff, and so is a wall that's too far away to fit.
data Layer<n> { befores: [u16; n], afters: [u16; n] }

// The middle of the range of a u16.
pub const middle = 0x8000

pub fn Patch.new() -> Patch<n> { Patch { layers: [], windows: [0; n] } }

// Gets ready to cut a patch, and starts to fetch its gaps. The present one can be used meanwhile.
pub inline fn Patch.aim(edit self, lanes: Lanes, low: Place, high: Place) {
  require low.lane <= high.lane < min(lanes.lane_count, low.lane + n)
  require low.position <= high.position < lanes.position_count
  claim @is_aimed_at(lanes, low, high) and @layers == old @layers

  // This finds what `Lanes.window_start` would, but reads the directory once for a whole bundle.
  (gaps, directory) = (lanes.gaps[..], lanes.directory[..])
  for bundle in low.lane / bundle_size..=high.lane / bundle_size {
    record = bundle * lanes.record_size
    (start, length) =
      (directory[record + 1 + (low.position >> lanes.block_shift)], directory[record])
    first = max(bundle * bundle_size, low.lane)
    var at = start +% u32(first % bundle_size) *% length
    for k in first - low.lane..min((bundle + 1) * bundle_size, high.lane + 1) - low.lane {
      invariant every done in 0..k { @windows[done] == lanes.window_of(low.moved_over(done)) }
      invariant at == (start + (low.lane + k - bundle * bundle_size) * length) % (1 << 32)

      proof window_is_safe(lanes, low.moved_over(k))
      prove (low.lane + k) / bundle_size == bundle
      prove at == lanes.window_of(low.moved_over(k))
      @windows[k] = at
      gaps.prefetch(at)
      gaps.prefetch(Int(at) + window - 1)
      at +%= length
    }
  }
}

// Makes this the patch that it was last aimed at, which has to have the same corners.
internal inline fn Patch.cut(edit self, lanes: Lanes, low: Place, high: Place) {
  require low.lane <= high.lane < min(lanes.lane_count, low.lane + n)
  proved require @is_aimed_at(lanes, low, high)
  claim @shows(lanes, low, high)

  gaps = lanes.gaps[..]
  (first_key, last_key) = (key_of(u32(low.position)), key_of(u32(high.position)))
  count = high.lane + 1 - low.lane
  var cursors = [u32(0); n], found = [padding; n]
  for j in 0..count {
    invariant every done in 0..j {
      lanes.is_found(low.moved_over(done), cursors[done]) and found[done] == gaps[cursors[done]]
    }

    proof window_is_safe(lanes, low.moved_over(j))
    cursor = index_in_window(gaps, @windows[j], first_key)
      else lanes.search(Place { lane: low.lane + j, position: low.position })
    prove lanes.is_found(low.moved_over(j), cursor)
    (cursors[j], found[j]) = (u32.wrap(cursor), gaps[cursor])
  }

  // Each lane moves on to its next gap, until it has one that stops past the range.
  @layers.clear()
  center = u16((low.position + high.position) / 2)
  loop {
    invariant every j in 0..count { cursors[j] < gaps.size and found[j] == gaps[cursors[j]] }
    invariant every j in 0..count { is_under_way(@layers, lanes, low, high, j, cursors[j]) }

    spec (earlier, reached) = (@layers, cursors)
    layer = Layer<n>.of(found, center)
    @layers.push(layer)
    var any_stops: u32 = 0
    for j in 0..n {
      invariant every k in 0..n {
        cursors[k] == reached[k] +% u32(k < j and found[k] <= last_key)
      }

      invariant (any_stops == 0) == every k in 0..j { found[k] > last_key }

      stops = u32(found[j] <= last_key)
      cursors[j] +%= stops
      any_stops |= stops
    }

    prove every j in 0..count {
      is_under_way(@layers, lanes, low, high, j, cursors[j])
        and (found[j] <= last_key or shows_lane(@layers, lanes, low, high, j))
    } by {
      layer_goes_further(earlier, layer, lanes, low, high, j, reached[j])
    }

    if any_stops == 0 { break }
    for j in 0..count { found[j] = gaps[cursors[j]] }
  }
}

inline fn Layer.of(gaps: [Gap; n], center: u16) -> Layer<n> {
  claim every k in 0..n { result.walls(k) == walls_around(gaps[k], center) }

  // One of these is zero. A saturating call would be done in 64-bit lanes.
  (up, down) = (u16(max(middle - Int(center), 0)), u16(max(Int(center) - middle, 0)))
  var befores = [u16(0); n], afters = [u16(0); n]
  for k in 0..n {
    (start, stop) = (start_of(gaps[k]), stop_of(gaps[k]))
    before = max(min(start -% 1, ~up) +% up, down) -% down
    after = max(min(stop, ~up) +% up, down) -% down
    befores[k] = if start == open_start { 0 } else { before }
    afters[k] = if stop == open_stop { 0xffff } else { after }
  }

  Layer { befores, afters }
}

// Looks both ways from 32 places, given as lanes of the patch and positions around `middle`. It
// returns the distances ahead and behind. The masks on the lanes make each lookup one shuffle.
internal inline fn Patch.look(
  self,
  lanes: [u16; 32],
  positions: [u16; 32],
) -> ([u16; 32], [u16; 32]) {
  proved require n == 32 or n == 64
  claim @has_seen(lanes, positions, result.0, result.1)

  var befores = [u16(0); 32], afters = [u16(0); 32]
  first = copy @layers[0]
  for k in 0..32 {
    lane = Int(lanes[k] & u16(n - 1))
    (befores[k], afters[k]) = (first.befores[lane], first.afters[lane])
  }

  for at, it in @layers[1..] {
    invariant every k in 0..32 {
      if lanes[k] < n {
        Walls { before: befores[k], after: afters[k] }
          == look_up(@layers[..at + 1], lanes[k], positions[k])
      }
    }

    layer = copy it
    for k in 0..32 {
      lane = Int(lanes[k] & u16(n - 1))
      (before, after) = (layer.befores[lane], layer.afters[lane])
      is_past = positions[k] >= afters[k]
      befores[k] = if is_past { before } else { befores[k] }
      afters[k] = if is_past { after } else { afters[k] }
    }
  }

  var ahead = [u16(0); 32], behind = [u16(0); 32]
  for k in 0..32 {
    behind[k] = positions[k].saturating_sub(befores[k])
    ahead[k] = if positions[k] > befores[k] { afters[k] -% positions[k] } else { 0 }
  }

  (ahead, behind)
}

// Whether a lookup from any place between the corners sees what a plain scan would, as far as the
// patch's 16 bits reach.
pub spec fn Patch.shows(self, lanes: Lanes, low: Place, high: Place) -> Bool {
  @is_between(lanes, low, high)
    and every lane in 0..high.lane + 1 - low.lane { shows_lane(@layers, lanes, low, high, lane) }
}

// The distances ahead and behind from a lane and a position of the patch.
pub spec fn Patch.seen_from(self, lane: Int, at: Int) -> (Int, Int) {
  look_up(@layers, lane, at).seen_from(at)
}

pub spec fn Patch.has_seen(
  self,
  lanes: [u16; 32],
  positions: [u16; 32],
  ahead: [u16; 32],
  behind: [u16; 32],
) -> Bool {
  every k in 0..32 {
    lanes[k] >= n or (Int(ahead[k]), Int(behind[k])) == @seen_from(lanes[k], positions[k])
  }
}

pub spec fn Patch.is_aimed_at(self, lanes: Lanes, low: Place, high: Place) -> Bool {
  @is_between(lanes, low, high) and every lane in 0..high.lane + 1 - low.lane {
    @windows[lane] == lanes.window_of(low.moved_over(lane))
  }
}

spec fn Patch.is_between(self, lanes: Lanes, low: Place, high: Place) -> Bool {
  low.lane <= high.lane < low.lane + n and low.position <= high.position and lanes.has(high)
}

spec fn Place.moved_over(self, count: Int) -> Place {
  require 0 <= @lane + count < 1 << 32

  Place { lane: @lane + count, position: @position }
}

// Where a position is in a patch.
pub spec fn moved(position: Int, low: Place, high: Place) -> Int {
  position + middle - (low.position + high.position) / 2
}

// A sight that's cut off at the ends of a patch, from a position in it.
pub spec fn Sight.cut_off(self, at: Int) -> (Int, Int) {
  (min(@ahead, 0xffff - at), min(@behind, at))
}

spec data Walls { before: Int, after: Int }

spec fn Layer.walls(self, lane: Int) -> Walls {
  require 0 <= lane < n

  Walls { before: @befores[lane], after: @afters[lane] }
}

spec fn walls_around(gap: Gap, center: Int) -> Walls {
  (before, after) = (start_of(gap) - 1 + middle - center, stop_of(gap) + middle - center)
  Walls {
    before: if start_of(gap) == open_start { 0 } else { min(max(before, 0), 0xffff) },
    after: if stop_of(gap) == open_stop { 0xffff } else { min(max(after, 0), 0xffff) },
  }
}

spec fn Walls.seen_from(self, at: Int) -> (Int, Int) {
  if at > @before { ((@after - at).floor_mod(0x1_0000), at - @before) } else { (0, 0) }
}

// The walls of the first layer that reaches past a position, or else of the last.
spec fn look_up<n>(layers: [Layer<n>], lane: Int, at: Int) -> Walls {
  if layers.is_empty() or lane < 0 or lane >= n { return Walls { before: 0, after: 0 } }
  earlier = look_up(layers[..layers.size - 1], lane, at)
  if at < earlier.after { earlier } else { layers[layers.size - 1].walls(lane) }
}

spec fn shows_place<n>(
  layers: [Layer<n>],
  lanes: Lanes,
  low: Place,
  high: Place,
  lane: Int,
  position: Int,
) -> Bool {
  at = moved(position, low, high)
  walls = look_up(layers, lane, at)
  0 <= lane
    and low.lane + lane < lanes.lane_count
    and 0 <= position <= 0xffff
    and (at >= 0xffff
      or (at < walls.after
        and walls.seen_from(at)
          == lanes.sight(Place { lane: low.lane + lane, position }).cut_off(at)))
}

spec fn shows_lane<n>(
  layers: [Layer<n>],
  lanes: Lanes,
  low: Place,
  high: Place,
  lane: Int,
) -> Bool {
  opaque
  every position in low.position..=high.position {
    shows_place(layers, lanes, low, high, lane, position)
  }
}
