// A small part of a view, laid out so that a vector of poses can look up its gaps without a search.

part of lanes

// The gaps of up to n neighboring lanes, over a short range of positions. Layer 0 has each lane's
// first gap that reaches into the range, layer 1 its second, and so on. A lane that has run out
// repeats its last. In the open there's just one layer.
pub type Patch<n> {
  layers: List<Layer<n>>,
  // Where each lane's search begins, in the patch that will be cut next.
  windows: [u32; n],
}

// The blocked positions before and after each lane's gap. They're moved so that the middle of the
// range is at `middle`. An open end is at 0 or 0xffff, and so is a wall that's too far away to fit.
data Layer<n> { befores: [u16; n], afters: [u16; n] }

// The middle of the range of a u16.
pub const middle = 0x8000

pub fn Patch.new() -> Patch<n> { Patch { layers: [], windows: [0; n] } }

// Gets ready to cut a patch, and starts to fetch its gaps. The present one can be used meanwhile.
pub inline fn Patch.aim(edit self, lanes: Lanes, low: Place, high: Place) {
  require low.lane <= high.lane < min(lanes.lane_count, low.lane + n)
  require low.position <= high.position < lanes.position_count

  // Every index of a gap fits in a u32, so the ones that are used don't wrap.
  (gaps, directory) = (lanes.gaps[..], lanes.directory[..])
  for bundle in low.lane / bundle_size..=high.lane / bundle_size {
    record = bundle * lanes.record_size
    (start, length) =
      (directory[record + 1 + (low.position >> lanes.block_shift)], directory[record])
    first = max(bundle * bundle_size, low.lane)
    var at = start +% u32(first % bundle_size) *% length
    for k in first - low.lane..min((bundle + 1) * bundle_size, high.lane + 1) - low.lane {
      @windows[k] = at
      gaps.prefetch(at)
      gaps.prefetch(Int(at) + window - 1)
      at +%= length
    }
  }
}

// Makes this the patch that it was last aimed at, which has to have the same corners.
pub inline fn Patch.cut(edit self, lanes: Lanes, low: Place, high: Place) {
  require low.lane <= high.lane < min(lanes.lane_count, low.lane + n)

  gaps = lanes.gaps[..]
  (first_key, last_key) = (key_of(u32(low.position)), key_of(u32(high.position)))
  count = high.lane + 1 - low.lane
  var cursors = [u32(0); n], found = [padding; n]
  for j in 0..count {
    cursor = index_in_window(gaps, @windows[j], first_key)
      else lanes.search(Place { lane: low.lane + j, position: low.position })
    (cursors[j], found[j]) = (u32.wrap(cursor), gaps[cursor])
  }

  // Each lane moves on to its next gap, until it has one that stops past the range.
  @layers.clear()
  center = u16((low.position + high.position) / 2)
  loop {
    @layers.push(Layer<n>.of(found, center))
    var any_stops: u32 = 0
    for j in 0..n {
      stops = u32(found[j] <= last_key)
      cursors[j] +%= stops
      any_stops |= stops
    }

    if any_stops == 0 { break }
    for j in 0..count { found[j] = gaps[cursors[j]] }
  }
}

inline fn Layer.of(gaps: [Gap; n], center: u16) -> Layer<n> {
  // One of these is zero. A saturating call would be done in 64-bit lanes.
  (up, down) = (u16(max(middle - Int(center), 0)), u16(max(Int(center) - middle, 0)))
  var befores = [u16(0); n], afters = [u16(0); n]
  for k in 0..n {
    (start, stop) = (start_of(gaps[k]), stop_of(gaps[k]))
    before = max(min(start -% 1, ~up) +% up, down) -% down
    after = max(min(stop, ~up) +% up, down) -% down
    befores[k] = if start == open_start { 0 } else { before }
    afters[k] = if stop == open_stop { 0xffff } else { after }
  }

  Layer { befores, afters }
}

// Looks both ways from 32 places, given as lanes of the patch and positions around `middle`. It
// returns the distances ahead and behind. The masks on the lanes make each lookup one shuffle.
pub inline fn Patch.look(self, lanes: [u16; 32], positions: [u16; 32]) -> ([u16; 32], [u16; 32]) {
  var befores = [u16(0); 32], afters = [u16(0); 32]
  first = copy @layers[0]
  for k in 0..32 {
    lane = Int(lanes[k] & u16(n - 1))
    (befores[k], afters[k]) = (first.befores[lane], first.afters[lane])
  }

  for it in @layers[1..] {
    layer = copy it
    for k in 0..32 {
      lane = Int(lanes[k] & u16(n - 1))
      (before, after) = (layer.befores[lane], layer.afters[lane])
      is_past = positions[k] >= afters[k]
      befores[k] = if is_past { before } else { befores[k] }
      afters[k] = if is_past { after } else { afters[k] }
    }
  }

  var ahead = [u16(0); 32], behind = [u16(0); 32]
  for k in 0..32 {
    behind[k] = positions[k].saturating_sub(befores[k])
    ahead[k] = if positions[k] > befores[k] { afters[k] -% positions[k] } else { 0 }
  }

  (ahead, behind)
}
