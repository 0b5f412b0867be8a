// Two ways to bring a heading into 0..count. Both give what floor_mod does, and avoid its division
// for the usual inputs. Each is about a tenth slower at the other's job, so both stay.

// For a heading that's seldom out of range. It adds the least to a single query.
pub inline fn wrap(heading: Int, count: Size) -> Int {
  claim if count > 0 { result == heading.floor_mod(count) }

  if u64.wrap(heading) < u64(count) { heading } else { heading.floor_mod(count) }
}

// For an offset or a difference, which is often negative. It adds a turn without a branch.
pub inline fn wrap_signed(heading: Int, count: Size) -> Int {
  claim if count > 0 { result == heading.floor_mod(count) }

  turned = heading +% (count & (heading >> 63))
  if u64.wrap(turned) < u64(count) { turned } else { heading.floor_mod(count) }
}
