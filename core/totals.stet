// Running totals for a batch's slots. Each job keeps its own, and they're added up at the end.

// A total is a u32 that wraps, if no score can be too large for that, and otherwise an Int.
pub trait Total: Plain {
  of_penalty(penalty: u32) -> Self
  plus(self, other: Self) -> Self
  value(self) -> Int

  // What it holds in place of an exact sum.
  spec wrapped(sum: Int) -> Int
}

u32 is Total {
  fn of_penalty(penalty: u32) -> u32 { penalty }
  fn plus(self, other: u32) -> u32 { self +% other }
  fn value(self) -> Int { self }
  spec fn wrapped(sum: Int) -> Int { sum.floor_mod(1 << 32) }
}

Int is Total {
  fn of_penalty(penalty: u32) -> Int { penalty }
  fn plus(self, other: Int) -> Int { self + other }
  fn value(self) -> Int { self }
  spec fn wrapped(sum: Int) -> Int { sum }
}

// One job's totals, which are for the slots from first_slot on.
pub data Part<T: Total> { first_slot: Size, totals: List<T> }

// A job adds nothing to any other slot.
pub spec fn Part.at(self, slot: Int) -> Int {
  if 0 <= slot - @first_slot < @totals.size { @totals[slot - @first_slot].value() } else { 0 }
}

pub inline fn add_up<T: Total>(parts: [Part<T>], slot_count: Size) -> List<T> {
  claim result.size == slot_count
  claim every slot, total in result { total.value() == T.wrapped(parts.sum(part => part.at(slot))) }

  var totals = List.filled(slot_count, T.of_penalty(0))
  for part in parts {
    edit own = totals[part.first_slot..][..part.totals.size]
    for at, total in part.totals { own[at] = own[at].plus(total) }
  }

  totals
}
