// How many atoms of each element something has.

// A count or a mass doesn't fit in 64 bits.
pub data TooLarge {}

// The keys are symbols, such as "C", or "13C" for an isotope. A count is negative if more atoms
// were taken away than there were.
pub type Atoms { pub readonly counts: Map<Text, Int> }
  // With no zeros kept, `==` says whether two compositions are the same.
  claim every _, count in @counts { count != 0 }

pub fn Atoms.new() -> Atoms { Atoms { counts: Map() } }

pub fn Atoms.one(symbol: Str) -> Atoms {
  var counts = Map<Text, Int>()
  counts[symbol] = 1
  Atoms { counts }
}

pub fn Atoms.count(self, symbol: Str) -> Int { @counts.get(symbol) else 0 }

// Returns these atoms with `times` copies of `group` added, or taken away if it's negative.
pub fn Atoms.plus(take self, times: Int, group: Atoms) -> Atoms {
  claim if succeeds {
    every symbol: Text {
      result.count(symbol) == (old self).count(symbol) + times * group.count(symbol)
    }
  }

  for symbol, count in group.counts {
    change = times.checked_mul(count) else fail TooLarge {}
    total = @count(symbol).checked_add(change) else fail TooLarge {}
    if total == 0 { _ = @counts.swap_remove(symbol) } else { @counts[symbol] = total }
  }

  self
}

pub fn Atoms.only(take self, is_kept: fn(Str) -> Bool) -> Atoms {
  @counts.retain((symbol, _) => is_kept(symbol))
  self
}

test "an element that's all taken away leaves no trace" {
  hydrogen = Atoms.one("H")
  expect Atoms.one("C").plus(4, hydrogen).count("H") == 4
  expect Atoms.one("C").plus(4, hydrogen).plus(-4, hydrogen) == Atoms.one("C")
  expect hydrogen.plus(Int.max_value(), hydrogen) fails TooLarge {}
}
