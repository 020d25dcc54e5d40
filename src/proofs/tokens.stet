// Counts the tokens that have each byte of the manuscript, to show that none is read twice.
part of tokens

// How many of a token's numbers and formulas have the byte at this offset.
pub spec fn Kind.value_uses(self, at: Int) -> Int {
  match self {
    :number(number) => number.span.uses(at)
    :percentage(given) => given.uses(at)
    :formula(given) => given.span.uses(at)
    :row(row) => row.uses(at)
    else => 0
  }
}

pub spec fn Kind.label_uses(self, at: Int) -> Int {
  if self is :label(label) { label.span.uses(at) } else { 0 }
}

pub spec fn Kind.uses(self, at: Int) -> Int { @value_uses(at) + @label_uses(at) }

pub spec fn total_uses(all: [Token], at: Int) -> Int { all.sum(token => token.kind.uses(at)) }

pub proof fn uses_are_values_or_labels(all: [Token]) {
  claim every at: Int {
    total_uses(all, at)
      == all.sum(token => token.kind.value_uses(at)) + all.sum(token => token.kind.label_uses(at))
  }
}

// How many numbers and formulas in the first `count` tokens have the byte at this offset.
pub spec fn uses_before(all: [Token], count: Int, at: Int) -> Int {
  opaque
  all[..max(0, min(count, all.size))].sum(token => token.kind.value_uses(at))
}

pub spec fn uses_between(all: [Token], start: Int, end: Int, at: Int) -> Int {
  uses_before(all, end, at) - uses_before(all, start, at)
}

proof fn uses_only_grow(all: [Token], start: Int, end: Int, at: Int) {
  about uses_before(all, start, at), uses_before(all, end, at)
  claim if start <= end { uses_before(all, start, at) <= uses_before(all, end, at) }
}

pub proof fn next_token_adds_its_uses(all: [Token], index: Int) {
  claim if 0 <= index < all.size {
    every at: Int {
      uses_before(all, index + 1, at)
        == uses_before(all, index, at) + all[index].kind.value_uses(at)
    }
  }
}

pub proof fn uses_of_slice(all: [Token], start: Int, end: Int) {
  claim if 0 <= start <= end <= all.size {
    every at: Int {
      uses_between(all, start, end, at) == all[start..end].sum(token => token.kind.value_uses(at))
    }
  }
}
