// Recognizes a calculation with several masses, as in "(calcd 303.0499 and 325.0319)". After a run
// of ions, only a guess could say which value is whose.
import ./formula
import ./tokens { Token }

// If such a calculation begins at this token, returns how many tokens it has. `at` is past an ion.
pub fn size_at(all: [Token], at: Size) -> Size? {
  size = bracket_size(all, at) else try unbracketed_size(all[at..])
  if count_masses(all[at..at + size]) >= 2 { size } else { none }
}

// Returns none unless a bracket opens here, and has a calculation and no mass lines of its own.
fn bracket_size(all: [Token], at: Size) -> Size? {
  (before, first) = (all[at - 1], all[at])
  if first.gap is not :opening_bracket and first.depth <= before.depth { return none }

  // "325.0321 ([M+Na]+, …"
  if first.kind is :label(_) and before.kind is :number(_) { return none }

  // The limit keeps a long run of opening brackets from being read again and again.
  rest = all[at + 1..]
  size = 1
    + (rest.find_where(token => {
      not (0 <= token.depth - first.depth <= formula.max_nesting)
        or (token.depth == first.depth and token.gap is :opening_bracket)
    }) else rest.size)

  inside = all[at..at + size]
  keyword = try inside.find_where(token => token.kind is :calculated | :requires)
  has_own_lines = any position in 0..keyword { is_mass(inside, position) }
    or (before.kind is :other and inside.any(token => token.kind is :found))
  if has_own_lines { none } else { size }
}

// With no bracket to end it, a calculation runs for as long as there are only formulas and numbers.
fn unbracketed_size(rest: [Token]) -> Size? {
  is_calculation = match tokens.kinds(rest, 2) {
    [:calculated | :requires, ..] => true
    [:formula(_), :calculated | :requires] => rest[1].gap is not :opening_bracket
    else => false
  }

  if not is_calculation { return none }
  size = rest.find_where(token => {
    token.kind is not :calculated | :requires | :formula(_) | :number(_)
  }) else return rest.size

  // In "calcd 325.0319, 341.0060 [M+K]+", the last number is the next ion's measurement.
  if rest[size].kind is :label(_) and rest[size].gap is not :comma { size - 1 } else { size }
}

fn count_masses(calculation: [Token]) -> Int {
  var count = 0, is_calculated = false
  for at, token in calculation {
    if token.kind is :calculated | :requires { is_calculated = true }
    if token.kind is :found { is_calculated = false }
    if is_calculated and is_mass(calculation, at) { count += 1 }
  }

  count
}

// Tells a mass from a stated error, a count or a year, as in "Δ = 22.2", "11 rings" or "Smith
// 2019".
fn is_mass(all: [Token], at: Size) -> Bool {
  :number(number) = all[at].kind else return false
  (whole, decimals) = number.text.cut('.')
  follows_prose = all.get(at - 1)?.kind is some(:other)
  places = decimals?.size else 0
  match whole.size {
    0 | 1 => false
    2 => places >= if follows_prose { 3 } else { 1 }
    else => places >= 1 or not follows_prose
  }
}
