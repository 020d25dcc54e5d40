// A number from the manuscript, once it's known whether it was calculated or measured.
import ./findings { Unchecked }
import ./numbers { Number }
import ./pairs
import ./span { Span }
import ./theory { Figure, Places }
import ./tokens { Token }

// A doubtful value stands where a calculated one would, but may be something else. It passes if
// it's right, and is never overwritten.
pub data Calculated {
  span: Span,
  text: Text,
  places: Places,
  is_doubtful: Bool,
  is_before_group: Bool,
}

// Only proofs can read its span, so there's no way to write a correction for it.
pub data Measured { span: ProofOnly<Span>, text: Text, figure: Figure }

pub fn Calculated.from(number: Number, is_doubtful: Bool = false) -> Calculated {
  places = figure_of(number).places

  // A whole number may be a compound's, a reference's or a nominal mass.
  if places == 0 {
    fail Unchecked { reason: "the calculated value {number.text} has no decimals" }
  }

  Calculated {
    span: number.span,
    text: number.text,
    places,
    is_doubtful,
    is_before_group: number.is_before_group,
  }
}

pub fn Measured.from(number: Number) -> Measured {
  Measured { span: proof_only(number.span), text: number.text, figure: figure_of(number) }
}

fn figure_of(number: Number) -> Figure {
  number.figure else fail Unchecked { reason: "the number {number.text} can't be read" }
}

pub fn unclear_roles() -> Unchecked {
  Unchecked { reason: "it isn't clear which values are calculated and which are measured" }
}

pub fn broken_formula() -> Unchecked {
  Unchecked { reason: "its formula can't be read, so write it in one piece, like C15H10O7·2H2O" }
}

pub fn solvated_ion(label: Str) -> Unchecked {
  Unchecked { reason: "the formula for {label} has a part after a dot" }
}

pub fn undotted_hydrate() -> Unchecked {
  Unchecked { reason: "write the hydrate's formula with a dot, like C15H10O7·2H2O" }
}

// Says whether a "found" is still waiting for its value. Then the number after the next "calcd" may
// be the measured one, as in "found/calcd 303.0502/303.0499".
pub fn awaits_measurement(before: [Token]) -> Bool {
  latest = before.find_last_where(token => {
    token.kind is :found | :calculated | :requires | :number(_) | :percentage(_)
  }) else return false

  is_about_formula = before.get(latest - 1)?.kind is some(:molecular_formula)
  before[latest].kind is :found and not is_about_formula
}

// Says whether the "calculated" that comes first is set off from what follows, as in "As
// calculated, …".
pub fn is_aside(rest: [Token]) -> Bool {
  [word, next, ..] = rest else return false
  word.kind is :calculated and word.follows_prose and next.gap is :comma
}

// Says whether a "found" among the tokens after a value describes that value, as in "303.0502
// [M+H]+ (found)". If the line has another measurement, the word has to be in the same phrase.
pub fn is_called_found(after: [Token], has_measurement: Bool) -> Bool {
  for at, token in after {
    if token.follows_stop { return false }
    if has_measurement and (token.gap is :comma or token.kind is :other) { return false }
    if token.kind is :found { return not has_own_value(after[at..]) }
    if token.kind is not :label(_) | :mass_to_charge | :formula(_) | :broken_formula | :other {
      return false
    }
  }

  false
}

// Says whether the clause of the value that comes first goes on with words or another value, as in
// "303.0502 by experiment" or "303.0502 (calcd 303.0499)".
pub fn has_remark(rest: [Token]) -> Bool {
  for token in rest[1..] {
    if token.follows_stop or token.depth < rest[0].depth { return false }
    if token.is_word or token.kind is :number(_) | :percentage(_) { return true }
    if token.gap is :comma and token.kind is :label(_) | :calculated { return false }
  }

  false
}

// Says whether two values may each come before their word, as in "303.0502 observed, 303.0499
// expected".
pub fn may_precede_words(rest: [Token]) -> Bool {
  [_, _, _, last, ..] = rest else return false
  ends_phrase(rest[1..]) and last.is_word and last.gap is :space
}

fn is_set_off(token: Token) -> Bool { token.gap is :comma or token.follows_stop }

// Says whether the word that comes first introduces a value.
fn has_own_value(rest: [Token]) -> Bool {
  // In "303.0502 found, 303.0499 calcd", each word comes after its value.
  if ends_phrase(rest) and rest.size > 2 and ends_phrase(rest[2..]) { return false }
  next = rest[1..].first_where(token => token.kind is not :mass_to_charge | :label(_) | :formula(_))
  next?.kind is some(:number(_) | :percentage(_)) or pairs.read_words(rest) is not none
}

fn ends_phrase(rest: [Token]) -> Bool {
  rest[0].kind is :found | :calculated
    and rest[0].gap is :space
    and not rest[0].follows_stop
    and (rest.size == 1 or is_set_off(rest[1]) or rest[1].kind is :closing_bracket)
}
