// A number from the manuscript, once it's known whether it was calculated or measured.
import ./findings { Unchecked }
import ./numbers { Number }
import ./span { Span }
import ./theory { Figure, Places }

// A doubtful value stands where a calculated one would, but may be something else. It passes if
// it's right, and is never overwritten.
pub data Calculated {
  span: Span,
  text: Text,
  places: Places,
  is_doubtful: Bool,
  is_before_group: Bool,
}

// Only proofs can read its span, so there's no way to write a correction for it.
pub data Measured { span: ProofOnly<Span>, text: Text, figure: Figure }

pub fn Calculated.from(number: Number, is_doubtful: Bool = false) -> Calculated {
  places = figure_of(number).places

  // A whole number may be a compound's, a reference's or a nominal mass.
  if places == 0 {
    fail Unchecked { reason: "the calculated value {number.text} has no decimals" }
  }

  Calculated {
    span: number.span,
    text: number.text,
    places,
    is_doubtful,
    is_before_group: number.is_before_group,
  }
}

pub fn Measured.from(number: Number) -> Measured {
  Measured { span: proof_only(number.span), text: number.text, figure: figure_of(number) }
}

fn figure_of(number: Number) -> Figure {
  number.figure else fail Unchecked { reason: "the number {number.text} can't be read" }
}
