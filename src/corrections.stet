// The only way that a manuscript is changed.
import ./span { Span }

// `what` names the value for the report, as in "calculated m/z of [M+H]+".
pub data Correction { span: Span, replacement: Text, what: Text }

spec fn Correction.growth(self) -> Int { @replacement.size - (@span.end - @span.start) }

pub spec fn is_untouched(at: Int, corrections: [Correction]) -> Bool {
  every correction in corrections { at < correction.span.start or correction.span.end <= at }
}

// Where a byte ends up once the corrections before it are made.
pub spec fn moved(at: Int, corrections: [Correction]) -> Int {
  at
    + corrections.sum(correction => if correction.span.end <= at { correction.growth() } else { 0 })
}

spec fn new_start(corrections: [Correction], index: Int) -> Int {
  require 0 <= index < corrections.size

  corrections[index].span.start + corrections[..index].sum(correction => correction.growth())
}

// The corrections have to be in order, and can't overlap.
pub fn apply(text: [u8], corrections: [Correction]) -> List<u8> {
  // Every byte outside the corrections is kept in its place, and nothing else is added.
  claim every at in 0..text.size {
    if is_untouched(at, corrections) { result.get(moved(at, corrections)) == text[at] }
  }

  claim result.size == text.size + corrections.sum(correction => correction.growth())

  // And each replacement is written where its span was.
  claim every index, correction in corrections {
    appears_at(result, correction.replacement, new_start(corrections, index))
  }

  var revised = List<u8>(), copied: Size = 0
  for done, correction in corrections {
    invariant every at in copied..text.size {
      moved(at, corrections[..done]) == at + revised.size - copied
    }

    invariant every at in 0..copied {
      if is_untouched(at, corrections) { revised.get(moved(at, corrections[..done])) == text[at] }
    }

    invariant revised.size == copied + corrections[..done].sum(made => made.growth())
    invariant every index in 0..done {
      appears_at(revised, corrections[index].replacement, new_start(corrections, index))
    }

    revised.extend(text[copied..correction.span.start])
    revised.extend(correction.replacement)
    if correction.span.end > text.size { panic("a correction is inside the text") }
    copied = correction.span.end
  }

  revised.extend(text[copied..])
  revised
}

test "corrections may grow and shrink the text" {
  first = Correction { span: Span { start: 0, end: 1 }, replacement: "one", what: "" }
  second = Correction { span: Span { start: 3, end: 6 }, replacement: "2", what: "" }
  expect apply("1, two.", [first, second]) == "one, 2.".bytes
}
