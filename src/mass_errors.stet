// A mass's error in ppm, as a table states it.
import ./corrections { Correction }
import ./masses { Amount }
import ./span { Span }
import ./theory { Figure }

// The span takes in the sign. `minus` is the one that its table uses.
pub data StatedError { span: Span, is_negative: Bool, size: Figure, minus: Text }

// The text is (found − calculated) / calculated × 10⁶ to this error's decimals, with a sign only if
// it's below zero.
pub spec fn StatedError.is_written_as(self, text: Text, found: Figure, calculated: Text) -> Bool {
  opaque
  mass = Amount.read(calculated) else return false
  difference = found.value.units - mass.units
  any size: Text {
    theory.is_rounded(size, max(difference, -difference) * 1_000_000, mass.units, @size.places)
      and text == if difference < 0 and Amount.read(size) != 0 { @minus + size } else { size }
  }
}

// Returns none if the error already has the right value, or there's no mass to divide by.
pub fn StatedError.correction(self, found: Figure, calculated: Str) -> Correction? {
  claim if result is some(made) {
    made.span == @span and @is_written_as(made.replacement, found, calculated)
  }

  mass = try Amount.read(calculated)
  if mass <= 0 { return none }

  places = @size.places
  difference = i128(found.value.units) - mass.units
  size = theory.write_fraction(difference.abs() * 1_000_000, mass.units, places)
  is_zero = Amount.read(size) == 0
  is_negative = difference < 0 and not is_zero
  if Amount.read(size) == @size.value and (is_zero or is_negative == @is_negative) { return none }

  replacement = if is_negative { @minus + size } else { size }
  Correction { span: @span, replacement, what: "error in ppm" }
}
