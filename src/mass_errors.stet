// A mass's error in ppm, as a table states it.
import ./corrections { Correction }
import ./masses { Amount }
import ./span { Span }
import ./theory { Figure }

// The span takes in the sign. `minus` is the one that its table uses.
pub data StatedError { span: Span, is_negative: Bool, size: Figure, minus: Text }

// Returns none if the error already has the right value, or there's no mass to divide by.
pub fn StatedError.correction(self, found: Figure, calculated: Str) -> Correction? {
  mass = try Amount.read(calculated)
  if mass <= 0 { return none }

  places = @size.places
  difference = i128(found.value.units) - mass.units
  size = theory.write_fraction(difference.abs() * 1_000_000, mass.units, places)
  is_zero = Amount.read(size) == 0
  is_negative = difference < 0 and not is_zero
  if Amount.read(size) == @size.value and (is_zero or is_negative == @is_negative) { return none }

  replacement = if is_negative { @minus + size } else { size }
  Correction { span: @span, replacement, what: "error in ppm" }
}
