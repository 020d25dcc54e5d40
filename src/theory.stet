// Theoretical values, and how near a measurement has to be. Each value is an exact fraction, which
// is rounded only to be printed.
import ./atoms { Atoms }
import ./formula
import ./masses { Amount, MassTable }
import ./notation { Charge }

pub type Places = Int where 0 <= it <= 12
pub type MassPlaces = Int where 2 <= it <= 6, "must be a whole number from 2 to 6"
type Positive = Amount where it > 0
pub type Unsigned = Amount where it >= 0, "can't be negative"
pub type Ppm = Decimal(3) where it >= 0, "can't be negative"

// A number from the manuscript, with how many decimal places it was given to.
pub data Figure { value: Unsigned, places: Places }

pub data Tolerances { ppm: Ppm = 5, low_resolution: Unsigned = 0.5, percent: Unsigned = 0.4 }

pub data MassToCharge { mass: Positive, charges: Int } where charges >= 1

// One element's part of a compound's weight.
pub data Share { part: Unsigned, whole: Positive }

pub data Weightless {}

pub const electron_mass: Amount = 0.000548579909  // CODATA 2018

// How many of an Amount's units make 1.
pub const one = 1_000_000_000_000

pub fn mass_to_charge(
  ion: Atoms,
  charge: Charge,
  mass_table: MassTable,
  electron: Amount,
) -> MassToCharge {
  // A cation has lost electrons, and an anion has gained them.
  claim if succeeds {
    result.mass.units + charge * electron.units == mass_table.weight(ion, :monoisotopic)
      and result.charges == max(charge, -charge)
  }

  units = i128(mass_table.weigh(ion, :monoisotopic).units) - i128(electron.units) * charge
  if ion.counts.is_empty() or units <= 0 { fail Weightless {} }
  mass = Amount.units(Int.of(units) else fail atoms.TooLarge {})
  MassToCharge { mass, charges: charge.abs() }
}

// An analysis doesn't tell isotopes apart, so each counts toward its element.
pub spec fn weight_of(element: Str, sample: Atoms, mass_table: MassTable) -> Int {
  sample.counts.entry_list()
    .filter(atom => atom.key == element or formula.element_of(atom.key) == element)
    .sum(atom => atom.value * mass_table.atomic_mass(atom.key, :average))
}

pub fn share(element: Str, sample: Atoms, mass_table: MassTable) -> Share {
  claim if succeeds { result.whole.units == mass_table.weight(sample, :average) }
  claim if succeeds { result.part.units == weight_of(element, sample, mass_table) }

  of_element = sample.only(symbol => formula.element_of(symbol) == element or symbol == element)
  Share { part: mass_table.weigh(of_element, :average), whole: mass_table.weigh(sample, :average) }
}

pub fn Figure.is_low_resolution(self) -> Bool { @places <= 1 }

// This is |measured - mass / charges| <= tolerance, with the divisions multiplied out.
pub spec fn MassToCharge.is_near(self, measured: Figure, tolerances: Tolerances) -> Bool {
  error = measured.value.units * @charges - @mass.units
  if measured.places <= 1 {
    max(error, -error) <= tolerances.low_resolution.units * @charges
  } else {
    max(error, -error) * 1_000_000 * 1000 <= tolerances.ppm.units * @mass.units
  }
}

pub fn MassToCharge.fits(self, measured: Figure, tolerances: Tolerances) -> Bool {
  claim result == @is_near(measured, tolerances)

  // At 5 ppm, a mass under 2,000 that's out by 0.01 never passes.
  claim if tolerances.ppm <= 5 and measured.places > 1 and @charges == 1 and @mass < 2000 {
    if result { -0.01 < measured.value - @mass < 0.01 }
  }

  allowed = if measured.is_low_resolution() {
    i128(tolerances.low_resolution.units) * @charges
  } else {
    i128(tolerances.ppm.units) * @mass.units / 1_000_000_000
  }

  @mass_error(measured).abs() <= allowed
}

fn MassToCharge.mass_error(self, measured: Figure) -> i128 {
  i128(measured.value.units) * @charges - @mass.units
}

// This is |measured - 100 * part / whole| <= tolerance, in the same way.
pub spec fn Share.is_near(self, measured: Figure, tolerances: Tolerances) -> Bool {
  (measured.value.units - tolerances.percent.units) * @whole.units
    <= 100 * one * @part.units
    <= (measured.value.units + tolerances.percent.units) * @whole.units
}

pub fn Share.fits(self, measured: Figure, tolerances: Tolerances) -> Bool {
  claim result == @is_near(measured, tolerances)

  @scaled_error(measured).abs() <= i128(tolerances.percent.units) * @whole.units
}

fn Share.scaled_error(self, measured: Figure) -> i128 {
  i128(measured.value.units) * @whole.units - i128(@part.units) * 100 * one
}

// The digits of a number with so many decimals, without its point.
spec fn digits_of(text: [u8], places: Places) -> [u8] {
  point = text.size - places - 1
  if places == 0 { return text }
  if point >= 1 and text[point] == '.' { text[..point] + text[point + 1..] } else { [] }
}

// The text is the nearest number to numerator / denominator that has so many decimals, or the
// greater of two that are as near.
pub spec fn is_rounded(text: [u8], numerator: Int, denominator: Int, places: Places) -> Bool {
  opaque
  digits = digits_of(text, places)
  halves = 2 * value_of_digits(digits, 10)
  digits.size > 0
    and (every digit in digits { '0' <= digit <= '9' })
    and (halves - 1) * denominator <= 2 * numerator * 10.power(places) < (halves + 1) * denominator
}

pub spec fn MassToCharge.is_written_as(self, text: [u8], places: Places) -> Bool {
  is_rounded(text, @mass.units, @charges * one, places)
}

pub spec fn Share.is_written_as(self, text: [u8], places: Places) -> Bool {
  is_rounded(text, 100 * @part.units, @whole.units, places)
}

pub fn MassToCharge.written(self, places: Places) -> Text {
  claim @is_written_as(result, places)

  write_fraction(@mass.units, i128(@charges) * one, places)
}

// Writes the weight of one molecule, given that of several.
pub fn written_weight(total: Unsigned, molecules: Int, places: Places) -> Text {
  claim if molecules >= 1 { is_rounded(result, total.units, molecules * one, places) }

  write_fraction(total.units, i128(molecules) * one, places)
}

pub fn Share.written(self, places: Places) -> Text {
  claim @is_written_as(result, places)

  write_fraction(i128(@part.units) * 100, @whole.units, places)
}

// Says how far off a measurement is, as in "7.2 ppm above".
pub fn MassToCharge.deviation(self, measured: Figure) -> Text {
  error = @mass_error(measured)
  if measured.is_low_resolution() {
    "{write_fraction(error.abs(), i128(@charges) * one, 2)} {side(error)}"
  } else {
    // Only an absurd charge could overflow this.
    scaled = error.abs().mul_div(10_000_000, @mass.units, :half_up) else return "far {side(error)}"
    "{write_scaled(scaled, 1)} ppm {side(error)}"
  }
}

pub fn Share.deviation(self, measured: Figure) -> Text {
  error = @scaled_error(measured)
  "{write_fraction(error.abs(), i128(@whole.units) * one, 3)} points {side(error)}"
}

fn side(error: i128) -> Str {
  if error < 0 { "below" } else { "above" }
}

pub fn write_fraction(numerator: i128, denominator: i128, places: Places) -> Text {
  claim if numerator >= 0 and denominator >= 1 {
    is_rounded(result, numerator, denominator, places)
  }

  scaled = numerator.mul_div(10.pow(places), denominator, :half_up)
    else panic("a mass or a percentage fits in an Amount")
  write_scaled(scaled, places)
}

fn write_scaled(scaled: i128, places: Places) -> Text {
  claim if scaled >= 0 { digits_of(result, places) == zero_padded(scaled, places + 1) }

  var text = "{scaled}".pad_start(places + 1, '0')
  if places > 0 { text.insert(text.size - places, ".") }
  text
}
