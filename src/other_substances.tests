// A formula may be a derivative's or a solvent's, and then mustn't become the compound's.
import ./helpers { is_flagged_and_left, not_checked, pin, refreshed }

test "only a pin in its own sentence vouches for a far formula" {
  (before, after) = each(
    ("It was red <!-- compound 1 -->. Its sugar", ""),
    ("Its sugar", " It was red <!-- compound 1 -->."),
    ("# Quercetin <!-- compound 1 -->\nIts sugar", ""),
    ("<!-- Compound 1 = C15H10O7 --> Its sugar", ""),
    ("Compound 1", ""),
  )
  expect is_flagged_and_left("{before} had the molecular formula C6H12O6.{after}")
}

test "a far formula's calculation is left if nothing was measured" {
  expect is_flagged_and_left(
    each("[M+H]+ calcd for C17H13O8, 345.0605", "Calcd for C13H10O7 (278.22): C, 56.12")
  )
}

test "a formula's carbons include their isotopes" {
  text = "Compound 2 = C12[13C]3H10O7. It had the molecular formula "
  expect refreshed("{text}C15H10O7") == "{text}C12[13C]3H10O7"
  expect is_flagged_and_left("{text}C12H10O7")
}

test "a small formula that only stands near a calculation is flagged, and a larger one corrected" {
  text = pin + each("Needles, FORMULA: calcd C, 59.61", "302 [M]+ (FORMULA, calcd 302.04)")
  small = text.replace("FORMULA", "C8H10")
  expect refreshed(small)
    == small + not_checked("C8H10 may be a solvent, so put this line's formula after \"calcd for\"")
  expect refreshed(text.replace("FORMULA", "C9H10")) == text.replace("FORMULA", "C15H10O7")
}

test "a small formula that the words introduce is corrected, even with a solvent near it" {
  text = pin + each(
    "Needles from CH3OH; calcd for FORMULA: C, 59.61",
    "302 [M]+ (CH3OH; calcd for FORMULA, 302.04)",
    "HRMS in CH3OH [M]+ calcd for FORMULA 302.04",
    "[M]+ calcd FORMULA 302.04",
    "FORMULA requires C, 59.61",
    "Elemental analysis: FORMULA, calcd C, 59.61",
  )
  expect refreshed(text.replace("FORMULA", "CH4O")) == text.replace("FORMULA", "C15H10O7")
}

const gallic_acid = "# Compound 4 = C7H6O5\n"

test "a small molecular formula is corrected after its compound's number" {
  text = "{gallic_acid}The molecular formula of **4** was determined as "
  expect refreshed("{text}C7H6O4") == "{text}C7H6O5"
}

test "each wording of a molecular formula corrects a small one too" {
  name = each("", " of **4**", " of 4", " of compound 4", " (**4**)")
  verb = each(" ", ": ", " was ", " was determined as ", " was found to be ")
  text = "{gallic_acid}The molecular formula{name}{verb}"
  expect refreshed("{text}C7H6O4.") == "{text}C7H6O5."
}

test "a solvent in brackets after those words is still kept" {
  solvent = each("(C6H6)", "(C7H8, 25 °C)", "was found (C6H5CH3)")
  expect is_flagged_and_left("{gallic_acid}The molecular formula of **4** {solvent} is below.")
}

test "a small compound's own formula is corrected to its ion's" {
  expect refreshed("{gallic_acid}169.0140 [M − H]− (C7H6O5, calcd 169.0124)")
    == "{gallic_acid}169.0140 [M − H]− (C7H5O5, calcd 169.0142)"
}

fn each_small_line() -> Text {
  each(
    "169.0140 [M-H]- (FORMULA, calcd 169.0142)",
    "[M-H]- (FORMULA; calcd 169.0142), found 169.0140",
    "HRMS FORMULA [M-H]- calcd 169.0142",
    "[M-H]- calcd 169.0142 (FORMULA)",
  )
}

test "wherever a small compound's own formula stands for its ion's, it's corrected" {
  (given, right) = each(("C7H6O5", "C7H5O5"), ("C₇H₆O₅", "C₇H₅O₅"), ("[C7H6O5]-", "[C7H5O5]-"))
  text = gallic_acid + each_small_line()
  expect refreshed(text.replace("FORMULA", given)) == text.replace("FORMULA", right)
}

test "a solvent is kept even if it has the compound's carbons, or is its isomer" {
  (declared, solvent) = each(
    ("C7H6O5", "CH3OH"),
    ("C7H6O5", "C7H8"),
    ("C7H6O5", "C6H6"),
    ("C7H6O5", "C6H5OCH3"),
    ("C4H8O2", "CH3COOC2H5"),
  )
  text = "# Compound 4 = {declared}\n{each_small_line().replace("FORMULA", solvent)}"
  expect is_flagged_and_left(text) and refreshed(text).contains("may be a solvent")
}
