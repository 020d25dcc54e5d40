import ./helpers { Word, expect_corrected, is_flagged_and_left, refreshed, unread_table }

// Each kind of column that's corrected, with EXTRA in its heading and a wrong value under it.
fn each_corrected_column() -> Text {
  (header, row) = each(
    ("Ion | Found | Calcd EXTRA", "[M+H]+ | 303.0502 | 12.48"),
    ("Ion | Found | EXTRA expected m/z", "[M+H]+ | 303.0502 | 12.48"),
    ("Ion | Found | Calcd | EXTRA formula", "[M+H]+ | 303.0502 | 303.0499 | C7H5O4"),
    ("C found | C calcd EXTRA", "59.50 | 1.362"),
    ("C calcd (found) EXTRA", "1.362 (59.50)"),
  )
  "| {header} |\n|-|-|\n| {row} |"
}

fn is_unread(text: Str) -> Bool { is_flagged_and_left(text, unread_table) }

test "any unknown word in a corrected column's heading keeps its table from being read" (
  word: Word,
) {
  extra = each("WORD", "(WORD)", "*WORD*", "<sub>WORD</sub>").replace("WORD", word.text())
  expect is_unread(each_corrected_column().replace("EXTRA", extra))
}

test "so does any unknown unit, sign or number" {
  extra =
    each("(Å)", "(°)", "(µg)", "(g)", "(‰)", "Δ", "λ", "IC50", "CO2", "-2", "MS/MS", "MS²", "含量")
  expect is_unread(each_corrected_column().replace("EXTRA", extra))
}

test "what's known for one role isn't known for another" {
  expect is_unread(
    each(
      "| Ion | Found | {each("Calcd (%)", "Calcd M", "Calcd composition")} |\n|-|-|\n| [M+H]+ | | 1.5 |",
      "| C found | {each("C calcd (Da)", "C calcd [M+H]+", "C–C calcd")} |\n|-|-|\n| | 1.5 |",
      "| C calcd/found | {each("Formula mass", "Found formula")} |\n|-|-|\n| | C15H9 |",
    )
  )
}

test "ordinary headings are still read" {
  mass = each(
    "Theoretical exact mass (m/z)",
    "Calc’d monoisotopic mass, Da",
    "<i>m</i>/<i>z</i><sub>theor.</sub><sup>a</sup>",
    "HR-ESI-MS<br>calcdᵇ for C15H11O7",
    "Expected \\[M + H\\]+ ion[^1]",
    "Calculated mass-to-charge ratio",
    "`Calcd` $m/z$",
  )
  formula = each("Proposed formula", "Mol. formula (M)", "Predicted elemental formula†")
  text = "| Ion | {formula} | {mass} | Found |\n|-|-|\n| [M+H]+ | C15H10O7 | 111.1111 | |"
  expect_corrected(text, "111.1111", "303.0499")

  carbon = each("Anal. calcd C (wt %)", "C, required (% w/w)", "Calculated percentage of C")
  expect_corrected("| {carbon} | C found |\n|-|-|\n| 11.11 | |", "11.11", "59.61")
  expect_corrected("| C calcd (%) / C found (%) |\n|-|\n| 11.11/59.50 |", "11.11", "59.61")
}

// Refreshes a row with a wrong mass and 12.48 in ppm, and says what that should become.
fn expect_ppm(heading: Str, right: Str) {
  text = "| Ion | Calcd | Found | {heading} |\n|-|-|-|-|\n| [M+H]+ | 111.1111 | 303.0502 | 12.48 |"
  expect refreshed(text) == text.replace("111.1111", "303.0499").replace("12.48", right)
}

test "a ppm column with any unknown word is kept, and its table is still read" (word: Word) {
  heading = each("WORD SIGN (ppm)", "SIGN<sub>WORD</sub>, ppm", "SIGN (ppm WORD)")
  sign = each("δ", "Δ", "delta", "error", "deviation")
  expect_ppm(heading.replace("WORD", word.text()).replace("SIGN", sign), "12.48")
}

test "however a shift is headed, it's kept" {
  shift = each(
    "δ NH",
    "δ H6",
    "δ(OCH3)",
    "δF",
    "³¹P δ",
    "δ 5",
    "δ in CD3OD",
    "Δδ",
    "δ found",
    "δ calcd",
    "δ found − calcd",
    "δ difference",
    "Delta obs",
  )
  expect_ppm("{shift} (ppm)", "12.48")
}

test "an ordinary error is still recalculated" {
  error = each("δ", "δ*m*", "Δ*m/z*", "Mass error", "Rel. errorᵃ", "Mass accuracy", "Error δ")
  expect_ppm(each("{error} (ppm)", "{error} in ppm"), "0.99")
}
