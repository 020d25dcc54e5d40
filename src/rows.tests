import ./helpers {
  Word, either_compound, expect_corrected, is_flagged_and_left, not_checked, pin, refreshed,
  second_header, unread_table,
}

// The section is compound 1's.
const ions = "Compound 2 = C24H26O6\n\n| No. | Ion | Calcd | Found | Note |\n|-|-|-|-|-|\n"

fn unreadable(heading: Str) -> Text { not_checked("this row's \"{heading}\" cell can't be read") }

test "a row's compound is its cell's, whatever the section or other cells name" {
  compound = each("2", "**2**", "_2_", "Rutin (2)", "*Rg~1~* (**2**)", "**B2 (2)**", "Compound 2")
  text = ions + "| {compound} | [M+H]+ | 111.1111 | 411.1805 | Like quercetin (1) |"
  expect_corrected(text, "111.1111", "411.1802")
}

test "a number with a mark is a compound of its own" {
  name = each("2a", "2′", "2.1", "2-Ac", "S2", "II")
  text = ions + "| {name} | [M+H]+ | 111.1111 | | |"
  expect refreshed(text) == text + not_checked("compound {name} isn't declared")
}

test "a compound that can't be read leaves its row, and those that repeat it" {
  compound = each(
    "Rutin",
    "7-Hydroxyflavone",
    "1, 2",
    "–",
    "Acetate of **2**",
    "Rutin (2) salt",
    "**1** or X (2)",
  )
  text = ions + "| 2 | | | | |\n| {compound} | [M+H]+ | 111.1111 | | |\n| | [M+H]+ | 111.1111 | | |"
  expect refreshed(text) == text + unreadable("No.").repeat(2)
}

test "an empty compound cell repeats only a row of its own table" {
  expect_corrected(ions + "| 2 | | | | |\n| | [M+H]+ | 111.1111 | | |", "111.1111", "411.1802")
  text = ions + "| 2 | [M+H]+ | | | |\n\n" + ions + "| | [M+H]+ | 111.1111 | | |"
  expect refreshed(text) == text + unreadable("No.")
}

test "a row whose cells don't match has one flag, and no compound to repeat" {
  row = each("| 2 | 999.9 [M+H]+ (calcd 111.1111) |", "| 2 | [M+H]+ | 111.1111 | 411.1805 | | |")
  text = ions + "| 1 | | | | |\n{row}\n| | [M+H]+ | 111.1111 | | |"
  expect refreshed(text)
    == text + not_checked("this row's cells don't match the header") + unreadable("No.")
}

test "a pin decides only where there's no compound cell" {
  text = ions + "| 1 | [M+H]+ | 111.1111 | <!-- compound 2 --> | |"
  expect is_flagged_and_left(text, either_compound)
  expect_corrected(text.replace("No.", "Peak"), "111.1111", "411.1802")
}

test "a pin beside a value counts after an empty cell" {
  text = "Compound 2 = C24H26O6\n\n| Note | C calcd | C found |\n|-|-|-|\n| | 11.11 <!-- compound 2 --> | |"
  expect_corrected(text, "11.11", "70.23")
}

test "a title just above a table puts its section in doubt" {
  text = "**Rutin (2)**\n| Ion | Calcd | Found |\n|-|-|-|\n| [M+H]+ | 111.1111 | |"
  expect is_flagged_and_left(text, either_compound)
}

test "a cell may have emphasis, a unit or no value" {
  calculated = each("111.1111", "**111.1111** Da", "\u{a0}<i>111.1111</i> <!-- checked -->")
  found = each("", "-", "—", "*N.D.*", "_303.0502_", "303 u")
  expect_corrected(ions + "|1|**[M + H]^+^**|{calculated}|{found}||\r\n", "111.1111", "303.0499")
}

test "the leftmost cell that can't be read is its row's only flag" {
  bad = each("303,0502", "ca. 303", "303.0502ᵃ", "303.05 (12)", "-303.05", "303.05 303.06", "[M+H")
  (row, heading) = each(
    ("| 1 | [M+H]+ | 111.1111 | {bad} | |", "Found"),
    ("| 1 | [M+H]+ | {bad} | {bad} | |", "Calcd"),
    ("| 1 | {bad} | {bad} | 999.9 | |", "Ion"),
    ("| 1 | | | {bad} | |", "Ion"),
  )
  text = ions + "{row}\n| 1 | [M+H]+ | | | |"
  expect refreshed(text) == text + unreadable(heading)
}

test "a calculated mass with no decimals is left, as in prose" {
  text = ions + "| 1 | [M+H]+ | 302 | 303 | |"
  expect refreshed(text) == text + not_checked("the calculated value 302 has no decimals")
}

test "a heading's label serves only if it's the one ion in sight" {
  text = "| Calcd [M+H]+ | Found OTHER | Adduct |\n|-|-|-|\n| 111.1111 | 303.0502 | CELL |"
  expect_corrected(text.replace("OTHER", each("", "[M + H]⁺")), "111.1111", "303.0499")

  two_ions = text.replace("OTHER", each("[M+Na]+", "M+Na"))
  expect is_flagged_and_left(two_ions, unread_table)

  own_ion = text.replace("CELL", each("M+Na", "[M+FA]-"))
  expect refreshed(own_ion) == own_ion + unreadable("Adduct")
}

test "a table with a neutral mass, a role twice or no ion isn't read" {
  (heading, cell) = each(
    ("Found MW | Ion", "[M+H]+"),
    ("Found, *neutral* | Ion", "[M+H]+"),
    ("Found weight | Ion", "[M+H]+"),
    ("Found | Ion | Theory", "[M+H]+ | 1.0"),
    ("Found | Ion | Fragment", "[M+H]+ | [M]+"),
    ("Found | Ion | C found", "[M+H]+ | 59.50"),
    ("Found | Ion", "protonated"),
  )
  text = "| Calcd | {heading} |\n|-|-|-|\n| 111.1111 | 303.0502 | {cell} |"
  expect is_flagged_and_left(text, unread_table)
}

test "a whole line in another cell is about its row's compound, and the prose after it isn't" {
  text = ions + "| 2 | [M+H]+ | | | Red. [M+H]+ calcd 111.1111 |\n[M+H]+ calcd 222.2222"
  expect refreshed(text) == text.replace("111.1111", "411.1802").replace("222.2222", "303.0499")
}

test "bare numbers in another column get no flag" {
  note = each("153.0182, 137.0233", "m/z 153.0182", "285.0394 [M+H-H2O]+, 153.0182 (45)", "9.772")
  text = ions + "| 1 | [M+H]+ | 303.0499 | 303.0502 | {note} |"
  expect refreshed(text) == text
}

test "a marked value in another column is still flagged if it can't be checked" {
  note = each("found 285.0394", "285.0394 [M-Glc]+", "285.0394 may be [M+H-H2O]+")
  text = ions + "| 1 | [M+H]+ | 303.0499 | 303.0502 | {note} |"
  expect is_flagged_and_left(text)
}

// The first row makes the ion column, whatever the second has.
fn with_formula(heading: Str, row: Str) -> Text {
  "| {heading} | Ion | Calcd | Found |\n|-|-|-|-|\n| | [M]+ | | |\n| {row} |"
}

test "a formula is corrected even with no value beside it" {
  (heading, ion, right) = each(
    ("Formula", "–", "C15H10O7"),
    ("Formula", "[M+H]+", "C15H10O7"),
    ("Molecular formula", "[2M+H]+", "C15H10O7"),
    ("Molecular ion formula", "[M+H]+", "C15H11O7"),
  )
  expect_corrected(with_formula(heading, "**C15H11O6** | {ion} | |"), "C15H11O6", right)
}

test "a small compound's formula is no solvent in its column" {
  text = "# Compound 4 = C7H6O5\n" + with_formula("Formula", "C7H6O4 | [M-H]- | 169.0142 |")
  expect_corrected(text, "C7H6O4", "C7H6O5")
}

test "a formula that can't be checked leaves its whole row" {
  (heading, given, reason) = each(
    ("Formula", "C15 H10 O7", "this row's \"Formula\" cell can't be read"),
    ("Molecular formula", "C15H11O7+", "C15H11O7+ has a charge but no ion label"),
    ("Ion formula", "C15H10O7·H2O", "the formula for [M+H]+ has a part after a dot"),
    ("Formula", "C15H9DO7", "C15H9DO7 has D, which no declaration or label gives it"),
  )
  text = with_formula(heading, "{given} | [M+H]+ | 111.1111 | 303.0502")
  expect refreshed(text) == text + not_checked(reason)
}

test "an ion's formula isn't made the compound's for want of a label" {
  text = with_formula("Ion formula", "C15H11O7 | | |")
  expect refreshed(text) == text + unreadable("Ion")
}

test "a pair keeps its measured side, however it's written" {
  (words, cell) = each(
    ("calcd (found)", "11.11 (59.50)"),
    ("found (calcd)", "**59.50**% (*11.11*%)"),
    ("calcd/found", "11.11 / 59.50"),
    ("found/calcd", "59.50/11.11 %"),
  )
  expect_corrected("| C {words} |\n|-|\n| {cell} |\n| n.d. |", "11.11", "59.61")
}

test "a cell that isn't paired as its heading says can't be read" {
  (heading, cell) = each(
    ("C calcd (found)", "59.50"),
    ("C calcd (found)", "59.50/11.11"),
    ("C calcd (found)", "– (58.50)"),
    ("C calcd/found", "11.11/59.50/58.50"),
    ("C calcd", "59.50 (11.11)"),
  )
  text = "| H calcd/found | {heading} |\n|-|-|\n| 1.11/3.40 | {cell} |"
  expect refreshed(text) == text + unreadable(heading)
}

test "shifts, and an element's role twice, aren't read as percentages" {
  (header, flag) = each(
    ("δC calcd | δC found", ""),
    ("Calcd ¹³C | Found ¹³C", not_checked(unread_table)),
    ("Calcd (C) | Found (C) | Theory (C)", not_checked(unread_table)),
  )
  text = "| {header} |\n|-|-|\n| 46.8 | 47.1 |"
  expect refreshed(text) == text + flag
}

test "what names another compound isn't corrected without a pin or a compound cell" {
  name = each("Rutin (2)", "**2**", "Compound 2")
  text = each(
    ions.replace("No.", "Sample") + "| {name} | [M+H]+ | 111.1111 | | PIN |",
    ions.replace("No.", "Sample") + "| {name} | [M+H]+ | | | [M+H]+ calcd 111.1111 PIN |",
    ions + "| 1 PIN | [M+H]+ | | | {name} gave [M+H]+ calcd 111.1111 |",
  )
  loose = text.replace("PIN", "")
  expect is_flagged_and_left(loose, either_compound)
  expect_corrected(text.replace("PIN", pin), "111.1111", "303.0499")

  right = loose.replace("111.1111", "303.0499")
  expect refreshed(right) == right
}

test "a compound that's only referred to leaves the section to decide" {
  text = ions.replace("No.", "Sample") + "| Aglycone of **2** | [M+H]+ | 111.1111 | | |"
  expect_corrected(text, "111.1111", "303.0499")
}

// Each kind of column that's corrected, with EXTRA in its heading and a wrong value under it.
fn each_corrected_column() -> Text {
  (header, row) = each(
    ("Ion | Found | Calcd EXTRA", "[M+H]+ | 303.0502 | 12.48"),
    ("Ion | Found | EXTRA expected m/z", "[M+H]+ | 303.0502 | 12.48"),
    ("Ion | Found | Calcd | EXTRA formula", "[M+H]+ | 303.0502 | 303.0499 | C7H5O4"),
    ("C found | C calcd EXTRA", "59.50 | 1.362"),
    ("C calcd (found) EXTRA", "1.362 (59.50)"),
  )
  "| {header} |\n|-|-|\n| {row} |"
}

fn is_unread(text: Str) -> Bool { is_flagged_and_left(text, unread_table) }

test "any unknown word in a corrected column's heading keeps its table from being read" (
  word: Word,
) {
  extra = each("WORD", "(WORD)", "*WORD*", "<sub>WORD</sub>").replace("WORD", word.text())
  expect is_unread(each_corrected_column().replace("EXTRA", extra))
}

test "so does any unknown unit, sign or number" {
  extra =
    each("(Å)", "(°)", "(µg)", "(g)", "(‰)", "Δ", "λ", "IC50", "CO2", "-2", "MS/MS", "MS²", "含量")
  expect is_unread(each_corrected_column().replace("EXTRA", extra))
}

test "what's known for one role isn't known for another" {
  expect is_unread(
    each(
      "| Ion | Found | {each("Calcd (%)", "Calcd M", "Calcd composition")} |\n|-|-|\n| [M+H]+ | | 1.5 |",
      "| C found | {each("C calcd (Da)", "C calcd [M+H]+", "C–C calcd")} |\n|-|-|\n| | 1.5 |",
      "| C calcd/found | {each("Formula mass", "Found formula")} |\n|-|-|\n| | C15H9 |",
    )
  )
}

test "ordinary headings are still read" {
  mass = each(
    "Theoretical exact mass (m/z)",
    "Calc’d monoisotopic mass, Da",
    "<i>m</i>/<i>z</i><sub>theor.</sub><sup>a</sup>",
    "HR-ESI-MS<br>calcdᵇ for C15H11O7",
    "Expected \\[M + H\\]+ ion[^1]",
    "Calculated mass-to-charge ratio",
    "`Calcd` $m/z$",
  )
  formula = each("Proposed formula", "Mol. formula (M)", "Predicted elemental formula†")
  text = "| Ion | {formula} | {mass} | Found |\n|-|-|\n| [M+H]+ | C15H10O7 | 111.1111 | |"
  expect_corrected(text, "111.1111", "303.0499")

  carbon = each("Anal. calcd C (wt %)", "C, required (% w/w)", "Calculated percentage of C")
  expect_corrected("| {carbon} | C found |\n|-|-|\n| 11.11 | |", "11.11", "59.61")
  expect_corrected("| C calcd (%) / C found (%) |\n|-|\n| 11.11/59.50 |", "11.11", "59.61")
}

// Refreshes a row with a wrong mass and 12.48 in ppm, and says what that should become.
fn expect_ppm(heading: Str, right: Str) {
  text = "| Ion | Calcd | Found | {heading} |\n|-|-|-|-|\n| [M+H]+ | 111.1111 | 303.0502 | 12.48 |"
  expect refreshed(text) == text.replace("111.1111", "303.0499").replace("12.48", right)
}

test "a ppm column with any unknown word is kept, and its table is still read" (word: Word) {
  heading = each("WORD SIGN (ppm)", "SIGN<sub>WORD</sub>, ppm", "SIGN (ppm WORD)")
  sign = each("δ", "Δ", "delta", "error", "deviation")
  expect_ppm(heading.replace("WORD", word.text()).replace("SIGN", sign), "12.48")
}

test "however a shift is headed, it's kept" {
  shift = each(
    "δ NH",
    "δ H6",
    "δ(OCH3)",
    "δF",
    "³¹P δ",
    "δ 5",
    "δ in CD3OD",
    "Δδ",
    "δ found",
    "δ calcd",
    "δ found − calcd",
    "δ difference",
    "Delta obs",
  )
  expect_ppm("{shift} (ppm)", "12.48")
}

test "an ordinary error is still recalculated" {
  error = each("δ", "δ*m*", "Δ*m/z*", "Mass error", "Rel. errorᵃ", "Mass accuracy", "Error δ")
  expect_ppm(each("{error} (ppm)", "{error} in ppm"), "0.99")
}

test "in any order of its columns, nothing under a second header changes" (
  ranks: [u8; 5],
  word: Word,
) {
  (calculated, measured) =
    each(("Calcd", "Found"), ("**Theory**", "Obs. (± 0.5 mDa)"), (word.text(), "Found"))
  columns: List<(Text, Text)> = [
    ("Compd", "1"),
    ("Ion", "[M+Na]+"),
    (calculated, "325.0391"),
    (measured, "325.0321"),
    ("Note", "[M+H]+ calcd 222.2222"),
  ]
  ordered = List.filled_by(5, at => at).sorted_by(at => ranks[at]).map(at => columns[at])
  header = "| {ordered.map(column => column.0).join(" | ")} |\n"
  row = "| {ordered.map(column => column.1).join(" | ")} |\n"
  text = "{ions}| 1 | [M+H]+ | 111.1111 | | |\n{header}{row}{each("", header + row)}"
  expect refreshed(text) == text.replace("111.1111", "303.0499") + not_checked(second_header)
}

test "a second header may change only the ion, the element, the solvate or the words" {
  (first, second) = each(
    ("No. | Calcd [M+H]+ | Found", "No. | Calcd [M+Na]+ | Found"),
    ("No. | Calcd [M+H]+ | Found", "| [M+Na]+ | [M+Na]+"),
    ("No. | Calcd [M+H]+ | Found", "**[M+Na]+** | |"),
    ("No. | Calcd [M+H]+ | Found", "No. | Ours | Theirs"),
    ("No. | Calcd [M+H]+ | Found", "Rutin (2) | Found | Calcd"),
    ("No. | Calcd [M+H]+ | Found", "Found | Calcd"),
    ("No. | C calcd | C found", "| H calcd | H found"),
    ("No. | C calcd | C found", "| C calcd for C15H10O7·0.5H2O |"),
    ("No. | C calcd/found | Note", "| C found/calcd |"),
  )
  text = "| {first} |\n|-|-|-|\n| {second} |\n| 1 | 11.11 | 22.22 |"
  expect refreshed(text) == text + not_checked(second_header)
}

test "under a table that isn't read, a second header's rows are left too" {
  text = "| Calcd | Found |\n|-|-|\n| Found | Calcd |\n| [M+H]+ calcd 111.1111 | |"
  expect refreshed(text) == text + not_checked(unread_table) + not_checked(second_header)
}

test "a row with remarks, or a subheading, is no second header" {
  row = each(
    "| 1 | [M+H]+ | not calculated | not found | |",
    "| 1 | [M+H]+ | n.d. | n.d. | Expected, but never observed |",
    "| 1 | [M+H]+ | 303.0499 | observed | As calculated |",
    "| 1 | [M+H]+ | | | No |",
    "| *Calculated and found for glycosides* | | | | |",
  )
  revised = refreshed("{ions}{row}\n| 1 | [M+H]+ | 111.1111 | | |")
  expect not revised.contains("111.1111") and not revised.contains(not_checked(second_header))
}

test "a table of shifts is passed over with any number of headers" {
  text = "| No. | δC calcd | δC found |\n|-|-|-|\n| No. | δH calcd | δH found |\n| 2 | 6.8 | 7.1 |"
  expect refreshed(text) == text
}

test "in a table that's flagged as unread, a whole line is about its row's compound" {
  column = each("Fragment formula", "Expected RT", "Found again")
  (rows, is_known) = each(
    ("| 2 |", true),
    ("| **2** |", true),
    ("| 2 | | | | | |\n| |", true),
    ("| Mangostin |", false),
  )
  text = ions.replace("Note", "{column} | Note")
    + "{rows} [M+H]+ | | | | Red. [M+Na]+ calcd 111.1111 |\n[M+H]+ calcd 222.2222"
  right = text.replace("222.2222", "303.0499")
  expect refreshed(text)
    == if is_known {
      right.replace("111.1111", "433.1622") + not_checked(unread_table)
    } else {
      right + not_checked(unread_table) + not_checked("compound Mangostin isn't declared")
    }
}
