import ./helpers {
  either_compound, expect_corrected, ion_table, is_flagged_and_left, not_checked, pin, refreshed,
  unread_table,
}

fn unreadable(heading: Str) -> Text { not_checked("this row's \"{heading}\" cell can't be read") }

test "a row's compound is its cell's, whatever the section or other cells name" {
  compound = each("2", "**2**", "_2_", "Rutin (2)", "*Rg~1~* (**2**)", "**B2 (2)**", "Compound 2")
  text = ion_table + "| {compound} | [M+H]+ | 111.1111 | 411.1805 | Like quercetin (1) |"
  expect_corrected(text, "111.1111", "411.1802")
}

test "a number with a mark is a compound of its own" {
  name = each("2a", "2′", "2.1", "2-Ac", "S2", "II")
  text = ion_table + "| {name} | [M+H]+ | 111.1111 | | |"
  expect refreshed(text) == text + not_checked("compound {name} isn't declared")
}

test "a compound that can't be read leaves its row, and those that repeat it" {
  compound = each(
    "Rutin",
    "7-Hydroxyflavone",
    "1, 2",
    "–",
    "Acetate of **2**",
    "Rutin (2) salt",
    "**1** or X (2)",
  )
  text =
    ion_table + "| 2 | | | | |\n| {compound} | [M+H]+ | 111.1111 | | |\n| | [M+H]+ | 111.1111 | | |"
  expect refreshed(text) == text + unreadable("No.").repeat(2)
}

test "an empty compound cell repeats only a row of its own table" {
  expect_corrected(ion_table + "| 2 | | | | |\n| | [M+H]+ | 111.1111 | | |", "111.1111", "411.1802")
  text = ion_table + "| 2 | [M+H]+ | | | |\n\n" + ion_table + "| | [M+H]+ | 111.1111 | | |"
  expect refreshed(text) == text + unreadable("No.")
}

test "a row whose cells don't match has one flag, and no compound to repeat" {
  row = each("| 2 | 999.9 [M+H]+ (calcd 111.1111) |", "| 2 | [M+H]+ | 111.1111 | 411.1805 | | |")
  text = ion_table + "| 1 | | | | |\n{row}\n| | [M+H]+ | 111.1111 | | |"
  expect refreshed(text)
    == text + not_checked("this row's cells don't match the header") + unreadable("No.")
}

test "a pin decides only where there's no compound cell" {
  text = ion_table + "| 1 | [M+H]+ | 111.1111 | <!-- compound 2 --> | |"
  expect is_flagged_and_left(text, either_compound)
  expect_corrected(text.replace("No.", "Peak"), "111.1111", "411.1802")
}

test "a pin beside a value counts after an empty cell" {
  text = "Compound 2 = C24H26O6\n\n| Note | C calcd | C found |\n|-|-|-|\n| | 11.11 <!-- compound 2 --> | |"
  expect_corrected(text, "11.11", "70.23")
}

test "a title just above a table puts its section in doubt" {
  text = "**Rutin (2)**\n| Ion | Calcd | Found |\n|-|-|-|\n| [M+H]+ | 111.1111 | |"
  expect is_flagged_and_left(text, either_compound)
}

test "a cell may have emphasis, a unit or no value" {
  calculated = each("111.1111", "**111.1111** Da", "\u{a0}<i>111.1111</i> <!-- checked -->")
  found = each("", "-", "—", "*N.D.*", "_303.0502_", "303 u")
  expect_corrected(
    ion_table + "|1|**[M + H]^+^**|{calculated}|{found}||\r\n",
    "111.1111",
    "303.0499",
  )
}

test "the leftmost cell that can't be read is its row's only flag" {
  bad = each("303,0502", "ca. 303", "303.0502ᵃ", "303.05 (12)", "-303.05", "303.05 303.06", "[M+H")
  (row, heading) = each(
    ("| 1 | [M+H]+ | 111.1111 | {bad} | |", "Found"),
    ("| 1 | [M+H]+ | {bad} | {bad} | |", "Calcd"),
    ("| 1 | {bad} | {bad} | 999.9 | |", "Ion"),
    ("| 1 | | | {bad} | |", "Ion"),
  )
  text = ion_table + "{row}\n| 1 | [M+H]+ | | | |"
  expect refreshed(text) == text + unreadable(heading)
}

test "a calculated mass with no decimals is left, as in prose" {
  text = ion_table + "| 1 | [M+H]+ | 302 | 303 | |"
  expect refreshed(text) == text + not_checked("the calculated value 302 has no decimals")
}

test "a heading's label serves only if it's the one ion in sight" {
  text = "| Calcd [M+H]+ | Found OTHER | Adduct |\n|-|-|-|\n| 111.1111 | 303.0502 | CELL |"
  expect_corrected(text.replace("OTHER", each("", "[M + H]⁺")), "111.1111", "303.0499")

  two_ions = text.replace("OTHER", each("[M+Na]+", "M+Na"))
  expect is_flagged_and_left(two_ions, unread_table)

  own_ion = text.replace("CELL", each("M+Na", "[M+FA]-"))
  expect refreshed(own_ion) == own_ion + unreadable("Adduct")
}

test "a whole line in another cell is about its row's compound, and the prose after it isn't" {
  text = ion_table + "| 2 | [M+H]+ | | | Red. [M+H]+ calcd 111.1111 |\n[M+H]+ calcd 222.2222"
  expect refreshed(text) == text.replace("111.1111", "411.1802").replace("222.2222", "303.0499")
}

test "bare numbers in another column get no flag" {
  note = each("153.0182, 137.0233", "m/z 153.0182", "285.0394 [M+H-H2O]+, 153.0182 (45)", "9.772")
  text = ion_table + "| 1 | [M+H]+ | 303.0499 | 303.0502 | {note} |"
  expect refreshed(text) == text
}

test "a marked value in another column is still flagged if it can't be checked" {
  note = each("found 285.0394", "285.0394 [M-Glc]+", "285.0394 may be [M+H-H2O]+")
  text = ion_table + "| 1 | [M+H]+ | 303.0499 | 303.0502 | {note} |"
  expect is_flagged_and_left(text)
}

// The first row makes the ion column, whatever the second has.
fn with_formula(heading: Str, row: Str) -> Text {
  "| {heading} | Ion | Calcd | Found |\n|-|-|-|-|\n| | [M]+ | | |\n| {row} |"
}

test "a formula is corrected even with no value beside it" {
  (heading, ion, right) = each(
    ("Formula", "–", "C15H10O7"),
    ("Formula", "[M+H]+", "C15H10O7"),
    ("Molecular formula", "[2M+H]+", "C15H10O7"),
    ("Molecular ion formula", "[M+H]+", "C15H11O7"),
  )
  expect_corrected(with_formula(heading, "**C15H11O6** | {ion} | |"), "C15H11O6", right)
}

test "a small compound's formula is no solvent in its column" {
  text = "# Compound 4 = C7H6O5\n" + with_formula("Formula", "C7H6O4 | [M-H]- | 169.0142 |")
  expect_corrected(text, "C7H6O4", "C7H6O5")
}

test "a formula that can't be checked leaves its whole row" {
  (heading, given, reason) = each(
    ("Formula", "C15 H10 O7", "this row's \"Formula\" cell can't be read"),
    ("Molecular formula", "C15H11O7+", "C15H11O7+ has a charge but no ion label"),
    ("Ion formula", "C15H10O7·H2O", "the formula for [M+H]+ has a part after a dot"),
    ("Formula", "C15H9DO7", "C15H9DO7 has D, which no declaration or label gives it"),
  )
  text = with_formula(heading, "{given} | [M+H]+ | 111.1111 | 303.0502")
  expect refreshed(text) == text + not_checked(reason)
}

test "an ion's formula isn't made the compound's for want of a label" {
  text = with_formula("Ion formula", "C15H11O7 | | |")
  expect refreshed(text) == text + unreadable("Ion")
}

test "a pair keeps its measured side, however it's written" {
  (words, cell) = each(
    ("calcd (found)", "11.11 (59.50)"),
    ("found (calcd)", "**59.50**% (*11.11*%)"),
    ("calcd/found", "11.11 / 59.50"),
    ("found/calcd", "59.50/11.11 %"),
  )
  expect_corrected("| C {words} |\n|-|\n| {cell} |\n| n.d. |", "11.11", "59.61")
}

test "a cell that isn't paired as its heading says can't be read" {
  (heading, cell) = each(
    ("C calcd (found)", "59.50"),
    ("C calcd (found)", "59.50/11.11"),
    ("C calcd (found)", "– (58.50)"),
    ("C calcd/found", "11.11/59.50/58.50"),
    ("C calcd", "59.50 (11.11)"),
  )
  text = "| H calcd/found | {heading} |\n|-|-|\n| 1.11/3.40 | {cell} |"
  expect refreshed(text) == text + unreadable(heading)
}

test "what names another compound isn't corrected without a pin or a compound cell" {
  name = each("Rutin (2)", "**2**", "Compound 2")
  text = each(
    ion_table.replace("No.", "Sample") + "| {name} | [M+H]+ | 111.1111 | | PIN |",
    ion_table.replace("No.", "Sample") + "| {name} | [M+H]+ | | | [M+H]+ calcd 111.1111 PIN |",
    ion_table + "| 1 PIN | [M+H]+ | | | {name} gave [M+H]+ calcd 111.1111 |",
  )
  loose = text.replace("PIN", "")
  expect is_flagged_and_left(loose, either_compound)
  expect_corrected(text.replace("PIN", pin), "111.1111", "303.0499")

  right = loose.replace("111.1111", "303.0499")
  expect refreshed(right) == right
}

test "a compound that's only referred to leaves the section to decide" {
  text = ion_table.replace("No.", "Sample") + "| Aglycone of **2** | [M+H]+ | 111.1111 | | |"
  expect_corrected(text, "111.1111", "303.0499")
}
