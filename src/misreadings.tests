// Text that's easy to misread. Each test is about a harm that a misreading would do.
import ./formula
import ./helpers {
  is_flagged_and_left, is_left_with_any_flag, not_checked, pin, refreshed, unread_table,
}

test "other quantities aren't overwritten as percentages" {
  expect is_flagged_and_left(
    each(
      "Found: C, 59.50; H, 3.40. C15H10O7 requires C, 59.61; H, 3.34%; Rf 0.35.",
      "The difference was significant (calculated P = 0.03).",
      "DFT gave δ calcd C 156.4, found C 156.1.",
    )
  )
}

fn each_symbol_except(left_out: Str) -> Text {
  symbols = formula.periodic_table.words().map(word => "{word}")
  each(symbols.filter(symbol => not left_out.words().has(symbol)))
}

test "without carbon, only a formula or \"Anal.\" makes a symbol's number a percentage" {
  quantity = each_symbol_except("C") + each(" = 0.35", " 0.35")
  expect is_flagged_and_left("It had a calculated {quantity}.")
}

test "a quantity after an analysis is kept, unless analyses report its symbol" {
  symbol = each_symbol_except("C H N O S P F Cl Br I")
  expect is_flagged_and_left("Found: C, 59.50. C15H10O7 requires C, 59.61; {symbol} 0.35.")
}

test "an analysis of one element, or of a metal, is still corrected" {
  (text, right) = each(
    ("Anal. Calcd: H, THEORY.", "3.34"),
    ("Compound 2 = C15H9NaO7. Calcd for C15H9NaO7: Na, THEORY.", "7.09"),
  )
  expect refreshed(text.replace("THEORY", "1.11")) == text.replace("THEORY", right)
}

test "no part of a formula is rewritten as if it were all of it" {
  expect is_flagged_and_left(
    each("", pin) + each(
      "Found: C, 56.20; H, 3.80. C15H10O7,H2O requires C, 56.26; H, 3.78.",
      "Anal. for C15H10O7 2H2O, calcd: C, 53.26; H, 4.17.",
      "It had the molecular formula C<sub>15</sub>H<sub>10</sub>O<sub>7 </sub>by MS.",
      "It had the molecular formula C~15~H~9~^79^BrO~7~.",
      "It had the molecular formula C15H1oO7.",
      "C<sub>15 </sub>H<sub>10</sub>O<sub>7</sub> requires C, 59.61.",
    )
  )
}

// Quercetin's formula or a solvate's, in two parts that can't be read as one.
fn each_split_formula() -> Text {
  if each(true, false) {
    (head, tail) = each(("C15", "H10O7"), ("C₁₅H₁₀", "O₇"), ("C~15~H~10~", "O~7~"))
    return head + each(" ", "  ", "\u{a0}", "\n", "**", "<i>", "<sup>16</sup>", "(", "=") + tail
  }

  link = each(",", ", 2", ". 0.5 ", "+", " + ", "*", "・", " 2", "·x", "·1½", "·\n", "\n·")
  "C15H10O7" + link + each("H2O", "CH3OH", "HCl")
}

test "however a formula is split, its line is flagged and left" {
  line = each(
    "It had the molecular formula FORMULA.",
    "FORMULA requires C, 56.26.",
    "Found: C, 56.20. FORMULA requires C, 56.26.",
    "Anal. for FORMULA, calcd: C, 56.26.",
    "m/z 302.0424 [M]+ (FORMULA requires 302.0421).",
  )
  expect is_flagged_and_left(each("", pin) + line.replace("FORMULA", each_split_formula()))
}

test "however a declaration is split, nothing is corrected from a part of it" {
  declared = if each(true, false) { each_split_formula() } else { "C15H5O2 (OH)5" }
  text = "Compound 2 = {declared}. It had the molecular formula C9H9."
  expect refreshed(text).starts_with("{text}\n! compound 2 isn't declared as one plain formula")
}

test "what only follows a formula is no part of it" {
  after = each(
    ". 1H NMR",
    ", <sup>13</sup>C NMR",
    "\nUV (MeOH)",
    " (CH3OH)",
    ". H2O was added",
    "\nRb1 (1) was next",
    "\nIC50 3.2",
  )
  text = "Compound 1 = C15H10O7{after}. It had the molecular formula FORMULA{after}"
  expect refreshed(text.replace("FORMULA", "C15H9")) == text.replace("FORMULA", "C15H10O7")
}

test "a mixture of solvents is no broken formula" {
  expect refreshed("From CHCl3-MeOH; calcd C, 11.11") == "From CHCl3-MeOH; calcd C, 59.61"
}

test "a found percentage after a slip in its list isn't passed over" {
  expect is_flagged_and_left("Calcd for C15H10O7: C, 59.61; H, 3.34. Found: C, 59.50; H; 4.40.")
}

test "a wrong last percentage is flagged, whatever marks are around its element" {
  before = each("; ", ", ", ". ", ": ", " ", " and ", "\n")
  after = each(", ", "; ", ". ", " – ", ", **", "% ", " (", ",, ", " ≈ ")
  text = "{each("", "Calcd: C, 59.61; H, 3.34. ")}Found: C, 59.50{before}H{after}4.40."
  expect is_left_with_any_flag(text)
}

test "whatever a table's words and layout, its calculated and found values get a flag" {
  first =
    each("Calcd", "calc’d (%)", "**CALCULATED**", "*m/z*<sub>calc</sub>", "Theory", "Required")
  second = each("Found", "Foundᵃ", "Obs.", "measured\u{a0}mass", "_Exptl_", "Expt (Δ ppm)")
  layout = each(
    "| Element | WORDS |\n|-|-|-|\n| C | 59.16 | 58.50 |",
    "Table 2\r\n  |Element|WORDS|\r\n  | :-- | --: | :-: |\r\n  |C|59.16|58.50|\r\n",
    "Element | WORDS\n--- | --- | ---\nC | 59.16 | 58.50",
    "> | Element | WORDS |\n> |---|---|---|\n> | C | 59.16 | 58.50 |",
    "+---+---+---+\n| Element | WORDS |\n+===+===+===+\n| C | 59.16 | 58.50 |\n+---+---+---+",
    "  Element   WORDS\n  ------- ----- -----\n  Carbon   59.16 58.50",
  )
  text = layout.replace("WORDS", each("{first} | {second}", "{second} | {first}"))
  expect refreshed(text) == text + not_checked(unread_table)
}

test "other tables, and other lines with those words, aren't flagged" {
  text = each(
    "| No. | Calcd | Yield |\n|-|-|-|\n| 1 | 2 | 3 |",
    "| No. | Calcium | Foundation |\n|-|-|-|\n| 1 | 2 | 3 |",
    "| δ (ppm) | Calcd | Found |\n|-|-|-|\n| 1 | 2 | 3 |",
    "| No. | Note |\n|-|-|\n| 1 | calculated spectra match those observed |\n| 2 | - |",
    "Calculated spectra | observed spectra\n-----",
    "Calculated spectra match those observed.\n- - -",
  )
  expect refreshed(text) == text
}

test "a whole line in a flagged table's row is still corrected" {
  text = "| Calcd | Found |\n|-|-|\n| [M+H]+ calcd THEORY | |"
  expect refreshed(text.replace("THEORY", "330.0499"))
    == text.replace("THEORY", "303.0499") + not_checked(unread_table)
}
