import ./helpers { sample_table }

const heading = "# Compound 1 = C15H10O7\n"

// Refreshes text about quercetin, and returns what it becomes, followed by a line for each flag.
fn refreshed(text: Str) -> Text {
  outcome = refresh(heading + text, Settings { mass_table: sample_table() })
  flags = outcome.findings.flags.map(flag => "\n! {flag.message}").join("")
  outcome.revised.utf8_lossy().trim_prefix(heading) + flags
}

test "a miscopied formula and mass are corrected" {
  expect refreshed("m/z 303.0502 [M + H]+ (calcd for C15H10O7, 303.0949)")
    == "m/z 303.0502 [M + H]+ (calcd for C15H11O7, 303.0499)"
  expect refreshed("[M − H]⁻ (calcd 301.045 for C₁₅H₉O₇⁺)")
    == "[M − H]⁻ (calcd 301.035 for C₁₅H₉O₇⁻)"
  expect refreshed("[M+2H]2+ calcd for C15H12O72+ 304.06")
    == "[M+2H]2+ calcd for [C15H12O7]2+ 152.03"
}

test "a right formula keeps the author's order" {
  text = "[M+Na]+ calcd for C15H5O2(OH)5Na 325.0319, found 325.0321"
  expect refreshed(text) == text
}

test "a mass that fits another ion is flagged, and its line still follows its own label" {
  expect refreshed("325.0321 [M+H]+ (calcd for C15H10NaO7, 325.0319). We saw [M+Na]+ or [M + Na]+.")
    == """
      325.0321 [M+H]+ (calcd for C15H11O7, 303.0499). We saw [M+Na]+ or [M + Na]+.
      ! found 325.0321 is 72536.5 ppm above 303.0499 for [M+H]+; it would fit [M+Na]+ (325.0319)
      """
}

test "a measurement is flagged even with no calculated value beside it" {
  expect refreshed("305 [M+H]+. No [M+Li]+ or [M-NH3]+.") == """
    305 [M+H]+. No [M+Li]+ or [M-NH3]+.
    ! found 305 is 1.95 above 303.05 for [M+H]+; no other listed ion fits; [M+Li]+ needs a mass for Li
    """
}

test "a line that can't be checked is flagged and left alone" {
  (text, reason) = each(
    ("[M-NH3]+ calcd 1.0", "the label takes away more N than there is"),
    ("[M+Li]+ calcd for CH4 1.0", "the table has no mass for Li"),
    ("[M-C15H10O7]- calcd 1.0", "the label leaves nothing to weigh"),
    ("[99999M]+ calcd 1.0", "the formula is too large"),
    ("[M+Br]- calcd for CH4⁸¹Br 1.0", "CH4⁸¹Br has 81Br, which no declaration or label gives it"),
    ("Compound 2: [M]+ calcd 1.0", "compound 2 isn't declared"),
    ("# Methods\n[M]+ calcd 1.0", "no compound is named in its paragraph or heading"),
    (
      "Unlike rutin (2), [M]+ calcd 1.0",
      "it could be about compound 1 or 2, so add <!-- compound N --> to it",
    ),
  )
  expect refreshed(text) == "{text}\n! not checked: {reason}"
}

test "an analysis is corrected, and keeps its solvate" {
  expect refreshed("Calcd for C15H12O7·2H2O: C, 59.61; H, 4.71. Found: C, 53.1; H, 4.20.")
    == "Calcd for C15H10O7·2H2O: C, 53.26; H, 4.17. Found: C, 53.1; H, 4.20."
  expect refreshed("C15H10O7·0.5H2O requires C, 59.6%") == "C15H10O7·0.5H2O requires C, 57.9%"
}

test "a percentage is judged against theory, and not against a miscopied value" {
  expect refreshed("Calcd: C, 56.91. Found: C, 56.90; H, 3.40; N, 0.5.") == """
    Calcd: C, 59.61. Found: C, 56.90; H, 3.40; N, 0.5.
    ! found C 56.90 is 2.710 points below 59.610
    ! found N 0.5 is 0.500 points above 0.000
    """
}

test "a repeated molecular formula is corrected" {
  lead = each(
    "It had the molecular\nformula",
    "Molecular formula:",
    "The molecular formula of **1** was established as",
    "Its molecular formula was found to be",
  )
  evidence = "(m/z 303.0502 [M+H]+, calcd 303.0499)"
  expect refreshed("{lead} C15H1007 {evidence}") == "{lead} C15H10O7 {evidence}"
}

test "other formulas are left alone" {
  text = each(
    "It lost C6H10O5 in CH3OH.",
    "The molecular formula of the sugar was C6H12O6.",
    "It gave the molecular formula C15H11O7 [M+H]+.",
  )
  expect refreshed(text) == text
}

test "an analysis's formula weight is corrected" {
  expect refreshed("Calcd for C15H10O7 (320.24): C, 59.61")
    == "Calcd for C15H10O7 (302.24): C, 59.61"
  expect refreshed("C15H10O7·½H2O (302.2): calcd C 57.9") == "C15H10O7·½H2O (311.2): calcd C 57.9"
}
