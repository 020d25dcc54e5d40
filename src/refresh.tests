import ./helpers { heading, is_flagged_and_left, not_checked, pin, refreshed, sample_table }
import ./theory { MassPlaces }

test "a miscopied formula and mass are corrected" {
  expect refreshed("m/z 303.0502 [M + H]+ (calcd for C15H10O7, 303.0949)")
    == "m/z 303.0502 [M + H]+ (calcd for C15H11O7, 303.0499)"
  expect refreshed("[M − H]⁻ (calcd 301.045 for C₁₅H₉O₇⁺)")
    == "[M − H]⁻ (calcd 301.035 for C₁₅H₉O₇⁻)"
  expect refreshed("[M+2H]2+ calcd for C15H12O72+ 304.06")
    == "[M+2H]2+ calcd for [C15H12O7]2+ 152.03"
}

test "a right formula keeps the author's order" {
  text = "[M+Na]+ calcd for C15H5O2(OH)5Na 325.0319, found 325.0321"
  expect refreshed(text) == text
}

test "a mass that fits another ion is flagged, and its line still follows its own label" {
  expect refreshed("325.0321 [M+H]+ (calcd for C15H10NaO7, 325.0319). We saw [M+Na]+ or [M + Na]+.")
    == """
      325.0321 [M+H]+ (calcd for C15H11O7, 303.0499). We saw [M+Na]+ or [M + Na]+.
      ! found 325.0321 is 72536.5 ppm above 303.0499 for [M+H]+; it would fit [M+Na]+ (325.0319)
      """
}

test "a measurement is flagged even with no calculated value beside it" {
  expect refreshed("305 [M+H]+. No [M+Li]+ or [M-NH3]+.") == """
    305 [M+H]+. No [M+Li]+ or [M-NH3]+.
    ! found 305 is 1.95 above 303.05 for [M+H]+; no other listed ion fits; [M+Li]+ needs a mass for Li
    """
}

test "a line that can't be checked is flagged and left alone" {
  (text, reason) = each(
    ("[M-NH3]+ calcd 1.0", "the label takes away more N than there is"),
    ("[M+Li]+ calcd for CH4 1.0", "the table has no mass for Li"),
    ("[M-C15H10O7]- calcd 1.0", "the label leaves nothing to weigh"),
    ("[99999M]+ calcd 1.0", "the formula is too large"),
    ("[M+Br]- calcd for CH4⁸¹Br 1.0", "CH4⁸¹Br has 81Br, which no declaration or label gives it"),
    ("Compound 2: [M]+ calcd 1.0", "compound 2 isn't declared"),
    ("# Methods\n[M]+ calcd 1.0", "no compound is named in its paragraph or heading"),
    (
      "Unlike rutin (2), [M]+ calcd 1.0",
      "it could be about compound 1 or 2, so add <!-- compound N --> to it",
    ),
  )
  expect refreshed(text) == text + not_checked(reason)
}

test "an analysis is corrected, and keeps its solvate" {
  expect refreshed("Calcd for C15H12O7·2H2O: C, 59.61; H, 4.71. Found: C, 53.1; H, 4.20.")
    == "Calcd for C15H10O7·2H2O: C, 53.26; H, 4.17. Found: C, 53.1; H, 4.20."
  expect refreshed("C15H10O7·0.5H2O requires C, 59.6%") == "C15H10O7·0.5H2O requires C, 57.9%"
}

test "a percentage is judged against theory, and not against a miscopied value" {
  expect refreshed("Calcd: C, 56.91. Found: C, 56.90; H, 3.40; N, 0.5.") == """
    Calcd: C, 59.61. Found: C, 56.90; H, 3.40; N, 0.5.
    ! found C 56.90 is 2.710 points below 59.610
    ! found N 0.5 is 0.500 points above 0.000
    """
}

test "an analysis's formula weight is corrected" {
  expect refreshed("Calcd for C15H10O7 (320.24): C, 59.61")
    == "Calcd for C15H10O7 (302.24): C, 59.61"
  expect refreshed("C15H10O7·½H2O (302.2): calcd C 57.9") == "C15H10O7·½H2O (311.2): calcd C 57.9"
}

test "a repeated molecular formula is corrected" {
  lead = each(
    "It had the molecular\nformula",
    "Molecular formula:",
    "The molecular formula of **1** was established as",
    "Its molecular formula was found to be",
  )
  evidence = "(m/z 303.0502 [M+H]+, calcd 303.0499)"
  expect refreshed("{lead} C15H1007 {evidence}") == "{lead} C15H10O7 {evidence}"
}

test "other formulas are left alone" {
  text = each(
    "It lost C6H10O5 in CH3OH.",
    "The molecular formula of the sugar was C6H12O6.",
    "It gave the molecular formula C15H11O7 [M+H]+.",
  )
  expect refreshed(text) == text
}

test "a measured mass keeps its decimals, whatever the calculated one is given" {
  text = each(
    "m/z FOUND [M+H]+ (calcd THEORY)",
    "| Calcd [M+H]+ | Found |\n|-|-|\n| THEORY | FOUND |",
  ).replace("FOUND", each("303", "303.05", "303.050", "303.05021"))
  expect refreshed(text.replace("THEORY", "303.05"), 4) == text.replace("THEORY", "303.0499")
}

test "a mass that may not be the line's to correct keeps its decimals, and is flagged" {
  text = each(
    "[M+H]+ calcd 303.050 by experiment",
    "Compound 2 = C24H26O6\n\n| Name | Calcd [M+H]+ | Found |\n|-|-|-|\n| Rutin (2) | 303.050 | |",
  )
  expect refreshed(text, each(none, some(3))) == text
  expect is_flagged_and_left(text, decimals: 4)
}

test "a mass isn't given three decimals if the next number would join them" {
  text = "m/z 303.0502 [M+H]+ calcd 303.0499 12 [M+Na]+ calcd 325.0391, found 325.0321"
  expect is_flagged_and_left(text, "303.050 would run into the number after it", decimals: 3)
  expect refreshed(text, 2).contains("calcd 303.05 12")
  expect refreshed(text.replace(" 12", ", 12"), 3).contains("calcd 303.050, 12")
}

const fragments: List<Text> = [
  "calcd for ",
  "found ",
  "requires ",
  "m/z ",
  "[M+H]+ ",
  "[M-2H]2- ",
  "C9H9 ",
  "C15H9 ",
  "C9H9+ ",
  pin,
  "CH4·½H2O ",
  "111.1111 ",
  "C, 11.11 ",
  "found 777.7777 ",
  "found C, 77.77 ",
  "(",
  ") ",
  ", ",
  ". ",
  "\n\n",
  "molecular formula ",
  "the ",
  "[M+H]+ calcd 111.1111 ",
  "calcd (found) C, 11.11 (66.66) ",
  "found/calcd C, 55.55/11.11 ",
  "procyanidin B2 (1) ",
  "(calcd 222.2222 and 333.3333) ",
]
  + measurements
  + solvents

// Each of these is a measurement, whatever comes before or after it.
const measurements: List<Text> = [
  "HRMS m/z 888.8881 ",
  "; m/z 888.8882 (base peak) ",
  "and m/z 888.8883 (water loss) ",
  "999.9991 (found) ",
  "999.9992 [M+H]+ (obsd.) ",
  "999.9993 m/z (found) ",
  "999.9994 [found] ",
  "999.9995 [M+H]+ was observed too ",
  "999.9996 found, 111.1111 calcd, so ",
  "H, 9.91 (found) ",
  "H, 9.92 [found] ",
  "H, 9.93 found, N, 9.94 found, so ",
]

// None of these is the compound's formula, wherever it stands.
const solvents: List<Text> = [
  "(CH3OH) ",
  "(CH3CN; ",
  "in CH2Cl2 ", "(in CHCl3 ",
  "from C₆H₅CH₃; ",
  "over Na2SO4. ",
  "procyanidin B2: ",
]

fn jumble(picks: [u8]) -> Text {
  heading + picks.map(pick => fragments[Int(pick) % fragments.size]).join("")
}

test "in any jumble, what's found and every label stay, and a second run changes nothing" (
  picks: List<u8>,
  decimals: MassPlaces?,
) {
  text = jumble(picks)
  settings = Settings { mass_table: sample_table(), decimals }
  revised = refresh(text, settings).revised.utf8_lossy()
  for kept in [
    "found 777.7777", "found C, 77.77", "(66.66)", "C, 55.55/", "B2 (1)", "[M+H]+", "[M-2H]2-",
  ]
      + measurements
      + solvents {
    expect revised.count(kept) == text.count(kept)
  }

  expect refresh(revised, settings).findings.corrections.is_empty()
}

test "in any jumble, what's flagged and left is still left with other decimals" (
  picks: List<u8>,
  decimals: MassPlaces,
) {
  whole = read(jumble(picks))
  plain = Settings { mass_table: sample_table() }
  with_decimals = whole.reviews(Settings { ..plain, decimals })
  for at, found in whole.reviews(plain) {
    if has_not_checked(found) {
      expect has_not_checked(with_decimals[at]) and with_decimals[at].corrections.is_empty()
    }
  }
}

fn has_not_checked(found: Findings) -> Bool {
  found.flags.any(flag => flag.message.starts_with("not checked: "))
}

// A random jumble seldom makes a line that's corrected, and all of these do.
const miscopied_lines: List<Text> = [
  "m/z |303.0502 |[M+H]+ |(|calcd |for C15H9, |111.1111 |)",
  "m/z |303.0502 |[M+H]+ |calcd |111.1111 ",
  "[M+H]+ |calcd |111.1111 |; |found 303.0502 ",
  "calcd |for C15H9, |111.1111 |[M+H]+ ",
  "found 303.0502 |[M+H]+ |calcd |for C15H9, |111.1111 ",
  "Found: 303.0502, |[M+H]+ |requires |111.1111 ",
  "Anal. |Calcd |for |C15H9: |C, 11.11 |. |Found: C, 59.50 ",
  "Needles |; |calcd |C, 11.11 ",
  "Found: C, 59.50. |C15H9 |requires |C, 11.11 ",
  "Anal. |calcd (found): |C, 11.11 (59.50) ",
]

// Puts the text between each two parts of each line, and also in place of the rest of the line.
fn each_line_with(text: Str) -> Text {
  parts = each(miscopied_lines).split('|').map(part => "{part}")
  at = each(0..=parts.size)
  "{parts[..at].join("")}{text}{if each(true, false) { parts[at..].join("") } else { "" }}"
}

test "each miscopied line is corrected when it's by itself" {
  revised = refreshed(each(miscopied_lines).replace("|", ""))
  expect not ["11.11", "C15H9", "!"].any(left => revised.contains(left))
}

test "a measurement after m/z, or before its word, is kept anywhere in a line" {
  measurement = each(measurements)
  expect refreshed(each_line_with(measurement)).contains(measurement)
}

test "a solvent is kept anywhere in a line" {
  solvent = each(solvents)
  expect refreshed(each("", pin) + each_line_with(solvent)).contains(solvent)
}

test "with any decimals, a second run corrects nothing, whatever number is put in a line" {
  number = each("12 ", "325 [M+Na]+ calcd 111.1111, found 325.0321 ")
  settings = Settings { mass_table: sample_table(), decimals: MassPlaces(each(2..=6)) }
  revised = refresh(heading + each_line_with(number), settings).revised.utf8_lossy()
  expect refresh(revised, settings).findings.corrections.is_empty()
}
