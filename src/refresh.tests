import ./helpers {
  heading, is_flagged_and_left, not_checked, pin, refreshed, sample_table, shared_calculation,
}
import ./theory { MassPlaces }

test "a miscopied formula and mass are corrected" {
  expect refreshed("m/z 303.0502 [M + H]+ (calcd for C15H10O7, 303.0949)")
    == "m/z 303.0502 [M + H]+ (calcd for C15H11O7, 303.0499)"
  expect refreshed("[M − H]⁻ (calcd 301.045 for C₁₅H₉O₇⁺)")
    == "[M − H]⁻ (calcd 301.035 for C₁₅H₉O₇⁻)"
  expect refreshed("[M+2H]2+ calcd for C15H12O72+ 304.06")
    == "[M+2H]2+ calcd for [C15H12O7]2+ 152.03"
}

test "a right formula keeps the author's order" {
  text = "[M+Na]+ calcd for C15H5O2(OH)5Na 325.0319, found 325.0321"
  expect refreshed(text) == text
}

test "a mass that fits another ion is flagged, and its line still follows its own label" {
  expect refreshed("325.0321 [M+H]+ (calcd for C15H10NaO7, 325.0319). We saw [M+Na]+ or [M + Na]+.")
    == """
      325.0321 [M+H]+ (calcd for C15H11O7, 303.0499). We saw [M+Na]+ or [M + Na]+.
      ! found 325.0321 is 72536.5 ppm above 303.0499 for [M+H]+; it would fit [M+Na]+ (325.0319)
      """
}

test "a measurement is flagged even with no calculated value beside it" {
  expect refreshed("305 [M+H]+. No [M+Li]+ or [M-NH3]+.") == """
    305 [M+H]+. No [M+Li]+ or [M-NH3]+.
    ! found 305 is 1.95 above 303.05 for [M+H]+; no other listed ion fits; [M+Li]+ needs a mass for Li
    """
}

test "a line that can't be checked is flagged and left alone" {
  (text, reason) = each(
    ("[M-NH3]+ calcd 1.0", "the label takes away more N than there is"),
    ("[M+Li]+ calcd for CH4 1.0", "the table has no mass for Li"),
    ("[M-C15H10O7]- calcd 1.0", "the label leaves nothing to weigh"),
    ("[99999M]+ calcd 1.0", "the formula is too large"),
    ("[M+Br]- calcd for CH4⁸¹Br 1.0", "CH4⁸¹Br has 81Br, which no declaration or label gives it"),
    ("Compound 2: [M]+ calcd 1.0", "compound 2 isn't declared"),
    ("# Methods\n[M]+ calcd 1.0", "no compound is named in its paragraph or heading"),
    (
      "Unlike rutin (2), [M]+ calcd 1.0",
      "it could be about compound 1 or 2, so add <!-- compound N --> to it",
    ),
  )
  expect refreshed(text) == text + not_checked(reason)
}

test "an analysis is corrected, and keeps its solvate" {
  expect refreshed("Calcd for C15H12O7·2H2O: C, 59.61; H, 4.71. Found: C, 53.1; H, 4.20.")
    == "Calcd for C15H10O7·2H2O: C, 53.26; H, 4.17. Found: C, 53.1; H, 4.20."
  expect refreshed("C15H10O7·0.5H2O requires C, 59.6%") == "C15H10O7·0.5H2O requires C, 57.9%"
}

test "a percentage is judged against theory, and not against a miscopied value" {
  expect refreshed("Calcd: C, 56.91. Found: C, 56.90; H, 3.40; N, 0.5.") == """
    Calcd: C, 59.61. Found: C, 56.90; H, 3.40; N, 0.5.
    ! found C 56.90 is 2.710 points below 59.610
    ! found N 0.5 is 0.500 points above 0.000
    """
}

test "a repeated molecular formula is corrected" {
  lead = each(
    "It had the molecular\nformula",
    "Molecular formula:",
    "The molecular formula of **1** was established as",
    "Its molecular formula was found to be",
  )
  evidence = "(m/z 303.0502 [M+H]+, calcd 303.0499)"
  expect refreshed("{lead} C15H1007 {evidence}") == "{lead} C15H10O7 {evidence}"
}

test "other formulas are left alone" {
  text = each(
    "It lost C6H10O5 in CH3OH.",
    "The molecular formula of the sugar was C6H12O6.",
    "It gave the molecular formula C15H11O7 [M+H]+.",
  )
  expect refreshed(text) == text
}

test "an analysis's formula weight is corrected" {
  expect refreshed("Calcd for C15H10O7 (320.24): C, 59.61")
    == "Calcd for C15H10O7 (302.24): C, 59.61"
  expect refreshed("C15H10O7·½H2O (302.2): calcd C 57.9") == "C15H10O7·½H2O (311.2): calcd C 57.9"
}

// What follows is a plain model in floats, which calls none of the code that it checks.

table Adduct     | label: Str   | molecules: Int | hydrogen: Int | oxygen: Int | charge: Int {
  radical        | "[M]+•"      | 1              | 0             | 0           | 1
  protonated     | "[M + H]+"   | 1              | 1             | 0           | 1
  dehydrated     | "[M+H-H2O]+" | 1              | -1            | -1          | 1
  dimer          | "[2M − H]⁻"  | 2              | -1            | 0           | -1
  doubly_charged | "[M-2H]2-"   | 1              | -2            | 0           | -2
}

table Layout     | template: Str {
  measured_first | "m/z MEASURED LABEL (calcd for FORMULA, THEORY)"
  label_first    | "m/z: LABEL Calcd for FORMULA THEORY; Found MEASURED"
  formula_first  | "calcd for FORMULA LABEL THEORY, found MEASURED"
  british        | "Found: LABEL, MEASURED. FORMULA requires THEORY"
}

type Count = Int where 3 <= it <= 90
type Drift = Int where -12 <= it <= 12

data Isolate {
  carbon: Count,
  hydrogen: Count,
  oxygen: Count,
  adduct: Adduct,
  layout: Layout,
  ppm_off: Drift,
  tenths_off: Drift,
}

fn Isolate.mass(self) -> F64 {
  carbon = F64(@carbon * @adduct.molecules) * 12.0
  hydrogen = F64(@hydrogen * @adduct.molecules + @adduct.hydrogen) * 1.00782503223
  oxygen = F64(@oxygen * @adduct.molecules + @adduct.oxygen) * 15.99491461957
  (carbon + hydrogen + oxygen - F64(@adduct.charge) * 0.000548579909) / F64(@adduct.charge.abs())
}

fn Isolate.percent(self) -> F64 {
  carbon = F64(@carbon) * 12.011
  100.0 * carbon / (carbon + F64(@hydrogen) * 1.008 + F64(@oxygen) * 15.999)
}

fn Isolate.found_mass(self) -> F64 { (@mass() * (1.0 + F64(@ppm_off) * 1e-6) * 1e4).round() / 1e4 }

fn Isolate.found_percent(self) -> F64 { (@percent() * 10.0 + F64(@tenths_off)).round() / 10.0 }

fn Isolate.flag_count(self) -> Int {
  is_mass_off = (@found_mass() / @mass() - 1.0).abs() > 5e-6
  [is_mass_off, (@found_percent() - @percent()).abs() > 0.4].count(is_off => is_off)
}

fn Isolate.paragraph(self, number: Int, is_right: Bool) -> Text {
  times = @adduct.molecules
  declared = "C{@carbon}H{@hydrogen}O{@oxygen}"
  of_ion =
    "C{@carbon * times}H{@hydrogen * times + @adduct.hydrogen}O{@oxygen * times + @adduct.oxygen}"
  line = @layout.template
    .replace("LABEL", @adduct.label)
    .replace("MEASURED", @found_mass().to_fixed(4))
    .replace("FORMULA", if is_right { of_ion.replace("H1O", "HO") } else { "C9H9" })
    .replace("THEORY", if is_right { @mass().to_fixed(4) } else { @found_mass().to_fixed(4) })
  analysis = if is_right { "{declared}: C, {@percent().to_fixed(2)}" } else { "CH4: C, 1.00" }
  own_pin = "<!-- compound {number} -->"
  "Compound {number} = {declared}; {own_pin} HRMS {line}. {own_pin} Anal. Calcd for {analysis}. Found: C, {@found_percent().to_fixed(1)}.\n"
}

test "whole papers match a plain model" (isolates: List<Isolate>) {
  var draft = "", expected = ""
  for at, isolate in isolates {
    draft.add(isolate.paragraph(at + 1, is_right: false))
    expected.add(isolate.paragraph(at + 1, is_right: true))
  }

  outcome = refresh(draft, Settings { mass_table: sample_table() })
  expect outcome.revised.utf8_lossy() == expected
  expect outcome.findings.flags.size == isolates.sum(isolate => isolate.flag_count())
  expect outcome.findings.flags.all(flag => flag.message.starts_with("found "))
}

const fragments: List<Text> = [
  "calcd for ",
  "found ",
  "requires ",
  "m/z ",
  "[M+H]+ ",
  "[M-2H]2- ",
  "C9H9 ",
  "C15H9 ",
  "C9H9+ ",
  pin,
  "CH4·½H2O ",
  "111.1111 ",
  "C, 11.11 ",
  "found 777.7777 ",
  "found C, 77.77 ",
  "(",
  ") ",
  ", ",
  ". ",
  "\n\n",
  "molecular formula ",
  "the ",
  "[M+H]+ calcd 111.1111 ",
  "calcd (found) C, 11.11 (66.66) ",
  "found/calcd C, 55.55/11.11 ",
  "procyanidin B2 (1) ",
  "(calcd 222.2222 and 333.3333) ",
]
  + measurements
  + solvents

// Each of these is a measurement, whatever comes before or after it.
const measurements: List<Text> = [
  "HRMS m/z 888.8881 ",
  "; m/z 888.8882 (base peak) ",
  "and m/z 888.8883 (water loss) ",
  "999.9991 (found) ",
  "999.9992 [M+H]+ (obsd.) ",
  "999.9993 m/z (found) ",
  "999.9994 [found] ",
  "999.9995 [M+H]+ was observed too ",
  "999.9996 found, 111.1111 calcd, so ",
  "H, 9.91 (found) ",
  "H, 9.92 [found] ",
  "H, 9.93 found, N, 9.94 found, so ",
]

// None of these is the compound's formula, wherever it stands.
const solvents: List<Text> = [
  "(CH3OH) ",
  "(CH3CN; ",
  "in CH2Cl2 ", "(in CHCl3 ",
  "from C₆H₅CH₃; ",
  "over Na2SO4. ",
  "procyanidin B2: ",
]

fn jumble(picks: [u8]) -> Text {
  heading + picks.map(pick => fragments[Int(pick) % fragments.size]).join("")
}

test "in any jumble, what's found and every label stay, and a second run changes nothing" (
  picks: List<u8>,
  decimals: MassPlaces?,
) {
  text = jumble(picks)
  settings = Settings { mass_table: sample_table(), decimals }
  revised = refresh(text, settings).revised.utf8_lossy()
  for kept in [
    "found 777.7777", "found C, 77.77", "(66.66)", "C, 55.55/", "B2 (1)", "[M+H]+", "[M-2H]2-",
  ]
      + measurements
      + solvents {
    expect revised.count(kept) == text.count(kept)
  }

  expect refresh(revised, settings).findings.corrections.is_empty()
}

test "in any jumble, what's flagged and left is still left with other decimals" (
  picks: List<u8>,
  decimals: MassPlaces,
) {
  whole = read(jumble(picks))
  plain = Settings { mass_table: sample_table() }
  with_decimals = whole.reviews(Settings { ..plain, decimals })
  for at, found in whole.reviews(plain) {
    if has_not_checked(found) {
      expect has_not_checked(with_decimals[at]) and with_decimals[at].corrections.is_empty()
    }
  }
}

fn has_not_checked(found: Findings) -> Bool {
  found.flags.any(flag => flag.message.starts_with("not checked: "))
}

test "a measured mass keeps its decimals, whatever the calculated one is given" {
  text = each(
    "m/z FOUND [M+H]+ (calcd THEORY)",
    "| Calcd [M+H]+ | Found |\n|-|-|\n| THEORY | FOUND |",
  ).replace("FOUND", each("303", "303.05", "303.050", "303.05021"))
  expect refreshed(text.replace("THEORY", "303.05"), 4) == text.replace("THEORY", "303.0499")
}

test "a mass that may not be the line's to correct keeps its decimals, and is flagged" {
  text = each(
    "[M+H]+ calcd 303.050 by experiment",
    "Compound 2 = C24H26O6\n\n| Name | Calcd [M+H]+ | Found |\n|-|-|-|\n| Rutin (2) | 303.050 | |",
  )
  expect refreshed(text, each(none, some(3))) == text
  expect is_flagged_and_left(text, decimals: 4)
}

test "a mass isn't given three decimals if the next number would join them" {
  text = "m/z 303.0502 [M+H]+ calcd 303.0499 12 [M+Na]+ calcd 325.0391, found 325.0321"
  expect is_flagged_and_left(text, "303.050 would run into the number after it", decimals: 3)
  expect refreshed(text, 2).contains("calcd 303.05 12")
  expect refreshed(text.replace(" 12", ", 12"), 3).contains("calcd 303.050, 12")
}

test "with any decimals, a second run corrects nothing, whatever number is put in a line" {
  number = each("12 ", "325 [M+Na]+ calcd 111.1111, found 325.0321 ")
  settings = Settings { mass_table: sample_table(), decimals: MassPlaces(each(2..=6)) }
  revised = refresh(heading + each_line_with(number), settings).revised.utf8_lossy()
  expect refresh(revised, settings).findings.corrections.is_empty()
}

// A random jumble seldom makes a line that's corrected, and all of these do.
const miscopied_lines: List<Text> = [
  "m/z |303.0502 |[M+H]+ |(|calcd |for C15H9, |111.1111 |)",
  "m/z |303.0502 |[M+H]+ |calcd |111.1111 ",
  "[M+H]+ |calcd |111.1111 |; |found 303.0502 ",
  "calcd |for C15H9, |111.1111 |[M+H]+ ",
  "found 303.0502 |[M+H]+ |calcd |for C15H9, |111.1111 ",
  "Found: 303.0502, |[M+H]+ |requires |111.1111 ",
  "Anal. |Calcd |for |C15H9: |C, 11.11 |. |Found: C, 59.50 ",
  "Needles |; |calcd |C, 11.11 ",
  "Found: C, 59.50. |C15H9 |requires |C, 11.11 ",
  "Anal. |calcd (found): |C, 11.11 (59.50) ",
]

// Puts the text between each two parts of each line, and also in place of the rest of the line.
fn each_line_with(text: Str) -> Text {
  parts = each(miscopied_lines).split('|').map(part => "{part}")
  at = each(0..=parts.size)
  "{parts[..at].join("")}{text}{if each(true, false) { parts[at..].join("") } else { "" }}"
}

test "each miscopied line is corrected when it's by itself" {
  revised = refreshed(each(miscopied_lines).replace("|", ""))
  expect not ["11.11", "C15H9", "!"].any(left => revised.contains(left))
}

test "a measurement after m/z, or before its word, is kept anywhere in a line" {
  measurement = each(measurements)
  expect refreshed(each_line_with(measurement)).contains(measurement)
}

test "a solvent is kept anywhere in a line" {
  solvent = each(solvents)
  expect refreshed(each("", pin) + each_line_with(solvent)).contains(solvent)
}

table Pairs            | words: Str      | pair: Str {
  calculated_bracketed | "Calcd (found)" | "THEORY (MEASURED)"
  found_bracketed      | "Found (calcd)" | "MEASURED (THEORY)"
  calculated_slashed   | "Calcd/found"   | "THEORY/MEASURED"
  found_slashed        | "Found/calcd"   | "MEASURED/THEORY"
}

type Capitals = as_given | lower | upper

data PairedAnalysis {
  isolate: Isolate,
  pairs: Pairs,
  capitals: Capitals,
  has_formula: Bool,
  has_percent_signs: Bool,
}

fn PairedAnalysis.text(self, is_right: Bool) -> Text {
  declared = "C{@isolate.carbon}H{@isolate.hydrogen}O{@isolate.oxygen}"
  given = "Anal. {@pairs.words}{if @has_formula { " for" } else { "" }}"
  words = match @capitals {
    :as_given => given
    :lower => given.lower_ascii()
    :upper => given.upper_ascii()
  }

  formula = if not @has_formula { "" } else if is_right { " {declared}" } else { " CH4" }
  sign = if @has_percent_signs { "%" } else { "" }
  carbon = @pairs.pair
    .replace("THEORY", "{if is_right { @isolate.percent().to_fixed(2) } else { "1.00" }}{sign}")
    .replace("MEASURED", "{@isolate.found_percent().to_fixed(1)}{sign}")
  nitrogen =
    @pairs.pair.replace("THEORY", if is_right { "0.0" } else { "9.9" }).replace("MEASURED", "0")
  "\nCompound 2 = {declared}. <!-- compound 2 --> {words}{formula}: C, {carbon}; N, {nitrogen}."
}

test "an analysis in pairs matches the model, and keeps what was measured" (given: PairedAnalysis) {
  outcome = refresh(given.text(is_right: false), Settings { mass_table: sample_table() })
  is_off = (given.isolate.found_percent() - given.isolate.percent()).abs() > 0.4
  expect outcome.revised.utf8_lossy() == given.text(is_right: true) and outcome.entry_count == 1
  expect outcome.findings.flags.size == if is_off { 1 } else { 0 }
  expect outcome.findings.flags.all(flag => flag.message.starts_with("found C "))
}

table Joiner | text: Str {
  word       | " and "
  comma      | ", "
  semicolon  | "; "
  prose      | " as well as "
}

table Peak      | template: Str {
  mass_first    | "MEASURED LABEL"
  label_first   | "LABEL MEASURED"
  label_aside   | "MEASURED (LABEL)"
  has_intensity | "MEASURED LABEL (45)"
}

table Calculation | open: Str       | template: Str               | close: Str {
  bare            | "(calcd "       | "THEORY"                    | ", respectively)"
  with_formula    | "(calcd for "   | "FORMULA, THEORY"           | ")"
  formula_after   | "(calculated: " | "THEORY (FORMULA)"          | ")"
  repeated        | "("             | "calcd for FORMULA, THEORY" | ")"
  british         | "("             | "FORMULA requires THEORY"   | ")"
  square          | "[calcd for "   | "FORMULA, THEORY"           | "]"
  with_error      | "(calcd "       | "THEORY (Δ 1.0 ppm)"        | ")"
  with_error_in_u | "(calcd "       | "THEORY, Δ = 0.0003"        | ")"
}

data Run {
  isolate: Isolate,
  first: (Adduct, Drift),
  others: List<(Adduct, Drift)>,
  peak: Peak,
  between_peaks: Joiner,
  calculation: Calculation,
  between_values: Joiner,
}

// Two to four ions of one compound.
fn Run.ions(self) -> List<Isolate> {
  var ions: List<Isolate> = [@isolate]
  for (adduct, ppm_off) in [@first] + @others.first_items(2) {
    ions.push(Isolate { ..@isolate, adduct, ppm_off })
  }

  ions.map(ion => Isolate { ..ion, carbon: max(ion.carbon, 20) })
}

fn Run.text(self, theories: [F64], formula: Str) -> Text {
  ions = @ions()
  peaks = ions.map(ion => {
    @peak.template
      .replace("LABEL", ion.adduct.label)
      .replace("MEASURED", ion.found_mass().to_fixed(4))
  })

  calculated = theories.map(theory => {
    @calculation.template.replace("FORMULA", formula).replace("THEORY", theory.to_fixed(4))
  })

  bracket = "{@calculation.open}{calculated.join(@between_values.text)}{@calculation.close}"
  declared = "C{ions[0].carbon}H{ions[0].hydrogen}O{ions[0].oxygen}"
  "Compound 1 = {declared}; {pin}m/z {peaks.join(@between_peaks.text)} {bracket}."
}

test "a bracket that several ions share is kept, and each measurement is still compared" (
  run: Run,
) {
  ions = run.ions()
  text = run.text(ions.map(ion => ion.mass()), "C9H9")
  outcome = refresh(text, Settings { mass_table: sample_table() })
  expect outcome.revised.utf8_lossy() == text and outcome.entry_count == ions.size + 1

  messages = outcome.findings.flags.map(flag => flag.message)
  off = ions.filter(ion => (ion.found_mass() / ion.mass() - 1.0).abs() > 5e-6)
  expect messages.size == off.size + 1
  for at, ion in off {
    expect messages[at].starts_with("found {ion.found_mass().to_fixed(4)} is")
  }

  expect messages[off.size] == "not checked: {shared_calculation}"
}

test "a bracket with one mass belongs to the ion just before it" (run: Run) {
  ions = run.ions()
  (text, right) = (run.text([111.1111], "C9H9"), ions[ions.size - 1].mass().to_fixed(4))
  outcome = refresh(text, Settings { mass_table: sample_table() })
  expect outcome.entry_count == ions.size
  if run.calculation is :bare {
    // The word "respectively" follows the value, and no "found" marks the measurement.
    expect outcome.revised.utf8_lossy() == text
    expect outcome.findings.flags.any(flag => flag.message.ends_with("which would be {right}"))
  } else {
    expect outcome.revised.utf8_lossy().contains(right)
    expect not outcome.revised.utf8_lossy().contains("111.1111")
  }
}
