// Compares generated lines with `Isolate`, a plain model in floats, which calls none of the code
// that it checks. The exact model of whole papers is in model.tests.
import ./helpers { pin, sample_table, shared_calculation }
import ./refresh
import ./review { Settings }

table Adduct     | label: Str   | molecules: Int | hydrogen: Int | oxygen: Int | charge: Int {
  radical        | "[M]+•"      | 1              | 0             | 0           | 1
  protonated     | "[M + H]+"   | 1              | 1             | 0           | 1
  dehydrated     | "[M+H-H2O]+" | 1              | -1            | -1          | 1
  dimer          | "[2M − H]⁻"  | 2              | -1            | 0           | -1
  doubly_charged | "[M-2H]2-"   | 1              | -2            | 0           | -2
}

table Layout     | template: Str {
  measured_first | "m/z MEASURED LABEL (calcd for FORMULA, THEORY)"
  label_first    | "m/z: LABEL Calcd for FORMULA THEORY; Found MEASURED"
  formula_first  | "calcd for FORMULA LABEL THEORY, found MEASURED"
  british        | "Found: LABEL, MEASURED. FORMULA requires THEORY"
}

type Count = Int where 3 <= it <= 90
type Drift = Int where -12 <= it <= 12

data Isolate {
  carbon: Count,
  hydrogen: Count,
  oxygen: Count,
  adduct: Adduct,
  layout: Layout,
  ppm_off: Drift,
  tenths_off: Drift,
}

fn Isolate.mass(self) -> F64 {
  carbon = F64(@carbon * @adduct.molecules) * 12.0
  hydrogen = F64(@hydrogen * @adduct.molecules + @adduct.hydrogen) * 1.00782503223
  oxygen = F64(@oxygen * @adduct.molecules + @adduct.oxygen) * 15.99491461957
  (carbon + hydrogen + oxygen - F64(@adduct.charge) * 0.000548579909) / F64(@adduct.charge.abs())
}

fn Isolate.percent(self) -> F64 {
  carbon = F64(@carbon) * 12.011
  100.0 * carbon / (carbon + F64(@hydrogen) * 1.008 + F64(@oxygen) * 15.999)
}

fn Isolate.found_mass(self) -> F64 { (@mass() * (1.0 + F64(@ppm_off) * 1e-6) * 1e4).round() / 1e4 }

fn Isolate.found_percent(self) -> F64 { (@percent() * 10.0 + F64(@tenths_off)).round() / 10.0 }

fn Isolate.flag_count(self) -> Int {
  is_mass_off = (@found_mass() / @mass() - 1.0).abs() > 5e-6
  [is_mass_off, (@found_percent() - @percent()).abs() > 0.4].count(is_off => is_off)
}

fn Isolate.paragraph(self, number: Int, is_right: Bool) -> Text {
  times = @adduct.molecules
  declared = "C{@carbon}H{@hydrogen}O{@oxygen}"
  of_ion =
    "C{@carbon * times}H{@hydrogen * times + @adduct.hydrogen}O{@oxygen * times + @adduct.oxygen}"
  line = @layout.template
    .replace("LABEL", @adduct.label)
    .replace("MEASURED", @found_mass().to_fixed(4))
    .replace("FORMULA", if is_right { of_ion.replace("H1O", "HO") } else { "C9H9" })
    .replace("THEORY", if is_right { @mass().to_fixed(4) } else { @found_mass().to_fixed(4) })
  analysis = if is_right { "{declared}: C, {@percent().to_fixed(2)}" } else { "CH4: C, 1.00" }
  own_pin = "<!-- compound {number} -->"
  "Compound {number} = {declared}; {own_pin} HRMS {line}. {own_pin} Anal. Calcd for {analysis}. Found: C, {@found_percent().to_fixed(1)}.\n"
}

test "whole papers match a plain model" (isolates: List<Isolate>) {
  var draft = "", expected = ""
  for at, isolate in isolates {
    draft.add(isolate.paragraph(at + 1, is_right: false))
    expected.add(isolate.paragraph(at + 1, is_right: true))
  }

  outcome = refresh.refresh(draft, Settings { mass_table: sample_table() })
  expect outcome.revised.utf8_lossy() == expected
  expect outcome.findings.flags.size == isolates.sum(isolate => isolate.flag_count())
  expect outcome.findings.flags.all(flag => flag.message.starts_with("found "))
}

table Pairs            | words: Str      | pair: Str {
  calculated_bracketed | "Calcd (found)" | "THEORY (MEASURED)"
  found_bracketed      | "Found (calcd)" | "MEASURED (THEORY)"
  calculated_slashed   | "Calcd/found"   | "THEORY/MEASURED"
  found_slashed        | "Found/calcd"   | "MEASURED/THEORY"
}

type Capitals = as_given | lower | upper

data PairedAnalysis {
  isolate: Isolate,
  pairs: Pairs,
  capitals: Capitals,
  has_formula: Bool,
  has_percent_signs: Bool,
}

fn PairedAnalysis.text(self, is_right: Bool) -> Text {
  declared = "C{@isolate.carbon}H{@isolate.hydrogen}O{@isolate.oxygen}"
  given = "Anal. {@pairs.words}{if @has_formula { " for" } else { "" }}"
  words = match @capitals {
    :as_given => given
    :lower => given.lower_ascii()
    :upper => given.upper_ascii()
  }

  formula = if not @has_formula { "" } else if is_right { " {declared}" } else { " CH4" }
  sign = if @has_percent_signs { "%" } else { "" }
  carbon = @pairs.pair
    .replace("THEORY", "{if is_right { @isolate.percent().to_fixed(2) } else { "1.00" }}{sign}")
    .replace("MEASURED", "{@isolate.found_percent().to_fixed(1)}{sign}")
  nitrogen =
    @pairs.pair.replace("THEORY", if is_right { "0.0" } else { "9.9" }).replace("MEASURED", "0")
  "\nCompound 2 = {declared}. <!-- compound 2 --> {words}{formula}: C, {carbon}; N, {nitrogen}."
}

test "an analysis in pairs matches the model, and keeps what was measured" (given: PairedAnalysis) {
  outcome = refresh.refresh(given.text(is_right: false), Settings { mass_table: sample_table() })
  is_off = (given.isolate.found_percent() - given.isolate.percent()).abs() > 0.4
  expect outcome.revised.utf8_lossy() == given.text(is_right: true) and outcome.entry_count == 1
  expect outcome.findings.flags.size == if is_off { 1 } else { 0 }
  expect outcome.findings.flags.all(flag => flag.message.starts_with("found C "))
}

table Joiner | text: Str {
  word       | " and "
  comma      | ", "
  semicolon  | "; "
  prose      | " as well as "
}

table Peak      | template: Str {
  mass_first    | "MEASURED LABEL"
  label_first   | "LABEL MEASURED"
  label_aside   | "MEASURED (LABEL)"
  has_intensity | "MEASURED LABEL (45)"
}

table Calculation | open: Str       | template: Str               | close: Str {
  bare            | "(calcd "       | "THEORY"                    | ", respectively)"
  with_formula    | "(calcd for "   | "FORMULA, THEORY"           | ")"
  formula_after   | "(calculated: " | "THEORY (FORMULA)"          | ")"
  repeated        | "("             | "calcd for FORMULA, THEORY" | ")"
  british         | "("             | "FORMULA requires THEORY"   | ")"
  square          | "[calcd for "   | "FORMULA, THEORY"           | "]"
  with_error      | "(calcd "       | "THEORY (Δ 1.0 ppm)"        | ")"
  with_error_in_u | "(calcd "       | "THEORY, Δ = 0.0003"        | ")"
}

data Run {
  isolate: Isolate,
  first: (Adduct, Drift),
  others: List<(Adduct, Drift)>,
  peak: Peak,
  between_peaks: Joiner,
  calculation: Calculation,
  between_values: Joiner,
}

// Two to four ions of one compound.
fn Run.ions(self) -> List<Isolate> {
  var ions: List<Isolate> = [@isolate]
  for (adduct, ppm_off) in [@first] + @others.first_items(2) {
    ions.push(Isolate { ..@isolate, adduct, ppm_off })
  }

  ions.map(ion => Isolate { ..ion, carbon: max(ion.carbon, 20) })
}

fn Run.text(self, theories: [F64], formula: Str) -> Text {
  ions = @ions()
  peaks = ions.map(ion => {
    @peak.template
      .replace("LABEL", ion.adduct.label)
      .replace("MEASURED", ion.found_mass().to_fixed(4))
  })

  calculated = theories.map(theory => {
    @calculation.template.replace("FORMULA", formula).replace("THEORY", theory.to_fixed(4))
  })

  bracket = "{@calculation.open}{calculated.join(@between_values.text)}{@calculation.close}"
  declared = "C{ions[0].carbon}H{ions[0].hydrogen}O{ions[0].oxygen}"
  "Compound 1 = {declared}; {pin}m/z {peaks.join(@between_peaks.text)} {bracket}."
}

test "a bracket that several ions share is kept, and each measurement is still compared" (
  run: Run,
) {
  ions = run.ions()
  text = run.text(ions.map(ion => ion.mass()), "C9H9")
  outcome = refresh.refresh(text, Settings { mass_table: sample_table() })
  expect outcome.revised.utf8_lossy() == text and outcome.entry_count == ions.size + 1

  messages = outcome.findings.flags.map(flag => flag.message)
  off = ions.filter(ion => (ion.found_mass() / ion.mass() - 1.0).abs() > 5e-6)
  expect messages.size == off.size + 1
  for at, ion in off {
    expect messages[at].starts_with("found {ion.found_mass().to_fixed(4)} is")
  }

  expect messages[off.size] == "not checked: {shared_calculation}"
}

test "a bracket with one mass belongs to the ion just before it" (run: Run) {
  ions = run.ions()
  (text, right) = (run.text([111.1111], "C9H9"), ions[ions.size - 1].mass().to_fixed(4))
  outcome = refresh.refresh(text, Settings { mass_table: sample_table() })
  expect outcome.entry_count == ions.size
  if run.calculation is :bare {
    // The word "respectively" follows the value, and no "found" marks the measurement.
    expect outcome.revised.utf8_lossy() == text
    expect outcome.findings.flags.any(flag => flag.message.ends_with("which would be {right}"))
  } else {
    expect outcome.revised.utf8_lossy().contains(right)
    expect not outcome.revised.utf8_lossy().contains("111.1111")
  }
}
