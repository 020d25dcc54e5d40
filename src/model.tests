// A plain model of whole papers: what each says, what it should become, and its report. It works in
// exact fractions, and calls none of the code that it checks.

// In Hill order. The masses are example/masses.csv's, in units of 1e-12.
table Atom  | symbol: Str | element: Str | exact: Int      | average: Int {
  carbon    | "C"         | "C"          | 12_000000000000 | 12_011000000000
  carbon_13 | "[13C]"     | "C"          | 13_003354835070 | 13_003354835070
  hydrogen  | "H"         | "H"          | 1_007825032230  | 1_008000000000
  deuterium | "D"         | "H"          | 2_014101778120  | 2_014101778120
  bromine   | "Br"        | "Br"         | 78_918337600000 | 79_904000000000
  chlorine  | "Cl"        | "Cl"         | 34_968852682000 | 35_450000000000
  nitrogen  | "N"         | "N"          | 14_003074004430 | 14_007000000000
  sodium    | "Na"        | "Na"         | 22_989769282000 | 22_990000000000
  oxygen    | "O"         | "O"          | 15_994914619570 | 15_999000000000
  sulfur    | "S"         | "S"          | 31_972071174400 | 32_060000000000
}

const dalton = 1_000000000000
const electron = 548579909

table Adduct | label: Str | sign: Str | charge: Int | molecules: Int | h: Int | cl: Int | n: Int
    | na: Int | o: Int {
  radical  | "[M]"        | "+•"  | 1  | 1 | 0  | 0 | 0  | 0 | 0
  proton   | "[M+H]"      | "+"   | 1  | 1 | 1  | 0 | 0  | 0 | 0
  sodium   | "[M+Na]"     | "⁺"   | 1  | 1 | 0  | 0 | 0  | 1 | 0
  ammonium | "[M+NH4]"    | "^+^" | 1  | 1 | 4  | 0 | 1  | 0 | 0
  chloride | "[M+Cl]"     | "−"   | -1 | 1 | 0  | 1 | 0  | 0 | 0
  water    | "[M+H-2H2O]" | "+"   | 1  | 1 | -3 | 0 | 0  | 0 | -2
  ammonia  | "[M+H-NH3]"  | "+"   | 1  | 1 | -2 | 0 | -1 | 0 | 0
  dimer    | "[2M+2H]"    | "²⁺"  | 2  | 2 | 2  | 0 | 0  | 0 | 0
  trianion | "[M-3H]"     | "3-"  | -3 | 1 | -3 | 0 | 0  | 0 | 0
}

fn Adduct.text(self) -> Text { @label + @sign }

fn Adduct.change(self, atom: Atom) -> Int {
  match atom {
    :hydrogen => @h
    :chlorine => @cl
    :nitrogen => @n
    :sodium => @na
    :oxygen => @o
    else => 0
  }
}

// The atoms are those of the solvent that goes with six molecules.
table Solvate | text: Str      | h: Int | cl: Int | o: Int {
  dry         | ""             | 0      | 0       | 0
  dihydrate   | "·2H2O"        | 24     | 0       | 12
  salt        | "·HCl·0.5H2O"  | 12     | 6       | 3
  thirds      | "·½HCl·2/3H2O" | 11     | 3       | 4
}

table Layout     | template: Str {
  measured_first | "m/z MEASURED LABEL (calcd for FORMULA, THEORY)"
  label_first    | "m/z: LABEL Calcd for FORMULA THEORY; Found MEASURED"
  formula_first  | "calcd for FORMULA LABEL THEORY, found m/z MEASURED"
  british        | "Found: LABEL, MEASURED. FORMULA requires THEORY"
  abbreviated    | "LABEL calcd. for FORMULA THEORY, expt. MEASURED by ESI"
}

type Style = plain | unicode | pandoc | html

fn Style.subscript(self, count: Int) -> Text {
  match self {
    :plain => "{count}"
    :unicode => "{count}".bytes.map(digit => "{"₀₁₂₃₄₅₆₇₈₉".char_list()[digit - '0']}").join("")
    :pandoc => "~{count}~"
    :html => "<sub>{count}</sub>"
  }
}

fn Style.formula(self, count: fn(Atom) -> Int) -> Text {
  var text = ""
  for atom in Atom.all {
    if count(atom) > 0 { text.add(atom.symbol) }
    if count(atom) > 1 { text.add(@subscript(count(atom))) }
  }

  text
}

data Fraction { top: i128, bottom: i128 }

// In units of its last decimal place.
fn Fraction.rounded(self, places: Int) -> Int {
  Int((2 * @top * 10.pow(places) + @bottom) / (2 * @bottom))
}

fn Fraction.text(self, places: Int) -> Text {
  (units, one) = (@rounded(places), 10.pow(places))
  if places == 0 { "{units}" } else { "{units / one}.{(units % one).zero_pad(places)}" }
}

fn Fraction.distance(self, other: Fraction) -> Fraction {
  Fraction {
    top: (@top * other.bottom - other.top * @bottom).abs(),
    bottom: @bottom * other.bottom,
  }
}

fn Fraction.exceeds(self, tenths: Int) -> Bool { @top * 10 > @bottom * tenths }

fn Fraction.side_of(self, other: Fraction) -> Str {
  if @top * other.bottom < other.top * @bottom { "below" } else { "above" }
}

type Many = Int where 4 <= it <= 120
type Few = Int where 0 <= it <= 3
type Tenths = Int where 0 <= it <= 120
type Drift = Int where -9 <= it <= 9
type Slip = Int where -3 <= it <= 3
type MeasuredPlaces = Int where 0 <= it <= 5
type CalculatedPlaces = Int where 1 <= it <= 6
type JournalPlaces = Int where 2 <= it <= 6

// How one value is reported. The measurement is off by `drift` in its last place.
data Value {
  drift: Drift,
  measured_places: MeasuredPlaces,
  calculated_places: CalculatedPlaces,
  is_miscopied: Bool,
}

fn Value.measured(self, theory: Fraction) -> Fraction {
  units = theory.rounded(@measured_places) + @drift
  Fraction { top: units.abs(), bottom: 10.pow(@measured_places) }
}

// A formula or a calculated value, as it's given and as it should be.
data Part { placeholder: Text, what: Text, given: Text, right: Text }

// A miscopied value is as nearly right as it can be.
fn Value.part(self, placeholder: Str, what: Str, theory: Fraction) -> Part {
  places = @calculated_places
  slip = if @is_miscopied { 1 } else { 0 }
  given = Fraction { top: theory.rounded(places) + slip, bottom: 10.pow(places) }
  Part { placeholder, what, given: given.text(places), right: theory.text(places) }
}

data Line { template: Text, parts: List<Part>, flags: List<Text> }

fn Line.left_with(self, reason: Str) -> Line {
  Line {
    template: @template,
    parts: @parts.map(part => Part { ..part, right: part.given }),
    flags: @flags + ["not checked: {reason}"],
  }
}

type ChargeGiven = left_out | right | wrong

data Isolate {
  carbon: Many,
  hydrogen: Many,
  oxygen: Many,
  others: [Few; 10],
  style: Style,
  is_formula_miscopied: Bool,
  extra_carbons: Slip,  // In a miscopied formula.
  is_pinned: Bool,
  adduct: Adduct,
  really_seen: Adduct?,
  charge_given: ChargeGiven,
  layout: Layout,
  mass: Value,
  solvate: Solvate,
  weight: Value,
  percentages: [Value; 4],
}

fn Isolate.count(self, atom: Atom) -> Int {
  match atom {
    :carbon => @carbon
    :hydrogen => @hydrogen
    :oxygen => @oxygen
    else => @others[Int(atom)]
  }
}

fn Isolate.in_ion(self, adduct: Adduct, atom: Atom) -> Int {
  @count(atom) * adduct.molecules + adduct.change(atom)
}

fn Isolate.can_form(self, adduct: Adduct) -> Bool { @in_ion(adduct, :nitrogen) >= 0 }

fn Isolate.slip_in(self, atom: Atom) -> Int {
  if not @is_formula_miscopied { return 0 }
  match atom {
    :carbon => @extra_carbons
    :hydrogen => 1
    else => 0
  }
}

fn Isolate.formula_part(self, what: Str, count: fn(Atom) -> Int) -> Part {
  given = @style.formula(atom => count(atom) + @slip_in(atom))
  Part { placeholder: "FORMULA", what, given, right: @style.formula(count) }
}

// Leaves a line that may be another substance's. Its first part is its formula.
fn Isolate.unless_foreign(self, take line: Line, has_measurements: Bool) -> Line {
  fits = has_measurements and line.flags.is_empty()
  if @slip_in(:carbon).abs() < 2 or @is_pinned or fits { return line }
  advice = "so number it or add <!-- compound N --> to it"
  line.left_with("{line.parts[0].given} may be another substance's, {advice}")
}

// Each tolerance is in tenths, or is none for the default.
data Options {
  ppm: Tenths?,
  low_resolution: Tenths?,
  percent: Tenths?,
  ignores_electrons: Bool,
  extra_ion: Adduct?,
  decimals: JournalPlaces?,
}

fn Options.places_of(self, mass: Value) -> Int {
  is_low_resolution = mass.calculated_places < 2
  if not is_low_resolution and @decimals is some(places) { places } else { mass.calculated_places }
}

fn Options.mass_of(self, isolate: Isolate, adduct: Adduct) -> Fraction {
  lost = if @ignores_electrons { 0 } else { adduct.charge * electron }
  atoms = Atom.all.sum(atom => isolate.in_ion(adduct, atom) * atom.exact)
  Fraction { top: atoms - lost, bottom: adduct.charge.abs() * dalton }
}

fn Options.mass_part(self, isolate: Isolate) -> Part {
  theory = @mass_of(isolate, isolate.adduct)
  part = isolate.mass.part("THEORY", "m/z of {isolate.adduct.text()}", theory)
  Part { ..part, right: theory.text(@places_of(isolate.mass)) }
}

// Returns none if the mass is within tolerance.
fn Options.mass_error(self, measured: Fraction, places: Int, theory: Fraction) -> Text? {
  error = measured.distance(theory)
  if places < 2 {
    return if error.exceeds(@low_resolution else 5) { error.text(2) } else { none }
  }

  ppm = Fraction { top: error.top * 1_000_000, bottom: measured.bottom * theory.top }
  if ppm.exceeds(@ppm else 50) { "{ppm.text(1)} ppm" } else { none }
}

type Isolates = List<Isolate> where it.size <= 4

pub type Paper { isolates: Isolates, options: Options }

fn Paper.listed_ions(self) -> List<Adduct> {
  var listed = List<Adduct>()
  if @options.extra_ion is some(adduct) { listed.push(adduct) }
  for isolate in @isolates { listed.push_unique(isolate.adduct) }
  listed
}

fn Paper.mass_flags(self, isolate: Isolate, measured: Fraction) -> List<Text> {
  (places, theory) = (isolate.mass.measured_places, @options.mass_of(isolate, isolate.adduct))
  error = @options.mass_error(measured, places, theory) else return []
  var fitting = List<Text>()
  for other in @listed_ions() {
    mass = @options.mass_of(isolate, other)
    if isolate.can_form(other) and @options.mass_error(measured, places, mass) is none {
      fitting.push("{other.text()} ({mass.text(max(places, 2))})")
    }
  }

  others = if fitting.is_empty() {
    "no other listed ion fits"
  } else {
    "it would fit {fitting.join(" or ")}"
  }

  gap = "{error} {measured.side_of(theory)} {theory.text(max(places, 2))}"
  ["found {measured.text(places)} is {gap} for {isolate.adduct.text()}; {others}"]
}

fn with_charge(formula: Str, sign: Str) -> Text {
  if sign.starts_with("3") { "[{formula}]{sign}" } else { formula + sign }
}

fn Isolate.ion_formula(self) -> Part {
  part = @formula_part("formula of {@adduct.text()}", atom => @in_ion(@adduct, atom))
  sign = match @charge_given {
    :left_out => return part
    :right => @adduct.sign
    :wrong => if @adduct.charge is 1 | -3 { "⁻" } else { "⁺" }
  }

  Part {
    ..part,
    given: with_charge(part.given, sign),
    right: with_charge(part.right, @adduct.sign),
  }
}

fn Paper.mass_line(self, isolate: Isolate) -> Line {
  label = isolate.adduct.text()
  measured =
    isolate.mass.measured(@options.mass_of(isolate, isolate.really_seen else isolate.adduct))
  template = "HRMS " + isolate.layout.template
    .replace("LABEL", label)
    .replace("MEASURED", measured.text(isolate.mass.measured_places))
  parts: List<Part> = [isolate.ion_formula(), @options.mass_part(isolate)]
  if isolate.can_form(isolate.adduct) {
    line = Line { template, parts, flags: @mass_flags(isolate, measured) }
    return isolate.unless_foreign(line, has_measurements: true)
  }

  Line { template, parts, flags: [] }.left_with("the label takes away more N than there is")
}

// What one kind of atom weighs in six molecules and their solvent.
fn Isolate.weight_of(self, atom: Atom) -> Int {
  in_solvent = match atom {
    :hydrogen => @solvate.h
    :chlorine => @solvate.cl
    :oxygen => @solvate.o
    else => 0
  }

  (6 * @count(atom) + in_solvent) * atom.average
}

const burned_elements: List<Text> = ["C", "H", "Cl", "N"]

fn Isolate.percentage(self, element: Str) -> Fraction {
  part = Atom.all.sum(atom => if atom.element == element { @weight_of(atom) } else { 0 })
  Fraction { top: i128(part) * 100, bottom: Atom.all.sum(atom => @weight_of(atom)) }
}

fn Paper.analysis(self, isolate: Isolate) -> Line {
  whole = Atom.all.sum(atom => isolate.weight_of(atom))
  var calculated = List<Text>(), found = List<Text>(), flags = List<Text>()
  var parts: List<Part> = [
    isolate.formula_part("formula", atom => isolate.count(atom)),
    isolate.weight.part("WEIGHT", "formula weight", Fraction { top: whole, bottom: 6 * dalton }),
  ]

  for at, element in burned_elements {
    (value, theory) = (isolate.percentages[at], isolate.percentage(element))
    parts.push(value.part("<{element}>", "percentage of {element}", theory))
    calculated.push("{element}, <{element}>")

    measured = value.measured(theory)
    number = measured.text(value.measured_places)
    found.push("{element}, {number}%")
    error = measured.distance(theory)
    if error.exceeds(@options.percent else 4) {
      gap = "{error.text(3)} points {measured.side_of(theory)} {theory.text(3)}"
      flags.push("found {element} {number} is {gap}")
    }
  }

  sample = "FORMULA{isolate.solvate.text} (WEIGHT)"
  template = "Anal. Calcd for {sample}: {calculated.join("; ")}. Found: {found.join("; ")}"
  isolate.unless_foreign(Line { template, parts, flags }, has_measurements: true)
}

pub data Expected {
  draft: Text = "",
  revised: Text = "",
  report: Text = "",
  corrections: Int = 0,
  flags: Int = 0,
}

fn Expected.add(edit self, line: Line, ending: Str, verb: Str) {
  place = "paper:{@draft.count("\n") + 1}"
  for flag in line.flags { @report.add("{place}: FLAG: {flag}\n") }
  @flags += line.flags.size

  var given = "{line.template}{ending}\n", right = "{line.template}{ending}\n"
  for part in line.parts {
    given = given.replace(part.placeholder, part.given)
    right = right.replace(part.placeholder, part.right)
    if part.given == part.right { continue }
    @report.add("{place}: {verb} {part.what}: {part.given} -> {part.right}\n")
    @corrections += 1
  }

  @draft.add(given)
  @revised.add(right)
}

pub fn Paper.expected(self, is_check: Bool) -> Expected {
  verb = if is_check { "would correct" } else { "corrected" }
  var expected = Expected {}
  for at, isolate in @isolates {
    formula = isolate.formula_part("formula", atom => isolate.count(atom))
    template = "Compound {at + 1} = {formula.right}. It had the molecular formula FORMULA"
    repeated = Line { template, parts: [formula], flags: [] }
    pin = if isolate.is_pinned { " <!-- compound {at + 1} -->" } else { "" }
    expected.add(isolate.unless_foreign(repeated, has_measurements: false), "{pin}.", verb)
    expected.add(@mass_line(isolate), "{pin}.", verb)
    expected.add(@analysis(isolate), "{pin}.", verb)
  }

  expected.add_totals(3 * @isolates.size)
  expected
}

fn Expected.add_totals(edit self, entries: Int) {
  totals = "{@corrections.with_noun("correction")}, {@flags.with_noun("flag")}"
  @report.add("{entries.with_noun("entry", "entries")}, {totals}\n")
}

fn tolerance_option(name: Str, tenths: Tenths?) -> Text {
  given = tenths else return ""
  " --{name} {given / 10}.{given % 10}"
}

pub fn Paper.arguments(self) -> Text {
  tolerance_option("ppm", @options.ppm)
    + tolerance_option("low-resolution", @options.low_resolution)
    + tolerance_option("percent", @options.percent)
    + (if @options.ignores_electrons { " --ignore-electrons" } else { "" })
    + (if @options.extra_ion is some(adduct) { " --ion {adduct.text()}" } else { "" })
    + (if @options.decimals is some(places) { " --decimals {places}" } else { "" })
}

// A paper whose isolates are the rows of two tables. Each rank gives a column its place.
pub type Tabled {
  pub readonly paper: Paper,
  ranks: [u8; 9],
  gives_ion_formula: Bool,
  error_places: Few,
}

data Column { heading: Text, cell: Text }

fn Tabled.ordered(self, columns: [(Text, Text)]) -> List<Column> {
  List
    .filled_by(columns.size, at => at)
    .sorted_by(at => @ranks[at])
    .map(at => Column { heading: columns[at].0, cell: columns[at].1 })
}

// Adds the header too, above the first row.
fn Expected.add_row(edit self, columns: [Column], line: Line, is_first: Bool, verb: Str) {
  if is_first {
    header =
      "\n| {columns.map(column => column.heading).join(" | ")} |\n{"|-".repeat(columns.size)}|"
    @add(Line { template: header, parts: [], flags: [] }, "", verb)
  }

  template = "| {columns.map(column => column.cell).join(" | ")} |"
  parts = line.parts
    .filter(part => template.contains(part.placeholder))
    .sorted_by(part => template.cut_text(part.placeholder).0.size)
  @add(Line { template, parts, flags: line.flags }, "", verb)
}

fn Tabled.error_part(self, isolate: Isolate, measured: Fraction, is_due: Bool) -> Part {
  given = Fraction { top: 1, bottom: 1 }.text(@error_places)
  part = Part { placeholder: "ERROR", what: "error in ppm", given, right: given }
  if not is_due { return part }

  places = @paper.options.places_of(isolate.mass)
  theory = @paper.options.mass_of(isolate, isolate.adduct)
  written = Fraction { top: theory.rounded(places), bottom: 10.pow(places) }
  ppm = Fraction {
    top: measured.distance(written).top * 1_000_000,
    bottom: measured.bottom * written.top,
  }

  is_negative = measured.side_of(written) == "below" and ppm.rounded(@error_places) > 0
  minus = if @paper.isolates.any(other => other.adduct.sign == "−") { "−" } else { "-" }
  Part { ..part, right: "{if is_negative { minus } else { "" }}{ppm.text(@error_places)}" }
}

fn Tabled.mass_row(self, isolate: Isolate, number: Str) -> (List<Column>, Line) {
  label = isolate.adduct.text()
  measured =
    isolate.mass.measured(@paper.options.mass_of(isolate, isolate.really_seen else isolate.adduct))
  columns = @ordered([
    ("No.", number),
    ("Name", "Like compound 9"),
    (if @gives_ion_formula { "Ion formula" } else { "Molecular formula" }, "FORMULA"),
    ("Adduct", label),
    ("Calcd", "THEORY"),
    ("Found", measured.text(isolate.mass.measured_places)),
    ("Δ (ppm)", "ERROR"),
  ])

  can_form = isolate.can_form(isolate.adduct)
  flags: List<Text> = if can_form { @paper.mass_flags(isolate, measured) } else { [] }
  mass = @paper.options.mass_part(isolate)
  parts: List<Part> = [
    if @gives_ion_formula {
      isolate.ion_formula()
    } else {
      isolate.formula_part("formula", atom => isolate.count(atom))
    },
    mass,
    @error_part(isolate, measured, mass.given != mass.right and flags.is_empty()),
  ]

  line = Line { template: "", parts, flags }
  if not can_form {
    return (columns, line.left_with("the label takes away more N than there is"))
  }

  (columns, isolate.unless_foreign(line, has_measurements: true))
}

fn Tabled.analysis_row(self, isolate: Isolate, number: Str) -> (List<Column>, Line) {
  found = List.filled_by(burned_elements.size, at => {
    value = isolate.percentages[at]
    value.measured(isolate.percentage(burned_elements[at])).text(value.measured_places)
  })

  columns = @ordered([
    ("Compd", number),
    ("Formula", "FORMULA{isolate.solvate.text}"),
    ("C calcd", "<C>"),
    ("Found C", found[0]),
    ("H theory", "<H>"),
    ("Found H", found[1]),
    ("Found Cl (calcd)", "{found[2]} (<Cl>)"),
    ("Calcd/Found N", "<N>/{found[3]}"),
  ])

  // A flag begins like the heading of its column.
  header = columns.map(column => column.heading.lower_ascii() + " ").join("")
  var line = @paper.analysis(isolate)
  line.flags.sort_by(flag => header.cut_text(flag.lower_ascii().first_bytes(8)).0.size)
  (columns, line)
}

pub fn Tabled.expected(self) -> Expected {
  var expected = Expected {}, pins = List<Text>()
  for at, isolate in @paper.isolates {
    template = "Compound {at + 1} = {isolate.style.formula(atom => isolate.count(atom))}"
    expected.add(Line { template, parts: [], flags: [] }, ".", "corrected")
    pins.push(if isolate.is_pinned { " <!-- compound {at + 1} -->" } else { "" })
  }

  for at, isolate in @paper.isolates {
    (columns, line) = @mass_row(isolate, "{at + 1}{pins[at]}")
    expected.add_row(columns, line, at == 0, "corrected")
  }

  for at, isolate in @paper.isolates {
    (columns, line) = @analysis_row(isolate, "Isolate ({at + 1}){pins[at]}")
    expected.add_row(columns, line, at == 0, "corrected")
  }

  expected.add_totals(2 * @paper.isolates.size)
  expected
}
