// Compares one entry with its compound's composition, and says what to correct and what to flag.
import ./analyses { Analysis }
import ./atoms { Atoms, TooLarge }
import ./compounds { Compounds }
import ./corrections { Correction }
import ./entries { Entry, Statement }
import ./findings { Findings, Flag, Unchecked }
import ./formula
import ./hydrates
import ./ion { Ion, Shortage }
import ./mass_lines { MassLine }
import ./masses { Amount, MassTable, NotInTable }
import ./notation { Charge }
import ./numbers
import ./outcomes
import ./span { Span }
import ./theory { MassPlaces, MassToCharge, Places, Share, Tolerances, Weightless }
import ./values { Calculated, Measured }
import ./written { Sample, WrittenFormula }

pub data ListedIon { label: Text, ion: Ion }

pub data Settings {
  mass_table: MassTable,
  tolerances: Tolerances = Tolerances {},
  electron: Amount = theory.electron_mass,
  decimals: MassPlaces? = none,
  listed_ions: List<ListedIon> = [],
}

// A low-resolution mass keeps its decimals.
fn Settings.mass_places(self, given: Calculated) -> Places {
  if @decimals is some(wanted) and given.places >= 2 { wanted } else { given.places }
}

spec fn is_surely_at(given: Calculated?, span: Span) -> Bool {
  given is some(value) and value.span == span and not value.is_doubtful
}

pub spec fn is_theoretical(span: Span, statement: Statement) -> Bool {
  match statement {
    :mass_line(line) =>
      line.formula?.span == span or is_surely_at(line.calculated, span) or line.error?.span == span
    :analysis(analysis) => {
      analysis.formula?.span == span
        or is_surely_at(analysis.weight, span)
        or any given in analysis.calculated { is_surely_at(given.1, span) }
    }
    :molecular_formula(given) => given.span == span
    :unreadable(_) => false
  }
}

pub fn review(entry: Entry, declared: Compounds, settings: Settings) -> Findings {
  // Only formulas, calculated values and errors are corrected, so never a measurement or a label.
  claim every correction in result.corrections { is_theoretical(correction.span, entry.statement) }

  // An entry that can't be read, or isn't about exactly one compound, is flagged and left alone.
  claim if entry.statement is :unreadable(_) or entry.subject is not :one(_) {
    result.corrections.is_empty() and not result.flags.is_empty()
  }

  claim if entry.rival is not none { result.corrections.is_empty() }

  // With no pin, an entry is changed only if its formula is within a carbon of the right one, or it
  // has measurements and none is flagged.
  claim if not result.corrections.is_empty() and not entry.is_pinned {
    outcomes.is_within_a_carbon(entry.statement, declared.composition(entry.subject))
      or (outcomes.is_measured(entry.statement) and result.flags.is_empty())
  }

  // Whatever else is wrong with its line, a mass with no flag is within tolerance.
  claim if result.flags.is_empty()
      and entry.statement is :mass_line(line)
      and line.measured is some(measured) {
    expected_mass(line.ion, declared.composition(entry.subject), settings)
      .is_near(measured.figure, settings.tolerances)
  }

  // A mass that's flagged keeps its stated error.
  claim if not result.flags.is_empty() and entry.statement is :mass_line(line) {
    every correction in result.corrections {
      correction.span == line.formula?.span or correction.span == line.calculated?.span
    }
  }

  // Each percentage of an analysis with no flag is within tolerance too.
  claim if result.flags.is_empty() and entry.statement is :analysis(analysis) {
    shares = expected_shares(analysis, declared.composition(entry.subject), settings)
    shares.size == analysis.measured.size and every index, given in analysis.measured {
      shares[index].is_near(given.1.figure, settings.tolerances)
    }
  }

  // One flag doesn't excuse the others: there's one for each percentage that's out, and one more
  // only if the analysis is left as it was.
  claim if not result.is_unchecked() and entry.statement is :analysis(analysis) {
    shares = expected_shares(analysis, declared.composition(entry.subject), settings)
    result.flags.size
      == outcomes.count_outside(shares, analysis.measured, settings.tolerances)
        + if result.is_left() { 1 } else { 0 }
  }

  // Unless it's flagged as not checked, each of an entry's formulas and values comes out right.
  claim if not result.is_left() and entry.statement is :molecular_formula(given) {
    outcomes.mends_molecular_formula(result.corrections, given, declared.composition(entry.subject))
  }

  claim if not result.is_left() and entry.statement is :mass_line(line) {
    compound = declared.composition(entry.subject)
    outcomes.mends_mass_line(result.corrections, line, compound, line.ion.atoms(compound), settings)
  }

  claim if not result.is_left() and entry.statement is :analysis(analysis) {
    compound = declared.composition(entry.subject)
    outcomes.mends_analysis(
      result.corrections,
      analysis,
      compound,
      sample(analysis, compound),
      settings.mass_table,
    )
  }

  compare_if_own(entry, declared, settings) catch e {
    reason: Text = match e {
      Unchecked(problem) => problem.reason
      Shortage(lost) => "the label takes away more {lost.symbol} than there is"
      NotInTable(missing) => "the table has no mass for {missing.symbol}"
      Weightless(_) => "the label leaves nothing to weigh"
      TooLarge(_) => "the formula is too large"
    }

    Findings { flags: [Flag.not_checked(entry.at, reason)] }
  }
}

// Names aren't followed, so the entry may be about a sugar or a derivative that has no number.
fn compare_if_own(entry: Entry, declared: Compounds, settings: Settings) -> Findings {
  found = compare(entry, declared, settings)
  if not found.corrections.is_empty()
      and entry.rival is some(other)
      and entry.subject is :one(own) {
    fail compounds.either_of(own, other)
  }

  if entry.is_pinned or (entry.statement.has_measurement() and found.flags.is_empty()) {
    return found
  }

  given = far_formula(entry.statement, declared.composition(entry.subject)) else return found
  reason = "{given.text} may be another substance's, so number it or add <!-- compound N --> to it"
  Findings { flags: found.flags + [Flag.not_checked(entry.at, reason)] }
}

// Returns the statement's formula if it's two or more carbons from the one that would replace it.
fn far_formula(statement: Statement, compound: Atoms) -> WrittenFormula? {
  match statement {
    :mass_line(line) if is_far(line.formula, formula_atoms(line, compound)) => line.formula
    :analysis(analysis) if is_far(analysis.formula, compound) => analysis.formula
    :molecular_formula(given) if is_far(given, compound) => given
    else => none
  }
}

// Returns the atoms that the line's formula should have.
fn formula_atoms(line: MassLine, compound: Atoms) -> Atoms {
  if has_ion_formula(line, compound) { line.ion.atoms(compound) } else { compound }
}

fn has_ion_formula(line: MassLine, compound: Atoms) -> Bool {
  match line.owner {
    :ion => true
    :compound => false
    :either => line.formula is some(given)
      and (given.charge is not none or given.atoms == line.ion.atoms(compound))
  }
}

fn is_far(given: WrittenFormula?, right: Atoms) -> Bool {
  claim result != outcomes.has_carbons_near(given, right)

  given is some(stated)
    and (formula.carbon_count(stated.atoms) - formula.carbon_count(right)).abs() >= 2
}

fn compare(entry: Entry, declared: Compounds, settings: Settings) -> Findings {
  match entry.statement {
    :unreadable(problem) => fail problem
    :molecular_formula(given) => {
      var found = Findings {}
      correct_formula(edit found, given, declared.composition(entry.subject))
      found
    }
    :analysis(analysis) =>
      compare_analysis(entry.at, analysis, declared.composition(entry.subject), settings)
    :mass_line(line) =>
      compare_mass_line(entry.at, line, declared.composition(entry.subject), settings)
  }
}

fn expected_mass(label: Ion, compound: Atoms, settings: Settings) -> MassToCharge {
  claim if succeeds {
    result.mass.units + label.charge * settings.electron.units
        == settings.mass_table.weight(label.atoms(compound), :monoisotopic)
      and result.charges == max(label.charge, -label.charge)
  }

  theory.mass_to_charge(label.atoms(compound), label.charge, settings.mass_table, settings.electron)
}

fn compare_mass_line(at: Size, line: MassLine, compound: Atoms, settings: Settings) -> Findings {
  claim if succeeds {
    result.flags.is_empty()
      == if line.measured is some(measured) {
        expected_mass(line.ion, compound, settings).is_near(measured.figure, settings.tolerances)
      } else {
        true
      }
  }

  claim if succeeds {
    outcomes.mends_mass_line(result.corrections, line, compound, line.ion.atoms(compound), settings)
  }

  expected = expected_mass(line.ion, compound, settings)
  var found = Findings {}
  if line.formula is some(given) {
    if has_ion_formula(line, compound) {
      correct_ion_formula(edit found, given, line, compound)
    } else {
      correct_formula(edit found, given, compound)
    }
  }

  if line.calculated is some(given) {
    places = settings.mass_places(given)
    right = expected.written(places)
    correct_value(edit found, given, right, "m/z of {line.label}")

    // The next run would read "303.050 12" as one number, and what follows it differently.
    if places == numbers.group_size and given.is_before_group {
      fail Unchecked {
        reason: "{right} would run into the number after it, so put a comma between",
      }
    }

    if given.text != right
        and line.error is some(stated)
        and line.measured is some(measured)
        and expected.fits(measured.figure, settings.tolerances)
        and stated.correction(measured.figure, right) is some(correction) {
      found.corrections.push(correction)
    }
  }

  if line.measured is some(measured) and not expected.fits(measured.figure, settings.tolerances) {
    gap = "{expected.deviation(measured.figure)} {expected.written(max(measured.figure.places, 2))}"
    others = describe_alternatives(measured, compound, settings)
    found.flags.push(Flag {
      at,
      message: "found {measured.text} is {gap} for {line.label}; {others}",
    })
  }

  found
}

// What was burned: the compound, with any solvates that the analysis gives it.
fn sample(analysis: Analysis, compound: Atoms) -> Sample {
  claim if succeeds {
    match analysis.formula {
      some(given) => identical(result, given.solvated(compound))
      none => identical(result.atoms, compound) and result.molecules == 1
    }
  }

  if analysis.formula is some(given) {
    given.solvated(compound)
  } else {
    Sample { atoms: compound, molecules: 1 }
  }
}

// Returns the theory for each measured percentage, in order.
fn expected_shares(analysis: Analysis, compound: Atoms, settings: Settings) -> List<Share> {
  claim if succeeds {
    mixture = sample(analysis, compound).atoms
    result.size == analysis.measured.size and every index, (element, _) in analysis.measured {
      result[index].part.units == theory.weight_of(element, mixture, settings.mass_table)
        and result[index].whole.units == settings.mass_table.weight(mixture, :average)
    }
  }

  burned = sample(analysis, compound)
  analysis.measured.map(((element, _)) => theory.share(element, burned.atoms, settings.mass_table))
}

fn compare_analysis(at: Size, analysis: Analysis, compound: Atoms, settings: Settings) -> Findings {
  claim if succeeds {
    every correction in result.corrections { is_theoretical(correction.span, :analysis(analysis)) }
  }

  claim if succeeds {
    outcomes.mends_analysis(
      result.corrections,
      analysis,
      compound,
      sample(analysis, compound),
      settings.mass_table,
    )
  }

  claim if succeeds {
    shares = expected_shares(analysis, compound, settings)
    result.flags.size == outcomes.count_outside(shares, analysis.measured, settings.tolerances)
  }

  claim if succeeds and result.flags.is_empty() {
    shares = expected_shares(analysis, compound, settings)
    shares.size == analysis.measured.size and every index, given in analysis.measured {
      shares[index].is_near(given.1.figure, settings.tolerances)
    }
  }

  claim if succeeds {
    every flag in result.flags { flag.message.starts_with("found ") }
  }

  hydrates.refuse_drying_analysis(analysis.formula, compound)
  burned = sample(analysis, compound)
  var found = Findings {}
  if analysis.formula is some(given) { correct_formula(edit found, given, compound) }
  if analysis.weight is some(given) {
    total = settings.mass_table.weigh(burned.atoms, :average)
    right = theory.written_weight(total, burned.molecules, given.places)
    correct_value(edit found, given, right, "formula weight")
  }

  for done, (element, given) in analysis.calculated {
    invariant outcomes.covers_percentages(
      found.corrections,
      analysis.calculated[..done],
      burned,
      settings.mass_table,
    )

    expected = theory.share(element, burned.atoms, settings.mass_table)
    correct_value(edit found, given, expected.written(given.places), "percentage of {element}")
  }

  for index, expected in expected_shares(analysis, compound, settings) {
    (element, measured) = analysis.measured[index]
    if expected.fits(measured.figure, settings.tolerances) { continue }
    gap = "{expected.deviation(measured.figure)} {expected.written(3)}"
    found.flags.push(Flag { at, message: "found {element} {measured.text} is {gap}" })
  }

  found
}

fn correct_formula(edit found: Findings, given: WrittenFormula, compound: Atoms) {
  refuse_other_isotopes(given, compound)
  if given.charge is not none {
    fail Unchecked { reason: "{given.text} has a charge but no ion label" }
  }

  if given.atoms == compound { return }
  refuse_solvent(given)
  replacement = given.rewritten(compound)
  check_reads_back(replacement, compound, none)
  found.corrections.push(Correction { span: given.span, replacement, what: "formula" })
}

fn correct_value(edit found: Findings, given: Calculated, right: Str, what: Str) {
  if given.text == right { return }
  if given.is_doubtful {
    fail Unchecked { reason: "{given.text} may not be a calculated {what}, which would be {right}" }
  }

  found.corrections.push(Correction { span: given.span, replacement: right, what })
}

fn correct_ion_formula(
  edit found: Findings,
  given: WrittenFormula,
  line: MassLine,
  compound: Atoms,
) {
  hydrates.refuse_solvated_ion(given, line.label)
  right = line.ion.atoms(compound)
  refuse_other_isotopes(given, right)
  if given.atoms == right and (given.charge is none or given.charge == line.ion.charge) { return }
  if not given.is_plain_formula_of(compound) { refuse_solvent(given) }
  charge = if given.charge is none { "" } else { ion.charge_text(line.label) }
  replacement = given.rewritten(right, charge)
  check_reads_back(replacement, right, given.charge.map(_ => line.ion.charge))
  found.corrections.push(Correction {
    span: given.span,
    replacement,
    what: "formula of {line.label}",
  })
}

// Subscripts and charges can run together, so no formula is saved until it has been read back.
fn check_reads_back(replacement: Str, composition: Atoms, charge: Charge?) {
  if written.parse(replacement) != (composition, charge) { panic("a corrected formula reads back") }
}

fn refuse_solvent(given: WrittenFormula) {
  if not given.may_be_solvent() { return }
  fail Unchecked {
    reason: "{given.text} may be a solvent, so put this line's formula after \"calcd for\"",
  }
}

// An isotope in a formula is no slip of the pen, so it mustn't be corrected away.
fn refuse_other_isotopes(given: WrittenFormula, right: Atoms) {
  for symbol, _ in given.atoms.counts {
    if formula.element_of(symbol) != symbol and right.count(symbol) == 0 {
      fail Unchecked { reason: "{given.text} has {symbol}, which no declaration or label gives it" }
    }
  }
}

fn describe_alternatives(measured: Measured, compound: Atoms, settings: Settings) -> Text {
  var fitting = List<Text>(), untried = ""
  for other in settings.listed_ions {
    mass = expected_mass(other.ion, compound, settings) catch e {
      // Any other failure means that this compound can't form the ion.
      if e is NotInTable(missing) {
        untried.add("; {other.label} needs a mass for {missing.symbol}")
      }

      continue
    }

    if mass.fits(measured.figure, settings.tolerances) {
      fitting.push("{other.label} ({mass.written(max(measured.figure.places, 2))})")
    }
  }

  if fitting.is_empty() {
    "no other listed ion fits{untried}"
  } else {
    "it would fit {fitting.join(" or ")}{untried}"
  }
}
