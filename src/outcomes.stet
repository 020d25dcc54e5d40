// What it means for corrections to mend an entry: all that they write is right, and so is all that
// they leave. Only claims use this module.
import ./analyses { Analysis }
import ./atoms { Atoms }
import ./corrections { Correction }
import ./entries { Statement }
import ./formula
import ./mass_lines { MassLine }
import ./masses { MassTable }
import ./notation { Charge }
import ./review { Settings }
import ./span { Span }
import ./theory { Places, Share, Tolerances, is_rounded, one }
import ./values { Calculated, Measured }
import ./written { Sample, WrittenFormula }

spec fn replaces(corrections: [Correction], span: Span) -> Bool {
  any correction in corrections { correction.span == span }
}

spec fn spells(text: Text, atoms: Atoms, charge: Charge?) -> Bool {
  written.parse(text) is some(read) and read.0 == atoms and read.1 == charge
}

// `charge` is the label's, and an ion's formula may leave it out.
pub spec fn writes_formula(
  correction: Correction,
  formula: WrittenFormula?,
  atoms: Atoms,
  charge: Charge?,
) -> Bool {
  formula is some(given)
    and correction.span == given.span
    and spells(correction.replacement, atoms, if given.charge is none { none } else { charge })
}

pub spec fn covers_formula(
  corrections: [Correction],
  formula: WrittenFormula?,
  atoms: Atoms,
  charge: Charge?,
) -> Bool {
  given = formula else return true
  replaces(corrections, given.span)
    or (given.atoms == atoms and (given.charge is none or given.charge == charge))
}

pub spec fn mends_molecular_formula(
  corrections: [Correction],
  given: WrittenFormula,
  compound: Atoms,
) -> Bool {
  covers_formula(corrections, given, compound, none)
    and every correction in corrections { writes_formula(correction, given, compound, none) }
}

// A mass that had fewer than two decimals keeps them, and so does any if no number was asked for.
spec fn is_mass(text: Text, had: Places, ion: Atoms, charge: Charge, settings: Settings) -> Bool {
  mass = settings.mass_table.weight(ion, :monoisotopic) - charge * settings.electron.units
  places: Places = if had <= 1 { had } else { settings.decimals else had }
  is_rounded(text, mass, max(charge, -charge) * one, places)
}

// In a table, a formula may be the compound's, by its heading or for want of any sign of the ion.
spec fn gives_compound(line: MassLine, ion: Atoms) -> Bool {
  given = line.formula else return false
  line.owner is :compound or (line.owner is :either and given.charge is none and given.atoms != ion)
}

// An error is worked out from the measurement, and the mass that another correction writes.
spec fn writes_error(correction: Correction, all: [Correction], line: MassLine) -> Bool {
  (some(stated), some(measured), some(given)) =
    (line.error, line.measured, line.calculated) else return false
  correction.span == stated.span and any mass in all {
    mass.span == given.span
      and stated.is_written_as(correction.replacement, measured.figure, mass.replacement)
  }
}

pub spec fn mends_mass_line(
  corrections: [Correction],
  line: MassLine,
  compound: Atoms,
  ion: Atoms,
  settings: Settings,
) -> Bool {
  charge = line.ion.charge
  atoms = if gives_compound(line, ion) { compound } else { ion }
  formula_charge = if gives_compound(line, ion) { none } else { some(charge) }
  writes_right = every correction in corrections {
    writes_formula(correction, line.formula, atoms, formula_charge)
      or writes_error(correction, corrections, line)
      or (line.calculated is some(given)
        and correction.span == given.span
        and is_mass(correction.replacement, given.places, ion, charge, settings))
  }

  covers_mass = if line.calculated is some(given) {
    replaces(corrections, given.span) or is_mass(given.text, given.places, ion, charge, settings)
  } else {
    true
  }

  writes_right and covers_formula(corrections, line.formula, atoms, formula_charge) and covers_mass
}

spec fn is_weight(text: Text, places: Places, sample: Sample, mass_table: MassTable) -> Bool {
  is_rounded(text, mass_table.weight(sample.atoms, :average), sample.molecules * one, places)
}

spec fn is_percentage(
  text: Text,
  places: Places,
  element: Text,
  sample: Sample,
  mass_table: MassTable,
) -> Bool {
  part = theory.weight_of(element, sample.atoms, mass_table)
  is_rounded(text, 100 * part, mass_table.weight(sample.atoms, :average), places)
}

pub spec fn covers_percentages(
  corrections: [Correction],
  calculated: [(Text, Calculated)],
  sample: Sample,
  mass_table: MassTable,
) -> Bool {
  every (element, given) in calculated {
    replaces(corrections, given.span)
      or is_percentage(given.text, given.places, element, sample, mass_table)
  }
}

pub spec fn mends_analysis(
  corrections: [Correction],
  analysis: Analysis,
  compound: Atoms,
  sample: Sample,
  mass_table: MassTable,
) -> Bool {
  writes_right = every correction in corrections {
    Correction { span, replacement, .. } = correction
    writes_formula(correction, analysis.formula, compound, none)
      or (analysis.weight is some(given)
        and span == given.span
        and is_weight(replacement, given.places, sample, mass_table))
      or any (element, given) in analysis.calculated {
        span == given.span and is_percentage(replacement, given.places, element, sample, mass_table)
      }
  }

  covers_weight = if analysis.weight is some(given) {
    replaces(corrections, given.span) or is_weight(given.text, given.places, sample, mass_table)
  } else {
    true
  }

  writes_right
    and covers_formula(corrections, analysis.formula, compound, none)
    and covers_weight
    and covers_percentages(corrections, analysis.calculated, sample, mass_table)
}

// How many of the measured percentages are too far from their shares.
pub spec fn count_outside(
  shares: [Share],
  measured: [(Text, Measured)],
  limits: Tolerances,
) -> Int {
  share = shares.last() else return 0
  is_near = measured.get(shares.size - 1) is some(given) and share.is_near(given.1.figure, limits)
  count_outside(shares[..shares.size - 1], measured, limits) + if is_near { 0 } else { 1 }
}

spec fn carbons(atoms: Atoms) -> Int {
  atoms.counts.entry_list()
    .filter(atom => formula.element_of(atom.key) == "C")
    .sum(atom => atom.value)
}

pub spec fn has_carbons_near(given: WrittenFormula?, right: Atoms) -> Bool {
  stated = given else return true
  -1 <= carbons(stated.atoms) - carbons(right) <= 1
}

pub spec fn is_within_a_carbon(statement: Statement, compound: Atoms) -> Bool {
  match statement {
    :mass_line(line) => line.ion.atoms(compound) returns ion
      and has_carbons_near(line.formula, if gives_compound(line, ion) { compound } else { ion })
    :analysis(analysis) => has_carbons_near(analysis.formula, compound)
    :molecular_formula(given) => has_carbons_near(given, compound)
    :unreadable(_) => true
  }
}

pub spec fn is_measured(statement: Statement) -> Bool {
  (statement is :mass_line(line) and line.measured is not none)
    or (statement is :analysis(analysis) and analysis.measured.size > 0)
}
