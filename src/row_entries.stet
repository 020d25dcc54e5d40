// Finds the entries in a table's row: the one that its columns make, and any whole lines in its
// other cells.
import ./analyses
import ./clues { Clues }
import ./entries { Entry, Statement }
import ./hydrates
import ./mass_lines { MassLine }
import ./rows { Row }
import ./sentences { Sentence }
import ./values { Calculated, Measured }

pub fn find(row: Row, whole: Sentence, text: Str) -> List<Entry> {
  require not whole.tokens.is_empty()
  claim every byte: Int {
    result.sum(entry => entry.statement.uses(byte))
      <= row.uses(byte) + whole.tokens[1..].sum(token => token.kind.value_uses(byte))
  }

  var found = List<Entry>()
  if (statement_of(row, Clues.of(whole)) catch problem { some(Statement.unreadable(problem)) })
      is some(statement) {
    at = whole.tokens[0].start
    found.push(Entry {
      at,
      subject: whole.subject,
      is_pinned: whole.is_pinned,
      statement,
      rival: whole.rival,
    })
  }

  inside = sentences.in_cells(whole, text)
  for done, sentence in inside {
    invariant every byte: Int {
      found.sum(entry => entry.statement.uses(byte))
        <= row.uses(byte) + inside[..done].sum(earlier => earlier.uses(byte))
    }

    found.append(entries.find(sentence, text))
  }

  found
}

fn statement_of(row: Row, clues: Clues) -> Statement? {
  claim if succeeds and result is some(statement) {
    every at: Int { statement.uses(at) <= row.uses(at) }
  }

  // A row with a value or a problem is never passed over.
  claim if succeeds and result is none { row.values.is_empty() and row.problem is none }

  if row.problem is some(problem) { fail problem }
  if row.values.is_empty() { return none }
  if row.is_analysis { return :analysis(analyses.Draft.of_row(row).finish(clues)) }
  if row.formula() is some(given) { hydrates.refuse_drying_formula(given, clues.has_percentage) }

  // With a mass and no ion, the row would have a problem.
  if row.label is none and row.formula() is some(given) { return :molecular_formula(given) }

  :mass_line(mass_line(row))
}

fn mass_line(row: Row) -> MassLine {
  claim if succeeds {
    every at: Int { result.uses(at) <= row.uses(at) }
  }

  label = row.label else panic("a row with a mass and no ion has a problem")
  ion = label.ion else panic("a row whose label can't be read has a problem")
  var line = MassLine { label: label.text, ion, formula: none, calculated: none, measured: none }
  for value in row.values {
    match value {
      :formula(given, owner) => (line.formula, line.owner) = (given, owner)
      :calculated_mass(number) => line.calculated = Calculated.from(number)
      :measured_mass(number) => line.measured = Measured.from(number)
      :error(stated) => line.error = Frozen.of(stated)
      :calculated_percentage(_) | :measured_percentage(_) => {}
    }
  }

  line
}
