// Reads the rows of tables into the manuscript's tokens. A row is a paragraph, in which one token
// holds what its columns say, and then each cell with no value has the tokens of its own text.
import ./cells
import ./columns { Columns }
import ./findings { Unchecked }
import ./headings { Role }
import ./labels { Label }
import ./layouts { Line }
import ./mass_errors { StatedError }
import ./numbers { Number }
import ./percentages { Percentage }
import ./sentences { Subject }
import ./span { Span }
import ./tables { Table }
import ./tokenizer
import ./tokens { Cell, Token, total_uses }
import ./written { Owner, WrittenFormula }

pub type Value =
  | formula(WrittenFormula, Owner)
  | calculated_mass(Number)
  | measured_mass(Number)
  | error(StatedError)
  | calculated_percentage(Percentage)
  | measured_percentage(Percentage)

pub spec fn Value.uses(self, at: Int) -> Int {
  match self {
    :formula(given, _) => given.span.uses(at)
    :calculated_mass(number) | :measured_mass(number) => number.span.uses(at)
    :error(stated) => stated.span.uses(at)
    :calculated_percentage(given) | :measured_percentage(given) => given.number.span.uses(at)
  }
}

pub data Row {
  compound: Subject? = none,  // It's none if the table has no compound column.
  is_analysis: Bool = false,
  label: Label? = none,
  values: List<Value> = [],
  problem: Unchecked? = none,
}

pub spec fn Row.uses(self, at: Int) -> Int {
  opaque

  claim result >= 0

  @values.sum(value => value.uses(at))
}

pub fn Row.formula(self) -> WrittenFormula? {
  for value in @values {
    if value is :formula(given, _) { return given }
  }

  none
}

// A row, with the tokens of its cells.
data ReadRow { row: Row, inside: List<Token> }

spec fn ReadRow.uses(self, at: Int) -> Int { @row.uses(at) + total_uses(@inside, at) }

// The tokens of a manuscript, as far as `end`.
type Stream { tokens: List<Token> = [], end: Size = 0 }
  claim every at: Int {
    total_uses(@tokens, at) <= if at < @end { 1 } else { 0 }
  }

pub fn tokenize(text: Str, all: [Table]) -> List<Token> {
  // No byte is in two values or labels.
  claim every at: Int {
    result.sum(token => token.kind.value_uses(at)) + result.sum(token => token.kind.label_uses(at))
      <= 1
  }

  var stream = Stream {}
  for given in all {
    match given.kind {
      :read(table_columns) => stream.add_table(given, text, table_columns)
      :unread_columns(some(column)) => stream.add_prose_rows(given, text, column)
      :unread_columns(none) | :unread_layout | :other => {}
    }

    for at, line in given.rest {
      problem = Unchecked { reason: "start a new table at this second header" }
      stream.add_row(line, text, skipped_row(line, text, if at == 0 { problem } else { none }))
    }
  }

  stream.add_prose(text, text.size)
  proof tokens.uses_are_values_or_labels(stream.tokens)
  stream.tokens
}

fn Stream.add_table(edit self, given: Table, text: Str, table_columns: Columns) {
  @add_row(given.header, text, skipped_row(given.header, text, none))
  var compound: Subject? = none
  for line in given.body {
    if line.cells.size == table_columns.roles.size {
      compound = compound_of(line, text, table_columns, compound)
      @add_row(line, text, read_row(line, text, table_columns, compound))
    } else {
      compound = none
      problem = Unchecked { reason: "this row's cells don't match the header" }
      @add_row(line, text, skipped_row(line, text, problem))
    }
  }
}

// An unread table's rows stay prose, but one with something to correct is given its compound, so
// that it isn't taken for the section's.
fn Stream.add_prose_rows(edit self, given: Table, text: Str, column: Size) {
  var name = ""
  for line in given.body {
    cell = line.cells.get(column) else continue
    spelled = cells.content(cell, text).of(text)
    if not spelled.is_empty() { name = cells.compound(cell, text) else spelled }
    if name.is_empty() { continue }

    whole = line.inside()
    found = tokenizer.tokenize_part(text, whole, opener: :prose_row(name))
    if found.any(token => token.kind is :calculated | :requires | :molecular_formula) {
      @add_prose(text, whole.start)
      @tokens.append(found)
      @end = whole.end
    }
  }
}

fn compound_of(line: Line, text: Str, table_columns: Columns, above: Subject?) -> Subject? {
  cell = line.cells[try table_columns.roles.find(:compound)]
  if cells.content(cell, text).of(text).is_empty() { return some(above else Subject.unnamed) }
  some(if cells.compound(cell, text) is some(name) { Subject.one(name) } else { Subject.unnamed })
}

// The prose before a row takes in its first pipe, which shows that a title above it has ended.
fn Stream.add_prose(edit self, text: Str, end: Size) {
  claim @end == end

  found = tokenizer.tokenize_part(text, Span { start: @end, end })

  // The first stretch may be all of a long paper, and appending would copy it.
  if @tokens.is_empty() { @tokens = found } else { @tokens.append(found) }
  @end = end
}

fn Stream.add_row(edit self, line: Line, text: Str, take read: ReadRow) {
  proved require every at: Int { read.uses(at) <= line.uses_before(line.cells.size, at) }

  whole = line.inside()
  @add_prose(text, whole.start)
  @tokens.push(Token.opener(:block_start(:paragraph), whole.start))
  @tokens.push(Token.opener(:row(Frozen.of(read.row)), whole.start))
  @tokens.append(read.inside)
  @end = whole.end
}

// A header, a row under a second header and a row with the wrong number of cells have no values or
// whole lines, but their labels and declarations still count.
fn skipped_row(line: Line, text: Str, take problem: Unchecked?) -> ReadRow {
  claim every at: Int { result.uses(at) <= line.uses_before(line.cells.size, at) }

  var inside = List<Token>()
  for done, cell in line.cells {
    invariant every at: Int { total_uses(inside, at) <= line.uses_before(done, at) }

    inside.append(cell_tokens(cell, text, is_prose: false))
  }

  ReadRow { row: Row { problem }, inside }
}

fn read_row(line: Line, text: Str, table_columns: Columns, compound: Subject?) -> ReadRow {
  claim every at: Int { result.uses(at) <= line.uses_before(line.cells.size, at) }

  is_analysis = table_columns.roles.any(role => role is :percentage(_, _))
  var row = Row { compound, is_analysis, label: table_columns.label }, inside = List<Token>()
  has_data =
    is_filled(line, text, table_columns, role => role is :formula(_) | :mass(_) | :percentage(_, _))
  needs_ion = is_filled(line, text, table_columns, role => role is :ion | :formula(:ion) | :mass(_))
  for at, cell in line.cells {
    invariant every byte: Int {
      row.uses(byte) + total_uses(inside, byte) <= line.uses_before(at, byte)
    }

    role = table_columns.roles[at]
    found = read_values(role, cell, text, table_columns.minus)
    if role is :ion { row.label = cells.label(cell, text) }
    is_read = match role {
      :compound => compound is some(:one(_))
      :ion => row.label?.ion is not none or not needs_ion
      else => found is not none
    }

    if has_data and not is_read and row.problem is none {
      row.problem = Unchecked {
        reason: "this row's \"{table_columns.headings[at]}\" cell can't be read",
      }
    }

    if has_data and found is some(given) and not given.is_empty() {
      row.values.extend(given)
      inside.append(mentions_in(cell, text))
    } else {
      inside.append(cell_tokens(cell, text, is_prose: role is :other))
    }
  }

  ReadRow { row, inside }
}

// Says whether there's anything in a cell whose role passes the test.
fn is_filled(line: Line, text: Str, table_columns: Columns, counts: fn(Role) -> Bool) -> Bool {
  any at, cell in line.cells {
    counts(table_columns.roles[at]) and not cells.has_no_value(cell, text)
  }
}

// Returns none if the cell can't be read.
fn read_values(role: Role, cell: Span, text: Str, minus: Str) -> List<Value>? {
  var found = List<Value>()
  if cells.has_no_value(cell, text) { return found }
  match role {
    :formula(owner) => found.push(:formula(try cells.formula(cell, text), owner))
    :mass(:calculated) => found.push(:calculated_mass(try cells.mass(cell, text)))
    :mass(_) => found.push(:measured_mass(try cells.mass(cell, text)))
    :error => found.push(:error(try cells.error(cell, text, minus)))
    :percentage(element, :calculated) => {
      found.push(:calculated_percentage(Percentage {
        element,
        number: try cells.percentage(cell, text),
      }))
    }
    :percentage(element, :measured) => {
      found.push(:measured_percentage(Percentage {
        element,
        number: try cells.percentage(cell, text),
      }))
    }
    :percentage(element, :paired(order)) => {
      (first, second) = try cells.pair(cell, text, order.pairing)
      (calculated, measured) = if order.is_calculated_first {
        (first, second)
      } else {
        (second, first)
      }

      found.push(:calculated_percentage(Percentage { element, number: calculated }))
      found.push(:measured_percentage(Percentage { element, number: measured }))
    }
    else => {}
  }

  found
}

fn cell_tokens(cell: Span, text: Str, is_prose: Bool) -> List<Token> {
  claim every at: Int { total_uses(result, at) <= cell.uses(at) }

  tokenizer.tokenize_part(text, cell, opener: :cell(Cell { end: cell.end, is_prose }))
}

// A value may have a pin or a declaration in a comment beside it.
fn mentions_in(cell: Span, text: Str) -> List<Token> {
  claim every at: Int { total_uses(result, at) == 0 }

  found =
    cell_tokens(cell, text, is_prose: false).filter(token => token.kind is :cell(_) | :mention(_))
  if found.size > 1 { found } else { [] }
}
