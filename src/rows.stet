// Reads the rows of tables into the manuscript's tokens. A row is a paragraph, in which one token
// holds what its columns say, and then each cell has the tokens of its own text.
import ./cells
import ./columns { Columns }
import ./findings { Unchecked }
import ./headings { Role }
import ./mass_errors { StatedError }
import ./sentences { Subject }
import ./span { Span }
import ./tables { Line, Table }
import ./tokens { Cell, Label, Number, Percentage, Token }
import ./written { Owner, WrittenFormula }

pub type Value =
  | formula(WrittenFormula, Owner)
  | calculated_mass(Number)
  | measured_mass(Number)
  | error(StatedError)
  | calculated_percentage(Percentage)
  | measured_percentage(Percentage)

pub data Row {
  compound: Subject? = none,  // It's none if the table has no compound column.
  is_analysis: Bool = false,
  label: Label? = none,
  values: List<Value> = [],
  problem: Unchecked? = none,
}

pub fn Row.formula(self) -> WrittenFormula? {
  for value in @values {
    if value is :formula(given, _) { return given }
  }

  none
}

// The tokens of a manuscript, as far as `end`.
type Stream { tokens: List<Token> = [], end: Size = 0 }

pub fn tokenize(text: Str, all: [Table]) -> List<Token> {
  var stream = Stream {}
  for given in all {
    layout = columns.read(given, text) else continue
    stream.add_unread(given.header, text, Row {})
    var compound: Subject? = none
    for line in given.body {
      if line.cells.size == layout.roles.size {
        compound = compound_of(line, text, layout, compound)
        stream.add_row(line, text, layout, compound)
      } else {
        compound = none
        problem = Unchecked { reason: "this row's cells don't match the header" }
        stream.add_unread(line, text, Row { problem })
      }
    }
  }

  stream.add_prose(text, text.size)
  stream.tokens
}

fn compound_of(line: Line, text: Str, layout: Columns, above: Subject?) -> Subject? {
  cell = line.cells[try layout.roles.find(:compound)]
  if cells.content(cell, text).of(text).is_empty() { return some(above else Subject.unnamed) }
  some(if cells.compound(cell, text) is some(name) { Subject.one(name) } else { Subject.unnamed })
}

fn Stream.add_prose(edit self, text: Str, end: Size) {
  @tokens.append(tokens.tokenize_part(text, Span { start: @end, end }))
  @end = end
}

// The prose before a row takes in its first pipe, which shows that a title above it has ended.
fn Stream.add_line(edit self, line: Line, text: Str, take row: Row, take inside: List<Token>) {
  start = line.cells[0].start
  @add_prose(text, start)
  @tokens.push(Token { kind: :paragraph_start, start, gap: :space })
  @tokens.push(Token { kind: :row(Frozen.of(row)), start, gap: :space })
  @tokens.append(inside)
  @end = line.span.end
}

// Such a line has no values or whole lines, but its labels and declarations still count.
fn Stream.add_unread(edit self, line: Line, text: Str, take row: Row) {
  @add_line(line, text, row, line.cells.flat_map(cell => cell_tokens(cell, text, is_prose: false)))
}

fn Stream.add_row(edit self, line: Line, text: Str, layout: Columns, compound: Subject?) {
  is_analysis = layout.roles.any(role => role is :percentage(_, _))
  var row = Row { compound, is_analysis, label: layout.label }, inside = List<Token>()
  has_data =
    is_filled(line, text, layout, role => role is :formula(_) | :mass(_) | :percentage(_, _))
  needs_ion = is_filled(line, text, layout, role => role is :ion | :formula(:ion) | :mass(_))
  for at, cell in line.cells {
    role = layout.roles[at]
    found = read_values(role, cell, text, layout.minus)
    if role is :ion { row.label = cells.label(cell, text) }
    is_read = match role {
      :compound => compound is some(:one(_))
      :ion => row.label?.ion is not none or not needs_ion
      else => found is not none
    }

    if has_data and not is_read and row.problem is none {
      row.problem = Unchecked { reason: "this row's \"{layout.headings[at]}\" cell can't be read" }
    }

    inside.append(cell_tokens(cell, text, is_prose: role is :other))
    if has_data and found is some(given) { row.values.extend(given) }
  }

  @add_line(line, text, row, inside)
}

// Says whether there's anything in a cell whose role passes the test.
fn is_filled(line: Line, text: Str, layout: Columns, counts: fn(Role) -> Bool) -> Bool {
  any at, cell in line.cells {
    counts(layout.roles[at]) and not cells.has_no_value(cell, text)
  }
}

// Returns none if the cell can't be read.
fn read_values(role: Role, cell: Span, text: Str, minus: Str) -> List<Value>? {
  var found = List<Value>()
  if cells.has_no_value(cell, text) { return found }
  match role {
    :formula(owner) => found.push(:formula(try cells.formula(cell, text), owner))
    :mass(:calculated) => found.push(:calculated_mass(try cells.mass(cell, text)))
    :mass(_) => found.push(:measured_mass(try cells.mass(cell, text)))
    :error => found.push(:error(try cells.error(cell, text, minus)))
    :percentage(element, :calculated) => {
      found.push(:calculated_percentage(Percentage {
        element,
        number: try cells.percentage(cell, text),
      }))
    }
    :percentage(element, :measured) => {
      found.push(:measured_percentage(Percentage {
        element,
        number: try cells.percentage(cell, text),
      }))
    }
    :percentage(element, :paired(order)) => {
      (first, second) = try cells.pair(cell, text, order.pairing)
      (calculated, measured) = if order.is_calculated_first {
        (first, second)
      } else {
        (second, first)
      }

      found.push(:calculated_percentage(Percentage { element, number: calculated }))
      found.push(:measured_percentage(Percentage { element, number: measured }))
    }
    else => {}
  }

  found
}

fn cell_tokens(cell: Span, text: Str, is_prose: Bool) -> List<Token> {
  var found = tokens.tokenize_part(text, cell)
  found[0].kind = :cell(Cell { end: cell.end, is_prose })
  found
}
