// Decides what kind each of a manuscript's tables is, and so what's done with it.
import ./cells
import ./columns { Columns }
import ./entries { Entry }
import ./findings { Unchecked }
import ./headings
import ./layouts { Layout, Line }
import ./second_headers

// Unless a table is read, its cells are prose. Both unread kinds are flagged.
pub type Kind =
  | read(Columns)
  // Its header has calculated and measured values, but its columns can't be read. This is the
  // position of the one that still gives each row's compound.
  | unread_columns(Size?)
  // It has such values, but it's one of Pandoc's, or the words for them are below its header.
  | unread_layout
  // It's a table of shifts, or of anything else.
  | other

// `rest` is a second header and the rows under it. Only the first two kinds may have one.
pub data Table { kind: Kind, header: Line, body: List<Line>, rest: List<Line> }

pub fn find(text: Str) -> List<Table> {
  var found = List<Table>()
  for layout in take layouts.find(text) { found.push(classify(layout, text)) }
  found
}

fn classify(take layout: Layout, text: Str) -> Table {
  heads_values = headings.compares_values(layout.header.span.of(text))
  var body_size = layout.lines.size
  kind: Kind = if not (heads_values or has_lone_words(layout, text)) or has_shifts(layout, text) {
    :other
  } else if layout.style is not :pipes or not heads_values {
    :unread_layout
  } else {
    body_size = second_headers.find(layout, text) else body_size
    kind_by_columns(layout, body_size, text)
  }

  rest = layout.lines.split_off(body_size)
  Table { kind, header: take layout.header, body: take layout.lines, rest }
}

fn kind_by_columns(layout: Layout, body_size: Size, text: Str) -> Kind {
  // A header right above a second one has no rows of its own to show which column has the ions.
  lines = if body_size == 0 { layout.lines[..] } else { layout.lines[..body_size] }
  roles = columns.roles(layout.header, lines, text)
  match columns.read(layout, roles, text) {
    some(found) => :read(found)
    none => :unread_columns(roles.find(:compound))
  }
}

// Says whether a word for calculated and one for measured each stand alone in a cell.
fn has_lone_words(layout: Layout, text: Str) -> Bool {
  words = layout.lines.flat_map(line => line.cells.filter_map(cell => cells.lone_word(cell, text)))
  headings.compares_values(words.join(" "))
}

// Beside ions, a δ may be a mass's error.
fn has_shifts(layout: Layout, text: Str) -> Bool {
  header = layout.header.span.of(text)
  header.contains("δ")
    and not headings.names_ions(header)
    and not columns.roles(layout.header, layout.lines, text).has(:ion)
}

// Returns an entry at the header of each table of calculated and measured values that can't be
// read.
pub fn unread_entries(all: [Table]) -> List<Entry> {
  claim every entry in result { entry.statement is :unreadable(_) }

  all.filter(one => one.kind is :unread_columns(_) | :unread_layout).map(one => Entry {
    at: one.header.span.start,
    subject: :unnamed,
    is_pinned: false,
    statement: :unreadable(Unchecked { reason: "a table's columns aren't read" }),
  })
}
