// Notices a row that heads the rows below it, though it has no dashes under it. The first header's
// roles may be wrong for those rows.
import ./cells
import ./headings { Role }
import ./layouts { Layout, Line }
import ./notation
import ./tokenizer

// Returns its position among the table's lines.
pub fn find(given: Layout, text: Str) -> Size? {
  if given.lines.all(line => has_decimal_value(line, text)) { return none }

  first = spelled(given.header, text)
  header = FirstHeader {
    roles: first.map(heading => headings.role(heading)),
    headings: Set.of(first.filter(heading => not heading.is_empty())),
    has_label: first.any(heading => not headings.labels_in(heading).is_empty()),
  }

  given.lines.find_where(
    line => not has_decimal_value(line, text) and header.is_replaced(line, text)
  )
}

data FirstHeader { roles: List<Role>, headings: Set<Text>, has_label: Bool }

fn spelled(line: Line, text: Str) -> List<Text> {
  line.cells.map(cell => "{cells.content(cell, text).of(text)}")
}

fn FirstHeader.heads_values(self, at: Size) -> Bool {
  @roles.get(at) is some(:mass(_) | :percentage(_, _) | :unclear)
}

// A number with a unit, as in "Found (± 0.5 mDa)", is a value only if it opens its cell.
fn has_decimal_value(line: Line, text: Str) -> Bool {
  opens_cell = line.cells.any(cell => {
    content = cells.content(cell, text).of(text)
    content.bytes[content.skip(0, notation.digits)..] is ['.', '0'..='9', ..]
  })

  opens_cell or line.cells.any(cell => {
    tokenizer.tokenize(cell.of(text)).any(token => {
      token.kind is :percentage(_) or (token.kind is :number(number) and number.text.has('.'))
    })
  })
}

fn FirstHeader.is_replaced(self, line: Line, text: Str) -> Bool {
  all = spelled(line, text)
  var in_values = List<Text>(), has_label = false
  for at, cell in line.cells {
    if cells.has_no_value(cell, text) { continue }
    if @heads_values(at) and cells.mass(cell, text) is not none { return false }
    if @heads_values(at) { in_values.push(all[at]) }
    if @heads_values(at) or @roles.get(at) is some(:compound) {
      has_label = has_label or not headings.labels_in(all[at]).is_empty()
    }
  }

  // One cell with both words, outside the columns of values, is a subheading or a note.
  (all.any(says_calculated) and all.any(says_measured) and all.count(says_either) >= 2)
    or in_values.any(says_either)
    or (@has_label and has_label)
    or (not in_values.is_empty()
      and all.any(cell => @headings.has(cell) or headings.role(cell) is :compound))
}

fn says_calculated(cell: Text) -> Bool { says(cell, headings.means_calculated) }

fn says_measured(cell: Text) -> Bool { says(cell, headings.means_measured) }

fn says_either(cell: Text) -> Bool { says_calculated(cell) or says_measured(cell) }

// "Not found" stands for a value.
fn says(cell: Str, counts: fn(Str) -> Bool) -> Bool {
  words = headings.words_in(cell)
  words.any(word => counts(word)) and not words.has("not")
}
