// Finds where a manuscript's tables are, and where each of their cells is.
import scan
import ./blocks
import ./headings
import ./notation { is_inline_space }
import ./span { Span }

// The last two are Pandoc's.
pub type Style = pipes | grid | spaces

pub data Line { span: Span, cells: List<Span> }
  where every at in 1..cells.size { cells[0].start <= cells[at - 1].end <= cells[at].start }

// From the start of its first cell to the end of its last.
pub fn Line.inside(self) -> Span {
  Span { start: @cells[0].start, end: @cells[@cells.size - 1].end }
}

// 1 if the byte at this offset is in the first `count` cells, or between them.
pub spec fn Line.uses_before(self, count: Int, at: Int) -> Int {
  if 1 <= count <= @cells.size and @cells[0].start <= at < @cells[count - 1].end { 1 } else { 0 }
}

// `lines` are all those under the header's rule.
pub data Layout { style: Style, header: Line, lines: List<Line> }

pub fn Layout.span(self) -> Span {
  Span { start: @header.span.start, end: @lines.last()?.span.end else @header.span.end }
}

pub fn find(text: Str) -> List<Layout> {
  lines = line_spans(text)
  var found = List<Layout>(), at = 0
  while lines[at..] is [header, rule, ..] {
    style = style_of_rule(rule.of(text)) else {
      at += 1
      continue
    }

    is_quoted = rule.of(text).has('>')
    body = body_in(lines[at + 2..], text, style)
    found.push(Layout {
      style,
      header: split(header, text, style, is_quoted),
      lines: body.map(line => split(line, text, style, is_quoted)),
    })

    at += 2 + body.size
  }

  found
}

fn line_spans(text: Str) -> List<Span> {
  var input = scan.new(text), found = List<Span>()
  while not input.is_at_end() {
    start = input.offset()
    _ = input.eat_until('\n')
    found.push(Span.since(start, input))
    _ = input.eat("\n")
  }

  found
}

// The rule under a header is like "|-|:-:|", "+===+===+" or "----- -----". A table may be quoted
// with ">".
fn style_of_rule(line: Str) -> Style? {
  if not line.chars.all(char => char is '-' | '=' | '|' | '+' | ':' or is_margin(char)) {
    return none
  }

  if line.has('|') and line.has('-') { return :pipes }
  if line.has('+') and line.has('=') { return :grid }
  if line.words().filter(word => word.starts_with("--")).size >= 2 { :spaces } else { none }
}

fn is_margin(char: Char) -> Bool { char == '>' or is_inline_space(char) }

// A row of dashes looks like a rule, so only the words above it show that another table begins.
fn body_in(below: [Span], text: Str, style: Style) -> [Span] {
  var size = 0
  for at, span in below {
    line = span.of(text)
    var input = scan.new(line)
    is_header = below.get(at + 1) is some(next)
      and style_of_rule(next.of(text)) is not none
      and may_be_header(line)
    if is_header or line.chars.all(is_margin) or blocks.read_start(edit input) is some(:heading) {
      break
    }

    if style is :spaces or line.has('|') { size = at + 1 }
  }

  below[..size]
}

// A row may have both words too, in a whole line with its values.
fn may_be_header(line: Str) -> Bool {
  headings.compares_values(line)
    and not any at in 0..line.size { line.bytes[at..] is ['0'..='9', '.', '0'..='9', ..] }
}

fn split(line: Span, text: Str, style: Style, is_quoted: Bool) -> Line {
  border = if style is :spaces { "  " } else { "|" }
  var input = scan.new(line.of(text)), found = List<Span>()
  _ = input.eat_chars_while(char => if is_quoted { is_margin(char) } else { is_inline_space(char) })
  _ = input.eat(border)
  loop {
    start = input.offset()
    while not input.is_at_end() and not input.rest.starts_with(border) {
      if not input.eat(`\|`) { _ = input.next() }
    }

    found.push(Span.since(start, input).shifted(line.start))
    _ = input.eat(border)
    if style is :spaces { _ = input.eat_chars_while(is_inline_space) }
    if input.rest.chars.all(is_inline_space) { return Line { span: line, cells: found } }
  }
}
