// Notices a Markdown table of calculated and measured values. Its columns aren't read, so it can
// only be flagged.
import scan
import ./entries { Entry }
import ./findings { Unchecked }
import ./notation { is_inline_space }
import ./span { Span }
import ./tokens

// Returns an entry at the header of each such table.
pub fn find(text: Str) -> List<Entry> {
  claim every entry in result { entry.statement is :unreadable(_) }

  var input = scan.new(text), found = List<Entry>(), above = Span { start: 0, end: 0 }
  while not input.is_at_end() {
    start = input.offset()
    if is_under_header(input.eat_until('\n')) and compares_values(text[above.start..above.end]) {
      problem = Unchecked { reason: "a table's columns aren't read" }
      found.push(Entry {
        at: above.start,
        subject: :unnamed,
        is_pinned: false,
        statement: :unreadable(problem),
      })
    }

    above = Span.since(start, input)
    _ = input.eat("\n")
  }

  found
}

// As "|-|:-:|" is, and Pandoc's "+===+===+" and "----- -----". A table may be quoted with ">".
fn is_under_header(line: Str) -> Bool {
  line.chars.all(char => char is '-' | '=' | '|' | '+' | ':' | '>' or is_inline_space(char))
    and ((line.has('|') and line.has('-'))
      or (line.has('+') and line.has('='))
      or line.words().filter(word => word.starts_with("--")).size >= 2)
}

// These are too vague to mark a value in a sentence, but not to head a column.
const calculated_headings: List<Text> = ["theory", "theor", "theo", "required", "expected"]
const measured_headings: List<Text> = ["experiment", "expt", "meas"]

// With a δ, the values are chemical shifts.
fn compares_values(header: Str) -> Bool {
  // Any other character ends a word, even a footnote's raised letter.
  words = header.lower_ascii().bytes
    .split_where(byte => not byte.is_letter())
    .map(word => word.utf8_lossy())
  not header.contains("δ")
    and words.any(
      word => tokens.keyword(word) is :calculated | :requires or calculated_headings.has(word)
    )
    and words.any(word => tokens.keyword(word) is :found or measured_headings.has(word))
}
