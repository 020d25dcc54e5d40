// Recognizes where Markdown's headings and paragraphs begin.
import scan { Scanner }
import ./notation { eat_any, is_inline_space }
import ./span { is_onward }

pub type Block = paragraph | heading

// At the start of a line, says whether a new block begins. A list's item and a table's row are
// paragraphs of their own.
pub fn read_start(edit input: Scanner) -> Block? {
  claim is_onward(old input, input)

  _ = input.eat_chars_while(is_inline_space)
  if not input.eat_while("#").is_empty() { return :heading }
  if input.peek() == '\n' or eat_any(edit input, ["- ", "* ", "|"]) { return :paragraph }

  if input.rest.bytes is ['<', 'h', '1'..='6', ..] or is_underlined(input) { return :heading }
  none
}

// At the start of a line, moves on to the block that begins there, and says whether one does. A
// heading ends with its line.
pub fn Block.changes_at_line(edit self, edit input: Scanner) -> Bool {
  claim is_onward(old input, input)

  next = read_start(edit input)
  if next is none and self is :paragraph { return false }
  self = next else :paragraph
  true
}

// Says whether this line opens a paragraph, and has a row of = or - under it.
fn is_underlined(input: Scanner) -> Bool {
  (_, some(below)) = input.rest.cut('\n') else return false
  underline = below.cut('\n').0.trim()
  if underline.size < 3 or not underline.bytes.all(byte => byte is '=' | '-') { return false }
  above = input.text[..input.offset()]
  above.is_blank() or above[above.trim_end().size..].count("\n") >= 2
}
