// Reads a table's cell that holds one thing, and nothing else.
import scan { Scanner }
import ./labels { Label }
import ./mass_errors { StatedError }
import ./mentions
import ./notation { eat_any, is_inline_space, letters }
import ./numbers { Number }
import ./percentages { Pairing }
import ./span { Span, is_onward, passed }
import ./tokenizer
import ./vocabulary
import ./written { WrittenFormula }

// Leaves out the spaces, emphasis and comments at each end of a cell.
pub fn content(cell: Span, text: Str) -> Span {
  claim cell.start <= result.start and result.end <= cell.end

  var input = scan.new(cell.of(text))
  skip_padding(edit input)
  while input.rest.starts_with("<!--") and input.rest.contains("-->") {
    _ = input.eat_until_text("-->")
    _ = input.eat("-->")
    skip_padding(edit input)
  }

  var kept = notation.trim_end_where(input.rest, is_inline_space, [])
  while kept.strip_suffix("-->") is some(opened)
      and opened.cut_last_text("<!--") is (before, some(comment))
      and not comment.contains("-->") {
    kept = notation.trim_end_where(before, is_inline_space, [])
  }

  Span { start: input.offset(), end: input.offset() + kept.size }.shifted(cell.start)
}

fn skip_padding(edit input: Scanner) {
  claim is_onward(old input, input)

  while notation.eat_emphasis(edit input)
    or not input.eat_chars_while(is_inline_space).is_empty() {}
}

// Marks may follow the word, as in "Calc'd" or "Found (%)".
pub fn lone_word(cell: Span, text: Str) -> Text? {
  var input = scan.new(content(cell, text).of(text))
  word: Text = input.eat_while(letters)
  _ = vocabulary.eat_contraction(edit input)
  if input.rest.bytes.any(byte => byte.is_letter() or byte.is_digit()) { none } else { word }
}

// The label may be one that can't be read.
pub fn label(cell: Span, text: Str) -> Label? {
  spelled = content(cell, text).of(text)
  if not spelled.has('M') { return none }  // This saves reading most cells.
  some(:label(found)) = tokenizer.tokenize(spelled).get(1)?.kind else return none
  if found.text.trim_end() == spelled { found } else { none }
}

pub fn has_no_value(cell: Span, text: Str) -> Bool {
  spelled = content(cell, text).of(text)
  spelled.chars.all(char => char is '-' | '‐'..='―' | '−' | '－')
    or spelled.equals_no_case_ascii("n.d.")
}

// Reads "2", "**2**", "Compound 2" or "Rutin (2)", but not "Acetate of **2**".
pub fn compound(cell: Span, text: Str) -> Text? {
  spelled = content(cell, text).of(text)
  if mentions.is_number(spelled) { return spelled }

  all = tokenizer.tokenize(spelled)
  some(:mention(last)) = all.last()?.kind else return none
  [name] = last.names else return none
  is_only = tokenizer.tokenize(cell.of(text)).all(token => {
    :mention(other) = token.kind else return true
    other.role is :pin or other.names == last.names
  })

  if is_only and (all.size == 2 or spelled.ends_with(")")) { name } else { none }
}

// Its heading introduces it, so it's no solvent.
pub fn formula(cell: Span, text: Str) -> WrittenFormula? {
  claim if result is some(item) {
    every at: Int { item.span.uses(at) <= cell.uses(at) }
  }

  inside = content(cell, text)
  var input = scan.new(inside.of(text))
  found = try written.read(edit input)
  if not input.is_at_end() { return none }
  WrittenFormula { ..found, span: found.span.shifted(inside.start), is_introduced: true }
}

pub fn mass(cell: Span, text: Str) -> Number? {
  lone_value(cell, text, vocabulary.mass_unit_spellings)
}

pub fn percentage(cell: Span, text: Str) -> Number? { lone_value(cell, text, ["%"]) }

// Reads "59.61 (59.50)" or "59.61/59.50".
pub fn pair(cell: Span, text: Str, pairing: Pairing) -> (Number, Number)? {
  claim if result is some(item) {
    every at: Int { item.0.span.uses(at) + item.1.span.uses(at) <= cell.uses(at) }
  }

  inside = content(cell, text)
  var input = scan.new(inside.of(text))
  first = try read_value(edit input, ["%"])
  if not input.eat(if pairing is :brackets { "(" } else { "/" }) { return none }
  skip_padding(edit input)
  second = try read_value(edit input, ["%"])
  if pairing is :brackets and not eat_any(edit input, [")%", ") %", ")"]) { return none }
  if input.is_at_end() { (first.shifted(inside.start), second.shifted(inside.start)) } else { none }
}

pub fn error(cell: Span, text: Str, minus: Str) -> StatedError? {
  claim if result is some(item) {
    every at: Int { item.span.uses(at) <= cell.uses(at) }
  }

  inside = content(cell, text)
  var input = scan.new(inside.of(text))
  sign = notation.read_sign(edit input)
  _ = input.eat_chars_while(is_inline_space)
  number = try read_value(edit input, ["ppm"])
  if not input.is_at_end() { return none }
  span = Span { start: 0, end: number.span.end }.shifted(inside.start)
  StatedError { span, is_negative: sign == -1, size: try number.figure, minus }
}

fn lone_value(cell: Span, text: Str, units: [Str]) -> Number? {
  claim if result is some(item) {
    every at: Int { item.span.uses(at) <= cell.uses(at) }
  }

  inside = content(cell, text)
  var input = scan.new(inside.of(text))
  number = try read_value(edit input, units)
  if input.is_at_end() { number.shifted(inside.start) } else { none }
}

fn read_value(edit input: Scanner, units: [Str]) -> Number? {
  claim is_onward(old input, input)
  claim if result is some(item) {
    every at: Int { item.span.uses(at) <= passed(old input, input, at) }
  }

  number = try numbers.read(edit input)
  skip_padding(edit input)
  _ = eat_any(edit input, units)
  skip_padding(edit input)
  if number.figure is none { none } else { number }
}
