// Notices that a formula goes on after the part that could be read, as in "C15 H10 O7",
// "C15H9^79^BrO7" or "C15H10O7,2H2O". No one part may be taken for the whole.
import scan { Scanner }
import ./atoms { Atoms }
import ./formula
import ./notation { attempt, digits, eat_any, is_inline_space, skip_spaces }
import ./span { is_onward }
import ./written

// What stands between two parts.
type Link =
  | tight   // Anything with no space in it
  | spaces  // Only spaces, in one line
  | line_break
  | solvate      // A dot, a plus or a proportion, as in " + " or ", 0.5 "
  | punctuation  // Such as ", " or ". "

// Passes the rest of the formula that began with `head`, and says whether there was any.
pub fn skip_rest(edit input: Scanner, head: Atoms) -> Bool {
  claim is_onward(old input, input)

  start = input.offset()
  while skip_part(edit input, head) or skip_subscript(edit input) {}
  input.offset() > start
}

fn skip_part(edit input: Scanner, head: Atoms) -> Bool {
  claim is_onward(old input, input)

  var ahead = copy input
  link = read_link(edit ahead)
  start = ahead.offset()
  part = formula.read(edit ahead) else return false
  text: Text = ahead.text_since(start)
  if not notation.is_at_word_end(ahead) or begins_percentage(text, ahead) { return false }

  // "UV", "In" and "IC50" can be read as formulas too.
  is_likely = part.count("C") <= written.max_solvent_carbons
    and (notation.has_subscript(text) or (text.size > 2 and text != text.upper_ascii()))
  is_part = match link {
    :tight => true
    :spaces => not text.ends_with(")") and not text.starts_with("[")
    :line_break => is_likely and completes(head, part)
    :solvate => is_likely and part.counts.size > 1
    :punctuation => is_likely and is_before_requires(ahead)
  }

  if is_part { input = ahead }
  is_part
}

fn read_link(edit input: Scanner) -> Link {
  claim is_onward(old input, input)

  start = input.offset()
  skip_markup(edit input)
  skip_spaces(edit input)
  has_sign = notation.eat_dot(edit input) or eat_any(edit input, ["・", "×", "+"])
  _ = eat_any(edit input, [",", ".", "="])
  skip_spaces(edit input)
  skip_markup(edit input)
  has_proportion = skip_proportion(edit input)
  skip_markup(edit input)
  _ = input.eat_chars_while(is_inline_space)

  // The formula would have taken in this bracket, if it were closed.
  if input.offset() == start { _ = input.eat("(") }

  text = input.text_since(start)
  if not text.chars.any(is_blank) { return :tight }
  if text.chars.all(is_blank) {
    return if text.has('\n') { :line_break } else { :spaces }
  }

  if has_sign or has_proportion { :solvate } else { :punctuation }
}

fn is_blank(char: Char) -> Bool { is_inline_space(char) or char == '\n' }

fn skip_markup(edit input: Scanner) {
  claim is_onward(old input, input)

  while notation.eat_emphasis(edit input)
    or eat_any(edit input, ["~", "^", "<sub>", "</sub>", "<sup>", "</sup>"]) {}
}

// A number of three digits is a mass.
fn skip_proportion(edit input: Scanner) -> Bool {
  claim is_onward(old input, input)

  input.rest.skip(0, digits) < 3
    and not input
      .eat_chars_while(char => char is '0'..='9' | '.' | '/' | '¼'..='¾' | '⅓' | '⅔' | 'x' | 'n')
      .is_empty()
}

// Passes a subscript that has come apart from its element, as in "O ~7~" or "O<sub>7 </sub>".
fn skip_subscript(edit input: Scanner) -> Bool {
  claim is_onward(old input, input)

  attempt(edit input, (edit ahead) => {
    has_space = not ahead.eat_chars_while(is_inline_space).is_empty()
    if not has_space and eat_any(edit ahead, ["<sub>", "~"]) {
      return notation.read_plain(edit ahead)
    }

    if ahead.peek() is some('0'..='9') { none } else { notation.read_subscript(edit ahead) }
  }) is not none
}

// Says whether this is the start of "C, 59.61" or "C59.61".
fn begins_percentage(text: Str, after: Scanner) -> Bool {
  var ahead = copy after
  if formula.is_symbol(text) {
    _ = ahead.eat_chars_while(char => is_blank(char) or char is ',' | ':' | '=')
    return ahead.peek() is some('0'..='9')
  }

  formula.is_symbol(text.trim_end_chars(digits)) and ahead.rest.bytes is ['.', '0'..='9', ..]
}

// Tells the O7 that was wrapped after C15H10 from a name that begins a line, such as Rb1.
fn completes(head: Atoms, part: Atoms) -> Bool {
  (part.count("H") > 0 or part.count("O") > 0)
    and part.counts.all((symbol, _) => head.count(symbol) == 0)
}

pub fn is_before_requires(input: Scanner) -> Bool {
  input.rest.trim_start().starts_with("requires")
}
