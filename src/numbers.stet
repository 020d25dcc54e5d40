// Reads a number as it's written, before it's known what it's a value of.
import scan { Scanner }
import ./masses { Amount }
import ./notation { digits, eat_any, is_in_word, is_inline_space, skip_spaces }
import ./slips
import ./span { Span, is_onward, passed }
import ./theory { Figure, Places }
import ./vocabulary

// `figure` is none if the digits aren't a plain decimal number, as with 303,0499.
pub data Number { span: Span, text: Text, figure: Figure?, is_before_group: Bool }

pub fn Number.shifted(self, by: Size) -> Number { Number { ..self, span: @span.shifted(by) } }

// Reads a number in prose, with the rest of it if it has a slip. Then it has no figure.
pub fn read_in_prose(edit input: Scanner, is_percentage: Bool) -> Number? {
  claim is_onward(old input, input)
  claim if result is some(item) {
    every at: Int { item.span.uses(at) == passed(old input, input, at) }
  }

  start = input.offset()
  head = try read(edit input)
  if not slips.skip_rest(edit input, head.text, is_percentage) { return head }
  Number {
    span: Span.since(start, input),
    text: input.text_since(start),
    figure: none,
    is_before_group: false,
  }
}

// Takes in every mark between digits, so that no part of a number is read by itself.
pub fn read(edit input: Scanner) -> Number? {
  claim is_onward(old input, input)
  claim if result is some(item) {
    every at: Int { item.span.uses(at) == passed(old input, input, at) }
  }

  start = input.offset()
  if input.eat_while(digits).is_empty() { return none }
  while continues_number(input.text_since(start), input) {
    _ = input.next()
    input.skip_while(digits)
  }

  text = input.text_since(start)
  Number {
    span: Span.since(start, input),
    text,
    figure: parse_figure(text),
    is_before_group: is_at_group(input),
  }
}

// Some journals raise the point, as in 303·0499, or group the decimals, as in 303.049 93.
fn continues_number(so_far: Str, after: Scanner) -> Bool {
  var ahead = copy after
  if eat_any(edit ahead, [".", ","]) or notation.eat_dot(edit ahead) {
    return ahead.peek() is some('0'..='9')
  }

  ends_group = so_far.size - so_far.trim_end_chars(digits).size == group_size
  ends_group and so_far.size > group_size and is_at_group(ahead)
}

pub const group_size = 3

// Says whether a space and a few digits come next, which could be a number's next group.
fn is_at_group(input: Scanner) -> Bool {
  var ahead = copy input
  ahead.next() is some(char)
    and is_inline_space(char)
    and 1 <= ahead.eat_while(digits).size <= group_size
    and notation.is_at_word_end(ahead)
    and ahead.rest.bytes is not ['.', '0'..='9', ..]
}

fn parse_figure(text: Str) -> Figure? {
  (_, decimals) = text.cut('.')
  Figure { value: try Amount.read(text), places: try Places.of(decimals?.size else 0) }
}

pub fn has_unit(number: Number, after: Scanner) -> Bool {
  if not number.text.has('.') and not notation.is_at_word_end(after) { return true }  // As in 1H.
  is_at_unit(after)
}

pub fn is_at_unit(input: Scanner) -> Bool {
  var ahead = copy input
  skip_spaces(edit ahead)
  eat_any(edit ahead, ["%", "°"])
    or vocabulary.other_units.has(ahead.eat_chars_while(is_in_word).lower_ascii())
}
