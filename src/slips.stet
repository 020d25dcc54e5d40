// Notices that a number goes on after a slip, as in "303. 9902" or "303.O902". Its start mustn't be
// taken for all of it, since 303 would pass as a low-resolution mass.
import scan { Scanner }
import ./notation { digits, is_in_word, is_inline_space, skip_spaces }
import ./numbers
import ./span { is_onward }
import ./vocabulary { set_of }

const digit_like = ascii_set("0123456789OolI")

// Passes the rest of the number that began with `head`, and says whether there was any.
pub fn skip_rest(edit input: Scanner, head: Str, is_percentage: Bool) -> Bool {
  claim is_onward(old input, input)

  var ahead = copy input
  is_there = skip_letters(edit ahead, head)
  if is_there { input = ahead }

  // A list's number or a figure's is no mass.
  may_be_parted = head.skip(0, digits) == head.size and (is_percentage or head.size >= 2)
  is_there or (may_be_parted and skip_parted_decimals(edit input, is_percentage))
}

fn skip_letters(edit input: Scanner, head: Str) -> Bool {
  claim is_onward(old input, input)

  start = input.offset()
  input.skip_while(digit_like)
  if not head.has('.') and (not input.eat(".") or input.eat_while(digit_like).is_empty()) {
    return false
  }

  tail = input.text_since(start)
  not tail.is_empty() and (tail[tail.size - 1].is_digit() or notation.is_at_word_end(input))
}

fn skip_parted_decimals(edit input: Scanner, is_percentage: Bool) -> Bool {
  claim is_onward(old input, input)

  var ahead = copy input
  _ = ahead.eat_chars_while(is_inline_space)
  if not ahead.eat(".") { return false }
  skip_spaces(edit ahead)
  is_wrapped = ahead.text_since(input.offset()).has('\n')
  decimals: Text = ahead.eat_while(digit_like)
  is_there = decimals.bytes.any(byte => byte.is_digit())
    and not begins_term(ahead)
    and (is_percentage or not begins_sentence(decimals, is_wrapped, ahead))
  if is_there { input = ahead }
  is_there
}

// These follow a value, and not a sentence's opening number.
const after_value = vocabulary.mass_units.union(set_of("and by for in"))

// Says whether the digits just read begin "1H", "3-O-methyl", "2,3-diol" or another number.
fn begins_term(after: Scanner) -> Bool {
  after.rest.bytes is ['.' | ',', '0'..='9', ..]
    or after.peek() is some('-' | '–' | '′' | '\'')
    or (not notation.is_at_word_end(after) and is_at_other_word(after))
}

// As in "250 mg was", "20 fractions were" or a list's "2."
fn begins_sentence(number: Str, is_wrapped: Bool, after: Scanner) -> Bool {
  numbers.is_at_unit(after) or (number.size <= 2 and (is_wrapped or is_at_other_word(after)))
}

fn is_at_other_word(input: Scanner) -> Bool {
  var ahead = copy input
  skip_spaces(edit ahead)
  _ = notation.eat_emphasis(edit ahead)
  word = ahead.eat_chars_while(is_in_word).lower_ascii()
  not word.is_empty() and not after_value.has(word) and vocabulary.keyword(word) is :other
}
