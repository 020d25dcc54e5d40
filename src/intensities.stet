// Passes over a peak's relative intensity, so that it isn't taken for a mass.
import scan { Scanner }
import ./notation { digits, eat_any, is_inline_space }
import ./numbers
import ./percentages
import ./span { is_onward }

// Skips the "(100)" in "302 (100)".
pub fn skip_bracketed(edit input: Scanner) -> Bool {
  var ahead = copy input
  is_there =
    ahead.eat("(") and 1 <= ahead.eat_while(digits).size <= 3 and eat_any(edit ahead, [")", "%)"])
  if is_there { input = ahead }
  is_there
}

// Skips the "100," in "303 (100, [M+H]+)".
pub fn skip_leading(edit input: Scanner) -> Bool {
  claim is_onward(old input, input)

  var ahead = copy input
  number = numbers.read(edit ahead) else return false
  if number.text.to_int() is not some(0..=100) or not notation.is_at_word_end(ahead) {
    return false
  }

  percentages.skip_percent_sign(edit ahead)
  _ = eat_any(edit ahead, [",", ";"])
  input = ahead
  true
}

pub fn is_at_leading(input: Scanner) -> Bool {
  var ahead = copy input
  _ = ahead.eat_chars_while(is_inline_space)
  skip_leading(edit ahead)
}
