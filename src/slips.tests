import ./helpers { not_checked, refreshed }

// Puts a space beside the point, or a letter in place of any digit but the first.
fn each_slip(number: Str) -> Text {
  if each(true, false) {
    return number.replace(".", each(". ", ".\u{a0}", " .", " . "))
  }

  at = each(List.filled_by(number.size, at => at).filter(at => at > 0 and number[at] != '.'))
  "{number[..at]}{each("O", "o", "l", "I")}{number[at + 1..]}"
}

type Decimals = Int where 0 <= it <= 9999

test "a number with a slip in it is flagged and left, in any role" (decimals: Decimals) {
  (mass, percentage) = ("303.{decimals.zero_pad(4)}", "3.{(decimals % 100).zero_pad(2)}")
  (line, right) = each(
    ("[M+H]+ calcd 303.0499, found NUMBER.", mass),
    ("m/z NUMBER [M+H]+ (calcd 303.0949)", mass),
    ("[M+H]+ calcd NUMBER Da, found 303.0502", mass),
    ("Found: C, 59.50; H, NUMBER.", percentage),
    ("Calcd/found: C, 59.16/59.50; H, 3.34/NUMBER", percentage),
  )
  number = each_slip(right)
  text = line.replace("NUMBER", number)
  expect refreshed(text) == text + not_checked("the number {number} can't be read")
}

test "a sentence may begin with a number after a whole one" {
  next = each(
    " 1H NMR",
    " 13C NMR",
    " 13 C NMR",
    " 250 mg was used",
    " 2 was red",
    " 20 fractions were red",
    " 3-O-Methylation failed",
    " 2,3-Dihydro forms",
    " 325.0321 [M+Na]+",
    " O2 was added",
    " I saw it",
    "\n2. Red",
  )
  text = "[M+H]+ calcd 303.0, found 303.{next}"
  expect refreshed(text) == text
}
