import ./helpers { is_flagged_and_left, not_checked, refreshed }

test "no part of a number is read as all of it" {
  expect is_flagged_and_left(
    each("m/z 303.0502 [M+H]+ (calcd for C15H11O7 303.049 93)", "m/z [M+H]+ 303·0902")
  )
}

test "a number in two parts is flagged and left, in any role" (last_digits: u8) {
  number = each("303·0", "303•0", "303.049 ", "303.049\u{a0}", "303.049\u{2009}") + "{last_digits}"
  line = each(
    "m/z 303.0502 [M+H]+ (calcd NUMBER)",
    "m/z NUMBER [M+H]+",
    "[M+H]+ NUMBER",
    "[M+H]+ calcd 303.0499, found NUMBER",
    "Calcd for C15H10O7 (NUMBER): C, 59.61",
  )
  text = line.replace("NUMBER", number)
  expect refreshed(text) == text + not_checked("the number {number} can't be read")
}
