import ./helpers { Word, is_left_with_any_flag, refreshed }

test "a wrong value after \"cald\" doesn't pass" {
  expect refreshed("303.0502 [M + H]+ (cald. for C15H11O6, 303.0949)")
    == "303.0502 [M + H]+ (cald. for C15H11O7, 303.0499)"
}

test "every spelling of \"calcd\" is read alike, in each kind of entry" {
  plain = each(
    "m/z 303.0502 [M+H]+ (calcd for C15H11O6, 303.0949)",
    "m/z 303.0502 [M+H]+ [calcd for C15H11O6, 303.0949]",
    "[M+H]+ calcd 303.0949, found 303.0902",
    "Anal. calcd for C15H10O6: C, 59.16. Found: C, 58.50.",
    "Found (calcd): C, 58.50 (59.16)",
    "| calcd | Found |\n|-|-|",
  )
  word = each("calc", "calcd.", "calculated", "cald", "cald.")
  spelled = each(word, word.upper_ascii())
  expect refreshed(plain.replace("calcd", spelled)) == refreshed(plain).replace("calcd", spelled)
}

test "\"expt\" and \"meas\" are read as \"found\" is, in each kind of entry" {
  plain = each(
    "[M+H]+ calcd 303.0949, found 303.0902 by ESI",
    "[M+H]+ calcd 303.0949. found: 303.0902",
    "[M+H]+ calcd 303.0949 [found 303.0902]",
    "[M+H]+ calcd 303.0902 (found), 303.0499",
    "Anal. Calcd for C15H10O6: C, 59.16. found: C, 58.50.",
    "Calcd (found): C, 59.16 (58.50)",
  )
  word = each("expt", "Expt", "Meas", "MEAS") + each("", ".")
  expect refreshed(plain.replace("found", word)).replace(word, "found") == refreshed(plain)
}

test "a full stop after an abbreviation makes no difference" {
  line = each(
    "[M+H]+ calcd 303.0499, WORD 303.0902",
    "m/z 303.0502 [M+H]+ (WORD 303.0949)",
    "m/z 303.0502 [M+H]+ (WORD for C15H11O6, 303.0949)",
    "[M+H]+ 303.0499 (WORD), 303.0902 (found)",
    "Calcd: C, 59.61; WORD C, 58.50",
  )
  word = each("det", "theor", "Cal", "*theor*", "<i>expt</i>", "*obsd*", "*calcd*")
  expect refreshed(line.replace("WORD", "{word}.")).replace("{word}.", word)
    == refreshed(line.replace("WORD", word))
}

test "whatever abbreviation comes before a bad mass, it's flagged" (word: Word) {
  text = "[M+H]+ calcd 303.0499, {word.text()}.{each(" ", "\n")}{each("303.0902", "303.09")}."
  expect is_left_with_any_flag(text)
}

test "a line is read the same with any unit of mass as with none" {
  line = each(
    "303.0502UNIT [M+H]+ (calcd 330.0499UNIT)",
    "[M+H]+ calcd 330.0499UNIT.",
    "[M+H]+ calcd 330.0499UNIT, found 303.0902UNIT",
    "303.0502UNIT (100, [M+H]+)",
    "Calcd for C15H10O7 (320.24UNIT): C, 59.61",
  )
  unit = each(" ", "") + each("Da", "amu", "AMU", "u")
  expect refreshed(line.replace("UNIT", unit)).replace(unit, "")
    == refreshed(line.replace("UNIT", "")).replace(unit, "")
}
