// Text that's easy to misread. Each test is about a harm that a misreading would do.
import ./formula
import ./helpers {
  Word, is_flagged_and_left, is_left_with_any_flag, not_checked, pin, refreshed, unread_table,
}

test "other quantities aren't overwritten as percentages" {
  expect is_flagged_and_left(
    each(
      "Found: C, 59.50; H, 3.40. C15H10O7 requires C, 59.61; H, 3.34%; Rf 0.35.",
      "The difference was significant (calculated P = 0.03).",
      "DFT gave δ calcd C 156.4, found C 156.1.",
    )
  )
}

fn each_symbol_except(left_out: Str) -> Text {
  symbols = formula.periodic_table.words().map(word => "{word}")
  each(symbols.filter(symbol => not left_out.words().has(symbol)))
}

test "without carbon, only a formula or \"Anal.\" makes a symbol's number a percentage" {
  quantity = each_symbol_except("C") + each(" = 0.35", " 0.35")
  expect is_flagged_and_left("It had a calculated {quantity}.")
}

test "a quantity after an analysis is kept, unless analyses report its symbol" {
  symbol = each_symbol_except("C H N O S P F Cl Br I")
  expect is_flagged_and_left("Found: C, 59.50. C15H10O7 requires C, 59.61; {symbol} 0.35.")
}

test "an analysis of one element, or of a metal, is still corrected" {
  (text, right) = each(
    ("Anal. Calcd: H, THEORY.", "3.34"),
    ("Compound 2 = C15H9NaO7. Calcd for C15H9NaO7: Na, THEORY.", "7.09"),
  )
  expect refreshed(text.replace("THEORY", "1.11")) == text.replace("THEORY", right)
}

test "no part of a formula is rewritten as if it were all of it" {
  expect is_flagged_and_left(
    each("", pin) + each(
      "Found: C, 56.20; H, 3.80. C15H10O7,H2O requires C, 56.26; H, 3.78.",
      "Anal. for C15H10O7 2H2O, calcd: C, 53.26; H, 4.17.",
      "It had the molecular formula C<sub>15</sub>H<sub>10</sub>O<sub>7 </sub>by MS.",
      "It had the molecular formula C~15~H~9~^79^BrO~7~.",
      "It had the molecular formula C15H1oO7.",
      "C<sub>15 </sub>H<sub>10</sub>O<sub>7</sub> requires C, 59.61.",
    )
  )
}

// Quercetin's formula or a solvate's, in two parts that can't be read as one.
fn each_split_formula() -> Text {
  if each(true, false) {
    (head, tail) = each(("C15", "H10O7"), ("C₁₅H₁₀", "O₇"), ("C~15~H~10~", "O~7~"))
    return head + each(" ", "  ", "\u{a0}", "\n", "**", "<i>", "<sup>16</sup>", "(", "=") + tail
  }

  link = each(",", ", 2", ". 0.5 ", "+", " + ", "*", "・", " 2", "·x", "·1½", "·\n", "\n·")
  "C15H10O7" + link + each("H2O", "CH3OH", "HCl")
}

test "however a formula is split, its line is flagged and left" {
  line = each(
    "It had the molecular formula FORMULA.",
    "FORMULA requires C, 56.26.",
    "Found: C, 56.20. FORMULA requires C, 56.26.",
    "Anal. for FORMULA, calcd: C, 56.26.",
    "m/z 302.0424 [M]+ (FORMULA requires 302.0421).",
  )
  expect is_flagged_and_left(each("", pin) + line.replace("FORMULA", each_split_formula()))
}

test "however a declaration is split, nothing is corrected from a part of it" {
  declared = if each(true, false) { each_split_formula() } else { "C15H5O2 (OH)5" }
  text = "Compound 2 = {declared}. It had the molecular formula C9H9."
  expect refreshed(text).starts_with("{text}\n! compound 2 isn't declared as one plain formula")
}

test "what only follows a formula is no part of it" {
  after = each(
    ". 1H NMR",
    ", <sup>13</sup>C NMR",
    "\nUV (MeOH)",
    " (CH3OH)",
    ". H2O was added",
    "\nRb1 (1) was next",
    "\nIC50 3.2",
  )
  text = "Compound 1 = C15H10O7{after}. It had the molecular formula FORMULA{after}"
  expect refreshed(text.replace("FORMULA", "C15H9")) == text.replace("FORMULA", "C15H10O7")
}

test "a mixture of solvents is no broken formula" {
  expect refreshed("From CHCl3-MeOH; calcd C, 11.11") == "From CHCl3-MeOH; calcd C, 59.61"
}

test "no part of a number is read as all of it" {
  expect is_flagged_and_left(
    each("m/z 303.0502 [M+H]+ (calcd for C15H11O7 303.049 93)", "m/z [M+H]+ 303·0902")
  )
}

test "a number in two parts is flagged and left, in any role" (last_digits: u8) {
  number = each("303·0", "303•0", "303.049 ", "303.049\u{a0}", "303.049\u{2009}") + "{last_digits}"
  line = each(
    "m/z 303.0502 [M+H]+ (calcd NUMBER)",
    "m/z NUMBER [M+H]+",
    "[M+H]+ NUMBER",
    "[M+H]+ calcd 303.0499, found NUMBER",
    "Calcd for C15H10O7 (NUMBER): C, 59.61",
  )
  text = line.replace("NUMBER", number)
  expect refreshed(text) == text + not_checked("the number {number} can't be read")
}

test "a low-resolution mass that can't be checked isn't passed over" {
  expect is_flagged_and_left(
    each(
      "EIMS m/z 320 [M].+",
      "ESIMS m/z 320.1 (MH+)",
      "A peak at 320.1 corresponded to [M+H]+.",
      "ESIMS m/z calcd 303.05, found 320.12",
    )
  )
}

test "a wrong mass is flagged however its ion is written, and wherever that stands" {
  label = each(
    "[M+H]+",
    "[M+H]",
    "[ M + H ] +",
    "[*M*+H]+",
    "[<i>M</i>−H]−",
    "[M＋H]＋",
    "[MH]+",
    "MNa⁺",
    "M+H",
    "M − CH3",
    "M+",
    "M•+",
    "M<sup>+</sup>",
    "[M] +",
    "[M]^+",
  )
  line = each(
    "m/z MASS LABEL",
    "LABEL MASS",
    "MASS (45.2%) LABEL",
    "LABEL ≈ MASS",
    "Its LABEL ion appeared at MASS.",
    "A peak at MASS was due to LABEL.",
    "| LABEL | MASS |",
  )
  text = line.replace("MASS", each("320", "320.1", "320.12", "1320.1")).replace("LABEL", label)
  expect is_left_with_any_flag(text)
}

test "other uses of M, and other numbers near a label, aren't flagged" {
  text = each(
    "It had ε 320 M-1 cm-1 in 0.1 M HCl, and killed 100 MCF-7 cells (MS-MS).",
    "The [M+H]+ ion broke up at 350 °C (Smith 2019).",
    "It was washed with 2 M-HCl, and with Tris 0.1 M + NaCl.",
    "A fragment was observed at m/z 153.",
  )
  expect refreshed(text) == text
}

test "a found percentage after a slip in its list isn't passed over" {
  expect is_flagged_and_left("Calcd for C15H10O7: C, 59.61; H, 3.34. Found: C, 59.50; H; 4.40.")
}

test "a wrong last percentage is flagged, whatever marks are around its element" {
  before = each("; ", ", ", ". ", ": ", " ", " and ", "\n")
  after = each(", ", "; ", ". ", " – ", ", **", "% ", " (", ",, ", " ≈ ")
  text = "{each("", "Calcd: C, 59.61; H, 3.34. ")}Found: C, 59.50{before}H{after}4.40."
  expect is_left_with_any_flag(text)
}

// Quercetin's adducts with the usual acids, and the ways that chemists write the acid and its
// anion.
table Acid        | whole: Str                             | anion: Str       | short: Str | line: Str {
  formic          | "FA HCOOH HCO2H"                       | "HCOO HCO2"      | "FA"       | "m/z 347.0410 LABEL (calcd for C16H11O9, 347.0409)"
  acetic          | "HAc Hac (HAc) HOAc AcOH HAcO CH3COOH" | "OAc AcO CH3COO" | "Ac"       | "m/z 361.0568 LABEL (calcd for C17H13O9, 361.0565)"
  trifluoroacetic | "TFA CF3COOH"                          | "CF3COO"         | "TFA"      | "m/z 415.0284 LABEL (calcd for C17H10F3O9, 415.0282)"
}

test "however an acid or its anion is spelled, its adduct's right line passes" {
  acid = each(Acid.all)
  (whole, anion) = (each(acid.whole.words().list()), each(acid.anion.words().list()))
  label = each("[M+{whole}-H]-", "[M − H + {whole}]⁻", "[M+{anion}]-")
  text = acid.line.replace("LABEL", label)
  expect refreshed(text) == text
}

test "a short name that may be the acid or its anion is flagged, and its line is left" {
  acid = each(Acid.all)
  label = each(
    "[M+NAME]-",
    "[ 2M +\nNAME ]⁻",
    "\{M+NAME}−",
    "[M+2NAME]2-",
    "[M+(NAME)2]2-",
    "[M+FA+NAME]2-",
  ).replace("NAME", acid.short)
  text = acid.line.replace("LABEL", label)
  expect refreshed(text) == text + not_checked("the label {label} can't be read")
}

test "acetic acid keeps both its oxygens in a solvate too" {
  text = "Calcd for C15H10O7·{each("HAc", "Hac", "HOAc")}: C, 56.36. Found: C, 56.30."
  expect refreshed(text) == text
}

test "whatever a table's words and layout, its calculated and found values get a flag" {
  first =
    each("Calcd", "calc’d (%)", "**CALCULATED**", "*m/z*<sub>calc</sub>", "Theory", "Required")
  second = each("Found", "Foundᵃ", "Obs.", "measured\u{a0}mass", "_Exptl_", "Expt (Δ ppm)")
  layout = each(
    "| Element | WORDS |\n|-|-|-|\n| C | 59.16 | 58.50 |",
    "Table 2\r\n  |Element|WORDS|\r\n  | :-- | --: | :-: |\r\n  |C|59.16|58.50|\r\n",
    "Element | WORDS\n--- | --- | ---\nC | 59.16 | 58.50",
    "> | Element | WORDS |\n> |---|---|---|\n> | C | 59.16 | 58.50 |",
    "+---+---+---+\n| Element | WORDS |\n+===+===+===+\n| C | 59.16 | 58.50 |\n+---+---+---+",
    "  Element   WORDS\n  ------- ----- -----\n  Carbon   59.16 58.50",
  )
  text = layout.replace("WORDS", each("{first} | {second}", "{second} | {first}"))
  expect refreshed(text) == text + not_checked(unread_table)
}

test "other tables, and other lines with those words, aren't flagged" {
  text = each(
    "| No. | Calcd | Yield |\n|-|-|-|\n| 1 | 2 | 3 |",
    "| No. | Calcium | Foundation |\n|-|-|-|\n| 1 | 2 | 3 |",
    "| δ (ppm) | Calcd | Found |\n|-|-|-|\n| 1 | 2 | 3 |",
    "| No. | Note |\n|-|-|\n| 1 | calculated spectra match those observed |\n| 2 | - |",
    "Calculated spectra | observed spectra\n-----",
    "Calculated spectra match those observed.\n- - -",
  )
  expect refreshed(text) == text
}

test "a whole line in a flagged table's row is still corrected" {
  text = "| Calcd | Found |\n|-|-|\n| [M+H]+ calcd THEORY | |"
  expect refreshed(text.replace("THEORY", "330.0499"))
    == text.replace("THEORY", "303.0499") + not_checked(unread_table)
}

test "an intensity before a label isn't taken for the mass" {
  text = "ESIMS m/z 303 (100, [M+H]+), 325 (12, [M+Na]+)."
  expect refreshed(text) == text
}

test "a line is reported the same with any intensity as with none" {
  line = each(
    "m/z 303 (INTENSITY[M+H]+)",
    "m/z 329.1(INTENSITY[M+Na]+) 31 (INTENSITY[M-C14H7O6]+)",
    "m/z 303.0902 Da (INTENSITY[M+H]+, calcd 303.0499)",
  )
  intensity = "{each(0, 7, 45, 99, 100)}{each(", ", "; ", " ", "%, ", " %,\n")}"
  (plain, text) = (line.replace("INTENSITY", ""), line.replace("INTENSITY", intensity))
  expect refreshed(text) == refreshed(plain).replace(plain, text)
}

test "an intensity may open a square bracket" {
  text = "m/z 303 [100, (M+H)+]"
  expect refreshed(text) == text
}

test "any other number that opens a bracket is still a measurement" {
  (text, mass) = each(
    ("m/z 303 (101, [M+H]+)", "101"),
    ("m/z 303 (99.5, [M+H]+)", "99.5"),
    ("m/z 303 (100, 45 [M+H]+)", "45"),
    ("m/z 303, (100 [M+H]+)", "100"),
    ("Figure 3 (100 [M+H]+)", "100"),
    ("EIMS (100, [M+H]+)", "100"),
  )
  expect refreshed(text).contains("\n! found {mass} is ")
}

test "a wrong value after \"cald\" doesn't pass" {
  expect refreshed("303.0502 [M + H]+ (cald. for C15H11O6, 303.0949)")
    == "303.0502 [M + H]+ (cald. for C15H11O7, 303.0499)"
}

test "every spelling of \"calcd\" is read alike, in each kind of entry" {
  plain = each(
    "m/z 303.0502 [M+H]+ (calcd for C15H11O6, 303.0949)",
    "m/z 303.0502 [M+H]+ [calcd for C15H11O6, 303.0949]",
    "[M+H]+ calcd 303.0949, found 303.0902",
    "Anal. calcd for C15H10O6: C, 59.16. Found: C, 58.50.",
    "Found (calcd): C, 58.50 (59.16)",
    "| calcd | Found |\n|-|-|",
  )
  word = each("calc", "calcd.", "calculated", "cald", "cald.")
  spelled = each(word, word.upper_ascii())
  expect refreshed(plain.replace("calcd", spelled)) == refreshed(plain).replace("calcd", spelled)
}

test "a calculation in square brackets is read as in round ones" {
  line = each(
    "m/z 303.0502 [M+H]+ <WORD for C15H11O6, 303.0949>.",
    "[M+H]+ <WORD 303.0949>, found 303.0902.",
    "[M+H]+ <WORD for (C15H11O7), 303.0949 (Δ 1 ppm)>; found 303.0502 [12].",
    "m/z 303.0502 [M+H]+ and 325.0321 [M+Na]+ <WORD 303.0499 and 325.0319>.",
    "Found: C, 58.50 <WORD for C15H10O6: C, 59.16>.",
    "Anal. <WORD C, 59.16> Found: C, 58.50.",
    "Found <WORD>: C, 58.50 (59.16).",
  ).replace("WORD", each("calcd", "Calcd", "Cald.", "CALCULATED", "Theoretical", " *Calcd*"))
  round = refreshed(line.replace("<", "(").replace(">", ")"))
  square = refreshed(line.replace("<", "[").replace(">", "]"))
  expect square.replace("[", "(").replace("]", ")") == round.replace("[", "(").replace("]", ")")
}

test "a line is read the same with any unit of mass as with none" {
  line = each(
    "303.0502UNIT [M+H]+ (calcd 330.0499UNIT)",
    "[M+H]+ calcd 330.0499UNIT.",
    "[M+H]+ calcd 330.0499UNIT, found 303.0902UNIT",
    "303.0502UNIT (100, [M+H]+)",
    "Calcd for C15H10O7 (320.24UNIT): C, 59.61",
  )
  unit = each(" ", "") + each("Da", "amu", "AMU", "u")
  expect refreshed(line.replace("UNIT", unit)).replace(unit, "")
    == refreshed(line.replace("UNIT", "")).replace(unit, "")
}

test "\"expt\" and \"meas\" are read as \"found\" is, in each kind of entry" {
  plain = each(
    "[M+H]+ calcd 303.0949, found 303.0902 by ESI",
    "[M+H]+ calcd 303.0949. found: 303.0902",
    "[M+H]+ calcd 303.0949 [found 303.0902]",
    "[M+H]+ calcd 303.0902 (found), 303.0499",
    "Anal. Calcd for C15H10O6: C, 59.16. found: C, 58.50.",
    "Calcd (found): C, 59.16 (58.50)",
  )
  word = each("expt", "Expt", "Meas", "MEAS") + each("", ".")
  expect refreshed(plain.replace("found", word)).replace(word, "found") == refreshed(plain)
}

test "a full stop after an abbreviation makes no difference" {
  line = each(
    "[M+H]+ calcd 303.0499, WORD 303.0902",
    "m/z 303.0502 [M+H]+ (WORD 303.0949)",
    "m/z 303.0502 [M+H]+ (WORD for C15H11O6, 303.0949)",
    "[M+H]+ 303.0499 (WORD), 303.0902 (found)",
    "Calcd: C, 59.61; WORD C, 58.50",
  )
  word = each("det", "theor", "Cal", "*theor*", "<i>expt</i>", "*obsd*", "*calcd*")
  expect refreshed(line.replace("WORD", "{word}.")).replace("{word}.", word)
    == refreshed(line.replace("WORD", word))
}

test "whatever abbreviation comes before a bad mass, it's flagged" (word: Word) {
  text = "[M+H]+ calcd 303.0499, {word.text()}.{each(" ", "\n")}{each("303.0902", "303.09")}."
  expect is_left_with_any_flag(text)
}

// Puts a space beside the point, or a letter in place of any digit but the first.
fn each_slip(number: Str) -> Text {
  if each(true, false) {
    return number.replace(".", each(". ", ".\u{a0}", " .", " . "))
  }

  at = each(List.filled_by(number.size, at => at).filter(at => at > 0 and number[at] != '.'))
  "{number[..at]}{each("O", "o", "l", "I")}{number[at + 1..]}"
}

type Decimals = Int where 0 <= it <= 9999

test "a number with a slip in it is flagged and left, in any role" (decimals: Decimals) {
  (mass, percentage) = ("303.{decimals.zero_pad(4)}", "3.{(decimals % 100).zero_pad(2)}")
  (line, right) = each(
    ("[M+H]+ calcd 303.0499, found NUMBER.", mass),
    ("m/z NUMBER [M+H]+ (calcd 303.0949)", mass),
    ("[M+H]+ calcd NUMBER Da, found 303.0502", mass),
    ("Found: C, 59.50; H, NUMBER.", percentage),
    ("Calcd/found: C, 59.16/59.50; H, 3.34/NUMBER", percentage),
  )
  number = each_slip(right)
  text = line.replace("NUMBER", number)
  expect refreshed(text) == text + not_checked("the number {number} can't be read")
}

test "a sentence may begin with a number after a whole one" {
  next = each(
    " 1H NMR",
    " 13C NMR",
    " 13 C NMR",
    " 250 mg was used",
    " 2 was red",
    " 20 fractions were red",
    " 3-O-Methylation failed",
    " 2,3-Dihydro forms",
    " 325.0321 [M+Na]+",
    " O2 was added",
    " I saw it",
    "\n2. Red",
  )
  text = "[M+H]+ calcd 303.0, found 303.{next}"
  expect refreshed(text) == text
}
