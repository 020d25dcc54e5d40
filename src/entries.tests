import ./tokenizer

fn statements(text: Str) -> List<Statement> {
  sentences.split(text, tokenizer.tokenize(text))
    .flat_map(sentence => find(sentence, text))
    .map(entry => entry.statement)
}

fn outline(text: Str) -> Text { statements(text).map(describe).join(" | ") }

fn describe(statement: Statement) -> Text {
  match statement {
    :mass_line(line) => {
      calculation = "{line.formula?.text else "-"} {line.calculated?.text else "-"}"
      "{line.label} {calculation} found {line.measured?.text else "-"}"
    }
    :analysis(analysis) => {
      calculated = analysis.calculated.map(((element, value)) => " {element} {value.text}").join("")
      measured = analysis.measured.map(((element, value)) => " {element} {value.text}").join("")
      "{analysis.formula?.text else "-"}{calculated} found{measured}"
    }
    :molecular_formula(given) => given.text
    :unreadable(_) => "?"
  }
}

test "each journal's order gives the same line" {
  text = each(
    "HRESIMS m/z 303.0502 [M+H]+ (calcd for C15H11O7, 303.0499).",
    "m/z 303.0502 [M+H]+ [calcd for C15H11O7, 303.0499]",
    "HRMS (ESI-TOF) m/z: [M+H]+ Calcd for C15H11O7 303.0499; Found 303.0502.",
    "HRMS calcd. for C15H11O7 ([M+H]+): 303.0499. Found: 303.0502",
    "calcd for C15H11O7 303.0499, found 303.0502 [M+H]+",
    "Found: [M+H]+, 303.0502. C15H11O7 requires 303.0499",
    "showed an [M+H]+ ion peak at m/z 303.0502 (calcd 303.0499 for C15H11O7, Δ 1.0 ppm)",
    "HRMS for C15H11O7 [M+H]+ calcd 303.0499, observed m/z 303.0502",
    "[M+H]+ (C15H11O7, calcd 303.0499), found 303.0502",
  )
  expect outline(text) == "[M+H]+ C15H11O7 303.0499 found 303.0502"
}

test "each ion in a list keeps its own values" {
  expect outline("m/z 302 (100) [M]+, 285, 274 [M-CO]+")
    == "[M]+ - - found 302 | [M-CO]+ - - found 274"
  expect outline("m/z 285, [M+Na]+ 325") == "[M+Na]+ - - found 325"
  expect outline("[M+H]+ calcd 303.0499, [M+Na]+ calcd 325.0319; 341.0060 [M+K]+")
    == "[M+H]+ - 303.0499 found - | [M+Na]+ - 325.0319 found - | [M+K]+ - - found 341.0060"
}

test "a solvent isn't taken for the ion's formula" {
  text =
    each("HRMS (CH3OH) calcd for [M+H]+", "HRMS (CH3OH) [M+H]+ calcd", "in CH3OH: [M+H]+ calcd")
  expect outline("{text} 303.0499") == "[M+H]+ - 303.0499 found -"
}

test "a value that might be a measurement is never taken for a calculated one" {
  text = each(
    "[M+H]+ 303.0499 (calcd), 303.0502 (found)",
    "[M+H]+ 303.0499 calcd, 303.0502 by experiment",
    "[M+H]+ 303.0499 calcd 303.0502 found",
    "found/calcd for [M+H]+ 303.0502/303.0499",
    "found and calculated for [M+H]+: 303.0502 and 303.0499",
    "calcd for [M+H]+: 303.0502 (found), 303.0499",
    "[M+H]+ calcd for C15H11O7; found 303.0502",
    "303.0502 [M+H]+ (calcd for C15H11O7), 325.0321 [M+Na]+",
    "303.0502 [M+H]+ calcd for C15H11O7, 325.0321 [M+Na]+",
    "303.0502 [M+H]+ (calcd for C15H11O7, 1.0 ppm)",
    "[M+H]+ calcd for C15H11O7; m/z 303.0502",
    "303.0502 [M+H]+, as calculated for C15H11O7, and 285.0391 (water loss)",
    "As calculated, the [M+H]+ peak was at m/z 303.0502",
    "As calculated, [M+H]+ 303.0502 was strongest",
    "calcd for 12 [M+H]+ 303.0499",
    "| [M+H]+ | 303.0499 | 303.0502 |",
  )
  found = statements(text)
  expect found.any(statement => statement is :unreadable(_))
  expect not found.any(statement => statement is :mass_line(line) and line.calculated is not none)
}

test "a measurement that can't be checked isn't passed over" {
  text = each("m/z 303.0502", "303,0502 [M+H]+", "301.0 [M-Glc]-", "[M+H]+ appeared near m/z 305")
  expect outline(text) == "?"
}

test "prose has no entries" {
  expect outline("The [M+H]+ ion broke up. The calculated 1.345 was found in 10.1021/np5.") == ""
}

test "each journal's order gives the same analysis" {
  text = each(
    "Anal. Calcd for C15H10O7: C, 59.61; H, 3.33. Found: C, 59.50; H, 3.40.",
    "elemental analysis calcd (%) for C15H10O7: C 59.61, H 3.33; found: C 59.50, H 3.40",
    "(Found: C, 59.50; H, 3.40. C15H10O7 requires C, 59.61; H, 3.33%)",
    "anal. C 59.50%, H 3.40%, calcd for C15H10O7, C 59.61%, H 3.33%",
  )
  expect outline(text) == "C15H10O7 C 59.61 H 3.33 found C 59.50 H 3.40"
}

test "an analysis is kept apart from the spectra before it" {
  expect outline("δ H 7.26 (s); m/z 303 [M+H]+. Calcd for C15H10O7: C, 59.61")
    == "[M+H]+ - - found 303 | C15H10O7 C 59.61 found"
}

test "percentages in a doubtful layout are all left alone" {
  found = statements(
    each(
      "As calculated, C 59.50 came out",
      "Found (calcd for C15H10O7): C, 59.50 (59.61); H, 3.40 (3.33)",
      "Calcd for C15H10O7: C, 59.61; H, 3.33; C, 59.50; H, 3.40",
      "Calcd for C15H10O7: C, 59.50; H, 3.40 (found)",
      "C 59.61, H 3.33 calcd, C 59.50, H 3.40 by experiment",
      "C, 59.50 (calcd 59.61)",
      "C15H10O7·H2O needles, calcd C, 56.26",
      "Calcd for C15H10O7: C, 59,61",
      "calcd for C15H10O7 Na, 325.0319",
    )
  )
  expect not found.is_empty() and found.all(statement => statement is :unreadable(_))
}

test "a number that may be a line's measurement, or its second, is flagged" {
  tail = each(", we got 305.05", " (305.05)", "; it was found near 305", ", found 303.05, 303.9")
  expect outline("[M+H]+ calcd 303.05{tail}").ends_with(" | ?")
}

test "a label that's given twice has to agree" {
  line = "[M+H]+ calcd 303.0499, found m/z 303.0502"
  expect outline("{line} [M + H]+") == "[M+H]+ - 303.0499 found 303.0502"
  expect outline("{line} [M+Na]+") == "?"
}

test "a percentage may come before its element, or be joined to it" {
  expect outline(each("Found: 50.1% C; 3.4% H.", "Found: C, 50.1; H3.4.")) == "- found C 50.1 H 3.4"
}

test "each wording of pairs gives the same analysis" {
  expect outline("Found/calcd: C, 59.50/59.61") == "- C 59.61 found C 59.50"
  text = each(
    "Anal. calcd. (found) for C15H10O7 (302.24): C 59.61 (59.50), H 3.33\n(3.40) %; mp 316",
    "Elemental analysis (%) found / calculated for C15H10O7: C 59.50 / 59.61, H 3.40 / 3.33",
    "Anal. for C15H10O7 (calcd/found): C, 59.61/59.50; H, 3.33/3.40",
  )
  expect outline(text) == "C15H10O7 C 59.61 H 3.33 found C 59.50 H 3.40"
}

test "an analysis in pairs is kept apart from what's around it" {
  paired = "calcd (found): C, 59.61 (59.50)"
  expect outline("m/z 303 [M+H]+, from CH3OH; {paired}. Found/calcd: H, 3.40/3.33; m/z 302 [M]+")
    == "[M+H]+ - - found 303 | - C 59.61 found C 59.50 | - H 3.33 found H 3.40 | [M]+ - - found 302"
}

test "other pairs aren't analyses" {
  text = each(
    "The calculated δ C 156.4 (156.2) matched the observed δ C 156.1.",
    "D calcd = 1.456, 1234 measured reflections, T = 93.1 (2) K, GOF S = 1.05.",
    "C–N 1.451 (2), O 1.362 (3).",
    "The curves (calculated/experimental), in Figure 3, agree.",
  )
  expect outline(text) == ""
}

const two_ions = "m/z 303.0502 [M+H]+ and 325.0321 [M+Na]+"

test "however several masses are calculated together, no ion takes one" {
  calculation = each(
    " (calcd 303.0499/325.0319)",
    " (calcd 303 and 325)",
    " (calcd 303.0499 resp. 325.0319)",
    " [Calcd. 303.05 or 325.03]",
    " (both calculated: 303.0499, 325.0319, resp.)",
    " (calcd for [M+H]+ 303.0499, [M+Na]+ 325.0319)",
    " (calcd for C15H11O7 and C15H10O7Na, 303.0499 and 325.0319)",
    " (calcd 303.0499 [Δ 1.0 ppm] and 325.0319 [Δ 0.6 ppm])",
    ", respectively (calcd 303.0499 and 325.0319)",
    "; calcd 303.0499 and 325.0319",
    ". C15H11O7 requires 303.0499, C15H10O7Na requires 325.0319",
  )
  expect outline(two_ions + calculation)
    == "[M+H]+ - - found 303.0502 | [M+Na]+ - - found 325.0321 | ?"
}

test "other numbers near a calculation are no second mass" {
  calculation = each(
    "(calcd 325.0319, error 22.2)",
    "(calcd 325.0319, 120 ppm)",
    "(calcd 325.0319, 11 rings)",
    "(calcd 325.0319; Smith 2019)",
    "(calcd 325.0319), 341.0060",
    "[calcd 325.0319] 341.0060",
    "calcd 325.0319, 341.0060 [M+K]+",
  )
  expect outline("{two_ions} {calculation}").contains("[M+Na]+ - 325.0319 found 325.0321")
}

test "a bracket after a run of ions may have whole lines of its own" {
  lines = each(
    " (303.0502 [M+H]+, calcd 303.0499; 325.0321 [M+Na]+, calcd 325.0319)",
    "; HRMS (calcd for [M+H]+ 303.0499, found 303.0502; calcd for [M+Na]+ 325.0319, found 325.0321)",
  )
  expect outline(two_ions + lines)
    .ends_with("[M+H]+ - 303.0499 found 303.0502 | [M+Na]+ - 325.0319 found 325.0321")
}
