import ./helpers { refreshed }

fn outline(text: Str) -> Text {
  tokenize(text)[1..]
    .map(token => match token.kind {
      :number(number) => if number.figure is none { "?{number.text}" } else { "{number.text}" }
      :label(label) => if label.ion is none { "?{label.text}" } else { "{label.text}" }
      :formula(found) => "{found.text}"
      :broken_formula => "?formula"
      :mention(mention) => "<{mention.names[0]}>"
      :percentage(given) => "{given.element}={given.number.text}"
      :molecular_formula => "formula"
      :element(symbol) => "{symbol}"
      :analysis => "anal"
      :slash => "/"
      :calculated => "calcd"
      :requires => "requires"
      :found => "found"
      :mass_to_charge => "m/z"
      :closing_bracket => ")"
      :sentence_end => "."
      :block_start(:paragraph) => "¶"
      :block_start(:heading) => "#"
      :prose_row(_) | :row(_) | :cell(_) => "|"
      :other => "…"
    })
    .join(" ")
}

test "a mass line is reduced to its parts" {
  expect outline("HRMS (ESI) *m/z*: 303.0502 [M+H]+ (Calcd. for\r\nC15H11O7, 303.0499).")
    == "… ) m/z 303.0502 [M+H]+ calcd C15H11O7 303.0499 ) ."
  expect outline("302 (100) ([M]+) was found") == "302 [M]+ found"
}

test "what can't be read is kept whole" {
  expect outline("303,0499 1.2.3 0.1234567890123") == "?303,0499 ?1.2.3 ?0.1234567890123"
  expect outline("[M - Glc]- 301") == "?[M - Glc]- 301"
  expect outline("C15 H10 O7 requires") == "?formula requires"
}

test "a number with a unit isn't a mass" { expect outline("1H 1.2 ppm 70 eV 98.5%") == "…" }

test "headings, blank lines and list items divide the text" {
  expect outline("x\n## Part 2. Data\nx\nx\n \nx\n- x") == "… # … 2 … ¶ … ¶ … ¶ …"
}

test "a calculation in square brackets is read as in round ones" {
  line = each(
    "m/z 303.0502 [M+H]+ <WORD for C15H11O6, 303.0949>.",
    "[M+H]+ <WORD 303.0949>, found 303.0902.",
    "[M+H]+ <WORD for (C15H11O7), 303.0949 (Δ 1 ppm)>; found 303.0502 [12].",
    "m/z 303.0502 [M+H]+ and 325.0321 [M+Na]+ <WORD 303.0499 and 325.0319>.",
    "Found: C, 58.50 <WORD for C15H10O6: C, 59.16>.",
    "Anal. <WORD C, 59.16> Found: C, 58.50.",
    "Found <WORD>: C, 58.50 (59.16).",
  ).replace("WORD", each("calcd", "Calcd", "Cald.", "CALCULATED", "Theoretical", " *Calcd*"))
  round = refreshed(line.replace("<", "(").replace(">", ")"))
  square = refreshed(line.replace("<", "[").replace(">", "]"))
  expect square.replace("[", "(").replace("]", ")") == round.replace("[", "(").replace("]", ")")
}
