fn of_quercetin(label: Str) -> Text {
  ion = parse(label) else panic("that's a label")
  quercetin = formula.parse("C15H10O7") else panic("that's a formula")
  "{formula.write(ion.atoms(quercetin))} {ion.charge}"
}

test "a label adds and takes away what it says" {
  expect of_quercetin("[M]+") == "C15H10O7 1"
  expect of_quercetin("[M + Na]+") == "C15H10NaO7 1"
  expect of_quercetin("[2M+NH4]+") == "C30H24NO14 1"
  expect of_quercetin("[M + H − 2H₂O]⁺") == "C15H7O5 1"
  expect of_quercetin("[M + FA – H]–") == "C16H11O9 -1"
  expect of_quercetin("(M+H-(CH3)2CO)+") == "C12H5O6 1"
  expect of_quercetin(`\[M + H\]^+^`) == "C15H11O7 1"
  expect of_quercetin("[M - Na + Na]+") == "C15H10O7 1"
}

test "each way to write a charge" {
  expect parse("[M-2H]" + each("2-", "²⁻", "^2−^", "<sup>2–</sup>"))?.charge == -2
  expect parse("[M]" + each("+•", "•+", "⁺˙", "<sup>+·</sup>"))?.charge == 1
}

test "a label that's incomplete or unclear is refused" {
  expect parse(each("[M+H]", "[M+H)+", "[M+]+", "[0M+H]+", "[M+H]0+", "[M-Glc]+", "[M-18]+"))
    is none
  var input = scan.new(each("[M+2H]+2", "[M+2H]++"))
  expect read(edit input) is none
}

test "an ion can't lose what the compound doesn't have" {
  expect of_quercetin("[M+H-NH3]+") fails Shortage { symbol: "N" }
}

test "acetic acid is told from an acetyl group" {
  expect of_quercetin(each("[M+H-2HAc]+", "[M+H-(Hac)2]+")) == "C11H3O3 1"
  expect of_quercetin("[M+NHAc]+") == "C17H14NO8 1"
  expect of_quercetin("[M+Ac]+") == "C17H13O8 1"
  expect of_quercetin("[M-Ac]-") == "C13H7O6 -1"
  expect of_quercetin("[M+Ac-2H]-") == "C17H11O8 -1"
  expect of_quercetin("[M+FA+Cl]-") == "C16H12ClO9 -1"
  expect of_quercetin("[M]-") == "C15H10O7 -1"
}
