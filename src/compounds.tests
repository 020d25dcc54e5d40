import ./tokenizer

fn first_compound(text: Str) -> Text {
  formula.write(declared_in(tokenizer.tokenize(text)).composition(:one("1")))
}

test "each way to declare a composition" {
  text = each(
    "Compound 1 = C16H32O2",
    "<!-- compound 1 = CH3(CH2)14COOH -->",
    "## Palmitic acid (**1**) = C₁₆H₃₂O₂\r\n",
    "Compound 1 ((+)-acid) = C16H32O2. Compound 1 = C15H31COOH (a wax)",
  )
  expect first_compound(text) == "C16H32O2"
}

test "other uses of = declare nothing" {
  expect first_compound(
    each("IC50 of compound 1 = 3.2", "Compound 1 (R = H)", "Compound 1: CH4")
  ) fails Unchecked { reason: "compound 1 isn't declared" }
}

test "a declaration that's unreadable or contradicted is flagged, and none of them is used" {
  doubtful = each("CH3", "C H4", "CH4·HCl", "CH4.HCl", "CH4(OH", "CH4+", "Methane")
  text = "Compound 1 = CH4\nCompound 1 = {doubtful}\nCompound 1 = CH4"
  expect declared_in(tokenizer.tokenize(text)).flags.size == 1
  expect first_compound(text) fails Unchecked {
    reason: "the declaration of compound 1 is in doubt",
  }
}
