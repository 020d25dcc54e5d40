fn hill(text: Str) -> Text? { write(try parse(text)) }

test "brackets multiply what they hold" {
  expect hill("CH3(CH2)14COOH") == "C16H32O2"
  expect hill("K4[Fe(CN)6]") == "C6FeK4N6"
  expect hill("\{[(CH3)3Si]2N}2") == "C12H36N2Si4"
}

test "Hill order puts hydrogen second only after carbon" {
  expect hill("NaO7H10C15") == "C15H10NaO7"
  expect hill("BrCH3") == "CH3Br"
  expect hill("HBr") == "BrH"
}

test "isotopes and abbreviations" {
  expect hill("C14[13C]H9⁸¹BrO7") == "C14[13C]H9[81Br]O7"
  expect hill("CD3OH") == "CHD3O"
  expect hill("EtOAc") == "C4H8O2"
  expect hill("TFA") == "C2HF3O2"
  expect hill("FAl") == "AlF"
}

test "what isn't a formula is refused" {
  expect parse(each("", "HRMS", "Color", "C0", "C(H", "C(H]", "()", "2H", "C~2", "c6")) is none
  expect parse("C99999999999999999999") is none
  expect parse("(C9999999999)9999999999") is none
  expect parse("(".repeat(100_000)) is none
}

test "what's written reads back, in each style" (
  carbon: u8,
  hydrogen: u16,
  bromine: u8,
  style: Subscript,
) {
  composition = Atoms()
    .plus(2, Atoms.one("O"))
    .plus(carbon, Atoms.one("C"))
    .plus(hydrogen, Atoms.one("H"))
    .plus(bromine, Atoms.one("81Br"))
  text = write(composition, style)
  expect parse(text) == composition
  expect Subscript.used_in(text) == style
}
