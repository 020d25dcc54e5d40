import ./helpers { atoms_in }

fn first_in(text: Str) -> WrittenFormula? {
  var input = scan.new(text)
  read(edit input)
}

fn sample(text: Str) -> Text? {
  formula.write((try first_in(text)).solvated(atoms_in("CH4")).atoms)
}

test "solvates are counted in whole numbers" {
  expect sample(each("CH4·2H2O", "CH4 × 2 H2O", "CH4 x 2H2O")) == "CH8O2"
  expect sample("CH4" + each("·0.5H2O", ".0.50H2O", " • 1/2 H2O", "·½H₂O")) == "C2H10O"
  expect sample("CH4·1.0 H2O") == "CH6O"
  expect sample("CH4·HCl·1.5H2O·⅓N2") == "C6H48Cl6N4O9"
  expect sample("CH4. H2O was added") == "CH4"
}

test "words that only look like formulas aren't read" {
  expect first_in(each("UV", "In", "H2Oxide", "C15H10O7+H", "C15H10O7NA")) is none
}

fn as_ethyl(text: Str, charge: Str = "") -> Text? {
  (try first_in(text)).rewritten(atoms_in("C2H5"), charge)
}

test "a rewritten formula keeps its style" {
  expect as_ethyl("CH₄") == "C₂H₅"
  expect as_ethyl("(CH~4~)") == "(C~2~H~5~)"
  expect as_ethyl("(CH3)2") == "C2H5"
  expect as_ethyl("[CH3]+", "+") == "[C2H5]+"
  expect as_ethyl("CH32+", "2+") == "[C2H5]2+"
}

test "a number between a bracket and a sign is the charge" {
  expect first_in("[C15H8O7]2-") is some(ion)
    and ion.atoms == atoms_in("C15H8O7")
    and ion.charge == -2
}
