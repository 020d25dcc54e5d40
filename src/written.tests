import ./helpers { atoms_in }
import ./ion

fn first_in(text: Str) -> WrittenFormula? {
  var input = scan.new(text)
  read(edit input)
}

fn sample(text: Str) -> Text? {
  formula.write((try first_in(text)).solvated(atoms_in("CH4")).atoms)
}

test "solvates are counted in whole numbers" {
  expect sample(each("CH4·2H2O", "CH4 × 2 H2O", "CH4 x 2H2O")) == "CH8O2"
  expect sample("CH4" + each("·0.5H2O", ".0.50H2O", " • 1/2 H2O", "·½H₂O")) == "C2H10O"
  expect sample("CH4·1.0 H2O") == "CH6O"
  expect sample("CH4·HCl·1.5H2O·⅓N2") == "C6H48Cl6N4O9"
  expect sample("CH4. H2O was added") == "CH4"
}

test "words that only look like formulas aren't read" {
  expect first_in(each("UV", "In", "H2Oxide", "C15H10O7+H", "C15H10O7NA")) is none
}

fn as_ethyl(text: Str, charge: Str = "") -> Text? {
  (try first_in(text)).rewritten(atoms_in("C2H5"), charge)
}

test "a rewritten formula keeps its style" {
  expect as_ethyl("CH₄") == "C₂H₅"
  expect as_ethyl("(CH~4~)") == "(C~2~H~5~)"
  expect as_ethyl("(CH3)2") == "C2H5"
  expect as_ethyl("[CH3]+", "+") == "[C2H5]+"
  expect as_ethyl("CH32+", "2+") == "[C2H5]2+"
}

test "a number between a bracket and a sign is the charge" {
  expect first_in("[C15H8O7]2-") is some(ion)
    and ion.atoms == atoms_in("C15H8O7")
    and ion.charge == -2
}

// Ac, Pr and Ts are read as groups, so no composition has them.
const symbols: List<Text> = "{formula.periodic_table} 2H 13C 81Br".words()
  .filter(word => word is not "Ac" | "Pr" | "Ts")
  .map(word => "{word}")

const charges: List<Text> = [
  "+", "−", "1+", "2-", "12+", "⁺", "²⁻", "+•", "•+", "·2+", "^2−^", "<sup>3+</sup>",
]

type Count = Int where 1 <= it <= 200

test "any atoms read back once they're rewritten, in any style and with any label's charge" (
  first: (u8, Count),
  others: List<(u8, Count)>,
  style: Subscript,
  bracket: Bracket?,
  spelling: u8?,
) {
  var composition = Atoms()
  for (pick, count) in [first] + others {
    composition = composition.plus(count, Atoms.one(symbols[Int(pick) % symbols.size]))
  }

  given = first_in("{bracket?.open else ""}CH{style.write(4)}{bracket?.close else ""}")
    else panic("that's a formula")
  label = "[M]" + (spelling.map(pick => charges[Int(pick) % charges.size]) else "")
  expect parse(given.rewritten(composition, ion.charge_text(label)))
    == (composition, ion.parse(label)?.charge)
}
