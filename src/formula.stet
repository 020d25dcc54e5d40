// Reads and writes formulas, such as CH3(CH2)14COOH.
import scan { Scanner }
import ./atoms { Atoms }
import ./notation { Subscript, attempt }
import ./span { is_onward }

pub const periodic_table = """
  H D T He Li Be B C N O F Ne Na Mg Al Si P S Cl Ar K Ca Sc Ti V Cr Mn Fe Co Ni Cu Zn Ga Ge As Se
  Br Kr Rb Sr Y Zr Nb Mo Tc Ru Rh Pd Ag Cd In Sn Sb Te I Xe Cs Ba La Ce Pr Nd Pm Sm Eu Gd Tb Dy Ho
  Er Tm Yb Lu Hf Ta W Re Os Ir Pt Au Hg Tl Pb Bi Po At Rn Fr Ra Ac Th Pa U Np Pu Am Cm Bk Cf Es Fm
  Md No Lr Rf Db Sg Bh Hs Mt Ds Rg Cn Nh Fl Mc Lv Ts Og
  """

const elements: Set<Text> = Set.of(periodic_table.words().map(word => "{word}"))
const lowercase = ascii_set_where(byte => byte is 'a'..='z')

// In a paper on plant compounds, Ac, Pr and Ts are these groups, and not the elements.
table Abbreviation | short: Str | formula: Str {
  methyl           | "Me"       | "CH3"
  ethyl            | "Et"       | "C2H5"
  propyl           | "Pr"       | "C3H7"
  butyl            | "Bu"       | "C4H9"
  phenyl           | "Ph"       | "C6H5"
  acetyl           | "Ac"       | "C2H3O"
  tosyl            | "Ts"       | "C7H7O2S"
  acetonitrile     | "ACN"      | "C2H3N"
  formic_acid      | "FA"       | "CH2O2"
  trifluoroacetic  | "TFA"      | "C2HF3O2"
  sulfoxide        | "DMSO"     | "C2H6OS"
}

pub table Bracket | open: Str | close: Str {
  round           | "("       | ")"
  square          | "["       | "]"
  escaped         | `\[`      | `\]`  // As Markdown has them when it's converted from Word.
  curly           | "\{"      | "}"
}

// Keeps a long run of opening brackets from overflowing the stack, or being read again and again.
pub const max_nesting = 64

// Reads the longest formula that comes next. If there's none, the input stays where it was.
pub fn read(edit input: Scanner) -> Atoms? { read_nested(edit input, 0) }

// Reads what a label adds or takes away, or a solvate. By itself, HAc is acetic acid, though it's a
// hydrogen and an acetyl group in NHAc.
pub fn read_molecule(edit input: Scanner) -> Atoms? {
  claim is_onward(old input, input)

  times = read_alone(edit input, ["HAc", "Hac"]) else return read(edit input)
  parse("(CH3COOH){times}")
}

// Reads one of these names if it's a whole formula, as in FA or (FA)2, and returns how many there
// are.
pub fn read_alone(edit input: Scanner, names: [Str]) -> Int? {
  claim is_onward(old input, input)

  attempt(edit input, (edit ahead) => {
    bracket = read_opening(edit ahead)
    if not notation.eat_any(edit ahead, names) or not ahead.eat(bracket?.close else "") {
      return none
    }

    times = notation.read_subscript(edit ahead) else 1
    if notation.is_at_word_end(ahead) and read(edit ahead) is none { some(times) } else { none }
  })
}

// Parses text that is one formula and nothing else.
pub fn parse(text: Str) -> Atoms? {
  var input = scan.new(text)
  found = read(edit input)
  if input.is_at_end() { found } else { none }
}

fn read_nested(edit input: Scanner, depth: Int) -> Atoms? {
  claim is_onward(old input, input)

  if depth > max_nesting { return none }
  attempt(edit input, (edit ahead) => {
    var total = Atoms()
    while read_group(edit ahead, depth) is some(group) {
      times = notation.read_subscript(edit ahead) else 1
      total = total.plus(times, group) catch atoms.TooLarge(_) { return none }
    }

    if total.counts.is_empty() { none } else { some(total) }
  })
}

// Reads what one subscript applies to.
fn read_group(edit input: Scanner, depth: Int) -> Atoms? {
  claim is_onward(old input, input)

  for abbreviation in Abbreviation.all {
    if input.rest.strip_prefix(abbreviation.short) is some(after)
        and after.skip(0, lowercase) == 0 {
      _ = input.eat(abbreviation.short)
      return parse(abbreviation.formula)
    }
  }

  if (read_element(edit input) else read_isotope(edit input)) is some(symbol) {
    return Atoms.one(symbol)
  }

  attempt(edit input, (edit ahead) => {
    bracket = try read_opening(edit ahead)
    inside = try read_nested(edit ahead, depth + 1)
    if ahead.eat(bracket.close) { some(inside) } else { none }
  })
}

pub fn read_opening(edit input: Scanner) -> Bracket? {
  for bracket in Bracket.all {
    if input.eat(bracket.open) { return bracket }
  }

  none
}

pub fn read_element(edit input: Scanner) -> Text? {
  claim is_onward(old input, input)

  if input.peek() is not some('A'..='Z') { return none }
  symbol: Text = input.rest.first_bytes(input.rest.skip(1, lowercase))
  if elements.has(symbol) and input.eat(symbol) { symbol } else { none }
}

// Reads [13C] or ¹³C, and returns "13C".
fn read_isotope(edit input: Scanner) -> Text? {
  attempt(edit input, (edit ahead) => {
    is_bracketed = ahead.eat("[")
    mass_number = try if is_bracketed {
      notation.read_plain(edit ahead)
    } else {
      notation.read_raised(edit ahead)
    }

    element = try read_element(edit ahead)
    if is_bracketed and not ahead.eat("]") { none } else { some("{mass_number}{element}") }
  })
}

// Returns "C" for both "C" and "13C", and "H" for deuterium and tritium.
pub fn element_of(symbol: Str) -> Str {
  if symbol is "D" | "T" { "H" } else { symbol.trim_start_chars(notation.digits) }
}

// Counts every isotope of carbon.
pub fn carbon_count(composition: Atoms) -> i128 {
  composition.counts.entry_list()
    .filter(atom => element_of(atom.key) == "C")
    .sum(atom => i128(atom.value))
}

pub fn is_symbol(text: Str) -> Bool { elements.has(element_of(text)) }

// Writes a formula in Hill order: carbon and then hydrogen, if there's carbon, and the rest by the
// alphabet.
pub fn write(composition: Atoms, style: Subscript = :plain) -> Text {
  var symbols = composition.counts.keys(), text = ""
  has_carbon = symbols.any(symbol => element_of(symbol) == "C")
  symbols.sort_by(symbol => {
    element = element_of(symbol)
    (not (has_carbon and element is "C" | "H"), element, symbol != element, symbol[..])
  })

  for symbol in symbols {
    text.add(if symbol[0].is_digit() { "[{symbol}]" } else { symbol })
    count = composition.count(symbol)
    if count != 1 { text.add(style.write(count)) }
  }

  text
}
