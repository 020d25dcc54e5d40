// A formula as it stands in a manuscript, where it may have brackets around it, a charge, or
// solvent after a dot.
import scan { Scanner }
import ./atoms { Atoms, TooLarge }
import ./formula { Bracket }
import ./notation { Charge, Subscript, attempt, digits, is_inline_space }
import ./span { Span, is_onward, passed }

// `parts` of the group for every `per` molecules of the compound.
pub data Solvate { parts: Int, per: Int, group: Atoms } where per >= 1

// How many such atoms this adds to so many molecules.
spec fn Solvate.count(self, symbol: Text, molecules: Int) -> Int {
  @parts * (molecules / @per) * @group.count(symbol)
}

// The span and the text leave out the solvates, which are the author's and are never corrected.
pub data WrittenFormula {
  span: Span,
  text: Text,
  atoms: Atoms,
  bracket: Bracket?,
  charge: Charge?,
  solvates: List<Solvate>,
  has_bracketed_water: Bool,    // In it or right after it, as in C15H10O7(H2O)2 or C15H10O7 (2H2O).
  is_introduced: Bool = false,  // By words such as "calcd for" or "molecular formula".
}

// Whose formula it's said to be. With `either`, only the formula itself can tell.
pub type Owner = ion | compound | either

// Xylene and octane are the largest of the usual solvents.
pub const max_solvent_carbons = 8

// Only its size tells the CH3OH in "[M+H]+ (CH3OH; calcd 303.0499)" from a miscopied formula.
pub fn WrittenFormula.may_be_solvent(self) -> Bool {
  not @is_introduced and @atoms.count("C") <= max_solvent_carbons
}

// A solvent that's only the compound's isomer is written in groups, as CH3COOC2H5 is.
pub fn WrittenFormula.is_plain_formula_of(self, compound: Atoms) -> Bool {
  @atoms == compound and @text.starts_with(@rewritten(compound))
}

// Reads a whole word that's a formula. It needs a subscript, or "UV" and "In" would be formulas.
pub fn read(edit input: Scanner) -> WrittenFormula? {
  claim is_onward(old input, input)
  claim if result is some(item) {
    every at: Int { item.span.uses(at) <= passed(old input, input, at) }
  }

  attempt(edit input, (edit ahead) => {
    found = try read_start(edit ahead)
    if notation.is_at_word_end(ahead) { some(found) } else { none }
  })
}

// Reads as much of a word as is a formula, such as the C15H1 of "C15H1oO7".
pub fn read_start(edit input: Scanner) -> WrittenFormula? {
  claim is_onward(old input, input)
  claim if result is some(item) {
    every at: Int { item.span.uses(at) <= passed(old input, input, at) }
  }

  attempt(edit input, (edit ahead) => {
    start = ahead.offset()
    (composition, bracket) = try read_atoms(edit ahead)
    if not notation.has_subscript(ahead.text_since(start)) { return none }
    charge = notation.read_charge(edit ahead)
    span = Span.since(start, ahead)
    text: Text = ahead.text_since(start)

    // By itself, "(H2O)" is a solvent.
    has_bracketed_water =
      (composition != water and holds_water(text)) or is_at_bracketed_water(ahead)

    var solvates = List<Solvate>()
    while read_solvate(edit ahead) is some(solvate) { solvates.push(solvate) }

    some(WrittenFormula {
      span,
      text,
      atoms: composition,
      bracket,
      charge,
      solvates,
      has_bracketed_water,
    })
  })
}

// Parses text that is one formula, with or without a charge, and nothing else.
pub fn parse(text: Str) -> (Atoms, Charge?)? {
  var input = scan.new(text)
  (composition, _) = try read_atoms(edit input)
  charge = notation.read_charge(edit input)
  if input.is_at_end() { (composition, charge) } else { none }
}

fn read_atoms(edit input: Scanner) -> (Atoms, Bracket?)? {
  read_enclosed(edit input) else (try formula.read(edit input), none)
}

// Reads a formula whose brackets only set it off from the text, as in [C15H11O7]+.
fn read_enclosed(edit input: Scanner) -> (Atoms, Bracket?)? {
  attempt(edit input, (edit ahead) => {
    bracket = try formula.read_opening(edit ahead)
    inside = try formula.read(edit ahead)
    if not ahead.eat(bracket.close) { return none }

    // The 2 in [C15H8O7]2- is part of the charge.
    var after = copy ahead
    is_charged = notation.read_charge(edit after) is not none
    if not is_charged and notation.read_subscript(edit ahead) is not none { return none }
    if formula.read(edit ahead) is not none { return none }
    some((inside, some(bracket)))
  })
}

fn read_solvate(edit input: Scanner) -> Solvate? {
  claim is_onward(old input, input)

  attempt(edit input, (edit ahead) => {
    // A full stop may stand in for the dot, but with a space it ends the sentence.
    if ahead.eat(".") {
      if ahead.peek() is some(char) and is_inline_space(char) { return none }
    } else {
      _ = ahead.eat_chars_while(is_inline_space)
      if not notation.eat_dot(edit ahead) and not notation.eat_any(edit ahead, ["×", "x "]) {
        return none
      }

      _ = ahead.eat_chars_while(is_inline_space)
    }

    (parts, per) = try read_proportion(edit ahead)
    _ = ahead.eat_chars_while(is_inline_space)
    common = parts.gcd(per)
    some(Solvate {
      parts: parts / common,
      per: per / common,
      group: try formula.read_molecule(edit ahead),
    })
  })
}

const water: Atoms? = formula.parse("H2O")

// The water may be in brackets after its dot, as in C15H10O7·(H2O)2.
pub fn WrittenFormula.has_dotted_water(self) -> Bool {
  @solvates.any(solvate => {
    (hydrogen, oxygen) = (solvate.group.count("H"), solvate.group.count("O"))
    solvate.parts > 0
      and solvate.group.counts.size == 2
      and oxygen > 0
      and hydrogen - oxygen == oxygen
  })
}

fn holds_water(text: Str) -> Bool {
  var input = scan.new(text)
  while not is_at_bracketed_water(input) {
    if input.next() is none { return false }
  }

  true
}

fn is_at_bracketed_water(input: Scanner) -> Bool {
  var ahead = copy input
  _ = ahead.eat_chars_while(is_inline_space)
  bracket = formula.read_opening(edit ahead) else return false
  _ = notation.eat_dot(edit ahead)
  _ = read_proportion(edit ahead)
  _ = ahead.eat_chars_while(is_inline_space)
  formula.read(edit ahead) == water and ahead.eat(bracket.close)
}

table Fraction   | sign: Str | parts: Int | per: Int {
  half           | "½"       | 1          | 2
  third          | "⅓"       | 1          | 3
  two_thirds     | "⅔"       | 2          | 3
  quarter        | "¼"       | 1          | 4
  three_quarters | "¾"       | 3          | 4
}

// Reads 2, 0.5, 1/2 or ½ as a fraction. No number at all means one.
fn read_proportion(edit input: Scanner) -> (Int, Int)? {
  for fraction in Fraction.all {
    if input.eat(fraction.sign) { return (fraction.parts, fraction.per) }
  }

  whole: Text = input.eat_while(digits)
  if whole.is_empty() { return (1, 1) }
  if input.eat("/") {
    return (try whole.to_int(), try notation.read_plain(edit input))
  }

  decimals = if input.eat(".") { input.eat_while(digits) } else { "" }
  (try "{whole}{decimals}".to_int(), try 10.checked_pow(decimals.size))
}

// Enough of a compound's molecules for their solvates to be whole molecules too.
pub data Sample { atoms: Atoms, molecules: Int }

pub fn WrittenFormula.solvated(self, compound: Atoms) -> Sample {
  // Each molecule has exactly the stated proportion of each solvate.
  claim if succeeds {
    result.molecules >= 1 and every solvate in @solvates { result.molecules % solvate.per == 0 }
  }

  claim if succeeds {
    every symbol: Text {
      result.atoms.count(symbol)
        == result.molecules * compound.count(symbol)
          + @solvates.sum(solvate => solvate.count(symbol, result.molecules))
    }
  }

  molecules = common_multiple(@solvates)
  var sample = Atoms().plus(molecules, compound)
  for at, solvate in @solvates {
    // The sample has the compound, and the solvates so far.
    invariant every symbol: Text {
      sample.count(symbol)
        == molecules * compound.count(symbol)
          + @solvates[..at].sum(done => done.count(symbol, molecules))
    }

    groups = solvate.parts.checked_mul(molecules / solvate.per) else fail TooLarge {}
    sample = sample.plus(groups, solvate.group)
  }

  Sample { atoms: sample, molecules }
}

fn common_multiple(solvates: [Solvate]) -> Int {
  claim if succeeds {
    result >= 1 and every solvate in solvates { result % solvate.per == 0 }
  }

  var multiple = 1
  for solvate in solvates { multiple = least_multiple(multiple, solvate.per) }

  multiple
}

fn least_multiple(first: Int, second: Int) -> Int {
  require first >= 1, second >= 1
  claim if succeeds { result >= 1 and result % second == 0 }
  claim if succeeds {
    every factor: Int {
      if factor >= 1 and first % factor == 0 { result % factor == 0 }
    }
  }

  first.checked_mul(second / first.gcd(second)) else fail TooLarge {}
}

// Writes other atoms in this formula's style, followed by `charge`, which may be empty.
pub fn WrittenFormula.rewritten(self, composition: Atoms, charge: Str = "") -> Text {
  body = formula.write(composition, Subscript.used_in(@text))
  if @bracket is some(bracket) { return "{bracket.open}{body}{bracket.close}{charge}" }

  // Without brackets, O7 and 2+ would read as O72+.
  if charge.skip(0, digits) > 0 { "[{body}]{charge}" } else { "{body}{charge}" }
}
