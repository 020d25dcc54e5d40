// The words, units and signs that mean something in a manuscript. Where one reader knows more than
// these, its own list adds them, so that the difference shows.
import scan { Scanner }
import ./notation { digits, eat_any, is_in_word, skip_spaces }
import ./span { is_onward }
import ./tokens { Kind }

pub fn set_of(words: Str) -> Set<Text> { Set.of(words.words().map(word => "{word}")) }

// A table's cell has to have these capitals. Every set of words is in small letters.
pub const mass_unit_spellings: [Str; 3] = ["Da", "amu", "u"]
pub const mass_units = set_of(mass_unit_spellings.join(" ").lower_ascii())
pub const mass_units_and_names = mass_units.union(set_of("dalton daltons"))

pub const error_units = set_of("ppm mda mmu")

// A number with one of these after it isn't a mass.
pub const other_units = error_units.union(set_of("ev mg min nm"))

pub const error_words = set_of("error err diff difference deviation accuracy delta")

// The first is a Greek letter, and the second a mathematical sign.
pub const error_signs: [Str; 3] = ["Δ", "∆", "δ"]

// These only link the parts of a line, but they show that it's worded as prose.
pub const linking_words = set_of("""
  a an and as assigned at be deduced determined established ion is of peak the to was
  """)

// These belong to a line's notation, and make no prose of it.
pub const notation_words = mass_units.union(set_of("for exact mass"))

pub table keyword(word: Str) -> Kind {
  "calculated" or "theoretical"            => :calculated
  "requires"                               => :requires
  "found" or "observed" or "measured" or "experimental" => :found
  "anal" or "elemental" or "microanalysis" => :analysis
  else                                     => shortened_keyword(word)
}

// A full stop after one of these is part of it. The one in "Anal." isn't, and parts two sentences.
table shortened_keyword(word: Str) -> Kind {
  "calcd" or "cald" or "calc" => :calculated
  "obsd" or "obs" or "exptl" or "expt" or "exp" or "meas" => :found
  else                        => :other
}

pub fn is_prose_word(text: Str) -> Bool {
  text[0].is_letter() and not other_units.has(text.lower_ascii())
}

pub fn is_at_found(input: Scanner) -> Bool {
  var ahead = copy input
  keyword(ahead.eat_chars_while(is_in_word).lower_ascii()) is :found
}

pub fn is_at_calculated(input: Scanner) -> Bool {
  var ahead = copy input
  skip_spaces(edit ahead)
  _ = notation.eat_emphasis(edit ahead)
  keyword(ahead.eat_chars_while(is_in_word).lower_ascii()) is :calculated
}

pub fn eat_mass_to_charge(edit input: Scanner) -> Bool {
  eat_any(edit input, ["m/z", "m*/*z", "M/Z"])
}

pub fn eat_molecular_formula(edit input: Scanner) -> Bool {
  var ahead = copy input
  if not eat_any(edit ahead, ["molecular", "Molecular"]) { return false }
  skip_spaces(edit ahead)
  if not eat_any(edit ahead, ["formula", "Formula"]) { return false }
  input = ahead
  true
}

// Passes the end of "calc'd".
pub fn eat_contraction(edit input: Scanner) -> Bool {
  eat_any(edit input, ["'d", "’d", "'D", "’D"])
}

// After this word, passes a full stop that ends no sentence, or the end of "calc'd".
pub fn skip_abbreviation_end(edit input: Scanner, word: Str) {
  claim is_onward(old input, input)

  is_keyword = shortened_keyword(word) is not :other
  if is_keyword and eat_contraction(edit input) { return }

  var ahead = copy input
  _ = notation.eat_emphasis(edit ahead)
  if not ahead.eat(".") { return }
  goes_on = is_keyword
    or word is "det" | "theor" | "cal" | "vs" | "cf" | "viz" | "fig" | "ref"
    or (word == "resp" and ahead.rest.bytes is [' ', '0'..='9', ..])  // "303.0499 resp. 325.0319"
    or (is_unknown(word) and is_at_mass(ahead))
  if goes_on { input = ahead }
}

// No line reaches across such a word, so dropping a stop after it can't join two lines.
fn is_unknown(word: Str) -> Bool {
  keyword(word) is :other and not linking_words.has(word) and not notation_words.has(word)
}

fn is_at_mass(input: Scanner) -> Bool {
  var ahead = copy input
  skip_spaces(edit ahead)
  ahead.eat_while(digits).size >= 3 and ahead.rest.bytes is ['.', '0'..='9', ..]
}
