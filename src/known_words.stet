// What a heading may say if its column is to be corrected. Anything else may make the column
// another quantity's, as in "Calculated content (mg/g)". README.md lists these words.
import scan { Scanner }
import ./headings
import ./labels
import ./notation { is_inline_space }
import ./vocabulary { set_of }
import ./written

// These stand for any ion label, and any formula that has carbon and hydrogen.
const any_label = "<label>"
const any_formula = "<formula>"

const linking = set_of("of the for in")

const of_masses = set_of("""
  mass masses exact accurate monoisotopic value values ion ions adduct molecular precursor parent
  peak positive negative mode m/z mz mass-to-charge ms hr esi ei fab tof hrms esims hresi hresims
  hreims hrfabms {any_label} {any_formula}
  """)
  .union(vocabulary.mass_units_and_names)

const of_percentages = set_of("""
  % percent percentage content wt w/w weight mass value values anal analysis elemental
  {any_formula}
  """)

const of_formulas = set_of("""
  formula formulas formulae molecular mol m mf chemical empirical elemental composition sum
  neutral compound ion adduct precursor proposed predicted assigned suggested deduced putative
  {any_label}
  """)

const of_errors = set_of("""
  ppm mass m m/z mz relative rel formula {vocabulary.error_signs.join(" ")} {any_label}
  """)
  .union(vocabulary.error_words)

// A δ usually means a shift, as in "Δδ" or "δ difference", so less is known beside one.
const beside_small_delta = set_of("δ ppm mass m m/z mz error err")

// MS/MS gives a fragment's mass.
pub fn fit_mass(heading: Str) -> Bool {
  terms = terms_in(heading)
  terms.all(term => of_masses.has(term) or headings.means_calculated(term))
    and terms.count(term => term == "ms") <= 1
}

// A pair's heading may name its element for each side. Otherwise that's a bond, as in "C–C calcd".
pub fn fit_percentage(heading: Str, element: Str) -> Bool {
  (terms, symbol) = (terms_in(heading), element.lower_ascii())
  sides = terms.count(term => headings.means_calculated(term) or headings.means_measured(term))
  symbols = terms.count(term => term == symbol)
  symbols <= sides and symbols + sides + terms.count(term => of_percentages.has(term)) == terms.size
}

pub fn fit_formula(heading: Str) -> Bool {
  terms_in(heading).all(term => of_formulas.has(term) or headings.means_calculated(term))
}

pub fn fit_error(heading: Str) -> Bool {
  terms = terms_in(heading)
  if terms.has("δ") { return terms.all(term => beside_small_delta.has(term)) }
  match terms.filter(term => not of_errors.has(term)) {
    [] => true
    // The other order would have the other sign.
    [first, second] => headings.means_measured(first) and headings.means_calculated(second)
    else => false
  }
}

// Returns a heading's words, units and signs in small letters, without those that only link them.
fn terms_in(heading: Str) -> List<Text> {
  var input = scan.new(heading), found = List<Text>()
  while not input.is_at_end() {
    // The 2 in MS² is no footnote.
    is_exponent = found.last() == "ms" and input.peek() is some('²' | '³' | '^' | '<')
    if not is_exponent and notation.eat_footnote(edit input) { continue }
    if notation.eat_markup(edit input) or eat_punctuation(edit input) { continue }
    found.push(read_term(edit input))
    for (parts, whole) in phrases {
      if found.last_items(parts.size) == parts {
        found.truncate(found.size - parts.size)
        found.push(whole)
      }
    }
  }

  found.filter(term => not linking.has(term))
}

const phrases: List<(List<Text>, Text)> = [
  (["m", "z"], "m/z"),
  (["w", "w"], "w/w"),
  (["mass", "to", "charge"], "mass-to-charge"),
  (["mass-to-charge", "ratio"], "mass-to-charge"),
]

const punctuation: List<Char> = ".,:;/\\()[]\{}*_~^$`†‡§+⁺⁻−–—‐‑-".char_list()

fn eat_punctuation(edit input: Scanner) -> Bool {
  var ahead = copy input
  is_there = labels.read(edit ahead) is none
    and ahead.next() is some(char)
    and (is_inline_space(char) or punctuation.has(char))
  if is_there { input = ahead }
  is_there
}

// Consumes at least one character.
fn read_term(edit input: Scanner) -> Text {
  start = input.offset()
  if labels.read(edit input) is not none { return any_label }
  if written.read_start(edit input) is some(given) {
    is_organic = given.atoms.count("C") > 0 and given.atoms.count("H") > 0
    return if is_organic { any_formula } else { given.text }
  }

  if input.eat_while(notation.letters).is_empty() { _ = input.next() }
  term = input.text_since(start).lower_ascii()
  _ = vocabulary.eat_contraction(edit input)
  term
}
