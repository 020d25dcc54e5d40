// What the heading of a table's column says.
import scan
import ./formula
import ./known_words
import ./labels { Label }
import ./notation { eat_any, is_inline_space, letters }
import ./pairs { Order }
import ./percentages { Pairing }
import ./tokenizer
import ./vocabulary
import ./written { Owner }

// Which values a column has.
pub type Side = calculated | measured | paired(Order)

pub type Role =
  | compound
  | error
  | formula(Owner)
  | mass(Side)
  | percentage(Text, Side)  // Of this element.
  | unclear                 // Values or formulas whose meaning would be a guess.
  | ion
  | other

// These are too vague to mark a value in a sentence, but not to head a column.
const calculated_headings: List<Text> = ["theory", "theor", "theo", "required", "expected"]
const measured_headings: List<Text> = ["experiment"]

pub fn means_calculated(word: Str) -> Bool {
  vocabulary.keyword(word) is :calculated | :requires or calculated_headings.has(word)
}

pub fn means_measured(word: Str) -> Bool {
  vocabulary.keyword(word) is :found or measured_headings.has(word)
}

// Any other character ends a word, even a footnote's raised letter.
pub fn words_in(text: Str) -> List<Text> {
  text.lower_ascii().bytes.split_where(byte => not byte.is_letter()).map(word => word.utf8_lossy())
}

pub fn compares_values(header: Str) -> Bool {
  words = words_in(header)
  words.any(word => means_calculated(word)) and words.any(word => means_measured(word))
}

pub fn labels_in(heading: Str) -> List<Label> {
  tokenizer.tokenize(heading)
    .filter_map(token => if token.kind is :label(label) { some(label) } else { none })
}

pub fn names_ions(header: Str) -> Bool {
  not labels_in(header).is_empty() or plain(header).contains("m/z")
}

pub fn is_neutral(heading: Str) -> Bool {
  words_in(heading).any(word => word is "neutral" | "mw" | "weight")
    or plain(heading).contains("m.w")
}

// In small letters, with no emphasis or spaces.
fn plain(heading: Str) -> Text {
  var input = scan.new(heading), kept = ""
  loop {
    _ = notation.eat_emphasis(edit input)
    char = input.next() else return kept
    if not is_inline_space(char) { kept.push_char(char.lower_ascii()) }
  }
}

// Only a column's cells can make it the ion column.
pub fn role(heading: Str) -> Role {
  words = words_in(heading)
  if plain(heading).trim_suffix(".") is "no" | "compound" | "compd" { return :compound }
  if says_ppm(heading) {
    return if names_error(heading) and known_words.fit_error(heading) { :error } else { :other }
  }

  if not words.any(word => word is "formula" | "formulas" | "formulae") {
    return value_role(heading)
  }

  if not known_words.fit_formula(heading) { return :unclear }
  :formula(
    if words.has("ion") { :ion } else if words.has("molecular") { :compound } else { :either }
  )
}

pub fn says_ppm(heading: Str) -> Bool { words_in(heading).has("ppm") }

// Markdown may put a backslash before a bracket.
const bracket_marks = ascii_set(`()[]{}\`)

fn names_error(heading: Str) -> Bool {
  plain(heading).trim_chars(bracket_marks) == "ppm"
    or vocabulary.error_signs.any(sign => heading.contains(sign))
    or words_in(heading).any(word => vocabulary.error_words.has(word))
}

fn value_role(heading: Str) -> Role {
  words = words_in(heading).filter(word => means_calculated(word) or means_measured(word))
  side: Side = match words {
    [] => return :other
    [first, ..] if not compares_values(heading) => if means_calculated(first) {
      :calculated
    } else {
      :measured
    }
    [first, second] => {
      pairing = pairing_between(first, second, heading) else return :unclear
      :paired(Order { pairing, is_calculated_first: means_calculated(first) })
    }
    else => return :unclear
  }

  if has_solvate(heading) { return :unclear }

  // A measured column is never changed, so its heading may say anything.
  match symbols_in(heading) {
    [] if side is :measured or (side is :calculated and known_words.fit_mass(heading)) =>
      :mass(side)
    [symbol, ..] if symbol[0].is_digit() => :unclear
    [symbol] if side is :measured or known_words.fit_percentage(heading, symbol) => {
      :percentage(symbol, side)
    }
    else => :unclear
  }
}

fn pairing_between(first: Str, second: Str, heading: Str) -> Pairing? {
  text = plain(heading).replace("</", "<")
  between = (try text.cut_text(first).1).cut_text(second).0
  is_open = between.count("(") + between.count("[") > between.count(")") + between.count("]")
  if is_open == between.has('/') { none } else if is_open { :brackets } else { :slash }
}

// The rows would be worked out for the dry compound.
fn has_solvate(heading: Str) -> Bool {
  tokenizer.tokenize(heading).any(token => {
    token.kind is :formula(given) and (given.has_bracketed_water or not given.solvates.is_empty())
  })
}

// Returns the symbols that stand outside labels and formulas, such as "C", or "13C" for an isotope.
fn symbols_in(heading: Str) -> List<Text> {
  var outside: Text = heading, found = List<Text>()
  for token in tokenizer.tokenize(heading) {
    if token.kind is :label(label) { outside = outside.replace_first(label.text, " ") }
    if token.kind is :formula(given) { outside = outside.replace_first(given.text, " ") }
  }

  var input = scan.new(outside)
  while not input.is_at_end() {
    start = input.offset()
    mass_number = notation.read_plain(edit input) else notation.read_raised(edit input)
    _ = eat_any(edit input, ["</sup>", "^"])
    word: Text = input.eat_while(letters)
    if formula.is_symbol(word) {
      found.push_unique(if mass_number is some(number) { "{number}{word}" } else { word })
    }

    if input.offset() == start { _ = input.next() }
  }

  found
}
