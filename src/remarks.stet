// Notices words after a value, which may say that it was measured, as "by experiment" does. This
// reads the text itself, since tokens leave out words such as "was determined".
import scan { Scanner }
import unicode
import ./blocks
import ./labels
import ./mentions
import ./notation { eat_any, letters, skip_spaces }
import ./numbers
import ./tokens { Token }
import ./vocabulary { set_of }
import ./written

// Says whether any come in the rest of the value's clause. `keyword` is its "calcd".
pub fn follow(value: Token, keyword: Token, text: Str) -> Bool {
  // The value stays in sight, or the next line would seem to open a paragraph.
  var input = scan.new(text[value.start..value.rest.end])
  _ = input.eat(text[value.start..value.rest.start])

  // The outer brackets were opened after the keyword, so they aren't the calculation's own.
  var depth = 0, outer = value.depth - keyword.depth
  loop {
    if skip_notation(edit input) or skip_stated_error(edit input) { continue }
    word = input.eat_chars_while(unicode.is_letter).lower_ascii()
    if depth == 0 and vocabulary.keyword(word) is :calculated | :requires { return false }
    if not word.is_empty() {
      if is_remark(word, input) { return true }
      continue
    }

    match input.next() {
      none | some('|') => return false
      some('(' | '[') => depth += 1
      some(')' | ']') if depth > 0 => depth -= 1
      some(')' | ']') if outer > 0 => outer -= 1
      some(')' | ']' | ';' | '.' | '?' | '!') if depth == 0 => return false
      some(',') if depth == 0 and is_at_next_ion(input) => return false
      some('\n') if blocks.read_start(edit input) is not none => return false
      else => {}
    }
  }
}

// No unit is a remark, whatever it's a unit of.
const units =
  set_of("th g mol wt percent").union(vocabulary.mass_units_and_names).union(vocabulary.other_units)

fn is_remark(word: Str, after: Scanner) -> Bool {
  if word == "for" { return not is_at_formula_or_label(after) }
  word != "and" and not units.has(word)
}

fn is_at_formula_or_label(input: Scanner) -> Bool {
  var ahead = copy input
  skip_gap(edit ahead)
  skip_formula_or_label(edit ahead)
}

// As in ", [M+Na]+ 325.0321" or ", [M+Na]+ found 325.0321".
fn is_at_next_ion(input: Scanner) -> Bool {
  var ahead = copy input
  skip_gap(edit ahead)
  if labels.read(edit ahead) is none { return false }
  skip_gap(edit ahead)
  word = ahead.eat_while(letters).lower_ascii()
  skip_gap(edit ahead)
  (word.is_empty() or vocabulary.keyword(word) is :found) and ahead.peek() is some('0'..='9')
}

fn skip_gap(edit input: Scanner) {
  _ = notation.eat_emphasis(edit input)
  _ = input.eat(":")
  skip_spaces(edit input)
  _ = notation.eat_emphasis(edit input)
}

fn skip_formula_or_label(edit input: Scanner) -> Bool {
  labels.read(edit input) is not none or written.read_start(edit input) is not none
}

// Passes what has letters or a full stop in it, but is no word.
fn skip_notation(edit input: Scanner) -> Bool {
  numbers.read(edit input) is not none
    or skip_formula_or_label(edit input)
    or skip_pin(edit input)
    or notation.eat_footnote(edit input)
    or notation.eat_markup(edit input)
    or eat_mass_to_charge(edit input)
    or input.eat("w/w")
    or eat_abbreviation(edit input, ["a.m.u"])
}

// The words of any other comment count.
fn skip_pin(edit input: Scanner) -> Bool {
  input.rest.starts_with("<!--")
    and (mentions.read(edit input, :prose) is not none or input.eat("<!--"))
}

// Its full stop goes with it, unless a sentence begins after that.
fn eat_abbreviation(edit input: Scanner, spellings: [Str]) -> Bool {
  var ahead = copy input
  if not eat_any(edit ahead, spellings) or not ahead.eat(".") { return false }
  skip_spaces(edit ahead)
  if ahead.peek() is some('A'..='Z' | '\n') { return eat_any(edit input, spellings) }
  input = ahead
  true
}

// With its letters in tags, it makes no token, but it's no remark either.
fn eat_mass_to_charge(edit input: Scanner) -> Bool {
  vocabulary.eat_mass_to_charge(edit input) or input.eat("m</i>/<i>z")
}

// These count for nothing only beside a word for the error, as in "with a mass error of".
const around_error =
  set_of("with a an the mass relative of in is was m").union(vocabulary.error_units)

// Passes the words of a stated error, and leaves its number.
fn skip_stated_error(edit input: Scanner) -> Bool {
  var ahead = copy input, is_error = false
  loop {
    if eat_any(edit ahead, vocabulary.error_signs)
        or eat_abbreviation(edit ahead, ["err", "Err", "diff", "Diff"]) {
      is_error = true
    } else if not eat_mass_to_charge(edit ahead) {
      word = ahead.eat_while(letters).lower_ascii()
      if vocabulary.error_words.has(word) {
        is_error = true
      } else if not around_error.has(word) {
        return is_error
      }
    }

    if is_error { input = ahead }
    skip_gap(edit ahead)
  }
}
