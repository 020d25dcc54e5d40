// The ways that a manuscript names a compound by its number, and declares its composition.
import scan { Scanner }
import ./atoms { Atoms }
import ./blocks
import ./formula
import ./names { Ending }
import ./notation {
  attempt, digits, eat_any, eat_emphasis, is_in_word, is_inline_space, skip_spaces,
}
import ./span { is_onward }
import ./splits

pub type Role =
  | passing              // "Unlike compound 1, …"
  | title                // "Quercetin (1): …"
  | pin                  // "<!-- compound 1 -->"
  | declaration(Atoms?)  // "Compound 1 = C15H10O7", or none if the formula can't be read

// There's more than one name in "compounds 1 and 2".
pub data Mention {
  names: List<Text>,
  role: Role,
  may_be_heading: Bool,  // It ends its paragraph as a title would, with no sentence's full stop.
}

// After these, a bare number is a compound, as in "the HRESIMS of 2".
const evidence: List<Text> = ["MS", "spectrum", "spectra", "data", "analysis", "formula", "weight"]

// What was read just before, where that has a bearing on a number in brackets.
pub type Context = prose | formula(Atoms) | percentage | mention

pub fn read(edit input: Scanner, context: Context) -> Mention? {
  claim is_onward(old input, input)

  attempt(edit input, (edit ahead) => {
    is_comment = ahead.eat("<!--")
    if is_comment { skip_spaces(edit ahead) }
    named = read_spelled_out(edit ahead)
      else [try (read_bare(edit ahead) else read_after_name(edit ahead, context))]
    _ = eat_emphasis(edit ahead)
    declaration = if named.size == 1 { read_declaration(edit ahead) } else { none }
    role = declaration else role_before(ahead.rest, is_comment)
    may_be_heading = role is :passing | :title and ends_title(ahead)
    some(Mention { names: named, role, may_be_heading })
  })
}

fn ends_title(input: Scanner) -> Bool {
  var ahead = copy input
  if ahead.eat(".") and not eat_emphasis(edit ahead) { return false }
  _ = ahead.eat(":")
  _ = eat_emphasis(edit ahead)
  _ = ahead.eat_chars_while(is_inline_space)
  ahead.eat("\n") and blocks.read_start(edit ahead) is not none
}

fn role_before(rest: Str, is_comment: Bool) -> Role {
  if is_comment and rest.trim_start().starts_with("-->") { return :pin }
  if rest.starts_with(":") { :title } else { :passing }
}

// Reads "compound 1" or "compounds 1 and 2". Two names are enough to show that there are several.
fn read_spelled_out(edit input: Scanner) -> List<Text>? {
  claim is_onward(old input, input)

  attempt(edit input, (edit ahead) => {
    if not eat_any(edit ahead, ["compound", "Compound", "COMPOUND"]) {
      if not eat_any(edit ahead, ["compd", "Compd", "cpd", "Cpd"]) { return none }
      _ = ahead.eat(".")
    }

    is_plural = eat_any(edit ahead, ["s", "S"])
    var named: List<Text> = [try (read_full_number(edit ahead) else read_name(edit ahead))]
    if read_second_name(edit ahead, is_plural) is some(second) { named.push(second) }
    some(named)
  })
}

fn read_second_name(edit input: Scanner, is_plural: Bool) -> Text? {
  claim is_onward(old input, input)

  attempt(edit input, (edit ahead) => {
    _ = eat_emphasis(edit ahead)
    skip_spaces(edit ahead)
    is_joined = eat_any(edit ahead, ["and", "or", "&"])
    if is_plural {
      _ = eat_any(edit ahead, [",", "to", "/", "-", "–", "−"])
      return read_full_number(edit ahead) else read_name(edit ahead)
    }

    // There's no second one in "compound 1 and 2D NMR".
    name = try read_full_number(edit ahead)
    if is_joined and name == name.lower_ascii() { some(name) } else { none }
  })
}

// Reads the number after "compound", with whatever makes it another compound's: 1', 1.2 or 1-Ac.
fn read_full_number(edit input: Scanner) -> Text? {
  claim is_onward(old input, input)

  attempt(edit input, (edit ahead) => {
    _ = eat_emphasis(edit ahead)
    if not eat_any(edit ahead, ["-", "&nbsp;", " #"]) { skip_spaces(edit ahead) }
    if eat_any(edit ahead, ["no.", "No."]) { skip_spaces(edit ahead) }
    _ = eat_emphasis(edit ahead)
    if ahead.peek() is not some('0'..='9') { return none }

    start = ahead.offset()
    loop {
      _ = ahead.eat_chars_while(char => is_in_word(char) or char is '′'..='\u{2034}')
      if not eat_mark_in_number(edit ahead) { return some("{ahead.text_since(start)}") }
    }
  })
}

// Says whether the text could follow "compound", as 2, 1-OAc and IV could. A longer word after a
// digit, as in 7-Hydroxyflavone, is a chemical name.
pub fn is_number(text: Str) -> Bool {
  var input = scan.new(text)
  (read_full_number(edit input) else read_name(edit input)) == text
    and text.bytes.count(byte => byte.is_letter()) <= 3
}

// The marks in "1's", "1. It" and "1-treated" are no part of the number.
fn eat_mark_in_number(edit input: Scanner) -> Bool {
  claim is_onward(old input, input)

  var ahead = copy input
  is_inside = match ahead.next() {
    some('\'' | '’') => notation.is_at_word_end(ahead)
    some('.') => ahead.peek() is some('0'..='9')
    some('-' | '·') => ahead.peek() is some('A'..='Z')
    else => false
  }

  if is_inside { input = ahead }
  is_inside
}

// Reads a name such as 12, 3a, S1 or IV, but not an ordinary word.
fn read_name(edit input: Scanner) -> Text? {
  attempt(edit input, (edit ahead) => {
    skip_spaces(edit ahead)
    _ = eat_any(edit ahead, ["**", "<b>"])
    name: Text = ahead.eat_chars_while(char => is_in_word(char) or char == '′')
    is_name = (try name.get(0)).is_digit() or name == name.upper_ascii()
    if is_name { some(name) } else { none }
  })
}

// Reads the number in "**2**", "(**2**)" or "the spectrum of 2".
fn read_bare(edit input: Scanner) -> Text? {
  claim is_onward(old input, input)

  attempt(edit input, (edit ahead) => {
    before = ahead.text[..ahead.offset()]
    is_bracketed = ahead.eat("(")
    is_bold = eat_any(edit ahead, ["**", "<b>"])
    name = try read_number(edit ahead)
    if is_bold and not eat_any(edit ahead, ["**", "</b>"]) { return none }
    if is_bracketed and not ahead.eat(")") { return none }
    if is_bold or (not is_bracketed and introduces_name(before)) { some(name) } else { none }
  })
}

// Reads a name that begins with a number, such as 12 or 3a.
fn read_number(edit input: Scanner) -> Text? {
  if not (1 <= input.rest.skip(0, digits) <= 3) { return none }
  name = try read_name(edit input)
  if name != name.lower_ascii() or input.rest.bytes is ['.' | ',', '0'..='9', ..] { return none }
  name
}

// Reads the number in "rutin (2)" or "procyanidin B2 (2)".
fn read_after_name(edit input: Scanner, context: Context) -> Text? {
  claim is_onward(old input, input)

  (name, ending) = try read_bracketed(edit input)
  is_compound = match context {
    :prose => true
    :formula(atoms) => ending is :letter | :bracket and not may_be_weight(name, atoms)
    :percentage => ending is :letter
    :mention => ending is :letter | :code
  }

  if is_compound { name } else { none }
}

// Reads a number in brackets after what looks like a name, and says how that name ends.
fn read_bracketed(edit input: Scanner) -> (Text, Ending)? {
  before = input.text[..input.offset()]
  if not input.eat("(") { return none }
  _ = eat_emphasis(edit input)
  name = try read_number(edit input)
  _ = eat_emphasis(edit input)
  if not input.eat(")") { return none }
  ending = try names.ending(before)
  if ending is not :letter and names.is_inside_term(before, input.rest) { return none }
  (name, ending)
}

// A formula weighs at least as much as its carbon.
fn may_be_weight(number: Str, atoms: Atoms) -> Bool {
  number.to_int() is some(weight) and weight / 12 >= atoms.count("C")
}

// Says whether what was just read ends a name whose number comes next. Then it's no formula or
// value, as the B2 in "procyanidin B2 (2)" isn't.
pub fn is_at_name_end(input: Scanner) -> Bool {
  var ahead = copy input
  _ = eat_emphasis(edit ahead)
  skip_spaces(edit ahead)
  _ = eat_emphasis(edit ahead)
  read_bracketed(edit ahead) is not none
}

fn introduces_name(before: Str) -> Bool {
  phrase = before.trim_end()
  noun = phrase.strip_suffix("of") else phrase.strip_suffix("for") else return false
  evidence.any(word => noun.trim_end().ends_with(word))
}

// Reads "= C15H10O7" or "(quercetin) = C15H10O7", but not "= 3.2 µM".
fn read_declaration(edit input: Scanner) -> Role? {
  claim is_onward(old input, input)

  attempt(edit input, (edit ahead) => {
    skip_spaces(edit ahead)
    if not skip_trivial_name(edit ahead) { return none }
    _ = eat_emphasis(edit ahead)
    skip_spaces(edit ahead)
    if not ahead.eat("=") { return none }
    skip_spaces(edit ahead)
    if ahead.peek() is not some('A'..='Z' | '(' | '[' | '{') { return none }
    composition = formula.read(edit ahead)
    is_whole = composition is some(head)
      and not splits.skip_rest(edit ahead, head)
      and is_at_declaration_end(ahead)
    some(Role.declaration(if is_whole { composition } else { none }))
  })
}

// Taking the start of "C15 H10 O7" or "C15H10O7·HCl" for all of it would spoil every line.
fn is_at_declaration_end(input: Scanner) -> Bool {
  var ahead = copy input
  if ahead.eat(".") { return notation.is_at_word_end(ahead) }
  if not ahead.rest.starts_with("*") and eat_emphasis(edit ahead) {
    return notation.is_at_word_end(ahead) and ahead.peek() != '{'  // C_15 isn't just carbon.
  }

  has_space = not ahead.eat_chars_while(is_inline_space).is_empty()
  ahead.is_at_end()
    or eat_any(edit ahead, ["\n", ",", ";", ")", "*", "|", "-->"])
    or (has_space and ahead.eat("("))
}

// A name may have brackets of its own, as "((+)-catechin)" does. Returns false if what's in the
// brackets isn't a name, as in "(R = H)".
fn skip_trivial_name(edit input: Scanner) -> Bool {
  claim is_onward(old input, input)

  var depth = if input.eat("(") { 1 } else { 0 }
  while 0 < depth <= formula.max_nesting
      and input.peek() is not some('=' | '\n')
      and input.next() is some(char) {
    if char == '(' { depth += 1 }
    if char == ')' { depth -= 1 }
  }

  depth == 0
}
