// The ways that a manuscript names a compound by its number, and declares its composition.
import scan { Scanner }
import unicode
import ./atoms { Atoms }
import ./formula
import ./notation { attempt, digits, eat_any, is_in_word, is_inline_space, skip_spaces }

pub type Role =
  | passing              // "Unlike compound 1, …"
  | title                // "Quercetin (1): …"
  | pin                  // "<!-- compound 1 -->"
  | declaration(Atoms?)  // "Compound 1 = C15H10O7", or none if the formula can't be read

// There's more than one name in "compounds 1 and 2".
pub data Mention { names: List<Text>, role: Role }

// After these, a bare number is a compound, as in "the HRESIMS of 2".
const evidence: List<Text> = ["MS", "spectrum", "spectra", "data", "analysis", "formula", "weight"]

pub fn read(edit input: Scanner) -> Mention? {
  attempt(edit input, (edit ahead) => {
    is_comment = ahead.eat("<!--")
    if is_comment { skip_spaces(edit ahead) }
    names = read_spelled_out(edit ahead) else [try read_bare(edit ahead)]
    ahead.skip_while("*")
    declaration = if names.size == 1 { read_declaration(edit ahead) } else { none }
    role = declaration else role_before(ahead.rest, is_comment)
    some(Mention { names, role })
  })
}

fn role_before(rest: Str, is_comment: Bool) -> Role {
  if is_comment and rest.trim_start().starts_with("-->") { return :pin }
  if rest.starts_with(":") { :title } else { :passing }
}

// Reads "compound 1" or "compounds 1 and 2". Two names are enough to show that there are several.
fn read_spelled_out(edit input: Scanner) -> List<Text>? {
  attempt(edit input, (edit ahead) => {
    if not eat_any(edit ahead, ["compound", "Compound", "COMPOUND"]) { return none }
    is_plural = eat_any(edit ahead, ["s", "S"])
    var names: List<Text> = [try read_name(edit ahead)]
    if is_plural {
      ahead.skip_while("*")
      skip_spaces(edit ahead)
      _ = eat_any(edit ahead, [",", "and", "or", "to", "&", "/", "-", "–", "−"])
      if read_name(edit ahead) is some(second) { names.push(second) }
    }

    some(names)
  })
}

// Reads a name such as 12, 3a, S1 or IV, but not an ordinary word.
fn read_name(edit input: Scanner) -> Text? {
  attempt(edit input, (edit ahead) => {
    skip_spaces(edit ahead)
    _ = eat_any(edit ahead, ["**", "<b>"])
    name: Text = ahead.eat_chars_while(char => is_in_word(char) or char == '′')
    is_name = (try name.get(0)).is_digit() or name == name.upper_ascii()
    if is_name { some(name) } else { none }
  })
}

// Reads the number in "**2**", "rutin (2)" or "the spectrum of 2".
fn read_bare(edit input: Scanner) -> Text? {
  before = input.text[..input.offset()]
  is_bracketed = input.eat("(")
  is_bold = eat_any(edit input, ["**", "<b>"])
  if not (1 <= input.rest.skip(0, digits) <= 3) { return none }
  name = try read_name(edit input)
  if name != name.lower_ascii() or input.rest.bytes is ['.' | ',', '0'..='9', ..] { return none }
  if is_bold and not eat_any(edit input, ["**", "</b>"]) { return none }
  if is_bracketed and not input.eat(")") { return none }
  is_compound = is_bold
    or if is_bracketed { ends_in_letter(before) } else { introduces_name(before) }
  if is_compound { name } else { none }
}

fn ends_in_letter(before: Str) -> Bool {
  var rest = before.trim_end().trim_suffix("\u{a0}").trim_end_chars("*")
  rest.next_back() is some(char) and unicode.is_letter(char)
}

fn introduces_name(before: Str) -> Bool {
  phrase = before.trim_end()
  noun = phrase.strip_suffix("of") else phrase.strip_suffix("for") else return false
  evidence.any(word => noun.trim_end().ends_with(word))
}

// Reads "= C15H10O7" or "(quercetin) = C15H10O7", but not "= 3.2 µM".
fn read_declaration(edit input: Scanner) -> Role? {
  attempt(edit input, (edit ahead) => {
    skip_spaces(edit ahead)
    if not skip_trivial_name(edit ahead) { return none }
    ahead.skip_while("*")
    skip_spaces(edit ahead)
    if not ahead.eat("=") { return none }
    skip_spaces(edit ahead)
    if ahead.peek() is not some('A'..='Z' | '(' | '[' | '{') { return none }
    composition = formula.read(edit ahead)
    some(Role.declaration(if is_at_declaration_end(ahead) { composition } else { none }))
  })
}

// Taking the start of "C15 H10 O7" or "C15H10O7·HCl" for all of it would spoil every line.
fn is_at_declaration_end(input: Scanner) -> Bool {
  var ahead = copy input
  if ahead.eat(".") { return notation.is_at_word_end(ahead) }
  has_space = not ahead.eat_chars_while(is_inline_space).is_empty()
  ahead.is_at_end()
    or eat_any(edit ahead, ["\n", ",", ";", ")", "*", "|", "-->"])
    or (has_space and ahead.eat("("))
}

// A name may have brackets of its own, as "((+)-catechin)" does. Returns false if what's in the
// brackets isn't a name, as in "(R = H)".
fn skip_trivial_name(edit input: Scanner) -> Bool {
  var depth = if input.eat("(") { 1 } else { 0 }
  while 0 < depth <= formula.max_nesting
      and input.peek() is not some('=' | '\n')
      and input.next() is some(char) {
    if char == '(' { depth += 1 }
    if char == ')' { depth -= 1 }
  }

  depth == 0
}
