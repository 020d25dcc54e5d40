// Tells a compound's name from the other things that have a number in brackets after them, such as
// a peak with its intensity. It reads backward, from the bracket.
import unicode
import ./notation { is_inline_space, trim_end_where, without_emphasis }

pub type Ending =
  | letter   // "Rutin"
  | code     // "Procyanidin B2", "Rg~1~", "Mangostin A′"
  | digit    // "Saponin 3"
  | bracket  // "Quercetin 3-O-(acetylglucoside)"

// Only this much is looked at, or a long run of brackets would be read again from each of them.
const lookback_bytes = 256

const subscript_marks: List<Text> = ["<sub>", "</sub>", "~", "$"]
const primes: List<Char> = "′\u{2033}\u{2034}'’\"”\\".char_list()  // Markdown may escape one.

// Says how the name at the end of `before` ends, or returns none if there's no name there.
pub fn ending(before: Str) -> Ending? {
  text = without_padding(before.last_bytes(lookback_bytes))
  if ends_in_letter(text) { return :letter }
  if text.ends_with("′") or text.ends_with("\u{2033}") { return :code }

  stem = without_code(text)
  if before_brackets(stem) is some(outer) {
    return if ends_in_peak(outer) { none } else { :bracket }
  }

  if stem.size == text.size or without_padding(stem).ends_with("m/z") { return none }
  if ends_in_letter(without_hyphens(stem)) { return :code }

  // A number by itself may be a mass, and the longer it is, the likelier that is.
  is_name = match text[stem.size..].bytes {
    ['1'..='9'] => ends_in_letter(without_padding(stem))
    ['1'..='9', '0'..='9'] => ends_in_family(stem)
    else => false
  }

  if is_name { :digit } else { none }
}

const family_endings: List<Text> = ["in", "ine", "ide", "oid", "ol", "one"]

// Says whether the last word is like "saponin" or "ginsenoside", and not like "in" or "within".
fn ends_in_family(text: Str) -> Bool {
  word = without_padding(text).words().last() else return false
  word.size > 6 and family_endings.any(suffix => word.ends_with(suffix))
}

// These are written hard against a number in brackets, as in H-2(6), Δ8(14) or P2(1)2(1)2(1).
const positions_and_space_groups: List<Text> = ["C-", "H-", "Δ", "P2", "P3", "P4", "P6", "C222"]

// Says whether a number in brackets is in the middle of a word, as in "lup-20(29)-ene", or is part
// of a position or a space group. The C-1 in "procyanidin C-1(2)" is neither.
pub fn is_inside_term(before: Str, after: Str) -> Bool {
  text = before.last_bytes(lookback_bytes)
  if without_padding(text).size < without_emphasis(text).size { return false }
  if after.bytes is ['-' | '/' | '0'..='9', ..] | [',', '0'..='9', ..] { return true }

  word = text.words().last() else return false
  positions_and_space_groups.any(start => word.trim_start_chars("(").starts_with(start))
    and not ends_in_family(text.trim_suffix(word))
}

// Says whether a bracket after this text would be a remark on a value or an ion, as in "302 (M+)".
fn ends_in_peak(before: Str) -> Bool {
  if before.ends_with("-") { return false }
  var text = without_padding(before)
  if before_brackets(text) is some(outer) { return ends_in_peak(outer) }
  if text.ends_with("</sup>") { return true }
  match text.bytes.last() {
    some('0'..='9') => ending(text) is none
    else => text.next_back() is some('+' | '-' | '−' | '–' | '⁺' | '⁻' | '•' | '·' | '^')
  }
}

// If the text ends in a closing bracket, returns what comes before its opening one.
fn before_brackets(text: Str) -> Str? {
  if text.bytes.last() is not some(')' | ']' | '}') { return none }
  var depth = 0
  for at, byte in reverse text.bytes {
    if byte is ')' | ']' | '}' { depth += 1 }
    if byte is '(' | '[' | '{' { depth -= 1 }
    if depth == 0 { return text[..at].trim_suffix("\\") }
  }

  ""
}

fn ends_in_letter(text: Str) -> Bool {
  var rest = text
  rest.next_back() is some(char) and unicode.is_letter(char)
}

fn without_padding(text: Str) -> Str {
  trim_end_where(text, char => is_inline_space(char) or char == '\n', [])
}

fn without_code(text: Str) -> Str { trim_end_where(text, is_in_code, subscript_marks) }

fn without_hyphens(text: Str) -> Str {
  trim_end_where(text, char => char is '-' | '‐' | '‑' | '–' or is_in_code(char), [])
}

fn is_in_code(char: Char) -> Bool { char is '0'..='9' | '₀'..='₉' or primes.has(char) }
