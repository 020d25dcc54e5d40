// The ways that manuscripts write spaces, subscripts and charges.
import scan { Scanner }
import unicode
import ./span { is_onward }

pub const digits = ascii_set("0123456789")
pub const letters = ascii_set_where(byte => byte.is_letter())

const plain_digits: List<Char> = "0123456789".char_list()
const lowered_digits: List<Char> = "₀₁₂₃₄₅₆₇₈₉".char_list()
const raised_digits: List<Char> = "⁰¹²³⁴⁵⁶⁷⁸⁹".char_list()

pub table Subscript | open: Str | close: Str {
  plain             | ""        | ""
  unicode           | ""        | ""
  pandoc            | "~"       | "~"
  html              | "<sub>"   | "</sub>"
}

// Returns the style in which a formula is written.
pub fn Subscript.used_in(formula: Str) -> Subscript {
  if formula.contains("<sub>") { return :html }
  if formula.has('~') { return :pandoc }
  if formula.chars.any(char => lowered_digits.has(char)) { :unicode } else { :plain }
}

pub fn Subscript.write(self, count: Int) -> Text {
  require count >= 0

  if self is not :unicode { return "{@open}{count}{@close}" }
  "{count}".bytes.map(digit => "{lowered_digits[digit - '0']}").join("")
}

// Runs `read`, and puts the input back where it was if that finds nothing.
pub fn attempt<T: Owned>(edit input: Scanner, read: fn(edit Scanner) -> T?) -> T? {
  start = copy input
  found = read(edit input)
  if found is none { input = start }
  found
}

pub fn eat_any(edit input: Scanner, spellings: [Str]) -> Bool {
  claim is_onward(old input, input)

  for spelling in spellings {
    if input.eat(spelling) { return true }
  }

  false
}

// Skips spaces and at most one line break, since a blank line ends the paragraph.
pub fn skip_spaces(edit input: Scanner) {
  claim is_onward(old input, input)

  _ = input.eat_chars_while(is_inline_space)
  var next_line = copy input
  if not next_line.eat("\n") { return }
  _ = next_line.eat_chars_while(is_inline_space)
  if next_line.peek() != '\n' { input = next_line }
}

// Word processors put no-break and thin spaces inside labels.
pub fn is_inline_space(char: Char) -> Bool {
  char is ' ' | '\t' | '\r' | '\u{a0}' | '\u{2002}'..='\u{200b}' | '\u{202f}' | '\u{feff}'
}

const emphasis_marks: List<Text> = [
  "*", "_", "<i>", "</i>", "<em>", "</em>", "<b>", "</b>", "<strong>", "</strong>",
]

pub fn eat_emphasis_mark(edit input: Scanner) -> Bool {
  input.peek() is some('*' | '_' | '<') and emphasis_marks.any(mark => input.eat(mark))
}

// Skips the marks that begin or end italics and bold, and says whether there were any.
pub fn eat_emphasis(edit input: Scanner) -> Bool {
  claim is_onward(old input, input)

  start = input.offset()
  while eat_emphasis_mark(edit input) {}
  input.offset() > start
}

const raised_letters: List<Char> = "ᵃᵇᶜᵈᵉᶠᵍʰⁱʲᵏˡᵐⁿᵒᵖʳˢᵗᵘᵛʷˣʸᶻ".char_list()

// Skips a footnote's mark, such as ᵃ, ², ^a^, <sup>a,b</sup> or [^note].
pub fn eat_footnote(edit input: Scanner) -> Bool {
  raised = input.eat_chars_while(char => raised_letters.has(char) or raised_digits.has(char))
  if not raised.is_empty() { return true }

  var ahead = copy input
  is_there = if ahead.eat("[^") {
    not ahead.eat_chars_while(char => is_in_word(char) or char == '-').is_empty() and ahead.eat("]")
  } else {
    eat_any(edit ahead, ["<sup>", "^"])
      and ahead
        .eat_chars_while(char => char is 'a'..='z' | '0'..='9' | ',')
        .split(',')
        .all(mark => { mark.size == 1 or mark.to_int() is not none })
      and eat_any(edit ahead, ["</sup>", "^"])
  }

  if is_there { input = ahead }
  is_there
}

// Skips a tag such as <sup> or <br/>, or a no-break space's entity.
pub fn eat_markup(edit input: Scanner) -> Bool {
  var ahead = copy input
  is_there = ahead.eat("&nbsp;")
    or (eat_any(edit ahead, ["</", "<"])
      and not ahead.eat_while(letters).is_empty()
      and eat_any(edit ahead, [">", "/>", " />"]))
  if is_there { input = ahead }
  is_there
}

pub fn without_emphasis(text: Str) -> Str { trim_end_where(text, _ => false, []) }

// Trims emphasis, these marks and the characters that pass the test, in any order.
pub fn trim_end_where(text: Str, is_trimmed: fn(Char) -> Bool, marks: [Text]) -> Str {
  var kept = text
  loop {
    size = kept.size
    for mark in emphasis_marks { kept = kept.trim_suffix(mark) }
    for mark in marks { kept = kept.trim_suffix(mark) }
    var shorter = kept
    if shorter.next_back() is some(char) and is_trimmed(char) { kept = shorter }
    if kept.size == size { return kept }
  }
}

// Reads a whole number above zero.
fn read_number(edit input: Scanner, alphabet: [Char]) -> Int? {
  claim is_onward(old input, input)

  attempt(edit input, (edit ahead) => {
    var number = 0
    while ahead.peek() is some(char) and alphabet.find(char) is some(digit) {
      number = try (try number.checked_mul(10)).checked_add(digit)
      _ = ahead.next()
    }

    if number > 0 { some(number) } else { none }
  })
}

pub fn read_plain(edit input: Scanner) -> Int? { read_number(edit input, plain_digits) }

pub fn read_raised(edit input: Scanner) -> Int? { read_number(edit input, raised_digits) }

pub fn read_subscript(edit input: Scanner) -> Int? {
  for style in Subscript.all {
    var ahead = copy input
    if not ahead.eat(style.open) { continue }
    alphabet = if style is :unicode { lowered_digits[..] } else { plain_digits[..] }
    if read_number(edit ahead, alphabet) is some(count) and ahead.eat(style.close) {
      input = ahead
      return count
    }
  }

  none
}

pub fn has_subscript(formula: Str) -> Bool {
  formula.chars.any(char => char is '0'..='9' | '₀'..='₉')
}

// The limit leaves out only the one Int that has no opposite.
pub type Charge = Int where it != 0 and it > Int.min_value()

// Returns 1 for a plus, and -1 for a minus or any of the dashes that stand in for one.
pub fn read_sign(edit input: Scanner) -> Int? {
  if eat_any(edit input, ["+", "⁺", "＋"]) { return 1 }
  if eat_any(edit input, ["-", "−", "–", "‐", "‑", "⁻", "－"]) { -1 } else { none }
}

// Reads a charge such as +, 2-, ²⁺, ^+^ or <sup>+</sup>, with or without a radical's dot.
pub fn read_charge(edit input: Scanner) -> Charge? {
  claim is_onward(old input, input)

  attempt(edit input, (edit ahead) => {
    close = if ahead.eat("<sup>") { "</sup>" } else if ahead.eat("^") { "^" } else { "" }
    _ = eat_dot(edit ahead)
    size = read_plain(edit ahead) else read_raised(edit ahead) else 1
    sign = try read_sign(edit ahead)

    // Neither +2 nor ++ may pass for a single charge.
    if (read_plain(edit ahead) else read_raised(edit ahead) else read_sign(edit ahead))
        is not none {
      return none
    }

    _ = eat_dot(edit ahead)
    if ahead.eat(close) { Charge.of(sign * size) } else { none }
  })
}

pub fn eat_dot(edit input: Scanner) -> Bool { eat_any(edit input, ["·", "•", "⋅", "∙", "˙"]) }

pub fn is_in_word(char: Char) -> Bool {
  char.is_digit() or unicode.is_letter(char) or lowered_digits.has(char)
}

pub fn is_at_word_end(input: Scanner) -> Bool {
  not (input.peek() is some(char) and is_in_word(char))
}
