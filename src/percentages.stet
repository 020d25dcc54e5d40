// Reads an element with its percentage, as in "C, 59.61", "59.61% C" or "C, 59.61 (58.50)".
import scan { Scanner }
import ./formula
import ./notation { attempt, eat_any, is_inline_space, skip_spaces }
import ./numbers { Number }
import ./span { is_onward, passed }
import ./tokens { Token }

pub type Pairing = brackets | slash

// The second value in "C, 59.61 (58.50)" or "C, 59.61/58.50".
pub data Partner { pairing: Pairing, number: Number }

// An element with a number after it, as in "C, 59.61".
pub data Percentage {
  element: Text,
  number: Number,
  partner: Frozen<Partner>? = none,  // Few have one, and this keeps every token small.
  is_shift: Bool = false,            // It comes after a δ, as in "δ H 7.26" or "δ calcd H 7.26".
}

pub spec fn Percentage.uses(self, at: Int) -> Int {
  @number.span.uses(at) + if @partner is some(partner) { partner.number.span.uses(at) } else { 0 }
}

pub fn read(edit input: Scanner, previous: Token) -> Percentage? {
  claim is_onward(old input, input)
  claim if result is some(item) {
    every at: Int { item.uses(at) <= passed(old input, input, at) }
  }

  attempt(edit input, (edit ahead) => {
    before =
      ahead.text[..if previous.kind is :calculated { previous.start } else { ahead.offset() }]
    element = try formula.read_element(edit ahead)
    is_joined = not notation.is_at_word_end(ahead)
    skip_spaces(edit ahead)
    _ = eat_any(edit ahead, [",", ":", "="])
    skip_spaces(edit ahead)

    // A formula goes on with letters, as P2O5 does, and may end its sentence.
    number = try if is_joined {
      numbers.read(edit ahead)
    } else {
      numbers.read_in_prose(edit ahead, is_percentage: true)
    }

    if is_joined and not number.text.has('.') { return none }  // That's a formula.
    _ = ahead.eat_chars_while(is_inline_space)
    is_likely = ahead.eat("%") or number.figure?.places != 0 or previous.kind is :percentage(_)

    // In "C15H10O7 Na, 325.0319", the number is a mass.
    is_too_large = number.figure is some(figure)
      and figure.value > 100
      and element != "C"
      and previous.kind is not :percentage(_)
    if not is_likely or is_too_large { return none }
    is_shift = notation.trim_end_where(before, is_inline_space, []).ends_with("δ")
    some(Percentage { element, number, partner: read_partner(edit ahead), is_shift })
  })
}

fn read_partner(edit input: Scanner) -> Frozen<Partner>? {
  claim is_onward(old input, input)
  claim if result is some(item) {
    every at: Int { item.number.span.uses(at) <= passed(old input, input, at) }
  }

  attempt(edit input, (edit ahead) => {
    skip_spaces(edit ahead)
    pairing: Pairing = if ahead.eat("(") {
      :brackets
    } else if ahead.eat("/") {
      :slash
    } else {
      return none
    }

    skip_spaces(edit ahead)
    number = try numbers.read_in_prose(edit ahead, is_percentage: true)
    skip_percent_sign(edit ahead)
    if pairing is :brackets and not ahead.eat(")") { return none }
    skip_percent_sign(edit ahead)
    if ahead.peek() == '/' { none } else { some(Frozen.of(Partner { pairing, number })) }
  })
}

pub fn skip_percent_sign(edit input: Scanner) {
  _ = input.eat_chars_while(is_inline_space)
  _ = input.eat("%")
}

// Reads "59.61% C".
pub fn read_reversed(edit input: Scanner) -> Percentage? {
  claim is_onward(old input, input)
  claim if result is some(item) {
    every at: Int { item.uses(at) <= passed(old input, input, at) }
  }

  attempt(edit input, (edit ahead) => {
    number = try numbers.read_in_prose(edit ahead, is_percentage: true)
    if not eat_any(edit ahead, ["%", " %"]) { return none }
    skip_spaces(edit ahead)
    element = try formula.read_element(edit ahead)
    if notation.is_at_word_end(ahead) { some(Percentage { element, number }) } else { none }
  })
}
