// Finds an ion's label in the text, even one that can't be read, so that its line gets a flag.
import scan { Scanner }
import ./formula
import ./ion { Ion }
import ./notation { attempt, digits, eat_any, skip_spaces }
import ./span { Span, is_onward, passed }

// `ion` is none if the text starts like a label but can't be read as one.
pub data Label { span: ProofOnly<Span>, text: Text, ion: Ion? }

const label_ends = ascii_set("])\n")

pub fn read(edit input: Scanner, is_molarity: Bool = false) -> Label? {
  claim is_onward(old input, input)
  claim if result is some(item) {
    every at: Int { item.span.uses(at) == passed(old input, input, at) }
  }

  start = input.offset()
  if ion.read(edit input) is some(read) { return Label.since(start, input, read) }
  if not is_molarity and ion.skip_informal(edit input) { return Label.since(start, input, none) }

  attempt(edit input, (edit ahead) => {
    _ = try formula.read_opening(edit ahead)
    ahead.skip_while(digits)
    if not ahead.eat("M") { return none }
    skip_spaces(edit ahead)
    _ = try notation.read_sign(edit ahead)
    _ = ahead.eat_until_one_of(label_ends)
    _ = eat_any(edit ahead, ["]", ")"])
    _ = notation.read_charge(edit ahead)
    some(Label.since(start, ahead, none))
  })
}

fn Label.since(start: Size, input: Scanner, take read: Ion?) -> Label {
  span = Span.since(start, input)
  Label { span: proof_only(span), text: input.text_since(start), ion: read }
}
