// The things that a manuscript's mass lines and analyses are made of.
part proofs/tokens

import ./blocks { Block }
import ./labels { Label }
import ./mentions { Mention }
import ./numbers { Number }
import ./percentages { Partner, Percentage }
import ./rows { Row }
import ./span { Span }
import ./written { WrittenFormula }

// A cell of a table that's read. It's prose if its column has no role.
pub data Cell { end: Size, is_prose: Bool }

// Formulas and rows are frozen, which keeps every token small.
pub type Kind =
  | number(Number)
  | percentage(Percentage)
  | element(Text)  // With no number after it, as in "N, n.d."
  | label(Label)
  | formula(Frozen<WrittenFormula>)
  | broken_formula  // As in "C15 H10 O7". It has no span, so it can't be corrected.
  | mention(Mention)
  | calculated
  | requires
  | found
  | mass_to_charge
  | molecular_formula
  | analysis  // "Anal." or "elemental analysis"
  | slash     // Only after "calcd" or "found". Any other is prose.
  | closing_bracket
  | sentence_end
  | block_start(Block)
  | prose_row(Text)  // It opens a row of an unread table, which is about this compound.
  | row(Frozen<Row>)
  | cell(Cell)
  | other

// The last punctuation before a token. A colon, a semicolon and "and" count as commas.
pub type Gap = space | opening_bracket | comma

pub data Token {
  kind: Kind,
  start: Size,
  rest: Span,  // What follows it, to the end of the prose or the cell that it was read from.
  gap: Gap = :space,
  follows_prose: Bool = false,  // A word such as "the" or "was" was dropped just before it.
  follows_stop: Bool = false,   // It comes just after a semicolon or a full stop.
  is_word: Bool = false,        // It's prose, and not a unit or a sign such as "]" or "Δ".
  depth: Int = 0,               // Brackets opened, less those closed, up to the end of it.
}

// Makes a token that opens a block, a row or a cell, and has no text of its own.
pub fn Token.opener(take kind: Kind, start: Size) -> Token {
  Token { kind, start, rest: Span { start, end: start } }
}

// Returns the kinds of the first few tokens, to match against a pattern.
pub fn kinds(rest: [Token], count: Size) -> List<Kind> {
  rest.first_items(count).map(token => token.kind)
}

// Moves its spans from a part of the manuscript into the whole.
pub fn Kind.place_in(edit self, part: Span) {
  claim every at: Int { @uses(at) <= (old self).uses(at - part.start) }

  by = part.start
  match edit self {
    :number(number) => number.span = number.span.shifted(by)
    :formula(given) => given.edit_value(inner => { inner.span = inner.span.shifted(by) })
    :label(label) => label.span = proof_only(label.span.placed_in(part))
    :percentage(given) => {
      given.number.span = given.number.span.shifted(by)
      if given.partner is some(partner) {
        given.partner =
          Frozen.of(Partner { pairing: partner.pairing, number: partner.number.shifted(by) })
      }
    }
    :row(_) => panic("text by itself has no rows")
    else => {}
  }
}
