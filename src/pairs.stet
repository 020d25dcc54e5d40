// The words that announce an analysis in pairs, and give the order of each pair, as in "Calcd
// (found) for C15H10O7: C, 59.61 (58.50); H, 3.34 (3.40)".
import ./percentages { Pairing, Percentage }
import ./tokens { Token }

pub data Order { pairing: Pairing, is_calculated_first: Bool }

// `size` counts tokens. `order` is none if a formula interrupts the words, as in "found (calcd for
// C15H10O7)".
pub data Words { size: Size, order: Order? }

pub data Pair { calculated: Percentage, measured: Percentage }

pub fn read_words(rest: [Token]) -> Words? {
  if rest.first()?.kind is not some(:calculated | :found) { return none }
  is_calculated_first = rest[0].kind is :calculated
  (size, pairing): (Size, Pairing?) = match tokens.kinds(rest, 4) {
    [:calculated, :slash, :found, ..] | [:found, :slash, :calculated, ..] => (3, some(:slash))
    [:calculated, :found, :closing_bracket, ..] | [:found, :calculated, :closing_bracket, ..]
      if rest[1].gap is :opening_bracket => (3, some(:brackets))
    [:calculated, :formula(_), :found, :closing_bracket]
      | [:found, :calculated, :formula(_), :closing_bracket] => (4, none)
    else => return none
  }

  is_enclosed = rest[0].gap is :opening_bracket and rest.get(size)?.kind is some(:closing_bracket)
  Words {
    size: if is_enclosed { size + 1 } else { size },
    order: pairing.map(given => Order { pairing: given, is_calculated_first }),
  }
}

// Returns none unless every token is a percentage that's paired in this way.
pub fn Order.split(self, listed: [Token]) -> List<Pair>? {
  // Each value is on just one side of its pair.
  claim if result is some(both) {
    every at: Int {
      both.sum(pair => pair.calculated.number.span.uses(at))
          + both.sum(pair => pair.measured.number.span.uses(at))
        == listed.sum(token => token.kind.value_uses(at))
    }
  }

  var found = List<Pair>()
  for token in listed {
    :percentage(given) = token.kind else return none
    partner = try given.partner
    if partner.pairing != @pairing { return none }
    first = Percentage { ..given, partner: none }
    second = Percentage { ..first, number: partner.number }
    found.push(
      if @is_calculated_first {
        Pair { calculated: first, measured: second }
      } else {
        Pair { calculated: second, measured: first }
      }
    )
  }

  found
}

// Counts the tokens up to an analysis's last percentage, including any that break up its list.
pub fn list_size(rest: [Token]) -> Size {
  var size: Size = 0
  for at, token in rest {
    match token.kind {
      :percentage(given) if not given.is_shift => size = at + 1
      :percentage(_) | :label(_) | :mass_to_charge | :molecular_formula | :analysis => break
      :calculated | :requires if token.gap is not :opening_bracket => break
      else => if read_words(rest[at..]) is not none { break }
    }
  }

  size
}
