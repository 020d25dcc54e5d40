// Reads a formula in prose, where it may be in pieces, a solvent or just the end of a name.
import scan { Scanner }
import ./findings { Unchecked }
import ./mentions
import ./span { is_onward, passed }
import ./splits
import ./tokens { Gap, Kind, Token }
import ./written { WrittenFormula }

// `gap` and `has_for` describe what was dropped between the previous token and this one.
pub fn read(edit input: Scanner, previous: Token, gap: Gap, has_for: Bool) -> Kind? {
  claim is_onward(old input, input)
  claim if result is some(item) {
    every at: Int { item.uses(at) <= passed(old input, input, at) }
  }

  word = written.read(edit input)
  is_whole_word = word is not none
  first = word else try written.read_start(edit input)
  if may_end_name(first, previous) and mentions.is_at_name_end(input) { return :other }
  is_split = splits.skip_rest(edit input, first.atoms)
  is_bracketed = first.bracket == :round or gap is :opening_bracket
  is_introduced = not is_bracketed and (has_for or is_by_keyword(previous, first, input))
  given = WrittenFormula { ..first, is_introduced }
  if is_whole_word and not is_split { return :formula(Frozen.of(given)) }

  // A mixture such as CHCl3-MeOH is just prose.
  if given.may_be_solvent() { :other } else { :broken_formula }
}

// Says whether a formula is the one in "calcd CH4O" or "CH4O requires", but not "in CH4O requires".
fn is_by_keyword(previous: Token, given: WrittenFormula, after: Scanner) -> Bool {
  if previous.kind is :calculated | :molecular_formula | :analysis { return true }
  before = after.text[..given.span.start].trim_end().last_bytes(4).lower_ascii()
  splits.is_before_requires(after)
    and given.atoms.count("C") > 0  // With none, it may be the end of a formula.
    and not (before.ends_with("in") or before == "from")
}

// Tells B2, C1 and Rg1 from C15H10O7 and CO2, which are formulas wherever they stand.
fn may_end_name(given: WrittenFormula, previous: Token) -> Bool {
  is_organic = ["H", "D", "O"].any(symbol => given.atoms.count(symbol) > 0)
  given.atoms.count("C") == 0 or not (is_organic or previous.kind is :calculated)
}

pub fn broken_formula() -> Unchecked {
  Unchecked { reason: "its formula can't be read, so write it in one piece, like C15H10O7·2H2O" }
}
