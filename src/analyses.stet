// Reads an elemental analysis, such as "Calcd for C15H10O7: C, 59.61; H, 3.33. Found: C, 59.50;
// H, 3.40". Either half may come first, or be missing, or the two may be given in pairs.
import ./clues { Clues }
import ./doubts { Doubt, Measurement }
import ./formula_tokens
import ./hydrates
import ./numbers { Number }
import ./pairs
import ./percentages { Percentage }
import ./rows { Row }
import ./span { part_uses }
import ./tokens { Token, uses_between }
import ./values { Calculated, Measured }
import ./written { WrittenFormula }

// Each value is paired with its element.
pub data Analysis {
  formula: WrittenFormula?,
  weight: Calculated?,  // As in "C15H10O7 (302.24)".
  calculated: List<(Text, Calculated)>,
  measured: List<(Text, Measured)>,
}

// How many of an analysis's formula and values have the byte at this offset.
pub spec fn Analysis.uses(self, at: Int) -> Int {
  part_uses(@formula?.span, at)
    + part_uses(@weight?.span, at)
    + @calculated.sum(given => given.1.span.uses(at))
    + @measured.sum(given => given.1.span.uses(at))
}

// The parts that were found, which may or may not make an analysis.
pub type Draft {
  pub readonly end: Size,  // The position of the first token after it.
  pub readonly formula: WrittenFormula? = none,
  weight: Number? = none,
  pub readonly calculated: List<Percentage> = [],
  measured: List<Percentage> = [],
  says_found: Bool = false,
  doubts: List<Doubt> = [],
}

spec fn list_uses(listed: [Percentage], at: Int) -> Int {
  listed.sum(given => given.number.span.uses(at))
}

pub spec fn Draft.uses(self, at: Int) -> Int {
  part_uses(@formula?.span, at)
    + part_uses(@weight?.span, at)
    + list_uses(@calculated, at)
    + list_uses(@measured, at)
}

// A draft gains only the values of the tokens that it passes, and each of them once.
spec fn Draft.grew_from(self, earlier: Draft, all: [Token]) -> Bool {
  earlier.end <= @end and every at: Int {
    @uses(at) <= earlier.uses(at) + uses_between(all, earlier.end, @end, at)
  }
}

// Returns none if no list of percentages begins at this token.
pub fn read(all: [Token], start: Size, text: Str) -> Draft? {
  claim if result is some(whole) { whole.grew_from(Draft { end: start }, all) }

  if read_paired(all, start) is some(paired) { return paired }

  var draft = Draft { end: start }
  draft.measured = draft.read_percentages(all, start)
  draft.read_found(all)
  draft.read_calculation(all, text)
  draft.read_found(all)
  if draft.end == start { return none }

  if doubts.may_announce_found(all, start) or all.get(draft.end)?.kind is some(:found) {
    draft.doubts.push(:may_be_found)
  }

  if not draft.measured.is_empty() and draft.formula is none { draft.doubts.push(:unmarked_list) }

  // With no words for the order of a pair, either value may be the measured one.
  has_pairs = (draft.calculated + draft.measured).any(given => given.partner is not none)
  if has_pairs or all.get(draft.end)?.kind is some(:number(_)) or draft.has_repeats() {
    draft.doubts.push(:irregular_list)
  }

  draft
}

fn Draft.has_repeats(self) -> Bool {
  Set.of(@calculated.map(given => given.element)).size < @calculated.size
}

// Reads "calcd (found) for C15H10O7: C, 59.61 (58.50)". It takes the whole list even if that can't
// be read, so that no part of it is corrected by itself.
fn read_paired(all: [Token], start: Size) -> Draft? {
  claim if result is some(whole) { whole.grew_from(Draft { end: start }, all) }

  var draft = Draft { end: start, says_found: true }

  // Later in a sentence, a formula before the words may be a solvent's.
  if is_at_opening(all, start) { draft.read_formula(all) }
  words = try pairs.read_words(all[draft.end..])
  draft.end += words.size
  if draft.formula is none { draft.read_formula(all) }

  listed = all[draft.end..].first_items(pairs.list_size(all[draft.end..]))
  if listed.is_empty() { return none }
  prove identical(listed, all[draft.end..draft.end + listed.size])
  proof tokens.uses_of_slice(all, draft.end, draft.end + listed.size)
  draft.end += listed.size
  if words.order is some(order) and order.split(listed) is some(found) {
    draft.calculated = found.map(pair => pair.calculated)
    draft.measured = found.map(pair => pair.measured)
  }

  // The list may go on with a value that has no pair, as in "N, – (0.12)".
  goes_on = all.get(draft.end)?.kind is some(:number(_) | :element(_))
  if draft.measured.is_empty() or goes_on or draft.has_repeats() {
    draft.doubts.push(:irregular_list)
  }

  draft
}

// A table's headings leave no doubt about which values were found.
pub fn Draft.of_row(row: Row) -> Draft {
  claim every at: Int { result.uses(at) <= row.uses(at) }

  var draft = Draft { end: 0, says_found: true }
  for value in row.values {
    match value {
      :formula(given, _) => draft.formula = given
      :calculated_percentage(given) => draft.calculated.push(given)
      :measured_percentage(given) => draft.measured.push(given)
      else => {}
    }
  }

  draft
}

fn is_at_opening(all: [Token], at: Size) -> Bool { at == 0 or all[at - 1].kind is :analysis }

fn Draft.read_formula(edit self, all: [Token]) {
  claim @grew_from(old self, all)

  some(:formula(given)) = all.get(@end)?.kind else return
  (@formula, @end) = (given, @end + 1)
  if tokens.kinds(all[@end..], 2) is [:number(weight), :closing_bracket] {
    (@weight, @end) = (weight, @end + 2)
  }
}

// Says whether the words here begin an analysis, even if no percentage can be read after them.
// `has_ions` is true if the sentence has a label or "m/z", whose values may be in pairs too.
pub fn is_announced(all: [Token], at: Size, has_ions: Bool) -> Bool {
  if all[at].kind is not :calculated | :found { return false }
  is_introduced = match all.get(at - 1)?.kind {
    some(:analysis) => true
    some(:formula(_)) => is_at_opening(all, at - 1)
    some(:element(symbol)) => is_usual_element(symbol) and not all[at].follows_prose
    else => false
  }

  if is_introduced { return true }

  words = pairs.read_words(all[at..]) else return false
  next = all.get(at + words.size) else return false
  not has_ions
    and all[at].gap is not :opening_bracket
    and (next.gap is :comma or next.kind is :formula(_))
}

// Other symbols often stand for something else, as D and S do in crystal data.
fn is_usual_element(symbol: Str) -> Bool { symbol is "C" | "H" | "N" }

// Moves the end only if there's a percentage at `from`.
fn Draft.read_percentages(edit self, all: [Token], from: Size) -> List<Percentage> {
  claim identical(self, Draft { ..old self, end: @end })
  claim @end == if result.is_empty() { old @end } else { from + result.size }
  claim every at: Int {
    list_uses(result, at) <= uses_between(all, from, from + result.size, at)
  }

  var found = List<Percentage>()
  while all.get(from + found.size)?.kind is some(:percentage(next)) {
    proof tokens.next_token_adds_its_uses(all, from + found.size)
    found.push(next)
    @end = from + found.size
  }

  found
}

fn Draft.read_found(edit self, all: [Token]) {
  claim @grew_from(old self, all)

  if not @measured.is_empty() { return }
  skipped = match tokens.kinds(all[@end..], 2) {
    [:found, ..] => 1
    [:closing_bracket, :found] => 2
    else => return
  }

  @measured = @read_percentages(all, @end + skipped)
  @says_found = not @measured.is_empty()
}

fn Draft.read_calculation(edit self, all: [Token], text: Str) {
  claim @grew_from(old self, all)

  proof tokens.next_token_adds_its_uses(all, @end)
  proof tokens.next_token_adds_its_uses(all, @end + 1)
  proof tokens.next_token_adds_its_uses(all, @end + 2)
  if all.get(@end)?.kind is not some(:calculated | :formula(_) | :broken_formula) { return }
  (given, weight, skipped): (WrittenFormula?, Number?, Int) = match tokens.kinds(all[@end..], 4) {
    [:calculated, :formula(found), :number(number), :closing_bracket]
        | [:formula(found), :number(number), :closing_bracket, :calculated | :requires] => {
      (some(found), some(number), 4)
    }
    [:calculated, :formula(found), ..] | [:formula(found), :calculated | :requires, ..] => {
      (some(found), none, 2)
    }
    [:calculated, :broken_formula, ..] | [:broken_formula, :calculated | :requires, ..] => {
      (none, none, 2)
    }
    [:calculated, ..] => (none, none, 1)
    else => return
  }

  @calculated = @read_percentages(all, @end + skipped)
  if @calculated.is_empty() { return }
  (@formula, @weight) = (given, weight)
  @doubts = doubts.after_value(all, @end - 1, text, not @measured.is_empty())
}

// One element and a number with nothing else may be a chemical shift, as in "δ H 7.26", and a whole
// number in brackets may be an uncertainty. `compares` is true if the sentence says both
// "calculated" and "found".
pub fn Draft.may_be_prose(self, compares: Bool) -> Bool {
  if not @calculated.is_empty() or @says_found { return false }
  first = @measured[0]
  if compares and not first.is_shift and is_usual_element(first.element) { return false }
  partner = first.partner else return @measured.size == 1
  first.is_shift or (partner.pairing is :brackets and not partner.number.text.has('.'))
}

// Tells an analysis from "calculated P = 0.03" and "δ calcd C 156.4".
fn Draft.is_surely_analysis(self, says_analysis: Bool) -> Bool {
  says_analysis
    or @formula is not none
    or @calculated.any(given => given.element == "C" and not given.is_shift)
}

// Tells an element from the next quantity, as in "H, 3.34; Rf 0.35".
fn Draft.may_report(self, symbol: Str) -> Bool {
  symbol is "C" | "H" | "N" | "O" | "S" | "P" | "F" | "Cl" | "Br" | "I"
    or (@formula is some(given) and given.atoms.count(symbol) > 0)
}

pub fn Draft.finish(self, clues: Clues) -> Analysis {
  claim if succeeds {
    every at: Int { result.uses(at) == @uses(at) }
  }

  if clues.solvation.is_undotted(@formula) { fail hydrates.undotted() }
  if clues.has_broken_formula and @formula is none { fail formula_tokens.broken_formula() }
  measurement = Measurement { is_there: not @measured.is_empty(), is_marked: @says_found }
  is_doubtful = doubts.remain(@doubts, measurement) or not @is_surely_analysis(clues.says_analysis)
  if @formula is none {
    clues.solvation.refuse_possible_solvate(has_calculation: not @calculated.is_empty())
  }

  weight = @weight.map(number => Calculated.from(number))
  calculated = @calculated.map(given => {
    (given.element, Calculated.from(given.number, is_doubtful or not @may_report(given.element)))
  })

  measured = @measured.map(given => (given.element, Measured.from(given.number)))
  prove every index, given in calculated { given.1.span == @calculated[index].number.span }
  prove every index, given in measured { given.1.span == @measured[index].number.span }

  prove every at: Int {
    measured.sum(given => given.1.span.uses(at)) == list_uses(@measured, at)
  }

  Analysis { formula: @formula, weight, calculated, measured }
}
