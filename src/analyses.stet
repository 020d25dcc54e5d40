// Reads an elemental analysis, such as "Calcd for C15H10O7: C, 59.61; H, 3.33. Found: C, 59.50;
// H, 3.40". Either half may come first, or be missing.
import ./findings { Unchecked }
import ./tokens { Number, Percentage, Token }
import ./values { Calculated, Measured }
import ./written { WrittenFormula }

// Each value is paired with its element.
pub data Analysis {
  formula: WrittenFormula?,
  weight: Calculated?,  // As in "C15H10O7 (302.24)".
  calculated: List<(Text, Calculated)>,
  measured: List<(Text, Measured)>,
}

// The parts that were found, which may or may not make an analysis.
pub type Draft {
  pub readonly end: Size,  // The position of the first token after it.
  formula: WrittenFormula? = none,
  weight: Number? = none,
  calculated: List<Percentage> = [],
  measured: List<Percentage> = [],
  says_found: Bool = false,
  is_unclear: Bool = false,
}

// Returns none if no list of percentages begins at this token.
pub fn read(all: [Token], start: Size) -> Draft? {
  var draft = Draft { end: start }
  draft.measured = draft.read_percentages(all, start)
  draft.read_found(all)
  draft.read_calculation(all)
  draft.read_found(all)
  if draft.end == start { return none }

  // The lists may not be what they seem, as in "C, 59.61 (59.50)" or "C, 59.50 (found)".
  draft.is_unclear = match all.get(draft.end)?.kind {
    some(:number(_)) => true
    some(:found) => not draft.says_found
    else => not draft.says_found
      and (values.awaits_measurement(all[..start]) or values.is_aside(all[start..]))
  }

  draft
}

// Moves the end only if there's a percentage at `from`.
fn Draft.read_percentages(edit self, all: [Token], from: Size) -> List<Percentage> {
  var found = List<Percentage>()
  while all.get(from + found.size)?.kind is some(:percentage(next)) {
    found.push(next)
    @end = from + found.size
  }

  found
}

fn Draft.read_found(edit self, all: [Token]) {
  if not @measured.is_empty() { return }
  skipped = match tokens.kinds(all[@end..], 2) {
    [:found, ..] => 1
    [:closing_bracket, :found] => 2
    else => return
  }

  @measured = @read_percentages(all, @end + skipped)
  @says_found = not @measured.is_empty()
}

fn Draft.read_calculation(edit self, all: [Token]) {
  if all.get(@end)?.kind is not some(:calculated | :formula(_)) { return }
  (given, weight, skipped): (WrittenFormula?, Number?, Int) = match tokens.kinds(all[@end..], 4) {
    [:calculated, :formula(found), :number(number), :closing_bracket]
        | [:formula(found), :number(number), :closing_bracket, :calculated | :requires] => {
      (some(found), some(number), 4)
    }
    [:calculated, :formula(found), ..] | [:formula(found), :calculated | :requires, ..] => {
      (some(found), none, 2)
    }
    [:calculated, ..] => (none, none, 1)
    else => return
  }

  @calculated = @read_percentages(all, @end + skipped)
  if not @calculated.is_empty() { (@formula, @weight) = (given, weight) }
}

// One element and a number with nothing else may be a chemical shift, as in "δ H 7.26".
pub fn Draft.is_lone_value(self) -> Bool {
  @measured.size == 1 and @calculated.is_empty() and not @says_found
}

// `has_solvate` says whether the sentence has a solvate's formula anywhere.
pub fn Draft.finish(self, has_solvate: Bool) -> Analysis {
  is_unmarked = not @measured.is_empty() and not @says_found and @formula is none
  has_repeats = Set.of(@calculated.map(given => given.element)).size < @calculated.size
  if @is_unclear or is_unmarked or has_repeats { fail values.unclear_roles() }
  if has_solvate and @formula is none {
    fail Unchecked { reason: "it isn't clear whether the analysis is of the solvate" }
  }

  Analysis {
    formula: @formula,
    weight: @weight.map(number => Calculated.from(number)),
    calculated: @calculated.map(given => (given.element, Calculated.from(given.number))),
    measured: @measured.map(given => (given.element, Measured.from(given.number))),
  }
}
