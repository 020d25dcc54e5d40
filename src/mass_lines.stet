// Reads one ion's line, such as "m/z 303.0502 [M+H]+ (calcd for C15H11O7, 303.0499)". Journals put
// its parts in many orders, so this takes them as they come, until one repeats or prose resumes.
import ./clues { Clues }
import ./doubts { Doubt, Measurement }
import ./findings { Unchecked }
import ./hydrates
import ./ion { Ion }
import ./labels { Label }
import ./mass_errors { StatedError }
import ./masses { Amount }
import ./numbers { Number }
import ./span { part_uses }
import ./tokens { Token }
import ./values { Calculated, Measured }
import ./written { Owner, WrittenFormula }

pub data MassLine {
  label: Text,
  ion: Ion,
  formula: WrittenFormula?,
  owner: Owner = :ion,  // Of the formula. Only in a table may it be the compound's.
  calculated: Calculated?,
  measured: Measured?,
  error: Frozen<StatedError>? = none,  // Only a table's is read.
}

// How many of a line's formula and values have the byte at this offset.
pub spec fn MassLine.uses(self, at: Int) -> Int {
  in_measured = if @measured is some(given) { given.span.uses(at) } else { 0 }
  part_uses(@formula?.span, at)
    + part_uses(@calculated?.span, at)
    + in_measured
    + part_uses(@error?.span, at)
}

// The parts that were found, which may or may not make a line.
pub type Draft {
  label: Label? = none,
  formula: WrittenFormula? = none,
  calculated: Number? = none,
  measured: Number? = none,
  says_mass_to_charge: Bool = false,
  pub readonly says_calculated: Bool = false,
  pub readonly says_found: Bool = false,
  has_two_labels: Bool = false,
  doubts: List<Doubt> = [],
}

pub spec fn Draft.uses(self, at: Int) -> Int {
  part_uses(@formula?.span, at) + part_uses(@calculated?.span, at) + part_uses(@measured?.span, at)
}

pub fn Draft.new() -> Draft { Draft {} }

// Takes the token at `at` if it belongs to this line, and says whether it did.
pub fn Draft.accept(edit self, all: [Token], at: Size, text: Str) -> Bool {
  // A token is given at most one role.
  claim every byte: Int {
    @uses(byte) <= (old self).uses(byte) + if result { all[at].kind.value_uses(byte) } else { 0 }
  }

  after = all[at + 1..]
  if @awaits_calculated() and @may_introduce_measurement(all, at) { @doubts.push(:may_be_found) }
  if @awaits_calculated() and @may_be_next_peak(all[at]) { @doubts.push(:may_be_next_peak) }
  match all[at].kind {
    :mass_to_charge => @says_mass_to_charge = true
    :molecular_formula if @awaits_calculated() => {}
    :label(label) if @label is none and not @is_next_label(all[at..]) => @label = label
    :label(label) if @is_second_label(all, at) => {
      @has_two_labels = @has_two_labels or label.ion != @label?.ion
    }
    :formula(found) if @formula is none and @is_ion_formula(all, at) => @formula = found
    :formula(found) if found.is_introduced and @awaits_calculated() and @has_solvent() => {
      @formula = found
    }
    :calculated if not @says_calculated => @begin_calculation(all, at)
    :requires if not @says_calculated and (@formula is not none or @label is not none) => {
      @begin_calculation(all, at)
    }
    :number(number) if @awaits_calculated() => {
      @calculated = number
      @doubts.append(doubts.after_mass(all, at, text, @measured is not none))
    }
    :number(number) if @measured is none and (@says_found or not @says_calculated) => {
      @measured = number
    }
    :found if @measured is none and not @awaits_calculated() and leads_to_number(after) => {
      @says_found = true
    }
    :closing_bracket if @measured is none and after.first()?.kind is some(:found) => {}
    else => {
      if @doubt_at_end(all, at) is some(doubt) { @doubts.push(doubt) }
      return false
    }
  }

  true
}

fn Draft.awaits_calculated(self) -> Bool { @says_calculated and @calculated is none }

fn Draft.has_solvent(self) -> Bool { @formula is some(given) and given.may_be_solvent() }

fn Draft.is_calculated(self, token: Token) -> Bool { @calculated?.span.start == token.start }

// "Calculated" doesn't describe the number in "as calculated, the [M+H]+ peak was at 303.0502", and
// may not in "calcd for [M+H]+; m/z 303.0502".
fn Draft.may_introduce_measurement(self, all: [Token], at: Size) -> Bool {
  token = all[at]
  touches_keyword = all[at - 1].kind is :calculated | :requires and token.gap is :space
  token.follows_prose
    or (token.kind is :mass_to_charge and @measured is none and not touches_keyword)
}

// The calculated value may have been left out, as in "303.0502 [M+H]+ calcd for C15H11O7; m/z
// 285.0391" or "… and 285.0391".
fn Draft.may_be_next_peak(self, token: Token) -> Bool {
  is_listed = token.follows_prose and token.gap is :comma
  @measured is not none and match token.kind {
    :mass_to_charge => is_listed or token.follows_stop
    :number(_) => is_listed
    else => false
  }
}

fn Draft.begin_calculation(edit self, all: [Token], at: Size) {
  @says_calculated = true
  if doubts.may_announce_found(all, at) { @doubts.push(:may_be_found) }
  if at > 0 and not @says_found and describes_number_before(all[at - 1..]) {
    @doubts.push(:keyword_follows_value)
  }
}

// The word does in "303.0499 calcd, 303.0502 by experiment".
fn describes_number_before(rest: [Token]) -> Bool {
  [before, word, after, ..] = rest else return false
  before.kind is :number(_) and word.gap is :space and after.gap is :comma
}

// In "285, [M+Na]+ 325", the label goes with the number after it.
fn Draft.is_next_label(self, rest: [Token]) -> Bool {
  [label, next, ..] = rest else return false
  @measured is not none
    and not @awaits_calculated()
    and label.gap is :comma
    and next.kind is :number(_)
    and next.gap is :space
}

// In "[M+H]+ calcd 303.0499, found 303.0502 [M+H]+", the label is given again, and has to agree.
fn Draft.is_second_label(self, all: [Token], at: Size) -> Bool {
  starts_line = all.get(at + 1)?.kind is some(:calculated) and all[at + 1].gap is :space
  @says_found
    and @measured?.span.start == all[at - 1].start
    and all[at].gap is not :comma
    and not starts_line
}

// A formula that's only near a line may be a solvent or a loss, so it has to touch the calculation.
fn Draft.is_ion_formula(self, all: [Token], at: Size) -> Bool {
  if @awaits_calculated() { return true }
  if @says_calculated {
    return @is_calculated(all[at - 1]) and all[at].gap is not :comma
  }

  match tokens.kinds(all[at + 1..], 2) {
    [:requires, ..] => true
    [:calculated, ..] => @label is not none
    [:label(_), :requires | :calculated] => {
      all[at + 1].gap is :space and all[at].kind is :formula(found) and found.bracket != :round
    }
    else => false
  }
}

fn leads_to_number(rest: [Token]) -> Bool {
  next = rest.first_where(token => token.kind is not :mass_to_charge | :label(_))
  next is some(token) and token.kind is :number(_)
}

// The token that ends the line may suggest that its "calculated" value was measured, as in "calcd
// for C15H11O7, 325.0321 [M+Na]+", where the real one was left out.
fn Draft.doubt_at_end(self, all: [Token], at: Size) -> Doubt? {
  if at == 0 or not @is_calculated(all[at - 1]) { return none }
  match all[at].kind {
    :label(_) if all[at].gap is not :comma => :may_be_next_peak
    :found if not @says_found => :called_found
    else => none
  }
}

// Says whether this is mass data, and not prose that happens to have a number or a label in it.
pub fn Draft.is_data(self, clues: Clues) -> Bool {
  if @label is not none {
    return clues.is_spectrum or @says_calculated or @measured is not none
  }

  if @says_calculated and (@formula is not none or (clues.is_spectrum and @has_mass())) {
    return true
  }

  (clues.has_ions() or @says_calculated or @says_found)
    and (is_accurate_mass(@measured) or is_accurate_mass(@calculated))
}

// Says whether this is an ion's label or its mass, or both.
pub fn Draft.has_ion(self) -> Bool {
  @label is not none or is_accurate_mass(@measured) or (@says_mass_to_charge and @is_bare_number())
}

// Says whether this is just a number, of a size that a mass might have.
pub fn Draft.is_bare_number(self) -> Bool {
  @label is none and @measured is some(number) and number.text.cut('.').0.size >= 3
}

pub fn Draft.is_marked(self) -> Bool { @label is not none or @says_calculated or @says_found }

pub fn Draft.has_label(self) -> Bool { @label is not none }

// A whole number of four digits is more often a year.
pub fn Draft.has_mass(self) -> Bool {
  @is_bare_number()
    and @measured is some(number)
    and (number.text.size == 3 or number.text.has('.'))
}

fn is_accurate_mass(number: Number?) -> Bool {
  given = number else return false
  (whole, decimals) = given.text.cut('.')
  whole.size >= 2 and (decimals?.size else 0) >= 3
}

// In daltons. It's enough for a mass that was calculated with a hydrogen too few.
const max_near_gap: Amount = 2

fn Draft.measurement(self) -> Measurement {
  is_near = @measured?.figure is some(found)
    and @calculated?.figure is some(given)
    and (found.value - given.value).abs() <= max_near_gap
  Measurement { is_there: @measured is not none, is_marked: @says_found, is_near }
}

pub fn Draft.finish(self) -> MassLine {
  claim if succeeds {
    every at: Int { result.uses(at) == @uses(at) }
  }

  label = @label else {
    value = (@measured else @calculated)?.text else "the calculation"
    fail Unchecked { reason: "{value} has no ion label beside it" }
  }

  read = label.ion else fail Unchecked { reason: "the label {label.text} can't be read" }
  if @has_two_labels {
    fail Unchecked { reason: "the line for {label.text} has another label too" }
  }

  is_doubtful = doubts.remain(@doubts, @measurement())
  if @awaits_calculated() {
    fail Unchecked { reason: "the calculation for {label.text} can't be read" }
  }

  if @calculated is none and @measured is none {
    fail Unchecked { reason: "{label.text} has no value beside it" }
  }

  if @formula is some(found) { hydrates.refuse_solvated_ion(found, label.text) }

  MassLine {
    label: label.text,
    ion: read,
    formula: @formula,
    calculated: @calculated.map(number => Calculated.from(number, is_doubtful)),
    measured: @measured.map(number => Measured.from(number)),
  }
}
