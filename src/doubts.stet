// Why a value after "calcd" may not be the calculated one, and what would show that it is. Mass
// lines and analyses collect their doubts as they're read, and have them judged at the end.
import ./findings { Unchecked }
import ./pairs
import ./remarks
import ./tokens { Token }

// What an entry has besides its value after "calcd".
pub data Measurement {
  is_there: Bool,
  is_marked: Bool,        // By a word such as "found".
  is_near: Bool = false,  // To that value. Only a mass can be.
}

type Evidence = any_measurement | marked_measurement | near_measurement | nothing

// A doubtful value passes if it's right, and is otherwise flagged and left. An unclear entry is
// always flagged and left.
type Effect = doubtful_value | unclear_entry

pub table Doubt         | settled_by: Evidence | effect: Effect {
  // "found/calcd 303.0502/303.0499", "As calculated, it was at 303.0502"
  may_be_found          | :marked_measurement  | :unclear_entry
  // "calcd 303.0502 (found)"
  called_found          | :nothing             | :unclear_entry
  // "303.0499 calcd, 303.0502"
  keyword_follows_value | :nothing             | :unclear_entry
  // "303.0502 [M+H]+ calcd for C15H11O7; m/z 285.0391"
  may_be_next_peak      | :nothing             | :unclear_entry
  // "Calcd: C, 59.61 (59.50)", "Calcd: C, 59.61; C, 59.50"
  irregular_list        | :nothing             | :unclear_entry
  // "C 59.61 calcd, C 59.50", with no formula to part the two lists
  unmarked_list         | :marked_measurement  | :unclear_entry
  // "303.0499 calcd for [M+H]+, 303.0902 was determined". The first may be no measurement.
  words_in_clause       | :marked_measurement  | :doubtful_value
  // "calcd 303.0502 (calcd 303.0499)". The entry's only value may be its measurement.
  clause_goes_on        | :any_measurement     | :doubtful_value
  // "calcd 10.5 DBE", "calcd 285.0391 (water loss)"
  may_be_other_quantity | :near_measurement    | :doubtful_value
  // "calcd 303.0502 observed, 303.0499 expected"
  values_precede_words  | :nothing             | :doubtful_value
}

// Says whether the entry's calculated values stay in doubt, and fails if the entry is unclear.
pub fn remain(all: [Doubt], measurement: Measurement) -> Bool {
  unsettled = all.filter(doubt => not measurement.gives(doubt.settled_by))
  if unsettled.any(doubt => doubt.effect is :unclear_entry) { fail unclear_entry() }
  not unsettled.is_empty()
}

fn Measurement.gives(self, evidence: Evidence) -> Bool {
  match evidence {
    :any_measurement => @is_there
    :marked_measurement => @is_marked
    :near_measurement => @is_near
    :nothing => false
  }
}

pub fn unclear_entry() -> Unchecked {
  Unchecked { reason: "it isn't clear which values are calculated and which are measured" }
}

// Says whether the words around the calculation that begins here may lead to a measurement.
pub fn may_announce_found(all: [Token], at: Size) -> Bool {
  awaits_measurement(all[..at]) or is_aside(all[at..])
}

// Says whether a "found" is still waiting for its value. Then the number after the next "calcd" may
// be the measured one, as in "found/calcd 303.0502/303.0499".
fn awaits_measurement(before: [Token]) -> Bool {
  latest = before.find_last_where(token => {
    token.kind is :found | :calculated | :requires | :number(_) | :percentage(_)
  }) else return false

  is_about_formula = before.get(latest - 1)?.kind is some(:molecular_formula)
  before[latest].kind is :found and not is_about_formula
}

// Says whether the "calculated" that comes first is set off from what follows, as in "As
// calculated, …".
fn is_aside(rest: [Token]) -> Bool {
  [word, next, ..] = rest else return false
  word.kind is :calculated and word.follows_prose and next.gap is :comma
}

// Returns the doubts that come from what follows a calculation's last value, which is at `at`.
pub fn after_value(all: [Token], at: Size, text: Str, has_measurement: Bool) -> List<Doubt> {
  keyword = all[..at].last_where(token => token.kind is :calculated | :requires)
    else panic("a calculation has its keyword")

  var found = List<Doubt>()
  if is_called_found(all[at + 1..], has_measurement) { found.push(:called_found) }
  if remarks.follow(all[at], keyword, text) { found.push(:words_in_clause) }
  if clause_goes_on(all[at..]) { found.push(:clause_goes_on) }
  found
}

// The same, with two more that only a mass can have.
pub fn after_mass(all: [Token], at: Size, text: Str, has_measurement: Bool) -> List<Doubt> {
  var found = after_value(all, at, text, has_measurement)
  if found.has(:clause_goes_on) and all[at + 1].is_word and all[at + 1].gap is not :comma {
    found.push(:may_be_other_quantity)
  }

  if may_precede_words(all[at..]) { found.push(:values_precede_words) }
  found
}

// Says whether the clause of the value that comes first goes on with prose or another value.
//
// This isn't `remarks.follow`, which reads the text. Here another value counts, and so do the words
// of a stated error and a unit such as "g/mol". Words that make no token, such as "was determined",
// don't.
fn clause_goes_on(rest: [Token]) -> Bool {
  for token in rest[1..] {
    if token.follows_stop or token.depth < rest[0].depth { return false }
    if token.is_word or token.kind is :number(_) | :percentage(_) { return true }
    if token.gap is :comma and token.kind is :label(_) | :calculated { return false }
  }

  false
}

// Says whether two values may each come before their word, as in "303.0502 observed, 303.0499
// expected".
fn may_precede_words(rest: [Token]) -> Bool {
  [_, _, _, last, ..] = rest else return false
  ends_phrase(rest[1..]) and last.is_word and last.gap is :space
}

// Says whether a "found" among the tokens after a value describes that value, as in "303.0502
// [M+H]+ (found)". If the line has another measurement, the word has to be in the same phrase.
fn is_called_found(after: [Token], has_measurement: Bool) -> Bool {
  for at, token in after {
    if token.follows_stop { return false }
    if has_measurement and (token.gap is :comma or token.kind is :other) { return false }
    if token.kind is :found { return not has_own_value(after[at..]) }
    if token.kind is not :label(_) | :mass_to_charge | :formula(_) | :broken_formula | :other {
      return false
    }
  }

  false
}

fn is_set_off(token: Token) -> Bool { token.gap is :comma or token.follows_stop }

// Says whether the word that comes first introduces a value.
fn has_own_value(rest: [Token]) -> Bool {
  // In "303.0502 found, 303.0499 calcd", each word comes after its value.
  if ends_phrase(rest) and rest.size > 2 and ends_phrase(rest[2..]) { return false }
  next = rest[1..].first_where(token => token.kind is not :mass_to_charge | :label(_) | :formula(_))
  next?.kind is some(:number(_) | :percentage(_)) or pairs.read_words(rest) is not none
}

fn ends_phrase(rest: [Token]) -> Bool {
  rest[0].kind is :found | :calculated
    and rest[0].gap is :space
    and not rest[0].follows_stop
    and (rest.size == 1 or is_set_off(rest[1]) or rest[1].kind is :closing_bracket)
}
