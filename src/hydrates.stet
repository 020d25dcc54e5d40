// Keeps the analysis of a hydrate, or of another solvate, from being corrected to the dry
// compound's. Only what follows a dot in the analysis's own formula is counted, so any other sign
// of a solvate gets it flagged and left.
import ./atoms { Atoms }
import ./findings { Unchecked }
import ./notation
import ./sentences { Subject }
import ./tokens { Token }
import ./written { WrittenFormula }

// What's known about the sample of a sentence or a row.
pub type Solvation {
  written_start: Size,         // Where it begins for a reader, who goes on past the stop of "m.p."
  says_hydrate: Bool = false,  // Anywhere in what begins there.
  has_solvate: Bool = false,   // After a dot in one of its formulas.
  has_dotted_water: Bool = false,
  has_bracketed_water: Bool = false,
  forms_solvate: Bool = false,  // Some sentence gives its subject a solvate.
}

pub fn undotted() -> Unchecked {
  Unchecked { reason: "write the hydrate's formula with a dot, like C15H10O7·2H2O" }
}

// Says whether an analysis with this formula, or with none, is of a hydrate with no water after a
// dot. Bracketed water in its own formula is left for `refuse_drying_analysis`.
pub fn Solvation.is_undotted(self, own: WrittenFormula?) -> Bool {
  if own is some(given) { return @says_hydrate and not given.has_dotted_water() }
  (@says_hydrate and not @has_dotted_water) or (@has_bracketed_water and not @has_solvate)
}

// This is for an analysis with no formula of its own. Found values by themselves may go with a
// calculation in another sentence.
pub fn Solvation.refuse_possible_solvate(self, has_calculation: Bool) {
  if @has_solvate or (@forms_solvate and not has_calculation) {
    fail Unchecked { reason: "it isn't clear whether the analysis is of the solvate" }
  }
}

// Bracketed water may be part of the compound, and then no correction drops it.
pub fn refuse_drying_analysis(own: WrittenFormula?, compound: Atoms) {
  if own is some(given) and given.has_bracketed_water and given.atoms != compound {
    fail undotted()
  }
}

// If a formula beside an analysis lost its water, the next run would take that analysis for the dry
// compound's.
pub fn refuse_drying_formula(given: WrittenFormula, is_beside_percentage: Bool) {
  if given.has_bracketed_water and is_beside_percentage { fail undotted() }
}

pub fn refuse_solvated_ion(given: WrittenFormula, label: Str) {
  if not given.solvates.is_empty() {
    fail Unchecked { reason: "the formula for {label} has a part after a dot" }
  }
}

// Collects what sentences say about each other's samples.
pub type Survey {
  written_start: Size = 0,
  hydrate_starts: Set<Size> = Set(),
  solvated: Set<Subject> = Set(),
}

pub fn Survey.new() -> Survey { Survey {} }

// Takes each sentence in turn, with its opener first. `end` is where its text ends.
pub fn Survey.note(
  edit self,
  sentence: [Token],
  subject: Subject,
  text: Str,
  end: Size,
) -> Solvation {
  opener = sentence[0]
  if not is_abbreviation_stop(text, opener) { @written_start = opener.start }
  if is_named_in(text[opener.start..end]) { @hydrate_starts.add(@written_start) }

  var found = Solvation { written_start: @written_start }
  for token in sentence {
    if token.kind is :formula(given) { found.add(given) }
    if token.kind is :row(row) and row.formula() is some(given) { found.add(given) }
  }

  if found.has_solvate { @solvated.add(subject) }
  found
}

// Adds what the other sentences say, once they've all been noted.
pub fn Survey.complete(self, edit solvation: Solvation, subject: Subject) {
  solvation.says_hydrate = @hydrate_starts.has(solvation.written_start)
  solvation.forms_solvate = @solvated.has(subject)
}

fn Solvation.add(edit self, given: WrittenFormula) {
  if not given.solvates.is_empty() { @has_solvate = true }
  if given.has_dotted_water() { @has_dotted_water = true }
  if given.has_bracketed_water { @has_bracketed_water = true }
}

// As in "Anal. For", "m.p. 314" or "(dec.)".
fn is_abbreviation_stop(text: Str, token: Token) -> Bool {
  if token.kind is not :sentence_end { return false }
  notation.without_emphasis(text[..token.start]).last_bytes(4).lower_ascii() is "anal" | "elem"
    or text[token.start + 1..].trim_start().get(0)
      is some('a'..='z' | '0'..='9' | ',' | ';' | ':' | ')')
}

// With these before it, the word names a sugar or a dry solid.
const other_prefixes: List<Text> = ["carbo", "de", "an", "un", "non", "non-"]

// Says whether the text has a word such as "hydrate", "hemihydrates" or "hydrated".
fn is_named_in(text: Str) -> Bool {
  lower = text.lower_ascii()
  var rest = lower[..]
  while rest.cut_text("hydrate") is (before, some(after)) {
    if not other_prefixes.any(prefix => before.ends_with(prefix)) { return true }
    rest = after
  }

  false
}
