// Finds the statements in a sentence that can be checked against a composition.
import ./analyses { Analysis }
import ./clues { Clues }
import ./doubts
import ./findings { Unchecked }
import ./formula_tokens
import ./hydrates
import ./mass_lines { MassLine }
import ./pairs
import ./sentences { Sentence, Subject }
import ./shared_calculations
import ./tokens { Token, uses_between }
import ./written { WrittenFormula }

pub type Statement =
  | mass_line(MassLine)
  | analysis(Analysis)
  | molecular_formula(WrittenFormula)
  | unreadable(Unchecked)

pub spec fn Statement.uses(self, at: Int) -> Int {
  match self {
    :mass_line(line) => line.uses(at)
    :analysis(analysis) => analysis.uses(at)
    :molecular_formula(given) => given.span.uses(at)
    :unreadable(_) => 0
  }
}

pub spec fn Statement.is_measured_at(self, at: Int) -> Bool {
  match self {
    :mass_line(line) => line.measured is some(given) and given.span.uses(at) == 1
    :analysis(analysis) => any (_, given) in analysis.measured { given.span.uses(at) == 1 }
    :molecular_formula(_) | :unreadable(_) => false
  }
}

pub fn Statement.has_measurement(self) -> Bool {
  match self {
    :mass_line(line) => line.measured is not none
    :analysis(analysis) => not analysis.measured.is_empty()
    :molecular_formula(_) | :unreadable(_) => false
  }
}

pub data Entry {
  at: Size,
  subject: Subject,
  is_pinned: Bool,
  statement: Statement,
  rival: Text? = none,
}

// A position in a sentence, with what has been passed on the way there.
type Reader {
  all: [Token],
  text: Str,
  clues: Clues,
  at: Size = 0,
  has_analysis: Bool = false,
  lacks_measurement: Bool = false,  // The last mass line had only a calculated value.
  after_found: Size? = none,        // A number here may be a repeat of the last "found" value.
  after_analysis: Size? = none,     // Where the last analysis that could be read ended.
  has_spare_label: Bool = false,    // One was passed over, for want of a value beside it.
  has_spare_mass: Bool = false,     // One was passed over, for want of a label.
  run_size: Int = 0,                // How many ions there have been since the last calculation.
}

// A statement has only the values of the tokens that were passed, and each of them once.
spec fn Reader.took(self, statement: Statement?, earlier: Reader) -> Bool {
  taken = statement else return true
  every byte: Int {
    taken.uses(byte) <= uses_between(@all, earlier.at, @at, byte)
  }
}

pub fn find(sentence: Sentence, text: Str) -> List<Entry> {
  claim every byte: Int {
    result.sum(entry => entry.statement.uses(byte)) <= sentence.uses(byte)
  }

  all = sentence.tokens[..]
  var found = List<Entry>()
  var reader = Reader { all, text, clues: Clues.of(sentence) }

  while all.get(reader.at) is some(first) {
    invariant every byte: Int {
      found.sum(entry => entry.statement.uses(byte)) <= uses_between(all, 0, reader.at, byte)
    }

    statement = reader.read_statement() else continue
    found.push(Entry {
      at: first.start,
      subject: sentence.subject,
      is_pinned: sentence.is_pinned,
      statement,
      rival: sentence.rival,
    })
  }

  found
}

// Moves on by at least one token, and returns none if what it passed was prose.
fn Reader.read_statement(edit self) -> Statement? {
  claim identical(@all, old @all) and old @at <= @at
  claim @took(result, old self)

  (if @read_molecular_formula() is some(statement) {
    some(statement)
  } else if analyses.read(@all, @at, @text) is some(draft) {
    @take_analysis(draft)
  } else if @after_analysis == @at and @all[@at].kind is :element(_) {
    // The list broke off, as in "C, 59.50; H; 4.40".
    @at += 1
    fail Unchecked { reason: "an element of this analysis has no value that can be read" }
  } else if @shared_calculation(mass_lines.Draft()) is some(size) {
    (@at, @run_size, @lacks_measurement) = (@at + size, 0, false)
    fail Unchecked { reason: "several ions share one calculation, so give each its own" }
  } else {
    @read_mass_line()
  }) catch problem {
    some(Statement.unreadable(problem))
  }
}

fn Reader.read_molecular_formula(edit self) -> Statement? {
  if @all[@at].kind is not :molecular_formula { return none }

  // Skips the verb in "was found to be", which marks no measurement.
  next = if @all.get(@at + 1)?.kind is some(:found) { @at + 2 } else { @at + 1 }
  if @all.get(next)?.kind is some(:broken_formula) {
    @at = next + 1
    fail formula_tokens.broken_formula()
  }

  some(:formula(given)) = @all.get(next)?.kind else return none

  // With a label right after it, the formula may be the ion's.
  if @all.get(next + 1) is some(after) and after.kind is :label(_) and after.gap is :space {
    return none
  }

  @at = next + 1
  hydrates.refuse_drying_formula(given, @clues.has_percentage)

  // The words introduce it even if the compound's number or a verb comes between.
  is_introduced = given.bracket != :round and @all[next].gap is not :opening_bracket
  :molecular_formula(WrittenFormula { ..given, is_introduced })
}

fn Reader.take_analysis(edit self, draft: analyses.Draft) -> Statement? {
  @at = draft.end
  has_keyword_next = @all.get(@at)?.kind is some(:calculated | :found)
  if draft.may_be_prose(@clues.compares) and not has_keyword_next and not @has_analysis {
    return none
  }

  @has_analysis = true
  analysis = draft.finish(@clues)
  @after_analysis = @at
  :analysis(analysis)
}

// Returns the size of a calculation that begins here, if it has several masses and follows several
// ions, of which `draft` may be the last.
fn Reader.shared_calculation(self, draft: mass_lines.Draft) -> Size? {
  if @run_size_after(draft) >= 2 { shared_calculations.size_at(@all, @at) } else { none }
}

fn Reader.run_size_after(self, draft: mass_lines.Draft) -> Int {
  if draft.says_calculated { 0 } else if draft.has_ion() { @run_size + 1 } else { @run_size }
}

fn Reader.read_mass_line(edit self) -> Statement? {
  claim identical(@all, old @all) and old @at <= @at
  claim if succeeds { @took(result, old self) }

  first = @at
  var draft = mass_lines.Draft()
  while @at < @all.size
      and analyses.read(@all, @at, @text) is none
      and @shared_calculation(draft) is none
      and draft.accept(@all, @at, @text) {
    invariant every byte: Int { draft.uses(byte) <= uses_between(@all, first, @at, byte) }

    proof tokens.next_token_adds_its_uses(@all, @at)
    @at += 1
  }

  if @at == first { @at += 1 }
  @run_size = @run_size_after(draft)
  may_be_measurement = draft.is_bare_number() and (@lacks_measurement or @after_found == first)
  is_data = draft.is_data(@clues) and (draft.is_marked() or not @clues.is_in_cell)
  if not may_be_measurement and not is_data {
    @refuse_unread_analysis(first)
    @refuse_parted_ion(draft)
    return none
  }

  @lacks_measurement = false
  if draft.says_found { @after_found = @at }
  line = draft.finish()
  @lacks_measurement = line.measured is none
  :mass_line(line)
}

// An analysis that says what was calculated and what was found is never passed over.
fn Reader.refuse_unread_analysis(edit self, start: Size) {
  if not @clues.compares or not analyses.is_announced(@all, start, @clues.has_ions()) { return }
  @at += pairs.list_size(@all[@at..])
  fail if @clues.solvation.is_undotted(own: none) {
    hydrates.undotted()
  } else {
    doubts.unclear_entry()
  }
}

// Nor are a label and a mass with prose between them, as in "320.1 corresponded to [M+H]+".
fn Reader.refuse_parted_ion(edit self, passed: mass_lines.Draft) {
  if passed.has_label() { @has_spare_label = true }
  if passed.has_mass() { @has_spare_mass = true }
  if not (@has_spare_label and @has_spare_mass) { return }
  (@has_spare_label, @has_spare_mass) = (false, false)
  fail Unchecked { reason: "an ion's label and its mass have to be side by side" }
}
