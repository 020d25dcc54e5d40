// Groups tokens into sentences, and works out which compound each is about. A row of a table that's
// read is one sentence.
import ./hydrates { Solvation }
import ./mentions { Mention }
import ./notation
import ./rows { Row }
import ./tokens { Cell, Token }

pub type Subject = unnamed | one(Text) | several(Text, Text)

pub data Sentence {
  subject: Subject,
  tokens: List<Token>,  // Without the mentions, unless it's a row.
  is_pinned: Bool,      // A comment in it gives the subject, as <!-- compound 1 --> does.
  solvation: Solvation,
  is_in_cell: Bool = false,
  // Another compound that a row or a cell names, which may be its real subject.
  rival: Text? = none,
}

pub spec fn Sentence.uses(self, at: Int) -> Int { @tokens.sum(token => token.kind.value_uses(at)) }

spec fn Subject.allows_only(self, name: Text) -> Bool { self is :unnamed or self == :one(name) }

fn Subject.including(self, names: [Text]) -> Subject {
  // A compound is the subject only if no other has been named.
  claim if result is :one(only) {
    @allows_only(only) and every name in names { name == only }
  }

  first = match self {
    :unnamed => names.first() else return :unnamed
    :one(name) => name
    :several(_, _) => return self
  }

  if names.first_where(name => name != first) is some(second) {
    :several(first, second)
  } else {
    :one(first)
  }
}

pub fn split(text: Str, all: [Token]) -> List<Sentence> {
  // No value is in two sentences.
  claim every at: Int {
    result.sum(sentence => sentence.uses(at)) <= all.sum(token => token.kind.value_uses(at))
  }

  var found = List<Sentence>(), section = Subject.unnamed, running = Subject.unnamed, start = 0
  var survey = hydrates.Survey()
  for end in 1..=all.size {
    invariant 0 <= start <= all.size and every at: Int {
      found.sum(sentence => sentence.uses(at))
        <= all[..start].sum(token => token.kind.value_uses(at))
    }

    if end < all.size and not ends_at(text, all, start, end) { continue }

    (whole, opener, body) = (all[start..end], all[start], all[start + 1..end])
    row = row_in(body)
    kept = kept_tokens(body, is_row: row is not none)

    // Without this step, the proof needs a long search.
    prove every at: Int {
      all[..start].sum(token => token.kind.value_uses(at))
          + kept.sum(token => token.kind.value_uses(at))
        <= all[..end].sum(token => token.kind.value_uses(at))
    }

    start = end

    named =
      body.filter_map(token => if token.kind is :mention(mention) { some(mention) } else { none })
    inherited: Subject = match opener.kind {
      :prose_row(compound) => :one(compound)
      :block_start(:heading) => :unnamed
      _ if changes_subject(text, opener, body, named) => :unnamed
      :block_start(:paragraph) => section
      else => running
    }

    running = inherited.including(named.flat_map(mention => mention.names))
    if opener.kind is :block_start(:heading) { section = running }
    if section is not :unnamed and named.last() is some(last) and last.may_be_heading {
      section = section.including(last.names)
    }

    pins = named.filter(mention => mention.role is :pin).flat_map(mention => mention.names)
    subject = match row?.compound {
      some(own) => own.including(pins)
      none if not pins.is_empty() => Subject.unnamed.including(pins)
      none => if row is none { running } else { section }
    }

    solvation = survey.note(whole, subject, text, end: all.get(end)?.start else text.size)
    found.push(Sentence {
      subject,
      tokens: kept,
      is_pinned: not pins.is_empty(),
      solvation,
      rival: if row is some(given) and given.compound is none and pins.is_empty() {
        rival_of(section, body, text)
      } else {
        none
      },
    })
  }

  for edit sentence in found { survey.complete(edit sentence.solvation, sentence.subject) }

  found
}

pub fn row_in(body: [Token]) -> Frozen<Row>? {
  if body.first() is some(token) and token.kind is :row(row) { row } else { none }
}

fn ends_at(text: Str, all: [Token], start: Size, end: Size) -> Bool {
  if all[start + 1].kind is :row(_) { return all[end].kind is :block_start(:paragraph) }
  starts_with_break(text, all[end..]) and not is_in_found_list(all, end)
}

// A row needs them all, for its cells to be split in their turn.
fn kept_tokens(body: [Token], is_row: Bool) -> List<Token> {
  claim every at: Int {
    result.sum(token => token.kind.value_uses(at)) <= body.sum(token => token.kind.value_uses(at))
  }

  body.filter(token => is_row or token.kind is not :mention(_) | :sentence_end)
}

// Returns the sentences in those of a row's cells that have no role.
pub fn in_cells(row: Sentence, text: Str) -> List<Sentence> {
  claim every at: Int {
    result.sum(sentence => sentence.uses(at))
      <= row.tokens[1..].sum(token => token.kind.value_uses(at))
  }

  all = row.tokens[1..]
  var found = List<Sentence>(), start = 0
  for end in 1..=all.size {
    invariant 0 <= start <= all.size and every at: Int {
      found.sum(sentence => sentence.uses(at))
        <= all[..start].sum(token => token.kind.value_uses(at))
    }

    if end < all.size and all[end].kind is not :cell(_) { continue }
    found.append(in_cell(all[start..end], row, text))
    start = end
  }

  found
}

fn in_cell(all: [Token], row: Sentence, text: Str) -> List<Sentence> {
  claim every at: Int {
    result.sum(sentence => sentence.uses(at)) <= all.sum(token => token.kind.value_uses(at))
  }

  :cell(Cell { end, is_prose: true }) = all[0].kind else return []
  rival = if row.is_pinned { none } else { row.rival else rival_of(row.subject, all, text) }
  var found = split(text[..end], all)
  for edit sentence in found {
    sentence.is_in_cell = true
    sentence.solvation = row.solvation
    sentence.subject = row.subject
    sentence.rival = rival
    sentence.is_pinned = row.is_pinned
  }

  found
}

// Returns another compound that's named as in "rutin (2)", or that opens a cell. One that's only
// referred to, as in "glucoside of **1**", doesn't count.
fn rival_of(subject: Subject, all: [Token], text: Str) -> Text? {
  for at, token in all {
    :mention(mention) = token.kind else continue
    if text[token.start] != '(' and all.get(at - 1)?.kind is not some(:cell(_)) { continue }
    if mention.names.first_where(name => subject != :one(name)) is some(other) { return other }
  }

  none
}

// A full stop doesn't part the two halves of "Calcd … . Found …".
fn starts_with_break(text: Str, rest: [Token]) -> Bool {
  if rest[0].kind is :block_start(_) | :prose_row(_) { return true }
  if rest[0].kind is not :sentence_end { return false }
  after = tokens.kinds(rest[1..], 2)
  if after is not [:found | :calculated, ..] | [:formula(_) | :broken_formula, :requires] {
    return true
  }

  text[rest[0].start..rest[1].start].bytes.any(byte => byte.is_letter())  // "The calculated …"
}

// Nor does one that was typed for a semicolon, as in "Found: C, 59.50. H, 3.40".
fn is_in_found_list(all: [Token], at: Size) -> Bool {
  symbol: Text = match tokens.kinds(all[at..], 2) {
    [:sentence_end, :percentage(next)] => next.element
    [:sentence_end, :element(next)] => next
    else => return false
  }

  opener = all[..at].find_last_where(token => token.kind is not :percentage(_)) else return false
  symbol is "H" | "N" | "O" | "S" and opener < at - 1 and all[opener].kind is :found
}

// Says whether a sentence opens with a compound, or opens a line with a title.
fn changes_subject(text: Str, opener: Token, body: [Token], named: [Mention]) -> Bool {
  first = named.first() else return false
  starts_line = notation.without_emphasis(text[..body[0].start]).ends_with("\n")
  if starts_line and first.role is :title { return true }

  // A small letter shows that the full stop was an abbreviation's, and "As for" may compare.
  letters = text.bytes[opener.start..body[0].start + 1].filter(byte => byte.is_letter())
  goes_on = opener.kind is :sentence_end and letters.first() is some('a'..='z')
  body[0].kind is :mention(_) and not goes_on and not letters.starts_with("As")
}
