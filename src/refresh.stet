// Refreshes a whole manuscript.
part proofs/refresh

import ./compounds { Compounds }
import ./corrections
import ./entries { Entry }
import ./findings { Findings }
import ./review { ListedIon, Settings }
import ./row_entries
import ./rows
import ./sentences { Sentence }
import ./tables
import ./tokens { Token }

// The findings are in the manuscript's order, and their places refer to the text as it was.
pub data Refreshed { revised: List<u8>, findings: Findings, entry_count: Int }

// All that a manuscript was found to say.
data Reading {
  entries: List<Entry>,
  declared: Compounds,
  ions: List<ListedIon>,
  tokens: ProofOnly<List<Token>>,
}

// A label counts even if it's in prose, or in a line that can't be read.
spec fn Reading.is_measurement_or_label(self, at: Int) -> Bool {
  (any entry in @entries { entry.statement.is_measured_at(at) })
    or any token in @tokens { token.kind is :label(label) and label.span.uses(at) == 1 }
}

// How many formulas, calculated values, measurements and labels have the byte at this offset.
spec fn Reading.uses(self, at: Int) -> Int {
  @entries.sum(entry => entry.statement.uses(at)) + @tokens.sum(token => token.kind.label_uses(at))
}

pub fn refresh(text: Str, settings: Settings) -> Refreshed {
  // Every entry is reviewed, no flag is lost, and just the entries' corrections are made.
  claim if read(text) returns whole and whole.reviews(settings) returns reviewed {
    result.entry_count == whole.entries.size
      and is_permutation(
        result.findings.flags,
        whole.declared.flags + reviewed.flat_map(one => one.flags),
      )
      and is_permutation(result.findings.corrections, reviewed.flat_map(one => one.corrections))
  }

  claim result.revised == corrections.apply(text, result.findings.corrections)

  // Every byte of each measurement and each label is kept.
  claim if read(text) returns whole {
    made = result.findings.corrections
    every at in 0..text.size {
      if whole.is_measurement_or_label(at) {
        corrections.is_untouched(at, made)
          and result.revised.get(corrections.moved(at, made)) == text[at]
      }
    }
  }

  reading = read(text)
  reviews = reading.reviews(settings)
  var found = Findings {
    corrections: reviews.flat_map(one => one.corrections),
    flags: (copy reading.declared.flags) + reviews.flat_map(one => one.flags),
  }

  // After the sort, this step would need a long search.
  prove every correction in found.corrections {
    any entry in reading.entries { review.is_theoretical(correction.span, entry.statement) }
  }

  found.corrections.sort_by(correction => correction.span.start)
  found.flags.sort_by(flag => flag.at)

  prove every at in 0..text.size {
    every correction in found.corrections {
      correction.span.uses(at) == 0 or not reading.is_measurement_or_label(at)
    }
  } by {
    theory_is_apart(reading, at)
  }

  revised = corrections.apply(text, found.corrections)
  Refreshed { revised, findings: found, entry_count: reading.entries.size }
}

fn read(text: Str) -> Reading {
  // No table, and no entry in a sentence, is dropped, and the declarations are the manuscript's.
  claim identical(result.tokens, rows.tokenize(text, tables.find(text)))
  claim identical(result.declared, compounds.declared_in(rows.tokenize(text, tables.find(text))))
  claim identical(
    result.entries,
    entries_in(text, sentences.split(text, rows.tokenize(text, tables.find(text))))
      + tables.unread_entries(tables.find(text)),
  )

  // No byte is read twice, in one entry or in two.
  claim every at: Int { result.uses(at) <= 1 }

  all_tables = tables.find(text)
  all = rows.tokenize(text, all_tables)
  (declared, ions) = (compounds.declared_in(all), without_repeats(labels_in(all)))
  found = entries_in(text, sentences.split(text, all)) + tables.unread_entries(all_tables)
  prove every at: Int {
    found.sum(entry => entry.statement.uses(at)) <= all.sum(token => token.kind.value_uses(at))
  }

  Reading { entries: found, declared, ions, tokens: proof_only(all) }
}

fn entries_in(text: Str, split: [Sentence]) -> List<Entry> {
  claim identical(result, split.flat_map(sentence => entries_of(sentence, text)))
  claim every at: Int {
    result.sum(entry => entry.statement.uses(at)) <= split.sum(sentence => sentence.uses(at))
  }

  var found = List<Entry>()
  for done, sentence in split {
    invariant every at: Int {
      found.sum(entry => entry.statement.uses(at)) <= split[..done].sum(earlier => earlier.uses(at))
    }

    found.append(entries_of(sentence, text))
  }

  found
}

fn entries_of(sentence: Sentence, text: Str) -> List<Entry> {
  claim every at: Int {
    result.sum(entry => entry.statement.uses(at)) <= sentence.uses(at)
  }

  match sentences.row_in(sentence.tokens) {
    some(row) => row_entries.find(row, sentence, text)
    none => entries.find(sentence, text)
  }
}

fn Reading.reviews(self, settings: Settings) -> List<Findings> {
  claim result.size == @entries.size
  claim every at, entry in @entries {
    identical(result[at], review.review(entry, @declared, @with_own_ions(settings)))
  }

  completed = @with_own_ions(settings)
  @entries.map(entry => review.review(entry, @declared, completed))
}

fn Reading.with_own_ions(self, settings: Settings) -> Settings {
  claim identical(result, Settings { ..settings, listed_ions: result.listed_ions })

  Settings { ..settings, listed_ions: without_repeats(settings.listed_ions + @ions) }
}

fn labels_in(all: [Token]) -> List<ListedIon> {
  all.filter_map(token => {
    :label(label) = token.kind else return none
    some(ListedIon { label: label.text, ion: try label.ion })
  })
}

// Keeps the first spelling of each ion.
fn without_repeats(listed: [ListedIon]) -> List<ListedIon> {
  var kept = List<ListedIon>()
  for next in listed {
    if not kept.any(earlier => earlier.ion == next.ion) { kept.push(next) }
  }

  kept
}
