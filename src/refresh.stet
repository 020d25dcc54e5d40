// Refreshes a whole manuscript.
import ./compounds { Compounds }
import ./corrections
import ./entries { Entry }
import ./findings { Findings }
import ./review { ListedIon, Settings }
import ./sentences
import ./tokens { Token }

// The findings are in the manuscript's order, and their places refer to the text as it was.
pub data Refreshed { revised: List<u8>, findings: Findings, entry_count: Int }

// All that a manuscript was found to say.
data Reading { entries: List<Entry>, declared: Compounds, ions: List<ListedIon> }

pub fn refresh(text: Str, settings: Settings) -> Refreshed {
  // Every entry is reviewed, no flag is lost, and just the entries' corrections are made.
  claim if read(text) returns whole and whole.reviews(settings) returns reviewed {
    result.entry_count == whole.entries.size
      and is_permutation(
        result.findings.flags,
        whole.declared.flags + reviewed.flat_map(one => one.flags),
      )
      and is_permutation(result.findings.corrections, reviewed.flat_map(one => one.corrections))
  }

  claim result.revised == corrections.apply(text, result.findings.corrections)

  reading = read(text)
  reviews = reading.reviews(settings)
  var found = Findings {
    corrections: reviews.flat_map(one => one.corrections),
    flags: reading.declared.flags + reviews.flat_map(one => one.flags),
  }

  found.corrections.sort_by(correction => correction.span.start)
  found.flags.sort_by(flag => flag.at)
  revised = corrections.apply(text, found.corrections)
  Refreshed { revised, findings: found, entry_count: reading.entries.size }
}

fn read(text: Str) -> Reading {
  all = tokens.tokenize(text)
  (declared, ions) = (compounds.declared_in(all), without_repeats(labels_in(all)))
  Reading { entries: sentences.split(text, all).flat_map(entries.find), declared, ions }
}

fn Reading.reviews(self, settings: Settings) -> List<Findings> {
  claim result.size == @entries.size
  claim every at, entry in @entries {
    identical(result[at], review.review(entry, @declared, @with_own_ions(settings)))
  }

  completed = @with_own_ions(settings)
  @entries.map(entry => review.review(entry, @declared, completed))
}

fn Reading.with_own_ions(self, settings: Settings) -> Settings {
  claim identical(result, Settings { ..settings, listed_ions: result.listed_ions })

  Settings { ..settings, listed_ions: without_repeats(settings.listed_ions + @ions) }
}

fn labels_in(all: [Token]) -> List<ListedIon> {
  all.filter_map(token => {
    :label(label) = token.kind else return none
    some(ListedIon { label: label.text, ion: try label.ion })
  })
}

// Keeps the first spelling of each ion.
fn without_repeats(listed: [ListedIon]) -> List<ListedIon> {
  var kept = List<ListedIon>()
  for next in listed {
    if not kept.any(earlier => earlier.ion == next.ion) { kept.push(next) }
  }

  kept
}
