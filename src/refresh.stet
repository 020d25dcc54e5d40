// Refreshes a whole manuscript.
import ./compounds
import ./corrections
import ./entries
import ./findings { Findings }
import ./review { ListedIon, Settings }
import ./sentences
import ./tokens { Token }

// The findings are in the manuscript's order, and their places refer to the text as it was.
pub data Refreshed { revised: List<u8>, findings: Findings, entry_count: Int }

pub fn refresh(text: Str, take settings: Settings) -> Refreshed {
  all = tokens.tokenize(text)
  declared = compounds.declared_in(all)
  settings.listed_ions = without_repeats(settings.listed_ions + labels_in(all))

  var found = Findings { flags: declared.flags }, entry_count = 0
  for sentence in sentences.split(text, all) {
    for entry in entries.find(sentence) {
      outcome = review.review(entry, declared, settings)
      found.corrections.extend(outcome.corrections)
      found.flags.extend(outcome.flags)
      entry_count += 1
    }
  }

  found.corrections.sort_by(correction => correction.span.start)
  found.flags.sort_by(flag => flag.at)
  Refreshed { revised: corrections.apply(text, found.corrections), findings: found, entry_count }
}

fn labels_in(all: [Token]) -> List<ListedIon> {
  all.filter_map(token => {
    :label(label) = token.kind else return none
    some(ListedIon { label: label.text, ion: try label.ion })
  })
}

// Keeps the first spelling of each ion.
fn without_repeats(listed: [ListedIon]) -> List<ListedIon> {
  var kept = List<ListedIon>()
  for next in listed {
    if not kept.any(earlier => earlier.ion == next.ion) { kept.push(next) }
  }

  kept
}
