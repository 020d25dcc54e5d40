// Finds the statements in a sentence that can be checked against a composition.
import ./findings { Unchecked }
import ./mass_lines { Draft, MassLine }
import ./sentences { Sentence, Subject }

pub type Statement = mass_line(MassLine) | unreadable(Unchecked)

pub data Entry { at: Size, subject: Subject, statement: Statement }

pub fn find(sentence: Sentence) -> List<Entry> {
  all = sentence.tokens
  is_spectrum = all.any(token => token.kind is :mass_to_charge)
  has_label = all.any(token => token.kind is :label(_))
  var found = List<Entry>(), at: Size = 0

  while at < all.size {
    first = at
    var draft = Draft()
    while at < all.size and draft.accept(all, at) { at += 1 }
    if at == first { at += 1 }
    if not draft.is_data(is_spectrum, has_label) { continue }
    statement = Statement.mass_line(draft.finish()) catch problem { :unreadable(problem) }
    found.push(Entry { at: all[first].start, subject: sentence.subject, statement })
  }

  found
}
