// If no byte is read twice, then none of a formula or a calculated value is in a measurement or a
// label.
part of refresh

import ../span { Span }

spec fn measured_uses(entry: Entry, at: Int) -> Int {
  if entry.statement.is_measured_at(at) { 1 } else { 0 }
}

proof fn theory_is_apart(reading: Reading, at: Int) {
  require reading.uses(at) <= 1
  claim every entry in reading.entries {
    every span: Span {
      if review.is_theoretical(span, entry.statement) and span.uses(at) == 1 {
        not reading.is_measurement_or_label(at)
      }
    }
  }

  prove every entry in reading.entries {
    entry.statement.uses(at) >= measured_uses(entry, at) and every span: Span {
      if review.is_theoretical(span, entry.statement) {
        entry.statement.uses(at) >= span.uses(at) + measured_uses(entry, at)
      }
    }
  }
}
