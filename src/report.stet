// The report: a line for each correction and flag, in the manuscript's order, and then the totals.
import printf
import scan
import ./refresh { Refreshed }

pub fn write(file_name: Str, text: Str, outcome: Refreshed, is_saved: Bool) -> Text {
  found = outcome.findings
  verb = if is_saved { "corrected" } else { "would correct" }
  var items = found.flags.map(flag => (flag.at, "FLAG: {flag.message}"))
  for correction in found.corrections {
    change = "{text[correction.span.start..correction.span.end]} -> {correction.replacement}"
    items.push((correction.span.start, "{verb} {correction.what}: {change}"))
  }

  items.sort_by(item => item.0)
  lines = scan.LineIndex(text)
  var report = ""
  for (at, message) in items {
    // A message quotes the manuscript, where a label may be wrapped over two lines.
    shown = printf.replace_control_chars(message.words().list().join(" "))
    report.add("{file_name}:{lines.line_at(at)}: {shown}\n")
  }

  totals = [
    outcome.entry_count.with_noun("entry", "entries"),
    found.corrections.size.with_noun("correction", "corrections"),
    found.flags.size.with_noun("flag", "flags"),
  ]
  "{report}{totals.join(", ")}\n"
}
