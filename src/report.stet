// The report: a line for each correction and flag, in the manuscript's order, and then the totals.
import printf
import scan { LineIndex }
import ./corrections { Correction }
import ./findings { Flag }
import ./refresh { Refreshed }

// Something to tell the author, about a byte offset in the manuscript.
data Item { at: Size, message: Text }

pub fn write(file_name: Str, text: Str, outcome: Refreshed, is_saved: Bool) -> Text {
  // Every flag and every correction has its line.
  claim every flag in outcome.findings.flags {
    result.contains(flag_item(flag).line(file_name, LineIndex(text)))
  }

  claim every correction in outcome.findings.corrections {
    result.contains(correction_item(correction, text, is_saved).line(file_name, LineIndex(text)))
  }

  found = outcome.findings
  var items = found.flags.map(flag_item)
    + found.corrections.map(correction => correction_item(correction, text, is_saved))
  items.sort_by(item => item.at)
  listing(items, file_name, LineIndex(text)) + totals_line(outcome)
}

fn flag_item(flag: Flag) -> Item {
  claim result.at == flag.at and result.message == "FLAG: " + flag.message

  Item { at: flag.at, message: "FLAG: {flag.message}" }
}

fn correction_item(correction: Correction, text: Str, is_saved: Bool) -> Item {
  verb = if is_saved { "corrected" } else { "would correct" }
  change = "{text[correction.span.start..correction.span.end]} -> {correction.replacement}"
  Item { at: correction.span.start, message: "{verb} {correction.what}: {change}" }
}

fn listing(items: [Item], file_name: Str, lines: LineIndex) -> Text {
  claim every item in items { result.contains(item.line(file_name, lines)) }

  var report = ""
  for item in items { report.add(item.line(file_name, lines)) }

  report
}

fn Item.line(self, file_name: Str, lines: LineIndex) -> Text {
  // A line has all the words of its message.
  claim result.ends_with(printf.replace_control_chars(@one_line()) + "\n")

  shown = printf.replace_control_chars(@one_line())
  "{file_name}:{lines.line_at(@at)}: {shown}\n"
}

// A message quotes the manuscript, where a label may be wrapped over two lines.
fn Item.one_line(self) -> Text {
  claim result == @message.word_list().join(" ")

  @message.words().list().join(" ")
}

fn totals_line(outcome: Refreshed) -> Text {
  found = outcome.findings
  totals = [
    outcome.entry_count.with_noun("entry", "entries"),
    found.corrections.size.with_noun("correction", "corrections"),
    found.flags.size.with_noun("flag", "flags"),
  ]
  "{totals.join(", ")}\n"
}
