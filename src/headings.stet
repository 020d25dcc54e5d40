// What the heading of a table's column says.
import ./tokens

// These are too vague to mark a value in a sentence, but not to head a column.
const calculated_headings: List<Text> = ["theory", "theor", "theo", "required", "expected"]
const measured_headings: List<Text> = ["experiment", "expt", "meas"]

fn means_calculated(word: Str) -> Bool {
  tokens.keyword(word) is :calculated | :requires or calculated_headings.has(word)
}

fn means_measured(word: Str) -> Bool {
  tokens.keyword(word) is :found or measured_headings.has(word)
}

// Any other character ends a word, even a footnote's raised letter.
fn words_in(text: Str) -> List<Text> {
  text.lower_ascii().bytes.split_where(byte => not byte.is_letter()).map(word => word.utf8_lossy())
}

pub fn compares_values(header: Str) -> Bool {
  words = words_in(header)
  words.any(word => means_calculated(word)) and words.any(word => means_measured(word))
}
