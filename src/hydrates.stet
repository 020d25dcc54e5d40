// Notices that a sample is called a hydrate, whether or not its formula says so.

// With these before it, the word names a sugar or a dry solid.
const other_prefixes: List<Text> = ["carbo", "de", "an", "un", "non", "non-"]

// Says whether the text has a word such as "hydrate", "hemihydrates" or "hydrated".
pub fn is_named_in(text: Str) -> Bool {
  lower = text.lower_ascii()
  var rest = lower[..]
  while rest.cut_text("hydrate") is (before, some(after)) {
    if not other_prefixes.any(prefix => before.ends_with(prefix)) { return true }
    rest = after
  }

  false
}
