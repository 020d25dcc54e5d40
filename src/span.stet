// A stretch of the manuscript, in bytes.
import scan { Scanner }

pub data Span { start: Size, end: Size } where start <= end

pub fn Span.since(start: Size, input: Scanner) -> Span { Span { start, end: input.offset() } }

pub fn Span.of(self, text: Str) -> Str { text[@start..@end] }

// Turns a span in a piece of the manuscript, which begins at `by`, into one in the whole.
pub fn Span.shifted(self, by: Size) -> Span { Span { start: @start + by, end: @end + by } }

// The same, for a span that only proofs can read.
pub spec fn Span.placed_in(self, piece: Span) -> Span {
  Span { start: min(piece.start + @start, piece.end), end: min(piece.start + @end, piece.end) }
}

// 1 if the byte at this offset is in the span, so that a sum says how many spans it's in.
pub spec fn Span.uses(self, at: Int) -> Int {
  if @start <= at < @end { 1 } else { 0 }
}

// The same, for what a scanner has passed.
pub spec fn passed(before: Scanner, after: Scanner, at: Int) -> Int {
  if before.offset() <= at < after.offset() { 1 } else { 0 }
}

// The same, for a part that may be missing.
pub spec fn part_uses(span: Span?, at: Int) -> Int {
  if span is some(given) { given.uses(at) } else { 0 }
}

// A reader may give up and go back, but never to before where it began.
pub spec fn is_onward(before: Scanner, after: Scanner) -> Bool {
  before.text.size == after.text.size and before.offset() <= after.offset()
}
