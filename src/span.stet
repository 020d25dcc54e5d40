// A stretch of the manuscript, in bytes.
import scan { Scanner }

pub data Span { start: Size, end: Size } where start <= end

pub fn Span.since(start: Size, input: Scanner) -> Span { Span { start, end: input.offset() } }
