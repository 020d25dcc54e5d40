// What the author is told.
import ./corrections { Correction }

// Something that needs the author's attention, at a byte offset in the manuscript.
pub data Flag { at: Size, message: Text }

// Why a line can be neither corrected nor checked.
pub data Unchecked { reason: Text }

pub data Findings { corrections: List<Correction> = [], flags: List<Flag> = [] }

pub spec fn Findings.is_unchecked(self) -> Bool {
  @corrections.is_empty() and @flags is [flag] and flag.message.starts_with("not checked: ")
}
