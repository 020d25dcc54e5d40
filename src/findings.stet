// What the author is told.
import ./corrections { Correction }

// Something that needs the author's attention, at a byte offset in the manuscript.
pub data Flag { at: Size, message: Text }

pub fn Flag.not_checked(at: Size, reason: Str) -> Flag {
  Flag { at, message: "not checked: {reason}" }
}

// Why a line can be neither corrected nor checked.
pub data Unchecked { reason: Text }

pub data Findings { corrections: List<Correction> = [], flags: List<Flag> = [] }

// An entry is left as it was, and its last flag says so.
pub spec fn Findings.is_left(self) -> Bool {
  @corrections.is_empty()
    and @flags.last() is some(flag)
    and flag.message.starts_with("not checked: ")
}

pub spec fn Findings.is_unchecked(self) -> Bool { @is_left() and @flags.size == 1 }
