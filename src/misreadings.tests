// Text that's easy to misread. Each test is about a harm that a misreading would do.
import ./helpers { refreshed }

fn is_flagged_and_left(text: Str) -> Bool { refreshed(text).starts_with("{text}\n! not checked: ") }

test "a measurement that stands where the calculated value belongs is kept" {
  expect is_flagged_and_left(
    each(
      "[M+H]+ calcd for C15H11O7, 303.0502 by experiment",
      "[M+H]+ calcd for C15H11O7, 303.0502 observed, 303.0499 expected",
      "[M+H]+ calcd for C15H11O7 303.0502 (calcd 303.0499)",
      "m/z 303.0502 [M+H]+ calcd for C15H11O7; 285.0391 (water loss)",
      "m/z 303.0502 [M+H]+ (calcd for C15H11O7, 10.5 DBE)",
      "Calcd for C15H10O7: C, 59.50; H, 3.40 by experiment",
    )
  )
}
