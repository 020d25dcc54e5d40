import ./formula
import ./helpers { is_flagged_and_left, is_left_with_any_flag, refreshed }

test "other quantities aren't overwritten as percentages" {
  expect is_flagged_and_left(
    each(
      "Found: C, 59.50; H, 3.40. C15H10O7 requires C, 59.61; H, 3.34%; Rf 0.35.",
      "The difference was significant (calculated P = 0.03).",
      "DFT gave δ calcd C 156.4, found C 156.1.",
    )
  )
}

fn each_symbol_except(left_out: Str) -> Text {
  symbols = formula.periodic_table.words().map(word => "{word}")
  each(symbols.filter(symbol => not left_out.words().has(symbol)))
}

test "without carbon, only a formula or \"Anal.\" makes a symbol's number a percentage" {
  quantity = each_symbol_except("C") + each(" = 0.35", " 0.35")
  expect is_flagged_and_left("It had a calculated {quantity}.")
}

test "a quantity after an analysis is kept, unless analyses report its symbol" {
  symbol = each_symbol_except("C H N O S P F Cl Br I")
  expect is_flagged_and_left("Found: C, 59.50. C15H10O7 requires C, 59.61; {symbol} 0.35.")
}

test "an analysis of one element, or of a metal, is still corrected" {
  (text, right) = each(
    ("Anal. Calcd: H, THEORY.", "3.34"),
    ("Compound 2 = C15H9NaO7. Calcd for C15H9NaO7: Na, THEORY.", "7.09"),
  )
  expect refreshed(text.replace("THEORY", "1.11")) == text.replace("THEORY", right)
}

test "a found percentage after a slip in its list isn't passed over" {
  expect is_flagged_and_left("Calcd for C15H10O7: C, 59.61; H, 3.34. Found: C, 59.50; H; 4.40.")
}

test "a wrong last percentage is flagged, whatever marks are around its element" {
  before = each("; ", ", ", ". ", ": ", " ", " and ", "\n")
  after = each(", ", "; ", ". ", " – ", ", **", "% ", " (", ",, ", " ≈ ")
  text = "{each("", "Calcd: C, 59.61; H, 3.34. ")}Found: C, 59.50{before}H{after}4.40."
  expect is_left_with_any_flag(text)
}

test "an analysis that goes element by element is flagged" {
  text = each("Anal. C: calcd 59.61, found 58.50.", "H, found 4.40%, calcd 3.34%.")
  expect is_flagged_and_left(text)
}
