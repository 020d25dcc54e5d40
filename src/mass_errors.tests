import ./helpers { not_checked, refreshed }

fn row(calculated: Str, found: Str, error: Str) -> Text {
  "| Calcd [M+H]+ | Found | ppm |\n|-|-|-|\n| {calculated} | {found} | {error} |"
}

test "an error follows the mass as it's now written, and keeps its decimals" {
  (found, given, right) = each(
    ("303.0502", "9", "1"),
    ("303.0502", "**+9.999** ppm", "**0.660** ppm"),
    ("303.0497", "1.0", "-1.0"),
    ("303.0497", "–9.9", "-1.0"),
    ("303.0497", "− 9.9", "−1.0"),
    ("303.0499", "−9", "0"),
  )
  expect refreshed(row("111.11", found, given)) == row("303.05", found, right)
}

test "a half rounds away from zero" {
  // These are 303.05, give or take exactly 2.5 ppm.
  (found, right) = each(("303.050757625", "3"), ("303.049242375", "-3"))
  expect refreshed(row("111.11", found, "9")) == row("303.05", found, right)
}

test "an error with the right value keeps its spelling" {
  (found, given) = each(("303.0502", "+1.0"), ("303.0496", "–1.0"), ("303.0499", "-0.0"))
  expect refreshed(row("111.1111", found, given)) == row("303.0499", found, given)
}

test "an error stays unless its mass is corrected and its measurement fits" {
  (calculated, found) = each(("303.0499", "303.0502"), ("111.1111", "303.0902"), ("111.1111", "–"))
  expect refreshed(row(calculated, found, "9.9")).starts_with(row("303.0499", found, "9.9"))
}

test "a minus counts anywhere in its own table, and nowhere else" {
  (below, right) = each(("\n| − | | |", "−1.0"), ("\n\n−", "-1.0"), ("\nA footnote's −", "-1.0"))
  expect refreshed(row("111.1111", "303.0496", "9.9") + below)
    == row("303.0499", "303.0496", right) + below
}

test "an error that can't be read leaves its row" {
  text = row("111.1111", "303.0502", each("<1", "±0.5", "0,7", "+-1"))
  expect refreshed(text) == text + not_checked("this row's \"ppm\" cell can't be read")
}

test "whatever another ppm column holds, it's kept, and doesn't stop its row" {
  cell = each("9.9", "<0.05", "[M+Na]+")
  text = row("111.1111", "303.0502", cell).replace("ppm", "LOD (ppm)")
  expect refreshed(text) == text.replace("111.1111", "303.0499")
}
