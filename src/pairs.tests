import ./helpers { is_left_with_any_flag, not_checked, refreshed, unclear_roles }

test "whatever an analysis's words and layout, a bad carbon is flagged and kept" {
  words = each(
    "Anal. Calcd (found)",
    "Calcd. (Found) (%)",
    "Calcd / found",
    "Anal. (calcd/found)",
    "Anal. Calcd [found]",
    "Elemental analysis, calcd vs. found",
    "Anal. Calcd, found",
    "Anal. Calcd for C15H10O7 (found)",
  )
  element = each("C, ", "C ", "%C ", "C% ", "carbon ")
  values = each("59.61 (58.50)", "59.61/58.50", "59.61 [58.50]", "59.61% vs 58.50%", "60 (58)")
  text = "{words}{each("", " for C15H10O7")}: {element}{values}{each("", "; H, 3.34 (3.40)")}."
  expect is_left_with_any_flag(text)
}

test "values that aren't paired as the words say are left alone, with one flag" {
  text = each(
    "Calcd (found) for CH4: C, 11.11 (59.50); H, 3.40.",
    "Calcd (found): C, 11.11; H, 1.11 (3.40); O, 1.11 (37.00).",
    "Calcd (found): C, 11.11 (59.50); H, 1.11/3.40.",
    "Calcd (found): C, 11.11 (59.50); H, n/a; O, 1.11 (37.00).",
    "Calcd (found): C, 11.11 (59.50); N, – (0.12).",
    "Calcd (found): C, 11.11 (59.50); N, n.d. (0.12).",
    "Calcd/found: C, 11.11/59.50; N, –/0.12.",
    "Calcd (found): C, 11.11 (59.50) (59.55).",
    "Calcd (found): C, 11.11 (59.50, 59.55); H, 1.11 (3.40).",
    "Calcd/found: C, 11.11/59.50/59.55.",
    "Calcd/found: C, 11.11 (59.50).",
    "Found (calcd): C, 59.50; H, 3.40.",
    "Found (calcd): C, 59.50 (11.11); C, 59.55 (11.11).",
    "Found (calcd for CH4): C, 59.50 (11.11); H, 3.40 (1.11).",
    "Anal. Calcd for CH4: C, 59.50/11.11; H, 3.40/1.11.",
    "Anal. Calcd: C, 59.50 (11.11); H, 3.40 (1.11).",
    "Anal. Found: C, 59.50 (11.11); H, 3.40 (1.11).",
    "Anal. C, 59.50 (11.11); H, 3.40 (1.11).",
    "Anal. for CH4: C, 59.50/11.11.",
  )
  expect refreshed(text) == text + not_checked(unclear_roles)
}
