import ./helpers { is_flagged_and_left, pin, refreshed }

test "no part of a formula is rewritten as if it were all of it" {
  expect is_flagged_and_left(
    each("", pin) + each(
      "Found: C, 56.20; H, 3.80. C15H10O7,H2O requires C, 56.26; H, 3.78.",
      "Anal. for C15H10O7 2H2O, calcd: C, 53.26; H, 4.17.",
      "It had the molecular formula C<sub>15</sub>H<sub>10</sub>O<sub>7 </sub>by MS.",
      "It had the molecular formula C~15~H~9~^79^BrO~7~.",
      "It had the molecular formula C15H1oO7.",
      "C<sub>15 </sub>H<sub>10</sub>O<sub>7</sub> requires C, 59.61.",
    )
  )
}

// Quercetin's formula or a solvate's, in two parts that can't be read as one.
fn each_split_formula() -> Text {
  if each(true, false) {
    (head, tail) = each(("C15", "H10O7"), ("C₁₅H₁₀", "O₇"), ("C~15~H~10~", "O~7~"))
    return head + each(" ", "  ", "\u{a0}", "\n", "**", "<i>", "<sup>16</sup>", "(", "=") + tail
  }

  link = each(",", ", 2", ". 0.5 ", "+", " + ", "*", "・", " 2", "·x", "·1½", "·\n", "\n·")
  "C15H10O7" + link + each("H2O", "CH3OH", "HCl")
}

test "however a formula is split, its line is flagged and left" {
  line = each(
    "It had the molecular formula FORMULA.",
    "FORMULA requires C, 56.26.",
    "Found: C, 56.20. FORMULA requires C, 56.26.",
    "Anal. for FORMULA, calcd: C, 56.26.",
    "m/z 302.0424 [M]+ (FORMULA requires 302.0421).",
  )
  expect is_flagged_and_left(each("", pin) + line.replace("FORMULA", each_split_formula()))
}

test "however a declaration is split, nothing is corrected from a part of it" {
  declared = if each(true, false) { each_split_formula() } else { "C15H5O2 (OH)5" }
  text = "Compound 2 = {declared}. It had the molecular formula C9H9."
  expect refreshed(text).starts_with("{text}\n! compound 2 isn't declared as one plain formula")
}

test "what only follows a formula is no part of it" {
  after = each(
    ". 1H NMR",
    ", <sup>13</sup>C NMR",
    "\nUV (MeOH)",
    " (CH3OH)",
    ". H2O was added",
    "\nRb1 (1) was next",
    "\nIC50 3.2",
  )
  text = "Compound 1 = C15H10O7{after}. It had the molecular formula FORMULA{after}"
  expect refreshed(text.replace("FORMULA", "C15H9")) == text.replace("FORMULA", "C15H10O7")
}

test "a mixture of solvents is no broken formula" {
  expect refreshed("From CHCl3-MeOH; calcd C, 11.11") == "From CHCl3-MeOH; calcd C, 59.61"
}
