import ./helpers {
  expect_corrected, is_flagged_and_left, is_left_with_any_flag, not_checked, pin, refreshed,
  undotted_hydrate,
}

test "wherever a sentence names a hydrate, its analysis is left with one flag" {
  name =
    each("hydrate", "Hemihydrate", "*DIHYDRATE*", "1.5-hydrate", "trihydrates", "hydrated form")
  analysis = each(
    "calcd C, 53.26",
    "Anal. Calcd for C15H10O7: C, 53.26. Found: C, 53.11",
    "*Anal.* For C21H20O12 (338.27), calcd C, 53.26",
    "Elem. Anal. Calcd (found): C, 53.26 (59.50)",
    "Found: C, 59.50",
  )
  text = each(
    "The NAME gave ANALYSIS.",
    "Quercetin NAME (1): m.p. 314 °C (dec.),\nANALYSIS.",
    "ANALYSIS (as its NAME).",
    "ANALYSIS; it was approx. a NAME <!-- compound 1 -->.",
  )
    .replace("NAME", name)
    .replace("ANALYSIS", analysis)
  expect refreshed(text) == text + not_checked(undotted_hydrate)
}

test "a named hydrate's flag comes before any other doubt about its analysis" {
  text = each(
    "Anal. Calcd for the dihydrate: C, 53.26; H, 4.17. Found: C, 53.11; H, 4.20.",
    "The dihydrate gave calcd C, 53.26; N, n.d.",
    "The dihydrate of rutin (2) gave calcd C, 53.26.",
  )
  expect refreshed(text) == text + not_checked(undotted_hydrate)
}

test "only water after a dot excuses the word \"hydrate\"" {
  text = each(
    "The dihydrate gave Anal. Calcd for FORMULA: C, 48.08. Found: C, 48.00.",
    "The dihydrate of FORMULA gave calcd C, 48.08.",
  ).replace("FORMULA", "C15H10O7" + each("·HCl", "·CH3OH", "·H2O2", "·0H2O"))
  expect refreshed(text) == text + not_checked(undotted_hydrate)
}

test "a hydrate is corrected wherever its water follows a dot" {
  text = "The dihydrate gave calcd for C15H10O7{each("·HCl·2H2O", "·2H₂O·HCl", "·HCl·(H2O)2")}: C, "
  expect refreshed(text + "11.11") == text + "48.08"
}

test "however water is bracketed, an analysis doesn't lose it" {
  water = each("(H2O)", "(H₂O)₂", "[H~2~O]~2~", "(OH<sub>2</sub>)2", "(H2O)2·HCl")
  analysis = each(
    "Calcd for FORMULA: C, 53.26. Found: C, 59.50.",
    "Found: C, 53.11. FORMULA requires C, 53.26.",
    "Calcd (found) for FORMULA: C, 53.26 (53.11).",
  )
  text = each("", pin) + analysis.replace("FORMULA", each("C15H10O7", "C21H20O12") + water)
  expect refreshed(text) == text + not_checked(undotted_hydrate)
}

test "water in brackets is kept at the start of a formula too" {
  text = "Calcd for {each("(H2O)", "[H₂O]₂")}C15H10O7: C, 56.26. Found: C, 56.20."
  expect refreshed(text) == text + not_checked(undotted_hydrate)
}

test "bracketed water counts even if its formula is apart from the calculation" {
  water = each("(H2O)2", "(2H2O)", " (2 H2O)", " (H2O)", "(H2O)0.5", " (·½H2O)", "[2H₂O]")
  analysis = each(
    "Needles of FORMULA gave calcd C, 53.26.",
    "Anal. for FORMULA, calcd C, 53.26.",
    "It had the molecular formula FORMULA, calcd C, 53.26.",
    "Calcd: C, 53.26 for FORMULA. Found: C, 59.50.",
  )
  expect is_flagged_and_left(analysis.replace("FORMULA", "C15H10O7{water}"))
}

test "other water, and other words with \"hydrate\" in them, don't hold an analysis back" {
  (text, right) = each(
    ("Free of Carbohydrates, it gave calcd C, THEORY.", "59.61"),
    ("The dehydrated solid, an anhydrate, gave calcd C, THEORY.", "59.61"),
    ("It formed a hydrate. Anal. Calcd for C15H10O7: C, THEORY.", "59.61"),
    ("Calcd for C15H10O7: C, THEORY. It formed a hydrate.", "59.61"),
    ("UV (H2O) 370 nm; Anal. Calcd: C, THEORY.", "59.61"),
    ("Calcd for C15H5O2(OH)5: C, THEORY.", "59.61"),
    ("Compound 2 = C15H14O9. Calcd for C15H10O7(H2O)2: C, THEORY.", "53.26"),
    ("The hydrate had m/z 303.0502 [M+H]+ (calcd THEORY).", "303.05"),
  )
  expect refreshed(text.replace("THEORY", "11.11")) == text.replace("THEORY", right)
}

test "a hydrate's found values aren't judged as the dry compound's" {
  expect is_flagged_and_left("- Calcd for C15H10O7·2H2O: C, 53.26\n- Found: C, 59.50")
}

test "a value that's wrong for a solvate is flagged, whatever parts it from the calculation" {
  (calculated, found) = ("Calcd for C15H10O7·2H2O: C, 53.26", "Found: C, 59.50")
  between = each(". ", ".\n\n", "\n- ", " |\n| ", ". Anal. ", ". It was red. ", "\n# Compound 1\n")
  text = each(calculated + between + found, found + between + calculated)
  expect is_left_with_any_flag(text)
}

test "another compound's solvate doesn't put found values in doubt" {
  text = "Found: C, 59.50.\n\nCompound 2 = C15H10O7. Calcd for C15H10O7·2H2O: C, 53.26."
  expect refreshed(text) == text
}

const samples = "| Name | Formula | C calcd | C found |\n|-|-|-|-|\n"

test "a hydrate's row is never corrected to the dry compound's" {
  sample = each(
    "Dihydrate | C15H10O7",
    "Dihydrate. Red | C15H10O7·HCl",
    "Dihydrate |",
    "| C15H10O7(H2O)2",
    "C15H10O7(H2O)2 |",
    "C15H10O7·2H2O |",
  )
  text = samples + "| {sample} | 53.26 | 53.11 |"
  expect is_flagged_and_left(text)
}

test "\"hydrate\" counts only in its own row" {
  text = """
    The hydrate
    Hydrate or not | Formula | C calcd | C found
    -|-|-|-
    dry | C15H10O7 | 11.11 | 59.50
    dihydrate | C15H10O7·2H2O | 53.26 | 53.11
    dry | | 11.11 | 59.50
    and the hydrate
    """
  expect_corrected(text, "11.11", "59.61")
}

test "found values alone may be a solvate's, whether it's in a row or in prose" {
  text = samples + each(
    "| | C15H10O7·2H2O | 53.26 | |\n\nFound: C, 53.11.",
    "| | | | 53.11 |\n\nCalcd for C15H10O7·2H2O: C, 53.26.",
  )
  expect refreshed(text)
    == text + not_checked("it isn't clear whether the analysis is of the solvate")
}

test "an analysis in a cell isn't corrected to the dry compound's beside a hydrate's formula" {
  hydrate = "C15H10O7" + each("·2H2O", "(H2O)2")
  text = """
    | {each("Formula", "Sample")} | Calcd [M+H]+ | Found | Analysis |
    |-|-|-|-|
    | {hydrate} | | | Calcd: C, 53.26. Found: C, 53.11 |
    """
  once = refreshed(text)
  expect once.contains("C, 53.26") and once.contains(not_checked(""))
  expect refreshed(once).contains("C, 53.26")
}
