import ./helpers {
  Word, expect_corrected, is_flagged_and_left, is_left_with_any_flag, refreshed, unclear_roles,
}

test "words that make no token need a marked measurement, and a stated error needs any" {
  expect is_flagged_and_left("m/z 303.0502 [M+H]+, calcd 303.0949 was determined")
  expect_corrected("found 303.0502 [M+H]+, calcd 303.0949 was determined", "303.0949", "303.0499")

  expect is_flagged_and_left("[M+H]+ calcd 303.0949, error 1.0 ppm")
  expect_corrected("m/z 303.0502 [M+H]+, calcd 303.0949, error 1.0 ppm", "303.0949", "303.0499")
}

test "a measurement that stands where the calculated value belongs is kept" {
  expect is_flagged_and_left(
    each(
      "[M+H]+ calcd for C15H11O7, 303.0502 by experiment",
      "[M+H]+ calcd for C15H11O7, 303.0502 observed, 303.0499 expected",
      "[M+H]+ calcd for C15H11O7 303.0502 (calcd 303.0499)",
      "m/z 303.0502 [M+H]+ calcd for C15H11O7; 285.0391 (water loss)",
      "m/z 303.0502 [M+H]+ (calcd for C15H11O7, 10.5 DBE)",
      "Calcd for C15H10O7: C, 59.50; H, 3.40 by experiment",
    )
  )
}

test "whatever words describe a line's only value, it isn't overwritten" (word: Word) {
  line = each(
    "[M+H]+ calcd for C15H11O7, 303.0502",
    "calcd 303.0502 for C15H11O7 [M+H]+",
    "Anal. Calcd for C15H10O7: C, 59.50; H, 3.40%",
  )
  remark = each(" WORD", " (WORD)", ", as WORD", " – WORD", "\nwas WORD")
  expect is_flagged_and_left(line + remark.replace("WORD", word.text()))
}

// The reader takes the first value for the measurement, though it's the second.
fn each_reversed_line(measured: Str) -> Text {
  each(
    "m/z 303.0499 calcd for C15H11O7 [M+H]+, {measured}",
    "m/z 303.0499 [M+H]+ calcd for C15H11O7; {measured} Da",
    "[M+H]+ 303.0499 (calcd for C15H11O7, {measured}",
    "m/z 303.0499 [M+H]+ calcd for C15H11O7 ({measured})",
    "m/z 303.0499 calcd {measured} for C15H11O7 [M+H]+",
    "Anal. C, 59.61; H, 3.34 calcd for C15H10O7; C, 59.50; H, 3.40",
    "Anal. 59.61% C, 3.34% H calcd for C15H10O7: 59.50% C, 3.40% H",
  )
}

test "whatever words follow an unmarked measurement, however near theory, it's kept" (
  word: Word,
  decimals: u16,
) {
  line = each_reversed_line("303.{(50_000 + Int(decimals) % 50_000)}")
  remark = each(" WORD", " (WORD)", ", WORD", " (Δ 1 ppm; WORD)", ", error 1.0 ppm, WORD")
  expect is_flagged_and_left(line + remark.replace("WORD", word.text()))
}

test "words count even if the reader drops them, or takes them for something else" {
  remark = each(
    " was determined.",
    " as assigned",
    " (ESI, found)",
    " (CI)",
    " for compound 1",
    " (elemental analysis)",
    ", i.e. ours",
    " a.m.u. by experiment",
    ", err. 1 ppm, by experiment",
    " ([M+H]+, by experiment)",
    " <!-- compound 1 --> *by experiment*",
    " (измерено)",
  )
  text = each_reversed_line("303.0502") + remark
  expect is_left_with_any_flag(text)
}

test "units, formulas, labels, errors and markup after a value are no words" {
  after = each(
    " Da",
    " g/mol",
    " *m/z*",
    " for C<sub>15</sub>H<sub>11</sub>O<sub>7</sub><sup>+</sup>",
    " for\n*C15H11O7*",
    " (C15H11O7)",
    " amu, Δ = −0.3 mmu",
    " (Δppm 1.0)",
    ", Δ *m/z* 0.0003",
    ", [M+Na]+ found 325.0321 by ESI",
    ", mass error: 1.0 ppm",
    ", diff. 0.3 mDa",
    ", with an error of 1.0 ppm",
    " (1.0 ppm error)",
    "ᵃ<sup>b</sup> [12]",
    " <!-- compound 1 -->",
    " and 325.0321 [M+Na]+ calcd 325.0319 in theory",
  )
  end = each("", ". It was red", ". mp 314 °C", "; it was red", "\n\nIt was red", " | red |")
  text = "m/z 303.0502 [M+H]+, calcd THEORY{after}{end}"
  expect refreshed(text.replace("THEORY", "303.0949")) == text.replace("THEORY", "303.0499")
}

test "an unmarked analysis is corrected if no words follow its last value" {
  text = "Anal. C 59.50%, H 3.40% (calcd for C15H10O7, C THEORY, H 3.34"
    + each("%) in bark", " wt%)", "; in bark)")
  expect refreshed(text.replace("THEORY", "59.16")) == text.replace("THEORY", "59.61")
}

test "words after a value don't matter if it's right, or its measurement is marked" (word: Word) {
  (line, given) = each(
    ("[M+H]+ calcd THEORY WORD", "303.0499"),
    ("[M+H]+ (calcd THEORY) WORD", "330.0499"),
    ("[M+H]+ [calcd THEORY] WORD", "330.0499"),
    ("[M+H]+ calcd THEORY <!-- compound 1 -->; WORD", "330.0499"),
    ("found 303.0502 [M+H]+, calcd THEORY WORD", "302.0421"),
    ("found 303.0502 [M+H]+, calcd THEORY, WORD", "330.0499"),
    ("[M+H]+ calcd THEORY, found 303.0502 WORD", "330.0499"),
  )
  text = line.replace("WORD", word.text())
  expect refreshed(text.replace("THEORY", given)) == text.replace("THEORY", "303.0499")
}

test "a line's only values are left if later prose calls them found" {
  text =
    each("Calcd for C15H10O7: C, 59.50; H, 3.40 were found", "[M+H]+ calcd 303.0502 as we found")
  expect is_flagged_and_left(text, unclear_roles)
}

test "an m/z or a later \"found\" doesn't hide a value that's plainly calculated" {
  text = each(
    "m/z 303.0502 [M+H]+ (calcd for C15H11O7, m/z THEORY)",
    "calcd for C15H11O7 [M+H]+; m/z THEORY, found 303.0502",
    "An ion at m/z 303.0502 [M+H]+ (calcd THEORY) was observed",
    "The [M+H]+ ion (calcd THEORY) was not found",
    "[M+H]+ calcd THEORY found: 303.0502",
    "[M+H]+ calcd THEORY. Found, 303.0502. Calcd: C, 59.61",
    "Found: [M+H]+, 303.0502. C15H11O7 requires THEORY. Experimental details follow",
    "Found: [M+H]+, 303.0502. C15H11O7 requires THEORY, measured on a TOF",
    "found 303.0502 [M+H]+ calcd THEORY found 325.0321 [M+Na]+ calcd 325.0319",
  )
  expect refreshed(text.replace("THEORY", "111.1111")) == text.replace("THEORY", "303.0499")
}
