test "a heading takes the first role that fits" {
  expect role(each("No", "no.", "**COMPOUND**", "<i>Compd</i>.")) == :compound
  expect role(each("Δppm", "δ (ppm)", "Diff. found − calcd (PPM)", "[M+H]+ formula error, ppm"))
    == :error
  expect role(each("Ion formula", "Molecular ion formula")) == :formula(:ion)
  expect role("Calcd *molecular* formula") == :formula(:compound)
  expect role(each("FORMULA", "Composition formula")) == :formula(:either)
  expect role(each("", "Name", "Compound name", "MW", "C", "Calcium", "Ion")) == :other
}

test "values are masses unless an element stands outside a label" {
  expect role(
    each("Calcd", "*m/z*<sub>calc</sub>", "[M − H]− theory", "Calcd (M + H)", "Calcd for C₂H₆O")
  ) == :mass(:calculated)
  expect role(each("FOUND", "Obs. (Da)", "Expt [M + Na]+")) == :mass(:measured)
  expect role(each("C calcd", "Calcd (C)", "%C, theory", "C~calcd~", "*C*^a^ calcd"))
    == :percentage("C", :calculated)
  expect role("Found Cl (%)") == :percentage("Cl", :measured)
}

test "a pair's words give its order" {
  expect role(each("C calcd (found)", "Calcd. C (%) (Found)", "C calc’d [*found*]"))
    == :percentage("C", :paired(Order { pairing: :brackets, is_calculated_first: true }))
  expect role(each("H found/calcd", "H (FOUND / CALCD)", "H<sub>exp</sub>/H<sub>expected</sub>"))
    == :percentage("H", :paired(Order { pairing: :slash, is_calculated_first: false }))
}

test "values that would need a guess are unclear" {
  heading = each(
    "Calcd (found)",
    "C calcd, found",
    "C/N found",
    "¹³C calcd",
    "<sup>1</sup>H found",
    "^13^C found",
    "C calcd for C15H10O7·2H2O",
  )
  expect role(heading) == :unclear
}

test "what was measured in ppm is no error" {
  expect role(each("δH (ppm)", "¹³C (ppm)", "Shift, ppm", "Content (ppm)")) == :other
  expect role(each("Δδ (¹H, ppm)", "Shift difference (ppm)", "Content error (ppm)")) == :other
}

test "a ppm column is the error if it says nothing else, or says so" {
  expect role(each("ppm", "(PPM)", "[ *ppm* ]", `\[ppm\]`, "<b>\{ppm}</b>")) == :error
  expect role(each("Δ", "∆", "δ") + each("ppm", "m (ppm)")) == :error
  word = each("Error", "err.", "DIFF", "*difference*", "deviation", "accuracy", "Delta")
  expect role(each("Mass {word} (ppm)", "ppm {word}")) == :error
}

test "any other ppm column has no role" {
  heading = each(
    "LOD (ppm)",
    "ppm in bark",
    "ppm (2019)",
    "µ (ppm)",
    "Berry (ppm)",
    "Diffusate (ppm)",
    "Found (ppm)",
    "Found − calcd (PPM)",
    "Formula (ppm)",
  )
  expect role(heading) == :other
}
