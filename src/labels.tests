import ./helpers { is_flagged_and_left, is_left_with_any_flag, not_checked, refreshed }

test "a low-resolution mass that can't be checked isn't passed over" {
  expect is_flagged_and_left(
    each(
      "EIMS m/z 320 [M].+",
      "ESIMS m/z 320.1 (MH+)",
      "A peak at 320.1 corresponded to [M+H]+.",
      "ESIMS m/z calcd 303.05, found 320.12",
    )
  )
}

test "a wrong mass is flagged however its ion is written, and wherever that stands" {
  label = each(
    "[M+H]+",
    "[M+H]",
    "[ M + H ] +",
    "[*M*+H]+",
    "[<i>M</i>−H]−",
    "[M＋H]＋",
    "[MH]+",
    "MNa⁺",
    "M+H",
    "M − CH3",
    "M+",
    "M•+",
    "M<sup>+</sup>",
    "[M] +",
    "[M]^+",
  )
  line = each(
    "m/z MASS LABEL",
    "LABEL MASS",
    "MASS (45.2%) LABEL",
    "LABEL ≈ MASS",
    "Its LABEL ion appeared at MASS.",
    "A peak at MASS was due to LABEL.",
    "| LABEL | MASS |",
  )
  text = line.replace("MASS", each("320", "320.1", "320.12", "1320.1")).replace("LABEL", label)
  expect is_left_with_any_flag(text)
}

test "other uses of M, and other numbers near a label, aren't flagged" {
  text = each(
    "It had ε 320 M-1 cm-1 in 0.1 M HCl, and killed 100 MCF-7 cells (MS-MS).",
    "The [M+H]+ ion broke up at 350 °C (Smith 2019).",
    "It was washed with 2 M-HCl, and with Tris 0.1 M + NaCl.",
    "A fragment was observed at m/z 153.",
  )
  expect refreshed(text) == text
}

// Quercetin's adducts with the usual acids, and the ways that chemists write the acid and its
// anion.
table Acid        | whole: Str                             | anion: Str       | short: Str | line: Str {
  formic          | "FA HCOOH HCO2H"                       | "HCOO HCO2"      | "FA"       | "m/z 347.0410 LABEL (calcd for C16H11O9, 347.0409)"
  acetic          | "HAc Hac (HAc) HOAc AcOH HAcO CH3COOH" | "OAc AcO CH3COO" | "Ac"       | "m/z 361.0568 LABEL (calcd for C17H13O9, 361.0565)"
  trifluoroacetic | "TFA CF3COOH"                          | "CF3COO"         | "TFA"      | "m/z 415.0284 LABEL (calcd for C17H10F3O9, 415.0282)"
}

test "however an acid or its anion is spelled, its adduct's right line passes" {
  acid = each(Acid.all)
  (whole, anion) = (each(acid.whole.words().list()), each(acid.anion.words().list()))
  label = each("[M+{whole}-H]-", "[M − H + {whole}]⁻", "[M+{anion}]-")
  text = acid.line.replace("LABEL", label)
  expect refreshed(text) == text
}

test "a short name that may be the acid or its anion is flagged, and its line is left" {
  acid = each(Acid.all)
  label = each(
    "[M+NAME]-",
    "[ 2M +\nNAME ]⁻",
    "\{M+NAME}−",
    "[M+2NAME]2-",
    "[M+(NAME)2]2-",
    "[M+FA+NAME]2-",
  ).replace("NAME", acid.short)
  text = acid.line.replace("LABEL", label)
  expect refreshed(text) == text + not_checked("the label {label} can't be read")
}

test "acetic acid keeps both its oxygens in a solvate too" {
  text = "Calcd for C15H10O7·{each("HAc", "Hac", "HOAc")}: C, 56.36. Found: C, 56.30."
  expect refreshed(text) == text
}
