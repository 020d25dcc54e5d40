import ./helpers { either_compound, is_flagged_and_left, refreshed }

// Some of these end in what could be a formula, a number or an intensity.
const plant_names: List<Text> = [
  "Rutin",
  "Procyanidin B2",
  "Procyanidin C-1",
  "Gibberellin A12",
  "Saponin CP4",
  "Lignan 3",
  "Saponin 12",
  "Ginsenoside Rg₁",
  "Ginsenoside Rg~1~",
  "Ginsenoside Rg<sub>1</sub>",
  "Saikosaponin b<sub>2</sub>",
  "Mangostin A′",
  "Mangostin B2'",
  "Quercetin 3-O-(6\u{2033}-acetylglucoside)",
  "Luteolin 7-[rhamnosyl-(1→2)-glucoside]",
  "Ginsenoside Rg3 (20S)",
  "Lup-20(29)-ene-3,28-diol",
]

table Emphasis    | open: Str  | close: Str {
  plain           | ""         | ""
  star            | "*"        | "*"
  two_stars       | "**"       | "**"
  underscore      | "_"        | "_"
  two_underscores | "__"       | "__"
  italic_tag      | "<i>"      | "</i>"
  bold_tag        | "<b>"      | "</b>"
  emphasis_tag    | "<em>"     | "</em>"
  strong_tag      | "<strong>" | "</strong>"
}

// Each way to write compound 2's name and number.
fn each_title() -> Text {
  emphasis = each(Emphasis.all)
  each("<NAME> (2)", "<NAME (2)>", "<NAME>(2)", "NAME\u{a0}(<2>)").chars
    .map(char => match char {
      '<' => "{emphasis.open}"
      '>' => "{emphasis.close}"
      else => "{char}"
    })
    .join("")
    .replace("NAME", each(plant_names))
}

test "however a compound's name is written, its lines are corrected from its own composition" {
  title = each_title()
  paper = """
    {title} = C30H26O12

    Quercetin (1): [M+H]+ calcd 303.0499.
    {title}: [M+H]+ calcd ION.

    # {title}
    It had the molecular formula FORMULA.

    # Results
    We saw that {title} [M+H]+ calcd ION, found 579.1500; for {title} calcd C, PERCENT.
    """
  wrong = paper.replace("ION", "303.0499").replace("FORMULA", "C30H10O7").replace("PERCENT", "59.6")
  right =
    paper.replace("ION", "579.1497").replace("FORMULA", "C30H26O12").replace("PERCENT", "62.3")
  expect refreshed(wrong) == right
}

test "however a compound's name is written, its lines aren't corrected from another's" {
  text = "Here {each_title()} had the molecular formula C30H26O12."
  expect is_flagged_and_left(text, either_compound)
}

test "other numbers in brackets don't put a line's compound in doubt" {
  data = each(
    "m/z 153 (2), 91 (2)",
    "m/z153 (2)",
    "274 [M − CO]+ (2)",
    "274 [M − CO]⁺ (base peak) (2)",
    "302 (M+) (100), 153 (C7H5O4) (2), 287 M − CH3 (2)",
    "a = 10.123 (2) Å, V = 1234(2), Z = 4 (2), C–O 1.362 (2)",
    "space group P2(1)2(1)2(1), or in P4(3)",
    "H-2(6), C-3′(5′), Δ8(14), a lup-20(29)-ene",
    "compound 1 (12), quercetin (1) (12)",
    "Calcd for C15H10O7 (302): C, 59.61",
    "Calcd for CCl4 (154): C, 7.81",
    "Calcd for C15H10O7·2H2O (338): C, 53.26",
  )
  expect refreshed("# Quercetin (1)\n{data}. It had the molecular formula C15H4.")
    .contains("molecular formula C15H10O7.")
}
