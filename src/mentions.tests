import ./helpers { Word, is_flagged_and_left, refreshed }

// It has quercetin's carbons, so only its number keeps its formula from being replaced.
const catechin = "<!-- Compound 2 = C15H14O6 -->\n\n"
const catechin_formula = "had the molecular formula C15H14O6."

test "a compound's number is followed in italics, and is read to its end" {
  expect refreshed("{catechin}Compound {each("*2*", "1-Ac")} {catechin_formula}")
    .contains(catechin_formula)
}

test "whatever is around \"compound\" and its number, the line is that compound's" {
  (open, close) = each(("", ""), ("*", "*"), ("__", "__"), ("<strong>", "</strong>"))
  word = each(
    "Compound ",
    "*Compound* ",
    "Compound no. ",
    "Compound #",
    "Compound-",
    "Compound&nbsp;",
    "Compd. ",
    "Cpd ",
  )
  name = each("2", "1a", "1′", "1\u{2033}", "1'", "1.2", "1-Ac", "1·HCl")
  text = "Compound {name} = C30H26O12\n\n{word}{open}{name}{close} had the molecular formula "
  expect refreshed("{text}C30H9.") == "{text}C30H26O12."
}

test "two numbers after \"compound\" leave the line in doubt" {
  names =
    "{each("Compound", "Compounds")} {each("1", "**1**", "<b>1</b>")} {each("and", "or", "&")} 2"
  expect is_flagged_and_left("{catechin}{names} {catechin_formula}")
}

test "what only follows a compound's number is no part of it" {
  text = "Compound 1{each("'s solid", "-rich oil", ". It", " and the oil", " and 2D NMR")} had the molecular formula "
  expect refreshed("{text}C15H9.") == "{text}C15H10O7."
}

test "a compound that's only compared doesn't take over the sentence" {
  expect is_flagged_and_left("{catechin}Compound 2 was more polar vs. **1** and {catechin_formula}")
}

test "no abbreviation or comparison hands a sentence to the compound after it" (word: Word) {
  name = each("compound 1", "**1**", "Compound 1")
  comparison = each(
    "vs. NAME",
    "cf. NAME",
    "(Cf. NAME)",
    "e.g. NAME",
    "i.e., a NAME",
    "<i>vs.</i> NAME",
    "*vs*. NAME",
    "{word.text()}. compound 1",
    "too. As for NAME",
  )
  expect is_flagged_and_left(
    "{catechin}Compound 2 was red, {comparison.replace("NAME", name)}, and it {catechin_formula}"
  )
}

test "a title with no # in front ends the last compound's hold on its section" {
  expect is_flagged_and_left("{catechin}**Procyanidin (2)**\n\nIt {catechin_formula}")
}

test "under any kind of title, nothing is corrected from the compound before it" {
  title = each(
    "NAME\n\n",
    "3.2. NAME\r\n\r\n",
    "**NAME.**\n\n",
    "_NAME_:\n\n",
    "NAME:\n- ",
    "NAME\n=====\n\n",
    "<h2>NAME</h2>\n\n",
    "Dimer\n-----\n\n",
    "<h3>Dimer</h3>\n",
  )
  text = "{catechin}{title.replace("NAME", each("Procyanidin B2 (2)", "Compound 2"))}It {catechin_formula}"
  expect refreshed(text).starts_with(text)
}

test "a rule, or a sentence that ends in a compound, is no title" {
  text = "{catechin}{each("It isn't rutin (2).", "Text\n\n---")}\n\nIt had the molecular formula "
  expect refreshed("{text}C15H9.") == "{text}C15H10O7."
}
