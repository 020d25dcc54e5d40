import ./tokenizer

// Returns the subject of each sentence that has "m/z" in it.
fn subjects(text: Str) -> Text {
  split(text, tokenizer.tokenize(text))
    .filter(sentence => sentence.tokens.any(token => token.kind is :mass_to_charge))
    .map(sentence => match sentence.subject {
      :unnamed => "-"
      :one(name) => "{name}"
      :several(first, second) => "{first}/{second}"
    })
    .join(" ")
}

test "each way to name a compound" {
  name =
    each("Compound 2a", "compound\n**2a**", "**2a**", "Rutin (2a)", "rutin (**2a**)", "HRMS of 2a")
  expect subjects("Then {name} gave m/z.") == "2a"
}

test "other numbers aren't compounds" {
  expect subjects("Smith (2019) found the compound in 2 of 3, **2.5** at m/z 153 (2).") == "-"
}

test "a subject lasts for its paragraph, and a heading's for its section" {
  expect subjects("Compound 1 was yellow. It gave m/z.\n\nm/z") == "1 -"
  expect subjects("## 3.1. Rutin (2)\nm/z\n\nCompound 3: m/z\n\nm/z\n## Assays\nm/z") == "2 3 2 -"
}

test "opening with a compound changes the subject" {
  expect subjects("Compound 1 gave m/z. Compound 2 gave m/z.") == "1 2"
  expect subjects("Quercetin (1): m/z.\n**Garcinone B (2):** m/z.") == "1 2"
}

test "naming a second compound leaves the subject in doubt" {
  expect subjects("Compound 2 was red. Unlike compound 1, it gave m/z.") == "2/1"
  expect subjects("Compound 2 was red. It isn't quercetin (1): m/z.") == "2/1"
  expect subjects("Compound 1 gave m/z. We saw m/z for compound 2.") == "1 1/2"
  expect subjects("Compounds **3** and **4** gave m/z.") == "3/4"
}

test "a comment settles the doubt" {
  expect subjects("Compound 2, unlike compound 1, gave <!-- compound 2 --> m/z.") == "2"
}
