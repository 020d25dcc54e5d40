import ./helpers { ion_table, is_flagged_and_left, not_checked, refreshed, unread_table }

// Returns each table's cells, with a semicolon between its lines.
fn outline(text: Str) -> List<Text> {
  find(text).map(found => {
    ([found.header] + found.body)
      .map(line => line.cells.map(cell => cells.content(cell, text).of(text)).join(","))
      .join(";")
  })
}

test "every layout gives the same cells" {
  text = each(
    "| a | b |\n|-|-|\n| 1 | 2 |",
    "Table 2\r\n  |a|b|\r\n  | :-- | --: |\r\n  |1|2| \r\n\r\n|3|4|",
    "a | b\n--- | ---\n1 | 2\nA footnote.",
    "> | a | b |\n> |---|---|\n> | 1 | 2\n>\n> | 3 | 4 |",
    "| **a** | <i>b</i> |\n|-|-|\n| <!-- x --> _1_ | 2 <!-- x --><!-- y --> |\n# Next | part",
    "+---+---+\n| a | b |\n+===+===+\n| 1 | 2 |\n+---+---+",
    "  a     b\n  --- ---\n  1     2",
  )
  expect outline(text) == ["a,b;1,2"]
}

test "a cell may be empty, or have an escaped pipe" {
  expect outline("a|b\n-|-\n|||\n>1|x\\|y") == ["a,b;,;>1,x\\|y"]
}

test "a row of dashes, or a line with no pipe, doesn't hide the rows below it" {
  expect outline("|a|b|\n|-|-|\n|1|2|\n|-|-|\nSalts\n|3|4|") == ["a,b;1,2;-,-;Salts;3,4"]
}

test "another header of values begins another table" {
  expect outline("|calcd|found|\n|-|-|\n|1|2|\n|found|calcd|\n|-|-|\n|3|4|")
    == ["calcd,found;1,2", "found,calcd;3,4"]
}

test "a whole line above a row of dashes is no header" {
  expect outline("|a|b|\n|-|-|\n|1|calcd 1.5, found 1.6|\n|-|-|")
    == ["a,b;1,calcd 1.5, found 1.6;-,-"]
}

test "words that stand alone below the header get the table one flag" {
  text = each(
    "| Value | Carbon |\n|-|-|\n| FIRST | 59.16 |\n| SECOND | 58.50 |",
    "| Carbon | |\n|-|-|\n| SECOND | FIRST |\n| 58.50 | 59.16 |",
    "| Calcd or found | Carbon |\n|-|-|\n| FIRST | 59.16 |\n| SECOND | 58.50 |",
    "| Value | Carbon |\n+===+===+\n| FIRST | 59.16 |\n+---+---+\n| SECOND | 58.50 |\n+---+---+",
    "Value   Carbon\n-----  ------\nFIRST   59.16\nSECOND   58.50",
  )
    .replace("FIRST", each("Calcd.", "**calc’d**", "THEORY"))
    .replace("SECOND", each("Found (%)", "<i>Expt</i>", "obsᵃ"))
  expect refreshed(text) == text + not_checked(unread_table)
}

test "one word, words among others, and shifts get no flag" {
  text = each(
    "| Value | Carbon |\n|-|-|\n| Calcd | 59.16 |\n\n| Value | Carbon |\n|-|-|\n| Found | 58.50 |",
    "| No. | Note |\n|-|-|\n| 1 | calculated |\n| 2 | found in bark |",
    "| No. | δC | |\n|-|-|-|\n| | Calcd | Found |",
    "| No. | Shift | |\n|-|-|-|\n| | δ calcd | δ found |",
  )
  expect refreshed(text) == text
}

test "a δ doesn't mean shifts in a table of ions" {
  text = each(
    "| Adduct | Calcd | Found | Found again | δ |\n|-|-|-|-|-|\n| **[M+H]+** | | | | |",
    "| Calcd *m*/*z* | Found | δ |\n|-|-|-|\n| 1 | 2 | 3 |",
    "| [M+H]+ | δ |\n|-|-|\n| Calcd | |\n| Found | |",
  )
  expect refreshed(text) == text + not_checked(unread_table)
}

test "whatever a table's words and layout, its calculated and found values get a flag" {
  first =
    each("Calcd", "calc’d (%)", "**CALCULATED**", "*m/z*<sub>calc</sub>", "Theory", "Required")
  second = each("Found", "Foundᵃ", "Obs.", "measured\u{a0}mass", "_Exptl_", "Expt (Δ ppm)")
  layout = each(
    "| Element | WORDS |\n|-|-|-|\n| C | 59.16 | 58.50 |",
    "Table 2\r\n  |Element|WORDS|\r\n  | :-- | --: | :-: |\r\n  |C|59.16|58.50|\r\n",
    "Element | WORDS\n--- | --- | ---\nC | 59.16 | 58.50",
    "> | Element | WORDS |\n> |---|---|---|\n> | C | 59.16 | 58.50 |",
    "+---+---+---+\n| Element | WORDS |\n+===+===+===+\n| C | 59.16 | 58.50 |\n+---+---+---+",
    "  Element   WORDS\n  ------- ----- -----\n  Carbon   59.16 58.50",
  )
  text = layout.replace("WORDS", each("{first} | {second}", "{second} | {first}"))
  expect refreshed(text) == text + not_checked(unread_table)
}

test "other tables, and other lines with those words, aren't flagged" {
  text = each(
    "| No. | Calcd | Yield |\n|-|-|-|\n| 1 | 2 | 3 |",
    "| No. | Calcium | Foundation |\n|-|-|-|\n| 1 | 2 | 3 |",
    "| δ (ppm) | Calcd | Found |\n|-|-|-|\n| 1 | 2 | 3 |",
    "| No. | Note |\n|-|-|\n| 1 | calculated spectra match those observed |\n| 2 | - |",
    "Calculated spectra | observed spectra\n-----",
    "Calculated spectra match those observed.\n- - -",
  )
  expect refreshed(text) == text
}

test "a whole line in a flagged table's row is still corrected" {
  text = "| Calcd | Found |\n|-|-|\n| [M+H]+ calcd THEORY | |"
  expect refreshed(text.replace("THEORY", "330.0499"))
    == text.replace("THEORY", "303.0499") + not_checked(unread_table)
}

test "a table with a neutral mass, a role twice or no ion isn't read" {
  (heading, cell) = each(
    ("Found MW | Ion", "[M+H]+"),
    ("Found, *neutral* | Ion", "[M+H]+"),
    ("Found weight | Ion", "[M+H]+"),
    ("Found | Ion | Theory", "[M+H]+ | 1.0"),
    ("Found | Ion | Fragment", "[M+H]+ | [M]+"),
    ("Found | Ion | C found", "[M+H]+ | 59.50"),
    ("Found | Ion", "protonated"),
  )
  text = "| Calcd | {heading} |\n|-|-|-|\n| 111.1111 | 303.0502 | {cell} |"
  expect is_flagged_and_left(text, unread_table)
}

test "shifts, and an element's role twice, aren't read as percentages" {
  (header, flag) = each(
    ("δC calcd | δC found", ""),
    ("Calcd ¹³C | Found ¹³C", not_checked(unread_table)),
    ("Calcd (C) | Found (C) | Theory (C)", not_checked(unread_table)),
  )
  text = "| {header} |\n|-|-|\n| 46.8 | 47.1 |"
  expect refreshed(text) == text + flag
}

test "in a table that's flagged as unread, a whole line is about its row's compound" {
  column = each("Fragment formula", "Expected RT", "Found again")
  (rows, is_known) = each(
    ("| 2 |", true),
    ("| **2** |", true),
    ("| 2 | | | | | |\n| |", true),
    ("| Mangostin |", false),
  )
  text = ion_table.replace("Note", "{column} | Note")
    + "{rows} [M+H]+ | | | | Red. [M+Na]+ calcd 111.1111 |\n[M+H]+ calcd 222.2222"
  right = text.replace("222.2222", "303.0499")
  expect refreshed(text)
    == if is_known {
      right.replace("111.1111", "433.1622") + not_checked(unread_table)
    } else {
      right + not_checked(unread_table) + not_checked("compound Mangostin isn't declared")
    }
}
