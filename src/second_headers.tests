import ./helpers { Word, ion_table, not_checked, refreshed, second_header, unread_table }

test "in any order of its columns, nothing under a second header changes" (
  ranks: [u8; 5],
  word: Word,
) {
  (calculated, measured) =
    each(("Calcd", "Found"), ("**Theory**", "Obs. (± 0.5 mDa)"), (word.text(), "Found"))
  columns: List<(Text, Text)> = [
    ("Compd", "1"),
    ("Ion", "[M+Na]+"),
    (calculated, "325.0391"),
    (measured, "325.0321"),
    ("Note", "[M+H]+ calcd 222.2222"),
  ]
  ordered = List.filled_by(5, at => at).sorted_by(at => ranks[at]).map(at => columns[at])
  header = "| {ordered.map(column => column.0).join(" | ")} |\n"
  row = "| {ordered.map(column => column.1).join(" | ")} |\n"
  text = "{ion_table}| 1 | [M+H]+ | 111.1111 | | |\n{header}{row}{each("", header + row)}"
  expect refreshed(text) == text.replace("111.1111", "303.0499") + not_checked(second_header)
}

test "a second header may change only the ion, the element, the solvate or the words" {
  (first, second) = each(
    ("No. | Calcd [M+H]+ | Found", "No. | Calcd [M+Na]+ | Found"),
    ("No. | Calcd [M+H]+ | Found", "| [M+Na]+ | [M+Na]+"),
    ("No. | Calcd [M+H]+ | Found", "**[M+Na]+** | |"),
    ("No. | Calcd [M+H]+ | Found", "No. | Ours | Theirs"),
    ("No. | Calcd [M+H]+ | Found", "Rutin (2) | Found | Calcd"),
    ("No. | Calcd [M+H]+ | Found", "Found | Calcd"),
    ("No. | C calcd | C found", "| H calcd | H found"),
    ("No. | C calcd | C found", "| C calcd for C15H10O7·0.5H2O |"),
    ("No. | C calcd/found | Note", "| C found/calcd |"),
  )
  text = "| {first} |\n|-|-|-|\n| {second} |\n| 1 | 11.11 | 22.22 |"
  expect refreshed(text) == text + not_checked(second_header)
}

test "under a table that isn't read, a second header's rows are left too" {
  text = "| Calcd | Found |\n|-|-|\n| Found | Calcd |\n| [M+H]+ calcd 111.1111 | |"
  expect refreshed(text) == text + not_checked(unread_table) + not_checked(second_header)
}

test "a row with remarks, or a subheading, is no second header" {
  row = each(
    "| 1 | [M+H]+ | not calculated | not found | |",
    "| 1 | [M+H]+ | n.d. | n.d. | Expected, but never observed |",
    "| 1 | [M+H]+ | 303.0499 | observed | As calculated |",
    "| 1 | [M+H]+ | | | No |",
    "| *Calculated and found for glycosides* | | | | |",
  )
  revised = refreshed("{ion_table}{row}\n| 1 | [M+H]+ | 111.1111 | | |")
  expect not revised.contains("111.1111") and not revised.contains(not_checked(second_header))
}

test "a table of shifts is passed over with any number of headers" {
  text = "| No. | δC calcd | δC found |\n|-|-|-|\n| No. | δH calcd | δH found |\n| 2 | 6.8 | 7.1 |"
  expect refreshed(text) == text
}
