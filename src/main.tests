// These tests run the real main on a simulated machine.
import server/scenarios {
  CommandResult, check_all_or_nothing, check_concurrent, read_file, run_command, write_file,
}
import ./helpers {
  either_compound, second_header, shared_calculation, undotted_hydrate, unread_table,
}
import ./model { Paper, Tabled }

fn paper(calculation: Str) -> Text {
  "\u{feff}Compound 1 = C15H10O7\r\nm/z 303.0502 [M +\r\nH]+ (calcd for {calculation})"
}

const wrong = paper("C15H10O7, 303.0949")
const right = paper("C15H11O7, 303.0499")

fn with_tool(scene: fn()) {
  mass_table = helpers.masses_csv.utf8_lossy()
  scenarios.run(main, autostart: false, files: [("paper", wrong), ("table", mass_table)], scene)
}

table Compound  | number: Int | title: Str       | formula: Str {
  quercetin     | 1           | "Quercetin"      | "C15H10O7"
  kaempferol    | 2           | "Kaempferol"     | "C15H10O6"
  mangostin     | 2           | "Mangostin"      | "C24H26O6"
  procyanidin   | 2           | "Procyanidin B2" | "C30H26O12"
  isoquercitrin | 3           | "Isoquercitrin"  | "C21H20O12"
  gallic_acid   | 4           | "Gallic acid"    | "C7H6O5"
}

// Declares quercetin and the others, one on each line, and opens a compound's section.
fn opening(others: List<Compound>, section: Compound? = :quercetin) -> Text {
  declared = ([Compound.quercetin] + others)
    .map(one => "<!-- Compound {one.number} = {one.formula} -->\n")
    .join("")
  subject = section else return "{declared}\n"
  "{declared}\n## {subject.title} ({subject.number})\n\n"
}

// Runs the command on a manuscript, and checks its report and its exit code, and that it saves just
// the corrections that it says it made.
fn expect_run(text: Str, report: Str, exit_code: u8, options: Str = "") {
  write_file("paper", text)
  expect run_command("paper -m table{options}") == CommandResult { exit_code, stdout: "{report}\n" }
  expect read_file("paper") == as_reported(text, report)
}

// Makes each correction at the last match in its line, since a measurement may be spelled the same.
fn as_reported(text: Str, report: Str) -> Text {
  var lines = text.split('\n').map(line => "{line}")
  for item in report.lines() {
    [place, action, change] = item.split_text(": ") else continue
    if not action.starts_with("corrected ") { continue }
    (before, some(after)) = change.cut_text(" -> ") else panic("a correction has an arrow")
    number = place.trim_prefix("paper:").to_int() else panic("a correction has its line")
    (head, some(tail)) = lines[number - 1].cut_last_text(before) else panic("it's in that line")
    lines[number - 1] = "{head}{after}{tail}"
  }

  lines.join("\n")
}

// The command, its options and its files.

test "the manuscript is corrected in place, once" with scenarios {
  with_tool(() => {
    stdout = """
      paper:3: corrected formula of [M + H]+: C15H10O7 -> C15H11O7
      paper:3: corrected m/z of [M + H]+: 303.0949 -> 303.0499
      1 entry, 2 corrections, 0 flags\n
      """
    expect run_command("paper -m table") == CommandResult { stdout }
    expect read_file("paper") == right
    expect run_command("paper -m table --check")
      == CommandResult { stdout: "1 entry, 0 corrections, 0 flags\n" }
  })
}

test "--check only reports" with scenarios {
  with_tool(() => {
    checked = run_command("paper -m table --check")
    expect checked.exit_code == 1 and checked.stdout.starts_with("paper:3: would correct formula")
    expect read_file("paper") == wrong
  })
}

test "the options set the tolerance, the other ions and the electrons" with scenarios {
  with_tool(() => {
    expect run_command("paper -m table --ppm 0.5").exit_code == 1
    expect run_command("paper -m table --ignore-electrons").exit_code == 0
    expect read_file("paper") == paper("C15H11O7, 303.0505")

    write_file("paper", "Compound 1 = C15H10O7, 341 [M+H]+")
    stdout = """
      paper:1: FLAG: found 341 is 37.95 above 303.05 for [M+H]+; it would fit [M+K]+ (341.01)
      1 entry, 0 corrections, 1 flag\n
      """
    expect run_command("paper -m table --ion [M+Na]+ --ion [M+K]+")
      == CommandResult { exit_code: 1, stdout }
    expect run_command("paper -m table --low-resolution 38").exit_code == 0
  })
}

test "each tolerance applies to its own kind of measurement" with scenarios {
  text = opening([:kaempferol]) + """
    HRESIMS m/z 303.0505 [M+H]+ (calcd for C15H11O7, 303.0499).

    HRESIMS m/z 303.0506 [M+H]+ (calcd for C15H11O7, 303.0499).

    ESIMS m/z 303.2 [M+H]+, 325.3 [M+Na]+.

    Anal. Calcd for C15H10O7: C, 59.61; H, 3.34. Found: C, 59.32; H, 3.64.
    """
  report = """
    paper:8: FLAG: found 303.0506 is 2.2 ppm above 303.0499 for [M+H]+; no other listed ion fits
    paper:10: FLAG: found 325.3 is 0.27 above 325.03 for [M+Na]+; no other listed ion fits
    paper:12: FLAG: found H 3.64 is 0.305 points above 3.335
    5 entries, 0 corrections, 3 flags
    """
  with_tool(() => expect_run(text, report, 1, " --ppm 2 --low-resolution 0.2 --percent 0.3"))
}

test "--ignore-electrons applies to lines, rows and their errors" with scenarios {
  text = opening([:kaempferol]) + """
    HRESIMS m/z 303.0502 [M+H]+ (calcd for C15H11O7, 303.0499).

    | No. | Ion | Calcd | Found | Error (ppm) |
    |-|-|-|-|-|
    | 2 | [M-H]- | 285.0405 | 285.0402 | -1.1 |
    """
  report = """
    paper:6: corrected m/z of [M+H]+: 303.0499 -> 303.0505
    paper:10: corrected m/z of [M-H]-: 285.0405 -> 285.0399
    paper:10: corrected error in ppm: -1.1 -> 1.1
    2 entries, 3 corrections, 0 flags
    """
  with_tool(() => expect_run(text, report, 0, " --ignore-electrons"))
}

test "a manuscript with nothing to check doesn't pass" with scenarios {
  with_tool(() => {
    write_file("paper", "")
    expect run_command("paper -m table")
      == CommandResult { exit_code: 1, stdout: "0 entries, 0 corrections, 0 flags\n" }
  })
}

test "a manuscript with only declarations and prose doesn't pass" with scenarios {
  text = opening([:kaempferol]) + "It was a yellow powder, from CH3OH.\n"
  with_tool(() => expect_run(text, "0 entries, 0 corrections, 0 flags", 1))
}

test "bad input stops the run before anything is written" with scenarios {
  with_tool(() => {
    write_file("twice", "element,monoisotopic,average\nC,12,12\nC,12,12\n")
    write_file("binary", [u8(0xff)])
    for (arguments, message) in [
      ("gone -m table", "gone: no such file or folder"),
      ("paper -m gone", "gone: no such file or folder"),
      ("binary -m table", "UTF-8"),
      ("paper -m twice", "twice: C is listed twice"),
      ("paper -m table --ion M+H", "must be a label such as [M+K]+"),
      ("paper -m table --ppm -1", "can't be negative"),
      ("paper -m table --decimals 1", "--decimals"),
      ("paper -m table --decimals 7", "must be a whole number from 2 to 6"),
      ("paper -m table --decimals -4", "--decimals"),
      ("paper -m table --decimals 4.0", "--decimals"),
      ("paper -m table --decimals four", "--decimals"),
      ("paper -m table --decimals", "--decimals"),
    ] {
      refused = run_command(arguments)
      expect refused.exit_code == 2 and refused.stderr.contains(message)
    }

    expect read_file("paper") == wrong and read_file("gone") is none
  })
}

test "whatever fails, the manuscript is the old one or the new one" with scenarios {
  with_tool(() => check_all_or_nothing("paper -m table"))
}

table Concurrent      | arguments: Str {
  correct             | "paper -m table"
  correct_differently | "paper -m table --ignore-electrons"
  only_read           | "paper -m table --check"
}

test "two runs at once act as if one came after the other" (first: Concurrent, second: Concurrent)
    with scenarios {
  with_tool(() => check_concurrent(first.arguments, second.arguments))
}

const example: [u8] = embed "../example/paper.md"

test "the example keeps its flag after it's corrected" with scenarios {
  with_tool(() => {
    write_file("paper", example)
    expect run_command("paper -m table").stdout.ends_with("\n5 entries, 4 corrections, 1 flag\n")
    again = run_command("paper -m table")
    expect again.exit_code == 1
    expect again.stdout.ends_with("[M + Na]+ (433.1622)\n5 entries, 0 corrections, 1 flag\n")
  })
}

// Whole papers, compared with the exact model.

test "the manuscript, the report and the exit code are the model's" (drawn: Paper) with scenarios {
  with_tool(
    () => for is_check in [true, false] {
      expected = drawn.expected(is_check)
      write_file("paper", expected.draft)
      run = run_command("paper -m table{drawn.arguments()}{if is_check { " --check" } else { "" }}")
      expect run.stdout == expected.report
      expect read_file("paper") == if is_check { expected.draft } else { expected.revised }

      is_done = expected.flags == 0 and read_file("paper") == expected.revised
      expect run.exit_code == if is_done and not expected.draft.is_empty() { 0 } else { 1 }
    }
  )
}

test "in any order of columns, tables come out as the model's do" (drawn: Tabled) with scenarios {
  with_tool(() => {
    expected = drawn.expected()
    write_file("paper", expected.draft)
    expect run_command("paper -m table{drawn.paper.arguments()}").stdout == expected.report
    expect read_file("paper") == expected.revised
    expect run_command("paper -m table{drawn.paper.arguments()}").stdout.contains(" 0 corrections")
  })
}

// Which compound a line is about.

test "a name that ends in a digit keeps its own formula" with scenarios {
  text = opening([:procyanidin], section: none) + """
    Quercetin (1): HRESIMS m/z 303.0502 [M + H]+ (calcd for C15H11O7, 303.0499).
    Procyanidin B2 (2): HRESIMS m/z 579.1500 [M + H]+ (calcd for C30H27O12, 579.1497).
    """
  with_tool(() => expect_run(text, "2 entries, 0 corrections, 0 flags", 0))
}

test "names with subscripts, primes, brackets and italics are followed" with scenarios {
  text = """
    <!-- Ginsenoside Rg1 (3) = C42H72O14 -->
    <!-- Compound 4 = C23H22O13 -->
    <!-- Mangostin A′ (5) = C24H26O6 -->

    ## Ginsenoside Rg<sub>1</sub> (3)

    HRESIMS m/z 823.4820 [M + Na]+ (calcd for C42H72NaO14, 823.4841).

    Quercetin 3-O-(6\u{2033}-acetylglucoside) (4): HRESIMS m/z 505.0990 [M − H]− (calcd for C23H22O13, 505.0988).
    _Mangostin A′_ (5): HRESIMS m/z 411.1805 [M + H]+ (calcd for C24H27O6, 411.1802).
    Ginsenoside Rg₁ (3): ESIMS m/z 823 [M + Na]+.
    """
  report = """
    paper:7: corrected m/z of [M + Na]+: 823.4841 -> 823.4814
    paper:9: corrected formula of [M − H]−: C23H22O13 -> C23H21O13
    4 entries, 2 corrections, 0 flags
    """
  with_tool(() => expect_run(text, report, 0))
}

test "a second name leaves a line in doubt, and an intensity or an uncertainty doesn't"
    with scenarios {
  text = opening([:procyanidin], section: none) + """
    ## Quercetin (1)

    Procyanidin B2 (2) had the molecular formula C30H26O12.

    Crystal data: a = 10.123 (2) Å. EIMS m/z 302 [M]+ (100), 274 [M − CO]+ (2), 153 (2). HREIMS m/z 302.0424 [M]+ (calcd for C15H10O7, 302.0241).
    """
  report = """
    paper:6: FLAG: not checked: {either_compound}
    paper:8: corrected m/z of [M]+: 302.0241 -> 302.0421
    4 entries, 1 correction, 1 flag
    """
  with_tool(() => expect_run(text, report, 1))
}

test "another substance's entries are flagged and left" with scenarios {
  text = opening([:gallic_acid]) + """
    The sugar had the molecular formula C6H12O6.

    Acetylation gave the monoacetate, HRESIMS m/z 345.0607 [M + H]+ (calcd for C17H13O8, 345.0605).

    Anal. Calcd for C21H20O12: C, 54.32; H, 4.34. Found: C, 54.20; H, 3.40.

    HRESIMS m/z 627.0748 [M+Na]+ (calcd for C30H20NaO14, 627.0745).
    """
  advice = "may be another substance's, so number it or add <!-- compound N --> to it"
  report = """
    paper:6: FLAG: not checked: C6H12O6 {advice}
    paper:8: FLAG: found 345.0607 is 138626.6 ppm above 303.0499 for [M + H]+; no other listed ion fits
    paper:8: FLAG: not checked: C17H13O8 {advice}
    paper:10: FLAG: found C 54.20 is 5.410 points below 59.610
    paper:10: FLAG: not checked: C21H20O12 {advice}
    paper:12: FLAG: found 627.0748 is 929271.7 ppm above 325.0319 for [M+Na]+; it would fit [2M+Na]+ (627.0745)
    paper:12: FLAG: not checked: C30H20NaO14 {advice}
    4 entries, 0 corrections, 7 flags
    """
  with_tool(() => expect_run(text, report, 1, " --ion [2M+Na]+"))
}

test "a formula is corrected if it's near, pinned, or has measurements that fit" with scenarios {
  text = opening([:gallic_acid]) + """
    It had the molecular formula C16H10O7.

    It had the molecular formula C51H10O7 <!-- compound 1 -->.

    HRESIMS m/z 303.0502 [M + H]+ (calcd for C24H27O6, 411.1802).

    Anal. Calcd for C21H20O12: C, 54.32; H, 4.34. Found: C, 59.50; H, 3.40.
    """
  report = """
    paper:6: corrected formula: C16H10O7 -> C15H10O7
    paper:8: corrected formula: C51H10O7 -> C15H10O7
    paper:10: corrected formula of [M + H]+: C24H27O6 -> C15H11O7
    paper:10: corrected m/z of [M + H]+: 411.1802 -> 303.0499
    paper:12: corrected formula: C21H20O12 -> C15H10O7
    paper:12: corrected percentage of C: 54.32 -> 59.61
    paper:12: corrected percentage of H: 4.34 -> 3.34
    4 entries, 7 corrections, 0 flags
    """
  with_tool(() => expect_run(text, report, 0))
}

// Formulas, labels and mass lines.

test "nested brackets, isotopes and each kind of subscript are read" with scenarios {
  text = """
    <!-- Compound 3 = CH3[(CH2)7]2COOH -->
    <!-- Compound 4 = C15H7D3O7 -->

    Compound 3: HRESIMS m/z 535.4699 [2M+Na]+ (calcd for C₃₂H₆₄O₄, 535.4679).

    Compound 3 had the molecular formula C<sub>16</sub>H<sub>34</sub>O<sub>2</sub>.

    Compound 4: HRESIMS m/z 306.0690 [M+H]+ (calcd for C~15~H~11~O~7~, 303.0499).
    """
  report = """
    paper:4: corrected formula of [2M+Na]+: C₃₂H₆₄O₄ -> C₃₂H₆₄NaO₄
    paper:4: corrected m/z of [2M+Na]+: 535.4679 -> 535.4697
    paper:6: corrected formula: C<sub>16</sub>H<sub>34</sub>O<sub>2</sub> -> C<sub>16</sub>H<sub>32</sub>O<sub>2</sub>
    paper:8: corrected formula of [M+H]+: C~15~H~11~O~7~ -> C~15~H~8~D~3~O~7~
    paper:8: corrected m/z of [M+H]+: 303.0499 -> 306.0688
    3 entries, 5 corrections, 0 flags
    """
  with_tool(() => expect_run(text, report, 0))
}

test "an impossible label, a missing mass and a second declaration are flagged" with scenarios {
  text = opening([:kaempferol]) + """
    HRMS [M+H-NH3]+ calcd 286.0234, found 286.0236.

    HRMS [M+K]+ calcd 341.0085, found 341.0060.

    <!-- Compound 2 = C15H12O6 -->

    Compound 2: HRMS [M+H]+ calcd 287.0505, found 287.0552.
    """
  report = """
    paper:6: FLAG: not checked: the label takes away more N than there is
    paper:8: FLAG: not checked: the table has no mass for K
    paper:10: FLAG: compound 2 is declared as both C15H10O6 and C15H12O6
    paper:12: FLAG: not checked: the declaration of compound 2 is in doubt
    3 entries, 0 corrections, 4 flags
    """
  with_tool(() => {
    rows = helpers.masses_csv.utf8_lossy()
    write_file("table", rows.lines().filter(row => not row.starts_with("K,")).join("\n"))
    expect_run(text, report, 1)
  })
}

test "an acetate adduct keeps its oxygen, and a label that needs a guess isn't read"
    with scenarios {
  text = opening([:gallic_acid]) + """
    HRESIMS m/z 361.0568 [M+HAc-H]- (calcd for C17H13O9, 361.0565).

    HRESIMS m/z 361.0568 [M+Hac-H]- (calcd for C17H13O9, 361.0656).

    HRESIMS m/z 361.0568 [M+Ac]- (calcd for C17H13O9, 361.0565).

    HRESIMS m/z 347.0410 [M+FA]- (calcd for C16H11O9, 347.0409).

    ESIMS m/z 361 [M+OAc]-, 347 [M+FA-H]-. EIMS m/z 259 [M − Ac]+.
    """
  report = """
    paper:8: corrected m/z of [M+Hac-H]-: 361.0656 -> 361.0565
    paper:10: FLAG: not checked: the label [M+Ac]- can't be read
    paper:12: FLAG: not checked: the label [M+FA]- can't be read
    7 entries, 1 correction, 2 flags
    """
  with_tool(() => expect_run(text, report, 1))
}

test "two ions that share a bracket keep its values" with scenarios {
  text = opening([:procyanidin])
    + "HRESIMS m/z 303.0502 [M + H]+ and 325.0321 [M + Na]+ "
    + "(calcd for C15H11O7, 303.0499 and C15H10O7Na, 325.0319).\n"
  report = """
    paper:6: FLAG: not checked: {shared_calculation}
    3 entries, 0 corrections, 1 flag
    """
  with_tool(() => expect_run(text, report, 1))
}

test "ions that share a bracket are still compared, and an error is no second mass" with scenarios {
  text = opening([:procyanidin]) + """
    HRESIMS m/z 303.0502 [M + H]+, 325.0391 [M + Na]+ (calcd 303.0499 and 325.0319, respectively).

    HRESIMS m/z 303.0502 [M + H]+, 325.0321 [M + Na]+ (calcd for C15H10O7Na, 325.0391, Δ 0.7 ppm).
    """
  report = """
    paper:6: FLAG: found 325.0391 is 22.2 ppm above 325.0319 for [M + Na]+; no other listed ion fits
    paper:6: FLAG: not checked: {shared_calculation}
    paper:8: corrected m/z of [M + Na]+: 325.0391 -> 325.0319
    5 entries, 1 correction, 2 flags
    """
  with_tool(() => expect_run(text, report, 1))
}

test "an intensity, \"cald\" and a square bracket are read" with scenarios {
  text = opening([:gallic_acid]) + """
    ESIMS m/z 303 (100, [M+H]+), 329 (12, [M+Na]+).

    HRESIMS m/z 303.0502 [M + H]+ (cald. for C15H11O6, 303.0949).

    HRESIMS m/z 303.0502 [M + H]+ [Calcd for C15H11O7, 303.0949].

    Anal. Cald. for C15H10O7: C, 59.16; H, 3.34. Found: C, 59.50; H, 3.40.
    """
  report = """
    paper:6: FLAG: found 329 is 3.97 above 325.03 for [M+Na]+; no other listed ion fits
    paper:8: would correct formula of [M + H]+: C15H11O6 -> C15H11O7
    paper:8: would correct m/z of [M + H]+: 303.0949 -> 303.0499
    paper:10: would correct m/z of [M + H]+: 303.0949 -> 303.0499
    paper:12: would correct percentage of C: 59.16 -> 59.61
    5 entries, 4 corrections, 1 flag
    """
  with_tool(() => expect_run(text, report, 1, " --check"))
}

test "a unit or a small compound doesn't stop a correction, and a solvent does" with scenarios {
  text = opening([:gallic_acid]) + """
    HRESIMS m/z 303.0502 [M + H]+ (calcd 330.0499 amu).

    ## Gallic acid (4)

    The molecular formula of **4** was determined as C7H6O4.

    HRESIMS m/z 169.0140 [M − H]− (C7H6O5, calcd 169.0124).

    HRESIMS m/z 169.0140 [M − H]− (CH3OH; calcd 169.0142).
    """
  report = """
    paper:6: corrected m/z of [M + H]+: 330.0499 -> 303.0499
    paper:10: corrected formula: C7H6O4 -> C7H6O5
    paper:12: corrected formula of [M − H]−: C7H6O5 -> C7H5O5
    paper:12: corrected m/z of [M − H]−: 169.0124 -> 169.0142
    paper:14: FLAG: not checked: CH3OH may be a solvent, so put this line's formula after "calcd for"
    4 entries, 4 corrections, 1 flag
    """
  with_tool(() => expect_run(text, report, 1))
}

test "an abbreviation's full stop hides no measurement and no calculation" with scenarios {
  text = opening([:kaempferol]) + """
    HRMS [M+H]+ calcd. 303.0499, expt. 303.0902.

    HRMS [M+H]+ calcd. 303.0949, meas 303.0502.

    HRMS [M+H]+ calcd. 303.0499, det. 303.0902.

    HRMS [M+H]+ 303.0499 (theor.), 303.0902 (found).

    HRMS m/z 303.0502 [M+H]+ (cal. for C15H11O6, 303.0949).
    """
  report = """
    paper:6: FLAG: found 303.0902 is 132.9 ppm above 303.0499 for [M+H]+; no other listed ion fits
    paper:8: corrected m/z of [M+H]+: 303.0949 -> 303.0499
    paper:10: FLAG: not checked: 303.0902 has no ion label beside it
    paper:12: FLAG: not checked: 303.0902 has no ion label beside it
    paper:14: FLAG: not checked: 303.0949 has no ion label beside it
    8 entries, 1 correction, 4 flags
    """
  with_tool(() => expect_run(text, report, 1))
}

test "a number with a space or a letter in it can't be read" with scenarios {
  text = opening([:kaempferol]) + """
    HRMS [M+H]+ calcd 303.0499, found 303. 9902.

    HRMS [M+H]+ calcd 303.0499, found 303.O902.

    ESIMS [M+H]+ calcd 303.0, found 303. 1H NMR data are in the table.
    """
  report = """
    paper:6: FLAG: not checked: the number 303. 9902 can't be read
    paper:8: FLAG: not checked: the number 303.O902 can't be read
    3 entries, 0 corrections, 2 flags
    """
  with_tool(() => expect_run(text, report, 1))
}

// Doubts about a value after "calcd".

test "a measurement that comes before its words is flagged and left" with scenarios {
  text = opening([:kaempferol]) + """
    HRMS m/z 303.0499 calcd for C15H11O7 [M+H]+, 303.0902 by experiment.

    HRMS m/z 303.0499 [M + H]+ calcd for C15H11O7; 303.0502 was recorded.

    Anal. C, 59.61; H, 3.34 calcd for C15H10O7; C, 59.50; H, 3.40 by experiment.
    """
  report = """
    paper:6: FLAG: not checked: 303.0902 may not be a calculated m/z of [M+H]+, which would be 303.0499
    paper:8: FLAG: not checked: 303.0502 may not be a calculated m/z of [M + H]+, which would be 303.0499
    paper:10: FLAG: not checked: 59.50 may not be a calculated percentage of C, which would be 59.61
    3 entries, 0 corrections, 3 flags
    """
  with_tool(() => expect_run(text, report, 1))
}

test "an error, a formula or what's past the clause doesn't stop a correction" with scenarios {
  text = opening([:kaempferol]) + """
    The ion at m/z 303.0502 [M+H]+ (calcd 303.0949 for C15H11O7) gave its formula.

    HRMS m/z 303.0502 [M+H]+ (calcd for C15H11O7, 303.0949 Da, error 1.0 ppm).

    HRMS m/z 303.0502, calcd 303.0949 for C15H11O7 [M+H]+.

    HRMS m/z 303.0502 [M+H]+, calcd for C15H11O7 303.0949; for NMR data see the table.

    HRMS found 303.0502 [M+H]+, calcd 303.0949 by summation.
    """
  report = """
    paper:6: corrected m/z of [M+H]+: 303.0949 -> 303.0499
    paper:8: corrected m/z of [M+H]+: 303.0949 -> 303.0499
    paper:10: corrected m/z of [M+H]+: 303.0949 -> 303.0499
    paper:12: corrected m/z of [M+H]+: 303.0949 -> 303.0499
    paper:14: corrected m/z of [M+H]+: 303.0949 -> 303.0499
    5 entries, 5 corrections, 0 flags
    """
  with_tool(() => expect_run(text, report, 0))
}

test "what settles a doubt depends on where the words after a value stand" with scenarios {
  text = opening([:kaempferol]) + """
    HRMS found 303.0502 [M+H]+, calcd 302.0421 by summation.

    HRMS found 303.0502 [M+H]+, calcd 330.0499 by summation.

    HRMS found 303.0502 [M+H]+, calcd 330.0499, by summation.

    HRMS m/z 303.0502 [M+H]+, calcd 302.0421, by summation.

    HRMS [M+H]+ calcd 303.0502 was determined.

    HRMS [M+H]+ calcd 303.0499 by summation.
    """
  report = """
    paper:6: corrected m/z of [M+H]+: 302.0421 -> 303.0499
    paper:8: FLAG: not checked: 330.0499 may not be a calculated m/z of [M+H]+, which would be 303.0499
    paper:10: corrected m/z of [M+H]+: 330.0499 -> 303.0499
    paper:12: FLAG: not checked: 302.0421 may not be a calculated m/z of [M+H]+, which would be 303.0499
    paper:14: FLAG: not checked: 303.0502 may not be a calculated m/z of [M+H]+, which would be 303.0499
    6 entries, 2 corrections, 3 flags
    """
  with_tool(() => expect_run(text, report, 1))
}

// Analyses and hydrates.

test "an analysis in pairs is checked" with scenarios {
  text = opening([:procyanidin])
    + "Anal. Calcd (found) for C15H10O7: C, 59.61 (58.50); H, 3.34 (3.40).\n"
  report = """
    paper:6: FLAG: found C 58.50 is 1.110 points below 59.610
    1 entry, 0 corrections, 1 flag
    """
  with_tool(() => expect_run(text, report, 1))
}

test "the words give the order of each pair" with scenarios {
  text = opening([:procyanidin]) + """
    Anal. Found (calcd) for C15H12O7·2H2O: C, 53.11 (53.62); H, 4.20 (4.17).

    Anal. calcd/found: C, 59.16/59.50; H, 3.34/3.40.

    Anal. found/calcd for C15H10O7: C, 59.50/59.61; H, 3.40/3.43.
    """
  report = """
    paper:6: would correct formula: C15H12O7 -> C15H10O7
    paper:6: would correct percentage of C: 53.62 -> 53.26
    paper:8: would correct percentage of C: 59.16 -> 59.61
    paper:10: would correct percentage of H: 3.43 -> 3.34
    3 entries, 4 corrections, 0 flags
    """
  with_tool(() => expect_run(text, report, 1, " --check"))
}

test "a hydrate with no dot is flagged and left" with scenarios {
  text = opening([:gallic_acid]) + """
    Anal. Calcd for C15H10O7(H2O)2: C, 53.26; H, 4.17. Found: C, 53.11; H, 4.20.

    Anal. for the dihydrate, calcd C, 53.26; H, 4.17. Found: C, 53.11; H, 4.20.

    The dihydrate gave Anal. Calcd for C15H10O7·2H2O: C, 53.62; H, 4.17. Found: C, 53.11; H, 4.20.

    Freed of carbohydrate, it gave Anal. Calcd for C15H10O7: C, 59.16; H, 3.34. Found: C, 59.50; H, 3.40.
    """
  report = """
    paper:6: FLAG: not checked: {undotted_hydrate}
    paper:8: FLAG: not checked: {undotted_hydrate}
    paper:10: corrected percentage of C: 53.62 -> 53.26
    paper:12: corrected percentage of C: 59.16 -> 59.61
    4 entries, 2 corrections, 2 flags
    """
  with_tool(() => expect_run(text, report, 1))
}

// Tables that are read.

test "a table of masses is corrected row by row" with scenarios {
  text = opening([:mangostin, :isoquercitrin]) + """
    | No. | Name | tR (min) | Molecular formula | Ion | Calcd *m/z* | Found *m/z* | MS/MS |
    |-|-|-|-|-|-|-|-|
    | **1** | Quercetin | 9.772 | C15H10O6 | [M+H]+ | 303.0949 | 303.0502 | 153.0182, 137.0233 |
    | 2 | Mangostin | 18.420 | C24H26O6 | [M+H]+ | 411.1802 | 433.1625 | 393.1797 [M+H-H2O]+ |
    | | | | | [M+Na]+ | **433.1662** | 433.1625 | – |
    | *Glycosides* | | | | | | | |
    | 3 | Glucoside of **1** | 6.351 | C21H19O12 | [M-H]- | 463.0877 | n.d. | 301.0351 |
    """
  report = """
    paper:9: corrected formula: C15H10O6 -> C15H10O7
    paper:9: corrected m/z of [M+H]+: 303.0949 -> 303.0499
    paper:10: FLAG: found 433.1625 is 53461.4 ppm above 411.1802 for [M+H]+; it would fit [M+Na]+ (433.1622)
    paper:10: FLAG: found 393.1797 is 25.6 ppm above 393.1697 for [M+H-H2O]+; no other listed ion fits
    paper:11: corrected m/z of [M+Na]+: 433.1662 -> 433.1622
    paper:13: corrected formula: C21H19O12 -> C21H20O12
    paper:13: corrected m/z of [M-H]-: 463.0877 -> 463.0882
    5 entries, 5 corrections, 2 flags
    """
  with_tool(() => expect_run(text, report, 1))
}

test "a table's formula is the compound's or the ion's, by its heading or its atoms"
    with scenarios {
  text = opening([:mangostin, :isoquercitrin]) + """
    | Observed | Formula | Compd | [M − H]− theoretical |
    |--:|:-:|---|--:|
    | 301.0352 | C15H9O7 | Quercetin (1) | 301.0348 |
    | 409.1660 | C24H26O6 | Mangostin (2) | 409.1657 |
    | 409.1660 | C24H26O7 | 2 | 409.1657 |
    | 463.0985 | C21H20O12− | 3 | 463.0882 |

    | Adduct | Ion formula | Found | Calcd |
    |-|-|-|-|
    | [M+Na]+ | C15H10O7 | 325.0321 | 325.0391 |
    """
  report = """
    paper:9: would correct m/z of [M − H]−: 301.0348 -> 301.0354
    paper:11: would correct formula: C24H26O7 -> C24H26O6
    paper:12: FLAG: found 463.0985 is 22.2 ppm above 463.0882 for [M − H]−; no other listed ion fits
    paper:12: would correct formula of [M − H]−: C21H20O12− -> C21H19O12−
    paper:16: would correct formula of [M+Na]+: C15H10O7 -> C15H10NaO7
    paper:16: would correct m/z of [M+Na]+: 325.0391 -> 325.0319
    5 entries, 5 corrections, 1 flag
    """
  with_tool(() => expect_run(text, report, 1, " --check"))
}

test "a far formula holds back its row, unless there's a pin or a fit" with scenarios {
  text = opening([:mangostin, :isoquercitrin]) + """
    | No. | Molecular formula | Ion | Calcd | Found |
    |-|-|-|-|-|
    | 2 | C15H10O7 | [M+H]+ | 303.0499 | 411.1805 |
    | 2 | C15H10O7 | [M+H]+ | 303.0499 | 303.0502 |
    | 3 | C12H20O12 | [M+H]+ | 465.1082 | – |
    | 3 <!-- compound 3 --> | C12H20O12 | [M+H]+ | 465.1082 | – |
    """
  report = """
    paper:9: corrected formula: C15H10O7 -> C24H26O6
    paper:9: corrected m/z of [M+H]+: 303.0499 -> 411.1802
    paper:10: FLAG: found 303.0502 is 262974.8 ppm below 411.1802 for [M+H]+; no other listed ion fits
    paper:10: FLAG: not checked: C15H10O7 may be another substance's, so number it or add <!-- compound N --> to it
    paper:11: FLAG: not checked: C12H20O12 may be another substance's, so number it or add <!-- compound N --> to it
    paper:12: corrected formula: C12H20O12 -> C21H20O12
    paper:12: corrected m/z of [M+H]+: 465.1082 -> 465.1028
    4 entries, 4 corrections, 3 flags
    """
  with_tool(() => expect_run(text, report, 1))
}

test "a table of percentages is corrected, in columns or in pairs" with scenarios {
  text = opening([:mangostin, :isoquercitrin]) + """
    | Compound | Formula | C calcd | Found C (%) | H calcd | Found H (%) |
    |-|-|-|-|-|-|
    | 1 | C15H10O7·2H2O | 59.61 | 53.11 | 4.17 | 4.70 |
    | 2 | C24H28O6 | 70.32 | 70.11 | 6.38 | 6.45 |

    | No. | C found (calcd) | H calcd/found |
    |-|-|-|
    | 3 | 53.20 (54.23) | 4.43/4.40 |
    """
  report = """
    paper:9: FLAG: found H 4.70 is 0.528 points above 4.172
    paper:9: corrected percentage of C: 59.61 -> 53.26
    paper:10: corrected formula: C24H28O6 -> C24H26O6
    paper:10: corrected percentage of C: 70.32 -> 70.23
    paper:14: FLAG: found C 53.20 is 1.116 points below 54.316
    paper:14: corrected percentage of C: 54.23 -> 54.32
    paper:14: corrected percentage of H: 4.43 -> 4.34
    3 entries, 5 corrections, 2 flags
    """
  with_tool(() => expect_run(text, report, 1))
}

test "a row that can't be read has one flag, and the others are checked" with scenarios {
  text = opening([:mangostin, :isoquercitrin]) + """
    | No. | Ion | Calcd | Found |
    |-|-|-|-|
    | 1 | [M+H]+ | 303.0949 | 303,0502 |
    | 1 | | 325.0391 | 325.0321 |
    | Mangostin | [M+H]+ | 411.1802 | 411.1805 |
    | | [M+Na]+ | 433.1622 | 433.1625 |
    | 9 | [M+H]+ | 303.0949 | 303.0502 |
    | 1 | [M+H]+ | 303.0502 |
    | 2 | [M+H]+ | 411.1820 | 411.1805 |
    """
  report = """
    paper:9: FLAG: not checked: this row's "Found" cell can't be read
    paper:10: FLAG: not checked: this row's "Ion" cell can't be read
    paper:11: FLAG: not checked: this row's "No." cell can't be read
    paper:12: FLAG: not checked: this row's "No." cell can't be read
    paper:13: FLAG: not checked: compound 9 isn't declared
    paper:14: FLAG: not checked: this row's cells don't match the header
    paper:15: corrected m/z of [M+H]+: 411.1820 -> 411.1802
    7 entries, 1 correction, 6 flags
    """
  with_tool(() => expect_run(text, report, 1))
}

test "an error is recalculated with its mass, if the measurement fits" with scenarios {
  text = opening([:mangostin, :isoquercitrin]) + """
    | No. | Ion | Calcd | Found | δ (ppm) |
    |-|-|-|-|-|
    | 2 | [M+H]+ | 411.1808 | 411.1805 | −0.7 |
    | 3 | [M-H]- | 463.0877 | 463.0879 | +0.43 |
    | 1 | [M+H]+ | 303.0949 | 303.0502 | +1.0 |
    | 1 | [M+Na]+ | 325.0319 | 325.0321 | 0.8 |
    | 2 | [M+Na]+ | 433.1627 | 433.1667 | 9.2 |

    | Error (ppm) | Ion | Calcd | Found |
    |-|-|-|-|
    | 1.3 | [M-H]- | 301.0348 | 301.0352 |
    """
  report = """
    paper:9: corrected m/z of [M+H]+: 411.1808 -> 411.1802
    paper:9: corrected error in ppm: −0.7 -> 0.7
    paper:10: corrected m/z of [M-H]-: 463.0877 -> 463.0882
    paper:10: corrected error in ppm: +0.43 -> −0.65
    paper:11: corrected m/z of [M+H]+: 303.0949 -> 303.0499
    paper:13: FLAG: found 433.1667 is 10.5 ppm above 433.1622 for [M+Na]+; no other listed ion fits
    paper:13: corrected m/z of [M+Na]+: 433.1627 -> 433.1622
    paper:17: corrected error in ppm: 1.3 -> -0.7
    paper:17: corrected m/z of [M-H]-: 301.0348 -> 301.0354
    6 entries, 8 corrections, 1 flag
    """
  with_tool(() => expect_run(text, report, 1))
}

test "only a ppm column that's headed as an error is recalculated" with scenarios {
  text = opening([:mangostin, :isoquercitrin]) + """
    | No. | Ion | Calcd | Found | Amount in bark (ppm) |
    |-|-|-|-|-|
    | 1 | [M+H]+ | 303.0505 | 303.0502 | 125.4 |

    | No. | Ion | Calcd | Found | LOD (ppm) | Diff. (ppm) |
    |-|-|-|-|-|-|
    | 2 | [M+H]+ | 411.1808 | 411.1805 | 0.05 | -0.7 |

    | No. | Ion | Calcd | Found | ppm |
    |-|-|-|-|-|
    | 3 | [M-H]- | 463.0877 | 463.0885 | 1.7 |
    """
  report = """
    paper:9: corrected m/z of [M+H]+: 303.0505 -> 303.0499
    paper:13: corrected m/z of [M+H]+: 411.1808 -> 411.1802
    paper:13: corrected error in ppm: -0.7 -> 0.7
    paper:17: corrected m/z of [M-H]-: 463.0877 -> 463.0882
    paper:17: corrected error in ppm: 1.7 -> 0.6
    3 entries, 5 corrections, 0 flags
    """
  with_tool(() => expect_run(text, report, 0))
}

test "a shift or a spread in ppm is kept, and a mass error is recalculated" with scenarios {
  text = opening([:kaempferol]) + """
    | Compound | Ion | Calcd | Found | Chemical shifts δ (ppm) |
    |-|-|-|-|-|
    | 1 | [M+H]+ | 303.0949 | 303.0502 | 12.48 |

    | Compound | Ion | Calcd | Found | δ 5-OH (ppm) | Standard deviation (ppm) |
    |-|-|-|-|-|-|
    | 1 | [M+H]+ | 303.0949 | 303.0502 | 12.48 | 0.4 |

    | Compound | Proposed formula | Ion | Theoretical exact mass (m/z) | Found | Mass error (ppm) |
    |-|-|-|-|-|-|
    | 1 | C15H10O6 | [M+H]+ | 303.0949 | 303.0502 | -147.5 |
    """
  report = """
    paper:8: corrected m/z of [M+H]+: 303.0949 -> 303.0499
    paper:12: corrected m/z of [M+H]+: 303.0949 -> 303.0499
    paper:16: corrected formula: C15H10O6 -> C15H10O7
    paper:16: corrected m/z of [M+H]+: 303.0949 -> 303.0499
    paper:16: corrected error in ppm: -147.5 -> 1.0
    3 entries, 5 corrections, 0 flags
    """
  with_tool(() => expect_run(text, report, 0))
}

test "a second header and the rows under it are one entry, which is left" with scenarios {
  text = opening([:kaempferol]) + """
    | Compound | Ion | Calcd | Found |
    |-|-|-|-|
    | 1 | [M+H]+ | 303.0949 | 303.0502 |
    | Compound | Ion | Found | Calcd |
    | 2 | [M+H]+ | 287.0552 | 287.0550 |
    | 2 | [M+Na]+ | 309.0372 | 309.0370 |

    | Compound | Calcd [M+H]+ | Found |
    |-|-|-|
    | 1 | 303.0499 | 303.0502 |
    | Compound | Calcd [M+Na]+ | Found |
    | 2 | 309.0370 | 309.0372 |

    | Compound | Ion | Calcd | Found |
    |-|-|-|-|
    | 1 | [M+H]+ | 303.0499 | 303.0502 |
    | Compound | Ion | Found | Calcd |
    |-|-|-|-|
    | 2 | [M+H]+ | 287.0552 | 287.0505 |
    """
  report = """
    paper:8: corrected m/z of [M+H]+: 303.0949 -> 303.0499
    paper:9: FLAG: not checked: {second_header}
    paper:16: FLAG: not checked: {second_header}
    paper:24: corrected m/z of [M+H]+: 287.0505 -> 287.0550
    6 entries, 2 corrections, 2 flags
    """
  with_tool(() => expect_run(text, report, 1))
}

// Tables that aren't read.

test "a table of calculated and found values is flagged, unless they're shifts" with scenarios {
  text = opening([:gallic_acid]) + """
    | Element | Calcd | Found |
    |-|-|-|
    | C | 59.16 | 58.50 |
    | H | 3.34 | 3.40 |

    | No. | Formula | Calculated mass | Observed mass |
    |-|-|-|-|
    | 1 | C15H10O6 | 303.0949 | 303.0902 |

    | Position | δC calcd | δC found |
    |-|-|-|
    | 2 | 146.8 | 147.1 |
    """
  report = """
    paper:6: FLAG: not checked: {unread_table}
    paper:11: FLAG: not checked: {unread_table}
    2 entries, 0 corrections, 2 flags
    """
  with_tool(() => expect_run(text, report, 1))
}

test "a salt's hydrate, and tables that can't be read, are flagged" with scenarios {
  text = opening([:mangostin, :isoquercitrin]) + """
    The dihydrate gave Anal. Calcd for C15H10O7·HCl: C, 48.08; H, 4.03. Found: C, 48.00; H, 4.10.

    | Value | Carbon | Hydrogen |
    |-|-|-|
    | Calcd | 59.16 | 3.34 |
    | Found | 58.50 | 3.40 |

    | No. | Ion | Calcd neutral mass | Found |
    |-|-|-|-|
    | 1 | [M+H]+ | 302.04 | 303.05 |

    | No. | Ion | Calcd | Found | Found again |
    |-|-|-|-|-|
    | 1 | [M+H]+ | 303.09 | 303.05 | 303.06 |

    | No. | δC calcd | δC found |
    |-|-|-|
    | 2 | 46.8 | 47.1 |
    """
  report = """
    paper:7: FLAG: not checked: {undotted_hydrate}
    paper:9: FLAG: not checked: {unread_table}
    paper:14: FLAG: not checked: {unread_table}
    paper:16: FLAG: not checked: an ion's label and its mass have to be side by side
    paper:18: FLAG: not checked: {unread_table}
    paper:20: FLAG: not checked: an ion's label and its mass have to be side by side
    6 entries, 0 corrections, 6 flags
    """
  with_tool(() => expect_run(text, report, 1))
}

test "a table with a calculation or a formula of something else isn't read" with scenarios {
  text = opening([:kaempferol]) + """
    | Compound | Ion | Observed m/z | Calculated content (mg/g) |
    |-|-|-|-|
    | 1 | [M+H]+ | 303.0502 | 12.48 |

    | Compound | Ion | Expected RT | Observed RT |
    |-|-|-|-|
    | 1 | [M+H]+ | 9.77 | 9.75 |

    | Compound | Ion | Calcd | Found | Fragment formula |
    |-|-|-|-|-|
    | 1 | [M+H]+ | 303.0499 | 303.0502 | C7H5O4 |
    """
  report = """
    paper:6: FLAG: not checked: {unread_table}
    paper:8: FLAG: not checked: 303.0502 has no ion label beside it
    paper:10: FLAG: not checked: {unread_table}
    paper:14: FLAG: not checked: {unread_table}
    paper:16: FLAG: not checked: 303.0499 has no ion label beside it
    paper:16: FLAG: not checked: 303.0502 has no ion label beside it
    6 entries, 0 corrections, 6 flags
    """
  with_tool(() => expect_run(text, report, 1))
}

test "a line in an unread table is its row's compound's, and one after it is the section's"
    with scenarios {
  text = opening([:kaempferol]) + """
    | Compound | Expected RT | Observed RT | Note |
    |-|-|-|-|
    | 2 | 11.2 | 11.3 | [M+H]+ calcd 287.0505, found 287.0552 |
    | | 11.2 | 11.3 | [M+Na]+ calcd 309.0370, found 309.0372 |

    HRMS [M+H]+ calcd 303.0949, found 303.0502.
    """
  report = """
    paper:6: FLAG: not checked: {unread_table}
    paper:8: corrected m/z of [M+H]+: 287.0505 -> 287.0550
    paper:11: corrected m/z of [M+H]+: 303.0949 -> 303.0499
    4 entries, 2 corrections, 1 flag
    """
  with_tool(() => expect_run(text, report, 1))
}

// The option --decimals.

test "--decimals rounds each accurate mass once, from its theory" with scenarios {
  text = opening([:mangostin, :isoquercitrin]) + """
    HRESIMS m/z 303.0502 [M+H]+ (calcd for C15H11O7, 303.050).
    HRMS (ESI) m/z: [M+Na]+ Calcd for C15H10O7Na 325.03187; Found 325.0321.
    HRESIMS m/z 301.0352 [M-H]- (calcd for C15H9O7, 301.0354).
    HRESIMS m/z 150.0142 [M-2H]2- (calcd for C15H8O7, 150.01405).
    ESIMS m/z 303.1 [M+H]+ (calcd 303.9).
    Anal. Calcd for C15H10O7·2H2O (338.27): C, 53.26; H, 4.17. Found: C, 53.11; H, 4.20.
    """
  report = """
    paper:7: corrected m/z of [M+H]+: 303.050 -> 303.0499
    paper:8: corrected m/z of [M+Na]+: 325.03187 -> 325.0319
    paper:10: corrected m/z of [M-2H]2-: 150.01405 -> 150.0140
    paper:11: corrected m/z of [M+H]+: 303.9 -> 303.0
    6 entries, 4 corrections, 0 flags
    """
  with_tool(() => {
    expect_run(text, report, 0, " --decimals 4")
    revised = as_reported(text, report)
    expect_run(revised, "6 entries, 0 corrections, 0 flags", 0, " --decimals 4 --check")
  })
}

test "--check reports a row's change of decimals, with its error" with scenarios {
  text = opening([:mangostin, :isoquercitrin]) + """
    | No. | tR (min) | Ion | Calcd | Found | Error (ppm) |
    |-|-|-|-|-|-|
    | 1 | 9.772 | [M+H]+ | 303.05 | 303.0502 | 0.7 |
    | 2 | 18.42 | [M+H]+ | **411.18022** | 411.1805 | 0.68 |
    | | | [M+Na]+ | 433.162 | n.d. | – |
    | 3 | 6.351 | [M-H]- | 463.0882 | 463.0885 | 0.6 |

    | No. | C calcd | C found |
    |-|-|-|
    | 2 | 70.23 | 70.11 |
    """
  report = """
    paper:9: would correct m/z of [M+H]+: 303.05 -> 303.0499
    paper:9: would correct error in ppm: 0.7 -> 1.0
    paper:10: would correct m/z of [M+H]+: 411.18022 -> 411.1802
    paper:10: would correct error in ppm: 0.68 -> 0.73
    paper:11: would correct m/z of [M+Na]+: 433.162 -> 433.1622
    5 entries, 5 corrections, 0 flags
    """
  with_tool(() => expect_run(text, report, 1, " --decimals 4 --check"))
}

test "--decimals follows the label, and leaves another substance's line" with scenarios {
  text = opening([:mangostin, :isoquercitrin], section: :isoquercitrin) + """
    HRESIMS m/z 231.041 [M-2H]2- (calcd for C21H18O12, 231.0405).
    HRESIMS m/z 487.085 [M+H]+ (calcd for C21H20O12, 465.1028).
    HRMS [M+Na]+ calcd for C21H20O12Na 487.08.
    HRMS [M+Na]+ calcd for C6H12O6Na 203.0526.
    """
  report = """
    paper:7: corrected m/z of [M-2H]2-: 231.0405 -> 231.040
    paper:8: FLAG: found 487.085 is 47263.2 ppm above 465.103 for [M+H]+; it would fit [M+Na]+ (487.085)
    paper:8: corrected formula of [M+H]+: C21H20O12 -> C21H21O12
    paper:8: corrected m/z of [M+H]+: 465.1028 -> 465.103
    paper:9: corrected m/z of [M+Na]+: 487.08 -> 487.085
    paper:10: FLAG: not checked: C6H12O6Na may be another substance's, so number it or add <!-- compound N --> to it
    4 entries, 4 corrections, 2 flags
    """
  with_tool(() => expect_run(text, report, 1, " --decimals 3"))
}

test "--decimals goes up to six" with scenarios {
  text = opening([:mangostin, :isoquercitrin], section: :mangostin)
    + "HRMS [M+H]+ calcd for C24H27O6 411.1802."
  report = """
    paper:7: corrected m/z of [M+H]+: 411.1802 -> 411.180215
    1 entry, 1 correction, 0 flags
    """
  with_tool(() => expect_run(text, report, 0, " --decimals 6"))
}

test "--decimals doesn't pad a measurement that comes before its words" with scenarios {
  text = opening([:kaempferol]) + """
    HRMS m/z 303.0499 calcd for C15H11O7 [M+H]+, 303.050 obtained.

    HRMS m/z 303.050 [M+H]+ (calcd for C15H11O7, 303.050).
    """
  report = """
    paper:6: FLAG: not checked: 303.050 may not be a calculated m/z of [M+H]+, which would be 303.0499
    paper:8: corrected m/z of [M+H]+: 303.050 -> 303.0499
    2 entries, 1 correction, 1 flag
    """
  with_tool(() => expect_run(text, report, 1, " --decimals 4"))
}
