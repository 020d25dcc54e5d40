// These tests run the real main on a simulated machine.
import server/scenarios {
  CommandResult, check_all_or_nothing, check_concurrent, read_file, run_command, write_file,
}
import ./helpers

fn paper(calculation: Str) -> Text {
  "\u{feff}Compound 1 = C15H10O7\r\nm/z 303.0502 [M +\r\nH]+ (calcd for {calculation})"
}

const wrong = paper("C15H10O7, 303.0949")
const right = paper("C15H11O7, 303.0499")

fn with_tool(scene: fn()) {
  mass_table = helpers.masses_csv.utf8_lossy()
  scenarios.run(main, autostart: false, files: [("paper", wrong), ("table", mass_table)], scene)
}

test "the manuscript is corrected in place, once" with scenarios {
  with_tool(() => {
    stdout = """
      paper:3: corrected formula of [M + H]+: C15H10O7 -> C15H11O7
      paper:3: corrected m/z of [M + H]+: 303.0949 -> 303.0499
      1 entry, 2 corrections, 0 flags\n
      """
    expect run_command("paper -m table") == CommandResult { stdout }
    expect read_file("paper") == right
    expect run_command("paper -m table --check")
      == CommandResult { stdout: "1 entry, 0 corrections, 0 flags\n" }
  })
}

test "--check only reports" with scenarios {
  with_tool(() => {
    checked = run_command("paper -m table --check")
    expect checked.exit_code == 1 and checked.stdout.starts_with("paper:3: would correct formula")
    expect read_file("paper") == wrong
  })
}

test "the options set the tolerance, the other ions and the electrons" with scenarios {
  with_tool(() => {
    expect run_command("paper -m table --ppm 0.5").exit_code == 1
    expect run_command("paper -m table --ignore-electrons").exit_code == 0
    expect read_file("paper") == paper("C15H11O7, 303.0505")

    write_file("paper", "Compound 1 = C15H10O7, 341 [M+H]+")
    stdout = """
      paper:1: FLAG: found 341 is 37.95 above 303.05 for [M+H]+; it would fit [M+K]+ (341.01)
      1 entry, 0 corrections, 1 flag\n
      """
    expect run_command("paper -m table --ion [M+Na]+ --ion [M+K]+")
      == CommandResult { exit_code: 1, stdout }
    expect run_command("paper -m table --low-resolution 38").exit_code == 0
  })
}

test "a manuscript with nothing to check doesn't pass" with scenarios {
  with_tool(() => {
    write_file("paper", "")
    expect run_command("paper -m table")
      == CommandResult { exit_code: 1, stdout: "0 entries, 0 corrections, 0 flags\n" }
  })
}

test "bad input stops the run before anything is written" with scenarios {
  with_tool(() => {
    write_file("twice", "element,monoisotopic,average\nC,12,12\nC,12,12\n")
    write_file("binary", [u8(0xff)])
    for (arguments, message) in [
      ("gone -m table", "gone: no such file or folder"),
      ("paper -m gone", "gone: no such file or folder"),
      ("binary -m table", "UTF-8"),
      ("paper -m twice", "twice: C is listed twice"),
      ("paper -m table --ion M+H", "must be a label such as [M+K]+"),
      ("paper -m table --ppm -1", "can't be negative"),
    ] {
      refused = run_command(arguments)
      expect refused.exit_code == 2 and refused.stderr.contains(message)
    }

    expect read_file("paper") == wrong and read_file("gone") is none
  })
}

test "whatever fails, the manuscript is the old one or the new one" with scenarios {
  with_tool(() => check_all_or_nothing("paper -m table"))
}

table Concurrent      | arguments: Str {
  correct             | "paper -m table"
  correct_differently | "paper -m table --ignore-electrons"
  only_read           | "paper -m table --check"
}

test "two runs at once act as if one came after the other" (first: Concurrent, second: Concurrent)
    with scenarios {
  with_tool(() => check_concurrent(first.arguments, second.arguments))
}

const example: [u8] = embed "../example/paper.md"

test "the example keeps its flag after it's corrected" with scenarios {
  with_tool(() => {
    write_file("paper", example)
    expect run_command("paper -m table").stdout.ends_with("\n5 entries, 4 corrections, 1 flag\n")
    again = run_command("paper -m table")
    expect again.exit_code == 1
    expect again.stdout.ends_with("[M + Na]+ (433.1622)\n5 entries, 0 corrections, 1 flag\n")
  })
}
