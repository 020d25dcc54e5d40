// massline MANUSCRIPT --masses TABLE
import cli
import io
import system
import ./ion
import ./masses
import ./refresh { Refreshed }
import ./report
import ./review { ListedIon, Settings }
import ./theory { MassPlaces, Ppm, Tolerances, Unsigned }

type IonLabel = Text where ion.parse(it) is not none, "must be a label such as [M+K]+"

// Corrects a manuscript's formulas and calculated values in place, and flags measurements that are
// too far from them.
data Options {
  manuscript: cli.File,
  masses: cli.File,                // a CSV file with the columns element, monoisotopic and average
  check: Bool,                     // only report, and leave the manuscript as it is
  ion: List<IonLabel>,             // another ion to try when a mass doesn't fit
  ppm: Ppm = 5,                    // the tolerance for a mass with two decimals or more
  low_resolution: Unsigned = 0.5,  // the tolerance for a mass with fewer
  percent: Unsigned = 0.4,         // the tolerance for an element's percentage
  ignore_electrons: Bool,          // don't adjust an ion's mass for its electrons
  decimals: MassPlaces?,           // give calculated masses N decimals, unless they have only one
}

Options is cli.Cli {
  manuscript as "MANUSCRIPT", masses as "-m --masses TABLE", ion as "--ion LABEL"
}

data Failure { message: Text }

// The manuscript as it was read, and what came of it.
data Run { text: Text, outcome: Refreshed }

fn read_settings(options: Options) -> Settings {
  mass_table = masses.parse(io.read_text(options.masses.path())) catch masses.BadTable(bad) {
    fail Failure { message: "{options.masses}: {bad.message}" }
  }

  Settings {
    mass_table,
    tolerances: Tolerances {
      ppm: options.ppm,
      low_resolution: options.low_resolution,
      percent: options.percent,
    },
    electron: if options.ignore_electrons { 0 } else { theory.electron_mass },
    decimals: options.decimals,
    listed_ions: options.ion.map(label => {
      ListedIon { label, ion: ion.parse(label) else panic("an IonLabel can be parsed") }
    }),
  }
}

fn refresh_file(path: Path, settings: Settings, is_check: Bool) -> Run {
  // With --check, nothing is written.
  claim never uses files except [files.read, io.update]
  claim if is_check { io.update never called }

  // Without it, a run that succeeds has saved.
  claim if succeeds and not is_check { io.update returned _ }

  claim if succeeds {
    identical(result.outcome, refresh.refresh(result.text, settings))
  }

  if is_check { return run_on(io.read(path), path, settings) }

  var latest: Run? = none
  io.update(path, contents => {
    // What's saved is the revision of what was read, and it's the one that's reported.
    claim if succeeds {
      latest is some(run) and contents == run.text.bytes and result == run.outcome.revised
    }

    done = run_on(contents else fail io.error(path, :missing), path, settings)
    latest = done
    done.outcome.revised
  })

  latest else panic("an update that succeeds has read the file")
}

fn run_on(contents: [u8], path: Path, settings: Settings) -> Run {
  text = contents.utf8() else fail io.error(path, :not_utf8)
  Run { text, outcome: refresh.refresh(text, settings) }
}

// Finding nothing to check doesn't show that a manuscript is right.
fn needs_attention(outcome: Refreshed, is_check: Bool) -> Bool {
  outcome.entry_count == 0
    or not outcome.findings.flags.is_empty()
    or (is_check and not outcome.findings.corrections.is_empty())
}

fn report_error(exit_code: u8, message: Str) -> u8 {
  io.report(exit_code, "massline: {system.unquoted_line(message)}")
}

fn main() -> u8 {
  // The manuscript is refreshed as the options say.
  claim before refresh_file(_, settings, is_check) {
    any cli.read<Options>(_, _, _, _, _) returned given {
      is_check == given.check
        and settings.tolerances.ppm == given.ppm
        and settings.tolerances.low_resolution == given.low_resolution
        and settings.tolerances.percent == given.percent
        and settings.electron == if given.ignore_electrons { 0 } else { theory.electron_mass }
        and settings.decimals == given.decimals
    }
  }

  // The report is of that run, and it's all printed unless the exit code is 3.
  claim before report.write(_, text, outcome, is_saved) {
    any refresh_file(_, _, is_check) returned done {
      text == done.text and identical(outcome, done.outcome) and is_saved != is_check
    }
  }

  claim after refresh_file(_, _, _) returned _ { report.write called }
  claim every report.write(_, _, _, _) returned lines { result == 3 or io.printed() == lines.bytes }

  // The exit code follows the flags.
  claim every refresh_file(_, _, is_check) returned done {
    found = done.outcome.findings
    is_done = found.flags.size == 0 and (found.corrections.size == 0 or not is_check)
    result
      == if io.write_stdout failed _ {
        3
      } else if is_done and done.outcome.entry_count != 0 {
        0
      } else {
        1
      }
  }

  // A run that didn't get that far never passes.
  claim cli.read<Options> called
  claim if cli.read<Options> returned _ and not refresh_file returned _ { result == 2 }

  options = cli.read<Options>("massline") catch e { return cli.report(e) }
  run = refresh_file(options.manuscript.path(), read_settings(options), options.check) catch e {
    return match e {
      Failure(failure) => report_error(2, failure.message)
      io.Error(reason) => report_error(2, "{reason.unquoted()}")
    }
  }

  io.write_stdout(
    report.write("{options.manuscript}", run.text, run.outcome, not options.check)
  ) catch e {
    return report_error(3, "the report was lost: {e}")
  }

  if needs_attention(run.outcome, options.check) { 1 } else { 0 }
}
