import ./atoms { Atoms }
import ./formula
import ./masses { MassTable }
import ./refresh
import ./review { Settings }
import ./theory { MassPlaces }

pub const masses_csv: [u8] = embed "../example/masses.csv"

pub fn sample_table() -> MassTable {
  masses.parse(masses_csv.utf8_lossy()) catch _ { panic("the sample table is valid") }
}

pub fn atoms_in(text: Str) -> Atoms { formula.parse(text) else panic("that's a formula") }

pub const heading = "# Compound 1 = C15H10O7\n"

// With this, a formula isn't kept just for being far from the compound's.
pub const pin = "<!-- compound 1 --> "

pub const table_flag = "! not checked: a table's columns aren't read"

// Refreshes text about quercetin, and returns what it becomes, followed by a line for each flag.
pub fn refreshed(text: Str, decimals: MassPlaces? = none) -> Text {
  outcome = refresh.refresh(heading + text, Settings { mass_table: sample_table(), decimals })
  flags = outcome.findings.flags.map(flag => "\n! {flag.message}").join("")
  outcome.revised.utf8_lossy().trim_prefix(heading) + flags
}

type Letter = u8 where 'a' <= it <= 'z'

// A word that the reader can't know.
pub data Word { letters: List<Letter> }

pub fn Word.text(self) -> Text { "z" + @letters.map(letter => "{Char(letter)}").join("") }
