import ./atoms { Atoms }
import ./formula
import ./masses { MassTable }
import ./refresh
import ./review { Settings }
import ./theory { MassPlaces }

pub const masses_csv: [u8] = embed "../example/masses.csv"

pub fn sample_table() -> MassTable {
  masses.parse(masses_csv.utf8_lossy()) catch _ { panic("the sample table is valid") }
}

pub fn atoms_in(text: Str) -> Atoms { formula.parse(text) else panic("that's a formula") }

pub const heading = "# Compound 1 = C15H10O7\n"

// With this, a formula isn't kept just for being far from the compound's.
pub const pin = "<!-- compound 1 --> "

// This opens a table in compound 1's section.
pub const ion_table = "Compound 2 = C24H26O6\n\n| No. | Ion | Calcd | Found | Note |\n|-|-|-|-|-|\n"

// The reasons for "not checked" that several files expect.
pub const unread_table = "a table's columns aren't read"
pub const second_header = "start a new table at this second header"
pub const undotted_hydrate = "write the hydrate's formula with a dot, like C15H10O7·2H2O"
pub const shared_calculation = "several ions share one calculation, so give each its own"
pub const unclear_roles = "it isn't clear which values are calculated and which are measured"
pub const either_compound = "it could be about compound 1 or 2, so add <!-- compound N --> to it"

// Refreshes text about quercetin, and returns what it becomes, followed by a line for each flag.
pub fn refreshed(text: Str, decimals: MassPlaces? = none) -> Text {
  outcome = refresh.refresh(heading + text, Settings { mass_table: sample_table(), decimals })
  flags = outcome.findings.flags.map(flag => "\n! {flag.message}").join("")
  outcome.revised.utf8_lossy().trim_prefix(heading) + flags
}

// Returns the line that `refreshed` adds for an entry that isn't checked.
pub fn not_checked(reason: Str) -> Text { "\n! not checked: {reason}" }

// Says whether nothing changes, and the first flag is "not checked", for a reason that begins so.
pub fn is_flagged_and_left(text: Str, reason: Str = "", decimals: MassPlaces? = none) -> Bool {
  refreshed(text, decimals).starts_with(text + not_checked(reason))
}

// The same, but the flag may be of any kind, such as for a measurement that's too far out.
pub fn is_left_with_any_flag(text: Str) -> Bool { refreshed(text).starts_with("{text}\n! ") }

// Checks that the text's only change is from `wrong` to `right`, and that it has no flag.
pub fn expect_corrected(text: Str, wrong: Str, right: Str) {
  expect refreshed(text) == text.replace(wrong, right)
}

type Letter = u8 where 'a' <= it <= 'z'

// A word that the reader can't know.
pub data Word { letters: List<Letter> }

pub fn Word.text(self) -> Text { "z" + @letters.map(letter => "{Char(letter)}").join("") }
