import ./atoms { Atoms }
import ./formula
import ./masses { MassTable }

pub const masses_csv: [u8] = embed "../example/masses.csv"

pub fn sample_table() -> MassTable {
  masses.parse(masses_csv.utf8_lossy()) catch _ { panic("the sample table is valid") }
}

pub fn atoms_in(text: Str) -> Atoms { formula.parse(text) else panic("that's a formula") }
