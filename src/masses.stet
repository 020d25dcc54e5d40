// The supplied table of atomic masses.
import csv
import ./atoms { Atoms, TooLarge }
import ./formula

// A mass in daltons, or a percentage. It's exact, so nothing hangs on a float's rounding.
pub type Amount = Decimal(12)

// Mass spectra use each element's main isotope, and elemental analyses use its average weight.
pub type Scale = monoisotopic | average

type AtomicMass = Amount where it > 0, "must be above zero"

data Row { element: Text, monoisotopic: AtomicMass, average: AtomicMass }
Row is csv.Csv

pub type MassTable { rows: Map<Text, Row> }

pub data BadTable { message: Text }
pub data NotInTable { symbol: Text }

pub fn parse(text: Str) -> MassTable {
  listed = csv.decode<Row>(text, ',', csv.RecordOptions { trim_cells: true }) catch e {
    fail BadTable { message: "{e}" }
  }

  var rows = Map<Text, Row>()
  for row in listed {
    symbol = row.element
    if not formula.is_symbol(symbol) { fail BadTable { message: "\"{symbol}\" isn't an element" } }
    if rows.has(symbol) { fail BadTable { message: "{symbol} is listed twice" } }
    rows[symbol] = row
  }

  MassTable { rows }
}

// In an Amount's units.
pub spec fn MassTable.atomic_mass(self, symbol: Text, scale: Scale) -> Int {
  row = @rows.get(symbol) else return 0
  if scale is :average { row.average.units } else { row.monoisotopic.units }
}

pub spec fn MassTable.weight(self, composition: Atoms, scale: Scale) -> Int {
  composition.counts.entry_list().sum(atom => atom.value * @atomic_mass(atom.key, scale))
}

pub fn MassTable.weigh(self, composition: Atoms, scale: Scale) -> Amount {
  claim if succeeds { result.units == @weight(composition, scale) }

  // No atom is left out for want of a mass.
  claim if succeeds {
    every symbol, _ in composition.counts { @atomic_mass(symbol, scale) > 0 }
  }

  var total: Amount = 0
  for symbol, count in composition.counts {
    row = @rows.get(symbol) else fail NotInTable { symbol }
    mass: Amount = match scale {
      :monoisotopic => row.monoisotopic
      :average => row.average
    }

    units = mass.units.checked_mul(count) else fail TooLarge {}
    total = total.checked_add(Amount.units(units)) else fail TooLarge {}
  }

  total
}
