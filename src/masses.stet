// The supplied table of atomic masses.
import csv
import ./atoms { Atoms, TooLarge }
import ./formula

// A mass in daltons, or a percentage. It's exact, so nothing hangs on a float's rounding.
pub type Amount = Decimal(12)

// Mass spectra use each element's main isotope, and elemental analyses use its average weight.
pub type Scale = monoisotopic | average

type AtomicMass = Amount where it > 0, "must be above zero"

data Row { element: Text, monoisotopic: AtomicMass, average: AtomicMass }
Row is csv.Csv

pub type MassTable { rows: Map<Text, Row> }

pub data BadTable { message: Text }
pub data NotInTable { symbol: Text }

pub fn parse(text: Str) -> MassTable {
  listed = csv.decode<Row>(text, ',', csv.RecordOptions { trim_cells: true }) catch e {
    fail BadTable { message: "{e}" }
  }

  var rows = Map<Text, Row>()
  for row in listed {
    symbol = row.element
    if not formula.is_symbol(symbol) { fail BadTable { message: "\"{symbol}\" isn't an element" } }
    if rows.has(symbol) { fail BadTable { message: "{symbol} is listed twice" } }
    rows[symbol] = row
  }

  MassTable { rows }
}

pub fn MassTable.weigh(self, composition: Atoms, scale: Scale) -> Amount {
  var total: Amount = 0
  for symbol, count in composition.counts {
    row = @rows.get(symbol) else fail NotInTable { symbol }
    mass: Amount = match scale {
      :monoisotopic => row.monoisotopic
      :average => row.average
    }

    units = mass.units.checked_mul(count) else fail TooLarge {}
    total = total.checked_add(Amount.units(units)) else fail TooLarge {}
  }

  total
}
