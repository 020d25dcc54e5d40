import ./helpers { atoms_in, sample_table }

fn ion(text: Str, charge: Charge) -> MassToCharge {
  mass_to_charge(atoms_in(text), charge, sample_table(), electron_mass)
}

test "quercetin's ions have their published masses" {
  expect ion("C15H11O7", 1).written(4) == "303.0499"
  expect ion("C15H9O7", -1).written(4) == "301.0354"
  expect ion("C15H10NaO7", 1).written(5) == "325.03187"
  expect ion("C15H12O7", 2).written(4) == "152.0286"
}

test "quercetin has its published percentages" {
  quercetin = atoms_in("C15H10O7")
  expect share("C", quercetin, sample_table()).written(2) == "59.61"
  expect share("H", quercetin, sample_table()).written(1) == "3.3"
  expect share("N", quercetin, sample_table()).written(2) == "0.00"
  expect share("C", atoms_in("[13C]C"), sample_table()).written(0) == "100"
}

test "a half rounds up, and carries" {
  expect MassToCharge { mass: 99.99995, charges: 1 }.written(4) == "100.0000"
  expect Share { part: 1, whole: 16 }.written(1) == "6.3"
}

test "the edge of a tolerance is inside it" {
  mass = MassToCharge { mass: 400, charges: 2 }
  half = Share { part: 1, whole: 2 }
  limits = Tolerances {}
  expect mass.fits(Figure { value: 200.001, places: 3 }, limits)
  expect not mass.fits(Figure { value: 199.998999999999, places: 12 }, limits)
  expect mass.fits(Figure { value: 199.5, places: 1 }, limits)
  expect not mass.fits(Figure { value: 200.6, places: 1 }, limits)
  expect not mass.fits(Figure { value: 200.1, places: 2 }, limits)
  expect half.fits(Figure { value: 50.4, places: 1 }, limits)
  expect not half.fits(Figure { value: 49.59, places: 2 }, limits)
}

test "a deviation is given in its tolerance's unit" {
  mass = MassToCharge { mass: 400, charges: 2 }
  expect mass.deviation(Figure { value: 200.0015, places: 4 }) == "7.5 ppm above"
  expect mass.deviation(Figure { value: 199, places: 0 }) == "1.00 below"
  expect Share { part: 1, whole: 2 }.deviation(Figure { value: 49.5, places: 1 })
    == "0.500 points below"
}
