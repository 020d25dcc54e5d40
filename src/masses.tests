import ./helpers { atoms_in, sample_table }

test "quercetin weighs what the handbooks say" {
  expect sample_table().weigh(atoms_in("C15H10O7"), :monoisotopic) == 302.04265265929
  expect sample_table().weigh(atoms_in("C15H10O7"), :average) == 302.238
}

test "no mass is guessed" {
  expect sample_table().weigh(atoms_in("H2Se"), :average) fails NotInTable { symbol: "Se" }
  expect sample_table().weigh(atoms_in("C1000000"), :average) fails TooLarge {}
}

test "a doubtful table is refused" {
  rows = each("C,12,12\nC,13,13", "Xx,1,1", "C,0,12", "C,12,-1", "C,twelve,12", "C,12", "C,12,")
  expect parse("element,monoisotopic,average\n{rows}\n") fails BadTable { .. }
}
