import ./helpers { refreshed }

test "an intensity before a label isn't taken for the mass" {
  text = "ESIMS m/z 303 (100, [M+H]+), 325 (12, [M+Na]+)."
  expect refreshed(text) == text
}

test "a line is reported the same with any intensity as with none" {
  line = each(
    "m/z 303 (INTENSITY[M+H]+)",
    "m/z 329.1(INTENSITY[M+Na]+) 31 (INTENSITY[M-C14H7O6]+)",
    "m/z 303.0902 Da (INTENSITY[M+H]+, calcd 303.0499)",
  )
  intensity = "{each(0, 7, 45, 99, 100)}{each(", ", "; ", " ", "%, ", " %,\n")}"
  (plain, text) = (line.replace("INTENSITY", ""), line.replace("INTENSITY", intensity))
  expect refreshed(text) == refreshed(plain).replace(plain, text)
}

test "an intensity may open a square bracket" {
  text = "m/z 303 [100, (M+H)+]"
  expect refreshed(text) == text
}

test "any other number that opens a bracket is still a measurement" {
  (text, mass) = each(
    ("m/z 303 (101, [M+H]+)", "101"),
    ("m/z 303 (99.5, [M+H]+)", "99.5"),
    ("m/z 303 (100, 45 [M+H]+)", "45"),
    ("m/z 303, (100 [M+H]+)", "100"),
    ("Figure 3 (100 [M+H]+)", "100"),
    ("EIMS (100, [M+H]+)", "100"),
  )
  expect refreshed(text).contains("\n! found {mass} is ")
}
