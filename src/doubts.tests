import ./helpers { expect_corrected, is_flagged_and_left }

test "words that make no token need a marked measurement, and a stated error needs any" {
  expect is_flagged_and_left("m/z 303.0502 [M+H]+, calcd 303.0949 was determined")
  expect_corrected("found 303.0502 [M+H]+, calcd 303.0949 was determined", "303.0949", "303.0499")

  expect is_flagged_and_left("[M+H]+ calcd 303.0949, error 1.0 ppm")
  expect_corrected("m/z 303.0502 [M+H]+, calcd 303.0949, error 1.0 ppm", "303.0949", "303.0499")
}
