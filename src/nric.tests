test "each series has its own check letter" {
  expect is_valid(
    each("S1234567D", "T1234567J", "F1234567N", "G1234567X", "M1234567K", "S0000001I")
  )
}

test "a mistyped number is refused" {
  expect not is_valid(each("S1234567A", "S1234576D", "A1234567D", "S12345O7D", "S123456D", ""))
}

test "a number has no second spelling" {
  expect not is_valid(
    each("s1234567D", "S1234567d", " S1234567D", "S1234567D ", "S01234567D", "Ｓ1234567D")
  )
}
