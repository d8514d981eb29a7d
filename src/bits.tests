test "low bits come first, and spare bits are zeros" {
  expect to_bytes([true, false, true]) == [0b101]
  expect to_bytes(List.filled(8, true)) == [0xff]
  expect to_bytes(List.filled(8, false) + [false, true]) == [0, 0b10]
}
