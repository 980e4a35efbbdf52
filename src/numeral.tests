import decimal

test write {
  0, 0    => "0"
  0, 3    => "0"
  1, 3    => "0.001"
  100, 0  => "100"
  1250, 3 => "1.25"
  1000, 1 => "100"
}

test "a numeral is what std writes, without its trailing zeros" (
  units: Size,
  places: decimal.Places,
) {
  expect write(units, places) == decimal.text(units, places).without_trailing_zeros()
}
