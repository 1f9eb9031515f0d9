const four_clocks = Load { clocks: 4, coil: 12 }

test "a reading counts as the nearest whole number of clocks" {
  expect four_clocks.diagnose(each(0, 5)) == :open
  expect four_clocks.diagnose(each(6, 12, 17)) == :missing(3)
  expect four_clocks.diagnose(each(30, 36, 41)) == :missing(1)
  expect four_clocks.diagnose(each(42, 48, 53)) is none
  expect four_clocks.diagnose(each(54, 60, 9000)) == :short
}

test "a line that loses its only clock is open" {
  expect Load { clocks: 1, coil: 1 }.diagnose(0) == :open
}
