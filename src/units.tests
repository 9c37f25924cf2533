fn shown(unit: Unit, millimeters: Int) -> Text { "{unit.amount(millimeters)}" }

test "a figure is a whole number of the unit" {
  expect shown(:millimeters, 143) == "143 mm"
  expect shown(:centimeters, 143) == "14 cm"
  expect shown(:inches, 262) == "10 in"
}

test "a figure is never rounded up, however near the next unit is" {
  expect shown(:centimeters, each(140..=149)) == "14 cm"
  expect shown(:centimeters, 150) == "15 cm"
  expect shown(:inches, each(229..=253)) == "9 in"
  expect shown(:inches, 254) == "10 in"
}

test "an inch is exactly 25.4 mm, however many there are" {
  expect shown(:inches, 254_000_000_000) == "10000000000 in"
  expect shown(:inches, 253_999_999_999) == "9999999999 in"
}

test "less than one unit is a trace" {
  expect shown(:centimeters, each(1..=9)) == "trace"
  expect shown(:centimeters, 10) == "1 cm"
  expect shown(:inches, each(1..=25)) == "trace"
  expect shown(:inches, 26) == "1 in"
  expect shown(:millimeters, 1) == "1 mm"
}

test "no snow isn't a trace" {
  expect Unit.all.map(unit => shown(unit, 0)) == ["0 mm", "0 cm", "0 in"]
}
