fn reading(numerator: Int, denominator: Int, width: Width) -> Text {
  "{Distance.new(Fraction { numerator, denominator }, width)}"
}

test "whole millimeters have no point, and tenths have one digit" {
  expect reading(1, 2, 200) == "100 mm"
  expect reading(31, 80, 200) == "77.5 mm"
  expect reading(1, 4, 2) == "0.5 mm"
  expect reading(4, 12, 120) == "40 mm"
  expect reading(9999, 10000, 1000) == "999.9 mm"
}

test "a distance between two tenths isn't rounded" {
  expect reading(2, 6, 200) == "66 2/3 mm"
  expect reading(1, 16, 100) == "6 1/4 mm"
  expect reading(15, 16, 100) == "93 3/4 mm"
  expect reading(1, 30, 1) == "1/30 mm"
  expect reading(29999, 30000, 1000) == "999 29/30 mm"
}

test "the largest denominators are exact on the widest sheet" {
  most = Int.max_value()
  expect reading(1, most, 1000) == "1000/9223372036854775807 mm"
  expect reading(most - 1, most, 1000) == "999 9223372036854774807/9223372036854775807 mm"
  expect reading(most / 7, most, 7) == "1 mm"
  expect reading(most / 16 * 5, most / 16 * 16, 1000) == "312.5 mm"
}
