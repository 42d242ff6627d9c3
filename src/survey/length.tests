test "a length is written as a whole number, a fraction, a root or a multiple of a root" {
  expect "{Length.new(2, 1, 1)}" == "2"
  expect "{Length.new(3, 6, 1)}" == "1/2"
  expect "{Length.new(7, 7, 13)}" == "√13"
  expect "{Length.new(2, 1, 5)}" == "2√5"
  expect "{Length.new(9, 12, 2)}" == "(3/4)√2"
}

test "a square factor leaves the root, and may cancel" {
  expect "{Length.new(4, 1, 25)}" == "20"
  expect "{Length.new(1, 5, 50)}" == "√2"
  expect "{Length.new(1, 10, 4 * 9 * 25 * 7)}" == "3√7"
  expect "{Length.new(1, 5, 25)}" == "1"
}

test "numbers past 64 bits are exact, and have no commas" {
  huge: i128 = 4_000_000_000_000_000_001
  expect "{Length.new(50 * (3 * huge - 1), 50 * huge, 1)}"
    == "12000000000000000002/4000000000000000001"
  expect "{Length.new(1, 3 * huge, 2)}" == "(1/12000000000000000003)√2"
}

test "lengths that a float can't tell apart are compared exactly" {
  // This fraction's square is 2, less one over its denominator's.
  fraction = Length.new(2_850_877_693_509_864_481, 2_015_874_949_414_289_041, 1)
  root = Length.new(1, 1, 2)
  expect fraction.is_shorter_than(root) and not root.is_shorter_than(fraction)
  expect not root.is_shorter_than(Length.new(1, 5, 50))
}
