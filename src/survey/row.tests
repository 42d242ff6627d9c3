import /src/samples { ant_at, one_sheet }

test "down the middle of a one-sided band, the ant is back mirrored after one lap of two" {
  row = Row.follow(one_sheet([(:left, :right, true)]), ant_at((1, 3), (1, 2), (0, 1)))
  expect row.ending == :closed and row.crossings == 2 and "{row.length}" == "2"
  expect row.back_mirrored_after == 1
}

test "passing the starting point only counts if the ant is mirrored, whatever its heading" {
  turned = Row.follow(one_sheet([(:right, :top, false)]), ant_at((1, 3), (1, 3), (0, 1)))
  expect turned.back_mirrored_after is none
  mirrored = Row.follow(one_sheet([(:right, :top, true)]), ant_at((2, 3), (1, 3), (0, 1)))
  expect mirrored.back_mirrored_after == 1
}

test "a walk is followed past the 500 crossings of an animation" {
  doughnut = one_sheet([(:left, :right, false), (:top, :bottom, false)])
  row = Row.follow(doughnut, ant_at((1, 2), (1, 7), (2501, 2499)))
  expect row.ending == :closed and row.crossings == 5000 and "{row.length}" == "√12500002"
}

test "a walk may take more steps than 64 bits can count" {
  klein = one_sheet([(:left, :right, true), (:top, :bottom, false)])
  row = Row.follow(klein, ant_at((1, 90_000_000_000_000_001), (1, 2), (50, 49)))
  expect row.ending == :closed and "{row.length}" == "26√29"
}
