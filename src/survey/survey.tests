import /src/scene { parse_walk, parse_survey }

const klein = "sheets A\nglue A.right A.left twist\nglue A.top A.bottom\nant A at 1/4 1/3"

test "on the Klein bottle, 0 of the simplest 16 slopes come back mirrored, and 14 of 80 do" {
  (reach, slopes, mirrored) = each((2, 16, 0), (5, 80, 14))
  rows = Survey.new(parse_survey(klein), reach).rows
  expect rows.size == slopes
  expect rows.count(row => row.back_mirrored_after is not none) == mirrored
}

test "a survey is refused exactly when its steepest slope would be, as the start is written" {
  reach = each(1, 2, 50)
  fits = each(true, false)
  description = "sheets A\nant A at 2/4 1/{Int.max_value() / 4 / reach + if fits { 0 } else { 1 }}"
  if fits {
    _ = parse_walk("{description} slope {reach}")
    expect Survey.new(parse_survey(description), reach).rows.size > 0
  } else {
    expect parse_walk("{description} slope {reach}") fails _
    expect Survey.new(parse_survey(description), reach) fails TooLarge {}
  }
}

test "a walk that stops isn't the shortest closed path, however short it is" {
  // From here, 1/1 stops at a corner after (1/4)√2.
  rows = Survey.new(parse_survey(klein.replace("1/4 1/3", "3/4 3/4")), 2).rows
  shortest = try shortest_closed(rows)
  expect "{shortest}" == "1"
  expect closing_within(rows, shortest).map(row => (row.slope().rise, row.slope().run))
    == [(1, 0), (-1, 0)]
}

test "on a disc, no path closes" {
  expect shortest_closed(Survey.new(parse_survey("sheets A\nant A at 1/2 1/3"), 3).rows) is none
}
