import math { tau }

test "the eight simplest slopes go counterclockwise from 0/1" {
  expect slopes_within(1).map(slope => "{slope.rise}/{slope.run}").join(" ")
    == "0/1 1/1 1/0 1/-1 0/-1 -1/-1 -1/0 -1/1"
}

test "a survey has 16 slopes at a reach of 2, and more as it grows, up to 6,192 at 50" {
  (reach, count) = each((2, 16), (3, 32), (4, 48), (5, 80), (50, 6192))
  expect slopes_within(reach).size == count
}

fn angle_of(slope: Heading) -> F64 {
  angle = F64(slope.rise).atan2(F64(slope.run))
  if angle < 0.0 { angle + tau } else { angle }
}

test "in every survey, each slope is turned further than the one before it" {
  angles = slopes_within(each(1..=50)).map(slope => angle_of(slope))
  expect angles[0] == 0.0
  for index in 1..angles.size { expect angles[index - 1] < angles[index] }
}
