import /src/samples { ant_at, one_sheet }
import /src/walk { Walk }

fn legs_on_band() -> List<Leg> {
  var walk = Walk.new(ant_at((1, 2), (1, 4), (1, 1)))
  walk.first_legs(one_sheet([(:left, :right, true)]))
}

test "the ant faces the way it walks, and is flipped when it's mirrored" {
  expect legs_on_band().map(leg => pose(leg.start, 1.0))
    == ["rotate(-45) scale(1 1)", "rotate(45) scale(1 -1)"]
}

test "the ant is cut off at seams, and not at the free edge that stops it" {
  cuts = legs_on_band().map(leg => Side.all.filter(side => overhang(leg, side) == 0.0))
  expect cuts == [[Side.right], [Side.left]]
}
