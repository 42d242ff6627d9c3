import ./paper { Edge }
import ./samples { ant_at }

fn Ant.summary(self) -> Text { "{@x.at} {@y.at} {@y.pace}/{@x.pace} {@is_mirrored}" }
fn Ant.at_edge(self) -> Ant { @advanced(@steps_to_edge()) }

test "the ant meets the first edge on its way" {
  expect ant_at((1, 2), (1, 5), (2, 3)).at_edge().summary() == "1 8/15 2/3 false"
  expect ant_at((1, 2), (1, 5), (-2, -3)).at_edge().summary() == "1/5 0 -2/-3 false"
  expect ant_at((1, 2), (1, 5), (7, 0)).at_edge().summary() == "1/2 1 7/0 false"
}

fn entering(side: Side, is_twisted: Bool) -> Text {
  seam = Seam { number: 0, other: Edge { sheet: 1, side }, is_twisted }
  ant_at((1, 2), (1, 5), (2, 3)).at_edge().crossed(:right, seam).summary()
}

test "from a right edge, the ant reappears on each side" {
  expect entering(:left, false) == "0 8/15 2/3 false"
  expect entering(:left, true) == "0 7/15 -2/3 true"
  expect entering(:right, false) == "1 7/15 -2/-3 false"
  expect entering(:right, true) == "1 8/15 2/-3 true"
  expect entering(:bottom, false) == "7/15 0 3/-2 false"
  expect entering(:bottom, true) == "8/15 0 3/2 true"
  expect entering(:top, false) == "8/15 1 -3/2 false"
  expect entering(:top, true) == "7/15 1 -3/-2 true"
}

test "numbers that are too large to keep exact are refused" {
  half = Fraction { numerator: 1, denominator: 2 }
  expect Ant.place(0, half, half, Heading { rise: Int.max_value(), run: 1 }) is none
}
