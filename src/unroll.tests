import ./samples { AntPlan, PaperPlan, ant_at, one_sheet }
import ./walk { Walk }

test "a one-sided band unrolls into a row, with every other copy upside down" {
  var walk = Walk.new(ant_at((1, 2), (1, 3), (0, 1)))
  tiles = tiles_of(walk.first_legs(one_sheet([(:left, :right, true)])))
  expect tiles.map(tile => tile.on_table(0.0, 0.0)) == [(0.0, 0.0), (1.0, 1.0), (2.0, 0.0)]
}

test "every leg lies on the first one's line, face down if the ant is mirrored" (
  paper_plan: PaperPlan,
  ant_plan: AntPlan,
) {
  paper = paper_plan.build()
  home = ant_plan.build(paper)
  var walk = Walk.new(home)
  legs = walk.first_legs(paper)
  for index, tile in tiles_of(legs) {
    for ant in [legs[index].start, legs[index].end] {
      (x, y) = tile.on_table(ant.x.at.to_float(), ant.y.at.to_float())
      (run, rise) = (x - home.x.at.to_float(), y - home.y.at.to_float())
      expect (rise * F64(ant_plan.run) - run * F64(ant_plan.rise)).abs() < 1e-9
      expect tile.is_face_down() == ant.is_mirrored
    }
  }
}
