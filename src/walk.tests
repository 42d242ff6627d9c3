import ./model { Sighting, model_walk }
import ./samples { AntPlan, PaperPlan, ant_at, every_paper, one_sheet, simple_ants }

fn finished(paper: Paper, home: Ant) -> Walk {
  var walk = Walk.new(home)
  while walk.next_leg(paper) is not none {}
  walk
}

test "on a doughnut, the path closes after rise + run crossings, in lowest terms" {
  doughnut = one_sheet([(:left, :right, false), (:top, :bottom, false)])
  walk = finished(doughnut, ant_at((1, 2), (1, 5), each((2, 3), (4, 6), (-3, 2))))
  expect walk.ending == :closed and walk.crossings == 5
}

test "down the middle of a one-sided band, one lap repeats all but the handedness" {
  walk = finished(one_sheet([(:left, :right, true)]), ant_at((1, 2), (1, 2), (0, 1)))
  expect walk.ending == :closed and walk.twisted_crossings == 2
}

test "a free edge stops the ant" {
  walk = finished(one_sheet([(:left, :right, false)]), ant_at((1, 2), (1, 4), (1, 3)))
  expect walk.ending == :free_edge(:top) and walk.crossings == 2
  expect "{walk.ant.x.at}" == "3/4"
}

test "a corner stops the ant, whether its edges are glued or free" {
  paper = each(one_sheet([]), one_sheet([(:left, :right, false), (:top, :bottom, false)]))
  expect finished(paper, ant_at((1, 3), (2, 3), (-1, 1))).ending == :corner(:bottom_right)
}

test "missing a corner by less than a float can tell is still a miss" {
  doughnut = one_sheet([(:left, :right, false), (:top, :bottom, false)])
  nearly_half = (500_000_000_000_000_001, 1_000_000_000_000_000_000)
  expect finished(doughnut, ant_at((1, 2), nearly_half, (1, 1))).ending == :closed
}

test "the first legs reach the ending after 500 crossings, and stop short of a 501st's" {
  crossings = each(500, 501, 100_001, 1_000_000_000_000)

  // From the middle of a doughnut, this slope leads into a corner after that many crossings.
  doughnut = one_sheet([(:left, :right, false), (:top, :bottom, false)])
  var walk = Walk.new(ant_at((1, 2), (1, 2), (1, 2 * crossings + 1)))
  expect walk.first_legs(doughnut).size == 501
  expect walk.ending == if crossings == 500 { :corner(:top_right) } else { none }
}

// After each whole rise and run, the ant is at its starting place on one of the sheets, in one of
// the 8 ways that a square can lie.
test "every walk ends, within 8 laps for each sheet" (paper_plan: PaperPlan, ant_plan: AntPlan) {
  paper = paper_plan.build()
  walk = finished(paper, ant_plan.build(paper))
  expect walk.crossings <= 8 * paper_plan.sheet_count * (ant_plan.rise.abs() + ant_plan.run.abs())
}

fn Ant.summary(self) -> Text {
  "{@sheet} {@x.at} {@y.at} {@heading().rise}/{@heading().run} {@is_mirrored}"
}

fn Sighting.summary(self) -> Text { "{@sheet} {@x} {@y} {@rise}/{@run} {@is_mirrored}" }

fn check_against_model(paper: Paper, plan: AntPlan) {
  model = model_walk(paper, plan)
  var walk = Walk.new(plan.build(paper))
  legs = walk.first_legs(paper)
  expect legs.map(leg => (leg.start.summary(), leg.near_repeat?.summary(), leg.end.summary()))
    == model.legs.map(leg => (leg.start.summary(), leg.passing?.summary(), leg.end.summary()))
  expect (model.ending, walk.ending) is (:closed, some(:closed))
    | (:corner, some(:corner(_)))
    | (:free_edge, some(:free_edge(_)))
}

test "matches the slow model" (paper_plan: PaperPlan, ant_plan: AntPlan) {
  check_against_model(paper_plan.build(), ant_plan)
}

test "matches the slow model on every gluing of one sheet" {
  for paper in every_paper(1) {
    for plan in simple_ants() { check_against_model(paper, plan) }
  }
}
