import ./fraction { Fraction }
import ./samples { AntPlan, PaperPlan, ant_at, one_sheet }

fn finished(paper: Paper, home: Ant) -> Walk {
  var walk = Walk.new(home)
  _ = walk.finish(paper)
  walk
}

test "on a doughnut, the path closes after rise + run crossings, in lowest terms" {
  doughnut = one_sheet([(:left, :right, false), (:top, :bottom, false)])
  walk = finished(doughnut, ant_at((1, 2), (1, 5), each((2, 3), (4, 6), (-3, 2))))
  expect walk.ending == :closed and walk.crossings == 5
}

test "down the middle of a one-sided band, one lap repeats all but the handedness" {
  walk = finished(one_sheet([(:left, :right, true)]), ant_at((1, 2), (1, 2), (0, 1)))
  expect walk.ending == :closed and walk.twisted_crossings == 2
}

test "a free edge stops the ant" {
  walk = finished(one_sheet([(:left, :right, false)]), ant_at((1, 2), (1, 4), (1, 3)))
  expect walk.ending == :free_edge(:top) and walk.crossings == 2
  expect "{walk.ant.x.at}" == "3/4"
}

test "a corner stops the ant, whether its edges are glued or free" {
  paper = each(one_sheet([]), one_sheet([(:left, :right, false), (:top, :bottom, false)]))
  expect finished(paper, ant_at((1, 3), (2, 3), (-1, 1))).ending == :corner(:bottom_right)
}

test "missing a corner by less than a float can tell is still a miss" {
  doughnut = one_sheet([(:left, :right, false), (:top, :bottom, false)])
  nearly_half = (500_000_000_000_000_001, 1_000_000_000_000_000_000)
  expect finished(doughnut, ant_at((1, 2), nearly_half, (1, 1))).ending == :closed
}

// After each whole rise and run, the ant is at its starting place on one of the sheets, in one of
// the 8 ways that a square can lie.
test "every walk ends, within 8 laps for each sheet" (paper_plan: PaperPlan, ant_plan: AntPlan) {
  paper = paper_plan.build()
  walk = finished(paper, ant_plan.build(paper))
  expect walk.crossings <= 8 * paper_plan.sheet_count * (ant_plan.rise.abs() + ant_plan.run.abs())
}

// The slow model never turns the ant. It creeps along one line on a table, and lays each sheet down
// in its way, by matching the corners of the glued edges.
//
// Corners are numbered counterclockwise from the bottom left, and side k runs from corner k.
const corner_points = [(0, 0), (1, 0), (1, 1), (0, 1)]
const sides: [Side; 4] = [:bottom, :right, :top, :left]

// `corners[k]` is the corner of the sheet that lies at the table's corner k.
data LaidSheet { sheet: Size, corners: [Int; 4] }

// Says where a point on the table is on the sheet, and whether the sheet lies face down.
fn LaidSheet.sighting(self, x: Int, y: Int, size: Int) -> Text {
  origin = corner_points[@corners[0]]
  right = corner_points[@corners[1]]
  up = corner_points[@corners[3]]
  sheet_x = origin.0 * (size - x - y) + right.0 * x + up.0 * y
  sheet_y = origin.1 * (size - x - y) + right.1 * x + up.1 * y
  at = [sheet_x, sheet_y].map(numerator => Fraction { numerator, denominator: size })
  "{@sheet} {at[0]} {at[1]} {@corners[1] != (@corners[0] + 1) % 4}"
}

fn LaidSheet.neighbor(self, paper: Paper, exit: Int) -> LaidSheet? {
  (first, second) = (@corners[exit], @corners[(exit + 1) % 4])
  side = if second == (first + 1) % 4 { first } else { second }
  seam = try paper.seam_at(Edge { sheet: @sheet, side: sides[side] })
  entry = sides.find(seam.other.side) else panic("every side is listed")

  var corners = [0; 4]
  for (corner, place) in [(first, exit + 3), (second, exit + 2)] {
    glued = if (corner == side) == seam.is_twisted { entry } else { entry + 1 }
    corners[place % 4] = glued % 4
    corners[(place + 2) % 4] = (glued + 2) % 4
  }

  LaidSheet { sheet: seam.other.sheet, corners }
}

// Both ends of every leg, and then how the walk ended.
fn model_walk(paper: Paper, plan: AntPlan) -> List<Text> {
  (x_parts, y_parts) = (plan.x.0 + plan.x.1, plan.y.0 + plan.y.1)
  size = x_parts * y_parts * max(plan.rise.abs(), 1) * max(plan.run.abs(), 1)
  first = LaidSheet { sheet: plan.sheet_in(paper), corners: [0, 1, 2, 3] }
  start = (size / x_parts * plan.x.0, size / y_parts * plan.y.0)

  var laid = first, x = start.0, y = start.1
  var story: List<Text> = [laid.sighting(x, y, size)]
  loop {
    x += plan.run
    y += plan.rise
    if (x, y) == start and laid == first { return story + [laid.sighting(x, y, size), "closed"] }
    if 0 < x < size and 0 < y < size { continue }

    story.push(laid.sighting(x, y, size))
    if x % size == 0 and y % size == 0 { return story + ["corner"] }

    exit = [y == 0, x == size, y == size, x == 0].find(true) else panic("it stepped over an edge")
    laid = laid.neighbor(paper, exit) else return story + ["free edge"]
    if exit % 2 == 0 { y = size - y } else { x = size - x }
    story.push(laid.sighting(x, y, size))
  }
}

test "matches the slow model" (paper_plan: PaperPlan, ant_plan: AntPlan) {
  paper = paper_plan.build()
  var walk = Walk.new(ant_plan.build(paper)), story = List<Text>()
  for leg in walk.finish(paper) {
    for ant in [leg.start, leg.end] {
      story.push("{ant.sheet} {ant.x.at} {ant.y.at} {ant.is_mirrored}")
    }
  }

  story.push(match try walk.ending {
    :closed => "closed"
    :corner(_) => "corner"
    :free_edge(_) => "free edge"
  })

  expect story == model_walk(paper, ant_plan)
}
