// A slow model of the walk, which the tests of the walk, the story and the picture compare with.
//
// It never turns the ant. It creeps along one line on a table, and lays each sheet down in its way,
// by matching the corners of the glued edges.
import ./fraction { Fraction }
import ./paper { Edge, Paper }
import ./samples { AntPlan }
import ./square { Side }

// Corners are numbered counterclockwise from the bottom left, and side k runs from corner k.
const corner_points = [(0, 0), (1, 0), (1, 1), (0, 1)]
const sides: [Side; 4] = [:bottom, :right, :top, :left]

// The ant as it's seen on one sheet. It's mirrored if that sheet lies face down on the table.
pub data Sighting { sheet: Size, x: Fraction, y: Fraction, rise: Int, run: Int, is_mirrored: Bool }

// `passing` is the ant at its starting point, if it gets there without closing the path.
pub data ModelLeg { start: Sighting, passing: Sighting?, end: Sighting }
pub type ModelEnding = closed | corner | free_edge
pub data ModelWalk { legs: List<ModelLeg>, ending: ModelEnding }

// `corners[k]` is the corner of the sheet that lies at the table's corner k.
data LaidSheet { sheet: Size, corners: [Int; 4] }

// The table's point (x, y) is out of `size`.
fn LaidSheet.sighting(self, x: Int, y: Int, size: Int, plan: AntPlan) -> Sighting {
  origin = corner_points[@corners[0]]
  right = corner_points[@corners[1]]
  up = corner_points[@corners[3]]
  Sighting {
    sheet: @sheet,
    x: Fraction {
      numerator: origin.0 * (size - x - y) + right.0 * x + up.0 * y,
      denominator: size,
    },
    y: Fraction {
      numerator: origin.1 * (size - x - y) + right.1 * x + up.1 * y,
      denominator: size,
    },
    run: (right.0 - origin.0) * plan.run + (up.0 - origin.0) * plan.rise,
    rise: (right.1 - origin.1) * plan.run + (up.1 - origin.1) * plan.rise,
    is_mirrored: @corners[1] != (@corners[0] + 1) % 4,
  }
}

fn LaidSheet.neighbor(self, paper: Paper, exit: Int) -> LaidSheet? {
  (first, second) = (@corners[exit], @corners[(exit + 1) % 4])
  side = if second == (first + 1) % 4 { first } else { second }
  seam = try paper.seam_at(Edge { sheet: @sheet, side: sides[side] })
  entry = sides.find(seam.other.side) else panic("every side is listed")

  var corners = [0; 4]
  for (corner, place) in [(first, exit + 3), (second, exit + 2)] {
    glued = if (corner == side) == seam.is_twisted { entry } else { entry + 1 }
    corners[place % 4] = glued % 4
    corners[(place + 2) % 4] = (glued + 2) % 4
  }

  LaidSheet { sheet: seam.other.sheet, corners }
}

pub fn model_walk(paper: Paper, plan: AntPlan) -> ModelWalk {
  (x_parts, y_parts) = (plan.x.0 + plan.x.1, plan.y.0 + plan.y.1)
  size = x_parts * y_parts * max(plan.rise.abs(), 1) * max(plan.run.abs(), 1)
  var laid = LaidSheet { sheet: plan.sheet_in(paper), corners: [0, 1, 2, 3] }
  var x = size / x_parts * plan.x.0, y = size / y_parts * plan.y.0
  home = laid.sighting(x, y, size, plan)

  var legs = List<ModelLeg>(), leg = ModelLeg { start: home, passing: none, end: home }
  loop {
    x += plan.run
    y += plan.rise
    leg.end = laid.sighting(x, y, size, plan)
    if leg.end == home { return ModelWalk { legs: legs + [leg], ending: :closed } }
    if (leg.end.sheet, leg.end.x, leg.end.y) == (home.sheet, home.x, home.y) {
      leg.passing = leg.end
    }

    if 0 < x < size and 0 < y < size { continue }

    legs.push(leg)
    if x % size == 0 and y % size == 0 { return ModelWalk { legs, ending: :corner } }

    exit = [y == 0, x == size, y == size, x == 0].find(true) else panic("it stepped over an edge")
    laid = laid.neighbor(paper, exit) else return ModelWalk { legs, ending: :free_edge }
    if exit % 2 == 0 { y = size - y } else { x = size - x }
    arrival = laid.sighting(x, y, size, plan)
    leg = ModelLeg { start: arrival, passing: none, end: arrival }
  }
}
