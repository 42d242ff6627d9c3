// Draws the ant and its trail. Both views use this, and differ only in where each leg's sheet is.
import markup
import /src/ant { Ant }
import /src/walk { Leg }
import ./geometry { Placement, Point, art_size, number }

// On a sheet with fewer pixels than this, the ant is drawn larger than life, so that it shows.
const smallest_true_scale = 80.0

// `placements` has one item for each leg.
pub fn draw(legs: [Leg], placements: [Placement]) -> Html {
  require legs.size > 0, placements.size == legs.size

  last = legs.size - 1
  lines = List.filled_by(legs.size, index => line(legs[index], placements[index]))
  "{lines}{resting_ant(legs[last], placements[last])}"
}

// A faint ant that stays where the walk began, to compare the walking one with.
pub fn ghost(home: Ant, placement: Placement) -> Html {
  "<g class='ghost' transform='{placement.transform()}'>{standing_ant(home, 1.0)}</g>\n"
}

fn handedness(ant: Ant) -> Literal {
  if ant.is_mirrored { "mirrored" } else { "unmirrored" }
}

fn on_page(ant: Ant, placement: Placement) -> Point {
  placement.locate(ant.x.at.to_float(), ant.y.at.to_float())
}

fn on_sheet(ant: Ant) -> Point {
  Point { x: art_size * ant.x.at.to_float(), y: art_size * ant.y.at.complement().to_float() }
}

fn magnification(placement: Placement) -> F64 { max(1.0, smallest_true_scale / placement.scale()) }

// The ant's art heads along the x axis, with its leaf on its left.
fn pose(ant: Ant, size: F64) -> Text {
  degrees = F64(ant.heading().rise).atan2(F64(ant.heading().run)).to_degrees()
  "rotate({number(-degrees)}) scale({number(size)} {number(if ant.is_mirrored { -size } else { size })})"
}

fn standing_ant(ant: Ant, size: F64) -> Html {
  "<use href='#ant' transform='translate({on_sheet(ant).text()}) {pose(ant, size)}'/>"
}

fn line(leg: Leg, placement: Placement) -> Html {
  points = "{on_page(leg.start, placement)} {on_page(leg.end, placement)}"
  "<polyline class='trail {handedness(leg.start)}' stroke-width='2' points='{points}'/>\n"
}

// The ant where its walk ends, in a ring that says whether the path closed.
fn resting_ant(leg: Leg, placement: Placement) -> Html {
  (at, size) = (on_sheet(leg.end), magnification(placement))
  ring = if leg.outcome is :ends(:closed) { "closed" } else { "stopped" }
  """
    <g class="{handedness(leg.end)}" transform="{placement.transform()}">
    <circle class="{ring}" r="22" transform="translate({at.text()}) scale({number(size)})"/>
    {standing_ant(leg.end, size)}</g>

    """
}
