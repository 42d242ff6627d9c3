// Draws the ant and its trail. Each view says where it has put each leg's sheet.
import markup
import /src/ant { Ant }
import /src/square { Side }
import /src/walk { Ending, Leg }
import ./geometry { Placement, Point, art_size, number }
import ./timeline { Timeline }
import ./walkers { AntLook, Stint }

// On a sheet with fewer pixels than this, the ant is drawn larger than life, so that it shows.
const smallest_true_scale = 80.0

// No part of the ant is further than this from its middle, in the units of a sheet's art.
const ant_radius = 22.0

// Whether one leg's sheet touches the next one's, so that the ant needn't jump.
pub type Layout = apart | joined

// `placements` has one item for each leg. A viewer that doesn't animate shows the finished walk.
pub fn draw(legs: [Leg], placements: [Placement], layout: Layout, timeline: Timeline) -> Html {
  require legs.size > 0, placements.size == legs.size

  var lines = List<Html>(), stints = List<Stint>()
  for index, leg in legs {
    lines.push(line(leg, placements[index], timeline, index))
    stints.push(stint_on(leg, placements[index], layout, timeline, index))
  }

  last = legs.size - 1
  "{lines}{walkers.draw(stints, timeline)}{resting_ant(legs[last], placements[last], timeline)}"
}

// A faint ant that stays where the walk began, to compare the walking one with.
pub fn ghost(home: Ant, placement: Placement) -> Html {
  "<g class='ghost' transform='{placement.transform()}'>{standing_ant(home, 1.0)}</g>\n"
}

pub fn handedness(ant: Ant) -> Literal {
  if ant.is_mirrored { "mirrored" } else { "unmirrored" }
}

pub fn on_page(ant: Ant, placement: Placement) -> Point {
  placement.locate(ant.x.at.to_float(), ant.y.at.to_float())
}

fn on_sheet(ant: Ant) -> Point {
  Point { x: art_size * ant.x.at.to_float(), y: art_size * ant.y.at.complement().to_float() }
}

fn magnification(placement: Placement) -> F64 { max(1.0, smallest_true_scale / placement.scale()) }

fn angle(ant: Ant) -> F64 { F64(ant.heading().rise).atan2(F64(ant.heading().run)) }

// The ant's art heads along the x axis, with its leaf on its left.
fn pose(ant: Ant, size: F64) -> Text {
  breadth = if ant.is_mirrored { -size } else { size }
  "rotate({number(-angle(ant).to_degrees())}) scale({number(size)} {number(breadth)})"
}

fn standing_ant(ant: Ant, size: F64) -> Html {
  "<use href='#ant' transform='translate({on_sheet(ant).text()}) {pose(ant, size)}'/>"
}

// A dotted route, and the trail that covers it as the ant walks.
fn line(leg: Leg, placement: Placement, timeline: Timeline, index: Size) -> Html {
  (first, last) = (on_page(leg.start, placement), on_page(leg.end, placement))
  (start, end) = timeline.span(index)
  (class, points) = (handedness(leg.start), "{first} {last}")
  """
    <polyline class='route {class}' points='{points}'/>
    <polyline class='trail {class}' points='{points}'>{timeline.grow(first, last, start, end)}</polyline>

    """
}

// Where the sheets are apart, the ant starts early and ends late, cut off at the seams, so that its
// head comes out of one edge while its tail goes into the other.
fn stint_on(
  leg: Leg,
  placement: Placement,
  layout: Layout,
  timeline: Timeline,
  index: Size,
) -> Stint {
  size = magnification(placement)
  is_cut = layout is :apart and size == 1.0
  (early, late) = if is_cut { (straddle(leg.start), straddle(leg.end)) } else { (0.0, 0.0) }
  (start, end) = timeline.span(index)
  (appears, vanishes) = (max(start - early, 0.0), min(end + late, timeline.length))
  Stint {
    look: AntLook {
      class: handedness(leg.start),
      transform: "{placement.orientation()} {pose(leg.start, size)}",
    },
    appears,
    vanishes,
    first: ahead_of(leg.start, appears - start, placement),
    last: ahead_of(leg.end, vanishes - end, placement),
    clip: if is_cut { up_to_seams(leg, placement) } else { none },
  }
}

// How far an ant on an edge has to walk to get clear of it, which is further at a shallow angle.
fn straddle(ant: Ant) -> F64 {
  side = Side.all.first_where(each => ant.is_on(each)) else return 0.0
  speed = F64(ant.heading().rise).hypot(F64(ant.heading().run))
  ant_radius / art_size * speed / F64(ant.across(side).pace.abs())
}

fn ahead_of(ant: Ant, sheets: F64, placement: Placement) -> Point {
  placement.locate(
    ant.x.at.to_float() + sheets * angle(ant).cos(),
    ant.y.at.to_float() + sheets * angle(ant).sin(),
  )
}

// The sheet's outline, which reaches past each edge that this leg doesn't cross.
fn up_to_seams(leg: Leg, placement: Placement) -> List<Point> {
  (left, right) = (-overhang(leg, :left), 1.0 + overhang(leg, :right))
  (bottom, top) = (-overhang(leg, :bottom), 1.0 + overhang(leg, :top))
  [(left, top), (right, top), (right, bottom), (left, bottom)].map(
    ((x, y)) => placement.locate(x, y)
  )
}

fn overhang(leg: Leg, side: Side) -> F64 {
  leaves_here = leg.outcome is :crosses(crossing) and crossing.side == side
  if leaves_here or leg.start.is_on(side) { 0.0 } else { ant_radius / art_size }
}

// The ant at the end of the last leg that's drawn.
fn resting_ant(leg: Leg, placement: Placement, timeline: Timeline) -> Html {
  size = magnification(placement)
  ring: Html = if leg.outcome is :ends(ending) { ending_ring(ending, leg.end, size) } else { "" }
  """
    <g class="{handedness(leg.end)}" transform="{placement.transform()}">
    {ring}
    {standing_ant(leg.end, size)}{timeline.show_after(timeline.length)}</g>

    """
}

// The ring's look says whether the path closed.
fn ending_ring(ending: Ending, ant: Ant, size: F64) -> Html {
  (class, at) = (if ending is :closed { "closed" } else { "stopped" }, on_sheet(ant))
  """
    <circle class="{class}" r="22" transform="translate({at.text()}) scale({number(size)})"/>
    """
}
