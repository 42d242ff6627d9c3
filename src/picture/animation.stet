// Lays out a walk's animated SVG: the sheets beside the unrolled view, and the outcome below.
import markup
import /src/paper { Paper }
import /src/report
import /src/ruler { Width }
import /src/scene { WalkScene }
import /src/unroll { Tile, tiles_of }
import /src/walk { Leg, Walk, most_drawn_crossings }
import ./badges
import ./geometry { Extent, Panel, Placement, number }
import ./page { frame, margin, page_width, panels_top, text_line }
import ./sheets
import ./timeline { Timeline }
import ./trail { Layout }
import ./unrolled

const ant_art: Html = embed "ant.html"
const legend: Html = embed "legend.html"

const shortest_panel = 120.0
const tallest_panel = 520.0

// On an unrolled copy with fewer pixels than this, the name, the edges and the faint ant can't be
// made out, and hundreds of them would slow every frame.
const smallest_detailed_copy = 5.0

const walk_goes_on = "The walk goes on: only its first {most_drawn_crossings} crossings are drawn."

// `stops_short` says that the walk is longer than the part that's drawn.
pub data Drawing { svg: Text, stops_short: Bool }

// A width only changes how the places are worded.
pub fn draw(scene: WalkScene, width: Width? = none) -> Drawing {
  claim if result.stops_short {
    report.ending_sentence never called and report.tally_sentence never called
  }

  paper = scene.paper
  var walk = Walk.new(scene.ant)
  legs = walk.first_legs(paper)
  (verdict, last_caption): (Text, Text) = match walk.ending {
    some(ending) =>
      (report.ending_sentence(paper, walk.ant, ending, width), report.tally_sentence(walk))
    none => (walk_goes_on, walk_goes_on)
  }

  tiles = tiles_of(legs)
  timeline = Timeline.new(legs)

  (left, right) = panels(sheets.extent(scene.rows), unrolled.extent(tiles))
  below = left.top + left.height
  body: Html = """
    <g id="sheets">{sheets_view(scene, legs, left, timeline)}</g>
    <g id="unrolled">{unrolled_view(scene, legs, tiles, right, timeline)}</g>
    <g transform="translate({margin} {number(below + 40.0)})">{legend}</g>
    {text_line(verdict, "title", below + 92.0, 18.0)}
    <g id="captions">{captions(scene, width, legs, last_caption, timeline, below + 118.0)}</g>
    """
  svg = page.titled(paper, scene.ant.sheet, ant_art, body, below + 156.0)
  Drawing { svg, stops_short: walk.ending is none }
}

// Divides the page between the two views, and makes them as tall as either needs.
fn panels(left: Extent, right: Extent) -> (Panel, Panel) {
  room = page_width - 3.0 * margin
  (left_shape, right_shape) = (left.width / left.height, right.width / right.height)
  left_width = room * (left_shape / (left_shape + right_shape)).clamp(0.34, 0.6)
  right_width = room - left_width
  needed =
    max(left.height * left.scale_for(left_width), right.height * right.scale_for(right_width))
  first = Panel {
    left: margin,
    top: panels_top,
    width: left_width,
    height: needed.clamp(shortest_panel, tallest_panel),
  }

  (first, Panel { ..first, left: 2.0 * margin + left_width, width: right_width })
}

fn sheets_view(scene: WalkScene, legs: [Leg], panel: Panel, timeline: Timeline) -> Html {
  var (view, placements) = page.sheets_panel(scene.paper, scene.rows, panel)
  view.add(trail.ghost(scene.ant, placements[scene.ant.sheet]))
  view.add(
    walk_on(scene.paper, legs, legs.map(leg => placements[leg.start.sheet]), :apart, timeline)
  )
  view
}

fn unrolled_view(
  scene: WalkScene,
  legs: [Leg],
  tiles: [Tile],
  panel: Panel,
  timeline: Timeline,
) -> Html {
  placements = unrolled.placements(tiles, panel)
  var view = frame(panel, "Unrolled")
  is_detailed = placements[0].scale() >= smallest_detailed_copy
  for index, leg in legs {
    (placement, is_face_down) = (placements[index], tiles[index].is_face_down())
    if not is_detailed {
      view.add(sheets.blank(placement, is_face_down))
      continue
    }

    view.add(sheets.copy_of(leg.start.sheet, placement, is_face_down))
    if leg.start.sheet == scene.ant.sheet { view.add(trail.ghost(scene.ant, placement)) }
  }

  view.add(walk_on(scene.paper, legs, placements, :joined, timeline))
  view
}

// The numbers come last, so that the ant and its ring don't hide them.
fn walk_on(
  paper: Paper,
  legs: [Leg],
  placements: [Placement],
  layout: Layout,
  timeline: Timeline,
) -> Html {
  numbers = badges.draw(paper, legs, placements, layout, timeline)
  "{trail.draw(legs, placements, layout, timeline)}{numbers}"
}

// During each leg, says how the ant got there. `last` is shown while it rests.
fn captions(
  scene: WalkScene,
  width: Width?,
  legs: [Leg],
  last: Str,
  timeline: Timeline,
  y: F64,
) -> List<Html> {
  var shown = List<Html>(), news = report.start_sentence(scene.paper, scene.ant, width)
  for index, leg in legs {
    var lines = text_line(news, "caption", y, 16.0)
    if leg.near_repeat is some(ant) {
      lines.add(text_line(report.near_repeat_sentence(ant, scene.ant), "alert", y + 22.0, 16.0))
    }

    shown.push("<g display='none'>{timeline.show_during([timeline.span(index)])}{lines}</g>\n")
    if leg.outcome is :crosses(crossing) {
      news = "{index + 1}. {report.crossing_sentence(scene.paper, leg.end, crossing, width)}"
    }
  }

  last_line = text_line(last, "caption", y, 16.0)
  shown.push("<g>{timeline.show_after(timeline.length)}{last_line}</g>\n")
  shown
}
