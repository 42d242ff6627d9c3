// Draws a survey's slopes as marks on a grid, with the run to the right and the rise upward.
import markup
import /src/paper { Paper }
import /src/survey/listing
import /src/survey/row { Row }
import /src/survey/slopes { Reach }
import /src/survey/survey { Survey }
import /src/walk { Ending }
import ./geometry { Point, number }

// From the middle to each end of an axis, in pixels.
const axis_length = 330.0

// No part of a mark's art is further than this from its middle, not even its ring.
const mark_radius = 10.0

const largest_labeled_reach = 5

data Grid { origin: Point, reach: Reach }

// From one line to the next. The grid goes on past its last line, which leaves room for labels.
fn Grid.pitch(self) -> F64 { axis_length / (F64(@reach) + 0.8) }

fn Grid.locate(self, rise: Int, run: Int) -> Point {
  Point { x: @origin.x + @pitch() * F64(run), y: @origin.y - @pitch() * F64(rise) }
}

// A mark takes less than half of the way to the next one, so that they never touch.
fn Grid.mark_scale(self) -> F64 { min(1.1, 0.47 * @pitch() / mark_radius) }

pub fn draw(survey: Survey, origin: Point) -> Html {
  grid = Grid { origin, reach: survey.reach }
  "{grid.lines()}{grid.axes()}{survey.rows.map(row => grid.mark(survey.scene.paper, row))}"
}

fn Grid.lines(self) -> List<Html> {
  (left, right) = (@origin.x - axis_length, @origin.x + axis_length)
  (top, bottom) = (@origin.y - axis_length, @origin.y + axis_length)
  var lines = List<Html>()
  for value in -@reach..=@reach {
    at = @locate(value, value)
    if value != 0 {
      lines.push(line("rule", Point { ..at, x: left }, Point { ..at, x: right }))
      lines.push(line("rule", Point { ..at, y: top }, Point { ..at, y: bottom }))
    }

    // The numbers are outside the grid, since the marks leave no room for them along the axes.
    if @reach <= 12 or value % 5 == 0 {
      lines.push(words("tick run", "{value}", Point { ..at, y: bottom + 12.0 }))
      lines.push(words("tick rise", "{value}", Point { ..at, x: left - 14.0 }))
    }
  }

  lines
}

// No slope is 0/0, so the middle has room for a 0.
fn Grid.axes(self) -> Html {
  (right, up) = (Point { x: 1.0, y: 0.0 }, Point { x: 0.0, y: -1.0 })
  """
    {[right, up].map(way => line("axis", @origin.plus(way, -axis_length), @origin.plus(way, axis_length)))}
    {words("tick title", "run", @origin.plus(right, axis_length + 16.0))}
    {words("tick title", "rise", @origin.plus(up, axis_length + 12.0))}
    <g class="origin" transform="{@transform(@origin)}"><circle r="{mark_radius}"/><text font-size="16">0</text></g>

    """
}

fn line(class: Str, first: Point, last: Point) -> Html {
  "<polyline class='{class}' points='{first.text()} {last.text()}'/>\n"
}

fn words(class: Str, text: Str, at: Point) -> Html {
  "<text class='{class}' x='{number(at.x)}' y='{number(at.y)}'>{text}</text>\n"
}

fn Grid.transform(self, at: Point) -> Text { "translate({at}) scale({number(@mark_scale(), 4)})" }

// A label is above its mark and to the right, between the grid's lines.
fn Grid.mark(self, paper: Paper, row: Row) -> Html {
  ring: Html = if row.back_mirrored_after is none { "" } else { mirrored_ring() }
  label: Html = if @reach > largest_labeled_reach {
    ""
  } else {
    "<text x='8' y='-11' font-size='11'>{listing.slope_name(row)}</text>"
  }

  transform = @transform(@locate(row.slope().rise, row.slope().run))
  """
    <g class="mark" transform="{transform}"><title>{listing.row_line(paper, row)}</title>{ring}{shape(row.ending)}{label}</g>

    """
}

pub fn mirrored_ring() -> Html { "<circle class='ring' r='8.9'/>" }

// The colors are light, so that the dark rings stand out among thousands of marks.
pub fn shape(ending: Ending) -> Html {
  match ending {
    :closed => "<circle fill='#58b947' r='6'/>"
    :corner(_) => "<polygon fill='#ee9322' points='0 -7.6 6.6 3.8 -6.6 3.8'/>"
    :free_edge(_) => "<polygon fill='#4f8ad6' points='-5.3 -5.3 5.3 -5.3 5.3 5.3 -5.3 5.3'/>"
  }
}
