// Times the animation, which pauses, walks at a steady speed, rests, and then starts again.
// Other modules say when something happens by how far the ant has walked, measured in sheets.
import markup
import /src/ant { Ant }
import /src/walk { Leg }
import ./geometry { Point, number }

const opening_seconds = 1.0
const resting_seconds = 4.0
const seconds_per_sheet = 2.4
const longest_walk_seconds = 90.0  // On a longer walk, the ant hurries.

// `leg_starts` has the distance at which each leg begins.
pub data Timeline { leg_starts: List<F64>, length: F64 }

// Both ants are on the same sheet.
fn distance_between(first: Ant, second: Ant) -> F64 {
  (second.x.at.to_float() - first.x.at.to_float()).hypot(
    second.y.at.to_float() - first.y.at.to_float()
  )
}

pub fn Timeline.new(legs: [Leg]) -> Timeline {
  var leg_starts = List<F64>(), length = 0.0
  for leg in legs {
    leg_starts.push(length)
    length += distance_between(leg.start, leg.end)
  }

  Timeline { leg_starts, length }
}

// Where a leg begins and ends.
pub fn Timeline.span(self, index: Size) -> (F64, F64) {
  (@leg_starts[index], @leg_starts.get(index + 1) else @length)
}

fn Timeline.walk_seconds(self) -> F64 { min(@length * seconds_per_sheet, longest_walk_seconds) }
fn Timeline.loop_seconds(self) -> F64 { opening_seconds + @walk_seconds() + resting_seconds }

// The share of the loop that has gone by when the ant has walked this far.
fn Timeline.key_time(self, distance: F64) -> F64 {
  // A walk can be so short that its length rounds to 0.
  progress = if @length > 0.0 { distance / @length } else { 0.0 }
  (opening_seconds + progress * @walk_seconds()) / @loop_seconds()
}

// Shows the parent element over these parts of the walk, which are in order. From 0, that includes
// the opening pause.
pub fn Timeline.show_during(self, spans: [(F64, F64)]) -> Html {
  var key_times: List<F64> = [0.0]
  for (start, end) in spans {
    key_times.extend([if start > 0.0 { @key_time(start) } else { 0.0 }, @key_time(end)])
  }

  @animation(switch_display, "none{";inline;none".repeat(spans.size)}", key_times)
}

// Hides the parent element until the ant has walked this far.
pub fn Timeline.show_after(self, distance: F64) -> Html {
  @animation(switch_display, "none;inline", [0.0, @key_time(distance)])
}

const switch_display: Literal = "animate attributeName='display' calcMode='discrete'"

// Moves the parent element through these points, each of which is reached at its distance.
pub fn Timeline.glide(self, stops: [(F64, Point)]) -> Html {
  require stops.size > 0

  points = stops.map(stop => stop.1.text())
  @animation(
    "animateTransform attributeName='transform' type='translate'",
    "{points[0]};{points.join(";")};{points[points.size - 1]}",
    [0.0] + stops.map(stop => @key_time(stop.0)) + [1.0],
  )
}

// Gives the parent polygon each outline from its distance on, and the first from the beginning.
pub fn Timeline.reshape(self, outlines: [(F64, List<Point>)]) -> Html {
  require outlines.size > 0

  @animation(
    "animate attributeName='points' calcMode='discrete'",
    outlines.map(outline => outline.1.map(point => point.text()).join(" ")).join(";"),
    [0.0] + outlines[1..].map(outline => @key_time(outline.0)),
  )
}

// Draws the parent polyline from one point to the other, over this part of the walk.
pub fn Timeline.grow(self, first: Point, last: Point, start: F64, end: F64) -> Html {
  @animation(
    "animate attributeName='points'",
    "{first} {first};{first} {first};{first} {last};{first} {last}",
    [0.0, @key_time(start), @key_time(end), 1.0],
  )
}

// An Html template refuses data in an animation's attributes, so nothing here is escaped. Keep this
// private, and give it only numbers and fixed words.
fn Timeline.animation(self, tag: Literal, values: Str, key_times: [F64]) -> Html {
  times = key_times.map(time => number(time, 7)).join(";")
  timing = "keyTimes='{times}' dur='{number(@loop_seconds())}s' repeatCount='indefinite'"
  markup.any_html("<{tag} values='{values}' {timing}/>")
}
