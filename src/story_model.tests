// What should be said of a paper and an ant, worked out from the slow models alone. Only a
// surface's name comes from the real code.
import ./fraction { Fraction }
import ./model { ModelEnding, Sighting, model_walk }
import ./paper { Paper }
import ./samples { AntPlan }
import ./surface { Surface }
import ./surface_model { model_degrees, model_surface }

pub fn counted(count: Int, one: Str, many: Str) -> Text {
  "{count} {if count == 1 { one } else { many }}"
}

// The title of the piece that this sheet is in, and then its facts.
pub fn surface_lines(paper: Paper, sheet: Size) -> (Text, Text) {
  piece = model_surface(paper, sheet)
  (vertices, edges, faces) = (piece.vertices, piece.edges, piece.sheets.size)
  name = Surface {
    sheets: piece.sheets,
    vertices,
    edges,
    rims: piece.rims,
    is_one_sided: piece.is_one_sided,
  }.name()

  title: Text = if faces == paper.names.size {
    "The paper is {name}"
  } else {
    "The piece with sheet {paper.names[piece.sheets[0]]} is {name}"
  }

  sides = if piece.is_one_sided { "one" } else { "two" }
  rims: Text = if piece.rims == 0 { "no rim" } else { counted(piece.rims, "rim", "rims") }
  sum = "{counted(vertices, "vertex", "vertices")} - {counted(edges, "edge", "edges")}"
    + " + {counted(faces, "face", "faces")}"
  euler = vertices - edges + faces
  (title, "It is {sides}-sided, with {rims} and Euler characteristic {euler} ({sum}).")
}

// `opening` says how the ant came to begin this leg.
pub data LegStory { opening: Text, passing: Text? }
pub data WalkStory { legs: List<LegStory>, ending: Text, tally: Text }

pub fn walk_story(paper: Paper, plan: AntPlan, width: Int?) -> WalkStory {
  walk = model_walk(paper, plan)
  home = walk.legs[0].start
  var legs = List<LegStory>(), twists = 0
  for index, leg in walk.legs {
    passing = leg.passing.map(ant => passing_line(ant, home))
    if index == 0 {
      place = "{paper.names[home.sheet]} at ({measured(home.x, width)}, {measured(home.y, width)})"
      opening = "The ant starts on {place}, with slope {plan.rise}/{plan.run}."
      legs.push(LegStory { opening, passing })
      continue
    }

    leaving = walk.legs[index - 1].end
    legs.push(LegStory {
      opening: "{index}. {crossing_line(paper, leaving, leg.start, width)}",
      passing,
    })

    if leaving.is_mirrored != leg.start.is_mirrored { twists += 1 }
  }

  ending = ending_line(paper, walk.legs[legs.size - 1].end, walk.ending, width)
  WalkStory { ending, tally: tally_line(legs.size - 1, twists), legs }
}

// Counts along a ruler's marks, which are a tenth of a millimeter apart, to the last one that isn't
// past the place.
fn measured(place: Fraction, width: Int?) -> Text {
  millimeters = width else return "{place}"
  (top, bottom) = (place.numerator * millimeters, place.denominator)
  var mark = 0
  while (mark + 1) * bottom <= 10 * top { mark += 1 }
  if mark * bottom == 10 * top { return "{F64(mark) / 10.0} mm" }

  rest = Fraction { numerator: top - mark / 10 * bottom, denominator: bottom }
  "{mark / 10} {rest} mm".trim_prefix("0 ")
}

pub fn on_edge(paper: Paper, ant: Sighting, width: Int?) -> Text {
  place: Text = match ("{ant.x}"[..], "{ant.y}"[..]) {
    ("0", _) => "left at {measured(ant.y, width)}"
    ("1", _) => "right at {measured(ant.y, width)}"
    (_, "0") => "bottom at {measured(ant.x, width)}"
    (_, "1") => "top at {measured(ant.x, width)}"
    else => panic("the ant is on an edge")
  }

  "{paper.names[ant.sheet]}.{place}"
}

fn crossing_line(paper: Paper, leaving: Sighting, arrival: Sighting, width: Int?) -> Text {
  news = if arrival.is_mirrored {
    if leaving.is_mirrored { ", still mirrored" } else { ", now mirrored" }
  } else {
    if leaving.is_mirrored { ", no longer mirrored" } else { "" }
  }

  "It leaves {on_edge(paper, leaving, width)} and reappears on"
    + " {on_edge(paper, arrival, width)}, with slope {arrival.rise}/{arrival.run}{news}."
}

fn passing_line(ant: Sighting, home: Sighting) -> Text {
  difference = if (ant.rise, ant.run) == (home.rise, home.run) {
    "mirrored"
  } else if ant.is_mirrored {
    "mirrored and heading another way"
  } else {
    "heading another way"
  }

  "It passes its starting point, but {difference}, so the path hasn't closed yet."
}

fn ending_line(paper: Paper, ant: Sighting, ending: ModelEnding, width: Int?) -> Text {
  match ending {
    :closed => "The path closes: position, heading and handedness all repeat."
    :free_edge =>
      "The ant stops on {on_edge(paper, ant, width)}: that edge is free, with nothing glued to it."
    :corner => {
      (is_top, is_right) = (ant.y.numerator > 0, ant.x.numerator > 0)
      corner = "{if is_top { "top" } else { "bottom" }} {if is_right { "right" } else { "left" }}"
      degrees = model_degrees(paper, ant.sheet, is_top, is_right)
      "The ant stops at the {corner} corner of {paper.names[ant.sheet]}, where {degrees}° of paper"
        + " meet: it has hit two edges at once, so there's no single seam to cross."
    }
  }
}

fn tally_line(crossings: Int, twists: Int) -> Text {
  if crossings == 0 { return "It crossed no seams." }
  verdict = if twists % 2 == 1 { "odd, so it's mirrored" } else { "even, so it isn't mirrored" }
  "It crossed {counted(crossings, "seam", "seams")}, {twists} with a twist. That's {verdict}."
}
