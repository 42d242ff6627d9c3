// Tells the walk in words. The picture's captions use the same sentences.
import io
import ./ant { Ant }
import ./fraction { Fraction }
import ./paper { Edge, Paper }
import ./ruler { Distance, Width }
import ./scene { WalkScene }
import ./square { Corner, Side }
import ./surface { Surface, corners_meeting_at, surfaces_of }
import ./walk { Crossing, Ending, Walk }

// Passes on each line as soon as the ant gets that far.
pub fn tell(scene: WalkScene, width: Width?, say: fn(Str) fails io.Error) {
  paper = scene.paper
  tell_surfaces(paper, say)
  say("")
  if width is some(millimeters) { say("Each sheet is {millimeters} mm wide.") }
  say(start_sentence(paper, scene.ant, width))

  var walk = Walk.new(scene.ant)
  while walk.next_leg(paper) is some(leg) {
    if leg.near_repeat is some(ant) { say("   {near_repeat_sentence(ant, walk.home)}") }
    match leg.outcome {
      :crosses(crossing) =>
        say("{walk.crossings}. {crossing_sentence(paper, leg.end, crossing, width)}")
      :ends(ending) => {
        say("")
        say(ending_sentence(paper, leg.end, ending, width))
      }
    }
  }

  say(tally_sentence(walk))
}

pub fn tell_surfaces(paper: Paper, say: fn(Str) fails io.Error) {
  for surface in surfaces_of(paper) {
    say("{surface_title(paper, surface)}.")
    say(surface_facts(surface))
  }
}

pub fn surface_title(paper: Paper, surface: Surface) -> Text {
  if surface.sheets.size == paper.names.size { return "The paper is {surface.name()}" }
  "The piece with sheet {paper.names[surface.sheets[0]]} is {surface.name()}"
}

pub fn surface_facts(surface: Surface) -> Text {
  sides = if surface.is_one_sided { "one-sided" } else { "two-sided" }
  rims = if surface.rims == 0 { "no rim" } else { surface.rims.with_noun("rim", "rims") }
  vertices = surface.vertices.with_noun("vertex", "vertices")
  edges = surface.edges.with_noun("edge", "edges")
  faces = surface.sheets.size.with_noun("face", "faces")
  "It is {sides}, with {rims} and Euler characteristic {surface.euler_characteristic()}"
    + " ({vertices} - {edges} + {faces})."
}

pub fn start_sentence(paper: Paper, ant: Ant, width: Width?) -> Text {
  (x, y) = (place(ant.x.at, width), place(ant.y.at, width))
  "The ant starts on {paper.names[ant.sheet]} at ({x}, {y}), with {slope(ant)}."
}

pub fn crossing_sentence(paper: Paper, leaving: Ant, crossing: Crossing, width: Width?) -> Text {
  arrival = crossing.arrival
  exit = place_on_edge(paper, leaving, crossing.side, width)
  entry = place_on_edge(paper, arrival, crossing.seam.other.side, width)
  handedness = handedness_news(leaving.is_mirrored, arrival.is_mirrored)
  "It leaves {exit} and reappears on {entry}, with {slope(arrival)}{handedness}."
}

table handedness_news(was_mirrored: Bool, is_mirrored: Bool) -> Str {
  false | false => ""
  false | true  => ", now mirrored"
  true  | true  => ", still mirrored"
  true  | false => ", no longer mirrored"
}

pub fn near_repeat_sentence(ant: Ant, home: Ant) -> Text {
  var differences = List<Str>()
  if ant.is_mirrored != home.is_mirrored { differences.push("mirrored") }
  if ant.heading() != home.heading() { differences.push("heading another way") }
  "It passes its starting point, but {differences.join(" and ")}, so the path hasn't closed yet."
}

pub fn ending_sentence(paper: Paper, ant: Ant, ending: Ending, width: Width?) -> Text {
  match ending {
    :closed => "The path closes: position, heading and handedness all repeat."
    :free_edge(side) => "The ant stops on {place_on_edge(paper, ant, side, width)}: that edge is free, with nothing glued to it."
    :corner(corner) => corner_sentence(paper, ant.sheet, corner)
  }
}

fn corner_sentence(paper: Paper, sheet: Size, corner: Corner) -> Text {
  degrees = 90 * corners_meeting_at(paper, sheet, corner)
  "The ant stops at {corner_name(paper, sheet, corner)}, where {degrees}° of paper meet:"
    + " it has hit two edges at once, so there's no single seam to cross."
}

pub fn corner_name(paper: Paper, sheet: Size, corner: Corner) -> Text {
  "the {corner.horizontal_side.name} {corner.vertical_side.name} corner of {paper.names[sheet]}"
}

pub fn tally_sentence(walk: Walk) -> Text {
  if walk.crossings == 0 { return "It crossed no seams." }
  seams = walk.crossings.with_noun("seam", "seams")
  verdict = if walk.ant.is_mirrored {
    "odd, so it's mirrored"
  } else {
    "even, so it isn't mirrored"
  }

  "It crossed {seams}, {walk.twisted_crossings.with_commas()} with a twist. That's {verdict}."
}

fn slope(ant: Ant) -> Text { "slope {ant.heading().rise}/{ant.heading().run}" }

pub fn place_on_edge(paper: Paper, ant: Ant, side: Side, width: Width?) -> Text {
  "{paper.edge_name(Edge { sheet: ant.sheet, side })} at {place(ant.along(side).at, width)}"
}

// A place is a fraction of a side, unless the sheets have a width.
fn place(at: Fraction, width: Width?) -> Text {
  if width is some(millimeters) { Distance.new(at, millimeters).text() } else { at.text() }
}
