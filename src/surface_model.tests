// A slow model of the surfaces, which finds each piece, vertex, edge and rim by exploring it.
import graph
import ./paper { Edge, Paper }
import ./square { Side }

const sides: [Side; 4] = [:bottom, :right, :top, :left]

// One half of an edge. Halves are numbered from 0 to 7, counterclockwise from the bottom left.
data Half { sheet: Size, number: Int }

fn Half.edge(self) -> Edge { Edge { sheet: @sheet, side: sides[@number / 2] } }
fn Half.on_same_edge(self) -> Half { Half { ..self, number: @number ^ 1 } }

fn Half.around_corner(self) -> Half {
  Half { ..self, number: (@number + if @number % 2 == 0 { 7 } else { 1 }) % 8 }
}

// Returns no halves at a free edge, and otherwise one.
fn Half.over_seam(self, paper: Paper) -> List<Half> {
  seam = paper.seam_at(@edge()) else return []
  side = sides.find(seam.other.side) else panic("every side is listed")
  twin = Half { sheet: seam.other.sheet, number: 2 * side + @number % 2 }
  [if seam.is_twisted { twin } else { twin.on_same_edge() }]
}

fn Half.at_same_vertex(self, paper: Paper) -> List<Half> { @over_seam(paper) + [@around_corner()] }
fn Half.neighbors(self, paper: Paper) -> List<Half> { @at_same_vertex(paper) + [@on_same_edge()] }
fn Half.is_free(self, paper: Paper) -> Bool { @over_seam(paper).is_empty() }

fn Half.along_rim(self, paper: Paper) -> List<Half> {
  if @is_free(paper) { @neighbors(paper) } else { @at_same_vertex(paper) }
}

// How many separate groups these halves are in, if each is grouped with its `next`.
fn count_groups(halves: [Half], next: fn(Half) -> List<Half>) -> Int {
  var seen = Set<Half>(), groups = 0
  for half in halves {
    if seen.has(half) { continue }
    seen.add_all(graph.reachable([half], next))
    groups += 1
  }

  groups
}

pub data ModelSurface {
  sheets: List<Size>,
  vertices: Int,
  edges: Int,
  rims: Int,
  is_one_sided: Bool,
}

// The piece that this sheet is in.
pub fn model_surface(paper: Paper, sheet: Size) -> ModelSurface {
  start = Half { sheet, number: 0 }
  halves = graph.reachable([start], half => half.neighbors(paper)).keys()

  // Each move is a reflection, so coming back after an odd number of them turns the paper over.
  reflections = graph.reachable(
    [(start, false)],
    ((half, is_odd)) => half.neighbors(paper).map(next => (next, not is_odd)),
  )

  ModelSurface {
    sheets: Set.of(halves.map(half => half.sheet)).keys().sorted(),
    vertices: count_groups(halves, half => half.at_same_vertex(paper)),
    edges: count_groups(halves, half => half.over_seam(paper) + [half.on_same_edge()]),
    rims: count_groups(halves.filter(half => half.is_free(paper)), half => half.along_rim(paper)),
    is_one_sided: reflections.has((start, true)),
  }
}

// How much paper there is around one corner of a sheet.
pub fn model_degrees(paper: Paper, sheet: Size, is_top: Bool, is_right: Bool) -> Int {
  number = match (is_top, is_right) {
    (false, false) => 0
    (false, true) => 2
    (true, true) => 4
    (true, false) => 6
  }

  45 * graph.reachable([Half { sheet, number }], half => half.at_same_vertex(paper)).size
}
