// Square sheets, and the seams that join their edges.
import ./square { Side }

// `sheet` is a position in the paper's list of names.
pub data Edge { sheet: Size, side: Side }

pub fn Edge.comes_before(self, other: Edge) -> Bool {
  (@sheet, Int(@side)) < (other.sheet, Int(other.side))
}

// A seam, as seen from one of its two edges. Seams are numbered from 0 as they are glued.
pub data Seam { number: Size, other: Edge, is_twisted: Bool }

pub type Paper { pub readonly names: List<Text>, seams: Map<Edge, Seam> }
  // Glue works both ways, and joins two different edges.
  claim every edge, seam in @seams {
    seam.other != edge and @seams.get(seam.other) == Seam { ..seam, other: edge }
  }
  claim every edge, _ in @seams { edge.sheet < @names.size }

  // Each seam has a number of its own, and none is skipped.
  claim @seams.size % 2 == 0
  claim every _, seam in @seams { seam.number < @seams.size / 2 }
  claim every edge, seam in @seams {
    every other, its_seam in @seams {
      if its_seam.number == seam.number { other == edge or other == seam.other }
    }
  }

pub type GlueError = same_edge | already_glued(Edge)

pub fn Paper.new(take names: List<Text>) -> Paper { Paper { names, seams: Map() } }

pub spec fn Paper.seam_count(self) -> Int { @seams.size / 2 }

// Returns none for a free edge.
pub fn Paper.seam_at(self, edge: Edge) -> Seam? { @seams.get(edge) }

pub fn Paper.glue(edit self, first: Edge, second: Edge, is_twisted: Bool) {
  require first.sheet < @names.size, second.sheet < @names.size
  claim @names == old @names
  claim succeeds
    == (first != second
      and (old self).seam_at(first) is none
      and (old self).seam_at(second) is none)
  claim if succeeds {
    @seam_at(first) is some(seam) and seam.other == second and seam.is_twisted == is_twisted
  }

  claim every edge: Edge {
    if fails or (edge != first and edge != second) { @seam_at(edge) == (old self).seam_at(edge) }
  }

  if first == second { fail GlueError.same_edge }
  if @seams.has(first) { fail GlueError.already_glued(first) }
  if @seams.has(second) { fail GlueError.already_glued(second) }

  number = @seams.size / 2
  @seams[first] = Seam { number, other: second, is_twisted }
  @seams[second] = Seam { number, other: first, is_twisted }
}

// Every edge of every sheet, whether it's glued or free.
pub fn Paper.edges(self) -> List<Edge> {
  claim every edge: Edge { result.has(edge) == (edge.sheet < @names.size) }

  var edges = List<Edge>()
  for sheet in 0..@names.size {
    for side in Side.all { edges.push(Edge { sheet, side }) }
  }

  edges
}

pub fn Paper.edge_name(self, edge: Edge) -> Text { "{@names[edge.sheet]}.{edge.side.name}" }

// Whether the point t of the way along `side` is glued to the point 1 - t along the other edge, and
// not to t. Two sheets that lie face up, side by side, go around their shared edge in opposite
// directions, and a twist turns one of them over.
pub fn Seam.reverses(self, side: Side) -> Bool {
  (side.runs_counterclockwise == @other.side.runs_counterclockwise) != @is_twisted
}
