// Finds what the glue joins together. Each function labels some numbered things, and is proved to
// give two of them the same label exactly when its rule forces that.
import ./groups { Link, are_forced_by, keeps_links, label_groups }
import ./paper { Edge, Paper }
import ./square { Corner, ends_of }

pub fn front(sheet: Size) -> Size { 2 * sheet }
pub fn back(sheet: Size) -> Size { 2 * sheet + 1 }
pub fn corner_number(sheet: Size, corner: Corner) -> Size { 4 * sheet + Int(corner) }

pub fn corner_numbers(edge: Edge) -> (Size, Size) {
  (first, last) = ends_of(edge.side)
  (corner_number(edge.sheet, first), corner_number(edge.sheet, last))
}

spec fn seam_is_within(pieces: [Int], edge: Edge, paper: Paper) -> Bool {
  seam = paper.seam_at(edge) else return true
  pieces.get(edge.sheet) == pieces.get(seam.other.sheet)
}

pub spec fn are_piece_labels(labels: [Int], paper: Paper) -> Bool {
  are_forced_by(labels, paper.names.size, pieces => every edge: Edge {
    seam_is_within(pieces, edge, paper)
  })
}

// Labels the sheets, alike if they are in one connected piece.
pub fn joined_sheets(paper: Paper) -> List<Size> {
  claim are_piece_labels(result, paper)

  edges = paper.edges()
  var links = List<Link>()
  for done, edge in edges {
    invariant every pieces: [Int] {
      keeps_links(pieces, links)
        == every each in edges[..done] { seam_is_within(pieces, each, paper) }
    }

    if paper.seam_at(edge) is some(seam) { links.push(Link(edge.sheet, seam.other.sheet)) }
  }

  label_groups(paper.names.size, links)
}

// Paint crosses a plain seam from front to front, and a twisted one from front to back.
spec fn paint_crosses(colors: [Int], edge: Edge, paper: Paper) -> Bool {
  seam = paper.seam_at(edge) else return true
  (ours, theirs) = (2 * edge.sheet, 2 * seam.other.sheet)
  colors.get(ours) == colors.get(theirs + Int(seam.is_twisted))
    and colors.get(ours + 1) == colors.get(theirs + Int(not seam.is_twisted))
}

pub spec fn are_face_labels(labels: [Int], paper: Paper) -> Bool {
  are_forced_by(labels, 2 * paper.names.size, colors => every edge: Edge {
    paint_crosses(colors, edge, paper)
  })
}

// Labels the fronts and backs of sheets, alike if paint could spread from one to the other.
pub fn joined_faces(paper: Paper) -> List<Size> {
  claim are_face_labels(result, paper)

  edges = paper.edges()
  var links = List<Link>()
  for done, edge in edges {
    invariant every colors: [Int] {
      keeps_links(colors, links)
        == every each in edges[..done] { paint_crosses(colors, each, paper) }
    }

    seam = paper.seam_at(edge) else continue
    other = seam.other.sheet
    links.push(Link(front(edge.sheet), if seam.is_twisted { back(other) } else { front(other) }))
    links.push(Link(back(edge.sheet), if seam.is_twisted { front(other) } else { back(other) }))
  }

  label_groups(2 * paper.names.size, links)
}

pub spec fn end_number(edge: Edge, is_last: Bool) -> Int {
  (first, last) = ends_of(edge.side)
  4 * edge.sheet + Int(if is_last { last } else { first })
}

// Each end of a glued edge is the same point as the end that it's glued to.
spec fn ends_meet(points: [Int], edge: Edge, paper: Paper) -> Bool {
  seam = paper.seam_at(edge) else return true
  reverses = seam.reverses(edge.side)
  points.get(end_number(edge, false)) == points.get(end_number(seam.other, reverses))
    and points.get(end_number(edge, true)) == points.get(end_number(seam.other, not reverses))
}

pub spec fn are_vertex_labels(labels: [Int], paper: Paper) -> Bool {
  are_forced_by(labels, 4 * paper.names.size, points => every edge: Edge {
    ends_meet(points, edge, paper)
  })
}

// Labels each corner with the vertex that the glue makes it part of.
pub fn joined_corners(paper: Paper) -> List<Size> {
  claim are_vertex_labels(result, paper)

  edges = paper.edges()
  var links = List<Link>()
  for done, edge in edges {
    invariant every points: [Int] {
      keeps_links(points, links) == every each in edges[..done] { ends_meet(points, each, paper) }
    }

    seam = paper.seam_at(edge) else continue
    (first, last) = corner_numbers(edge)
    (other_first, other_last) = corner_numbers(seam.other)
    links.push(Link(first, if seam.reverses(edge.side) { other_last } else { other_first }))
    links.push(Link(last, if seam.reverses(edge.side) { other_first } else { other_last }))
  }

  label_groups(4 * paper.names.size, links)
}

// The vertices at the two ends of a free edge are on the same rim.
spec fn rim_continues(rims: [Int], edge: Edge, paper: Paper, vertices: [Int]) -> Bool {
  first = vertices.get(end_number(edge, false)) else return true
  last = vertices.get(end_number(edge, true)) else return true
  paper.seam_at(edge) is not none or rims.get(first) == rims.get(last)
}

pub spec fn are_rim_labels(labels: [Int], paper: Paper, vertices: [Int]) -> Bool {
  are_forced_by(labels, vertices.size, rims => every edge: Edge {
    rim_continues(rims, edge, paper, vertices)
  })
}

// Labels the vertices, alike if they are on the same rim.
pub fn joined_by_free_edges(paper: Paper, vertices: [Size]) -> List<Size> {
  require vertices.size == 4 * paper.names.size
  claim are_rim_labels(result, paper, vertices)

  edges = paper.edges()
  var links = List<Link>()
  for done, edge in edges {
    invariant every rims: [Int] {
      keeps_links(rims, links)
        == every each in edges[..done] { rim_continues(rims, each, paper, vertices) }
    }

    if paper.seam_at(edge) is not none { continue }
    (first, last) = corner_numbers(edge)
    links.push(Link(vertices[first], vertices[last]))
  }

  label_groups(vertices.size, links)
}
