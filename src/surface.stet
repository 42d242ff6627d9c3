// Works out which surfaces the glued sheets make. By the classification of surfaces, three things
// settle that: whether it's one-sided, its Euler characteristic, and its number of rims.
import ./groups { are_the_groups, count_groups, different_count, list_groups, nothing_is_left_out }
import ./joins { back, corner_number, corner_numbers, front }
import ./paper { Edge, Paper }
import ./square { Corner, Side }

// One connected piece of the paper. A rim is a closed loop of free edges.
pub data Surface {
  sheets: List<Size> = [],
  vertices: Int = 0,
  edges: Int = 0,
  rims: Int = 0,
  is_one_sided: Bool,
}

pub fn Surface.euler_characteristic(self) -> Int { @vertices - @edges + @sheets.size }

pub fn Surface.name(self) -> Text {
  // Starting from a sphere's 2, a rim or a cross-cap takes off 1, and a handle takes off 2.
  lost = 2 - @rims - @euler_characteristic()
  genus = if @is_one_sided { lost } else { lost / 2 }
  if familiar_name(@is_one_sided, genus, @rims) is some(name) { return name }

  closed = closed_name(@is_one_sided, genus)
  if @rims == 0 { closed } else { "{closed} with {@rims.with_noun("disc", "discs")} cut out" }
}

table familiar_name(is_one_sided: Bool, genus: Int, rims: Int) -> Str? {
  false | 0 | 0 => "a sphere"
  false | 0 | 1 => "a disc"
  false | 0 | 2 => "a tube (cylinder)"
  false | 0 | 3 => "a pair of pants"
  false | 1 | 0 => "a doughnut (torus)"
  true  | 1 | 0 => "a projective plane"
  true  | 1 | 1 => "a one-sided band (Möbius strip)"
  true  | 2 | 0 => "a Klein bottle"
  _     | _ | _ => none
}

fn closed_name(is_one_sided: Bool, genus: Int) -> Text {
  if familiar_name(is_one_sided, genus, 0) is some(name) { return name }
  if is_one_sided { "a surface of {genus} cross-caps" } else { "a doughnut of {genus} holes" }
}

// Beside a cross-cap, a handle is the same as two more of them.
spec fn textbook_closed_name(handles: Int, cross_caps: Int) -> Text {
  match (handles, cross_caps) {
    (0, 0) => "a sphere"
    (1, 0) => "a doughnut (torus)"
    (_, 0) => "a doughnut of {handles} holes"
    (0, 1) => "a projective plane"
    (0, 2) => "a Klein bottle"
    else => "a surface of {cross_caps + 2 * handles} cross-caps"
  }
}

spec fn textbook_name(handles: Int, cross_caps: Int, holes: Int) -> Text {
  match (handles, cross_caps, holes) {
    (0, 0, 1) => "a disc"
    (0, 0, 2) => "a tube (cylinder)"
    (0, 0, 3) => "a pair of pants"
    (0, 1, 1) => "a one-sided band (Möbius strip)"
    (_, _, 0) => textbook_closed_name(handles, cross_caps)
    else =>
      "{textbook_closed_name(handles, cross_caps)} with {holes.with_noun("disc", "discs")} cut out"
  }
}

// A surface that has the facts of a sphere with these handles, cross-caps and holes gets its name.
pub proof fn name_follows_classification(
  surface: Surface,
  handles: Size,
  cross_caps: Size,
  holes: Size,
) {
  require surface.is_one_sided == (cross_caps > 0), surface.rims == holes
  require surface.vertices - surface.edges + surface.sheets.size
    == 2 - 2 * handles - cross_caps - holes
  claim surface.name() == textbook_name(handles, cross_caps, holes)
}

// What the glue has joined: sheets into pieces, their fronts and backs into faces, their corners
// into vertices, and vertices into rims.
pub data Labels { pieces: List<Size>, faces: List<Size>, vertices: List<Size>, rims: List<Size> }

pub spec fn Labels.are_right(self, paper: Paper) -> Bool {
  joins.are_piece_labels(@pieces, paper)
    and joins.are_face_labels(@faces, paper)
    and joins.are_vertex_labels(@vertices, paper)
    and joins.are_rim_labels(@rims, paper, @vertices)
}

fn Labels.of(paper: Paper) -> Labels {
  claim result.are_right(paper)

  vertices = joins.joined_corners(paper)
  Labels {
    pieces: joins.joined_sheets(paper),
    faces: joins.joined_faces(paper),
    rims: joins.joined_by_free_edges(paper, vertices),
    vertices,
  }
}

spec fn edges_of(sheets: [Size]) -> [Edge] {
  sheets.flat_map(sheet => [
    Edge { sheet, side: :left },
    Edge { sheet, side: :right },
    Edge { sheet, side: :bottom },
    Edge { sheet, side: :top },
  ])
}

// A seam is one edge of the surface, so only the earlier of its two edges counts.
spec fn counts_as_edge(edge: Edge, paper: Paper) -> Bool {
  seam = paper.seam_at(edge) else return true
  4 * edge.sheet + Int(edge.side) < 4 * seam.other.sheet + Int(seam.other.side)
}

spec fn label_at(labels: [Int], number: Int) -> Int { labels.get(number) else -1 }

// The vertex at each corner of these sheets.
spec fn vertices_of(sheets: [Size], labels: Labels) -> [Int] {
  sheets.flat_map(
    sheet => range_list(4 * sheet, 4 * sheet + 4).map(corner => label_at(labels.vertices, corner))
  )
}

// The rim that each free edge is on.
spec fn rims_of(edges: [Edge], paper: Paper, labels: Labels) -> [Int] {
  edges
    .filter(edge => paper.seam_at(edge) is none)
    .map(edge => label_at(labels.rims, label_at(labels.vertices, joins.end_number(edge, false))))
}

// What each of a surface's facts means.
pub spec fn Surface.has_right_facts(self, paper: Paper, labels: Labels) -> Bool {
  first = @sheets.first() else return false
  @is_one_sided == (label_at(labels.faces, 2 * first) == label_at(labels.faces, 2 * first + 1))
    and @vertices == different_count(vertices_of(@sheets, labels))
    and @edges == edges_of(@sheets).count(edge => counts_as_edge(edge, paper))
    and @rims == different_count(rims_of(edges_of(@sheets), paper, labels))
}

// One surface for each connected piece, in the order of their first sheets.
pub fn surfaces_of(paper: Paper) -> List<Surface> {
  claim any labels: Labels {
    labels.are_right(paper)
      and are_the_groups(result.map(surface => surface.sheets), labels.pieces)
      and every surface in result { surface.has_right_facts(paper, labels) }
  }

  claim every sheet in 0..paper.names.size {
    any surface in result { surface.sheets.has(sheet) }
  }

  labels = Labels.of(paper)
  pieces = list_groups(labels.pieces)
  prove every sheet in 0..paper.names.size {
    any piece in pieces { piece.has(sheet) }
  } by {
    nothing_is_left_out(pieces, labels.pieces, sheet)
  }

  pieces.map(sheets => surface_of(sheets, paper, labels))
}

fn surface_of(sheets: [Size], paper: Paper, labels: Labels) -> Surface {
  claim result.sheets == sheets and result.has_right_facts(paper, labels)

  var vertices = List<Size>(), edges = List<Edge>()
  for done, sheet in sheets {
    invariant vertices == vertices_of(sheets[..done], labels) and edges == edges_of(sheets[..done])

    vertices.extend(
      labels.vertices[corner_number(sheet, :bottom_left)..=corner_number(sheet, :top_right)]
    )
    edges.extend(Side.all.map(side => Edge { sheet, side }))
  }

  var rims = List<Size>(), edge_count = 0
  for done, edge in edges {
    invariant rims == rims_of(edges[..done], paper, labels)
    invariant edge_count == edges[..done].count(each => counts_as_edge(each, paper))

    if paper.seam_at(edge) is some(seam) {
      if edge.comes_before(seam.other) { edge_count += 1 }
    } else {
      edge_count += 1
      rims.push(labels.rims[labels.vertices[corner_numbers(edge).0]])
    }
  }

  Surface {
    sheets,
    vertices: count_groups(vertices),
    edges: edge_count,
    rims: count_groups(rims),
    is_one_sided: labels.faces[front(sheets[0])] == labels.faces[back(sheets[0])],
  }
}

// How many corners of sheets are glued into one point with this corner, counting itself.
pub fn corners_meeting_at(paper: Paper, sheet: Size, corner: Corner) -> Int {
  claim any labels: [Int] {
    joins.are_vertex_labels(labels, paper)
      and result == labels.count_of(label_at(labels, 4 * sheet + Int(corner)))
  }

  vertices = joins.joined_corners(paper)
  vertices.count(vertex => vertex == vertices[corner_number(sheet, corner)])
}
