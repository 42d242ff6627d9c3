// Works out which surfaces the glued sheets make. By the classification of surfaces, three things
// settle that: whether it's one-sided, its Euler characteristic, and its number of rims.
import ./joins {
  back, corner_number, corner_numbers, front, joined_by_free_edges, joined_corners, joined_faces,
}
import ./paper { Paper }
import ./square { Corner }

// One connected piece of the paper. A rim is a closed loop of free edges.
pub data Surface {
  sheets: List<Size> = [],
  vertices: Int = 0,
  edges: Int = 0,
  rims: Int = 0,
  is_one_sided: Bool,
}

pub fn Surface.euler_characteristic(self) -> Int { @vertices - @edges + @sheets.size }

pub fn Surface.name(self) -> Text {
  // Starting from a sphere's 2, a rim or a cross-cap takes off 1, and a handle takes off 2.
  lost = 2 - @rims - @euler_characteristic()
  genus = if @is_one_sided { lost } else { lost / 2 }
  if familiar_name(@is_one_sided, genus, @rims) is some(name) { return name }

  closed = closed_name(@is_one_sided, genus)
  if @rims == 0 { closed } else { "{closed} with {@rims.with_noun("disc", "discs")} cut out" }
}

table familiar_name(is_one_sided: Bool, genus: Int, rims: Int) -> Str? {
  false | 0 | 0 => "a sphere"
  false | 0 | 1 => "a disc"
  false | 0 | 2 => "a tube (cylinder)"
  false | 0 | 3 => "a pair of pants"
  false | 1 | 0 => "a doughnut (torus)"
  true  | 1 | 0 => "a projective plane"
  true  | 1 | 1 => "a one-sided band (Möbius strip)"
  true  | 2 | 0 => "a Klein bottle"
  _     | _ | _ => none
}

fn closed_name(is_one_sided: Bool, genus: Int) -> Text {
  if familiar_name(is_one_sided, genus, 0) is some(name) { return name }
  if is_one_sided { "a surface of {genus} cross-caps" } else { "a doughnut of {genus} holes" }
}

// One surface for each connected piece, in the order of their first sheets.
pub fn surfaces_of(paper: Paper) -> List<Surface> {
  faces = joined_faces(paper)
  vertices = joined_corners(paper)
  rims = joined_by_free_edges(paper, vertices)
  piece_of = List.filled_by(paper.names.size, sheet => min(faces[front(sheet)], faces[back(sheet)]))

  // A vertex is counted at the one corner whose number labels it.
  var pieces = Map<Size, Surface>()
  for sheet, label in piece_of {
    is_one_sided = faces[front(sheet)] == faces[back(sheet)]
    edit piece = pieces.get_or_insert(label, Surface { is_one_sided })
    piece.sheets.push(sheet)
    piece.vertices += Corner.all
      .map(corner => corner_number(sheet, corner))
      .count(number => vertices[number] == number)
  }

  var seen_seams = Set<Size>(), seen_rims = Set<Size>()
  for edge in paper.edges() {
    edit piece = pieces.get(piece_of[edge.sheet]) else panic("every sheet is in a piece")
    if paper.seam_at(edge) is some(seam) {
      if seen_seams.add(seam.number) { piece.edges += 1 }
    } else {
      piece.edges += 1
      if seen_rims.add(rims[vertices[corner_numbers(edge).0]]) { piece.rims += 1 }
    }
  }

  pieces.values()
}

// How many corners of sheets are glued into one point with this corner, counting itself.
pub fn corners_meeting_at(paper: Paper, sheet: Size, corner: Corner) -> Int {
  vertices = joined_corners(paper)
  vertices.count(vertex => vertex == vertices[corner_number(sheet, corner)])
}
