// Draws the sheets and their seams, in the rows that the teacher wrote them in.
import markup
import /src/paper { Edge, Paper, Seam }
import /src/square { Side }
import ./geometry { Extent, Panel, Placement, Rect, art_size, number }

// Each sheet has this margin for its edges' labels, measured in sheets.
const margin = 0.19
const pitch = 1.0 + 2.0 * margin

pub fn extent(rows: [List<Size>]) -> Extent {
  columns = rows.map(row => row.size).max() else panic("the ant is on a sheet")
  height = pitch * F64(rows.size)
  Extent { left: 0.0, bottom: -height, width: pitch * F64(columns), height }
}

// One for each sheet, since sheets are numbered along the rows.
pub fn placements(rows: [List<Size>], panel: Panel) -> List<Placement> {
  whole = extent(rows)
  var placed = List<Placement>()
  for row, sheets in rows {
    for column in 0..sheets.size {
      (left, bottom) = (margin + pitch * F64(column), margin - pitch * F64(row + 1))
      placed.push(Placement.by((x, y) => panel.locate(whole, left + x, bottom + y)))
    }
  }

  placed
}

// Blue and red are left for the ant.
const seam_colors: [Str; 8] = [
  "#2a9d6f", "#ee9322", "#8e5bc4", "#19a7b8", "#a9743f", "#e377b5", "#9aa61c", "#55606e",
]

// All that tells one seam from another, apart from its label and whether it's twisted.
data SeamLook { color: Str, arrowheads: Int }

// Each time that the colors run out, the arrows get another head, up to three.
fn look_of(seam: Seam) -> SeamLook {
  claim 1 <= result.arrowheads <= 3
  claim if seam.number < 8 { result.arrowheads == 1 }

  SeamLook {
    color: seam_colors[seam.number % seam_colors.size],
    arrowheads: 1 + seam.number / seam_colors.size % 3,
  }
}

pub proof fn only_glued_edges_look_alike(paper: Paper, first: Edge, second: Edge) {
  require paper.seam_count() <= 24, first != second
  claim if paper.seam_at(first) is some(one) and paper.seam_at(second) is some(two) {
    (look_of(one) == look_of(two)) == (one.other == second)
  }
}

// Each edge is drawn as if it ran along the x axis, from the end that places are measured from.
table edge_transform(side: Side) -> Str {
  :left   => "translate(0 100) rotate(-90)"
  :right  => "translate(100 100) rotate(-90)"
  :bottom => "translate(0 100)"
  :top    => "translate(0 0)"
}

table label_transform(side: Side) -> Str {
  :left   => "translate(-11 50) rotate(-90)"
  :right  => "translate(111 50) rotate(90)"
  :bottom => "translate(50 111)"
  :top    => "translate(50 -11)"
}

// What's printed on a sheet, which every copy of it refers to. Letters such as A look the same in
// a mirror, so a wedge in the top left corner shows how a copy lies.
pub fn definition(paper: Paper, sheet: Size) -> Html {
  name = paper.names[sheet]
  edges = Side.all.map(side => edge_art(paper, Edge { sheet, side }))
  """
    <g id="sheet{sheet}"><path class="wedge" d="M8 8h24L8 19z"/>
    <text class="name" x="50" y="50" font-size="{font_size(name, 42.0)}">{name}</text>
    {edges}</g>

    """
}

// Shrinks long text to fit along a sheet.
fn font_size(text: Str, largest: F64) -> Text {
  number(min(largest, 125.0 / F64(text.char_count())))
}

fn edge_art(paper: Paper, edge: Edge) -> Html {
  transform = edge_transform(edge.side)
  seam = paper.seam_at(edge) else return "<path class='free' transform='{transform}' d='M0 0H100'/>"
  SeamLook { color, arrowheads } = look_of(seam)
  kind = if seam.is_twisted { "seam twisted" } else { "seam" }
  arrow = arrow_path(arrowheads, points_forward(edge, seam))
  """
    <g transform="{transform}"><path class="{kind}" stroke="{color}" d="M0 0H100"/>
    <path fill="{color}" d="{arrow}"/></g>
    """
}

// The heads are in a row at the middle of the edge, and each one's tip just enters the next.
fn arrow_path(arrowheads: Int, is_forward: Bool) -> Text {
  direction = if is_forward { 1 } else { -1 }
  heads = List.filled_by(arrowheads, head => {
    base = 10 * head - 5 * arrowheads
    "M{50 + direction * (base + 11)} 0L{50 + direction * base} -5V5z"
  })

  heads.join("")
}

// A rectangle around each arrow that `arrow_path` draws on this copy of the sheet.
pub fn arrow_bounds(paper: Paper, sheet: Size, placement: Placement) -> List<Rect> {
  Side.all.filter_map(side => {
    seam = try paper.seam_at(Edge { sheet, side })
    (along, across) = (F64(5 * look_of(seam).arrowheads + 1) / art_size, 5.0 / art_size)
    edge = if side.is_far { 1.0 } else { 0.0 }
    if side.is_vertical {
      placement.around(edge, 0.5, across, along)
    } else {
      placement.around(0.5, edge, along, across)
    }
  })
}

// A seam's two arrows lie on each other when it's glued. The earlier edge's points right or up.
fn points_forward(edge: Edge, seam: Seam) -> Bool {
  edge.comes_before(seam.other) or not seam.reverses(edge.side)
}

pub fn copy_of(sheet: Size, placement: Placement, is_face_down: Bool) -> Html {
  face(placement, is_face_down, "<use href=\"#sheet{sheet}\"/>")
}

pub fn blank(placement: Placement, is_face_down: Bool) -> Html { face(placement, is_face_down, "") }

fn face(placement: Placement, is_face_down: Bool, art: Html) -> Html {
  class = if is_face_down { "back" } else { "front" }
  """
    <g transform="{placement.transform()}">
    <rect class="{class}" width="100" height="100"/>{art}</g>

    """
}

// A sheet, with what each edge is glued to written beside it.
pub fn labeled(paper: Paper, sheet: Size, placement: Placement) -> Html {
  labels = Side.all.map(side => edge_label(paper, Edge { sheet, side }))
  "{copy_of(sheet, placement, false)}<g class='label' transform='{placement.transform()}'>{labels}</g>\n"
}

// The sheet, and the blank strip between its edges and their labels.
pub fn within_labels(placement: Placement) -> Rect { placement.around(0.5, 0.5, 0.56, 0.56) }

fn edge_label(paper: Paper, edge: Edge) -> Html {
  words: Text = match paper.seam_at(edge) {
    some(seam) if seam.is_twisted => "twist to {paper.edge_name(seam.other)}"
    some(seam) => "to {paper.edge_name(seam.other)}"
    none => "free"
  }

  "<text transform='{label_transform(edge.side)}' font-size='{font_size(words, 7.5)}'>{words}</text>"
}
