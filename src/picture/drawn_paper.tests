// The finished picture describes the paper truly.
import /src/model { model_walk }
import /src/paper { Edge, Paper }
import /src/samples { AntPlan, PaperPlan, scene_of, shuffled_paper }
import /src/scene
import /src/square { Side }
import /src/story_model { surface_lines }
import ./animation
import ./geometry { Point }
import ./viewer { Picture, Shape, is_near, numbers_in, select }

fn still_of(paper: Paper, plan: AntPlan) -> List<Shape> {
  Picture.read(animation.draw(scene_of(paper, plan)).svg).still()
}

test "the sheets are drawn apart, face up and in their rows" (paper_plan: PaperPlan, ant: AntPlan) {
  paper = paper_plan.build()
  shapes = still_of(paper, ant)
  sheets = select(shapes, "#sheets .name")
  expect sheets.map(sheet => sheet.text) == paper.names
  expect select(shapes, "#sheets .front").map(face => face.to_page)
    == sheets.map(sheet => sheet.to_page)
  for index, sheet in sheets {
    expect sheet.to_page.a == sheet.to_page.d > 0.0 and sheet.to_page.b == sheet.to_page.c == 0.0
    corner = sheet.sheet_point(0.0, 1.0)
    if index % 2 == 1 {
      beside = sheets[index - 1].sheet_point(1.0, 1.0)
      expect corner.x > beside.x and corner.y == beside.y
    } else if index > 0 {
      above = sheets[index - 2].sheet_point(0.0, 0.0)
      expect corner.x == above.x and corner.y > above.y
    }
  }
}

table middle_of(side: Side) -> (F64, F64) {
  :left   => (0.0, 0.5)
  :right  => (1.0, 0.5)
  :bottom => (0.5, 0.0)
  :top    => (0.5, 1.0)
}

// The line along an edge, any arrow on it, and the words beside it.
data DrawnEdge { line: Shape, arrow: Shape?, label: Text, center: Point }

fn drawn_edge(shapes: [Shape], edge: Edge) -> DrawnEdge {
  sheet = select(shapes, "#sheets .name")[edge.sheet]
  (x, y) = middle_of(edge.side)
  (middle, center) = (sheet.sheet_point(x, y), sheet.sheet_point(0.5, 0.5))
  paths = select(shapes, "#sheets path")
    .filter(path => is_near(path.to_page.apply(50.0, 0.0), middle) and not path.marks.has(".wedge"))
    .filter(path => path.marks.has("#sheet{edge.sheet}"))
  expect paths[0].attribute("d") == "M0 0H100"
  corner = paths[0].to_page.apply(0.0, 0.0)
  expect is_near(corner, sheet.sheet_point(x.floor(), y.floor()))

  beside = sheet.sheet_point(0.5 + 1.22 * (x - 0.5), 0.5 + 1.22 * (y - 0.5))
  labels = select(shapes, "#sheets .label text")
    .filter(label => is_near(label.to_page.apply(0.0, 0.0), beside))
  expect labels.size == 1
  DrawnEdge { line: paths[0], arrow: paths.get(1), label: labels[0].text, center }
}

// An arrow's path begins at its tip.
fn DrawnEdge.points_clockwise(self) -> Bool {
  arrow = @arrow else panic("a seam has an arrow")
  numbers = numbers_in(arrow.attribute("d"))
  (tip, tail) = (arrow.to_page.apply(numbers[0], 0.0), arrow.to_page.apply(numbers[2], 0.0))
  (tail.x - @center.x) * (tip.y - tail.y) > (tail.y - @center.y) * (tip.x - tail.x)
}

test "each edge is drawn and labeled as it's glued" (paper_plan: PaperPlan, ant: AntPlan) {
  paper = paper_plan.build()
  shapes = select(still_of(paper, ant), "#sheets").filter(shape => not shape.marks.has("#ant"))
  var colors = Set<Text>(), glued_edges = 0
  for edge in paper.edges() {
    drawn = drawn_edge(shapes, edge)
    seam = paper.seam_at(edge) else {
      expect drawn.line.attribute("class") == "free"
        and drawn.label == "free"
        and drawn.arrow is none
      continue
    }

    other = "S{seam.other.sheet}.{seam.other.side.name}"
    expect drawn.label == if seam.is_twisted { "twist to {other}" } else { "to {other}" }
    expect drawn.line.attribute("class") == if seam.is_twisted { "seam twisted" } else { "seam" }

    // Two sheets that lie face up, side by side, go around their shared edge in opposite
    // directions.
    twin = drawn_edge(shapes, seam.other)
    expect (drawn.points_clockwise() == twin.points_clockwise()) == seam.is_twisted
    expect drawn.line.attribute("stroke") == twin.line.attribute("stroke")
    _ = colors.add(drawn.line.attribute("stroke"))
    glued_edges += 1
  }

  expect colors.size == min(glued_edges / 2, 8)
}

// An arrow's path has a closed triangle for each head.
fn DrawnEdge.look(self) -> (Text, Int) {
  arrow = @arrow else panic("a seam has an arrow")
  expect arrow.attribute("fill") == @line.attribute("stroke")
  (arrow.attribute("fill"), arrow.attribute("d").count("z"))
}

const cube: Str = embed "../../examples/cube.txt"

test "on the cube, east.right and east.bottom don't look as if they were glued together" {
  shapes = Picture.read(animation.draw(scene.parse_walk(cube)).svg).still()
  expect drawn_edge(shapes, Edge { sheet: 1, side: :right }).look()
    != drawn_edge(shapes, Edge { sheet: 1, side: :bottom }).look()
}

fn check_looks(paper: Paper, seam_count: Size, ant: AntPlan) {
  shapes = still_of(paper, ant).filter(shape => not shape.marks.has("#ant"))
  sheets_view = select(shapes, "#sheets")
  glued = paper.edges().filter(edge => paper.seam_at(edge) is not none)
  drawn = glued.map(edge => drawn_edge(sheets_view, edge))
  for index, edge in glued {
    seam = paper.seam_at(edge) else panic("it's glued")
    look = drawn[index].look()
    expect 1 <= look.1 <= if seam_count <= 8 { 1 } else { 3 }
    for other_index, other in glued {
      is_alike = drawn[other_index].look() == look
      if other == seam.other {
        expect is_alike
        expect (drawn[index].points_clockwise() == drawn[other_index].points_clockwise())
          == seam.is_twisted
      } else if other != edge and seam_count <= 24 {
        expect not is_alike
      }
    }
  }

  // Each unrolled copy has the same lines and arrows as its sheet.
  for sheet in 0..paper.names.size {
    art = select(sheets_view, "#sheet{sheet} path").map(path => path.tag)
    for copied in select(shapes, "#unrolled #sheet{sheet} path").chunks(art.size) {
      expect copied.map(path => path.tag) == art
    }
  }
}

test "up to 24 seams, two edges look alike exactly when they're glued to each other" {
  seam_count = each(0..=26)
  ant = AntPlan { sheet_pick: 0, x: (1, 2), y: (1, 1), rise: 1, run: 1 }
  check_looks(shuffled_paper(13, seam_count, u32(seam_count)), seam_count, ant)
}

test "each unrolled copy is of the ant's sheet, and shows its back when the ant is mirrored" (
  paper_plan: PaperPlan,
  ant: AntPlan,
) {
  paper = paper_plan.build()
  shapes = select(still_of(paper, ant), "#unrolled")
  legs = model_walk(paper, ant).legs
  faces = select(shapes, "rect").filter(rect => not rect.marks.has(".panel"))
  expect faces.map(face => face.to_page.is_reflection()) == legs.map(leg => leg.start.is_mirrored)
  expect faces.map(face => face.attribute("class"))
    == legs.map(leg => if leg.start.is_mirrored { "back" } else { "front" })

  // The smallest copies are blank, which animation.tests checks.
  copies = select(shapes, ".name")
  if copies.is_empty() and faces[0].sheet_width() <= 5.001 { return }
  expect copies.map(sheet => sheet.text) == legs.map(leg => paper.names[leg.start.sheet])
  expect copies.map(sheet => sheet.to_page) == faces.map(face => face.to_page)
}

fn check_title(paper: Paper, ant: AntPlan) {
  (title, facts) = surface_lines(paper, ant.sheet_in(paper))
  shapes = still_of(paper, ant)
  expect select(shapes, "title").map(shape => shape.text) == [title]
  expect select(shapes, "text")[..2].map(shape => shape.text) == [title, facts]
}

test "the title is that of the piece that the ant is on" (paper_plan: PaperPlan, ant: AntPlan) {
  check_title(paper_plan.build(), ant)
}

test "the title follows the ant to each of three pieces" {
  seams = "glue B.left D.right twist\nglue B.right D.left\nglue C.top C.bottom"
  paper = scene.parse_walk("sheets A B C D\n{seams}\nant A at 1/2 1/2 slope 0").paper
  check_title(paper, AntPlan { sheet_pick: u8(each(0..4)), x: (1, 1), y: (1, 2), rise: 1, run: 2 })
}
