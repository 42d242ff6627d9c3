import ./samples { PaperPlan, every_paper, one_sheet }
import ./square { ends_of }
import ./surface_model { ModelSurface, model_degrees, model_surface }

fn names_of(paper: Paper) -> List<Text> { surfaces_of(paper).map(surface => surface.name()) }
fn name_of_one_sheet(seams: [(Side, Side, Bool)]) -> Text { names_of(one_sheet(seams)).join(", ") }

test "every surface that one sheet can make" {
  expect name_of_one_sheet([]) == "a disc"
  expect name_of_one_sheet([(:left, :top, false)]) == "a disc"
  expect name_of_one_sheet([(:left, :right, false)]) == "a tube (cylinder)"
  expect name_of_one_sheet([(:left, :right, true)]) == "a one-sided band (Möbius strip)"
  expect name_of_one_sheet([(:left, :top, true)]) == "a one-sided band (Möbius strip)"
  expect name_of_one_sheet([(:left, :right, false), (:top, :bottom, false)]) == "a doughnut (torus)"
  expect name_of_one_sheet([(:left, :right, true), (:top, :bottom, false)]) == "a Klein bottle"
  expect name_of_one_sheet([(:left, :right, true), (:top, :bottom, true)]) == "a projective plane"
  expect name_of_one_sheet([(:left, :top, false), (:right, :bottom, false)]) == "a sphere"
  expect name_of_one_sheet([(:left, :top, true), (:right, :bottom, false)]) == "a projective plane"
  expect name_of_one_sheet([(:left, :top, true), (:right, :bottom, true)]) == "a Klein bottle"
}

// A strip of sheets, in which these pairs of sheets have their top edges glued.
fn strip(length: Size, pairs: [(Size, Size)], is_twisted: Bool) -> Paper {
  var paper = Paper.new(List.filled_by(length, sheet => "{sheet}"))
  for sheet in 1..length {
    paper.glue(Edge { sheet: sheet - 1, side: :right }, Edge { sheet, side: :left }, false)
  }

  for (first, second) in pairs {
    paper.glue(Edge { sheet: first, side: :top }, Edge { sheet: second, side: :top }, is_twisted)
  }

  paper
}

test "surfaces that take several sheets" {
  expect names_of(strip(6, [(0, 2), (3, 5)], false)) == ["a pair of pants"]
  expect names_of(strip(4, [(0, 2), (1, 3)], false)) == ["a doughnut (torus) with 1 disc cut out"]
  expect names_of(strip(8, [(0, 2), (1, 3), (4, 6), (5, 7)], false))
    == ["a doughnut of 2 holes with 1 disc cut out"]
  expect names_of(strip(6, [(0, 1), (2, 3), (4, 5)], true))
    == ["a surface of 3 cross-caps with 1 disc cut out"]
}

test "two twists cancel, and a loose sheet is a piece of its own" {
  var paper = Paper.new(["A", "B", "C"])
  paper.glue(Edge { sheet: 0, side: :right }, Edge { sheet: 2, side: :left }, true)
  paper.glue(Edge { sheet: 2, side: :right }, Edge { sheet: 0, side: :left }, true)
  expect names_of(paper) == ["a tube (cylinder)", "a disc"]
  expect surfaces_of(paper)[0].sheets == [0, 2]
}

test "the corners that meet at a point" {
  cone = one_sheet([(:left, :top, false)])
  expect Corner.all.map(corner => corners_meeting_at(cone, 0, corner)) == [2, 1, 1, 2]
}

test "the counts are those of a surface that exists" (plan: PaperPlan) {
  for surface in surfaces_of(plan.build()) {
    capped = surface.euler_characteristic() + surface.rims
    expect if surface.is_one_sided { capped <= 1 } else { capped <= 2 and capped % 2 == 0 }
  }
}

// The same surfaces, with each sheet cut into four and glued together again.
fn quartered(paper: Paper) -> Paper {
  var finer = Paper.new(List.filled_by(4 * paper.names.size, sheet => "{sheet}"))
  for sheet in 0..paper.names.size {
    finer.glue(quarter(sheet, :bottom_left, :right), quarter(sheet, :bottom_right, :left), false)
    finer.glue(quarter(sheet, :top_left, :right), quarter(sheet, :top_right, :left), false)
    finer.glue(quarter(sheet, :bottom_left, :top), quarter(sheet, :top_left, :bottom), false)
    finer.glue(quarter(sheet, :bottom_right, :top), quarter(sheet, :top_right, :bottom), false)
  }

  for edge in paper.edges() {
    seam = paper.seam_at(edge) else continue
    ours = halves(edge)
    if finer.seam_at(ours[0]) is not none { continue }
    theirs = if seam.reverses(edge.side) {
      halves(seam.other).reversed()
    } else {
      halves(seam.other)
    }

    for half in 0..2 { finer.glue(ours[half], theirs[half], seam.is_twisted) }
  }

  finer
}

fn quarter(sheet: Size, corner: Corner, side: Side) -> Edge {
  Edge { sheet: 4 * sheet + Int(corner), side }
}

fn halves(edge: Edge) -> List<Edge> {
  (first, last) = ends_of(edge.side)
  [quarter(edge.sheet, first, edge.side), quarter(edge.sheet, last, edge.side)]
}

test "cutting the sheets smaller doesn't change a name" (plan: PaperPlan) {
  paper = plan.build()
  expect names_of(quartered(paper)) == names_of(paper)
}

fn check_against_model(paper: Paper) {
  var expected = List<ModelSurface>()
  for sheet in 0..paper.names.size {
    expected.push_unique(model_surface(paper, sheet))
    for corner in Corner.all {
      (is_top, is_right) = (corner.name.starts_with("top"), corner.name.ends_with("right"))
      expect 90 * corners_meeting_at(paper, sheet, corner)
        == model_degrees(paper, sheet, is_top, is_right)
    }
  }

  found = surfaces_of(paper).map(piece => ModelSurface {
    sheets: piece.sheets,
    vertices: piece.vertices,
    edges: piece.edges,
    rims: piece.rims,
    is_one_sided: piece.is_one_sided,
  })

  expect found == expected
}

test "matches the slow model" (plan: PaperPlan) { check_against_model(plan.build()) }

test "matches the slow model on every gluing of one or two sheets" {
  for paper in every_paper(each(1, 2)) { check_against_model(paper) }
}

// A textbook makes each surface by gluing the edges of a polygon in groups such as these. The
// polygon here is a strip of sheets, and its edges are listed counterclockwise.
fn sphere_with(handles: Size, cross_caps: Size, holes: Size) -> Paper {
  length = 2 * handles + cross_caps + 2 * holes + 1
  var paper = strip(length, [], false)
  var rim = List.filled_by(length, sheet => Edge { sheet, side: :bottom })
  rim.push(Edge { sheet: length - 1, side: :right })
  for sheet in reverse 0..length { rim.push(Edge { sheet, side: :top }) }
  rim.push(Edge { sheet: 0, side: :left })

  for _ in 0..handles {
    paper.glue(rim[0], rim[2], false)
    paper.glue(rim[1], rim[3], false)
    rim.remove_range(0, 4)
  }

  for _ in 0..cross_caps {
    paper.glue(rim[0], rim[1], true)
    rim.remove_range(0, 2)
  }

  for _ in 0..holes {
    paper.glue(rim[0], rim[3], false)
    rim.remove_range(0, 4)
  }

  // Folding the last four edges shut adds nothing.
  paper.glue(rim[0], rim[1], false)
  paper.glue(rim[2], rim[3], false)
  paper
}

// Beside a cross-cap, a handle is the same as two more of them.
table textbook_name(handles: Int, cross_caps: Int) -> Text {
  0 | 0 => "a sphere"
  1 | 0 => "a doughnut (torus)"
  _ | 0 => "a doughnut of {handles} holes"
  0 | 1 => "a projective plane"
  0 | 2 => "a Klein bottle"
  _ | _ => "a surface of {cross_caps + 2 * handles} cross-caps"
}

test "a sphere with handles, cross-caps and holes gets the textbook's name" {
  (handles, cross_caps, holes) = (each(0..4), each(0..4), each(0..5))
  expected: Text = match (handles, cross_caps, holes) {
    (0, 0, 1) => "a disc"
    (0, 0, 2) => "a tube (cylinder)"
    (0, 0, 3) => "a pair of pants"
    (0, 1, 1) => "a one-sided band (Möbius strip)"
    (_, _, 0) => textbook_name(handles, cross_caps)
    (_, _, 1) => "{textbook_name(handles, cross_caps)} with 1 disc cut out"
    else => "{textbook_name(handles, cross_caps)} with {holes} discs cut out"
  }

  expect names_of(sphere_with(handles, cross_caps, holes)) == [expected]
}
