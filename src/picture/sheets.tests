import /src/samples { PaperPlan }
import /src/scene

test "a seam's arrows agree once it's glued" (plan: PaperPlan) {
  paper = plan.build()
  for edge in paper.edges() {
    seam = paper.seam_at(edge) else continue
    theirs = points_forward(seam.other, try paper.seam_at(seam.other))
    expect (points_forward(edge, seam) != theirs) == seam.reverses(edge.side)
  }
}

test "each sheets line is a row" {
  described = scene.parse_walk("sheets A B\nsheets C\nant A at 1/2 1/2 slope 0")
  placed = placements(described.rows, Panel { left: 0.0, top: 0.0, width: 276.0, height: 276.0 })
  expect placed.map(sheet => sheet.transform())
    == ["matrix(1 0 0 1 19 19)", "matrix(1 0 0 1 157 19)", "matrix(1 0 0 1 19 157)"]
}
