import /src/samples { AntPlan, PaperPlan, ant_at, scene_of }
import /src/scene { Scene, parse_walk }
import ./viewer { Picture, faces_in, numbers_in, select }

test "the unrolled trail is drawn as one straight line, with the ant's slope" (
  paper_plan: PaperPlan,
  ant_plan: AntPlan,
) {
  shapes = Picture.read(draw(scene_of(paper_plan.build(), ant_plan)).svg).still()
  lines =
    select(shapes, "#unrolled polyline .trail").map(line => numbers_in(line.attribute("points")))
  expect not lines.is_empty() and lines.all(line => line.size == 4)
  (run, rise) = (F64(ant_plan.run), F64(ant_plan.rise))
  for index, line in lines {
    if index > 0 {
      expect (line[0] - lines[index - 1][2]).hypot(line[1] - lines[index - 1][3]) < 0.02
    }

    // Pixels are written to two places.
    off_line = ((line[2] - lines[0][0]) * rise + (line[3] - lines[0][1]) * run) / run.hypot(rise)
    expect off_line.abs() < 0.02
    expect margin < line[2] < page_width - margin
      and panels_top < line[3] < panels_top + tallest_panel
  }
}

test "both views color each leg by the ant's handedness" (
  paper_plan: PaperPlan,
  ant_plan: AntPlan,
) {
  scene = scene_of(paper_plan.build(), ant_plan)
  var walk = Walk.new(scene.ant)
  expected = walk.first_legs(scene.paper).map(leg => leg.start.is_mirrored)
  trail = select(Picture.read(draw(scene).svg).still(), "polyline .trail")
  expect trail.map(line => line.attribute("class") == "trail mirrored") == expected + expected
}

test "the captions tell the same story as the command" (paper_plan: PaperPlan, ant_plan: AntPlan) {
  scene = scene_of(paper_plan.build(), ant_plan)
  svg = draw(scene).svg.replace("&#39;", "'")
  var is_about_ant = false
  report.tell(scene, none, line => {
    is_about_ant = is_about_ant or line.is_empty()
    if is_about_ant and not line.is_empty() { expect svg.contains(">{line.trim()}</text>") }
  })
}

// All that comes before the verdict, and the captions without their words or the size that fits
// them.
fn without_sentences(svg: Str) -> List<Text> {
  (views, captions) = svg.cut_text("<g id=\"captions\">")
  verdict = views.split_text("<text").list().last() else panic("a picture has text")
  var parts: List<Text> = [views.trim_suffix(verdict), verdict.cut_text("font-size").0]
  for piece in (captions else panic("a picture has captions")).split_text("</text>") {
    parts.push(piece.cut_text("font-size").0)
  }

  parts
}

test "a width changes nothing in the picture but its sentences" (
  paper_plan: PaperPlan,
  ant_plan: AntPlan,
  width: Width,
) {
  scene = scene_of(paper_plan.build(), ant_plan)
  (measured, plain) = (draw(scene, width), draw(scene))
  expect without_sentences(measured.svg) == without_sentences(plain.svg)
  expect measured.stops_short == plain.stops_short
}

test "a crossing is numbered twice on the sheets and once unrolled, unless there are many" {
  doughnut = "sheets A\nglue A.left A.right\nglue A.top A.bottom\nant A at 1/2 1/7 slope"
  expect draw(parse_walk("{doughnut} 2/3")).svg.count("class=\"badge") == 15

  // The copies are too small.
  expect draw(parse_walk("{doughnut} 11/13")).svg.count("class=\"badge") == 48
  expect draw(parse_walk("{doughnut} 12/13")).svg.count("class=\"badge") == 0
}

type LongPace = Int where -400 <= it <= 400
data LongSlope { rise: LongPace, run: LongPace } where rise != 0 or run != 0

// Every edge is glued, and the start is off the lines through the corners, so most walks are long.
fn long_picture(plan: PaperPlan, slope: LongSlope) -> Text {
  paper = PaperPlan { ..plan, seams_left_out: 0 }.build()
  short = scene_of(paper, AntPlan { sheet_pick: 0, x: (1, 1), y: (1, 1), rise: 0, run: 1 })
  draw(Scene { ..short, ant: ant_at((1, 7), (1, 11), (slope.rise, slope.run)) }).svg
}

// A browser pays for each ant in every frame, whether or not it's shown. An ant can stand in 8
// ways, and parts of it can be on 5 legs at once.
test "however long the walk is, a view has at most 40 ants to move" (
  plan: PaperPlan,
  slope: LongSlope,
) {
  set_time_limit(120s)
  (on_sheets, rest) = long_picture(plan, slope).cut_text("id=\"unrolled\"")
  for view in [on_sheets, try rest] { expect 1 <= view.count("class=\"walker\"") <= 40 }
}

// It also pays for each copy's name, seams and faint ant, however small they are.
test "a copy of a sheet has more than its face exactly if it's 5 pixels wide" (
  plan: PaperPlan,
  slope: LongSlope,
) {
  set_time_limit(120s)
  shapes = select(Picture.read(long_picture(plan, slope)).still(), "#unrolled")
  faces = faces_in(shapes)
  expect faces.size == select(shapes, "polyline .trail").size
  width = faces[0].sheet_width()
  details = ["text .name", ".wedge", ".seam", ".ghost"].map(marks => select(shapes, marks).size)
  if width < 4.999 { expect details.all(count => count == 0) }
  if width > 5.001 {
    expect details.all(count => count > 0) and details[0] == faces.size
  }
}

test "an ant whose first leg is too short for a float is still shown once in each view" {
  nearly_one = "999999999999999999/1000000000000000000"
  svg = draw(parse_walk("sheets A\nglue A.top A.bottom\nant A at 1/2 {nearly_one} slope 1/0")).svg
  expect select(Picture.read(svg).frame(0.3), ".walker #body g").size == 2
}
