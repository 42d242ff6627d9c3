// The map is read back, and compared with the slow model's survey.
import /src/model { ModelEnding }
import /src/paper { Paper }
import /src/samples { AntPlan, PaperPlan, every_paper, scene_of, survey_scene_of }
import /src/scene { parse_survey }
import /src/story_model { surface_lines }
import /src/survey/survey_model { SmallReach, model_counts, model_rows }
import ./animation
import ./viewer { Picture, Shape, is_near, numbers_in, select }

fn Shape.center(self) -> Point { @to_page.apply(0.0, 0.0) }

fn Shape.anchor(self) -> Point {
  @to_page.apply(numbers_in(@attribute("x"))[0], numbers_in(@attribute("y"))[0])
}

// The shapes in each group of a list that has one level of them.
fn groups_in(shapes: [Shape]) -> List<List<Shape>> {
  var groups = List<List<Shape>>()
  for shape in shapes {
    if shape.tag.name == "g" { groups.push([]) } else { groups[groups.size - 1].push(shape) }
  }

  groups
}

// What the legend shows beside these words.
fn sample_for(shapes: [Shape], meaning: Str) -> Shape {
  entries = groups_in(select(shapes, "#legend"))
  entries.filter(entry => entry.size == 2 and entry[1].text == meaning)[0][0]
}

table meaning_of(ending: ModelEnding) -> Str {
  :closed    => "closes"
  :corner    => "stops at a corner"
  :free_edge => "stops on a free edge"
}

// Where the number is that's written along one axis.
fn tick(shapes: [Shape], axis: Str, value: Int) -> Point {
  select(shapes, ".tick .{axis}").filter(shape => shape.text == "{value}")[0].anchor()
}

fn check_marks(paper: Paper, plan: AntPlan, reach: SmallReach) {
  shapes = Picture.read(draw(Survey.new(survey_scene_of(paper, plan), reach))).still()
  (marks, rows) = (groups_in(select(shapes, ".mark")), model_rows(paper, plan, reach))
  ticks = select(shapes, ".tick")
  ring = sample_for(shapes, "comes back mirrored").tag
  samples = ModelEnding.all.map(ending => sample_for(shapes, meaning_of(ending)).tag)
  expect marks.size == rows.size
  for index, row in rows {
    [tooltip, .., shape, label] = marks[index] else panic("a mark has three parts")
    expect tooltip.tag.name == "title" and tooltip.text == row.line
    expect shape.tag == samples[Int(row.ending)]
    expect marks[index][1..marks[index].size - 2].map(part => part.tag)
      == if row.is_back_mirrored { [ring] } else { [] }
    expect label.text == "{row.rise}/{row.run}"
    (run, rise) = (tick(ticks, "run", row.run), tick(ticks, "rise", row.rise))
    expect is_near(shape.center(), Point { x: run.x, y: rise.y })
  }

  counts = select(shapes, ".counts")[0]
  expect counts.text == model_counts(rows)
  expect select(shapes, "#legend text").all(entry => entry.anchor().y + 18.0 < counts.anchor().y)
}

test "each slope has one mark, which tells its row" (
  paper: PaperPlan,
  ant: AntPlan,
  reach: SmallReach,
) {
  check_marks(paper.build(), ant, reach)
}

// From this point, the ant often hits a corner or comes back mirrored.
test "each slope's mark tells its row, on every gluing of one sheet" {
  for paper in every_paper(1) {
    check_marks(paper, AntPlan { sheet_pick: 0, x: (1, 3), y: (1, 1), rise: 0, run: 1 }, 3)
  }
}

test "the map is still, and has the title, the sheets and the start" (
  plan: PaperPlan,
  ant: AntPlan,
) {
  paper = plan.build()
  scene = survey_scene_of(paper, ant)
  svg = draw(Survey.new(scene, 1))
  expect not svg.contains("<animate")

  shapes = Picture.read(svg).still()
  (title, facts) = surface_lines(paper, scene.ant.sheet)
  expect select(shapes, "title")[0].text == title
  expect select(shapes, "text")[..2].map(shape => shape.text) == [title, facts]

  // drawn_paper.tests checks the animation's seams and labels.
  walk = Picture.read(animation.draw(scene_of(paper, ant)).svg).still()
  for part in ["#sheets .label text"]
      + List.filled_by(paper.names.size, sheet => "#sheets #sheet{sheet}") {
    expect select(shapes, part).map(shape => (shape.tag, shape.text))
      == select(walk, part).map(shape => (shape.tag, shape.text))
  }

  names = select(shapes, "#sheets .name")
  expect names.map(name => name.text) == paper.names
  [start] = select(shapes, "#sheets .start") else panic("there's one start")
  expect start.tag == sample_for(shapes, "starting point").tag
  at = names[scene.ant.sheet].sheet_point(scene.ant.x.to_float(), scene.ant.y.to_float())
  expect is_near(start.center(), at)
}

fn band_map(reach: Int) -> List<Shape> {
  band = parse_survey("sheets A\nglue A.right A.left twist\nant A at 1/2 1/2")
  Picture.read(draw(Survey.new(band, reach))).still()
}

test "each ending has its own color and its own shape" {
  shapes = band_map(1)
  samples = ModelEnding.all.map(ending => sample_for(shapes, meaning_of(ending)))
  expect Set.of(samples.map(sample => "{sample.attribute("fill")}")).size == 3
  expect samples.map(sample => numbers_in(sample.tag.get("points") else "").size / 2) == [0, 3, 4]
}

test "the run goes right and the rise up, from 0 in the middle, and marks are apart" {
  reach = each(1, 5, 6, 12, 13, 29, 50)
  shapes = select(band_map(reach), "#slopes")
  zero = select(shapes, ".origin text")[0]
  expect zero.text == "0"
  expect is_near(zero.center(), Point { x: tick(shapes, "run", 0).x, y: tick(shapes, "rise", 0).y })
  for axis in select(shapes, ".axis").map(axis => numbers_in(axis.attribute("points"))) {
    expect is_near(zero.center(), Point {
      x: (axis[0] + axis[2]) / 2.0,
      y: (axis[1] + axis[3]) / 2.0,
    })
  }

  [run_name, rise_name] = select(shapes, ".tick .title") else panic("each axis has a name")
  expect run_name.text == "run" and run_name.anchor().y == zero.center().y
  expect rise_name.text == "rise" and rise_name.anchor().x == zero.center().x

  // A ring reaches furthest. The width of its line is in the style sheet, which a browser tests.
  marks = groups_in(select(shapes, ".mark"))
  ring = select(shapes, ".ring")[0]
  pitch = marks[0][0].center().x - zero.center().x
  expect pitch > 2.0 * (numbers_in(ring.attribute("r"))[0] + 1.1) * ring.to_page.a
  for mark in marks {
    [rise, run] = numbers_in(mark[0].text.cut(' ').0) else panic("a row begins with its slope")
    expected = Point { x: zero.center().x + run * pitch, y: zero.center().y - rise * pitch }
    expect mark[0].center().distance_to(expected) < 0.02 * F64(reach)
    expect mark.any(part => part.tag.name == "text") == (reach <= 5)
  }
}
