import ./samples { AntPlan, PaperPlan, every_paper, scene_of, simple_ants }
import ./scene
import ./story_model { surface_lines, walk_story }

// The lines that are indented under a crossing.
fn near_repeats(seams: Str, ant: Str) -> List<Text> {
  var lines = List<Text>()
  tell(scene.parse("sheets A\n{seams}\nant A at {ant}"), line => {
    if line.strip_prefix("   It passes its starting point, ") is some(rest) { lines.push(rest) }
  })

  lines
}

test "passing the starting point says what didn't repeat" {
  band = "glue A.left A.right twist"
  expect near_repeats(band, "1/2 1/3 slope 0") == []
  expect near_repeats(band, "1/2 1/2 slope 0") == ["but mirrored, so the path hasn't closed yet."]
  expect near_repeats("glue A.right A.top", "1/3 1/3 slope 0/2")
    == ["but heading another way, so the path hasn't closed yet."]
  expect near_repeats("glue A.right A.top twist", "2/3 1/3 slope 0")
    == ["but mirrored and heading another way, so the path hasn't closed yet."]
}

fn check_against_model(paper: Paper, plan: AntPlan) {
  var pieces = List<(Text, Text)>(), expected = List<Text>()
  for sheet in 0..paper.names.size { pieces.push_unique(surface_lines(paper, sheet)) }
  for (title, facts) in pieces { expected.append(["{title}.", facts]) }

  story = walk_story(paper, plan)
  expected.push("")
  for leg in story.legs {
    expected.push(leg.opening)
    if leg.passing is some(line) { expected.push("   {line}") }
  }

  expected.append(["", story.ending, story.tally])

  var told = List<Text>()
  tell(scene_of(paper, plan), line => told.push(line))
  expect told == expected
}

test "the whole story is the slow models'" (paper_plan: PaperPlan, ant_plan: AntPlan) {
  check_against_model(paper_plan.build(), ant_plan)
}

test "the whole story is the slow models', on every gluing of one sheet" {
  for paper in every_paper(1) {
    for plan in simple_ants() { check_against_model(paper, plan) }
  }
}
