import ./samples { AntPlan, PaperPlan, every_paper, scene_of, simple_ants }
import ./scene
import ./story_model { surface_lines, walk_story }

// The lines that are indented under a crossing.
fn near_repeats(seams: Str, ant: Str) -> List<Text> {
  var lines = List<Text>()
  tell(scene.parse_walk("sheets A\n{seams}\nant A at {ant}"), none, line => {
    if line.strip_prefix("   It passes its starting point, ") is some(rest) { lines.push(rest) }
  })

  lines
}

test "passing the starting point says what didn't repeat" {
  band = "glue A.left A.right twist"
  expect near_repeats(band, "1/2 1/3 slope 0") == []
  expect near_repeats(band, "1/2 1/2 slope 0") == ["but mirrored, so the path hasn't closed yet."]
  expect near_repeats("glue A.right A.top", "1/3 1/3 slope 0/2")
    == ["but heading another way, so the path hasn't closed yet."]
  expect near_repeats("glue A.right A.top twist", "2/3 1/3 slope 0")
    == ["but mirrored and heading another way, so the path hasn't closed yet."]
}

fn told_lines(described: WalkScene, width: Width?) -> List<Text> {
  var lines = List<Text>()
  tell(described, width, line => lines.push(line))
  lines
}

fn check_against_model(paper: Paper, plan: AntPlan, width: Width? = none) {
  var pieces = List<(Text, Text)>(), expected = List<Text>()
  for sheet in 0..paper.names.size { pieces.push_unique(surface_lines(paper, sheet)) }
  for (title, facts) in pieces { expected.append(["{title}.", facts]) }

  story = walk_story(paper, plan, width)
  expected.push("")
  if width is some(millimeters) { expected.push("Each sheet is {millimeters} mm wide.") }
  for leg in story.legs {
    expected.push(leg.opening)
    if leg.passing is some(line) { expected.push("   {line}") }
  }

  expected.append(["", story.ending, story.tally])
  expect told_lines(scene_of(paper, plan), width) == expected
}

test "the whole story is the slow models'" (paper_plan: PaperPlan, ant_plan: AntPlan) {
  check_against_model(paper_plan.build(), ant_plan)
}

test "the whole story is the slow models', on every gluing of one sheet" {
  for paper in every_paper(1) {
    for plan in simple_ants() { check_against_model(paper, plan) }
  }
}

test "the whole story in millimeters is the slow models'" (
  paper_plan: PaperPlan,
  ant_plan: AntPlan,
  width: Width,
) {
  check_against_model(paper_plan.build(), ant_plan, width)
}

// Each place follows an " at ", and lasts until the sentence goes on.
fn without_places(line: Str) -> Text {
  var kept = ""
  for index, piece in line.split_text(" at ").list() {
    is_place = index > 0 and piece[0] is '0'..='9' | '('
    next = [" and ", ", with ", ": "].filter_map(words => piece.find_bytes(words)).min()
    kept.add(if is_place and next is some(end) { piece[end..] } else { piece })
  }

  kept
}

expect without_places(
  "1. It leaves A.top at 6 1/4 mm and reappears on B.top at 1/2, with slope 1/2."
) == "1. It leaves A.top and reappears on B.top, with slope 1/2."

test "the width changes nothing about the walk but how its places are written" (
  paper_plan: PaperPlan,
  ant_plan: AntPlan,
  width: Width,
) {
  described = scene_of(paper_plan.build(), ant_plan)
  measured = told_lines(described, width).filter(line => not line.starts_with("Each sheet is"))
  expect measured.map(line => without_places(line))
    == told_lines(described, none).map(line => without_places(line))
}
