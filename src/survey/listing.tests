import /src/samples { AntPlan, PaperPlan, every_paper, survey_scene_of }
import /src/scene { parse_survey }
import /src/story_model { surface_lines }
import ./survey_model { SmallReach, model_counts, model_rows, model_shortest }

fn told(survey: Survey) -> List<Text> {
  var lines = List<Text>()
  tell(survey, line => lines.push(line))
  lines
}

fn check_against_model(paper: Paper, plan: AntPlan, reach: SmallReach) {
  var pieces = List<(Text, Text)>(), expected = List<Text>()
  for sheet in 0..paper.names.size { pieces.push_unique(surface_lines(paper, sheet)) }
  for (title, facts) in pieces { expected.append(["{title}.", facts]) }

  (ant, rows) = (plan.build(paper), model_rows(paper, plan, reach))
  place = "S{ant.sheet} at ({ant.x.at}, {ant.y.at})"
  expected.append(["", "The ant starts on {place}, with each of {rows.size} slopes."])
  expected.append(rows.map(row => row.line))
  expected.append(["", model_counts(rows), model_shortest(rows)])
  expect told(Survey.new(survey_scene_of(paper, plan), reach)) == expected
}

test "the whole listing is the slow models'" (paper: PaperPlan, ant: AntPlan, reach: SmallReach) {
  check_against_model(paper.build(), ant, reach)
}

// From these points, the ant often hits a corner or passes its start.
test "the whole listing is the slow models', on every gluing of one sheet" {
  (x, y) = (each((1, 1), (1, 2), (1, 3)), each((1, 1), (2, 1), (2, 2)))
  for paper in every_paper(1) {
    check_against_model(paper, AntPlan { sheet_pick: 0, x, y, rise: 0, run: 1 }, 4)
  }
}

test "counts have thousands commas, and lengths have none" {
  var ring = "ant 0 at 1/2 1/2"
  for sheet in 0..1001 {
    ring.add("\nsheets {sheet}\nglue {sheet}.right {(sheet + 1) % 1001}.left twist")
  }

  lines = told(Survey.new(parse_survey(ring), 50))
  expect lines[3] == "The ant starts on 0 at (1/2, 1/2), with each of 6,192 slopes."
  expect lines[4] == "0/1 closes: 2,002 crossings, length 2002, back mirrored after 1,001 crossings"

  // From the middle, the ant hits a corner if its rise is ±1 and its run is odd.
  expect lines.last_items(2) == [
    "Closed: 2. Corner: 100. Free edge: 6,090. Back mirrored: 2.",
    "The shortest closed path has length 2002, with slopes 0/1, 0/-1.",
  ]
}
