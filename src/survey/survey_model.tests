// What a survey should say, worked out from the slow model of each slope's walk.
import math { tau }
import /src/model { ModelEnding, ModelWalk, model_walk }
import /src/paper { Paper }
import /src/samples { AntPlan }
import /src/story_model { counted, on_edge }

// The model takes no steeper slopes.
pub type SmallReach = Int where 1 <= it <= 5

pub data ModelRow {
  rise: Int,
  run: Int,
  ending: ModelEnding,
  is_back_mirrored: Bool,
  length: Text,
  distance: F64,
  line: Text,
}

// The plan's own slope isn't used.
pub fn model_rows(paper: Paper, plan: AntPlan, reach: SmallReach) -> List<ModelRow> {
  var rows = List<ModelRow>()
  for rise in -reach..=reach {
    for run in -reach..=reach {
      if [2, 3, 5].any(prime => rise % prime == 0 and run % prime == 0) { continue }
      rows.push(model_row(paper, AntPlan { ..plan, rise, run }))
    }
  }

  rows.sorted_by(row => F64(row.rise).atan2(F64(row.run)) + if row.rise < 0 { tau } else { 0.0 })
}

fn model_row(paper: Paper, plan: AntPlan) -> ModelRow {
  walk = model_walk(paper, plan)
  end = walk.legs[walk.legs.size - 1].end
  ending: Text = match walk.ending {
    :closed => "closes"
    :free_edge => "stops on {on_edge(paper, end, width: none)}"
    :corner => "stops at the {if end.y.numerator > 0 { "top" } else { "bottom" }}"
      + " {if end.x.numerator > 0 { "right" } else { "left" }} corner of {paper.names[end.sheet]}"
  }

  crossings = counted(walk.legs.size - 1, "crossing", "crossings")
  (length, distance) = measure(walk)
  var line = "{plan.rise}/{plan.run} {ending}: {crossings}, length {length}"
  first_pass = walk.legs.find_where(leg => leg.passing is some(ant) and ant.is_mirrored)
  if first_pass is some(index) {
    line.add(", back mirrored after {counted(index, "crossing", "crossings")}")
  }

  if walk.ending is not :closed and end.is_mirrored { line.add(", ends mirrored") }
  ModelRow {
    rise: plan.rise,
    run: plan.run,
    ending: walk.ending,
    is_back_mirrored: first_pass is not none,
    length,
    distance,
    line,
  }
}

// Each leg is measured by Pythagoras, as a whole number times a root that's the same for them all.
fn measure(walk: ModelWalk) -> (Text, F64) {
  home = walk.legs[0].start
  var radicand = home.rise * home.rise + home.run * home.run, top = 0
  for root in 2..=7 {
    while radicand % (root * root) == 0 { radicand /= root * root }
  }

  for leg in walk.legs {
    square = (leg.end.x.numerator - leg.start.x.numerator).pow(2)
      + (leg.end.y.numerator - leg.start.y.numerator).pow(2)
    whole = (square / radicand).isqrt()
    expect whole * whole * radicand == square
    top += whole
  }

  common = top.gcd(home.x.denominator)
  (numerator, denominator) = (top / common, home.x.denominator / common)
  var text = "{numerator}"
  if denominator > 1 { text.add("/{denominator}") }
  if radicand > 1 {
    if denominator > 1 { text = "({text})" }
    if text == "1" { text = "" }
    text.add("√{radicand}")
  }

  (text, F64(numerator) / F64(denominator) * F64(radicand).sqrt())
}

pub fn model_counts(rows: [ModelRow]) -> Text {
  counts = ModelEnding.all.map(ending => rows.count(row => row.ending == ending))
  "Closed: {counts[0]}. Corner: {counts[1]}. Free edge: {counts[2]}."
    + " Back mirrored: {rows.count(row => row.is_back_mirrored)}."
}

pub fn model_shortest(rows: [ModelRow]) -> Text {
  closed = rows.filter(row => row.ending is :closed)
  best = closed.min_by(row => row.distance) else return "No path closes."
  ties = closed.filter(row => row.length == best.length).map(row => "{row.rise}/{row.run}")
  expect ties.size > 1
  "The shortest closed path has length {best.length}, with slopes {ties.join(", ")}."
}
