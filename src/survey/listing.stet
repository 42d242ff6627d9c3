// Tells a survey in words. The map uses the same sentences.
import io
import /src/paper { Paper }
import /src/report
import ./row { Row }
import ./survey { Survey, closing_within, shortest_closed }

pub fn tell(survey: Survey, say: fn(Str) fails io.Error) {
  report.tell_surfaces(survey.scene.paper, say)
  say("")
  say(start_sentence(survey))
  for row in survey.rows { say(row_line(survey.scene.paper, row)) }
  say("")
  say(counts_line(survey.rows))
  say(shortest_sentence(survey.rows))
}

pub fn start_sentence(survey: Survey) -> Text {
  start = survey.scene.ant
  "The ant starts on {survey.scene.paper.names[start.sheet]} at ({start.x}, {start.y}),"
    + " with each of {survey.rows.size.with_commas()} slopes."
}

pub fn slope_name(row: Row) -> Text { "{row.slope().rise}/{row.slope().run}" }

pub fn row_line(paper: Paper, row: Row) -> Text {
  ending: Text = match row.ending {
    :closed => "closes"
    :corner(corner) => "stops at {report.corner_name(paper, row.end.sheet, corner)}"
    :free_edge(side) => "stops on {report.place_on_edge(paper, row.end, side, width: none)}"
  }

  var line =
    "{slope_name(row)} {ending}: {row.crossings.with_noun("crossing")}, length {row.length}"
  if row.back_mirrored_after is some(crossings) {
    line.add(", back mirrored after {crossings.with_noun("crossing")}")
  }

  if row.end.is_mirrored { line.add(", ends mirrored") }
  line
}

pub fn counts_line(rows: [Row]) -> Text {
  closed = rows.count(row => row.ending is :closed)
  corner = rows.count(row => row.ending is :corner(_))
  free_edge = rows.count(row => row.ending is :free_edge(_))
  mirrored = rows.count(row => row.back_mirrored_after is not none)
  "Closed: {closed.with_commas()}. Corner: {corner.with_commas()}."
    + " Free edge: {free_edge.with_commas()}. Back mirrored: {mirrored.with_commas()}."
}

// A path that closes does so backward too, so there are always several slopes.
fn shortest_sentence(rows: [Row]) -> Text {
  length = shortest_closed(rows) else return "No path closes."
  slopes = closing_within(rows, length).map(row => slope_name(row))
  "The shortest closed path has length {length}, with slopes {slopes.join(", ")}."
}
