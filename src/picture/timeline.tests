import /src/samples { ant_at, one_sheet }
import /src/walk { Walk }

fn timeline_on_band(home: Ant) -> Timeline {
  var walk = Walk.new(home)
  Timeline.new(walk.first_legs(one_sheet([(:left, :right, true)])))
}

test "each leg takes time in proportion to its length" {
  timeline = timeline_on_band(ant_at((1, 4), (1, 3), (0, 1)))
  expect [timeline.span(0), timeline.span(1), timeline.span(2)]
    == [(0.0, 0.75), (0.75, 1.75), (1.75, 2.0)]
  expect timeline.show_during([(0.75, 1.75)])
    .text()
    .contains("keyTimes='0;0.2857143;0.5306122' dur='9.8s'")
}

test "a walk that's too short for a float still has times" {
  nearly_one = (999_999_999_999_999_999, 1_000_000_000_000_000_000)
  timeline = timeline_on_band(ant_at((1, 2), nearly_one, (1, 0)))
  expect timeline.show_after(timeline.length).text().contains("keyTimes='0;0.2' dur='5s'")
}
