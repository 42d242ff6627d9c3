// Tries every slope from one starting point.
import /src/ant { Ant, Heading }
import /src/scene { SurveyScene, Start }
import ./length { Length, shorter_is_transitive }
import ./row { Row }
import ./slopes { Reach, comes_before, is_surveyed, slopes_within }

pub data Survey { scene: SurveyScene, reach: Reach, rows: List<Row> }

// One of the slopes would be refused by itself.
pub type TooLarge {}

// This is the ant that a description with this slope would have.
fn ant_with(start: Start, slope: Heading) -> Ant? {
  Ant.place(start.sheet, start.x, start.y, slope)
}

pub fn Survey.new(take scene: SurveyScene, reach: Reach) -> Survey {
  require scene.ant.x.is_inside(), scene.ant.y.is_inside()
  claim terminates
  claim fails == any slope: Heading {
    is_surveyed(slope, reach) and ant_with(scene.ant, slope) is none
  }

  claim if succeeds { identical(result.scene, scene) and result.reach == reach }

  // It has each of its slopes exactly once, in order.
  claim if succeeds {
    every slope: Heading {
      result.rows.any(row => row.slope() == slope) == is_surveyed(slope, reach)
    }
  }

  claim if succeeds { result.rows.all_distinct(row => row.slope()) }
  claim if succeeds {
    result.rows.sorted((first, second) => comes_before(first.slope(), second.slope()))
  }

  // Each row tells the walk that its slope would have alone.
  claim if succeeds {
    every row in result.rows {
      ant_with(scene.ant, row.slope()) == row.home and row.is_right(scene.paper)
    }
  }

  // All of the ants are placed first, so that a refusal doesn't wait for long walks.
  ants = slopes_within(reach).map(slope => ant_with(scene.ant, slope) else fail TooLarge {})
  rows = ants.map(ant => Row.follow(scene.paper, ant))
  Survey { scene, reach, rows }
}

// The length of the shortest closed path, or none if no path closes.
pub fn shortest_closed(rows: [Row]) -> Length? {
  claim (result is none) == every row in rows { row.ending is not :closed }
  claim if result is some(shortest) {
    (any row in rows { row.ending is :closed and row.length == shortest }) and every row in rows {
      if row.ending is :closed { not row.length.is_below(shortest) }
    }
  }

  var best: Length? = none
  for done, row in rows {
    invariant (best is none) == every each in rows[..done] { each.ending is not :closed }
    invariant if best is some(shortest) {
      (any each in rows[..done] { each.ending is :closed and each.length == shortest })
        and every each in rows[..done] {
          if each.ending is :closed { not each.length.is_below(shortest) }
        }
    }

    if row.ending is not :closed { continue }
    if best is some(shortest) {
      if not row.length.is_shorter_than(shortest) { continue }
      prove every each in rows[..done] {
        if each.length.is_below(row.length) { each.length.is_below(shortest) }
      } by {
        shorter_is_transitive(each.length, row.length, shortest)
      }
    }

    best = row.length
  }

  best
}

// The rows that close within this length. For the shortest length, those are the ones that tie.
pub fn closing_within(rows: [Row], length: Length) -> List<Row> {
  claim result == rows.filter(row => row.ending is :closed and not length.is_below(row.length))

  rows.filter(row => row.ending is :closed and not length.is_shorter_than(row.length))
}
