// Numbers the crossings of one view. Lengths are in pixels, since a badge is always the same size.
import markup
import /src/ant { Ant }
import /src/paper { Paper }
import /src/walk { Leg }
import ./geometry { Placement, Point, Rect }
import ./sheets
import ./timeline { Timeline }
import ./trail { Layout, handedness, on_page }

const smallest_numbered_scale = 45.0
const most_numbered_crossings = 24

const radius = 8.5              // This includes the outline.
const clearance = radius + 1.0  // From a badge's center to an arrow, and if it can, to an edge.

// The badges of one row touch, so this gap shows where the row ends.
const between_rows = 3.0

// The middle of a row is at most this far from its crossing.
const reach = 36

// A number to be set beside the point `at`. It's best on `sheet`, and has to be within `room`.
data Badge { count: Int, ant: Ant, at: Point, sheet: Rect, room: Rect }

// Numbers each crossing where the ant reappears, and if the sheets are apart, where it leaves.
// If there isn't room for all of the numbers, there are none.
pub fn draw(
  paper: Paper,
  legs: [Leg],
  placements: [Placement],
  layout: Layout,
  timeline: Timeline,
) -> List<Html> {
  if placements[0].scale() < smallest_numbered_scale or legs.size - 1 > most_numbered_crossings {
    return []
  }

  var badges = List<Badge>(), arrows = List<Rect>()
  for index, leg in legs {
    arrows.append(sheets.arrow_bounds(paper, leg.start.sheet, placements[index]))
    if index > 0 { badges.append(badges_of(index, legs, placements, layout)) }
  }

  centers = arrange(badges, arrows) else return []
  List.filled_by(badges.size, index => {
    badge = badges[index]
    """
      <g class="badge {handedness(badge.ant)}" transform="translate({centers[index].text()})">
      {timeline.show_after(timeline.leg_starts[badge.count])}
      <circle r="8"/><text y="3.6">{badge.count}</text></g>

      """
  })
}

fn badges_of(count: Size, legs: [Leg], placements: [Placement], layout: Layout) -> List<Badge> {
  (before, after) = (placements[count - 1], placements[count])
  arrival = Badge.on(after, count, legs[count].start)
  departure = Badge.on(before, count, legs[count - 1].end)
  match layout {
    :apart => [arrival, departure]

    // The earlier sheet is the better one, since the ant comes to rest on the last.
    :joined => [
      Badge { ..arrival, sheet: departure.sheet, room: arrival.room.union(departure.room) },
    ]
  }
}

fn Badge.on(placement: Placement, count: Int, ant: Ant) -> Badge {
  Badge {
    count,
    ant,
    at: on_page(ant, placement),
    sheet: placement.around(0.5, 0.5, 0.5, 0.5),
    room: sheets.within_labels(placement),
  }
}

// The center of each badge, or none if they don't all fit. Those that share a point make one row.
fn arrange(badges: [Badge], arrows: [Rect]) -> List<Point>? {
  indexes: List<Size> = List.filled_by(badges.size, index => index)
  var rows = indexes.group_by(index => badges[index].at.text()).values()
  var crowd = Crowd { arrows, crossings: rows.map(row => badges[row[0]].at) }
  var centers = badges.map(badge => badge.at), done = 0, fresh_starts = 0
  while rows.get(done) is some(row) {
    if crowd.find_row(badges[row[0]], row.size) is some(placed) {
      for place, index in row { centers[index] = placed[place] }
      crowd.taken.extend(placed)
      done += 1
      continue
    }

    // Others may have taken its only spot, so start again with this row first.
    if done == 0 or fresh_starts == rows.size { return none }
    stuck = rows.remove(done)
    rows.insert(0, stuck)
    crowd.taken.clear()
    done = 0
    fresh_starts += 1
  }

  centers
}

// From one badge of a row to the next.
const across = Point { x: 2.0 * radius, y: 0.0 }
const down = Point { x: 0.0, y: 2.0 * radius }

// What a badge has to keep away from. `taken` has the centers of those that are already placed.
data Crowd { arrows: [Rect], crossings: List<Point>, taken: List<Point> = [] }

// The centers of a row that begins with this badge, as near as it fits to just inside the sheet.
// It only runs downward if it doesn't fit across.
fn Crowd.find_row(self, badge: Badge, size: Size) -> List<Point>? {
  half = F64(size - 1) / 2.0
  middles = offsets.map(offset => badge.at.plus(offset))
  for step in [across, down] {
    inside = badge.sheet.inset(clearance + half * step.x, clearance + half * step.y)
    best = inside.nearest(badge.at)
    for middle in middles.sorted_by(each => each.distance_to(best)) {
      row = List.filled_by(size, place => middle.plus(step, times: F64(place) - half))
      if row.all(center => @has_room(badge, center)) { return row }
    }
  }

  none
}

const offsets = offsets_within_reach()

fn offsets_within_reach() -> List<Point> {
  var found = List<Point>()
  for y in -reach..=reach by 2 {
    for x in -reach..=reach by 2 {
      if x * x + y * y <= reach * reach { found.push(Point { x: F64(x), y: F64(y) }) }
    }
  }

  found
}

// A number that was nearer to another crossing would be taken for that one's.
fn Crowd.has_room(self, badge: Badge, center: Point) -> Bool {
  distance = center.distance_to(badge.at)
  badge.room.inset(radius, radius).nearest(center) == center
    and @taken.all(other => center.distance_to(other) >= 2.0 * radius + between_rows)
    and @crossings.all(crossing => center.distance_to(crossing) >= distance)
    and @arrows.all(arrow => center.distance_to(arrow.nearest(center)) >= clearance)
}
