// The numbers of the crossings can be read, and hide nothing that shows how the paper is glued.
import /src/samples { AntPlan, PaperPlan, every_paper, scene_of, shuffled_paper }
import /src/scene { WalkScene }
import ./animation
import ./geometry { Point }
import ./viewer { Picture, Shape, faces_in, is_near, numbers_in, select }

fn views_of(described: WalkScene) -> [List<Shape>; 2] {
  shapes = Picture.read(animation.draw(described).svg).still()
  [select(shapes, "#sheets"), select(shapes, "#unrolled")]
}

// The radius includes the outline.
data Disc { count: Int, center: Point, radius: F64 }

fn discs_in(view: [Shape]) -> List<Disc> {
  (circles, texts) = (select(view, ".badge circle"), select(view, ".badge text"))
  List.filled_by(circles.size, index => Disc {
    count: texts[index].text.to_int() else panic("a badge holds a number"),
    center: circles[index].to_page.apply(0.0, 0.0),
    radius: numbers_in(circles[index].attribute("r"))[0] + 0.5,
  })
}

fn gap(first: Point, second: Point) -> F64 { (first.x - second.x).hypot(first.y - second.y) }

// Whether it reaches into the upright rectangle that has these opposite corners.
fn Disc.covers(self, first: Point, last: Point) -> Bool {
  nearest = Point {
    x: @center.x.clamp(min(first.x, last.x), max(first.x, last.x)),
    y: @center.y.clamp(min(first.y, last.y), max(first.y, last.y)),
  }

  gap(@center, nearest) < @radius - 0.04
}

// The corners of a rectangle around each arrowhead and each label. No letter is wider than its
// size.
fn markings_in(view: [Shape]) -> List<(Point, Point)> {
  var corners = List<(Point, Point)>()
  for path in select(view, "path") {
    if path.marks.has("#ant") or path.tag.get("fill") is none { continue }
    for head in numbers_in(path.attribute("d")).chunks(5) {
      corners.push((path.to_page.apply(head[0], head[3]), path.to_page.apply(head[2], head[4])))
    }
  }

  for label in select(view, ".label text") {
    size = numbers_in(label.attribute("font-size"))[0]
    (x, y) = (0.5 * size * F64(label.text.char_count()), 0.6 * size)
    corners.push((label.to_page.apply(-x, -y), label.to_page.apply(x, y)))
  }

  corners
}

fn check_nothing_is_covered(view: [Shape]) {
  (discs, markings) = (discs_in(view), markings_in(view))
  for index, disc in discs {
    for other in discs[..index] {
      expect gap(disc.center, other.center) > disc.radius + other.radius - 0.04
    }

    for (first, last) in markings { expect not disc.covers(first, last) }
  }

  // The numbers come last, so that no trail, ant or ring lies over them.
  if view.find_where(shape => shape.marks.has(".badge")) is some(first) {
    expect view[first..].all(shape => shape.marks.has(".badge"))
  }
}

// Where each number belongs, in the order that they're drawn: where the ant reappears, and then on
// the sheets, where it left. drawn_walk.tests checks the routes against the model.
fn crossing_points(view: [Shape]) -> List<Point> {
  routes = select(view, "polyline .route").map(route => numbers_in(route.attribute("points")))
  var points = List<Point>()
  for next in 1..routes.size {
    points.push(Point { x: routes[next][0], y: routes[next][1] })
    if view[0].marks.has("#sheets") {
      points.push(Point { x: routes[next - 1][2], y: routes[next - 1][3] })
    }
  }

  points
}

fn check_each_is_beside_its_crossing(discs: [Disc], points: [Point]) {
  expect discs.size == points.size
  for index, disc in discs {
    distance = gap(disc.center, points[index])
    expect points.all(point => gap(disc.center, point) > distance - 0.04)

    // Those that share its point touch one another, and rise to the right or downward.
    var row = List<Disc>()
    for other, point in points {
      if gap(point, points[index]) < 0.02 { row.push(discs[other]) }
    }

    (first, last) = (row[0].center, row[row.size - 1].center)
    expect row.map(each => each.count).is_sorted()
    expect [(1.0, 0.0), (0.0, 1.0)].any(((x, y)) => {
      along = 2.0 * disc.radius * F64(row.count(each => each.count < disc.count))
      is_near(disc.center, Point { x: first.x + x * along, y: first.y + y * along })
    })

    middle = Point { x: (first.x + last.x) / 2.0, y: (first.y + last.y) / 2.0 }
    expect gap(middle, points[index]) < 36.04
  }
}

// A view has all of its numbers or none, and has them if its crossings are plainly far enough
// apart.
fn check_numbers(described: WalkScene) {
  for view in views_of(described) {
    (discs, points) = (discs_in(view), crossing_points(view))
    if discs.is_empty() {
      sheet = faces_in(view)[0]
      has_room = select(view, "polyline .route").size - 1 <= 24
        and sheet.sheet_width() >= 80.0
        and points.all(point => {
          sharing = points.count(other => gap(point, other) < 0.02)
          sharing <= 2 and points.count(other => gap(point, other) < 30.0 * F64(sharing)) == sharing
        })

      expect points.is_empty() or not has_room
    } else {
      check_nothing_is_covered(view)
      check_each_is_beside_its_crossing(discs, points)
    }
  }
}

test "each number is beside its crossing, and covers nothing" (paper: PaperPlan, ant: AntPlan) {
  check_numbers(scene_of(paper.build(), ant))
}

// On these walks, many crossings share a point or fall on an arrow.
test "each number is beside its crossing and covers nothing, on every gluing of one sheet" {
  (rise, run) = each((0, 1), (1, -1), (2, 1))
  y = each((1, 1), (1, 5))
  for paper in every_paper(1) {
    check_numbers(scene_of(paper, AntPlan { sheet_pick: 0, x: (1, 2), y, rise, run }))
  }
}

test "each number is beside its crossing and covers nothing, with arrows of two and three heads" {
  paper = shuffled_paper(10, 20, u32(each(0..20)))
  ant = AntPlan { sheet_pick: 0, x: (1, 2), y: each((1, 1), (2, 3)), rise: 0, run: 1 }
  check_numbers(scene_of(paper, ant))
}

const examples = embed "../../examples/"

const four_on_a_point =
  "sheets A\nglue A.bottom A.right\nglue A.left A.top twist\nant A at 1/3 1/6 slope 1/-1"

test "the examples keep all of their numbers, and so does a walk with four on one point" {
  descriptions = examples.map(((_, bytes)) => bytes.utf8_lossy()) + [four_on_a_point]
  described = scene.parse_walk(descriptions[each(0..descriptions.size)])
  expect views_of(described).all(view => not discs_in(view).is_empty())
  check_numbers(described)
}

test "numbers make way for each other in a crowded corner" {
  described = scene.parse_walk("""
    sheets A B C
    glue B.right C.right
    glue B.top B.bottom twist
    glue C.top C.left twist
    glue A.top C.bottom twist
    glue A.bottom A.right
    ant A at 5/7 7/9 slope -4/2
    """)
  expect views_of(described).map(view => discs_in(view).size) == [12, 6]
  check_numbers(described)
}

test "a view that hasn't room for all of its numbers has none, and the other keeps its own" {
  described = scene.parse_walk("sheets A\nglue A.right A.left\nant A at 1/2 9/10 slope 1/100")
  expect views_of(described).map(view => discs_in(view).size) == [0, 10]
  check_numbers(described)
}
