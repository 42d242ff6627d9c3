// The numbers of the crossings can be read, and hide nothing that shows how the paper is glued.
import /src/scene { Scene }
import ./geometry { Point }
import ./page
import ./viewer { Picture, Shape, numbers_in, select }

fn views_of(described: Scene) -> [List<Shape>; 2] {
  shapes = Picture.read(page.draw(described).svg).still()
  [select(shapes, "#sheets"), select(shapes, "#unrolled")]
}

// The radius includes the outline.
data Disc { count: Int, center: Point, radius: F64 }

fn discs_in(view: [Shape]) -> List<Disc> {
  (circles, texts) = (select(view, ".badge circle"), select(view, ".badge text"))
  List.filled_by(circles.size, index => Disc {
    count: texts[index].text.to_int() else panic("a badge holds a number"),
    center: circles[index].to_page.apply(0.0, 0.0),
    radius: numbers_in(circles[index].attribute("r"))[0] + 0.5,
  })
}

fn gap(first: Point, second: Point) -> F64 { (first.x - second.x).hypot(first.y - second.y) }

// Whether it reaches into the upright rectangle that has these opposite corners.
fn Disc.covers(self, first: Point, last: Point) -> Bool {
  nearest = Point {
    x: @center.x.clamp(min(first.x, last.x), max(first.x, last.x)),
    y: @center.y.clamp(min(first.y, last.y), max(first.y, last.y)),
  }

  gap(@center, nearest) < @radius - 0.04
}

// The corners of a rectangle around each arrowhead and each label. No letter is wider than its
// size.
fn markings_in(view: [Shape]) -> List<(Point, Point)> {
  var corners = List<(Point, Point)>()
  for path in select(view, "path") {
    if path.marks.has("#ant") or path.tag.get("fill") is none { continue }
    for head in numbers_in(path.attribute("d")).chunks(5) {
      corners.push((path.to_page.apply(head[0], head[3]), path.to_page.apply(head[2], head[4])))
    }
  }

  for label in select(view, ".label text") {
    size = numbers_in(label.attribute("font-size"))[0]
    (x, y) = (0.5 * size * F64(label.text.char_count()), 0.6 * size)
    corners.push((label.to_page.apply(-x, -y), label.to_page.apply(x, y)))
  }

  corners
}

fn check_nothing_is_covered(view: [Shape]) {
  (discs, markings) = (discs_in(view), markings_in(view))
  for index, disc in discs {
    for other in discs[..index] {
      expect gap(disc.center, other.center) > disc.radius + other.radius - 0.04
    }

    for (first, last) in markings { expect not disc.covers(first, last) }
  }

  // The numbers come last, so that no trail, ant or ring lies over them.
  if view.find_where(shape => shape.marks.has(".badge")) is some(first) {
    expect view[first..].all(
      shape => shape.marks.has(".badge") or shape.tag.name is "g" | "animate"
    )
  }
}

const examples = embed "../../examples/"

const four_on_a_point =
  "sheets A\nglue A.bottom A.right\nglue A.left A.top twist\nant A at 1/3 1/6 slope 1/-1"

test "the examples keep all of their numbers, and so does a walk with four on one point" {
  descriptions = examples.map(((_, bytes)) => bytes.utf8_lossy()) + [four_on_a_point]
  [sheets, unrolled] = views_of(scene.parse(descriptions[each(0..descriptions.size)]))
  crossings = select(unrolled, "polyline .route").size - 1
  expect discs_in(sheets).size == 2 * crossings and discs_in(unrolled).size == crossings
  check_nothing_is_covered(sheets)
  check_nothing_is_covered(unrolled)
}
