// Reads an SVG back as a viewer would, so that tests can ask what is shown, and where on the page.
import html { Tag }
import html/editing
import ./geometry { Point }

// An SVG transform: where the two unit vectors go, and where the origin goes.
pub data Matrix {
  a: F64 = 1.0,
  b: F64 = 0.0,
  c: F64 = 0.0,
  d: F64 = 1.0,
  e: F64 = 0.0,
  f: F64 = 0.0,
}

pub fn Matrix.apply(self, x: F64, y: F64) -> Point {
  Point { x: @a * x + @c * y + @e, y: @b * x + @d * y + @f }
}

pub fn Matrix.is_reflection(self) -> Bool { @a * @d < @b * @c }

fn Matrix.times(self, inner: Matrix) -> Matrix {
  origin = @apply(inner.e, inner.f)
  Matrix {
    a: @a * inner.a + @c * inner.b,
    b: @b * inner.a + @d * inner.b,
    c: @a * inner.c + @c * inner.d,
    d: @b * inner.c + @d * inner.d,
    e: origin.x,
    f: origin.y,
  }
}

const separators = ascii_set_where(c => c is not '0'..='9' | '.' | '-')

pub fn numbers_in(text: Str) -> List<F64> {
  text.split_in(separators).filter_map(word => word.to_float())
}

fn parse_transform(text: Str) -> Matrix {
  var whole = Matrix {}
  for step in text.split(')') {
    if step.is_blank() { continue }
    whole = whole.times(match (step.cut('(').0.trim(), numbers_in(step)[..]) {
      ("matrix", [a, b, c, d, e, f]) => Matrix { a, b, c, d, e, f }
      ("translate", [e, f]) => Matrix { e, f }
      ("scale", [a]) => Matrix { a, d: a }
      ("scale", [a, d]) => Matrix { a, d }
      ("rotate", [degrees]) => {
        (cos, sin) = (degrees.to_radians().cos(), degrees.to_radians().sin())
        Matrix { a: cos, b: sin, c: -sin, d: cos }
      }
      else => panic("an unknown transform")
    })
  }

  whole
}

data Element { tag: Tag, text: Text = "", children: List<Size> = [] }

// The first element is the `svg`.
pub type Picture { elements: List<Element> = [], by_id: Map<Text, Size> = Map() }

pub fn Picture.read(svg: Str) -> Picture {
  var picture = Picture {}, open = List<Size>()
  for token in html.tokens(svg) {
    match token {
      :start(tag) => {
        index = picture.elements.size
        if open.last() is some(parent) { picture.elements[parent].children.push(index) }
        if tag.get("id") is some(id) {
          expect not picture.by_id.has(id)
          picture.by_id[id] = index
        }

        if not tag.is_self_closing { open.push(index) }
        picture.elements.push(Element { tag })
      }
      :end(_) => _ = open.pop()
      :text(text) => if open.last() is some(parent) { picture.elements[parent].text.add(text) }
      :comment(_) => {}
    }
  }

  picture
}

// An element where it's shown. `marks` has its name, and the ids and classes of it and of all that
// it's inside, as in "rect", "#sheets" and ".front".
pub data Shape { tag: Tag, text: Text, to_page: Matrix, marks: List<Text> }

pub fn Shape.attribute(self, name: Str) -> Str { @tag.get(name) else panic("a missing attribute") }

// The shapes that have all of these marks, in the order that they're drawn.
pub fn select(shapes: [Shape], marks: Str) -> List<Shape> {
  wanted = marks.words().list()
  shapes.filter(shape => wanted.all(mark => shape.marks.any(has => has == mark)))
}

// The blank square of each copy of a sheet, in the order that they're drawn.
pub fn faces_in(view: [Shape]) -> List<Shape> {
  view.filter(shape => shape.marks.has(".front") or shape.marks.has(".back"))
}

// What a viewer that doesn't animate shows.
pub fn Picture.still(self) -> List<Shape> { @frame(none) }

// What's shown when this share of the animation's loop has gone by.
pub fn Picture.frame(self, time: F64?) -> List<Shape> {
  var shapes = List<Shape>()
  @show(0, time, Matrix {}, [], edit shapes)
  shapes
}

fn Picture.show(
  self,
  index: Size,
  time: F64?,
  outer: Matrix,
  inherited: [Text],
  edit shapes: List<Shape>,
) {
  element = @elements[index]
  tag = if time is some(now) { @animated(element, now) } else { element.tag }
  if tag.name is "defs" | "clippath" or tag.get("display") == "none" { return }

  var marks = copy inherited
  if tag.get("id") is some(id) { marks.push("#{id}") }
  for class in (tag.get("class") else "").words() { marks.push(".{class}") }
  to_page = outer.times(parse_transform(tag.get("transform") else ""))
  shapes.push(Shape { tag, text: element.text, to_page, marks: marks + [tag.name] })

  var inside = List<Shape>()
  for child in element.children { @show(child, time, to_page, marks, edit inside) }
  if tag.get("href") is some(link) { @show(@by_id[link[1..]], time, to_page, marks, edit inside) }
  if tag.get("clip-path") is some(url) {
    polygon = @elements[@elements[@by_id[url[5..url.size - 1]]].children[0]]
    clip = if time is some(now) { @animated(polygon, now) } else { polygon.tag }
    inside.retain(shape => covers(clip, to_page, shape.to_page.apply(0.0, 0.0)))
  }

  shapes.append(inside)
}

// A shape counts as cut off if its origin is. Only upright sheets have a clip.
fn covers(polygon: Tag, to_page: Matrix, point: Point) -> Bool {
  corners =
    numbers_in(polygon.get("points") else "").chunks(2).map(at => to_page.apply(at[0], at[1]))
  (first, last) = (corners[0], corners[2])
  expect corners == [first, Point { ..first, x: last.x }, last, Point { ..last, x: first.x }]
  first.x <= point.x <= last.x and first.y <= point.y <= last.y
}

// The element's tag, with the values that its animations give it. The ant's legs are left still.
fn Picture.animated(self, element: Element, time: F64) -> Tag {
  var tag = element.tag
  for child in element.children {
    animation = @elements[child].tag
    times = numbers_in(animation.get("keytimes") else continue)
    values = (animation.get("values") else "").split(';').list()
    expect times.size == values.size and times.is_sorted() and times[0] == 0.0
    key = times.find_last_where(each => each <= time) else panic("a time isn't negative")
    var value: Text = values[key]
    if animation.get("calcmode") != "discrete" {
      share = (time - times[key]) / (times[key + 1] - times[key])
      (first, last) = (numbers_in(values[key]), numbers_in(values[key + 1]))
      value = List
        .filled_by(first.size, at => (first[at] + share * (last[at] - first[at])).to_fixed(6))
        .join(" ")
    }

    if animation.get("type") is some(kind) { value = "{kind}({value})" }
    tag = editing.with_attribute(tag, animation.get("attributename") else "", value)
  }

  tag
}

// The lengths of the loops that the walk's animations repeat in.
pub fn Picture.loop_seconds(self) -> List<F64> {
  timed = @elements.filter(element => element.tag.get("keytimes") is not none)
  expect timed.all(element => element.tag.get("repeatcount") == "indefinite")
  Set.of(timed.filter_map(element => element.tag.get("dur")))
    .keys()
    .flat_map(dur => numbers_in(dur))
}

// Pixels are written to two places, and a sheet's art is enlarged up to 3.2 times.
pub fn is_near(first: Point, second: Point) -> Bool {
  (first.x - second.x).hypot(first.y - second.y) < 0.04
}

// Where a point of a sheet is on the page. The sheet is known by its face, or the name on it.
pub fn Shape.sheet_point(self, x: F64, y: F64) -> Point {
  @to_page.apply(100.0 * x, 100.0 * (1.0 - y))
}

pub fn Shape.sheet_width(self) -> F64 { @sheet_point(0.0, 0.0).distance_to(@sheet_point(1.0, 0.0)) }
