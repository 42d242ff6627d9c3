// Places in the picture, in pixels, with y downward. Floats are only ever used for drawing.

pub data Point { x: F64, y: F64 }

pub Point is Shown {
  fn text(self) -> Text { "{number(@x)} {number(@y)}" }
}

pub fn Point.plus(self, step: Point, times: F64 = 1.0) -> Point {
  Point { x: @x + times * step.x, y: @y + times * step.y }
}

pub fn Point.distance_to(self, other: Point) -> F64 { (other.x - @x).hypot(other.y - @y) }

// An upright rectangle.
pub data Rect { left: F64, top: F64, right: F64, bottom: F64 }

// The smallest rectangle that holds both.
pub fn Rect.union(self, other: Rect) -> Rect {
  Rect {
    left: min(@left, other.left),
    top: min(@top, other.top),
    right: max(@right, other.right),
    bottom: max(@bottom, other.bottom),
  }
}

pub fn Rect.inset(self, x: F64, y: F64) -> Rect {
  Rect { left: @left + x, top: @top + y, right: @right - x, bottom: @bottom - y }
}

// A point that's inside is its own nearest.
pub fn Rect.nearest(self, point: Point) -> Point {
  Point { x: max(@left, min(point.x, @right)), y: max(@top, min(point.y, @bottom)) }
}

pub fn number(value: F64, places: u8 = 2) -> Text {
  value.to_fixed(places).without_trailing_zeros()
}

pub data Panel { left: F64, top: F64, width: F64, height: F64 }

// A rectangle that has to be shown, measured in sheets, with y upward.
pub data Extent { left: F64, bottom: F64, width: F64, height: F64 }

const largest_sheet = 320.0

// The size of a sheet in pixels, if only the panel's width mattered.
pub fn Extent.scale_for(self, width: F64) -> F64 { min(width / @width, largest_sheet) }

// Where a point goes when the extent is fitted into the middle of the panel.
pub fn Panel.locate(self, extent: Extent, x: F64, y: F64) -> Point {
  scale = min(extent.scale_for(@width), @height / extent.height)
  Point {
    x: @left + @width / 2.0 + scale * (x - extent.left - extent.width / 2.0),
    y: @top + @height / 2.0 - scale * (y - extent.bottom - extent.height / 2.0),
  }
}

// Where one copy of a sheet is drawn, by three of its corners. It may be turned or flipped.
pub data Placement { bottom_left: Point, bottom_right: Point, top_left: Point }

pub fn Placement.by(locate: fn(F64, F64) -> Point) -> Placement {
  Placement {
    bottom_left: locate(0.0, 0.0),
    bottom_right: locate(1.0, 0.0),
    top_left: locate(0.0, 1.0),
  }
}

pub fn Placement.locate(self, x: F64, y: F64) -> Point {
  Point {
    x: @bottom_left.x * (1.0 - x - y) + @bottom_right.x * x + @top_left.x * y,
    y: @bottom_left.y * (1.0 - x - y) + @bottom_right.y * x + @top_left.y * y,
  }
}

// Where the part of the sheet is that reaches this far each way from (x, y), measured in sheets.
pub fn Placement.around(self, x: F64, y: F64, x_reach: F64, y_reach: F64) -> Rect {
  (first, last) = (@locate(x - x_reach, y - y_reach), @locate(x + x_reach, y + y_reach))
  Rect {
    left: min(first.x, last.x),
    top: min(first.y, last.y),
    right: max(first.x, last.x),
    bottom: max(first.y, last.y),
  }
}

// The length of a side, in pixels.
pub fn Placement.scale(self) -> F64 { @bottom_left.distance_to(@bottom_right) }

// What's on a sheet is drawn in a square of this size, with y downward.
pub const art_size = 100.0

// The SVG transform that takes that square to this place.
pub fn Placement.transform(self) -> Text { "matrix({@axes()} {@top_left})" }

// The same turn, flip and scale, about the origin.
pub fn Placement.orientation(self) -> Text { "matrix({@axes()} 0 0)" }

fn Placement.axes(self) -> Text {
  columns = [
    @bottom_right.x - @bottom_left.x,
    @bottom_right.y - @bottom_left.y,
    @bottom_left.x - @top_left.x,
    @bottom_left.y - @top_left.y,
  ]
  columns.map(length => number(length / art_size, 5)).join(" ")
}
