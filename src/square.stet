// The parts of one square sheet, seen from the front, with x to the right and y upward.

// A place along a side is measured from its left end or its bottom end. `is_far` says that the side
// is at x = 1 or y = 1, and `runs_counterclockwise` which way that measure goes around the sheet.
pub table Side | is_vertical: Bool | is_far: Bool | runs_counterclockwise: Bool {
  left         | true              | false        | false
  right        | true              | true         | true
  bottom       | false             | false        | true
  top          | false             | true         | false
}

pub table Corner | horizontal_side: Side | vertical_side: Side {
  bottom_left    | :bottom               | :left
  bottom_right   | :bottom               | :right
  top_left       | :top                  | :left
  top_right      | :top                  | :right
}

// The corner that places along a side are measured from, and then the other one.
pub table ends_of(side: Side) -> (Corner, Corner) {
  :left   => (:bottom_left, :top_left)
  :right  => (:bottom_right, :top_right)
  :bottom => (:bottom_left, :bottom_right)
  :top    => (:top_left, :top_right)
}

pub proof fn ends_are_in_order(side: Side) {
  spec first = ends_of(side).0
  spec last = ends_of(side).1
  claim if side.is_vertical {
    first.vertical_side == last.vertical_side == side
      and not first.horizontal_side.is_far
      and last.horizontal_side.is_far
  } else {
    first.horizontal_side == last.horizontal_side == side
      and not first.vertical_side.is_far
      and last.vertical_side.is_far
  }
}
