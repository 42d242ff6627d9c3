// Where the ant is, how it moves across one sheet, and how it crosses one seam.
//
// The denominators of its two coordinates are chosen at the start, so that one *step* along its
// heading changes each numerator by at most 1. It then meets every edge after a whole number of
// steps, and the numbers never grow, however far it walks.
import ./fraction { Fraction }
import ./paper { Seam }
import ./square { Side }

// How far a heading goes along one axis. Any such number can be negated.
pub type Pace = Int where it > Int.min_value()
pub data Heading { rise: Pace, run: Pace } where rise != 0 or run != 0

pub data Axis { at: Fraction, pace: Pace }

pub type Ant {
  pub readonly sheet: Size,
  pub readonly x: Axis,
  pub readonly y: Axis,
  pub readonly is_mirrored: Bool,
}
  claim @x.pace != 0 or @y.pace != 0
  claim @x.resolution() == @y.resolution()

// How many steps it takes to go the heading's whole rise and run.
pub spec fn Axis.resolution(self) -> Int { @at.denominator * max(@pace.abs(), 1) }

spec fn Axis.is_like(self, other: Axis) -> Bool {
  @at.denominator == other.at.denominator and @pace.abs() == other.pace.abs()
}

// A seam can swap an ant's two axes or reverse them, but changes them in no other way.
pub spec fn Ant.has_axes_of(self, other: Ant) -> Bool {
  (@x.is_like(other.x) and @y.is_like(other.y)) or (@x.is_like(other.y) and @y.is_like(other.x))
}

// Returns none if the denominators that it needs don't fit in an Int.
pub fn Ant.place(sheet: Size, x: Fraction, y: Fraction, heading: Heading) -> Ant? {
  claim never panics
  claim if result is some(ant) {
    ant.sheet == sheet and ant.heading() == heading and not ant.is_mirrored
  }

  claim if result is some(ant) { ant.x.at.equals(x) and ant.y.at.equals(y) }
  claim (result is none)
    == (x.denominator * y.denominator * max(heading.rise.abs(), heading.run.abs())
      > Int.max_value())

  x_factor = try y.denominator.checked_mul(max(heading.rise.abs(), 1))
  y_factor = try x.denominator.checked_mul(max(heading.run.abs(), 1))
  Ant {
    sheet,
    x: Axis { at: try expanded(x, x_factor), pace: heading.run },
    y: Axis { at: try expanded(y, y_factor), pace: heading.rise },
    is_mirrored: false,
  }
}

fn expanded(share: Fraction, factor: Int) -> Fraction? {
  require factor > 0

  denominator = try share.denominator.checked_mul(factor)
  Fraction { numerator: share.numerator * factor, denominator }
}

pub fn Ant.heading(self) -> Heading { Heading { rise: @y.pace, run: @x.pace } }

pub fn Ant.steps_per_heading(self) -> i128 {
  claim result == @x.resolution()

  i128(@x.at.denominator) * max(@x.pace.abs(), 1)
}

// The axis that runs along a side, and the one that crosses it.
pub fn Ant.along(self, side: Side) -> Axis {
  if side.is_vertical { @y } else { @x }
}

pub fn Ant.across(self, side: Side) -> Axis {
  if side.is_vertical { @x } else { @y }
}

pub fn Ant.is_inside(self) -> Bool { @x.at.is_inside() and @y.at.is_inside() }

// Whether the ant stands on this side of its sheet.
pub fn Ant.is_on(self, side: Side) -> Bool {
  at = @across(side).at
  at.numerator == if side.is_far { at.denominator } else { 0 }
}

// Whether the ant is getting closer to this side, or would step over it.
pub fn Ant.heads_for(self, side: Side) -> Bool {
  if side.is_far { @across(side).pace > 0 } else { @across(side).pace < 0 }
}

// Returns none if the ant doesn't move along this axis.
fn Axis.steps_to_end(self) -> Int? {
  if @pace == 0 { return none }
  if @pace > 0 { @at.complement().numerator } else { @at.numerator }
}

pub fn Ant.steps_to_edge(self) -> Int {
  match (@x.steps_to_end(), @y.steps_to_end()) {
    (some(x), some(y)) => min(x, y)
    (some(steps), none) | (none, some(steps)) => steps
    (none, none) => panic("an ant always has a heading")
  }
}

fn Axis.advanced(self, steps: Int) -> Axis {
  Axis { ..self, at: Fraction { ..@at, numerator: @at.numerator + @pace.sign() * steps } }
}

pub spec fn Axis.is_ahead_of(self, before: Axis, steps: Int) -> Bool {
  moved = @at.numerator - before.at.numerator
  expected = if @pace > 0 { steps } else if @pace < 0 { -steps } else { 0 }
  @pace == before.pace and @at.denominator == before.at.denominator and moved == expected
}

pub fn Ant.advanced(self, steps: Int) -> Ant {
  require 0 <= steps <= @steps_to_edge()

  // It moves exactly along its slope: dy * run == dx * rise, with the denominators multiplied out.
  claim (result.y.at.numerator - @y.at.numerator) * @x.at.denominator * @x.pace
    == (result.x.at.numerator - @x.at.numerator) * @y.at.denominator * @y.pace
  claim result.sheet == @sheet and result.is_mirrored == @is_mirrored
  claim result.x.is_ahead_of(@x, steps) and result.y.is_ahead_of(@y, steps)

  Ant { ..self, x: @x.advanced(steps), y: @y.advanced(steps) }
}

pub spec fn Ant.is_at_place_of(self, other: Ant) -> Bool {
  @sheet == other.sheet and @x.at.equals(other.x.at) and @y.at.equals(other.y.at)
}

// Position, heading and handedness are all the same.
pub spec fn Ant.repeats(self, other: Ant) -> Bool {
  @is_at_place_of(other)
    and @x.pace == other.x.pace
    and @y.pace == other.y.pace
    and @is_mirrored == other.is_mirrored
}

// Returns none unless the other ant's place lies ahead, on this sheet.
pub fn Ant.steps_to_place_of(self, other: Ant) -> Int? {
  claim if result is some(steps) {
    0 < steps <= @steps_to_edge() and @advanced(steps).is_at_place_of(other)
  }

  claim every steps in 1..=@steps_to_edge() {
    if @advanced(steps).is_at_place_of(other) { result == steps }
  }

  if @sheet != other.sheet { return none }
  x = try other.x.at.numerator_over(@x.at.denominator)
  y = try other.y.at.numerator_over(@y.at.denominator)
  @steps_to_numerators(x, y)
}

fn Ant.steps_to_numerators(self, x: Int, y: Int) -> Int? {
  claim if result is some(steps) { 0 < steps <= @steps_to_edge() }
  claim every steps in 1..=@steps_to_edge() {
    (result == steps)
      == (@advanced(steps).x.at.numerator == x and @advanced(steps).y.at.numerator == y)
  }

  steps = max((x - @x.at.numerator).abs(), (y - @y.at.numerator).abs())
  if steps == 0 or steps > @steps_to_edge() { return none }

  there = @advanced(steps)
  if there.x.at.numerator == x and there.y.at.numerator == y { steps } else { none }
}

// The ant as it reappears on the other edge of the seam at `side`.
pub fn Ant.crossed(self, side: Side, seam: Seam) -> Ant {
  require @is_on(side)
  claim result.sheet == seam.other.sheet and result.is_on(seam.other.side)
  claim result.along(seam.other.side).at
    == if seam.reverses(side) { @along(side).at.complement() } else { @along(side).at }
  claim if @heads_for(side) { not result.heads_for(seam.other.side) }

  entry = seam.other.side
  along = if seam.reverses(side) { @along(side).reversed() } else { @along(side) }

  // This is how it would enter the opposite side, as on a sheet that lay next to this one.
  onward = Axis { ..@across(side), at: @across(side).at.complement() }
  across = if entry.is_far == side.is_far { onward.reversed() } else { onward }

  (x, y) = if entry.is_vertical { (across, along) } else { (along, across) }
  Ant { sheet: seam.other.sheet, x, y, is_mirrored: @is_mirrored != seam.is_twisted }
}

fn Axis.reversed(self) -> Axis { Axis { at: @at.complement(), pace: -@pace } }

// Positive if the second ant heads to the left of the first, and negative if to the right.
spec fn turn_between(first: Ant, second: Ant) -> Int {
  first.x.pace * second.y.pace - first.y.pace * second.x.pace
}

// `is_mirrored` is true to the geometry. Take two ants over a seam together: left and right change
// places between them exactly when the seam changes their handedness.
pub proof fn mirroring_swaps_left_and_right(first: Ant, second: Ant, side: Side, seam: Seam) {
  require first.is_on(side), second.is_on(side)
  claim turn_between(first.crossed(side, seam), second.crossed(side, seam))
    == if first.crossed(side, seam).is_mirrored == first.is_mirrored {
      turn_between(first, second)
    } else {
      -turn_between(first, second)
    }
}

// A crossing loses nothing, since the seam's other edge takes the ant back to just where it was.
pub proof fn crossing_can_be_undone(ant: Ant, side: Side, seam: Seam, back: Seam) {
  require ant.is_on(side)
  require back.other.sheet == ant.sheet, back.other.side == side, back.is_twisted == seam.is_twisted
  claim ant.crossed(side, seam).crossed(seam.other.side, back) == ant
}
