// Unrolls a walk. At each seam, a fresh copy of the next sheet is laid on the table against the
// last one, turned or flipped so that their glued edges match.
import ./ant { Ant, Axis }
import ./paper { Paper, Seam }
import ./square { Side }
import ./walk { Leg, begin_walk }

// One of a sheet's axes, as it lies on the table between `cell` and `cell + 1`.
pub data Span { cell: Int = 0, is_reversed: Bool = false }

// A copy of a sheet on the table. If `is_sideways`, the sheet's x axis lies along the table's y.
pub data Tile { x: Span = Span {}, y: Span = Span {}, is_sideways: Bool = false }

// The ant is in the same place on the table before and after the leg's crossing, and the next tile
// is turned over if that seam is twisted.
spec fn Tile.follows(self, before: Tile, leg: Leg) -> Bool {
  if leg.outcome is :crosses(crossing) and leg.end.is_on(crossing.side) {
    @shows(leg.end.crossed(crossing.side, crossing.seam)) == before.shows(leg.end)
      and @is_face_down() == (before.is_face_down() != crossing.seam.is_twisted)
  } else {
    true
  }
}

pub spec fn are_laid_along(tiles: [Tile], legs: [Leg]) -> Bool {
  tiles.size == legs.size
    and (legs.size == 0 or tiles[0] == Tile {})
    and every index in 1..legs.size { tiles[index].follows(tiles[index - 1], legs[index - 1]) }
}

// The tile that each leg is on. The first one lies face up at the origin.
pub fn tiles_of(legs: [Leg]) -> List<Tile> {
  claim result.size == legs.size
  claim every index in 1..legs.size {
    if legs[index - 1].outcome is :crosses(crossing) {
      result[index] == result[index - 1].neighbor(crossing.side, crossing.seam)
    }
  }

  claim are_laid_along(result, legs)

  var tiles = List<Tile>(), tile = Tile {}
  for done, leg in legs {
    invariant are_laid_along(tiles, legs[..done])
    invariant if done == 0 {
      tile == Tile {}
    } else {
      tile.follows(tiles[done - 1], legs[done - 1])
    }

    tiles.push(tile)
    if leg.outcome is :crosses(crossing) { tile = tile.neighbor(crossing.side, crossing.seam) }
  }

  tiles
}

pub fn Tile.neighbor(self, side: Side, seam: Seam) -> Tile {
  claim result.is_face_down() == (@is_face_down() != seam.is_twisted)

  entry = seam.other.side
  (our_across, our_along) = if side.is_vertical { (@x, @y) } else { (@y, @x) }
  along = Span { ..our_along, is_reversed: our_along.is_reversed != seam.reverses(side) }
  across = Span {
    cell: our_across.cell + if side.is_far == our_across.is_reversed { -1 } else { 1 },
    is_reversed: our_across.is_reversed != (entry.is_far == side.is_far),
  }

  (x, y) = if entry.is_vertical { (across, along) } else { (along, across) }
  Tile { x, y, is_sideways: @is_sideways != (entry.is_vertical != side.is_vertical) }
}

pub fn Tile.is_face_down(self) -> Bool { (@x.is_reversed != @y.is_reversed) != @is_sideways }

// Where a point of the sheet is on the table. It's only for drawing, so it needn't be exact.
pub fn Tile.on_table(self, x: F64, y: F64) -> (F64, F64) {
  if @is_sideways { (@y.on_table(y), @x.on_table(x)) } else { (@x.on_table(x), @y.on_table(y)) }
}

fn Span.on_table(self, at: F64) -> F64 {
  F64(@cell) + if @is_reversed { 1.0 - at } else { at }
}

// The ant's exact place and pace along one axis of the table.
spec data TableAxis { numerator: Int, denominator: Int, pace: Int }

spec fn Span.shows(self, axis: Axis) -> TableAxis {
  whole = axis.at.denominator
  within = if @is_reversed { whole - axis.at.numerator } else { axis.at.numerator }
  pace = if @is_reversed { -axis.pace } else { axis.pace }
  TableAxis { numerator: @cell * whole + within, denominator: whole, pace }
}

spec fn Tile.shows(self, ant: Ant) -> (TableAxis, TableAxis) {
  if @is_sideways { (@y.shows(ant.y), @x.shows(ant.x)) } else { (@x.shows(ant.x), @y.shows(ant.y)) }
}

// On the table, the ant has the same place and heading after a crossing as before it.
pub proof fn trail_neither_jumps_nor_bends(tile: Tile, ant: Ant, side: Side, seam: Seam) {
  require ant.is_on(side)
  claim tile.neighbor(side, seam).shows(ant.crossed(side, seam)) == tile.shows(ant)
}

// On this tile, the ant is on the line through the start, and has the heading that it started with.
spec fn Tile.keeps_on_line(self, ant: Ant, home: Ant) -> Bool {
  (x, y) = @shows(ant)
  (x_moved, y_moved) = (x.numerator - home.x.at.numerator, y.numerator - home.y.at.numerator)
  (x.denominator, y.denominator) == (home.x.at.denominator, home.y.at.denominator)
    and (x.pace, y.pace) == (home.x.pace, home.y.pace)
    and y_moved * x.denominator * x.pace == x_moved * y.denominator * y.pace
}

proof fn walking_keeps_on_line(tile: Tile, ant: Ant, steps: Int, home: Ant) {
  require 0 <= steps <= ant.steps_to_edge(), tile.keeps_on_line(ant, home)
  claim tile.keeps_on_line(ant.advanced(steps), home)

  (x, y) = tile.shows(ant)
  (later_x, later_y) = tile.shows(ant.advanced(steps))
  prove later_x.numerator == x.numerator + x.pace.sign() * steps
  prove later_y.numerator == y.numerator + y.pace.sign() * steps
  prove y.pace.sign() * x.denominator * x.pace == x.pace.sign() * y.denominator * y.pace
}

proof fn leg_keeps_on_line(tile: Tile, leg: Leg, paper: Paper, home: Ant) {
  require leg.is_right(paper, home), tile.keeps_on_line(leg.start, home)
  claim tile.keeps_on_line(leg.end, home) and leg.end.is_mirrored == leg.start.is_mirrored

  prove every steps in 0..=leg.start.steps_to_edge() {
    tile.keeps_on_line(leg.start.advanced(steps), home)
  } by {
    walking_keeps_on_line(tile, leg.start, steps, home)
  }
}

// Each leg of a whole walk lies on one line, and begins where the one before it ended. Its tile is
// face down exactly if the ant has changed its handedness.
pub proof fn trail_is_one_straight_line(
  legs: [Leg],
  tiles: [Tile],
  index: Int,
  paper: Paper,
  home: Ant,
) {
  require begin_walk(legs, paper, home), are_laid_along(tiles, legs), 0 <= index < legs.size
  claim tiles[index].keeps_on_line(legs[index].start, home)
  claim tiles[index].keeps_on_line(legs[index].end, home)
  claim if index > 0 {
    tiles[index].shows(legs[index].start) == tiles[index - 1].shows(legs[index - 1].end)
  }

  claim tiles[index].is_face_down() == (legs[index].start.is_mirrored != home.is_mirrored)
  decreases index

  if index > 0 and legs[index - 1].outcome is :crosses(crossing) {
    trail_is_one_straight_line(legs, tiles, index - 1, paper, home)
    leg_keeps_on_line(tiles[index - 1], legs[index - 1], paper, home)
  }

  // This leg starts on the line, so it ends on it.
  leg_keeps_on_line(tiles[index], legs[index], paper, home)
}
