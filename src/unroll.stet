// Unrolls a walk. At each seam, a fresh copy of the next sheet is laid on the table against the
// last one, turned or flipped so that their glued edges match.
import ./ant { Ant, Axis }
import ./paper { Seam }
import ./square { Side }
import ./walk { Leg }

// One of a sheet's axes, as it lies on the table between `cell` and `cell + 1`.
pub data Span { cell: Int = 0, is_reversed: Bool = false }

// A copy of a sheet on the table. If `is_sideways`, the sheet's x axis lies along the table's y.
pub data Tile { x: Span = Span {}, y: Span = Span {}, is_sideways: Bool = false }

// The tile that each leg is on. The first one lies face up at the origin.
pub fn tiles_of(legs: [Leg]) -> List<Tile> {
  claim result.size == legs.size
  claim every index in 1..legs.size {
    if legs[index - 1].outcome is :crosses(crossing) {
      result[index] == result[index - 1].neighbor(crossing.side, crossing.seam)
    }
  }

  var tiles = List<Tile>(), tile = Tile {}
  for leg in legs {
    tiles.push(tile)
    if leg.outcome is :crosses(crossing) { tile = tile.neighbor(crossing.side, crossing.seam) }
  }

  tiles
}

pub fn Tile.neighbor(self, side: Side, seam: Seam) -> Tile {
  claim result.is_face_down() == (@is_face_down() != seam.is_twisted)

  entry = seam.other.side
  (our_across, our_along) = if side.is_vertical { (@x, @y) } else { (@y, @x) }
  along = Span { ..our_along, is_reversed: our_along.is_reversed != seam.reverses(side) }
  across = Span {
    cell: our_across.cell + if side.is_far == our_across.is_reversed { -1 } else { 1 },
    is_reversed: our_across.is_reversed != (entry.is_far == side.is_far),
  }

  (x, y) = if entry.is_vertical { (across, along) } else { (along, across) }
  Tile { x, y, is_sideways: @is_sideways != (entry.is_vertical != side.is_vertical) }
}

pub fn Tile.is_face_down(self) -> Bool { (@x.is_reversed != @y.is_reversed) != @is_sideways }

// Where a point of the sheet is on the table. It's only for drawing, so it needn't be exact.
pub fn Tile.on_table(self, x: F64, y: F64) -> (F64, F64) {
  if @is_sideways { (@y.on_table(y), @x.on_table(x)) } else { (@x.on_table(x), @y.on_table(y)) }
}

fn Span.on_table(self, at: F64) -> F64 {
  F64(@cell) + if @is_reversed { 1.0 - at } else { at }
}

// The ant's exact place and pace along one axis of the table.
spec data TableAxis { numerator: Int, denominator: Int, pace: Int }

spec fn Span.shows(self, axis: Axis) -> TableAxis {
  whole = axis.at.denominator
  within = if @is_reversed { whole - axis.at.numerator } else { axis.at.numerator }
  pace = if @is_reversed { -axis.pace } else { axis.pace }
  TableAxis { numerator: @cell * whole + within, denominator: whole, pace }
}

spec fn Tile.shows(self, ant: Ant) -> (TableAxis, TableAxis) {
  if @is_sideways { (@y.shows(ant.y), @x.shows(ant.x)) } else { (@x.shows(ant.x), @y.shows(ant.y)) }
}

// On the table, the ant has the same place and heading after a crossing as before it.
pub proof fn trail_neither_jumps_nor_bends(tile: Tile, ant: Ant, side: Side, seam: Seam) {
  require ant.is_on(side)
  claim tile.neighbor(side, seam).shows(ant.crossed(side, seam)) == tile.shows(ant)
}
