// Fits the unrolled tiles into their panel.
import /src/unroll { Tile }
import ./geometry { Extent, Panel, Placement }

pub fn extent(tiles: [Tile]) -> Extent {
  require tiles.size > 0

  // The trail is straight, so the first and last tiles are at opposite corners.
  first = tiles[0].on_table(0.5, 0.5)
  last = tiles[tiles.size - 1].on_table(0.5, 0.5)
  (width, height) = ((last.0 - first.0).abs(), (last.1 - first.1).abs())

  // From a tile's center, this leaves room for its edge and for an ant that hangs over it.
  border = 0.72 + 0.02 * max(width, height)
  Extent {
    left: min(first.0, last.0) - border,
    bottom: min(first.1, last.1) - border,
    width: width + 2.0 * border,
    height: height + 2.0 * border,
  }
}

pub fn placements(tiles: [Tile], panel: Panel) -> List<Placement> {
  whole = extent(tiles)
  tiles.map(tile => Placement.by((x, y) => {
    (table_x, table_y) = tile.on_table(x, y)
    panel.locate(whole, table_x, table_y)
  }))
}
