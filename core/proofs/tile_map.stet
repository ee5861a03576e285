// Where each of a tile's values is, in the block and in the message. It's only for proofs.

part tile_copies

import ../walk { Position, TileSteps }
import ./copying { Source, from_block, from_message, nears }

// The last three count the message's cells: to the first cell of the first row, from one column to
// the next, and from one row to the next.
pub spec data TileMap {
  fields: Int,
  width: Int,
  height: Int,
  steps: TileSteps,
  first: Int,
  column: Int,
  row: Int,
}

// A tile whose rows follow each other in the message.
pub spec fn TileMap.by_rows(
  fields: Int,
  width: Int,
  height: Int,
  steps: TileSteps,
  is_reversed: Bool,
) -> TileMap {
  (first, column) = if is_reversed { (width - 1, -1) } else { (0, 1) }
  TileMap { fields, width, height, steps, first, column, row: if height > 1 { width } else { 1 } }
}

// A tile that has a run of the message for each column.
pub spec fn TileMap.by_columns(
  fields: Int,
  width: Int,
  height: Int,
  steps: TileSteps,
  column: Int,
) -> TileMap {
  TileMap { fields, width, height, steps, first: 0, column, row: 1 }
}

// One of a tile's values.
pub spec data Spot { field: Int, y: Int, x: Int }

pub spec fn TileMap.has(self, spot: Spot) -> Bool {
  0 <= spot.field < @fields and 0 <= spot.y < @height and 0 <= spot.x < @width
}

pub spec fn TileMap.in_block(self, tile: Position, spot: Spot) -> Int {
  tile.block + spot.field * @steps.field + spot.y * @steps.row + spot.x
}

pub spec fn TileMap.cell_number(self, tile: Position, spot: Spot) -> Int {
  tile.message + @first + spot.y * @row + spot.x * @column
}

pub spec fn TileMap.in_message(self, tile: Position, spot: Spot) -> Int {
  @cell_number(tile, spot) * @fields + spot.field
}

pub spec fn TileMap.agrees_at<T: Exact>(
  self,
  tile: Position,
  spot: Spot,
  source: Source<T>,
  to: [T],
) -> Bool {
  opaque
  source.agrees(to, @in_block(tile, spot), @in_message(tile, spot))
}

pub spec fn TileMap.agrees<T: Exact>(self, tile: Position, source: Source<T>, to: [T]) -> Bool {
  opaque
  every spot: Spot {
    if @has(spot) { @agrees_at(tile, spot, source, to) }
  }
}

pub spec fn TileMap.all_agree<T: Exact>(
  self,
  tiles: [Position],
  source: Source<T>,
  to: [T],
) -> Bool {
  opaque
  every tile in tiles { @agrees(tile, source, to) }
}
