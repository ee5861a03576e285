// Chooses how a region is copied, and works out the loops in advance.
//
// A region is covered by tiles, each of which is a few cells along x in one or more rows. Where the
// tiles don't divide the region, the last one moves back to overlap the one before, so a few cells
// are copied twice and nothing outside the region is touched.

import ./orientation { Axis }
import ./pairing { Pairing }

// How many cells are in a vector. Four F64s fill one of AVX2's.
pub const lanes = 4

// How a face, an edge or a corner is copied. All but `cells` use vectors.
pub type Method =
  // One value at a time, for a region that's too small for the others.
  | cells
  // Along rows that are at least a vector long.
  | rows
  | reversed_rows
  // Across rows that are shorter than a vector, several at a time.
  | strips
  | reversed_strips
  // In small tiles, where the message runs along the receiver's y or z.
  | transposed

// One of the three loops over the tiles. Its last move is short if the tiles overlap.
pub data Loop { moves: Size, move: Move, last_move: Move }
pub data Move { block: Int, message: Int }

// The steps in a list from one of a tile's fields to the next, and from one of its rows to the
// next. Their ranges let the kernels add them up without testing for overflow.
pub data TileSteps { field: Size, row: Step }
pub type Step = Int where -(1 << 56) <= it <= 1 << 56

pub data Walk {
  pairing: Pairing,
  method: Method,

  // Where the first tile starts.
  block_start: Size,
  message_start: Size,

  // A tile's cells along x, and its rows.
  width: Int,
  height: Int,
  tile_steps: TileSteps,

  // The innermost comes first.
  loops: [Loop; 3],
}

// A tile has `height` rows of `width` cells, and its rows follow each other along `across`.
data Tile { method: Method, width: Int, height: Int = 1, across: Axis = 1 }

fn choose_tile(pairing: Pairing) -> Tile {
  Pairing { size, message_steps: steps, .. } = pairing
  is_reversed = steps[0] < 0
  if size[0] >= lanes and steps[0].abs() == 1 {
    return Tile { method: if is_reversed { :reversed_rows } else { :rows }, width: lanes }
  }

  for across in 1..3 {
    // A strip's rows have to be next to each other in the message.
    is_one_run = steps[across].abs() == size[0] and (size[0] == 1 or steps[0].abs() == 1)
    if is_one_run and size[across] >= lanes {
      method: Method = if is_reversed and size[0] > 1 { :reversed_strips } else { :strips }
      return Tile { method, width: size[0], height: lanes, across }
    }

    if size[0] >= 2 and size[across] >= 2 and steps[across].abs() == 1 {
      (width, height) = (tile_side(size[0]), tile_side(size[across]))
      if max(width, height) == lanes { return Tile { method: :transposed, width, height, across } }
    }
  }

  Tile { method: :cells, width: 1 }
}

// Each side of a transposed tile is a whole vector or half of one.
fn tile_side(cells: Int) -> Int {
  if cells >= lanes { lanes } else { 2 }
}

pub fn Walk.new(pairing: Pairing) -> Walk {
  Pairing { size, block_steps, message_steps, .. } = pairing
  Tile { method, width, height, across } = choose_tile(pairing)

  var loops = List.filled_by(3, axis => {
    tile = if axis == 0 { width } else if axis == across { height } else { 1 }
    Loop(size[axis], tile, Move { block: block_steps[axis], message: message_steps[axis] })
  })

  // The block is visited in the order that it's stored, but a loop of one pass goes outside.
  loops.sort_by(each => each.moves == 0)

  // A run of the message is read from its low end, which is a tile's far end along a reversed axis.
  var message_start = pairing.message_start
  var block_start = pairing.block_start, row_step = block_steps[across]
  if method is :reversed_rows | :reversed_strips { message_start += (width - 1) * message_steps[0] }
  if message_steps[across] < 0 {
    message_start += (height - 1) * message_steps[across]
    block_start += (height - 1) * row_step
    row_step = -row_step
  }

  Walk {
    pairing,
    method,
    block_start,
    message_start,
    width,
    height,
    tile_steps: TileSteps { field: pairing.field_step, row: row_step },
    loops: [loops[0], loops[1], loops[2]],
  }
}

fn Loop.new(cells: Int, tile: Int, one_cell: Move) -> Loop {
  Loop {
    moves: (cells - 1) / tile,
    move: one_cell.times(tile),
    last_move: one_cell.times((cells - 1) % tile + 1),
  }
}

fn Move.times(self, cells: Int) -> Move {
  Move { block: @block * cells, message: @message * cells }
}

// Visits where each tile starts in the block, and in a message that interleaves this many fields.
pub inline fn Walk.each_tile(self, fields: Int, visit: fn(Int, Int)) {
  inner = @loops[0].interleaved(fields)
  middle = @loops[1].interleaved(fields)
  outer = @loops[2].interleaved(fields)
  outer.each(@block_start, @message_start * fields, (block_plane, message_plane) => {
    middle.each(block_plane, message_plane, (block_line, message_line) => {
      inner.each(block_line, message_line, visit)
    })
  })
}

// Counts the loop's moves through the message in values instead of cells.
fn Loop.interleaved(self, fields: Int) -> Loop {
  Loop {
    moves: @moves,
    move: Move { ..@move, message: @move.message * fields },
    last_move: Move { ..@last_move, message: @last_move.message * fields },
  }
}

inline fn Loop.each(self, block_start: Int, message_start: Int, visit: fn(Int, Int)) {
  var block_at: Int = block_start, message_at: Int = message_start
  var move = @move
  for moves_left in reverse 0..=@moves {
    visit(block_at, message_at)
    if moves_left <= 1 {
      if moves_left == 0 { break }
      move = @last_move
    }

    (block_at, message_at) = (advance(block_at, move.block), advance(message_at, move.message))
  }
}

// This is a function so that a build considers its guard once, and not in every kernel.
fn advance(at: Int, step: Int) -> Int { at + step }
