// Chooses how a region is copied, and works out the loops in advance.
//
// A region is covered by tiles, each of which is a few cells along x in one or more rows. Where the
// tiles don't divide the region, the last one moves back to overlap the one before, so a few cells
// are copied twice and nothing outside the region is touched.
//
// The tiles are listed, so that a kernel is one flat loop. To keep the list short, a large region
// is first covered in the same way by equal patches, and one list serves them all.

import arrays
import ./orientation { Axis }
import ./pairing { Pairing }

// How many cells are in a vector. Four F64s fill one of AVX2's.
pub const lanes = 4

// Longer lists are no faster, and take more memory in a grid that has many shapes.
const max_patch_tiles = 128

// How a face, an edge or a corner is copied.
pub type Method =
  // One short row at a time, for a region that's too small for the others.
  | cells
  // Along rows that are at least a vector long.
  | rows
  | reversed_rows
  // Across rows that are shorter than a vector, several at a time.
  | strips
  | reversed_strips
  // In small tiles, where the message runs along the receiver's y or z.
  | transposed

// The steps in a list from one of a tile's fields to the next, and from one of its rows to the
// next. Their ranges let the kernels add them up without testing for overflow.
pub data TileSteps { field: Size, row: Step }
pub type Step = Int where -(1 << 56) <= it <= 1 << 56

// Where a tile starts in its patch, counted in the block's values and in the message's cells.
pub data Position { block: Size, message: Size }

pub data Walk {
  method: Method,

  // A tile's cells along x, and its rows.
  width: Int,
  height: Int,
  tile_steps: TileSteps,

  // The step in the message's cells from one of a tile's columns to the next.
  column_step: Step,

  // One patch's tiles, in the order that the block is stored.
  tiles: List<Position>,
  patches: Cover,
  fields: Size,
  cell_count: Size,
}

// Covers a box with smaller ones, by a loop along each axis.
pub data Cover { first: Move, loops: [Loop; 3] }

// A loop's last move is short if the boxes overlap.
pub data Loop { moves: Size, move: Move, last_move: Move }
pub data Move { block: Int, message: Int }

// A tile has `height` rows of `width` cells, and its rows follow each other along `across`.
data Tile { method: Method, width: Int, height: Int = 1, across: Axis = 1 }

fn choose_tile(pairing: Pairing) -> Tile {
  Pairing { size, message_steps: steps, .. } = pairing
  is_reversed = steps[0] < 0
  if size[0] >= lanes and steps[0].abs() == 1 {
    width = if size[0] >= 2 * lanes { 2 * lanes } else { lanes }
    return Tile { method: if is_reversed { :reversed_rows } else { :rows }, width }
  }

  for across in 1..3 {
    // A strip's rows have to be next to each other in the message.
    is_one_run = steps[across].abs() == size[0] and (size[0] == 1 or steps[0].abs() == 1)
    if is_one_run and size[across] >= lanes {
      method: Method = if is_reversed and size[0] > 1 { :reversed_strips } else { :strips }
      return Tile { method, width: size[0], height: lanes, across }
    }

    if size[0] >= 2 and size[across] >= 2 and steps[across].abs() == 1 {
      (width, height) = (min(size[0], lanes), min(size[across], lanes))
      if max(width, height) == lanes { return Tile { method: :transposed, width, height, across } }
    }
  }

  Tile { method: :cells, width: size[0] }
}

fn Tile.size(self) -> [Int; 3] {
  [@width, if @across == 1 { @height } else { 1 }, if @across == 2 { @height } else { 1 }]
}

// Cuts each axis into as few equal lengths as will keep a patch within `max_tiles`.
fn patch_size(region: [Int; 3], tile: [Int; 3], max_tiles: Int) -> [Int; 3] {
  var patch = [0; 3], room = max_tiles
  for axis, cells in region {
    patch[axis] = cells.ceil_div(cells.ceil_div(room * tile[axis]))
    patch[axis] = max(patch[axis], tile[axis])
    room /= patch[axis].ceil_div(tile[axis])
  }

  patch
}

pub fn Walk.new(pairing: Pairing, max_tiles: Int = max_patch_tiles) -> Walk {
  tile = choose_tile(pairing)
  patch = patch_size(pairing.size, tile.size(), max_tiles)

  // A tile's rows are taken in the message's order, which may start from the last.
  var first_row = 0, row_step = pairing.block_steps[tile.across]
  if pairing.message_steps[tile.across] < 0 {
    first_row = (tile.height - 1) * row_step
    row_step = -row_step
  }

  // A tile that's read by columns starts from its first, which may be the message's last.
  column_step = pairing.message_steps[0]
  is_by_columns = tile.method is :transposed | :cells
  first_column = if is_by_columns { (tile.width - 1) * max(-column_step, 0) } else { 0 }

  var tiles = List<Position>()
  Cover(pairing, patch, tile.size(), first_row).each((block, message) => {
    tiles.push(Position { block, message: message + first_column })
  })

  tiles.shrink_to_fit()
  Walk {
    method: tile.method,
    width: tile.width,
    height: tile.height,
    tile_steps: TileSteps { field: pairing.field_step, row: row_step },
    column_step,
    tiles,
    patches: Cover(pairing, pairing.size, patch, pairing.block_start),
    fields: pairing.fields,
    cell_count: pairing.cell_count(),
  }
}

// A box starts in the message at its lowest cell there, which is its far end along a reversed axis.
fn Cover.new(pairing: Pairing, whole: [Int; 3], piece: [Int; 3], block_start: Int) -> Cover {
  var first = Move { block: block_start, message: 0 }
  for axis, step in pairing.message_steps {
    if step < 0 { first.message -= (whole[axis] - piece[axis]) * step }
  }

  loops = arrays.map([0, 1, 2], axis => {
    one_cell = Move { block: pairing.block_steps[axis], message: pairing.message_steps[axis] }
    Loop(whole[axis], piece[axis], one_cell)
  })

  Cover { first, loops }
}

fn Loop.new(cells: Int, piece: Int, one_cell: Move) -> Loop {
  Loop {
    moves: (cells - 1) / piece,
    move: one_cell.times(piece),
    last_move: one_cell.times((cells - 1) % piece + 1),
  }
}

fn Move.times(self, cells: Int) -> Move {
  Move { block: @block * cells, message: @message * cells }
}

// Visits where each of the smaller boxes starts, in the block and in the message.
pub inline fn Cover.each(self, visit: fn(Int, Int)) {
  @loops[2].each(@first.block, @first.message, (block_plane, message_plane) => {
    @loops[1].each(block_plane, message_plane, (block_line, message_line) => {
      @loops[0].each(block_line, message_line, visit)
    })
  })
}

inline fn Loop.each(self, block_start: Int, message_start: Int, visit: fn(Int, Int)) {
  var block_at = block_start, message_at = message_start
  for moves_left in reverse 0..=@moves {
    visit(block_at, message_at)
    if moves_left == 0 { break }
    move = if moves_left == 1 { @last_move } else { @move }
    block_at += move.block
    message_at += move.message
  }
}
