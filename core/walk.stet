// Chooses how a region is copied, and works out the loops in advance.
//
// A region is covered by tiles, each of which is a few cells along x in one or more rows. Where the
// tiles don't divide the region, the last one moves back to overlap the one before, so a few cells
// are copied twice and nothing outside the region is touched.
//
// A copy first lists the tiles, so that its kernel is one flat loop that can look ahead. To keep
// the list short, a large region is covered in the same way by equal patches, and one list serves
// them all.

import ./orientation { Axis }
import ./pairing { Pairing }

// How many cells are in a vector. Four F64s fill one of AVX2's.
pub const lanes = 4

// Longer lists are no faster.
const max_patch_tiles = 128

// Enough for a corner, or for an edge of a small block.
const few_tiles = 20

// How a face, an edge or a corner is copied.
pub type Method =
  // One short row at a time, for a region that's too small for the others.
  | cells
  // Along rows that are at least a vector long.
  | rows
  | reversed_rows
  // Across rows that are shorter than a vector, several at a time.
  | strips
  | reversed_strips
  // In small tiles, where the message runs along the receiver's y or z.
  | transposed

// The steps in a list from one of a tile's fields to the next, and from one of its rows to the
// next. Their ranges let the kernels add them up without testing for overflow.
pub data TileSteps { field: Size, row: Step }
pub type Step = Int where -(1 << 56) <= it <= 1 << 56

// A place, counted in the block's values and in the message's cells.
pub data Position { block: Size, message: Size }

pub data Walk {
  method: Method,

  // A tile's cells along x, and its rows.
  width: u8,
  height: u8,
  tile_steps: TileSteps,
  fields: Size,
  cell_count: Size,

  // Where the first patch starts in the lists, and where the first tile starts in a patch.
  first_patch: Position,
  first_tile: Position,
  patch_tiles: u8,
  spans: [Span; 3],
}

// How a region is covered along one axis.
pub data Span {
  // The steps from one cell to the next.
  block_step: Size,
  message_step: Step,

  // The cell at which the last patch starts.
  last_patch: Size,
  patch_cells: u16,
  patch_tiles: u8,
  tile_cells: u8,
}

// A tile has `height` rows of `width` cells, and its rows follow each other along `across`.
data Tile { method: Method, width: Int, height: Int = 1, across: Axis = 1 }

fn choose_tile(pairing: Pairing) -> Tile {
  Pairing { size, message_steps: steps, .. } = pairing
  is_reversed = steps[0] < 0
  if size[0] >= lanes and steps[0].abs() == 1 {
    width = if size[0] >= 2 * lanes { 2 * lanes } else { lanes }
    return Tile { method: if is_reversed { :reversed_rows } else { :rows }, width }
  }

  for across in 1..3 {
    // A strip's rows have to be next to each other in the message.
    is_one_run = steps[across].abs() == size[0] and (size[0] == 1 or steps[0].abs() == 1)
    if is_one_run and size[across] >= lanes {
      method: Method = if is_reversed and size[0] > 1 { :reversed_strips } else { :strips }
      return Tile { method, width: size[0], height: lanes, across }
    }

    if size[0] >= 2 and size[across] >= 2 and steps[across].abs() == 1 {
      (width, height) = (min(size[0], lanes), min(size[across], lanes))
      if max(width, height) == lanes { return Tile { method: :transposed, width, height, across } }
    }
  }

  Tile { method: :cells, width: size[0] }
}

fn Tile.size(self) -> [Int; 3] {
  [@width, if @across == 1 { @height } else { 1 }, if @across == 2 { @height } else { 1 }]
}

// Cuts each axis into as few equal lengths as will keep a patch within `max_tiles`.
fn patch_size(region: [Int; 3], tile: [Int; 3], max_tiles: Int) -> [Int; 3] {
  var patch = [0; 3], room = max_tiles
  for axis, cells in region {
    patches = cells.ceil_div(room * tile[axis])
    patch[axis] = max(cells.ceil_div(patches), tile[axis])
    room /= patch[axis].ceil_div(tile[axis])
  }

  patch
}

pub fn Walk.new(pairing: Pairing, max_tiles: Int = max_patch_tiles) -> Walk {
  require 1 <= max_tiles <= max_patch_tiles

  Pairing { size, block_steps, message_steps, .. } = pairing
  tile = choose_tile(pairing)
  tile_size = tile.size()
  patch = patch_size(size, tile_size, max_tiles)

  // A run of the message is read from its low end, which is the far end along a reversed axis.
  var first_patch = Position { block: pairing.block_start, message: 0 }
  var first_tile = Position { block: 0, message: 0 }
  for axis, step in message_steps {
    first_patch.message += (size[axis] - patch[axis]) * max(-step, 0)
    first_tile.message += (patch[axis] - tile_size[axis]) * max(-step, 0)
  }

  // So a tile's rows may start from the last. If it's read by columns, those start from the first.
  var row_step = block_steps[tile.across]
  if message_steps[tile.across] < 0 {
    first_tile.block += (tile.height - 1) * row_step
    row_step = -row_step
  }

  if tile.method is :transposed | :cells {
    first_tile.message += (tile.width - 1) * max(-message_steps[0], 0)
  }

  spans = List.filled_by(3, axis => Span {
    block_step: block_steps[axis],
    message_step: message_steps[axis],
    last_patch: size[axis] - patch[axis],
    patch_cells: u16(patch[axis]),
    patch_tiles: u8(patch[axis].ceil_div(tile_size[axis])),
    tile_cells: u8(tile_size[axis]),
  })

  Walk {
    method: tile.method,
    width: u8(tile.width),
    height: u8(tile.height),
    tile_steps: TileSteps { field: pairing.field_step, row: row_step },
    fields: pairing.fields,
    cell_count: pairing.cell_count(),
    first_patch,
    first_tile,
    patch_tiles: spans[0].patch_tiles * spans[1].patch_tiles * spans[2].patch_tiles,
    spans: [spans[0], spans[1], spans[2]],
  }
}

// Visits each patch, with its tiles and where it starts in the block and in the message's cells.
pub inline fn Walk.each_patch(self, visit: fn([Position], Int, Int)) {
  // An array is cleared where it's declared, so edges and corners get a small one.
  if @patch_tiles <= few_tiles {
    @each_patch_within<few_tiles>(visit)
  } else {
    @each_patch_within<max_patch_tiles>(visit)
  }
}

inline fn Walk.each_patch_within<capacity>(self, visit: fn([Position], Int, Int)) {
  var room = [Position { block: 0, message: 0 }; capacity]
  edit tiles = room[..@patch_tiles]
  @list_tiles(edit tiles)

  // Setting the loops up would be much of a small region's time.
  if @spans.all(span => span.last_patch == 0) {
    return visit(tiles, @first_patch.block, @first_patch.message)
  }

  @spans[2].each_patch(@first_patch.block, @first_patch.message, (block_plane, message_plane) => {
    @spans[1].each_patch(block_plane, message_plane, (block_line, message_line) => {
      @spans[0].each_patch(
        block_line,
        message_line,
        (block, message) => visit(tiles, block, message),
      )
    })
  })
}

inline fn Span.each_patch(self, block_start: Int, message_start: Int, visit: fn(Int, Int)) {
  cells = Int(@patch_cells)
  for unmoved in 0..@last_patch + cells by cells {
    cell = min(unmoved, @last_patch)
    visit(block_start + cell * @block_step, message_start + cell * @message_step)
  }
}

// Lists a patch's tiles in the order that the block is stored. One tile is repeated to make a line,
// the line to make a plane, and the plane to make the patch.
inline fn Walk.list_tiles(self, edit tiles: [Position]) {
  tiles[0] = @first_tile
  var listed: Size = 1
  for span in @spans {
    if span.patch_tiles == 1 { continue }
    last: Size = listed * (Int(span.patch_tiles) - 1)
    span.shift(Int(span.tile_cells), listed, edit tiles[..last])
    span.shift(Int(span.patch_cells) - Int(span.tile_cells), last, edit tiles[..last + listed])
    listed += last
  }
}

// Puts each tile this many cells past the one that's `distance` before it in the list.
fn Span.shift(self, cells: Int, distance: Size, edit tiles: [Position]) {
  block_move: Size = cells * @block_step
  message_move: Step = cells * @message_step
  for at in distance..tiles.size {
    Position { block, message } = tiles[at - distance]
    tiles[at] = Position { block: block + block_move, message: message + message_move }
  }
}
