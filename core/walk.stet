// Chooses how a region is copied, and works out the loops in advance.
//
// A region is covered by tiles, each of which is a few cells along x in one or more rows. Where the
// tiles don't divide the region, the last one moves back to overlap the one before, so a few cells
// are copied twice and nothing outside the region is touched.
//
// A copy first lists the tiles, so that its kernel is one flat loop that can look ahead. To keep
// the list short, a large region is covered in the same way by equal patches, and one list serves
// them all.

part proofs/walk, proofs/tiles, proofs/coverage

import ./choice { Choice }
import ./layout { Layout, max_values }
import ./orientation { Axis }
import ./pairing {
  Offset, Pairing, Value, cell_has_its_number, cell_is_in_lists, cells_are_numbered, group_size,
  move_is_small, piece_starts_in_message, steps_are_small, value_is_in_lists,
}
import ./proofs/copying { Source, nears }
import ./proofs/cover { Cover, Cuts }
import ./proofs/tile_map { Spot, TileMap }
import ./region { Region }

// How many cells are in a vector. Four F64s fill one of AVX2's.
pub const lanes = 4

// Longer lists are no faster.
const max_patch_tiles = 128

// Enough for a corner, or for an edge of a small block.
const few_tiles = 20

// How a face, an edge or a corner is copied.
pub type Method =
  // One short row at a time, for a region that's too small for the others.
  | cells
  // Along rows that are at least a vector long.
  | rows
  | reversed_rows
  // Across rows that are shorter than a vector, several at a time.
  | strips
  | reversed_strips
  // In small tiles, where the message runs along the receiver's y or z.
  | transposed

// The steps in a list from one of a tile's fields to the next, and from one of its rows to the
// next. Their ranges let the kernels add them up without testing for overflow.
pub data TileSteps { field: Size, row: Step }
pub type Step = Int where -(1 << 56) <= it <= 1 << 56

// Where something is, counted in the block's values and in the message's cells.
pub data Position { block: Size, message: Size }

pub type Walk {
  pub readonly method: Method,

  // A tile's cells along x, and its rows.
  pub readonly width: u8,
  pub readonly height: u8,
  pub readonly tile_steps: TileSteps,
  pub readonly fields: Size,
  pub readonly cell_count: Size,

  // Where the first patch starts in the lists, and where the first tile starts in a patch.
  first_patch: Position,
  first_tile: Position,
  patch_tiles: u8,
  pub readonly spans: [Span; 3],

  // What it was worked out from.
  pub readonly pairing: ProofOnly<Pairing>,
  tile: ProofOnly<Tile>,
}
  claim @patch_tiles <= max_patch_tiles and @is_sound()

// Whether the walk's tiles and patches cover its pairing, and start in the right positions.
spec fn Walk.is_sound(self) -> Bool {
  opaque
  @tile.suits(@pairing)
    and @method == @tile.method
    and @width == @tile.width
    and @height == @tile.height
    and @fields == @pairing.fields
    and @cell_count == @pairing.cells()
    and @tile_steps.field == @pairing.field_step
    and @tile_steps.row == @tile.row_step(@pairing)
    and (every axis in 0..3 { @spans[axis].covers(@pairing, axis, @tile.size()[axis]) })
    and @patch_tiles == @spans[0].patch_tiles * @spans[1].patch_tiles * @spans[2].patch_tiles
    and is_first_patch(@first_patch, @pairing, @spans)
    and is_first_tile(@first_tile, @pairing, @tile, @spans)
}

// How a region is covered along one axis.
pub data Span {
  // The steps from one cell to the next.
  block_step: Size,
  message_step: Step,

  // The cell at which the last patch starts.
  last_patch: Size,
  patch_cells: u16,
  patch_tiles: u8,
  tile_cells: u8,
}

spec fn Span.covers(self, pairing: Pairing, axis: Axis, tile_cells: Int) -> Bool {
  @block_step == pairing.block_steps[axis]
    and @message_step == pairing.message_steps[axis]
    and @last_patch + @patch_cells == pairing.size[axis]
    and @tile_cells == tile_cells
    and @has_right_tiles()
}

// Whether a patch has just enough tiles.
spec fn Span.has_right_tiles(self) -> Bool {
  1 <= @tile_cells <= @patch_cells
    and 1 <= @patch_tiles
    and (@patch_tiles - 1) * @tile_cells < @patch_cells <= @patch_tiles * @tile_cells
}

// A tile has `height` rows of `width` cells, and its rows follow each other along `across`.
data Tile { method: Method, width: Size, height: Size = 1, across: Axis = 1 }

// Whether the tile fits in the region, and a kernel can copy it in the message's order.
spec fn Tile.suits(self, pairing: Pairing) -> Bool {
  opaque
  (along, down) = (pairing.message_steps[0], pairing.message_steps[@across])
  is_strip = @width <= 3 and @height == lanes and max(down, -down) == @width
  @across != 0
    and 1 <= @width <= pairing.size[0]
    and 1 <= @height <= pairing.size[@across]
    and (@method is :rows | :strips | :cells or not pairing.is_outgoing())
    and match @method {
      :cells => @width <= 3 and @height == 1
      :rows => @width is 4 | 8 and @height == 1 and along == 1
      :reversed_rows => @width is 4 | 8 and @height == 1 and along == -1
      :strips => is_strip and (@width == 1 or along == 1)
      :reversed_strips => is_strip and @width > 1 and along == -1
      :transposed =>
        min(@width, @height) >= 2 and max(@width, @height) == lanes and max(down, -down) == 1
    }
}

fn choose_tile(pairing: Pairing) -> Tile {
  claim result.suits(pairing)
  claim never panics

  proof steps_are_small(pairing)
  Pairing { size, message_steps: steps, .. } = pairing
  is_reversed = steps[0] < 0
  if size[0] >= lanes and steps[0].abs() == 1 {
    width = if size[0] >= 2 * lanes { 2 * lanes } else { lanes }
    return Tile { method: if is_reversed { :reversed_rows } else { :rows }, width }
  }

  for across in 1..3 {
    // A strip's rows have to be next to each other in the message.
    is_one_run = steps[across].abs() == size[0] and (size[0] == 1 or steps[0].abs() == 1)
    if is_one_run and size[across] >= lanes {
      method: Method = if is_reversed and size[0] > 1 { :reversed_strips } else { :strips }
      return Tile { method, width: size[0], height: lanes, across }
    }

    if size[0] >= 2 and size[across] >= 2 and steps[across].abs() == 1 {
      (width, height) = (min(size[0], lanes), min(size[across], lanes))
      if max(width, height) == lanes { return Tile { method: :transposed, width, height, across } }
    }
  }

  Tile { method: :cells, width: size[0] }
}

fn Tile.size(self) -> [Int; 3] {
  [@width, if @across == 1 { @height } else { 1 }, if @across == 2 { @height } else { 1 }]
}

// A run of the message is read from its low end, which is the far end along a reversed axis. So a
// tile's rows may start from the last.
fn Tile.row_step(self, pairing: Pairing) -> Step {
  claim never panics

  proof steps_are_small(pairing)
  step = pairing.block_steps[@across]
  if pairing.message_steps[@across] < 0 { -step } else { step }
}

// Cuts an axis into as few equal lengths as will keep each within `max_tiles`.
fn Span.new(pairing: Pairing, axis: Axis, tile_cells: Int, max_tiles: Int) -> Span {
  proved require 1 <= tile_cells <= min(2 * lanes, pairing.size[axis]),
    1 <= max_tiles <= max_patch_tiles
  claim result.covers(pairing, axis, tile_cells) and result.patch_tiles <= max_tiles
  claim never panics

  proof steps_are_small(pairing)
  cells = pairing.size[axis]
  patches = cells.ceil_div(max_tiles * tile_cells)
  patch_cells = max(cells.ceil_div(patches), tile_cells)
  prove patch_cells <= max_tiles * tile_cells
  Span {
    block_step: pairing.block_steps[axis],
    message_step: pairing.message_steps[axis],
    last_patch: cells - patch_cells,
    patch_cells: u16(patch_cells),
    patch_tiles: u8(patch_cells.ceil_div(tile_cells)),
    tile_cells: u8(tile_cells),
  }
}

pub fn Walk.new(pairing: Pairing, max_tiles: Int = max_patch_tiles) -> Walk {
  require 1 <= max_tiles <= max_patch_tiles
  claim result.pairing == pairing
  claim never panics

  tile = choose_tile(pairing)
  x = Span(pairing, 0, tile.size()[0], max_tiles)
  max_lines = max_tiles / x.patch_tiles
  y = Span(pairing, 1, tile.size()[1], max_lines)
  z = Span(pairing, 2, tile.size()[2], max_lines / y.patch_tiles)

  spans = [x, y, z]
  Walk {
    method: tile.method,
    width: u8(tile.width),
    height: u8(tile.height),
    tile_steps: TileSteps { field: pairing.field_step, row: tile.row_step(pairing) },
    fields: pairing.fields,
    cell_count: pairing.cell_count(),
    first_patch: first_patch(pairing, spans),
    first_tile: first_tile(pairing, tile, spans),
    patch_tiles: x.patch_tiles * y.patch_tiles * z.patch_tiles,
    spans,
    pairing: proof_only(pairing),
    tile: proof_only(tile),
  }
}

// Lends the walk for just the chosen fields.
internal inline fn Walk.with_only(self, choice: Choice, visit: fn(Walk)) {
  // Making another walk would be much of a small region's time.
  if choice.count == @fields { visit(self) } else { visit(@narrowed(choice)) }
}

// The fields don't affect the tiles or the patches.
internal inline fn Walk.narrowed(self, choice: Choice) -> Walk {
  proved require choice.is_within(@pairing.fields)
  claim result.pairing == @pairing.narrowed(choice)
  claim never panics

  // A caller's proof needs this to rule out a panic.
  proof first_field_is_in_list(self, choice)
  block = @first_patch.block + choice.first * @tile_steps.field
  Walk {
    ..self,
    fields: choice.count,
    first_patch: Position { ..@first_patch, block },
    pairing: proof_only(@pairing.narrowed(choice)),
  }
}

// Lists where each cell is in the block's first field, in the order of the message.
internal fn Walk.list_positions(self, edit positions: [u16]) {
  proved require positions.size == @pairing.cells(), @pairing.fits_in_first(u16.max_value())
  claim @pairing.has_positions(positions)
  claim never panics

  proof spans_cover_axes(self)
  proof cells_are_numbered(@pairing)
  proof cell_is_in_lists(@pairing, @pairing.last_cell())
  [along, down, up] = @spans
  first =
    along.behind(along.cells() - 1) + down.behind(down.cells() - 1) + up.behind(up.cells() - 1)
  for z in 0..up.cells() {
    for y in 0..down.cells() {
      invariant @pairing.has_positions_before(Offset { x: 0, y, z }, positions)

      for x in 0..along.cells() {
        invariant @pairing.has_positions_before(Offset { x, y, z }, positions)

        proof cell_has_a_position(self, Offset { x, y, z })
        number = first + x * along.message_step + y * down.message_step + z * up.message_step
        positions[number] = u16(@first_patch.block + x + y * down.block_step + z * up.block_step)
      }
    }
  }
}

fn Span.cells(self) -> Int { @last_patch + Int(@patch_cells) }

// Along a reversed axis, the first patch comes last in the message.
fn first_patch(pairing: Pairing, spans: [Span; 3]) -> Position {
  proved require pairing.has_cell(last_patch(spans))
  proved require every axis, span in spans { span.message_step == pairing.message_steps[axis] }
  claim is_first_patch(result, pairing, spans)
  claim never panics

  proof cell_is_in_lists(pairing, last_patch(spans))
  [x, y, z] = spans
  message = x.behind(x.last_patch) + y.behind(y.last_patch) + z.behind(z.last_patch)
  Position { block: pairing.block_start, message }
}

// Along a reversed axis, the first tile comes last in its patch.
fn first_tile(pairing: Pairing, tile: Tile, spans: [Span; 3]) -> Position {
  proved require tile.suits(pairing),
    every axis in 0..3 { spans[axis].covers(pairing, axis, tile.size()[axis]) }
  claim is_first_tile(result, pairing, tile, spans)
  claim never panics

  proof tile_fits(tile, pairing)
  proof cell_is_in_lists(pairing, cells_before(tile, spans))
  proof cell_is_in_lists(pairing, tile.offset(tile.height - 1, 0))
  [x, y, z] = spans
  message = x.behind(x.last_tile() + tile.columns_before())
    + y.behind(y.last_tile())
    + z.behind(z.last_tile())
  Position { block: (tile.height - 1) * max(-tile.row_step(pairing), 0), message }
}

// If a tile is read by columns, those start from the first, even if it's the last in the message.
fn Tile.columns_before(self) -> Int {
  if @method is :transposed | :cells { @width - 1 } else { 0 }
}

// The cell of a patch at which its last tile starts.
fn Span.last_tile(self) -> Int { Int(@patch_cells) - Int(@tile_cells) }

// How far the message runs backward over this many cells.
fn Span.behind(self, cells: Int) -> Int { cells * max(-@message_step, 0) }

pub inline fn Walk.patch_count(self) -> Size {
  claim result == @patches().count()
  claim never panics

  proof covers_are_valid(self)

  // Dividing would be much of a small region's time.
  if @spans.all(span => span.last_patch == 0) { 1 } else { @count_patches() }
}

// This and `find_patch` aren't inline, so that a build considers their guards only once.
fn Walk.count_patches(self) -> Size {
  @spans[0].patch_count() * @spans[1].patch_count() * @spans[2].patch_count()
}

fn Span.patch_count(self) -> Int {
  proved require @patch_cells >= 1
  claim result == @patches().count
  claim never panics

  @last_patch.ceil_div(Int(@patch_cells)) + 1
}

// Returns where a patch starts. They're numbered in the order that the block is stored.
internal inline fn Walk.patch_start(self, number: Int) -> Position {
  proved require 0 <= number < @patches().count()
  claim @is_patch(number, result)
  claim never panics

  proof patch_is_in_lists(self, number)
  if number == 0 { @first_patch } else { @find_patch(@patch_corner(number)) }
}

fn Walk.find_patch(self, corner: [Int; 3]) -> Position {
  [x, y, z] = corner
  [along, down, up] = @spans
  Position {
    block: @first_patch.block + x * along.block_step + y * down.block_step + z * up.block_step,
    message: @first_patch.message
      + x * along.message_step
      + y * down.message_step
      + z * up.message_step,
  }
}

fn Walk.patch_corner(self, number: Int) -> [Int; 3] {
  proved require 0 <= number < @patches().count()
  claim every axis in 0..3 { result[axis] == @patches().corner(number).along(axis) }
  claim never panics

  proof covers_are_valid(self)
  [x, y, z] = @spans
  line = x.patch_count()
  plane = line * y.patch_count()
  [
    x.patch_cell(number % plane % line),
    y.patch_cell(number % plane / line),
    z.patch_cell(number / plane),
  ]
}

fn Span.patch_cell(self, number: Int) -> Int {
  proved require @patches().is_valid(), 0 <= number < @patches().count
  claim result == @patches().start(number)
  claim never panics

  min(number * Int(@patch_cells), @last_patch)
}

// Lends the list of tiles that every patch has.
pub inline fn Walk.with_tiles(self, visit: fn([Position])) {
  // An array is cleared where it's declared, so edges and corners get a small one.
  if @patch_tiles <= few_tiles {
    @with_tiles_within<few_tiles>(visit)
  } else {
    @with_tiles_within<max_patch_tiles>(visit)
  }
}

inline fn Walk.with_tiles_within<capacity>(self, visit: fn([Position])) {
  var room = [Position { block: 0, message: 0 }; capacity]
  edit tiles = room[..@patch_tiles]
  @list_tiles(edit tiles)
  visit(tiles)
}

// Lists a patch's tiles in the order that the block is stored. One tile is repeated to make a line,
// the line to make a plane, and the plane to make the patch.
inline fn Walk.list_tiles(self, edit tiles: [Position]) {
  proved require tiles.size == @patch_tiles
  claim @has_tiles(tiles)
  claim never panics

  proof tile_is_in_lists(self, 0)
  tiles[0] = @first_tile
  var listed: Size = 1
  for axis, span in @spans {
    invariant listed == @tiles().count_over(axis)
      and listed <= tiles.size
      and @starts_with(tiles, listed)

    proof tiles_repeat(self, axis)
    if span.patch_tiles == 1 { continue }
    last: Size = listed * (Int(span.patch_tiles) - 1)
    @shift(span, Int(span.tile_cells), listed, edit tiles[..last])
    @shift(span, span.last_tile(), last, edit tiles[..last + listed])
    listed += last
  }
}

// Puts each tile this many cells past the one that's `distance` before it in the list.
fn Walk.shift(self, span: Span, cells: Int, distance: Size, edit tiles: [Position]) {
  proved require 1 <= distance <= tiles.size, @starts_with(tiles, distance)
  proved require @repeats(span, cells, distance, tiles.size)
  claim @starts_with(tiles, tiles.size)
  claim never panics

  block_move: Size = cells * span.block_step
  message_move: Step = cells * span.message_step
  for at in distance..tiles.size {
    invariant @starts_with(tiles, at)

    Position { block, message } = tiles[at - distance]
    tiles[at] = Position { block: block + block_move, message: message + message_move }
  }
}
