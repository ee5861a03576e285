// Grids that are connected at random, which the package and the model have to accept, refuse and
// exchange alike.

import halo { Connection, Grid, Lattice, Orientation, Plan }
import sim
import ./model

type Verdict = accepted | misfit | two_sources

fn planned(grid: Grid) -> Verdict {
  _ = Plan(grid) catch error {
    return match error {
      :two_sources(_, _, _, _) => :two_sources
      :mismatched_sizes(_, _, _, _) | :too_thin(_, _) | :invalid_offset(_, _) => :misfit
      else => panic("{error}")
    }
  }

  :accepted
}

// Judges one more connection, given the border cells that already have a source.
fn modeled(grid: Grid, connection: Connection, edit filled: Set<(Int, [Int; 3])>) -> Verdict {
  near = grid.blocks[connection.block]
  far = model.seen_size(grid.blocks[connection.neighbor], connection.orientation)
  for axis, step in connection.side {
    if step != 0 and min(near[axis], far[axis]) < grid.depth { return :misfit }
    if step == 0 and connection.offset is none and near[axis] != far[axis] { return :misfit }
  }

  cells = model.links(grid, connection).map(link => (link.to_block, link.to_cell))
  if cells.is_empty() { return :misfit }
  if Set.of(cells).size < cells.size or cells.any(cell => filled.has(cell)) { return :two_sources }
  filled.extend(cells)
  :accepted
}

fn any_connection(block_count: Int) -> Connection {
  var side = [0; 3], offset = [0; 3]
  for _ in 0..=Sim.below(3) { side[Sim.below(3)] = sim.one_of([-1, 1]) }
  for axis in 0..3 {
    if side[axis] == 0 { offset[axis] = Sim.below(13) - 6 }
  }

  Connection {
    block: Sim.below(block_count),
    side,
    neighbor: Sim.below(block_count),
    orientation: sim.one_of(Orientation.all()),
    offset: if Sim.below(2) == 0 { none } else { offset },
    is_partial: true,
  }
}

// Keeps those of ten connections that can be added. All are marked, so a gap isn't a fault.
pub fn any_grid() -> Grid {
  // With only two widths in a grid, sides often match.
  widths = [1 + Sim.below(6), 1 + Sim.below(11)]
  blocks = List.filled_by(1 + Sim.below(3), _ => [
    sim.one_of(widths),
    sim.one_of(widths),
    sim.one_of(widths),
  ])
  var grid = Grid { blocks, connections: [], depth: 1 + Sim.below(4), fields: 1 + Sim.below(6) }
  var filled = Set<(Int, [Int; 3])>()
  for _ in 0..10 {
    connection = any_connection(blocks.size)
    grid.connections.push(connection)
    verdict = modeled(grid, connection, edit filled)
    expect planned(grid) == verdict
    if verdict != :accepted { _ = grid.connections.pop() }
  }

  grid
}

test "random grids" (_seed: u64) { model.expect_exchange_matches(any_grid()) }

// Cuts a face into uneven tiles, each of them a turned block. A few are missing or a cell too
// narrow, and those at the ends may hang over.
pub fn any_tiled_face() -> Grid {
  (depth, normal) = (1 + Sim.below(2), Sim.below(3))
  (across, down) = ((normal + 1) % 3, (normal + 2) % 3)
  (columns, rows) = (any_cuts(), any_cuts())
  var side = [0; 3], size = [depth; 3]
  side[normal] = sim.one_of([-1, 1])
  size[across] = columns[columns.size - 1] - Sim.below(2)
  size[down] = rows[rows.size - 1]

  var grid = Grid { blocks: [size], connections: [], depth, fields: 1 + Sim.below(3) }
  for column in 1..columns.size {
    for row in 1..rows.size {
      if Sim.below(10) == 0 { continue }
      var offset = [0; 3], tile = [depth; 3]
      (offset[across], offset[down]) = (columns[column - 1], rows[row - 1])
      tile[across] = columns[column] - offset[across]
      tile[down] = rows[row] - offset[down] - (if Sim.below(10) == 0 { 1 } else { 0 })
      (neighbor, orientation) = (grid.blocks.size, sim.one_of(Orientation.all()))
      grid.blocks.push(orientation.own_size(tile))
      grid.connections.push(Connection { block: 0, side, neighbor, orientation, offset })
    }
  }

  grid
}

fn any_cuts() -> List<Int> {
  var cuts: List<Int> = [0]
  for last in 0..=Sim.below(3) { cuts.push(cuts[last] + 2 + Sim.below(3)) }
  cuts
}

test "a grid is refused just when an unmarked connection has a gap in a side" (
  is_tiled: Bool,
  _seed: u64,
) {
  var grid = if is_tiled { any_tiled_face() } else { any_grid() }
  for edit connection in grid.connections { connection.is_partial = Sim.below(4) == 0 }

  // Marking one connection brings up the next.
  for gap in model.gaps(grid) {
    if grid.connections[gap.connection].is_partial { continue }
    expect Plan(grid) fails :unfilled_side(connection, block, side, cells)
      and model.Gap { connection, block, side, cells } == gap
    grid.connections[gap.connection].is_partial = true
  }

  model.expect_exchange_matches(grid)
}

fn any_widths() -> List<Int> { List.filled_by(1 + Sim.below(2), _ => 2 + Sim.below(3)) }

// A wrapped box of so few blocks that each message has many parts.
pub fn any_small_lattice() -> Grid {
  Lattice { widths: [any_widths(), any_widths(), any_widths()], wraps: [true; 3] }.turned_grid(
    1 + Sim.below(2),
    1 + Sim.below(5),
    _ => sim.one_of(Orientation.all()),
  )
}

// Lists the connections in any order and from either end, and may spell out an offset of zero.
pub fn relisted(grid: Grid) -> Grid {
  var connections = List<Connection>()
  for connection in grid.connections {
    var again = if Sim.below(2) == 0 { connection } else { model.from_other_end(grid, connection) }
    if again.offset is none and Sim.below(2) == 0 { again.offset = [0; 3] }
    expect Set.of(model.links(grid, again)) == Set.of(model.links(grid, connection))
    connections.insert(Sim.below(connections.size + 1), again)
  }

  Grid { ..grid, connections }
}

test "a message doesn't depend on how the connections are listed" (is_lattice: Bool, _seed: u64) {
  grid = if is_lattice { any_small_lattice() } else { any_grid() }
  other = relisted(grid)
  model.expect_exchange_matches(other)

  (ours, theirs) = (Plan(grid), Plan(other))
  var blocks = model.numbered_blocks(ours), buffers = ours.new_buffers(-1)
  var expected = copy blocks, their_buffers = theirs.new_buffers(-1)
  theirs.exchange(edit expected, edit their_buffers)
  for number, message in ours.messages {
    message.pack(blocks[message.sender], edit buffers[number])
    theirs.messages[number].unpack(buffers[number], edit blocks[message.receiver])
  }

  expect blocks == expected
  expect buffers == their_buffers
}

test "planning doesn't panic, whatever the numbers" (grid: Grid) {
  _ = Plan(grid) catch error { expect not "{error}".is_empty() }
}

test "the largest blocks that a list could hold are planned" {
  long = (1 << 56) / 9 - 2
  connection = Connection {
    block: 0,
    side: [0, 1, 0],
    neighbor: 1,
    orientation: Orientation { x: :minus_z, z: :minus_x },
  }

  plan = Plan(Grid { blocks: [[long, 1, 1], [1, 1, long]], connections: [connection], depth: 1 })
  expect plan.messages.map(message => Int(message.size)) == [long, long]
}
