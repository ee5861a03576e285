// A slow model of an exchange, which copies each cell straight from block to block. It mustn't call
// the package's code, apart from the comparisons at the end of this file.

import halo { Connection, Direction, Grid, Orientation, Plan }

pub data Link { to_block: Int, to_cell: [Int; 3], from_block: Int, from_cell: [Int; 3] }

table vector(direction: Direction) -> [Int; 3] {
  :plus_x  => [1, 0, 0]
  :minus_x => [-1, 0, 0]
  :plus_y  => [0, 1, 0]
  :minus_y => [0, -1, 0]
  :plus_z  => [0, 0, 1]
  :minus_z => [0, 0, -1]
}

// Returns how far a turned block's cell is from that block's low corner, in the viewer's axes.
pub fn seen_at(cell: [Int; 3], size: [Int; 3], orientation: Orientation) -> [Int; 3] {
  var seen = [0; 3]
  for own, direction in [orientation.x, orientation.y, orientation.z] {
    for axis, sign in vector(direction) {
      if sign == 1 { seen[axis] = cell[own] }
      if sign == -1 { seen[axis] = size[own] - 1 - cell[own] }
    }
  }

  seen
}

pub fn seen_size(size: [Int; 3], orientation: Orientation) -> [Int; 3] {
  var seen = [0; 3]
  for own, direction in [orientation.x, orientation.y, orientation.z] {
    for axis, sign in vector(direction) { seen[axis] += sign.abs() * size[own] }
  }

  seen
}

// Lists a block's cells, border and all, in the order that they're stored.
pub fn all_cells(size: [Int; 3], depth: Int) -> List<[Int; 3]> {
  var cells = List<[Int; 3]>()
  for z in -depth..size[2] + depth {
    for y in -depth..size[1] + depth {
      for x in -depth..size[0] + depth { cells.push([x, y, z]) }
    }
  }

  cells
}

pub fn is_within(cell: [Int; 3], size: [Int; 3], margin: Int) -> Bool {
  every axis in 0..3 { -margin <= cell[axis] < size[axis] + margin }
}

pub fn position(grid: Grid, block: Int, field: Int, cell: [Int; 3]) -> Int {
  var at = field
  for axis in reverse 0..3 {
    at = at * (grid.blocks[block][axis] + 2 * grid.depth) + cell[axis] + grid.depth
  }

  at
}

// Lays the neighbor against the block, and links each border cell to the interior cell that's in
// the same place.
pub fn links(grid: Grid, connection: Connection) -> List<Link> {
  Connection { block, neighbor, side, orientation, offset, .. } = connection
  (near, far) = (grid.blocks[block], grid.blocks[neighbor])
  var corner = offset else [0; 3]
  for axis in 0..3 {
    if side[axis] == 1 { corner[axis] = near[axis] }
    if side[axis] == -1 { corner[axis] = -seen_size(far, orientation)[axis] }
  }

  var inward = Set<Link>(), outward = Set<Link>()
  for theirs in all_cells(far, grid.depth) {
    seen = seen_at(theirs, far, orientation)
    ours = [corner[0] + seen[0], corner[1] + seen[1], corner[2] + seen[2]]
    if is_within(ours, near, 0) {
      outward.add(Link { to_block: neighbor, to_cell: theirs, from_block: block, from_cell: ours })
    } else if is_within(ours, near, grid.depth) and is_within(theirs, far, 0) {
      inward.add(Link { to_block: block, to_cell: ours, from_block: neighbor, from_cell: theirs })
    }
  }

  // A fold is one copy, and not two.
  if inward == outward { inward.keys() } else { inward.keys() + outward.keys() }
}

// A side that a connection joins, and how many of its cells nothing fills.
pub data Gap { connection: Int, block: Int, side: [Int; 3], cells: Int }

// Lists the gaps that the caller hasn't allowed, with each connection's block before its neighbor.
pub fn gaps(grid: Grid) -> List<Gap> {
  all_links = grid.connections.flat_map(connection => links(grid, connection))
  filled = Set.of(all_links.map(link => (link.to_block, link.to_cell)))
  var found = List<Gap>()
  for number, connection in grid.connections {
    if connection.is_partial { continue }
    for (block, side) in [
      (connection.block, connection.side),
      (connection.neighbor, facing(connection)),
    ] {
      size = grid.blocks[block]
      cells = all_cells(size, grid.depth)
        .count(cell => side_of(cell, size) == side and not filled.has((block, cell)))
      if cells > 0 { found.push(Gap { connection: number, block, side, cells }) }
    }
  }

  found
}

// Returns the same connection, as its neighbor would list it.
pub fn from_other_end(grid: Grid, connection: Connection) -> Connection {
  Connection { block, neighbor, orientation, .. } = connection
  (near, far, side) = (grid.blocks[block], grid.blocks[neighbor], facing(connection))
  offset = connection.offset.map(ours => {
    var theirs = [0; 3]
    for own, direction in [orientation.x, orientation.y, orientation.z] {
      for axis, sign in vector(direction) {
        if side[own] == 0 and sign == 1 { theirs[own] = -ours[axis] }
        if side[own] == 0 and sign == -1 { theirs[own] = ours[axis] + far[own] - near[axis] }
      }
    }

    theirs
  })

  undone = Orientation.all().first_where(back => {
    seen_at(seen_at([1, 2, 3], [1; 3], orientation), [1; 3], back) == [1, 2, 3]
  }) else panic("every turn can be undone")

  Connection { ..connection, block: neighbor, side, neighbor: block, orientation: undone, offset }
}

// Returns the neighbor's side that points back at the block.
fn facing(connection: Connection) -> [Int; 3] {
  [x, y, z] = connection.side
  back = [-x, -y, -z]
  all_cells([1; 3], 1).first_where(side => seen_at(side, [1; 3], connection.orientation) == back)
    else panic("it's not a side")
}

fn side_of(cell: [Int; 3], size: [Int; 3]) -> [Int; 3] {
  var side = [0; 3]
  for axis, at in cell {
    if at < 0 { side[axis] = -1 }
    if at >= size[axis] { side[axis] = 1 }
  }

  side
}

// Makes blocks in which every value is a different number.
pub fn numbered_blocks(plan: Plan) -> List<List<Int>> {
  var blocks = plan.new_blocks(0)
  for number, edit block in blocks {
    for at, edit value in block { value = at * plan.layouts.size + number }
  }

  blocks
}

// Exchanges, and compares every value with the model's. Also expects one message for each pair of
// blocks, with no value to spare.
pub fn expect_exchange_matches(grid: Grid) {
  plan = Plan(grid)
  var blocks = numbered_blocks(plan), buffers = plan.new_buffers(-1)
  var expected = copy blocks, sizes = Map<(Int, Int), Int>()
  for link in grid.connections.flat_map(connection => links(grid, connection)) {
    sizes.get_or_insert((link.from_block, link.to_block), 0) += grid.fields
    for field in 0..grid.fields {
      value = blocks[link.from_block][position(grid, link.from_block, field, link.from_cell)]
      expected[link.to_block][position(grid, link.to_block, field, link.to_cell)] = value
    }
  }

  plan.exchange(edit blocks, edit buffers)
  expect blocks == expected
  expect plan.messages.map(message => ((message.sender, message.receiver), Int(message.size)))
    == sizes.map((pair, size) => (pair, size)).sorted()
  expect_parts_match(grid, plan)
}

// Expects each part to name the cells that it carries, and the connection that it's from.
fn expect_parts_match(grid: Grid, plan: Plan) {
  var filled = Set<(Int, Int, [Int; 3])>(), sent = Set<(Int, Int, [Int; 3])>()
  for message in plan.messages {
    for part in message.parts {
      filled.extend(part.target.cells().map(cell => (part.connection, message.receiver, cell)))
      sent.extend(part.source.cells().map(cell => (part.connection, message.sender, cell)))
    }
  }

  var expected_filled = Set<(Int, Int, [Int; 3])>(), expected_sent = Set<(Int, Int, [Int; 3])>()
  for number, connection in grid.connections {
    for link in links(grid, connection) {
      expected_filled.add((number, link.to_block, link.to_cell))
      expected_sent.add((number, link.from_block, link.from_cell))
    }
  }

  expect filled == expected_filled
  expect sent == expected_sent
}
