// Boxes of cells, and how they look from a neighboring block.

part proofs/region

import ./orientation { Axis, Direction, Orientation }

// A cell's x, y and z. A block's interior starts at [0, 0, 0], so its low borders are negative.
pub type Cell = [Int; 3]

// The cells from `start` up to `end`, which is left out.
pub data Region { start: Cell, end: Cell }

pub fn Region.size(self) -> [Int; 3] {
  [@end[0] - @start[0], @end[1] - @start[1], @end[2] - @start[2]]
}

pub fn Region.is_empty(self) -> Bool { not @has(@start) }

pub fn Region.has(self, cell: Cell) -> Bool {
  @start[0] <= cell[0] < @end[0]
    and @start[1] <= cell[1] < @end[1]
    and @start[2] <= cell[2] < @end[2]
}

// Whether its first cell comes before the other's in a block's list.
internal fn Region.starts_before(self, other: Region) -> Bool {
  (@start[2], @start[1], @start[0]) < (other.start[2], other.start[1], other.start[0])
}

internal spec fn Region.length(self, axis: Axis) -> Int { @end[axis] - @start[axis] }

internal spec fn Region.volume(self) -> Int {
  opaque
  @length(0) * @length(1) * @length(2)
}

internal spec fn Region.is_apart_from(self, other: Region) -> Bool {
  every cell: Cell { not (@has(cell) and other.has(cell)) }
}

// Whether it has some cells, and all of them are in `outer`.
internal spec fn Region.is_inside(self, outer: Region) -> Bool {
  every axis in 0..3 {
    outer.start[axis] <= @start[axis] < @end[axis] <= outer.end[axis]
  }
}

pub fn Region.cell_count(self) -> Size {
  if @is_empty() { return 0 }
  size = @size()
  size[0] * size[1] * size[2]
}

// Lists the cells, with x changing fastest. It's meant for setting a block up, and not for a hot
// loop.
pub fn Region.cells(self) -> List<Cell> {
  claim every cell: Cell { result.has(cell) == @has(cell) }

  var cells = List<Cell>()
  for z in @start[2]..@end[2] {
    invariant every cell: Cell { cells.has(cell) == (@has(cell) and cell[2] < z) }

    for y in @start[1]..@end[1] {
      for x in @start[0]..@end[0] { cells.push([x, y, z]) }
    }
  }

  cells
}

// Returns the cells that are in both regions.
pub fn Region.overlap(self, other: Region) -> Region {
  claim every cell: Cell { result.has(cell) == (@has(cell) and other.has(cell)) }

  Region {
    start: [
      max(@start[0], other.start[0]),
      max(@start[1], other.start[1]),
      max(@start[2], other.start[2]),
    ],
    end: [min(@end[0], other.end[0]), min(@end[1], other.end[1]), min(@end[2], other.end[2])],
  }
}

// Returns how many of its cells are in none of the others.
internal fn Region.count_outside(self, others: [Region]) -> Size {
  proved require @is_inside(self), @volume() <= Size.largest(), are_apart(others)
  claim (result == 0) == @is_covered_by(others)
  claim never panics

  var left = @count_shared(self)
  for done, other in others {
    invariant left == @volume() - others[..done].sum(each => shared_cells(each, self))

    proof shares_add_up(others[..done + 1], self)
    left -= @count_shared(other)
  }

  left
}

fn Region.count_shared(self, other: Region) -> Size {
  proved require @is_inside(self), @volume() <= Size.largest()
  claim result == shared_cells(other, self)
  claim never panics

  proof overlap_fits(other, self)
  shared = other.overlap(self)
  prove if not shared.is_empty() {
    every axis in 0..3 { shared.length(axis) == shared_length(other, self, axis) }
  }

  shared.cell_count()
}

internal spec fn Region.is_covered_by(self, others: [Region]) -> Bool {
  opaque
  every cell: Cell {
    if @has(cell) {
      any other in others { other.has(cell) }
    }
  }
}

// Where a neighbor's interior lies in a block's coordinates, and how it's turned.
pub data Placement { extent: Region, orientation: Orientation }

// Returns the neighbor's coordinates for one of the block's cells. This defines "mirrors".
pub spec fn Placement.mirror(self, cell: Cell) -> [Int] {
  [
    @distance(cell, @orientation.x),
    @distance(cell, @orientation.y),
    @distance(cell, @orientation.z),
  ]
}

spec fn Placement.distance(self, cell: Cell, along: Direction) -> Int {
  axis = along.axis
  if along.is_backward {
    @extent.end[axis] - 1 - cell[axis]
  } else {
    cell[axis] - @extent.start[axis]
  }
}

// Whether a region of the block's and one of the neighbor's are the same cells.
pub spec fn Placement.matches(self, ours: Region, theirs: Region) -> Bool {
  every own_axis in 0..3 {
    along = @orientation.direction(own_axis)
    start = if along.is_backward {
      @distance(ours.end, along) + 1
    } else {
      @distance(ours.start, along)
    }

    theirs.start[own_axis] == start and theirs.length(own_axis) == ours.length(along.axis)
  }
}

// Takes a region in the block's coordinates, and returns the same cells in the neighbor's.
// This, `span` and `inverse` are inline so that a caller's proof sees that their numbers are small.
pub inline fn Placement.to_neighbor(self, region: Region) -> Region {
  claim @matches(region, result)
  claim every cell: Cell {
    region.has(cell)
      == every axis in 0..3 { result.start[axis] <= @mirror(cell)[axis] < result.end[axis] }
  }

  (x, y, z) =
    (@span(region, @orientation.x), @span(region, @orientation.y), @span(region, @orientation.z))
  Region { start: [x.0, y.0, z.0], end: [x.1, y.1, z.1] }
}

// Returns where a region starts and ends on the neighbor's axis that points in this direction.
inline fn Placement.span(self, region: Region, along: Direction) -> (Int, Int) {
  axis = along.axis
  if along.is_backward {
    (@extent.end[axis] - region.end[axis], @extent.end[axis] - region.start[axis])
  } else {
    (region.start[axis] - @extent.start[axis], region.end[axis] - @extent.start[axis])
  }
}

// Returns where the block, which has this interior, lies in the neighbor's coordinates.
pub inline fn Placement.inverse(self, interior: Region) -> Placement {
  Placement { extent: @to_neighbor(interior), orientation: @orientation.inverse() }
}

// Whether the extent is the neighbor's size, and is clear of the block's interior.
pub spec fn Placement.fits_beside(self, block_size: [Int; 3], neighbor_size: [Int; 3]) -> Bool {
  is_clear = any axis in 0..3 {
    @extent.end[axis] <= 0 or @extent.start[axis] >= block_size[axis]
  }

  is_clear and every own_axis in 0..3 {
    axis = @orientation.direction(own_axis).axis
    @extent.end[axis] - @extent.start[axis] == neighbor_size[own_axis]
  }
}
