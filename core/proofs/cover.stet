// How equal boxes cover a larger one, as tiles do a patch and patches do a region. It's only for
// proofs.

import ../orientation { Axis }
import ../pairing { Offset }

// One axis has `count` pieces of one length. The last has moved back, to start at `last`.
pub spec data Cuts { count: Int, length: Int, last: Int }

pub spec fn Cuts.is_valid(self) -> Bool {
  @count >= 1
    and @length >= 1
    and @last >= 0
    and (@count - 1) * @length < @last + @length <= @count * @length
}

pub spec fn Cuts.start(self, number: Int) -> Int { min(number * @length, @last) }

// The pieces are numbered with x changing fastest.
pub spec data Cover { x: Cuts, y: Cuts, z: Cuts }

pub spec fn Cover.along(self, axis: Axis) -> Cuts {
  if axis == 0 { @x } else if axis == 1 { @y } else { @z }
}

pub spec fn Cover.is_valid(self) -> Bool { @x.is_valid() and @y.is_valid() and @z.is_valid() }

pub spec fn Cover.count(self) -> Int { @count_over(3) }

// How many pieces a line, a plane or the whole box has, for 1, 2 or 3 axes.
pub spec fn Cover.count_over(self, axes: Int) -> Int {
  match axes {
    0 => 1
    1 => @x.count
    2 => @x.count * @y.count
    else => @x.count * @y.count * @z.count
  }
}

// The lowest cell of a piece.
pub spec fn Cover.corner(self, number: Int) -> Offset {
  opaque
  (line, plane) = (max(@count_over(1), 1), max(@count_over(2), 1))
  Offset {
    x: @x.start(number % plane % line),
    y: @y.start(number % plane / line),
    z: @z.start(number / plane),
  }
}

// The number of a piece that has this cell.
pub spec fn Cover.piece_with(self, cell: Offset) -> Int {
  opaque
  cell.z / max(@z.length, 1) * @count_over(2)
    + cell.y / max(@y.length, 1) * @count_over(1)
    + cell.x / max(@x.length, 1)
}

pub proof fn piece_is_inside(cover: Cover, number: Int) {
  require cover.is_valid(), number >= 0
  claim every axis in 0..3 {
    0 <= cover.corner(number).along(axis) <= cover.along(axis).last
  }

  claim cover.corner(0) == Offset { x: 0, y: 0, z: 0 }
}

pub proof fn cell_is_covered(cover: Cover, cell: Offset) {
  require cover.is_valid()
  require every axis in 0..3 {
    0 <= cell.along(axis) < cover.along(axis).last + cover.along(axis).length
  }

  spec number = cover.piece_with(cell)
  claim 0 <= number < cover.count()
  claim every axis in 0..3 {
    0 <= cell.along(axis) - cover.corner(number).along(axis) < cover.along(axis).length
  }

  (x, y, z) = (cell.x / cover.x.length, cell.y / cover.y.length, cell.z / cover.z.length)
  corner_by_axes(cover, x, y, z)
}

proof fn corner_by_axes(cover: Cover, x: Int, y: Int, z: Int) {
  require 0 <= x < cover.x.count, 0 <= y < cover.y.count, 0 <= z < cover.z.count

  spec number = z * cover.count_over(2) + y * cover.count_over(1) + x
  claim 0 <= number < cover.count()
  claim cover.corner(number)
    == Offset { x: cover.x.start(x), y: cover.y.start(y), z: cover.z.start(z) }

  index_splits(z, y * cover.count_over(1) + x, cover.count_over(2))
}

// The first piece, line or plane is repeated along the next axis.
pub proof fn pieces_repeat(cover: Cover, axis: Axis, repeat: Int, first: Int, steps: [Int; 3]) {
  require cover.is_valid(),
    0 <= repeat < cover.along(axis).count,
    0 <= first < cover.count_over(axis)
  claim cover.corner(repeat * cover.count_over(axis) + first).times(steps)
    == cover.corner(first).times(steps) + cover.along(axis).start(repeat) * steps[axis]

  (x, y) = (first % cover.x.count, first / cover.x.count)
  if axis == 0 { corner_by_axes(cover, repeat, 0, 0) }

  if axis == 1 {
    corner_by_axes(cover, first, 0, 0)
    corner_by_axes(cover, first, repeat, 0)
  }

  if axis == 2 {
    corner_by_axes(cover, x, y, 0)
    corner_by_axes(cover, x, y, repeat)
  }
}
