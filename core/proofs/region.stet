part of region

// Regions that share no cell have no more cells between them than one that holds them all.
pub proof fn volumes_add_up(regions: [Region], outer: Region) {
  require outer.is_inside(outer),
    every region in regions { region.is_inside(outer) },
    are_apart(regions)
  claim regions.sum(region => region.volume()) <= outer.volume()

  shares_add_up(regions, outer)
  sum_same(regions, region => region.volume(), region => shared_cells(region, outer))
}

internal spec fn are_apart(regions: [Region]) -> Bool {
  every second in 0..regions.size {
    every first in 0..second { regions[first].is_apart_from(regions[second]) }
  }
}

spec fn shared_length(a: Region, b: Region, axis: Axis) -> Int {
  max(min(a.end[axis], b.end[axis]) - max(a.start[axis], b.start[axis]), 0)
}

spec fn shared_cells(a: Region, b: Region) -> Int {
  opaque
  shared_length(a, b, 0) * shared_length(a, b, 1) * shared_length(a, b, 2)
}

// It's true of a single cell, and any larger region can be cut in two.
proof fn shares_add_up(regions: [Region], outer: Region) {
  require outer.is_inside(outer), are_apart(regions)
  decreases outer.length(0) + outer.length(1) + outer.length(2)

  spec shared = regions.sum(region => shared_cells(region, outer))
  claim shared <= outer.volume(), (shared == outer.volume()) == outer.is_covered_by(regions)

  axis = if outer.length(0) > 1 { 0 } else if outer.length(1) > 1 { 1 } else { 2 }
  if outer.length(axis) > 1 {
    (low, high) = outer.cut(axis)
    shares_add_up(regions, low)
    shares_add_up(regions, high)
    cut_shares_add_up(outer, outer, axis)
    prove every region in regions {
      shared_cells(region, outer) == shared_cells(region, low) + shared_cells(region, high)
    } by {
      cut_shares_add_up(region, outer, axis)
    }
  } else {
    one_cell_is_shared_once(regions, outer)
  }
}

proof fn overlap_fits(region: Region, outer: Region) {
  require outer.is_inside(outer)

  spec (x, y, z) = (
    shared_length(region, outer, 0),
    shared_length(region, outer, 1),
    shared_length(region, outer, 2),
  )
  claim if min(x, min(y, z)) >= 1 {
    max(x, max(y, z)) <= outer.volume() and x * y <= x * y * z <= outer.volume()
  }

  // Grow one factor at a time.
  mul_monotonic(x, outer.length(0), y)
  mul_monotonic(y, outer.length(1), outer.length(0))
  mul_monotonic(x * y, outer.length(0) * outer.length(1), z)
  mul_monotonic(z, outer.length(2), outer.length(0) * outer.length(1))
}

// Cuts off the first layer of cells.
spec fn Region.cut(self, axis: Axis) -> (Region, Region) {
  require @length(axis) > 1

  var low = self, high = self
  low.end[axis] = @start[axis] + 1
  high.start[axis] = @start[axis] + 1
  (low, high)
}

proof fn cut_shares_add_up(region: Region, outer: Region, axis: Axis) {
  require outer.length(axis) > 1

  spec (low, high) = (outer.cut(axis).0, outer.cut(axis).1)
  claim shared_cells(region, outer) == shared_cells(region, low) + shared_cells(region, high)
  claim outer.volume() == low.volume() + high.volume()

  prove shared_length(region, outer, axis)
    == shared_length(region, low, axis) + shared_length(region, high, axis)
}

proof fn one_cell_is_shared_once(regions: [Region], cell: Region) {
  require every axis in 0..3 { cell.length(axis) == 1 }, are_apart(regions)

  spec is_held = any region in regions { region.has(cell.start) }
  claim regions.sum(region => shared_cells(region, cell)) == (if is_held { 1 } else { 0 })

  if regions.last() is some(last) { one_cell_is_shared_once(regions[..regions.size - 1], cell) }
}
