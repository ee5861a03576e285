part of region_list

spec fn lists(cubes: Map<Cell, List<Int>>, cube: Cell, number: Int) -> Bool {
  cubes.get(cube) is some(numbers) and numbers.has(number)
}

proof fn cell_is_in_its_cube(region: Region, cell: Cell, width: Width) {
  require region.has(cell)
  claim in_cubes(region, width).has(cube_of(cell, width))

  // Each axis is a matter of rounding.
  division_keeps_order(region.start[0], cell[0], region.end[0], width)
  division_keeps_order(region.start[1], cell[1], region.end[1], width)
  division_keeps_order(region.start[2], cell[2], region.end[2], width)
}

proof fn division_keeps_order(start: Int, at: Int, end: Int, width: Width) {
  require start <= at < end
  claim start.floor_div(width) <= at.floor_div(width) < end.ceil_div(width)
}
