// Finds which of many regions a new one overlaps, without comparing it with them all.

part proofs/region_list

import ./region { Cell, Region }

type Width = Int where it >= 1

// Space is cut into cubes, and each lists the numbers of the regions that reach into it.
pub type RegionList {
  pub readonly regions: List<Region>,

  // With none there are no cubes, which saves memory and time if there are only a few regions.
  cube_width: Width?,
  cubes: Map<Cell, List<Int>>,
}
  claim if @cube_width is some(width) {
    every cube: Cell {
      every number: Int {
        lists(@cubes, cube, number)
          == (@regions.get(number) is some(region) and in_cubes(region, width).has(cube))
      }
    }
  }

// Any width gives the same answers. It's fastest if a region reaches into few cubes, and a cube has
// few regions.
pub fn RegionList.new(cube_width: Width?, capacity: Size) -> RegionList {
  claim result.regions == []

  var regions = List<Region>()
  regions.reserve_exact(capacity)
  RegionList { regions, cube_width, cubes: Map() }
}

pub fn RegionList.push(edit self, region: Region) {
  claim @regions == old @regions + [region]
  claim never panics

  width = @cube_width else return @regions.push(region)
  reached = in_cubes(region, width).cells()
  for done, cube in reached {
    invariant every other: Cell {
      every number: Int {
        lists(@cubes, other, number)
          == (lists(old @cubes, other, number)
            or (number == @regions.size and reached[..done].has(other)))
      }
    }

    @cubes.get_or_insert(cube, []).push(@regions.size)
  }

  @regions.push(region)
}

// Returns the number of the first region that shares a cell with this one.
pub fn RegionList.find_overlap(self, region: Region) -> Int? {
  claim result == @regions.find_where(other => not other.overlap(region).is_empty())
  claim never panics

  width = @cube_width else return @regions.find_where(other => not other.overlap(region).is_empty())
  near = @numbers_near(region, width)
  prove every number, other in @regions {
    if not other.overlap(region).is_empty() { near.has(number) }
  } by {
    cell = other.overlap(region).start
    cell_is_in_its_cube(other, cell, width)
    cell_is_in_its_cube(region, cell, width)
    prove lists(@cubes, cube_of(cell, width), number)
  }

  near.filter(number => not @regions[number].overlap(region).is_empty()).min()
}

// Lists the regions that reach into the same cubes as this one, some of them more than once.
fn RegionList.numbers_near(self, region: Region, width: Width) -> List<Int> {
  claim every number: Int {
    result.has(number) == any cube: Cell {
      in_cubes(region, width).has(cube) and lists(@cubes, cube, number)
    }
  }

  var near = List<Int>()
  reached = in_cubes(region, width).cells()
  for done, cube in reached {
    invariant every number: Int {
      near.has(number) == any other in reached[..done] { lists(@cubes, other, number) }
    }

    if @cubes.get(cube) is some(numbers) { near.extend(numbers) }
  }

  near
}

// Returns the cubes that a region reaches into.
fn in_cubes(region: Region, width: Width) -> Region {
  Region { start, end } = region
  Region {
    start: cube_of(start, width),
    end: [end[0].ceil_div(width), end[1].ceil_div(width), end[2].ceil_div(width)],
  }
}

fn cube_of(cell: Cell, width: Width) -> Cell {
  [cell[0].floor_div(width), cell[1].floor_div(width), cell[2].floor_div(width)]
}
