import sim

fn any_region() -> Region {
  start = [Sim.below(20) - 10, Sim.below(20) - 10, Sim.below(6) - 3]
  Region { start, end: [start[0] + Sim.below(7), start[1] + Sim.below(7), start[2] + Sim.below(4)] }
}

test "the first region that shares a cell is found, whatever the cubes' width" (_seed: u64) {
  var list = RegionList(sim.one_of<Width?>([none, 1, 2, 3, 4, 7, 100, Int.max_value()]), 8)
  for _ in 0..30 {
    region = any_region()
    expect list.find_overlap(region)
      == list.regions.find_where(other => other.cells().any(cell => region.has(cell)))
    list.push(region)
  }
}
