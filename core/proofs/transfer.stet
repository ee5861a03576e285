part of transfer

pub spec fn carry_same_links(a: Transfer, b: Transfer) -> Bool {
  every link: Link { a.carries(link) == b.carries(link) }
}

spec fn have_same_shape(a: Transfer, b: Transfer) -> Bool {
  a.source == b.source and a.target == b.target and every axis in 0..3 {
    a.source.length(axis) == 1
      or a.placement.orientation.direction(axis) == b.placement.orientation.direction(axis)
  }
}

proof fn same_links_mean_same_shape(a: Transfer, b: Transfer) {
  require a.sender == b.sender and a.receiver == b.receiver
  claim carry_same_links(a, b) == have_same_shape(a, b)

  if carry_same_links(a, b) {
    regions_are_covered(a, b)
    regions_are_covered(b, a)
    same_direction(a, b, 0)
    same_direction(a, b, 1)
    same_direction(a, b, 2)
  }
}

// A box is settled by its first cell and its last.
pub proof fn regions_are_covered(a: Transfer, b: Transfer) {
  require carry_same_links(a, b)
  claim a.target.is_inside(b.target) and a.source.is_inside(b.source)

  end = a.target.end
  prove b.carries(a.link_to(a.target.start))
  prove b.carries(a.link_to([end[0] - 1, end[1] - 1, end[2] - 1]))
}

// A direction is settled by one step along it.
proof fn same_direction(a: Transfer, b: Transfer, own_axis: Axis) {
  require carry_same_links(a, b)

  spec direction = a.placement.orientation.direction(own_axis)
  claim a.source.length(own_axis) == 1 or direction == b.placement.orientation.direction(own_axis)

  [x, y, z] = a.target.start
  if a.source.length(own_axis) > 1 {
    prove b.carries(a.link_to(a.target.start))
    if direction.axis == 0 { prove b.carries(a.link_to([x + 1, y, z])) }
    if direction.axis == 1 { prove b.carries(a.link_to([x, y + 1, z])) }
    if direction.axis == 2 { prove b.carries(a.link_to([x, y, z + 1])) }
  }
}
