part of border

// Whether the borders carry just the links of the first `count` connections.
spec fn carry_first(borders: [Border], grid: Grid, count: Int) -> Bool {
  every link: Link {
    is_carried(borders, link) == any number in 0..count { makes_link(grid, number, link) }
  }
}

spec fn is_second_source(borders: [Border], transfer: Transfer) -> Bool {
  opaque
  any one: Link {
    any other: Link {
      is_carried(borders, one) and transfer.carries(other) and one.fills_same_cell(other)
    }
  }
}

proof fn overlap_is_second_source(borders: [Border], transfer: Transfer) {
  require borders.get(transfer.receiver)?.block == transfer.receiver

  spec others = borders[transfer.receiver].transfers
  claim is_second_source(borders, transfer)
    == any earlier in others { not earlier.target.overlap(transfer.target).is_empty() }

  if others.first_where(each => not each.target.overlap(transfer.target).is_empty())
      is some(earlier) {
    cell = earlier.target.overlap(transfer.target).start
    prove is_carried(borders, earlier.link_to(cell)) and transfer.carries(transfer.link_to(cell))
  }
}

spec fn share_a_cell(a: Transfer, b: Transfer) -> Bool {
  any one: Link {
    any other: Link {
      a.carries(one) and b.carries(other) and one.fills_same_cell(other)
    }
  }
}

// A connection that fits can be added unless one of its directions is a second source.
proof fn directions_settle_it(borders: [Border], grid: Grid, number: Int, transfers: [Transfer]) {
  require joint_in(grid, number) is some(joint)
    and joint.fits()
    and are_directions_of(joint, transfers)
  require carry_first(borders, grid, number)

  spec (inward, outward) = (transfers[0], transfers[transfers.size - 1])
  claim every link: Link {
    makes_link(grid, number, link) == (inward.carries(link) or outward.carries(link))
  }

  claim can_add(grid, number)
    == not (is_second_source(borders, inward)
      or is_second_source(borders, outward)
      or (transfers.size == 2 and share_a_cell(inward, outward)))

  prove every link: Link {
    makes_link(grid, number, link) == (inward.carries(link) or outward.carries(link))
  }

  prove (is_second_source(borders, inward) or is_second_source(borders, outward))
    == any earlier in 0..number { fill_same_cell(grid, earlier, number) }
}
