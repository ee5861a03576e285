part of targets

// Whether one of the first `count` connections fills this cell of this block.
pub spec fn is_filled_before(grid: Grid, count: Int, block: Int, cell: Cell) -> Bool {
  opaque
  any number in 0..count {
    any link: Link {
      makes_link(grid, number, link) and link.receiver == block and link.target == cell
    }
  }
}

// Whether the targets have just the cells that the first `count` connections fill.
spec fn have_first(targets: [Targets], grid: Grid, count: Int) -> Bool {
  targets.size == grid.blocks.size and every block, own in targets {
    every cell: Cell { own.has(cell) == is_filled_before(grid, count, block, cell) }
  }
}

pub spec fn is_second_source(grid: Grid, number: Int, transfer: Transfer) -> Bool {
  opaque
  any cell: Cell {
    transfer.target.has(cell) and is_filled_before(grid, number, transfer.receiver, cell)
  }
}

pub spec fn share_a_cell(a: Transfer, b: Transfer) -> Bool {
  a.receiver == b.receiver and any cell: Cell { a.target.has(cell) and b.target.has(cell) }
}

// A connection that fits can be added unless one of its directions is a second source.
pub proof fn directions_settle_it(grid: Grid, number: Int, transfers: [Transfer]) {
  require joint_in(grid, number) is some(joint)
    and joint.fits()
    and are_directions_of(joint, transfers)

  spec (inward, outward) = (transfers[0], transfers[transfers.size - 1])
  claim every link: Link {
    makes_link(grid, number, link) == (inward.carries(link) or outward.carries(link))
  }

  claim every block: Int {
    every cell: Cell {
      is_filled_before(grid, number + 1, block, cell)
        == (is_filled_before(grid, number, block, cell)
          or (inward.receiver == block and inward.target.has(cell))
          or (outward.receiver == block and outward.target.has(cell)))
    }
  } by {
    target_has_links(inward, block, cell)
    target_has_links(outward, block, cell)
  }

  claim can_add(grid, number)
    == not (is_second_source(grid, number, inward)
      or is_second_source(grid, number, outward)
      or (transfers.size == 2 and share_a_cell(inward, outward)))

  prove every link: Link {
    makes_link(grid, number, link) == (inward.carries(link) or outward.carries(link))
  }

  second_source_has_links(grid, number, inward)
  second_source_has_links(grid, number, outward)
  shared_cell_has_links(inward, outward)
  prove (is_second_source(grid, number, inward) or is_second_source(grid, number, outward))
    == any earlier in 0..number { fill_same_cell(grid, earlier, number) }
}

proof fn target_has_links(transfer: Transfer, block: Int, cell: Cell) {
  claim (transfer.receiver == block and transfer.target.has(cell)) == any link: Link {
    transfer.carries(link) and link.receiver == block and link.target == cell
  }

  if transfer.target.has(cell) { prove transfer.carries(transfer.link_to(cell)) }
}

spec fn refills(transfer: Transfer, link: Link) -> Bool {
  any other: Link { transfer.carries(other) and link.fills_same_cell(other) }
}

proof fn second_source_has_links(grid: Grid, number: Int, transfer: Transfer) {
  claim is_second_source(grid, number, transfer) == any earlier in 0..number {
    any link: Link { makes_link(grid, earlier, link) and refills(transfer, link) }
  }

  prove every link: Link {
    refills(transfer, link)
      == (transfer.receiver == link.receiver and transfer.target.has(link.target))
  } by {
    target_has_links(transfer, link.receiver, link.target)
  }

  prove every earlier in 0..number {
    every link: Link {
      if makes_link(grid, earlier, link) {
        is_filled_before(grid, number, link.receiver, link.target)
      }
    }
  }
}

proof fn shared_cell_has_links(a: Transfer, b: Transfer) {
  claim share_a_cell(a, b) == any link: Link { a.carries(link) and refills(b, link) }

  if share_a_cell(a, b) {
    cell = a.target.overlap(b.target).start
    prove a.carries(a.link_to(cell)) and b.carries(b.link_to(cell))
  }
}
