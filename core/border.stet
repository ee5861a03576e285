// Collects what each block receives, and refuses a second source for any cell.

import ./grid { Connection, PlanError }
import ./layout { Layout }
import ./region { Cell }
import ./transfer { Transfer, are_alike, has_mismatch, resolve }

// All the transfers into one block.
pub type Border { pub readonly block: Int, pub readonly transfers: List<Transfer> }
  claim every transfer in @transfers { transfer.receiver == @block }

  // No cell has two sources.
  claim every second in 0..@transfers.size {
    every first in 0..second {
      every cell: Cell {
        not (@transfers[first].target.has(cell) and @transfers[second].target.has(cell))
      }
    }
  }

fn Border.add(edit self, transfer: Transfer) fails PlanError {
  require transfer.receiver == @block

  // A transfer is only refused over a cell that really has another source.
  claim if fails {
    any earlier in old @transfers { not earlier.target.overlap(transfer.target).is_empty() }
  }

  for earlier in @transfers {
    both = earlier.target.overlap(transfer.target)
    if not both.is_empty() {
      fail :two_sources(@block, both.start, earlier.connection, transfer.connection)
    }
  }

  @transfers.push(transfer)
}

// Returns each block's border.
pub fn connect(connections: [Connection], layouts: [Layout]) -> List<Border> {
  proved require are_alike(layouts)
  claim if succeeds {
    every block, border in result { border.block == block }
  }

  claim if succeeds {
    every connection in connections {
      not has_mismatch(
        connection,
        layouts[connection.block].size,
        layouts[connection.neighbor].size,
      )
    }
  }

  var borders = List.filled_by(layouts.size, block => Border { block, transfers: [] })
  for number, connection in connections {
    for transfer in resolve(number, connection, layouts) {
      borders[transfer.receiver].add(transfer)
    }
  }

  borders
}
