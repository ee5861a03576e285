// One whole step on two processes. Both run here, and a list stands in for the network.

import halo { Label, Lattice, Outbox, Share }

data Process { share: Share, blocks: List<List<F64>>, outbox: Outbox<F64> }

fn main() {
  // Six blocks in a ring along x. Process 0 owns the first three, and process 1 the rest.
  ring = Lattice { widths: [List.filled(6, 32), [32], [32]], wraps: [true, false, false] }
  var processes = List.filled_by(2, number => {
    share = Share(ring.grid(depth: 2), processes: 2, owners: [0, 0, 0, 1, 1, 1], process: number)
    Process { share, blocks: share.new_blocks(F64(10 + number)), outbox: share.new_outbox(0.0) }
  })

  // Each starts step 7, and sends its bundles.
  var network = List<(Label, List<F64>)>()
  for edit process in processes {
    labels = process.share.start(7, edit process.blocks, edit process.outbox)
    for number, label in labels { network.push((label, process.outbox.bundles[number])) }
  }

  // Process 0 can compute on its middle block while the bundles travel.
  edit ours = processes[0]
  Console.print("ready {ours.share.ready()}, awaiting {ours.share.awaited()}")  // [1], [1]

  for (label, values) in network {
    edit receiver = processes[label.receiver]
    receiver.share.receive(label, values, edit receiver.blocks)
  }

  for process in processes { process.share.finish() }

  // Block 2's border now has block 3's cells.
  Process { share, blocks, .. } = processes[0]
  place = share.place_of(2) else panic("process 0 owns block 2")
  Console.print("{blocks[place][share.layouts[place].index(0, [32, 0, 0])]}")  // 11
}
