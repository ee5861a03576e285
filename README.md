# halo

A large simulation cuts its three-dimensional grid into blocks, so that each core or process can work
on its own. To update a cell, it reads the cells around it, and at the edge of a block some of those
belong to a neighbor. So each block keeps a *border*: a few extra layers of cells around its own
*interior*, which hold copies of its neighbors' outer cells. Those copies go stale at every step.

This Stet package refreshes them. You describe the blocks and how they're connected, and it gathers
their faces, edges and corners into one compact message for each neighbor, which it unpacks in that
neighbor's own axes. Neighbors may be turned, be mirrored, wrap around or be in other processes.

## A first exchange

Add the package to your project with `stet add PATH/TO/halo grid/halo`. Then make a `Plan` once, and
call `exchange` before each step. Each example on this page is a whole program, which you can save as
src/main.stet and run with `stet run src/main.stet`. What it prints comes after it.

```stet
import grid/halo { Lattice, Plan }

fn main() {
  // Two blocks of 32 x 32 x 32 cells, in a ring along x. Each border is two cells deep.
  ring = Lattice { widths: [[32, 32], [32], [32]], wraps: [true, false, false] }
  plan = Plan(ring.grid(depth: 2, fields: 3))
  var blocks = plan.new_blocks(0.0), buffers = plan.new_buffers(0.0)

  // Set field 2 in the last cell of block 1, and read it from the border of block 0.
  blocks[1][plan.layouts[1].index(2, [31, 5, 5])] = 1.5
  plan.exchange(edit blocks, edit buffers)
  Console.print("{blocks[0][plan.layouts[0].index(2, [-1, 5, 5])]}")
}
```
```text
1.5
```

[demo/main.stet](demo/main.stet) is a small simulation on a Möbius strip. Run it from this folder with
`stet build demo/main.stet -o tmp/demo && tmp/demo`.

## What you can rely on

It's proved that an exchange fills every connected border cell from the cell that it mirrors, and
changes nothing else. The same is proved for blocks that are shared among processes, so long as you
keep the [three rules for a step](#three-rules-for-a-step). It's also proved that a faulty grid is
refused, that a refused call changes nothing, and that planning and exchanging never panic.

The proofs are about the source code. The optimized build, its threads, its speed and its memory are
only tested, and so are `Lattice` and the wording of errors. [The last section](#the-proofs-in-full)
has the whole account.

## Describing a grid

Each cell has one value for each *field*, such as a density or a pressure. A block is one flat list of
any plain type, such as F64 or F32. It holds one field after another, each with its border, and x
changes fastest. The interior starts at cell `[0, 0, 0]`, so the low borders are negative. A block's
`Layout` has `index` for one value, and `strides` and `field_stride` for your own loops. Values are
copied as they are, so if three fields are a vector's components, turning that vector is up to you.

`Lattice` connects all 26 sides of each block in a box, and its `turned_grid` lets each block have
its own axes. For any other shape, list the connections in a `Grid`. Each works both ways, so list it
once. Edges and corners need connections of their own.

| To join | Write |
|-|-|
| Two faces | `Connection { block: 0, side: [1, 0, 0], neighbor: 1 }` |
| Two edges, or two corners | `side: [1, -1, 0]`, or `side: [1, -1, 1]` |
| A block to its own far side | `neighbor: 0` |
| A neighbor whose x runs along the block's y | `orientation: Orientation { x: :plus_y, y: :minus_x }` |
| A face to its own mirror image | `neighbor: 0, orientation: Orientation { x: :minus_x }` |
| A neighbor of any size, which starts 8 cells along y | `offset: [0, 8, 0]` |

A connection joins two sides: the one that it names, and the neighbor's that faces it. Without an
offset, they have to be the same size. With one, each block fills all of the other's border that it
covers, and other edges and corners may be partly filled. But the two sides have to be wholly filled,
by that connection or by others. Where a gap is meant, as at a step in a duct, add `is_partial: true`
to each connection that joins that side. The gap's cells keep what they had, and the mark changes
nothing else.

`Plan(grid)` fails with a `PlanError` if a grid breaks those rules. It also fails if a border cell
would have two sources, if a block is thinner than the border that it has to fill, or if a number is
out of range. [core/grid.stet](core/grid.stet) has the details.

## Sharing a grid among processes

Each process makes its `Share` from the same grid, number of processes and list of owners, and its
own number. A faulty grid fails with a `PlanError`, and after that a fault in the other three fails
with a `ShareError`. In a step, a process sends one *bundle* to each other process that needs its
cells, and you carry those. Here a list stands in for the network.

```stet
import grid/halo { Label, Lattice, Outbox, Share }

data Process { share: Share, blocks: List<List<F64>>, outbox: Outbox<F64> }

fn main() {
  // Six blocks in a ring along x. Process 0 owns the first three, and process 1 the rest.
  ring = Lattice { widths: [List.filled(6, 32), [32], [32]], wraps: [true, false, false] }
  var processes = List.filled_by(2, number => {
    share = Share(ring.grid(depth: 2), processes: 2, owners: [0, 0, 0, 1, 1, 1], process: number)
    Process { share, blocks: share.new_blocks(F64(10 + number)), outbox: share.new_outbox(0.0) }
  })

  // Each starts step 7, and sends its bundles.
  var network = List<(Label, List<F64>)>()
  for edit process in processes {
    labels = process.share.start(7, edit process.blocks, edit process.outbox)
    for number, label in labels { network.push((label, process.outbox.bundles[number])) }
  }

  // Process 0 can compute on its middle block while the bundles travel.
  edit ours = processes[0]
  Console.print("ready {ours.share.ready()}, awaiting {ours.share.awaited()}")

  for (label, values) in network {
    edit receiver = processes[label.receiver]
    receiver.share.receive(label, values, edit receiver.blocks)
  }

  for process in processes { process.share.finish() }

  // Block 2's border now has block 3's cells.
  Process { share, blocks, .. } = processes[0]
  place = share.place_of(2) else panic("process 0 owns block 2")
  Console.print("{blocks[place][share.layouts[place].index(0, [32, 0, 0])]}")
}
```
```text
ready [1], awaiting [1]
11
```

A share's `blocks` has the grid's numbers for its own blocks, in ascending order. `layouts` and the
lists from `new_blocks` are in that order too, and `place_of` finds a block in them. `sends` and
`receives` give each bundle's `sender`, `receiver` and `size`, in order of the other process.
`new_outbox` and `new_inbox` make lists for those. An outbox also has a scratch list, which is never
sent, for the cells that go between the share's own blocks.

| Call | What it does |
|-|-|
| `start(step, edit blocks, edit outbox)` | It begins afresh, overwrites the outbox with the bundles, returns a `Label` for each, and fills the borders between your own blocks. You may then change any interior. |
| `receive(label, values, edit blocks)` | It fills the borders that one bundle is for. Senders may come in any order. |
| `awaited()` | It lists the processes whose bundles haven't been received in this step. |
| `ready()` | It lists the blocks whose connected borders are wholly filled in this step. |
| `finish()` | It fails if a bundle is still awaited, and names the lowest such process. The step can go on. |

`start` fails with a `StepError` for, in this order, a step number that isn't higher than the last, an
invalid [choice of fields](#sending-only-some-fields) and a list of the wrong size. So a late bundle
can't pass for a new one. The first step may have any number, and a refused start doesn't use one up.

A label is five `Int`s: the sender, the receiver, the step, a fingerprint of the setup and the first
field that was sent. Carry them beside the values in any way, and build the label again from all five.
`receive` fails with a `StepError` for, in this order, another fingerprint, another receiver, a sender
that has nothing for this share, another step, a sender that was already received, another first
field, and a list of the wrong size for the step. If a neighbor runs a step ahead, keep its refused
bundle, and offer it again after your next `start`.

### Three rules for a step

The package can't always tell if you break these, and a border may then hold the wrong values.

1. **Give every process the same grid and owners, and carry each bundle and its label unchanged.**
   The fingerprint covers the blocks, depth, fields, processes, owners, run number and which cells each
   connection mirrors. It doesn't cover the values or their type, so it won't notice a damaged bundle.
   It only guards against mistakes. It has 63 bits, so two setups that differ have about one chance in
   10¹⁹ of matching, and anyone who wants to can forge one.
2. **Give each run its own number,** which all its processes use, as in
   `Share(grid, 2, owners, 0, run: 5)`. It may be any `Int`, is 0 if you leave it out, and doesn't
   change a bundle's values. Change it whenever the shares are made again, as after a restart, since
   step numbers may then repeat while old bundles are on their way. A share keeps track of one step at a
   time, so a second set of blocks needs its own shares and run number. Runs that have the same number
   can't be told apart, and nor can a share and a copy of it. Each keeps its own count of steps, and
   one's bundle passes for the other's.
3. **Give `receive` the blocks that `start` got,** and don't write to their borders in between. Only
   their sizes are checked, so don't swap two sets of blocks in the middle of a step.

### Sending only some fields

Give `start` a `Choice` of consecutive fields, and that step packs and fills only those. A choice lasts
for one step, and a block is ready once its chosen fields are filled. Every process has to make the
same choice in that step, or `receive` refuses the bundle, for its first field or for its size.

```stet
import grid/halo { Choice, Lattice, Share }

fn main() {
  // Each of two processes owns one block. There are five fields, and field 4 is the pressure.
  grid = Lattice { widths: [[32, 32], [32], [32]] }.grid(depth: 2, fields: 5)
  pressure = Choice { first: 4, count: 1 }
  var ours = Share(grid, 2, [0, 1], 0), theirs = Share(grid, 2, [0, 1], 1)
  var our_blocks = ours.new_blocks(1.0), our_outbox = ours.new_outbox_for(pressure, 0.0)
  var their_blocks = theirs.new_blocks(2.0), their_outbox = theirs.new_outbox_for(pressure, 0.0)
  Console.print("{ours.send_sizes(pressure)[0]} values, and not {ours.sends[0].size}")

  // Each has one bundle for the other.
  our_labels = ours.start(0, edit our_blocks, edit our_outbox, pressure)
  their_labels = theirs.start(0, edit their_blocks, edit their_outbox, pressure)
  ours.receive(their_labels[0], their_outbox.bundles[0], edit our_blocks)
  theirs.receive(our_labels[0], our_outbox.bundles[0], edit their_blocks)

  // In our border, only the pressure has come from their block.
  layout = ours.layouts[0]
  Console.print("{List.filled_by(5, field => our_blocks[0][layout.index(field, [32, 0, 0])])}")
}
```
```text
2048 values, and not 10240
[1, 1, 1, 1, 2]
```

A bundle's `size`, `new_outbox` and `new_inbox` are for steps with every field. For a choice, use
`send_sizes`, `receive_sizes`, `new_outbox_for` and `new_inbox_for`. Those four and `start` fail with
`invalid_choice` if it has no fields, or reaches outside the grid's.

## Carrying single messages

Instead of using shares, each process can make the same plan, `pack` the messages that it sends and
`unpack` those that it receives, in any order. Neither call allocates, so each stays on the calling
thread. A plan's `new_blocks` and `new_buffers` write all of the grid's memory, so a process that holds
only a few blocks should make its own lists, from `value_count()` and `size`.

```stet
import grid/halo { Connection, Grid, Orientation, Plan }

fn main() {
  quarter_turn = Orientation { x: :plus_y, y: :minus_x }
  plan = Plan(Grid {
    blocks: [[8, 16, 4], [16, 10, 4]],
    connections: [Connection { block: 0, side: [1, 0, 0], neighbor: 1, orientation: quarter_turn }],
    depth: 2,
  })

  var blocks = plan.new_blocks(0.0)
  for message in plan.messages {
    var buffer = List.filled(message.size, 0.0)
    message.pack(blocks[message.sender], edit buffer)

    // Send the buffer here.
    message.unpack(buffer, edit blocks[message.receiver])
    Console.print("{message.size} values, unpacked as {message.parts[0].unpack_method()}")
  }
}
```
```text
128 values, unpacked as transposed
128 values, unpacked as transposed
```

A message is only values, with fields interleaved four at a time. It has no header, so your transport
has to say which one it is. It has a *part* for each face, edge or corner, in the order of their first
cells in the receiver's list. So processes may list the connections in any order, and each from either
end. Only a part's `connection` then differs, since that's its number in the process's own list.

## Speed and memory

The plan chooses a `Method` for each part, which copies it as rows, as narrow strips, transposed or cell
by cell. [core/walk.stet](core/walk.stet) describes them.

These are the times for one step, with all 26 sides connected and half the blocks turned, on a shared
Xeon whose timings vary by about a fifth. To time your machine, run
`stet build bench/simulations/main.stet -o tmp/bench && tmp/bench`. bench/main.stet has more shapes,
and bench/shares/main.stet times shares.

| Grid | `exchange`, four cores | `pack` and `unpack`, one core | Peak memory |
|-|-:|-:|-:|
| 512 blocks of 32³, depth 2, 5 F64 fields | 78 ms | 245 ms | 1,239 MB |
| 4,096 blocks of 16³, depth 3, 3 F32 fields | 96 ms | 290 ms | 952 MB |
| 64 blocks of 128³, depth 1, 1 F64 field | 19 ms | 63 ms | 1,153 MB |

With one process, a share's step takes about as long as `exchange`. With eight, each one's takes about
a tenth of that, apart from the transport. `receive` also checks the size of each of the share's
blocks, which takes about a nanosecond each.

`exchange`, `start` and `receive` use several cores if they have at least 100,000 values to copy. **One
block's border is filled by one core,** so a process that has a single large block receives no faster
on more.

A large step of one field in five takes a fifth to two fifths of a whole step's time: about 28% with
blocks of 8³ and a depth of 1, and 25% with blocks of 4³. For that, a share lists the cells of each
message that has at most 100, in four bytes a cell. **A step of several fields saves less on small
blocks,** since it doesn't use those lists. Two fields in five take two thirds of a whole step's time
with blocks of 8³, and three quarters with blocks of 4³.

Most of the memory is the blocks and buffers. A plan takes about 550 bytes for each side of a block. A
share keeps only its own blocks' messages, and one number for each other block, which is 11 MB for the
second grid above on eight processes. But making one checks the whole grid, and that briefly takes 150
to 200 bytes for each connection, beside the 72 that describe it. So a program that describes 64³
blocks, and makes a share of 64 of them, peaks at 740 MB and takes a second. A program that has threads
keeps that memory for its later lists, and doesn't give it back to the system, so **make the share
before the blocks.**

## The proofs in full

[core/meaning.stet](core/meaning.stet) says which cell mirrors which, and which grids are valid,
without calling the code that plans. The proofs are in its terms. `stet prove --thorough` checks them,
and `stet test --thorough --scripts` runs the tests.

### Proved for every grid

- **A grid is accepted exactly when it's valid,** so an accepted one has no second source, no unmarked
  gap and no sides of different sizes without an offset. A connection that has no offset fills both
  sides by itself.
- **After `exchange`, every connected border cell equals the interior cell that it mirrors,** in
  every field, whatever the orientation and the method. No other cell changes.
- **A block sends each neighbor one message,** which has just one value for each field of each cell
  that it fills. The messages carry all that the connections call for and nothing else, and no two
  messages or parts fill the same cell. Each part is one whole direction of the connection that it
  names.
- `pack` puts each cell where `unpack` will look for it, and `unpack` changes only the border cells
  that its message fills. That holds between two plans that list the connections differently, since
  they have the same messages, with each value at the same position.
- `pack`, `unpack` and `exchange` fail exactly when a list isn't the size that the plan calls for,
  and then they've changed nothing. `new_blocks` and `new_buffers` make lists of those sizes.
- `Plan(grid)`, `pack`, `unpack` and `exchange` always finish, and never panic.

### Proved for every share

- **A ready block's connected border is what one whole-grid exchange would give it,** in the step's
  chosen fields, from the interiors as they were at each process's start. That relies on the three rules
  for a step, but not on how the connections are listed or the order in which bundles arrive.
  [core/share/freshness.stet](core/share/freshness.stet) has the argument.
- `start` and `receive` change no interior cell, no field that the step didn't choose, and no border
  cell but those that they're to fill. When they fail, they've changed nothing.
- **`start` and `receive` refuse a call exactly when it has one of the faults that this page lists.**
  So a share never starts the same step number twice, or takes two bundles from one sender in a step.
- **Two runs of one setup have different fingerprints, if their numbers are at most 9 × 10¹⁸ apart.**
  Runs that are further apart may match. This is proved for processes that list the connections alike.
- `awaited`, `ready` and `finish` answer as their table says. A block is ready exactly when a step has
  started, and none of its border comes from a process that's awaited.
- **A process sends one bundle to each other process that needs its cells,** and none to itself. A
  bundle has just one value for each chosen field of each border cell that it fills, so an interior
  cell that several of those mirror is sent once for each.
- The sizes and the storage that a share gives are those that `start` and `receive` call for.
- A faulty grid gets the error that a plan gives. Otherwise a share is refused exactly when the
  processes or the owners are out of range, there isn't one owner for each block, or no list could
  hold a bundle or the scratch. It has just the blocks that its process owns.
- `Share(…)`, `start`, `receive`, `awaited`, `ready` and `finish` never panic.

### Where the proofs stop

- They cover the types that this project copies, which are F64, F32, Int, u64 and u8. Other types run
  the same code. They count all NaNs as one value.
- They trust the compiler's vector instructions, and that a parallel loop gives a plain loop's result.
  They don't cover running out of memory.
- The claims and the code share the table of directions in
  [core/orientation.stet](core/orientation.stet), so only tests would show a slip there.

### Only tested

- Exchanges are compared with a separate model, in all 48 orientations and on random grids, to check
  that meaning.stet means what this page says. So are whole steps among several processes, with a
  choice and without.
- The optimized build is run on F64, F32, u64 and u8, on 16 million cells, and with several threads that
  share a plan. It also compares shares with `exchange` on 4,096 blocks. `sh slow/no_avx512.sh` repeats
  that without AVX-512.
- A grid that's accepted is still accepted when it's listed in another way.
- A fingerprint covers what this page says and nothing else, so it's the same however the connections
  are listed or marked. It also tells runs apart when their listings differ.
- Carrying all the messages yourself, in any order, does what `exchange` does.
- An error names the right fault and counts its unfilled cells, the plan chooses the right method, and
  `Lattice` connects the right blocks.
- A share takes as little memory as this page says, to make and to keep. A step of one field saves
  time, and planning stays quick when one block has tens of thousands of neighbors.

### In your own proofs

Your build doesn't repeat these proofs, and nor does your `stet prove`, unless you put a claim on a
function that calls the package. Then its first run may take five minutes for each type of value.

You can prove `claim never panics` of a function that calls `Plan(grid)`, `pack`, `unpack`, `exchange`,
`Share(…)` or any of a share's calls, or that makes their storage.
[slow/never_panics/main.stet](slow/never_panics/main.stet) does, and `sh slow/never_panics.sh` checks
it for F64 in a project of its own. The same program has also been proved for F32 and for a record.

**You can't prove that of these,** so call them outside the function that has the claim:
- A `Lattice`'s `grid` and `turned_grid` aren't proved not to panic.
- A `Region`'s `size` and `cell_count`, and an `Orientation`'s `own_vector`, overflow on huge numbers.
- `Layout.index` panics unless the field and the cell are in the block, so you'd have to show that.
