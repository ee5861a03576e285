# halo

A Stet package that gives each block of a three-dimensional grid a fresh copy of its neighbors'
outer cells. It gathers faces, edges and corners into one compact message for each neighbor, and
unpacks them in that neighbor's own axes. Neighbors may be turned, be mirrored or wrap around.

Add it with `stet add PATH/TO/halo grid/halo`.

```stet
import grid/halo { Lattice, Plan }

fn main() {
  // Two blocks of 32 x 32 x 32 cells, in a ring along x.
  ring = Lattice { widths: [[32, 32], [32], [32]], wraps: [true, false, false] }
  plan = Plan(ring.grid(depth: 2, fields: 3))
  var blocks = plan.new_blocks(0.0), buffers = plan.new_buffers(0.0)

  // Set field 2 in the last cell of block 1, and read it from the border of block 0.
  blocks[1][plan.layouts[1].index(2, [31, 5, 5])] = 1.5
  plan.exchange(edit blocks, edit buffers)
  Console.print("{blocks[0][plan.layouts[0].index(2, [-1, 5, 5])]}")  // 1.5
}
```

Plan once, and exchange before each step. [demo/main.stet](demo/main.stet) is a small simulation on
a Möbius strip: `stet build demo/main.stet -o tmp/demo && tmp/demo`.

## Blocks

A block is one flat list of any plain type, such as F64 or F32. It holds one field after another,
each with its border, and x changes fastest. The interior starts at cell `[0, 0, 0]`, so the low
borders are negative. A block's `Layout` has `index` for one value, and `strides` and `field_stride`
for your own loops.

Values are copied as they are. If three fields are a vector's components, turning that vector is up
to you.

## Connections

`Lattice` connects all 26 sides of each block in a box, and its `turned_grid` lets each block have
its own axes. For any other shape, list the connections in a `Grid`. Each works both ways, so list it
once. Edges and corners need connections of their own.

| To join | Write |
|-|-|
| Two faces | `Connection { block: 0, side: [1, 0, 0], neighbor: 1 }` |
| Two edges, or two corners | `side: [1, -1, 0]`, or `side: [1, -1, 1]` |
| A block to its own far side | `neighbor: 0` |
| A neighbor whose x runs along the block's y | `orientation: Orientation { x: :plus_y, y: :minus_x }` |
| A face to its own mirror image | `neighbor: 0, orientation: Orientation { x: :minus_x }` |
| A neighbor of any size, which starts 8 cells along y | `offset: [0, 8, 0]`. Each then fills all of the other's border that it covers, edges included. |

A connection joins two sides: the one that it names, and the neighbor's that faces it. With an offset
their sizes may differ, but every border cell of both has to be filled, by that connection or by
others. Any other edges and corners that it reaches may be partly filled.

Where a gap is meant, as at a step in a duct, add `is_partial: true` to each connection that joins
that side. The gap's cells keep what they had, and the mark changes nothing else.

`Plan(grid)` fails with a `PlanError` if two sides differ in size and there's no offset, if an
unmarked connection has a gap in a side, if a border cell would have two sources, if a block is
thinner than the border that it has to fill, or if a number is out of range.
[core/grid.stet](core/grid.stet) has the details.

## Sharing a grid among processes

Each process makes its `Share` from the same grid, number of processes and list of owners, and its
own number. In a step it sends one *bundle* to each other process that needs its cells, and you carry
those. This is one whole step, from [demo/shares/main.stet](demo/shares/main.stet):

```stet
import grid/halo { Label, Lattice, Outbox, Share }

data Process { share: Share, blocks: List<List<F64>>, outbox: Outbox<F64> }

fn main() {
  // Six blocks in a ring along x. Process 0 owns the first three, and process 1 the rest.
  ring = Lattice { widths: [List.filled(6, 32), [32], [32]], wraps: [true, false, false] }
  var processes = List.filled_by(2, number => {
    share = Share(ring.grid(depth: 2), processes: 2, owners: [0, 0, 0, 1, 1, 1], process: number)
    Process { share, blocks: share.new_blocks(F64(10 + number)), outbox: share.new_outbox(0.0) }
  })

  // Each starts step 7, and sends its bundles.
  var network = List<(Label, List<F64>)>()
  for edit process in processes {
    labels = process.share.start(7, edit process.blocks, edit process.outbox)
    for number, label in labels { network.push((label, process.outbox.bundles[number])) }
  }

  // Process 0 can compute on its middle block while the bundles travel.
  edit ours = processes[0]
  Console.print("ready {ours.share.ready()}, awaiting {ours.share.awaited()}")  // [1], [1]

  for (label, values) in network {
    edit receiver = processes[label.receiver]
    receiver.share.receive(label, values, edit receiver.blocks)
  }

  for process in processes { process.share.finish() }

  // Block 2's border now has block 3's cells.
  Process { share, blocks, .. } = processes[0]
  place = share.place_of(2) else panic("process 0 owns block 2")
  Console.print("{blocks[place][share.layouts[place].index(0, [32, 0, 0])]}")  // 11
}
```

A share's `blocks` has the grid's numbers for its own blocks, in ascending order. `layouts` and the
lists from `new_blocks` are in that order too, and `place_of` finds a block in them. `sends` and
`receives` give each bundle's `sender`, `receiver` and `size`, in order of the other process.
`new_outbox` and `new_inbox` make lists for those. An outbox also has a scratch list, which is never
sent, for the cells that go between the share's own blocks.

| Call | What it does |
|-|-|
| `start(step, edit blocks, edit outbox)` | Packs the bundles, returns a `Label` for each, and fills the borders between your own blocks. You may then change any interior. A fourth argument [chooses fields](#sending-only-some-fields). |
| `receive(label, values, edit blocks)` | Fills the borders that one bundle is for. Senders may come in any order. |
| `awaited()` | Lists the processes whose bundles haven't been received in this step. |
| `ready()` | Lists the blocks whose connected borders are wholly filled in this step. |
| `finish()` | Fails if a bundle is still awaited, and names the lowest such process. The step can go on. |

A label is five `Int`s: the sender, the receiver, the step, a fingerprint and the first chosen field.
Carry them beside the values in any way, and build it again on arrival, which takes all five.
`receive` fails with a `StepError` for, in this order, another fingerprint, another receiver,
a sender that has nothing for this share, another step, a sender that was already received, another
first field, and a list of the wrong size. A refusal changes nothing. So if a neighbor runs a step
ahead, keep its bundle and offer it again after your next `start`.

Each `start` begins afresh, and overwrites the outbox. The first may have any number. After that,
`start` refuses one that isn't higher than the last, so a late bundle can't pass for a new one. A
refused start doesn't use up its number.

A share takes only bundles that have its **run number**, as in `Share(grid, 2, owners, 0, run: 5)`. It
may be any `Int`, and is 0 if you leave it out. Give every process in a run the same one, and change it:
- whenever the shares are made again, as after a restart from a checkpoint, since step numbers may then
  repeat while old bundles are still on their way. A count of restarts or a job's number will do.
- for each set of blocks. A share keeps track of one step at a time, so a second set needs its own.

**Runs that have the same number can't be told apart,** and nor can a share and a copy of it. One's
bundle then passes for the other's in the same step, and fills the border with the wrong values.

Every process refuses a faulty grid with the `PlanError` that a plan gives. After that comes a
`ShareError`, for the number of processes, the owners or your own number.

The fingerprint covers the blocks, depth, fields, processes, owners, run number and which cells each
connection mirrors, and nothing else. Neither it nor a bundle's values depend on the connections'
order, ends or partial marks, and the values don't depend on the run number. **It only guards against
mistakes.** It has 63 bits, so two setups that differ have about one chance in 10¹⁹ of matching, and
anyone who wants to can forge one. Two runs of one setup never match, unless their numbers are more
than 9 × 10¹⁸ apart. It doesn't cover the values or their type, so it won't notice a damaged bundle.

## Sending only some fields

Give `start` a `Choice` of consecutive fields, and that step packs and fills only those. The blocks
keep all their fields, and the others aren't touched. With the `processes` above, on a grid that has
five fields, and with `Choice` imported:

```stet
// Field 4 is the pressure. Make its outbox once, and keep it beside the one for whole steps.
pressure = Choice { first: 4, count: 1 }
var outboxes = processes.map(process => process.share.new_outbox_for(pressure, 0.0))
Console.print("{processes[0].share.send_sizes(pressure)}")  // [4096], and not [20480]

for step in 8..40 {
  var parcels = List<(Label, List<F64>)>()
  for at, edit process in processes {
    labels = process.share.start(step, edit process.blocks, edit outboxes[at], pressure)
    for number, label in labels { parcels.push((label, outboxes[at].bundles[number])) }
  }

  for (label, values) in parcels {
    edit receiver = processes[label.receiver]
    receiver.share.receive(label, values, edit receiver.blocks)
  }
}
```

A choice lasts for one step, and a block is ready once its chosen fields are filled. Every process
has to make the same choice in that step, or `receive` refuses the bundle, for its label's
`first_field` or for its size.

A bundle's `size`, `new_outbox` and `new_inbox` are for steps with every field. For a choice, use
`send_sizes`, `receive_sizes`, `new_outbox_for` and `new_inbox_for`. Those four and `start` fail with
`invalid_choice` if it has no fields, or reaches outside the grid's. `start` checks the step number,
then the choice, and then the lists.

## Carrying the messages yourself

To move single messages between blocks instead, have each process make the same plan, `pack` the messages that it
sends and `unpack` those that it receives, in any order. Neither call allocates, so each stays on
the calling thread. `new_blocks` and `new_buffers` write all of the grid's memory, so a process that
holds only a few blocks should make its own lists, from `value_count()` and `size`.

The processes may list the connections in any order, and each from either end. A message's parts are
in the order of their first cells in the receiver's list, so its values are the same either way. Only
a part's `connection` differs, which is its number in that process's own list.

```stet
import grid/halo { Connection, Grid, Orientation, Plan }

fn main() {
  quarter_turn = Orientation { x: :plus_y, y: :minus_x }
  plan = Plan(Grid {
    blocks: [[8, 16, 4], [16, 10, 4]],
    connections: [Connection { block: 0, side: [1, 0, 0], neighbor: 1, orientation: quarter_turn }],
    depth: 2,
  })

  var blocks = plan.new_blocks(0.0)
  for message in plan.messages {
    var buffer = List.filled(message.size, 0.0)
    message.pack(blocks[message.sender], edit buffer)

    // Send the buffer here.
    message.unpack(buffer, edit blocks[message.receiver])
    for part in message.parts {
      Console.print("{part.pack_method()}, then {part.unpack_method()}")
    }
  }
}
```

This prints `strips, then transposed` and `rows, then transposed`. A message is only values, with
fields interleaved four at a time. It has no header, so your transport has to say which one it is.

## Speed

The plan chooses a method for each side of each block.

| Method | Used for |
|-|-|
| `rows`, `reversed_rows` | Rows of four cells or more, four or eight cells at a time |
| `strips`, `reversed_strips` | Rows of one to three cells, four rows at a time |
| `transposed` | Cells that arrive along the receiver's y or z |
| `cells` | Corners, and whatever else is too small for a vector |

A large grid mostly waits for memory, so every copy prefetches a little ahead of itself.

These are the times for one step, with all 26 sides connected and half the blocks turned, on a shared
Xeon whose timings vary by about a fifth. To time your machine, run
`stet build bench/simulations/main.stet -o tmp/bench && tmp/bench`. bench/main.stet has more shapes.

| Grid | `exchange`, four cores | `pack` and `unpack`, one core | Peak memory |
|-|-:|-:|-:|
| 512 blocks of 32³, depth 2, 5 F64 fields | 78 ms | 245 ms | 1,239 MB |
| 4,096 blocks of 16³, depth 3, 3 F32 fields | 96 ms | 290 ms | 952 MB |
| 64 blocks of 128³, depth 1, 1 F64 field | 19 ms | 63 ms | 1,153 MB |

Most of that memory is the blocks and buffers. A plan takes about 550 bytes for each side of a block.
An exchange of fewer than 100,000 values stays on one core.

With one process, a share's step takes about as long as `exchange`. With eight, each one's takes about
a tenth of that, apart from the transport. `start` spreads its messages over the cores, and `receive`
its blocks, if there are 100,000 values to copy. **One block's border is filled by one core,** there
and in `exchange`, so a process that has a single large block receives no faster on more cores.
`receive` also checks the size of each of the share's blocks, which takes about a nanosecond each.

A large step of one field in five takes a fifth to two fifths of a whole step's time: about 28% with
blocks of 8³ and a depth of 1, and 25% with blocks of 4³. For that, a share lists the cells of each
message that has at most 100, in four bytes a cell. **A step of several fields saves less on small
blocks,** since it doesn't use those lists. Two fields in five take two thirds of a whole step's time
with blocks of 8³, and three quarters with blocks of 4³. bench/shares/main.stet times exchanges, whole
steps and single fields.

A share keeps the messages of its own blocks, and one number for each other block. For the second
grid above on eight processes, that's 11 MB. Making one checks the whole grid, but plans only its own
messages. The check takes 150 to 200 bytes for each connection, beside the 72 that describe it, and
then frees them. So a program that describes 64³ blocks, and makes a share of 64 of them, peaks at
740 MB and takes a second. A program that has threads keeps that memory for its later lists, rather
than giving it back to the system, so make the share before the blocks.

## What's proved, and what's tested

[core/meaning.stet](core/meaning.stet) says which cell mirrors which, and which grids are valid,
without calling the code that plans. In those terms, these are proved for every grid:

- **A grid is accepted exactly when it's valid.** So sides of different sizes are refused unless
  there's an offset, and so are two sources for one border cell.
- **In a grid that's accepted, both sides of every connection are wholly filled,** unless it's marked
  as partial. A connection without an offset fills both by itself.
- **After `exchange`, every connected border cell equals the interior cell that it mirrors,** in
  every field, whatever the orientation and the method.
- **No other cell changes,** whether it's in the interior or in a border that isn't connected.
- **A block sends each neighbor one message,** which has just one value for each field of each cell
  that it fills. The messages carry all that the connections call for and nothing else, and no two
  messages or parts fill the same cell. Each part is one whole direction of the connection that it
  names.
- `pack` puts each cell where `unpack` will look for it, and `unpack` changes only the border cells
  that its message fills.
- **Two plans have the same messages, with each value in the same place,** if they differ only in the
  order of their connections, or in the ends that those are listed from. So a message that one packs
  and the other unpacks fills every cell from the one that it mirrors.
- `pack`, `unpack` and `exchange` fail exactly when a list isn't the size that the plan calls for,
  and then they've changed nothing. `new_blocks` and `new_buffers` make lists of those sizes.
- `Plan(grid)`, `pack`, `unpack` and `exchange` always finish, and never panic.

And these are proved for every share:

- **A ready block's connected border is what one whole-grid exchange would give it,** in the step's
  chosen fields, from the interiors as they were at each process's start. Bundles may arrive in any
  order, and you may write to the interiors meanwhile. [core/share/freshness.stet](core/share/freshness.stet) has
  the argument. It relies on you for three things:
  - The processes have the same grid and owners, however they list the connections.
  - A bundle arrives with its values and its label as they were sent, and no other run or set of
    blocks has the same run number.
  - `receive` gets the blocks that `start` got, and you haven't written to their borders since. Only
    their sizes are checked, so don't swap two sets of blocks in the middle of a step.
- `start` and `receive` change no interior cell, and no border cell but those that they're to fill.
- **A step never changes a field that it didn't choose.**
- **`receive` takes a bundle exactly when** it has the share's fingerprint, process, step and first
  field, its sender is still awaited and the lists are the right size for the step's choice. That
  sender is then no longer awaited, until the next start. A refusal changes nothing.
- **Shares of one setup have different fingerprints in different runs,** if the run numbers are at
  most 9 × 10¹⁸ apart. That's for processes that list the connections alike, and is only tested for
  those that don't.
- **A share never starts the same step number twice.** `start` fails exactly when the number isn't
  higher than all its earlier ones, the choice is empty or reaches outside the grid's fields, or a
  list is the wrong size for the choice. Then it has changed nothing. A copy of a share, or one that's
  made again after a restart, keeps its own count, so the two can each start the same number.
- A block is ready exactly when a step has started, and none of its border comes from a process
  that's awaited. `finish` fails exactly when one is awaited, and names the lowest.
- **A process sends one bundle to each other process that needs its cells,** and none to itself. A
  bundle has just one value for each chosen field of each border cell that it fills. So an interior
  cell that several of those mirror is sent once for each.
- The sizes and the storage that a share gives for a choice are those that `start` and `receive` call
  for.
- A faulty grid gets the error that a plan gives. Otherwise a share is refused exactly when the
  processes or the owners are out of range, there isn't one owner for each block, or no list could
  hold a bundle or the scratch. It has just the blocks that its process owns.
- `Share(…)`, `start`, `receive`, `awaited`, `ready` and `finish` never panic.

Where the proofs stop:
- They cover the types that this project copies, which are F64, F32, Int, u64 and u8. Other types run
  the same code. They count all NaNs as one value.
- They're about the source. They trust the compiler's vector instructions, and that a parallel loop
  gives a plain loop's result. They don't cover running out of memory.
- The claims and the code share the table of directions in
  [core/orientation.stet](core/orientation.stet), so only tests would show a slip there.

Only tested:
- That meaning.stet means what this page says. Exchanges are compared with a separate model, in all
  48 orientations and on random grids.
- The optimized build: on F64, F32, u64 and u8, on 16 million cells, and with several threads that
  share a plan. `sh slow/no_avx512.sh` repeats that without AVX-512.
- That a grid that's accepted is still accepted when it's listed in another way.
- That carrying all the messages yourself, in any order, does what `exchange` does.
- Which fault an error names, how many cells it says are unfilled, and which method is chosen.
- What a fingerprint covers, and that it's the same however the connections are listed or marked.
- Whole steps among several processes, with a choice and without, against the model on random grids,
  and against `exchange` on 4,096 blocks in the optimized build.
- That a share keeps just one number for a block that isn't its own or a neighbor.
- How much memory it takes to make a share, and how much time a step of one field saves.
- That `Lattice` connects the right blocks.
- That planning stays quick when one block has tens of thousands of neighbors.

### In your own proofs

Your build doesn't repeat these proofs, and nor does your `stet prove`, unless you put a claim on a
function that calls the package. Then its first run may take five minutes for each type of value.

You can prove `claim never panics` of a function that calls `Plan(grid)`, `pack`, `unpack`, `exchange`,
`Share(…)` or any of a share's calls, or that makes their storage.
[slow/never_panics/main.stet](slow/never_panics/main.stet) does, and `sh slow/never_panics.sh` checks
it for F64 in a project of its own. The same program has also been proved for F32 and for a record.

**You can't prove that of these,** so call them outside the function that has the claim:
- A `Lattice`'s `grid` and `turned_grid`, which aren't proved not to panic.
- A `Region`'s `size` and `cell_count`, or an `Orientation`'s `own_vector`, for any numbers, since huge
  ones overflow.
- `Layout.index`, unless you show that the field and the cell are in the block.
