// Random grids, shared at random among processes that each list them in their own way. They take
// turns in any order, run ahead of each other, and are offered bundles that don't belong. Each
// step may have a choice of fields.

import halo { Choice, Grid, Label, Outbox, Share }
import sim
import ./model { Link }
import ./processes { Parcel }
import ./random { any_grid, any_small_lattice, any_tiled_face, relisted }

const last_step = 2

// It carries the model's state too, so it isn't the Process of processes.tests.
data ModeledProcess {
  share: Share,
  blocks: List<List<Int>>,
  outbox: Outbox<Int>,

  // The model's side: what its blocks should hold, its step, and whom it has heard from in that.
  expected: List<List<Int>>,
  step: Int = -1,
  heard: List<Int> = [],
}

data World { grid: Grid, owners: List<Int>, links: List<Link>, choices: List<Choice?> }

fn World.fields_in(self, step: Int) -> List<Int> {
  choice = @choices[step] else Choice { first: 0, count: @grid.fields }
  List.filled_by(choice.count, at => choice.first + at)
}

// No two interior values are the same. A step of -1 stands for what's written between two starts.
fn value_at(block: Int, position: Int, step: Int) -> Int {
  (position * 100 + block) * 10 + step + 1
}

fn World.write_interiors(self, edit process: ModeledProcess, step: Int) {
  for place, block in process.share.blocks {
    for cell in model.all_cells(@grid.blocks[block], 0) {
      for field in 0..@grid.fields {
        at = model.position(@grid, block, field, cell)
        process.blocks[place][at] = value_at(block, at, step)
        process.expected[place][at] = value_at(block, at, step)
      }
    }
  }
}

fn World.links_between(self, sender: Int, receiver: Int) -> List<Link> {
  @links.filter(link => @owners[link.from_block] == sender and @owners[link.to_block] == receiver)
}

// Copies each cell that comes from this sender, as it was when the sender started the same step.
fn World.hear(self, edit process: ModeledProcess, sender: Int) {
  process.heard.push(sender)
  for link in @links_between(sender, process.share.process) {
    place = @owners[..link.to_block].count(owner => owner == process.share.process)
    for field in @fields_in(process.step) {
      from = model.position(@grid, link.from_block, field, link.from_cell)
      to = model.position(@grid, link.to_block, field, link.to_cell)
      process.expected[place][to] = value_at(link.from_block, from, process.step)
    }
  }
}

fn World.expect_as_modeled(self, process: ModeledProcess) {
  number = process.share.process
  missing = @links.filter(link => {
    @owners[link.to_block] == number and not process.heard.has(@owners[link.from_block])
  })

  awaited = Set.of(missing.map(link => @owners[link.from_block])).keys().sorted()
  waiting = Set.of(missing.map(link => link.to_block))
  expect process.blocks == process.expected
  expect process.share.awaited() == awaited
  expect process.share.ready() == process.share.blocks.filter(block => not waiting.has(block))
  if awaited.first() is some(lowest) {
    expect process.share.finish() fails :still_awaited(named) and named == lowest
  } else {
    process.share.finish()
  }
}

fn World.start(self, edit process: ModeledProcess) -> List<Parcel> {
  (process.step, process.heard) = (process.step + 1, [])
  @write_interiors(edit process, process.step)
  choice = @choices[process.step]
  process.outbox = match choice {
    some(chosen) => process.share.new_outbox_for(chosen, -2)
    none => process.share.new_outbox(-2)
  }

  labels = process.share.start(process.step, edit process.blocks, edit process.outbox, choice)
  for number, label in labels {
    cells = @links_between(label.sender, label.receiver).size
    expect process.outbox.bundles[number].size == cells * @fields_in(process.step).size
  }

  @hear(edit process, process.share.process)
  @expect_as_modeled(process)

  @write_interiors(edit process, -1)
  List.filled_by(labels.size, at => Parcel {
    label: labels[at],
    values: process.outbox.bundles[at],
  })
}

// Returns whether the process took the parcel.
fn World.offer(self, edit process: ModeledProcess, parcel: Parcel) -> Bool {
  Label { sender, receiver, step, .. } = parcel.label
  if receiver != process.share.process or step != process.step or process.heard.has(sender) {
    expect process.share.receive(parcel.label, parcel.values, edit process.blocks) fails _
    if process.step >= 0 { @expect_as_modeled(process) }
    return false
  }

  process.share.receive(parcel.label, parcel.values, edit process.blocks)
  @hear(edit process, sender)
  @expect_as_modeled(process)
  true
}

fn World.process(self, count: Int, number: Int) -> ModeledProcess {
  share = Share(relisted(@grid), count, @owners, number)
  expect share.blocks
    == List.filled_by(@owners.size, block => Int(block)).filter(block => @owners[block] == number)

  // Each bundle has just one value for each field of each cell that it fills.
  var sends = List<(Int, Int)>(), receives = List<(Int, Int)>()
  for other in 0..count {
    if other == number { continue }
    (out, back) = (@links_between(number, other).size, @links_between(other, number).size)
    if out > 0 { sends.push((other, out * @grid.fields)) }
    if back > 0 { receives.push((other, back * @grid.fields)) }
  }

  expect share.sends.map(bundle => (bundle.receiver, Int(bundle.size))) == sends
  expect share.receives.map(bundle => (bundle.sender, Int(bundle.size))) == receives
  blocks = share.new_blocks(-1)
  ModeledProcess { share, blocks, outbox: share.new_outbox(-2), expected: blocks }
}

type Shape = loose | tiled | lattice

fn any_choice(fields: Int) -> Choice? {
  if Sim.below(2) == 0 { return none }
  first = Sim.below(fields)
  Choice { first, count: 1 + Sim.below(fields - first) }
}

fn any_world(shape: Shape, count: Int) -> World {
  var grid = match shape {
    :loose => any_grid()
    :tiled => any_tiled_face()
    :lattice => any_small_lattice()
  }

  for edit connection in grid.connections { connection.is_partial = true }
  owners = grid.blocks.map(_ => Int(Sim.below(count)))
  World {
    grid,
    owners,
    links: grid.connections.flat_map(connection => model.links(grid, connection)),
    choices: List.filled_by(last_step + 1, _ => any_choice(grid.fields)),
  }
}

test "whatever the order, each border gets what its neighbors had at their starts" (
  shape: Shape,
  _seed: u64,
) {
  set_time_limit(120s)
  count = 1 + Sim.below(4)
  world = any_world(shape, count)
  var processes = List.filled_by(count, number => world.process(count, number))
  var on_the_way = List<Parcel>(), sent = List<Parcel>()
  loop {
    idle = processes.filter_map(process => {
      is_idle = process.step < 0 or process.share.awaited().is_empty()
      if is_idle and process.step < last_step { process.share.process } else { none }
    })

    if idle.is_empty() and on_the_way.is_empty() { break }
    turn = Sim.below(idle.size + on_the_way.size)
    if idle.get(turn) is some(number) {
      parcels = world.start(edit processes[number])
      on_the_way.extend(parcels)
      sent.extend(parcels)
      continue
    }

    // An early bundle is refused, and stays on its way.
    parcel = on_the_way[turn - idle.size]
    if world.offer(edit processes[parcel.label.receiver], parcel) {
      _ = on_the_way.remove(turn - idle.size)
    }

    // Any bundle that was ever sent may turn up anywhere.
    stray = sim.one_of(sent)
    if world.offer(edit processes[Sim.below(count)], stray) {
      on_the_way.retain(other => other.label != stray.label)
    }
  }

  expect processes.all(process => process.step == last_step and process.share.awaited().is_empty())
}

test "a bundle's values and label don't depend on how the connections are listed" (
  shape: Shape,
  _seed: u64,
) {
  world = any_world(shape, 2)
  var one = world.process(2, 0), other = world.process(2, 0)
  expect world.start(edit one) == world.start(edit other)
}

test "making a share doesn't panic, whatever the numbers" (
  grid: Grid,
  processes: Int,
  owners: List<Int>,
  process: Int,
) {
  _ = Share(grid, processes, owners, process) catch error { expect not "{error}".is_empty() }
}
