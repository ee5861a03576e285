// Claims that the package's calls never panic, as a caller would. slow/never_panics.sh proves it in
// a project that has added the package.

import halo { Choice, Grid, Label, Lattice, Message, Outbox, Plan, Share }

fn plan_of(grid: Grid) -> Plan {
  claim never panics

  Plan(grid)
}

fn pack(message: Message, block: [F64], edit buffer: [F64]) {
  claim never panics

  message.pack(block, edit buffer)
}

fn unpack(message: Message, buffer: [F64], edit block: [F64]) {
  claim never panics

  message.unpack(buffer, edit block)
}

fn exchange(plan: Plan, edit blocks: [List<F64>], edit buffers: [List<F64>]) {
  claim never panics

  plan.exchange(edit blocks, edit buffers)
}

fn storage_for_plan(plan: Plan) -> (List<List<F64>>, List<List<F64>>) {
  claim never panics

  (plan.new_blocks(0.0), plan.new_buffers(0.0))
}

fn share_of(grid: Grid, processes: Int, owners: [Int], process: Int, run: Int) -> Share {
  claim never panics

  Share(grid, processes, owners, process, run)
}

fn storage_for_share(share: Share) -> (List<List<F64>>, Outbox<F64>, List<List<F64>>) {
  claim never panics

  (share.new_blocks(0.0), share.new_outbox(0.0), share.new_inbox(0.0))
}

fn storage_for_choice(share: Share, choice: Choice) -> (Outbox<F64>, List<List<F64>>) {
  claim never panics

  _ = (share.send_sizes(choice), share.receive_sizes(choice))
  (share.new_outbox_for(choice, 0.0), share.new_inbox_for(choice, 0.0))
}

fn start(
  edit share: Share,
  step: Int,
  edit blocks: [List<F64>],
  edit outbox: Outbox<F64>,
  choice: Choice?,
) -> List<Label> {
  claim never panics

  share.start(step, edit blocks, edit outbox, choice)
}

fn receive(edit share: Share, label: Label, values: [F64], edit blocks: [List<F64>]) {
  claim never panics

  share.receive(label, values, edit blocks)
}

fn finish(share: Share, block: Int) -> (List<Int>, List<Int>, Int?) {
  claim never panics

  share.finish()
  (share.awaited(), share.ready(), share.place_of(block))
}

fn main() {
  grid = Lattice { widths: [[4, 4], [4], [4]], wraps: [true, false, false] }.grid(1)
  plan = plan_of(grid)
  var (whole, buffers) = storage_for_plan(plan)
  exchange(plan, edit whole, edit buffers)
  pack(plan.messages[0], whole[0], edit buffers[0])
  unpack(plan.messages[0], buffers[0], edit whole[1])

  var share = share_of(grid, 2, [0, 1], 0, 5)
  var (blocks, outbox, inbox) = storage_for_share(share)
  _ = storage_for_choice(share, Choice { first: 0, count: 1 })
  labels = start(edit share, 7, edit blocks, edit outbox, none)
  receive(edit share, Label { ..labels[0], sender: 1, receiver: 0 }, inbox[0], edit blocks)
  Console.print("{finish(share, 0).1}")
}
