// Claims that the package's calls never panic, as a caller would. slow/never_panics.sh proves it in
// a project that has added the package.

import halo { Lattice, Plan }

fn exchange(plan: Plan, edit blocks: [List<F64>], edit buffers: [List<F64>]) {
  claim never panics

  plan.exchange(edit blocks, edit buffers)
}

fn main() {
  plan = Plan(Lattice { widths: [[4, 4], [4], [4]], wraps: [true, false, false] }.grid(1))
  var blocks = plan.new_blocks(0.0), buffers = plan.new_buffers(0.0)
  exchange(plan, edit blocks, edit buffers)
}
