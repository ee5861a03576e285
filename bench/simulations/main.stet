// Times three large simulations from start to finish. Each plans a wrapped box, and then refreshes
// its borders 20 times by a whole exchange and 20 times by carrying each message itself.
//
// Each message is unpacked as soon as it's packed. With the argument `batched`, all the messages
// are packed before any is unpacked.

import halo { Plan }
import /setup/boxes { Simulation }

const steps = 20

fn carry<T: Plain>(plan: Plan, is_batched: Bool, edit blocks: [List<T>], edit buffers: [List<T>]) {
  for number, message in plan.messages {
    message.pack(blocks[message.sender], edit buffers[number])
    if not is_batched {
      message.unpack(buffers[number], edit blocks[message.receiver])
    }
  }

  if is_batched {
    for number, message in plan.messages {
      message.unpack(buffers[number], edit blocks[message.receiver])
    }
  }
}

type Stopwatch { last: MonotonicTime, laps: Text = "" }

fn Stopwatch.lap(edit self, name: Str) {
  now = Clock.monotonic()
  @laps.add("  {name} {"{(now - @last).ms()}".pad_start(5)}")
  @last = now
}

fn run<T: Plain>(
  simulation: Simulation,
  is_batched: Bool,
  value_of: fn(Int) -> T,
  bits_of: fn(T) -> u64,
) {
  var watch = Stopwatch { last: Clock.monotonic() }
  plan = Plan(simulation.half_turned_grid())
  watch.lap("plan")

  var blocks = plan.new_blocks(value_of(0)), buffers = plan.new_buffers(value_of(0))
  watch.lap("allocate")

  for number, edit block in blocks {
    for at in 0..block.size by 509 { block[at] = value_of(number + at) }
  }

  watch.lap("seed")
  for _ in 0..steps { plan.exchange(edit blocks, edit buffers) }
  watch.lap("exchange")
  for _ in 0..steps { carry(plan, is_batched, edit blocks, edit buffers) }
  watch.lap("carry")

  var checksum = u64(0)
  for block in blocks {
    for at in 0..block.size by 499 { checksum = checksum *% 31 +% bits_of(block[at]) }
  }

  Console.print("{simulation}: {checksum}")
  Console.print("  ms:{watch.laps}")
}

fn main() {
  is_batched = Env.args().any(arg => arg == "batched")
  run(
    Simulation { count: 8, width: 32, depth: 2, fields: 5 },
    is_batched,
    n => F64(n),
    x => x.bits(),
  )
  run(
    Simulation { count: 16, width: 16, depth: 3, fields: 3 },
    is_batched,
    n => F32(n),
    x => u64(x.bits()),
  )
  run(
    Simulation { count: 4, width: 128, depth: 1, fields: 1 },
    is_batched,
    n => F64(n),
    x => x.bits(),
  )
}
