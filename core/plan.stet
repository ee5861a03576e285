// Plans a whole grid's messages, and exchanges them between blocks that are all in one process.

import ./border { Border, connect }
import ./grid { Grid, PlanError }
import ./layout { Layout }
import ./meaning { is_valid }
import ./message { Message, SizeError, check_block }
import ./transfer { has_mismatch, lay_out }

// An exchange of fewer values is over in about the time that it takes to wake other threads.
const min_values_for_threads = 100_000

// A plan holds no values and never changes, so one serves every step, thread and type of value.
pub type Plan {
  // One for each block.
  pub readonly layouts: List<Layout>,

  // One for each sender and receiver that are connected, in order of sender and then of receiver.
  pub readonly messages: List<Message>,

  // The numbers of the messages that each block receives.
  incoming: List<List<Int>>,
  is_worth_threads: Bool,
}

// Checks a grid, and plans its messages.
pub fn Plan.new(grid: Grid) -> Plan fails PlanError {
  claim succeeds == is_valid(grid)
  claim if succeeds {
    every connection in grid.connections {
      not has_mismatch(connection, grid.blocks[connection.block], grid.blocks[connection.neighbor])
    }
  }

  layouts = lay_out(grid)
  messages = plan_messages(connect(grid, layouts))

  var incoming = List.filled(layouts.size, List<Int>())
  for number, message in messages { incoming[message.receiver].push(number) }

  is_worth_threads = messages.sum(message => i128(message.size)) >= min_values_for_threads
  Plan { layouts, messages, incoming, is_worth_threads }
}

// A block's faces share cache lines, so its messages are packed one after another. They're made in
// that order too, so that their parts are read in the order that they're stored.
fn plan_messages(borders: [Border]) -> List<Message> {
  var outgoing = List.filled(borders.size, List<(Int, Int)>())
  for receiver, border in borders {
    for number, transfer in border.transfers { outgoing[transfer.sender].push((receiver, number)) }
  }

  outgoing.flat_map(from_one => {
    transfers = from_one.map(((receiver, number)) => borders[receiver].transfers[number])
    transfers.chunks_by(transfer => transfer.receiver).map(to_one => Message(to_one))
  })
}

// Makes a list of the right size for each block.
pub fn Plan.new_blocks<T: Plain>(self, fill: T) -> List<List<T>> {
  @new_lists(@layouts.map(layout => layout.value_count()), fill)
}

// Makes a list of the right size for each message. Keep them from one exchange to the next.
pub fn Plan.new_buffers<T: Plain>(self, fill: T) -> List<List<T>> {
  @new_lists(@messages.map(message => message.size), fill)
}

// Writes every value, even a zero, so that the cores share the cost of first touching the memory.
// This thread allocates it, since other threads would hold on to some after the lists were freed.
fn Plan.new_lists<T: Plain>(self, sizes: [Size], fill: T) -> List<List<T>> {
  var lists = List.filled(sizes.size, List<T>())
  for number, edit list in lists { list.reserve_exact(sizes[number]) }
  @each_list(edit lists, (number, edit list) => list.grow_by(sizes[number], fill))
  lists
}

// Packs every message and then unpacks every message. A large exchange uses all the free cores.
pub fn Plan.exchange<T: Plain>(self, edit blocks: [List<T>], edit buffers: [List<T>])
    fails SizeError {
  claim fails == not @fits(old blocks, old buffers)
  claim if fails {
    identical(blocks, old blocks) and identical(buffers, old buffers)
  }

  if blocks.size != @layouts.size { fail :block_count(@layouts.size, blocks.size) }
  if buffers.size != @messages.size { fail :buffer_count(@messages.size, buffers.size) }
  for number, layout in @layouts {
    check_block(number, layout.value_count(), blocks[number].size)
  }

  for number, message in @messages { message.check_buffer(buffers[number].size) }

  @each_list(edit buffers, (number, edit buffer) => {
    message = @messages[number]
    message.pack_parts(blocks[message.sender], edit buffer)
  })

  @each_list(edit blocks, (receiver, edit block) => {
    // A receiver's messages are far apart in these lists.
    for number in @incoming[receiver] {
      @messages[number].prefetch()
      buffers.prefetch(number)
    }

    for number in @incoming[receiver] {
      @messages[number].unpack_parts(buffers[number], edit block)
    }
  })
}

inline fn Plan.each_list<T: Plain>(self, edit lists: [List<T>], visit: pure fn(Int, edit List<T>)) {
  if @is_worth_threads {
    lists.parallel_each(visit)
  } else {
    for number, edit list in lists { visit(number, edit list) }
  }
}

spec fn Plan.fits<T: Exact>(self, blocks: [List<T>], buffers: [List<T>]) -> Bool {
  blocks.size == @layouts.size
    and buffers.size == @messages.size
    and every number, layout in @layouts { blocks[number].size == layout.value_count() }
    and every number, message in @messages { buffers[number].size == message.size }
}
