// Plans a whole grid's messages, and exchanges them between blocks that are all in one process.

import ./border { connect }
import ./grid { Grid, PlanError }
import ./layout { Layout }
import ./meaning { Link, has_link, is_valid }
import ./message { Message, SizeError, check_block }
import ./routing { are_among, are_in_order, carry, have_no_second_source, plan_messages }
import ./transfer { are_layouts_of, has_mismatch, lay_out }

// An exchange of fewer values is over in about the time that it takes to wake other threads.
const min_values_for_threads = 100_000

// A plan holds no values and never changes, so one serves every step, thread and type of value.
pub type Plan {
  // One for each block.
  pub readonly layouts: List<Layout>,

  // One for each sender and receiver that are connected, in order of sender and then of receiver.
  pub readonly messages: List<Message>,

  // The numbers of the messages that each block receives.
  incoming: List<List<Int>>,
  is_worth_threads: Bool,
  grid: ProofOnly<Grid>,
}
  // The messages carry every link that a connection makes, and no other.
  claim every link: Link { carry(@messages, link) == has_link(@grid, link) }

  // A block sends each neighbor one message, and no two messages fill the same cell.
  claim are_in_order(@messages) and have_no_second_source(@messages)
  claim are_layouts_of(@grid, @layouts) and are_among(@messages, @layouts)
  claim @incoming.size == @layouts.size and are_incoming(@incoming, @messages)

// Checks a grid, and plans its messages.
pub fn Plan.new(grid: Grid) -> Plan fails PlanError {
  claim succeeds == is_valid(grid)
  claim if succeeds { result.grid == grid }
  claim never panics
  claim if succeeds {
    every connection in grid.connections {
      not has_mismatch(connection, grid.blocks[connection.block], grid.blocks[connection.neighbor])
    }
  }

  layouts = lay_out(grid)
  messages = plan_messages(connect(grid, layouts), proof_only(layouts))
  incoming = list_incoming(messages, layouts.size)
  is_worth_threads = messages.sum(message => i128(message.size)) >= min_values_for_threads
  Plan { layouts, messages, incoming, is_worth_threads, grid: proof_only(grid) }
}

fn list_incoming(messages: [Message], block_count: Size) -> List<List<Int>> {
  proved require every message in messages { 0 <= message.receiver < block_count }
  claim result.size == block_count and are_incoming(result, messages)

  var incoming = List.filled(block_count, List<Int>())
  for number, message in messages {
    invariant incoming.size == block_count and are_incoming(incoming, messages[..number])

    incoming[message.receiver].push(number)
  }

  incoming
}

spec fn are_incoming(incoming: [List<Int>], messages: [Message]) -> Bool {
  (every receiver, numbers in incoming {
    every number in numbers {
      0 <= number < messages.size and messages[number].receiver == receiver
    }
  })
    and every number, message in messages {
      0 <= message.receiver < incoming.size and incoming[message.receiver].has(number)
    }
}

// Makes a list of the right size for each block.
pub fn Plan.new_blocks<T: Plain>(self, fill: T) -> List<List<T>> {
  @new_lists(@layouts.map(layout => layout.value_count()), fill)
}

// Makes a list of the right size for each message. Keep them from one exchange to the next.
pub fn Plan.new_buffers<T: Plain>(self, fill: T) -> List<List<T>> {
  @new_lists(@messages.map(message => message.size), fill)
}

// Writes every value, even a zero, so that the cores share the cost of first touching the memory.
// This thread allocates it, since other threads would hold on to some after the lists were freed.
fn Plan.new_lists<T: Plain>(self, sizes: [Size], fill: T) -> List<List<T>> {
  var lists = List.filled(sizes.size, List<T>())
  for number, edit list in lists { list.reserve_exact(sizes[number]) }
  @each_list(edit lists, (number, edit list) => list.grow_by(sizes[number], fill))
  lists
}

// Packs every message and then unpacks every message. A large exchange uses all the free cores.
pub fn Plan.exchange<T: Plain>(self, edit blocks: [List<T>], edit buffers: [List<T>])
    fails SizeError {
  claim fails == not @fits(old blocks, old buffers)
  claim if fails {
    identical(blocks, old blocks) and identical(buffers, old buffers)
  }

  if blocks.size != @layouts.size { fail :block_count(@layouts.size, blocks.size) }
  if buffers.size != @messages.size { fail :buffer_count(@messages.size, buffers.size) }
  for number, layout in @layouts {
    check_block(number, layout.value_count(), blocks[number].size)
  }

  for number, message in @messages { message.check_buffer(buffers[number].size) }

  @each_list(edit buffers, (number, edit buffer) => {
    message = @messages[number]
    message.pack_parts(blocks[message.sender], edit buffer)
  })

  @each_list(edit blocks, (receiver, edit block) => {
    // A receiver's messages are far apart in these lists.
    for number in @incoming[receiver] {
      @messages[number].prefetch()
      buffers.prefetch(number)
    }

    for number in @incoming[receiver] {
      @messages[number].unpack_parts(buffers[number], edit block)
    }
  })
}

inline fn Plan.each_list<T: Plain>(self, edit lists: [List<T>], visit: pure fn(Int, edit List<T>)) {
  if @is_worth_threads {
    lists.parallel_each(visit)
  } else {
    for number, edit list in lists { visit(number, edit list) }
  }
}

spec fn Plan.fits<T: Exact>(self, blocks: [List<T>], buffers: [List<T>]) -> Bool {
  blocks.size == @layouts.size
    and buffers.size == @messages.size
    and every number, layout in @layouts { blocks[number].size == layout.value_count() }
    and every number, message in @messages { buffers[number].size == message.size }
}
