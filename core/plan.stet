// Plans a whole grid's messages, and exchanges them between blocks that are all in one process.

part proofs/plan

import ./grid { Grid, PlanError }
import ./incoming { incoming_list, is_incoming_list }
import ./layout { Layout, position_is_in_list }
import ./lists { each_list, min_values_for_threads, new_lists }
import ./meaning {
  Link, has_full_sides, has_link, has_two_sources, is_connected, is_relisting, is_valid,
  unmarked_sides_are_filled, valid_grids_have_one_source,
}
import ./message { Message, SizeError, check_block, filled_cell_has_a_link, link_fills_its_target }
import ./planning {
  check_grid, message_has_its_links, messages_for, relisting_keeps_links,
  same_links_mean_same_messages,
}
import ./proofs/copying { same_at }
import ./region { Cell }
import ./routing { are_among, are_in_order, are_parts_of, carry, have_no_second_source }
import ./transfer { are_layouts_of, has_mismatch }

// A plan holds no values and never changes, so one serves every step, thread and type of value.
pub type Plan {
  // One for each block.
  pub readonly layouts: List<Layout>,

  // One for each sender and receiver that are connected, in order of sender and then of receiver.
  pub readonly messages: List<Message>,

  // The numbers of the messages that each block receives.
  incoming: List<List<Int>>,
  is_worth_threads: Bool,
  internal readonly grid: ProofOnly<Grid>,
}
  claim is_valid(@grid)

  // The messages carry every link that a connection makes, and no other.
  claim every link: Link { carry(@messages, link) == has_link(@grid, link) }

  // Each part is one whole direction of the connection that has its number in the caller's list.
  claim are_parts_of(@messages, @grid)

  // A block sends each neighbor one message, and no two messages fill the same cell.
  claim are_in_order(@messages) and have_no_second_source(@messages)
  claim are_layouts_of(@grid, @layouts) and are_among(@messages, @layouts)
  claim @incoming.size == @layouts.size and is_incoming_list(@incoming, @messages)

// Checks a grid, and plans its messages.
pub fn Plan.new(grid: Grid) -> Plan fails PlanError {
  claim succeeds == is_valid(grid)
  claim if check_grid(grid) fails error { fails found and found == error }
  claim if succeeds { result.grid == grid and not has_two_sources(grid) }
  claim never panics
  claim terminates

  // Nothing but the caller's mark lets a side go stale, with an offset or without.
  claim if succeeds {
    every number, connection in grid.connections {
      connection.is_partial or has_full_sides(grid, number)
    }
  }

  claim if succeeds {
    every connection in grid.connections {
      not has_mismatch(connection, grid.blocks[connection.block], grid.blocks[connection.neighbor])
    }
  }

  proof valid_grids_have_one_source(grid)
  layouts = check_grid(grid)
  prove every number, connection in grid.connections {
    connection.is_partial or has_full_sides(grid, number)
  } by {
    unmarked_sides_are_filled(grid, number)
  }

  messages = messages_for(grid, layouts, List.filled(layouts.size, true))
  incoming = incoming_list(messages, layouts.size)
  is_worth_threads = messages.sum(message => i128(message.size)) >= min_values_for_threads
  Plan { layouts, messages, incoming, is_worth_threads, grid: proof_only(grid) }
}

// However two processes list their connections, they plan the same messages in the same order.
pub proof fn relisted_plans_match(ours: Plan, theirs: Plan) {
  require is_relisting(ours.grid, theirs.grid)
  claim ours.messages.size == theirs.messages.size
  claim every number, message in ours.messages { message.matches(theirs.messages[number]) }

  prove every link: Link { has_link(ours.grid, link) == has_link(theirs.grid, link) } by {
    relisting_keeps_links(ours.grid, theirs.grid, link)
  }

  same_links_mean_same_messages(ours.messages, ours.grid, theirs.messages, theirs.grid)
}

// So if one plan packs a message and the other unpacks it, each cell gets the one that it mirrors.
pub proof fn either_plan_may_unpack<T: Exact>(
  ours: Plan,
  theirs: Plan,
  number: Int,
  sender: [T],
  buffer: [T],
  before: [T],
  after: [T],
) {
  require is_relisting(ours.grid, theirs.grid),
    0 <= number < min(ours.messages.size, theirs.messages.size)

  spec message = ours.messages[number]

  require message.is_packed(message.all_fields(), sender, buffer),
    theirs.messages[number].is_unpacked(message.all_fields(), buffer, before, after)

  claim every link: Link {
    every field in 0..ours.grid.fields {
      if has_link(ours.grid, link)
          and link.sender == message.sender
          and link.receiver == message.receiver {
        same_at(
          after,
          ours.layouts[link.receiver].position(field, link.target),
          sender,
          ours.layouts[link.sender].position(field, link.source),
        )
      }
    }
  } by {
    relisted_plans_match(ours, theirs)
    message_has_its_links(ours.messages, number, link)
    link_fills_its_target(theirs.messages[number], link)
  }
}

// Makes a list of the right size for each block.
pub fn Plan.new_blocks<T: Plain>(self, fill: T) -> List<List<T>> {
  claim @fits_blocks(result)

  new_lists(@layouts.map(layout => layout.value_count()), fill, @is_worth_threads)
}

// Makes a list of the right size for each message. Keep them from one exchange to the next.
pub fn Plan.new_buffers<T: Plain>(self, fill: T) -> List<List<T>> {
  claim @fits_buffers(result)

  new_lists(@messages.map(message => message.size), fill, @is_worth_threads)
}

// Packs every message and then unpacks every message. A large exchange uses all the free cores.
pub fn Plan.exchange<T: Plain>(self, edit blocks: [List<T>], edit buffers: [List<T>])
    fails SizeError {
  claim fails == not @fits(old blocks, old buffers)
  claim if fails {
    identical(blocks, old blocks) and identical(buffers, old buffers)
  }

  claim if succeeds { @are_borders_fresh(old blocks, blocks) }
  claim if succeeds {
    @is_the_rest_kept(old blocks, blocks) and @are_interiors_kept(old blocks, blocks)
  }

  claim if succeeds { @fits(blocks, buffers) }
  claim never panics
  claim terminates

  if blocks.size != @layouts.size { fail :block_count(@layouts.size, blocks.size) }
  if buffers.size != @messages.size { fail :buffer_count(@messages.size, buffers.size) }
  for number, layout in @layouts {
    check_block(number, layout.value_count(), blocks[number].size)
  }

  for number, message in @messages { message.check_buffer(buffers[number].size) }

  @pack_all(blocks, edit buffers)
  @unpack_all(buffers, edit blocks)
  proof messages_make_an_exchange(self, buffers, old blocks, blocks)
}

// Every connected border cell has what the interior cell that it mirrors had, in every field.
internal spec fn Plan.are_borders_fresh<T: Exact>(
  self,
  before: [List<T>],
  after: [List<T>],
) -> Bool {
  opaque
  every link: Link {
    if has_link(@grid, link) {
      @same_cell(after, link.receiver, link.target, before, link.sender, link.source)
    }
  }
}

// No other cell has changed.
spec fn Plan.is_the_rest_kept<T: Exact>(self, before: [List<T>], after: [List<T>]) -> Bool {
  opaque
  every block, layout in @layouts {
    every cell: Cell {
      if layout.bounds().has(cell) and not is_connected(@grid, block, cell) {
        @same_cell(after, block, cell, before, block, cell)
      }
    }
  }
}

// Whatever the connections are taken to mean, no interior cell has changed.
spec fn Plan.are_interiors_kept<T: Exact>(self, before: [List<T>], after: [List<T>]) -> Bool {
  opaque
  every block, layout in @layouts {
    every cell: Cell {
      if layout.interior().has(cell) { @same_cell(after, block, cell, before, block, cell) }
    }
  }
}

// Whether a cell of one block in `a` has the same fields as a cell of one in `b`.
internal spec fn Plan.same_cell<T: Exact>(
  self,
  a: [List<T>],
  a_block: Int,
  a_cell: Cell,
  b: [List<T>],
  b_block: Int,
  b_cell: Cell,
) -> Bool {
  opaque
  0 <= a_block < min(a.size, @layouts.size)
    and 0 <= b_block < min(b.size, @layouts.size)
    and every field in 0..@grid.fields {
      (a_at, b_at) =
        (@layouts[a_block].position(field, a_cell), @layouts[b_block].position(field, b_cell))
      same_at(a[a_block], a_at, b[b_block], b_at)
    }
}

fn Plan.pack_all<T: Plain>(self, blocks: [List<T>], edit buffers: [List<T>]) {
  proved require @fits(blocks, buffers)
  claim @fits(blocks, buffers) and @are_packed(@messages.size, blocks, buffers)
  claim never panics

  each_list(edit buffers, @is_worth_threads, (number, edit buffer) => {
    invariant @fits(blocks, buffers) and @are_packed(number, blocks, buffers)

    message = @messages[number]
    message.pack_parts(message.all_fields(), blocks[message.sender], edit buffer)
  })
}

fn Plan.unpack_all<T: Plain>(self, buffers: [List<T>], edit blocks: [List<T>]) {
  proved require @fits(blocks, buffers)
  claim @fits(blocks, buffers) and @have_received(blocks.size, buffers, old blocks, blocks)
  claim never panics

  each_list(
    edit blocks,
    @is_worth_threads,
    (receiver, edit block) => @receive(receiver, buffers, edit block),
  )
}

inline fn Plan.receive<T: Plain>(self, receiver: Int, buffers: [List<T>], edit block: [T]) {
  proved require @layouts.get(receiver) is some(layout) and block.size == layout.list_size(),
    @fits_buffers(buffers)
  claim @has_received(receiver, @incoming[receiver], buffers, old block, block)
  claim never panics

  // A receiver's messages are far apart in these lists.
  numbers = @incoming[receiver]
  for number in numbers {
    @messages[number].prefetch()
    buffers.prefetch(number)
  }

  proof nothing_is_received(self, receiver, buffers, block)
  for done, number in numbers {
    // No message undoes an earlier one.
    invariant @has_received(receiver, numbers[..done], buffers, old block, block)

    spec before = block
    message = @messages[number]
    message.unpack_parts(message.all_fields(), buffers[number], edit block)
    proof one_more_received(self, receiver, done, buffers, old block, before, block)
  }
}

spec fn Plan.fits<T: Exact>(self, blocks: [List<T>], buffers: [List<T>]) -> Bool {
  @fits_blocks(blocks) and @fits_buffers(buffers)
}

spec fn Plan.fits_blocks<T: Exact>(self, blocks: [List<T>]) -> Bool {
  blocks.size == @layouts.size
    and every number, layout in @layouts { blocks[number].size == layout.list_size() }
}

spec fn Plan.fits_buffers<T: Exact>(self, buffers: [List<T>]) -> Bool {
  buffers.size == @messages.size
    and every number, message in @messages { buffers[number].size == message.size }
}
