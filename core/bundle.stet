// All that one process sends to another in a step.

part proofs/bundle

import parallel
import ./choice { Choice }
import ./copier { Copier, has_sender_in }
import ./incoming { incoming_map, is_incoming_map }
import ./layout { Layout, max_values, position_is_in_list }
import ./lists { min_values_for_threads }
import ./message { Message }
import ./owners { ShareError }
import ./proofs/copying { same_at }
import ./region { Cell }
import ./routing { have_no_second_source }
import ./step { StepError }

// Describes a bundle. Its values are those of the messages from the sender's blocks to the
// receiver's, one after another in the plan's order.
pub type Bundle {
  // These are processes, and not blocks.
  pub readonly sender: Int,
  pub readonly receiver: Int,

  // How many values it has in a step with every field.
  pub readonly size: Size,
  internal readonly cell_count: Size,

  // The copier holds the messages, and this is the claims' name for them.
  copier: Copier,
  internal readonly messages: ProofOnly<List<Message>>,

  // Where each message starts among the cells, and then where the last one ends.
  starts: List<Int>,

  // For each block that it fills, the numbers of that block's messages.
  internal readonly incoming: Map<Int, List<Int>>,
}
  // It has no value to spare.
  claim @size == @messages.sum(message => message.size)
  claim @cell_count == @messages.sum(message => message.cell_count)
  claim are_starts(@starts, @messages) and @starts[@messages.size] == @cell_count
  claim @copier.messages == @messages
  claim have_no_second_source(@messages) and is_incoming_map(@incoming, @messages)

internal fn Bundle.new(sender: Int, receiver: Int, take messages: List<Message>) -> Bundle
    fails ShareError {
  proved require have_no_second_source(messages)
  claim fails == ((old messages).sum(message => message.size) > max_values)
  claim if succeeds {
    result.sender == sender and result.receiver == receiver and result.messages == old messages
  }

  claim never panics

  size = Size.of(messages.sum(message => i128(message.size)))
    else fail :too_many_values(sender, receiver)
  starts = starts_of(messages)
  incoming = incoming_map(messages)
  cell_count = starts[messages.size]
  copier = Copier(messages)
  Bundle {
    sender,
    receiver,
    size,
    cell_count,
    messages: proof_only(copier.messages),
    copier,
    starts,
    incoming,
  }
}

fn starts_of(messages: [Message]) -> List<Int> {
  proved require messages.sum(message => message.cell_count) <= max_values
  claim are_starts(result, messages)
  claim result[messages.size] == messages.sum(message => message.cell_count)
  claim never panics

  var starts: List<Int> = [0]
  for number, message in messages {
    invariant are_starts(starts, messages[..number])
      and starts[number] == messages[..number].sum(each => each.cell_count)

    starts.push(starts[number] + message.cell_count)
  }

  starts
}

// It has one value for each chosen field of each of its cells.
internal fn Bundle.size_for(self, choice: Choice) -> Size {
  proved require @allows(choice)
  claim result == choice.count * @cell_count
  claim never panics

  choice.count * @cell_count
}

internal fn Bundle.check_size(self, choice: Choice, found: Size) fails StepError {
  proved require @allows(choice)

  expected = @size_for(choice)
  if found != expected { fail :bundle_size(@sender, @receiver, expected, found) }
}

// Gathers the values from the sender's blocks. `lists` has their values, in the order of their
// places.
internal fn Bundle.pack<T: Plain>(
  self,
  choice: Choice,
  lists: [List<T>],
  places: [Int],
  edit values: [T],
) {
  proved require @fits(choice, values), @has_senders_in(lists, places)
  claim @has_packed(choice, @messages.size, lists, places, values)
  claim never panics

  // A caller's proof needs this to rule out a panic.
  prove every start in @starts { 0 <= choice.count * start <= values.size }
  @each_piece(choice, edit values, (number, edit piece) => {
    invariant @has_packed(choice, number, lists, places, values)

    @copier.pack(number, choice, lists, places, edit piece)
  })
}

inline fn Bundle.each_piece<T: Plain>(
  self,
  choice: Choice,
  edit values: [T],
  visit: pure fn(Int, edit [T]),
) {
  if values.size >= min_values_for_threads {
    parallel.parts(edit values, @starts.map(start => choice.count * start), visit)
  } else {
    for number in 0..@copier.messages.size {
      visit(number, edit values[@start_of(choice, number)..@start_of(choice, number + 1)])
    }
  }
}

// Where a message starts among the values.
inline fn Bundle.start_of(self, choice: Choice, number: Int) -> Int {
  choice.count * @starts[number]
}

// Fills the borders of the receiver's blocks, whose values are in `lists`. `blocks`, `places` and
// `layouts` are the share's fields of those names.
internal fn Bundle.unpack<T: Plain>(
  self,
  choice: Choice,
  values: [T],
  blocks: [Int],
  places: [Int],
  layouts: ProofOnly<List<Layout>>,
  edit lists: [List<T>],
) {
  proved require @fits(choice, values), blocks.size == lists.size, layouts.size == lists.size
  proved require @has_receivers_in(blocks, places)
  proved require every place, layout in layouts {
    lists[place].size == layout.list_size() and @suits(blocks[place], layout)
  }

  claim every place, layout in layouts {
    lists[place].size == layout.list_size()
      and @has_filled(choice, blocks[place], values, lists[place])
      and @has_kept(choice, blocks[place], layout, (old lists)[place], lists[place])
  }

  claim never panics

  if values.size >= min_values_for_threads {
    return lists.parallel_each(
      (place, edit list) => @unpack_into(choice, place, blocks, layouts, values, edit list)
    )
  }

  // A process may get a great many small bundles, so each visits only the blocks that it fills.
  prove every place, layout in layouts {
    @has_kept(choice, blocks[place], layout, lists[place], lists[place])
  } by {
    nothing_has_changed(self, choice, blocks[place], layout, lists[place])
  }

  for block, _ in @incoming {
    invariant every place, layout in layouts {
      if @incoming.has(blocks[place]) and not _rest.has(blocks[place]) {
        lists[place].size == layout.list_size()
          and @has_filled(choice, blocks[place], values, lists[place])
          and @has_kept(choice, blocks[place], layout, (old lists)[place], lists[place])
      } else {
        identical(lists[place], (old lists)[place])
      }
    }

    @unpack_into(choice, places[block], blocks, layouts, values, edit lists[places[block]])
  }
}

inline fn Bundle.unpack_into<T: Plain>(
  self,
  choice: Choice,
  place: Int,
  blocks: [Int],
  layouts: ProofOnly<List<Layout>>,
  values: [T],
  edit list: [T],
) {
  proved require 0 <= place < blocks.size, layouts.size == blocks.size

  spec block = blocks[place]
  spec layout = layouts[place]
  proved require @fits(choice, values), list.size == layout.list_size(), @suits(block, layout)
  claim @has_filled(choice, block, values, list)
    and @has_kept(choice, block, layout, old list, list)
  claim never panics

  proof nothing_has_changed(self, choice, block, layout, list)
  numbers = @incoming.get(blocks[place]) else return

  // A block's messages are far apart in these lists.
  for number in numbers { @copier.prefetch(number, choice, @starts, values) }

  for done, number in numbers {
    // No message undoes an earlier one.
    invariant @has_kept(choice, block, layout, old list, list)
      and every earlier in numbers[..done] {
        is_filled(choice, @messages[earlier], @piece(choice, earlier, values), list)
      }

    spec before = list
    piece = values[@start_of(choice, number)..@start_of(choice, number + 1)]
    @copier.unpack(number, choice, piece, edit list)
    proof one_more_unpacked(self, choice, number, values, old list, before, list)
  }
}
