// All that one process sends to another in a step.

part proofs/bundle

import parallel
import ./choice { Choice }
import ./copier { Copier, has_sender_in }
import ./incoming { incoming_map, is_incoming_map }
import ./layout { Layout, max_values, position_is_in_list }
import ./lists { min_values_for_threads }
import ./meaning { Link }
import ./message { Message, filled_cell_has_a_link }
import ./owners { ShareError }
import ./proofs/copying { same_at }
import ./region { Cell }
import ./routing { have_no_second_source }
import ./step { StepError }

// Describes a bundle. Its values are those of the messages from the sender's blocks to the
// receiver's, one after another in the plan's order.
pub type Bundle {
  // These are processes, and not blocks.
  pub readonly sender: Int,
  pub readonly receiver: Int,

  // How many values it has in a step with every field.
  pub readonly size: Size,
  internal readonly cell_count: Size,

  // The copier holds the messages, and this is the claims' name for them.
  copier: Copier,
  internal readonly messages: ProofOnly<List<Message>>,

  // Where each message starts among the cells, and then where the last one ends.
  starts: List<Int>,

  // For each block that it fills, the numbers of that block's messages.
  internal readonly incoming: Map<Int, List<Int>>,
}
  // It has no value to spare.
  claim @size == @messages.sum(message => message.size)
  claim @cell_count == @messages.sum(message => message.cell_count)
  claim are_starts(@starts, @messages) and @starts[@messages.size] == @cell_count
  claim @copier.messages == @messages
  claim have_no_second_source(@messages) and is_incoming_map(@incoming, @messages)

internal fn Bundle.new(sender: Int, receiver: Int, take messages: List<Message>) -> Bundle
    fails ShareError {
  proved require have_no_second_source(messages)
  claim fails == ((old messages).sum(message => message.size) > max_values)
  claim if succeeds {
    result.sender == sender and result.receiver == receiver and result.messages == old messages
  }

  claim never panics

  size = Size.of(messages.sum(message => i128(message.size)))
    else fail :too_many_values(sender, receiver)
  starts = starts_of(messages)
  incoming = incoming_map(messages)
  cell_count = starts[messages.size]
  copier = Copier(messages)
  Bundle {
    sender,
    receiver,
    size,
    cell_count,
    messages: proof_only(copier.messages),
    copier,
    starts,
    incoming,
  }
}

fn starts_of(messages: [Message]) -> List<Int> {
  proved require messages.sum(message => message.cell_count) <= max_values
  claim are_starts(result, messages)
  claim result[messages.size] == messages.sum(message => message.cell_count)
  claim never panics

  var starts: List<Int> = [0]
  for number, message in messages {
    invariant are_starts(starts, messages[..number])
      and starts[number] == messages[..number].sum(each => each.cell_count)

    starts.push(starts[number] + message.cell_count)
  }

  starts
}

// It has one value for each chosen field of each of its cells.
internal fn Bundle.size_for(self, choice: Choice) -> Size {
  proved require @allows(choice)
  claim result == choice.count * @cell_count
  claim never panics

  choice.count * @cell_count
}

internal fn Bundle.check_size(self, choice: Choice, found: Size) fails StepError {
  proved require @allows(choice)

  expected = @size_for(choice)
  if found != expected { fail :bundle_size(@sender, @receiver, expected, found) }
}

// Gathers the values from the sender's blocks. `places` has each one's position in that list.
internal fn Bundle.pack<T: Plain>(
  self,
  choice: Choice,
  blocks: [List<T>],
  places: [Int],
  edit values: [T],
) {
  proved require @fits(choice, values), @has_senders_in(blocks, places)
  claim @has_packed(choice, @messages.size, blocks, places, values)
  claim never panics

  // A caller's proof needs this to rule out a panic.
  prove every start in @starts { 0 <= choice.count * start <= values.size }
  @each_piece(choice, edit values, (number, edit piece) => {
    invariant @has_packed(choice, number, blocks, places, values)

    @copier.pack(number, choice, blocks, places, edit piece)
  })
}

inline fn Bundle.each_piece<T: Plain>(
  self,
  choice: Choice,
  edit values: [T],
  visit: pure fn(Int, edit [T]),
) {
  if values.size >= min_values_for_threads {
    parallel.parts(edit values, @starts.map(start => choice.count * start), visit)
  } else {
    for number in 0..@copier.messages.size {
      visit(number, edit values[@start_of(choice, number)..@start_of(choice, number + 1)])
    }
  }
}

// Where a message starts among the values.
inline fn Bundle.start_of(self, choice: Choice, number: Int) -> Int {
  choice.count * @starts[number]
}

// Fills the borders of the receiver's blocks. `names` has the grid's number for each of them, and
// `places` leads back from that number.
internal fn Bundle.unpack<T: Plain>(
  self,
  choice: Choice,
  values: [T],
  names: [Int],
  places: [Int],
  layouts: ProofOnly<List<Layout>>,
  edit blocks: [List<T>],
) {
  proved require @fits(choice, values), names.size == blocks.size, layouts.size == blocks.size
  proved require @has_receivers_in(names, places)
  proved require every place, layout in layouts {
    blocks[place].size == layout.list_size() and @suits(names[place], layout)
  }

  claim every place, layout in layouts {
    blocks[place].size == layout.list_size()
      and @has_filled(choice, names[place], values, blocks[place])
      and @has_kept(choice, names[place], layout, (old blocks)[place], blocks[place])
  }

  claim never panics

  if values.size >= min_values_for_threads {
    return blocks.parallel_each(
      (place, edit block) => @unpack_into(choice, place, names, layouts, values, edit block)
    )
  }

  // A process may get a great many small bundles, so each visits only the blocks that it fills.
  prove every place, layout in layouts {
    @has_kept(choice, names[place], layout, blocks[place], blocks[place])
  } by {
    nothing_has_changed(self, choice, names[place], layout, blocks[place])
  }

  for name, _ in @incoming {
    invariant every place, layout in layouts {
      if @incoming.has(names[place]) and not _rest.has(names[place]) {
        blocks[place].size == layout.list_size()
          and @has_filled(choice, names[place], values, blocks[place])
          and @has_kept(choice, names[place], layout, (old blocks)[place], blocks[place])
      } else {
        identical(blocks[place], (old blocks)[place])
      }
    }

    @unpack_into(choice, places[name], names, layouts, values, edit blocks[places[name]])
  }
}

inline fn Bundle.unpack_into<T: Plain>(
  self,
  choice: Choice,
  place: Int,
  names: [Int],
  layouts: ProofOnly<List<Layout>>,
  values: [T],
  edit block: [T],
) {
  proved require 0 <= place < names.size, layouts.size == names.size

  spec name = names[place]
  spec layout = layouts[place]
  proved require @fits(choice, values), block.size == layout.list_size(), @suits(name, layout)
  claim @has_filled(choice, name, values, block)
    and @has_kept(choice, name, layout, old block, block)
  claim never panics

  proof nothing_has_changed(self, choice, name, layout, block)
  numbers = @incoming.get(names[place]) else return

  // A block's messages are far apart in these lists.
  for number in numbers { @copier.prefetch(number, choice, @starts, values) }

  for done, number in numbers {
    // No message undoes an earlier one.
    invariant @has_kept(choice, name, layout, old block, block)
      and every earlier in numbers[..done] {
        is_filled(choice, @messages[earlier], @piece(choice, earlier, values), block)
      }

    spec before = block
    piece = values[@start_of(choice, number)..@start_of(choice, number + 1)]
    @copier.unpack(number, choice, piece, edit block)
    proof one_more_unpacked(self, choice, number, values, old block, before, block)
  }
}
