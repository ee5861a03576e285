// All that one process sends to another in a step.

part proofs/bundle

import parallel
import ./layout { Layout, max_values, position_is_in_list }
import ./lists { min_values_for_threads }
import ./meaning { Link }
import ./message { Message, filled_cell_has_a_link }
import ./owners { ShareError }
import ./proofs/copying { same_at }
import ./region { Cell }
import ./routing { have_no_second_source }
import ./step { StepError }

// Describes a bundle. Its values are those of the messages from the sender's blocks to the
// receiver's, one after another in the plan's order.
pub type Bundle {
  // These are processes, and not blocks.
  pub readonly sender: Int,
  pub readonly receiver: Int,
  pub readonly size: Size,
  internal readonly messages: List<Message>,

  // Where each message starts among the values, and then where the last one ends.
  starts: List<Int>,

  // For each block that it fills, the numbers of that block's messages.
  internal readonly incoming: Map<Int, List<Int>>,
}
  // It has no value to spare.
  claim @size == @messages.sum(message => message.size)
  claim are_starts(@starts, @messages) and @starts[@messages.size] == @size
  claim have_no_second_source(@messages) and are_incoming(@incoming, @messages)

// Copies the messages that have these numbers, so that the rest of the plan can be freed.
internal fn Bundle.new(sender: Int, receiver: Int, all: [Message], numbers: [Int]) -> Bundle
    fails ShareError {
  proved require have_no_second_source(all), are_ascending(numbers)
  proved require every number in numbers { 0 <= number < all.size }
  claim fails == (numbers.sum(number => all[number].size) > max_values)
  claim if succeeds {
    result.sender == sender
      and result.receiver == receiver
      and result.messages == numbers.map(number => all[number])
  }

  claim never panics

  messages = numbers.map(number => all[number])
  starts = starts_of(messages) else fail :too_many_values(sender, receiver)
  incoming = list_incoming(messages)
  Bundle { sender, receiver, size: starts[messages.size], messages, starts, incoming }
}

// Returns none if no list could hold them all.
fn starts_of(messages: [Message]) -> List<Int>? {
  claim (result is none) == (messages.sum(message => message.size) > max_values)
  claim if result is some(starts) {
    are_starts(starts, messages) and starts[messages.size] == messages.sum(message => message.size)
  }

  claim never panics

  var starts: List<Int> = [0]
  for number, message in messages {
    invariant are_starts(starts, messages[..number])
      and starts[number] == messages[..number].sum(each => each.size)

    starts.push(try Size.of(starts[number] + message.size))
  }

  starts
}

fn list_incoming(messages: [Message]) -> Map<Int, List<Int>> {
  claim are_incoming(result, messages)

  var incoming = Map<Int, List<Int>>()
  for number, message in messages {
    invariant are_incoming(incoming, messages[..number])

    incoming.get_or_insert(message.receiver, []).push(number)
  }

  incoming
}

internal fn Bundle.check_size(self, found: Size) fails StepError {
  if found != @size { fail :bundle_size(@sender, @receiver, @size, found) }
}

// Gathers the values from the sender's blocks. `places` has each one's position in that list.
internal fn Bundle.pack<T: Plain>(self, blocks: [List<T>], places: [Int], edit values: [T]) {
  proved require values.size == @size, @has_senders_in(blocks, places)
  claim @has_packed(@messages.size, blocks, places, values)
  claim never panics

  @each_piece(edit values, (number, edit piece) => {
    invariant @has_packed(number, blocks, places, values)

    message = @messages[number]
    message.pack_parts(message.all_fields(), blocks[places[message.sender]], edit piece)
  })
}

inline fn Bundle.each_piece<T: Plain>(self, edit values: [T], visit: pure fn(Int, edit [T])) {
  if @size >= min_values_for_threads {
    parallel.parts(edit values, @starts, visit)
  } else {
    for number in 0..@messages.size {
      visit(number, edit values[@starts[number]..@starts[number + 1]])
    }
  }
}

// Fills the borders of the receiver's blocks. `names` has the grid's number for each of them, and
// `places` leads back from that number.
internal fn Bundle.unpack<T: Plain>(
  self,
  values: [T],
  names: [Int],
  places: [Int],
  layouts: ProofOnly<List<Layout>>,
  edit blocks: [List<T>],
) {
  proved require values.size == @size, names.size == blocks.size, layouts.size == blocks.size
  proved require @has_receivers_in(names, places)
  proved require every place, layout in layouts {
    blocks[place].size == layout.list_size() and @suits(names[place], layout)
  }

  claim every place, layout in layouts {
    blocks[place].size == layout.list_size()
      and @has_filled(names[place], values, blocks[place])
      and @has_kept(names[place], layout, (old blocks)[place], blocks[place])
  }

  claim never panics

  if @size >= min_values_for_threads {
    return blocks.parallel_each(
      (place, edit block) => @unpack_into(place, names, layouts, values, edit block)
    )
  }

  // A process may get a great many small bundles, so each visits only the blocks that it fills.
  prove every place, layout in layouts {
    @has_kept(names[place], layout, blocks[place], blocks[place])
  } by {
    nothing_has_changed(self, names[place], layout, blocks[place])
  }

  for name, _ in @incoming {
    invariant every place, layout in layouts {
      if @incoming.has(names[place]) and not _rest.has(names[place]) {
        blocks[place].size == layout.list_size()
          and @has_filled(names[place], values, blocks[place])
          and @has_kept(names[place], layout, (old blocks)[place], blocks[place])
      } else {
        identical(blocks[place], (old blocks)[place])
      }
    }

    @unpack_into(places[name], names, layouts, values, edit blocks[places[name]])
  }
}

inline fn Bundle.unpack_into<T: Plain>(
  self,
  place: Int,
  names: [Int],
  layouts: ProofOnly<List<Layout>>,
  values: [T],
  edit block: [T],
) {
  proved require 0 <= place < names.size, layouts.size == names.size

  spec name = names[place]
  spec layout = layouts[place]
  proved require values.size == @size, block.size == layout.list_size(), @suits(name, layout)
  claim @has_filled(name, values, block) and @has_kept(name, layout, old block, block)
  claim never panics

  proof nothing_has_changed(self, name, layout, block)
  numbers = @incoming.get(names[place]) else return

  // A block's messages are far apart in these lists.
  for number in numbers {
    @messages[number].prefetch()
    @starts.prefetch(number)
  }

  for done, number in numbers {
    // No message undoes an earlier one.
    invariant @has_kept(name, layout, old block, block) and every earlier in numbers[..done] {
      is_filled(@messages[earlier], @piece(earlier, values), block)
    }

    spec before = block
    @messages[number].unpack_parts(
      @messages[number].all_fields(),
      values[@starts[number]..@starts[number + 1]],
      edit block,
    )
    proof one_more_unpacked(self, number, values, old block, before, block)
  }
}
