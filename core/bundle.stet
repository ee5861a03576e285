// All that one process sends to another in a step.

import parallel
import ./lists { each_list, min_values_for_threads }
import ./message { Message }
import ./owners { ShareError }
import ./step { StepError }

// Describes a bundle. Its values are those of the messages from the sender's blocks to the
// receiver's, one after another in the plan's order.
pub type Bundle {
  // These are processes, and not blocks.
  pub readonly sender: Int,
  pub readonly receiver: Int,
  pub readonly size: Size,
  messages: List<Message>,

  // Where each message starts among the values, and then where the last one ends.
  starts: List<Int>,

  // For each block that it fills, the numbers of that block's messages.
  internal readonly incoming: Map<Int, List<Int>>,
}

// Copies the messages that have these numbers, so that the rest of the plan can be freed.
internal fn Bundle.new(sender: Int, receiver: Int, all: [Message], numbers: [Int]) -> Bundle
    fails ShareError {
  messages = numbers.map(number => all[number])
  starts = starts_of(messages) else fail :too_many_values(sender, receiver)
  incoming = list_incoming(messages)
  Bundle { sender, receiver, size: starts[messages.size], messages, starts, incoming }
}

// Returns none if no list could hold them all.
fn starts_of(messages: [Message]) -> List<Int>? {
  var starts: List<Int> = [0]
  for number, message in messages { starts.push(try Size.of(starts[number] + message.size)) }

  starts
}

fn list_incoming(messages: [Message]) -> Map<Int, List<Int>> {
  var incoming = Map<Int, List<Int>>()
  for number, message in messages { incoming.get_or_insert(message.receiver, []).push(number) }

  incoming
}

internal fn Bundle.check_size(self, found: Size) fails StepError {
  if found != @size { fail :bundle_size(@sender, @receiver, @size, found) }
}

// Gathers the values from the sender's blocks. `places` has each one's position in that list.
internal fn Bundle.pack<T: Plain>(self, blocks: [List<T>], places: [Int], edit values: [T]) {
  @each_piece(edit values, (number, edit piece) => {
    message = @messages[number]
    message.pack_parts(blocks[places[message.sender]], edit piece)
  })
}

inline fn Bundle.each_piece<T: Plain>(self, edit values: [T], visit: pure fn(Int, edit [T])) {
  if @size >= min_values_for_threads {
    parallel.parts(edit values, @starts, visit)
  } else {
    for number in 0..@messages.size {
      visit(number, edit values[@starts[number]..@starts[number + 1]])
    }
  }
}

// Fills the borders of the receiver's blocks. `names` has the grid's number for each of them.
internal fn Bundle.unpack<T: Plain>(self, values: [T], names: [Int], edit blocks: [List<T>]) {
  each_list(edit blocks, @size >= min_values_for_threads, (place, edit block) => {
    if @incoming.get(names[place]) is some(numbers) { @unpack_into(numbers, values, edit block) }
  })
}

inline fn Bundle.unpack_into<T: Plain>(self, numbers: [Int], values: [T], edit block: [T]) {
  // A block's messages are far apart in these lists.
  for number in numbers {
    @messages[number].prefetch()
    @starts.prefetch(number)
  }

  for number in numbers {
    @messages[number].unpack_parts(values[@starts[number]..@starts[number + 1]], edit block)
  }
}

// What one process sends and receives, each in order of the other process.
pub data Traffic {
  sends: List<Bundle>,
  receives: List<Bundle>,

  // The messages between its own blocks, which never leave it.
  local: Bundle,
}

pub fn Traffic.new(messages: [Message], owners: [Int], process: Int) -> Traffic fails ShareError {
  groups = group_messages(messages, owners, process)
  pairs = groups.keys().sorted()
  var sends = List<Bundle>(), receives = List<Bundle>()
  for (sender, receiver) in pairs {
    if sender == receiver { continue }
    bundle = Bundle(sender, receiver, messages, groups[(sender, receiver)])
    if sender == process { sends.push(bundle) } else { receives.push(bundle) }
  }

  local = Bundle(process, process, messages, groups.get((process, process)) else [])
  Traffic { sends, receives, local }
}

// Returns the numbers of the process's messages, by the owners of their sender and their receiver.
fn group_messages(messages: [Message], owners: [Int], process: Int) -> Map<(Int, Int), List<Int>> {
  var groups = Map<(Int, Int), List<Int>>()
  for number, message in messages {
    (sender, receiver) = (owners[message.sender], owners[message.receiver])
    if sender == process or receiver == process {
      groups.get_or_insert((sender, receiver), []).push(number)
    }
  }

  groups
}
