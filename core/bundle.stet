// All that one process sends to another in a step.

import ./message { Message }
import ./owners { ShareError }

// Describes a bundle. Its values are those of the messages from the sender's blocks to the
// receiver's, one after another in the plan's order.
pub type Bundle {
  // These are processes, and not blocks.
  pub readonly sender: Int,
  pub readonly receiver: Int,
  pub readonly size: Size,
  messages: List<Message>,

  // Where each message starts among the values, and then where the last one ends.
  starts: List<Int>,
}

// Copies the messages that have these numbers, so that the rest of the plan can be freed.
internal fn Bundle.new(sender: Int, receiver: Int, all: [Message], numbers: [Int]) -> Bundle
    fails ShareError {
  messages = numbers.map(number => all[number])
  starts = starts_of(messages) else fail :too_many_values(sender, receiver)
  Bundle { sender, receiver, size: starts[messages.size], messages, starts }
}

// Returns none if no list could hold them all.
fn starts_of(messages: [Message]) -> List<Int>? {
  var starts: List<Int> = [0]
  for number, message in messages { starts.push(try Size.of(starts[number] + message.size)) }

  starts
}

// What one process sends and receives, each in order of the other process.
pub data Traffic {
  sends: List<Bundle>,
  receives: List<Bundle>,

  // The messages between its own blocks, which never leave it.
  local: Bundle,
}

pub fn Traffic.new(messages: [Message], owners: [Int], process: Int) -> Traffic fails ShareError {
  groups = group_messages(messages, owners, process)
  pairs = groups.keys().sorted()
  var sends = List<Bundle>(), receives = List<Bundle>()
  for (sender, receiver) in pairs {
    if sender == receiver { continue }
    bundle = Bundle(sender, receiver, messages, groups[(sender, receiver)])
    if sender == process { sends.push(bundle) } else { receives.push(bundle) }
  }

  local = Bundle(process, process, messages, groups.get((process, process)) else [])
  Traffic { sends, receives, local }
}

// Returns the numbers of the process's messages, by the owners of their sender and their receiver.
fn group_messages(messages: [Message], owners: [Int], process: Int) -> Map<(Int, Int), List<Int>> {
  var groups = Map<(Int, Int), List<Int>>()
  for number, message in messages {
    (sender, receiver) = (owners[message.sender], owners[message.receiver])
    if sender == process or receiver == process {
      groups.get_or_insert((sender, receiver), []).push(number)
    }
  }

  groups
}
