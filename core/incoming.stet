// Lists the numbers of the messages that each block receives, so that one core can fill its border.
//
// That's kept in two ways. A plan's messages may fill any of the grid's blocks, and a list is the
// smaller and quicker way to find them. A bundle's fill only a few, and a share may have thousands
// of bundles, so each needs a map that has no entry for the other blocks.

import ./message { Message }

internal fn incoming_list(messages: [Message], block_count: Size) -> List<List<Int>> {
  proved require every message in messages { 0 <= message.receiver < block_count }
  claim result.size == block_count and is_incoming_list(result, messages)

  var incoming = List.filled(block_count, List<Int>())
  for number, message in messages { incoming[message.receiver].push(number) }

  incoming
}

internal fn incoming_map(messages: [Message]) -> Map<Int, List<Int>> {
  claim is_incoming_map(result, messages)

  var incoming = Map<Int, List<Int>>()
  for number, message in messages {
    invariant is_incoming_map(incoming, messages[..number])

    incoming.get_or_insert(message.receiver, []).push(number)
  }

  incoming
}

pub spec fn is_incoming_list(incoming: [List<Int>], messages: [Message]) -> Bool {
  (every block, numbers in incoming { are_all_for(block, numbers, messages) })
    and every number, message in messages {
      0 <= message.receiver < incoming.size and incoming[message.receiver].has(number)
    }
}

pub spec fn is_incoming_map(incoming: Map<Int, List<Int>>, messages: [Message]) -> Bool {
  (every block, numbers in incoming { numbers.size > 0 and are_all_for(block, numbers, messages) })
    and every number, message in messages {
      incoming.get(message.receiver) is some(numbers) and numbers.has(number)
    }
}

// Whether the block receives each of the messages that have these numbers.
spec fn are_all_for(block: Int, numbers: [Int], messages: [Message]) -> Bool {
  every number in numbers {
    0 <= number < messages.size and messages[number].receiver == block
  }
}
