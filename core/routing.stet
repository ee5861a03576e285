// Sorts the transfers into one message for each sender and receiver.

part proofs/routing

import ./border { Border, are_borders_of, is_carried }
import ./grid { Grid }
import ./layout { Layout }
import ./meaning { Link }
import ./message { Message }
import ./region { Cell }

// A block's faces share cache lines, so its messages are packed one after another. They're made in
// that order too, so that their parts are read in the order that they're stored.
internal fn plan_messages(borders: [Border], layouts: ProofOnly<List<Layout>>) -> List<Message> {
  proved require are_borders_of(layouts, borders)
  claim are_among(result, layouts), are_in_order(result), have_no_second_source(result)
  claim every link: Link { carry(result, link) == is_carried(borders, link) }
  claim every message in result {
    borders.get(message.receiver) is some(border) and is_message_of(message, border)
  }

  claim never panics

  outgoing = routes_of_each(borders)
  var messages = List<Message>()
  for sender, routes in outgoing {
    add_messages(edit messages, borders, sender, routes, layouts)
  }

  proof all_are_routed(messages, borders, layouts)
  messages
}

pub spec fn are_among(messages: [Message], layouts: [Layout]) -> Bool {
  every message in messages {
    layouts.get(message.sender) == message.sender_layout
      and layouts.get(message.receiver) == message.receiver_layout
  }
}

// The order is strict, so no two have both the same sender and the same receiver.
pub spec fn are_in_order(messages: [Message]) -> Bool {
  opaque
  every second, message in messages {
    every first in 0..second {
      is_before(messages[first].sender, messages[first].receiver, message.sender, message.receiver)
    }
  }
}

spec fn is_before(sender: Int, receiver: Int, later_sender: Int, later_receiver: Int) -> Bool {
  sender < later_sender or (sender == later_sender and receiver < later_receiver)
}

pub spec fn have_no_second_source(messages: [Message]) -> Bool {
  opaque
  every second, message in messages {
    every first in 0..second {
      every cell: Cell {
        not (messages[first].receiver == message.receiver
          and messages[first].fills(cell)
          and message.fills(cell))
      }
    }
  }
}

// Whether each part is one whole direction of the connection that it names.
pub spec fn are_parts_of(messages: [Message], grid: Grid) -> Bool {
  opaque
  every message in messages {
    every part in message.parts { part.transfer.is_direction_in(grid) }
  }
}

pub spec fn carry(messages: [Message], link: Link) -> Bool {
  opaque
  any message in messages { message.carries(link) }
}

// What a block sends to one receiver, as the transfers' numbers in that receiver's border.
data Route { receiver: Int, numbers: List<Int> }

// Returns each sender's routes, in order of receiver.
fn routes_of_each(borders: [Border]) -> List<List<Route>> {
  proved require every border in borders {
    every transfer in border.transfers { 0 <= transfer.sender < borders.size }
  }

  claim result.size == borders.size
    and every sender, routes in result { are_routes(routes, borders, sender, borders.size, 0) }

  claim never panics

  var outgoing = List.filled(borders.size, List<Route>())
  for receiver, border in borders {
    invariant every sender, routes in outgoing { are_routes(routes, borders, sender, receiver, 0) }

    for number, transfer in border.transfers {
      invariant every sender, routes in outgoing {
        are_routes(routes, borders, sender, receiver, number)
      }

      edit routes = outgoing[transfer.sender]
      if routes.last()?.receiver == receiver {
        routes[routes.size - 1].numbers.push(number)
      } else {
        routes.push(Route { receiver, numbers: [number] })
      }
    }
  }

  outgoing
}

fn add_messages(
  edit messages: List<Message>,
  borders: [Border],
  sender: Int,
  routes: [Route],
  layouts: ProofOnly<List<Layout>>,
) {
  proved require are_borders_of(layouts, borders),
    are_routes(routes, borders, sender, borders.size, 0)
  proved require has_routed(messages, borders, sender, 0)
  claim has_routed(messages, borders, sender + 1, 0)
  claim never panics

  for done, route in routes {
    invariant has_routed(messages, borders, sender, after_first(routes, done))

    messages.push(message_from(borders[route.receiver], route.numbers, proof_only(sender), layouts))
  }
}

fn message_from(
  border: Border,
  numbers: [Int],
  sender: ProofOnly<Int>,
  layouts: ProofOnly<List<Layout>>,
) -> Message {
  proved require are_sent_by(numbers, border, sender, border.transfers.size),
    every transfer in border.transfers { transfer.is_among(layouts) }
  claim result.sender == sender and is_message_of(result, border)
  claim never panics

  Message(numbers.map(number => border.transfers[number]))
}
