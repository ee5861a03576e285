part of routing

// Whether these number the sender's transfers among the border's first `count`, in order.
spec fn are_sent_by(numbers: [Int], border: Border, sender: Int, count: Int) -> Bool {
  opaque
  numbers.size > 0
    and count <= border.transfers.size
    and (every at, number in numbers {
      0 <= number < count
        and border.transfers[number].sender == sender
        and every earlier in 0..at { numbers[earlier] < number }
    })
    and every number in 0..count {
      if border.transfers[number].sender == sender { numbers.has(number) }
    }
}

// Whether these are the sender's routes, in order, to the blocks before `receiver` and for the
// first `number` of the receiver's own transfers.
spec fn are_routes(
  routes: [Route],
  borders: [Border],
  sender: Int,
  receiver: Int,
  number: Int,
) -> Bool {
  opaque
  (every at, route in routes {
    route.receiver <= receiver
      and borders.get(route.receiver) is some(border)
      and are_sent_by(
        route.numbers,
        border,
        sender,
        if route.receiver == receiver { number } else { border.transfers.size },
      )
      and every earlier in 0..at { routes[earlier].receiver < route.receiver }
  })
    and every block, border in borders {
      every at, transfer in border.transfers {
        is_done = block < receiver or (block == receiver and at < number)
        if transfer.sender == sender and is_done {
          any route in routes { route.receiver == block }
        }
      }
    }
}

// Whether the message has just those of the border's transfers that come from its sender.
spec fn is_message_of(message: Message, border: Border) -> Bool {
  opaque
  message.receiver == border.block
    and (every part in message.parts {
      any transfer in border.transfers { part.transfer == transfer }
    })
    and every transfer in border.transfers {
      if transfer.sender == message.sender {
        any part in message.parts { part.transfer == transfer }
      }
    }
}

// Whether these are all the messages that come before one from this sender to this receiver.
spec fn has_routed(messages: [Message], borders: [Border], sender: Int, receiver: Int) -> Bool {
  opaque
  are_in_order(messages)
    and (every message in messages {
      is_before(message.sender, message.receiver, sender, receiver)
        and borders.get(message.receiver) is some(border)
        and is_message_of(message, border)
    })
    and every block, border in borders {
      every transfer in border.transfers {
        if is_before(transfer.sender, block, sender, receiver) {
          has_route(messages, transfer.sender, block)
        }
      }
    }
}

spec fn has_route(messages: [Message], sender: Int, receiver: Int) -> Bool {
  any message in messages { message.sender == sender and message.receiver == receiver }
}

// The block just after the receivers of the first `count` routes.
spec fn after_first(routes: [Route], count: Int) -> Int {
  (routes.get(count - 1)?.receiver else -1) + 1
}

proof fn all_are_routed(messages: [Message], borders: [Border], layouts: [Layout]) {
  require are_borders_of(layouts, borders), has_routed(messages, borders, borders.size, 0)
  claim are_among(messages, layouts), are_in_order(messages), have_no_second_source(messages)
  claim every link: Link { carry(messages, link) == is_carried(borders, link) }

  prove every message in messages {
    0 <= message.receiver < borders.size and is_message_of(message, borders[message.receiver])
  }

  prove every message in messages { message.parts[0].transfer.is_among(layouts) }
  prove every link: Link {
    if carry(messages, link) { is_carried(borders, link) }
  }

  prove every link: Link {
    if is_carried(borders, link) { carry(messages, link) }
  } by {
    prove has_route(messages, link.sender, link.receiver)
  }
}
