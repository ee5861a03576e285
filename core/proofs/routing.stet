part of routing

spec fn has_sender(border: Border, sender: Int) -> Bool {
  any transfer in border.transfers { transfer.sender == sender }
}

// Whether these are the sender's receivers among the first `count` blocks, in order.
spec fn are_receivers(receivers: [Int], borders: [Border], sender: Int, count: Int) -> Bool {
  count <= borders.size
    and (every number, receiver in receivers {
      0 <= receiver < count
        and has_sender(borders[receiver], sender)
        and every earlier in 0..number { receivers[earlier] < receiver }
    })
    and every block in 0..count {
      if has_sender(borders[block], sender) { receivers.has(block) }
    }
}

// Whether the message has just those of the border's transfers that come from its sender.
spec fn is_message_of(message: Message, border: Border) -> Bool {
  opaque
  message.receiver == border.block
    and (every part in message.parts {
      any transfer in border.transfers { part.transfer == transfer }
    })
    and every transfer in border.transfers {
      if transfer.sender == message.sender {
        any part in message.parts { part.transfer == transfer }
      }
    }
}

// Whether these are all the messages that come before one from this sender to this receiver.
spec fn has_routed(messages: [Message], borders: [Border], sender: Int, receiver: Int) -> Bool {
  opaque
  are_in_order(messages)
    and (every message in messages {
      is_before(message.sender, message.receiver, sender, receiver)
        and borders.get(message.receiver) is some(border)
        and is_message_of(message, border)
    })
    and every block, border in borders {
      every transfer in border.transfers {
        if is_before(transfer.sender, block, sender, receiver) {
          has_route(messages, transfer.sender, block)
        }
      }
    }
}

spec fn has_route(messages: [Message], sender: Int, receiver: Int) -> Bool {
  any message in messages { message.sender == sender and message.receiver == receiver }
}

// The block just after the first `count` receivers.
spec fn after_first(receivers: [Int], count: Int) -> Int { (receivers.get(count - 1) else -1) + 1 }

proof fn all_are_routed(messages: [Message], borders: [Border], layouts: [Layout]) {
  require are_borders_of(layouts, borders), has_routed(messages, borders, borders.size, 0)
  claim are_among(messages, layouts), are_in_order(messages), have_no_second_source(messages)
  claim every link: Link { carry(messages, link) == is_carried(borders, link) }

  prove every message in messages {
    0 <= message.receiver < borders.size and is_message_of(message, borders[message.receiver])
  }

  prove every message in messages { message.parts[0].transfer.is_among(layouts) }
  prove every link: Link {
    if carry(messages, link) { is_carried(borders, link) }
  }

  prove every link: Link {
    if is_carried(borders, link) { carry(messages, link) }
  } by {
    prove has_route(messages, link.sender, link.receiver)
  }
}
