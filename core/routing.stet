// Sorts the transfers into one message for each sender and receiver.

part proofs/routing

import ./border { Border, are_borders_of, is_carried }
import ./layout { Layout }
import ./meaning { Link }
import ./message { Message, are_one_message }
import ./region { Cell }
import ./transfer { Transfer }

// A block's faces share cache lines, so its messages are packed one after another. They're made in
// that order too, so that their parts are read in the order that they're stored.
internal fn plan_messages(borders: [Border], layouts: ProofOnly<List<Layout>>) -> List<Message> {
  proved require are_borders_of(layouts, borders)
  claim are_among(result, layouts), are_in_order(result), have_no_second_source(result)
  claim every link: Link { carry(result, link) == is_carried(borders, link) }
  claim never panics

  outgoing = receivers_of_each(borders)
  var messages = List<Message>()
  for sender, receivers in outgoing {
    add_messages(edit messages, borders, sender, receivers, layouts)
  }

  proof all_are_routed(messages, borders, layouts)
  messages
}

pub spec fn are_among(messages: [Message], layouts: [Layout]) -> Bool {
  every message in messages {
    layouts.get(message.sender) == message.sender_layout
      and layouts.get(message.receiver) == message.receiver_layout
  }
}

// The order is strict, so no two have both the same sender and the same receiver.
pub spec fn are_in_order(messages: [Message]) -> Bool {
  opaque
  every second, message in messages {
    every first in 0..second {
      is_before(messages[first].sender, messages[first].receiver, message.sender, message.receiver)
    }
  }
}

spec fn is_before(sender: Int, receiver: Int, later_sender: Int, later_receiver: Int) -> Bool {
  sender < later_sender or (sender == later_sender and receiver < later_receiver)
}

pub spec fn have_no_second_source(messages: [Message]) -> Bool {
  opaque
  every second, message in messages {
    every first in 0..second {
      every cell: Cell {
        not (messages[first].receiver == message.receiver
          and messages[first].fills(cell)
          and message.fills(cell))
      }
    }
  }
}

pub spec fn carry(messages: [Message], link: Link) -> Bool {
  opaque
  any message in messages { message.carries(link) }
}

fn receivers_of_each(borders: [Border]) -> List<List<Int>> {
  proved require every border in borders {
    every transfer in border.transfers { 0 <= transfer.sender < borders.size }
  }

  claim result.size == borders.size and every sender, receivers in result {
    are_receivers(receivers, borders, sender, borders.size)
  }

  claim never panics

  var outgoing = List.filled(borders.size, List<Int>())
  for receiver, border in borders {
    invariant every sender, receivers in outgoing {
      are_receivers(receivers, borders, sender, receiver)
    }

    spec before = outgoing
    for number, transfer in border.transfers {
      invariant every sender, receivers in outgoing {
        is_seen = any earlier in 0..number { border.transfers[earlier].sender == sender }
        receivers == if is_seen { before[sender] + [receiver] } else { before[sender] }
      }

      edit receivers = outgoing[transfer.sender]
      if receivers.last() != receiver { receivers.push(receiver) }
    }
  }

  outgoing
}

fn add_messages(
  edit messages: List<Message>,
  borders: [Border],
  sender: Int,
  receivers: [Int],
  layouts: ProofOnly<List<Layout>>,
) {
  proved require are_borders_of(layouts, borders),
    are_receivers(receivers, borders, sender, borders.size)
  proved require has_routed(messages, borders, sender, 0)
  claim has_routed(messages, borders, sender + 1, 0)
  claim never panics

  for number, receiver in receivers {
    invariant has_routed(messages, borders, sender, after_first(receivers, number))

    messages.push(message_from(borders[receiver], sender, layouts))
  }
}

fn message_from(border: Border, sender: Int, layouts: ProofOnly<List<Layout>>) -> Message {
  proved require has_sender(border, sender),
    every transfer in border.transfers { transfer.is_among(layouts) }
  claim result.sender == sender and is_message_of(result, border)
  claim never panics

  var transfers = List<Transfer>()
  for number, transfer in border.transfers {
    invariant transfers.size <= number, are_one_message(transfers)
    invariant every kept in transfers {
      kept.sender == sender and any earlier in 0..number { border.transfers[earlier] == kept }
    }

    invariant every earlier in 0..number {
      if border.transfers[earlier].sender == sender {
        any kept in transfers { border.transfers[earlier] == kept }
      }
    }

    if transfer.sender == sender { transfers.push(transfer) }
  }

  Message(transfers)
}
