part of traffic

// Whether these are the numbers of just the messages between two processes, in order.
spec fn is_group(
  numbers: [Int],
  messages: [Message],
  owners: [Int],
  sender: Int,
  receiver: Int,
) -> Bool {
  are_ascending(numbers)
    and (every number in numbers { 0 <= number < messages.size })
    and numbers.map(number => messages[number])
      == messages_between(messages, owners, sender, receiver)
}

spec fn are_groups(
  groups: Map<(Int, Int), List<Int>>,
  messages: [Message],
  owners: [Int],
  process: Int,
) -> Bool {
  (every pair, numbers in groups {
    (pair.0 == process or pair.1 == process)
      and numbers.size > 0
      and is_group(numbers, messages, owners, pair.0, pair.1)
  })
    and every message in messages {
      if owners.get(message.sender) is some(sender)
          and owners.get(message.receiver) is some(receiver)
          and (sender == process or receiver == process) {
        groups.has((sender, receiver))
      }
    }
}

spec fn are_bundles_for(
  bundles: [Bundle],
  pairs: [(Int, Int)],
  messages: [Message],
  owners: [Int],
) -> Bool {
  bundles.size == pairs.size and every number, bundle in bundles {
    is_bundle_of(bundle, messages, owners, pairs[number].0, pairs[number].1)
      and bundle.messages.size > 0
      and fits_in_a_list(messages, owners, bundle.sender, bundle.receiver)
  }
}

// Two processes that have no group have no messages.
proof fn every_pair_fits(
  groups: Map<(Int, Int), List<Int>>,
  pairs: [(Int, Int)],
  bundles: [Bundle],
  messages: [Message],
  owners: [Int],
  process: Int,
) {
  require are_groups(groups, messages, owners, process),
    are_bundles_for(bundles, pairs, messages, owners)
  require fits_in_a_list(messages, owners, process, process),
    every pair, _ in groups { pair.0 == pair.1 or pairs.has(pair) }
  claim fit_in_lists(messages, owners, process)

  prove every sender: Int {
    every receiver: Int {
      if (sender == process or receiver == process) and not groups.has((sender, receiver)) {
        messages_between(messages, owners, sender, receiver).size == 0
      }
    }
  }
}

pub proof fn chosen_messages_match(
  a: [Message],
  b: [Message],
  count: Int,
  owners: [Int],
  sender: Int,
  receiver: Int,
) {
  require all_match(a, b), 0 <= count <= a.size
  decreases count
  claim all_match(
    messages_between(a[..count], owners, sender, receiver),
    messages_between(b[..count], owners, sender, receiver),
  )

  if count > 0 {
    chosen_messages_match(a, b, count - 1, owners, sender, receiver)
    prove a[count - 1].joins_same_blocks(b[count - 1])
  }
}
