part of traffic

// Whether these are the numbers of just the messages between two processes, in order.
spec fn is_group(
  numbers: [Int],
  messages: [Message],
  owners: [Int],
  sender: Int,
  receiver: Int,
) -> Bool {
  are_ascending(numbers)
    and (every number in numbers { 0 <= number < messages.size })
    and numbers.map(number => messages[number])
      == messages_between(messages, owners, sender, receiver)
}

spec fn are_groups(
  groups: Map<(Int, Int), List<Int>>,
  messages: [Message],
  owners: [Int],
  process: Int,
) -> Bool {
  (every pair, numbers in groups {
    (pair.0 == process or pair.1 == process)
      and numbers.size > 0
      and is_group(numbers, messages, owners, pair.0, pair.1)
  })
    and every message in messages {
      if owners.get(message.sender) is some(sender)
          and owners.get(message.receiver) is some(receiver)
          and (sender == process or receiver == process) {
        groups.has((sender, receiver))
      }
    }
}

spec fn are_bundles_for(
  bundles: [Bundle],
  pairs: [(Int, Int)],
  messages: [Message],
  owners: [Int],
) -> Bool {
  bundles.size == pairs.size and every number, bundle in bundles {
    is_bundle_of(bundle, messages, owners, pairs[number].0, pairs[number].1)
      and bundle.messages.size > 0
      and fits_in_a_list(messages, owners, bundle.sender, bundle.receiver)
  }
}

// Two processes that have no group have no messages.
proof fn every_pair_fits(
  groups: Map<(Int, Int), List<Int>>,
  pairs: [(Int, Int)],
  bundles: [Bundle],
  messages: [Message],
  owners: [Int],
  process: Int,
) {
  require are_groups(groups, messages, owners, process),
    are_bundles_for(bundles, pairs, messages, owners)
  require fits_in_a_list(messages, owners, process, process),
    every pair, _ in groups { pair.0 == pair.1 or pairs.has(pair) }
  claim fit_in_lists(messages, owners, process)

  prove every sender: Int {
    every receiver: Int {
      if (sender == process or receiver == process) and not groups.has((sender, receiver)) {
        messages_between(messages, owners, sender, receiver).size == 0
      }
    }
  }
}

// Whether the messages have every link from one process's blocks to the other's, and only the
// grid's.
pub spec fn have_links_between(
  messages: [Message],
  grid: Grid,
  owners: [Int],
  sender: Int,
  receiver: Int,
) -> Bool {
  are_planned(messages, grid) and every link: Link {
    if owners.get(link.sender) == sender and owners.get(link.receiver) == receiver {
      carry(messages, link) == has_link(grid, link)
    }
  }
}

pub proof fn messages_between_carry(
  messages: [Message],
  owners: [Int],
  sender: Int,
  receiver: Int,
) {
  claim every link: Link {
    carry(messages_between(messages, owners, sender, receiver), link)
      == (carry(messages, link)
        and owners.get(link.sender) == sender
        and owners.get(link.receiver) == receiver)
  } by {
    prove every message in messages {
      if message.carries(link) {
        message.sender == link.sender and message.receiver == link.receiver
      }
    }
  }
}

proof fn messages_between_are_planned(
  messages: [Message],
  grid: Grid,
  owners: [Int],
  sender: Int,
  receiver: Int,
) {
  require are_planned(messages, grid)
  claim are_planned(messages_between(messages, owners, sender, receiver), grid)
}

// Whatever else each has planned, two listings agree on the messages between two processes.
pub proof fn messages_between_match(
  ours: [Message],
  a: Grid,
  theirs: [Message],
  b: Grid,
  owners: [Int],
  sender: Int,
  receiver: Int,
) {
  require is_relisting(a, b)
  require have_links_between(ours, a, owners, sender, receiver),
    have_links_between(theirs, b, owners, sender, receiver)
  claim all_match(
    messages_between(ours, owners, sender, receiver),
    messages_between(theirs, owners, sender, receiver),
  )

  // Cut down to those messages, both are still as planned, and they carry the same links.
  messages_between_are_planned(ours, a, owners, sender, receiver)
  messages_between_are_planned(theirs, b, owners, sender, receiver)
  messages_between_carry(ours, owners, sender, receiver)
  messages_between_carry(theirs, owners, sender, receiver)
  prove every link: Link { has_link(a, link) == has_link(b, link) } by {
    relisting_keeps_links(a, b, link)
  }

  same_links_mean_same_messages(
    messages_between(ours, owners, sender, receiver),
    a,
    messages_between(theirs, owners, sender, receiver),
    b,
  )
}

// So a process's own messages tell it whether its bundles are too large, as the whole plan would.
pub proof fn own_messages_fit_alike(
  whole: [Message],
  own: [Message],
  grid: Grid,
  owners: [Int],
  process: Int,
) {
  require every other: Int {
    have_links_between(whole, grid, owners, process, other)
      and have_links_between(whole, grid, owners, other, process)
      and have_links_between(own, grid, owners, process, other)
      and have_links_between(own, grid, owners, other, process)
  }

  claim fit_in_lists(whole, owners, process) == fit_in_lists(own, owners, process)

  // This is the case of two listings in which they're the same.
  is_its_own_listing(grid)
  prove every sender: Int {
    every receiver: Int {
      if sender == process or receiver == process {
        fits_in_a_list(whole, owners, sender, receiver)
          == fits_in_a_list(own, owners, sender, receiver)
      }
    }
  } by {
    messages_between_match(whole, grid, own, grid, owners, sender, receiver)
    a = messages_between(whole, owners, sender, receiver)
    sizes_agree(a, messages_between(own, owners, sender, receiver), a.size)
  }
}

proof fn sizes_agree(a: [Message], b: [Message], count: Int) {
  require all_match(a, b), 0 <= count <= a.size
  decreases count
  claim a[..count].sum(message => message.size) == b[..count].sum(message => message.size)

  if count > 0 { sizes_agree(a, b, count - 1) }
}
