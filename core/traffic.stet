// Sorts a process's messages into one bundle for each sender and receiver.

part proofs/traffic

import ./bundle { Bundle, all_match, are_ascending }
import ./grid { Grid }
import ./layout { max_values }
import ./meaning { Link, has_link, is_relisting }
import ./message { Message }
import ./owners { ShareError }
import ./planning {
  are_planned, is_its_own_listing, relisting_keeps_links, same_links_mean_same_messages,
}
import ./routing { carry, have_no_second_source }

// What one process sends and receives, each in order of the other process.
pub data Traffic {
  sends: List<Bundle>,
  receives: List<Bundle>,

  // The messages between its own blocks, which never leave it.
  local: Bundle,
}

internal fn Traffic.new(take messages: List<Message>, owners: [Int], process: Int) -> Traffic
    fails ShareError {
  proved require have_no_second_source(messages), have_owners(messages, owners)

  spec all = old messages
  claim succeeds == fit_in_lists(all, owners, process)
  claim if succeeds {
    are_sends(result.sends, all, owners, process)
      and are_receives(result.receives, all, owners, process)
      and is_bundle_of(result.local, all, owners, process, process)
  }

  claim never panics

  groups = group_messages(messages, owners, process)
  pairs = groups.keys().filter(((sender, receiver)) => sender != receiver).sorted()
  prove every second, pair in pairs {
    groups.has(pair) and pair.0 != pair.1 and every first in 0..second { pairs[first] < pair }
  }

  prove every pair, _ in groups { pair.0 == pair.1 or pairs.has(pair) }

  var bundles = List<Bundle>()
  for done, (sender, receiver) in pairs {
    invariant are_bundles_for(bundles, pairs[..done], messages, owners)

    bundles.push(
      bundle_between(sender, receiver, groups, messages, proof_only(owners), proof_only(process))
    )
  }

  // These are usually most of the messages, so they're moved and not copied.
  messages.retain(
    message => owners[message.sender] == process and owners[message.receiver] == process
  )
  prove messages == messages_between(all, owners, process, process)
  local = Bundle(process, process, messages)
  proof every_pair_fits(groups, pairs, bundles, all, owners, process)
  Traffic {
    sends: bundles.filter(bundle => bundle.sender == process),
    receives: bundles.filter(bundle => bundle.receiver == process),
    local,
  }
}

fn bundle_between(
  sender: Int,
  receiver: Int,
  groups: Map<(Int, Int), List<Int>>,
  messages: [Message],
  owners: ProofOnly<List<Int>>,
  process: ProofOnly<Int>,
) -> Bundle fails ShareError {
  proved require have_no_second_source(messages),
    are_groups(groups, messages, owners, process),
    sender == process or receiver == process
  claim succeeds == fits_in_a_list(messages, owners, sender, receiver)
  claim if succeeds {
    is_bundle_of(result, messages, owners, sender, receiver)
      and groups.has((sender, receiver)) == (result.messages.size > 0)
  }

  claim never panics

  numbers = groups.get((sender, receiver)) else []
  prove numbers.sum(number => messages[number].size)
    == messages_between(messages, owners, sender, receiver).sum(message => message.size)
  Bundle(sender, receiver, numbers.map(number => messages[number]))
}

// Returns the numbers of the process's messages, by the owners of their sender and their receiver.
fn group_messages(messages: [Message], owners: [Int], process: Int) -> Map<(Int, Int), List<Int>> {
  proved require have_owners(messages, owners)
  claim are_groups(result, messages, owners, process)
  claim never panics

  var groups = Map<(Int, Int), List<Int>>()
  for number, message in messages {
    invariant are_groups(groups, messages[..number], owners, process)

    (sender, receiver) = (owners[message.sender], owners[message.receiver])
    if sender == process or receiver == process {
      groups.get_or_insert((sender, receiver), []).push(number)
    }
  }

  groups
}

pub spec fn have_owners(messages: [Message], owners: [Int]) -> Bool {
  every message in messages {
    0 <= message.sender < owners.size and 0 <= message.receiver < owners.size
  }
}

// Whether a message goes from a block of one process to a block of another, or of the same one.
pub spec fn goes_between(message: Message, owners: [Int], sender: Int, receiver: Int) -> Bool {
  owners.get(message.sender) == sender and owners.get(message.receiver) == receiver
}

pub spec fn messages_between(
  messages: [Message],
  owners: [Int],
  sender: Int,
  receiver: Int,
) -> [Message] {
  messages.filter(message => goes_between(message, owners, sender, receiver))
}

// Whether a list could hold each bundle that the process sends or receives, and its local one.
pub spec fn fit_in_lists(messages: [Message], owners: [Int], process: Int) -> Bool {
  every sender: Int {
    every receiver: Int {
      if sender == process or receiver == process {
        fits_in_a_list(messages, owners, sender, receiver)
      }
    }
  }
}

spec fn fits_in_a_list(messages: [Message], owners: [Int], sender: Int, receiver: Int) -> Bool {
  opaque
  messages_between(messages, owners, sender, receiver).sum(message => message.size) <= max_values
}

pub spec fn is_bundle_of(
  bundle: Bundle,
  messages: [Message],
  owners: [Int],
  sender: Int,
  receiver: Int,
) -> Bool {
  bundle.sender == sender
    and bundle.receiver == receiver
    and has_its_messages(bundle, messages, owners)
}

pub spec fn has_its_messages(bundle: Bundle, messages: [Message], owners: [Int]) -> Bool {
  opaque
  bundle.messages == messages_between(messages, owners, bundle.sender, bundle.receiver)
}

// Whether there's one bundle, in order, for each other process that this one has a message for.
pub spec fn are_sends(sends: [Bundle], messages: [Message], owners: [Int], process: Int) -> Bool {
  (every second, bundle in sends {
    bundle.sender == process
      and bundle.receiver != process
      and bundle.messages.size > 0
      and has_its_messages(bundle, messages, owners)
      and every first in 0..second { sends[first].receiver < bundle.receiver }
  })
    and every message in messages {
      if owners.get(message.sender) == process and owners.get(message.receiver) != process {
        any bundle in sends { owners.get(message.receiver) == bundle.receiver }
      }
    }
}

pub spec fn are_receives(
  receives: [Bundle],
  messages: [Message],
  owners: [Int],
  process: Int,
) -> Bool {
  (every second, bundle in receives {
    bundle.receiver == process
      and bundle.sender != process
      and bundle.messages.size > 0
      and has_its_messages(bundle, messages, owners)
      and every first in 0..second { receives[first].sender < bundle.sender }
  })
    and every message in messages {
      if owners.get(message.receiver) == process and owners.get(message.sender) != process {
        any bundle in receives { owners.get(message.sender) == bundle.sender }
      }
    }
}
