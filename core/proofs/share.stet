// A share's bundles carry the grid's links.

part of share

// Whether `blocks` lists just the process's blocks, in order, and `places` says where.
spec fn are_places(blocks: [Int], places: [Int], owners: [Int], process: Int) -> Bool {
  places.size == owners.size
    and (every place, block in blocks {
      owners.get(block) == process
        and places[block] == place
        and every earlier in 0..place { blocks[earlier] < block }
    })
    and every block, owner in owners {
      if owner == process { blocks.get(places[block]) == block } else { places[block] == elsewhere }
    }
}

proof fn link_has_a_message(share: Share, link: Link) {
  require has_link(share.grid, link), involves(link, share.owners, share.process)
  claim any message in share.messages {
    message.carries(link) and message.sender == link.sender and message.receiver == link.receiver
  }

  prove carry(share.messages, link)
}

// Whether it's a bundle that the share's process sends or receives, or its local one.
spec fn Share.has_bundle(self, bundle: Bundle) -> Bool {
  has_its_messages(bundle, @messages, @owners)
    and (bundle.sender == @process or bundle.receiver == @process)
}

proof fn bundle_has_its_links(share: Share, bundle: Bundle, link: Link) {
  require share.has_bundle(bundle)
  claim carry(bundle.messages, link) == share.crosses(link, bundle.sender, bundle.receiver)

  messages_between_carry(share.messages, share.owners, bundle.sender, bundle.receiver)
}

proof fn message_has_a_link(share: Share, bundle: Bundle, number: Int) {
  require share.has_bundle(bundle), 0 <= number < bundle.messages.size

  spec message = bundle.messages[number]
  claim any link: Link {
    share.crosses(link, bundle.sender, bundle.receiver) and link.receiver == message.receiver
  }

  transfer = message.parts[0].transfer
  link = transfer.link_to(transfer.target.start)
  prove message.carries(link) and carry(bundle.messages, link)
  bundle_has_its_links(share, bundle, link)
}

proof fn bundle_suits_blocks<T: Exact>(share: Share, bundle: Bundle, blocks: [List<T>]) {
  require has_its_messages(bundle, share.messages, share.owners), share.fits_blocks(blocks)
  claim if bundle.sender == share.process { bundle.has_senders_in(blocks, share.places) }
  claim if bundle.receiver == share.process { bundle.has_receivers_in(share.blocks, share.places) }
  claim every place, layout in share.layouts { bundle.suits(share.blocks[place], layout) }

  prove every message in bundle.messages { share.is_planned(message, bundle) } by {
    message_is_planned(share, bundle, message)
  }
}

// Whether the bundle can be packed for this choice, and has its whole size for all of the fields.
spec fn Share.can_narrow(self, bundle: Bundle, choice: Choice) -> Bool {
  bundle.allows(choice) and bundle.size == @fields * bundle.cell_count
}

proof fn bundles_allow_choice(share: Share, choice: Choice) {
  require choice.is_within(share.fields)

  // The same reason holds for each of the three.
  claim share.can_narrow(share.local, choice) by {
    bundle_allows_choice(share, share.local, choice)
  }

  claim every bundle in share.sends { share.can_narrow(bundle, choice) } by {
    bundle_allows_choice(share, bundle, choice)
  }

  claim every bundle in share.receives { share.can_narrow(bundle, choice) } by {
    bundle_allows_choice(share, bundle, choice)
  }
}

proof fn bundle_allows_choice(share: Share, bundle: Bundle, choice: Choice) {
  require has_its_messages(bundle, share.messages, share.owners), choice.is_within(share.fields)
  claim share.can_narrow(bundle, choice)

  prove every message in bundle.messages { message.receiver_layout.fields == share.fields } by {
    message_is_planned(share, bundle, message)
  }

  size_is_by_cells(bundle, share.fields)
}

spec fn Share.is_planned(self, message: Message, bundle: Bundle) -> Bool {
  @owners.get(message.sender) == bundle.sender
    and @owners.get(message.receiver) == bundle.receiver
    and @grid_layouts.get(message.sender) == message.sender_layout
    and @grid_layouts.get(message.receiver) == message.receiver_layout
}

proof fn message_is_planned(share: Share, bundle: Bundle, message: Message) {
  require has_its_messages(bundle, share.messages, share.owners), bundle.messages.has(message)
  claim share.is_planned(message, bundle)
}

// Whether one of the first `count` bundles is awaited, and is for this block.
spec fn Share.waits_for_first(self, count: Int, block: Int) -> Bool {
  any number, bundle in @receives {
    number < count and @is_awaited[number] and bundle.incoming.has(block)
  }
}

proof fn filled_blocks_are_linked(share: Share, bundle: Bundle, block: Int) {
  require share.has_bundle(bundle)
  claim bundle.incoming.has(block) == any link: Link {
    share.crosses(link, bundle.sender, bundle.receiver) and link.receiver == block
  }

  if bundle.incoming.get(block) is some(numbers) { message_has_a_link(share, bundle, numbers[0]) }
  prove every link: Link {
    if share.crosses(link, bundle.sender, bundle.receiver) { bundle.incoming.has(link.receiver) }
  } by {
    bundle_has_its_links(share, bundle, link)
    if bundle.messages.first_where(each => each.carries(link)) is some(message) {
      link_fills_its_target(message, link)
    }
  }
}

proof fn waiting_blocks_are_not_ready(share: Share, block: Int) {
  require share.step is not none, share.owners.get(block) == share.process
  claim share.is_ready(block) == not share.waits_for_first(share.receives.size, block)

  prove every bundle in share.receives {
    bundle.incoming.has(block) == any link: Link {
      share.crosses(link, bundle.sender, share.process) and link.receiver == block
    }
  } by {
    filled_blocks_are_linked(share, bundle, block)
  }
}
