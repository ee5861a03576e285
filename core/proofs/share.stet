// A share's bundles carry the grid's links.

part of share

// Whether `blocks` lists just the process's blocks, in order, and `places` says where.
spec fn are_places(blocks: [Int], places: [Int], owners: [Int], process: Int) -> Bool {
  places.size == owners.size
    and (every place, block in blocks {
      owners.get(block) == process
        and places[block] == place
        and every earlier in 0..place { blocks[earlier] < block }
    })
    and every block, owner in owners {
      if owner == process { blocks.get(places[block]) == block } else { places[block] == elsewhere }
    }
}

proof fn link_has_a_message(plan: Plan, link: Link) {
  require has_link(plan.grid, link)
  claim any message in plan.messages {
    message.carries(link) and message.sender == link.sender and message.receiver == link.receiver
  }

  prove carry(plan.messages, link)

  if plan.messages.first_where(each => each.carries(link)) is some(message) {
    link_fills_its_target(message, link)
  }
}

proof fn bundle_has_its_links(share: Share, bundle: Bundle, link: Link) {
  require has_its_messages(bundle, share.plan.messages, share.owners)
  claim carry(bundle.messages, link) == share.crosses(link, bundle.sender, bundle.receiver)

  prove carry(share.plan.messages, link) == has_link(share.plan.grid, link)
  prove every message in share.plan.messages {
    if message.carries(link) {
      message.sender == link.sender and message.receiver == link.receiver
    }
  } by {
    link_fills_its_target(message, link)
  }
}

proof fn message_has_a_link(share: Share, bundle: Bundle, number: Int) {
  require has_its_messages(bundle, share.plan.messages, share.owners),
    0 <= number < bundle.messages.size

  spec message = bundle.messages[number]
  claim any link: Link {
    share.crosses(link, bundle.sender, bundle.receiver) and link.receiver == message.receiver
  }

  transfer = message.parts[0].transfer
  link = transfer.link_to(transfer.target.start)
  prove message.carries(link) and carry(bundle.messages, link)
  bundle_has_its_links(share, bundle, link)
}
