// Two listings of one grid give messages whose parts carry the same links.

part of planning

internal spec fn pair_of(message: Message) -> (Int, Int) { (message.sender, message.receiver) }

internal proof fn message_has_its_links(messages: [Message], number: Int, link: Link) {
  require are_in_order(messages), 0 <= number < messages.size

  spec message = messages[number]
  claim message.carries(link)
    == (carry(messages, link) and pair_of(message) == (link.sender, link.receiver))

  prove every other in messages {
    if other.carries(link) { pair_of(other) == (link.sender, link.receiver) }
  }
}

internal proof fn relisting_keeps_links(a: Grid, b: Grid, link: Link) {
  require is_relisting(a, b)
  claim has_link(a, link) == has_link(b, link)
}

proof fn pair_has_a_message(ours: [Message], a: Grid, number: Int, theirs: [Message], b: Grid) {
  require are_same_links(ours, a, theirs, b), 0 <= number < ours.size
  claim any other in theirs { pair_of(other) == pair_of(ours[number]) }

  transfer = ours[number].parts[0].transfer
  link = transfer.link_to(transfer.target.start)
  message_has_its_links(ours, number, link)
  prove carry(theirs, link)
}

proof fn same_pairs_have_messages(ours: [Message], a: Grid, theirs: [Message], b: Grid) {
  require are_same_links(ours, a, theirs, b)
  claim ours.size == theirs.size
  claim every number, message in ours { pair_of(message) == pair_of(theirs[number]) }

  (our_pairs, their_pairs) = (ours.map(pair_of), theirs.map(pair_of))
  prove every number in 0..our_pairs.size {
    any pair in their_pairs { pair == our_pairs[number] }
  } by {
    pair_has_a_message(ours, a, number, theirs, b)
  }

  prove every number in 0..their_pairs.size {
    any pair in our_pairs { pair == their_pairs[number] }
  } by {
    pair_has_a_message(theirs, b, number, ours, a)
  }

  same_members_sorted(
    our_pairs,
    their_pairs,
    (first, second) => first.0 < second.0 or (first.0 == second.0 and first.1 < second.1),
  )
}

// In a valid grid, only one direction of one connection makes each link.
proof fn one_link_settles_a_transfer(
  ours: Transfer,
  a: Grid,
  theirs: Transfer,
  b: Grid,
  link: Link,
) {
  require ours.is_direction_in(a),
    theirs.is_direction_in(b),
    is_listed_in(b, a, ours.connection),
    is_valid(b)
  require ours.carries(link), theirs.carries(link)
  claim carry_same_links(ours, theirs)

  if joint_in(a, ours.connection) is some(joint)
      and joint_in(b, theirs.connection) is some(listed) {
    prove makes_link(b, theirs.connection, link) and can_add(b, theirs.connection)
    prove every again in 0..b.connections.size {
      if joint_in(b, again) is some(other) and other.is_same_joint(joint) {
        again == theirs.connection
      }
    } by {
      prove makes_link(b, again, link) and can_add(b, again)
      prove fill_same_cell(b, again, theirs.connection)
        and fill_same_cell(b, theirs.connection, again)
    }

    // Only a fold makes one link in both directions, and then they're the same.
    prove if listed.links_inward(link) and listed.links_outward(link) { listed.is_fold() }
  }
}

proof fn same_pair_has_same_parts(
  ours: [Message],
  a: Grid,
  our_number: Int,
  theirs: [Message],
  b: Grid,
  their_number: Int,
) {
  require are_same_links(ours, a, theirs, b)
  require 0 <= our_number < ours.size, 0 <= their_number < theirs.size

  spec (message, other) = (ours[our_number], theirs[their_number])

  require pair_of(message) == pair_of(other)

  claim other.has_parts_of(message), message.joins_same_blocks(other)

  prove every part in message.parts {
    any again in other.parts { are_alike(again, part) }
  } by {
    // In both lists, any one of the part's links is in the message for this pair.
    link = part.transfer.link_to(part.target.start)
    message_has_its_links(ours, our_number, link)
    message_has_its_links(theirs, their_number, link)
    prove other.carries(link)
    if other.parts.first_where(each => each.transfer.carries(link)) is some(again) {
      prove part.transfer.is_direction_in(a) and again.transfer.is_direction_in(b)
      one_link_settles_a_transfer(part.transfer, a, again.transfer, b, link)
      prove are_alike(again, part)
    }
  }
}

// A grid is one way of listing itself.
internal proof fn is_its_own_listing(grid: Grid) {
  require is_valid(grid)
  claim is_relisting(grid, grid)
}
