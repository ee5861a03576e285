// Checks a whole grid, and plans the messages of some of its blocks.
//
// A plan wants every block's messages, and a share just those of its own.

part proofs/relisting

import ./border { connect, touches }
import ./grid { Grid, PlanError }
import ./layout { Layout }
import ./meaning {
  Link, can_add, fill_same_cell, has_link, is_listed_in, is_relisting, is_valid, joint_in,
  makes_link,
}
import ./message { Message, are_alike, same_parts_match }
import ./routing {
  are_among, are_in_order, are_parts_of, carry, have_no_second_source, plan_messages,
}
import ./sides { check_sides }
import ./targets { find_targets }
import ./transfer { Transfer, are_layouts_of, carry_same_links, lay_out }

// Returns each block's layout, or fails for the grid's first fault.
internal fn check_grid(grid: Grid) -> List<Layout> fails PlanError {
  claim succeeds == is_valid(grid)
  claim if succeeds { are_layouts_of(grid, result) }
  claim never panics
  claim terminates

  layouts = lay_out(grid)
  check_sides(grid, layouts, find_targets(grid, layouts))
  layouts
}

// Plans the messages that the wanted blocks send or receive, in a grid that's been checked.
internal fn messages_for(grid: Grid, layouts: [Layout], is_wanted: [Bool]) -> List<Message> {
  proved require is_valid(grid), are_layouts_of(grid, layouts), is_wanted.size == layouts.size
  claim are_planned(result, grid) and are_among(result, layouts)
  claim every link: Link {
    carry(result, link) == (has_link(grid, link) and touches(link, is_wanted))
  }

  claim never panics

  plan_messages(connect(grid, layouts, is_wanted), proof_only(layouts))
}

// Whether each message is as a plan of the grid would make it, though some may be left out.
pub spec fn are_planned(messages: [Message], grid: Grid) -> Bool {
  is_valid(grid)
    and (every message in messages {
      is_layout_of(grid, message.sender, message.sender_layout)
        and is_layout_of(grid, message.receiver, message.receiver_layout)
    })
    and are_parts_of(messages, grid)
    and are_in_order(messages)
    and have_no_second_source(messages)
}

spec fn is_layout_of(grid: Grid, block: Int, layout: Layout) -> Bool {
  grid.blocks.get(block) == layout.size
    and layout.depth == grid.depth
    and layout.fields == grid.fields
}

// Which links the messages carry settles all else about them, however the connections are listed.
internal proof fn same_links_mean_same_messages(
  ours: [Message],
  a: Grid,
  theirs: [Message],
  b: Grid,
) {
  require are_same_links(ours, a, theirs, b)
  claim ours.size == theirs.size
  claim every number, message in ours { message.matches(theirs[number]) }

  same_pairs_have_messages(ours, a, theirs, b)

  // Each message has all of the other's parts, and the parts settle the layout.
  prove every number, message in ours { message.matches(theirs[number]) } by {
    same_pair_has_same_parts(ours, a, number, theirs, b, number)
    same_pair_has_same_parts(theirs, b, number, ours, a, number)
    same_parts_match(message, theirs[number])
  }
}

// `a` and `b` are two listings of one grid.
spec fn are_same_links(ours: [Message], a: Grid, theirs: [Message], b: Grid) -> Bool {
  are_planned(ours, a)
    and are_planned(theirs, b)
    and is_relisting(a, b)
    and every link: Link { carry(ours, link) == carry(theirs, link) }
}
