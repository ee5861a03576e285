// Checks a whole grid, and plans the messages of some of its blocks.

part proofs/relisting

import ./border { connect, touches }
import ./grid { Grid, PlanError }
import ./layout { Layout }
import ./meaning {
  Link, can_add, fill_same_cell, has_link, is_listed_in, is_relisting, is_valid, joint_in,
  makes_link,
}
import ./message { Message, are_alike, same_parts_match }
import ./routing {
  are_among, are_in_order, are_parts_of, carry, have_no_second_source, plan_messages,
}
import ./sides { check_sides }
import ./targets { find_targets }
import ./transfer { Transfer, are_layouts_of, carry_same_links, lay_out }

// Returns each block's layout, or fails for the grid's first fault.
internal fn check_grid(grid: Grid) -> List<Layout> fails PlanError {
  claim succeeds == is_valid(grid)
  claim if succeeds { are_layouts_of(grid, result) }
  claim never panics
  claim terminates

  layouts = lay_out(grid)
  check_sides(grid, layouts, find_targets(grid, layouts))
  layouts
}

// Some of a grid's messages, or all of them.
pub data Excerpt {
  // One for each block of the grid.
  layouts: List<Layout>,
  messages: List<Message>,
  grid: ProofOnly<Grid>,
}

// Whether each message is as a plan would make it, though some may be left out.
pub spec fn Excerpt.is_sound(self) -> Bool {
  is_valid(@grid)
    and are_layouts_of(@grid, @layouts)
    and are_among(@messages, @layouts)
    and are_parts_of(@messages, @grid)
    and are_in_order(@messages)
    and have_no_second_source(@messages)
}

// Plans the messages that the wanted blocks send or receive, in a grid that's been checked.
internal fn Excerpt.new(grid: Grid, take layouts: List<Layout>, is_wanted: [Bool]) -> Excerpt {
  proved require is_valid(grid), are_layouts_of(grid, layouts), is_wanted.size == layouts.size
  claim result.grid == grid and result.is_sound()
  claim every link: Link {
    carry(result.messages, link) == (has_link(grid, link) and touches(link, is_wanted))
  }

  claim never panics

  messages = plan_messages(connect(grid, layouts, is_wanted), proof_only(layouts))
  Excerpt { layouts, messages, grid: proof_only(grid) }
}

// Which links the messages carry settles all else about them, however the connections are listed.
internal proof fn same_links_mean_same_messages(ours: Excerpt, theirs: Excerpt) {
  require are_same_links(ours, theirs)
  claim ours.messages.size == theirs.messages.size
  claim every number, message in ours.messages { message.matches(theirs.messages[number]) }

  same_pairs_have_messages(ours, theirs)

  // Each message has all of the other's parts, and the parts settle the layout.
  prove every number, message in ours.messages { message.matches(theirs.messages[number]) } by {
    same_pair_has_same_parts(ours, number, theirs, number)
    same_pair_has_same_parts(theirs, number, ours, number)
    same_parts_match(message, theirs.messages[number])
  }
}

internal spec fn are_same_links(ours: Excerpt, theirs: Excerpt) -> Bool {
  ours.is_sound()
    and theirs.is_sound()
    and is_relisting(ours.grid, theirs.grid)
    and every link: Link { carry(ours.messages, link) == carry(theirs.messages, link) }
}
