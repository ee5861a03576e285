// Why a ready block's border is what one exchange of the whole grid would have given it.
//
// `whole` stands for all of the grid's blocks, each as it was at its own process's start. No
// process holds it. `start` makes a share's borders fresh for it, and packs bundles that have its
// values. `receive` keeps them fresh, and so does a change to the interiors. All of that is about
// the step's chosen fields.

part of share

// Whether the share's blocks have the same interiors as theirs in `whole`.
spec fn Share.has_interiors_of<T: Exact>(self, whole: [List<T>], blocks: [List<T>]) -> Bool {
  opaque
  whole.size == @owners.size and blocks.size == @layouts.size and every place, layout in @layouts {
    have_same_cells(layout, layout.interior(), whole[@blocks[place]], blocks[place])
  }
}

spec fn have_same_cells<T: Exact>(layout: Layout, region: Region, a: [T], b: [T]) -> Bool {
  opaque
  every cell: Cell {
    if region.has(cell) { have_same_cell(layout, cell, a, b) }
  }
}

spec fn have_same_cell<T: Exact>(layout: Layout, cell: Cell, a: [T], b: [T]) -> Bool {
  have_same_fields(layout, Choice.all(layout.fields), cell, a, b)
}

spec fn have_same_fields<T: Exact>(
  layout: Layout,
  choice: Choice,
  cell: Cell,
  a: [T],
  b: [T],
) -> Bool {
  every field in choice.first..choice.end() {
    same_at(a, layout.position(field, cell), b, layout.position(field, cell))
  }
}

// Whether every connected border cell has the one that it mirrors, unless that's still awaited.
spec fn Share.is_fresh<T: Exact>(self, whole: [List<T>], blocks: [List<T>]) -> Bool {
  opaque
  every link: Link {
    if @owners.get(link.sender) is some(sender)
        and @crosses(link, sender, @process)
        and not @awaits(sender) {
      @has_copy(link, whole, blocks)
    }
  }
}

spec fn Share.has_copy<T: Exact>(self, link: Link, whole: [List<T>], blocks: [List<T>]) -> Bool {
  opaque
  0 <= link.sender < min(whole.size, @grid_layouts.size)
    and @places.get(link.receiver) is some(place)
    and 0 <= place < min(blocks.size, @layouts.size)
    and every field in @choice.first..@choice.end() {
      same_at(
        blocks[place],
        @layouts[place].position(field, link.target),
        whole[link.sender],
        @grid_layouts[link.sender].position(field, link.source),
      )
    }
}

// Whether the only cells that have changed are border cells that mirror this process's.
spec fn Share.has_filled_only<T: Exact>(
  self,
  sender: Int,
  before: [List<T>],
  after: [List<T>],
) -> Bool {
  opaque
  @fits_blocks(before) and @fits_blocks(after) and every place, layout in @layouts {
    every cell: Cell {
      if layout.interior().has(cell)
          or (layout.bounds().has(cell) and not @is_filled_by(sender, @blocks[place], cell)) {
        have_same_cell(layout, cell, before[place], after[place])
      }
    }
  }
}

// Whether each field that the step didn't choose is as it was, in the interior and in the border.
spec fn Share.has_kept_other_fields<T: Exact>(self, before: [List<T>], after: [List<T>]) -> Bool {
  opaque
  @fits_blocks(before) and @fits_blocks(after) and every place, layout in @layouts {
    every cell: Cell {
      every field in 0..layout.fields {
        at = layout.position(field, cell)
        if layout.has(field, cell) and not @choice.has(field) {
          same_at(before[place], at, after[place], at)
        }
      }
    }
  }
}

spec fn Share.is_filled_by(self, sender: Int, block: Int, cell: Cell) -> Bool {
  any link: Link {
    @crosses(link, sender, @process) and link.receiver == block and link.target == cell
  }
}

// A bundle that one process sends is one that the other expects, with each value at the same
// position, however the two have listed their connections.
pub proof fn bundles_agree<T: Exact>(
  ours: Share,
  theirs: Share,
  number: Int,
  choice: Choice,
  whole: [List<T>],
  values: [T],
) {
  require is_relisting(theirs.grid, ours.grid),
    ours.owners == theirs.owners,
    0 <= number < theirs.sends.size

  spec sent = theirs.sends[number]

  require sent.receiver == ours.process

  claim any bundle in ours.receives {
    bundle.sender == theirs.process
      and bundle.size == sent.size
      and bundle.cell_count == sent.cell_count
      and (bundle.has_values_of(choice, whole, values)
        or not sent.has_values_of(choice, whole, values))
  }

  messages_between_match(
    theirs.messages, theirs.grid, ours.messages, ours.grid, ours.owners, theirs.process,
    ours.process,
  )
  prove any message in ours.messages {
    goes_between(message, ours.owners, theirs.process, ours.process)
  }

  if ours.receives.first_where(each => each.sender == theirs.process) is some(bundle) {
    matching_bundles_agree(sent, bundle, choice, whole, values)
  }
}

// `receive` checks a label's first field and a bundle's size, which is enough to tell that the two
// processes chose the same fields.
pub proof fn size_settles_the_choice(share: Share, number: Int, theirs: Choice) {
  require 0 <= number < share.receives.size

  spec (ours, cells) = (share.choice, share.receives[number].cell_count)
  claim if theirs.first == ours.first and theirs.count * cells == ours.count * cells {
    theirs == ours
  }

  prove every message in share.receives[number].messages { message.cell_count >= 1 } by {
    has_a_cell(message)
  }
}

// The caller may compute while the bundles travel.
pub proof fn interiors_may_change<T: Exact>(
  share: Share,
  whole: [List<T>],
  before: [List<T>],
  after: [List<T>],
) {
  require share.is_fresh(whole, before), share.fits_blocks(before), share.fits_blocks(after)
  require every place, layout in share.layouts {
    every cell: Cell {
      if layout.is_border(cell) { have_same_cell(layout, cell, before[place], after[place]) }
    }
  }

  claim share.is_fresh(whole, after)

  prove every link: Link {
    if has_link(share.grid, link) and share.has_copy(link, whole, before) {
      share.has_copy(link, whole, after)
    }
  } by {
    link_ends_in_border(share, link)
    copy_is_kept(share, link, whole, before, after)
  }
}

// `exchanged` is what the plan's `exchange` makes of `whole`.
pub proof fn ready_borders_are_as_exchanged<T: Exact>(
  share: Share,
  plan: Plan,
  whole: [List<T>],
  exchanged: [List<T>],
  blocks: [List<T>],
  place: Int,
  cell: Cell,
) {
  require share.is_fresh(whole, blocks),
    plan.grid == share.grid,
    plan.are_borders_fresh(whole, exchanged),
    0 <= place < share.blocks.size

  spec block = share.blocks[place]

  require share.is_ready(block), is_connected(share.grid, block, cell)

  claim place < blocks.size
    and block < exchanged.size
    and have_same_fields(share.layouts[place], share.choice, cell, blocks[place], exchanged[block])

  prove every link: Link {
    if has_link(share.grid, link) and link.receiver == block and link.target == cell {
      place < blocks.size
        and block < exchanged.size
        and have_same_fields(
          share.layouts[place],
          share.choice,
          cell,
          blocks[place],
          exchanged[block],
        )
    }
  } by {
    link_ends_in_border(share, link)
    prove share.has_copy(link, whole, blocks)
    prove plan.layouts[block] == share.grid_layouts[block]
      and plan.layouts[link.sender] == share.grid_layouts[link.sender]
    prove plan.same_cell(exchanged, block, cell, whole, link.sender, link.source)
  }
}
