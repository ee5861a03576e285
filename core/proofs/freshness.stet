// Packing and unpacking a share's bundles keeps its borders fresh.

part of share

proof fn link_ends_in_border(share: Share, link: Link) {
  require has_link(share.grid, link)

  spec layouts = share.grid_layouts
  claim 0 <= link.sender < layouts.size and 0 <= link.receiver < layouts.size
  claim layouts[link.receiver].is_border(link.target)
}

proof fn copy_is_kept<T: Exact>(
  share: Share,
  link: Link,
  whole: [List<T>],
  before: [List<T>],
  after: [List<T>],
) {
  require share.fits_blocks(before), share.fits_blocks(after), share.has_copy(link, whole, before)

  spec place = share.places[link.receiver]

  require have_same_cell(share.layouts[place], link.target, before[place], after[place])

  claim share.has_copy(link, whole, after)
}

// What `Bundle.pack` leaves.
spec fn Share.has_packed<T: Exact>(self, bundle: Bundle, blocks: [List<T>], values: [T]) -> Bool {
  bundle.fits(@choice, values)
    and bundle.has_senders_in(blocks, @places)
    and bundle.has_packed(@choice, bundle.messages.size, blocks, @places, values)
}

// A bundle is packed from interior cells alone.
proof fn bundle_has_values_of_whole<T: Exact>(
  share: Share,
  bundle: Bundle,
  whole: [List<T>],
  blocks: [List<T>],
  values: [T],
) {
  require has_its_messages(bundle, share.messages, share.owners), bundle.sender == share.process
  require share.has_interiors_of(whole, blocks), share.has_packed(bundle, blocks, values)
  claim bundle.has_values_of(share.choice, whole, values)

  prove every number, message in bundle.messages {
    0 <= message.sender < whole.size
      and message.is_packed(
        share.choice,
        whole[message.sender],
        bundle.piece(share.choice, number, values),
      )
  } by {
    message_is_planned(share, bundle, message)
    same_interiors_pack_alike(
      share.choice,
      message,
      whole[message.sender],
      blocks[share.places[message.sender]],
      bundle.piece(share.choice, number, values),
    )
  }
}

proof fn same_interiors_pack_alike<T: Exact>(
  choice: Choice,
  message: Message,
  other: [T],
  block: [T],
  buffer: [T],
) {
  spec layout = message.sender_layout

  require message.allows(choice),
    message.is_packed(choice, block, buffer),
    have_same_cells(layout, layout.interior(), other, block)

  claim message.is_packed(choice, other, buffer)

  prove message.parts[0].transfer.is_whole()
  prove every link: Link {
    if message.carries(link) { have_same_cell(layout, link.source, other, block) }
  } by {
    link_fills_its_target(message, link)
  }
}

// What `Bundle.unpack` leaves.
spec fn Share.has_unpacked<T: Exact>(
  self,
  bundle: Bundle,
  values: [T],
  before: [List<T>],
  after: [List<T>],
) -> Bool {
  has_its_messages(bundle, @messages, @owners)
    and bundle.receiver == @process
    and @fits_blocks(before)
    and @fits_blocks(after)
    and every place, layout in @layouts {
      bundle.has_filled(@choice, @blocks[place], values, after[place])
        and bundle.has_kept(@choice, @blocks[place], layout, before[place], after[place])
    }
}

proof fn link_is_copied<T: Exact>(
  share: Share,
  bundle: Bundle,
  link: Link,
  whole: [List<T>],
  values: [T],
  before: [List<T>],
  after: [List<T>],
) {
  require share.has_unpacked(bundle, values, before, after),
    bundle.has_values_of(share.choice, whole, values)
  require share.crosses(link, bundle.sender, share.process)
  claim share.has_copy(link, whole, after)

  bundle_has_its_links(share, bundle, link)
  if bundle.messages.find_where(each => each.carries(link)) is some(number) {
    (message, piece) = (bundle.messages[number], bundle.piece(share.choice, number, values))
    link_fills_its_target(message, link)
    message_is_planned(share, bundle, message)
    block = after[share.places[link.receiver]]
    prove is_filled(share.choice, message, piece, block)
      and message.is_packed(share.choice, whole[link.sender], piece)
    prove every field in share.choice.first..share.choice.end() {
      same_at(
        block,
        message.receiver_layout.position(field, link.target),
        whole[link.sender],
        message.sender_layout.position(field, link.source),
      )
    }
  }
}

proof fn filled_cell_is_linked(share: Share, bundle: Bundle, place: Int, cell: Cell) {
  require has_its_messages(bundle, share.messages, share.owners),
    bundle.receiver == share.process,
    0 <= place < share.blocks.size

  spec block = share.blocks[place]
  claim if bundle.fills(block, cell) {
    share.layouts[place].is_border(cell) and share.is_filled_by(bundle.sender, block, cell)
  }

  if bundle.messages.first_where(each => each.receiver == block and each.fills(cell))
      is some(message) {
    message_is_planned(share, bundle, message)
    filled_cell_has_a_link(message, cell)
    prove every link: Link {
      if message.carries(link) { share.crosses(link, bundle.sender, share.process) }
    } by {
      bundle_has_its_links(share, bundle, link)
    }
  }
}

proof fn nothing_else_is_filled<T: Exact>(
  share: Share,
  bundle: Bundle,
  values: [T],
  before: [List<T>],
  after: [List<T>],
) {
  require share.has_unpacked(bundle, values, before, after)
  claim share.has_filled_only(bundle.sender, before, after),
    share.has_kept_other_fields(before, after)

  prove every place, layout in share.layouts {
    every cell: Cell {
      if layout.interior().has(cell)
          or (layout.bounds().has(cell)
            and not share.is_filled_by(bundle.sender, share.blocks[place], cell)) {
        have_same_cell(layout, cell, before[place], after[place])
      }
    }
  } by {
    filled_cell_is_linked(share, bundle, place, cell)
    prove bundle.has_kept(share.choice, share.blocks[place], layout, before[place], after[place])
  }
}

// A cell has only one source, so one process's bundle can't undo another's.
proof fn other_copies_stay<T: Exact>(
  share: Share,
  sender: Int,
  link: Link,
  whole: [List<T>],
  before: [List<T>],
  after: [List<T>],
) {
  require share.has_filled_only(sender, before, after), share.has_copy(link, whole, before)
  require has_link(share.grid, link), share.owners.get(link.sender) != sender
  claim share.has_copy(link, whole, after)

  valid_grids_have_one_source(share.grid)
  link_ends_in_border(share, link)

  prove not share.is_filled_by(sender, link.receiver, link.target)
  copy_is_kept(share, link, whole, before, after)
}

// `next` is the share once it has stopped awaiting this bundle.
proof fn one_more_is_fresh<T: Exact>(
  share: Share,
  next: Share,
  bundle: Bundle,
  whole: [List<T>],
  values: [T],
  before: [List<T>],
  after: [List<T>],
) {
  require share.has_unpacked(bundle, values, before, after),
    bundle.has_values_of(share.choice, whole, values),
    next.is_made_like(share),
    next.choice == share.choice
  require share.is_fresh(whole, before),
    every sender: Int {
      if share.awaits(sender) and sender != bundle.sender { next.awaits(sender) }
    }

  claim next.is_fresh(whole, after)

  nothing_else_is_filled(share, bundle, values, before, after)
  prove every link: Link {
    if next.owners.get(link.sender) is some(sender)
        and next.crosses(link, sender, next.process)
        and not next.awaits(sender) {
      next.has_copy(link, whole, after)
    }
  } by {
    if share.owners.get(link.sender) == bundle.sender {
      link_is_copied(share, bundle, link, whole, values, before, after)
    } else {
      other_copies_stay(share, bundle.sender, link, whole, before, after)
    }
  }
}

proof fn start_is_fresh<T: Exact>(
  share: Share,
  whole: [List<T>],
  scratch: [T],
  before: [List<T>],
  after: [List<T>],
) {
  require share.has_unpacked(share.local, scratch, before, after),
    share.local.has_values_of(share.choice, whole, scratch)
  require every bundle in share.receives { share.awaits(bundle.sender) }
  claim share.is_fresh(whole, after)

  prove every link: Link {
    if share.owners.get(link.sender) is some(sender)
        and share.crosses(link, sender, share.process)
        and not share.awaits(sender) {
      share.has_copy(link, whole, after)
    }
  } by {
    bundles_carry_what_is_needed(share, share.owners[link.sender], link)
    link_is_copied(share, share.local, link, whole, scratch, before, after)
  }
}

proof fn start_is_done<T: Plain>(
  share: Share,
  bundles: [List<T>],
  scratch: [T],
  before: [List<T>],
  after: [List<T>],
) {
  require share.has_unpacked(share.local, scratch, before, after),
    share.fits_bundles(share.choice, bundles)
  require share.has_packed(share.local, before, scratch),
    every number, bundle in share.sends { share.has_packed(bundle, before, bundles[number]) }
  require every bundle in share.receives { share.awaits(bundle.sender) }
  claim share.has_filled_only(share.process, before, after),
    share.has_kept_other_fields(before, after)
  claim every whole: List<List<T>> {
    if share.has_interiors_of(whole, before) {
      share.is_fresh(whole, after) and every number, bundle in share.sends {
        bundle.has_values_of(share.choice, whole, bundles[number])
      }
    }
  } by {
    bundle_has_values_of_whole(share, share.local, whole, before, scratch)
    start_is_fresh(share, whole, scratch, before, after)

    // The bundles that leave were packed from the same interiors.
    prove every number, bundle in share.sends {
      bundle.has_values_of(share.choice, whole, bundles[number])
    } by {
      bundle_has_values_of_whole(share, bundle, whole, before, bundles[number])
    }
  }

  nothing_else_is_filled(share, share.local, scratch, before, after)
}
