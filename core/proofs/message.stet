part of message

spec fn are_pairings_of(transfer: Transfer, sent: Pairing, received: Pairing) -> Bool {
  opaque
  sent.covers(transfer.sender_layout, transfer.source)
    and sent.is_outgoing()
    and received.covers(transfer.receiver_layout, transfer.target)
    and received.receives(sent, transfer.placement.orientation)
}

spec fn is_sending_of(transfer: Transfer, sent: Pairing) -> Bool {
  opaque
  transfer.source.is_inside(transfer.sender_layout.bounds())
    and sent == Pairing.sending(transfer.sender_layout, transfer.source)
}

pub spec fn are_one_message(transfers: [Transfer]) -> Bool {
  every number, transfer in transfers {
    first = transfers[0]
    transfer.sender == first.sender
      and transfer.sender_layout == first.sender_layout
      and transfer.receiver == first.receiver
      and transfer.receiver_layout == first.receiver_layout
      and every earlier in 0..number { transfers[earlier].target.is_apart_from(transfer.target) }
  }
}

proof fn part_has_its_size(part: Part) {
  spec (sent, received, count) = (part.packing.pairing, part.unpacking.pairing, part.value_count())
  claim 1 <= count <= max_values, count == part.packing.fields * part.packing.cell_count
  claim count == sent.message_size(), count == received.message_size()

  prove are_pairings_of(part.transfer, sent, received)
  walk.has_its_pairings_size(part.packing)
  pairing.steps_are_small(sent)
  pairing.same_cells_arrive(sent, received, part.transfer.placement.orientation)
}

// No cell is filled twice, so a message is no longer than its receiver's list.
proof fn parts_fit_in_block(parts: [Part], layout: Layout) {
  require every part in parts { part.transfer.receiver_layout == layout }
  require every second in 0..parts.size {
    every first in 0..second { parts[first].target.is_apart_from(parts[second].target) }
  }

  claim parts.sum(part => part.value_count()) <= max_values

  cells = parts.sum(part => part.target.volume())
  volumes_add_up(parts.map(part => part.target), layout.bounds())
  sum_same(parts, part => part.value_count(), part => layout.fields * part.target.volume())
  prove parts.sum(part => layout.fields * part.target.volume()) == layout.fields * cells
  mul_monotonic(cells, layout.bounds().volume(), layout.fields)
}

// Where a part's values start in its message.
spec fn start_of(parts: [Part], number: Int) -> Int {
  opaque

  require 0 <= number <= parts.size

  parts[..number].sum(part => part.value_count())
}

proof fn part_ends_before(parts: [Part], number: Int, later: Int) {
  require 0 <= number < later <= parts.size
  claim start_of(parts, number + 1) == start_of(parts, number) + parts[number].value_count()
  claim 0 <= start_of(parts, number) < start_of(parts, number + 1) <= start_of(parts, later)

  prove every part in parts { part.value_count() >= 1 } by { part_has_its_size(part) }
}
