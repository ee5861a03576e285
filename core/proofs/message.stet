part of message

spec fn are_pairings_of(transfer: Transfer, sent: Pairing, received: Pairing) -> Bool {
  opaque
  sent.covers(transfer.sender_layout, transfer.source)
    and sent.is_outgoing()
    and received.covers(transfer.receiver_layout, transfer.target)
    and received.receives(sent, transfer.placement.orientation)
}

spec fn is_sending_of(transfer: Transfer, sent: Pairing) -> Bool {
  opaque
  transfer.source.is_inside(transfer.sender_layout.bounds())
    and sent == Pairing.sending(transfer.sender_layout, transfer.source)
}

pub spec fn are_one_message(transfers: [Transfer]) -> Bool {
  every number, transfer in transfers {
    first = transfers[0]
    transfer.sender == first.sender
      and transfer.sender_layout == first.sender_layout
      and transfer.receiver == first.receiver
      and transfer.receiver_layout == first.receiver_layout
      and every earlier in 0..number { transfers[earlier].target.is_apart_from(transfer.target) }
  }
}

proof fn part_has_its_size(part: Part) {
  spec (sent, received, cells) =
    (part.packing.pairing, part.unpacking.pairing, part.target.volume())
  spec fields = part.transfer.receiver_layout.fields
  claim cells >= 1, sent.cells() == cells, received.cells() == cells
  claim part.packing.cell_count == cells, part.unpacking.cell_count == cells
  claim sent.fields == fields, received.fields == fields, part.packing.fields == fields

  prove are_pairings_of(part.transfer, sent, received)
  walk.has_its_pairings_size(part.packing)
  walk.has_its_pairings_size(part.unpacking)
  pairing.steps_are_small(sent)
  pairing.same_cells_arrive(sent, received, part.transfer.placement.orientation)
}

// No cell is filled twice, so a message is no longer than its receiver's list.
proof fn parts_fit_in_block(parts: [Part], layout: Layout) {
  require every part in parts { part.transfer.receiver_layout == layout }
  require every second in 0..parts.size {
    every first in 0..second { parts[first].target.is_apart_from(parts[second].target) }
  }

  spec cells = parts.sum(part => part.target.volume())
  claim 0 <= cells <= layout.fields * cells <= max_values

  counts_fit(layout)
  volumes_add_up(parts.map(part => part.target), layout.bounds())
  mul_monotonic(cells, layout.bounds().volume(), layout.fields)
}

spec fn cells_before(parts: [Part], number: Int) -> Int {
  opaque

  require 0 <= number <= parts.size

  parts[..number].sum(part => part.target.volume())
}

proof fn part_ends_before(parts: [Part], number: Int, later: Int) {
  require 0 <= number < later <= parts.size
  claim cells_before(parts, number + 1)
    == cells_before(parts, number) + parts[number].packing.cell_count
  claim 0
    <= cells_before(parts, number)
    < cells_before(parts, number + 1)
    <= cells_before(parts, later)

  prove every part in parts { part.target.volume() >= 1 } by { part_has_its_size(part) }

  part_has_its_size(parts[number])
}

internal proof fn has_a_cell(message: Message) {
  claim message.cell_count >= 1

  part_ends_before(message.parts, 0, message.parts.size)
}

// Where a part's values start in its message.
spec fn Message.start_of(self, choice: Choice, number: Int) -> Int {
  opaque

  require 0 <= number <= @parts.size

  choice.count * cells_before(@parts, number)
}

proof fn values_end_before(message: Message, choice: Choice, number: Int, later: Int) {
  require choice.count >= 1, 0 <= number < later <= message.parts.size

  spec (start, end) = (message.start_of(choice, number), message.start_of(choice, number + 1))
  claim end == start + choice.count * message.parts[number].packing.cell_count
  claim 0 <= start < end <= message.start_of(choice, later)

  parts = message.parts
  part_ends_before(parts, number, later)
}
