// Copying one field by the lists of a message's cells packs it, or unpacks it.

part of message

// Where one of the receiver's cells is in a message of one field.
spec fn Message.number_of(self, cell: Cell) -> Int { @slot(Choice { first: 0, count: 1 }, 0, cell) }

// Whether the lists say where each cell comes from and goes to, in the blocks' first fields.
internal spec fn Message.has_positions(self, sources: [u16], targets: [u16]) -> Bool {
  opaque
  sources.size == @cell_count
    and targets.size == @cell_count
    and every number in 0..@parts.size { @has_positions_of(number, sources, targets) }
}

spec fn Message.has_positions_of(self, number: Int, sources: [u16], targets: [u16]) -> Bool {
  require 0 <= number < @parts.size

  (start, end) = (cells_before(@parts, number), cells_before(@parts, number + 1))
  0 <= start <= end <= min(sources.size, targets.size)
    and @parts[number].packing.pairing.has_positions(sources[start..end])
    and @parts[number].unpacking.pairing.has_positions(targets[start..end])
}

proof fn part_can_be_listed(message: Message, number: Int) {
  spec (ours, theirs) = (message.sender_layout, message.receiver_layout)

  require 0 <= number < message.parts.size,
    max(ours.field_size(), theirs.field_size()) <= u16.max_value()

  spec (part, end) = (message.parts[number], cells_before(message.parts, number + 1))
  spec (sent, received, cells) =
    (part.packing.pairing, part.unpacking.pairing, part.packing.cell_count)
  claim end == cells_before(message.parts, number) + cells, end <= message.cell_count
  claim sent.cells() == cells, received.cells() == cells
  claim sent.fits_in_first(u16.max_value()), received.fits_in_first(u16.max_value())

  part_has_its_size(part)
  part_ends_before(message.parts, number, message.parts.size)
  pairing.positions_are_in_a_field(sent, ours, part.source, u16.max_value())
  pairing.positions_are_in_a_field(received, theirs, part.target, u16.max_value())
}

proof fn one_more_listed(
  message: Message,
  number: Int,
  old_sources: [u16],
  old_targets: [u16],
  sources: [u16],
  targets: [u16],
) {
  require 0 <= number < message.parts.size,
    every earlier in 0..number { message.has_positions_of(earlier, old_sources, old_targets) }

  spec start = cells_before(message.parts, number)

  require 0 <= start <= min(sources.size, targets.size),
    start <= min(old_sources.size, old_targets.size)
  require every at in 0..start {
    sources[at] == old_sources[at] and targets[at] == old_targets[at]
  }

  claim every earlier in 0..number { message.has_positions_of(earlier, sources, targets) } by {
    part_ends_before(message.parts, earlier, number)
  }
}

// A link's cells are in the lists, under the number that it has for any one field.
proof fn link_is_listed(message: Message, field: Int, link: Link, sources: [u16], targets: [u16]) {
  require message.has_positions(sources, targets), message.carries(link)
  require 0 <= field < message.receiver_layout.fields

  spec at = message.number_of(link.target)
  claim 0 <= at < message.cell_count
  claim at == message.slot(Choice { first: field, count: 1 }, field, link.target)
  claim sources[at] == message.sender_layout.position(0, link.source)
  claim targets[at] == message.receiver_layout.position(0, link.target)

  if message.parts.find_where(part => part.transfer.carries(link)) is some(number) {
    (part, one) = (message.parts[number], Choice { first: 0, count: 1 })
    (sent, received) = (part.packing.pairing, part.unpacking.pairing)
    (from, to) = (value_in(part.source, 0, link.source), value_in(part.target, 0, link.target))
    prove message.has_positions_of(number, sources, targets)
    part_fits_lists(message, one, number)
    slot_is_a_number(message, 0, number, link.target)
    slot_is_a_number(message, field, number, link.target)
    slot_is_in_part(message, one, number, 0, link.target)
    source_is_in_slot(part, one, 0, link)
    pairing.one_field_is_by_cells(sent, 0, from.cell)
    pairing.one_field_is_by_cells(received, 0, to.cell)
    (start, end) = (cells_before(message.parts, number), cells_before(message.parts, number + 1))
    pairing.cell_has_its_position(sent, from.cell, sources[start..end])
    pairing.cell_has_its_position(received, to.cell, targets[start..end])
  }
}

proof fn slot_is_a_number(message: Message, field: Int, number: Int, cell: Cell) {
  require 0 <= field < message.receiver_layout.fields, 0 <= number < message.parts.size

  spec (part, choice) = (message.parts[number], Choice { first: field, count: 1 })
  spec offset = value_in(part.target, 0, cell).cell

  require part.target.has(cell)

  claim message.slot(choice, field, cell)
    == cells_before(message.parts, number) + part.unpacking.pairing.cell_number(offset)

  part_has_its_size(part)
  slot_is_in_part(message, choice, number, field, cell)
  pairing.one_field_is_by_cells(part.unpacking.pairing, field, offset)
}

// Returns the link that has this number, among those of the first `count` parts.
spec fn Message.link_at(self, at: Int, count: Int) -> Link {
  opaque

  require 0 <= count <= @parts.size, 0 <= at < cells_before(@parts, count)
  decreases count
  claim @carries(result) and @number_of(result.target) == at

  prove count > 0

  (part, start) = (@parts[count - 1], cells_before(@parts, count - 1))
  if at < start { return @link_at(at, count - 1) }

  proof part_ends_before(@parts, count - 1, count)
  proof part_has_its_size(part)
  proof pairing.number_has_a_cell(part.unpacking.pairing, at - start)
  (corner, offset) = (part.target.start, part.unpacking.pairing.cell_at(at - start))
  prove part.unpacking.pairing.covers(@receiver_layout, part.target)
  cell: Cell = [corner[0] + offset.x, corner[1] + offset.y, corner[2] + offset.z]
  proof slot_is_a_number(self, 0, count - 1, cell)
  part.transfer.link_to(cell)
}

proof fn number_is_listed(message: Message, at: Int, sources: [u16], targets: [u16]) {
  require message.has_positions(sources, targets), 0 <= at < message.cell_count
  claim cells_before(message.parts, message.parts.size) == message.cell_count

  spec link = message.link_at(at, message.parts.size)
  claim message.fills(link.target), message.receiver_layout.has(0, link.target)
  claim sources[at] < message.sender_layout.field_size()
  claim targets[at] < message.receiver_layout.field_size()
  claim targets[at] == message.receiver_layout.position(0, link.target)

  link_is_listed(message, 0, link, sources, targets)
  link_fills_its_target(message, link)
  filled_cell_has_a_link(message, link.target)
  fields_are_alike(message.sender_layout, 0, link.source)
  fields_are_alike(message.receiver_layout, 0, link.target)
}

internal proof fn positions_are_apart(message: Message, sources: [u16], targets: [u16]) {
  require message.has_positions(sources, targets)
  claim sources.size == message.cell_count, targets.size == message.cell_count
  claim every at in 0..message.cell_count {
    sources[at] < message.sender_layout.field_size()
      and targets[at] < message.receiver_layout.field_size()
  } by {
    number_is_listed(message, at, sources, targets)
  }

  claim every second, position in targets {
    every first in 0..second { targets[first] != position }
  } by {
    number_is_listed(message, first, sources, targets)
    number_is_listed(message, second, sources, targets)
    count = message.parts.size
    (one, other) = (message.link_at(first, count), message.link_at(second, count))
    positions_differ(message.receiver_layout, 0, one.target, 0, other.target)
  }
}

internal proof fn reading_cells_packs<T: Exact>(
  message: Message,
  choice: Choice,
  sources: [u16],
  targets: [u16],
  block: [T],
  buffer: [T],
) {
  spec start = choice.first * message.sender_layout.field_size()

  require message.has_positions(sources, targets), message.allows(choice), choice.count == 1
  require every at, position in sources { same_at(buffer, at, block, start + position) }

  claim message.is_packed(choice, block, buffer)

  prove every link: Link {
    if message.carries(link) {
      message.has_packed_value(choice, link, choice.first, block, buffer)
    }
  } by {
    link_is_listed(message, choice.first, link, sources, targets)
  }
}

internal proof fn writing_cells_unpacks<T: Exact>(
  message: Message,
  choice: Choice,
  sources: [u16],
  targets: [u16],
  buffer: [T],
  before: [T],
  after: [T],
) {
  spec layout = message.receiver_layout
  spec start = choice.first * layout.field_size()

  require message.has_positions(sources, targets), message.allows(choice), choice.count == 1
  require before.size == layout.list_size(), after.size == before.size
  require every at, position in targets { same_at(after, start + position, buffer, at) }
  require every at in 0..after.size {
    identical(after[at], before[at]) or any position in targets { start + position == at }
  }

  claim message.is_unpacked(choice, buffer, before, after)

  prove every cell: Cell {
    if message.fills(cell) {
      at = layout.position(choice.first, cell)
      same_at(after, at, buffer, message.slot(choice, choice.first, cell))
    }
  } by {
    if message.parts.first_where(part => part.target.has(cell)) is some(part) {
      link_is_listed(message, choice.first, part.transfer.link_to(cell), sources, targets)
    }
  }

  prove every cell: Cell {
    every field in 0..layout.fields {
      at = layout.position(field, cell)
      if layout.has(field, cell) and not (message.fills(cell) and field == choice.first) {
        same_at(after, at, before, at)
      }
    }
  } by {
    position_is_in_list(layout, field, cell)
    prove every number, position in targets {
      start + position != layout.position(field, cell)
    } by {
      number_is_listed(message, number, sources, targets)
      filled = message.link_at(number, message.parts.size).target
      positions_differ(layout, choice.first, filled, field, cell)
    }
  }
}
