// Copying each of a message's parts adds up to packing it, or to unpacking it.

part of message

// Where the message has the value for one of the receiver's cells.
internal spec fn Message.slot(self, field: Int, cell: Cell) -> Int {
  opaque
  number = @parts.find_where(part => part.target.has(cell)) else return -1
  part = @parts[number]
  start_of(@parts, number) + part.unpacking.pairing.in_message(value_in(part.target, field, cell))
}

// These two are `is_packed` and `is_unpacked`, for just the first `count` parts.
spec fn Message.has_packed<T: Exact>(self, count: Int, block: [T], buffer: [T]) -> Bool {
  opaque
  every number, part in @parts {
    every link: Link {
      every field in 0..@receiver_layout.fields {
        if number < count and part.transfer.carries(link) {
          @has_packed_value(link, field, block, buffer)
        }
      }
    }
  }
}

spec fn Message.has_unpacked<T: Exact>(
  self,
  count: Int,
  buffer: [T],
  start: [T],
  now: [T],
) -> Bool {
  opaque
  every cell: Cell {
    every field in 0..@receiver_layout.fields {
      if @receiver_layout.has(field, cell) {
        @has_unpacked_value(count, field, cell, buffer, start, now)
      }
    }
  }
}

spec fn Message.has_packed_value<T: Exact>(
  self,
  link: Link,
  field: Int,
  block: [T],
  buffer: [T],
) -> Bool {
  same_at(buffer, @slot(field, link.target), block, @sender_layout.position(field, link.source))
}

spec fn Message.has_unpacked_value<T: Exact>(
  self,
  count: Int,
  field: Int,
  cell: Cell,
  buffer: [T],
  start: [T],
  now: [T],
) -> Bool {
  at = @receiver_layout.position(field, cell)
  is_filled = any number, part in @parts { number < count and part.target.has(cell) }
  if is_filled { same_at(now, at, buffer, @slot(field, cell)) } else { same_at(now, at, start, at) }
}

proof fn part_fits_lists(message: Message, number: Int) {
  require 0 <= number < message.parts.size

  spec (part, start, end) =
    (message.parts[number], start_of(message.parts, number), start_of(message.parts, number + 1))
  spec (sent, received) = (part.packing.pairing, part.unpacking.pairing)
  claim 0 <= start < end <= message.size, end == start + part.value_count()
  claim sent.message_size() == end - start, received.message_size() == end - start
  claim sent.is_outgoing(), 0 < sent.block_end() < message.sender_layout.list_size()
  claim received.block_end() <= message.receiver_layout.list_size()

  part_has_its_size(part)
  part_ends_before(message.parts, number, message.parts.size)
  pairing.ends_in_list(sent, message.sender_layout, part.source)
  pairing.ends_in_list(received, message.receiver_layout, part.target)
  pairing.value_is_in_lists(sent, Value { field: 0, cell: sent.last_cell() })
}

proof fn slot_is_in_part(message: Message, number: Int, field: Int, cell: Cell) {
  require 0 <= number < message.parts.size,
    message.parts[number].target.has(cell),
    0 <= field < message.receiver_layout.fields

  spec (part, slot) = (message.parts[number], message.slot(field, cell))
  spec (received, value) = (part.unpacking.pairing, value_in(part.target, field, cell))
  claim received.has(value), message.receiver_layout.has(field, cell)
  claim received.in_block(value) == message.receiver_layout.position(field, cell)
  claim slot == start_of(message.parts, number) + received.in_message(value),
    slot < start_of(message.parts, number + 1)

  part_fits_lists(message, number)
  pairing.value_is_at_position(received, message.receiver_layout, part.target, field, cell)
  pairing.value_is_in_lists(received, value)
}

proof fn source_is_in_slot(part: Part, field: Int, link: Link) {
  spec (transfer, sent, received) = (part.transfer, part.packing.pairing, part.unpacking.pairing)
  spec value = value_in(part.source, field, link.source)

  require transfer.carries(link), 0 <= field < transfer.receiver_layout.fields

  claim sent.has(value), sent.in_block(value) == transfer.sender_layout.position(field, link.source)
  claim sent.in_message(value) == received.in_message(value_in(part.target, field, link.target))

  prove transfer.is_whole() and part.source.has(link.source)
  pairing.value_is_at_position(sent, transfer.sender_layout, part.source, field, link.source)
  pairing.mirrored_cells_meet(
    sent, part.source, received, part.target, transfer.placement, field, link.source, link.target,
  )
}

proof fn one_more_packed<T: Exact>(
  message: Message,
  number: Int,
  block: [T],
  before: [T],
  after: [T],
) {
  require 0 <= number < message.parts.size, message.has_packed(number, block, before)

  spec (start, end) = (start_of(message.parts, number), start_of(message.parts, number + 1))
  spec sent = message.parts[number].packing.pairing

  require 0 <= start <= end <= after.size, sent.agrees(from_block(block), after[start..end])
  require before.size == after.size, every at in 0..start { identical(after[at], before[at]) }

  claim message.has_packed(number + 1, block, after)

  prove every earlier, part in message.parts {
    every link: Link {
      every field in 0..message.receiver_layout.fields {
        if earlier <= number and part.transfer.carries(link) {
          message.has_packed_value(link, field, block, after)
        }
      }
    }
  } by {
    slot_is_in_part(message, earlier, field, link.target)
    if earlier < number {
      part_ends_before(message.parts, earlier, number)
      prove message.has_packed_value(link, field, block, before)
    } else {
      source_is_in_slot(part, field, link)
      prove sent.agrees_at(
        value_in(part.source, field, link.source),
        from_block(block),
        after[start..end],
      )
    }
  }
}

proof fn one_more_unpacked<T: Exact>(
  message: Message,
  number: Int,
  buffer: [T],
  original: [T],
  before: [T],
  after: [T],
) {
  require 0 <= number < message.parts.size, message.has_unpacked(number, buffer, original, before)

  spec (start, end) = (start_of(message.parts, number), start_of(message.parts, number + 1))
  spec (part, layout) = (message.parts[number], message.receiver_layout)
  spec received = part.unpacking.pairing

  require 0 <= start <= end <= buffer.size, received.agrees(from_message(buffer[start..end]), after)
  require before.size == after.size,
    every at in 0..after.size { received.owns(at) or identical(after[at], before[at]) }

  claim message.has_unpacked(number + 1, buffer, original, after)

  prove every cell: Cell {
    every field in 0..layout.fields {
      if layout.has(field, cell) {
        message.has_unpacked_value(number + 1, field, cell, buffer, original, after)
      }
    }
  } by {
    if part.target.has(cell) {
      slot_is_in_part(message, number, field, cell)
      prove received.agrees_at(
        value_in(part.target, field, cell),
        from_message(buffer[start..end]),
        after,
      )
    } else {
      other_cells_are_not_owned(received, layout, part.target, field, cell)
    }
  }
}

proof fn other_cells_are_not_owned(
  received: Pairing,
  layout: Layout,
  target: Region,
  field: Int,
  cell: Cell,
) {
  require received.covers(layout, target), layout.has(field, cell), not target.has(cell)
  claim not received.owns(layout.position(field, cell))

  prove every value: Value {
    if received.has(value) { received.in_block(value) != layout.position(field, cell) }
  } by {
    other: Cell = [
      target.start[0] + value.cell.x,
      target.start[1] + value.cell.y,
      target.start[2] + value.cell.z,
    ]
    positions_differ(layout, field, cell, value.field, other)
  }
}

proof fn unpacked_parts_add_up<T: Exact>(message: Message, buffer: [T], start: [T], now: [T]) {
  spec layout = message.receiver_layout

  require start.size == layout.list_size()

  claim message.has_unpacked(0, buffer, start, start)
  claim if message.has_unpacked(message.parts.size, buffer, start, now) {
    message.is_unpacked(buffer, start, now)
  }

  prove every cell: Cell {
    if message.fills(cell) { layout.is_border(cell) }
  }

  prove every cell: Cell {
    every field in 0..layout.fields {
      if layout.has(field, cell) { 0 <= layout.position(field, cell) < start.size }
    }
  } by {
    position_is_in_list(layout, field, cell)
  }
}
