// Copying each of a message's parts adds up to packing it, or to unpacking it.

part of message

// Where the message has the value for one of the receiver's cells.
internal spec fn Message.slot(self, choice: Choice, field: Int, cell: Cell) -> Int {
  opaque
  number = @parts.find_where(part => part.target.has(cell)) else return -1
  part = @parts[number]
  if not choice.is_within(part.unpacking.pairing.fields) { return -1 }
  value = value_in(part.target, field - choice.first, cell)
  @start_of(choice, number) + part.unpacking.pairing.narrowed(choice).in_message(value)
}

// These two are `is_packed` and `is_unpacked`, for just the first `count` parts.
spec fn Message.has_packed<T: Exact>(
  self,
  choice: Choice,
  count: Int,
  block: [T],
  buffer: [T],
) -> Bool {
  opaque
  every number, part in @parts {
    every link: Link {
      every field in choice.first..choice.end() {
        if number < count and part.transfer.carries(link) {
          @has_packed_value(choice, link, field, block, buffer)
        }
      }
    }
  }
}

spec fn Message.has_unpacked<T: Exact>(
  self,
  choice: Choice,
  count: Int,
  buffer: [T],
  start: [T],
  now: [T],
) -> Bool {
  opaque
  every cell: Cell {
    every field in 0..@receiver_layout.fields {
      if @receiver_layout.has(field, cell) {
        @has_unpacked_value(choice, count, field, cell, buffer, start, now)
      }
    }
  }
}

spec fn Message.has_packed_value<T: Exact>(
  self,
  choice: Choice,
  link: Link,
  field: Int,
  block: [T],
  buffer: [T],
) -> Bool {
  same_at(
    buffer,
    @slot(choice, field, link.target),
    block,
    @sender_layout.position(field, link.source),
  )
}

spec fn Message.has_unpacked_value<T: Exact>(
  self,
  choice: Choice,
  count: Int,
  field: Int,
  cell: Cell,
  buffer: [T],
  start: [T],
  now: [T],
) -> Bool {
  at = @receiver_layout.position(field, cell)
  is_filled = choice.has(field)
    and any number, part in @parts { number < count and part.target.has(cell) }
  if is_filled {
    same_at(now, at, buffer, @slot(choice, field, cell))
  } else {
    same_at(now, at, start, at)
  }
}

spec fn Part.sent(self, choice: Choice) -> Pairing {
  require choice.is_within(@packing.pairing.fields)

  @packing.pairing.narrowed(choice)
}

spec fn Part.received(self, choice: Choice) -> Pairing {
  require choice.is_within(@unpacking.pairing.fields)

  @unpacking.pairing.narrowed(choice)
}

proof fn part_fits_lists(message: Message, choice: Choice, number: Int) {
  require message.allows(choice), 0 <= number < message.parts.size

  spec (part, start, end) =
    (message.parts[number], message.start_of(choice, number), message.start_of(choice, number + 1))
  spec (sent, received) = (part.sent(choice), part.received(choice))
  claim part.packing.pairing.fields == message.receiver_layout.fields
  claim part.unpacking.pairing.fields == message.receiver_layout.fields
  claim 0 <= start < end <= choice.count * message.cell_count
  claim end == start + choice.count * part.packing.cell_count
  claim part.unpacking.cell_count == part.packing.cell_count
  claim sent.message_size() == end - start, received.message_size() == end - start
  claim if choice.count == part.packing.fields { sent == part.packing.pairing }
  claim if choice.count == part.unpacking.fields { received == part.unpacking.pairing }
  claim sent.is_outgoing(), 0 < sent.block_end() < message.sender_layout.list_size()
  claim received.block_end() <= message.receiver_layout.list_size()

  part_has_its_size(part)
  values_end_before(message, choice, number, message.parts.size)
  pairing.ends_in_list(part.packing.pairing, message.sender_layout, part.source)
  pairing.ends_in_list(part.unpacking.pairing, message.receiver_layout, part.target)
  pairing.narrowing_keeps_cells(part.packing.pairing, choice)
  pairing.narrowing_keeps_cells(part.unpacking.pairing, choice)
  pairing.value_is_in_lists(sent, Value { field: 0, cell: sent.last_cell() })
}

proof fn slot_is_in_part(message: Message, choice: Choice, number: Int, field: Int, cell: Cell) {
  require message.allows(choice),
    0 <= number < message.parts.size,
    message.parts[number].target.has(cell),
    choice.has(field)

  spec (part, slot) = (message.parts[number], message.slot(choice, field, cell))
  spec (received, value) =
    (part.received(choice), value_in(part.target, field - choice.first, cell))
  claim received.has(value), message.receiver_layout.has(field, cell)
  claim received.in_block(value) == message.receiver_layout.position(field, cell)
  claim slot == message.start_of(choice, number) + received.in_message(value),
    slot < message.start_of(choice, number + 1)

  part_fits_lists(message, choice, number)
  pairing.value_is_at_position(
    part.unpacking.pairing, choice, message.receiver_layout, part.target, field, cell,
  )
  pairing.value_is_in_lists(received, value)
}

proof fn source_is_in_slot(part: Part, choice: Choice, field: Int, link: Link) {
  spec transfer = part.transfer

  require transfer.carries(link),
    choice.is_within(transfer.receiver_layout.fields),
    choice.has(field)

  spec (sent, received, own) = (part.sent(choice), part.received(choice), field - choice.first)
  spec value = value_in(part.source, own, link.source)
  claim sent.has(value), sent.in_block(value) == transfer.sender_layout.position(field, link.source)
  claim sent.in_message(value) == received.in_message(value_in(part.target, own, link.target))

  prove transfer.is_whole() and part.source.has(link.source)
  pairing.value_is_at_position(
    part.packing.pairing, choice, transfer.sender_layout, part.source, field, link.source,
  )
  pairing.mirrored_cells_meet(
    sent, part.source, received, part.target, transfer.placement, own, link.source, link.target,
  )
}

proof fn one_more_packed<T: Exact>(
  message: Message,
  choice: Choice,
  number: Int,
  block: [T],
  before: [T],
  after: [T],
) {
  require message.allows(choice),
    0 <= number < message.parts.size,
    message.has_packed(choice, number, block, before)

  spec (start, end) = (message.start_of(choice, number), message.start_of(choice, number + 1))
  spec sent = message.parts[number].sent(choice)

  require 0 <= start <= end <= after.size, sent.agrees(from_block(block), after[start..end])
  require before.size == after.size, every at in 0..start { identical(after[at], before[at]) }

  claim message.has_packed(choice, number + 1, block, after)

  prove every earlier, part in message.parts {
    every link: Link {
      every field in choice.first..choice.end() {
        if earlier <= number and part.transfer.carries(link) {
          message.has_packed_value(choice, link, field, block, after)
        }
      }
    }
  } by {
    slot_is_in_part(message, choice, earlier, field, link.target)
    if earlier < number {
      values_end_before(message, choice, earlier, number)
      prove message.has_packed_value(choice, link, field, block, before)
    } else {
      source_is_in_slot(part, choice, field, link)
      prove sent.agrees_at(
        value_in(part.source, field - choice.first, link.source),
        from_block(block),
        after[start..end],
      )
    }
  }
}

proof fn one_more_unpacked<T: Exact>(
  message: Message,
  choice: Choice,
  number: Int,
  buffer: [T],
  original: [T],
  before: [T],
  after: [T],
) {
  require message.allows(choice),
    0 <= number < message.parts.size,
    message.has_unpacked(choice, number, buffer, original, before)

  spec (start, end) = (message.start_of(choice, number), message.start_of(choice, number + 1))
  spec (part, layout) = (message.parts[number], message.receiver_layout)
  spec received = part.received(choice)

  require 0 <= start <= end <= buffer.size, received.agrees(from_message(buffer[start..end]), after)
  require before.size == after.size,
    every at in 0..after.size { received.owns(at) or identical(after[at], before[at]) }

  claim message.has_unpacked(choice, number + 1, buffer, original, after)

  prove every cell: Cell {
    every field in 0..layout.fields {
      if layout.has(field, cell) {
        message.has_unpacked_value(choice, number + 1, field, cell, buffer, original, after)
      }
    }
  } by {
    if part.target.has(cell) and choice.has(field) {
      slot_is_in_part(message, choice, number, field, cell)
      prove received.agrees_at(
        value_in(part.target, field - choice.first, cell),
        from_message(buffer[start..end]),
        after,
      )
    } else {
      other_values_are_not_owned(part.unpacking.pairing, choice, layout, part.target, field, cell)
    }
  }
}

proof fn other_values_are_not_owned(
  whole: Pairing,
  choice: Choice,
  layout: Layout,
  target: Region,
  field: Int,
  cell: Cell,
) {
  require whole.covers(layout, target), choice.is_within(whole.fields), layout.has(field, cell)
  require not (target.has(cell) and choice.has(field))

  spec received = whole.narrowed(choice)
  claim not received.owns(layout.position(field, cell))

  prove every value: Value {
    if received.has(value) { received.in_block(value) != layout.position(field, cell) }
  } by {
    other: Cell = [
      target.start[0] + value.cell.x,
      target.start[1] + value.cell.y,
      target.start[2] + value.cell.z,
    ]
    pairing.value_is_at_position(whole, choice, layout, target, choice.first + value.field, other)
    positions_differ(layout, field, cell, choice.first + value.field, other)
  }
}

proof fn unpacked_parts_add_up<T: Exact>(
  message: Message,
  choice: Choice,
  buffer: [T],
  start: [T],
  now: [T],
) {
  spec layout = message.receiver_layout

  require start.size == layout.list_size()

  claim message.has_unpacked(choice, 0, buffer, start, start)
  claim if message.has_unpacked(choice, message.parts.size, buffer, start, now) {
    message.is_unpacked(choice, buffer, start, now)
  }

  prove every cell: Cell {
    if message.fills(cell) { layout.is_border(cell) }
  }

  prove every cell: Cell {
    every field in 0..layout.fields {
      if layout.has(field, cell) { 0 <= layout.position(field, cell) < start.size }
    }
  } by {
    position_is_in_list(layout, field, cell)
  }
}
