// Copying each of a bundle's messages adds up to packing it, or to unpacking it.

part of bundle

pub spec fn are_ascending(numbers: [Int]) -> Bool {
  every second, number in numbers {
    every first in 0..second { numbers[first] < number }
  }
}

spec fn are_starts(starts: [Int], messages: [Message]) -> Bool {
  starts.size == messages.size + 1
    and starts[0] == 0
    and (every number, message in messages {
      starts[number + 1] == starts[number] + message.cell_count
    })
    and every second, start in starts {
      0 <= start <= max_values and every first in 0..second { starts[first] <= start }
    }
}

internal spec fn Bundle.allows(self, choice: Choice) -> Bool {
  choice.count >= 1
    and choice.count * @cell_count <= @size
    and every message in @messages { message.allows(choice) }
}

internal spec fn Bundle.fits<T: Exact>(self, choice: Choice, values: [T]) -> Bool {
  @allows(choice) and values.size == choice.count * @cell_count
}

internal proof fn size_is_by_cells(bundle: Bundle, fields: Int) {
  require every message in bundle.messages { message.receiver_layout.fields == fields }
  claim bundle.size == fields * bundle.cell_count

  messages = bundle.messages
  sum_same(messages, message => message.size, message => fields * message.cell_count)
}

// One message's values.
internal spec fn Bundle.piece<T: Exact>(self, choice: Choice, number: Int, values: [T]) -> [T] {
  require 0 <= number < @messages.size, @fits(choice, values)

  values[choice.count * @starts[number]..choice.count * @starts[number + 1]]
}

internal spec fn Bundle.has_senders_in<T: Exact>(self, lists: [List<T>], places: [Int]) -> Bool {
  every message in @messages { has_sender_in(message, lists, places) }
}

internal spec fn Bundle.has_receivers_in(self, blocks: [Int], places: [Int]) -> Bool {
  (every place, block in blocks { places.get(block) == place }) and every message in @messages {
    places.get(message.receiver) is some(place) and blocks.get(place) == message.receiver
  }
}

// Whether the first `count` messages have been packed.
internal spec fn Bundle.has_packed<T: Exact>(
  self,
  choice: Choice,
  count: Int,
  lists: [List<T>],
  places: [Int],
  values: [T],
) -> Bool {
  require @fits(choice, values), @has_senders_in(lists, places)

  every number, message in @messages {
    if number < count {
      message.is_packed(choice, lists[places[message.sender]], @piece(choice, number, values))
    }
  }
}

// Whether these are the values that it would pack from a list of all the grid's blocks.
internal spec fn Bundle.has_values_of<T: Exact>(
  self,
  choice: Choice,
  whole: [List<T>],
  values: [T],
) -> Bool {
  opaque
  @fits(choice, values) and every number, message in @messages {
    0 <= message.sender < whole.size
      and message.is_packed(choice, whole[message.sender], @piece(choice, number, values))
  }
}

// Whether its messages for this block expect this layout.
internal spec fn Bundle.suits(self, block: Int, layout: Layout) -> Bool {
  every message in @messages {
    if message.receiver == block { message.receiver_layout == layout }
  }
}

internal spec fn Bundle.fills(self, block: Int, cell: Cell) -> Bool {
  any message in @messages { message.receiver == block and message.fills(cell) }
}

// Whether the cells that a message fills have the buffer's values in the chosen fields.
internal spec fn is_filled<T: Exact>(
  choice: Choice,
  message: Message,
  buffer: [T],
  list: [T],
) -> Bool {
  opaque
  every cell: Cell {
    every field in choice.first..choice.end() {
      if message.fills(cell) {
        same_at(
          list,
          message.receiver_layout.position(field, cell),
          buffer,
          message.slot(choice, field, cell),
        )
      }
    }
  }
}

// Whether the block's list has all of its messages' values.
internal spec fn Bundle.has_filled<T: Exact>(
  self,
  choice: Choice,
  block: Int,
  values: [T],
  list: [T],
) -> Bool {
  opaque
  @fits(choice, values) and every number, message in @messages {
    if message.receiver == block {
      is_filled(choice, message, @piece(choice, number, values), list)
    }
  }
}

// Whether the block's other cells are unchanged, and its other fields.
internal spec fn Bundle.has_kept<T: Exact>(
  self,
  choice: Choice,
  block: Int,
  layout: Layout,
  before: [T],
  after: [T],
) -> Bool {
  opaque
  every cell: Cell {
    every field in 0..layout.fields {
      at = layout.position(field, cell)
      if layout.has(field, cell) and not (@fills(block, cell) and choice.has(field)) {
        same_at(after, at, before, at)
      }
    }
  }
}

proof fn nothing_has_changed<T: Exact>(
  bundle: Bundle,
  choice: Choice,
  block: Int,
  layout: Layout,
  list: [T],
) {
  require list.size == layout.list_size()
  claim bundle.has_kept(choice, block, layout, list, list)

  prove every cell: Cell {
    every field in 0..layout.fields {
      if layout.has(field, cell) { 0 <= layout.position(field, cell) < list.size }
    }
  } by {
    position_is_in_list(layout, field, cell)
  }
}

proof fn one_more_unpacked<T: Exact>(
  bundle: Bundle,
  choice: Choice,
  number: Int,
  values: [T],
  start: [T],
  before: [T],
  after: [T],
) {
  require 0 <= number < bundle.messages.size, bundle.fits(choice, values)

  spec message = bundle.messages[number]
  spec (block, layout) = (message.receiver, message.receiver_layout)

  require bundle.suits(block, layout), bundle.has_kept(choice, block, layout, start, before)
  require message.is_unpacked(choice, bundle.piece(choice, number, values), before, after)

  claim bundle.has_kept(choice, block, layout, start, after)
  claim is_filled(choice, message, bundle.piece(choice, number, values), after)
  claim every earlier, other in bundle.messages {
    if other.receiver == block
        and is_filled(choice, other, bundle.piece(choice, earlier, values), before) {
      is_filled(choice, other, bundle.piece(choice, earlier, values), after)
    }
  } by {
    if earlier != number {
      filled_cells_stay(
        choice,
        message,
        bundle.piece(choice, number, values),
        other,
        bundle.piece(choice, earlier, values),
        before,
        after,
      )
    }
  }
}

proof fn filled_cells_stay<T: Exact>(
  choice: Choice,
  message: Message,
  buffer: [T],
  other: Message,
  others: [T],
  before: [T],
  after: [T],
) {
  require message.allows(choice),
    other.receiver_layout == message.receiver_layout,
    every cell: Cell { not (message.fills(cell) and other.fills(cell)) }
  require is_filled(choice, other, others, before),
    message.is_unpacked(choice, buffer, before, after)
  claim is_filled(choice, other, others, after)

  prove every cell: Cell {
    if other.fills(cell) { other.receiver_layout.is_border(cell) }
  }
}

pub spec fn all_match(a: [Message], b: [Message]) -> Bool {
  a.size == b.size and every number, message in a { message.matches(b[number]) }
}

internal proof fn matching_bundles_agree<T: Exact>(
  a: Bundle,
  b: Bundle,
  choice: Choice,
  whole: [List<T>],
  values: [T],
) {
  require all_match(a.messages, b.messages)
  claim a.size == b.size
    and a.cell_count == b.cell_count
    and (b.has_values_of(choice, whole, values) or not a.has_values_of(choice, whole, values))

  starts_agree(a, b, a.messages.size)
  prove a.size == b.size and a.cell_count == b.cell_count
  if a.has_values_of(choice, whole, values) {
    prove every number, message in b.messages { message.allows(choice) }

    prove every number, message in b.messages {
      0 <= message.sender < whole.size
        and message.is_packed(choice, whole[message.sender], b.piece(choice, number, values))
    } by {
      matching_messages_pack_alike(
        choice,
        a.messages[number],
        message,
        whole[message.sender],
        a.piece(choice, number, values),
      )
    }
  }
}

proof fn starts_agree(a: Bundle, b: Bundle, count: Int) {
  require all_match(a.messages, b.messages), 0 <= count <= a.messages.size
  decreases count
  claim every number in 0..=count { a.starts[number] == b.starts[number] }
  claim a.messages[..count].sum(each => each.size) == b.messages[..count].sum(each => each.size)

  if count > 0 { starts_agree(a, b, count - 1) }
}

proof fn matching_messages_pack_alike<T: Exact>(
  choice: Choice,
  a: Message,
  b: Message,
  list: [T],
  buffer: [T],
) {
  require a.matches(b), a.allows(choice), a.is_packed(choice, list, buffer)
  claim b.is_packed(choice, list, buffer)
}
