// Copying each of a bundle's messages adds up to packing it, or to unpacking it.

part of bundle

pub spec fn are_ascending(numbers: [Int]) -> Bool {
  every second, number in numbers {
    every first in 0..second { numbers[first] < number }
  }
}

spec fn are_starts(starts: [Int], messages: [Message]) -> Bool {
  starts.size == messages.size + 1
    and starts[0] == 0
    and (every number, message in messages { starts[number + 1] == starts[number] + message.size })
    and every second, start in starts {
      0 <= start <= max_values and every first in 0..second { starts[first] <= start }
    }
}

spec fn are_incoming(incoming: Map<Int, List<Int>>, messages: [Message]) -> Bool {
  (every receiver, numbers in incoming {
    numbers.size > 0 and every number in numbers {
      0 <= number < messages.size and messages[number].receiver == receiver
    }
  })
    and every number, message in messages {
      incoming.get(message.receiver) is some(numbers) and numbers.has(number)
    }
}

// One message's values.
internal spec fn Bundle.piece<T: Exact>(self, number: Int, values: [T]) -> [T] {
  require 0 <= number < @messages.size, values.size == @size

  values[@starts[number]..@starts[number + 1]]
}

internal spec fn Bundle.has_senders_in<T: Exact>(self, blocks: [List<T>], places: [Int]) -> Bool {
  every message in @messages {
    0 <= message.sender < places.size
      and 0 <= places[message.sender] < blocks.size
      and blocks[places[message.sender]].size == message.sender_layout.list_size()
  }
}

internal spec fn Bundle.has_receivers_in(self, names: [Int], places: [Int]) -> Bool {
  (every place, name in names { places.get(name) == place }) and every message in @messages {
    places.get(message.receiver) is some(place) and names.get(place) == message.receiver
  }
}

// Whether the first `count` messages have been packed.
internal spec fn Bundle.has_packed<T: Exact>(
  self,
  count: Int,
  blocks: [List<T>],
  places: [Int],
  values: [T],
) -> Bool {
  require values.size == @size, @has_senders_in(blocks, places)

  every number, message in @messages {
    if number < count {
      message.is_packed(
        message.all_fields(),
        blocks[places[message.sender]],
        @piece(number, values),
      )
    }
  }
}

// Whether these are the values that it would pack from a list of all the grid's blocks.
internal spec fn Bundle.has_values_of<T: Exact>(self, whole: [List<T>], values: [T]) -> Bool {
  opaque
  values.size == @size and every number, message in @messages {
    0 <= message.sender < whole.size
      and message.is_packed(message.all_fields(), whole[message.sender], @piece(number, values))
  }
}

// Whether its messages for this block expect this layout.
internal spec fn Bundle.suits(self, block: Int, layout: Layout) -> Bool {
  every message in @messages {
    if message.receiver == block { message.receiver_layout == layout }
  }
}

internal spec fn Bundle.fills(self, block: Int, cell: Cell) -> Bool {
  any message in @messages { message.receiver == block and message.fills(cell) }
}

// Whether the cells that a message fills have the buffer's values.
internal spec fn is_filled<T: Exact>(message: Message, buffer: [T], block: [T]) -> Bool {
  opaque
  every cell: Cell {
    every field in 0..message.receiver_layout.fields {
      if message.fills(cell) {
        same_at(
          block,
          message.receiver_layout.position(field, cell),
          buffer,
          message.slot(message.all_fields(), field, cell),
        )
      }
    }
  }
}

// Whether the block that has this number has all of its messages' values.
internal spec fn Bundle.has_filled<T: Exact>(self, name: Int, values: [T], block: [T]) -> Bool {
  opaque
  values.size == @size and every number, message in @messages {
    if message.receiver == name { is_filled(message, @piece(number, values), block) }
  }
}

// Whether the block's other cells are unchanged.
internal spec fn Bundle.has_kept<T: Exact>(
  self,
  name: Int,
  layout: Layout,
  before: [T],
  after: [T],
) -> Bool {
  opaque
  every cell: Cell {
    every field in 0..layout.fields {
      at = layout.position(field, cell)
      if layout.has(field, cell) and not @fills(name, cell) { same_at(after, at, before, at) }
    }
  }
}

proof fn nothing_has_changed<T: Exact>(bundle: Bundle, name: Int, layout: Layout, block: [T]) {
  require block.size == layout.list_size()
  claim bundle.has_kept(name, layout, block, block)

  prove every cell: Cell {
    every field in 0..layout.fields {
      if layout.has(field, cell) { 0 <= layout.position(field, cell) < block.size }
    }
  } by {
    position_is_in_list(layout, field, cell)
  }
}

proof fn one_more_unpacked<T: Exact>(
  bundle: Bundle,
  number: Int,
  values: [T],
  start: [T],
  before: [T],
  after: [T],
) {
  require 0 <= number < bundle.messages.size, values.size == bundle.size

  spec message = bundle.messages[number]
  spec (name, layout) = (message.receiver, message.receiver_layout)

  require bundle.suits(name, layout), bundle.has_kept(name, layout, start, before)
  require message.is_unpacked(message.all_fields(), bundle.piece(number, values), before, after)

  claim bundle.has_kept(name, layout, start, after)
  claim is_filled(message, bundle.piece(number, values), after)
  claim every earlier, other in bundle.messages {
    if other.receiver == name and is_filled(other, bundle.piece(earlier, values), before) {
      is_filled(other, bundle.piece(earlier, values), after)
    }
  } by {
    if earlier != number {
      filled_cells_stay(
        message,
        bundle.piece(number, values),
        other,
        bundle.piece(earlier, values),
        before,
        after,
      )
    }
  }
}

proof fn filled_cells_stay<T: Exact>(
  message: Message,
  buffer: [T],
  other: Message,
  others: [T],
  before: [T],
  after: [T],
) {
  require other.receiver_layout == message.receiver_layout,
    every cell: Cell { not (message.fills(cell) and other.fills(cell)) }
  require is_filled(other, others, before),
    message.is_unpacked(message.all_fields(), buffer, before, after)
  claim is_filled(other, others, after)

  prove every cell: Cell {
    if other.fills(cell) { other.receiver_layout.is_border(cell) }
  }
}

pub spec fn all_match(a: [Message], b: [Message]) -> Bool {
  a.size == b.size and every number, message in a { message.matches(b[number]) }
}

internal proof fn matching_bundles_agree<T: Exact>(
  a: Bundle,
  b: Bundle,
  whole: [List<T>],
  values: [T],
) {
  require all_match(a.messages, b.messages)
  claim a.size == b.size and (b.has_values_of(whole, values) or not a.has_values_of(whole, values))

  starts_agree(a, b, a.messages.size)
  if a.has_values_of(whole, values) {
    prove every number, message in b.messages {
      0 <= message.sender < whole.size
        and message.is_packed(message.all_fields(), whole[message.sender], b.piece(number, values))
    } by {
      matching_messages_pack_alike(
        a.messages[number],
        message,
        whole[message.sender],
        a.piece(number, values),
      )
    }
  }
}

proof fn starts_agree(a: Bundle, b: Bundle, count: Int) {
  require all_match(a.messages, b.messages), 0 <= count <= a.messages.size
  decreases count
  claim every number in 0..=count { a.starts[number] == b.starts[number] }

  if count > 0 { starts_agree(a, b, count - 1) }
}

proof fn matching_messages_pack_alike<T: Exact>(a: Message, b: Message, block: [T], buffer: [T]) {
  require a.matches(b), a.is_packed(a.all_fields(), block, buffer)
  claim b.is_packed(b.all_fields(), block, buffer)
}
