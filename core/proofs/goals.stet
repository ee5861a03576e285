// The lists that the plain copy would leave. They exist because no two of a pairing's values share
// a position, in the block or in the message.

part of pairing

pub spec fn Pairing.packed<T: Exact>(self, block: [T]) -> [T] {
  opaque

  require @is_outgoing(), 0 < @block_end() < block.size
  claim result.size == @message_size() and @agrees(from_block(block), result)

  message = range_list(0, @message_size())
    .map(at => block.get(@in_block(@value_in_message(at))) else block[0])
  proof steps_are_small(self)
  prove every value: Value {
    if @has(value) { @agrees_at(value, from_block(block), message) }
  } by {
    value_is_in_lists(self, value)
    value_is_found_in_message(self, value)
  }

  message
}

pub spec fn Pairing.unpacked<T: Exact>(self, message: [T], block: [T]) -> [T] {
  opaque

  require @block_end() <= block.size, message.size == @message_size()
  claim result.size == block.size and @agrees(from_message(message), result)
  claim every at in 0..block.size { @owns(at) or identical(result[at], block[at]) }

  filled = range_list(0, block.size).map(at => @arrival(message, at) else block[at])
  prove every value: Value {
    if @has(value) { @agrees_at(value, from_message(message), filled) }
  } by {
    value_is_in_lists(self, value)
    value_is_found_in_block(self, value)
  }

  filled
}

spec fn Pairing.arrival<T: Exact>(self, message: [T], at: Int) -> T? {
  value = @value_in_block(at)
  if @has(value) and @in_block(value) == at { message.get(@in_message(value)) } else { none }
}

spec fn Pairing.value_in_block(self, at: Int) -> Value {
  opaque

  proof steps_are_small(self)

  (row, plane) = (@block_steps[1], @block_steps[2])
  rest = (at - @block_start) % @field_step
  Value {
    field: (at - @block_start) / @field_step,
    cell: Offset { x: rest % plane % row, y: rest % plane / row, z: rest / plane },
  }
}

spec fn Pairing.value_in_message(self, at: Int) -> Value {
  opaque

  proof steps_are_small(self)

  (first, rest) = (at / (group_size * @cells()) * group_size, at % (group_size * @cells()))
  group = max(min(group_size, @fields - first), 1)
  Value { field: first + rest % group, cell: @outgoing_cell(rest / group) }
}

spec fn Pairing.outgoing_cell(self, number: Int) -> Offset {
  opaque

  proof steps_are_small(self)

  (x, row) = (number % @size[0], number / @size[0])
  if @message_steps == [1, @size[0], @size[0] * @size[1]] {
    Offset { x, y: row % @size[1], z: row / @size[1] }
  } else {
    Offset { x, y: row / @size[2], z: row % @size[2] }
  }
}

proof fn value_is_found_in_block(pairing: Pairing, value: Value) {
  require pairing.has(value)
  claim pairing.value_in_block(pairing.in_block(value)) == value

  (cell, steps) = (value.cell, pairing.block_steps)
  index_splits(cell.y, cell.x, steps[1])
}

proof fn value_is_found_in_message(pairing: Pairing, value: Value) {
  require pairing.is_outgoing(), pairing.has(value)
  claim pairing.value_in_message(pairing.in_message(value)) == value

  (number, lane) = (pairing.cell_number(value.cell), value.field % group_size)
  group = min(group_size, pairing.fields - (value.field - lane))
  cell_is_in_lists(pairing, value.cell)
  cell_is_found(pairing, value.cell)
  index_splits(number, lane, group)
}

proof fn cell_is_found(pairing: Pairing, cell: Offset) {
  require pairing.is_outgoing(), pairing.has_cell(cell)
  claim pairing.outgoing_cell(pairing.cell_number(cell)) == cell

  (size, number) = (pairing.size, pairing.cell_number(cell))
  if pairing.message_steps == [1, size[0], size[0] * size[1]] {
    division_is_unique(number, size[0], cell.z * size[1] + cell.y, cell.x)
  } else {
    division_is_unique(number, size[0], cell.y * size[2] + cell.z, cell.x)
  }
}
