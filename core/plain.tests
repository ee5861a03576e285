// The plain copy, one value at a time, which the kernels are compared with.

import ./choice { Choice }
import ./pairing { Pairing, group_size }

pub fn pack<T: Plain>(pairing: Pairing, choice: Choice, block: [T], edit message: [T]) {
  each_value(pairing, choice, (block_at, message_at) => { message[message_at] = block[block_at] })
}

pub fn unpack<T: Plain>(pairing: Pairing, choice: Choice, message: [T], edit block: [T]) {
  each_value(pairing, choice, (block_at, message_at) => { block[block_at] = message[message_at] })
}

// Visits each chosen value's position in the block and in the message.
inline fn each_value(pairing: Pairing, choice: Choice, visit: fn(Int, Int)) {
  Pairing { size, block_steps, message_steps, .. } = pairing
  var first_cell = 0
  for axis, step in message_steps {
    if step < 0 { first_cell -= (size[axis] - 1) * step }
  }

  for field in 0..choice.count {
    first_field = field - field % group_size
    group = min(group_size, choice.count - first_field)
    block_start = pairing.block_start + (choice.first + field) * pairing.field_step
    message_start = first_field * pairing.cell_count() + field % group_size

    for z in 0..size[2] {
      for y in 0..size[1] {
        block_row = block_start + y * block_steps[1] + z * block_steps[2]
        message_row = first_cell + y * message_steps[1] + z * message_steps[2]
        for x in 0..size[0] {
          visit(block_row + x, message_start + (message_row + x * message_steps[0]) * group)
        }
      }
    }
  }
}
