// The order of the values in a message.

import ./layout { Layout }
import ./orientation { Orientation }
import ./region { Region }

// Pairs each cell of a region with its position in a message. It's all in the block's own axes, so
// the code that copies doesn't have to know about orientations.
pub data Pairing {
  size: [Int; 3],
  fields: Int,

  // In the block's list: the region's lowest cell, and the steps to the next cell and field.
  block_start: Size,
  block_steps: [Int; 3],
  field_step: Size,

  // The steps in the message, counted in cells. One is negative along an axis that's reversed.
  message_steps: [Int; 3],
}

// Pairs the sender's cells. A message has them along the sender's own axes, with x changing
// fastest.
pub fn Pairing.sending(layout: Layout, source: Region) -> Pairing {
  size = source.size()

  // An edge along z has z before y, so that it's a few long strips and not many tiny ones.
  runs_along_z = size[0] <= layout.depth and size[1] <= layout.depth
  steps = if runs_along_z {
    [1, size[0] * size[2], size[0]]
  } else {
    [1, size[0], size[0] * size[1]]
  }

  Pairing(layout, source, steps)
}

// Pairs the receiver's cells with the message of a sender that's turned in this way.
pub fn Pairing.receiving(
  layout: Layout,
  target: Region,
  orientation: Orientation,
  sent: Pairing,
) -> Pairing {
  var steps = [0; 3]
  for sender_axis, step in sent.message_steps {
    direction = orientation.direction(sender_axis)
    steps[direction.axis] = if direction.is_backward { -step } else { step }
  }

  Pairing(layout, target, steps)
}

fn Pairing.new(layout: Layout, region: Region, message_steps: [Int; 3]) -> Pairing {
  Pairing {
    size: region.size(),
    fields: layout.fields,
    block_start: layout.index(0, region.start),
    block_steps: layout.strides(),
    field_step: layout.field_stride(),
    message_steps,
  }
}

pub fn Pairing.cell_count(self) -> Size { @size[0] * @size[1] * @size[2] }

// Fields are interleaved in groups of this many. With six fields, a message has the first four of
// every cell, and then the last two of every cell. So a few fixed shuffles serve any count.
pub const group_size = 4
