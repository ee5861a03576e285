// All that one block sends to one neighbor.

import ./kernels
import ./pairing { Pairing }
import ./region { Region }
import ./transfer { Transfer }
import ./walk { Method, Walk }

// Describes a message. The message itself is just `size` values, with no header and no padding.
pub type Message {
  pub readonly sender: Int,
  pub readonly receiver: Int,
  pub readonly size: Size,
  pub readonly parts: List<Part>,
  sender_values: Size,
  receiver_values: Size,
}

// One face, edge or corner in a message.
pub type Part {
  pub readonly connection: Int,

  // The sender's cells and the receiver's, each in its own block's coordinates.
  pub readonly source: Region,
  pub readonly target: Region,
  packing: Walk,
  unpacking: Walk,
}

pub fn Part.pack_method(self) -> Method { @packing.method }
pub fn Part.unpack_method(self) -> Method { @unpacking.method }

// A list wasn't the size that the plan calls for.
pub type SizeError =
  | block_count(expected: Int, found: Int)
  | buffer_count(expected: Int, found: Int)
  | block_size(block: Int, expected: Int, found: Int)
  | buffer_size(sender: Int, receiver: Int, expected: Int, found: Int)

pub SizeError is Shown {
  fn text(self) -> Text {
    match self {
      :block_count(expected, found) => "the plan needs {expected} blocks, but was given {found}"
      :buffer_count(expected, found) => "the plan needs {expected} buffers, but was given {found}"
      :block_size(block, expected, found) =>
        "block {block} needs {expected} values, but has {found}"
      :buffer_size(sender, receiver, expected, found) => "the message from block {sender} to block {receiver} needs {expected} values, but has {found}"
    }
  }
}

// Joins transfers that all have the same sender and the same receiver.
internal fn Message.new(transfers: [Transfer]) -> Message {
  require transfers.size > 0

  parts = transfers.map(transfer => Part(transfer))
  first = transfers[0]
  Message {
    sender: first.sender,
    receiver: first.receiver,
    size: parts.sum(part => Int(part.size())),
    parts,
    sender_values: first.sender_layout.value_count(),
    receiver_values: first.receiver_layout.value_count(),
  }
}

fn Part.new(transfer: Transfer) -> Part {
  Transfer { connection, source, target, placement, .. } = transfer
  sent = Pairing.sending(transfer.sender_layout, source)
  received = Pairing.receiving(transfer.receiver_layout, target, placement.orientation, sent)
  Part { connection, source, target, packing: Walk(sent), unpacking: Walk(received) }
}

fn Part.size(self) -> Size { @packing.fields * @packing.cell_count }

// Gathers the sender's outer cells into a buffer of exactly `size` values.
pub fn Message.pack<T: Plain>(self, block: [T], edit buffer: [T]) fails SizeError {
  claim fails == (block.size != @sender_values or buffer.size != @size)
  claim if fails { identical(buffer, old buffer) }
  claim never allocates

  check_block(@sender, @sender_values, block.size)
  @check_buffer(buffer.size)
  @pack_parts(block, edit buffer)
}

// Fills the receiver's border from what `pack` wrote.
pub fn Message.unpack<T: Plain>(self, buffer: [T], edit block: [T]) fails SizeError {
  claim fails == (block.size != @receiver_values or buffer.size != @size)
  claim if fails { identical(block, old block) }
  claim never allocates

  check_block(@receiver, @receiver_values, block.size)
  @check_buffer(buffer.size)
  @unpack_parts(buffer, edit block)
}

// These two are for a caller that has already checked the sizes.
internal fn Message.pack_parts<T: Plain>(self, block: [T], edit buffer: [T]) {
  @prefetch_with_next()
  @each_part((part, start, end) => kernels.pack(part.packing, block, edit buffer[start..end]))
}

internal fn Message.unpack_parts<T: Plain>(self, buffer: [T], edit block: [T]) {
  @prefetch_with_next()
  @each_part((part, start, end) => kernels.unpack(part.unpacking, buffer[start..end], edit block))
}

internal fn Message.prefetch(self) { @parts.prefetch(0) }

// Messages are made in the order that they're usually used, so the next two's parts tend to lie
// just past the end of this list. A prefetch may be out of range, and a wrong guess is harmless.
fn Message.prefetch_with_next(self) {
  for ahead in 0..3 { @parts.prefetch(ahead) }
}

// Visits each part, and where its values start and end in the message.
inline fn Message.each_part(self, visit: fn(Part, Size, Size)) {
  var start: Size = 0
  for part in @parts {
    end: Size = start + part.size()
    visit(part, start, end)
    start = end
  }
}

internal fn check_block(block: Int, expected: Size, found: Size) fails SizeError {
  if found != expected { fail :block_size(block, expected, found) }
}

internal fn Message.check_buffer(self, found: Size) fails SizeError {
  if found != @size { fail :buffer_size(@sender, @receiver, @size, found) }
}
