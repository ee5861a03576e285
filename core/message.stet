// All that one block sends to one neighbor.

import ./pairing { Pairing }
import ./region { Region }
import ./route { Route, Routes }
import ./transfer { Transfer }
import ./walk { Method }

// Describes a message. The message itself is just `size` values, with no header and no padding.
pub type Message {
  pub readonly sender: Int,
  pub readonly receiver: Int,
  pub readonly size: Size,
  pub readonly parts: List<Part>,
  packing: Frozen<Route>,
  unpacking: Frozen<Route>,
}

// One face, edge or corner in a message.
pub type Part {
  pub readonly connection: Int,

  // The sender's cells and the receiver's, each in its own block's coordinates.
  pub readonly source: Region,
  pub readonly target: Region,
  packing: Method,
  unpacking: Method,
}

pub fn Part.pack_method(self) -> Method { @packing }
pub fn Part.unpack_method(self) -> Method { @unpacking }

// A list wasn't the size that the plan calls for.
pub type SizeError =
  | block_count(expected: Int, found: Int)
  | buffer_count(expected: Int, found: Int)
  | block_size(block: Int, expected: Int, found: Int)
  | buffer_size(sender: Int, receiver: Int, expected: Int, found: Int)

pub SizeError is Shown {
  fn text(self) -> Text {
    match self {
      :block_count(expected, found) => "the plan needs {expected} blocks, but was given {found}"
      :buffer_count(expected, found) => "the plan needs {expected} buffers, but was given {found}"
      :block_size(block, expected, found) =>
        "block {block} needs {expected} values, but has {found}"
      :buffer_size(sender, receiver, expected, found) => "the message from block {sender} to block {receiver} needs {expected} values, but has {found}"
    }
  }
}

// Joins transfers that all have the same sender and the same receiver.
internal fn Message.new(transfers: [Transfer], edit routes: Routes) -> Message {
  require transfers.size > 0

  sent = transfers.map(transfer => Pairing.sending(transfer.sender_layout, transfer.source))
  received = List.filled_by(transfers.size, number => {
    Transfer { receiver_layout, target, placement, .. } = transfers[number]
    Pairing.receiving(receiver_layout, target, placement.orientation, sent[number])
  })

  (packing, unpacking) = (routes.get(sent), routes.get(received))
  parts = List.filled_by(transfers.size, number => Part {
    connection: transfers[number].connection,
    source: transfers[number].source,
    target: transfers[number].target,
    packing: packing.walks[number].method,
    unpacking: unpacking.walks[number].method,
  })

  Transfer { sender, receiver, .. } = transfers[0]
  size = sent.sum(pairing => Int(pairing.value_count()))
  Message { sender, receiver, size, parts, packing, unpacking }
}

// Gathers the sender's outer cells into a buffer of exactly `size` values.
pub fn Message.pack<T: Plain>(self, block: [T], edit buffer: [T]) fails SizeError {
  claim fails == (block.size != @packing.block_values or buffer.size != @size)
  claim if fails { identical(buffer, old buffer) }
  claim never allocates

  check_block(@sender, @packing.block_values, block.size)
  @check_buffer(buffer.size)
  @pack_parts(block, edit buffer)
}

// Fills the receiver's border from what `pack` wrote.
pub fn Message.unpack<T: Plain>(self, buffer: [T], edit block: [T]) fails SizeError {
  claim fails == (block.size != @unpacking.block_values or buffer.size != @size)
  claim if fails { identical(block, old block) }
  claim never allocates

  check_block(@receiver, @unpacking.block_values, block.size)
  @check_buffer(buffer.size)
  @unpack_parts(buffer, edit block)
}

// These two are for a caller that has already checked the sizes.
internal fn Message.pack_parts<T: Plain>(self, block: [T], edit buffer: [T]) {
  @packing.pack(block, edit buffer)
}

internal fn Message.unpack_parts<T: Plain>(self, buffer: [T], edit block: [T]) {
  @unpacking.unpack(buffer, edit block)
}

internal fn check_block(block: Int, expected: Size, found: Size) fails SizeError {
  if found != expected { fail :block_size(block, expected, found) }
}

internal fn Message.check_buffer(self, found: Size) fails SizeError {
  if found != @size { fail :buffer_size(@sender, @receiver, @size, found) }
}
