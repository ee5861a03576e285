// All that one block sends to one neighbor.

part proofs/message, proofs/parts, proofs/order, proofs/positions

import ./choice { Choice }
import ./kernels
import ./layout {
  Layout, counts_fit, fields_are_alike, max_values, position_is_in_list, positions_differ,
}
import ./meaning { Link }
import ./pairing { Pairing, Value, value_in }
import ./proofs/copying { from_block, from_message, same_at }
import ./region { Cell, Region, volumes_add_up }
import ./transfer { Transfer, carry_same_links, regions_are_covered }
import ./walk { Method, Walk }

// Describes a message. The message itself is just `size` values, with no header and no padding.
pub type Message {
  pub readonly sender: Int,
  pub readonly receiver: Int,
  pub readonly size: Size,
  pub readonly parts: List<Part>,
  internal readonly cell_count: Size,
  sender_values: Size,
  receiver_values: Size,
  internal readonly sender_layout: ProofOnly<Layout>,
  internal readonly receiver_layout: ProofOnly<Layout>,
}
  claim @sender_values == @sender_layout.list_size()
    and @receiver_values == @receiver_layout.list_size()
  claim @parts.size > 0 and every part in @parts {
    part.transfer.sender == @sender
      and part.transfer.sender_layout == @sender_layout
      and part.transfer.receiver == @receiver
      and part.transfer.receiver_layout == @receiver_layout
  }

  // It has no value to spare: just one for each field of each cell that it fills.
  claim @size == @receiver_layout.fields * @cell_count
    and @cell_count == @parts.sum(part => part.target.volume())
  claim every second in 0..@parts.size {
    every first in 0..second { @parts[first].target.is_apart_from(@parts[second].target) }
  }

  // The parts are in the order of the cells that they fill, however the connections were listed.
  claim every second in 0..@parts.size {
    every first in 0..second { @parts[first].target.starts_before(@parts[second].target) }
  }

// One face, edge or corner in a message.
pub type Part {
  pub readonly connection: Int,

  // The sender's cells and the receiver's, each in its own block's coordinates.
  pub readonly source: Region,
  pub readonly target: Region,
  packing: Walk,
  unpacking: Walk,
  internal readonly transfer: ProofOnly<Transfer>,
}
  claim @connection == @transfer.connection
    and @source == @transfer.source
    and @target == @transfer.target
  claim are_pairings_of(@transfer, @packing.pairing, @unpacking.pairing)

  // The order of its values depends on nothing but the sender's layout and the cells that are sent.
  claim is_sending_of(@transfer, @packing.pairing)

pub fn Part.pack_method(self) -> Method { @packing.method }
pub fn Part.unpack_method(self) -> Method { @unpacking.method }

// A list wasn't the size that the plan calls for.
pub type SizeError =
  | block_count(expected: Int, found: Int)
  | buffer_count(expected: Int, found: Int)
  | block_size(block: Int, expected: Int, found: Int)
  | buffer_size(sender: Int, receiver: Int, expected: Int, found: Int)

pub SizeError is Shown {
  fn text(self) -> Text {
    match self {
      :block_count(expected, found) => "the plan needs {expected} blocks, but was given {found}"
      :buffer_count(expected, found) => "the plan needs {expected} buffers, but was given {found}"
      :block_size(block, expected, found) =>
        "block {block} needs {expected} values, but has {found}"
      :buffer_size(sender, receiver, expected, found) => "the message from block {sender} to block {receiver} needs {expected} values, but has {found}"
    }
  }
}

// Joins transfers that all have the same sender and the same receiver.
internal fn Message.new(take transfers: List<Transfer>) -> Message {
  require transfers.size > 0
  proved require are_one_message(transfers)
  claim result.parts.size == old transfers.size
  claim every part in result.parts {
    any transfer in old transfers { part.transfer == transfer }
  }

  claim every transfer in old transfers {
    any part in result.parts { part.transfer == transfer }
  }

  claim never panics

  sort_by_target(edit transfers)
  var parts = List<Part>()
  parts.reserve_exact(transfers.size)
  for done, transfer in transfers {
    invariant parts.size == done
      and every number, part in parts { part.transfer == transfers[number] }

    parts.push(Part(transfer))
  }

  first = transfers[0]
  proof parts_fit_in_block(parts, first.receiver_layout)
  cell_count = count_cells(parts)
  Message {
    sender: first.sender,
    receiver: first.receiver,
    size: first.receiver_layout.fields * cell_count,
    parts,
    cell_count,
    sender_values: first.sender_layout.value_count(),
    receiver_values: first.receiver_layout.value_count(),
    sender_layout: proof_only(first.sender_layout),
    receiver_layout: proof_only(first.receiver_layout),
  }
}

// No two targets share a cell, so there are no ties for the caller's order to settle.
fn sort_by_target(edit transfers: [Transfer]) {
  proved require are_one_message(transfers)
  claim transfers.size == old transfers.size, are_one_message(transfers)
  claim every transfer in transfers {
    any other in old transfers { transfer == other }
  }

  claim every other in old transfers {
    any transfer in transfers { transfer == other }
  }

  claim every second in 0..transfers.size {
    every first in 0..second {
      transfers[first].target.starts_before(transfers[second].target)
    }
  }

  claim never panics

  transfers.sort_with((a, b) => a.target.starts_before(b.target))
  prove every second in 0..transfers.size {
    every first in 0..second {
      transfers[first].target.is_apart_from(transfers[second].target)
    }
  }

  prove every transfer in transfers { transfer.target.has(transfer.target.start) }
}

fn count_cells(parts: [Part]) -> Size {
  proved require cells_before(parts, parts.size) <= max_values
  claim result == cells_before(parts, parts.size)
  claim never panics

  var total: Size = 0
  for number, part in parts {
    proof part_ends_before(parts, number, parts.size)
    total += part.packing.cell_count
  }

  total
}

fn Part.new(transfer: Transfer) -> Part {
  claim result.transfer == transfer
  claim never panics

  Transfer { connection, source, target, placement, .. } = transfer
  sent = Pairing.sending(transfer.sender_layout, source)
  received = Pairing.receiving(transfer.receiver_layout, target, placement.orientation, sent)
  Part {
    connection,
    source,
    target,
    packing: Walk(sent),
    unpacking: Walk(received),
    transfer: proof_only(transfer),
  }
}

internal fn Message.all_fields(self) -> Choice {
  claim result.first == 0 and result.count == @receiver_layout.fields
  claim never panics

  Choice.all(@parts[0].packing.fields)
}

// Gathers the sender's outer cells into a buffer of exactly `size` values.
pub fn Message.pack<T: Plain>(self, block: [T], edit buffer: [T]) fails SizeError {
  claim fails == (block.size != @sender_values or buffer.size != @size)
  claim if fails { identical(buffer, old buffer) }
  claim if succeeds { @is_packed(@all_fields(), block, buffer) }
  claim never panics
  claim never allocates
  claim terminates

  check_block(@sender, @sender_values, block.size)
  @check_buffer(buffer.size)
  @pack_parts(@all_fields(), block, edit buffer)
}

// Fills the receiver's border from what `pack` wrote.
pub fn Message.unpack<T: Plain>(self, buffer: [T], edit block: [T]) fails SizeError {
  claim fails == (block.size != @receiver_values or buffer.size != @size)
  claim if fails { identical(block, old block) }
  claim if succeeds { @is_unpacked(@all_fields(), buffer, old block, block) }
  claim never panics
  claim never allocates
  claim terminates

  check_block(@receiver, @receiver_values, block.size)
  @check_buffer(buffer.size)
  @unpack_parts(@all_fields(), buffer, edit block)
}

// Whether the buffer has the source of each of the message's links, in every chosen field.
internal spec fn Message.is_packed<T: Exact>(
  self,
  choice: Choice,
  block: [T],
  buffer: [T],
) -> Bool {
  opaque
  every link: Link {
    every field in choice.first..choice.end() {
      if @carries(link) {
        same_at(
          buffer,
          @slot(choice, field, link.target),
          block,
          @sender_layout.position(field, link.source),
        )
      }
    }
  }
}

// Whether the chosen fields of the cells that the message fills have the buffer's values, and all
// other values are unchanged.
internal spec fn Message.is_unpacked<T: Exact>(
  self,
  choice: Choice,
  buffer: [T],
  before: [T],
  after: [T],
) -> Bool {
  opaque
  every cell: Cell {
    every field in 0..@receiver_layout.fields {
      at = @receiver_layout.position(field, cell)
      if @fills(cell) and choice.has(field) {
        same_at(after, at, buffer, @slot(choice, field, cell))
      } else if @receiver_layout.has(field, cell) {
        same_at(after, at, before, at)
      }
    }
  }
}

// Whether both carry the same links between the same blocks, and put each value at the same
// position.
internal spec fn Message.matches(self, other: Message) -> Bool {
  opaque
  @joins_same_blocks(other)
    and @size == other.size
    and @cell_count == other.cell_count
    and (every link: Link { @carries(link) == other.carries(link) })
    and every choice: Choice {
      if @allows(choice) { @has_slots_of(other, choice) }
    }
}

internal spec fn Message.has_slots_of(self, other: Message, choice: Choice) -> Bool {
  every link: Link {
    every field in choice.first..choice.end() {
      if @carries(link) {
        @slot(choice, field, link.target) == other.slot(choice, field, link.target)
      }
    }
  }
}

internal spec fn Message.allows(self, choice: Choice) -> Bool {
  choice.is_within(@receiver_layout.fields)
}

internal spec fn Message.joins_same_blocks(self, other: Message) -> Bool {
  @sender == other.sender
    and @receiver == other.receiver
    and @sender_layout == other.sender_layout
    and @receiver_layout == other.receiver_layout
}

// A message's links start in its sender's interior.
internal proof fn link_fills_its_target(message: Message, link: Link) {
  claim if message.carries(link) {
    link.sender == message.sender
      and message.sender_layout.interior().has(link.source)
      and link.receiver == message.receiver
      and message.fills(link.target)
  }
}

// A message fills only border cells, and each of them from a source.
internal proof fn filled_cell_has_a_link(message: Message, cell: Cell) {
  claim if message.fills(cell) {
    message.receiver_layout.is_border(cell) and any other: Link {
      message.carries(other) and other.receiver == message.receiver and other.target == cell
    }
  }

  if message.parts.first_where(each => each.target.has(cell)) is some(part) {
    prove message.carries(part.transfer.link_to(cell))
  }
}

internal spec fn Message.carries(self, link: Link) -> Bool {
  opaque
  any part in @parts { part.transfer.carries(link) }
}

internal spec fn Message.fills(self, cell: Cell) -> Bool {
  opaque
  any part in @parts { part.target.has(cell) }
}

// These two are for a caller that has already checked the choice and the sizes. The buffer is laid
// out as if the blocks had only the chosen fields.
internal fn Message.pack_parts<T: Plain>(self, choice: Choice, block: [T], edit buffer: [T]) {
  proved require @allows(choice), block.size == @sender_layout.list_size()
  proved require buffer.size == choice.count * @cell_count
  claim @is_packed(choice, block, buffer)
  claim never panics

  @prefetch_with_next()
  var start: Size = 0
  for number, part in @parts {
    invariant start == @start_of(choice, number) and @has_packed(choice, number, block, buffer)

    spec before = buffer
    proof part_fits_lists(self, choice, number)
    end: Size = start + choice.count * part.packing.cell_count
    part.packing.with_only(choice, walk => kernels.pack(walk, block, edit buffer[start..end]))
    proof one_more_packed(self, choice, number, block, before, buffer)
    start = end
  }
}

internal fn Message.unpack_parts<T: Plain>(self, choice: Choice, buffer: [T], edit block: [T]) {
  proved require @allows(choice), block.size == @receiver_layout.list_size()
  proved require buffer.size == choice.count * @cell_count
  claim @is_unpacked(choice, buffer, old block, block)
  claim never panics

  @prefetch_with_next()
  var start: Size = 0
  for number, part in @parts {
    invariant start == @start_of(choice, number)
      and @has_unpacked(choice, number, buffer, old block, block)

    spec before = block
    proof part_fits_lists(self, choice, number)

    // A caller's proof needs this to rule out a panic.
    prove start <= start + choice.count * part.unpacking.cell_count <= buffer.size
    end: Size = start + choice.count * part.unpacking.cell_count
    values = buffer[start..end]
    part.unpacking.with_only(choice, walk => kernels.unpack(walk, values, edit block))
    proof one_more_unpacked(self, choice, number, buffer, old block, before, block)
    start = end
  }

  proof unpacked_parts_add_up(self, choice, buffer, old block, block)
}

// How far apart one cell's fields are in the sender, and in the receiver.
internal fn Message.field_strides(self) -> (Size, Size) {
  claim result.0 == @sender_layout.field_size() and result.1 == @receiver_layout.field_size()
  claim never panics

  part = @parts[0]
  proof walk.has_its_layouts_stride(part.packing, @sender_layout, part.source)
  proof walk.has_its_layouts_stride(part.unpacking, @receiver_layout, part.target)
  (part.packing.tile_steps.field, part.unpacking.tile_steps.field)
}

// Lists where each cell is in the sender's first field and in the receiver's, in the order that a
// message of one field has them.
internal fn Message.list_positions(self, edit sources: [u16], edit targets: [u16]) {
  proved require sources.size == @cell_count, targets.size == @cell_count
  proved require max(@sender_layout.field_size(), @receiver_layout.field_size()) <= u16.max_value()
  claim @has_positions(sources, targets)
  claim never panics

  var start: Size = 0
  for number, part in @parts {
    invariant start == cells_before(@parts, number)
      and every earlier in 0..number { @has_positions_of(earlier, sources, targets) }

    spec (old_sources, old_targets) = (sources, targets)
    proof part_can_be_listed(self, number)
    end: Size = start + part.packing.cell_count
    part.packing.list_positions(edit sources[start..end])
    part.unpacking.list_positions(edit targets[start..end])
    proof one_more_listed(self, number, old_sources, old_targets, sources, targets)
    start = end
  }
}

internal fn Message.prefetch(self) { @parts.prefetch(0) }

// Messages are made in the order that they're usually used, so the next two's parts tend to lie
// just past the end of this list. A prefetch may be out of range, and a wrong guess is harmless.
fn Message.prefetch_with_next(self) {
  for ahead in 0..3 { @parts.prefetch(ahead) }
}

internal fn check_block(block: Int, expected: Size, found: Size) fails SizeError {
  if found != expected { fail :block_size(block, expected, found) }
}

internal fn Message.check_buffer(self, found: Size) fails SizeError {
  if found != @size { fail :buffer_size(@sender, @receiver, @size, found) }
}
