// Copies each of a bundle's messages in the quicker of two ways: by its parts' walks, or by a list
// of its cells.
//
// It takes as long to read a part's walk and list its tiles as to copy a hundred values. Several
// fields share that cost, but it would be most of the time for one. So one field of a small message
// is copied by its list.

part proofs/copier

import ./choice { Choice }
import ./layout { field_is_in_list }
import ./message { Message, positions_are_apart, reading_cells_packs, writing_cells_unpacks }
import ./proofs/copying { same_at }

// Listing larger messages would gain less, and would slow the making of a share.
const max_listed_cells = 100

// Its methods take a message's number, so that a message that's listed needn't be read at all.
pub type Copier {
  internal readonly messages: List<Message>,

  // One for each message.
  rows: List<Row>,

  // Where the listed messages' cells are, in one field of their senders and of their receivers.
  // They're in the order that they're sent.
  sources: List<u16>,
  targets: List<u16>,
}
  claim are_rows(@rows, @messages, @sources, @targets)

// It repeats what a copy by lists needs of the message. One that isn't listed has no cells.
data Row { sender: Int, start: Size, cells: u8, sender_stride: u16, receiver_stride: u16 }

internal fn Copier.new(take messages: List<Message>) -> Copier {
  claim result.messages == old messages
  claim never panics

  var rows = List<Row>(), sources = List<u16>(), targets = List<u16>()
  rows.reserve_exact(messages.size)
  listed = messages.sum(message => Int(cells_to_list(message)))
  sources.reserve_exact(listed)
  targets.reserve_exact(listed)
  for number, message in messages {
    spec (old_sources, old_targets) = (sources, targets)
    row = add_row(message, edit sources, edit targets)
    proof rows_are_kept(rows, messages[..number], old_sources, old_targets, sources, targets)
    rows.push(row)
  }

  Copier { messages, rows, sources, targets }
}

// Returns 0 for a message that's too large, or whose blocks are.
fn cells_to_list(message: Message) -> u8 {
  if message.cell_count > max_listed_cells { return 0 }
  (sender_stride, receiver_stride) = message.field_strides()
  if max(sender_stride, receiver_stride) > u16.max_value() { 0 } else { u8(message.cell_count) }
}

fn add_row(message: Message, edit sources: List<u16>, edit targets: List<u16>) -> Row {
  proved require sources.size == targets.size
  claim sources.size == targets.size and result.is_row_of(message, sources, targets)
  claim (old sources).is_prefix_of(sources) and (old targets).is_prefix_of(targets)
  claim never panics

  (sender, start, cells) = (message.sender, sources.size, cells_to_list(message))
  if cells == 0 {
    return Row { sender, start, cells, sender_stride: 0, receiver_stride: 0 }
  }

  (sender_stride, receiver_stride) = message.field_strides()
  sources.grow_by(cells, 0)
  targets.grow_by(cells, 0)
  message.list_positions(edit sources[start..], edit targets[start..])
  Row {
    sender,
    start,
    cells,
    sender_stride: u16(sender_stride),
    receiver_stride: u16(receiver_stride),
  }
}

inline fn Copier.uses_list(self, number: Int, choice: Choice) -> Bool {
  choice.count == 1 and @rows[number].cells > 0
}

// `lists` has the values of the process's blocks, and `places` says which list is each block's.
internal inline fn Copier.pack<T: Plain>(
  self,
  number: Int,
  choice: Choice,
  lists: [List<T>],
  places: [Int],
  edit buffer: [T],
) {
  proved require 0 <= number < @messages.size

  spec message = @messages[number]
  proved require message.allows(choice), has_sender_in(message, lists, places)
  proved require buffer.size == choice.count * message.cell_count
  claim message.is_packed(choice, lists[places[message.sender]], buffer)
  claim never panics

  if @uses_list(number, choice) {
    @pack_by_list(number, choice, lists[places[@rows[number].sender]], edit buffer)
  } else {
    @messages[number].pack_parts(choice, lists[places[@messages[number].sender]], edit buffer)
  }
}

internal inline fn Copier.unpack<T: Plain>(
  self,
  number: Int,
  choice: Choice,
  buffer: [T],
  edit block: [T],
) {
  proved require 0 <= number < @messages.size

  spec message = @messages[number]
  proved require message.allows(choice), block.size == message.receiver_layout.list_size()
  proved require buffer.size == choice.count * message.cell_count
  claim message.is_unpacked(choice, buffer, old block, block)
  claim never panics

  if @uses_list(number, choice) {
    @unpack_by_list(number, choice, buffer, edit block)
  } else {
    @messages[number].unpack_parts(choice, buffer, edit block)
  }
}

// Prefetches what `unpack` will read first. `starts` has each message's start in the bundle's
// `values`, counted in cells.
internal inline fn Copier.prefetch<T: Plain>(
  self,
  number: Int,
  choice: Choice,
  starts: [Int],
  values: [T],
) {
  if @uses_list(number, choice) {
    @targets.prefetch(@rows[number].start)

    // With one field, a count of cells is a count of values. Multiplying would only slow this.
    values.prefetch(starts[number])
  } else {
    @messages[number].prefetch()
    starts.prefetch(number)
  }
}

fn Copier.pack_by_list<T: Plain>(self, number: Int, choice: Choice, block: [T], edit buffer: [T]) {
  proved require 0 <= number < @messages.size

  spec message = @messages[number]
  proved require @uses_list(number, choice), message.allows(choice)
  proved require block.size == message.sender_layout.list_size(), buffer.size == message.cell_count
  claim message.is_packed(choice, block, buffer)
  claim never panics

  row = @rows[number]
  proof row_fits_lists(self, number, choice)
  sources = @sources[row.start..row.start + row.cells]
  read_cells(sources, block[choice.first * row.sender_stride..], edit buffer)
  proof reading_cells_packs(message, choice, sources, row.of(@targets), block, buffer)
}

fn Copier.unpack_by_list<T: Plain>(
  self,
  number: Int,
  choice: Choice,
  buffer: [T],
  edit block: [T],
) {
  proved require 0 <= number < @messages.size

  spec message = @messages[number]
  proved require @uses_list(number, choice), message.allows(choice)
  proved require block.size == message.receiver_layout.list_size(),
    buffer.size == message.cell_count
  claim message.is_unpacked(choice, buffer, old block, block)
  claim never panics

  row = @rows[number]
  proof row_fits_lists(self, number, choice)
  targets = @targets[row.start..row.start + row.cells]
  write_cells(targets, buffer, edit block[choice.first * row.receiver_stride..])
  proof writing_cells_unpacks(message, choice, row.of(@sources), targets, buffer, old block, block)
}

fn read_cells<T: Plain>(positions: [u16], field: [T], edit values: [T]) {
  proved require values.size == positions.size,
    every position in positions { position < field.size }
  claim every at, position in positions { same_at(values, at, field, position) }
  claim never panics

  for at, position in positions { values[at] = field[Int(position)] }
}

fn write_cells<T: Plain>(positions: [u16], values: [T], edit field: [T]) {
  proved require values.size == positions.size,
    every position in positions { position < field.size }
  proved require every second, position in positions {
    every first in 0..second { positions[first] != position }
  }

  claim every at, position in positions { same_at(field, position, values, at) }
  claim every at in 0..field.size {
    identical(field[at], (old field)[at]) or any position in positions { position == at }
  }

  claim never panics

  for at, position in positions { field[Int(position)] = values[at] }
}
