import ./choice { Choice }
import ./grid { Connection, Grid }
import ./orientation { Orientation }
import ./transfer { lay_out, resolve }

// Returns what block 1 sends across block 0's +y face. Both are rows of two cells, so with their
// borders they have 4 x 3 x 3 values in a field, and their interiors are at 17 and 18.
fn row_message(fields: Int, orientation: Orientation = Orientation {}) -> Message {
  layouts = lay_out(Grid { blocks: [[2, 1, 1], [2, 1, 1]], connections: [], depth: 1, fields })
  Message(
    resolve(0, Connection { block: 0, side: [0, 1, 0], neighbor: 1, orientation }, layouts)[..1]
  )
}

test "fields are interleaved in groups of four" {
  // Field 2's first interior cell holds 217.
  block = List.filled_by(6 * 36, at => at / 36 * 100 + at % 36)
  var buffer = [0; 12]
  row_message(6).pack(block, edit buffer)
  expect buffer == [17, 117, 217, 317, 18, 118, 218, 318, 417, 517, 418, 518]
}

test "chosen fields are grouped from the first of them, and no others are filled" {
  (message, choice) = (row_message(7), Choice { first: 1, count: 5 })
  var buffer = [0; 10], block = [0; 7 * 36]
  message.pack_parts(choice, List.filled_by(7 * 36, at => at / 36 * 100 + at % 36), edit buffer)
  expect buffer == [117, 217, 317, 417, 118, 218, 318, 418, 517, 518]

  message.unpack_parts(choice, buffer, edit block)
  expect List.filled_by(7, field => block[field * 36 + 22]) == [0, 118, 218, 318, 418, 518, 0]
  expect block.sum() == buffer.sum()
}

test "a mirrored neighbor's row is reversed on arrival" {
  var block = [0; 36]
  row_message(1, Orientation { x: :minus_x }).unpack([1, 2], edit block)
  expect block[21..23] == [2, 1] and block.sum() == 3
}

test "a list of the wrong size is refused" {
  message = row_message(1)
  var block = [0; 36], buffer = [7; 3]
  expect message.pack(block, edit buffer) fails :buffer_size(1, 0, 2, 3)
  expect message.pack(block[1..], edit buffer[1..]) fails :block_size(1, 36, 35)
  expect message.unpack(buffer[2..], edit block) fails :buffer_size(1, 0, 2, 1)
  expect message.unpack(buffer[1..], edit block[1..]) fails :block_size(0, 36, 35)
}
