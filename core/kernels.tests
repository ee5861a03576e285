import sim
import ./choice { Choice }
import ./layout { Layout }
import ./orientation { Orientation }
import ./pairing { Pairing }
import ./plain
import ./region { Region }

// Sends a region of this size with the kernels and with the plain copy, and compares all that they
// write. The region has a layer of cells around it, which would show a stray write.
fn expect_same_as_plain(
  size: [Int; 3],
  orientation: Orientation,
  fields: Int,
  max_tiles: Int = 128,
  choice: Choice? = none,
) {
  sender = Layout.checked(orientation.own_size(size), 1, fields) else panic("the size is valid")
  receiver = Layout.checked(size, 1, fields) else panic("the size is valid")
  sent = Pairing.sending(sender, sender.interior())
  received = Pairing.receiving(receiver, receiver.interior(), orientation, sent)
  (out, back) = (Walk(sent, max_tiles), Walk(received, max_tiles))
  chosen = choice else Choice.all(fields)

  values = List.filled_by(sender.value_count(), at => Int(at))
  var message = List.filled(sent.cell_count() * chosen.count, -1), plain_message = copy message
  pack(choice.map(only => out.narrowed(only)) else out, values, edit message)
  plain.pack(sent, chosen, values, edit plain_message)
  expect message == plain_message

  var block = List.filled(receiver.value_count(), -1), plain_block = copy block
  unpack(choice.map(only => back.narrowed(only)) else back, message, edit block)
  plain.unpack(received, chosen, message, edit plain_block)
  expect block == plain_block
}

test "every region of up to 5 x 5 x 5, in every orientation" {
  orientation = each(Orientation.all())
  for size in Region { start: [1; 3], end: [6; 3] }.cells() {
    expect_same_as_plain(size, orientation, 2)
  }
}

test "faces of every depth, with every size of group" {
  (depth, fields) = (each(1..=4), each(1, 2, 3, 4, 7, 9))
  for orientation in Orientation.all() {
    for size in [[depth, 5, 6], [9, depth, 4], [6, 5, depth]] {
      expect_same_as_plain(size, orientation, fields)
    }
  }
}

test "regions that are cut into patches" (orientation: Orientation) {
  size = [1 + Sim.below(20), 1 + Sim.below(11), 1 + Sim.below(11)]
  expect_same_as_plain(size, orientation, 1 + Sim.below(6), sim.one_of([1, 2, 3, 7, 30]))
}

test "faces that are cut into patches, in every orientation" {
  (depth, max_tiles) = (each(1..=3), each(1, 2, 5))
  for orientation in Orientation.all() {
    for size in [[depth, 9, 5], [17, depth, 5], [5, 9, depth]] {
      expect_same_as_plain(size, orientation, 1, max_tiles)
    }
  }
}

test "every choice of six fields, in every orientation" {
  first = each(0..6)
  choice = Choice { first, count: each(1..=6 - first) }
  for orientation in Orientation.all() {
    for size in [[2, 5, 4], [9, 1, 4], [3, 3, 3]] {
      expect_same_as_plain(size, orientation, 6, choice: choice)
    }
  }
}

test "a choice of fields in a region that's cut into patches" (orientation: Orientation) {
  size = [1 + Sim.below(20), 1 + Sim.below(11), 1 + Sim.below(11)]
  first = Sim.below(9)
  choice = Choice { first, count: 1 + Sim.below(9 - first) }
  expect_same_as_plain(size, orientation, 9, sim.one_of([1, 2, 3, 7, 30]), choice)
}

// A list of tiles has room for 20 or for 128, and a patch is at most 1,024 cells long.
test "regions at the limits of a walk's counts" {
  long = each(80, 81, 160, 161, 512, 513, 1024, 1025)
  orientation =
    each(Orientation {}, Orientation { x: :minus_x }, Orientation { x: :minus_y, y: :minus_x })
  for size in [[long, 1, 1], [3, long, 1], [long, 2, 1]] {
    expect_same_as_plain(size, orientation, 1)
  }
}
