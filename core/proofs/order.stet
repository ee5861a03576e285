// A message's order is settled by which links each of its parts carries.

part of message

// Whether each of the other's parts carries the same links as one of this message's.
internal spec fn Message.has_parts_of(self, other: Message) -> Bool {
  opaque
  every theirs in other.parts {
    any ours in @parts { are_alike(ours, theirs) }
  }
}

internal spec fn are_alike(a: Part, b: Part) -> Bool {
  opaque
  carry_same_links(a.transfer, b.transfer)
}

internal proof fn same_parts_match(a: Message, b: Message) {
  require a.joins_same_blocks(b), a.has_parts_of(b), b.has_parts_of(a)
  claim a.matches(b)

  parts_line_up(a, b, min(a.parts.size, b.parts.size))
  prove a.parts.size == b.parts.size by {
    if a.parts.size < b.parts.size { next_parts_are_alike(a, b, a.parts.size) }
    if b.parts.size < a.parts.size { next_parts_are_alike(b, a, b.parts.size) }
  }

  prove every choice: Choice {
    if a.allows(choice) { a.has_slots_of(b, choice) }
  } by {
    prove every number, part in a.parts {
      every link: Link {
        every field in choice.first..choice.end() {
          if part.transfer.carries(link) {
            a.slot(choice, field, link.target) == b.slot(choice, field, link.target)
          }
        }
      }
    } by {
      slots_agree(a, b, choice, number, field, link)
    }
  }

  prove every link: Link { a.carries(link) == b.carries(link) }
}

// Whether their first `count` parts are alike, one for one, and start in the same positions.
spec fn are_lined_up(a: Message, b: Message, count: Int) -> Bool {
  opaque
  0 <= count <= min(a.parts.size, b.parts.size)
    and (every number in 0..count { are_alike(a.parts[number], b.parts[number]) })
    and every number in 0..=count {
      cells_before(a.parts, number) == cells_before(b.parts, number)
    }
}

proof fn parts_line_up(a: Message, b: Message, count: Int) {
  require a.joins_same_blocks(b), a.has_parts_of(b), b.has_parts_of(a)
  require 0 <= count <= min(a.parts.size, b.parts.size)
  decreases count
  claim are_lined_up(a, b, count)

  if count > 0 {
    last = count - 1
    parts_line_up(a, b, last)
    next_parts_are_alike(a, b, last)
    alike_parts_have_same_cells(a.parts[last], b.parts[last])
    part_ends_before(a.parts, last, count)
    part_ends_before(b.parts, last, count)
  }
}

// Each has the other's next part somewhere, and neither has an earlier one left.
proof fn next_parts_are_alike(a: Message, b: Message, number: Int) {
  require a.has_parts_of(b), b.has_parts_of(a), are_lined_up(a, b, number), number < b.parts.size
  claim number < a.parts.size and are_alike(a.parts[number], b.parts[number])

  prove every earlier in 0..number { a.parts[earlier].target == b.parts[earlier].target } by {
    alike_parts_have_same_cells(a.parts[earlier], b.parts[earlier])
  }

  if a.parts.find_where(part => are_alike(part, b.parts[number])) is some(in_a) {
    alike_parts_have_same_cells(a.parts[in_a], b.parts[number])
    if b.parts.find_where(part => are_alike(part, a.parts[number])) is some(in_b) {
      alike_parts_have_same_cells(b.parts[in_b], a.parts[number])
      prove in_a == number
    }
  }
}

proof fn alike_parts_have_same_cells(a: Part, b: Part) {
  require are_alike(a, b)
  claim a.source == b.source, a.target == b.target

  regions_are_covered(a.transfer, b.transfer)
  regions_are_covered(b.transfer, a.transfer)
}

proof fn slots_agree(a: Message, b: Message, choice: Choice, number: Int, field: Int, link: Link) {
  require a.joins_same_blocks(b), are_lined_up(a, b, a.parts.size), 0 <= number < a.parts.size
  require a.parts[number].transfer.carries(link), a.allows(choice), choice.has(field)
  claim a.slot(choice, field, link.target) == b.slot(choice, field, link.target)

  (ours, theirs) = (a.parts[number], b.parts[number])
  alike_parts_have_same_cells(ours, theirs)
  prove ours.packing.pairing == theirs.packing.pairing
  slot_is_in_part(a, choice, number, field, link.target)
  slot_is_in_part(b, choice, number, field, link.target)
  source_is_in_slot(ours, choice, field, link)
  source_is_in_slot(theirs, choice, field, link)
}
