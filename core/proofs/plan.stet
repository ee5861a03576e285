// Packing every message and then unpacking every message adds up to an exchange.

part of plan

spec fn Plan.are_packed<T: Exact>(self, count: Int, blocks: [List<T>], buffers: [List<T>]) -> Bool {
  require @fits(blocks, buffers)

  every number, message in @messages {
    if number < count {
      message.is_packed(message.all_fields(), blocks[message.sender], buffers[number])
    }
  }
}

// Whether the first `count` blocks have unpacked their messages, and the others are unchanged.
spec fn Plan.have_received<T: Exact>(
  self,
  count: Int,
  buffers: [List<T>],
  start: [List<T>],
  now: [List<T>],
) -> Bool {
  require @fits(start, buffers), now.size == start.size

  every block in 0..now.size {
    if block < count {
      @has_received(block, @incoming[block], buffers, start[block], now[block])
    } else {
      identical(now[block], start[block])
    }
  }
}

// Whether a block has unpacked the messages with these numbers, and is otherwise as it started.
spec fn Plan.has_received<T: Exact>(
  self,
  receiver: Int,
  numbers: [Int],
  buffers: [List<T>],
  start: [T],
  now: [T],
) -> Bool {
  opaque
  @layouts.get(receiver) is some(layout) and every cell: Cell {
    every field in 0..layout.fields {
      if layout.has(field, cell) {
        @has_value(BlockValue { layout, field, cell }, numbers, buffers, start, now)
      }
    }
  }
}

data BlockValue { layout: Layout, field: Int, cell: Cell }

spec fn Plan.has_value<T: Exact>(
  self,
  value: BlockValue,
  numbers: [Int],
  buffers: [List<T>],
  start: [T],
  now: [T],
) -> Bool {
  opaque
  BlockValue { layout, field, cell } = value
  at = layout.position(field, cell)
  (same_at(now, at, start, at) or any number in numbers { @fills(number, cell) })
    and every number in numbers {
      if @fills(number, cell) {
        number < buffers.size
          and same_at(
            now,
            at,
            buffers[number],
            @messages[number].slot(@messages[number].all_fields(), field, cell),
          )
      }
    }
}

spec fn Plan.fills(self, number: Int, cell: Cell) -> Bool {
  0 <= number < @messages.size and @messages[number].fills(cell)
}

proof fn nothing_is_received<T: Exact>(plan: Plan, receiver: Int, buffers: [List<T>], block: [T]) {
  require 0 <= receiver < plan.layouts.size, block.size == plan.layouts[receiver].list_size()
  claim plan.has_received(receiver, [], buffers, block, block)

  layout = plan.layouts[receiver]
  prove every cell: Cell {
    every field in 0..layout.fields {
      if layout.has(field, cell) {
        plan.has_value(BlockValue { layout, field, cell }, [], buffers, block, block)
      }
    }
  } by {
    position_is_in_list(layout, field, cell)
  }
}

proof fn one_more_received<T: Exact>(
  plan: Plan,
  receiver: Int,
  done: Int,
  buffers: [List<T>],
  start: [T],
  before: [T],
  after: [T],
) {
  require 0 <= receiver < plan.layouts.size, buffers.size == plan.messages.size

  spec (numbers, layout) = (plan.incoming[receiver], plan.layouts[receiver])

  require 0 <= done < numbers.size,
    plan.has_received(receiver, numbers[..done], buffers, start, before)

  spec message = plan.messages[numbers[done]]

  require message.is_unpacked(message.all_fields(), buffers[numbers[done]], before, after)

  claim plan.has_received(receiver, numbers[..done + 1], buffers, start, after)

  prove message.receiver_layout == layout
  prove every cell: Cell {
    every field in 0..layout.fields {
      if layout.has(field, cell) {
        plan.has_value(
          BlockValue { layout, field, cell },
          numbers[..done + 1],
          buffers,
          start,
          after,
        )
      }
    }
  } by {
    prove plan.has_value(
      BlockValue { layout, field, cell },
      numbers[..done],
      buffers,
      start,
      before,
    )
    prove every other in numbers {
      if plan.fills(other, cell) and plan.fills(numbers[done], cell) { other == numbers[done] }
    }
  }
}

spec fn Plan.has_carried<T: Exact>(
  self,
  buffers: [List<T>],
  before: [List<T>],
  after: [List<T>],
) -> Bool {
  @fits(before, buffers)
    and @fits(after, buffers)
    and @are_packed(@messages.size, before, buffers)
    and @have_received(after.size, buffers, before, after)
}

proof fn messages_make_an_exchange<T: Exact>(
  plan: Plan,
  buffers: [List<T>],
  before: [List<T>],
  after: [List<T>],
) {
  require plan.has_carried(buffers, before, after)
  claim plan.are_borders_fresh(before, after),
    plan.is_the_rest_kept(before, after),
    plan.are_interiors_kept(before, after)

  prove every number, message in plan.messages {
    every link: Link {
      if message.carries(link) {
        plan.same_cell(after, link.receiver, link.target, before, link.sender, link.source)
      }
    }
  } by {
    link_is_delivered(plan, number, link, buffers, before, after)
  }

  prove every block, layout in plan.layouts {
    every cell: Cell {
      if layout.interior().has(cell)
          or (layout.bounds().has(cell) and not is_connected(plan.grid, block, cell)) {
        plan.same_cell(after, block, cell, before, block, cell)
      }
    }
  } by {
    cell_is_kept(plan, block, cell, buffers, before, after)
  }
}

proof fn link_is_delivered<T: Exact>(
  plan: Plan,
  number: Int,
  link: Link,
  buffers: [List<T>],
  before: [List<T>],
  after: [List<T>],
) {
  require plan.has_carried(buffers, before, after),
    0 <= number < plan.messages.size,
    plan.messages[number].carries(link)
  claim plan.same_cell(after, link.receiver, link.target, before, link.sender, link.source)

  (message, receiver, cell) = (plan.messages[number], link.receiver, link.target)
  (layout, senders) = (message.receiver_layout, message.sender_layout)
  link_fills_its_target(message, link)
  filled_cell_has_a_link(message, cell)
  prove every field in 0..layout.fields {
    same_at(
      after[receiver],
      layout.position(field, cell),
      before[link.sender],
      senders.position(field, link.source),
    )
  } by {
    prove plan.has_value(
      BlockValue { layout, field, cell },
      plan.incoming[receiver],
      buffers,
      before[receiver],
      after[receiver],
    )
    prove message.is_packed(message.all_fields(), before[link.sender], buffers[number])
  }
}

proof fn cell_is_kept<T: Exact>(
  plan: Plan,
  block: Int,
  cell: Cell,
  buffers: [List<T>],
  before: [List<T>],
  after: [List<T>],
) {
  require plan.has_carried(buffers, before, after), 0 <= block < plan.layouts.size

  spec layout = plan.layouts[block]

  require layout.bounds().has(cell),
    layout.interior().has(cell) or not is_connected(plan.grid, block, cell)

  claim plan.same_cell(after, block, cell, before, block, cell)

  prove every message in plan.messages {
    not (message.receiver == block and message.fills(cell))
  } by {
    filled_cell_has_a_link(message, cell)
    prove every link: Link {
      if message.carries(link) { carry(plan.messages, link) }
    }
  }

  prove every field in 0..layout.fields {
    same_at(after[block], layout.position(field, cell), before[block], layout.position(field, cell))
  } by {
    prove plan.has_value(
      BlockValue { layout, field, cell },
      plan.incoming[block],
      buffers,
      before[block],
      after[block],
    )
  }
}
