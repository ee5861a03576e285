part of copier

pub spec fn has_sender_in<T: Exact>(message: Message, lists: [List<T>], places: [Int]) -> Bool {
  0 <= message.sender < places.size
    and 0 <= places[message.sender] < lists.size
    and lists[places[message.sender]].size == message.sender_layout.list_size()
}

spec fn Row.of(self, positions: [u16]) -> [u16] {
  require @start + @cells <= positions.size

  positions[@start..@start + @cells]
}

spec fn Row.is_row_of(self, message: Message, sources: [u16], targets: [u16]) -> Bool {
  @sender == message.sender
    and @start + @cells <= min(sources.size, targets.size)
    and if @cells > 0 {
      @sender_stride == message.sender_layout.field_size()
        and @receiver_stride == message.receiver_layout.field_size()
        and message.has_positions(@of(sources), @of(targets))
    }
}

spec fn are_rows(rows: [Row], messages: [Message], sources: [u16], targets: [u16]) -> Bool {
  rows.size == messages.size
    and sources.size == targets.size
    and every number, row in rows { row.is_row_of(messages[number], sources, targets) }
}

proof fn rows_are_kept(
  rows: [Row],
  messages: [Message],
  sources: [u16],
  targets: [u16],
  more_sources: [u16],
  more_targets: [u16],
) {
  require are_rows(rows, messages, sources, targets), more_sources.size == more_targets.size
  require sources.is_prefix_of(more_sources), targets.is_prefix_of(more_targets)
  claim are_rows(rows, messages, more_sources, more_targets)
}

proof fn row_fits_lists(copier: Copier, number: Int, choice: Choice) {
  require 0 <= number < copier.messages.size

  spec (row, message) = (copier.rows[number], copier.messages[number])

  require row.cells > 0, message.allows(choice)

  claim row.is_row_of(message, copier.sources, copier.targets), row.cells == message.cell_count
  claim 0
    <= choice.first * row.sender_stride
    <= message.sender_layout.list_size() - row.sender_stride
  claim 0
    <= choice.first * row.receiver_stride
    <= message.receiver_layout.list_size() - row.receiver_stride
  claim every position in row.of(copier.sources) { position < row.sender_stride }
  claim every second, position in row.of(copier.targets) {
    position < row.receiver_stride
      and every first in 0..second { row.of(copier.targets)[first] != position }
  }

  positions_are_apart(message, row.of(copier.sources), row.of(copier.targets))
  prove message.parts[0].transfer.is_whole()
  field_is_in_list(message.sender_layout, choice.first)
  field_is_in_list(message.receiver_layout, choice.first)
}
