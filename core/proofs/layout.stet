part of layout

pub proof fn counts_fit(layout: Layout) {
  spec plane = layout.width(0) * layout.width(1)
  claim 1 <= plane <= plane * layout.width(2) <= layout.list_size() <= max_values
  claim layout.list_size() == layout.fields * (plane * layout.width(2))
}

pub proof fn position_is_in_list(layout: Layout, field: Int, cell: Cell) {
  require layout.has(field, cell)

  spec plane = field * layout.width(2) + cell[2] + layout.depth
  spec row = plane * layout.width(1) + cell[1] + layout.depth
  claim 0 <= plane <= row <= layout.position(field, cell) < layout.list_size()

  mul_monotonic(row + 1, layout.fields * layout.width(2) * layout.width(1), layout.width(0))
}

proof fn position_splits(layout: Layout, field: Int, cell: Cell) {
  require layout.has(field, cell)

  spec position = layout.position(field, cell)
  spec row = position / layout.width(0)
  spec plane = row / layout.width(1)
  claim position % layout.width(0) == cell[0] + layout.depth
  claim row % layout.width(1) == cell[1] + layout.depth
  claim plane % layout.width(2) == cell[2] + layout.depth and plane / layout.width(2) == field

  planes = field * layout.width(2) + cell[2] + layout.depth
  rows = planes * layout.width(1) + cell[1] + layout.depth
  index_splits(planes, cell[1] + layout.depth, layout.width(1))
  index_splits(rows, cell[0] + layout.depth, layout.width(0))
}

// Each field is an array of its own, with its cells in the same positions.
pub proof fn fields_are_alike(layout: Layout, field: Int, cell: Cell) {
  require layout.bounds().has(cell)
  claim layout.position(field, cell) == field * layout.field_size() + layout.position(0, cell)
  claim 0 <= layout.position(0, cell) < layout.field_size()
}

pub proof fn field_is_in_list(layout: Layout, field: Int) {
  require 0 <= field < layout.fields
  claim 0 <= field * layout.field_size() <= layout.list_size() - layout.field_size()
}
