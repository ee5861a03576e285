// Which of a grid's fields are copied.

// `count` consecutive fields, beginning with `first`. Fields are counted from 0.
pub data Choice { first: Int, count: Int }

internal fn Choice.all(fields: Int) -> Choice { Choice { first: 0, count: fields } }

// Whether it has at least one field, and no others than those of a grid that has this many.
pub spec fn Choice.is_within(self, fields: Int) -> Bool {
  @count >= 1 and 0 <= @first and @end() <= fields
}

pub spec fn Choice.end(self) -> Int { @first + @count }
pub spec fn Choice.has(self, field: Int) -> Bool { @first <= field < @end() }
