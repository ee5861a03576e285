// Words for the claims on a copy in either direction.
//
// Tiles and patches overlap, so it's hard to say just which values a copy has written so far. Its
// claims name a goal instead, which is the list as the plain copy would leave it. If every write
// puts the goal's value where it belongs, then no write undoes another, and none strays.

// Whether both positions are in their lists, and hold the same value.
pub spec fn same_at<T: Exact>(a: [T], a_at: Int, b: [T], b_at: Int) -> Bool {
  0 <= a_at < a.size and 0 <= b_at < b.size and identical(a[a_at], b[b_at])
}

// The list that's read, which is a block when packing and a message when unpacking.
pub spec data Source<T: Exact> { values: List<T>, is_block: Bool }

pub spec fn from_block<T: Exact>(values: [T]) -> Source<T> { Source { values, is_block: true } }
pub spec fn from_message<T: Exact>(values: [T]) -> Source<T> { Source { values, is_block: false } }

// Whether the two positions are in their lists, and hold the same value. A block that's read has to
// have another value after that one, since a row of three is loaded as four.
pub spec fn Source.agrees(self, to: [T], in_block: Int, in_message: Int) -> Bool {
  (from_at, to_at, spare) = if @is_block {
    (in_block, in_message, 1)
  } else {
    (in_message, in_block, 0)
  }

  0 <= from_at < @values.size - spare
    and 0 <= to_at < to.size
    and identical(to[to_at], @values[from_at])
}

// Whether each value either stayed as it was, or became the goal's.
pub spec fn nears<T: Exact>(before: [T], after: [T], goal: [T]) -> Bool {
  before.size == goal.size and after.size == goal.size and every at in 0..goal.size {
    identical(after[at], before[at]) or identical(after[at], goal[at])
  }
}
