// Makes and visits the lists that hold blocks and messages, on all the cores if they're large.

// Fewer values are copied in about the time that it takes to wake other threads.
pub const min_values_for_threads = 100_000

// Writes every value, even a zero, so that the cores share the cost of first touching the memory.
// This thread allocates it, since other threads would hold on to some after the lists were freed.
pub fn new_lists<T: Plain>(sizes: [Size], fill: T, is_worth_threads: Bool) -> List<List<T>> {
  claim result.size == sizes.size and every number, list in result { list.size == sizes[number] }

  var lists = List.filled(sizes.size, List<T>())
  for number, edit list in lists { list.reserve_exact(sizes[number]) }
  each_list(edit lists, is_worth_threads, (number, edit list) => list.grow_by(sizes[number], fill))
  lists
}

pub inline fn each_list<T: Plain>(
  edit lists: [List<T>],
  is_worth_threads: Bool,
  visit: pure fn(Int, edit List<T>),
) {
  if is_worth_threads {
    lists.parallel_each(visit)
  } else {
    for number, edit list in lists { visit(number, edit list) }
  }
}
