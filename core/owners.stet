// Why a way of sharing a grid's blocks among processes may be refused.

// Processes are counted from 0. A fault in the grid comes first, and then these, in this order.
pub type ShareError =
  | no_processes(processes: Int)
  | owner_count(expected: Int, found: Int)
  | unknown_owner(block: Int, owner: Int)
  | unknown_process(process: Int)
  // No list could hold all that these processes' blocks send in a step. They may be the same one.
  | too_many_values(sender: Int, receiver: Int)

pub ShareError is Shown {
  fn text(self) -> Text {
    match self {
      :no_processes(processes) => "there must be at least 1 process, and not {processes}"
      :owner_count(expected, found) =>
        "the grid needs {expected.with_noun("owner", "owners")}, but was given {found}"
      :unknown_owner(block, owner) =>
        "block {block} belongs to process {owner}, which doesn't exist"
      :unknown_process(process) => "the share is for process {process}, which doesn't exist"
      :too_many_values(sender, receiver) =>
        "process {sender} has more values for process {receiver} than a list can hold"
    }
  }
}

pub fn check_owners(block_count: Int, processes: Int, owners: [Int], process: Int)
    fails ShareError {
  claim succeeds == are_valid_owners(block_count, processes, owners, process)

  if processes < 1 { fail :no_processes(processes) }
  if owners.size != block_count { fail :owner_count(block_count, owners.size) }
  for block, owner in owners {
    if not (0 <= owner < processes) { fail :unknown_owner(block, owner) }
  }

  if not (0 <= process < processes) { fail :unknown_process(process) }
}

pub spec fn are_valid_owners(
  block_count: Int,
  processes: Int,
  owners: [Int],
  process: Int,
) -> Bool {
  0 <= process < processes
    and owners.size == block_count
    and every owner in owners { 0 <= owner < processes }
}
