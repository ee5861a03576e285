// What travels beside a bundle's values, and why a call in a step may be refused.

// A transport may carry these numbers in any way, and build the label again from them. None has
// a default, since a wrong guess at one would let a bundle fill the wrong border.
pub data Label {
  sender: Int,
  receiver: Int,
  step: Int,
  fingerprint: Int,

  // The first field that the sender chose. The number of values tells how many it chose.
  first_field: Int,
}

// A sender, a receiver or a process is a process's number. A block has its number in the grid.
pub type StepError =
  // A start was refused. They're checked in this order, and before the lists.
  | step_not_higher(last: Int, found: Int)
  // The choice has no fields, or reaches outside the grid's. `fields` is how many the grid has.
  | invalid_choice(first: Int, count: Int, fields: Int)
  // A label was refused. They're checked in this order, and before the lists.
  | other_fingerprint(expected: Int, found: Int)
  | other_receiver(expected: Int, found: Int)
  | unknown_sender(sender: Int)
  // `expected` is none before the first start.
  | other_step(expected: Int?, found: Int)
  | already_received(sender: Int, step: Int)
  | other_first_field(expected: Int, found: Int)
  // A list wasn't the size that the share calls for.
  | block_count(expected: Int, found: Int)
  | block_size(block: Int, expected: Int, found: Int)
  | bundle_count(expected: Int, found: Int)
  | bundle_size(sender: Int, receiver: Int, expected: Int, found: Int)
  | scratch_size(expected: Int, found: Int)
  // The step can't finish yet. This is the lowest process that's awaited.
  | still_awaited(process: Int)

pub StepError is Shown {
  fn text(self) -> Text {
    match self {
      :step_not_higher(last, found) =>
        "the step's number has to be higher than {last}, but is {found}"
      :invalid_choice(first, count, fields) => "can't choose {count.with_noun("field", "fields")} from field {first}, in a grid that has {fields}"
      :other_fingerprint(expected, found) => "the bundle has the fingerprint {found} and not {expected}, so it's from another run, or its grid or its owners differ"
      :other_receiver(expected, found) => "the bundle is for process {found}, and not {expected}"
      :unknown_sender(sender) => "process {sender} has nothing for this share"
      :other_step(some(expected), found) => "the bundle is for step {found}, and not {expected}"
      :other_step(none, found) => "the bundle is for step {found}, but no step has started"
      :already_received(sender, step) =>
        "the bundle from process {sender} has already been received in step {step}"
      :other_first_field(expected, found) =>
        "the bundle starts at field {found}, but this step starts at field {expected}"
      :block_count(expected, found) =>
        "the share needs {expected.with_noun("block", "blocks")}, but was given {found}"
      :block_size(block, expected, found) =>
        "block {block} needs {expected} values, but has {found}"
      :bundle_count(expected, found) =>
        "the share sends {expected.with_noun("bundle", "bundles")}, but the outbox has {found}"
      :bundle_size(sender, receiver, expected, found) => "the bundle from process {sender} to process {receiver} needs {expected} values, but has {found}"
      :scratch_size(expected, found) => "the scratch list needs {expected} values, but has {found}"
      :still_awaited(process) => "the bundle from process {process} is still awaited"
    }
  }
}
